type Small = Int where 0 <= it <= 30

fn spans_of(pairs: [(Int, Int)]) -> Spans {
  var set = Spans()
  for (from, to) in pairs { set.add(Span { from, to }) }
  set
}

test "spans that touch or overlap are joined, and others are kept apart" {
  expect spans_of([(20, 30), (0, 10), (10, 15), (25, 40)]).spans
    == [Span { from: 0, to: 15 }, Span { from: 20, to: 40 }]
  expect spans_of([(1, 2), (3, 4), (5, 6), (0, 9)]).spans == [Span { from: 0, to: 9 }]
}

test "spans agree with a plain set of numbers" (added: List<(Small, Small)>, limit: Small) {
  var set = Spans(), model = Set<Int>()
  for (from, extra) in added {
    to = from + 1 + extra / 5
    set.add(Span { from, to })
    for point in from..to { model.add(point) }
  }

  for point in -1..40 { expect set.has(point) == model.has(point) }
  expect set.count_below(limit) == model.count(point => point < limit)
}

fn span_between(a: Small, b: Small) -> Span { Span { from: min(a, b), to: max(a, b) + 1 } }

test "removing a span, and adding within a window, agree with a plain set of numbers" (
  rounds: List<(Small, Small, List<Small>)>,
) {
  var set = spans_of([(0, 31)]), model = Set.of(List.filled_by(31, point => point))
  for (a, b, starts) in rounds {
    window = span_between(a, b)
    set.remove(window)
    model.retain(point => point < window.from or point >= window.to)
    for point in -1..40 { expect set.has(point) == model.has(point) }

    set.add_within(starts.map(from => Span { from, to: from + 3 }), window)
    for point in window.from..window.to {
      if starts.any(from => from <= point < from + 3) { model.add(point) }
    }

    expect set == spans_of(model.map(point => (point, point + 1)))
  }
}

test "spans that overlap can't be read from a file" {
  expect json.try_decode<Spans>(`{"spans":[{"from":0,"to":5},{"from":4,"to":9}]}`) is none
}

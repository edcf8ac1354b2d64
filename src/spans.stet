// A set of whole numbers, kept as the unbroken spans that they form. It holds the milliseconds of
// an episode that were watched, and the numbers of the reports that have arrived.
import json { Json }

// Other programs' JSON readers may round anything larger.
pub type Point = Int where 0 <= it <= 1 << 53

// The numbers from `from` up to, but not including, `to`.
pub data Span { from: Point, to: Point } where from < to

pub const everywhere = Span { from: 0, to: 1 << 53 }

pub spec fn Span.has(self, point: Int) -> Bool { @from <= point < @to }

pub type Spans { pub readonly spans: List<Span> = [] }
  // The spans are in order, and no two overlap or touch.
  claim every i in 1..@spans.size { @spans[i - 1].to < @spans[i].from }

pub Spans is Json

pub fn Spans.new() -> Spans {
  claim result.spans.is_empty()

  Spans {}
}

pub spec fn covers(spans: [Span], point: Int) -> Bool {
  any span in spans { span.from <= point < span.to }
}

pub fn Spans.has(self, point: Int) -> Bool {
  claim result == covers(@spans, point)

  @spans.get(@spans.partition_point(span => span.to <= point)) is some(span) and span.from <= point
}

// Adds the span's numbers, and joins it to any spans that it overlaps or touches.
pub fn Spans.add(edit self, added: Span) {
  claim every point: Int {
    covers(@spans, point) == (covers(old @spans, point) or added.from <= point < added.to)
  }

  start = @spans.find_where(span => span.to >= added.from) else @spans.size
  end = @spans.find_where(span => span.from > added.to) else @spans.size
  if start >= end { return @spans.insert(start, added) }

  @spans[start] = Span {
    from: min(added.from, @spans[start].from),
    to: max(added.to, @spans[end - 1].to),
  }

  @spans.remove_range(start + 1, end)
}

// Adds those of the spans' numbers that are inside the window.
pub fn Spans.add_within(edit self, spans: [Span], window: Span) {
  claim every point: Int {
    covers(@spans, point)
      == (covers(old @spans, point) or (window.has(point) and covers(spans, point)))
  }

  for span in spans {
    (from, to) = (max(span.from, window.from), min(span.to, window.to))
    if from < to { @add(Span { from, to }) }
  }
}

// Takes out the span's numbers, which may split another span in two.
pub fn Spans.remove(edit self, removed: Span) {
  claim every point: Int {
    covers(@spans, point) == (covers(old @spans, point) and not removed.has(point))
  }

  start = @spans.find_where(span => span.to > removed.from) else @spans.size
  end = @spans.find_where(span => span.from >= removed.to) else @spans.size
  if start >= end { return }

  (from, to) = (@spans[start].from, @spans[end - 1].to)
  spec was = @spans
  @spans.remove_range(start, end)
  prove every i in start..end { from <= was[i].from and was[i].to <= to }

  prove every point: Int {
    if covers(@spans, point) { not removed.has(point) }
  }

  if from < removed.from { @add(Span { from, to: removed.from }) }
  if removed.to < to { @add(Span { from: removed.to, to }) }
}

// Returns how many of the set's numbers are below the limit.
pub fn Spans.count_below(self, limit: Point) -> Int {
  claim result == range_list(0, limit).count(point => covers(@spans, point))

  proof lengths_count_points(@spans, limit)
  @spans.sum(span => min(span.to, limit) - min(span.from, limit))
}

spec fn length_below(spans: [Span], limit: Int) -> Int {
  spans.sum(span => min(span.to, limit) - min(span.from, limit))
}

proof fn lengths_count_points(spans: [Span], limit: Int) {
  require limit >= 0, every i in 1..spans.size { spans[i - 1].to < spans[i].from }
  claim length_below(spans, limit) == range_list(0, limit).count(point => covers(spans, point))

  if limit > 0 {
    lengths_count_points(spans, limit - 1)
    point_counts_once(spans, limit - 1)
  }
}

proof fn point_counts_once(spans: [Span], point: Int) {
  require every i in 1..spans.size { spans[i - 1].to < spans[i].from }
  claim length_below(spans, point + 1) == length_below(spans, point) + Int(covers(spans, point))

  if spans.size > 0 { point_counts_once(spans[..spans.size - 1], point) }
}

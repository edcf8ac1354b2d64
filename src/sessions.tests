import ./reports { State }

fn sample(seq: u32, at_ms: Int, position_ms: Int, state: State = :playing) -> Sample {
  Sample { seq, at: Moment.from_ms(at_ms), position_ms, state }
}

// The motion of a player that was at one minute, and reports again after `elapsed_ms`.
fn motion(elapsed_ms: Int, moved_ms: Int, speed: Int = 100, state: State = :playing) -> Motion {
  before = Sample { ..sample(0, 0, 60_000, state), speed_percent: speed }
  Step { before, after: sample(1, elapsed_ms, 60_000 + moved_ms) }.motion()
}

test "viewing is steady while the position keeps within half a second of the clock" {
  moved_ms = each(4500, 5000, 5500)
  expect motion(5000, moved_ms) == :steady(Span { from: 60_000, to: 60_000 + moved_ms })
}

test "a jump in either direction is a seek" { expect motion(5000, each(5501, 90_000, -1)) is :seek }

test "between close reports, the position may go only twice as far as the clock" {
  expect motion(100, 200) is :steady(_) and motion(100, 201) is :seek
  expect motion(100, 400, speed: 200) is :steady(_) and motion(100, 401, speed: 200) is :seek
}

test "a position that falls behind is a stall" { expect motion(5000, each(0, 1, 4499)) is :stall }

test "the speed sets the pace" {
  expect motion(5000, 10_000, speed: 200) is :steady(_)
  expect motion(5000, 5000, speed: 200) is :stall
  expect motion(5000, 5000, speed: 50) is :seek
}

test "a seek during a pause isn't viewing, even if it matches the clock" {
  expect motion(5000, 5000, state: each(State.paused, State.stopped)) is :idle
}

test "nothing is played while the clock stands still or goes back" {
  expect motion(each(0, -100), 200) is :seek
}

type Seq = u32 where it <= 9

test "each step is found exactly once, whatever the order and the repeats" (arrivals: List<Seq>) {
  var session = Session(), found = List<u32>()
  for seq in arrivals {
    for step in session.add(sample(seq, 0, 0)).steps { found.push(step.before.seq) }
  }

  var expected = List<u32>()
  for seq in u32(0)..9 {
    if arrivals.has(seq) and arrivals.has(seq + 1) { expected.push(seq) }
  }

  expect found.sorted() == expected
}

test "a long session keeps only its last report" {
  var session = Session()
  for seq in u32(0)..1000 { _ = session.add(sample(seq, 0, 0)) }
  expect session.loose_ends == [sample(999, 0, 0)] and session.seen.spans.size == 1
}

test "the highest number is a number like any other" {
  var session = Session()
  _ = session.add(sample(u32.max_value(), 0, 0))
  expect session.add(sample(u32.max_value() - 1, 0, 0)).steps.size == 1
}

fn session_of(samples: [Sample]) -> Session {
  var session = Session()
  for sent in samples { _ = session.add(sent) }
  session
}

test "a gap of any size is judged like two consecutive reports" {
  (seq, elapsed_ms) = (each(u32(2), u32.max_value()), each(100, 20_000, 7_200_000))
  (speed, state) = (each(100, 150), each(State.all))
  moved_ms = elapsed_ms * speed / 100 + each(-501, -500, 0, 500, 501)
  before = Sample { ..sample(0, 0, 60_000, state), speed_percent: speed }
  session = session_of([sample(seq, elapsed_ms, 60_000 + moved_ms, each(State.all)), before])
  if motion(elapsed_ms, moved_ms, speed, state) is :steady(span) {
    expect session.bridged(everywhere) == [span]
  } else {
    expect session.bridged(everywhere) == []
  }
}

test "the ends of an unbroken run aren't a gap, though they kept pace" {
  session = session_of([sample(1, 0, 0), sample(2, 10_000, 0), sample(3, 20_000, 20_000)])
  expect session.bridged(everywhere) == []
}

test "a report in a gap withdraws its stretch, unless both sides are steady" {
  var session = session_of([sample(0, 0, 0), sample(4, 40_000, 40_000)])
  (first, second) = (Span { from: 0, to: 20_000 }, Span { from: 20_000, to: 40_000 })
  whole = Span { from: 0, to: 40_000 }
  (late, expected) = each(
    (sample(2, 20_000, 20_000), Arrival { bridged: [first, second] }),
    (sample(2, 20_000, 20_000, :paused), Arrival { bridged: [first], withdrawn: whole }),
    (sample(2, 20_000, 5000), Arrival { withdrawn: whole }),
  )

  expect session.add(late) == expected and session.bridged(everywhere) == expected.bridged
}

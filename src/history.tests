import format
import random
import ./helpers { history_of, in_seconds, mark, report }
import ./reports { State }

fn History.watched(self) -> List<(Int, Int)> { in_seconds(@episodes["e1"].progress.watched) }

fn History.position(self) -> Int? { @resume.map(resume => resume.position_ms / 1000) }

test "a skip leaves a hole, and a rewind adds nothing twice" {
  history = history_of([
    report(0, 0, 0),
    report(1, 10, 10),
    report(2, 15, 50),
    report(3, 25, 60),
    report(4, 30, 55),
    report(5, 40, 65, :stopped),
  ])
  expect history.watched() == [(0, 10), (50, 65)] and history.position() == 65
}

test "dragging through an episode in small jumps watches none of it" {
  drag = List.filled_by(200, i => {
    at = Moment.from_ms(i * 10)
    sample = Sample { seq: u32(i), at, position_ms: i * 500, state: :playing }
    Playback { ..report(0, 0, 0), sample: format.Flat(sample) }
  })

  expect history_of(drag).watched() == []
}

test "a steady gap counts, unless the missing report turns up and shows a seek" {
  around = [report(0, 0, 0), report(2, 20, 20)]
  expect history_of(around).watched() == [(0, 20)]
  expect history_of([around[0], around[1], report(1, 10, 10)]).watched() == [(0, 20)]
  expect history_of([around[0], around[1], report(1, 10, 80)]).watched() == []
}

test "a skip that a stall cancels out is hidden by a gap, until its report arrives" {
  around = [report(0, 0, 0), report(3, 40, 40)]
  expect history_of(around).watched() == [(0, 40)]
  expect history_of(around + [report(1, 10, 10)]).watched() == [(0, 40)]
  expect history_of(around + [report(1, 10, 10), report(2, 10, 30)]).watched() == [(0, 10)]
}

test "taking back a gap's stretch leaves what was watched of it at other times" {
  history = history_of([
    report(0, 0, 0),
    report(2, 50, 50),
    report(3, 60, 10),
    report(4, 65, 15),
    report(6, 70, 20),
    report(0, 100, 30, device: "phone"),
    report(1, 105, 35, device: "phone"),
    report(3, 130, 60, device: "phone"),
    report(1, 25, 90),
  ])
  expect history.watched() == [(10, 20), (30, 60)]
}

test "a gap gives no resume point and no newer time" {
  expect history_of([report(1, 10, 10), report(3, 30, 30)]).resume is none
  first = report(0, 0, 0)
  expect history_of([first, report(3, 30, 30)]).resume == history_of([first]).resume
}

test "late viewing from an offline phone is counted, but leaves the resume point alone" {
  history = history_of([
    report(0, 9000, 10),
    report(1, 9010, 20, :stopped),
    report(0, 0, 60, device: "phone"),
    report(1, 10, 70, :stopped, "phone"),
  ])
  expect history.watched() == [(10, 20), (60, 70)] and history.position() == 20
}

test "a television that's left paused or frozen doesn't undo viewing on a phone" {
  state = each(State.paused, State.playing)
  history = history_of([
    report(0, 0, 0),
    report(1, 10, 10, state),
    report(0, 20, 10, device: "phone"),
    report(1, 50, 40, :stopped, "phone"),
    report(2, 60, 10, state),
    report(3, 70, 10, state),
    report(4, 80, 10, :stopped),
  ])
  expect history.position() == 40
}

test "a stop that's sent when a device wakes up doesn't undo viewing on a phone" {
  history = history_of([
    report(0, 0, 0),
    report(0, 20, 10, device: "phone"),
    report(1, 50, 40, :stopped, "phone"),
    report(1, 9000, 3, :stopped),
  ])
  expect history.position() == 40
}

test "a session's late reports don't undo its newer ones after its clock is set back" {
  history = history_of([
    report(2, 10, 10),
    report(3, 70, 70, :stopped),
    report(0, 200, 0),
    report(1, 205, 5),
  ])
  expect history.position() == 70
}

test "a session resumes where it got to, whatever its clock says and however it's heard" (
  times: List<u8>,
  seed: u32,
) {
  var arrivals =
    [report(0, 100, 0)] + List.filled_by(times.size, i => { report(u32(i + 1), times[i], i + 1) })

  in_order = history_of(arrivals)
  var rng = random.new(seed)
  rng.shuffle(edit arrivals)
  expect history_of(arrivals) == in_order and in_order.position() == times.size
}

test "two devices that tie agree on a winner, whichever is heard first" {
  (tv, phone) = (report(0, 0, 10), report(0, 0, 20, device: "phone"))
  expect history_of([tv, phone]) == history_of([phone, tv])
}

test "a late stop doesn't undo the session that began as it ended" {
  history = history_of([
    report(0, 100, 60, session: "a"),
    report(1, 105, 64, :stopped, session: "a"),
    report(0, 70, 0, session: "b"),
    report(1, 100, 30, :stopped, session: "b"),
  ])
  expect history.position() == 64
}

test "a skip just after an instant is newer than viewing that ended at it" {
  history = history_of([
    report(0, 90, 50, device: "phone"),
    report(1, 100, 60, device: "phone"),
    report(2, 105, 90, :stopped, "phone"),
    report(0, 70, 0),
    report(1, 100, 30, :stopped),
  ])
  expect history.position() == 90
}

type Seconds = Int where 1 <= it <= 20

// One playback of a viewer who goes straight from each to the next.
data Leg {
  device: u8,
  session: u8,
  episode: Bool,
  from: Seconds,
  seconds: Seconds,
  moved: Seconds?,       // how far it got, if that wasn't at the clock's pace
  has_last_nudge: Bool,  // It moves again in the instant that it stops.
}

type Legs = List<Leg> where it.size <= 8  // The history is folded anew after every report.

test "the last playback wins, whatever the ids and however soon it follows" (
  legs: Legs,
  seed: u32,
) {
  var arrivals = List<Playback>(), now = 0, rng = random.new(seed)
  for i, leg in legs {
    (device, session) = ("d{leg.device}", "s{leg.session}-{i}")
    episode = if leg.episode { "e1" } else { "e2" }
    end = leg.from + (leg.moved else leg.seconds)
    for seq, (at, position, state) in [
      (now, Int(leg.from), State.playing),
      (now + leg.seconds, end, State.playing),
      (now + leg.seconds, end + Int(leg.has_last_nudge), State.stopped),
    ] {
      arrivals.push(report(u32(seq), at, position, state, device, episode, session))
      rng.shuffle(edit arrivals)
      history = history_of(arrivals)
      expect history.resume?.session == session and history.position() == position
    }

    now += leg.seconds
  }
}

test "each episode keeps its own resume point" {
  history = history_of([report(0, 0, 30), report(0, 50, 70, episode: "e2")])
  expect history.resume?.episode == "e2" and history.episodes["e1"].resume?.position_ms == 30_000
}

test "a second evening on the same television isn't taken for repeats" {
  history = history_of([
    report(0, 0, 0, session: "monday"),
    report(1, 10, 10, :stopped, session: "monday"),
    report(0, 86_400, 30, session: "tuesday"),
    report(1, 86_410, 40, :stopped, session: "tuesday"),
  ])
  expect history.watched() == [(0, 10), (30, 40)] and history.position() == 40
}

test "each session keeps its own progress, in one stretch however long it plays" {
  steady = List.filled_by(61, i => report(u32(i), i, i))
  history =
    history_of(steady + [report(0, 70, 50, device: "phone"), report(1, 90, 70, device: "phone")])
  shares = history.episodes["e1"].shares.values()
  expect shares.map(share => in_seconds(share.watched)) == [[(0, 60)], [(50, 70)]]
  expect shares.map(share => share.furthest_ms) == [60_000, 70_000]
}

test "reports of different sessions are neither repeats nor a pair, however alike their ids" {
  (first, second) = each(
    (("tv", "a"), ("tv", "b")),
    (("a", "s"), ("b", "s")),
    (("a", "b"), ("b", "a")),
    (("a", "bc"), ("ab", "c")),
    (("a", "b-c"), ("a-b", "c")),
    (("a", "b_c"), ("a_b", "c")),
    (("a", "b.c"), ("a.b", "c")),
  )

  var history = history_of([report(0, 0, 0, device: first.0, session: first.1)])
  seq = each(u32(0), u32(1))
  expect history.play(report(seq, 10, 10, device: second.0, session: second.1)) is some([])
}

test "a session that goes on to another episode isn't paired across the two" {
  var history = history_of([report(0, 0, 0)])
  expect history.play(report(each(u32(0), u32(1)), 10, 10, episode: "e2")) is some([])
}

test "a repeat changes nothing, even if it has been altered" {
  var history = history_of([report(0, 0, 0), report(1, 10, 10)])
  before = history
  expect history.play(report(each(u32(0), u32(1)), 99, 99)) is none and history == before
}

// Says whether a title that was removed at 100 s is still gone after these reports.
fn is_gone_after(playbacks: [Playback]) -> Bool {
  var history = History()
  _ = history.remove(Moment.from_seconds(100))
  for playback in playbacks { _ = history.play(playback) }
  history.is_removed()
}

test "late reports of viewing up to the removal don't bring a title back" {
  expect is_gone_after([report(0, each(0, 100), 0)])
}

test "a player that carries on, pauses or stops doesn't bring a title back" {
  state = each(State.all)
  expect is_gone_after([report(0, 90, 0), report(1, 110, 20), report(2, 120, 30, state)])
}

test "playing after a gap brings a title back, unless it was playing before the gap" {
  state = each(State.all)
  expect is_gone_after([report(0, 90, 0, state), report(3, 120, 30)]) == (state is :playing)
}

test "a late report takes a presumed press back, and leaves those of other sessions" {
  presumed = report(5, 130, 40)
  expect not is_gone_after([presumed]) and is_gone_after([presumed, report(0, 90, 0)])
  other = each(report(3, 110, 0, device: "phone"), report(3, 110, 0, episode: "e2"))
  expect not is_gone_after([other, presumed, report(0, 90, 0)])
}

test "pressing play brings a title back" {
  expect not is_gone_after([report(0, 101, 0)])
  expect not is_gone_after([report(8, 110, 0), report(7, 90, 0, :paused)])
}

test "a late or repeated removal doesn't hide a title that was played since" {
  var history = history_of([report(0, 200, 0)])
  expect history.remove(Moment.from_seconds(100)) and not history.remove(Moment.from_seconds(100))
  expect not history.is_removed()
  expect history.remove(Moment.from_seconds(300)) and history.is_removed()
}

// Folds the reports, with a mark that e1 is unwatched at 100 s arriving at each point among them.
fn unwatched_among(playbacks: [Playback]) -> History {
  arrivals = each(playbacks, playbacks.reversed()[..])
  split = each(0..=arrivals.size)
  var history = history_of(arrivals[..split])
  _ = history.mark(mark(:unwatched, 100))
  for playback in arrivals[split..] { _ = history.play(playback) }
  history
}

test "an unwatched mark forgets the sessions up to its time, and keeps those after it" {
  history = unwatched_among([
    report(0, 10, 0),
    report(1, 100, 90, :stopped),
    report(0, 91, 20, device: "phone"),
    report(1, 101, 30, device: "phone"),
  ])
  expect history.watched() == [(20, 30)] and history.position() == 30
  expect history.episodes["e1"].progress.furthest_ms == 30_000
}

test "a session that goes on viewing after an unwatched mark keeps what it watched before" {
  history = unwatched_among([
    report(0, 0, 0),
    report(1, 20, 20, :paused),
    report(2, 200, 50),
    report(3, 210, 60),
  ])
  expect history.watched() == [(0, 20), (50, 60)] and history.position() == 60
}

test "a gap's stretch is kept or forgotten with its session, which the gap doesn't make count" {
  gap = [report(0, 90, 0), report(2, 110, 20)]
  expect unwatched_among(gap).watched() == []
  expect unwatched_among(gap + [report(3, 120, 30)]).watched() == [(0, 30)]
}

test "neither a stop, a frozen player nor a start at the same instant outlasts an unwatched mark" {
  last = each(report(2, 200, 90, :stopped), report(2, 200, 20), report(0, 100, 90, device: "phone"))
  history = unwatched_among([report(0, 0, 0), report(1, 20, 20), last])
  expect history.episodes["e1"].progress == Progress {} and history.resume is none
}

test "after an unwatched mark, the title resumes at older viewing of another episode" {
  history = unwatched_among([report(0, 5, 40, episode: "e2"), report(0, 50, 70)])
  expect history.position() == 40 and history.resume?.at == Moment.from_seconds(5)
  expect history.episodes["e1"].resume is none
}

test "a watched mark stands only if it's later than every unwatched one, and brings nothing back" {
  var history = unwatched_among([report(0, 0, 0), report(1, 20, 20)])
  (at, stands) = each((99, false), (100, false), (101, true))
  expect history.mark(mark(:watched, at))
  expect (history.marked_watched_at("e1") is not none) == stands
  expect history.watched() == [] and history.resume is none
}

test "marks neither bring a title back nor undo the press of play that did" {
  var history = History()
  _ = history.remove(Moment.from_seconds(10))
  _ = history.mark(mark(each(Status.all), 30))
  expect history.is_removed()
  _ = history.play(report(0, 20, 0))
  expect not history.is_removed()
}

// Acts out an evening on a sofa, and notes what really happened. The reports of that evening are
// then shuffled and repeated, and the history has to match the notes.
import random
import ./cards
import ./helpers { fold, harbor, playbacks_in, report, shuffled_with_repeats, steady_stretches }
import ./reports { Removal, Report, State }

type Seconds = Int where 1 <= it <= 40
type Position = Int where 0 <= it <= 100

type Act =
  | watch(Seconds)
  | stall(Seconds)
  | seek(Position)
  | pause(Seconds, resume_from: Position)
  | change_device(start_from: Position)
  | remove

type Evening {
  reports: List<Report> = [],
  now: Int = 0,
  device: Int = 0,
  seq: u32 = 0,
  position: Int = 0,
  // What really happened.
  watched: Set<Int> = Set(),
  furthest: Int = 0,
  left_off_at: Int = 0,
  is_removed: Bool = false,
}

fn Evening.send(edit self, state: State) {
  @reports.push(:playback(report(@seq, @now, @position, state, "d{@device}")))
  @seq += 1
  @furthest = max(@furthest, @position)
}

// Time passes with the player where it is.
fn Evening.wait(edit self, seconds: Int, then: State) {
  @now += seconds
  @send(then)
}

fn Evening.act(edit self, act: Act) {
  match act {
    :watch(seconds) => for _ in 0..min(seconds, 100 - @position) {
      @watched.add(@position)
      @position += 1
      @left_off_at = @position
      @wait(1, :playing)
    }
    :stall(seconds) => @wait(seconds, :playing)
    :seek(to) => {
      if to != @position { @left_off_at = to }
      @position = to
      @wait(0, :playing)
    }
    :pause(seconds, resume_from) => {
      @wait(0, :paused)
      @position = resume_from
      @wait(seconds, :playing)
      @is_removed = false
    }
    :change_device(start_from) => {
      @wait(0, :stopped)
      (@device, @seq, @position) = (@device + 1, 0, start_from)
      @wait(1, :playing)
      (@left_off_at, @is_removed) = (start_from, false)
    }
    :remove => {
      at = Moment.from_seconds(@now)
      @reports.push(:remove(Removal { viewer: "ann", title: "harbor", at }))
      @is_removed = true
    }
  }
}

fn Evening.card(self) -> cards.Card {
  is_finished = @furthest >= 80 and @watched.count(second => second < 80) >= 60
  if @is_removed {
    :removed
  } else if is_finished and @left_off_at >= 80 {
    :next(cards.Place { episode: "e2", position_ms: 0 })
  } else {
    :resume(cards.Place { episode: "e1", position_ms: @left_off_at * 1000 })
  }
}

test "the history is what really happened, however the reports arrive" (
  acts: List<Act>,
  seed: u32,
) {
  var evening = Evening {}
  evening.send(:playing)
  for act in acts { evening.act(act) }

  var rng = random.new(seed)
  folded = fold(shuffled_with_repeats(evening.reports, edit rng, one_in: 3), harbor())
  expect folded == fold(evening.reports, harbor())
  expect cards.card(folded, harbor()) == evening.card()

  watched = folded.episodes["e1"].progress.watched
  expect watched.count_below(100_000) == evening.watched.size * 1000
  for second in 0..100 {
    expect watched.has(second * 1000) == evening.watched.has(second)
  }
}

test "no skipped second counts, unless lost reports hide it between two that kept pace" (
  acts: List<Act>,
  seed: u32,
) {
  var evening = Evening {}
  evening.send(:playing)
  for act in acts { evening.act(act) }

  var rng = random.new(seed)
  delivered = evening.reports.filter(_ => rng.below(3) > 0)
  gaps = steady_stretches(playbacks_in(delivered)).filter(stretch => stretch.spans_gap)
  folded = fold(delivered, harbor())
  viewing = folded.episodes.get("e1") else return
  for second in 0..100 {
    is_watched = viewing.progress.watched.has(second * 1000)
    if gaps.any(gap => gap.from_ms <= second * 1000 < gap.to_ms) {
      expect is_watched
    } else if is_watched {
      expect evening.watched.has(second)
    }
  }
}

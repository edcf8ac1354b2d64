// Draws sessions that overlap, keep roughly to the clock and lose reports, and has the rest arrive
// in any order. After each one, what's watched has to match a slow model that judges all of them
// afresh.
import format
import random
import ./cards
import ./helpers {
  fold, fold_with, harbor, history_of, mark, playbacks_in, read_back, report, shuffled_with_repeats,
  steady_stretches,
}
import ./history { History }
import ./reports { Playback, Report, Sample, State }

// Positions are multiples of this, so they often miss the clock by just the leeway, or a bit more.
const grain_ms = 250

fn pick_reports(edit rng: random.Rng) -> List<Report> {
  var sent = List<Report>()
  for session in 0..1 + rng.below(3) {
    var at = rng.below(100), position_ms = rng.below(3) * 10_000
    for seq in u32(0)..12 {
      if position_ms > 100_000 { break }

      state = if rng.below(8) == 0 { State.all[rng.below(3)] } else { :playing }
      speed_percent = if rng.below(8) == 0 { 200 } else { 100 }
      sample = Sample { seq, at: Moment.from_seconds(at), position_ms, state, speed_percent }
      playback = Playback { ..report(0, 0, 0, session: "s{session}"), sample: format.Flat(sample) }
      if rng.below(4) > 0 { sent.push(:playback(playback)) }

      at += 10
      position_ms = match rng.below(12) {
        0 => position_ms
        1 => position_ms + 20_000
        2 => rng.below(10) * 10_000
        3..=5 => position_ms + 100 * speed_percent + (rng.below(7) - 3) * grain_ms
        else => position_ms + 100 * speed_percent
      }
    }
  }

  for _ in 0..rng.below(3) { sent.push(:mark(mark(:unwatched, rng.below(200)))) }

  sent
}

// The reports of the sessions that have viewing later than every mark.
fn counted(heard: [Report]) -> List<Playback> {
  playbacks = playbacks_in(heard)
  marks = heard.filter_map(sent => if sent is :mark(made) { made.at } else { none })
  var kept = List<Playback>()
  for _, own in playbacks.group_by(playback => copy playback.session) {
    viewed_at = history_of(own).resume?.at
    if marks.all(at => viewed_at is some(time) and time > at) { kept += own }
  }

  kept
}

// Says whether the episode is finished, once its stretches have been compared.
fn expect_matches(folded: History, heard: [Report]) -> Bool {
  playbacks = counted(heard)
  var expected = Set<Int>(), actual = List<Int>()
  for stretch in steady_stretches(playbacks) {
    for ms in stretch.from_ms..stretch.to_ms by grain_ms { expected.add(ms) }
  }

  watched = folded.episodes["e1"].progress.watched
  for span in watched.spans {
    for ms in span.from..span.to by grain_ms { actual.push(ms) }
  }

  expect actual == expected.keys().sorted()
  expect watched.count_below(100_000) == expected.size * grain_ms

  is_finished = playbacks.any(playback => playback.sample.value.position_ms >= 80_000)
    and expected.count(ms => ms < 80_000) * grain_ms >= 60_000
  expect cards.has_finished(folded, harbor().episodes[0]) == is_finished
  is_finished
}

test "what's watched follows the reports that have arrived, whichever are missing" (seed: u32) {
  var rng = random.new(seed), was_finished = false
  sent = pick_reports(edit rng)
  arrivals = shuffled_with_repeats(sent, edit rng, one_in: 6)
  at_the_end = fold_with(arrivals, harbor(), (edit folded, heard, priority) => {
    if rng.below(4) == 0 { folded = read_back(folded) }

    is_finished = expect_matches(folded, heard)
    if is_finished and not was_finished { expect priority == :urgent }
    was_finished = is_finished
  })

  expect at_the_end == fold(sent, harbor())
}

// Pairs up the reports of one playback session, in whatever order they arrive, and says what the
// player did between two that are consecutive or have a gap between them.
part sessions/gap_proofs, sessions/press_proofs

import json { Json }
import ./reports { Sample }
import ./spans { Span, Spans, covers, everywhere }

// How far a position may be from where the clock puts it. This has to stay under a second, or a
// skipped second could pass for jitter.
const tolerance_ms = 500

// Two consecutive reports. What they show is final, whereas a report that's missing from a gap may
// turn up days later and show a seek.
pub data Step { before: Sample, after: Sample } where Int(before.seq) + 1 == after.seq

pub type Motion =
  | steady(Span)  // It played these milliseconds.
  | seek          // It went back, or further than it could have played.
  | stall         // It fell behind the clock. A short seek could hide in this, so nothing counts.
  | idle          // It wasn't playing.

// The position went forward by as much as the clock did, give or take half a second, and no more
// than twice as far.
pub spec fn kept_pace(before: Sample, after: Sample) -> Bool {
  spec played = (after.at - before.at).ms() * before.speed_percent / 100
  before.state is :playing
    and before.at < after.at
    and before.position_ms < after.position_ms
    and played - 500 <= after.position_ms - before.position_ms <= played + min(500, played)
}

pub spec fn played_between(before: Sample, after: Sample, ms: Int) -> Bool {
  kept_pace(before, after) and before.position_ms <= ms < after.position_ms
}

pub spec fn plays(steps: [Step], ms: Int) -> Bool {
  any step in steps { played_between(step.before, step.after, ms) }
}

fn motion_between(before: Sample, after: Sample) -> Motion {
  claim (result is :steady(_)) == kept_pace(before, after)
  claim if result is :steady(span) {
    span.from == before.position_ms and span.to == after.position_ms
  }

  // However often a player reports, at least half of what counts had the time to be played.
  claim if result is :steady(span) {
    (span.to - span.from) * 100 <= 2 * (after.at - before.at).ms() * before.speed_percent
  }

  if before.state is not :playing { return :idle }

  moved_ms = after.position_ms - before.position_ms
  if moved_ms == 0 { return :stall }
  if moved_ms < 0 or after.at <= before.at { return :seek }

  playable_ms = (after.at - before.at).ms() * before.speed_percent / 100

  // Reports that are close together get less leeway, or a run of small jumps would all count.
  if moved_ms > playable_ms + min(tolerance_ms, playable_ms) { return :seek }
  if moved_ms < playable_ms - tolerance_ms { return :stall }
  :steady(Span { from: before.position_ms, to: after.position_ms })
}

pub fn Step.motion(self) -> Motion {
  claim (result is :steady(_)) == kept_pace(@before, @after)
  claim if result is :steady(span) {
    span.from == @before.position_ms and span.to == @after.position_ms
  }

  claim if result is :steady(span) {
    (span.to - span.from) * 100 <= 2 * (@after.at - @before.at).ms() * @before.speed_percent
  }

  motion_between(@before, @after)
}

// Returns the stretch between two reports, if they have a gap between them and show steady viewing.
fn bridge(before: Sample, after: Sample) -> Span? {
  claim (result is not none) == (Int(before.seq) + 1 < after.seq and kept_pace(before, after))
  claim if result is some(span) {
    span.from == before.position_ms and span.to == after.position_ms
  }

  if Int(before.seq) + 1 >= after.seq { return none }
  if motion_between(before, after) is :steady(span) { span } else { none }
}

// What a new report adds to what its session shows, and takes from it.
pub data Arrival {
  steps: List<Step> = [],
  bridged: List<Span> = [],  // the stretches across the gaps on either side of it
  withdrawn: Span? = none,   // the stretch across the gap that it's in, unless it bears that out
}

// A report is kept only until both of its neighbors have arrived, so a session with no gaps takes
// the same room however long it runs.
pub type Session { seen: Spans = Spans(), loose_ends: List<Sample> = [] }

pub Session is Json

pub spec fn Session.has_seen(self, seq: Int) -> Bool { covers(@seen.spans, seq) }

pub spec fn Session.keeps(self, sample: Sample) -> Bool { @loose_ends.has(sample) }

// The loose ends are in order and have been seen, and include each report that lacks a neighbor.
pub spec fn Session.is_sound(self) -> Bool {
  opaque
  is_ascending(@loose_ends)
    and (every end in @loose_ends { @has_seen(end.seq) })
    and every seq: Int {
      if @has_seen(seq) and ((seq > 0 and not @has_seen(seq - 1)) or not @has_seen(seq + 1)) {
        any end in @loose_ends { end.seq == seq }
      }
    }
}

spec fn is_ascending(ends: [Sample]) -> Bool {
  every i in 0..ends.size, j in 0..ends.size {
    if i < j { ends[i].seq < ends[j].seq }
  }
}

// One or more numbers lie between the two reports, and none of them has been seen.
pub spec fn Session.is_gap(self, before: Sample, after: Sample) -> Bool {
  @keeps(before) and @keeps(after) and Int(before.seq) + 1 < after.seq and every seq: Int {
    if before.seq < seq < after.seq { not @has_seen(seq) }
  }
}

pub spec fn Session.has_gap_over(self, ms: Int) -> Bool {
  any before: Sample, after: Sample { @is_gap(before, after) and played_between(before, after, ms) }
}

spec fn Session.has_gap_at(self, i: Int) -> Bool {
  1 <= i < @loose_ends.size
    and not @has_seen(Int(@loose_ends[i - 1].seq) + 1)
    and Int(@loose_ends[i - 1].seq) + 1 < @loose_ends[i].seq
}

// The same as `has_gap_over` in a sound session, but in terms of the order of its loose ends.
pub spec fn Session.bridges(self, ms: Int) -> Bool {
  opaque

  claim if result { everywhere.has(ms) }

  any i in 1..@loose_ends.size {
    @has_gap_at(i) and played_between(@loose_ends[i - 1], @loose_ends[i], ms)
  }
}

pub fn Session.new() -> Session {
  claim result.is_sound() and every ms: Int { not result.bridges(ms) }
  claim every seq: Int { not result.has_seen(seq) }
  claim every sample: Sample { not result.keeps(sample) }

  Session {}
}

pub fn Session.has(self, seq: u32) -> Bool {
  claim result == @has_seen(seq)

  @seen.has(seq)
}

// Returns the stretches across the session's gaps, of those that overlap the window.
pub fn Session.bridged(self, window: Span) -> List<Span> {
  claim every ms: Int {
    if window.has(ms) { covers(result, ms) == @bridges(ms) }
  }

  var found = List<Span>()
  for i in 1..@loose_ends.size {
    (before, after) = (@loose_ends[i - 1], @loose_ends[i])
    if before.position_ms >= window.to or after.position_ms <= window.from { continue }

    // The two could also be the ends of an unbroken run.
    if not @seen.has(Int(before.seq) + 1) and bridge(before, after) is some(span) {
      found.push(span)
    }
  }

  found
}

pub spec fn Session.is_presumed_press(self, sample: Sample) -> Bool {
  @keeps(sample)
    and sample.state is :playing
    and sample.seq > 0
    and not @has_seen(Int(sample.seq) - 1)
    and every before: Sample {
      if @is_gap(before, sample) { before.state is not :playing }
    }
}

spec fn Session.presumes_press_at(self, i: Int) -> Bool {
  0 <= i < @loose_ends.size
    and @loose_ends[i].state is :playing
    and @loose_ends[i].seq > 0
    and not @has_seen(Int(@loose_ends[i].seq) - 1)
    and (i == 0 or @loose_ends[i - 1].state is not :playing)
}

// Some report of this time is a presumed press, in terms of the order of the loose ends.
pub spec fn Session.presumes_press(self, at: Moment) -> Bool {
  opaque
  any i in 0..@loose_ends.size { @presumes_press_at(i) and @loose_ends[i].at == at }
}

// While the report just before it is missing, a playing report is presumed to be a press of play,
// unless the nearest earlier one is playing too. Returns the latest time of such a press.
pub fn Session.presumed_press(self) -> Moment? {
  claim if result is some(last) { @presumes_press(last) }
  claim every at: Moment {
    if @presumes_press(at) { result is some(last) and at <= last }
  }

  var last: Moment? = none
  for i, end in @loose_ends {
    if end.state is not :playing or (i > 0 and @loose_ends[i - 1].state is :playing) { continue }
    if end.seq > 0 and not @seen.has(Int(end.seq) - 1) { last = max(last else end.at, end.at) }
  }

  last
}

pub spec fn Arrival.withdraws(self, ms: Int) -> Bool { @withdrawn is some(span) and span.has(ms) }

spec fn is_bridged(before: Sample?, after: Sample?, ms: Int) -> Bool {
  before is some(first)
    and after is some(last)
    and Int(first.seq) + 1 < last.seq
    and played_between(first, last, ms)
}

spec fn splits(before: Sample?, sample: Sample, after: Sample?, arrival: Arrival) -> Bool {
  (every ms: Int {
    covers(arrival.bridged, ms) == (is_bridged(before, sample, ms) or is_bridged(sample, after, ms))
  })
    and every ms: Int {
      arrival.withdraws(ms)
        == (is_bridged(before, after, ms)
          and before is some(first)
          and after is some(last)
          and not (kept_pace(first, sample) and kept_pace(sample, last)))
    }
}

// Says what a new report does to the gaps, given the nearest reports on either side of it.
fn split_gap(before: Sample?, sample: Sample, after: Sample?) -> Arrival {
  claim splits(before, sample, after, result) and result.steps.is_empty()

  var arrival = Arrival {}
  if before is some(first) and bridge(first, sample) is some(span) { arrival.bridged.push(span) }
  if after is some(last) and bridge(sample, last) is some(span) { arrival.bridged.push(span) }
  if before is some(first) and after is some(last) {
    is_borne_out =
      motion_between(first, sample) is :steady(_) and motion_between(sample, last) is :steady(_)
    if not is_borne_out { arrival.withdrawn = bridge(first, last) }
  }

  arrival
}

// The arrival has each millisecond that the gaps have gained, and each that they've lost.
pub spec fn accounts_for(was: Session, now: Session, arrival: Arrival) -> Bool {
  opaque
  every ms: Int {
    (if covers(arrival.bridged, ms) { now.bridges(ms) })
      and (if now.bridges(ms) { was.bridges(ms) or covers(arrival.bridged, ms) })
      and if was.bridges(ms) {
        now.bridges(ms) or plays(arrival.steps, ms) or arrival.withdraws(ms)
      }
  }
}

// Adds a report, and says what difference that makes. A repeat makes none.
pub fn Session.add(edit self, sample: Sample) -> Arrival {
  claim every step in result.steps {
    (step.after == sample and (old @loose_ends).has(step.before))
      or (step.before == sample and (old @loose_ends).has(step.after))
  }

  claim every end in @loose_ends { end == sample or (old @loose_ends).has(end) }
  claim every seq: Int {
    @has_seen(seq) == ((old self).has_seen(seq) or seq == sample.seq)
  }

  // A new report is paired with each of its neighbors that was kept.
  claim if not (old self).has_seen(sample.seq) {
    every step: Step {
      if (step.after == sample and (old self).keeps(step.before))
          or (step.before == sample and (old self).keeps(step.after)) {
        result.steps.has(step)
      }
    }
  }

  // No report is let go while one of its neighbors may still arrive.
  claim if not (old self).has_seen(sample.seq) {
    every end: Sample {
      if (end == sample or (old self).keeps(end))
          and ((end.seq > 0 and not @has_seen(Int(end.seq) - 1))
            or not @has_seen(Int(end.seq) + 1)) {
        @keeps(end)
      }
    }
  }

  claim if (old self).is_sound() { @is_sound() and accounts_for(old self, self, result) }

  if @has(sample.seq) { return Arrival {} }

  seq = Int(sample.seq)
  index = @loose_ends.partition_point(other => other.seq < seq)
  var arrival = split_gap(@loose_ends.get(index - 1), sample, @loose_ends.get(index))
  spec was = self
  for other in @loose_ends {
    if other.seq == seq - 1 { arrival.steps.push(Step { before: other, after: sample }) }
    if other.seq == seq + 1 { arrival.steps.push(Step { before: sample, after: other }) }
  }

  @seen.add(Span { from: seq, to: seq + 1 })
  @loose_ends.insert(index, sample)
  @loose_ends.retain(end => (Int(end.seq) - seq).abs() > 1 or lacks_neighbor(@seen, end.seq))
  proof if was.is_sound() {
    finds_those_around(was, sample, index)
    stays_sound(was, self, sample)
    gaps_follow(
      was,
      self,
      was.loose_ends.get(index - 1),
      sample,
      was.loose_ends.get(index),
      arrival,
    )
  }

  arrival
}

fn lacks_neighbor(seen: Spans, seq: Int) -> Bool {
  (seq > 0 and not seen.has(seq - 1)) or not seen.has(seq + 1)
}

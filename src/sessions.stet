// Pairs up the consecutive reports of one playback session, in whatever order they arrive, and
// says what the player did between the two.
import json { Json }
import ./reports { Sample }
import ./spans { Span, Spans, covers }

// How far a position may be from where the clock puts it. This has to stay under a second, or a
// skipped second could pass for jitter.
const tolerance_ms = 500

// Two consecutive reports. Reports with a gap between them are never compared, because the missing
// one may turn up days later and show a seek.
pub data Step { before: Sample, after: Sample } where Int(before.seq) + 1 == after.seq

pub type Motion =
  | steady(Span)  // It played these milliseconds.
  | seek          // It went back, or further than it could have played.
  | stall         // It fell behind the clock. A short seek could hide in this, so nothing counts.
  | idle          // It wasn't playing.

// The position went forward by as much as the clock did, give or take half a second, and no more
// than twice as far.
pub spec fn kept_pace(before: Sample, after: Sample) -> Bool {
  spec played = (after.at - before.at).ms() * before.speed_percent / 100
  before.state is :playing
    and before.at < after.at
    and before.position_ms < after.position_ms
    and played - 500 <= after.position_ms - before.position_ms <= played + min(500, played)
}

pub fn Step.motion(self) -> Motion {
  claim (result is :steady(_)) == kept_pace(@before, @after)
  claim if result is :steady(span) {
    span.from == @before.position_ms and span.to == @after.position_ms
  }

  // However often a player reports, at least half of what counts had the time to be played.
  claim if result is :steady(span) {
    (span.to - span.from) * 100 <= 2 * (@after.at - @before.at).ms() * @before.speed_percent
  }

  if @before.state is not :playing { return :idle }

  moved_ms = @after.position_ms - @before.position_ms
  if moved_ms == 0 { return :stall }
  if moved_ms < 0 or @after.at <= @before.at { return :seek }

  playable_ms = (@after.at - @before.at).ms() * @before.speed_percent / 100

  // Reports that are close together get less leeway, or a run of small jumps would all count.
  if moved_ms > playable_ms + min(tolerance_ms, playable_ms) { return :seek }
  if moved_ms < playable_ms - tolerance_ms { return :stall }
  :steady(Span { from: @before.position_ms, to: @after.position_ms })
}

// A report is kept only until both of its neighbors have arrived, so a session with no gaps takes
// the same room however long it runs.
pub type Session { seen: Spans = Spans(), loose_ends: List<Sample> = [] }

pub Session is Json

pub spec fn Session.has_seen(self, seq: Int) -> Bool { covers(@seen.spans, seq) }

pub spec fn Session.keeps(self, sample: Sample) -> Bool { @loose_ends.has(sample) }

pub fn Session.new() -> Session {
  claim every seq: Int { not result.has_seen(seq) }
  claim every sample: Sample { not result.keeps(sample) }

  Session {}
}

pub fn Session.has(self, seq: u32) -> Bool {
  claim result == @has_seen(seq)

  @seen.has(seq)
}

// Adds a report, and returns the steps that it completes. A repeat completes none.
pub fn Session.add(edit self, sample: Sample) -> List<Step> {
  claim every step in result {
    (step.after == sample and (old @loose_ends).has(step.before))
      or (step.before == sample and (old @loose_ends).has(step.after))
  }

  claim every end in @loose_ends { end == sample or (old @loose_ends).has(end) }
  claim every seq: Int {
    @has_seen(seq) == ((old self).has_seen(seq) or seq == sample.seq)
  }

  // A new report is paired with each of its neighbors that was kept.
  claim if not (old self).has_seen(sample.seq) {
    every step: Step {
      if (step.after == sample and (old self).keeps(step.before))
          or (step.before == sample and (old self).keeps(step.after)) {
        result.has(step)
      }
    }
  }

  // No report is let go while one of its neighbors may still arrive.
  claim if not (old self).has_seen(sample.seq) {
    every end: Sample {
      if (end == sample or (old self).keeps(end))
          and ((end.seq > 0 and not @has_seen(Int(end.seq) - 1))
            or not @has_seen(Int(end.seq) + 1)) {
        @keeps(end)
      }
    }
  }

  var steps = List<Step>()
  if @has(sample.seq) { return steps }

  seq = Int(sample.seq)
  for other in @loose_ends {
    if other.seq == seq - 1 { steps.push(Step { before: other, after: sample }) }
    if other.seq == seq + 1 { steps.push(Step { before: sample, after: other }) }
  }

  @seen.add(Span { from: seq, to: seq + 1 })
  @loose_ends.insert(@loose_ends.partition_point(other => other.seq < seq), sample)
  @loose_ends.retain(end => (Int(end.seq) - seq).abs() > 1 or lacks_neighbor(@seen, end.seq))
  steps
}

fn lacks_neighbor(seen: Spans, seq: Int) -> Bool {
  (seq > 0 and not seen.has(seq - 1)) or not seen.has(seq + 1)
}

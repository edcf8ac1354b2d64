// How much of an episode has been seen, in one session or in several together.
import json { Json }
import ./reports { Sample }
import ./sessions { Step, kept_pace }
import ./spans { Point, Spans, covers }

pub data Progress {
  watched: Spans = Spans(),
  furthest_ms: Point = 0,  // the highest position in any report, watched or not
}

pub Progress is Json

pub spec fn Progress.has_watched(self, ms: Int) -> Bool { covers(@watched.spans, ms) }

pub spec fn plays(steps: [Step], ms: Int) -> Bool {
  any step in steps {
    kept_pace(step.before, step.after) and step.before.position_ms <= ms < step.after.position_ms
  }
}

// Takes in a report, along with the steps that it completes.
pub fn Progress.add(edit self, sample: Sample, steps: [Step]) {
  claim @furthest_ms == max(old @furthest_ms, sample.position_ms)
  claim every ms: Int {
    @has_watched(ms) == ((old self).has_watched(ms) or plays(steps, ms))
  }

  @furthest_ms = max(@furthest_ms, sample.position_ms)
  for step in steps {
    if step.motion() is :steady(span) { @watched.add(span) }
  }
}

pub fn Progress.include(edit self, other: Progress) {
  claim @furthest_ms == max(old @furthest_ms, other.furthest_ms)
  claim every ms: Int {
    @has_watched(ms) == ((old self).has_watched(ms) or other.has_watched(ms))
  }

  @furthest_ms = max(@furthest_ms, other.furthest_ms)
  for span in other.watched.spans { @watched.add(span) }
}

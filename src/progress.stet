// How much of an episode has been seen, in one session or in several together.
import json { Json }
import ./reports { Sample }
import ./sessions { Step, plays }
import ./spans { Point, Span, Spans, covers, everywhere }

pub data Progress {
  watched: Spans = Spans(),
  furthest_ms: Point = 0,  // the highest position in any report, watched or not
}

pub Progress is Json

pub spec fn Progress.has_watched(self, ms: Int) -> Bool { covers(@watched.spans, ms) }

pub spec fn Progress.has_reached(self, ms: Int) -> Bool { 0 < ms <= @furthest_ms }

pub spec fn grows_by(was: Progress, now: Progress, sample: Sample, steps: [Step]) -> Bool {
  now.furthest_ms == max(was.furthest_ms, sample.position_ms) and every ms: Int {
    now.has_watched(ms) == (was.has_watched(ms) or plays(steps, ms))
  }
}

// Takes in a report, along with the steps that it completes.
pub fn Progress.add(edit self, sample: Sample, steps: [Step]) {
  claim grows_by(old self, self, sample, steps)

  @furthest_ms = max(@furthest_ms, sample.position_ms)
  for step in steps {
    if step.motion() is :steady(span) { @watched.add(span) }
  }
}

// Takes in how far the other has got, and what it has watched inside the window.
pub fn Progress.include(edit self, other: Progress, window: Span = everywhere) {
  claim @furthest_ms == max(old @furthest_ms, other.furthest_ms)
  claim every ms: Int {
    @has_watched(ms) == ((old self).has_watched(ms) or (window.has(ms) and other.has_watched(ms)))
  }

  @furthest_ms = max(@furthest_ms, other.furthest_ms)
  @watched.add_within(other.watched.spans, window)
}

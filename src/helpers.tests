// Short ways to write reports in tests. Times and positions are in seconds here.
import format
import ./reports { Playback, Sample, State }
import ./spans { Spans }

pub fn report(
  seq: u32,
  at: Int,
  position: Int,
  state: State = :playing,
  device: Str = "tv",
  episode: Str = "e1",
) -> Playback {
  sample = Sample { seq, at: Moment.from_seconds(at), position_ms: position * 1000, state }
  Playback {
    viewer: "ann",
    title: "harbor",
    episode,
    device,
    session: "s",
    sample: format.Flat(sample),
  }
}

pub fn in_seconds(set: Spans) -> List<(Int, Int)> {
  set.spans.map(span => (span.from / 1000, span.to / 1000))
}

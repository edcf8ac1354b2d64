// Short ways to write reports in tests. Times and positions are in seconds here.
import format
import ./catalog { Episode, Title }
import ./history { History }
import ./reports { Mark, Playback, Sample, State, Status }
import ./spans { Spans }

pub fn report(
  seq: u32,
  at: Int,
  position: Int,
  state: State = :playing,
  device: Str = "tv",
  episode: Str = "e1",
  session: Str = "s",
) -> Playback {
  sample = Sample { seq, at: Moment.from_seconds(at), position_ms: position * 1000, state }
  Playback { viewer: "ann", title: "harbor", episode, device, session, sample: format.Flat(sample) }
}

pub fn mark(status: Status, at: Int, take episodes: reports.Episodes = ["e1"]) -> Mark {
  Mark { viewer: "ann", title: "harbor", episodes, status, at: Moment.from_seconds(at) }
}

pub fn in_seconds(set: Spans) -> List<(Int, Int)> {
  set.spans.map(span => (span.from / 1000, span.to / 1000))
}

// Two episodes of 100 s, whose credits start at 80 s.
pub fn harbor() -> Title {
  episodes = ["e1", "e2"].map(id => Episode { id, length_ms: 100_000, credits_ms: 80_000 })
  Title { id: "harbor", episodes }
}

pub fn history_of(playbacks: [Playback]) -> History {
  var folded = History()
  for playback in playbacks { _ = folded.play(playback) }
  folded
}

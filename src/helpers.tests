// Short ways to write reports in tests, and to deliver them. Times and positions are in seconds.
import format
import json
import random
import ./catalog { Episode, Title }
import ./changes { Priority }
import ./history { History }
import ./reports { Mark, Playback, Report, Sample, State, Status }
import ./spans { Spans }

pub fn report(
  seq: u32,
  at: Int,
  position: Int,
  state: State = :playing,
  device: Str = "tv",
  episode: Str = "e1",
  session: Str = "s",
) -> Playback {
  sample = Sample { seq, at: Moment.from_seconds(at), position_ms: position * 1000, state }
  Playback { viewer: "ann", title: "harbor", episode, device, session, sample: format.Flat(sample) }
}

pub fn mark(status: Status, at: Int, take episodes: reports.Episodes = ["e1"]) -> Mark {
  Mark { viewer: "ann", title: "harbor", episodes, status, at: Moment.from_seconds(at) }
}

// Three sessions, in the order that settles a tie.
pub table Player | device: Str | episode: Str {
  phone          | "phone"     | "e1"
  tv_first       | "tv"        | "e1"
  tv_second      | "tv"        | "e2"
}

pub fn in_seconds(set: Spans) -> List<(Int, Int)> {
  set.spans.map(span => (span.from / 1000, span.to / 1000))
}

// Two episodes of 100 s, whose credits start at 80 s.
pub fn harbor() -> Title {
  episodes = ["e1", "e2"].map(id => Episode { id, length_ms: 100_000, credits_ms: 80_000 })
  Title { id: "harbor", episodes }
}

pub fn history_of(playbacks: [Playback]) -> History {
  var folded = History()
  for playback in playbacks { _ = folded.play(playback) }
  folded
}

// About one report in `one_in` arrives twice.
pub fn shuffled_with_repeats(sent: [Report], edit rng: random.Rng, one_in: Int) -> List<Report> {
  var arrivals = sent + sent.filter(_ => rng.below(one_in) == 0)
  rng.shuffle(edit arrivals)
  arrivals
}

pub fn fold(arrivals: [Report], title: Title) -> History {
  fold_with(arrivals, title, (edit _folded, _, _) => {})
}

// After each report, `then` gets the history, the reports so far and the last one's priority.
pub fn fold_with(
  arrivals: [Report],
  title: Title,
  then: fn(edit History, [Report], Priority?),
) -> History {
  var folded = History()
  for i, arrival in arrivals {
    priority = changes.apply(edit folded, arrival, title)
    then(edit folded, arrivals[..i + 1], priority)
  }

  folded
}

// A history has to pass its own checks when it's read back.
pub fn read_back(history: History) -> History { json.decode<History>(json.encode(history)) }

pub fn playbacks_in(heard: [Report]) -> List<Playback> {
  heard.filter_map(sent => if sent is :playback(playback) { playback } else { none })
}

pub data Stretch { episode: Text, from_ms: Int, to_ms: Int, spans_gap: Bool }

// A slow model of steady viewing, which judges each report with the next one of its session.
pub fn steady_stretches(heard: [Playback]) -> List<Stretch> {
  heard.filter_map(first => {
    before = first.sample.value
    later = heard.filter(other => {
      (other.episode, other.device, other.session) == (first.episode, first.device, first.session)
        and other.sample.value.seq > before.seq
    })

    after = (try later.min_by(other => other.sample.value.seq)).sample.value
    due_ms = (after.at - before.at).ms() * before.speed_percent / 100
    moved_ms = after.position_ms - before.position_ms
    if before.state is not :playing or (moved_ms - due_ms).abs() > 500 { return none }
    if moved_ms <= 0 or moved_ms > 2 * due_ms { return none }
    Stretch {
      episode: first.episode,
      from_ms: before.position_ms,
      to_ms: after.position_ms,
      spans_gap: after.seq > before.seq + 1,
    }
  })
}

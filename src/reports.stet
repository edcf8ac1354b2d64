// What devices send, and the checks that a line has to pass before it can change a history.
import format
import json { Json }
import ./catalog { Catalog }
import ./ids { Id }
import ./spans { Point }

// A report from further in the future would outrank all real viewing until that time came.
const max_clock_lead = 5m

// A player may run this far past an episode's end before it stops.
const max_overrun_ms = 1000

pub type State = playing | paused | stopped

// The playback speed as a percentage. Common players go up to 16 times the normal speed.
pub type Speed = Int where 1 <= it <= 1600

// Where one player was at one moment. A session numbers its reports from 0, in `seq`.
pub data Sample {
  seq: u32,
  at: Moment,
  position_ms: Point,
  state: State,
  speed_percent: Speed = 100,
}

pub data Playback {
  viewer: Id,
  title: Id,
  episode: Id,
  device: Id,
  session: Id,
  sample: format.Flat<Sample>,
}

// The viewer took the title off their list.
pub data Removal { viewer: Id, title: Id, at: Moment }

pub type Status = watched | unwatched

pub type Episodes = List<Id> where not it.is_empty(), "can't be empty"

// The viewer put their history of these episodes right.
pub data Mark { viewer: Id, title: Id, episodes: Episodes, status: Status, at: Moment }

pub Mark is Json { status as "as" }

pub type Report = playback(Playback) | remove(Removal) | mark(Mark)

pub Report is Json { tag = :member("type") }

// A viewer's history of one title is the unit that's combined and saved.
pub data Key { viewer: Id, title: Id }

Key is Shown {
  fn text(self) -> LogLine { "the history of {@title} for {@viewer}" }
}

pub fn Report.key(self) -> Key {
  match self {
    :playback(playback) => Key { viewer: playback.viewer, title: playback.title }
    :remove(removal) => Key { viewer: removal.viewer, title: removal.title }
    :mark(mark) => Key { viewer: mark.viewer, title: mark.title }
  }
}

fn Report.at(self) -> Moment {
  match self {
    :playback(playback) => playback.sample.value.at
    :remove(removal) => removal.at
    :mark(mark) => mark.at
  }
}

pub table Refusal | message: LogLine {
  unknown_title   | "the title isn't in the catalog"
  unknown_episode | "the episode isn't in the catalog"
  past_the_end    | "the position is past the end of the episode"
  in_the_future   | "the time is more than 5 minutes in the future"
}

Refusal is Shown {
  fn text(self) -> LogLine { @message }
}

pub fn parse(line: [u8], titles: Catalog, now: Moment) -> Report {
  claim if succeeds { result.at() <= now + 5m }

  // So no viewer is given a place, or a stretch, that's past the end.
  claim if succeeds and result is :playback(playback) {
    titles.title(playback.title) is some(title)
      and title.episode(playback.episode) is some(episode)
      and playback.sample.value.position_ms <= episode.length_ms
  }

  var report = json.decode<Report>(line)
  if report.at() > now + max_clock_lead { fail Refusal.in_the_future }

  title = titles.title(report.key().title) else fail Refusal.unknown_title
  if edit report is :playback(playback) {
    episode = title.episode(playback.episode) else fail Refusal.unknown_episode
    edit sample = playback.sample.value
    if sample.position_ms > episode.length_ms + max_overrun_ms { fail Refusal.past_the_end }
    sample.position_ms = min(sample.position_ms, episode.length_ms)
  }

  if report is :mark(mark) {
    listed = Set.of(title.episodes.map(episode => episode.id))
    if not mark.episodes.all(id => listed.has(id)) { fail Refusal.unknown_episode }
  }

  report
}

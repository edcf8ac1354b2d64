// The catalog and the lines of feeds that the scenario tests give the program.
import json
import time

// A title of the catalog, whose episodes are all alike.
pub fn title(id: Str, episodes: [Str], length: Duration, credits: Duration) -> Text {
  listed = episodes.map(
    episode => "\{\"id\":\"{episode}\",\"length_ms\":{length.ms()},\"credits_ms\":{credits.ms()}}"
  )
  "\{\"id\":\"{id}\",\"episodes\":[{listed.join(",")}]}"
}

pub fn catalog_of(titles: [Text]) -> Text { "\{\"titles\":[{titles.join(",")}]}" }

// Dunes and Reef have no credits.
pub const catalog_json = catalog_of([
  title("harbor", ["s1e1", "s1e2", "s1e3", "s1e4"], length: 25m, credits: 24m),
  title("tides", ["t1", "t2"], length: 10m, credits: 570s),
  title("reef", ["r1", "r2"], length: 10m, credits: 10m),
  title("glen", ["film"], length: 100m, credits: 95m),
  title("dunes", ["film"], length: 100m, credits: 100m),
])

// A day in March 2026, and a time such as "20:00".
pub fn march(day: Int, time_of_day: Str) -> Moment {
  time.parse("2026-03-{day.zero_pad(2)}T{time_of_day}:00Z") else panic("it's a day and a time")
}

pub type State = playing | paused | stopped

pub data Session { viewer: Text, title: Text, episode: Text, device: Text, id: Text, start: Moment }

pub fn Session.new(
  viewer: Str,
  episode: Str = "s1e1",
  id: Str = "a",
  start: Moment = march(4, "20:00"),
  title: Str = "harbor",
  device: Str = "tv",
) -> Session {
  Session { viewer, title, episode, device, id, start }
}

// The report that's sent this long after the session's start.
pub fn Session.line(
  self,
  seq: Int,
  elapsed: Duration,
  position: Duration,
  state: State = :playing,
  speed_percent: Int? = none,
) -> Text {
  speed = speed_percent.map(percent => ",\"speed_percent\":{percent}") else ""
  "\{\"type\":\"playback\",\"viewer\":\"{@viewer}\",\"title\":\"{@title}\",\"episode\":\"{@episode}\","
    + "\"device\":\"{@device}\",\"session\":\"{@id}\",\"seq\":{seq},\"at\":\"{@start + elapsed}\","
    + "\"position_ms\":{position.ms()},\"state\":\"{state.name}\"{speed}}\n"
}

// Report 0.
pub fn Session.begin(self, position: Duration = 0s, state: State = :playing) -> Text {
  @line(0, 0s, position, state)
}

// Reports 0 and 1, with steady viewing between them.
pub fn Session.watch(self, from: Duration, to: Duration, then: State = :stopped) -> Text {
  @begin(from) + @line(1, to - from, to, then)
}

// The first report of each of this many viewers.
pub fn first_reports(viewers: Size) -> Text {
  List.filled_by(viewers, i => Session("v{i}").begin()).join("")
}

pub fn mark(
  viewer: Str,
  episodes: [Str],
  status: Str,
  at: Moment = march(5, "09:00"),
  title: Str = "harbor",
) -> Text {
  listed = episodes.map(episode => json.quote(episode)).join(",")
  "\{\"type\":\"mark\",\"viewer\":\"{viewer}\",\"title\":\"{title}\",\"episodes\":[{listed}],"
    + "\"as\":\"{status}\",\"at\":\"{at}\"}\n"
}

pub fn removal(viewer: Str, at: Moment) -> Text {
  "\{\"type\":\"remove\",\"viewer\":\"{viewer}\",\"title\":\"harbor\",\"at\":\"{at}\"}\n"
}

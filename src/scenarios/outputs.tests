// The lines that the scenario tests expect. They're spelled out here, and not made from the
// program's own types, so that a change to what it prints is noticed.

pub const caught_up = `{"status":"caught_up"}`
pub const removed = `{"status":"removed"}`
pub const no_place = `{"status":"no_place"}`

pub fn resume(episode: Str, position: Duration) -> Text { card("resume", episode, position) }

pub fn next(episode: Str, position: Duration = 0s) -> Text { card("next", episode, position) }

fn card(status: Str, episode: Str, position: Duration) -> Text {
  "\{\"status\":\"{status}\",\"episode\":\"{episode}\",\"position_ms\":{position.ms()}}"
}

pub fn urgent(viewer: Str, card: Str, title: Str = "harbor") -> Text {
  save(viewer, title, "urgent", card)
}

pub fn routine(viewer: Str, card: Str, title: Str = "harbor") -> Text {
  save(viewer, title, "routine", card)
}

fn save(viewer: Str, title: Str, priority: Str, card: Str) -> Text {
  "\{\"viewer\":\"{viewer}\",\"title\":\"{title}\",\"priority\":\"{priority}\",\"card\":{card}}\n"
}

// A line of `list`.
pub fn listed(title: Str, card: Str, viewed_at: Str) -> Text {
  "\{\"title\":\"{title}\",\"card\":{card},\"viewed_at\":\"{viewed_at}\"}\n"
}

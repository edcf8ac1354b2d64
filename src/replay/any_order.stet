// Lemmas: two histories that sum up the same reports agree.
part of history

proof fn episodes_agree(a: History, b: History, one: [Report], other: [Report]) {
  require a.has_episodes_of(one), b.has_episodes_of(other)
  require every report: Report { one.has(report) == other.has(report) }
  claim every episode: Text { a.episodes.has(episode) == b.episodes.has(episode) }
}

proof fn marks_agree(a: History, b: History, one: [Report], other: [Report]) {
  require a.has_last_marks_of(one), b.has_last_marks_of(other)
  require every report: Report { one.has(report) == other.has(report) }
  claim every episode: Text, status: Status {
    a.last_mark(episode, status) == b.last_mark(episode, status)
  }

  prove every episode: Text, status: Status, at: Moment {
    shows_mark(one, episode, status, at) == shows_mark(other, episode, status, at)
  }
}

proof fn is_left_at_one_place(
  one: [Report],
  other: [Report],
  episode: Text,
  name: Text,
  left: Resume?,
  other_left: Resume?,
) {
  require is_left_at(one, episode, name, left), is_left_at(other, episode, name, other_left)
  require every seen: Resume { shows_viewing(one, seen) == shows_viewing(other, seen) }
  claim left == other_left
}

proof fn resume_points_agree(a: History, b: History, one: [Report], other: [Report]) {
  require a.has_sessions_left_by(one), b.has_sessions_left_by(other)
  require a.has_stops_of(one), b.has_stops_of(other)
  require a.resumes_newest_sessions(), b.resumes_newest_sessions()
  require every report: Report { one.has(report) == other.has(report) }
  require every episode: Text {
    a.last_mark(episode, :unwatched) == b.last_mark(episode, :unwatched)
  }

  claim every episode: Text, name: Text { a.counts(episode, name) == b.counts(episode, name) }
  claim a.resume == b.resume
  claim every episode: Text { a.resume_of(episode) == b.resume_of(episode) }

  prove every episode: Text, name: Text {
    a.left_off_in(episode, name) == b.left_off_in(episode, name)
  } by {
    is_left_at_one_place(
      one,
      other,
      episode,
      name,
      a.left_off_in(episode, name),
      b.left_off_in(episode, name),
    )
  }

  prove every episode: Text, name: Text { a.stop_in(episode, name) == b.stop_in(episode, name) }
}

proof fn gaps_agree(one: [Report], other: [Report], episode: Text, name: Text, ms: Int) {
  require every report: Report { one.has(report) == other.has(report) }
  claim session_bridged(one, episode, name, ms) == session_bridged(other, episode, name, ms)
}

proof fn progress_agrees(a: History, b: History, one: [Report], other: [Report]) {
  require a.has_stretches_of(one), b.has_stretches_of(other), a.adds_up(), b.adds_up()
  require a.has_got_as_far_as(one), b.has_got_as_far_as(other), a.remembers(one), b.remembers(other)
  require every report: Report { one.has(report) == other.has(report) }
  require every episode: Text, name: Text { a.counts(episode, name) == b.counts(episode, name) }
  claim every episode: Text, ms: Int { a.has_watched(episode, ms) == b.has_watched(episode, ms) }
  claim every episode: Text, ms: Int { a.has_reached(episode, ms) == b.has_reached(episode, ms) }

  prove every episode: Text, name: Text, ms: Int {
    a.share_in(episode, name).has_watched(ms) == b.share_in(episode, name).has_watched(ms)
  }

  prove every episode: Text, name: Text, ms: Int {
    a.share_in(episode, name).has_reached(ms) == b.share_in(episode, name).has_reached(ms)
  }

  prove every episode: Text, name: Text, ms: Int {
    a.viewing_of(episode).bridges(name, ms) == b.viewing_of(episode).bridges(name, ms)
  } by {
    bridges_by_its_reports(a, one, episode, name, ms)
    bridges_by_its_reports(b, other, episode, name, ms)
    gaps_agree(one, other, episode, name, ms)
  }

  prove every episode: Text, ms: Int {
    a.has_watched(episode, ms) == b.has_watched(episode, ms)
  } by {
    prove a.viewing_of(episode).is_right_about(ms) and b.viewing_of(episode).is_right_about(ms)
    unfold a.viewing_of(episode).is_right_about(ms)
    unfold b.viewing_of(episode).is_right_about(ms)
  }
}

proof fn removals_agree(one: [Report], other: [Report]) {
  require is_consistent(one), every report: Report { one.has(report) == other.has(report) }
  claim replay(one).is_removed() == replay(other).is_removed()

  stays_gone_until_played(one)
  stays_gone_until_played(other)
  prove every playback: Playback { is_press(one, playback) == is_press(other, playback) }
}

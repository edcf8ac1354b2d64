// Lemmas: a history still sums up its reports after a mark, a removal or a repeat.
part of history

proof fn mark_follows(was: History, now: History, earlier: [Report], heard: [Report], mark: Mark) {
  require was.sums_up(earlier), gains(earlier, heard, :mark(mark))
  require marks_only(was, now, mark.episodes, mark.status, mark.at)
  require falls_back(was, now, mark) or identical(now, was), gains_episodes(was, now, :mark(mark))
  require now.removed_at == was.removed_at, now.sure_press_at == was.sure_press_at
  require identical(now.presumed_presses, was.presumed_presses)
  claim now.sums_up(heard)

  presumed_presses_stay(was, now)
  same_playbacks_leave_sessions(was, now, earlier, heard)
  episodes_follow(was, now, earlier, heard, :mark(mark))
  marks_follow(was, now, earlier, heard, mark)
  totals_follow_a_mark(was, now, mark)
  if falls_back(was, now, mark) { resume_points_follow_a_mark(was, now, earlier, mark) }
}

proof fn marks_follow(was: History, now: History, earlier: [Report], heard: [Report], mark: Mark) {
  require was.has_last_marks_of(earlier), gains(earlier, heard, :mark(mark))
  require marks_only(was, now, mark.episodes, mark.status, mark.at)
  claim now.has_last_marks_of(heard)

  prove every episode: Text, status: Status, at: Moment {
    shows_mark(heard, episode, status, at)
      == (shows_mark(earlier, episode, status, at)
        or (lists(mark.episodes, episode) and status == mark.status and at == mark.at))
  }
}

proof fn totals_follow_a_mark(was: History, now: History, mark: Mark) {
  require was.adds_up(), marks_only(was, now, mark.episodes, mark.status, mark.at)
  claim now.adds_up()
}

proof fn resume_points_follow_a_mark(was: History, now: History, earlier: [Report], mark: Mark) {
  require was.resumes_newest_sessions(), was.has_sessions_left_by(earlier)
  require marks_only(was, now, mark.episodes, mark.status, mark.at), falls_back(was, now, mark)
  claim now.resumes_newest_sessions()

  prove every episode: Text, name: Text {
    if was.resume_in(episode, name) is some(own) { own.episode == episode }
  } by {
    prove is_left_at(earlier, episode, name, was.left_off_in(episode, name))
  }

  prove every episode: Text, name: Text {
    now.resume_in(episode, name)
      == if was.resume_in(episode, name) is some(own)
          and outlasts(own.at, now.last_mark(episode, :unwatched)) {
            was.resume_in(episode, name)
          } else {
            none
          }
  }
}

proof fn presumed_presses_stay(was: History, now: History) {
  require was.has_presumed_presses(), has_same_sessions(was, now)
  require identical(now.presumed_presses, was.presumed_presses), now.removed_at == was.removed_at
  claim now.has_presumed_presses()
}

proof fn removal_follows(
  was: History,
  now: History,
  earlier: [Report],
  heard: [Report],
  removal: Removal,
) {
  require was.sums_up(earlier), gains(earlier, heard, :remove(removal))
  require identical(now.episodes, was.episodes), now.resume == was.resume
  require now.sure_press_at == was.sure_press_at, now.has_presumed_presses()
  require now.removed_at == max(was.removed_at else removal.at, removal.at)
  claim now.sums_up(heard)

  same_playbacks_leave_sessions(was, now, earlier, heard)
  episodes_follow(was, now, earlier, heard, :remove(removal))
  marks_stay(was, now, earlier, heard, :remove(removal))
}

proof fn repeat_adds_nothing(
  history: History,
  earlier: [Report],
  heard: [Report],
  playback: Playback,
  name: Text,
) {
  require history.sums_up(earlier), gains(earlier, heard, :playback(playback)), is_consistent(heard)
  require name == session_name(playback),
    history.has_seen(playback.episode, name, playback.sample.value.seq)
  claim history.sums_up(heard)

  repeat_was_heard(history, earlier, heard, playback, name)
  same_playbacks_leave_sessions(history, history, earlier, heard)
  prove every at: Moment { shows_removal(heard, at) == shows_removal(earlier, at) }
  episodes_follow(history, history, earlier, heard, :playback(playback))
  marks_stay(history, history, earlier, heard, :playback(playback))
}

proof fn repeat_was_heard(
  history: History,
  earlier: [Report],
  heard: [Report],
  playback: Playback,
  name: Text,
) {
  require history.remembers(earlier),
    gains(earlier, heard, :playback(playback)),
    is_consistent(heard)
  require name == session_name(playback),
    history.has_seen(playback.episode, name, playback.sample.value.seq)
  claim was_heard(earlier, playback)

  prove every other: Playback {
    if session_name(other) == name {
      other.device == playback.device and other.session == playback.session
    }
  }
}

spec fn has_same_sessions(was: History, now: History) -> Bool {
  every episode: Text {
    identical(now.viewing_of(episode).sessions, was.viewing_of(episode).sessions)
      and identical(now.viewing_of(episode).left_off, was.viewing_of(episode).left_off)
      and identical(now.viewing_of(episode).stops, was.viewing_of(episode).stops)
      and identical(now.viewing_of(episode).shares, was.viewing_of(episode).shares)
  }
}

proof fn same_playbacks_leave_sessions(
  was: History,
  now: History,
  earlier: [Report],
  heard: [Report],
) {
  require was.sums_up(earlier), has_same_sessions(was, now), now.sure_press_at == was.sure_press_at
  require every playback: Playback { was_heard(heard, playback) == was_heard(earlier, playback) }
  claim now.remembers(heard)
  claim now.has_stretches_of(heard)
  claim now.has_got_as_far_as(heard)
  claim now.has_sessions_left_by(heard)
  claim now.has_stops_of(heard)
  claim now.has_last_sure_press_of(heard)

  prove every seen: Resume { shows_viewing(heard, seen) == shows_viewing(earlier, seen) }
}

// What's proved of a history after any run of reports: first the order of arrival, then what's
// watched, resume points, marks and removals. `replay` folds the reports into an empty history. The
// other terms are in replay/terms.stet, and the rest of that folder has the lemmas.
part of history

// It makes no difference how late, how often or in what order the same reports arrive.
pub proof fn arrival_does_not_matter(one: [Report], other: [Report]) {
  require is_consistent(one), every report: Report { one.has(report) == other.has(report) }
  claim replay(one).resume == replay(other).resume
  claim replay(one).is_removed() == replay(other).is_removed()
  claim every episode: Text {
    replay(one).resume_of(episode) == replay(other).resume_of(episode)
  }

  claim every episode: Text, ms: Int {
    replay(one).has_watched(episode, ms) == replay(other).has_watched(episode, ms)
  }

  claim every episode: Text, ms: Int {
    replay(one).has_reached(episode, ms) == replay(other).has_reached(episode, ms)
  }

  claim every episode: Text {
    replay(one).marked_watched_at(episode) == replay(other).marked_watched_at(episode)
  }

  claim every episode: Text {
    replay(one).episodes.has(episode) == replay(other).episodes.has(episode)
  }

  episodes_agree(replay(one), replay(other), one, other)
  marks_agree(replay(one), replay(other), one, other)
  resume_points_agree(replay(one), replay(other), one, other)
  progress_agrees(replay(one), replay(other), one, other)
  removals_agree(one, other)
}

// Two sessions never share a name, because no id has a slash in it.
pub proof fn sessions_are_kept_apart(a: Playback, b: Playback) {
  claim (session_name(a) == session_name(b)) == (a.device == b.device and a.session == b.session)
}

// An episode has the stretches and positions of exactly those sessions that count.
pub proof fn has_what_counts(reports: [Report], episode: Text) {
  require is_consistent(reports)
  claim every ms: Int {
    replay(reports).has_watched(episode, ms) == shows_watched(reports, episode, ms)
  }

  claim every ms: Int {
    replay(reports).has_reached(episode, ms) == shows_reaching(reports, episode, ms)
  }

  if replay(reports) returns history { adds_up_by_its_reports(history, reports, episode) }
}

// A millisecond is only watched if two reports show it played at the clock's pace, and none between
// them has been heard that could say otherwise.
pub proof fn no_skip_counts(reports: [Report], episode: Text, ms: Int) {
  require is_consistent(reports), replay(reports).has_watched(episode, ms)
  claim any a: Playback, b: Playback {
    (is_pair(reports, a, b) or is_gap(reports, a, b))
      and a.episode == episode
      and kept_pace(a.sample.value, b.sample.value)
      and a.sample.value.position_ms <= ms < b.sample.value.position_ms
  }

  has_what_counts(reports, episode)
}

// A gap never hides a skip that's known. If an episode's only session passes a millisecond just
// once, in a jump, then that isn't watched, whichever other reports are lost or late.
pub proof fn no_gap_covers_a_known_skip(reports: [Report], a: Playback, b: Playback, ms: Int) {
  require is_consistent(reports),
    is_pair(reports, a, b),
    not kept_pace(a.sample.value, b.sample.value)
  require every other: Playback {
    if was_heard(reports, other) and other.episode == a.episode {
      in_one_session(a, other)
        and (other.sample.value.position_ms <= ms) == (other.sample.value.seq <= a.sample.value.seq)
    }
  }

  claim not replay(reports).has_watched(a.episode, ms)

  if replay(reports).has_watched(a.episode, ms) { no_skip_counts(reports, a.episode, ms) }
}

// However many reports are lost between two that kept pace, and whatever else is heard, the viewer
// has all that lies between them. Only a mark that forgets the session can take it away.
pub proof fn lost_reports_cost_nothing(reports: [Report], a: Playback, b: Playback, ms: Int) {
  require is_consistent(reports), is_gap(reports, a, b), kept_pace(a.sample.value, b.sample.value)
  require a.sample.value.position_ms <= ms < b.sample.value.position_ms
  require session_counts(reports, a.episode, session_name(a))
  claim replay(reports).has_watched(a.episode, ms)

  has_what_counts(reports, a.episode)
  prove session_bridged(reports, a.episode, session_name(a), ms)
}

// Whatever a device's clock does, no resume point is behind later viewing in a session that counts.
pub proof fn never_lags_its_session(reports: [Report], seen: Resume) {
  require is_consistent(reports), shows_viewing(reports, seen)
  require session_counts(reports, seen.episode, seen.session_name())
  claim keeps_up(replay(reports).resume, seen)
  claim keeps_up(replay(reports).resume_of(seen.episode), seen)

  counts_by_its_reports(replay(reports), reports, seen.episode, seen.session_name())
  spec left = replay(reports).left_off_in(seen.episode, seen.session_name())
  prove left is some(own) and is_within(seen, own)
}

// A stop sets the place whatever came before it, and never makes its session any newer.
pub proof fn resumes_where_it_was_left(reports: [Report], episode: Text) {
  require is_consistent(reports)
  claim if replay(reports).resume is some(resume) { is_where_it_was_left(reports, resume) }
  claim if replay(reports).resume_of(episode) is some(resume) {
    is_where_it_was_left(reports, resume)
  }

  spec history = replay(reports)
  if history.resume is some(resume) {
    session_resumes_where_it_was_left(history, reports, resume.episode, resume)
  }

  if history.resume_of(episode) is some(resume) {
    session_resumes_where_it_was_left(history, reports, episode, resume)
  }
}

// `changes.apply` ranks a move to a stop by `resumed_stop`, so that has to agree with the reports.
pub proof fn tells_a_stop_from_viewing(reports: [Report], resume: Resume, last: Playback) {
  require is_consistent(reports), replay(reports).resume == resume
  require was_heard(reports, last), is_from(resume, last), resume.seq == last.sample.value.seq
  claim (replay(reports).resumed_stop() is not none) == (last.sample.value.state is :stopped)
  claim if replay(reports).resumed_stop() is some(stop) {
    stop.episode == last.episode
      and stop.session_name == session_name(last)
      and stop.seq == resume.seq
  }

  spec history = replay(reports)
  spec name = resume.session_name()
  prove history.resume_in(resume.episode, name) == resume
  prove is_last_stop(reports, resume.episode, name, history.stop_in(resume.episode, name))
  prove every playback: Playback {
    belongs(playback, resume.episode, name) == is_from(resume, playback)
  }

  prove (history.stop_in(resume.episode, name) is some(stop) and stop.seq == resume.seq)
    == (last.sample.value.state is :stopped)
}

// An episode is marked watched as of the latest such mark that stands.
pub proof fn has_the_mark_that_stands(reports: [Report], episode: Text) {
  require is_consistent(reports)
  claim if replay(reports).marked_watched_at(episode) is some(at) {
    shows_standing_mark(reports, episode, at)
  }

  claim every at: Moment {
    if shows_standing_mark(reports, episode, at) {
      replay(reports).marked_watched_at(episode) is some(last) and at <= last
    }
  }
}

// Until an episode is viewed again, an unwatched mark leaves nothing of it, whatever else turns up.
pub proof fn stays_unwatched(reports: [Report], episode: Text, marked_at: Moment) {
  require is_consistent(reports), shows_mark(reports, episode, :unwatched, marked_at)
  require every seen: Resume {
    if shows_viewing(reports, seen) and seen.episode == episode { seen.at <= marked_at }
  }

  claim replay(reports).resume_of(episode) is none and replay(reports).resume?.episode != episode
  claim every ms: Int {
    not replay(reports).has_watched(episode, ms) and not replay(reports).has_reached(episode, ms)
  }

  claim if replay(reports).marked_watched_at(episode) is some(at) {
    shows_mark(reports, episode, :watched, at) and at > marked_at
  }

  if replay(reports) returns history {
    prove every name: Text { not history.counts(episode, name) } by {
      counts_by_its_reports(history, reports, episode, name)
    }
  }

  has_the_mark_that_stands(reports, episode)
}

// Steady viewing stays watched, and the viewer resumes no earlier, unless it's been marked since.
pub proof fn no_mark_undoes_newer_viewing(reports: [Report], a: Playback, b: Playback, ms: Int) {
  require is_consistent(reports), is_pair(reports, a, b), kept_pace(a.sample.value, b.sample.value)
  require a.sample.value.position_ms <= ms < b.sample.value.position_ms
  require every at: Moment {
    if shows_mark(reports, a.episode, :unwatched, at) { at < b.sample.value.at }
  }

  claim replay(reports).has_watched(a.episode, ms)
  claim replay(reports).resume is some(resume) and resume.at >= b.sample.value.at

  spec seen = resume_at(b, b.sample.value, b.sample.value.at)
  prove session_watched(reports, a.episode, seen.session_name(), ms)
  never_lags_its_session(reports, seen)
}

// A title is gone exactly when it has a removal that no press of play came after.
pub proof fn stays_gone_until_played(reports: [Report]) {
  require is_consistent(reports)
  claim replay(reports).is_removed() == any removed_at: Moment {
    shows_removal(reports, removed_at) and every playback: Playback {
      if is_press(reports, playback) { playback.sample.value.at <= removed_at }
    }
  }

  is_gone_by_its_reports(replay(reports), reports)
}

// Whichever reports are lost, a viewer who plays the title in a session that began after they
// removed it has it back.
pub proof fn comes_back_when_played(reports: [Report], played: Playback) {
  require is_consistent(reports), was_heard(reports, played), played.sample.value.state is :playing
  require every other: Playback, at: Moment {
    if was_heard(reports, other) and in_one_session(played, other) and shows_removal(reports, at) {
      other.sample.value.at > at
    }
  }

  decreases played.sample.value.seq
  claim not replay(reports).is_removed()

  stays_gone_until_played(reports)
  prove every before: Playback {
    if (is_pair(reports, before, played) or is_gap(reports, before, played))
        and before.sample.value.state is :playing {
      not replay(reports).is_removed()
    }
  } by {
    comes_back_when_played(reports, before)
  }
}

// Says what a history holds in terms of all the reports that it has heard, and proves that by
// induction. None of the terms can see the order of those reports, or how often each one came.
part of history

proof fn counts_by_its_reports(history: History, heard: [Report], episode: Text, name: Text) {
  require history.has_sessions_left_by(heard), history.has_last_marks_of(heard)
  claim history.counts(episode, name) == session_counts(heard, episode, name)
}

proof fn has_the_gaps_of(
  history: History,
  heard: [Report],
  episode: Text,
  name: Text,
  session: Session,
) {
  require history.remembers(heard),
    identical(history.viewing_of(episode).sessions.get(name), session)
  claim every seq: Int {
    session.has_seen(seq) == history.has_seen(episode, name, seq)
  }

  claim every sample: Sample {
    session.keeps(sample) == history.keeps(episode, name, sample)
  }

  claim every a: Playback, b: Playback {
    if was_heard(heard, a)
        and was_heard(heard, b)
        and belongs(a, episode, name)
        and belongs(b, episode, name) {
      is_gap(heard, a, b) == session.is_gap(a.sample.value, b.sample.value)
    }
  }

  prove every a: Playback, b: Playback {
    if belongs(a, episode, name) { in_one_session(a, b) == belongs(b, episode, name) }
  }

  prove every other: Playback {
    if was_heard(heard, other) and belongs(other, episode, name) {
      session.has_seen(other.sample.value.seq)
    }
  }
}

proof fn bridges_by_its_reports(
  history: History,
  heard: [Report],
  episode: Text,
  name: Text,
  ms: Int,
) {
  require history.remembers(heard), history.viewing_of(episode).is_sound(name)
  claim history.viewing_of(episode).bridges(name, ms) == session_bridged(heard, episode, name, ms)

  prove every a: Playback, b: Playback {
    if belongs(a, episode, name) { in_one_session(a, b) == belongs(b, episode, name) }
  }

  if history.viewing_of(episode).sessions.get(name) is some(session) {
    bridges_its_gaps(session, ms)
    has_the_gaps_of(history, heard, episode, name, session)
    prove every before: Sample, after: Sample {
      if session.is_gap(before, after) and played_between(before, after, ms) {
        session_bridged(heard, episode, name, ms)
      }
    } by {
      prove any a: Playback {
        was_heard(heard, a) and belongs(a, episode, name) and a.sample.value == before
      }

      prove any b: Playback {
        was_heard(heard, b) and belongs(b, episode, name) and b.sample.value == after
      }
    }
  }
}

proof fn presumes_by_its_reports(
  history: History,
  heard: [Report],
  episode: Text,
  name: Text,
  at: Moment,
) {
  require history.remembers(heard), history.viewing_of(episode).is_sound(name)
  claim history.presumes_press(episode, name, at)
    == session_presumes_press(heard, episode, name, at)

  prove every a: Playback, b: Playback {
    if belongs(b, episode, name) { in_one_session(a, b) == belongs(a, episode, name) }
  }

  if history.viewing_of(episode).sessions.get(name) is some(session) {
    presumes_after_its_gaps(session, at)
    has_the_gaps_of(history, heard, episode, name, session)
    prove every b: Playback {
      if was_heard(heard, b) and belongs(b, episode, name) {
        session.has_seen(Int(b.sample.value.seq) - 1) == any a: Playback { is_pair(heard, a, b) }
      }
    }

    prove every b: Playback {
      if was_heard(heard, b)
          and belongs(b, episode, name)
          and b.sample.value.seq > 0
          and not session.has_seen(Int(b.sample.value.seq) - 1) {
        is_press(heard, b) == session.is_presumed_press(b.sample.value)
      }
    }
  }
}

proof fn is_gone_by_its_reports(history: History, heard: [Report]) {
  require is_consistent(heard), history.remembers(heard), history.adds_up()
  require history.has_last_press_of(heard), history.has_presumed_presses()
  claim if history.removed_at is some(removed_at) {
    history.has_press_after(removed_at) == any playback: Playback {
      is_press(heard, playback) and playback.sample.value.at > removed_at
    }
  }

  prove every episode: Text, name: Text, at: Moment {
    history.presumes_press(episode, name, at) == session_presumes_press(heard, episode, name, at)
  } by {
    presumes_by_its_reports(history, heard, episode, name, at)
  }

  prove every playback: Playback {
    if is_press(heard, playback) {
      shows_sure_press(heard, playback.sample.value.at)
        or session_presumes_press(
          heard,
          playback.episode,
          session_name(playback),
          playback.sample.value.at,
        )
    }
  }
}

proof fn adds_up_by_its_reports(history: History, heard: [Report], episode: Text) {
  require history.remembers(heard)
  require history.has_sessions_left_by(heard), history.has_last_marks_of(heard), history.adds_up()
  require history.has_stretches_of(heard), history.has_got_as_far_as(heard)
  claim every ms: Int {
    history.has_watched(episode, ms) == shows_watched(heard, episode, ms)
  }

  claim every ms: Int {
    history.has_reached(episode, ms) == shows_reaching(heard, episode, ms)
  }

  prove every name: Text {
    history.counts(episode, name) == session_counts(heard, episode, name)
  } by {
    counts_by_its_reports(history, heard, episode, name)
  }

  prove every name: Text, ms: Int {
    history.viewing_of(episode).bridges(name, ms) == session_bridged(heard, episode, name, ms)
  } by {
    bridges_by_its_reports(history, heard, episode, name, ms)
  }

  prove every ms: Int {
    history.has_watched(episode, ms) == shows_watched(heard, episode, ms)
  } by {
    prove history.viewing_of(episode).is_right_about(ms)
    unfold history.viewing_of(episode).is_right_about(ms)
  }
}

// An episode has the stretches and positions of exactly those sessions that count.
pub proof fn has_what_counts(reports: [Report], episode: Text) {
  require is_consistent(reports)
  claim every ms: Int {
    replay(reports).has_watched(episode, ms) == shows_watched(reports, episode, ms)
  }

  claim every ms: Int {
    replay(reports).has_reached(episode, ms) == shows_reaching(reports, episode, ms)
  }

  if replay(reports) returns history { adds_up_by_its_reports(history, reports, episode) }
}

// An episode is marked watched as of the latest such mark that stands.
pub proof fn has_the_mark_that_stands(reports: [Report], episode: Text) {
  require is_consistent(reports)
  claim if replay(reports).marked_watched_at(episode) is some(at) {
    shows_standing_mark(reports, episode, at)
  }

  claim every at: Moment {
    if shows_standing_mark(reports, episode, at) {
      replay(reports).marked_watched_at(episode) is some(last) and at <= last
    }
  }
}

proof fn names_tell_sessions_apart(a: Resume, b: Resume) {
  claim (a.session_name() == b.session_name()) == (a.device == b.device and a.session == b.session)
}

proof fn is_left_at_one_place(
  one: [Report],
  other: [Report],
  episode: Text,
  name: Text,
  left: Resume?,
  other_left: Resume?,
) {
  require is_left_at(one, episode, name, left), is_left_at(other, episode, name, other_left)
  require every seen: Resume { shows_viewing(one, seen) == shows_viewing(other, seen) }
  claim left == other_left

  if left is some(a) and other_left is some(b) { names_tell_sessions_apart(a, b) }
}

proof fn episodes_agree(a: History, b: History, one: [Report], other: [Report]) {
  require a.has_episodes_of(one), b.has_episodes_of(other)
  require every report: Report { one.has(report) == other.has(report) }
  claim every episode: Text { a.episodes.has(episode) == b.episodes.has(episode) }
}

proof fn marks_agree(a: History, b: History, one: [Report], other: [Report]) {
  require a.has_last_marks_of(one), b.has_last_marks_of(other)
  require every report: Report { one.has(report) == other.has(report) }
  claim every episode: Text, status: Status {
    a.last_mark(episode, status) == b.last_mark(episode, status)
  }

  prove every episode: Text, status: Status, at: Moment {
    shows_mark(one, episode, status, at) == shows_mark(other, episode, status, at)
  }
}

proof fn gaps_agree(one: [Report], other: [Report], episode: Text, name: Text, ms: Int) {
  require every report: Report { one.has(report) == other.has(report) }
  claim session_bridged(one, episode, name, ms) == session_bridged(other, episode, name, ms)
}

proof fn progress_agrees(a: History, b: History, one: [Report], other: [Report]) {
  require a.has_stretches_of(one), b.has_stretches_of(other), a.adds_up(), b.adds_up()
  require a.has_got_as_far_as(one), b.has_got_as_far_as(other), a.remembers(one), b.remembers(other)
  require every report: Report { one.has(report) == other.has(report) }
  require every episode: Text, name: Text { a.counts(episode, name) == b.counts(episode, name) }
  claim every episode: Text, ms: Int { a.has_watched(episode, ms) == b.has_watched(episode, ms) }
  claim every episode: Text, ms: Int { a.has_reached(episode, ms) == b.has_reached(episode, ms) }

  prove every episode: Text, name: Text, ms: Int {
    a.share_in(episode, name).has_watched(ms) == b.share_in(episode, name).has_watched(ms)
  }

  prove every episode: Text, name: Text, ms: Int {
    a.share_in(episode, name).has_reached(ms) == b.share_in(episode, name).has_reached(ms)
  }

  prove every episode: Text, name: Text, ms: Int {
    a.viewing_of(episode).bridges(name, ms) == b.viewing_of(episode).bridges(name, ms)
  } by {
    bridges_by_its_reports(a, one, episode, name, ms)
    bridges_by_its_reports(b, other, episode, name, ms)
    gaps_agree(one, other, episode, name, ms)
  }

  prove every episode: Text, ms: Int {
    a.has_watched(episode, ms) == b.has_watched(episode, ms)
  } by {
    prove a.viewing_of(episode).is_right_about(ms) and b.viewing_of(episode).is_right_about(ms)
    unfold a.viewing_of(episode).is_right_about(ms)
    unfold b.viewing_of(episode).is_right_about(ms)
  }
}

proof fn resume_points_agree(a: History, b: History, one: [Report], other: [Report]) {
  require a.has_sessions_left_by(one), b.has_sessions_left_by(other)
  require a.has_stops_of(one), b.has_stops_of(other)
  require a.resumes_newest_sessions(), b.resumes_newest_sessions()
  require every report: Report { one.has(report) == other.has(report) }
  require every episode: Text {
    a.last_mark(episode, :unwatched) == b.last_mark(episode, :unwatched)
  }

  claim every episode: Text, name: Text { a.counts(episode, name) == b.counts(episode, name) }
  claim a.resume == b.resume
  claim every episode: Text { a.resume_of(episode) == b.resume_of(episode) }

  prove every episode: Text, name: Text {
    a.left_off_in(episode, name) == b.left_off_in(episode, name)
  } by {
    is_left_at_one_place(
      one,
      other,
      episode,
      name,
      a.left_off_in(episode, name),
      b.left_off_in(episode, name),
    )
  }

  prove every episode: Text, name: Text { a.stop_in(episode, name) == b.stop_in(episode, name) }
}

proof fn removals_agree(one: [Report], other: [Report]) {
  require is_consistent(one), every report: Report { one.has(report) == other.has(report) }
  claim replay(one).is_removed() == replay(other).is_removed()

  stays_gone_until_played(one)
  stays_gone_until_played(other)
  prove every playback: Playback { is_press(one, playback) == is_press(other, playback) }
}

// It makes no difference how late, how often or in what order the same reports arrive.
pub proof fn arrival_does_not_matter(one: [Report], other: [Report]) {
  require is_consistent(one), every report: Report { one.has(report) == other.has(report) }
  claim replay(one).resume == replay(other).resume
  claim replay(one).is_removed() == replay(other).is_removed()
  claim every episode: Text {
    replay(one).resume_of(episode) == replay(other).resume_of(episode)
  }

  claim every episode: Text, ms: Int {
    replay(one).has_watched(episode, ms) == replay(other).has_watched(episode, ms)
  }

  claim every episode: Text, ms: Int {
    replay(one).has_reached(episode, ms) == replay(other).has_reached(episode, ms)
  }

  claim every episode: Text {
    replay(one).marked_watched_at(episode) == replay(other).marked_watched_at(episode)
  }

  claim every episode: Text {
    replay(one).episodes.has(episode) == replay(other).episodes.has(episode)
  }

  episodes_agree(replay(one), replay(other), one, other)
  marks_agree(replay(one), replay(other), one, other)
  resume_points_agree(replay(one), replay(other), one, other)
  progress_agrees(replay(one), replay(other), one, other)
  removals_agree(one, other)
}

// Whatever a device's clock does, no resume point is behind later viewing in a session that counts.
pub proof fn never_lags_its_session(reports: [Report], seen: Resume) {
  require is_consistent(reports), shows_viewing(reports, seen)
  require session_counts(reports, seen.episode, seen.session_name())
  claim keeps_up(replay(reports).resume, seen)
  claim keeps_up(replay(reports).resume_of(seen.episode), seen)

  counts_by_its_reports(replay(reports), reports, seen.episode, seen.session_name())
  spec left = replay(reports).left_off_in(seen.episode, seen.session_name())
  prove left is some(own) and is_within(seen, own)
}

proof fn session_resumes_where_it_was_left(
  history: History,
  heard: [Report],
  episode: Text,
  resume: Resume,
) {
  require is_consistent(heard), history.has_sessions_left_by(heard), history.has_stops_of(heard)
  require history.resume_in(episode, resume.session_name()) == resume
  require history.has_last_marks_of(heard)
  claim is_where_it_was_left(heard, resume)

  spec name = resume.session_name()
  counts_by_its_reports(history, heard, episode, name)
  prove is_left_at(heard, episode, name, history.left_off_in(episode, name))
  prove is_last_stop(heard, episode, name, history.stop_in(episode, name))
  prove every playback: Playback {
    belongs(playback, episode, name) == is_from(resume, playback)
  }

  prove every seen: Resume { seen.is_in(episode, name) == is_same_session(seen, resume) }
}

// A stop sets the place whatever came before it, and never makes its session any newer.
pub proof fn resumes_where_it_was_left(reports: [Report], episode: Text) {
  require is_consistent(reports)
  claim if replay(reports).resume is some(resume) { is_where_it_was_left(reports, resume) }
  claim if replay(reports).resume_of(episode) is some(resume) {
    is_where_it_was_left(reports, resume)
  }

  spec history = replay(reports)
  if history.resume is some(resume) {
    session_resumes_where_it_was_left(history, reports, resume.episode, resume)
  }

  if history.resume_of(episode) is some(resume) {
    session_resumes_where_it_was_left(history, reports, episode, resume)
  }
}

// `changes.apply` ranks a move to a stop by `resumed_stop`, so that has to agree with the reports.
pub proof fn tells_a_stop_from_viewing(reports: [Report], resume: Resume, last: Playback) {
  require is_consistent(reports), replay(reports).resume == resume
  require was_heard(reports, last), is_from(resume, last), resume.seq == last.sample.value.seq
  claim (replay(reports).resumed_stop() is not none) == (last.sample.value.state is :stopped)
  claim if replay(reports).resumed_stop() is some(stop) {
    stop.0 == last.episode and stop.1 == session_name(last) and stop.2 == resume.seq
  }

  spec history = replay(reports)
  spec name = resume.session_name()
  prove history.resume_in(resume.episode, name) == resume
  prove is_last_stop(reports, resume.episode, name, history.stop_in(resume.episode, name))
  prove every playback: Playback {
    belongs(playback, resume.episode, name) == is_from(resume, playback)
  }

  prove (history.stop_in(resume.episode, name) is some(stop) and stop.seq == resume.seq)
    == (last.sample.value.state is :stopped)
}

// A title is gone exactly when it has a removal that no press of play came after.
pub proof fn stays_gone_until_played(reports: [Report]) {
  require is_consistent(reports)
  claim replay(reports).is_removed() == any removed_at: Moment {
    shows_removal(reports, removed_at) and every playback: Playback {
      if is_press(reports, playback) { playback.sample.value.at <= removed_at }
    }
  }

  is_gone_by_its_reports(replay(reports), reports)
}

// Whichever reports are lost, a viewer who plays the title in a session that began after they
// removed it has it back.
pub proof fn comes_back_when_played(reports: [Report], played: Playback) {
  require is_consistent(reports), was_heard(reports, played), played.sample.value.state is :playing
  require every other: Playback, at: Moment {
    if was_heard(reports, other) and in_one_session(played, other) and shows_removal(reports, at) {
      other.sample.value.at > at
    }
  }

  decreases played.sample.value.seq
  claim not replay(reports).is_removed()

  stays_gone_until_played(reports)
  prove every before: Playback {
    if (is_pair(reports, before, played) or is_gap(reports, before, played))
        and before.sample.value.state is :playing {
      not replay(reports).is_removed()
    }
  } by {
    comes_back_when_played(reports, before)
  }
}

// Whatever the marks, a millisecond is only watched if two reports show it played at the clock's
// pace, and none between them has been heard that could say otherwise.
pub proof fn no_mark_counts_a_skip(reports: [Report], episode: Text, ms: Int) {
  require is_consistent(reports), replay(reports).has_watched(episode, ms)
  claim any a: Playback, b: Playback {
    (is_pair(reports, a, b) or is_gap(reports, a, b))
      and a.episode == episode
      and kept_pace(a.sample.value, b.sample.value)
      and a.sample.value.position_ms <= ms < b.sample.value.position_ms
  }

  has_what_counts(reports, episode)
}

// However many reports are lost between two that kept pace, and whatever else is heard, the viewer
// has all that lies between them. Only a mark that forgets the session can take it away.
pub proof fn lost_reports_cost_nothing(reports: [Report], a: Playback, b: Playback, ms: Int) {
  require is_consistent(reports), is_gap(reports, a, b), kept_pace(a.sample.value, b.sample.value)
  require a.sample.value.position_ms <= ms < b.sample.value.position_ms
  require session_counts(reports, a.episode, session_name(a))
  claim replay(reports).has_watched(a.episode, ms)

  has_what_counts(reports, a.episode)
  prove session_bridged(reports, a.episode, session_name(a), ms)
}

// A gap never hides a skip that's known. If an episode's only session passes a millisecond just
// once, in a jump, then that isn't watched, whichever other reports are lost or late.
pub proof fn no_gap_covers_a_known_skip(reports: [Report], a: Playback, b: Playback, ms: Int) {
  require is_consistent(reports),
    is_pair(reports, a, b),
    not kept_pace(a.sample.value, b.sample.value)
  require every other: Playback {
    if was_heard(reports, other) and other.episode == a.episode {
      in_one_session(a, other)
        and (other.sample.value.position_ms <= ms) == (other.sample.value.seq <= a.sample.value.seq)
    }
  }

  claim not replay(reports).has_watched(a.episode, ms)

  if replay(reports).has_watched(a.episode, ms) { no_mark_counts_a_skip(reports, a.episode, ms) }
}

// Steady viewing stays watched, and the viewer resumes no earlier, unless it's been marked since.
pub proof fn no_mark_undoes_newer_viewing(reports: [Report], a: Playback, b: Playback, ms: Int) {
  require is_consistent(reports), is_pair(reports, a, b), kept_pace(a.sample.value, b.sample.value)
  require a.sample.value.position_ms <= ms < b.sample.value.position_ms
  require every at: Moment {
    if shows_mark(reports, a.episode, :unwatched, at) { at < b.sample.value.at }
  }

  claim replay(reports).has_watched(a.episode, ms)
  claim replay(reports).resume is some(resume) and resume.at >= b.sample.value.at

  spec seen = resume_at(b, b.sample.value, b.sample.value.at)
  prove session_watched(reports, a.episode, seen.session_name(), ms)
  never_lags_its_session(reports, seen)
}

// Until an episode is viewed again, an unwatched mark leaves nothing of it, whatever else turns up.
pub proof fn stays_unwatched(reports: [Report], episode: Text, marked_at: Moment) {
  require is_consistent(reports), shows_mark(reports, episode, :unwatched, marked_at)
  require every seen: Resume {
    if shows_viewing(reports, seen) and seen.episode == episode { seen.at <= marked_at }
  }

  claim replay(reports).resume_of(episode) is none and replay(reports).resume?.episode != episode
  claim every ms: Int {
    not replay(reports).has_watched(episode, ms) and not replay(reports).has_reached(episode, ms)
  }

  claim if replay(reports).marked_watched_at(episode) is some(at) {
    shows_mark(reports, episode, :watched, at) and at > marked_at
  }

  if replay(reports) returns history {
    prove every name: Text { not history.counts(episode, name) } by {
      counts_by_its_reports(history, reports, episode, name)
    }
  }

  has_the_mark_that_stands(reports, episode)
}

// Two sessions never share a name, because no id has a slash in it.
pub proof fn sessions_are_kept_apart(a: Playback, b: Playback) {
  claim (session_name(a) == session_name(b)) == (a.device == b.device and a.session == b.session)
}

// Lemmas: a history that sums up its reports gives the answers that those reports show.
part of history

proof fn counts_by_its_reports(history: History, heard: [Report], episode: Text, name: Text) {
  require history.has_sessions_left_by(heard), history.has_last_marks_of(heard)
  claim history.counts(episode, name) == session_counts(heard, episode, name)
}

proof fn has_the_gaps_of(
  history: History,
  heard: [Report],
  episode: Text,
  name: Text,
  session: Session,
) {
  require history.remembers(heard),
    identical(history.viewing_of(episode).sessions.get(name), session)
  claim every seq: Int {
    session.has_seen(seq) == history.has_seen(episode, name, seq)
  }

  claim every sample: Sample {
    session.keeps(sample) == history.keeps(episode, name, sample)
  }

  claim every a: Playback, b: Playback {
    if was_heard(heard, a)
        and was_heard(heard, b)
        and belongs(a, episode, name)
        and belongs(b, episode, name) {
      is_gap(heard, a, b) == session.is_gap(a.sample.value, b.sample.value)
    }
  }

  prove every a: Playback, b: Playback {
    if belongs(a, episode, name) { in_one_session(a, b) == belongs(b, episode, name) }
  }

  prove every other: Playback {
    if was_heard(heard, other) and belongs(other, episode, name) {
      session.has_seen(other.sample.value.seq)
    }
  }
}

proof fn bridges_by_its_reports(
  history: History,
  heard: [Report],
  episode: Text,
  name: Text,
  ms: Int,
) {
  require history.remembers(heard), history.viewing_of(episode).is_sound(name)
  claim history.viewing_of(episode).bridges(name, ms) == session_bridged(heard, episode, name, ms)

  prove every a: Playback, b: Playback {
    if belongs(a, episode, name) { in_one_session(a, b) == belongs(b, episode, name) }
  }

  if history.viewing_of(episode).sessions.get(name) is some(session) {
    bridges_its_gaps(session, ms)
    has_the_gaps_of(history, heard, episode, name, session)
    prove every before: Sample, after: Sample {
      if session.is_gap(before, after) and played_between(before, after, ms) {
        session_bridged(heard, episode, name, ms)
      }
    } by {
      prove any a: Playback {
        was_heard(heard, a) and belongs(a, episode, name) and a.sample.value == before
      }

      prove any b: Playback {
        was_heard(heard, b) and belongs(b, episode, name) and b.sample.value == after
      }
    }
  }
}

proof fn adds_up_by_its_reports(history: History, heard: [Report], episode: Text) {
  require history.remembers(heard)
  require history.has_sessions_left_by(heard), history.has_last_marks_of(heard), history.adds_up()
  require history.has_stretches_of(heard), history.has_got_as_far_as(heard)
  claim every ms: Int {
    history.has_watched(episode, ms) == shows_watched(heard, episode, ms)
  }

  claim every ms: Int {
    history.has_reached(episode, ms) == shows_reaching(heard, episode, ms)
  }

  prove every name: Text {
    history.counts(episode, name) == session_counts(heard, episode, name)
  } by {
    counts_by_its_reports(history, heard, episode, name)
  }

  prove every name: Text, ms: Int {
    history.viewing_of(episode).bridges(name, ms) == session_bridged(heard, episode, name, ms)
  } by {
    bridges_by_its_reports(history, heard, episode, name, ms)
  }

  prove every ms: Int {
    history.has_watched(episode, ms) == shows_watched(heard, episode, ms)
  } by {
    prove history.viewing_of(episode).is_right_about(ms)
    unfold history.viewing_of(episode).is_right_about(ms)
  }
}

proof fn session_resumes_where_it_was_left(
  history: History,
  heard: [Report],
  episode: Text,
  resume: Resume,
) {
  require is_consistent(heard), history.has_sessions_left_by(heard), history.has_stops_of(heard)
  require history.resume_in(episode, resume.session_name()) == resume
  require history.has_last_marks_of(heard)
  claim is_where_it_was_left(heard, resume)

  spec name = resume.session_name()
  counts_by_its_reports(history, heard, episode, name)
  prove is_left_at(heard, episode, name, history.left_off_in(episode, name))
  prove is_last_stop(heard, episode, name, history.stop_in(episode, name))
  prove every playback: Playback {
    belongs(playback, episode, name) == is_from(resume, playback)
  }

  prove every seen: Resume { seen.is_in(episode, name) == is_same_session(seen, resume) }
}

proof fn presumes_by_its_reports(
  history: History,
  heard: [Report],
  episode: Text,
  name: Text,
  at: Moment,
) {
  require history.remembers(heard), history.viewing_of(episode).is_sound(name)
  claim history.presumes_press(episode, name, at)
    == session_presumes_press(heard, episode, name, at)

  prove every a: Playback, b: Playback {
    if belongs(b, episode, name) { in_one_session(a, b) == belongs(a, episode, name) }
  }

  if history.viewing_of(episode).sessions.get(name) is some(session) {
    presumes_after_its_gaps(session, at)
    has_the_gaps_of(history, heard, episode, name, session)
    prove every b: Playback {
      if was_heard(heard, b) and belongs(b, episode, name) {
        session.has_seen(Int(b.sample.value.seq) - 1) == any a: Playback { is_pair(heard, a, b) }
      }
    }

    prove every b: Playback {
      if was_heard(heard, b)
          and belongs(b, episode, name)
          and b.sample.value.seq > 0
          and not session.has_seen(Int(b.sample.value.seq) - 1) {
        is_press(heard, b) == session.is_presumed_press(b.sample.value)
      }
    }
  }
}

proof fn is_gone_by_its_reports(history: History, heard: [Report]) {
  require is_consistent(heard), history.remembers(heard), history.adds_up()
  require history.has_last_sure_press_of(heard), history.has_presumed_presses()
  claim if history.removed_at is some(removed_at) {
    history.has_press_after(removed_at) == any playback: Playback {
      is_press(heard, playback) and playback.sample.value.at > removed_at
    }
  }

  prove every episode: Text, name: Text, at: Moment {
    history.presumes_press(episode, name, at) == session_presumes_press(heard, episode, name, at)
  } by {
    presumes_by_its_reports(history, heard, episode, name, at)
  }

  prove every playback: Playback {
    if is_press(heard, playback) {
      shows_sure_press(heard, playback.sample.value.at)
        or session_presumes_press(
          heard,
          playback.episode,
          session_name(playback),
          playback.sample.value.at,
        )
    }
  }
}

// What a run of reports shows, which is how the theorems in replay.stet are worded. None of these
// terms can see the order of the reports, or how often each one came.
part of history

pub spec fn was_heard(heard: [Report], playback: Playback) -> Bool {
  heard.has(:playback(playback))
}

pub spec fn in_one_session(a: Playback, b: Playback) -> Bool {
  a.episode == b.episode and a.device == b.device and a.session == b.session
}

spec fn belongs(playback: Playback, episode: Text, name: Text) -> Bool {
  playback.episode == episode and session_name(playback) == name
}

// No two different reports have the same number in the same session. If two did, the first to
// arrive would stand.
pub spec fn is_consistent(heard: [Report]) -> Bool {
  every a: Playback, b: Playback {
    if was_heard(heard, a)
        and was_heard(heard, b)
        and in_one_session(a, b)
        and a.sample.value.seq == b.sample.value.seq {
      a == b
    }
  }
}

pub spec fn is_pair(heard: [Report], a: Playback, b: Playback) -> Bool {
  was_heard(heard, a)
    and was_heard(heard, b)
    and in_one_session(a, b)
    and Int(a.sample.value.seq) + 1 == b.sample.value.seq
}

// The two have a gap between them: one or more numbers, of which none has been heard.
pub spec fn is_gap(heard: [Report], a: Playback, b: Playback) -> Bool {
  was_heard(heard, a)
    and was_heard(heard, b)
    and in_one_session(a, b)
    and Int(a.sample.value.seq) + 1 < b.sample.value.seq
    and every other: Playback {
      if was_heard(heard, other) and in_one_session(a, other) {
        not (a.sample.value.seq < other.sample.value.seq < b.sample.value.seq)
      }
    }
}

pub spec fn shows_mark(heard: [Report], episode: Text, status: Status, at: Moment) -> Bool {
  any report in heard {
    report is :mark(mark)
      and lists(mark.episodes, episode)
      and mark.status == status
      and mark.at == at
  }
}

// A watched mark stands unless its episode has an unwatched one that's at least as late.
pub spec fn shows_standing_mark(heard: [Report], episode: Text, at: Moment) -> Bool {
  shows_mark(heard, episode, :watched, at) and every other: Moment {
    if shows_mark(heard, episode, :unwatched, other) { other < at }
  }
}

spec fn Resume.is_in(self, episode: Text, name: Text) -> Bool {
  @episode == episode and @session_name() == name
}

pub spec fn shows_viewing(heard: [Report], resume: Resume) -> Bool {
  (any first: Playback {
    was_heard(heard, first)
      and points_to(resume, first, first.sample.value)
      and is_viewing_at_start(first.sample.value, resume.at)
  })
    or any a: Playback, b: Playback {
      is_pair(heard, a, b)
        and points_to(resume, b, b.sample.value)
        and is_viewing_between(a.sample.value, b.sample.value, resume.at)
    }
}

// The resume point is no older than this viewing, and isn't behind it if they're of one session.
spec fn keeps_up(resume: Resume?, seen: Resume) -> Bool {
  resume is some(newest)
    and (seen.at, seen.goes_on) <= (newest.at, newest.goes_on)
    and if is_same_session(seen, newest) { seen.seq <= newest.seq }
}

// The report was heard, and is a stop or shows viewing.
spec fn gives_place(heard: [Report], playback: Playback) -> Bool {
  was_heard(heard, playback)
    and (playback.sample.value.state is :stopped or any seen: Resume {
      shows_viewing(heard, seen) and points_to(seen, playback, playback.sample.value)
    })
}

// Its session counts. It has the position of that one's highest-numbered such report, and the time
// of some viewing.
spec fn is_where_it_was_left(heard: [Report], resume: Resume) -> Bool {
  session_counts(heard, resume.episode, resume.session_name())
    and (any last: Playback {
      gives_place(heard, last)
        and is_from(resume, last)
        and resume.seq == last.sample.value.seq
        and resume.position_ms == last.sample.value.position_ms
    })
    and (every other: Playback {
      if gives_place(heard, other) and is_from(resume, other) {
        other.sample.value.seq <= resume.seq
      }
    })
    and any seen: Resume {
      shows_viewing(heard, seen) and is_same_session(seen, resume) and is_same_time(seen, resume)
    }
}

// A session counts if it has viewing that's later than each of its episode's unwatched marks.
spec fn session_counts(heard: [Report], episode: Text, name: Text) -> Bool {
  every at: Moment {
    if shows_mark(heard, episode, :unwatched, at) {
      any seen: Resume {
        shows_viewing(heard, seen) and seen.is_in(episode, name) and seen.at > at
      }
    }
  }
}

spec fn session_watched(heard: [Report], episode: Text, name: Text, ms: Int) -> Bool {
  any a: Playback, b: Playback {
    is_pair(heard, a, b)
      and belongs(a, episode, name)
      and kept_pace(a.sample.value, b.sample.value)
      and a.sample.value.position_ms <= ms < b.sample.value.position_ms
  }
}

spec fn session_bridged(heard: [Report], episode: Text, name: Text, ms: Int) -> Bool {
  any a: Playback, b: Playback {
    is_gap(heard, a, b)
      and belongs(a, episode, name)
      and played_between(a.sample.value, b.sample.value, ms)
  }
}

spec fn session_reached(heard: [Report], episode: Text, name: Text, ms: Int) -> Bool {
  any playback: Playback {
    was_heard(heard, playback)
      and belongs(playback, episode, name)
      and 0 < ms <= playback.sample.value.position_ms
  }
}

pub spec fn shows_watched(heard: [Report], episode: Text, ms: Int) -> Bool {
  any name: Text {
    session_counts(heard, episode, name)
      and (session_watched(heard, episode, name, ms) or session_bridged(heard, episode, name, ms))
  }
}

pub spec fn shows_reaching(heard: [Report], episode: Text, ms: Int) -> Bool {
  any name: Text {
    session_counts(heard, episode, name) and session_reached(heard, episode, name, ms)
  }
}

pub spec fn shows_removal(heard: [Report], at: Moment) -> Bool {
  any report in heard { report is :remove(removal) and removal.at == at }
}

// A playing report is a press of play, unless the nearest lower-numbered one that was heard of its
// session is playing too.
pub spec fn is_press(heard: [Report], playback: Playback) -> Bool {
  was_heard(heard, playback)
    and playback.sample.value.state is :playing
    and every before: Playback {
      if is_pair(heard, before, playback) or is_gap(heard, before, playback) {
        before.sample.value.state is not :playing
      }
    }
}

// No report that's still to come can take this press of play back.
spec fn shows_sure_press(heard: [Report], at: Moment) -> Bool {
  (any first: Playback {
    was_heard(heard, first) and is_press_at_start(first.sample.value, at)
  })
    or any a: Playback, b: Playback {
      is_pair(heard, a, b) and is_press_between(a.sample.value, b.sample.value, at)
    }
}

// It's a press of play for as long as the report just before it is missing.
spec fn session_presumes_press(heard: [Report], episode: Text, name: Text, at: Moment) -> Bool {
  any playback: Playback {
    is_press(heard, playback)
      and belongs(playback, episode, name)
      and playback.sample.value.at == at
      and playback.sample.value.seq > 0
      and every before: Playback { not is_pair(heard, before, playback) }
  }
}

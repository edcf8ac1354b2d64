// Says what a history holds in terms of all the reports that it has heard.
part of history

// The history holds all that these reports show, and nothing else.
pub spec fn History.sums_up(self, heard: [Report]) -> Bool {
  @remembers(heard)
    and @has_episodes_of(heard)
    and @has_stretches_of(heard)
    and @has_got_as_far_as(heard)
    and @has_sessions_left_by(heard)
    and @has_stops_of(heard)
    and @has_last_marks_of(heard)
    and @adds_up()
    and @resumes_newest_sessions()
    and @has_last_sure_press_of(heard)
    and @has_presumed_presses()
    and @has_last_removal_of(heard)
}

// The sessions know the number of each report that was heard and of no other, and still have each
// report that awaits a neighbor.
spec fn History.remembers(self, heard: [Report]) -> Bool {
  (every episode: Text, name: Text, seq: Int {
    @has_seen(episode, name, seq) == any playback: Playback {
      was_heard(heard, playback)
        and belongs(playback, episode, name)
        and playback.sample.value.seq == seq
    }
  })
    and (every episode: Text, name: Text, sample: Sample {
      if @keeps(episode, name, sample) {
        any playback: Playback {
          was_heard(heard, playback)
            and belongs(playback, episode, name)
            and playback.sample.value == sample
        }
      }
    })
    and (every episode: Text, name: Text, playback: Playback {
      if was_heard(heard, playback)
          and belongs(playback, episode, name)
          and @awaits_neighbor(episode, name, playback.sample.value.seq) {
        @keeps(episode, name, playback.sample.value)
      }
    })
}

spec fn History.has_episodes_of(self, heard: [Report]) -> Bool {
  opaque
  every episode: Text {
    @episodes.has(episode) == any report in heard { is_about(report, episode) }
  }
}

spec fn History.has_stretches_of(self, heard: [Report]) -> Bool {
  every episode: Text, name: Text, ms: Int {
    @share_in(episode, name).has_watched(ms) == session_watched(heard, episode, name, ms)
  }
}

spec fn History.has_got_as_far_as(self, heard: [Report]) -> Bool {
  every episode: Text, name: Text, ms: Int {
    @share_in(episode, name).has_reached(ms) == session_reached(heard, episode, name, ms)
  }
}

// The session is left at the place of its last viewing, and at the latest time of any.
spec fn is_left_at(heard: [Report], episode: Text, name: Text, left: Resume?) -> Bool {
  opaque
  (if left is some(own) {
    own.is_in(episode, name)
      and (any seen: Resume {
        shows_viewing(heard, seen) and seen.is_in(episode, name) and is_same_place(seen, own)
      })
      and any seen: Resume {
        shows_viewing(heard, seen) and seen.is_in(episode, name) and is_same_time(seen, own)
      }
  })
    and every seen: Resume {
      if shows_viewing(heard, seen) and seen.is_in(episode, name) {
        left is some(own) and is_within(seen, own)
      }
    }
}

spec fn History.has_sessions_left_by(self, heard: [Report]) -> Bool {
  every episode: Text, name: Text {
    is_left_at(heard, episode, name, @left_off_in(episode, name))
  }
}

// The session has the highest-numbered of its stops.
spec fn is_last_stop(heard: [Report], episode: Text, name: Text, last: Stop?) -> Bool {
  (if last is not none {
    any playback: Playback {
      was_heard(heard, playback)
        and belongs(playback, episode, name)
        and stop_of(playback.sample.value) == last
    }
  })
    and every playback: Playback {
      if was_heard(heard, playback)
          and belongs(playback, episode, name)
          and stop_of(playback.sample.value) is some(stop) {
        last is some(known) and stop <= known
      }
    }
}

spec fn History.has_stops_of(self, heard: [Report]) -> Bool {
  every episode: Text, name: Text { is_last_stop(heard, episode, name, @stop_in(episode, name)) }
}

spec fn History.has_last_marks_of(self, heard: [Report]) -> Bool {
  (every episode: Text, status: Status {
    if @last_mark(episode, status) is some(last) { shows_mark(heard, episode, status, last) }
  })
    and every episode: Text, status: Status, at: Moment {
      if shows_mark(heard, episode, status, at) {
        @last_mark(episode, status) is some(last) and at <= last
      }
    }
}

// Each episode has the progress of its sessions that count, and no other.
spec fn History.adds_up(self) -> Bool {
  opaque
  (every episode: Text { @viewing_of(episode).inherited is none })
    and (every episode: Text, name: Text { @viewing_of(episode).is_sound(name) })
    and (every episode: Text, ms: Int { @viewing_of(episode).is_right_about(ms) })
    and every episode: Text, ms: Int {
      @has_reached(episode, ms) == any name: Text {
        @counts(episode, name) and @share_in(episode, name).has_reached(ms)
      }
    }
}

// The title and each episode resume where the newest of their sessions that count was left.
spec fn History.resumes_newest_sessions(self) -> Bool {
  (if @resume is some(newest) { @resume_in(newest.episode, newest.session_name()) == newest })
    and (every episode: Text {
      if @resume_of(episode) is some(newest) {
        @resume_in(episode, newest.session_name()) == newest
      }
    })
    and every episode: Text, name: Text {
      if @resume_in(episode, name) is some(own) {
        @resume is some(newest)
          and own <= newest
          and @resume_of(episode) is some(last)
          and own <= last
      }
    }
}

spec fn History.has_last_sure_press_of(self, heard: [Report]) -> Bool {
  (if @sure_press_at is some(last) { shows_sure_press(heard, last) }) and every at: Moment {
    if shows_sure_press(heard, at) { @sure_press_at is some(last) and at <= last }
  }
}

spec fn History.has_last_removal_of(self, heard: [Report]) -> Bool {
  (if @removed_at is some(last) { shows_removal(heard, last) }) and every at: Moment {
    if shows_removal(heard, at) { @removed_at is some(last) and at <= last }
  }
}

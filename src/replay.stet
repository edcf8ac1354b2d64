// Says what a history holds in terms of all the reports that it has heard, and proves that by
// induction. None of the terms can see the order of those reports, or how often each one came.
part of history

pub spec fn was_heard(heard: [Report], playback: Playback) -> Bool {
  heard.has(:playback(playback))
}

pub spec fn in_one_session(a: Playback, b: Playback) -> Bool {
  a.episode == b.episode and a.device == b.device and a.session == b.session
}

// No two different reports have the same number in the same session. If two did, the first to
// arrive would stand.
pub spec fn is_consistent(heard: [Report]) -> Bool {
  every a: Playback, b: Playback {
    if was_heard(heard, a)
        and was_heard(heard, b)
        and in_one_session(a, b)
        and a.sample.value.seq == b.sample.value.seq {
      a == b
    }
  }
}

pub spec fn is_pair(heard: [Report], a: Playback, b: Playback) -> Bool {
  was_heard(heard, a)
    and was_heard(heard, b)
    and in_one_session(a, b)
    and Int(a.sample.value.seq) + 1 == b.sample.value.seq
}

pub spec fn shows_watched(heard: [Report], episode: Text, ms: Int) -> Bool {
  any a: Playback, b: Playback {
    is_pair(heard, a, b)
      and a.episode == episode
      and kept_pace(a.sample.value, b.sample.value)
      and a.sample.value.position_ms <= ms < b.sample.value.position_ms
  }
}

pub spec fn shows_viewing(heard: [Report], resume: Resume) -> Bool {
  (any first: Playback {
    was_heard(heard, first)
      and points_to(resume, first, first.sample.value)
      and is_viewing_at_start(first.sample.value, resume.at)
  })
    or any a: Playback, b: Playback {
      is_pair(heard, a, b)
        and points_to(resume, b, b.sample.value)
        and is_viewing_between(a.sample.value, b.sample.value, resume.at)
    }
}

pub spec fn shows_press(heard: [Report], at: Moment) -> Bool {
  (any first: Playback {
    was_heard(heard, first) and is_viewing_at_start(first.sample.value, at)
  })
    or any a: Playback, b: Playback {
      is_pair(heard, a, b) and is_press_between(a.sample.value, b.sample.value, at)
    }
}

pub spec fn shows_removal(heard: [Report], at: Moment) -> Bool {
  any report in heard { report is :remove(removal) and removal.at == at }
}

spec fn belongs(playback: Playback, episode: Text, name: Text) -> Bool {
  playback.episode == episode and session_name(playback) == name
}

// The sessions know the number of each report that was heard and of no other, and still have each
// report that awaits a neighbor.
spec fn History.remembers(self, heard: [Report]) -> Bool {
  (every episode: Text, name: Text, seq: Int {
    @has_seen(episode, name, seq) == any playback: Playback {
      was_heard(heard, playback)
        and belongs(playback, episode, name)
        and playback.sample.value.seq == seq
    }
  })
    and (every episode: Text, name: Text, sample: Sample {
      if @keeps(episode, name, sample) {
        any playback: Playback {
          was_heard(heard, playback)
            and belongs(playback, episode, name)
            and playback.sample.value == sample
        }
      }
    })
    and (every episode: Text, name: Text, playback: Playback {
      if was_heard(heard, playback)
          and belongs(playback, episode, name)
          and @awaits_neighbor(episode, name, playback.sample.value.seq) {
        @keeps(episode, name, playback.sample.value)
      }
    })
}

spec fn History.has_stretches_of(self, heard: [Report]) -> Bool {
  every episode: Text, ms: Int {
    @has_watched(episode, ms) == shows_watched(heard, episode, ms)
  }
}

spec fn History.has_resume_points_of(self, heard: [Report]) -> Bool {
  (if @resume is some(newest) { shows_viewing(heard, newest) })
    and (every episode: Text {
      if @resume_of(episode) is some(newest) {
        newest.episode == episode and shows_viewing(heard, newest)
      }
    })
    and every resume: Resume {
      if shows_viewing(heard, resume) {
        @resume is some(newest)
          and resume <= newest
          and @resume_of(resume.episode) is some(own)
          and resume <= own
      }
    }
}

spec fn History.has_last_press_of(self, heard: [Report]) -> Bool {
  (if @pressed_play_at is some(last) { shows_press(heard, last) }) and every at: Moment {
    if shows_press(heard, at) { @pressed_play_at is some(last) and at <= last }
  }
}

spec fn History.has_last_removal_of(self, heard: [Report]) -> Bool {
  (if @removed_at is some(last) { shows_removal(heard, last) }) and every at: Moment {
    if shows_removal(heard, at) { @removed_at is some(last) and at <= last }
  }
}

spec fn adds(was: [Report], now: [Report], playback: Playback) -> Bool {
  every other: Playback {
    was_heard(now, other) == (was_heard(was, other) or other == playback)
  }
}

// The steps are exactly the pairs that this report is a part of.
spec fn finds_pairs(heard: [Report], playback: Playback, steps: [Step]) -> Bool {
  (every a: Playback, b: Playback {
    if is_pair(heard, a, b) and (a == playback or b == playback) {
      any step in steps {
        step.before == a.sample.value and step.after == b.sample.value
      }
    }
  })
    and every step in steps {
      any a: Playback, b: Playback {
        is_pair(heard, a, b)
          and in_one_session(a, playback)
          and step.before == a.sample.value
          and step.after == b.sample.value
      }
    }
}

proof fn sessions_follow(
  was: History,
  now: History,
  earlier: [Report],
  heard: [Report],
  playback: Playback,
  name: Text,
  steps: [Step],
) {
  require was.remembers(earlier), adds(earlier, heard, playback), name == session_name(playback)
  require pairs_up(was, now, playback, name, steps)
  claim now.remembers(heard)
}

proof fn every_pair_is_found(
  was: History,
  now: History,
  earlier: [Report],
  heard: [Report],
  playback: Playback,
  name: Text,
  steps: [Step],
) {
  require was.remembers(earlier), adds(earlier, heard, playback), name == session_name(playback)
  require not was.has_seen(playback.episode, name, playback.sample.value.seq)
  require pairs_up(was, now, playback, name, steps)
  claim finds_pairs(heard, playback, steps)

  prove every a: Playback, b: Playback {
    if is_pair(heard, a, b) and (a == playback or b == playback) {
      steps.has(Step { before: a.sample.value, after: b.sample.value })
    }
  }
}

proof fn stretches_follow(
  was: History,
  now: History,
  earlier: [Report],
  heard: [Report],
  playback: Playback,
  steps: [Step],
) {
  require was.has_stretches_of(earlier),
    adds(earlier, heard, playback),
    finds_pairs(heard, playback, steps)
  require every episode: Text, ms: Int {
    now.has_watched(episode, ms)
      == (was.has_watched(episode, ms) or (episode == playback.episode and plays(steps, ms)))
  }

  claim now.has_stretches_of(heard)
}

proof fn viewing_follows(earlier: [Report], heard: [Report], playback: Playback, steps: [Step]) {
  require adds(earlier, heard, playback), finds_pairs(heard, playback, steps)
  claim every resume: Resume {
    shows_viewing(heard, resume)
      == (shows_viewing(earlier, resume) or offers(playback, steps, resume))
  }
}

proof fn presses_follow(earlier: [Report], heard: [Report], playback: Playback, steps: [Step]) {
  require adds(earlier, heard, playback), finds_pairs(heard, playback, steps)
  claim every at: Moment {
    shows_press(heard, at)
      == (shows_press(earlier, at) or presses_play(playback.sample.value, steps, at))
  }
}

// The history holds all that these reports show, and nothing else.
pub spec fn History.sums_up(self, heard: [Report]) -> Bool {
  @remembers(heard)
    and @has_stretches_of(heard)
    and @has_resume_points_of(heard)
    and @has_last_press_of(heard)
    and @has_last_removal_of(heard)
}

spec fn gains(earlier: [Report], heard: [Report], report: Report) -> Bool {
  every other: Report { heard.has(other) == (earlier.has(other) or other == report) }
}

// The history with one more report in it. Only claims call this: `changes.apply` claims to match
// it.
pub fn History.after(self, report: Report) -> History {
  claim every earlier: [Report], heard: [Report] {
    if @sums_up(earlier) and gains(earlier, heard, report) and is_consistent(heard) {
      result.sums_up(heard)
    }
  }

  var next = copy self
  match report {
    :playback(playback) => {
      found = next.play(playback)
      spec name = session_name(playback)
      prove every earlier: [Report], heard: [Report] {
        if @sums_up(earlier) and gains(earlier, heard, report) and is_consistent(heard) {
          next.sums_up(heard)
        }
      } by {
        if found is some(steps) {
          sessions_follow(self, next, earlier, heard, playback, name, steps)
          every_pair_is_found(self, next, earlier, heard, playback, name, steps)
          stretches_follow(self, next, earlier, heard, playback, steps)
          viewing_follows(earlier, heard, playback, steps)
          presses_follow(earlier, heard, playback, steps)
        } else {
          repeat_adds_nothing(self, earlier, heard, playback, name)
        }
      }
    }
    :remove(removal) => _ = next.remove(removal.at)
  }

  next
}

proof fn repeat_adds_nothing(
  history: History,
  earlier: [Report],
  heard: [Report],
  playback: Playback,
  name: Text,
) {
  require history.sums_up(earlier), gains(earlier, heard, :playback(playback)), is_consistent(heard)
  require name == session_name(playback),
    history.has_seen(playback.episode, name, playback.sample.value.seq)
  claim history.sums_up(heard)

  prove was_heard(earlier, playback)
}

// The history after a whole run of reports, for the rules below.
pub fn replay(reports: [Report]) -> History {
  claim if is_consistent(reports) { result.sums_up(reports) }

  var history = History()
  for done, report in reports {
    invariant if is_consistent(reports) { history.sums_up(reports[..done]) }

    prove if is_consistent(reports) { is_consistent(reports[..done + 1]) }
    history = history.after(report)
  }

  history
}

// It makes no difference how late, how often or in what order the same reports arrive.
pub proof fn arrival_does_not_matter(one: [Report], other: [Report]) {
  require is_consistent(one), every report: Report { one.has(report) == other.has(report) }
  claim replay(one).resume == replay(other).resume
  claim replay(one).is_removed() == replay(other).is_removed()
  claim every episode: Text {
    replay(one).resume_of(episode) == replay(other).resume_of(episode)
  }

  claim every episode: Text, ms: Int {
    replay(one).has_watched(episode, ms) == replay(other).has_watched(episode, ms)
  }
}

spec fn is_same_session(a: Resume, b: Resume) -> Bool {
  a.episode == b.episode and a.device == b.device and a.session == b.session
}

// Whatever a device's clock does, no resume point is behind later viewing in its own session.
pub proof fn never_lags_its_session(reports: [Report], seen: Resume) {
  require is_consistent(reports), shows_viewing(reports, seen)
  claim replay(reports).resume is some(newest)
    and if is_same_session(seen, newest) { seen.seq <= newest.seq }
  claim replay(reports).resume_of(seen.episode) is some(newest)
    and if is_same_session(seen, newest) { seen.seq <= newest.seq }
}

// A title is gone exactly when it has a removal that no press of play came after.
pub proof fn stays_gone_until_played(reports: [Report]) {
  require is_consistent(reports)
  claim replay(reports).is_removed() == any removed_at: Moment {
    shows_removal(reports, removed_at) and every at: Moment {
      if shows_press(reports, at) { at <= removed_at }
    }
  }
}

// Says what a history holds in terms of all the reports that it has heard, and proves that by
// induction. None of the terms can see the order of those reports, or how often each one came.
part of history

pub spec fn was_heard(heard: [Report], playback: Playback) -> Bool {
  heard.has(:playback(playback))
}

pub spec fn in_one_session(a: Playback, b: Playback) -> Bool {
  a.episode == b.episode and a.device == b.device and a.session == b.session
}

// No two different reports have the same number in the same session. If two did, the first to
// arrive would stand.
pub spec fn is_consistent(heard: [Report]) -> Bool {
  every a: Playback, b: Playback {
    if was_heard(heard, a)
        and was_heard(heard, b)
        and in_one_session(a, b)
        and a.sample.value.seq == b.sample.value.seq {
      a == b
    }
  }
}

pub spec fn is_pair(heard: [Report], a: Playback, b: Playback) -> Bool {
  was_heard(heard, a)
    and was_heard(heard, b)
    and in_one_session(a, b)
    and Int(a.sample.value.seq) + 1 == b.sample.value.seq
}

pub spec fn shows_watched(heard: [Report], episode: Text, ms: Int) -> Bool {
  any a: Playback, b: Playback {
    is_pair(heard, a, b)
      and a.episode == episode
      and kept_pace(a.sample.value, b.sample.value)
      and a.sample.value.position_ms <= ms < b.sample.value.position_ms
  }
}

pub spec fn shows_reaching(heard: [Report], episode: Text, ms: Int) -> Bool {
  any playback: Playback {
    was_heard(heard, playback)
      and playback.episode == episode
      and playback.sample.value.position_ms >= ms
  }
}

pub spec fn shows_viewing(heard: [Report], resume: Resume) -> Bool {
  (any first: Playback {
    was_heard(heard, first)
      and points_to(resume, first, first.sample.value)
      and is_viewing_at_start(first.sample.value, resume.at)
  })
    or any a: Playback, b: Playback {
      is_pair(heard, a, b)
        and points_to(resume, b, b.sample.value)
        and is_viewing_between(a.sample.value, b.sample.value, resume.at)
    }
}

pub spec fn shows_press(heard: [Report], at: Moment) -> Bool {
  (any first: Playback {
    was_heard(heard, first) and is_viewing_at_start(first.sample.value, at)
  })
    or any a: Playback, b: Playback {
      is_pair(heard, a, b) and is_press_between(a.sample.value, b.sample.value, at)
    }
}

pub spec fn shows_removal(heard: [Report], at: Moment) -> Bool {
  any report in heard { report is :remove(removal) and removal.at == at }
}

spec fn belongs(playback: Playback, episode: Text, name: Text) -> Bool {
  playback.episode == episode and session_name(playback) == name
}

// The sessions know the number of each report that was heard and of no other, and still have each
// report that awaits a neighbor.
spec fn History.remembers(self, heard: [Report]) -> Bool {
  (every episode: Text, name: Text, seq: Int {
    @has_seen(episode, name, seq) == any playback: Playback {
      was_heard(heard, playback)
        and belongs(playback, episode, name)
        and playback.sample.value.seq == seq
    }
  })
    and (every episode: Text, name: Text, sample: Sample {
      if @keeps(episode, name, sample) {
        any playback: Playback {
          was_heard(heard, playback)
            and belongs(playback, episode, name)
            and playback.sample.value == sample
        }
      }
    })
    and (every episode: Text, name: Text, playback: Playback {
      if was_heard(heard, playback)
          and belongs(playback, episode, name)
          and @awaits_neighbor(episode, name, playback.sample.value.seq) {
        @keeps(episode, name, playback.sample.value)
      }
    })
}

spec fn History.has_stretches_of(self, heard: [Report]) -> Bool {
  every episode: Text, ms: Int {
    @has_watched(episode, ms) == shows_watched(heard, episode, ms)
  }
}

spec fn History.has_got_as_far_as(self, heard: [Report]) -> Bool {
  every episode: Text, ms: Int {
    @has_reached(episode, ms) == shows_reaching(heard, episode, ms)
  }
}

spec fn Resume.is_in(self, episode: Text, name: Text) -> Bool {
  @episode == episode and @session_name() == name
}

// The session is left at the place of its last viewing, and at the latest time of any.
spec fn is_left_at(heard: [Report], episode: Text, name: Text, left: Resume?) -> Bool {
  opaque
  (if left is some(own) {
    own.is_in(episode, name)
      and (any seen: Resume {
        shows_viewing(heard, seen) and seen.is_in(episode, name) and is_same_place(seen, own)
      })
      and any seen: Resume {
        shows_viewing(heard, seen) and seen.is_in(episode, name) and is_same_time(seen, own)
      }
  })
    and every seen: Resume {
      if shows_viewing(heard, seen) and seen.is_in(episode, name) {
        left is some(own) and is_within(seen, own)
      }
    }
}

spec fn History.has_sessions_left_by(self, heard: [Report]) -> Bool {
  every episode: Text, name: Text {
    is_left_at(heard, episode, name, @left_off_in(episode, name))
  }
}

// The session has the highest-numbered of its stops.
spec fn is_last_stop(heard: [Report], episode: Text, name: Text, last: Stop?) -> Bool {
  (if last is not none {
    any playback: Playback {
      was_heard(heard, playback)
        and belongs(playback, episode, name)
        and stop_of(playback.sample.value) == last
    }
  })
    and every playback: Playback {
      if was_heard(heard, playback)
          and belongs(playback, episode, name)
          and stop_of(playback.sample.value) is some(stop) {
        last is some(known) and stop <= known
      }
    }
}

spec fn History.has_stops_of(self, heard: [Report]) -> Bool {
  every episode: Text, name: Text { is_last_stop(heard, episode, name, @stop_in(episode, name)) }
}

// The title and each episode resume where the newest of their sessions was left.
spec fn History.resumes_newest_sessions(self) -> Bool {
  (if @resume is some(newest) { @resume_in(newest.episode, newest.session_name()) == newest })
    and (every episode: Text {
      if @resume_of(episode) is some(newest) {
        @resume_in(episode, newest.session_name()) == newest
      }
    })
    and every episode: Text, name: Text {
      if @resume_in(episode, name) is some(own) {
        @resume is some(newest)
          and own <= newest
          and @resume_of(episode) is some(last)
          and own <= last
      }
    }
}

spec fn History.has_last_press_of(self, heard: [Report]) -> Bool {
  (if @pressed_play_at is some(last) { shows_press(heard, last) }) and every at: Moment {
    if shows_press(heard, at) { @pressed_play_at is some(last) and at <= last }
  }
}

spec fn History.has_last_removal_of(self, heard: [Report]) -> Bool {
  (if @removed_at is some(last) { shows_removal(heard, last) }) and every at: Moment {
    if shows_removal(heard, at) { @removed_at is some(last) and at <= last }
  }
}

spec fn adds(was: [Report], now: [Report], playback: Playback) -> Bool {
  every other: Playback {
    was_heard(now, other) == (was_heard(was, other) or other == playback)
  }
}

// The steps are exactly the pairs that this report is a part of.
spec fn finds_pairs(heard: [Report], playback: Playback, steps: [Step]) -> Bool {
  (every a: Playback, b: Playback {
    if is_pair(heard, a, b) and (a == playback or b == playback) {
      any step in steps {
        step.before == a.sample.value and step.after == b.sample.value
      }
    }
  })
    and every step in steps {
      any a: Playback, b: Playback {
        is_pair(heard, a, b)
          and in_one_session(a, playback)
          and step.before == a.sample.value
          and step.after == b.sample.value
      }
    }
}

proof fn sessions_follow(
  was: History,
  now: History,
  earlier: [Report],
  heard: [Report],
  playback: Playback,
  name: Text,
  steps: [Step],
) {
  require was.remembers(earlier), adds(earlier, heard, playback), name == session_name(playback)
  require pairs_up(was, now, playback, name, steps)
  claim now.remembers(heard)
}

proof fn every_pair_is_found(
  was: History,
  now: History,
  earlier: [Report],
  heard: [Report],
  playback: Playback,
  name: Text,
  steps: [Step],
) {
  require was.remembers(earlier), adds(earlier, heard, playback), name == session_name(playback)
  require not was.has_seen(playback.episode, name, playback.sample.value.seq)
  require pairs_up(was, now, playback, name, steps)
  claim finds_pairs(heard, playback, steps)

  prove every a: Playback, b: Playback {
    if is_pair(heard, a, b) and (a == playback or b == playback) {
      steps.has(Step { before: a.sample.value, after: b.sample.value })
    }
  }
}

proof fn stretches_follow(
  was: History,
  now: History,
  earlier: [Report],
  heard: [Report],
  playback: Playback,
  steps: [Step],
) {
  require was.has_stretches_of(earlier),
    adds(earlier, heard, playback),
    finds_pairs(heard, playback, steps)
  require every episode: Text, ms: Int {
    now.has_watched(episode, ms)
      == (was.has_watched(episode, ms) or (episode == playback.episode and plays(steps, ms)))
  }

  claim now.has_stretches_of(heard)
}

proof fn reach_follows(
  was: History,
  now: History,
  earlier: [Report],
  heard: [Report],
  playback: Playback,
) {
  require was.has_got_as_far_as(earlier),
    adds(earlier, heard, playback),
    reaches(was, now, playback)
  claim now.has_got_as_far_as(heard)
}

proof fn viewing_follows(earlier: [Report], heard: [Report], playback: Playback, steps: [Step]) {
  require adds(earlier, heard, playback), finds_pairs(heard, playback, steps)
  claim gains_viewing(earlier, heard, playback, steps)
}

spec fn gains_viewing(
  earlier: [Report],
  heard: [Report],
  playback: Playback,
  steps: [Step],
) -> Bool {
  every resume: Resume {
    shows_viewing(heard, resume)
      == (shows_viewing(earlier, resume) or offers(playback, steps, resume))
  }
}

proof fn one_session_follows(
  was: Resume?,
  now: Resume?,
  earlier: [Report],
  heard: [Report],
  playback: Playback,
  steps: [Step],
  episode: Text,
  name: Text,
) {
  require is_left_at(earlier, episode, name, was), gains_viewing(earlier, heard, playback, steps)
  require if belongs(playback, episode, name) {
    moves_on(was, now, playback, steps)
  } else {
    now == was
  }

  claim is_left_at(heard, episode, name, now)

  prove every seen: Resume {
    if offers(playback, steps, seen) {
      seen.is_in(episode, name) == belongs(playback, episode, name)
    }
  }
}

proof fn resume_points_follow(
  was: History,
  now: History,
  earlier: [Report],
  heard: [Report],
  playback: Playback,
  name: Text,
  steps: [Step],
) {
  require was.has_sessions_left_by(earlier), was.resumes_newest_sessions()
  require name == session_name(playback), takes_place(was, now, playback, name, steps)
  require gains_viewing(earlier, heard, playback, steps)
  claim now.has_sessions_left_by(heard)
  claim now.resumes_newest_sessions()

  prove every episode: Text, other: Text {
    is_left_at(heard, episode, other, now.left_off_in(episode, other))
  } by {
    one_session_follows(
      was.left_off_in(episode, other),
      now.left_off_in(episode, other),
      earlier,
      heard,
      playback,
      steps,
      episode,
      other,
    )
  }

  prove if was.resume_in(playback.episode, name) is some(known) {
    now.resume_in(playback.episode, name) is some(own) and known <= own
  }

  prove if now.resume_in(playback.episode, name) is some(own) { own.is_in(playback.episode, name) }
}

proof fn stops_follow(
  was: History,
  now: History,
  earlier: [Report],
  heard: [Report],
  playback: Playback,
  name: Text,
  steps: [Step],
) {
  require was.has_stops_of(earlier), adds(earlier, heard, playback)
  require name == session_name(playback), takes_place(was, now, playback, name, steps)
  claim now.has_stops_of(heard)
}

proof fn presses_follow(earlier: [Report], heard: [Report], playback: Playback, steps: [Step]) {
  require adds(earlier, heard, playback), finds_pairs(heard, playback, steps)
  claim every at: Moment {
    shows_press(heard, at)
      == (shows_press(earlier, at) or presses_play(playback.sample.value, steps, at))
  }
}

// The history holds all that these reports show, and nothing else.
pub spec fn History.sums_up(self, heard: [Report]) -> Bool {
  @remembers(heard)
    and @has_stretches_of(heard)
    and @has_got_as_far_as(heard)
    and @has_sessions_left_by(heard)
    and @has_stops_of(heard)
    and @resumes_newest_sessions()
    and @has_last_press_of(heard)
    and @has_last_removal_of(heard)
}

spec fn gains(earlier: [Report], heard: [Report], report: Report) -> Bool {
  every other: Report { heard.has(other) == (earlier.has(other) or other == report) }
}

// The history with one more report in it. Only claims call this: `changes.apply` claims to match
// it.
pub fn History.after(self, report: Report) -> History {
  claim every earlier: [Report], heard: [Report] {
    if @sums_up(earlier) and gains(earlier, heard, report) and is_consistent(heard) {
      result.sums_up(heard)
    }
  }

  var next = copy self
  match report {
    :playback(playback) => {
      found = next.play(playback)
      spec name = session_name(playback)
      prove every earlier: [Report], heard: [Report] {
        if @sums_up(earlier) and gains(earlier, heard, report) and is_consistent(heard) {
          next.sums_up(heard)
        }
      } by {
        if found is some(steps) {
          sessions_follow(self, next, earlier, heard, playback, name, steps)
          every_pair_is_found(self, next, earlier, heard, playback, name, steps)
          stretches_follow(self, next, earlier, heard, playback, steps)
          reach_follows(self, next, earlier, heard, playback)
          viewing_follows(earlier, heard, playback, steps)
          resume_points_follow(self, next, earlier, heard, playback, name, steps)
          stops_follow(self, next, earlier, heard, playback, name, steps)
          presses_follow(earlier, heard, playback, steps)
          prove next.has_last_removal_of(heard)
        } else {
          repeat_adds_nothing(self, earlier, heard, playback, name)
        }
      }
    }
    :remove(removal) => {
      _ = next.remove(removal.at)
      prove every earlier: [Report], heard: [Report] {
        if @sums_up(earlier) and gains(earlier, heard, report) { next.has_sessions_left_by(heard) }
      } by {
        same_viewing_leaves_sessions(self, next, earlier, heard)
      }
    }
    :mark(mark) => _ = next.mark(mark)
  }

  next
}

proof fn same_viewing_leaves_sessions(
  was: History,
  now: History,
  earlier: [Report],
  heard: [Report],
) {
  require was.has_sessions_left_by(earlier), identical(now.episodes, was.episodes)
  require every playback: Playback { was_heard(heard, playback) == was_heard(earlier, playback) }
  claim now.has_sessions_left_by(heard)

  prove every seen: Resume { shows_viewing(heard, seen) == shows_viewing(earlier, seen) }
}

proof fn repeat_adds_nothing(
  history: History,
  earlier: [Report],
  heard: [Report],
  playback: Playback,
  name: Text,
) {
  require history.sums_up(earlier), gains(earlier, heard, :playback(playback)), is_consistent(heard)
  require name == session_name(playback),
    history.has_seen(playback.episode, name, playback.sample.value.seq)
  claim history.sums_up(heard)

  prove was_heard(earlier, playback)

  same_viewing_leaves_sessions(history, history, earlier, heard)
}

// The history after a whole run of reports, for the rules below.
pub fn replay(reports: [Report]) -> History {
  claim if is_consistent(reports) { result.sums_up(reports) }

  var history = History()
  for done, report in reports {
    invariant if is_consistent(reports) { history.sums_up(reports[..done]) }

    prove if is_consistent(reports) { is_consistent(reports[..done + 1]) }
    history = history.after(report)
  }

  history
}

proof fn names_tell_sessions_apart(a: Resume, b: Resume) {
  claim (a.session_name() == b.session_name()) == (a.device == b.device and a.session == b.session)
}

proof fn is_left_at_one_place(
  one: [Report],
  other: [Report],
  episode: Text,
  name: Text,
  left: Resume?,
  other_left: Resume?,
) {
  require is_left_at(one, episode, name, left), is_left_at(other, episode, name, other_left)
  require every seen: Resume { shows_viewing(one, seen) == shows_viewing(other, seen) }
  claim left == other_left

  if left is some(a) and other_left is some(b) { names_tell_sessions_apart(a, b) }
}

proof fn resume_points_agree(a: History, b: History, one: [Report], other: [Report]) {
  require a.has_sessions_left_by(one), b.has_sessions_left_by(other)
  require a.has_stops_of(one), b.has_stops_of(other)
  require a.resumes_newest_sessions(), b.resumes_newest_sessions()
  require every report: Report { one.has(report) == other.has(report) }
  claim a.resume == b.resume
  claim every episode: Text { a.resume_of(episode) == b.resume_of(episode) }

  prove every episode: Text, name: Text {
    a.left_off_in(episode, name) == b.left_off_in(episode, name)
  } by {
    is_left_at_one_place(
      one,
      other,
      episode,
      name,
      a.left_off_in(episode, name),
      b.left_off_in(episode, name),
    )
  }

  prove every episode: Text, name: Text { a.stop_in(episode, name) == b.stop_in(episode, name) }
}

// It makes no difference how late, how often or in what order the same reports arrive.
pub proof fn arrival_does_not_matter(one: [Report], other: [Report]) {
  require is_consistent(one), every report: Report { one.has(report) == other.has(report) }
  claim replay(one).resume == replay(other).resume
  claim replay(one).is_removed() == replay(other).is_removed()
  claim every episode: Text {
    replay(one).resume_of(episode) == replay(other).resume_of(episode)
  }

  claim every episode: Text, ms: Int {
    replay(one).has_watched(episode, ms) == replay(other).has_watched(episode, ms)
  }

  claim every episode: Text, ms: Int {
    replay(one).has_reached(episode, ms) == replay(other).has_reached(episode, ms)
  }

  resume_points_agree(replay(one), replay(other), one, other)
}

// The resume point is no older than this viewing, and isn't behind it if they're of one session.
spec fn keeps_up(resume: Resume?, seen: Resume) -> Bool {
  resume is some(newest)
    and (seen.at, seen.goes_on) <= (newest.at, newest.goes_on)
    and if is_same_session(seen, newest) { seen.seq <= newest.seq }
}

// Whatever a device's clock does, no resume point is behind later viewing in its own session.
pub proof fn never_lags_its_session(reports: [Report], seen: Resume) {
  require is_consistent(reports), shows_viewing(reports, seen)
  claim keeps_up(replay(reports).resume, seen)
  claim keeps_up(replay(reports).resume_of(seen.episode), seen)

  spec left = replay(reports).left_off_in(seen.episode, seen.session_name())
  prove is_left_at(reports, seen.episode, seen.session_name(), left)
  prove left is some(own) and is_within(seen, own)
}

// The report was heard, and is a stop or shows viewing.
spec fn gives_place(heard: [Report], playback: Playback) -> Bool {
  was_heard(heard, playback)
    and (playback.sample.value.state is :stopped or any seen: Resume {
      shows_viewing(heard, seen) and points_to(seen, playback, playback.sample.value)
    })
}

// It has the position of its session's highest-numbered such report, and the time of some viewing.
spec fn is_where_it_was_left(heard: [Report], resume: Resume) -> Bool {
  (any last: Playback {
    gives_place(heard, last)
      and is_from(resume, last)
      and resume.seq == last.sample.value.seq
      and resume.position_ms == last.sample.value.position_ms
  })
    and (every other: Playback {
      if gives_place(heard, other) and is_from(resume, other) {
        other.sample.value.seq <= resume.seq
      }
    })
    and any seen: Resume {
      shows_viewing(heard, seen) and is_same_session(seen, resume) and is_same_time(seen, resume)
    }
}

proof fn session_resumes_where_it_was_left(
  history: History,
  heard: [Report],
  episode: Text,
  resume: Resume,
) {
  require is_consistent(heard), history.has_sessions_left_by(heard), history.has_stops_of(heard)
  require history.resume_in(episode, resume.session_name()) == resume
  claim is_where_it_was_left(heard, resume)

  spec name = resume.session_name()
  prove is_left_at(heard, episode, name, history.left_off_in(episode, name))
  prove is_last_stop(heard, episode, name, history.stop_in(episode, name))
  prove every playback: Playback {
    belongs(playback, episode, name) == is_from(resume, playback)
  }

  prove every seen: Resume { seen.is_in(episode, name) == is_same_session(seen, resume) }
}

// A stop sets the place whatever came before it, and never makes its session any newer.
pub proof fn resumes_where_it_was_left(reports: [Report], episode: Text) {
  require is_consistent(reports)
  claim if replay(reports).resume is some(resume) { is_where_it_was_left(reports, resume) }
  claim if replay(reports).resume_of(episode) is some(resume) {
    is_where_it_was_left(reports, resume)
  }

  spec history = replay(reports)
  if history.resume is some(resume) {
    session_resumes_where_it_was_left(history, reports, resume.episode, resume)
  }

  if history.resume_of(episode) is some(resume) {
    session_resumes_where_it_was_left(history, reports, episode, resume)
  }
}

// `changes.apply` ranks a move to a stop by `resumed_stop`, so that has to agree with the reports.
pub proof fn tells_a_stop_from_viewing(reports: [Report], resume: Resume, last: Playback) {
  require is_consistent(reports), replay(reports).resume == resume
  require was_heard(reports, last), is_from(resume, last), resume.seq == last.sample.value.seq
  claim (replay(reports).resumed_stop() is not none) == (last.sample.value.state is :stopped)
  claim if replay(reports).resumed_stop() is some(stop) {
    stop.0 == last.episode and stop.1 == session_name(last) and stop.2 == resume.seq
  }

  spec history = replay(reports)
  spec name = resume.session_name()
  prove history.resume_in(resume.episode, name) == resume
  prove is_last_stop(reports, resume.episode, name, history.stop_in(resume.episode, name))
  prove every playback: Playback {
    belongs(playback, resume.episode, name) == is_from(resume, playback)
  }

  prove (history.stop_in(resume.episode, name) is some(stop) and stop.seq == resume.seq)
    == (last.sample.value.state is :stopped)
}

// A title is gone exactly when it has a removal that no press of play came after.
pub proof fn stays_gone_until_played(reports: [Report]) {
  require is_consistent(reports)
  claim replay(reports).is_removed() == any removed_at: Moment {
    shows_removal(reports, removed_at) and every at: Moment {
      if shows_press(reports, at) { at <= removed_at }
    }
  }
}

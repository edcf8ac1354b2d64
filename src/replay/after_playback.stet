// Lemmas: a history still sums up its reports after a new playback report.
part of history

proof fn playback_follows(
  was: History,
  now: History,
  earlier: [Report],
  heard: [Report],
  playback: Playback,
  name: Text,
  steps: [Step],
) {
  require was.sums_up(earlier), gains(earlier, heard, :playback(playback))
  require name == session_name(playback),
    not was.has_seen(playback.episode, name, playback.sample.value.seq)
  require pairs_up(was, now, playback, name, steps), takes_place(was, now, playback, name, steps)
  require makes_progress(was, now, playback, name, steps), keeps_marks(was, now)
  require gains_episodes(was, now, :playback(playback)), now.removed_at == was.removed_at
  require notes_sure_presses(was.sure_press_at, now.sure_press_at, playback.sample.value, steps)
  require judges_presumed_presses(was, now, playback.episode, name)
  claim now.sums_up(heard)

  sessions_follow(was, now, earlier, heard, playback, name, steps)
  every_pair_is_found(was, now, earlier, heard, playback, name, steps)
  shares_follow(was, now, earlier, heard, playback, name, steps)
  totals_follow(was, now, playback, name, steps)
  episodes_follow(was, now, earlier, heard, :playback(playback))
  marks_stay(was, now, earlier, heard, :playback(playback))
  viewing_follows(earlier, heard, playback, steps)
  resume_points_follow(was, now, earlier, heard, playback, name, steps)
  stops_follow(was, now, earlier, heard, playback, name, steps)
  sure_presses_follow(earlier, heard, playback, steps)
  presumed_presses_follow(was, now, playback, name, steps)
  prove now.has_last_sure_press_of(heard)
  prove every at: Moment { shows_removal(heard, at) == shows_removal(earlier, at) }
}

// The steps are exactly the pairs that this report is a part of.
spec fn finds_pairs(heard: [Report], playback: Playback, steps: [Step]) -> Bool {
  (every a: Playback, b: Playback {
    if is_pair(heard, a, b) and (a == playback or b == playback) {
      any step in steps {
        step.before == a.sample.value and step.after == b.sample.value
      }
    }
  })
    and every step in steps {
      any a: Playback, b: Playback {
        is_pair(heard, a, b)
          and in_one_session(a, playback)
          and step.before == a.sample.value
          and step.after == b.sample.value
      }
    }
}

proof fn sessions_follow(
  was: History,
  now: History,
  earlier: [Report],
  heard: [Report],
  playback: Playback,
  name: Text,
  steps: [Step],
) {
  require was.remembers(earlier),
    gains(earlier, heard, :playback(playback)),
    name == session_name(playback)
  require pairs_up(was, now, playback, name, steps)
  claim now.remembers(heard)
}

proof fn every_pair_is_found(
  was: History,
  now: History,
  earlier: [Report],
  heard: [Report],
  playback: Playback,
  name: Text,
  steps: [Step],
) {
  require was.remembers(earlier),
    gains(earlier, heard, :playback(playback)),
    name == session_name(playback)
  require not was.has_seen(playback.episode, name, playback.sample.value.seq)
  require pairs_up(was, now, playback, name, steps)
  claim finds_pairs(heard, playback, steps)

  prove every a: Playback, b: Playback {
    if is_pair(heard, a, b) and (a == playback or b == playback) {
      steps.has(Step { before: a.sample.value, after: b.sample.value })
    }
  }
}

proof fn shares_follow(
  was: History,
  now: History,
  earlier: [Report],
  heard: [Report],
  playback: Playback,
  name: Text,
  steps: [Step],
) {
  require was.has_stretches_of(earlier), was.has_got_as_far_as(earlier)
  require gains(earlier, heard, :playback(playback)), finds_pairs(heard, playback, steps)
  require name == session_name(playback), makes_progress(was, now, playback, name, steps)
  claim now.has_stretches_of(heard)
  claim now.has_got_as_far_as(heard)
}

proof fn totals_follow(was: History, now: History, playback: Playback, name: Text, steps: [Step]) {
  require was.adds_up(), keeps_marks(was, now)
  require takes_place(was, now, playback, name, steps),
    makes_progress(was, now, playback, name, steps)
  claim now.adds_up()

  prove if was.counts(playback.episode, name) { now.counts(playback.episode, name) }
  prove every episode: Text, other: Text {
    (episode == playback.episode and other == name)
      or now.counts(episode, other) == was.counts(episode, other)
  }
}

spec fn gains_viewing(
  earlier: [Report],
  heard: [Report],
  playback: Playback,
  steps: [Step],
) -> Bool {
  every resume: Resume {
    shows_viewing(heard, resume)
      == (shows_viewing(earlier, resume) or offers(playback, steps, resume))
  }
}

proof fn viewing_follows(earlier: [Report], heard: [Report], playback: Playback, steps: [Step]) {
  require gains(earlier, heard, :playback(playback)), finds_pairs(heard, playback, steps)
  claim gains_viewing(earlier, heard, playback, steps)
}

proof fn one_session_follows(
  was: Resume?,
  now: Resume?,
  earlier: [Report],
  heard: [Report],
  playback: Playback,
  steps: [Step],
  episode: Text,
  name: Text,
) {
  require is_left_at(earlier, episode, name, was), gains_viewing(earlier, heard, playback, steps)
  require if belongs(playback, episode, name) {
    advances_session(was, now, playback, steps)
  } else {
    now == was
  }

  claim is_left_at(heard, episode, name, now)

  prove every seen: Resume {
    if offers(playback, steps, seen) {
      seen.is_in(episode, name) == belongs(playback, episode, name)
    }
  }
}

proof fn resume_points_follow(
  was: History,
  now: History,
  earlier: [Report],
  heard: [Report],
  playback: Playback,
  name: Text,
  steps: [Step],
) {
  require was.has_sessions_left_by(earlier), was.resumes_newest_sessions()
  require name == session_name(playback), takes_place(was, now, playback, name, steps)
  require gains_viewing(earlier, heard, playback, steps), keeps_marks(was, now)
  claim now.has_sessions_left_by(heard)
  claim now.resumes_newest_sessions()

  prove every episode: Text, other: Text {
    is_left_at(heard, episode, other, now.left_off_in(episode, other))
  } by {
    one_session_follows(
      was.left_off_in(episode, other),
      now.left_off_in(episode, other),
      earlier,
      heard,
      playback,
      steps,
      episode,
      other,
    )
  }

  prove if was.resume_in(playback.episode, name) is some(known) {
    now.resume_in(playback.episode, name) is some(own) and known <= own
  }

  prove if now.resume_in(playback.episode, name) is some(own) { own.is_in(playback.episode, name) }
}

proof fn stops_follow(
  was: History,
  now: History,
  earlier: [Report],
  heard: [Report],
  playback: Playback,
  name: Text,
  steps: [Step],
) {
  require was.has_stops_of(earlier), gains(earlier, heard, :playback(playback))
  require name == session_name(playback), takes_place(was, now, playback, name, steps)
  claim now.has_stops_of(heard)
}

proof fn sure_presses_follow(
  earlier: [Report],
  heard: [Report],
  playback: Playback,
  steps: [Step],
) {
  require gains(earlier, heard, :playback(playback)), finds_pairs(heard, playback, steps)
  claim every at: Moment {
    shows_sure_press(heard, at)
      == (shows_sure_press(earlier, at) or is_sure_press(playback.sample.value, steps, at))
  }
}

proof fn presumed_presses_follow(
  was: History,
  now: History,
  playback: Playback,
  name: Text,
  steps: [Step],
) {
  require was.has_presumed_presses(), judges_presumed_presses(was, now, playback.episode, name)
  require makes_progress(was, now, playback, name, steps), now.removed_at == was.removed_at
  claim now.has_presumed_presses()
}

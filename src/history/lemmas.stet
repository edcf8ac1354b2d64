// The lemmas that prove the claims of `History.play`.
part of history

// `paired` is the episode once the report is in its session, and `now` once it has been taken in.
proof fn stretches_follow(
  was: Viewing,
  paired: Viewing,
  now: Viewing,
  name: Text,
  sample: Sample,
  arrival: Arrival,
) {
  require paired.progress == was.progress, paired.counts(name) == was.counts(name)
  require now.inherited == was.inherited, now.unwatched_mark == was.unwatched_mark
  require leaves_other_sessions(was, now, name), if was.counts(name) { now.counts(name) }
  require every other: Text {
    other == name or now.left_off_in(other) == was.left_off_in(other)
  }

  require grows_by(was.share_in(name), now.share_in(name), sample, arrival.steps)
  require watches(paired, now, name, arrival)
  require if was.is_sound(name) {
    now.is_sound(name) and now.sessions.get(name) is some(session) and any earlier: Session {
      accounts_for(earlier, session, arrival)
        and every ms: Int { earlier.bridges(ms) == was.bridges(name, ms) }
    }
  }

  claim stays_right(was, now, name)
}

proof fn resume_moves_by_viewing(
  was: History,
  now: History,
  playback: Playback,
  name: Text,
  steps: [Step],
) {
  require name == session_name(playback),
    takes_place(was, now, playback, name, steps),
    keeps_marks(was, now)
  claim if was.resume is some(known) and now.resume != known {
    now.resume is some(own)
      and own > known
      and ((any seen: Resume { offers(playback, steps, seen) and seen.at >= known.at })
        or (own.at == known.at
          and known.device == playback.device
          and known.session == playback.session))
  }
}

proof fn comes_back_by_a_press(
  was: History,
  now: History,
  episode: Text,
  name: Text,
  sample: Sample,
  steps: [Step],
) {
  require notes_sure_presses(was.sure_press_at, now.sure_press_at, sample, steps)
  require judges_presumed_presses(was, now, episode, name), now.removed_at == was.removed_at
  claim if was.is_removed() and now.removed_at is some(removed_at) {
    now.is_removed() != any at: Moment {
      at > removed_at
        and (is_sure_press(sample, steps, at) or now.presumes_press(episode, name, at))
    }
  }
}

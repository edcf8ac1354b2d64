// The terms in which the claims speak of what's watched, and of how far the viewer has got.
part of history

pub spec fn History.has_watched(self, episode: Text, ms: Int) -> Bool {
  @episodes.get(episode) is some(viewing) and viewing.progress.has_watched(ms)
}

pub spec fn History.has_reached(self, episode: Text, ms: Int) -> Bool {
  @episodes.get(episode) is some(viewing) and viewing.progress.has_reached(ms)
}

spec fn Viewing.share_in(self, name: Text) -> Progress { @shares.get(name) else Progress {} }

spec fn History.share_in(self, episode: Text, name: Text) -> Progress {
  @viewing_of(episode).share_in(name)
}

spec fn History.counts(self, episode: Text, name: Text) -> Bool {
  outlasts(@left_off_in(episode, name)?.at, @last_mark(episode, :unwatched))
}

spec fn Viewing.bridges(self, name: Text, ms: Int) -> Bool {
  @sessions.get(name) is some(session) and session.bridges(ms)
}

spec fn Viewing.is_sound(self, name: Text) -> Bool {
  if @sessions.get(name) is some(session) { session.is_sound() } else { true }
}

spec fn kept_of(inherited: Inherited?, mark_at: Moment?) -> Progress {
  if inherited is some(whole) and outlasts(whole.viewed_at, mark_at) {
    whole.progress
  } else {
    Progress {}
  }
}

// The millisecond is in the share or a gap of a session that outlasts the mark, or in what was
// inherited if that does.
spec fn Viewing.has_stretch(self, mark_at: Moment?, ms: Int) -> Bool {
  kept_of(@inherited, mark_at).has_watched(ms) or any name: Text {
    outlasts(@left_off_in(name)?.at, mark_at)
      and (@share_in(name).has_watched(ms) or @bridges(name, ms))
  }
}

spec fn Viewing.is_right_about(self, ms: Int) -> Bool {
  opaque
  @progress.has_watched(ms) == @has_stretch(@unwatched_mark, ms)
}

// The total has the progress of each session that outlasts the mark, and what was inherited if that
// does, and nothing else.
spec fn Viewing.leaves(self, mark_at: Moment?, window: Span, total: Progress) -> Bool {
  spec kept = kept_of(@inherited, mark_at)
  (every ms: Int {
    total.has_watched(ms) == (window.has(ms) and @has_stretch(mark_at, ms))
  })
    and every ms: Int {
      total.has_reached(ms)
        == (kept.has_reached(ms) or any name: Text {
          outlasts(@left_off_in(name)?.at, mark_at) and @share_in(name).has_reached(ms)
        })
    }
}

// An episode gets as far as its session has, if that counts.
spec fn gets_further(was: Viewing, now: Viewing, name: Text, sample: Sample) -> Bool {
  if not now.counts(name) {
    now.progress == was.progress
  } else if was.counts(name) {
    now.progress.furthest_ms == max(was.progress.furthest_ms, sample.position_ms)
  } else {
    now.progress.furthest_ms == max(was.progress.furthest_ms, now.share_in(name).furthest_ms)
  }
}

// It gains the report's stretches, or all of its session's if that has only now come to count.
// What's withdrawn is worked out afresh.
spec fn watches(was: Viewing, now: Viewing, name: Text, arrival: Arrival) -> Bool {
  opaque
  every ms: Int {
    now.progress.has_watched(ms)
      == if not now.counts(name) {
        was.progress.has_watched(ms)
      } else if not was.counts(name) {
        was.progress.has_watched(ms) or now.share_in(name).has_watched(ms) or now.bridges(name, ms)
      } else if arrival.withdraws(ms) {
        now.has_stretch(now.unwatched_mark, ms)
      } else {
        was.progress.has_watched(ms) or plays(arrival.steps, ms) or covers(arrival.bridged, ms)
      }
  }
}

// If the episode had just the stretches of its sessions that count, it still has.
spec fn stays_right(was: Viewing, now: Viewing, name: Text) -> Bool {
  opaque
  if was.is_sound(name) {
    now.is_sound(name) and every ms: Int {
      if was.is_right_about(ms) { now.is_right_about(ms) }
    }
  } else {
    true
  }
}

spec fn leaves_other_sessions(was: Viewing, now: Viewing, name: Text) -> Bool {
  every other: Text {
    other == name
      or (now.share_in(other) == was.share_in(other)
        and identical(now.sessions.get(other), was.sessions.get(other)))
  }
}

// What a new report does to progress: its own session's share grows, and its episode's follows.
spec fn makes_progress(
  was: History,
  now: History,
  playback: Playback,
  name: Text,
  steps: [Step],
) -> Bool {
  spec sample = playback.sample.value
  spec before = was.viewing_of(playback.episode)
  spec after = now.viewing_of(playback.episode)
  grows_by(before.share_in(name), after.share_in(name), sample, steps)
    and gets_further(before, after, name, sample)
    and stays_right(before, after, name)
    and (every episode: Text {
      episode == playback.episode or identical(now.viewing_of(episode), was.viewing_of(episode))
    })
    and leaves_other_sessions(before, after, name)
}

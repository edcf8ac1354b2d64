// How a history is saved, and how each layout that an earlier build saved is brought up to date.
part of history

pub History is Json {
  version = 2
  sure_press_at as "pressed_play_at"

  fn upgrade(take old: HistoryV1) -> History {
    // Every build has kept the reports that lack a neighbor, so their presses can be judged now.
    var presumed_presses = Map<(Text, Text), Moment>()
    for episode, viewing in old.episodes {
      for name, session in viewing.sessions {
        if session.presumed_press() is some(at) and outlasts(at, old.removed_at) {
          presumed_presses[(episode, name)] = at
        }
      }
    }

    History {
      resume: old.resume,
      sure_press_at: old.pressed_play_at,
      presumed_presses,
      removed_at: old.removed_at,
      episodes: old.episodes,
    }
  }
}

// A History as it was saved before a press of play could be presumed.
type HistoryV1 {
  resume: Resume? = none,
  pressed_play_at: Moment? = none,
  removed_at: Moment? = none,
  episodes: Map<Text, Viewing> = Map(),
}
  claim every _, viewing in @episodes {
    if viewing.resume is some(own) { @resume is some(newest) and own <= newest }
  }

pub HistoryV1 is Json

pub Viewing is Json {
  version = 4

  fn upgrade(take old: ViewingV3) -> Viewing {
    var viewing = Viewing {
      progress: old.progress,
      resume: old.resume,
      watched_mark: old.watched_mark,
      unwatched_mark: old.unwatched_mark,
      sessions: old.sessions,
      left_off: old.left_off,
      stops: old.stops,
      shares: old.shares,
      inherited: old.inherited,
    }

    // Every build has kept the reports on either side of a gap, so the old gaps can be judged now.
    viewing.progress.include(viewing.progress_since(viewing.unwatched_mark, everywhere))
    viewing
  }
}

// A Viewing as it was saved before gaps counted.
type ViewingV3 {
  progress: Progress = Progress {},
  resume: Resume? = none,
  watched_mark: Moment? = none,
  unwatched_mark: Moment? = none,
  sessions: Map<Text, Session> = Map(),
  left_off: Map<Text, Resume> = Map(),
  stops: Map<Text, Stop> = Map(),
  shares: Map<Text, Progress> = Map(),
  inherited: Inherited? = none,
}
  claim every name, own in @left_off {
    name == own.session_name()
      and if outlasts(own.at, @unwatched_mark) { @resume is some(newest) and own <= newest }
  }

  claim if @resume is some(newest) { outlasts(newest.at, @unwatched_mark) }

pub ViewingV3 is Json {
  version = 3

  fn upgrade(take old: ViewingV2) -> ViewingV3 {
    progress = Progress { watched: old.watched, furthest_ms: old.furthest_ms }
    ViewingV3 {
      progress,
      inherited: Inherited { progress, viewed_at: old.resume?.at },
      resume: old.resume,
      sessions: old.sessions,
      left_off: old.left_off,
      stops: old.stops,
    }
  }
}

// A Viewing as it was saved before sessions had their own progress.
type ViewingV2 {
  watched: Spans = Spans(),
  furthest_ms: Point = 0,
  resume: Resume? = none,
  sessions: Map<Text, Session> = Map(),
  left_off: Map<Text, Resume> = Map(),
  stops: Map<Text, Stop> = Map(),
}
  claim every name, own in @left_off {
    name == own.session_name() and @resume is some(newest) and own <= newest
  }

pub ViewingV2 is Json {
  version = 2

  fn upgrade(take old: ViewingV1) -> ViewingV2 {
    // The first layout had no `left_off`, which a stop needs to find its session's viewing.
    var left_off = old.left_off
    if old.resume is some(resume) { left_off[resume.session_name()] = resume }

    // Stretches and resume points end at the positions of reports, so the viewer got that far.
    furthest_ms = max(old.watched.spans.last()?.to else 0, old.resume?.position_ms else 0)
    ViewingV2 {
      watched: old.watched,
      furthest_ms,
      resume: old.resume,
      sessions: old.sessions,
      left_off,
    }
  }
}

// A Viewing as the first builds saved it.
type ViewingV1 {
  watched: Spans = Spans(),
  resume: Resume? = none,
  sessions: Map<Text, Session> = Map(),
  left_off: Map<Text, Resume> = Map(),
}
  claim every name, own in @left_off {
    name == own.session_name() and @resume is some(newest) and own <= newest
  }

pub ViewingV1 is Json

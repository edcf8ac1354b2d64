// The terms in which the claims speak of marks.
part of history

spec fn History.last_mark(self, episode: Text, status: Status) -> Moment? {
  @viewing_of(episode).last_mark(status)
}

spec fn lists(episodes: [Id], episode: Text) -> Bool {
  any id in episodes { id == episode }
}

// What a mark does to an episode. It leaves the sessions alone, and only a new unwatched one
// changes what they add up to.
spec fn takes_mark(was: Viewing, now: Viewing, status: Status, at: Moment) -> Bool {
  identical(now.sessions, was.sessions)
    and identical(now.left_off, was.left_off)
    and identical(now.stops, was.stops)
    and identical(now.shares, was.shares)
    and now.inherited == was.inherited
    and now.watched_mark
      == (if status is :watched { max(was.watched_mark else at, at) } else { was.watched_mark })
    and now.unwatched_mark
      == (if status is :unwatched {
        max(was.unwatched_mark else at, at)
      } else {
        was.unwatched_mark
      })
    and now.resume == (if outlasts(was.resume?.at, now.unwatched_mark) { was.resume } else { none })
    and if now.unwatched_mark == was.unwatched_mark {
      now.progress == was.progress
    } else {
      was.leaves(at, everywhere, now.progress)
    }
}

spec fn marks_only(was: History, now: History, episodes: [Id], status: Status, at: Moment) -> Bool {
  every episode: Text {
    if lists(episodes, episode) {
      now.episodes.has(episode)
        and takes_mark(was.viewing_of(episode), now.viewing_of(episode), status, at)
    } else {
      identical(now.episodes.get(episode), was.episodes.get(episode))
    }
  }
}

// The title's resume point stays, unless an unwatched mark is at least as late. Then it's one of
// the episodes' own, and so the newest of them.
spec fn falls_back(was: History, now: History, mark: Mark) -> Bool {
  if mark.status is :watched or (was.resume is some(known) and known.at > mark.at) {
    now.resume == was.resume
  } else {
    now.resume is none or any episode: Text { now.resume_of(episode) == now.resume }
  }
}

spec fn keeps_marks(was: History, now: History) -> Bool {
  (every episode: Text, status: Status {
    now.last_mark(episode, status) == was.last_mark(episode, status)
  })
    and every episode: Text {
      now.viewing_of(episode).inherited == was.viewing_of(episode).inherited
    }
}

// The viewer's own marks of episodes as watched or unwatched.
part of history

// Returns false if each of the episodes already has such a mark, or a later one.
pub fn History.mark(edit self, mark: Mark) -> Bool {
  claim result == any episode in mark.episodes {
    not ((old self).last_mark(episode, mark.status) is some(known) and known >= mark.at)
  }

  claim marks_only(old self, self, mark.episodes, mark.status, mark.at)
  claim gains_episodes(old self, self, :mark(mark))
  claim if result { falls_back(old self, self, mark) } else { identical(self, old self) }

  // A mark has no bearing on whether the title is removed.
  claim @removed_at == old @removed_at and @sure_press_at == old @sure_press_at
  claim identical(@presumed_presses, old @presumed_presses)

  if mark.episodes.all(episode => @has_mark(episode, mark.status, mark.at)) { return false }

  for done, episode in mark.episodes {
    invariant marks_only(old self, self, mark.episodes[..done], mark.status, mark.at)

    @episodes.get_or_insert(episode, Viewing {}).mark(mark.status, mark.at)
  }

  if mark.status is :unwatched and not outlasts(@resume?.at, mark.at) {
    @resume = @episodes.filter_map((_, viewing) => viewing.resume).max()
  }

  true
}

fn History.has_mark(self, episode: Str, status: Status, at: Moment) -> Bool {
  @episodes.get(episode) is some(viewing) and viewing.has_mark(status, at)
}

pub fn History.marked_watched_at(self, episode: Str) -> Moment? {
  (try @episodes.get(episode)).marked_watched_at()
}

fn Viewing.mark(edit self, status: Status, at: Moment) {
  claim takes_mark(old self, self, status, at)
  claim if (old self).has_mark(status, at) { identical(self, old self) }

  if @has_mark(status, at) { return }

  match status {
    :watched => @watched_mark = at
    :unwatched => {
      @progress = @progress_since(at, everywhere)

      // The resume point is in the newest session, so if that one doesn't count, none does.
      if not outlasts(@resume?.at, at) { @resume = none }
      @unwatched_mark = at
    }
  }
}

fn Viewing.last_mark(self, status: Status) -> Moment? {
  match status {
    :watched => @watched_mark
    :unwatched => @unwatched_mark
  }
}

fn Viewing.has_mark(self, status: Status, at: Moment) -> Bool {
  @last_mark(status) is some(known) and known >= at
}

// Returns the time of the latest watched mark, if it stands.
pub fn Viewing.marked_watched_at(self) -> Moment? {
  if outlasts(@watched_mark, @unwatched_mark) { @watched_mark } else { none }
}

// Removals, and the presses of play that bring a title back.
//
// A press is sure once no report that's still to come could take it back: it's a session's report
// 0, or the one before it has arrived. So a history needs only the latest. Any other press is
// presumed, and a history keeps the latest of each session, unless there has been a removal since.
part of history

// Only pressing play brings a title back. A player that carries on through the removal doesn't.
pub fn History.is_removed(self) -> Bool { @removed_at is some(at) and not @has_press_after(at) }

fn History.has_press_after(self, time: Moment) -> Bool {
  outlasts(@sure_press_at, time) or @presumed_presses.any((_, at) => at > time)
}

// Returns false if this removal or a later one is already known. What was watched is kept.
pub fn History.remove(edit self, at: Moment) -> Bool {
  claim @is_removed()
    == ((old self).is_removed()
      or not ((@sure_press_at is some(played) and played > at)
        or any _, presumed in old @presumed_presses { presumed > at }))
  claim identical(self, History {
    ..old self,
    removed_at: @removed_at,
    presumed_presses: @presumed_presses,
  })

  claim @removed_at == max(old @removed_at else at, at)
  claim if (old self).has_presumed_presses() { @has_presumed_presses() }

  if @removed_at is some(known) and known >= at { return false }
  @removed_at = at
  @presumed_presses.retain((_, pressed_at) => pressed_at > at)
  true
}

fn resumes_playing(step: Step) -> Bool {
  step.before.state is not :playing and step.after.state is :playing
}

fn History.note_sure_presses(edit self, sample: Sample, steps: [Step]) {
  claim identical(self, History { ..old self, sure_press_at: @sure_press_at })
  claim notes_sure_presses(old @sure_press_at, @sure_press_at, sample, steps)

  if starts_playing(sample) { @sure_press_at = latest(@sure_press_at, sample.at) }
  for step in steps {
    if resumes_playing(step) { @sure_press_at = latest(@sure_press_at, step.after.at) }
  }
}

// Judges the session afresh, since a new report may have made such a press or taken one back.
fn History.note_presumed_press(edit self, episode: Str, name: Str) {
  proved require @episodes.get(episode) is some(viewing) and viewing.sessions.has(name)
  claim identical(self, History { ..old self, presumed_presses: @presumed_presses })
  claim judges_presumed_presses(old self, self, episode, name)

  if @episodes[episode].sessions[name].presumed_press() is some(at) and outlasts(at, @removed_at) {
    @presumed_presses[(episode, name)] = at
  } else if not @presumed_presses.is_empty() {
    // The check is only for speed. Most histories have none, and a key copies both names.
    _ = @presumed_presses.swap_remove((episode, name))
  }
}

// The terms in which the claims speak of presses of play.
part of history

spec fn is_press_at_start(sample: Sample, at: Moment) -> Bool {
  sample.seq == 0 and sample.state is :playing and at == sample.at
}

spec fn is_press_between(before: Sample, after: Sample, at: Moment) -> Bool {
  before.state is not :playing and after.state is :playing and at == after.at
}

// The report, with the steps that it completes, shows a sure press of play at this time.
spec fn is_sure_press(sample: Sample, steps: [Step], at: Moment) -> Bool {
  is_press_at_start(sample, at)
    or any step in steps { is_press_between(step.before, step.after, at) }
}

// `now` is the latest of `was` and the times at which the report shows a sure press.
spec fn notes_sure_presses(was: Moment?, now: Moment?, sample: Sample, steps: [Step]) -> Bool {
  (now == was or (now is some(last) and is_sure_press(sample, steps, last))) and every at: Moment {
    if was == at or is_sure_press(sample, steps, at) { now is some(last) and at <= last }
  }
}

spec fn History.presumes_press(self, episode: Text, name: Text, at: Moment) -> Bool {
  @viewing_of(episode).sessions.get(name) is some(session) and session.presumes_press(at)
}

// The history has the latest of the session's presumed presses, of those since the last removal.
spec fn History.has_presumed_press_of(self, episode: Text, name: Text) -> Bool {
  spec kept = @presumed_presses.get((episode, name))
  (if kept is some(last) {
    @presumes_press(episode, name, last) and outlasts(last, @removed_at)
  })
    and every at: Moment {
      if @presumes_press(episode, name, at) and outlasts(at, @removed_at) {
        kept is some(last) and at <= last
      }
    }
}

// One session's presumed presses have been judged afresh, and the others' are as they were.
spec fn judges_presumed_presses(was: History, now: History, episode: Text, name: Text) -> Bool {
  opaque
  now.has_presumed_press_of(episode, name) and every other: (Text, Text) {
    other == (episode, name) or now.presumed_presses.get(other) == was.presumed_presses.get(other)
  }
}

spec fn History.has_presumed_presses(self) -> Bool {
  opaque
  every episode: Text, name: Text { @has_presumed_press_of(episode, name) }
}

// One episode of a history, and what a playback report does to it.
part of history

// What the viewer has seen of one episode. `progress` and `resume` come from the sessions that
// count. The others are kept too, since one of them may go on viewing. The stretches across a
// session's gaps are in `progress` but not in its share, since a late report may withdraw them.
pub type Viewing {
  pub readonly progress: Progress = Progress {},
  pub readonly resume: Resume? = none,
  watched_mark: Moment? = none,    // the latest one, whether or not it stands
  unwatched_mark: Moment? = none,  // the latest one
  sessions: Map<Text, Session> = Map(),
  left_off: Map<Text, Resume> = Map(),  // where each session's viewing ended
  stops: Map<Text, Stop> = Map(),       // each session's highest-numbered stop
  shares: Map<Text, Progress> = Map(),  // each session's own progress
  inherited: Inherited? = none,
}
  claim every name, own in @left_off {
    name == own.session_name()
      and if outlasts(own.at, @unwatched_mark) { @resume is some(newest) and own <= newest }
  }

  claim if @resume is some(newest) { outlasts(newest.at, @unwatched_mark) }

// Takes in what a report shows, once it has been added to its session.
fn Viewing.add(edit self, playback: Playback, arrival: Arrival) {
  proved require @sessions.has(session_name(playback))
  claim identical(@sessions, old @sessions) and @inherited == old @inherited
  claim @watched_mark == old @watched_mark and @unwatched_mark == old @unwatched_mark

  spec own_name = session_name(playback)
  claim grows_by(
    (old self).share_in(own_name),
    @share_in(own_name),
    playback.sample.value,
    arrival.steps,
  )
  claim gets_further(old self, self, own_name, playback.sample.value)
  claim watches(old self, self, own_name, arrival)
  claim moves_on((old self).left_off_in(own_name), @left_off_in(own_name), playback, arrival.steps)
  claim notes_stop((old self).stop_in(own_name), @stop_in(own_name), playback.sample.value)
  claim is_newest(
    @resume,
    old @resume,
    if @counts(own_name) { resume_from(@left_off_in(own_name), @stop_in(own_name)) } else { none },
  )
  claim every other: Text {
    other == own_name or @left_off_in(other) == (old self).left_off_in(other)
  }

  claim every other: Text {
    other == own_name or @stop_in(other) == (old self).stop_in(other)
  }

  claim every other: Text {
    other == own_name or @share_in(other) == (old self).share_in(other)
  }

  claim every step in arrival.steps {
    if kept_pace(step.before, step.after) and outlasts(step.after.at, @unwatched_mark) {
      @resume is some(now) and now.at >= step.after.at
    }
  }

  sample = playback.sample.value
  name = session_name(playback)
  did_count = @counts(name)
  @shares.get_or_insert(name, Progress {}).add(sample, arrival.steps)
  if starts_playing(sample) { @note(name, resume_at(playback, sample, sample.at)) }

  for done, step in arrival.steps {
    invariant moves_on(
      (old self).left_off_in(name),
      @left_off_in(name),
      playback,
      arrival.steps[..done],
    )
    invariant is_newest(@resume, old @resume, if @counts(name) { @left_off_in(name) } else { none })

    if viewed_at(step) is some(at) { @note(name, resume_at(playback, step.after, at)) }
  }

  if sample.state is :stopped {
    stop = Stop { seq: sample.seq, position_ms: sample.position_ms }
    @stops[name] = latest(@stop_in(name), stop)
  }

  if not @counts(name) { return }

  if did_count {
    @progress.add(sample, arrival.steps)
    @progress.watched.add_within(arrival.bridged, everywhere)
    if arrival.withdrawn is some(span) { @recount(span) }
  } else {
    // A session that has just got past the mark brings along all that it watched before.
    @progress.include(@shares[name])
    @progress.watched.add_within(@sessions[name].bridged(everywhere), everywhere)
  }

  // The stop and the viewing may have come in either order.
  if @stops.get(name) is some(stop) and @left_off.get(name) is some(viewed) {
    @resume = latest(@resume, stopped_at(viewed, stop))
  }
}

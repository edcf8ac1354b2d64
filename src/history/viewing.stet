// One episode of a history, and what a playback report does to it.
part of history

// What the viewer has seen of one episode. `progress` and `resume` come from the sessions that
// count. The others are kept too, since one of them may go on viewing. The stretches across a
// session's gaps are in `progress` but not in its share, since a late report may withdraw them.
//
// A session is spread over four maps, each by its name, because that's how histories are saved:
// later builds added a map for each new thing that they kept. Every session is in `sessions`, but
// it's in `left_off` only once it has shown viewing, and in `stops` only once it has stopped. One
// from an earlier layout may be missing from those and from `shares` too.
pub type Viewing {
  pub readonly progress: Progress = Progress {},
  pub readonly resume: Resume? = none,
  watched_mark: Moment? = none,          // the latest one, whether or not it stands
  unwatched_mark: Moment? = none,        // the latest one
  sessions: Map<Text, Session> = Map(),  // which of each session's reports have arrived
  left_off: Map<Text, Resume> = Map(),   // where each session's viewing ended
  stops: Map<Text, Stop> = Map(),        // each session's highest-numbered stop
  shares: Map<Text, Progress> = Map(),   // each session's own progress
  inherited: Inherited? = none,
}
  claim every name, own in @left_off {
    name == own.session_name()
      and if outlasts(own.at, @unwatched_mark) { @resume is some(newest) and own <= newest }
  }

  claim if @resume is some(newest) { outlasts(newest.at, @unwatched_mark) }

// Takes in what a report shows, once it has been added to its session.
fn Viewing.add(edit self, playback: Playback, arrival: Arrival) {
  proved require @sessions.has(session_name(playback))
  claim identical(@sessions, old @sessions) and @inherited == old @inherited
  claim @watched_mark == old @watched_mark and @unwatched_mark == old @unwatched_mark

  spec own_name = session_name(playback)
  claim grows_by(
    (old self).share_in(own_name),
    @share_in(own_name),
    playback.sample.value,
    arrival.steps,
  )
  claim gets_further(old self, self, own_name, playback.sample.value)
  claim watches(old self, self, own_name, arrival)
  claim advances_session(
    (old self).left_off_in(own_name),
    @left_off_in(own_name),
    playback,
    arrival.steps,
  )
  claim notes_stop((old self).stop_in(own_name), @stop_in(own_name), playback.sample.value)
  claim is_newest(
    @resume,
    old @resume,
    if @counts(own_name) { resume_from(@left_off_in(own_name), @stop_in(own_name)) } else { none },
  )
  claim every other: Text {
    other == own_name or @left_off_in(other) == (old self).left_off_in(other)
  }

  claim every other: Text {
    other == own_name or @stop_in(other) == (old self).stop_in(other)
  }

  claim every other: Text {
    other == own_name or @share_in(other) == (old self).share_in(other)
  }

  claim every step in arrival.steps {
    if kept_pace(step.before, step.after) and outlasts(step.after.at, @unwatched_mark) {
      @resume is some(now) and now.at >= step.after.at
    }
  }

  sample = playback.sample.value
  name = session_name(playback)
  did_count = @counts(name)
  @shares.get_or_insert(name, Progress {}).add(sample, arrival.steps)
  @note_viewing(name, playback, arrival.steps)
  @note_stop(name, sample)
  if not @counts(name) { return }

  if did_count { @count_report(sample, arrival) } else { @count_session(name) }
  @resume_at_stop(name)
}

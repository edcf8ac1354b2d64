// Where each session was left, and which of those places an episode resumes at.
part of history

// Where a session was left, and when it was last viewed. The newer of two wins, and the fields
// after `at` break a tie.
pub data Resume {
  at: Moment,
  goes_on: Bool = false,  // The viewing went on from `at`, so it's newer than any that ended then.
  device: Id,
  session: Id,
  seq: u32,
  episode: Id,
  position_ms: Point,
}

Resume is Ordered

// A stop has a place but no time, since it may be sent hours after the viewing ended.
data Stop { seq: u32, position_ms: Point }

Stop is Ordered

fn Resume.session_name(self) -> Text { "{@device}/{@session}" }

fn resume_at(playback: Playback, sample: Sample, at: Moment) -> Resume {
  Resume {
    at,
    goes_on: starts_playing(sample) or at < sample.at,
    device: playback.device,
    session: playback.session,
    seq: sample.seq,
    episode: playback.episode,
    position_ms: sample.position_ms,
  }
}

// Joins what two reports of one session show. The place goes by their numbers and not their times,
// since the device's clock may have been set back between the two.
fn joined(known: Resume, seen: Resume) -> Resume {
  (at, goes_on) = max((known.at, known.goes_on), (seen.at, seen.goes_on))
  (seq, position_ms) = max((known.seq, known.position_ms), (seen.seq, seen.position_ms))
  Resume { ..known, at, goes_on, seq, position_ms }
}

// A stop that comes after a session's viewing gives it its place, and leaves its time alone.
fn stopped_at(viewed: Resume, stop: Stop) -> Resume {
  joined(viewed, Resume { ..viewed, seq: stop.seq, position_ms: stop.position_ms })
}

fn starts_playing(sample: Sample) -> Bool { sample.seq == 0 and sample.state is :playing }

// Returns the last time in the step at which someone is known to have been viewing. A player that
// was left paused or frozen has none, so it can't undo newer viewing on another device.
fn last_viewing_in(step: Step) -> Moment? {
  claim (result is not none)
    == (step.before.state is :playing and step.before.position_ms != step.after.position_ms)
  claim if result is some(at) { at <= step.after.at }
  claim if kept_pace(step.before, step.after) { result == step.after.at }
  claim if result is some(at) { is_viewing_between(step.before, step.after, at) }

  if step.before.position_ms == step.after.position_ms { return none }
  match step.motion() {
    :steady(_) => step.after.at
    // The later report may be from hours afterward, when a sleeping device woke up.
    :seek | :stall => min(step.before.at, step.after.at)
    :idle => none
  }
}

// Notes all the viewing that a report shows, by itself or with the steps that it completes.
fn Viewing.note_viewing(edit self, name: Str, playback: Playback, steps: [Step]) {
  proved require name == session_name(playback)
  claim identical(self, Viewing { ..old self, resume: @resume, left_off: @left_off })
  claim advances_session((old self).left_off_in(name), @left_off_in(name), playback, steps)
  claim is_newest(@resume, old @resume, if @counts(name) { @left_off_in(name) } else { none })
  claim every other: Text {
    other == name or @left_off_in(other) == (old self).left_off_in(other)
  }

  claim every step in steps {
    if kept_pace(step.before, step.after) {
      @left_off_in(name) is some(own) and own.at >= step.after.at
    }
  }

  sample = playback.sample.value
  if starts_playing(sample) {
    @move_session_to(name, resume_at(playback, sample, sample.at))
  }

  for done, step in steps {
    invariant advances_session(
      (old self).left_off_in(name),
      @left_off_in(name),
      playback,
      steps[..done],
    )
    invariant is_newest(@resume, old @resume, if @counts(name) { @left_off_in(name) } else { none })

    if last_viewing_in(step) is some(at) {
      @move_session_to(name, resume_at(playback, step.after, at))
    }
  }
}

// Moves the session's viewing on, and the episode's resume point too unless that or a mark is
// newer.
fn Viewing.move_session_to(edit self, name: Str, seen: Resume) {
  proved require name == seen.session_name()

  own = if @left_off.get(name) is some(known) { joined(known, seen) } else { seen }
  if outlasts(own.at, @unwatched_mark) { @resume = latest(@resume, own) }
  @left_off[name] = own
}

fn Viewing.stop_in(self, name: Str) -> Stop? { @stops.get(name) }

fn Viewing.note_stop(edit self, name: Str, sample: Sample) {
  if sample.state is not :stopped { return }

  stop = Stop { seq: sample.seq, position_ms: sample.position_ms }
  @stops[name] = latest(@stop_in(name), stop)
}

// Moves the episode's resume point to the stop of a session that counts, unless it's newer already.
// The stop and the session's viewing may have come in either order.
fn Viewing.resume_at_stop(edit self, name: Str) {
  proved require @counts(name)

  if @stops.get(name) is some(stop) and @left_off.get(name) is some(viewed) {
    @resume = latest(@resume, stopped_at(viewed, stop))
  }
}

// Tells one of a history's playback reports from all the others.
pub data ReportId { episode: Text, session_name: Text, seq: u32 }

// If the title resumes at a stop, returns which report that was.
pub fn History.resumed_stop(self) -> ReportId? {
  resume = try @resume
  name = resume.session_name()
  stop = try (try @episodes.get(resume.episode)).stop_in(name)
  if stop.seq != resume.seq { return none }
  ReportId { episode: resume.episode, session_name: name, seq: stop.seq }
}

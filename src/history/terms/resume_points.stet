// The terms in which the claims speak of viewing, stops and resume points.
part of history

pub spec fn History.resume_of(self, episode: Text) -> Resume? {
  viewing = @episodes.get(episode) else return none
  viewing.resume
}

spec fn Viewing.left_off_in(self, name: Text) -> Resume? { @left_off.get(name) }

spec fn History.left_off_in(self, episode: Text, name: Text) -> Resume? {
  viewing = @episodes.get(episode) else return none
  viewing.left_off_in(name)
}

spec fn History.stop_in(self, episode: Text, name: Text) -> Stop? {
  viewing = @episodes.get(episode) else return none
  viewing.stop_in(name)
}

spec fn resume_from(viewed: Resume?, stop: Stop?) -> Resume? {
  if viewed is some(own) and stop is some(last) { stopped_at(own, last) } else { viewed }
}

// A session's own resume point, if it counts.
spec fn History.resume_in(self, episode: Text, name: Text) -> Resume? {
  if not @counts(episode, name) { return none }
  resume_from(@left_off_in(episode, name), @stop_in(episode, name))
}

spec fn is_from(resume: Resume, playback: Playback) -> Bool {
  resume.episode == playback.episode
    and resume.device == playback.device
    and resume.session == playback.session
}

// The resume point has the episode and position of this report of the playback's session. Its
// viewing goes on if that's the session's first report, or came after the resume point's time.
spec fn points_to(resume: Resume, playback: Playback, sample: Sample) -> Bool {
  is_from(resume, playback)
    and resume.position_ms == sample.position_ms
    and resume.seq == sample.seq
    and resume.goes_on == (sample.seq == 0 or resume.at < sample.at)
}

// A session that starts out playing shows viewing at that time.
spec fn is_viewing_at_start(sample: Sample, at: Moment) -> Bool {
  sample.seq == 0 and sample.state is :playing and at == sample.at
}

// So does a playing player that moved. Unless it kept pace, only the earlier time can be trusted.
spec fn is_viewing_between(before: Sample, after: Sample, at: Moment) -> Bool {
  before.state is :playing
    and before.position_ms != after.position_ms
    and at == if kept_pace(before, after) { after.at } else { min(before.at, after.at) }
}

// The report, with the steps that it completes, shows viewing that ended at this resume point.
spec fn offers(playback: Playback, steps: [Step], resume: Resume) -> Bool {
  spec sample = playback.sample.value
  (points_to(resume, playback, sample) and is_viewing_at_start(sample, resume.at))
    or any step in steps {
      points_to(resume, playback, step.after)
        and is_viewing_between(step.before, step.after, resume.at)
    }
}

spec fn is_same_session(a: Resume, b: Resume) -> Bool {
  a.episode == b.episode and a.device == b.device and a.session == b.session
}

spec fn is_same_place(a: Resume, b: Resume) -> Bool {
  a.seq == b.seq and a.position_ms == b.position_ms
}

spec fn is_same_time(a: Resume, b: Resume) -> Bool { a.at == b.at and a.goes_on == b.goes_on }

// Neither by its time nor by its number is `seen` any later than `own`.
spec fn is_within(seen: Resume, own: Resume) -> Bool {
  (seen.at, seen.goes_on) <= (own.at, own.goes_on)
    and (seen.seq, seen.position_ms) <= (own.seq, own.position_ms)
}

// Of `was` and what the report offers, `now` has the last place and the latest time.
spec fn advances_session(was: Resume?, now: Resume?, playback: Playback, steps: [Step]) -> Bool {
  (if now is some(own) {
    (if was is some(known) { is_same_session(known, own) } else { is_from(own, playback) })
      and (any seen: Resume {
        (was == seen or offers(playback, steps, seen)) and is_same_place(seen, own)
      })
      and any seen: Resume {
        (was == seen or offers(playback, steps, seen)) and is_same_time(seen, own)
      }
  })
    and every seen: Resume {
      if was == seen or offers(playback, steps, seen) { now is some(own) and is_within(seen, own) }
    }
}

spec fn is_newest(now: Resume?, was: Resume?, other: Resume?) -> Bool {
  now == if other is some(own) and not (was is some(known) and own < known) { other } else { was }
}

spec fn stop_of(sample: Sample) -> Stop? {
  if sample.state is not :stopped { return none }
  Stop { seq: sample.seq, position_ms: sample.position_ms }
}

spec fn notes_stop(was: Stop?, now: Stop?, sample: Sample) -> Bool {
  now == if stop_of(sample) is some(stop) { max(was else stop, stop) } else { was }
}

// What a new report does to the resume points: it moves its own session's on, and the episode's and
// the title's take that one's place if it's newer.
spec fn takes_place(
  was: History,
  now: History,
  playback: Playback,
  name: Text,
  steps: [Step],
) -> Bool {
  spec viewed = now.left_off_in(playback.episode, name)
  spec stop = now.stop_in(playback.episode, name)
  spec own = now.resume_in(playback.episode, name)
  advances_session(was.left_off_in(playback.episode, name), viewed, playback, steps)
    and notes_stop(was.stop_in(playback.episode, name), stop, playback.sample.value)
    and is_newest(now.resume_of(playback.episode), was.resume_of(playback.episode), own)
    and is_newest(now.resume, was.resume, own)
    and (every episode: Text {
      episode == playback.episode or now.resume_of(episode) == was.resume_of(episode)
    })
    and every episode: Text, other: Text {
      (episode == playback.episode and other == name)
        or (now.left_off_in(episode, other) == was.left_off_in(episode, other)
          and now.stop_in(episode, other) == was.stop_in(episode, other))
    }
}

// One viewer's history of one title. Each part is a union or a latest value, or is worked out from
// those, so it doesn't depend on the order of the reports or on how often they're repeated.
part history/resume_points, history/stretches, history/marks, history/removals, history/layouts
part history/terms/resume_points, history/terms/stretches
part history/terms/marks, history/terms/removals
part replay

import json { Json }
import ./ids { Id }
import ./progress { Progress, grows_by }
import ./reports { Mark, Playback, Removal, Report, Sample, Status }
import ./sessions {
  Arrival, Session, Step, accounts_for, bridges_its_gaps, kept_pace, played_between, plays,
  presumes_after_its_gaps,
}
import ./spans { Point, Span, Spans, covers, everywhere }

// What the viewer has seen of one episode. `progress` and `resume` come from the sessions that
// count. The others are kept too, since one of them may go on viewing. The stretches across a
// session's gaps are in `progress` but not in its share, since a late report may withdraw them.
pub type Viewing {
  pub readonly progress: Progress = Progress {},
  pub readonly resume: Resume? = none,
  watched_mark: Moment? = none,    // the latest one, whether or not it stands
  unwatched_mark: Moment? = none,  // the latest one
  sessions: Map<Text, Session> = Map(),
  left_off: Map<Text, Resume> = Map(),  // where each session's viewing ended
  stops: Map<Text, Stop> = Map(),       // each session's highest-numbered stop
  shares: Map<Text, Progress> = Map(),  // each session's own progress
  inherited: Inherited? = none,
}
  claim every name, own in @left_off {
    name == own.session_name()
      and if outlasts(own.at, @unwatched_mark) { @resume is some(newest) and own <= newest }
  }

  claim if @resume is some(newest) { outlasts(newest.at, @unwatched_mark) }

// A press of play is sure once no report that's still to come could take it back. The others are
// kept by episode and session: the latest of each, unless there has been a removal since.
pub type History {
  pub readonly resume: Resume? = none,
  pressed_play_at: Moment? = none,  // the latest sure press
  presumed_presses: Map<(Text, Text), Moment> = Map(),
  removed_at: Moment? = none,
  pub readonly episodes: Map<Text, Viewing> = Map(),
}
  // No episode has newer viewing than the title's resume point.
  claim every _, viewing in @episodes {
    if viewing.resume is some(own) { @resume is some(newest) and own <= newest }
  }

pub fn History.new() -> History { History {} }

fn latest<T: Ordered + Copy + Owned>(known: T?, take other: T) -> T {
  if known is some(value) and other < value { value } else { other }
}

// An unwatched mark or a removal undoes all that has no later time than its own.
fn outlasts(time: Moment?, undoing: Moment?) -> Bool {
  undone_at = undoing else return true
  time is some(at) and at > undone_at
}

fn session_name(playback: Playback) -> Text { "{playback.device}/{playback.session}" }

// Two sessions never share a name, because no id has a slash in it.
pub proof fn sessions_are_kept_apart(a: Playback, b: Playback) {
  claim (session_name(a) == session_name(b)) == (a.device == b.device and a.session == b.session)
}

// Takes in what a report shows, once it has been added to its session.
fn Viewing.add(edit self, playback: Playback, arrival: Arrival) {
  proved require @sessions.has(session_name(playback))
  claim identical(@sessions, old @sessions) and @inherited == old @inherited
  claim @watched_mark == old @watched_mark and @unwatched_mark == old @unwatched_mark

  spec own_name = session_name(playback)
  claim grows_by(
    (old self).share_in(own_name),
    @share_in(own_name),
    playback.sample.value,
    arrival.steps,
  )
  claim gets_further(old self, self, own_name, playback.sample.value)
  claim watches(old self, self, own_name, arrival)
  claim moves_on((old self).left_off_in(own_name), @left_off_in(own_name), playback, arrival.steps)
  claim notes_stop((old self).stop_in(own_name), @stop_in(own_name), playback.sample.value)
  claim is_newest(
    @resume,
    old @resume,
    if @counts(own_name) { resume_from(@left_off_in(own_name), @stop_in(own_name)) } else { none },
  )
  claim every other: Text {
    other == own_name or @left_off_in(other) == (old self).left_off_in(other)
  }

  claim every other: Text {
    other == own_name or @stop_in(other) == (old self).stop_in(other)
  }

  claim every other: Text {
    other == own_name or @share_in(other) == (old self).share_in(other)
  }

  claim every step in arrival.steps {
    if kept_pace(step.before, step.after) and outlasts(step.after.at, @unwatched_mark) {
      @resume is some(now) and now.at >= step.after.at
    }
  }

  sample = playback.sample.value
  name = session_name(playback)
  did_count = @counts(name)
  @shares.get_or_insert(name, Progress {}).add(sample, arrival.steps)
  if starts_playing(sample) { @note(name, resume_at(playback, sample, sample.at)) }

  for done, step in arrival.steps {
    invariant moves_on(
      (old self).left_off_in(name),
      @left_off_in(name),
      playback,
      arrival.steps[..done],
    )
    invariant is_newest(@resume, old @resume, if @counts(name) { @left_off_in(name) } else { none })

    if viewed_at(step) is some(at) { @note(name, resume_at(playback, step.after, at)) }
  }

  if sample.state is :stopped {
    stop = Stop { seq: sample.seq, position_ms: sample.position_ms }
    @stops[name] = latest(@stop_in(name), stop)
  }

  if not @counts(name) { return }

  if did_count {
    @progress.add(sample, arrival.steps)
    @progress.watched.add_within(arrival.bridged, everywhere)
    if arrival.withdrawn is some(span) { @recount(span) }
  } else {
    // A session that has just got past the mark brings along all that it watched before.
    @progress.include(@shares[name])
    @progress.watched.add_within(@sessions[name].bridged(everywhere), everywhere)
  }

  // The stop and the viewing may have come in either order.
  if @stops.get(name) is some(stop) and @left_off.get(name) is some(viewed) {
    @resume = latest(@resume, stopped_at(viewed, stop))
  }
}

fn History.has(self, playback: Playback) -> Bool {
  viewing = @episodes.get(playback.episode) else return false
  session = viewing.sessions.get(session_name(playback)) else return false
  session.has(playback.sample.value.seq)
}

// An episode that has had no report is as good as an empty one.
spec fn History.viewing_of(self, episode: Text) -> Viewing {
  @episodes.get(episode) else Viewing {}
}

spec fn History.has_seen(self, episode: Text, name: Text, seq: Int) -> Bool {
  @episodes.get(episode) is some(viewing)
    and viewing.sessions.get(name) is some(session)
    and session.has_seen(seq)
}

spec fn History.keeps(self, episode: Text, name: Text, sample: Sample) -> Bool {
  @episodes.get(episode) is some(viewing)
    and viewing.sessions.get(name) is some(session)
    and session.keeps(sample)
}

spec fn History.awaits_neighbor(self, episode: Text, name: Text, seq: Int) -> Bool {
  (seq > 0 and not @has_seen(episode, name, seq - 1)) or not @has_seen(episode, name, seq + 1)
}

// What a new report does to the sessions: it's noted in its own, it's paired with each neighbor
// that's kept there, and no report is let go while it awaits a neighbor.
spec fn pairs_up(
  was: History,
  now: History,
  playback: Playback,
  name: Text,
  steps: [Step],
) -> Bool {
  spec sample = playback.sample.value
  (every episode: Text, other: Text, seq: Int {
    now.has_seen(episode, other, seq)
      == (was.has_seen(episode, other, seq)
        or (episode == playback.episode and other == name and seq == sample.seq))
  })
    and (every step: Step {
      steps.has(step)
        == ((step.after == sample and was.keeps(playback.episode, name, step.before))
          or (step.before == sample and was.keeps(playback.episode, name, step.after)))
    })
    and (every episode: Text, other: Text, end: Sample {
      if was.keeps(episode, other, end)
          or (episode == playback.episode and other == name and end == sample) {
        now.keeps(episode, other, end) or not now.awaits_neighbor(episode, other, end.seq)
      } else {
        not now.keeps(episode, other, end)
      }
    })
}

// Returns the steps that the report completes, or none for a repeat, which changes nothing.
pub fn History.play(edit self, playback: Playback) -> List<Step>? {
  // The resume point is never lost, and never replaced by one from earlier viewing.
  claim if old @resume is some(was) { @resume is some(now) and now.at >= was.at }

  // A late report leaves it exactly as it was, unless it links up with a report that's newer, or
  // has a place that's further on in the same session.
  claim if old @resume is some(was) and result is some(steps) {
    if playback.sample.value.at < was.at and steps.all(step => step.after.at < was.at) {
      @resume == was
        or (@resume is some(now)
          and now > was
          and now.at == was.at
          and was.device == playback.device
          and was.session == playback.session)
    }
  }

  // However late a stop is dated, it takes newer viewing to replace another device's resume point.
  claim if old @resume is some(was) and was.device != playback.device and result is some(steps) {
    @resume == was or any seen: Resume { offers(playback, steps, seen) and seen.at >= was.at }
  }

  // Steady viewing moves it, unless there has been newer viewing or an unwatched mark since.
  claim if result is some(steps) {
    every step in steps {
      if kept_pace(step.before, step.after)
          and outlasts(step.after.at, @last_mark(playback.episode, :unwatched)) {
        @resume is some(now) and now.at >= step.after.at
      }
    }
  }

  claim if result is some(steps) {
    takes_place(old self, self, playback, session_name(playback), steps)
  }

  // Exactly the milliseconds that were played at the clock's pace are watched, across gaps too, and
  // any new report shows how far the viewer has got, whatever its state.
  claim if result is some(steps) {
    makes_progress(old self, self, playback, session_name(playback), steps)
  }

  claim keeps_marks(old self, self) and gains_episodes(old self, self, :playback(playback))

  // A report is a repeat only if its own session has had that number in this episode.
  claim (result is none)
    == (old self).has_seen(playback.episode, session_name(playback), playback.sample.value.seq)
  claim if result is none { identical(self, old self) }
  claim if result is some(steps) {
    pairs_up(old self, self, playback, session_name(playback), steps)
  }

  // A removed title comes back exactly when a player went into playing after the removal, or is
  // presumed to have.
  claim @removed_at == old @removed_at
  claim if (old self).is_removed() and @removed_at is some(removed_at) {
    @is_removed()
      != (result is some(steps)
        and (shows_play_after(playback.sample.value, steps, removed_at) or any at: Moment {
          @presumes_press(playback.episode, session_name(playback), at) and at > removed_at
        }))
  }

  claim if result is some(steps) {
    notes_presses(old @pressed_play_at, @pressed_play_at, playback.sample.value, steps)
      and judges_presses(old self, self, playback.episode, session_name(playback))
  }

  if @has(playback) { return none }

  edit viewing = @episodes.get_or_insert(playback.episode, Viewing {})
  sample = playback.sample.value
  name = session_name(playback)
  spec was = viewing
  arrival = viewing.sessions.get_or_insert(name, Session()).add(sample)
  spec paired = viewing
  viewing.add(playback, arrival)
  proof stretches_follow(was, paired, viewing, name, sample, arrival)
  if viewing.resume is some(resume) { @resume = latest(@resume, resume) }

  prove pairs_up(old self, self, playback, name, arrival.steps)
  prove takes_place(old self, self, playback, name, arrival.steps)
  proof resume_moves_by_viewing(old self, self, playback, name, arrival.steps)
  @note_sure_presses(sample, arrival.steps)
  @note_presumed_press(playback.episode, name)
  proof comes_back_by_a_press(old self, self, playback.episode, name, sample, arrival.steps)
  arrival.steps
}

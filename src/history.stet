// One viewer's history of one title. Each part is a union or a latest value, or is worked out from
// those, so it doesn't depend on the order of the reports or on how often they're repeated.

// The rest of the code that runs.
part history/viewing, history/resume_points, history/stretches, history/marks, history/removals
part history/layouts

// The spec functions and the lemmas that its claims use.
part history/terms/sessions, history/terms/resume_points, history/terms/stretches
part history/terms/marks, history/terms/removals, history/lemmas

// What's proved of any run of reports.
part replay, replay/terms, replay/summary
part replay/induction, replay/after_playback, replay/after_others
part replay/by_reports, replay/any_order

import json { Json }
import ./ids { Id }
import ./progress { Progress, grows_by }
import ./reports { Mark, Playback, Removal, Report, Sample, Status }
import ./sessions {
  Arrival, Session, Step, accounts_for, bridges_its_gaps, kept_pace, played_between, plays,
  presumes_after_its_gaps,
}
import ./spans { Point, Span, Spans, covers, everywhere }

pub type History {
  pub readonly resume: Resume? = none,
  sure_press_at: Moment? = none,  // the latest one (see history/removals.stet)
  presumed_presses: Map<(Text, Text), Moment> = Map(),  // by episode and session
  removed_at: Moment? = none,
  pub readonly episodes: Map<Text, Viewing> = Map(),
}
  // No episode has newer viewing than the title's resume point.
  claim every _, viewing in @episodes {
    if viewing.resume is some(own) { @resume is some(newest) and own <= newest }
  }

pub fn History.new() -> History { History {} }

// Returns the steps that the report completes, or none for a repeat, which changes nothing.
pub fn History.play(edit self, playback: Playback) -> List<Step>? {
  // The resume point is never lost, and never replaced by one from earlier viewing.
  claim if old @resume is some(was) { @resume is some(now) and now.at >= was.at }

  // A late report leaves it exactly as it was, unless it links up with a report that's newer, or
  // has a place that's further on in the same session.
  claim if old @resume is some(was) and result is some(steps) {
    if playback.sample.value.at < was.at and steps.all(step => step.after.at < was.at) {
      @resume == was
        or (@resume is some(now)
          and now > was
          and now.at == was.at
          and was.device == playback.device
          and was.session == playback.session)
    }
  }

  // However late a stop is dated, it takes newer viewing to replace another device's resume point.
  claim if old @resume is some(was) and was.device != playback.device and result is some(steps) {
    @resume == was or any seen: Resume { offers(playback, steps, seen) and seen.at >= was.at }
  }

  // Steady viewing moves it, unless there has been newer viewing or an unwatched mark since.
  claim if result is some(steps) {
    every step in steps {
      if kept_pace(step.before, step.after)
          and outlasts(step.after.at, @last_mark(playback.episode, :unwatched)) {
        @resume is some(now) and now.at >= step.after.at
      }
    }
  }

  claim if result is some(steps) {
    takes_place(old self, self, playback, session_name(playback), steps)
  }

  // Exactly the milliseconds that were played at the clock's pace are watched, across gaps too, and
  // any new report shows how far the viewer has got, whatever its state.
  claim if result is some(steps) {
    makes_progress(old self, self, playback, session_name(playback), steps)
  }

  claim keeps_marks(old self, self) and gains_episodes(old self, self, :playback(playback))

  // A report is a repeat only if its own session has had that number in this episode.
  claim (result is none)
    == (old self).has_seen(playback.episode, session_name(playback), playback.sample.value.seq)
  claim if result is none { identical(self, old self) }
  claim if result is some(steps) {
    pairs_up(old self, self, playback, session_name(playback), steps)
  }

  // A removed title comes back exactly when a player went into playing after the removal, or is
  // presumed to have.
  claim @removed_at == old @removed_at
  claim if (old self).is_removed() and @removed_at is some(removed_at) {
    @is_removed()
      != (result is some(steps) and any at: Moment {
        at > removed_at
          and (is_sure_press(playback.sample.value, steps, at)
            or @presumes_press(playback.episode, session_name(playback), at))
      })
  }

  claim if result is some(steps) {
    notes_sure_presses(old @sure_press_at, @sure_press_at, playback.sample.value, steps)
      and judges_presumed_presses(old self, self, playback.episode, session_name(playback))
  }

  if @has(playback) { return none }

  edit viewing = @episodes.get_or_insert(playback.episode, Viewing {})
  sample = playback.sample.value
  name = session_name(playback)
  spec was = viewing
  arrival = viewing.sessions.get_or_insert(name, Session()).add(sample)
  spec paired = viewing
  viewing.add(playback, arrival)
  proof stretches_follow(was, paired, viewing, name, sample, arrival)
  if viewing.resume is some(resume) { @resume = latest(@resume, resume) }

  prove pairs_up(old self, self, playback, name, arrival.steps)
  prove takes_place(old self, self, playback, name, arrival.steps)
  proof resume_moves_by_viewing(old self, self, playback, name, arrival.steps)
  @note_sure_presses(sample, arrival.steps)
  @note_presumed_press(playback.episode, name)
  proof comes_back_by_a_press(old self, self, playback.episode, name, sample, arrival.steps)
  arrival.steps
}

fn History.has(self, playback: Playback) -> Bool {
  viewing = @episodes.get(playback.episode) else return false
  session = viewing.sessions.get(session_name(playback)) else return false
  session.has(playback.sample.value.seq)
}

fn latest<T: Ordered + Copy + Owned>(known: T?, take other: T) -> T {
  if known is some(value) and other < value { value } else { other }
}

// An unwatched mark or a removal undoes all that has no later time than its own.
fn outlasts(time: Moment?, undoing: Moment?) -> Bool {
  undone_at = undoing else return true
  time is some(at) and at > undone_at
}

fn session_name(playback: Playback) -> Text { "{playback.device}/{playback.session}" }

// One viewer's history of one title. Each part is a union or a latest value, so it doesn't depend
// on the order of the reports or on how often they're repeated.
import json { Json }
import ./ids { Id }
import ./reports { Playback, Sample }
import ./sessions { Session, Step, kept_pace }
import ./spans { Point, Spans, covers }

// Where some viewing ended. The newer of two wins, and the fields after `at` break a tie.
pub data Resume { at: Moment, device: Id, session: Id, seq: u32, episode: Id, position_ms: Point }

Resume is Ordered

// What the viewer has seen of one episode.
pub type Viewing {
  pub readonly watched: Spans = Spans(),
  pub readonly resume: Resume? = none,
  sessions: Map<Text, Session> = Map(),
}

pub type History {
  pub readonly resume: Resume? = none,
  pub readonly episodes: Map<Text, Viewing> = Map(),
}

pub History is Json
pub Viewing is Json

pub fn History.new() -> History { History {} }

fn latest<T: Ordered + Copy + Owned>(known: T?, take other: T) -> T {
  if known is some(value) and other < value { value } else { other }
}

fn session_name(playback: Playback) -> Text { "{playback.device}/{playback.session}" }

fn resume_at(playback: Playback, sample: Sample, at: Moment) -> Resume {
  Resume {
    at,
    device: playback.device,
    session: playback.session,
    seq: sample.seq,
    episode: playback.episode,
    position_ms: sample.position_ms,
  }
}

// Returns the last time in the step at which someone is known to have been viewing. A player that
// was left paused or frozen has none, so it can't undo newer viewing on another device.
fn viewed_at(step: Step) -> Moment? {
  claim (result is not none)
    == (step.before.state is :playing and step.before.position_ms != step.after.position_ms)
  claim if result is some(at) { at <= step.after.at }

  if step.before.position_ms == step.after.position_ms { return none }
  match step.motion() {
    :steady(_) => step.after.at
    // The later report may be from hours afterward, when a sleeping device woke up.
    :seek | :stall => min(step.before.at, step.after.at)
    :idle => none
  }
}

// Adds a report, and returns the steps that it completes.
fn Viewing.add(edit self, playback: Playback) -> List<Step> {
  // Exactly the milliseconds that were played at the clock's pace become watched.
  claim every ms: Int {
    covers(@watched.spans, ms)
      == (covers((old @watched).spans, ms) or any step in result {
        kept_pace(step.before, step.after)
          and step.before.position_ms <= ms < step.after.position_ms
      })
  }

  sample = playback.sample.value
  steps = @sessions.get_or_insert(session_name(playback), Session()).add(sample)
  if sample.seq == 0 and sample.state is :playing {
    @resume = latest(@resume, resume_at(playback, sample, sample.at))
  }

  for step in steps {
    if step.motion() is :steady(span) { @watched.add(span) }
    if viewed_at(step) is some(at) {
      @resume = latest(@resume, resume_at(playback, step.after, at))
    }
  }

  steps
}

fn History.has(self, playback: Playback) -> Bool {
  viewing = @episodes.get(playback.episode) else return false
  session = viewing.sessions.get(session_name(playback)) else return false
  session.has(playback.sample.value.seq)
}

// Returns false for a repeat, which changes nothing.
pub fn History.play(edit self, playback: Playback) -> Bool {
  // The resume point is never lost, and never replaced by one from earlier viewing.
  claim if old @resume is some(was) { @resume is some(now) and now.at >= was.at }

  if @has(playback) { return false }

  edit viewing = @episodes.get_or_insert(playback.episode, Viewing {})
  _ = viewing.add(playback)
  if viewing.resume is some(resume) { @resume = latest(@resume, resume) }
  true
}

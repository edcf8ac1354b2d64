// The terms in which the claims speak of a history's episodes and their sessions.
part of history

// An episode that has had no report is as good as an empty one.
spec fn History.viewing_of(self, episode: Text) -> Viewing {
  @episodes.get(episode) else Viewing {}
}

spec fn History.has_seen(self, episode: Text, name: Text, seq: Int) -> Bool {
  @episodes.get(episode) is some(viewing)
    and viewing.sessions.get(name) is some(session)
    and session.has_seen(seq)
}

spec fn History.keeps(self, episode: Text, name: Text, sample: Sample) -> Bool {
  @episodes.get(episode) is some(viewing)
    and viewing.sessions.get(name) is some(session)
    and session.keeps(sample)
}

spec fn History.awaits_neighbor(self, episode: Text, name: Text, seq: Int) -> Bool {
  (seq > 0 and not @has_seen(episode, name, seq - 1)) or not @has_seen(episode, name, seq + 1)
}

// What a new report does to the sessions: it's noted in its own, it's paired with each neighbor
// that's kept there, and no report is let go while it awaits a neighbor.
spec fn pairs_up(
  was: History,
  now: History,
  playback: Playback,
  name: Text,
  steps: [Step],
) -> Bool {
  spec sample = playback.sample.value
  (every episode: Text, other: Text, seq: Int {
    now.has_seen(episode, other, seq)
      == (was.has_seen(episode, other, seq)
        or (episode == playback.episode and other == name and seq == sample.seq))
  })
    and (every step: Step {
      steps.has(step)
        == ((step.after == sample and was.keeps(playback.episode, name, step.before))
          or (step.before == sample and was.keeps(playback.episode, name, step.after)))
    })
    and (every episode: Text, other: Text, end: Sample {
      if was.keeps(episode, other, end)
          or (episode == playback.episode and other == name and end == sample) {
        now.keeps(episode, other, end) or not now.awaits_neighbor(episode, other, end.seq)
      } else {
        not now.keeps(episode, other, end)
      }
    })
}

spec fn is_about(report: Report, episode: Text) -> Bool {
  match report {
    :playback(playback) => playback.episode == episode
    :mark(mark) => lists(mark.episodes, episode)
    :remove(_) => false
  }
}

spec fn gains_episodes(was: History, now: History, report: Report) -> Bool {
  every episode: Text {
    now.episodes.has(episode) == (was.episodes.has(episode) or is_about(report, episode))
  }
}

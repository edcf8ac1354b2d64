// Draws any reports of three sessions, with gaps, repeats and clocks that go back. After each one,
// the resume points and the priority have to match a slow model that looks at all of them afresh.
import ./changes { Priority }
import ./helpers { Player, harbor, report }
import ./history { History }
import ./reports { State }

type Seq = u32 where it <= 4
type Seconds = Int where 0 <= it <= 5  // Nobody gets near the credits.

data Sent { player: Player, seq: Seq, at: Seconds, position: Seconds, state: State }

type Arrivals = List<Sent> where it.size <= 24

// When the report shows that someone was viewing, and whether they went on from then.
fn viewing_time(heard: [Sent], sent: Sent) -> (Int, Bool)? {
  if sent.seq == 0 and sent.state is :playing { return (sent.at, true) }

  before = try heard.first_where(other => other.player == sent.player and other.seq + 1 == sent.seq)
  moved = sent.position - before.position
  if before.state is not :playing or moved == 0 { return none }
  if sent.at <= before.at or moved == sent.at - before.at { return (sent.at, false) }
  (before.at, true)
}

data LeftOff { time: (Int, Bool), place: Sent }

fn left_off(heard: [Sent], player: Player) -> LeftOff? {
  own = heard.filter(sent => sent.player == player)
  time = try own.filter_map(sent => viewing_time(heard, sent)).max()
  places = own.filter(sent => sent.state is :stopped or viewing_time(heard, sent) is not none)
  LeftOff { time, place: try places.max_by(sent => sent.seq) }
}

fn newest(heard: [Sent], players: [Player] = Player.all) -> LeftOff? {
  sessions = players.filter_map(player => left_off(heard, player))
  sessions.max_by(left => (left.time, Int(left.place.player)))
}

fn expect_resumes(resume: history.Resume?, expected: LeftOff?) {
  expect resume.map(own => (copy own.session, own.at.seconds(), own.position_ms / 1000))
    == expected.map(left => (copy left.place.player.name, left.time.0, left.place.position))
}

test "a session resumes at its last viewing or stop, as of the time of its viewing" (
  arrivals: Arrivals,
) {
  var folded = History(), heard = List<Sent>()
  for sent in arrivals {
    Sent { player, seq, at, position, state } = sent
    playback = report(seq, at, position, state, player.device, player.episode, player.name)
    priority = changes.apply(edit folded, :playback(playback), harbor())
    if heard.any(other => other.player == player and other.seq == seq) {
      expect priority is none
      continue
    }

    was = newest(heard)?.place
    heard.push(sent)
    expect_resumes(folded.resume, newest(heard))
    for episode, viewing in folded.episodes {
      expect_resumes(viewing.resume, newest(heard, Player.all.filter(p => p.episode == episode)))
    }

    now = newest(heard)?.place
    is_urgent = (now != was and now?.state == :stopped) or heard.any(stop => {
      stop.state is :stopped and stop.player == player and (stop.seq == seq or stop.seq == seq + 1)
    })

    expect priority == if is_urgent { Priority.urgent } else { :routine }
  }
}

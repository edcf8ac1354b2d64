// Draws removals and any reports of three sessions, with gaps, repeats, ties and clocks that go
// back. After each one, the title has to be gone just when a slow model of all of them says so.
import ./changes
import ./helpers { Player, harbor, read_back, report }
import ./history { History }
import ./reports { Removal, Report, State }

type Seq = u32 where it <= 5
type Seconds = Int where 0 <= it <= 5

data Sent { player: Player, seq: Seq, at: Seconds, state: State }

type Arrival = playback(Sent) | remove(Seconds)
type Arrivals = List<Arrival> where it.size <= 24

fn Arrival.report(self) -> Report {
  match self {
    :playback(sent) =>
      :playback(report(sent.seq, sent.at, 0, sent.state, sent.player.device, sent.player.episode))
    :remove(at) => :remove(Removal { viewer: "ann", title: "harbor", at: Moment.from_seconds(at) })
  }
}

fn is_press(heard: [Sent], sent: Sent) -> Bool {
  lower = heard.filter(other => other.player == sent.player and other.seq < sent.seq)
  sent.state is :playing and lower.max_by(other => other.seq)?.state != :playing
}

test "a title is gone just until a press of play, and its going or coming back is urgent" (
  first_removal: Seconds,
  arrivals: Arrivals,
) {
  var folded = History(), heard = List<Sent>(), removals = List<Int>(), was_gone = false
  removal: List<Arrival> = [:remove(first_removal)]
  for arrival in each(removal + arrivals, arrivals + removal) {
    match arrival {
      :playback(sent) => if not heard.any(
        other => other.player == sent.player and other.seq == sent.seq
      ) {
        heard.push(sent)
      }
      :remove(at) => removals.push(at)
    }

    priority = changes.apply(edit folded, arrival.report(), harbor())
    folded = read_back(folded)
    is_gone = removals.any(at => not heard.any(sent => sent.at > at and is_press(heard, sent)))
    expect folded.is_removed() == is_gone
    if is_gone != was_gone { expect priority == :urgent }
    was_gone = is_gone
  }
}

// Draws a film of any length, with or without credits, and a viewer whose player stops near its
// end. The reports go in as lines of a feed.
import format
import json
import ./cards { Card, Place }
import ./catalog
import ./helpers { history_of, report }
import ./reports { Playback, Refusal, Report, Sample, State }

type Length = Int where 1 <= it <= 60_000
type Credits = Int where 0 <= it <= 8000   // how long they last
type Miss = Int where -6000 <= it <= 1500  // how far past the end the player stops

fn heard(titles: catalog.Catalog, seq: u32, position_ms: Int, state: State) -> Playback {
  sample = Sample { seq, at: Moment.from_ms(position_ms), position_ms, state }
  line = json.encode(Report.playback(Playback { ..report(0, 0, 0), sample: format.Flat(sample) }))
  :playback(playback) = reports.parse(line, titles, sample.at) else panic("it's a playback")
  playback
}

test "a stop near the end finishes a film, if and only if three quarters of it were watched" (
  length_ms: Length,
  credits: Credits,
  drawn_miss_ms: Miss,
) {
  credits_ms = max(length_ms - credits, 1)
  miss_ms = each(Int(drawn_miss_ms), -5001, -5000, 1000, 1001)
  titles = catalog.parse(
    "\{\"titles\":[\{\"id\":\"harbor\",\"episodes\":[\{\"id\":\"e1\",\"length_ms\":{length_ms},\"credits_ms\":{credits_ms}}]}]}"
  )

  stop_ms = max(length_ms + miss_ms, 0)
  if miss_ms > 1000 {
    expect heard(titles, 2, stop_ms, :stopped) fails Refusal.past_the_end
    return
  }

  // They watch from the start, pause, and drag to where they stop.
  is_enough = each(true, false)
  watched_ms = (credits_ms * 3).ceil_div(4) - Int(not is_enough)
  history = history_of([
    heard(titles, 0, 0, :playing),
    heard(titles, 1, watched_ms, :paused),
    heard(titles, 2, stop_ms, :stopped),
  ])

  film = titles.title("harbor") else panic("it's in the catalog")
  expect cards.card(history, film)
    == if is_enough and (miss_ms >= -5000 or length_ms <= 5000 or stop_ms >= credits_ms) {
      Card.caught_up
    } else {
      :resume(Place { episode: "e1", position_ms: min(stop_ms, length_ms) })
    }
}

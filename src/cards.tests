import ./helpers { harbor, history_of, mark, report }
import ./reports

// Watches each stretch in turn, in a session of its own.
fn after_watching(stretches: [(Str, Int, Int)]) -> History {
  var playbacks = List<reports.Playback>()
  for i, (episode, from, to) in stretches {
    playbacks.push(report(0, i * 1000, from, :playing, "d{i}", episode))
    playbacks.push(report(1, i * 1000 + to - from, to, :stopped, "d{i}", episode))
  }

  history_of(playbacks)
}

fn card_after(stretches: [(Str, Int, Int)]) -> Card { card(after_watching(stretches), harbor()) }

fn place(episode: Str, seconds: Int) -> Place { Place { episode, position_ms: seconds * 1000 } }

test "an episode is finished at its credits, and the next one comes up" {
  expect card_after([]) == :no_place
  expect card_after([("e1", 0, 79)]) == :resume(place("e1", 79))
  expect card_after([("e1", 0, 80)]) == :next(place("e2", 0))
  expect card_after([("e2", 0, 100)]) == :caught_up
}

test "a quarter of an episode may be skipped, and credits don't make up for more" {
  expect card_after([("e1", 20, 80)]) == :next(place("e2", 0))
  expect card_after([("e1", 21, 100)]) == :resume(place("e1", 100))
}

test "any report from the credits finishes an episode, before or after three quarters of it" {
  look = report(5, each(0, 9000), 80, each(reports.State.all), "phone")
  (seconds, is_enough) = each((60, true), (59, false))
  viewing = [report(0, 100, 0), report(1, 100 + seconds, seconds)]
  watched = history_of(each([look] + viewing, viewing + [look]))
  expect has_finished(watched, harbor().episodes[0]) == is_enough
  expect card(watched, harbor()) == :resume(place("e1", seconds))
}

test "neither an ignored repeat nor another episode's credits finish an episode" {
  look = each(report(1, 60, 90), report(2, 70, 90, :paused, episode: "e2"))
  watched = history_of([report(0, 0, 0), report(1, 60, 60), look])
  expect not has_finished(watched, harbor().episodes[0])
}

test "watching the ending over and over doesn't finish an episode" {
  expect card_after([("e1", 50, 80), ("e1", 50, 80), ("e1", 50, 80)]) == :resume(place("e1", 80))
}

test "stretches from several devices add up" {
  expect card_after([("e1", 0, 40), ("e1", 40, 85)]) == :next(place("e2", 0))
}

test "a finished episode can be resumed when it's watched again" {
  expect card_after([("e1", 0, 100), ("e1", 0, 30)]) == :resume(place("e1", 30))
}

test "the next episode starts where it was left, unless that was in its credits" {
  expect card_after([("e2", 0, 30), ("e1", 0, 90)]) == :next(place("e2", 30))
  expect card_after([("e2", 0, 80), ("e1", 0, 90)]) == :next(place("e2", 0))
}

test "an episode that was only opened starts at 0 when it comes up" {
  opened = report(0, 0, 30, :paused, "phone", "e2")
  watched = history_of([opened, report(0, 10, 0), report(1, 100, 90)])
  expect card(watched, harbor()) == :next(place("e2", 0))
}

test "the card follows the catalog as episodes come and go" {
  watched = after_watching([("e1", 0, 90)])
  expect card(watched, Title { ..harbor(), episodes: [harbor().episodes[0]] }) == :caught_up
  expect card(watched, Title { ..harbor(), episodes: [] }) == :no_place
}

test "a watched mark finishes an episode, even during a rewatch, and adds nothing to it" {
  var watched = history_of([report(0, 10, 0), report(1, 40, 30)])
  before = watched.episodes["e1"].progress
  _ = watched.mark(mark(:watched, 5))
  expect harbor().episodes.map(episode => has_finished(watched, episode)) == [true, false]
  expect watched.episodes["e1"].progress == before
  expect card(watched, harbor()) == :resume(place("e1", 30))
}

// Four episodes like Harbor's.
fn series() -> Title {
  Title {
    ..harbor(),
    episodes: ["e1", "e2", "e3", "e4"].map(id => Episode { ..harbor().episodes[0], id }),
  }
}

fn with_marks(take history: History, marks: [reports.Mark]) -> History {
  var marked = history
  for made in marks { _ = marked.mark(made) }
  marked
}

test "a mark at or after the last viewing moves the viewer on, and an earlier one doesn't" {
  (at, expected) = each((29, Card.resume(place("e1", 30))), (30, :next(place("e2", 0))))
  marked = with_marks(after_watching([("e1", 0, 30)]), [mark(:watched, at)])
  expect card(marked, series()) == expected
  expect viewed_at(marked, series()) == Moment.from_seconds(30)
}

test "a viewer who has marked an episode gets the first later one that's unfinished" {
  watched = after_watching([("e2", 0, 90), ("e3", 0, 20), ("e1", 0, 3)])
  expect card(with_marks(watched, [mark(:watched, 9000)]), series()) == :next(place("e3", 20))
  expect card(with_marks(watched, [mark(:watched, 9000, ["e1", "e3", "e4"])]), series())
    == :caught_up
}

test "a new mark skips the episode that would be next, and an old one starts it again" {
  watched = after_watching([("e2", 0, 20), ("e3", 0, 90), ("e1", 0, 90)])
  (at, expected) = each(
    (2090, place("e4", 0)),
    (2089, place("e2", 0)),
    (20, place("e2", 0)),
    (19, place("e2", 20)),
  )
  expect card(with_marks(watched, [mark(:watched, at, ["e2"])]), series()) == :next(expected)
}

test "a mark of another episode leaves the viewer where they are" {
  marked = with_marks(after_watching([("e2", 0, 30)]), [mark(:watched, 9000, ["e1", "e3"])])
  expect card(marked, series()) == :resume(place("e2", 30))
}

test "with no resume point, the card follows the furthest marked episode in the catalog" {
  marks = [mark(:watched, 5, ["e2"]), mark(:watched, 7, ["e2"]), mark(:watched, 9)]
  marked = with_marks(History(), marks)
  expect card(marked, series()) == :next(place("e3", 0))
  expect viewed_at(marked, series()) == Moment.from_seconds(7)
  expect card(marked, harbor()) == :caught_up
  expect card(marked, Title { ..series(), episodes: series().episodes[2..] }) == :no_place
}

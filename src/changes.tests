import ./helpers { harbor, history_of, mark, report }
import ./reports { Removal }

fn priority_of(last: Playback, after: [Playback]) -> Priority? {
  var folded = history_of(after)
  apply(edit folded, :playback(last), harbor())
}

test "progress and pauses are routine, and a repeat needs no write" {
  expect priority_of(report(1, 10, 10), [report(0, 0, 0)]) == :routine
  expect priority_of(report(1, 10, 10, :paused), [report(0, 0, 0)]) == :routine
  expect priority_of(report(1, 10, 10, :stopped), [report(1, 10, 10, :stopped)]) is none
}

test "a stop is urgent, and so is the late report that completes it" {
  expect priority_of(report(1, 10, 10, :stopped), [report(0, 0, 0)]) == :urgent
  expect priority_of(report(0, 0, 0), [report(1, 10, 10, :stopped)]) == :urgent
}

test "late viewing is urgent when it makes a stop the resume point, and only then" {
  known = [report(0, 0, 0), report(5, 60, 50, :stopped), report(1, 10, 10)]
  on_phone = report(0, each(15, 25), 5, device: "phone")
  expect priority_of(report(2, 20, 20), known) == :routine
  expect priority_of(report(2, 20, 20), known + [on_phone])
    == if on_phone.sample.value.at < Moment.from_seconds(20) { Priority.urgent } else { :routine }
}

test "finishing is urgent, and the credits that follow are routine" {
  expect priority_of(report(1, 80, 80), [report(0, 0, 0)]) == :urgent
  expect priority_of(report(2, 90, 90), [report(0, 0, 0), report(1, 80, 80)]) == :routine
}

test "finishing is urgent when it's reported late, and when it's a rewatch" {
  expect priority_of(report(1, 80, 80), [report(0, 500, 5, device: "phone"), report(0, 0, 0)])
    == :urgent
  rewinding = [report(0, 0, 0), report(1, 80, 80), report(2, 90, 70)]
  expect priority_of(report(3, 100, 80), rewinding) == :urgent
}

test "going from one ending to another is urgent, and a new start for the same next episode isn't" {
  both = ["e1", "e2"].flat_map(episode => [
    report(0, 0, 0, episode: episode),
    report(1, 80, 80, episode: episode),
  ])
  (first, second) = each(("e1", "e2"), ("e2", "e1"))
  credits = [
    report(0, 200, 90, device: "phone", episode: first),
    report(5, 300, 90, device: "phone", episode: second),
  ]
  expect priority_of(report(6, 305, 95, device: "phone", episode: second), both + credits)
    == :urgent

  finished = [report(0, 100, 0), report(1, 180, 80)]
  expect priority_of(report(0, 0, 30, episode: "e2"), finished) == :routine
}

test "finishing is urgent when a pause in the credits does it" {
  expect priority_of(report(5, 70, 90, :paused), [report(0, 0, 0), report(1, 60, 60)]) == :urgent
}

test "finishing is urgent when a gap does it, and other gaps are routine" {
  expect priority_of(report(8, 80, 80), [report(0, 0, 0)]) == :urgent
  expect priority_of(report(1, 10, 10), [report(8, 80, 80)]) == :urgent
  expect priority_of(report(7, 70, 70), [report(0, 0, 0)]) == :routine
  expect priority_of(report(1, 10, 10), [report(3, 30, 30, :stopped)]) == :routine
}

test "a late report that shows a skip in a gap leaves the episode unfinished again" {
  var folded = history_of([report(0, 0, 0), report(8, 90, 90, :stopped)])
  expect cards.card(folded, harbor()) is :next(_)
  expect apply(edit folded, :playback(report(4, 10, 85, :paused)), harbor()) == :routine
  expect cards.card(folded, harbor()) is :resume(_)
}

test "a title's going and coming back are urgent" {
  var folded = History()
  removal = Report.remove(Removal { viewer: "ann", title: "harbor", at: Moment.from_seconds(5) })
  expect apply(edit folded, removal, harbor()) == :urgent
  expect apply(edit folded, removal, harbor()) is none
  expect apply(edit folded, :playback(report(0, 10, 0)), harbor()) == :urgent
}

test "a mark is urgent, unless each of its episodes has one that's at least as late" {
  var folded = History()
  status = each(reports.Status.all)
  expect apply(edit folded, :mark(mark(status, 5)), harbor()) == :urgent
  expect apply(edit folded, :mark(mark(status, each(4, 5))), harbor()) is none
  expect apply(edit folded, :mark(mark(status, 4, ["e1", "e2"])), harbor()) == :urgent
  expect apply(edit folded, :mark(mark(status, 5)), harbor()) is none
  expect apply(edit folded, :mark(mark(status, 6)), harbor()) == :urgent
}

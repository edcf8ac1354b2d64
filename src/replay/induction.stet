// Proves that a history sums up its reports, one report at a time.
part of history

// The history after a whole run of reports, for the theorems in replay.stet.
pub fn replay(reports: [Report]) -> History {
  claim if is_consistent(reports) { result.sums_up(reports) }

  var history = History()
  for done, report in reports {
    invariant if is_consistent(reports) { history.sums_up(reports[..done]) }

    prove if is_consistent(reports) { is_consistent(reports[..done + 1]) }
    history = history.after(report)
  }

  history
}

// `heard` has the earlier reports and this one, and no other.
spec fn gains(earlier: [Report], heard: [Report], report: Report) -> Bool {
  every other: Report { heard.has(other) == (earlier.has(other) or other == report) }
}

// The history with one more report in it. Only claims call this: `changes.apply` claims to match
// it.
pub fn History.after(self, report: Report) -> History {
  claim every earlier: [Report], heard: [Report] {
    if @sums_up(earlier) and gains(earlier, heard, report) and is_consistent(heard) {
      result.sums_up(heard)
    }
  }

  var next = copy self
  match report {
    :playback(playback) => {
      found = next.play(playback)
      spec name = session_name(playback)
      prove every earlier: [Report], heard: [Report] {
        if @sums_up(earlier) and gains(earlier, heard, report) and is_consistent(heard) {
          next.sums_up(heard)
        }
      } by {
        if found is some(steps) {
          playback_follows(self, next, earlier, heard, playback, name, steps)
        } else {
          repeat_adds_nothing(self, earlier, heard, playback, name)
        }
      }
    }
    :remove(removal) => {
      _ = next.remove(removal.at)
      prove every earlier: [Report], heard: [Report] {
        if @sums_up(earlier) and gains(earlier, heard, report) { next.sums_up(heard) }
      } by {
        removal_follows(self, next, earlier, heard, removal)
      }
    }
    :mark(mark) => {
      _ = next.mark(mark)
      prove every earlier: [Report], heard: [Report] {
        if @sums_up(earlier) and gains(earlier, heard, report) { next.sums_up(heard) }
      } by {
        mark_follows(self, next, earlier, heard, mark)
      }
    }
  }

  next
}

proof fn episodes_follow(
  was: History,
  now: History,
  earlier: [Report],
  heard: [Report],
  report: Report,
) {
  require was.has_episodes_of(earlier),
    gains(earlier, heard, report),
    gains_episodes(was, now, report)
  claim now.has_episodes_of(heard)
}

proof fn marks_stay(
  was: History,
  now: History,
  earlier: [Report],
  heard: [Report],
  report: Report,
) {
  require was.has_last_marks_of(earlier), keeps_marks(was, now)
  require gains(earlier, heard, report), report is not :mark(_)
  claim now.has_last_marks_of(heard)
}

import ./helpers { harbor, history_of, report }
import ./reports { Playback }

fn sent_by(viewer: Int, seq: u32 = 0) -> Report {
  :playback(Playback { ..report(seq, 0, 0), viewer: "v{viewer}" })
}

// Takes a repeat as the worker does.
fn Recent.hear_again(edit self, viewer: Int) {
  if @apply(sent_by(viewer), harbor()) is not :repeat {
    @keep(sent_by(viewer).key(), history_of([report(0, 0, 0)]))
  }
}

test "only as many histories are kept as are mixed together, however many have gone by" {
  mixed = each(1, 2, 10)
  var recent = Recent(100_000)
  for first in 0..200 by mixed {
    for _ in 0..4 {
      for viewer in first..first + mixed { recent.hear_again(viewer) }
    }

    expect recent.histories.size() == mixed
  }
}

test "nothing is kept of more histories than the limit" (viewers: List<u8>) {
  var recent = Recent(3)
  for viewer in viewers {
    recent.hear_again(viewer % 8)
    expect recent.histories.size() <= 3 and recent.met.size() <= 3
  }
}

test "a new report isn't taken for a repeat, however often it's asked about" {
  var recent = Recent(3)
  recent.hear_again(0)
  expect recent.apply(sent_by(0), harbor()) == :repeat
  expect recent.apply(sent_by(1), harbor()) == :missing
  expect recent.apply(sent_by(0, seq: 1), harbor()) == :dropped
  expect recent.apply(sent_by(0, seq: 1), harbor()) == :missing
}

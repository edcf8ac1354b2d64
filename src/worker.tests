import system { FakeDisk, FakeStdout }
import ./helpers { mark, report }
import ./reports { Mark, Playback, Removal }

with Fs, Disk, FileInfo, FileControl = FakeDisk.new()
with Stdout, Console = FakeStdout.new(), Unprinted = queue.Queue<Text>.new(2), Counts = Tally {}

test "output that falls too far behind is given up and reported, and has no gap in it" {
  for line in ["a", "b"] { announce(line) }
  expect not Counts.totals().has_problems()

  announce("c")
  print_saves()
  announce("d")
  print_saves()
  expect Stdout.out == "a\nb\n".bytes and Counts.totals().has_problems()
  expect Log.line.calls.size == 1
}

type Viewer = ann | bob | cy | di | ed | flo
type Kind = playback | removal | mark

fn sent_by(viewer: Str, kind: Kind) -> Report {
  match kind {
    :playback => :playback(Playback { ..report(0, 0, 0), viewer })
    :removal => :remove(Removal { viewer, title: "harbor", at: Moment.epoch() })
    :mark => :mark(Mark { ..mark(:watched, 0), viewer })
  }
}

// Folds repeats into a store that has had them all, and returns how many files that read.
fn reads_for(repeats: [Report], max_waiting: Int) -> Int {
  store = Store { folder: "db" }
  for repeat in repeats {
    store.save(repeat.key(), store.load(repeat.key()).after(repeat))
  }

  titles = catalog.parse(
    `{"titles":[{"id":"harbor","episodes":[{"id":"e1","length_ms":100000,"credits_ms":80000}]}]}`
  )
  earlier = Fs.read.calls.size
  with Arrivals = queue.Queue<Arrival>.new(read_ahead), Unsaved = Backlog(1s, Clock.monotonic()) {
    for report in repeats {
      expect queue.try_put(arrivals, Arrival { report, feed: "feed", line_number: 1 })
    }

    queue.close(arrivals)
    Worker { titles, store, spacing: 1s, max_waiting, grace: 1s }.fold_arrivals()
    expect Unsaved.size() == 0 and Counts.totals() == Tally { repeated: repeats.size }
  }

  Fs.read.calls.size - earlier
}

test "however repeats are mixed, they cost at most two reads for each history that they're about" (
  sent: List<(Viewer, Kind)>,
) {
  viewers = Set.of(sent.map(((viewer, _)) => viewer)).size
  repeats = sent.map(((viewer, kind)) => sent_by(viewer.name, kind))
  expect viewers <= reads_for(repeats, max(viewers, 1)) <= 2 * viewers
}

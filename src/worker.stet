// Runs the three stages at once: a reader for each feed, one task that folds their reports into the
// backlog, and the writers that empty the backlog into the store.
import io
import queue
import tasks
import ./backlog { Backlog, Update }
import ./catalog { Catalog }
import ./changes
import ./reports { Report }
import ./store { Store }
import ./views

// Several writes may be under way, so that a slow disk can still be used at the allowed rate.
const writer_count = 8

// How many reports the readers may be ahead of the folding.
const read_ahead = 1024

// Woken when a writer may have something new to do, or the backlog may have room.
const backlog_changed = tasks.Notify.new()

pub data Worker {
  titles: Catalog,
  store: Store,
  spacing: Duration,  // the least time from the start of one write to the start of the next
  max_waiting: Int,   // how many histories the backlog may hold
}

pub data Tally {
  accepted: Int = 0,
  repeated: Int = 0,
  refused: Int = 0,
  broken_feeds: Int = 0,
  writes: Int = 0,
  unsaved: Int = 0,
}

type Event = accepted | repeated | refused | broken_feed | wrote | gave_up

fn Tally.count(edit self, event: Event) {
  match event {
    :accepted => @accepted += 1
    :repeated => @repeated += 1
    :refused => @refused += 1
    :broken_feed => @broken_feeds += 1
    :wrote => @writes += 1
    :gave_up => @unsaved += 1
  }
}

fn Tally.totals(self) -> Tally { self }

data Arrival { report: Report, feed: Text, line_number: Int }

shared port Arrivals = queue.Queue<Arrival> { handle }
shared port Unsaved = Backlog { size, has, hold, fold, close, next, saved, failed }
shared port Counts = Tally { count, totals }

fn arrivals(take request: queue.Request<Arrival>) -> queue.Response<Arrival> {
  Arrivals.handle(request)
}

fn refuse(feed: Str, line_number: Int, reason: LogLine) {
  Log.line("keeper: {feed}, line {line_number}: {reason}")
  Counts.count(:refused)
}

// A feed of none is standard input.
fn Worker.read_feed(self, feed: Path?) {
  name: Text = if feed is some(path) { path.display() } else { "stdin" }
  var reader = io.reader_or_stdin(feed), line_number = 0
  while tasks.yield_now() and reader.read_line() is some(line) {
    line_number += 1
    if line.trim().is_empty() { continue }

    report = reports.parse(line, @titles, Clock.now()) catch e {
      refuse(name, line_number, "{e}")
      continue
    }

    if not queue.put(arrivals, Arrival { report, feed: name, line_number }) { return }
  }
}

fn Worker.read_feeds(self, feeds: [Path?]) {
  tasks.each_index(feeds.size, i => @read_feed(feeds[i]) catch e {
    Log.line("keeper: {e}")
    Counts.count(:broken_feed)
  })
}

// Returns false for a repeat. Only one task may call this: a history that isn't in the backlog has
// no write under way, so what's loaded stays current only as long as nobody else can add it.
fn Worker.fold(self, report: Report) -> Bool {
  key = report.key()
  title = @titles.title(key.title) else panic("the report was checked against the catalog")
  if Unsaved.has(key) { return Unsaved.fold(report, title) }

  var history = @store.load(key)
  priority = changes.apply(edit history, report, title) else return false
  _ = backlog_changed.wait_until(() => Unsaved.size() < @max_waiting)
  Unsaved.hold(key, history, priority)
  backlog_changed.wake_all()
  true
}

fn Worker.fold_arrivals(self) {
  while tasks.yield_now() and queue.pop(arrivals) is :ok(arrival) {
    is_new = @fold(arrival.report) catch e {
      refuse(arrival.feed, arrival.line_number, "{e}")
      continue
    }

    Counts.count(if is_new { :accepted } else { :repeated })
  }

  Unsaved.close()
  backlog_changed.wake_all()
}

fn Worker.write(self, update: Update) {
  key = update.key
  @store.save(key, update.history) catch e {
    if Unsaved.failed(key, Clock.monotonic()) is some(rest) {
      Log.line("keeper: couldn't save {key}, and will try again in {rest}: {e}")
    } else {
      Log.line("keeper: gave up on saving {key}: {e}")
      Counts.count(:gave_up)
    }

    return
  }

  Unsaved.saved(key)
  Counts.count(:wrote)
  title = @titles.title(key.title) else panic("its reports were checked against the catalog")
  Console.print(views.update_line(update, title))
}

fn Worker.write_backlog(self) {
  while not tasks.is_canceled() {
    match Unsaved.next(Clock.monotonic()) {
      :save(update) => {
        @write(update)
        backlog_changed.wake_all()
      }
      :throttled(wait) => _ = tasks.sleep(wait)
      :idle(wait) => _ = backlog_changed.wait(wait)
      :done => return
    }
  }
}

// Returns once every feed has ended and the backlog is empty.
pub fn Worker.run(self, feeds: [Path?]) -> Tally {
  with Arrivals = queue.Queue<Arrival>.new(read_ahead),
      Unsaved = Backlog(@spacing),
      Counts = Tally {} {
    _ = tasks.all(
      () => {
        @read_feeds(feeds)
        queue.close(arrivals)
      },
      () => @fold_arrivals(),
      () => tasks.each_index(writer_count, _ => @write_backlog()),
    )
    Counts.totals()
  }
}

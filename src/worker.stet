// Runs the four stages at once: a reader for each feed, one task that folds their reports into the
// backlog, the writers that empty the backlog into the store, and one task that prints their saves.
import io
import queue
import sockets
import tasks
import unix
import ./backlog { Backlog, Update }
import ./catalog { Catalog }
import ./changes
import ./recent { Recent }
import ./reports { Report }
import ./store { Store }
import ./views

// Several writes may be under way, so that a slow disk can still be used at the allowed rate.
const writer_count = 8

// This is some 800 times the longest report, which leaves room for fields that aren't used here.
const max_line_bytes = 1 << 20

// How many reports the readers may be ahead of the folding.
const read_ahead = 1024

// How many saves the printing may be behind before it's given up.
const max_unprinted = 100_000

// A full backlog pauses the feeds. If no history leaves it in this time, the worker stops, and
// leaves the rest of the feeds unread.
const max_pause = 1h

// How often the operator is told that the feeds are paused.
const notice_spacing = 1m

// Woken when a writer may have something new to do, or the backlog may have room.
const backlog_changed = tasks.Notify.new()

const told_to_stop = tasks.Notify.new()

pub data Worker {
  titles: Catalog,
  store: Store,
  spacing: Duration,  // the least time from the start of one write to the start of the next
  max_waiting: Int,   // how many histories the backlog may hold
  grace: Duration,    // how long to go on saving after a signal
}

pub data Tally {
  accepted: Int = 0,
  repeated: Int = 0,
  refused: Int = 0,
  broken_feeds: Int = 0,
  writes: Int = 0,
  unsaved: Int = 0,  // histories, and reports that hadn't been folded into one
  lost_output: Bool = false,
  is_stuck: Bool = false,
  signal: unix.SignalKind? = none,
}

type Event =
  | accepted
  | repeated
  | refused
  | broken_feed
  | wrote
  | gave_up(count: Int)
  | lost_output
  | got_stuck
  | signaled(unix.SignalKind)

fn Tally.count(edit self, event: Event) {
  match event {
    :accepted => @accepted += 1
    :repeated => @repeated += 1
    :refused => @refused += 1
    :broken_feed => @broken_feeds += 1
    :wrote => @writes += 1
    :gave_up(count) => @unsaved += count
    :lost_output => @lost_output = true
    :got_stuck => @is_stuck = true
    :signaled(signal) => @signal = signal
  }
}

fn Tally.totals(self) -> Tally { self }

pub fn Tally.has_problems(self) -> Bool {
  @refused + @broken_feeds + @unsaved > 0 or @lost_output or @is_stuck
}

fn Tally.is_stopping(self) -> Bool { @is_stuck or @signal is not none }

data Arrival { report: Report, feed: Text, line_number: Int }

shared port Arrivals = queue.Queue<Arrival> { handle }
shared port Unsaved = Backlog { size, has, hold, fold, close, next, saved, failed }
shared port Unprinted = queue.Queue<Text> { handle }
shared port Counts = Tally { count, totals, is_stopping }

fn arrivals(take request: queue.Request<Arrival>) -> queue.Response<Arrival> {
  Arrivals.handle(request)
}

fn unprinted(take request: queue.Request<Text>) -> queue.Response<Text> {
  Unprinted.handle(request)
}

fn refuse(feed: Str, line_number: Int, reason: LogLine) {
  Log.line("keeper: {feed}, line {line_number}: {reason}")
  Counts.count(:refused)
}

// Drops the rest of the line a piece at a time. If the task is canceled first, the buffer is left
// empty.
fn skip_line(edit reader: io.Reader) {
  loop {
    if reader.buffered().find('\n') is some(at) { return reader.skip(at + 1) }

    reader.skip(reader.buffered().size)
    if not tasks.yield_now() { return }

    size = reader.fill(1) catch io.Error { reason: :canceled, .. } { return }
    if size == 0 { return }
  }
}

// Reads until the feed ends or the task is canceled. A feed of none is standard input.
fn Worker.read_feed(self, feed: Path?) {
  // No line can fill the memory, however long it is.
  claim before io.Reader.read_line(_, limit) { limit <= 1 << 20 }
  claim never uses io.Reader.read_all
  claim never uses io.Reader.each_line

  name: Text = if feed is some(path) { path.display() } else { "stdin" }
  var reader = io.reader_or_stdin(feed), line_number = 0
  loop {
    // The lines in the buffer have left the pipe, so they're passed on even after a cancel.
    if not tasks.yield_now() and not reader.buffered().has('\n') { break }

    next = reader.read_line(max_line_bytes) catch e {
      if e.reason is :canceled { break }
      if e.reason is not :too_large { fail e }

      line_number += 1
      refuse(name, line_number, "the line is longer than 1 MiB")
      skip_line(edit reader)
      continue
    }

    line = next else return
    line_number += 1
    if line.trim().is_empty() { continue }

    report = reports.parse(line, @titles, Clock.now()) catch e {
      refuse(name, line_number, "{e}")
      continue
    }

    arrival = Arrival { report, feed: name, line_number }
    if not tasks.uncanceled(forever, () => queue.put(arrivals, arrival)) {
      Counts.count(:gave_up(1))
      break
    }
  }

  Log.line("keeper: {name}: stopped after line {line_number}")
}

// Reads until every feed has ended or the worker is stopping.
fn Worker.read_feeds(self, feeds: [Path?]) {
  tasks.cancel_when(
    () => tasks.each_index(feeds.size, i => @read_feed(feeds[i]) catch e {
      Log.line("keeper: {e}")
      Counts.count(:broken_feed)
    }),
    () => { _ = told_to_stop.wait_until(() => Counts.is_stopping()) },
  )
  queue.close(arrivals)
}

fn Worker.has_room(self) -> Bool { Unsaved.size() < @max_waiting }

// `next_notice_at` outlasts the call, since a busy store makes many short waits in a row.
fn Worker.wait_for_room(self, edit next_notice_at: MonotonicTime) {
  give_up_at = Clock.monotonic() + max_pause
  while not @has_room() and not tasks.is_canceled() {
    now = Clock.monotonic()
    if now >= give_up_at {
      Log.line("keeper: stopping, because the backlog has been full for {max_pause}")
      Counts.count(:got_stuck)
      return told_to_stop.wake_all()
    }

    if now >= next_notice_at {
      Log.line(
        "keeper: the feeds are paused, because the backlog is full (--max-waiting {@max_waiting})"
      )
      next_notice_at = Clock.monotonic() + notice_spacing
    }

    _ = backlog_changed.wait_until(min(next_notice_at, give_up_at) - now, () => @has_room())
  }
}

// Returns false for a repeat. Only one task may call this: a history that isn't in the backlog has
// no write under way, so what's loaded stays current only as long as nobody else can add it.
fn Worker.fold(
  self,
  report: Report,
  edit recent: Recent,
  edit next_notice_at: MonotonicTime,
) -> Bool {
  key = report.key()
  title = @titles.title(key.title) else panic("the report was checked against the catalog")
  if Unsaved.has(key) { return Unsaved.fold(report, title) }
  if recent.apply(report, title) is :repeat { return false }

  var history = @store.load(key)
  priority = changes.apply(edit history, report, title) else {
    recent.keep(key, history)
    return false
  }

  recent.forget(key)
  @wait_for_room(edit next_notice_at)
  Unsaved.hold(key, history, priority)
  backlog_changed.wake_all()
  true
}

fn Worker.fold_arrivals(self) {
  // Repeats keep up in any mix of histories that the backlog could have held when they were new.
  var recent = Recent(@max_waiting), next_notice_at = Clock.monotonic()
  while tasks.yield_now() and queue.pop(arrivals) is :ok(arrival) {
    is_new = @fold(arrival.report, edit recent, edit next_notice_at) catch e {
      refuse(arrival.feed, arrival.line_number, "{e}")
      continue
    }

    Counts.count(if is_new { :accepted } else { :repeated })
    if Counts.totals().is_stuck { break }
  }

  // If the loop ended early, this releases any reader that's waiting for room.
  queue.close(arrivals)
  Unsaved.close()
  backlog_changed.wake_all()
}

fn Worker.write(self, update: Update) {
  // It makes one write, and nothing counts as saved or is announced until that has succeeded.
  claim Store.save.calls.size == 1
  claim before Store.save(_, sent_key, sent) {
    sent_key == update.key and identical(sent, update.history)
  }

  claim before Unsaved.saved(saved_key) { Store.save(_, saved_key, _) returned _ }
  claim before announce(_) { Store.save returned _ }

  // A history that's given up is counted, so the worker can't end as if all were well.
  claim after Unsaved.failed(_, _) returned none { Counts.count(:gave_up(1)) called }

  key = update.key
  @store.save(key, update.history) catch e {
    if tasks.is_canceled() { return }  // It's still in the backlog, so it's counted as unsaved.

    if Unsaved.failed(key, Clock.monotonic()) is some(rest) {
      Log.line("keeper: couldn't save {key}, and will try again in {rest}: {e}")
    } else {
      Log.line("keeper: gave up on saving {key}: {e}")
      Counts.count(:gave_up(1))
    }

    return
  }

  Unsaved.saved(key)
  Counts.count(:wrote)
  title = @titles.title(key.title) else panic("its reports were checked against the catalog")
  announce(views.update_line(update, title))
}

// The saving matters more than the news of it, so it goes on if nobody is listening.
fn announce(line: Str) {
  if not queue.try_put(unprinted, "{line}\n") { lose_output("the output isn't being read") }
}

// No later save is printed, so the output never has a gap in it.
fn lose_output(reason: LogLine) {
  if Counts.totals().lost_output { return }

  Log.line("keeper: saves are no longer being printed: {reason}")
  Counts.count(:lost_output)
  queue.close(unprinted)
}

fn print_saves() {
  while queue.pop(unprinted) is :ok(line) {
    io.write_stdout(line) catch e { return lose_output("{e}") }
  }
}

fn Worker.write_backlog(self) {
  // A writer never waits for whoever reads the output, either directly or by way of a queue.
  claim never uses Stdout
  claim never uses queue.put

  // Every write has been given a turn of its own by the backlog.
  claim before Worker.write(_, update) {
    last Unsaved.next returned :save(given)
      and identical(given, update)
      and Worker.write.calls.size < Unsaved.next.calls.count(call => call.result is :save(_))
  }

  while not tasks.is_canceled() {
    match Unsaved.next(Clock.monotonic()) {
      :save(update) => {
        @write(update)
        backlog_changed.wake_all()
      }
      :throttled(wait) => _ = tasks.sleep(wait)
      :idle(wait) => _ = backlog_changed.wait(wait)
      :done => return
    }
  }
}

// Stops the feeds at the first signal. Returns after the grace period, or at a later SIGINT or
// SIGTERM. A later SIGHUP is passed over, since closing a terminal sends two.
fn Worker.wait_to_stop(self, signals: sockets.SignalQueue) {
  signal = signals.next() else return
  Counts.count(:signaled(signal))
  told_to_stop.wake_all()

  ends_at = Clock.monotonic() + @grace
  while signals.next(wait: ends_at - Clock.monotonic()) == :hup and Clock.monotonic() < ends_at {}
}

fn Worker.run_stages(self, feeds: [Path?]) {
  _ = tasks.all(
    () => @read_feeds(feeds),
    () => @fold_arrivals(),
    () => {
      tasks.each_index(writer_count, _ => @write_backlog())
      queue.close(unprinted)
    },
    print_saves,
  )
}

// Returns once the feeds have ended and everything is saved and printed, or a signal's grace period
// is over.
pub fn Worker.run(self, feeds: [Path?]) -> Tally {
  claim before Backlog.new(spacing, _) { spacing == @spacing }
  claim never uses Unsaved.saved except [Worker.write]
  claim never uses Unsaved.failed except [Worker.write]

  with Arrivals = queue.Queue<Arrival>.new(read_ahead),
      Unsaved = Backlog(@spacing, Clock.monotonic()),
      Unprinted = queue.Queue<Text>.new(max_unprinted),
      Counts = Tally {} {
    sockets.receive_signals([:int, :term, :hup], signals => {
      tasks.cancel_when(() => @run_stages(feeds), () => @wait_to_stop(signals))
    })

    if not queue.drain(unprinted).is_empty() { lose_output("the grace period is over") }
    Counts.count(:gave_up(Unsaved.size() + queue.drain(arrivals).size))
    Counts.totals()
  }
}

// The histories that have unsaved changes, and the order and pace in which they go to the store.
// A history waits just once however many reports change it, and leaves memory when it's saved.
import backoff
import sorted { SortedMap }
import ./catalog { Title }
import ./changes { Priority }
import ./history { History }
import ./reports { Key, Report }

// Once the input has ended, a history is given up if it has failed this many times in a row.
const max_failures = 5

type Stage =
  | waiting(Priority, ticket: Int)
  | saving(Priority, changed_since: Priority?)
  | resting(Priority)  // Its last save failed. It's out of line, so that it can't block the rest.

type Entry { history: History, stage: Stage, failures: Int = 0 }

pub type Backlog {
  entries: Map<Key, Entry> = Map(),
  urgent: SortedMap<Int, Key> = SortedMap(),
  routine: SortedMap<Int, Key> = SortedMap(),
  resting: SortedMap<(MonotonicTime, Int), Key> = SortedMap(),
  tickets: Int = 0,
  spacing: Duration,
  next_write_at: MonotonicTime,
  is_closed: Bool = false,
}

pub data Update { key: Key, history: History, priority: Priority }

pub type Turn =
  | save(Update)
  | throttled(Duration)  // Something is ready, but the store can't take it for this long.
  | idle(Duration)       // Nothing will be ready for this long, unless the backlog changes.
  | done

// Writes are spaced evenly. A burst of routine progress could use up a whole second's allowance
// just before a stop came in.
pub fn Backlog.new(spacing: Duration, now: MonotonicTime) -> Backlog {
  // The first write waits too, since the last worker may have written a moment ago.
  claim result.spacing == spacing and result.next_write_at == now + spacing

  Backlog { spacing, next_write_at: now + spacing }
}

pub fn Backlog.size(self) -> Size { @entries.size }

pub fn Backlog.has(self, key: Key) -> Bool { @entries.has(key) }

// Says that no more reports will come.
pub fn Backlog.close(edit self) { @is_closed = true }

fn higher(known: Priority?, other: Priority) -> Priority {
  if known == :urgent { :urgent } else { other }
}

fn Backlog.entry(self, key: Key) -> edit Entry {
  @entries.get(key) else panic("a history stays in the backlog until it's saved or given up")
}

fn Backlog.new_ticket(edit self) -> Int {
  @tickets += 1
  @tickets
}

// Puts the key at the back of its priority's line.
fn Backlog.line_up(edit self, key: Key, priority: Priority) -> Stage {
  ticket = @new_ticket()
  edit line = if priority is :urgent { @urgent } else { @routine }
  _ = line.put(ticket, key)
  :waiting(priority, ticket)
}

// Takes in a history that was loaded from the store and has just been changed.
pub fn Backlog.hold(edit self, key: Key, take history: History, priority: Priority) {
  require not @has(key)

  stage = @line_up(key, priority)
  @entries[key] = Entry { history, stage }
}

// Folds a report into a history that's already here. Returns false if it changed nothing.
pub fn Backlog.fold(edit self, report: Report, title: Title) -> Bool {
  key = report.key()
  priority = changes.apply(edit @entry(key).history, report, title) else return false
  stage = match @entry(key).stage {
    :waiting(:routine, ticket) if priority is :urgent => {
      _ = @routine.remove(ticket)
      @line_up(key, :urgent)
    }
    :waiting(_, _) => return true
    :saving(sent, changed_since) => :saving(sent, higher(changed_since, priority))
    :resting(known) => :resting(higher(known, priority))
  }

  @entry(key).stage = stage
  true
}

// Puts the histories whose rest is over back in line.
fn Backlog.wake(edit self, now: MonotonicTime) {
  while @resting.first() is some(first) and first.key.0 <= now {
    key = (@resting.pop_first() else panic("it has a first entry")).value
    :resting(priority) = @entry(key).stage else panic("only resting histories are listed so")
    stage = @line_up(key, priority)
    @entry(key).stage = stage
  }
}

// Says what a writer should do. After `save`, it has to call `saved` or `failed`.
pub fn Backlog.next(edit self, now: MonotonicTime) -> Turn {
  // No two writes start closer together than the spacing.
  claim if result is :save(_) {
    now >= old @next_write_at and @next_write_at == now + old @spacing
  } else {
    @next_write_at == old @next_write_at
  }

  // Routine progress goes only when nothing is in the urgent line.
  claim if result is :save(update) and update.priority is :routine { @urgent.is_empty() }

  if @is_closed and @entries.is_empty() { return :done }

  @wake(now)
  if @urgent.is_empty() and @routine.is_empty() {
    return :idle(@resting.first().map(first => first.key.0 - now) else forever)
  }

  if now < @next_write_at { return :throttled(@next_write_at - now) }

  priority: Priority = if @urgent.is_empty() { :routine } else { :urgent }
  edit line = if priority is :urgent { @urgent } else { @routine }
  key = (line.pop_first() else panic("one of the lines has an entry")).value
  @next_write_at = now + @spacing
  @entry(key).stage = :saving(priority, none)
  :save(Update { key, history: @entry(key).history, priority })
}

pub fn Backlog.saved(edit self, key: Key) {
  // A change that came in during the write isn't taken for saved.
  claim @has(key) == ((old self).entry(key).stage is :saving(_, some(_)))

  :saving(_, changed_since) = @entry(key).stage else panic("it was being saved")
  if changed_since is some(priority) {
    stage = @line_up(key, priority)
    @entry(key).stage = stage
    @entry(key).failures = 0
  } else {
    _ = @entries.swap_remove(key)
  }
}

// Returns how long the history will rest before it's tried again, or none if it's given up.
pub fn Backlog.failed(edit self, key: Key, now: MonotonicTime) -> Duration? {
  claim @has(key) == (result is not none)
  claim if result is none { @is_closed }

  edit entry = @entry(key)
  :saving(sent, changed_since) = entry.stage else panic("it was being saved")
  entry.failures += 1
  entry.stage = :resting(higher(changed_since, sent))
  failures = entry.failures
  if @is_closed and failures >= max_failures {
    _ = @entries.swap_remove(key)
    return none
  }

  rest = backoff.delay_after(failures, 1s, 30s)
  ticket = @new_ticket()
  _ = @resting.put((now + rest, ticket), key)
  rest
}

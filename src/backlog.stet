// The histories that have unsaved changes, and the order and pace in which they go to the store.
// A history waits just once however many reports change it, and leaves memory when it's saved.
import backoff
import sorted { SortedMap }
import ./catalog { Title }
import ./changes { Priority }
import ./history { History }
import ./reports { Key, Report }

// Once the input has ended, a history is given up if it has failed this many times in a row.
const max_failures = 5

type Stage =
  | waiting(Priority, ticket: Int)
  | saving(Priority, changed_since: Priority?)
  | resting(Priority)  // Its last save failed. It's out of line, so that it can't block the rest.

type Entry { history: History, stage: Stage, failures: Int = 0 }

// The histories that are waiting, by the tickets that they drew.
type Lines {
  urgent: SortedMap<Int, Key> = SortedMap(),
  routine: SortedMap<Int, Key> = SortedMap(),
  tickets: Int = 0,
}

fn Lines.new_ticket(edit self) -> Int {
  @tickets += 1
  @tickets
}

// Puts the key at the back of its priority's line.
fn Lines.line_up(edit self, key: Key, priority: Priority) -> Stage {
  ticket = @new_ticket()
  edit line = if priority is :urgent { @urgent } else { @routine }
  _ = line.put(ticket, key)
  :waiting(priority, ticket)
}

pub type Backlog {
  entries: Map<Key, Entry> = Map(),
  lines: Lines = Lines {},
  resting: SortedMap<(MonotonicTime, Int), Key> = SortedMap(),
  spacing: Duration,
  next_write_at: MonotonicTime,
  is_closed: Bool = false,
}
  claim @lines.urgent.is_valid() and @lines.routine.is_valid()
  claim every place in @lines.urgent.entries() { place.key <= @lines.tickets }
  claim every place in @lines.routine.entries() { place.key <= @lines.tickets }

  // A history that's waiting has a place in its priority's line, so it can't be overlooked.
  claim every key, entry in @entries {
    if entry.stage is :waiting(priority, ticket) {
      if priority is :urgent {
        @lines.urgent.get(ticket) == key
      } else {
        @lines.routine.get(ticket) == key
      }
    }
  }

  // The lines hold nothing else.
  claim every place in @lines.urgent.entries() {
    @entries.get(place.value)?.stage == Stage.waiting(:urgent, place.key)
  }

  claim every place in @lines.routine.entries() {
    @entries.get(place.value)?.stage == Stage.waiting(:routine, place.key)
  }

  // Only the end of a write takes a history out.
  claim every method except [saved, failed] {
    every key, _ in old @entries { @entries.has(key) }
  }

  // Only starting a write changes when the next one may start.
  claim every method { @spacing == old @spacing }
  claim every method except [next] { @next_write_at == old @next_write_at }

pub data Update { key: Key, history: History, priority: Priority }

pub type Turn =
  | save(Update)
  | throttled(Duration)  // Something is ready, but the store can't take it for this long.
  | idle(Duration)       // Nothing will be ready for this long, unless the backlog changes.
  | done

// Writes are spaced evenly. A burst of routine progress could use up a whole second's allowance
// just before a stop came in.
pub fn Backlog.new(spacing: Duration, now: MonotonicTime) -> Backlog {
  // The first write waits too, since the last worker may have written a moment ago.
  claim result.spacing == spacing and result.next_write_at == now + spacing

  Backlog { spacing, next_write_at: now + spacing }
}

pub fn Backlog.size(self) -> Size { @entries.size }

pub fn Backlog.has(self, key: Key) -> Bool { @entries.has(key) }

// Says that no more reports will come.
pub fn Backlog.close(edit self) { @is_closed = true }

fn higher(known: Priority?, other: Priority) -> Priority {
  if known == :urgent { :urgent } else { other }
}

fn entry_in(entries: Map<Key, Entry>, key: Key) -> edit Entry {
  entries.get(key) else panic("a history stays in the backlog until it's saved or given up")
}

spec fn Backlog.history_of(self, key: Key) -> History? { @entries.get(key)?.history }

// The priority of the changes that no write is carrying, or none if there are no such changes.
spec fn Backlog.owed(self, key: Key) -> Priority? {
  entry = @entries.get(key) else return none
  match entry.stage {
    :waiting(priority, _) | :resting(priority) => priority
    :saving(_, changed_since) => changed_since
  }
}

spec fn Backlog.is_saving(self, key: Key) -> Bool {
  @entries.get(key) is some(entry) and entry.stage is :saving(_, _)
}

spec fn Backlog.leaves_alone(self, was: Backlog, key: Key) -> Bool {
  identical(@history_of(key), was.history_of(key))
    and @owed(key) == was.owed(key)
    and @is_saving(key) == was.is_saving(key)
}

// Takes in a history that was loaded from the store and has just been changed.
pub fn Backlog.hold(edit self, key: Key, take history: History, priority: Priority) {
  require not @has(key)
  claim @history_of(key) is some(held) and identical(held, old history) and @owed(key) == priority
  claim every other: Key { other == key or @leaves_alone(old self, other) }

  stage = @lines.line_up(key, priority)
  @entries[key] = Entry { history, stage }
}

// Folds a report into a history that's already here. Returns false if it changed nothing.
pub fn Backlog.fold(edit self, report: Report, title: Title) -> Bool {
  claim (old self).history_of(report.key()) is some(was)
    and @history_of(report.key()) is some(now)
    and identical(now, was.after(report))

  // A change is always owed a write, even during another, and it stays urgent once it has been.
  claim if result { @owed(report.key()) is not none } else { @leaves_alone(old self, report.key()) }
  claim if changes.apply returned :urgent or (old self).owed(report.key()) == :urgent {
    @owed(report.key()) == :urgent
  }

  claim @is_saving(report.key()) == (old self).is_saving(report.key())
  claim every other: Key { other == report.key() or @leaves_alone(old self, other) }

  key = report.key()
  priority =
    changes.apply(edit entry_in(edit @entries, key).history, report, title) else return false
  stage = match entry_in(@entries, key).stage {
    :waiting(:routine, ticket) if priority is :urgent => {
      _ = @lines.routine.remove(ticket)
      @lines.line_up(key, :urgent)
    }
    :waiting(_, _) => return true
    :saving(sent, changed_since) => :saving(sent, higher(changed_since, priority))
    :resting(known) => :resting(higher(known, priority))
  }

  entry_in(edit @entries, key).stage = stage
  true
}

// Puts the histories whose rest is over back in line.
fn Backlog.wake(edit self, now: MonotonicTime) {
  claim every key: Key { @leaves_alone(old self, key) }

  while @resting.first() is some(first) and first.key.0 <= now {
    invariant every key: Key { @leaves_alone(old self, key) }

    key = (@resting.pop_first() else panic("it has a first entry")).value
    :resting(priority) =
      entry_in(@entries, key).stage else panic("only resting histories are listed so")
    stage = @lines.line_up(key, priority)
    entry_in(edit @entries, key).stage = stage
  }
}

// Says what a writer should do. After `save`, it has to call `saved` or `failed`.
pub fn Backlog.next(edit self, now: MonotonicTime) -> Turn {
  // No two writes start closer together than the spacing.
  claim if result is :save(_) {
    now >= old @next_write_at and @next_write_at == now + old @spacing
  } else {
    @next_write_at == old @next_write_at
  }

  // Routine progress goes only when nothing is in the urgent line.
  claim if result is :save(update) and update.priority is :routine { @lines.urgent.is_empty() }

  // So no urgent change is left waiting then, and nothing at all is when a writer is told to idle.
  claim every _, entry in @entries {
    if entry.stage is :waiting(priority, _) {
      result is :throttled(_)
        or (result is :save(update) and (update.priority is :urgent or priority is :routine))
    }
  }

  // A write carries the history as it is now, and the backlog keeps it until that has succeeded.
  claim if result is :save(update) {
    @history_of(update.key) is some(held) and identical(held, update.history)
  }

  claim every key: Key {
    if result is :save(update) and update.key == key {
      identical(@history_of(key), (old self).history_of(key))
    } else {
      @leaves_alone(old self, key)
    }
  }

  // It has the priority of the changes in it, and no other write of that history is under way.
  claim if result is :save(update) {
    (old self).owed(update.key) == update.priority
      and not (old self).is_saving(update.key)
      and @entries[update.key].stage == :saving(update.priority, none)
  }

  claim if result is :throttled(wait) { now < @next_write_at and wait == @next_write_at - now }
  claim (result is :done) == (@is_closed and @entries.is_empty())

  if @is_closed and @entries.is_empty() { return :done }

  @wake(now)
  if @lines.urgent.is_empty() and @lines.routine.is_empty() {
    return :idle(@resting.first().map(first => first.key.0 - now) else forever)
  }

  if now < @next_write_at { return :throttled(@next_write_at - now) }

  priority: Priority = if @lines.urgent.is_empty() { :routine } else { :urgent }
  edit line = if priority is :urgent { @lines.urgent } else { @lines.routine }
  key = (line.pop_first() else panic("one of the lines has an entry")).value
  @next_write_at = now + @spacing
  entry_in(edit @entries, key).stage = :saving(priority, none)
  :save(Update { key, history: entry_in(@entries, key).history, priority })
}

pub fn Backlog.saved(edit self, key: Key) {
  // A change that came in during the write isn't taken for saved.
  claim @has(key) == ((old @entries)[key].stage is :saving(_, some(_)))
  claim @owed(key) == (old self).owed(key) and not @is_saving(key)
  claim if @has(key) { identical(@history_of(key), (old self).history_of(key)) }
  claim every other: Key { other == key or @leaves_alone(old self, other) }

  :saving(_, changed_since) = entry_in(@entries, key).stage else panic("it was being saved")
  if changed_since is some(priority) {
    stage = @lines.line_up(key, priority)
    entry_in(edit @entries, key).stage = stage
    entry_in(edit @entries, key).failures = 0
  } else {
    _ = @entries.swap_remove(key)
  }
}

// Returns how long the history will rest before it's tried again, or none if it's given up.
pub fn Backlog.failed(edit self, key: Key, now: MonotonicTime) -> Duration? {
  claim @has(key) == (result is not none)
  claim if result is none { @is_closed }

  // Unless it's given up, all that the write carried is owed again, and is no less urgent.
  claim if result is not none and (old @entries)[key].stage is :saving(sent, changed_since) {
    identical(@history_of(key), (old self).history_of(key))
      and @owed(key)
        == if sent is :urgent or changed_since == :urgent { Priority.urgent } else { :routine }
  }

  claim every other: Key { other == key or @leaves_alone(old self, other) }

  edit entry = entry_in(edit @entries, key)
  :saving(sent, changed_since) = entry.stage else panic("it was being saved")
  entry.failures += 1
  entry.stage = :resting(higher(changed_since, sent))
  failures = entry.failures
  if @is_closed and failures >= max_failures {
    _ = @entries.swap_remove(key)
    return none
  }

  rest = backoff.delay_after(failures, 1s, 30s)
  ticket = @lines.new_ticket()
  _ = @resting.put((now + rest, ticket), key)
  rest
}

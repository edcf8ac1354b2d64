import ./helpers { harbor, report }
import ./reports { Playback, State }

type Viewer = ann | bob | cy

// A backlog with one write a second, and a store behind it.
type Bench {
  backlog: Backlog = Backlog(1s, MonotonicTime.distant_past()),
  stored: Map<Key, History> = Map(),
  now: MonotonicTime = MonotonicTime.distant_past() + 1h,
  seq: u32 = 0,
}

fn key_of(viewer: Viewer) -> Key { Key { viewer: viewer.name, title: "harbor" } }

fn Bench.send(edit self, viewer: Viewer, state: State = :playing) -> Playback {
  @seq += 1
  playback = Playback { ..report(@seq, Int(@seq), 0, state), viewer: viewer.name }
  if @backlog.has(key_of(viewer)) {
    expect @backlog.fold(:playback(playback), harbor())
  } else {
    var loaded = copy (@stored.get(key_of(viewer)) else History())
    priority = changes.apply(edit loaded, :playback(playback), harbor()) else panic("it's new")
    @backlog.hold(key_of(viewer), loaded, priority)
  }

  playback
}

fn Bench.finish(edit self, update: Update) {
  @stored[update.key] = update.history
  @backlog.saved(update.key)
}

// Saves everything, and returns the viewers in the order of their writes.
fn Bench.drain(edit self) -> List<Text> {
  @backlog.close()
  var order = List<Text>()
  loop {
    match @backlog.next(@now) {
      :save(update) => {
        order.push(update.key.viewer)
        @finish(update)
      }
      :throttled(wait) | :idle(wait) => {
        expect 0s < wait <= 30s
        @now += wait
      }
      :done => return order
    }
  }
}

test "a stop jumps the line, and a history is written once for all its reports" {
  var bench = Bench {}
  for viewer in [Viewer.ann, :bob, :cy, :bob, :ann] { _ = bench.send(viewer) }
  _ = bench.send(:cy, :stopped)
  start = bench.now
  expect bench.drain() == ["cy", "ann", "bob"] and bench.now - start == 2s
}

test "a history that can't be saved lets others by, and is given up only after the input ends" {
  var bench = Bench {}
  _ = bench.send(:ann, :stopped)
  for seconds in [1, 2, 4, 8, 16, 30, 30] {
    expect bench.backlog.next(bench.now) is :save(_)
    expect bench.backlog.failed(key_of(:ann), bench.now) == Duration.from_seconds(seconds)
    bench.now += 30s
  }

  _ = bench.send(:bob)
  bench.backlog.close()
  expect bench.backlog.next(bench.now) is :save(update) and update.key == key_of(:ann)
  expect bench.backlog.failed(key_of(:ann), bench.now) is none
  expect bench.drain() == ["bob"]
}

test "histories that fail at the same instant both rest for the whole time, and then come back" {
  var bench = Bench {}
  for viewer in [Viewer.ann, :bob] {
    _ = bench.send(viewer)
    expect bench.backlog.next(bench.now) is :save(_)
    bench.now += 1s
  }

  for viewer in [Viewer.ann, :bob] { expect bench.backlog.failed(key_of(viewer), bench.now) == 1s }
  expect bench.backlog.next(bench.now + 999ms) == :idle(1ms)
  expect bench.drain() == ["ann", "bob"]
}

test "only failures in a row count toward giving a history up" {
  var bench = Bench {}
  _ = bench.send(:ann)
  for _ in 0..4 {
    expect bench.backlog.next(bench.now) is :save(_)
    expect bench.backlog.failed(key_of(:ann), bench.now) is not none
    bench.now += 30s
  }

  :save(update) = bench.backlog.next(bench.now) else panic("its rest is over")
  _ = bench.send(:ann)
  bench.finish(update)
  bench.backlog.close()
  bench.now += 1s
  expect bench.backlog.next(bench.now) is :save(_)
  expect bench.backlog.failed(key_of(:ann), bench.now) == 1s
}

type Action = progress(Viewer) | stop(Viewer) | tick | start | succeed(Viewer) | break_off(Viewer)

// The model is a list of the viewers with unwritten changes, in the order that they joined a line.
test "the backlog loses nothing, and writes in the order of a plain list" (actions: List<Action>) {
  var bench = Bench {}, truth = Map<Key, History>(), in_flight = Map<Key, Update>()
  var due = List<Key>()
  var urgent = Set<Key>()
  var has_failed = Set<Key>()
  var starts = List<MonotonicTime>()
  for action in actions {
    match action {
      :progress(viewer) | :stop(viewer) => {
        (key, is_stop) = (key_of(viewer), action is :stop(_))
        playback = bench.send(viewer, if is_stop { :stopped } else { :playing })
        _ = truth.get_or_insert(key, History()).play(playback)
        if is_stop and urgent.add(key) { due.retain(other => other != key) }
        due.push_unique(key)
      }
      :tick => bench.now += 700ms
      :start => {
        ready = due.filter(key => not in_flight.has(key) and not has_failed.has(key))
        expected = ready.first_where(key => urgent.has(key)) else ready.first()
        :save(update) = bench.backlog.next(bench.now) else {
          expect expected is none or (starts.last() is some(last) and bench.now - last < 1s)
          continue
        }

        // The model doesn't time rests, so it lets a failed history go at any point.
        if not has_failed.swap_remove(update.key) { expect update.key == expected }
        expect (update.priority is :urgent) == urgent.swap_remove(update.key)
        expect update.history == truth[update.key] and not in_flight.has(update.key)
        if starts.last() is some(last) { expect bench.now - last >= 1s }
        starts.push(bench.now)
        due.retain(key => key != update.key)
        in_flight[update.key] = update
      }
      :succeed(viewer) => if in_flight.swap_remove(key_of(viewer)) is some(update) {
        bench.finish(update)
        if due.find(update.key) is some(at) { due.push(due.remove(at)) }
      }
      :break_off(viewer) => if in_flight.swap_remove(key_of(viewer)) is some(update) {
        expect bench.backlog.failed(update.key, bench.now) is not none
        has_failed.add(update.key)
        if update.priority is :urgent { urgent.add(update.key) }
      }
    }
  }

  for _, update in in_flight { bench.finish(update) }
  _ = bench.drain()
  expect bench.stored == truth
}

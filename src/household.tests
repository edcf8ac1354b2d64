// Acts out a household whose devices play at the same time, at any speed and in two episodes, and
// notes what really happened. The reports are then shuffled and repeated, with the history saved
// and loaded between them, and it has to match the notes.
import format
import random
import system { FakeDisk }
import ./cards { Card, Place }
import ./helpers { fold_with, harbor, playbacks_in, shuffled_with_repeats, steady_stretches }
import ./history { History }
import ./reports { Key, Playback, Removal, Report, Sample, State }
import ./store { Store }

with Fs, Disk, FileInfo, FileControl = FakeDisk.new()

// The television and the phone can tie. The tablet's clock is a fraction of a millisecond off.
table Device | clock_lead: Duration {
  tv         | 0us
  phone      | 0us
  tablet     | 250us
}

table Speed | percent: Int {
  normal    | 100
  half      | 50
  brisk     | 125
  fastest   | 1600
}

type Episode = e1 | e2
type Seconds = Int where 1 <= it <= 60
type Position = Int where 0 <= it <= 100
type Jitter = Int where -499 <= it <= 500  // in milliseconds

type Act =
  | watch(Seconds, Jitter)
  | skip(Seconds)  // It skips a second, partway between two reports.
  | rewind(Position)
  | stall(Seconds)
  | pause(Seconds)
  | set_speed(Speed)
  | start(Episode, Position)
  | remove

type Player {
  now: Moment,
  session: Int = 0,
  seq: u32 = 0,
  episode: Episode = :e1,
  position_ms: Int = 0,
  speed: Speed = :normal,
  set_off_at: Moment? = none,  // when it last started, or began a stretch with a skip in it
}

// Someone was viewing this place at this time, or just after it.
data Sighting { at: Moment, is_just_after: Bool, device: Text, place: Place }

type Household {
  players: Map<Device, Player> = Map(),
  reports: List<Report> = [],
  // What really happened.
  stretches: List<(Episode, Int, Int)> = [],
  got_to_credits: Set<Episode> = Set(),
  sightings: List<Sighting> = [],
  presses: List<Moment> = [],
  removals: List<Moment> = [],
}

fn Household.send(edit self, device: Device, state: State = :playing) {
  edit player = @players[device]
  sample = Sample {
    seq: player.seq,
    at: player.now,
    position_ms: player.position_ms,
    state,
    speed_percent: player.speed.percent,
  }

  player.seq += 1
  if player.position_ms >= 80_000 { @got_to_credits.add(player.episode) }
  @reports.push(:playback(Playback {
    viewer: "ann",
    title: "harbor",
    episode: player.episode.name,
    device: device.name,
    session: "s{player.session.zero_pad(4)}",
    sample: format.Flat(sample),
  }))
}

fn Household.sight(edit self, device: Device, at: Moment) {
  player = @players[device]
  place = Place { episode: player.episode.name, position_ms: player.position_ms }
  @sightings.push(Sighting {
    at,
    is_just_after: player.set_off_at == at,
    device: device.name,
    place,
  })
}

// Moves the player's clock and position, and reports from there.
fn Household.move(edit self, device: Device, seconds: Int, to_ms: Int) {
  @players[device].now += 1s * seconds
  @players[device].position_ms = to_ms
  @send(device)
}

fn Household.press_play(edit self, device: Device, take player: Player) {
  now = player.now
  @players[device] = Player { ..player, set_off_at: now }
  @send(device)
  @presses.push(now)
  @sight(device, now)
}

fn Household.act(edit self, device: Device, act: Act) {
  if not @players.has(device) {
    @press_play(device, Player { now: Moment.epoch() + device.clock_lead })
  }

  was = copy @players[device]
  ms_per_second = 10 * was.speed.percent
  seconds_left = (100_000 - was.position_ms - 1000) / ms_per_second
  match act {
    :watch(wanted, jitter) => if seconds_left > 0 {
      seconds = min(wanted, seconds_left)
      to_ms = was.position_ms + seconds * ms_per_second + jitter
      @move(device, seconds, to_ms)
      @stretches.push((was.episode, was.position_ms, to_ms))
      @sight(device, was.now + 1s * seconds)
    }
    :skip(seconds) => if seconds <= seconds_left {
      @move(device, seconds, was.position_ms + seconds * ms_per_second + 1000)
      @players[device].set_off_at = was.now
      @sight(device, was.now)
    }
    :rewind(to) => if to * 1000 < was.position_ms {
      @move(device, 0, to * 1000)
      @sight(device, was.now)
    }
    :stall(seconds) => @move(device, seconds, was.position_ms)
    :pause(seconds) => {
      @send(device, :paused)
      @move(device, seconds, was.position_ms)
      @presses.push(was.now + 1s * seconds)
    }
    :set_speed(speed) => {
      @players[device].speed = speed
      @send(device)
    }
    :start(episode, from) => {
      @send(device, :stopped)
      @press_play(device, Player {
        ..was,
        session: was.session + 1,
        seq: 0,
        episode,
        position_ms: from * 1000,
      })
    }
    :remove => {
      @reports.push(:remove(Removal { viewer: "ann", title: "harbor", at: was.now }))
      @removals.push(was.now)
    }
  }
}

// The stretches of the episode, with those that meet joined up.
fn Household.watched(self, episode: Episode) -> List<(Int, Int)> {
  var joined = List<(Int, Int)>()
  for (_, from, to) in @stretches.filter(stretch => stretch.0 == episode).sorted_by(s => s.1) {
    if joined.last() is some(last) and from <= last.1 {
      joined[joined.size - 1] = (last.0, max(last.1, to))
    } else {
      joined.push((from, to))
    }
  }

  joined
}

fn last_place(sightings: [Sighting]) -> Place? {
  sightings
    .sorted_by(sighting => (sighting.at, sighting.is_just_after, sighting.device[..]))
    .last()?.place
}

fn Household.left_off(self, episode: Episode) -> Int? {
  last_place(@sightings.filter(sighting => sighting.place.episode == episode.name))?.position_ms
}

fn Household.card(self) -> Card {
  if @removals.any(removal => @presses.all(press => press <= removal)) { return :removed }

  place = last_place(@sightings) else return :no_place
  episode = Episode.from_name(place.episode) else panic("it came from an Episode")
  before_credits = @watched(episode).sum(((from, to)) => max(min(to, 80_000) - from, 0))
  is_finished = @got_to_credits.has(episode) and before_credits >= 60_000
  if not is_finished or place.position_ms < 80_000 { return :resume(place) }
  if episode is :e2 { return :caught_up }

  left_off = @left_off(:e2) else 0
  :next(Place { episode: "e2", position_ms: if left_off < 80_000 { left_off } else { 0 } })
}

// Folds the reports as a worker does. After some of them, the history is saved and leaves memory.
fn fold_and_save(arrivals: [Report], edit rng: random.Rng) -> History {
  saved = Store { folder: "db{rng.below(1 << 40)}" }
  key = Key { viewer: "ann", title: "harbor" }
  fold_with(arrivals, harbor(), (edit folded, _, _) => {
    if rng.below(4) == 0 {
      saved.save(key, folded)
      folded = saved.load(key)
    }
  })
}

fn acted_out(acts: [(Device, Act)]) -> Household {
  var household = Household {}
  for (device, act) in acts { household.act(device, act) }
  household
}

fn expect_history_matches(household: Household, seed: u32) {
  var rng = random.new(seed)
  folded = fold_and_save(shuffled_with_repeats(household.reports, edit rng, one_in: 3), edit rng)
  expect folded == fold_and_save(household.reports, edit rng)
  expect cards.card(folded, harbor()) == household.card()
  for episode in Episode.all {
    viewing = folded.episodes.get(episode.name)
    spans = viewing.map(
      seen => seen.progress.watched.spans.map(span => (Int(span.from), Int(span.to)))
    ) else []
    expect spans == household.watched(episode)
    expect viewing?.resume?.position_ms == household.left_off(episode)
  }
}

test "the history is what the household did, however the reports arrive" (
  acts: List<(Device, Act)>,
  seed: u32,
) {
  expect_history_matches(acted_out(acts), seed)
}

// Generated acts seldom get to the end of an episode, so here they follow a start that does.
test "so is the history of a household that has finished an episode" (
  episode: Episode,
  acts: List<(Device, Act)>,
  seed: u32,
) {
  opening: List<(Device, Act)> = [
    (:tv, :start(episode, 0)),
    (:tv, :watch(50, 17)),
    (:phone, :start(episode, 45)),
    (:phone, :stall(20)),
    (:phone, :watch(40, -3)),
  ]

  expect acted_out(opening).card() is :next(_) | :caught_up
  expect_history_matches(acted_out(opening + acts), seed)
}

test "with reports missing, the order still doesn't matter and only a steady gap hides a skip" (
  acts: List<(Device, Act)>,
  seed: u32,
) {
  var rng = random.new(seed)
  var household = acted_out(acts)
  delivered = household.reports.filter(_ => rng.below(4) > 0)
  for gap in steady_stretches(playbacks_in(delivered)).filter(stretch => stretch.spans_gap) {
    episode = Episode.from_name(gap.episode) else panic("it came from an Episode")
    household.stretches.push((episode, gap.from_ms, gap.to_ms))
  }

  folded = fold_and_save(shuffled_with_repeats(delivered, edit rng, one_in: 3), edit rng)
  expect folded == fold_and_save(delivered, edit rng)
  for episode in Episode.all {
    viewing = folded.episodes.get(episode.name) else continue
    for span in viewing.progress.watched.spans {
      expect household.watched(episode).any(((from, to)) => from <= span.from and span.to <= to)
    }
  }
}

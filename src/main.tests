// These tests run the real main on a simulated machine.
import format
import json
import server/scenarios {
  CommandResult, HostProcess, check_all_or_nothing, check_concurrent, power_loss, set_disk_fault,
  read_file, run_command, start_command, wait, write_file,
}
import time
import ./reports { Playback, Report, Sample, State }

// Harbor has two episodes and Dune has one. Each is 100 s long, with credits from 80 s.
const catalog_json = `{"titles":[`
  + `{"id":"harbor","episodes":[{"id":"e1","length_ms":100000,"credits_ms":80000},`
  + `{"id":"e2","length_ms":100000,"credits_ms":80000}]},`
  + `{"id":"dune","episodes":[{"id":"e1","length_ms":100000,"credits_ms":80000}]}]}`

const places = "--catalog catalog.json --store db"

// Only this module can name `main`, so the tests in scenarios/ start their machine here.
pub fn run_main(catalog_text: Str, scene: fn()) {
  scenarios.run(main, autostart: false, files: [("catalog.json", catalog_text)], scene)
}

fn with_keeper(scene: fn()) { run_main(catalog_json, scene) }

fn keeper(arguments: Str, input: Str = "") -> CommandResult {
  run_command("{arguments} {places}", input: input)
}

test spacing_for {
  1         => 1s
  3         => 333_334us
  10        => 100ms
  999_999   => 2us
  1_000_000 => 1us
}

// Harbor's episodes are 25 minutes long here, with a minute of credits. Dunes is a film with none.
const full_length_catalog = `{"titles":[{"id":"harbor","episodes":[`
  + `{"id":"s1e1","length_ms":1500000,"credits_ms":1440000},`
  + `{"id":"s1e2","length_ms":1500000,"credits_ms":1440000}]},`
  + `{"id":"dunes","episodes":[{"id":"film","length_ms":6000000,"credits_ms":6000000}]}]}`

// Runs a worker on that catalog or another, and returns the saves that it prints.
fn saves_of(input: Str, listing: Str = full_length_catalog) -> List<Text> {
  write_file("catalog.json", listing)
  ran = keeper("run --writes-per-second 2", input)
  expect ran.exit_code == 0
  ran.stdout.lines().map(save => copy save)
}

fn urgent_save(viewer: Str, card: Str, title: Str = "harbor") -> Text {
  "\{\"viewer\":\"{viewer}\",\"title\":\"{title}\",\"priority\":\"urgent\",\"card\":{card}}"
}

fn resume_card(position_ms: Int) -> Text {
  "\{\"status\":\"resume\",\"episode\":\"s1e1\",\"position_ms\":{position_ms}}"
}

// Harbor has four episodes here, of the same length.
fn four_episode_catalog() -> Text {
  more = ["s1e3", "s1e4"].map(
    id => `,{"id":"ID","length_ms":1500000,"credits_ms":1440000}`.replace("ID", id)
  )
  full_length_catalog.replace(`]},`, more.join("") + `]},`)
}

fn mark_line(
  viewer: Str,
  episodes: [Str],
  status: Str,
  at: Str = "05T09:00",
  title: Str = "harbor",
) -> Text {
  listed = episodes.map(episode => json.quote(episode)).join(",")
  "\{\"type\":\"mark\",\"viewer\":\"{viewer}\",\"title\":\"{title}\",\"episodes\":[{listed}],"
    + "\"as\":\"{status}\",\"at\":\"2026-03-{at}:00.000Z\"}\n"
}

fn card_at(status: Str, episode: Str, seconds: Int = 0) -> Text {
  "\{\"status\":\"{status}\",\"episode\":\"{episode}\",\"position_ms\":{seconds * 1000}}"
}

// The reports that arrive from one of Ann's sessions of Harbor. Each is a number, the seconds since
// 20:00, a position in milliseconds and a state.
fn surviving(
  episode: Str,
  name: Str,
  samples: [(u32, Int, Int, State)],
  device: Str = "tv",
  first_speed: reports.Speed = 100,
) -> Text {
  start = time.parse("2026-03-04T20:00:00Z") else panic("it's a time")
  var lines = ""
  for i, (seq, seconds, position_ms, state) in samples {
    speed_percent = if i == 0 { first_speed } else { 100 }
    sample =
      format.Flat(Sample { seq, at: start + 1s * seconds, position_ms, state, speed_percent })
    playback = Playback { viewer: "ann", title: "harbor", episode, device, session: name, sample }
    lines += json.encode(Report.playback(playback)) + "\n"
  }

  lines
}

fn expect_shown(lines: [Text]) {
  expect keeper("show ann harbor") == CommandResult { stdout: lines.join("\n") + "\n" }
}

test "an episode is finished though most of its reports are lost" with scenarios {
  with_keeper(() => {
    input = surviving("s1e1", "a", [
      (0, 0, 0, :playing),
      (1, 10, 10_000, :playing),
      (3, 30, 30_000, :playing),
      (4, 40, 40_000, :playing),
      (145, 1450, 1_450_000, :stopped),
    ])
    expect saves_of(input, four_episode_catalog()) == [urgent_save("ann", card_at("next", "s1e2"))]
    expect_shown([
      `{"episode":"s1e1","finished":true,"position_ms":1450000,"watched_ms":1450000,`
        + `"stretches":[{"from":0,"to":1450000}]}`,
    ])
  })
}

test "a gap goes by the leeway, the earlier report's state and speed, and its own session"
    with scenarios {
  with_keeper(() => {
    drifting = surviving("s1e1", "a", [
      (0, 0, 0, :playing),
      (2, 20, 20_500, :playing),
      (4, 40, 41_001, :playing),
      (6, 60, 60_501, :playing),
      (8, 80, 80_000, :playing),
    ])
    slowing: List<(u32, Int, Int, State)> = [
      (0, 100, 0, :playing),
      (2, 120, 30_000, :playing),
      (4, 140, 50_000, :paused),
      (6, 160, 70_000, :playing),
    ]
    input = drifting
      + surviving("s1e2", "b", slowing, first_speed: 150)
      + surviving("s1e3", "c", [(1, 210, 10_000, :playing), (2, 220, 20_000, :playing)])
      + surviving("s1e3", "d", [(4, 240, 40_000, :playing), (5, 250, 50_000, :playing)])
    expect saves_of(input, four_episode_catalog())
      == [urgent_save("ann", card_at("resume", "s1e3", 50)).replace("urgent", "routine")]
    expect_shown([
      `{"episode":"s1e1","finished":false,"position_ms":0,"watched_ms":40000,`
        + `"stretches":[{"from":0,"to":20500},{"from":41001,"to":60501}]}`,
      `{"episode":"s1e2","finished":false,"position_ms":0,"watched_ms":50000,`
        + `"stretches":[{"from":0,"to":50000}]}`,
      `{"episode":"s1e3","finished":false,"position_ms":50000,"watched_ms":20000,`
        + `"stretches":[{"from":10000,"to":20000},{"from":40000,"to":50000}]}`,
    ])
  })
}

test "a gap that finishes an episode is urgent, and leaves the resume point" with scenarios {
  with_keeper(() => {
    input = surviving("s1e1", "a", [
      (0, 0, 360_000, :playing),
      (1, 1070, 1_430_000, :playing),
      (3, 1090, 1_450_000, :playing),
    ])
    expect saves_of(input, four_episode_catalog()) == [urgent_save("ann", resume_card(1_430_000))]
    expect_shown([
      `{"episode":"s1e1","finished":true,"position_ms":1430000,"watched_ms":1090000,`
        + `"stretches":[{"from":360000,"to":1450000}]}`,
    ])
  })
}

test "gaps are forgotten with their sessions, and count once where they overlap" with scenarios {
  with_keeper(() => {
    on_phone: List<(u32, Int, Int, State)> = [
      (0, 1800, 20_000, :playing),
      (1, 1810, 30_000, :playing),
      (4, 1840, 60_000, :stopped),
    ]
    input = surviving("s1e1", "a", [(0, 0, 600_000, :playing), (3, 30, 630_000, :stopped)])
      + mark_line("ann", ["s1e1"], "unwatched", "04T20:10")
      + surviving("s1e1", "b", [(0, 1200, 0, :playing), (4, 1240, 40_000, :stopped)])
      + surviving("s1e1", "c", on_phone, "phone")
    expect saves_of(input, four_episode_catalog()) == [urgent_save("ann", resume_card(60_000))]
    expect_shown([
      `{"episode":"s1e1","finished":false,"position_ms":60000,"watched_ms":60000,`
        + `"stretches":[{"from":0,"to":60000}]}`,
    ])
  })
}

test "a later run takes back a saved gap's stretch when its report shows a pause" with scenarios {
  with_keeper(() => {
    around = surviving("s1e1", "a", [(0, 0, 0, :playing), (145, 1450, 1_450_000, :stopped)])
    expect saves_of(around) == [urgent_save("ann", card_at("next", "s1e2"))]
    expect saves_of(surviving("s1e1", "a", [(144, 1440, 1_440_000, :playing)])).size == 1
    expect saves_of(surviving("s1e1", "a", [(1, 10, 10_000, :paused)])).size == 1
    expect_shown([
      `{"episode":"s1e1","finished":false,"position_ms":1450000,"watched_ms":20000,`
        + `"stretches":[{"from":0,"to":10000},{"from":1440000,"to":1450000}]}`,
    ])
  })
}

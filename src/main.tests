// These tests run the real main on a simulated machine.
import format
import json
import server/scenarios {
  CommandResult, HostProcess, check_all_or_nothing, check_concurrent, power_loss, set_disk_fault,
  read_file, run_command, start_command, wait, write_file,
}
import time
import ./helpers { harbor, history_of, mark, report }
import ./reports { Playback, Report, Sample, State }

// Harbor has two episodes and Dune has one. Each is 100 s long, with credits from 80 s.
const catalog_json = `{"titles":[`
  + `{"id":"harbor","episodes":[{"id":"e1","length_ms":100000,"credits_ms":80000},`
  + `{"id":"e2","length_ms":100000,"credits_ms":80000}]},`
  + `{"id":"dune","episodes":[{"id":"e1","length_ms":100000,"credits_ms":80000}]}]}`

const places = "--catalog catalog.json --store db"

// Only this module can name `main`, so the tests in scenarios/ start their machine here.
pub fn run_main(catalog_text: Str, scene: fn()) {
  scenarios.run(main, autostart: false, files: [("catalog.json", catalog_text)], scene)
}

fn with_keeper(scene: fn()) { run_main(catalog_json, scene) }

fn keeper(arguments: Str, input: Str = "") -> CommandResult {
  run_command("{arguments} {places}", input: input)
}

// A report as a line of a feed. Times and positions are in seconds.
fn line(
  viewer: Str,
  seq: u32,
  at: Int,
  position: Int,
  state: State = :playing,
  device: Str = "tv",
) -> Text {
  json.encode(Report.playback(Playback { ..report(seq, at, position, state, device), viewer }))
    + "\n"
}

test spacing_for {
  1         => 1s
  3         => 333_334us
  10        => 100ms
  999_999   => 2us
  1_000_000 => 1us
}

test "a removed title stays off the list from one run to the next" with scenarios {
  with_keeper(() => {
    removal = `{"type":"remove","viewer":"ann","title":"harbor","at":"1970-01-01T00:10:00Z"}`
    for input in [removal, line("ann", 0, 0, 0)] {
      expect keeper("run", input).exit_code == 0
      expect keeper("list ann") == CommandResult {}
    }

    expect keeper("run", line("ann", 0, 601, 7, device: "phone")).exit_code == 0
    expect keeper("list ann").stdout.contains(`"position_ms":7000`)
  })
}

// Harbor's episodes are 25 minutes long here, with a minute of credits. Dunes is a film with none.
const full_length_catalog = `{"titles":[{"id":"harbor","episodes":[`
  + `{"id":"s1e1","length_ms":1500000,"credits_ms":1440000},`
  + `{"id":"s1e2","length_ms":1500000,"credits_ms":1440000}]},`
  + `{"id":"dunes","episodes":[{"id":"film","length_ms":6000000,"credits_ms":6000000}]}]}`

// The lines of one session in that catalog. Each report is a number, a time of day, a position in
// milliseconds and a state.
fn session(
  viewer: Str,
  samples: [(u32, Str, Int, State)],
  title: Str = "harbor",
  device: Str = "tv",
) -> Text {
  episode = if title == "dunes" { "film" } else { "s1e1" }
  var lines = ""
  for (seq, time_of_day, position_ms, state) in samples {
    at = time.parse("2026-03-04T{time_of_day}Z") else panic("it's a time of day")
    sample = format.Flat(Sample { seq, at, position_ms, state })
    playback = Playback { viewer, title, episode, device, session: "a", sample }
    lines += json.encode(Report.playback(playback)) + "\n"
  }

  lines
}

// Runs a worker on that catalog or another, and returns the saves that it prints.
fn saves_of(input: Str, listing: Str = full_length_catalog) -> List<Text> {
  write_file("catalog.json", listing)
  ran = keeper("run --writes-per-second 2", input)
  expect ran.exit_code == 0
  ran.stdout.lines().map(save => copy save)
}

fn urgent_save(viewer: Str, card: Str, title: Str = "harbor") -> Text {
  "\{\"viewer\":\"{viewer}\",\"title\":\"{title}\",\"priority\":\"urgent\",\"card\":{card}}"
}

fn resume_card(position_ms: Int) -> Text {
  "\{\"status\":\"resume\",\"episode\":\"s1e1\",\"position_ms\":{position_ms}}"
}

// Harbor has four episodes here, of the same length.
fn four_episode_catalog() -> Text {
  more = ["s1e3", "s1e4"].map(
    id => `,{"id":"ID","length_ms":1500000,"credits_ms":1440000}`.replace("ID", id)
  )
  full_length_catalog.replace(`]},`, more.join("") + `]},`)
}

// Two reports in a row of a television's session of Harbor, which plays from a day and time in
// March 2026. Positions are in seconds.
fn viewing(
  viewer: Str,
  episode: Str,
  name: Str,
  start: Str,
  from: Int,
  to: Int,
  last_state: State = :stopped,
  seq: u32 = 0,
) -> Text {
  at = (time.parse("2026-03-{start}:00Z") else panic("it's a day and a time")).seconds()
  playbacks = [
    report(seq, at, from, :playing, "tv", episode, name),
    report(seq + 1, at + to - from, to, last_state, "tv", episode, name),
  ]
  playbacks.map(sent => json.encode(Report.playback(Playback { ..sent, viewer })) + "\n").join("")
}

fn mark_line(
  viewer: Str,
  episodes: [Str],
  status: Str,
  at: Str = "05T09:00",
  title: Str = "harbor",
) -> Text {
  listed = episodes.map(episode => json.quote(episode)).join(",")
  "\{\"type\":\"mark\",\"viewer\":\"{viewer}\",\"title\":\"{title}\",\"episodes\":[{listed}],"
    + "\"as\":\"{status}\",\"at\":\"2026-03-{at}:00.000Z\"}\n"
}

fn card_at(status: Str, episode: Str, seconds: Int = 0) -> Text {
  "\{\"status\":\"{status}\",\"episode\":\"{episode}\",\"position_ms\":{seconds * 1000}}"
}

test "watched marks move viewers on, and show and list have them" with scenarios {
  with_keeper(() => {
    input = viewing("ann", "s1e1", "a", "04T20:00", 900, 1500)
      + mark_line("ann", ["s1e2", "s1e1", "s1e2"], "watched")
      + mark_line("bob", ["s1e2"], "watched")
      + mark_line("bob", ["s1e1"], "watched", "05T10:00")
      + viewing("cy", "s1e3", "a", "04T20:00", 0, 600)
      + mark_line("cy", ["s1e1"], "watched")
      + viewing("di", "s1e1", "a", "04T20:00", 0, 1500)
      + viewing("di", "s1e2", "b", "04T21:00", 0, 1500)
      + viewing("di", "s1e3", "c", "04T22:00", 0, 300)
      + viewing("di", "s1e1", "d", "04T23:00", 0, 3)
      + mark_line("di", ["s1e1"], "watched")
      + viewing("ed", "s1e1", "a", "04T20:00", 0, 1500)
      + mark_line("ed", ["s1e2", "s1e3"], "watched")
      + mark_line("flo", ["film"], "watched", title: "dunes")
    expect saves_of(input, four_episode_catalog()) == [
      urgent_save("ann", card_at("next", "s1e3")),
      urgent_save("bob", card_at("next", "s1e3")),
      urgent_save("cy", card_at("resume", "s1e3", 600)),
      urgent_save("di", card_at("next", "s1e3", 300)),
      urgent_save("ed", card_at("next", "s1e4")),
      urgent_save("flo", `{"status":"caught_up"}`, "dunes"),
    ]
    expect keeper("show ann harbor") == CommandResult {
      stdout: `{"episode":"s1e1","finished":true,"marked":true,"position_ms":1500000,`
        + `"watched_ms":600000,"stretches":[{"from":900000,"to":1500000}]}`
        + "\n"
        + `{"episode":"s1e2","finished":true,"marked":true,"watched_ms":0,"stretches":[]}`
        + "\n",
    }

    expect keeper("list bob") == CommandResult {
      stdout: `{"title":"harbor","card":{"status":"next","episode":"s1e3","position_ms":0},`
        + `"viewed_at":"2026-03-05T09:00:00.000Z"}`
        + "\n",
    }
  })
}

test "unwatched marks forget whole sessions, and hold from one run to the next" with scenarios {
  with_keeper(() => {
    late_stop = `{"type":"playback","viewer":"cy","title":"harbor","episode":"s1e1","device":"tv",`
      + `"session":"a","seq":2,"at":"2026-03-05T10:00:00Z","position_ms":1200000,"state":"stopped"}`
    first = viewing("ann", "s1e1", "a", "04T20:00", 0, 1500)
      + mark_line("ann", ["s1e2", "s1e3"], "unwatched")
      + viewing("ann", "s1e2", "b", "04T20:26", 0, 1500)
      + viewing("bob", "s1e1", "a", "04T20:00", 0, 1200, :paused)
      + mark_line("bob", ["s1e1"], "unwatched")
      + viewing("bob", "s1e1", "a", "05T10:00", 1200, 1500, seq: 2)
      + viewing("cy", "s1e1", "a", "04T20:00", 0, 1200, :paused)
      + mark_line("cy", ["s1e1"], "unwatched")
      + "{late_stop}\n"
      + viewing("di", "s1e1", "a", "05T09:00", 0, 600)
      + mark_line("di", ["s1e1"], "unwatched", "04T20:00")
    expect saves_of(first, four_episode_catalog()) == [
      urgent_save("ann", card_at("next", "s1e2")),
      urgent_save("bob", card_at("next", "s1e2")),
      urgent_save("cy", `{"status":"no_place"}`),
      urgent_save("di", card_at("resume", "s1e1", 600)),
    ]

    second = mark_line("di", ["s1e1"], "unwatched", "04T20:00")
      + mark_line("cy", ["s1e1"], "unwatched", "05T08:00")
      + viewing("ann", "s1e3", "c", "04T20:52", 0, 720)
      + viewing("ann", "s1e2", "d", "05T10:00", 0, 300)
    expect saves_of(second, four_episode_catalog())
      == [urgent_save("ann", card_at("resume", "s1e2", 300))]
    expect keeper("show ann harbor").stdout.lines() == [
      `{"episode":"s1e1","finished":true,"position_ms":1500000,"watched_ms":1500000,`
        + `"stretches":[{"from":0,"to":1500000}]}`,
      `{"episode":"s1e2","finished":false,"position_ms":300000,"watched_ms":300000,`
        + `"stretches":[{"from":0,"to":300000}]}`,
      `{"episode":"s1e3","finished":false,"watched_ms":0,"stretches":[]}`,
    ]
  })
}

test "marks win ties, leave a removal alone, and skip nothing in a later rewatch" with scenarios {
  with_keeper(() => {
    removal = `{"type":"remove","viewer":"di","title":"harbor","at":"2026-03-04T21:00:00Z"}`
    input = mark_line("ann", ["s1e1"], "unwatched")
      + mark_line("ann", ["s1e1"], "watched")
      + viewing("bob", "s1e1", "a", "04T20:00", 0, 600)
      + mark_line("bob", ["s1e1"], "watched", "04T20:10")
      + viewing("cy", "s1e1", "a", "04T20:00", 0, 600)
      + mark_line("cy", ["s1e1"], "unwatched", "04T20:10")
      + viewing("di", "s1e1", "a", "04T20:00", 0, 600)
      + "{removal}\n"
      + mark_line("di", ["s1e1"], "watched")
      + viewing("ed", "s1e2", "a", "04T20:00", 0, 600)
      + mark_line("ed", ["s1e1", "s1e2", "s1e3"], "watched", "04T21:00")
      + viewing("ed", "s1e1", "b", "05T09:00", 0, 1500)
      + viewing("flo", "s1e1", "a", "05T09:00", 0, 600)
      + mark_line("flo", ["s1e1"], "watched", "04T20:00")
    expect saves_of(input, four_episode_catalog()) == [
      urgent_save("ann", `{"status":"no_place"}`),
      urgent_save("bob", card_at("next", "s1e2")),
      urgent_save("cy", `{"status":"no_place"}`),
      urgent_save("di", `{"status":"removed"}`),
      urgent_save("ed", card_at("next", "s1e2")),
      urgent_save("flo", card_at("resume", "s1e1", 600)),
    ]
  })
}

// The reports that arrive from one of Ann's sessions of Harbor. Each is a number, the seconds since
// 20:00, a position in milliseconds and a state.
fn surviving(
  episode: Str,
  name: Str,
  samples: [(u32, Int, Int, State)],
  device: Str = "tv",
  first_speed: reports.Speed = 100,
) -> Text {
  start = time.parse("2026-03-04T20:00:00Z") else panic("it's a time")
  var lines = ""
  for i, (seq, seconds, position_ms, state) in samples {
    speed_percent = if i == 0 { first_speed } else { 100 }
    sample =
      format.Flat(Sample { seq, at: start + 1s * seconds, position_ms, state, speed_percent })
    playback = Playback { viewer: "ann", title: "harbor", episode, device, session: name, sample }
    lines += json.encode(Report.playback(playback)) + "\n"
  }

  lines
}

fn expect_shown(lines: [Text]) {
  expect keeper("show ann harbor") == CommandResult { stdout: lines.join("\n") + "\n" }
}

test "an episode is finished though most of its reports are lost" with scenarios {
  with_keeper(() => {
    input = surviving("s1e1", "a", [
      (0, 0, 0, :playing),
      (1, 10, 10_000, :playing),
      (3, 30, 30_000, :playing),
      (4, 40, 40_000, :playing),
      (145, 1450, 1_450_000, :stopped),
    ])
    expect saves_of(input, four_episode_catalog()) == [urgent_save("ann", card_at("next", "s1e2"))]
    expect_shown([
      `{"episode":"s1e1","finished":true,"position_ms":1450000,"watched_ms":1450000,`
        + `"stretches":[{"from":0,"to":1450000}]}`,
    ])
  })
}

test "a gap goes by the leeway, the earlier report's state and speed, and its own session"
    with scenarios {
  with_keeper(() => {
    drifting = surviving("s1e1", "a", [
      (0, 0, 0, :playing),
      (2, 20, 20_500, :playing),
      (4, 40, 41_001, :playing),
      (6, 60, 60_501, :playing),
      (8, 80, 80_000, :playing),
    ])
    slowing: List<(u32, Int, Int, State)> = [
      (0, 100, 0, :playing),
      (2, 120, 30_000, :playing),
      (4, 140, 50_000, :paused),
      (6, 160, 70_000, :playing),
    ]
    input = drifting
      + surviving("s1e2", "b", slowing, first_speed: 150)
      + surviving("s1e3", "c", [(1, 210, 10_000, :playing), (2, 220, 20_000, :playing)])
      + surviving("s1e3", "d", [(4, 240, 40_000, :playing), (5, 250, 50_000, :playing)])
    expect saves_of(input, four_episode_catalog())
      == [urgent_save("ann", card_at("resume", "s1e3", 50)).replace("urgent", "routine")]
    expect_shown([
      `{"episode":"s1e1","finished":false,"position_ms":0,"watched_ms":40000,`
        + `"stretches":[{"from":0,"to":20500},{"from":41001,"to":60501}]}`,
      `{"episode":"s1e2","finished":false,"position_ms":0,"watched_ms":50000,`
        + `"stretches":[{"from":0,"to":50000}]}`,
      `{"episode":"s1e3","finished":false,"position_ms":50000,"watched_ms":20000,`
        + `"stretches":[{"from":10000,"to":20000},{"from":40000,"to":50000}]}`,
    ])
  })
}

test "a gap that finishes an episode is urgent, and leaves the resume point" with scenarios {
  with_keeper(() => {
    input = surviving("s1e1", "a", [
      (0, 0, 360_000, :playing),
      (1, 1070, 1_430_000, :playing),
      (3, 1090, 1_450_000, :playing),
    ])
    expect saves_of(input, four_episode_catalog()) == [urgent_save("ann", resume_card(1_430_000))]
    expect_shown([
      `{"episode":"s1e1","finished":true,"position_ms":1430000,"watched_ms":1090000,`
        + `"stretches":[{"from":360000,"to":1450000}]}`,
    ])
  })
}

test "gaps are forgotten with their sessions, and count once where they overlap" with scenarios {
  with_keeper(() => {
    on_phone: List<(u32, Int, Int, State)> = [
      (0, 1800, 20_000, :playing),
      (1, 1810, 30_000, :playing),
      (4, 1840, 60_000, :stopped),
    ]
    input = surviving("s1e1", "a", [(0, 0, 600_000, :playing), (3, 30, 630_000, :stopped)])
      + mark_line("ann", ["s1e1"], "unwatched", "04T20:10")
      + surviving("s1e1", "b", [(0, 1200, 0, :playing), (4, 1240, 40_000, :stopped)])
      + surviving("s1e1", "c", on_phone, "phone")
    expect saves_of(input, four_episode_catalog()) == [urgent_save("ann", resume_card(60_000))]
    expect_shown([
      `{"episode":"s1e1","finished":false,"position_ms":60000,"watched_ms":60000,`
        + `"stretches":[{"from":0,"to":60000}]}`,
    ])
  })
}

test "a later run takes back a saved gap's stretch when its report shows a pause" with scenarios {
  with_keeper(() => {
    around = surviving("s1e1", "a", [(0, 0, 0, :playing), (145, 1450, 1_450_000, :stopped)])
    expect saves_of(around) == [urgent_save("ann", card_at("next", "s1e2"))]
    expect saves_of(surviving("s1e1", "a", [(144, 1440, 1_440_000, :playing)])).size == 1
    expect saves_of(surviving("s1e1", "a", [(1, 10, 10_000, :paused)])).size == 1
    expect_shown([
      `{"episode":"s1e1","finished":false,"position_ms":1450000,"watched_ms":20000,`
        + `"stretches":[{"from":0,"to":10000},{"from":1440000,"to":1450000}]}`,
    ])
  })
}

// Harbor has three episodes here. Dunes is a film, and Tides a series, whose credits are at the
// end.
const no_credits_catalog = `{"titles":[{"id":"harbor","episodes":[`
  + `{"id":"s1e1","length_ms":1500000,"credits_ms":1440000},`
  + `{"id":"s1e2","length_ms":1500000,"credits_ms":1440000},`
  + `{"id":"s1e3","length_ms":1500000,"credits_ms":1440000}]},`
  + `{"id":"dunes","episodes":[{"id":"film","length_ms":6000000,"credits_ms":6000000}]},`
  + `{"id":"tides","episodes":[{"id":"t1","length_ms":600000,"credits_ms":600000},`
  + `{"id":"t2","length_ms":600000,"credits_ms":600000}]}]}`

fn removal_line(viewer: Str) -> Text {
  `{"type":"remove","viewer":"VIEWER","title":"harbor","at":"2026-03-04T20:10:00.000Z"}`.replace(
    "VIEWER",
    viewer,
  ) + "\n"
}

test "a removed title comes back though the press of play is lost, and is judged afresh later"
    with scenarios {
  with_keeper(() => {
    next_day =
      session("ann", [(1, "20:00:05", 5000, :playing), (2, "20:24:10", 1_450_000, :stopped)])
    first = removal_line("ann")
      + next_day.replace("03-04", "03-05")
      + session("bob", [(0, "20:00:00", 0, :playing), (1, "20:05:00", 300_000, :paused)])
      + removal_line("bob")
      + session("bob", [(3, "20:20:00", 305_000, :playing), (4, "20:20:05", 310_000, :playing)])
      + session("cy", [(0, "20:00:00", 0, :playing)])
      + removal_line("cy")
      + session("cy", [(121, "20:10:05", 605_000, :playing), (122, "20:10:10", 610_000, :playing)])
      + removal_line("dee")
      + session("dee", [(121, "20:10:05", 605_000, :playing), (122, "20:10:10", 610_000, :playing)])
      + removal_line("eve")
      + session("eve", [(1, "20:10:00", 5000, :playing), (2, "20:10:05", 10_000, :playing)])
    removed = `{"status":"removed"}`
    expect saves_of(first, no_credits_catalog) == [
      urgent_save("ann", card_at("next", "s1e2")),
      urgent_save("bob", resume_card(310_000)),
      urgent_save("cy", removed),
      urgent_save("dee", resume_card(610_000)),
      urgent_save("eve", removed),
    ]

    late = session("bob", [(2, "20:19:55", 300_000, :playing)])
      + session("dee", [(7, "20:00:35", 35_000, :playing)])
    expect saves_of(late, no_credits_catalog) == [
      urgent_save("dee", removed),
      urgent_save("bob", resume_card(310_000)).replace("urgent", "routine"),
    ]
  })
}

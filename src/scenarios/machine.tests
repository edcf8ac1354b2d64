// Runs the real main on a simulated machine, for the other tests in this folder.
import json
import server/scenarios { CommandResult, HostProcess, run_command, start_command, wait, write_file }
import /src/helpers { history_of, playbacks_in }
import /src/history { History }
import /src/main { run_main }
import /src/reports { Report }
import ./inputs { catalog_json }

pub const places = "--catalog catalog.json --store db"

pub fn with_keeper(scene: fn()) { run_main(catalog_json, scene) }

pub fn keeper(arguments: Str, input: Str = "") -> CommandResult {
  run_command("{arguments} {places}", input: input)
}

// Runs a worker that reads all of the input before its first write, and returns its saves.
pub fn saves_of(input: Str) -> List<Text> {
  ran = keeper("run --writes-per-second 2", input)
  expect ran.exit_code == 0
  ran.stdout.lines().map(save => "{save}\n")
}

pub fn expect_shown(viewer: Str, title: Str, lines: [Text]) {
  expect keeper("show {viewer} {title}") == CommandResult { stdout: lines.join("\n") + "\n" }
}

// The stretches that the viewer has watched of Harbor's only episode with any reports.
pub fn watched(viewer: Str) -> Text {
  shown = keeper("show {viewer} harbor").stdout
  copy (shown.cut_text(`"stretches":`).1 else "nothing").trim_suffix("}\n")
}

// Starts a worker with one write a second, and waits until it may make its first.
pub fn start_slow_worker(options: Str = "") -> HostProcess {
  worker = start_command("run --writes-per-second 1 {options} {places}")
  wait(2s)
  worker
}

// Values of --max-waiting that a few viewers can reach.
pub type MaxWaiting = Int where 1 <= it <= 4

pub data HistoryFile { viewer: Text, title: Text, history: History }

pub HistoryFile is json.Json { is_saved = true }

pub fn history_from(feed: Str) -> History {
  history_of(playbacks_in(feed.lines().map(line => json.decode<Report>(line))))
}

// Gives Ann the history of these playback reports, without running a worker.
pub fn put_history(title: Str, feed: Str) {
  file = HistoryFile { viewer: "ann", title, history: history_from(feed) }
  write_file("db/ann/{title}.json", json.encode(file))
}

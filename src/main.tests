// These tests run the real main on a simulated machine.
import json
import server/scenarios { CommandResult, run_command, write_file }
import ./helpers { harbor, history_of, report }

// Harbor has two episodes and Dune has one. Each is 100 s long, with credits from 80 s.
const catalog_json = `{"titles":[`
  + `{"id":"harbor","episodes":[{"id":"e1","length_ms":100000,"credits_ms":80000},`
  + `{"id":"e2","length_ms":100000,"credits_ms":80000}]},`
  + `{"id":"dune","episodes":[{"id":"e1","length_ms":100000,"credits_ms":80000}]}]}`

const places = "--catalog catalog.json --store db"

fn with_keeper(scene: fn()) {
  scenarios.run(main, autostart: false, files: [("catalog.json", catalog_json)], scene)
}

fn keeper(arguments: Str, input: Str = "") -> CommandResult {
  run_command("{arguments} {places}", input: input)
}

fn put_history(title: Str, playbacks: [reports.Playback]) {
  history = json.encode(history_of(playbacks))
  write_file(
    "db/ann/{title}.json",
    "\{\"viewer\":\"ann\",\"title\":\"{title}\",\"history\":{history}}",
  )
}

const harbor_line = `{"title":"harbor","card":{"status":"next","episode":"e2","position_ms":0},`
  + `"viewed_at":"1970-01-01T00:16:30.000Z"}`
  + "\n"

test "the list has the most recently viewed title first" with scenarios {
  with_keeper(() => {
    put_history("dune", [report(0, 0, 30)])
    put_history("harbor", [report(0, 900, 0), report(1, 990, 90)])
    put_history("withdrawn", [report(0, 0, 30)])
    dune_line = `{"title":"dune","card":{"status":"resume","episode":"e1","position_ms":30000},`
      + `"viewed_at":"1970-01-01T00:00:00.000Z"}`
      + "\n"
    expect keeper("list ann") == CommandResult { stdout: harbor_line + dune_line }
    expect keeper("list bob") == CommandResult {}
  })
}

test "a finished film leaves the list, and show still has it" with scenarios {
  with_keeper(() => {
    put_history("dune", [report(0, 0, 10), report(1, 80, 90)])
    expect keeper("list ann") == CommandResult {}
    expect keeper("show ann dune").stdout
      == `{"episode":"e1","finished":true,"position_ms":90000,"watched_ms":80000,`
        + `"stretches":[{"from":10000,"to":90000}]}`
        + "\n"
  })
}

test "a damaged history doesn't hide the rest of the list" with scenarios {
  with_keeper(() => {
    put_history("harbor", [report(0, 900, 0), report(1, 990, 90)])
    write_file("db/ann/dune.json", "")
    listed = keeper("list ann")
    expect listed.exit_code == 1 and listed.stdout == harbor_line
    expect listed.stderr.starts_with("keeper: the history of dune for ann is damaged")
    expect keeper("show ann dune").exit_code == 1
  })
}

test "a wrong store, title, viewer or catalog ends with 2" with scenarios {
  with_keeper(() => {
    expect keeper("list ann")
      == CommandResult { exit_code: 2, stderr: "keeper: \"db\": no such file or folder\n" }
    put_history("dune", [])
    expect keeper("show ann other")
      == CommandResult { exit_code: 2, stderr: "keeper: other isn't in the catalog\n" }
    expect keeper("list ../ann").exit_code == 2
    write_file("catalog.json", "[]")
    expect keeper("list ann").exit_code == 2
  })
}

// A store with a history in each layout that earlier builds saved. From the oldest, they're of
// Harbor, Dunes, Tides and Glen.
import server/scenarios { CommandResult, write_file }
import ./inputs { march, mark }
import ./machine { expect_shown, keeper, saves_of, with_keeper }
import ./outputs { listed, next, resume, urgent }

const old_files = embed "earlier_builds/"

const harbor_line = listed("harbor", next("s1e2"), "2026-03-04T20:24:10.000Z")

test "every earlier layout is listed, with its gaps and its presses of play judged afresh"
    with scenarios {
  with_keeper(() => {
    for (name, contents) in old_files { write_file("db/ann/{name}", contents) }
    expect keeper("list ann") == CommandResult {
      stdout: listed("glen", resume("film", 10m), "2026-03-06T20:10:00.000Z")
        + listed("tides", next("t2"), "2026-03-05T20:00:00.000Z")
        + harbor_line
        + listed("dunes", resume("film", 30m), "2026-03-03T20:10:00.000Z"),
    }
  })
}

test "a mark between two sessions from before there were marks forgets neither" with scenarios {
  with_keeper(() => {
    for (name, contents) in old_files { write_file("db/ann/{name}", contents) }
    expect saves_of(mark("ann", ["film"], "unwatched", march(2, "09:00"), "dunes"))
      == [urgent("ann", resume("film", 30m), "dunes")]
    expect_shown("ann", "dunes", [
      `{"episode":"film","finished":false,"position_ms":1800000,"watched_ms":1800000,`
        + `"stretches":[{"from":0,"to":1800000}]}`,
    ])
  })
}

test "an old history that's cut short is damaged, and doesn't hide another" with scenarios {
  with_keeper(() => {
    for (name, contents) in old_files {
      if name == "harbor.json" { write_file("db/ann/{name}", contents) }
      if name == "dunes.json" { write_file("db/ann/{name}", contents[..60]) }
    }

    ran = keeper("list ann")
    expect ran.exit_code == 1 and ran.stdout == harbor_line and ran.stderr.contains("damaged")
  })
}

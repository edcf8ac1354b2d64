// What `list` and `show` print, and how they fail.
import server/scenarios { CommandResult, write_file }
import ./inputs { Session, mark, march }
import ./machine { expect_shown, keeper, put_history, with_keeper }
import ./outputs { listed, next, resume }

const harbor_line = listed("harbor", next("s1e2"), "2026-03-05T09:00:00.000Z")

fn put_finished_episode() {
  put_history("harbor", Session("ann", start: march(5, "08:35")).watch(0s, 25m, :playing))
}

fn put_started_film(title: Str) {
  put_history(title, Session("ann", "film", title: title).begin(30s))
}

test "the list has the most recently viewed title first" with scenarios {
  with_keeper(() => {
    put_started_film("dunes")
    put_finished_episode()
    for withdrawn in ["axed", "withdrawn"] { put_started_film(withdrawn) }
    dunes_line = listed("dunes", resume("film", 30s), "2026-03-04T20:00:00.000Z")
    expect keeper("list ann") == CommandResult { stdout: harbor_line + dunes_line }
    expect keeper("list bob") == CommandResult {}
  })
}

test "a title that has only been marked is listed by the time of its mark" with scenarios {
  with_keeper(() => {
    put_started_film("dunes")
    expect keeper("run", mark("ann", ["s1e1"], "watched", march(5, "09:00"))).exit_code == 0
    expect keeper("list ann").stdout.starts_with(harbor_line)
  })
}

test "a finished film leaves the list, and show still has it" with scenarios {
  with_keeper(() => {
    put_history("glen", Session("ann", "film", title: "glen").watch(10m, 96m, :playing))
    expect keeper("list ann") == CommandResult {}
    expect_shown("ann", "glen", [
      `{"episode":"film","finished":true,"position_ms":5760000,"watched_ms":5160000,`
        + `"stretches":[{"from":600000,"to":5760000}]}`,
    ])
  })
}

test "show gives each episode its own position, in the catalog's order" with scenarios {
  with_keeper(() => {
    later = Session("ann", "s1e1", start: march(4, "20:01"))
    put_history("harbor", Session("ann", "s1e2").begin(70s) + later.begin(30s))
    expect_shown("ann", "harbor", [
      `{"episode":"s1e1","finished":false,"position_ms":30000,"watched_ms":0,"stretches":[]}`,
      `{"episode":"s1e2","finished":false,"position_ms":70000,"watched_ms":0,"stretches":[]}`,
    ])
  })
}

test "show says which episodes are marked watched, even one that has had nothing else"
    with scenarios {
  with_keeper(() => {
    put_history("harbor", Session("ann").begin(30s))
    expect keeper("run", mark("ann", ["s1e2", "s1e1"], "watched")).exit_code == 0
    expect_shown("ann", "harbor", [
      `{"episode":"s1e1","finished":true,"marked":true,"position_ms":30000,"watched_ms":0,"stretches":[]}`,
      `{"episode":"s1e2","finished":true,"marked":true,"watched_ms":0,"stretches":[]}`,
    ])
  })
}

test "a damaged history doesn't hide the rest of the list" with scenarios {
  with_keeper(() => {
    put_finished_episode()
    write_file("db/ann/dunes.json", "")
    ran = keeper("list ann")
    expect ran.exit_code == 1 and ran.stdout == harbor_line
    expect ran.stderr.starts_with("keeper: the history of dunes for ann is damaged")
    expect keeper("show ann dunes").exit_code == 1
  })
}

test "a wrong store, title, viewer or catalog ends with 2" with scenarios {
  with_keeper(() => {
    expect keeper("list ann")
      == CommandResult { exit_code: 2, stderr: "keeper: \"db\": no such file or folder\n" }
    put_history("dunes", "")
    expect keeper("show ann other")
      == CommandResult { exit_code: 2, stderr: "keeper: other isn't in the catalog\n" }
    expect keeper("list ../ann").exit_code == 2
    write_file("catalog.json", "[]")
    expect keeper("list ann").exit_code == 2
  })
}

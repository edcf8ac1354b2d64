// What `list` and `show` print, and how they fail.
import server/scenarios { CommandResult, write_file }
import ./inputs { Session, catalog_of, mark, march, title }
import ./machine { expect_shown, keeper, put_history, with_keeper }
import ./outputs { caught_up, listed, next, resume, routine, urgent }

const harbor_line = listed("harbor", next("s1e2"), "2026-03-05T09:00:00.000Z")

fn put_finished_episode() {
  put_history("harbor", Session("ann", start: march(5, "08:35")).watch(0s, 25m, :playing))
}

fn put_started_film(id: Str) {
  put_history(id, Session("ann", "film", title: id).begin(30s))
}

test "the list has the most recently viewed title first" with scenarios {
  with_keeper(() => {
    put_started_film("dunes")
    put_finished_episode()
    for withdrawn in ["axed", "withdrawn"] { put_started_film(withdrawn) }
    dunes_line = listed("dunes", resume("film", 30s), "2026-03-04T20:00:00.000Z")
    expect keeper("list ann") == CommandResult { stdout: harbor_line + dunes_line }
    expect keeper("list bob") == CommandResult {}
  })
}

test "a title that has only been marked is listed by the time of its mark" with scenarios {
  with_keeper(() => {
    put_started_film("dunes")
    expect keeper("run", mark("ann", ["s1e1"], "watched", march(5, "09:00"))).exit_code == 0
    expect keeper("list ann").stdout.starts_with(harbor_line)
  })
}

test "the list follows the catalog as it gains a next episode and loses a current one"
    with scenarios {
  with_keeper(() => {
    on_tv = Session("ann", "film", "a", march(5, "20:00"), "dunes").watch(0s, 30m, :playing)
      + Session("ann", "s1e1", "a", march(6, "20:00")).watch(0s, 5m)
      + Session("ann", "t2", "a", march(7, "20:00"), "tides").watch(0s, 580s)
    write_file("tv", on_tv)
    write_file("phone", Session("ann", start: march(1, "08:00"), device: "phone").watch(10m, 20m))
    ran = keeper("run tv phone --writes-per-second 2")
    expect ran.exit_code == 0
    expect ran.stdout
      == urgent("ann", resume("s1e1", 5m))
        + urgent("ann", caught_up, "tides")
        + routine("ann", resume("film", 30m), "dunes")

    dunes_line = listed("dunes", resume("film", 30m), "2026-03-05T20:30:00.000Z")
    expect keeper("list ann") == CommandResult {
      stdout: listed("harbor", resume("s1e1", 5m), "2026-03-06T20:05:00.000Z") + dunes_line,
    }

    write_file("catalog.json", catalog_of([
      title("harbor", ["s1e2"], length: 25m, credits: 24m),
      title("dunes", ["film"], length: 100m, credits: 95m),
      title("tides", ["t1", "t2", "t3"], length: 10m, credits: 570s),
    ]))
    expect keeper("list ann") == CommandResult {
      stdout: listed("tides", next("t3"), "2026-03-07T20:09:40.000Z") + dunes_line,
    }
  })
}

test "a finished film leaves the list, and show still has it" with scenarios {
  with_keeper(() => {
    put_history("glen", Session("ann", "film", title: "glen").watch(10m, 96m, :playing))
    expect keeper("list ann") == CommandResult {}
    expect_shown("ann", "glen", [
      `{"episode":"film","finished":true,"position_ms":5760000,"watched_ms":5160000,`
        + `"stretches":[{"from":600000,"to":5760000}]}`,
    ])
  })
}

test "show gives each episode its own position, in the catalog's order" with scenarios {
  with_keeper(() => {
    later = Session("ann", "s1e1", start: march(4, "20:01"))
    put_history("harbor", Session("ann", "s1e2").begin(70s) + later.begin(30s))
    expect_shown("ann", "harbor", [
      `{"episode":"s1e1","finished":false,"position_ms":30000,"watched_ms":0,"stretches":[]}`,
      `{"episode":"s1e2","finished":false,"position_ms":70000,"watched_ms":0,"stretches":[]}`,
    ])
  })
}

test "show says which episodes are marked watched, even one that has had nothing else"
    with scenarios {
  with_keeper(() => {
    put_history("harbor", Session("ann").begin(30s))
    expect keeper("run", mark("ann", ["s1e2", "s1e1"], "watched")).exit_code == 0
    expect_shown("ann", "harbor", [
      `{"episode":"s1e1","finished":true,"marked":true,"position_ms":30000,"watched_ms":0,"stretches":[]}`,
      `{"episode":"s1e2","finished":true,"marked":true,"watched_ms":0,"stretches":[]}`,
    ])
  })
}

test "a damaged history doesn't hide the rest of the list" with scenarios {
  with_keeper(() => {
    put_finished_episode()
    write_file("db/ann/dunes.json", "")
    ran = keeper("list ann")
    expect ran.exit_code == 1 and ran.stdout == harbor_line
    expect ran.stderr.starts_with("keeper: the history of dunes for ann is damaged")
    expect keeper("show ann dunes").exit_code == 1
  })
}

test "a wrong store, title, viewer or catalog ends with 2" with scenarios {
  with_keeper(() => {
    expect keeper("list ann")
      == CommandResult { exit_code: 2, stderr: "keeper: \"db\": no such file or folder\n" }
    put_history("dunes", "")
    expect keeper("show ann other")
      == CommandResult { exit_code: 2, stderr: "keeper: other isn't in the catalog\n" }
    expect keeper("list ../ann").exit_code == 2
    write_file("catalog.json", "[]")
    expect keeper("list ann").exit_code == 2
  })
}

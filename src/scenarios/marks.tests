// Episodes that a viewer marks as watched or unwatched.
import server/scenarios { CommandResult }
import ./inputs { Session, march, mark, removal }
import ./machine { expect_shown, keeper, saves_of, with_keeper }
import ./outputs { caught_up, listed, next, no_place, removed, resume, urgent }

test "watched marks move viewers on, and show and list have them" with scenarios {
  with_keeper(() => {
    input = Session("ann").watch(15m, 25m)
      + mark("ann", ["s1e2", "s1e1", "s1e2"], "watched")
      + mark("bob", ["s1e2"], "watched")
      + mark("bob", ["s1e1"], "watched", march(5, "10:00"))
      + Session("cy", "s1e3").watch(0s, 10m)
      + mark("cy", ["s1e1"], "watched")
      + Session("di").watch(0s, 25m)
      + Session("di", "s1e2", "b", march(4, "21:00")).watch(0s, 25m)
      + Session("di", "s1e3", "c", march(4, "22:00")).watch(0s, 5m)
      + Session("di", "s1e1", "d", march(4, "23:00")).watch(0s, 3s)
      + mark("di", ["s1e1"], "watched")
      + Session("ed").watch(0s, 25m)
      + mark("ed", ["s1e2", "s1e3"], "watched")
      + mark("flo", ["film"], "watched", title: "dunes")
    expect saves_of(input) == [
      urgent("ann", next("s1e3")),
      urgent("bob", next("s1e3")),
      urgent("cy", resume("s1e3", 10m)),
      urgent("di", next("s1e3", 5m)),
      urgent("ed", next("s1e4")),
      urgent("flo", caught_up, "dunes"),
    ]
    expect_shown("ann", "harbor", [
      `{"episode":"s1e1","finished":true,"marked":true,"position_ms":1500000,`
        + `"watched_ms":600000,"stretches":[{"from":900000,"to":1500000}]}`,
      `{"episode":"s1e2","finished":true,"marked":true,"watched_ms":0,"stretches":[]}`,
    ])
    expect keeper("list bob")
      == CommandResult { stdout: listed("harbor", next("s1e3"), "2026-03-05T09:00:00.000Z") }
  })
}

test "unwatched marks forget whole sessions, and hold from one run to the next" with scenarios {
  with_keeper(() => {
    first = Session("ann").watch(0s, 25m)
      + mark("ann", ["s1e2", "s1e3"], "unwatched")
      + Session("ann", "s1e2", "b", march(4, "20:26")).watch(0s, 25m)
      + Session("bob").watch(0s, 20m, :paused)
      + mark("bob", ["s1e1"], "unwatched")
      + Session("bob").line(2, 14h, 20m)
      + Session("bob").line(3, 14h + 5m, 25m, :stopped)
      + Session("cy").watch(0s, 20m, :paused)
      + mark("cy", ["s1e1"], "unwatched")
      + Session("cy").line(2, 14h, 20m, :stopped)
      + Session("di", start: march(5, "09:00")).watch(0s, 10m)
      + mark("di", ["s1e1"], "unwatched", march(4, "20:00"))
    expect saves_of(first) == [
      urgent("ann", next("s1e2")),
      urgent("bob", next("s1e2")),
      urgent("cy", no_place),
      urgent("di", resume("s1e1", 10m)),
    ]

    second = mark("di", ["s1e1"], "unwatched", march(4, "20:00"))
      + mark("cy", ["s1e1"], "unwatched", march(5, "08:00"))
      + Session("ann", "s1e3", "c", march(4, "20:52")).watch(0s, 12m)
      + Session("ann", "s1e2", "d", march(5, "10:00")).watch(0s, 5m)
    expect saves_of(second) == [urgent("ann", resume("s1e2", 5m))]
    expect_shown("ann", "harbor", [
      `{"episode":"s1e1","finished":true,"position_ms":1500000,"watched_ms":1500000,`
        + `"stretches":[{"from":0,"to":1500000}]}`,
      `{"episode":"s1e2","finished":false,"position_ms":300000,"watched_ms":300000,`
        + `"stretches":[{"from":0,"to":300000}]}`,
      `{"episode":"s1e3","finished":false,"watched_ms":0,"stretches":[]}`,
    ])
  })
}

test "marks win ties, leave a removal alone, and skip nothing in a later rewatch" with scenarios {
  with_keeper(() => {
    input = mark("ann", ["s1e1"], "unwatched")
      + mark("ann", ["s1e1"], "watched")
      + Session("bob").watch(0s, 10m)
      + mark("bob", ["s1e1"], "watched", march(4, "20:10"))
      + Session("cy").watch(0s, 10m)
      + mark("cy", ["s1e1"], "unwatched", march(4, "20:10"))
      + Session("di").watch(0s, 10m)
      + removal("di", march(4, "21:00"))
      + mark("di", ["s1e1"], "watched")
      + Session("ed", "s1e2").watch(0s, 10m)
      + mark("ed", ["s1e1", "s1e2", "s1e3"], "watched", march(4, "21:00"))
      + Session("ed", "s1e1", "b", march(5, "09:00")).watch(0s, 25m)
      + Session("flo", start: march(5, "09:00")).watch(0s, 10m)
      + mark("flo", ["s1e1"], "watched", march(4, "20:00"))
    expect saves_of(input) == [
      urgent("ann", no_place),
      urgent("bob", next("s1e2")),
      urgent("cy", no_place),
      urgent("di", removed),
      urgent("ed", next("s1e2")),
      urgent("flo", resume("s1e1", 10m)),
    ]
  })
}

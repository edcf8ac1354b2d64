// When an episode or a film is finished, and what comes up next.
import server/scenarios
import ./inputs { Session, march }
import ./machine { expect_shown, keeper, saves_of, with_keeper }
import ./outputs { caught_up, next, resume, routine, urgent }

// A session of a film that's 100 minutes long and has no credits.
fn film(viewer: Str) -> Session { Session(viewer, "film", title: "dunes") }

fn all_but_ten_seconds(viewer: Str) -> Text { film(viewer).watch(0s, 100m - 10s, :playing) }

test "a skip to the credits finishes an episode, but not if either is a millisecond short"
    with scenarios {
  with_keeper(() => {
    var input = ""
    for (viewer, watched, stop) in [
      ("ann", 18m, 24m),
      ("bob", 18m - 1ms, 24m),
      ("cy", 18m, 24m - 1ms),
    ] {
      tv = Session(viewer)
      input += tv.watch(0s, watched, :playing) + tv.line(2, 18m + 10s, stop, :stopped)
    }

    expect saves_of(input) == [
      urgent("ann", next("s1e2")),
      urgent("bob", resume("s1e1", 24m)),
      urgent("cy", resume("s1e1", 24m - 1ms)),
    ]
  })
}

test "a film is finished though its stop is sent a second after it ends" with scenarios {
  with_keeper(() => {
    input = all_but_ten_seconds("ann") + film("ann").line(2, 100m + 1s, 100m, :stopped)
    expect saves_of(input) == [urgent("ann", caught_up, "dunes")]
    expect_shown("ann", "dunes", [
      `{"episode":"film","finished":true,"position_ms":6000000,"watched_ms":5990000,`
        + `"stretches":[{"from":0,"to":5990000}]}`,
    ])
  })
}

test "a film is finished by a stop in its last five seconds, or just past its end" with scenarios {
  with_keeper(() => {
    input = film("ann").watch(0s, 100m - 20ms)
      + film("bob").watch(0s, 100m + 20ms)
      + film("cy").watch(0s, 100m - 5s)
      + film("dee").watch(0s, 100m - 5001ms)
      + Session("eve", "r2", title: "reef").watch(0s, 10m - 3s)
      + Session("eve", "r1", "b", march(5, "20:00"), "reef").watch(0s, 10m - 2s)
    expect saves_of(input) == [
      urgent("ann", caught_up, "dunes"),
      urgent("bob", caught_up, "dunes"),
      urgent("cy", caught_up, "dunes"),
      urgent("dee", resume("film", 100m - 5001ms), "dunes"),
      urgent("eve", next("r2"), "reef"),
    ]
    expect_shown("bob", "dunes", [
      `{"episode":"film","finished":true,"position_ms":6000000,"watched_ms":6000000,`
        + `"stretches":[{"from":0,"to":6000000}]}`,
    ])
  })
}

test "a stop may be a second past the end and no more, and a look at the end finishes nothing"
    with scenarios {
  with_keeper(() => {
    input = all_but_ten_seconds("ann")
      + film("ann").line(2, 100m + 1s, 100m + 1s, :stopped)
      + film("bob").watch(100m - 10s, 100m - 1s)
      + all_but_ten_seconds("cy")
      + film("cy").line(2, 100m + 1001ms, 100m + 1001ms, :stopped)
    ran = keeper("run --writes-per-second 2", input)
    expect ran.exit_code == 1 and ran.stderr.contains("1 refused")
    expect ran.stdout
      == urgent("ann", caught_up, "dunes")
        + urgent("bob", resume("film", 100m - 1s), "dunes")
        + routine("cy", resume("film", 100m - 10s), "dunes")
  })
}

test "a rewatched ending that moves the card on is urgent, and the rest of its credits isn't"
    with scenarios {
  with_keeper(() => {
    rewatched = Session("ann", "s1e1", "a", march(4, "20:00")).watch(0s, 1450s)
      + Session("ann", "s1e2", "b", march(5, "20:00")).watch(0s, 1450s)
      + Session("ann", "s1e1", "c", march(6, "20:00")).watch(0s, 1450s)
    expect saves_of(rewatched) == [urgent("ann", next("s1e2"))]

    again = Session("ann", "s1e2", "a", march(7, "20:00"))
    credits = again.line(289, 1445s, 1445s) + again.line(290, 1450s, 1450s)
    expect saves_of(credits) == [urgent("ann", next("s1e3"))]

    ran = keeper("run --writes-per-second 2", credits + credits + again.line(291, 1455s, 1455s))
    expect ran.exit_code == 0 and ran.stdout == routine("ann", next("s1e3"))
    expect ran.stderr.contains("1 new, 4 repeated")
  })
}

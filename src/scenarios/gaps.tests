// What's watched when some of a session's reports are lost.
import server/scenarios
import ./inputs { Session, march, mark }
import ./machine { expect_shown, saves_of, with_keeper }
import ./outputs { next, resume, routine, urgent }

test "an episode is finished though most of its reports are lost" with scenarios {
  with_keeper(() => {
    tv = Session("ann")
    input = tv.watch(0s, 10s, :playing)
      + tv.line(3, 30s, 30s)
      + tv.line(4, 40s, 40s)
      + tv.line(145, 1450s, 1450s, :stopped)
    expect saves_of(input) == [urgent("ann", next("s1e2"))]
    expect_shown("ann", "harbor", [
      `{"episode":"s1e1","finished":true,"position_ms":1450000,"watched_ms":1450000,`
        + `"stretches":[{"from":0,"to":1450000}]}`,
    ])
  })
}

test "a gap goes by the leeway, the earlier report's state and speed, and its own session"
    with scenarios {
  with_keeper(() => {
    (drifting, slowing) = (Session("ann", "s1e1", "a"), Session("ann", "s1e2", "b"))
    (first, second) = (Session("ann", "s1e3", "c"), Session("ann", "s1e3", "d"))
    input = drifting.begin()
      + drifting.line(2, 20s, 20_500ms)
      + drifting.line(4, 40s, 41_001ms)
      + drifting.line(6, 60s, 60_501ms)
      + drifting.line(8, 80s, 80s)
      + slowing.line(0, 100s, 0s, speed_percent: 150)
      + slowing.line(2, 120s, 30s, speed_percent: 100)
      + slowing.line(4, 140s, 50s, :paused)
      + slowing.line(6, 160s, 70s)
      + first.line(1, 210s, 10s)
      + first.line(2, 220s, 20s)
      + second.line(4, 240s, 40s)
      + second.line(5, 250s, 50s)
    expect saves_of(input) == [routine("ann", resume("s1e3", 50s))]
    expect_shown("ann", "harbor", [
      `{"episode":"s1e1","finished":false,"position_ms":0,"watched_ms":40000,`
        + `"stretches":[{"from":0,"to":20500},{"from":41001,"to":60501}]}`,
      `{"episode":"s1e2","finished":false,"position_ms":0,"watched_ms":50000,`
        + `"stretches":[{"from":0,"to":50000}]}`,
      `{"episode":"s1e3","finished":false,"position_ms":50000,"watched_ms":20000,`
        + `"stretches":[{"from":10000,"to":20000},{"from":40000,"to":50000}]}`,
    ])
  })
}

test "a gap that finishes an episode is urgent, and leaves the resume point" with scenarios {
  with_keeper(() => {
    input = Session("ann").watch(360s, 1430s, :playing) + Session("ann").line(3, 1090s, 1450s)
    expect saves_of(input) == [urgent("ann", resume("s1e1", 1430s))]
    expect_shown("ann", "harbor", [
      `{"episode":"s1e1","finished":true,"position_ms":1430000,"watched_ms":1090000,`
        + `"stretches":[{"from":360000,"to":1450000}]}`,
    ])
  })
}

test "gaps are forgotten with their sessions, and count once where they overlap" with scenarios {
  with_keeper(() => {
    forgotten = Session("ann")
    tv = Session("ann", id: "b", start: march(4, "20:20"))
    phone = Session("ann", id: "c", start: march(4, "20:30"), device: "phone")
    input = forgotten.begin(600s)
      + forgotten.line(3, 30s, 630s, :stopped)
      + mark("ann", ["s1e1"], "unwatched", march(4, "20:10"))
      + tv.begin()
      + tv.line(4, 40s, 40s, :stopped)
      + phone.watch(20s, 30s, :playing)
      + phone.line(4, 40s, 60s, :stopped)
    expect saves_of(input) == [urgent("ann", resume("s1e1", 60s))]
    expect_shown("ann", "harbor", [
      `{"episode":"s1e1","finished":false,"position_ms":60000,"watched_ms":60000,`
        + `"stretches":[{"from":0,"to":60000}]}`,
    ])
  })
}

test "a later run takes back a saved gap's stretch when its report shows a pause" with scenarios {
  with_keeper(() => {
    tv = Session("ann")
    around = tv.begin() + tv.line(145, 1450s, 1450s, :stopped)
    expect saves_of(around) == [urgent("ann", next("s1e2"))]
    expect saves_of(tv.line(144, 1440s, 1440s)).size == 1
    expect saves_of(tv.line(1, 10s, 10s, :paused)).size == 1
    expect_shown("ann", "harbor", [
      `{"episode":"s1e1","finished":false,"position_ms":1450000,"watched_ms":20000,`
        + `"stretches":[{"from":0,"to":10000},{"from":1440000,"to":1450000}]}`,
    ])
  })
}

// Where a viewer resumes, when reports are lost, late or from several devices.
import server/scenarios { CommandResult }
import ./inputs { Session, march }
import ./machine { keeper, saves_of, with_keeper }
import ./outputs { listed, no_place, resume, routine, urgent }

fn first_ten_minutes() -> Text { Session("ann").watch(0s, 10m, :playing) }

test "a stop sets the resume point though the report before it is lost" with scenarios {
  with_keeper(() => {
    stop = Session("ann").line(3, 620s, 620s, :stopped)
    expect saves_of(first_ten_minutes() + stop) == [urgent("ann", resume("s1e1", 620s))]
    expect keeper("list ann") == CommandResult {
      stdout: listed("harbor", resume("s1e1", 620s), "2026-03-04T20:10:00.000Z"),
    }
  })
}

test "a stop sets the resume point after a drag during a pause, heard backward" with scenarios {
  with_keeper(() => {
    tv = Session("ann")
    backward = tv.line(3, 606s, 20m, :stopped)
      + tv.line(2, 605s, 20m, :paused)
      + tv.line(1, 10m, 10m, :paused)
      + tv.begin()
    expect saves_of(backward) == [urgent("ann", resume("s1e1", 20m))]
  })
}

test "a stop doesn't undo newer viewing, and gives no place to a session without any"
    with scenarios {
  with_keeper(() => {
    on_phone = Session("ann", start: march(4, "21:00"), device: "phone").watch(10m, 15m)
    late_stop = Session("ann").line(3, 3h, 620s, :stopped)
    lone_stop = Session("bob").line(7, 70s, 70s, :stopped)
    expect saves_of(first_ten_minutes() + on_phone + late_stop + lone_stop)
      == [urgent("ann", resume("s1e1", 15m)), urgent("bob", no_place)]
  })
}

test "a saved stop counts, urgently, when its session's viewing arrives" with scenarios {
  with_keeper(() => {
    expect saves_of(Session("ann").line(3, 620s, 620s, :stopped)) == [urgent("ann", no_place)]
    expect saves_of(first_ten_minutes()) == [urgent("ann", resume("s1e1", 620s))]
  })
}

test "neither a television left paused nor a clock set back undoes newer viewing" with scenarios {
  with_keeper(() => {
    left_paused = Session("bob").watch(0s, 10m, :paused)
      + Session("bob", start: march(4, "21:00"), device: "phone").watch(10m, 15m, :playing)
      + Session("bob").line(2, 3h, 10m, :paused)

    // Ann's clock goes back an hour after report 1, and her reports are heard backward.
    tv = Session("ann")
    set_back = tv.line(3, 1205s - 1h, 1205s)
      + tv.line(2, 605s - 1h, 605s)
      + tv.line(1, 10m, 10m)
      + tv.begin()
    expect saves_of(left_paused + set_back)
      == [routine("bob", resume("s1e1", 15m)), routine("ann", resume("s1e1", 1205s))]
  })
}

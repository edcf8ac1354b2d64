// The order and the pace of writes, while the backlog has room.
import server/scenarios { set_disk_fault, start_command, wait }
import ./inputs { Session, first_reports }
import ./machine { places, start_slow_worker, with_keeper }
import ./outputs { resume, routine, urgent }

test "a stop is saved ahead of earlier progress, at the store's pace" with scenarios {
  with_keeper(() => {
    worker = start_slow_worker()
    worker.type_text(Session("ann").begin())
    wait(300ms)
    worker.type_text(Session("bob").watch(0s, 5s, :playing) + Session("bob").line(2, 10s, 10s))
    worker.type_text(Session("cy").watch(20s, 25s))
    var expected = ""
    for save in [
      routine("ann", resume("s1e1", 0s)),
      urgent("cy", resume("s1e1", 25s)),
      routine("bob", resume("s1e1", 10s)),
    ] {
      wait(500ms)
      expected += save
      expect worker.stdout() == expected
      wait(500ms)
    }

    worker.close_input()
    expect worker.wait_for_exit(1s) == 0
    expect worker.stderr()
      == "keeper: reports: 6 new, 0 repeated, 0 refused; writes: 3; unsaved: 0\n"
  })
}

test "stops go first under steady overload, if the backlog can hold every viewer" with scenarios {
  with_keeper(() => {
    worker = start_slow_worker("--max-waiting 30")
    for second in 0..10 {
      elapsed = 1s * second
      progress = List.filled_by(20, i => Session("v{i}").line(second, elapsed, elapsed)).join("")
      stop = Session("v{19 - second}", device: "phone").line(0, elapsed, 0s, :stopped)
      worker.type_text(progress + stop)
      wait(1s)
    }

    // The store was free when the very first line came, so that one didn't have to wait.
    wait(500ms)
    saves = worker.stdout().lines()
    expect saves.size == 11
    for second, save in saves[1..] {
      expect save.starts_with("\{\"viewer\":\"v{19 - second}\"") and save.contains("urgent")
    }
  })
}

test "eight writers together keep to a rate that doesn't divide a second" with scenarios {
  with_keeper(() => {
    rate = each(3, 7, 30)
    worker = start_command("run --writes-per-second {rate} {places}")
    wait(1s)
    worker.type_text(first_reports(2 * rate))
    while worker.stdout() == "" { wait(1ms) }
    wait(999ms)
    expect worker.stdout().lines().size == rate
  })
}

test "a slow write doesn't hold up the next one" with scenarios {
  with_keeper(() => {
    worker = start_slow_worker()
    set_disk_fault(:slow(5s))
    worker.type_text(Session("ann").begin())
    wait(100ms)
    worker.type_text(Session("bob").begin(0s, :stopped))
    while worker.stdout() == "" { wait(100ms) }
    wait(1100ms)
    expect worker.stdout().lines().size == 2
  })
}

test "a run that follows another keeps to the rate, even after a kill" with scenarios {
  with_keeper(() => {
    first = start_command("run --writes-per-second 1 {places}")
    first.type_text(Session("ann").begin())
    while first.stdout() == "" { wait(1ms) }
    if each(true, false) { first.close_input() } else { first.signal(:kill) }
    expect first.wait_for_exit(100ms) is not none

    second = start_command("run --writes-per-second 1 {places}")
    second.type_text(Session("bob").begin())
    wait(999ms)
    expect second.stdout() == ""
    wait(100ms)
    expect second.stdout() == routine("bob", resume("s1e1", 0s))
  })
}

// What reaches the store when feeds and commands run at once, and when the machine fails.
import server/scenarios {
  CommandResult, check_all_or_nothing, check_concurrent, power_loss, set_disk_fault, start_command,
  wait, write_file,
}
import ./inputs { Session }
import ./machine { keeper, places, watched, with_keeper }
import ./outputs { resume, urgent }

// Three viewers each watch 0 to 10 s and 50 to 60 s. The two feeds share out the reports of each
// session, one of them backward, and both have the stops.
fn write_two_feeds() {
  var odd = "", even = ""
  for viewer in ["ann", "bob", "cy"] {
    tv = Session(viewer)
    stop = tv.line(3, 25s, 60s, :stopped)
    even += tv.begin() + tv.line(2, 15s, 50s) + stop
    odd += stop + tv.line(1, 10s, 10s)
  }

  write_file("even", even)
  write_file("odd", odd)
}

fn expect_two_feeds_saved() {
  for viewer in ["ann", "bob", "cy"] {
    expect watched(viewer) == `[{"from":0,"to":10000},{"from":50000,"to":60000}]`
    expect keeper("list {viewer}").stdout.contains(`"position_ms":60000`)
  }
}

test "feeds that are read at once make one history, however little may wait" with scenarios {
  with_keeper(() => {
    write_two_feeds()
    options = "--max-waiting {each(1, 2, 100)} --writes-per-second {each(1, 1_000_000)}"
    if each(true, false) { set_disk_fault(:slow(300ms)) }
    expect keeper("run even odd {options}").exit_code == 0
    expect_two_feeds_saved()
  })
}

test "a second worker is turned away" with scenarios {
  with_keeper(() => {
    worker = start_command("run {places}")
    wait(1s)
    expect keeper("run")
      == CommandResult { exit_code: 2, stderr: "keeper: another worker is using this store\n" }
    worker.close_input()
    expect worker.wait_for_exit(1s) == 0
  })
}

test "a list that's read during a save is the old one or the new one" with scenarios {
  with_keeper(() => {
    expect keeper("run", Session("ann").begin()).exit_code == 0
    write_file("feed", Session("ann").line(1, 10s, 10s, :stopped))
    check_concurrent("run feed {places}", "list ann {places}")
  })
}

test "updates wait out a full disk" with scenarios {
  with_keeper(() => {
    worker = start_command("run {places}")
    wait(1s)
    set_disk_fault(:full)
    worker.type_text(Session("ann").begin())
    wait(10m)
    worker.type_text(Session("ann").line(1, 10s, 10s, :stopped))
    wait(1m)
    expect worker.stdout() == "" and worker.stderr().contains("couldn't save")

    set_disk_fault(:ok)
    worker.close_input()
    expect worker.wait_for_exit(31s) == 0 and worker.stdout() == urgent("ann", resume("s1e1", 10s))
  })
}

test "a disk that stays full after the input ends is reported" with scenarios {
  with_keeper(() => {
    worker = start_command("run {places}")
    wait(1s)
    set_disk_fault(:full)
    worker.type_text(Session("ann").begin())
    worker.close_input()
    expect worker.wait_for_exit(20s) == 1
    expect worker.stderr().contains("gave up on saving the history of harbor for ann")
    expect worker.stderr().ends_with("writes: 0; unsaved: 1\n")
  })
}

test "whatever fails, success means saved, and sending the feeds again mends the rest"
    with scenarios {
  with_keeper(() => {
    write_two_feeds()
    var exit_code = -1
    simulate(() => { exit_code = keeper("run even odd --max-waiting 2").exit_code })
    if exit_code == 0 {
      power_loss()
      expect_two_feeds_saved()
    }

    expect keeper("run even odd").exit_code == 0
    expect_two_feeds_saved()
  })
}

test "whatever fails, a history is the old one or the new one" with scenarios {
  with_keeper(() => {
    expect keeper("run", Session("ann").begin()).exit_code == 0
    write_file("feed", Session("ann").line(1, 10s, 10s, :stopped))
    check_all_or_nothing("run feed {places}", reads: ["show ann harbor {places}"])
  })
}

// How a worker ends when it's sent a signal or loses its output.
import unix
import server/scenarios { HostProcess, set_disk_fault, start_command, wait }
import ./inputs { Session, first_reports }
import ./machine { places, start_slow_worker, with_keeper }
import ./outputs { resume, routine, urgent }

// Starts a worker with one write a second, and leaves it with bob's progress and cy's stop unsaved.
fn start_busy_worker(options: Str = "") -> HostProcess {
  worker = start_slow_worker(options)
  worker.type_text(Session("ann").begin())
  wait(300ms)
  worker.type_text(Session("bob").begin() + Session("cy").watch(0s, 5s))
  wait(200ms)
  worker
}

test "a signal stops the feeds, and what's waiting is still saved" with scenarios {
  with_keeper(() => {
    (signal, exit_code) = each((unix.SignalKind.term, 143), (:int, 130), (:hup, 129))
    worker = start_busy_worker()
    worker.signal(signal)
    expect worker.wait_for_exit(5s) == exit_code
    expect worker.stderr()
      == "keeper: stdin: stopped after line 4\n"
        + "keeper: reports: 4 new, 0 repeated, 0 refused; writes: 3; unsaved: 0\n"
  })
}

test "a short grace period goes to the stop, and the loss is reported" with scenarios {
  with_keeper(() => {
    worker = start_busy_worker("--grace 1s")
    if each(true, false) { worker.close_input() }
    worker.signal(:term)
    expect worker.wait_for_exit(1200ms) == 1
    expect worker.stdout() == routine("ann", resume("s1e1", 0s)) + urgent("cy", resume("s1e1", 5s))
    expect worker.stderr().ends_with("writes: 2; unsaved: 1\n")
  })
}

test "a write that's cut off by the end of the grace period is counted as unsaved" with scenarios {
  with_keeper(() => {
    worker = start_slow_worker("--grace 1s")
    set_disk_fault(:slow(2s))
    worker.type_text(Session("ann").begin())
    wait(100ms)
    worker.signal(:term)
    expect worker.wait_for_exit(10s) == 1 and worker.stdout() == ""
    expect worker.stderr().ends_with("writes: 0; unsaved: 1\n")
  })
}

test "a save that ends with the grace period is printed, or the loss is reported" with scenarios {
  with_keeper(() => {
    worker = start_slow_worker("--grace {each(0..40) * 50}ms")
    set_disk_fault(:slow(100ms))
    worker.type_text(Session("ann").begin())
    wait(10ms)
    worker.signal(:term)
    exit_code = worker.wait_for_exit(10s)
    if worker.stdout() == routine("ann", resume("s1e1", 0s)) {
      expect exit_code == 143
    } else {
      expect exit_code == 1
      expect worker.stderr().contains("no longer being printed")
        == worker.stderr().ends_with("writes: 1; unsaved: 0\n")
    }
  })
}

test "a second signal ends the grace period" with scenarios {
  with_keeper(() => {
    worker = start_busy_worker()
    for _ in 0..2 {
      worker.signal(:int)
      wait(100ms)
    }

    expect worker.exit_code() == 1 and worker.stderr().ends_with("writes: 1; unsaved: 2\n")
  })
}

// Closing a terminal sends one SIGHUP from the shell and another from the kernel.
test "a second SIGHUP doesn't lose the stops that are waiting" with scenarios {
  with_keeper(() => {
    worker = start_command("run {places}")
    for i in 0..50 { worker.type_text(Session("v{i}").watch(0s, 5s)) }

    wait(1s)
    for _ in 0..2 {
      worker.signal(:hup)
      wait(1ms)
    }

    expect worker.wait_for_exit(5s) == 129 and worker.stderr().ends_with("unsaved: 0\n")
    expect worker.stdout().count(`"position_ms":5000`) == 50
  })
}

table StopSignal | kind: unix.SignalKind {
  hup            | :hup
  int            | :int
  term           | :term
}

// What's sent in each second after the first signal.
type LaterSignals = List<StopSignal?> where it.size <= 8

test "saving goes on for just the grace period, unless SIGINT or SIGTERM cuts it short" (
  first: StopSignal,
  later: LaterSignals,
) with scenarios {
  with_keeper(() => {
    worker = start_slow_worker("--grace 5200ms")
    worker.type_text(first_reports(20))
    wait(500ms)
    worker.signal(first.kind)

    seconds = min(later.find_where(sent => sent is some(:int | :term)) else 5, 5) + 1
    for second in 0..seconds {
      wait(100ms)
      expect worker.exit_code() is none
      if later.get(second) is some(some(sent)) { worker.signal(sent.kind) }
      wait(900ms)
    }

    // One write was made before the first signal, and one in each whole second after it.
    expect worker.exit_code() == 1
    expect worker.stderr().ends_with("writes: {seconds}; unsaved: {20 - seconds}\n")
  })
}

test "saving goes on when nobody is reading the output" with scenarios {
  with_keeper(() => {
    worker = start_busy_worker()
    worker.close_output()
    worker.close_input()
    expect worker.wait_for_exit(5s) == 1 and worker.stderr().ends_with("writes: 3; unsaved: 0\n")
  })
}

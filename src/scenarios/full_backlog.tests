// What happens to the feeds, and what the operator is told, when --max-waiting is reached.
import server/scenarios { CommandResult, set_disk_fault, start_command, wait, write_file }
import ./inputs { Session, first_reports }
import ./machine { MaxWaiting, keeper, places, with_keeper }
import ./outputs { resume, routine }

fn pause_notice(max_waiting: Int) -> Text {
  "keeper: the feeds are paused, because the backlog is full (--max-waiting {max_waiting})\n"
}

// The feed is read in order, so the stop has to wait until all that precedes it fits in the
// backlog.
test "a full backlog holds a stop up, but only until there's room for it" with scenarios {
  with_keeper(() => {
    (max_waiting, writes_ahead) = each((1, 20), (5, 16), (20, 1), (21, 0))
    write_file("feed", first_reports(20) + Session("ann").begin(0s, :stopped))
    ran = keeper("run feed --writes-per-second 1 --max-waiting {max_waiting}")
    saves = ran.stdout.lines()
    expect ran.exit_code == 0 and saves.size == 21
    expect saves.find_where(save => save.contains(`"viewer":"ann"`)) == writes_ahead
  })
}

test "a full backlog is reported once it makes a report wait, and isn't a failure" with scenarios {
  with_keeper(() => {
    viewers = ["ann", "bob", "cy"]
    input = viewers.map(viewer => Session(viewer).begin()).join("")
    (max_waiting, notice) = each((1, pause_notice(1)), (2, pause_notice(2)), (3, ""))
    expect keeper("run --writes-per-second 2 --max-waiting {max_waiting}", input) == CommandResult {
      stdout: viewers.map(viewer => routine(viewer, resume("s1e1", 0s))).join(""),
      stderr: notice + "keeper: reports: 3 new, 0 repeated, 0 refused; writes: 3; unsaved: 0\n",
    }
  })
}

type Files = Int where 1 <= it <= 4
type Burst = Int where 0 <= it <= 70  // At a write a second, some take over a minute to save.
type Lull = Int where 1 <= it <= 130

// Some new viewers report on standard input, and then this many seconds pass.
data Spell { viewers: Burst, is_disk_full: Bool, seconds: Lull }

type Spells = List<Spell> where it.size <= 4

test "the operator hears of waiting reports at once and every minute, and at no other time" (
  max_waiting: MaxWaiting,
  files: Files,
  spells: Spells,
) with scenarios {
  with_keeper(() => {
    feeds = List.filled_by(files, i => "f{i}")
    for feed in feeds { write_file(feed, Session(feed).begin()) }
    worker = start_command(
      "run - {feeds.join(" ")} --writes-per-second 1 --max-waiting {max_waiting} {places}"
    )

    // Each report is of a new viewer, so one has to wait if more are unsaved than the backlog
    // holds.
    var sent: Int = files, told = 0, since_told = 60
    for spell in [Spell { viewers: 0, is_disk_full: false, seconds: 1 }] + spells {
      set_disk_fault(if spell.is_disk_full { :full } else { :ok })
      worker.type_text(List.filled_by(spell.viewers, i => Session("v{sent + i}").begin()).join(""))
      sent += spell.viewers
      for _ in 0..spell.seconds {
        was_waiting = sent - worker.stdout().count("\n") > max_waiting
        wait(1s)
        since_told += 1
        notices = worker.stderr().count(pause_notice(max_waiting))
        if notices > told {
          expect notices == told + 1 and was_waiting and since_told >= 60
          (told, since_told) = (notices, 0)
        }

        if sent - worker.stdout().count("\n") > max_waiting { expect since_told <= 60 }
      }
    }
  })
}

test "every line that was read is saved or counted, even with a full backlog" with scenarios {
  with_keeper(() => {
    write_file("feed", first_reports(1500))
    worker = start_command("run feed --writes-per-second 1 --max-waiting 2 --grace 1s {places}")
    wait(1500ms)
    worker.signal(:term)
    expect worker.wait_for_exit(2s) == 1

    // Two were saved. Three are in the backlog, 1,024 in the queue and one in the reader's hands.
    expect worker.stderr()
      == pause_notice(2)
        + "keeper: feed: stopped after line 1030\n"
        + "keeper: reports: 5 new, 0 repeated, 0 refused; writes: 2; unsaved: 1028\n"
  })
}

test "a worker whose backlog can't move stops after an hour" with scenarios {
  with_keeper(() => {
    worker = start_command("run --max-waiting 1 {places}")
    wait(1s)
    set_disk_fault(:full)
    worker.type_text(first_reports(3))
    expect worker.wait_for_exit(59m) is none
    expect worker.wait_for_exit(2m) == 1
    expect worker.stderr().count(pause_notice(1)) == 60
    expect worker.stderr().contains("stopping, because the backlog has been full")
    expect worker.stderr().ends_with("writes: 0; unsaved: 3\n")
  })
}

// Reports that are sent again.
import json
import server/scenarios { CommandResult, read_file, start_command, wait, write_file }
import ./inputs { Session }
import ./machine {
  HistoryFile, MaxWaiting, history_from, keeper, places, put_history, watched, with_keeper,
}
import ./outputs { resume, urgent }

test "a later run carries on a session, and repeats cost no writes" with scenarios {
  with_keeper(() => {
    (first, second) = (Session("ann").begin(), Session("ann").line(1, 10s, 10s, :stopped))
    expect keeper("run", first).exit_code == 0
    expect keeper("run", second).stdout == urgent("ann", resume("s1e1", 10s))
    expect watched("ann") == `[{"from":0,"to":10000}]`
    expect keeper("run -", second + first) == CommandResult {
      stderr: "keeper: reports: 0 new, 2 repeated, 0 refused; writes: 0; unsaved: 0\n",
    }
  })
}

type Third = u32 where it <= 2
type Sendings = List<(Third, Third, Bool)> where it.size <= 24

test "repeats among new reports cause no write and undo none, whenever the saves come" (
  max_waiting: MaxWaiting,
  sendings: Sendings,
) with scenarios {
  with_keeper(() => {
    worker = start_command("run --max-waiting {max_waiting} {places}")
    var heard = Map<u32, Text>(), new = 0
    for (viewer, seq, waits_for_saves) in sendings {
      elapsed = 10s * Int(seq)
      line = Session("v{viewer}").line(seq, elapsed, elapsed)
      edit own = heard.get_or_insert(viewer, "")
      if not own.contains(line) {
        own += line
        new += 1
      }

      worker.type_text(line)
      if waits_for_saves { wait(1s) }
    }

    worker.close_input()
    expect worker.wait_for_exit(5s) == 0 and worker.stdout().lines().size <= new
    expect worker.stderr().contains("{new} new, {sendings.size - new} repeated")
    for viewer, own in heard {
      file = read_file("db/v{viewer}/harbor.json") else ""
      expect json.decode_saved<HistoryFile>(file).history == history_from(own)
    }
  })
}

test "a history that's damaged after a repeat is still left alone" with scenarios {
  with_keeper(() => {
    ann = Session("ann")
    put_history("harbor", ann.begin())
    worker = start_command("run {places}")
    worker.type_text(ann.begin())
    wait(1s)
    write_file("db/ann/harbor.json", "")
    worker.type_text(ann.line(1, 5s, 5s))
    worker.close_input()
    expect worker.wait_for_exit(1s) == 1 and read_file("db/ann/harbor.json") == ""
  })
}

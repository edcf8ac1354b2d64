// Lines and feeds that a worker can't take, and how it goes on without them.
import server/scenarios { read_file, start_command, wait, write_file }
import ./inputs { Session, mark, march }
import ./machine { keeper, places, with_keeper }
import ./outputs { resume, routine }

const past_the_end = 25m + 2s

test "a bad line, a missing feed and a damaged history are named, and the rest is saved"
    with scenarios {
  with_keeper(() => {
    (ann, bob) = (Session("ann"), Session("bob"))
    write_file("db/bob/harbor.json", "")
    write_file("feed", "\n" + ann.begin(past_the_end) + bob.begin() + ann.begin(3s))
    ran = keeper("run missing feed")
    expect ran.exit_code == 1 and ran.stdout == routine("ann", resume("s1e1", 3s))
    expect ran.stderr.lines().sorted() == [
      `keeper: "missing": no such file or folder`,
      "keeper: feed, line 2: the position is past the end of the episode",
      "keeper: feed, line 3: the history of harbor for bob is damaged: must be JSON, but is empty",
      "keeper: reports: 1 new, 0 repeated, 2 refused; writes: 1; unsaved: 0",
    ]
    expect read_file("db/bob/harbor.json") == ""
  })
}

test "a line that goes on and on is refused before it ends, and the feed carries on"
    with scenarios {
  with_keeper(() => {
    worker = start_command("run {places}")
    worker.type_text("x".repeat(3 << 20))
    wait(1s)
    expect worker.stderr() == "keeper: stdin, line 1: the line is longer than 1 MiB\n"

    worker.type_text(
      Session("ann").begin() + Session("bob").begin(past_the_end) + Session("cy").begin()
    )
    worker.close_input()
    expect worker.wait_for_exit(1s) == 1 and worker.stdout() == routine("cy", resume("s1e1", 0s))
    expect worker.stderr().contains("stdin, line 2: the position is past the end")
  })
}

test "a line may be 1 MiB with its ending, and no more" with scenarios {
  with_keeper(() => {
    (excess, refused) = each((0, 0), (1, 1))
    longest = Session("ann").begin().pad_start((1 << 20) + excess)
    write_file("feed", longest + Session("bob").begin())
    expect keeper("run feed").stderr.contains("{2 - refused} new, 0 repeated, {refused} refused")
  })
}

test "a signal or the end of the feed ends a line that's too long" with scenarios {
  with_keeper(() => {
    worker = start_command("run {places}")
    worker.type_text("x".repeat(2 << 20))
    wait(1s)
    if each(true, false) { worker.close_input() } else { worker.signal(:term) }
    expect worker.wait_for_exit(1s) == 1
    expect worker.stderr().ends_with("0 new, 0 repeated, 1 refused; writes: 0; unsaved: 0\n")
  })
}

test "a report is refused if it's dated too far ahead of the worker's own clock" with scenarios {
  with_keeper(() => {
    now = Clock.now()
    input = Session("ann", start: now + 310s).begin() + Session("bob", start: now + 290s).begin()
    ran = keeper("run", input)
    expect ran.exit_code == 1 and ran.stdout == routine("bob", resume("s1e1", 0s))
    expect ran.stderr.starts_with("keeper: stdin, line 1: the time is more than 5 minutes")
  })
}

test "a mark that's wrong in any part is refused whole" with scenarios {
  with_keeper(() => {
    next_century = march(5, "09:00") + 24h * 36_500
    input = mark("ann", ["s1e1", "s1e9"], "watched")
      + mark("ann", [], "watched")
      + mark("ann", ["s1e1"], "seen")
      + mark("ann", ["s1e1"], "unwatched", next_century)
      + mark("ann", ["s1e1"], "watched", title: "nowhere")
      + Session("ann").watch(0s, 10m, :playing)
    ran = keeper("run --writes-per-second 2", input)
    expect ran.exit_code == 1 and ran.stderr.contains("2 new, 0 repeated, 5 refused")
    expect ran.stdout == routine("ann", resume("s1e1", 10m))
  })
}

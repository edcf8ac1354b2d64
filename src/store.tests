import format
import system { FakeDisk }
import ./cards
import ./progress
import ./helpers { harbor, history_of, in_seconds, mark, report }

with Fs, Disk, FileInfo, FileControl = FakeDisk.new()

fn test_store() -> Store { Store { folder: "db" } }
fn key_of(viewer: Str) -> Key { Key { viewer, title: "harbor" } }

test "a history reads back as it was saved" (
  samples: List<reports.Sample>,
  removed_at: Moment,
  marks: List<(reports.Status, Moment)>,
) {
  var history = history_of(samples.map(sample => reports.Playback {
    ..report(0, 0, 0),
    sample: format.Flat(sample),
  }))

  _ = history.remove(removed_at)
  for (status, at) in marks { _ = history.mark(reports.Mark { ..mark(status, 0), at }) }
  test_store().save(key_of("ann"), history)
  expect test_store().load(key_of("ann")) == history
  expect test_store().load(key_of("bob")) == History()
}

// A television's reports 1 and 2, at 10 s and 20 s, as the first build saved them.
fn load_first_layout() -> History {
  resume = `{"at":"1970-01-01T00:00:20.000Z","device":"tv","session":"s","seq":2,"episode":"e1",`
    + `"position_ms":20000}`
  session = `{"seen":{"spans":[{"from":1,"to":3}]},"loose_ends":[`
    + `{"seq":1,"at":"1970-01-01T00:00:10.000Z","position_ms":10000,"state":"playing"},`
    + `{"seq":2,"at":"1970-01-01T00:00:20.000Z","position_ms":20000,"state":"playing"}]}`
  file = `{"viewer":"ann","title":"harbor","history":{"resume":RESUME,"episodes":{"e1":{`
    + `"watched":{"spans":[{"from":10000,"to":20000}]},"resume":RESUME,"sessions":{"tv/s":SESSION}}}}}`
  io.make_folders("db/ann")
  io.save("db/ann/harbor.json", file.replace("RESUME", resume).replace("SESSION", session))
  test_store().load(key_of("ann"))
}

// A history of one episode as JSON, up to where it says which session watched what.
fn without_shares(history: History) -> Text { copy json.encode(history).cut_text(`"shares"`).0 }

test "a history in the first saved layout is read, and its session carries on" {
  var history = load_first_layout()
  _ = history.play(report(0, 0, 0))
  expect history.resume?.position_ms == 20_000
  _ = history.play(report(3, 30, 30))
  fresh = history_of([report(0, 0, 0), report(1, 10, 10), report(2, 20, 20), report(3, 30, 30)])
  expect without_shares(history) == without_shares(fresh)
}

test "a new stop moves a resume point that was saved in the first layout" {
  var history = load_first_layout()
  if each(true, false) { _ = history.play(report(0, 0, 0)) }
  _ = history.play(report(4, 9000, 40, :stopped))
  expect history.resume?.position_ms == 40_000 and history.resume?.at == Moment.from_seconds(20)
}

test "an episode that an earlier build saved as finished is still finished" {
  resume = `{"at":"1970-01-01T00:09:00.000Z","goes_on":true,"device":"tv","session":"s","seq":4,`
    + `"episode":"e1","position_ms":5000}`
  file = `{"viewer":"ann","title":"harbor","history":{"resume":RESUME,"episodes":{"e1":{`
    + `"watched":{"spans":[{"from":0,"to":10000},{"from":30000,"to":80000}]},"resume":RESUME,`
    + `"sessions":{"tv/s":{"seen":{"spans":[{"from":0,"to":5}]}}},"left_off":{"tv/s":RESUME}}}}}`
  io.make_folders("db/ann")
  io.save("db/ann/harbor.json", file.replace("RESUME", resume))

  history = test_store().load(key_of("ann"))
  expect cards.has_finished(history, harbor().episodes[0]) and history.resume?.position_ms == 5000
  test_store().save(key_of("ann"), history)
  expect test_store().load(key_of("ann")) == history
}

// A phone's first 40 s, and a television's next 50 s, as they were saved before there were marks.
fn load_second_layout() -> History {
  on_phone = `{"at":"1970-01-01T00:00:40.000Z","goes_on":false,"device":"phone","session":"s",`
    + `"seq":1,"episode":"e1","position_ms":40000}`
  on_tv = `{"at":"1970-01-01T00:02:30.000Z","goes_on":false,"device":"tv","session":"s",`
    + `"seq":1,"episode":"e1","position_ms":90000}`
  file = `{"viewer":"ann","title":"harbor","history":{"resume":ON_TV,`
    + `"pressed_play_at":"1970-01-01T00:01:40.000Z","episodes":{"e1":{"stet_version":2,`
    + `"watched":{"spans":[{"from":0,"to":90000}]},"furthest_ms":90000,"resume":ON_TV,"sessions":{`
    + `"phone/s":{"seen":{"spans":[{"from":0,"to":2}]},"loose_ends":[{"seq":1,`
    + `"at":"1970-01-01T00:00:40.000Z","position_ms":40000,"state":"stopped","speed_percent":100}]},`
    + `"tv/s":{"seen":{"spans":[{"from":0,"to":2}]},"loose_ends":[{"seq":1,`
    + `"at":"1970-01-01T00:02:30.000Z","position_ms":90000,"state":"paused","speed_percent":100}]}},`
    + `"left_off":{"phone/s":ON_PHONE,"tv/s":ON_TV},`
    + `"stops":{"phone/s":{"seq":1,"position_ms":40000}}}}}}`
  io.make_folders("db/ann")
  io.save("db/ann/harbor.json", file.replace("ON_PHONE", on_phone).replace("ON_TV", on_tv))
  test_store().load(key_of("ann"))
}

test "a history from before marks has all that it had, and reads back once it's saved again" {
  history = load_second_layout()
  fresh = history_of([
    report(0, 0, 0, device: "phone"),
    report(1, 40, 40, :stopped, "phone"),
    report(0, 100, 40),
    report(1, 150, 90, :paused),
  ])
  expect without_shares(history) == without_shares(fresh)
  test_store().save(key_of("ann"), history)
  expect test_store().load(key_of("ann")) == history
}

test "what an episode had before marks is kept or forgotten together, by its latest viewing then" {
  var history = load_second_layout()
  (at, expected) = each((149, [(0, 90), (95, 100)][..]), (150, [(95, 100)][..]))
  _ = history.play(report(0, 500, 95, device: "tablet"))
  _ = history.play(report(1, 505, 100, device: "tablet"))
  test_store().save(key_of("ann"), history)
  history = test_store().load(key_of("ann"))
  _ = history.mark(mark(:unwatched, at))
  expect in_seconds(history.episodes["e1"].progress.watched) == expected
}

test "an old episode that's marked unwatched stays so when its late reports arrive" {
  var history = each(load_first_layout(), load_second_layout())
  _ = history.mark(mark(:unwatched, 150))
  for late in [report(0, 0, 0), report(3, 9000, 20, :stopped)] { _ = history.play(late) }
  expect history.episodes["e1"].progress == progress.Progress {} and history.resume is none
}

// A phone's session that was marked unwatched, and a television's after it, as they were saved
// before gaps counted. Each has a steady gap.
fn load_third_layout() -> History {
  on_phone = `{"at":"1970-01-01T00:00:00.000Z","goes_on":true,"device":"phone","session":"s",`
    + `"seq":0,"episode":"e1","position_ms":90000}`
  viewed = `{"at":"1970-01-01T00:01:50.000Z","goes_on":false,"device":"tv","session":"s",`
    + `"seq":1,"episode":"e1","position_ms":10000}`
  stopped = viewed.replace(`"seq":1`, `"seq":4`).replace("10000", "85000")
  share = `{"watched":{"spans":[{"from":0,"to":10000}]},"furthest_ms":85000}`
  file = `{"viewer":"ann","title":"harbor","history":{"resume":STOPPED,`
    + `"pressed_play_at":"1970-01-01T00:01:40.000Z","episodes":{"e1":{"stet_version":3,`
    + `"progress":SHARE,"resume":STOPPED,"unwatched_mark":"1970-01-01T00:00:50.000Z","sessions":{`
    + `"phone/s":{"seen":{"spans":[{"from":0,"to":1},{"from":2,"to":3}]},"loose_ends":[`
    + `{"seq":0,"at":"1970-01-01T00:00:00.000Z","position_ms":90000,"state":"playing"},`
    + `{"seq":2,"at":"1970-01-01T00:00:10.000Z","position_ms":100000,"state":"playing"}]},`
    + `"tv/s":{"seen":{"spans":[{"from":0,"to":2},{"from":4,"to":5}]},"loose_ends":[`
    + `{"seq":1,"at":"1970-01-01T00:01:50.000Z","position_ms":10000,"state":"playing"},`
    + `{"seq":4,"at":"1970-01-01T00:03:05.000Z","position_ms":85000,"state":"stopped"}]}},`
    + `"left_off":{"phone/s":ON_PHONE,"tv/s":VIEWED},"stops":{"tv/s":{"seq":4,"position_ms":85000}},`
    + `"shares":{"phone/s":{"watched":{"spans":[]},"furthest_ms":100000},"tv/s":SHARE}}}}}`
  with_places =
    file.replace("ON_PHONE", on_phone).replace("VIEWED", viewed).replace("STOPPED", stopped)
  io.make_folders("db/ann")
  io.save("db/ann/harbor.json", with_places.replace("SHARE", share))
  test_store().load(key_of("ann"))
}

test "the gaps of a history from before they counted do now, in the sessions that count" {
  var history = load_third_layout()
  var fresh = history_of([
    report(0, 0, 90, device: "phone"),
    report(2, 10, 100, device: "phone"),
    report(0, 100, 0),
    report(1, 110, 10),
    report(4, 185, 85, :stopped),
  ])
  _ = fresh.mark(mark(:unwatched, 50))
  expect history == fresh and in_seconds(history.episodes["e1"].progress.watched) == [(0, 85)]

  _ = history.play(report(2, 120, 80))
  expect in_seconds(history.episodes["e1"].progress.watched) == [(0, 10)]
}

test "a title that an earlier build kept gone for a lost report is judged afresh" {
  (removed_at, is_gone) = each(("00:00:09", false), ("00:00:10", true))
  _ = load_first_layout()
  removal = `"history":{"removed_at":"1970-01-01TTIME.000Z",`.replace("TIME", removed_at)
  io.save("db/ann/harbor.json", io.read_text("db/ann/harbor.json").replace(`"history":{`, removal))

  var history = test_store().load(key_of("ann"))
  expect history.is_removed() == is_gone and history.resume?.position_ms == 20_000
  test_store().save(key_of("ann"), history)
  expect test_store().load(key_of("ann")) == history

  _ = history.play(report(0, 0, 0))
  expect history.is_removed()
}

test "taking back a gap's stretch leaves what an episode had before marks" {
  var history = load_second_layout()
  _ = history.play(report(0, 500, 80, device: "tablet"))
  _ = history.play(report(2, 520, 100, device: "tablet"))
  expect in_seconds(history.episodes["e1"].progress.watched) == [(0, 100)]
  _ = history.play(report(1, 510, 0, device: "tablet"))
  expect in_seconds(history.episodes["e1"].progress.watched) == [(0, 90)]
}

test "a file that's cut short or belongs to someone else is damaged, and not empty" {
  test_store().save(key_of("ann"), History())
  io.make_folders("db/bob")
  whole = io.read("db/ann/harbor.json")
  io.save("db/bob/harbor.json", whole[..each(0, 10, whole.size)])
  expect test_store().load(key_of("bob")) fails Damaged { .. }
}

test "a file that belongs to another title is damaged" {
  test_store().save(key_of("ann"), History())
  io.copy_file("db/ann/harbor.json", "db/ann/dune.json")
  expect test_store().load(Key { viewer: "ann", title: "dune" }) fails Damaged { .. }
}

test "only histories are listed" {
  test_store().save(key_of("ann"), History())
  for name in [".harbor.json", "notes.txt"] { io.save("db/ann/{name}", "") }
  expect test_store().titles("ann") == ["harbor"] and test_store().titles("bob") == []
}

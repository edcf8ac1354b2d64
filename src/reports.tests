import time

const playing = `{"type":"playback","viewer":"ann","title":"harbor","episode":"e1","device":"tv",`
  + `"session":"s","seq":3,"at":"2026-03-01T20:00:00Z","position_ms":100,"state":"playing"}`

fn evening() -> Moment {
  time.parse("2026-03-01T20:00:00Z") else panic("it's a valid time")
}

fn parse_at(line: Str, now: Moment = evening()) -> Report {
  listing = `{"titles":[{"id":"harbor","episodes":[{"id":"e1","length_ms":100,"credits_ms":90}]}]}`
  parse(line, catalog.parse(listing), now)
}

test "a playback report is read, at normal speed unless it says otherwise" {
  :playback(playback) = parse_at(playing) else panic("it's a playback report")
  expect playback.sample.value
    == Sample { seq: 3, at: evening(), position_ms: 100, state: :playing, speed_percent: 100 }
}

test "a removal is read" {
  expect parse_at(`{"type":"remove","viewer":"ann","title":"harbor","at":"2026-03-01T20:00:00Z"}`)
    == :remove(Removal { viewer: "ann", title: "harbor", at: evening() })
}

test "a report has to fit the catalog" {
  expect parse_at(playing.replace("harbor", "other")) fails Refusal.unknown_title
  expect parse_at(playing.replace("e1", "e2")) fails Refusal.unknown_episode
  expect parse_at(playing.replace(":100", ":1101")) fails Refusal.past_the_end
}

test "a report may be any amount late, but only five minutes early" {
  expect parse_at(playing, evening() + 9000h).key().viewer == "ann"
  expect parse_at(playing, evening() - 5m).key().viewer == "ann"
  expect parse_at(playing, evening() - 5m - 1ms) fails Refusal.in_the_future
}

test "a removal from the future is refused, or no press of play could undo it" {
  removal = `{"type":"remove","viewer":"ann","title":"harbor","at":"2026-03-01T20:00:00Z"}`
  expect parse_at(removal, evening() - 5m) is :remove(_)
  expect parse_at(removal, evening() - 5m - 1ms) fails Refusal.in_the_future
}

const marking = `{"type":"mark","viewer":"ann","title":"harbor","episodes":["e1","e1"],`
  + `"as":"watched","at":"2026-03-01T20:00:00Z"}`

test "a mark is read, and may list an episode twice" {
  expect parse_at(marking) == :mark(Mark {
    viewer: "ann",
    title: "harbor",
    episodes: ["e1", "e1"],
    status: :watched,
    at: evening(),
  })
}

test "a mark has to fit the catalog and the clock" {
  expect parse_at(marking.replace("harbor", "other")) fails Refusal.unknown_title
  expect parse_at(marking.replace(`"e1"]`, `"e2"]`)) fails Refusal.unknown_episode
  expect parse_at(marking, evening() - 5m) is :mark(_)
  expect parse_at(marking, evening() - 5m - 1ms) fails Refusal.in_the_future
}

test "a mark has to list some episode, and say what it is" {
  expect parse_at(marking.replace(`["e1","e1"]`, each("[]", "null", `"e1"`))) fails json.Error {
    ..,
  }

  status =
    each(`"seen"`, `"Watched"`, "null", "0", `["watched"]`, `{"watched":null}`, `{"watched":[]}`)
  expect parse_at(marking.replace(`"watched"`, status)) fails json.Error { .. }
}

test "a value that's out of range is refused" {
  (good, bad) = each((":100", ":-1"), (":3", ":-1"), ("ann", "../bob"), ("playing", "dancing"))
  expect parse_at(playing.replace(good, bad)) fails json.Error { .. }
}

test "a damaged line is refused, or still fits the catalog" (byte: u8) {
  for whole in [playing, marking] {
    for position in 0..whole.size {
      var line = copy whole.bytes
      line[position] = byte
      report = parse_at(line.utf8_lossy()) catch _ { continue }
      expect report.key().title == "harbor"
    }
  }
}

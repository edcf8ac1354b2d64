fn episode_json(id: Str, credits_ms: Int = 90) -> Text {
  "\{\"id\":\"{id}\",\"length_ms\":100,\"credits_ms\":{credits_ms}}"
}

fn title_json(id: Str, episodes: [Text]) -> Text {
  "\{\"id\":\"{id}\",\"episodes\":[{episodes.join(",")}]}"
}

fn parse_titles(titles: [Text]) -> Catalog { parse("\{\"titles\":[{titles.join(",")}]}") }

test "episodes follow each other in the order that they're listed" {
  catalog = parse_titles([title_json("harbor", [episode_json("z"), episode_json("a")])])
  harbor = catalog.title("harbor") else panic("it's listed")
  expect harbor.episode("a")?.credits_ms == 90
  expect harbor.episodes_after("z").map(episode => episode.id) == ["a"]
  expect harbor.episodes_after("a").is_empty() and harbor.episodes_after("unknown").is_empty()
  expect catalog.title("unknown") is none
}

test "a title or an episode can't be listed twice" {
  expect parse_titles([title_json("a", []), title_json("a", [])]) fails Repeated.title("a")
  expect parse_titles([
    title_json("a", [episode_json("e"), episode_json("e")]),
  ]) fails Repeated.episode("a", "e")
}

test "the credits start inside the episode" {
  expect parse_titles([title_json("a", [episode_json("e", each(0, 101))])]) fails json.Error { .. }
}

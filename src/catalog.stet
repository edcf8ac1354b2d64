// The titles that can be watched, and the order of their episodes.
import json { Json }
import ./ids { Id }
import ./spans { Point }

// The credits start at `credits_ms`. For an episode with none, that's its length.
pub data Episode { id: Id, length_ms: Point, credits_ms: Point }
  where 0 < credits_ms <= length_ms, "credits_ms must be from 1 to length_ms"

// Players seldom stop at an episode's very end, so this much of it is always in its credits.
const least_credits_ms = 5000

pub fn Episode.has_credits_at(self, position_ms: Point) -> Bool {
  position_ms >= min(@credits_ms, @length_ms - least_credits_ms)
}

// A film is a title with one episode.
pub data Title { id: Id, episodes: List<Episode> }

data Listing is Json { titles: List<Title> }

pub type Catalog { titles: Map<Text, Title> }

pub type Repeated = title(Text) | episode(title: Text, episode: Text)

Repeated is Shown {
  fn text(self) -> LogLine {
    match self {
      :title(title) => "the title {title} is listed twice"
      :episode(title, episode) => "the episode {episode} of {title} is listed twice"
    }
  }
}

pub fn parse(text: [u8]) -> Catalog {
  var titles = Map<Text, Title>()
  for title in json.decode<Listing>(text).titles {
    if titles.has(title.id) { fail Repeated.title(title.id) }

    var seen = Set<Text>()
    for episode in title.episodes {
      if not seen.add(episode.id) { fail Repeated.episode(title.id, episode.id) }
    }

    titles[title.id] = title
  }

  Catalog { titles }
}

pub fn Catalog.title(self, id: Str) -> read Title? { @titles.get(id) }

pub fn Title.episode(self, id: Str) -> read Episode? {
  claim (result is not none) == any episode in @episodes { episode.id == id }
  claim if result is some(found) { found.id == id and @episodes.has(found) }

  @episodes.first_where(episode => episode.id == id)
}

pub fn Title.episodes_after(self, id: Str) -> [Episode] {
  at = @episodes.find_where(episode => episode.id == id) else return []
  @episodes[at + 1..]
}

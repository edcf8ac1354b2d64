// The lines of JSON that the commands print about a history.
import json { Json }
import ./backlog { Update }
import ./cards { Card }
import ./catalog { Title }
import ./changes { Priority }
import ./history { History }
import ./spans { Span }

data UpdateLine is Json { viewer: Text, title: Text, priority: Priority, card: Card }

pub fn update_line(update: Update, title: Title) -> Text {
  card = cards.card(update.history, title)
  json.encode(UpdateLine {
    viewer: update.key.viewer,
    title: title.id,
    priority: update.priority,
    card,
  })
}

data ListLine is Json { title: Text, card: Card, viewed_at: Moment }

// The viewer's Continue Watching list, with the most recently viewed title first.
pub fn list_lines(histories: [(Title, History)]) -> List<Text> {
  var lines = List<ListLine>()
  for (title, history) in histories {
    card = cards.card(history, title)
    if card is :resume(_) | :next(_) {
      viewed_at = cards.viewed_at(history, title) else panic("a place comes from viewing or a mark")
      lines.push(ListLine { title: title.id, card, viewed_at })
    }
  }

  lines.sort_with((a, b) => a.viewed_at > b.viewed_at)
  lines.map(line => json.encode(line))
}

data EpisodeLine is Json {
  episode: Text,
  finished: Bool,
  marked: Bool?,  // It's left out unless it's true.
  position_ms: Int?,
  watched_ms: Int,
  stretches: List<Span>,
}

// A line for each episode that has had a report or a mark, in the catalog's order.
pub fn episode_lines(title: Title, history: History) -> List<Text> {
  title.episodes.filter_map(episode => {
    viewing = try history.episodes.get(episode.id)
    line = EpisodeLine {
      episode: episode.id,
      finished: cards.is_finished(viewing, episode),
      marked: viewing.marked_watched_at().map(_ => true),
      position_ms: viewing.resume?.position_ms,
      watched_ms: viewing.progress.watched.count_below(episode.length_ms),
      stretches: viewing.progress.watched.spans,
    }

    json.encode(line)
  })
}

// Draws sessions and marks for three episodes, with many ties, and has them arrive in any order.
// After each report, what `list` and `show` print has to match a slow model of the rules for marks,
// which looks at all the reports afresh.
import json { Json }
import random
import ./cards { Card, Place }
import ./catalog { Title }
import ./changes
import ./helpers { fold, fold_with, mark, playbacks_in, read_back, report, shuffled_with_repeats }
import ./history { History }
import ./reports { Playback, Report, State, Status }
import ./spans { Span }
import ./views

// Each is 9 s long, with credits from 4 s. Nobody gets past 5 s.
type Episode = e1 | e2 | e3

fn series() -> Title {
  episodes = Episode.all.map(episode => catalog.Episode {
    id: episode.name,
    length_ms: 9000,
    credits_ms: 4000,
  })

  Title { id: "harbor", episodes }
}

fn pick_reports(edit rng: random.Rng) -> List<Report> {
  var sent = List<Report>()
  for session in 0..rng.below(7) {
    episode = Episode.all[rng.below(3)].name
    var at = rng.below(12), position = rng.below(2) * rng.below(6)
    for seq in 0..1 + rng.below(4) {
      state = if rng.below(3) == 0 { State.all[rng.below(3)] } else { :playing }
      sent.push(:playback(report(u32(seq), at, position, state, "tv", episode, "s{session}")))
      seconds = if rng.below(2) == 0 { 5 - position } else { rng.below(6 - position) }
      at += if rng.below(8) == 0 { -1 } else { seconds }
      position = if rng.below(4) == 0 { rng.below(6) } else { position + seconds }
    }
  }

  for _ in 0..rng.below(5) {
    episodes = List.filled_by(1 + rng.below(2), _ => Episode.all[rng.below(3)].name)
    sent.push(:mark(mark(Status.all[rng.below(2)], rng.below(15), episodes.map(id => id))))
  }

  sent
}

fn last_mark(heard: [Report], episode: Str, status: Status) -> Int? {
  heard
    .filter_map(sent => {
      :mark(made) = sent else return none
      if made.status == status and made.episodes.any(id => id == episode) {
        made.at.seconds()
      } else {
        none
      }
    })
    .max()
}

fn standing_mark(heard: [Report], episode: Str) -> Int? {
  watched = try last_mark(heard, episode, :watched)
  if last_mark(heard, episode, :unwatched) is some(at) and at >= watched { none } else { watched }
}

// The history that there would be if no mark and no session that doesn't count had ever been sent.
fn unmarked(heard: [Report]) -> History {
  playbacks = playbacks_in(heard)
  helpers.history_of(playbacks.filter(playback => {
    marked_at = last_mark(heard, playback.episode, :unwatched) else return true
    alone = helpers.history_of(playbacks.filter(other => other.session == playback.session))
    alone.resume is some(resume) and resume.at.seconds() > marked_at
  }))
}

data Shown is Json {
  episode: Text,
  finished: Bool,
  marked: Bool?,
  position_ms: Int?,
  watched_ms: Int,
  stretches: List<Span>,
}

fn shown(heard: [Report], counted: History, episode: Str) -> Shown {
  viewing = counted.episodes.get(episode)
  stretches = viewing?.progress.watched.spans else []
  is_marked = standing_mark(heard, episode) is not none
  is_seen_out = (viewing?.progress.furthest_ms else 0) >= 4000
    and stretches.sum(span => min(span.to, 4000) - min(span.from, 4000)) >= 3000
  Shown {
    episode,
    finished: is_marked or is_seen_out,
    marked: if is_marked { true } else { none },
    position_ms: viewing?.resume?.position_ms,
    watched_ms: stretches.sum(span => span.to - span.from),
    stretches,
  }
}

fn has_line(heard: [Report], episode: Str) -> Bool {
  playbacks_in(heard).any(playback => playback.episode == episode)
    or Status.all.any(status => last_mark(heard, episode, status) is not none)
}

fn next_card(heard: [Report], counted: History, index: Int) -> Card {
  episode = (Episode.all.get(index) else return :caught_up).name
  var position_ms = 0
  if counted.episodes.get(episode)?.resume is some(left) and left.position_ms < 4000 {
    position_ms = left.position_ms
    if standing_mark(heard, episode) is some(at) and at >= left.at.seconds() { position_ms = 0 }
  }

  :next(Place { episode, position_ms })
}

// The card, and the time in seconds by which it's listed.
fn listed(heard: [Report], counted: History) -> (Card, Int?) {
  marks = Episode.all.map(episode => standing_mark(heard, episode.name))
  resume = counted.resume else {
    furthest = marks.find_last_where(at => at is not none) else return (:no_place, none)
    return (next_card(heard, counted, furthest + 1), marks[furthest])
  }

  viewed_at = resume.at.seconds()
  finished = Episode.all.map(episode => shown(heard, counted, episode.name).finished)
  moved_past = marks.map(made => made is some(at) and at >= viewed_at)
  var index = Int(Episode.from_name(resume.episode) else panic("it came from an Episode"))
  if not moved_past[index] {
    if resume.position_ms < 4000 or not finished[index] {
      return (
        :resume(Place { episode: resume.episode, position_ms: resume.position_ms }),
        viewed_at,
      )
    }

    index += 1
  }

  if moved_past.get(index) == true {
    index += 1
    while finished.get(index) == true { index += 1 }
  }

  (next_card(heard, counted, index), viewed_at)
}

data Listed is Json { title: Text, card: Card, viewed_at: Moment }

fn expect_matches(folded: History, heard: [Report]) {
  counted = unmarked(heard)
  with_lines = Episode.all.filter(episode => has_line(heard, episode.name))
  expect views.episode_lines(series(), folded)
    == with_lines.map(episode => json.encode(shown(heard, counted, episode.name)))

  (card, viewed_at) = listed(heard, counted)
  expect cards.card(folded, series()) == card
  lines = views.list_lines([(series(), folded)])
  if card is :resume(_) | :next(_) and viewed_at is some(at) {
    expect lines
      == [json.encode(Listed { title: "harbor", card, viewed_at: Moment.from_seconds(at) })]
  } else {
    expect lines.is_empty()
  }
}

test "the list and the episodes follow the marks, however they and the reports arrive" (seed: u32) {
  var rng = random.new(seed)
  sent = pick_reports(edit rng)
  arrivals = shuffled_with_repeats(sent, edit rng, one_in: 4)
  at_the_end = fold_with(arrivals, series(), (edit folded, heard, priority) => {
    if heard.last() is some(:mark(made)) {
      earlier = heard[..heard.size - 1]
      is_repeat = made.episodes.all(episode => {
        last_mark(earlier, episode, made.status) is some(at) and at >= made.at.seconds()
      })

      expect priority == if is_repeat { none } else { changes.Priority.urgent }
    }

    folded = read_back(folded)
    expect_matches(folded, heard)
  })

  expect at_the_end == fold(sent, series())
}

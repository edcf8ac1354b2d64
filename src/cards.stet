// What a viewer sees of a title. It's worked out from the history each time, so an episode that's
// added to the catalog shows up for those who had caught up.
import json { Json }
import ./catalog { Episode, Title }
import ./history {
  History, Resume, Viewing, has_the_mark_that_stands, has_what_counts, is_consistent, replay,
  shows_reaching, shows_standing_mark, shows_watched,
}
import ./ids { Id }
import ./reports { Report }
import ./spans { Point, covers }

pub data Place { episode: Id, position_ms: Point }

pub type Card =
  | resume(Place)  // They stopped partway through this episode.
  | next(Place)    // They finished the episode before this one.
  | caught_up      // They finished the last episode.
  | removed
  | no_place  // They have no viewing or watched mark, or their episode has left the catalog.

pub Card is Json { tag = :member("status") }

// An episode's last five seconds are in its credits, wherever the catalog has those start.
spec fn is_in_credits(position_ms: Int, episode: Episode) -> Bool {
  position_ms >= episode.credits_ms or position_ms >= episode.length_ms - 5000
}

// Skipping the opening titles or the start of the credits doesn't keep an episode from being
// finished, but a look at its ending doesn't finish it.
pub fn is_finished(viewing: Viewing, episode: Episode) -> Bool {
  spec watched = viewing.progress.watched.spans
  claim result
    == (viewing.marked_watched_at() is not none
      or (is_in_credits(viewing.progress.furthest_ms, episode)
        and range_list(0, episode.credits_ms).count(ms => covers(watched, ms)) * 4
          >= episode.credits_ms * 3))

  if viewing.marked_watched_at() is not none { return true }

  episode.has_credits_at(viewing.progress.furthest_ms)
    and viewing.progress.watched.count_below(episode.credits_ms) * 4 >= episode.credits_ms * 3
}

pub fn has_finished(history: History, episode: Episode) -> Bool {
  // It takes no report to reach position 0, which is in the credits of a very short episode.
  claim result
    == (history.marked_watched_at(episode.id) is not none
      or ((any ms: Int {
        is_in_credits(ms, episode) and (ms == 0 or history.has_reached(episode.id, ms))
      })
        and range_list(0, episode.credits_ms).count(ms => history.has_watched(episode.id, ms)) * 4
          >= episode.credits_ms * 3))

  history.episodes.get(episode.id) is some(viewing) and is_finished(viewing, episode)
}

// It takes a watched mark that stands, or else three quarters of an episode and any report from its
// credits, whichever comes first.
pub proof fn is_finished_by_its_reports(heard: [Report], episode: Episode) {
  require is_consistent(heard)
  claim has_finished(replay(heard), episode)
    == ((any at: Moment { shows_standing_mark(heard, episode.id, at) })
      or ((any ms: Int {
        is_in_credits(ms, episode) and (ms == 0 or shows_reaching(heard, episode.id, ms))
      })
        and range_list(0, episode.credits_ms).count(ms => shows_watched(heard, episode.id, ms)) * 4
          >= episode.credits_ms * 3))

  has_what_counts(heard, episode.id)
  has_the_mark_that_stands(heard, episode.id)
}

fn is_marked_since(history: History, episode: Episode, time: Moment) -> Bool {
  history.marked_watched_at(episode.id) is some(at) and at >= time
}

// Returns the index of the last episode in the catalog that's marked watched.
fn furthest_marked(history: History, title: Title) -> Int? {
  title.episodes.find_last_where(episode => history.marked_watched_at(episode.id) is not none)
}

spec fn has_marks(history: History, title: Title) -> Bool {
  any episode in title.episodes { history.marked_watched_at(episode.id) is not none }
}

spec fn is_furthest_marked(history: History, title: Title, i: Int) -> Bool {
  0 <= i < title.episodes.size
    and history.marked_watched_at(title.episodes[i].id) is not none
    and every later in i + 1..title.episodes.size {
      history.marked_watched_at(title.episodes[later].id) is none
    }
}

// The time by which the title is listed.
pub fn viewed_at(history: History, title: Title) -> Moment? {
  claim if history.resume is some(resume) {
    result == resume.at
  } else if has_marks(history, title) {
    any i in 0..title.episodes.size {
      is_furthest_marked(history, title, i)
        and result == history.marked_watched_at(title.episodes[i].id)
    }
  }

  if history.resume is some(resume) { return resume.at }
  history.marked_watched_at(title.episodes[try furthest_marked(history, title)].id)
}

// An episode starts where it was left, unless that was in its credits or it has since been marked.
fn start_of(history: History, episode: Episode) -> Point {
  viewing = history.episodes.get(episode.id) else return 0
  resume = viewing.resume else return 0
  if is_marked_since(history, episode, resume.at) { return 0 }
  if episode.has_credits_at(resume.position_ms) { 0 } else { resume.position_ms }
}

fn offer(history: History, next: read Episode?) -> Card {
  episode = next else return :caught_up
  :next(Place { episode: episode.id, position_ms: start_of(history, episode) })
}

// The episode has a watched mark that stands, and is at least as late as this viewing.
spec fn has_passed(history: History, episode: Episode, viewing: Resume) -> Bool {
  history.marked_watched_at(episode.id) is some(at) and viewing.at <= at
}

spec fn starts(place: Place, episode: Episode, history: History) -> Bool {
  place.episode == episode.id
    and if history.resume_of(episode.id) is some(left)
        and not is_in_credits(left.position_ms, episode)
        and not has_passed(history, episode, left) {
          place.position_ms == left.position_ms
        } else {
          place.position_ms == 0
        }
}

// The card has the episode with this index, or is caught up if the title ends just before it.
spec fn goes_to(given: Card, history: History, title: Title, to: Int) -> Bool {
  if 0 <= to < title.episodes.size {
    given is :next(place) and starts(place, title.episodes[to], history)
  } else {
    given is :caught_up and to == title.episodes.size
  }
}

// A viewer goes to the very next episode. But if that one or their own has been marked since they
// last viewed the title, they go to the first later one that's unfinished.
spec fn comes_next(
  history: History,
  episodes: [Episode],
  resume: Resume,
  from: Int,
  to: Int,
) -> Bool {
  0 <= from < to <= episodes.size
    and episodes[from].id == resume.episode
    and if has_passed(history, episodes[from], resume)
        or (from + 1 < episodes.size and has_passed(history, episodes[from + 1], resume)) {
          (every i in from + 1..to { has_finished(history, episodes[i]) })
            and (to == episodes.size or not has_finished(history, episodes[to]))
        } else {
          to == from + 1
        }
}

spec fn has_what_comes_next(given: Card, history: History, title: Title, resume: Resume) -> Bool {
  any from: Int, to: Int {
    comes_next(history, title.episodes, resume, from, to) and goes_to(given, history, title, to)
  }
}

pub fn card(history: History, title: Title) -> Card {
  claim (result is :removed) == history.is_removed()
  claim if result is :resume(place) {
    history.resume is some(resume)
      and place.episode == resume.episode
      and place.position_ms == resume.position_ms
  }

  // Nobody is moved on from an episode that they haven't finished.
  claim if result is :next(_) | :caught_up and history.resume is some(resume) {
    title.episode(resume.episode) is some(episode) and has_finished(history, episode)
  }

  // Everybody who has left off in a finished episode's credits is moved on, and so is everybody who
  // has marked that episode since, or has watched marks and no resume point. Nobody else is.
  claim if not history.is_removed() {
    if history.resume is some(resume) and title.episode(resume.episode) is some(episode) {
      if has_passed(history, episode, resume)
          or (is_in_credits(resume.position_ms, episode) and has_finished(history, episode)) {
        result is :next(_) | :caught_up
      } else {
        result is :resume(_)
      }
    } else if history.resume is none and has_marks(history, title) {
      result is :next(_) | :caught_up
    } else {
      result is :no_place
    }
  }

  // Only a new mark passes over any episode, and never over one that's unfinished.
  claim if result is :next(_) | :caught_up and history.resume is some(resume) {
    has_what_comes_next(result, history, title, resume)
  }

  claim if result is :next(_) | :caught_up and history.resume is none {
    any i in 0..title.episodes.size {
      is_furthest_marked(history, title, i) and goes_to(result, history, title, i + 1)
    }
  }

  if history.is_removed() { return :removed }

  resume = history.resume else {
    marked = furthest_marked(history, title) else return :no_place
    return offer(history, title.episodes.get(marked + 1))
  }

  episode = title.episode(resume.episode) else return :no_place
  is_marked = is_marked_since(history, episode, resume.at)
  if not is_marked
      and not (episode.has_credits_at(resume.position_ms) and has_finished(history, episode)) {
    return :resume(Place { episode: episode.id, position_ms: resume.position_ms })
  }

  // An older mark skips nothing, so that a series can be watched again.
  later = title.episodes_after(episode.id)
  spec from = title.episodes.size - later.size - 1
  if is_marked or (later.first() is some(next) and is_marked_since(history, next, resume.at)) {
    skipped = later.find_where(other => not has_finished(history, other)) else later.size
    prove comes_next(history, title.episodes, resume, from, from + 1 + skipped)
    return offer(history, later.get(skipped))
  }

  prove comes_next(history, title.episodes, resume, from, from + 1)
  offer(history, later.first())
}

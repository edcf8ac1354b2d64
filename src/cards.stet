// What a viewer sees of a title. It's worked out from the history each time, so an episode that's
// added to the catalog shows up for those who had caught up.
import json { Json }
import ./catalog { Episode, Title }
import ./history { History, Viewing, is_consistent, replay, shows_reaching, shows_watched }
import ./ids { Id }
import ./reports { Report }
import ./spans { Point, covers }

pub data Place { episode: Id, position_ms: Point }

pub type Card =
  | resume(Place)  // They stopped partway through this episode.
  | next(Place)    // They finished the episode before this one.
  | caught_up      // They finished the last episode.
  | removed
  | no_place  // They have no viewing or watched mark, or their episode has left the catalog.

pub Card is Json { tag = :member("status") }

// Skipping the opening titles or the start of the credits doesn't keep an episode from being
// finished, but a look at its ending doesn't finish it.
pub fn is_finished(viewing: Viewing, episode: Episode) -> Bool {
  spec watched = viewing.progress.watched.spans
  claim result
    == (viewing.marked_watched_at() is not none
      or (viewing.progress.furthest_ms >= episode.credits_ms
        and range_list(0, episode.credits_ms).count(ms => covers(watched, ms)) * 4
          >= episode.credits_ms * 3))

  if viewing.marked_watched_at() is not none { return true }

  viewing.progress.furthest_ms >= episode.credits_ms
    and viewing.progress.watched.count_below(episode.credits_ms) * 4 >= episode.credits_ms * 3
}

pub fn has_finished(history: History, episode: Episode) -> Bool {
  claim result
    == (history.marked_watched_at(episode.id) is not none
      or (history.has_reached(episode.id, episode.credits_ms)
        and range_list(0, episode.credits_ms).count(ms => history.has_watched(episode.id, ms)) * 4
          >= episode.credits_ms * 3))

  history.episodes.get(episode.id) is some(viewing) and is_finished(viewing, episode)
}

// Whichever comes first, it takes three quarters of an episode and any report from its credits.
pub proof fn is_finished_by_its_reports(heard: [Report], episode: Episode) {
  require is_consistent(heard)
  claim has_finished(replay(heard), episode)
    == (shows_reaching(heard, episode.id, episode.credits_ms)
      and range_list(0, episode.credits_ms).count(ms => shows_watched(heard, episode.id, ms)) * 4
        >= episode.credits_ms * 3)
}

fn is_marked_since(history: History, episode: Episode, time: Moment) -> Bool {
  history.marked_watched_at(episode.id) is some(at) and at >= time
}

fn furthest_marked(history: History, title: Title) -> read Episode? {
  title.episodes.last_where(episode => history.marked_watched_at(episode.id) is not none)
}

// The time by which the title is listed.
pub fn viewed_at(history: History, title: Title) -> Moment? {
  if history.resume is some(resume) { return resume.at }
  history.marked_watched_at((try furthest_marked(history, title)).id)
}

// An episode starts where it was left, unless that was in its credits or it has since been marked.
fn start_of(history: History, episode: Episode) -> Point {
  viewing = history.episodes.get(episode.id) else return 0
  resume = viewing.resume else return 0
  if is_marked_since(history, episode, resume.at) { return 0 }
  if resume.position_ms < episode.credits_ms { resume.position_ms } else { 0 }
}

fn offer(history: History, next: read Episode?) -> Card {
  episode = next else return :caught_up
  :next(Place { episode: episode.id, position_ms: start_of(history, episode) })
}

spec fn starts(place: Place, episode: Episode, history: History) -> Bool {
  spec left_at = history.resume_of(episode.id)?.position_ms else 0
  place.episode == episode.id
    and place.position_ms == if left_at < episode.credits_ms { left_at } else { 0 }
}

pub fn card(history: History, title: Title) -> Card {
  claim (result is :removed) == history.is_removed()
  claim if result is :resume(place) {
    history.resume is some(resume)
      and place.episode == resume.episode
      and place.position_ms == resume.position_ms
  }

  // Nobody is moved on from an episode that they haven't finished.
  claim if result is :next(_) | :caught_up {
    history.resume is some(resume)
      and title.episode(resume.episode) is some(episode)
      and has_finished(history, episode)
  }

  // Everybody who has left off in a finished episode's credits is moved on, and nobody else.
  claim if not history.is_removed() {
    if history.resume is some(resume) and title.episode(resume.episode) is some(episode) {
      if resume.position_ms >= episode.credits_ms and has_finished(history, episode) {
        result is :next(_) | :caught_up
      } else {
        result is :resume(_)
      }
    } else {
      result is :no_place
    }
  }

  // No episode is passed over, and a title leaves the list only after its last one.
  claim if result is :next(place) and history.resume is some(resume) {
    any i in 1..title.episodes.size {
      title.episodes[i - 1].id == resume.episode and starts(place, title.episodes[i], history)
    }
  }

  claim if result is :caught_up and history.resume is some(resume) {
    title.episodes.last()?.id == resume.episode
  }

  if history.is_removed() { return :removed }

  resume = history.resume else {
    marked = furthest_marked(history, title) else return :no_place
    return offer(history, title.episodes_after(marked.id).first())
  }

  episode = title.episode(resume.episode) else return :no_place
  is_marked = is_marked_since(history, episode, resume.at)
  if not is_marked
      and (resume.position_ms < episode.credits_ms or not has_finished(history, episode)) {
    return :resume(Place { episode: episode.id, position_ms: resume.position_ms })
  }

  // An older mark skips nothing, so that a series can be watched again.
  later = title.episodes_after(episode.id)
  if is_marked or (later.first() is some(next) and is_marked_since(history, next, resume.at)) {
    return offer(history, later.first_where(other => not has_finished(history, other)))
  }

  offer(history, later.first())
}

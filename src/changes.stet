// Applies a report to a history, and says how soon the change has to be saved.
import json { Json }
import ./cards { Card }
import ./catalog { Title }
import ./history { History }
import ./reports { Playback, Report }

// An urgent change is one that the viewer would notice on another device's list.
pub type Priority = urgent | routine

pub Priority is Json

// Returns none if the report changed nothing.
pub fn apply(edit history: History, report: Report, title: Title) -> Priority? {
  claim identical(history, (old history).after(report))
  claim if result is none { identical(history, old history) }

  // A stop is never routine, and nor is a title's going or coming back.
  claim if report is :playback(playback) and playback.sample.value.state is :stopped {
    result != :routine
  }

  claim if history.is_removed() != (old history).is_removed() { result == :urgent }

  // Nor is a mark.
  claim if report is :mark(_) { result != :routine }

  // Nor is any report that makes a stop the title's resume point.
  claim if history.resumed_stop() is some(stop) and (old history).resumed_stop() != stop {
    result == :urgent
  }

  // Nor is finishing an episode, or getting to the end of one that was finished before.
  claim if report is :playback(playback) and title.episode(playback.episode) is some(episode) {
    if cards.has_finished(history, episode) and not cards.has_finished(old history, episode) {
      result == :urgent
    }
  }

  // So a viewer is never left waiting to see that they're caught up, or which episode is next.
  claim if cards.card(history, title) is :caught_up {
    cards.card(old history, title) is :caught_up or result == :urgent
  }

  claim if cards.card(history, title) is :next(now) {
    (cards.card(old history, title) is :next(was) and was.episode == now.episode)
      or result == :urgent
  }

  match report {
    :playback(playback) => play(edit history, playback, title)
    :remove(removal) => if history.remove(removal.at) { :urgent } else { none }
    :mark(mark) => if history.mark(mark) { :urgent } else { none }
  }
}

fn play(edit history: History, playback: Playback, title: Title) -> Priority? {
  episode = title.episode(playback.episode) else panic("the report was checked against the catalog")
  was_removed = history.is_removed()
  was_finished = cards.has_finished(history, episode)
  old_card = cards.card(history, title)
  was_at_stop = history.resumed_stop()

  steps = try history.play(playback)

  // If a stop arrives before the report that precedes it, it's that report that completes it.
  is_stop =
    playback.sample.value.state is :stopped or steps.any(step => step.after.state is :stopped)

  // A stop that was saved earlier becomes the title's resume point if its viewing arrives late.
  moves_to_stop = history.resumed_stop() is some(stop) and was_at_stop != stop

  finishes = not was_finished and cards.has_finished(history, episode)

  // An episode that's being rewatched was finished already, but reaching its end is still news.
  changes_next = has_new_next(old_card, cards.card(history, title))

  if is_stop or moves_to_stop or finishes or changes_next or history.is_removed() != was_removed {
    :urgent
  } else {
    :routine
  }
}

// The card has come to show another next episode, or that there's none.
fn has_new_next(was: Card, now: Card) -> Bool {
  match now {
    :next(place) => not (was is :next(known) and known.episode == place.episode)
    :caught_up => was is not :caught_up
    :resume(_) | :removed | :no_place => false
  }
}

// Proves that a session's loose ends show all of its presumed presses of play.
part of sessions

pub proof fn presumes_after_its_gaps(session: Session, at: Moment) {
  require session.is_sound()
  claim session.presumes_press(at)
    == any sample: Sample { session.is_presumed_press(sample) and sample.at == at }

  spec ends = session.loose_ends
  prove every i in 1..ends.size {
    if not session.has_seen(Int(ends[i].seq) - 1) { session.is_gap(ends[i - 1], ends[i]) }
  } by {
    prove every seq: Int {
      if ends[i - 1].seq < seq < ends[i].seq { not session.has_seen(seq) }
    } by {
      if session.has_seen(seq) { has_end_between(session, Int(ends[i].seq) - 1, seq) }
    }
  }

  prove every i in 0..ends.size {
    session.presumes_press_at(i) == session.is_presumed_press(ends[i])
  }
}

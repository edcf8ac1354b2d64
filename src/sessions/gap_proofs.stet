// Proves that a session's loose ends show all of its gaps, and that a new report changes only the
// gap that it arrives in.
part of sessions

// On the way from a number that's missing to one that isn't, there's a loose end.
proof fn has_end_between(session: Session, missing: Int, seen: Int) {
  require session.is_sound(), missing >= 0, not session.has_seen(missing), session.has_seen(seen)
  decreases (seen - missing).abs()
  claim any end in session.loose_ends { missing < end.seq <= seen or seen <= end.seq < missing }

  nearer = if missing < seen { seen - 1 } else { seen + 1 }
  if session.has_seen(nearer) { has_end_between(session, missing, nearer) }
}

pub proof fn bridges_its_gaps(session: Session, ms: Int) {
  require session.is_sound()
  claim session.bridges(ms) == session.has_gap_over(ms)

  spec ends = session.loose_ends
  prove every i in 1..ends.size {
    if session.has_gap_at(i) { session.is_gap(ends[i - 1], ends[i]) }
  } by {
    prove every seq: Int {
      if ends[i - 1].seq < seq < ends[i].seq { not session.has_seen(seq) }
    } by {
      if session.has_seen(seq) { has_end_between(session, Int(ends[i - 1].seq) + 1, seq) }
    }
  }
}

// `now` has seen the new report too, and keeps it and the old loose ends for as long as they're
// needed.
spec fn takes_in(was: Session, now: Session, sample: Sample) -> Bool {
  not was.has_seen(sample.seq)
    and (every seq: Int {
      now.has_seen(seq) == (was.has_seen(seq) or seq == sample.seq)
    })
    and every end: Sample {
      if end == sample or was.keeps(end) {
        now.keeps(end)
          or ((end.seq == 0 or now.has_seen(Int(end.seq) - 1)) and now.has_seen(Int(end.seq) + 1))
      } else {
        not now.keeps(end)
      }
    }
}

spec fn is_around(session: Session, before: Sample?, sample: Sample, after: Sample?) -> Bool {
  (if before is some(first) { session.keeps(first) and first.seq < sample.seq })
    and (if after is some(last) { session.keeps(last) and sample.seq < last.seq })
    and every end: Sample {
      if session.keeps(end) {
        session.has_seen(end.seq)
          and (before == end
            or after == end
            or (before is some(first) and end.seq < first.seq)
            or (after is some(last) and last.seq < end.seq))
      }
    }
}

proof fn finds_those_around(session: Session, sample: Sample, index: Int) {
  require session.is_sound(),
    not session.has_seen(sample.seq),
    0 <= index <= session.loose_ends.size
  require if index > 0 { session.loose_ends[index - 1].seq < sample.seq }
  require if index < session.loose_ends.size { session.loose_ends[index].seq >= sample.seq }
  claim is_around(session, session.loose_ends.get(index - 1), sample, session.loose_ends.get(index))
  claim is_ascending(session.loose_ends)
}

proof fn stays_sound(was: Session, now: Session, sample: Sample) {
  require was.is_sound(), takes_in(was, now, sample), is_ascending(now.loose_ends)
  claim now.is_sound()
}

proof fn gaps_follow(
  was: Session,
  now: Session,
  before: Sample?,
  sample: Sample,
  after: Sample?,
  arrival: Arrival,
) {
  require was.is_sound(), now.is_sound(), takes_in(was, now, sample)
  require is_around(was, before, sample, after), splits(before, sample, after, arrival)
  require every step: Step {
    if (step.after == sample and was.keeps(step.before))
        or (step.before == sample and was.keeps(step.after)) {
      arrival.steps.has(step)
    }
  }

  claim accounts_for(was, now, arrival)

  prove every seq: Int {
    if was.has_seen(seq) {
      (before is some(first) and seq <= first.seq) or (after is some(last) and last.seq <= seq)
    }
  } by {
    has_end_between(was, sample.seq, seq)
  }

  if before is some(first) {
    prove if Int(first.seq) + 1 < sample.seq { now.is_gap(first, sample) }
    if Int(first.seq) + 1 == sample.seq {
      prove arrival.steps.has(Step { before: first, after: sample })
    }
  }

  if after is some(last) {
    prove if Int(sample.seq) + 1 < last.seq { now.is_gap(sample, last) }
    if Int(sample.seq) + 1 == last.seq {
      prove arrival.steps.has(Step { before: sample, after: last })
    }
  }

  prove every a: Sample, b: Sample {
    if now.is_gap(a, b) {
      was.is_gap(a, b) or (before == a and b == sample) or (a == sample and after == b)
    }
  }

  prove every a: Sample, b: Sample {
    if was.is_gap(a, b) { now.is_gap(a, b) or (before == a and after == b) }
  }

  prove every ms: Int {
    was.bridges(ms) == was.has_gap_over(ms) and now.bridges(ms) == now.has_gap_over(ms)
  } by {
    // The facts above are about gaps, and this carries them over to both sessions' stretches.
    bridges_its_gaps(was, ms)
    bridges_its_gaps(now, ms)
  }
}

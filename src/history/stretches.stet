// Adds up what's watched of an episode, from those of its sessions that count.
part of history

// All that an episode had when an earlier build saved it, which can't be split up by session.
data Inherited { progress: Progress, viewed_at: Moment? }

// Once an episode is marked unwatched, only the sessions that have later viewing count.
fn Viewing.counts(self, name: Str) -> Bool { outlasts(@left_off.get(name)?.at, @unwatched_mark) }

// Adds a new report of a session that counted already.
fn Viewing.count_report(edit self, sample: Sample, arrival: Arrival) {
  @progress.add(sample, arrival.steps)
  @progress.watched.add_within(arrival.bridged, everywhere)
  if arrival.withdrawn is some(span) { @recount(span) }
}

// A session that has just got past an unwatched mark brings along all that it watched before.
fn Viewing.count_session(edit self, name: Str) {
  proved require @shares.has(name) and @sessions.has(name)

  @progress.include(@shares[name])
  @progress.watched.add_within(@sessions[name].bridged(everywhere), everywhere)
}

// Works out afresh what's watched inside the window. A stretch can't simply be taken out, since
// some of it may have been watched at another time too.
fn Viewing.recount(edit self, window: Span) {
  claim identical(self, Viewing { ..old self, progress: @progress })
  claim @progress.furthest_ms == old @progress.furthest_ms
  claim every ms: Int {
    @progress.has_watched(ms)
      == if window.has(ms) {
        @has_stretch(@unwatched_mark, ms)
      } else {
        (old @progress).has_watched(ms)
      }
  }

  counted = @progress_since(@unwatched_mark, window)
  @progress.watched.remove(window)
  @progress.watched.add_within(counted.watched.spans, window)
}

// Adds up the progress that outlasts an unwatched mark, with just the stretches inside the window.
fn Viewing.progress_since(self, mark_at: Moment?, window: Span) -> Progress {
  claim @leaves(mark_at, window, result)

  var total = Progress {}
  if @inherited is some(whole) and outlasts(whole.viewed_at, mark_at) {
    total.include(whole.progress, window)
  }

  for name, share in @shares {
    invariant every ms: Int {
      total.has_watched(ms)
        == (window.has(ms)
          and (kept_of(@inherited, mark_at).has_watched(ms) or any done: Text {
            not _rest.has(done)
              and outlasts(@left_off_in(done)?.at, mark_at)
              and @share_in(done).has_watched(ms)
          }))
    }

    invariant every ms: Int {
      total.has_reached(ms)
        == (kept_of(@inherited, mark_at).has_reached(ms) or any done: Text {
          not _rest.has(done)
            and outlasts(@left_off_in(done)?.at, mark_at)
            and @share_in(done).has_reached(ms)
        })
    }

    if outlasts(@left_off.get(name)?.at, mark_at) { total.include(share, window) }
  }

  spec shared = total
  for name, session in @sessions {
    invariant total.furthest_ms == shared.furthest_ms
    invariant every ms: Int {
      total.has_watched(ms)
        == (shared.has_watched(ms)
          or (window.has(ms) and any done: Text {
            not _rest.has(done) and outlasts(@left_off_in(done)?.at, mark_at) and @bridges(done, ms)
          }))
    }

    if outlasts(@left_off.get(name)?.at, mark_at) {
      total.watched.add_within(session.bridged(window), window)
    }
  }

  total
}

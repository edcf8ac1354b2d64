// The saved histories whose reports are being sent again, so that each repeat needn't read a file.
// They only ever answer that a report is a repeat. A change is always made to what the store has.
import lru { Lru }
import ./catalog { Title }
import ./changes
import ./history { History }
import ./reports { Key, Report }

pub type Recent {
  histories: Lru<Key, History>,
  met: Lru<Key, ()>,  // those that have been kept lately, even if they've been let go again
}

pub fn Recent.new(max_histories: Int) -> Recent {
  Recent { histories: Lru.new(max_histories, 0), met: Lru.new(max_histories, 0) }
}

// Returns false if the report is new, or if its history isn't here.
pub fn Recent.is_repeat(edit self, report: Report, title: Title) -> Bool {
  key = report.key()
  edit history = @histories.lookup(key) else return false
  if changes.apply(edit history, report, title) is none { return true }

  @forget(key)
  false
}

// Takes in a history that was loaded for a repeat. It replaces the least recently used one, unless
// it was itself let go too soon. So memory follows how many histories' repeats are mixed together.
pub fn Recent.keep(edit self, key: Key, take history: History) {
  if @met.peek_index(key) is none { _ = @histories.pop_oldest() }
  _ = @met.put(key, (), 0)
  _ = @histories.put(key, history, 0)
}

pub fn Recent.forget(edit self, key: Key) {
  @histories.remove(key)
  @met.remove(key)
}

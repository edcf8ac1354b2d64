// The saved histories whose reports are being sent again, so that each repeat needn't read a file.
// They only ever answer that a report is a repeat. A change is always made to what the store has.
import lru { Lru }
import ./catalog { Title }
import ./changes
import ./history { History }
import ./reports { Key, Report }

// An Lru can limit its entries' total weight too. Only their number is limited here, so they weigh
// nothing, and any number of them fit in a total of nothing.
const no_weight = 0

pub type Recent {
  histories: Lru<Key, History>,
  met: Lru<Key, ()>,  // those that have been kept lately, even if they've been let go again
}

pub fn Recent.new(max_histories: Int) -> Recent {
  Recent { histories: Lru.new(max_histories, no_weight), met: Lru.new(max_histories, no_weight) }
}

pub type Outcome =
  | repeat
  | dropped  // The report was new. It made the history differ from the store's, so that's let go.
  | missing  // The history isn't here.

// Applies the report to its history, to find out whether it's a repeat.
pub fn Recent.apply(edit self, report: Report, title: Title) -> Outcome {
  key = report.key()
  edit history = @histories.lookup(key) else return :missing
  if changes.apply(edit history, report, title) is none { return :repeat }

  @forget(key)
  :dropped
}

// Takes in a history that was loaded for a repeat. It replaces the least recently used one, unless
// it was itself let go too soon. So memory follows how many histories' repeats are mixed together.
pub fn Recent.keep(edit self, key: Key, take history: History) {
  if @met.peek_index(key) is none { _ = @histories.pop_oldest() }
  _ = @met.put(key, (), no_weight)
  _ = @histories.put(key, history, no_weight)
}

pub fn Recent.forget(edit self, key: Key) {
  @histories.remove(key)
  @met.remove(key)
}

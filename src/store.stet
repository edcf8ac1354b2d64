// The saved histories, each in a file of its own: STORE/VIEWER/TITLE.json.
import io
import json { Json }
import ./history { History }
import ./ids { Id }
import ./reports { Key }

pub data Store { folder: Path }

// A file names its owner, so that it's never taken for another viewer's. That could happen on a
// disk that ignores case.
data Saved { viewer: Id, title: Id, history: History }

Saved is Json { is_saved = true }

pub data Damaged { key: Key, reason: LogLine }

Damaged is Shown {
  fn text(self) -> LogLine { "{@key} is damaged: {@reason}" }
}

fn Store.path(self, key: Key) -> Path { "{@folder}/{key.viewer}/{key.title}.json" }

// Returns an empty history if none has been saved.
pub fn Store.load(self, key: Key) -> History {
  text = io.read(@path(key)) catch io.Error { reason: :missing, .. } { return History() }
  saved = json.decode_saved<Saved>(text) catch e { fail Damaged { key, reason: "{e}" } }
  if saved.viewer != key.viewer or saved.title != key.title {
    fail Damaged { key, reason: "it belongs to another viewer or title" }
  }

  saved.history
}

// Creates the store if it's missing, and keeps other workers out until the result is dropped. Two
// would overwrite each other's changes, and together exceed the store's rate.
pub fn Store.take_over(self) -> io.Lock {
  io.make_folders(@folder)
  lock = io.lock("{@folder}/", 0s)

  // A worker that was killed may have left a file that a power cut would still undo. Reports that
  // are sent again would match it, and so be taken for saved.
  io.sync_tree(@folder)
  lock
}

pub fn Store.save(self, key: Key, take history: History) {
  claim never uses files except [io.make_folders, io.save]
  claim if succeeds { io.save returned _ }
  claim before io.save(_, _, durable) { durable }

  io.make_folders("{@folder}/{key.viewer}")
  io.save(@path(key), json.encode(Saved { viewer: key.viewer, title: key.title, history }) + "\n")
}

// Returns the titles that the viewer has a history of, in order of their ids.
pub fn Store.titles(self, viewer: Id) -> List<Id> {
  names = io.list_names("{@folder}/{viewer}") catch io.Error { reason: :missing, .. } { return [] }

  // An interrupted save may leave a hidden file, whose name isn't an id.
  names.filter_map(name => Id.of(try name.strip_suffix(".json")))
}

import format
import system { FakeDisk }
import ./helpers { history_of, report }

with Fs, Disk, FileInfo, FileControl = FakeDisk.new()

fn test_store() -> Store { Store { folder: "db" } }
fn key_of(viewer: Str) -> Key { Key { viewer, title: "harbor" } }

test "a history reads back as it was saved" (samples: List<reports.Sample>, removed_at: Moment) {
  var history = history_of(samples.map(sample => reports.Playback {
    ..report(0, 0, 0),
    sample: format.Flat(sample),
  }))

  _ = history.remove(removed_at)
  test_store().save(key_of("ann"), history)
  expect test_store().load(key_of("ann")) == history
  expect test_store().load(key_of("bob")) == History()
}

test "a file that's cut short or belongs to someone else is damaged, and not empty" {
  test_store().save(key_of("ann"), History())
  io.make_folders("db/bob")
  whole = io.read("db/ann/harbor.json")
  io.save("db/bob/harbor.json", whole[..each(0, 10, whole.size)])
  expect test_store().load(key_of("bob")) fails Damaged { .. }
}

test "a file that belongs to another title is damaged" {
  test_store().save(key_of("ann"), History())
  io.copy_file("db/ann/harbor.json", "db/ann/dune.json")
  expect test_store().load(Key { viewer: "ann", title: "dune" }) fails Damaged { .. }
}

test "only histories are listed" {
  test_store().save(key_of("ann"), History())
  for name in [".harbor.json", "notes.txt"] { io.save("db/ann/{name}", "") }
  expect test_store().titles("ann") == ["harbor"] and test_store().titles("bob") == []
}

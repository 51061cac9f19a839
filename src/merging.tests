import io
import system { FakeDisk }
import ./policy { Policy }
import ./reads

with Fs, Disk, FileInfo, FileControl = FakeDisk.new()

fn new_store(file_size: policy.FileSize) -> Store {
  store.create("db", Policy { days: 30, margin_hours: 48, depth: 2, fanout: 8, file_size })
  store.open_to_change("db")
}

// Stores a record for each letter, and merges the log into level 1.
fn flush(edit db: Store, keys: Str, value: Str) {
  var encoded = List<u8>()
  for key in keys.bytes.chunks(1) { Entry { key, body: :value(value) }.encode_to(edit encoded) }
  db.append_to_log(encoded)
  merge_down(edit db, 0, 0)
}

fn ranges(db: Store, level: Size) -> Text {
  db.manifest.tree.levels[level].map(run => concat([run.first, run.last]).utf8_lossy()).join(" ")
}

test "a merge keeps the newest values, and a sweep removes just what it replaced" {
  var db = new_store(1000)
  flush(edit db, "ace", "old")
  merge_down(edit db, 1, 0)
  flush(edit db, "cd", "new")
  io.save("db/1.data", "not the store's")
  for is_merged in [false, true] {
    if is_merged { merge_down(edit db, 1, 0) }
    expect ["a", "b", "c", "d"].map(key => reads.get(db, key)?.utf8_lossy() else "-")
      == ["old", "-", "new", "new"]
  }

  expect db.sweep() == ["1.data"]
  expect io.list_names("db") == ["000006.log", "000007.data", "1.data", "manifest"]
}

test "a file ends when it's full, or before it would span a file that it has no key for" {
  var db = new_store(20)
  flush(edit db, "abcdefgh", "0123456789")
  expect ranges(db, 1) == "ab cd ef gh"
  for _ in 0..4 { merge_down(edit db, 1, 0) }
  flush(edit db, "ach", "")
  expect ranges(db, 1) == "ac hh"
  expect ranges(db, 2) == "ab cd ef gh"
}

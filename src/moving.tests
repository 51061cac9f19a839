import system { FakeDisk }
import ./lines { Record }
import ./reads
import ./samples { copies, new_store, ranges }
import ./writes

with Fs, Disk, FileInfo, FileControl = FakeDisk.new()

// Stores these records, and merges them down to this level.
fn put_at(edit db: Store, level: Size, keys: [Text], value: Str) {
  samples.put(edit db, keys.map(key => Record { key: copy key.bytes, value: copy value.bytes }))
  for above in 0..level { samples.merge(edit db, above, 0) }
}

// Flips a bit of the second record of a level's first file, whose records each fill a block.
fn damage_second_block(db: Store, level: Size) -> Text {
  name = tree.data_name(db.manifest.tree.levels[level][0].number)
  var contents = io.read("db/{name}")
  contents[16_384 + 8000] ^= 1
  io.save("db/{name}", contents)
  name
}

fn block() -> Text { "v".repeat(16_384) }

test "no file keeps the old key or an older version, wherever they were" {
  var db = new_store()
  keys: List<Text> = ["annabel"] + each(List<Text>(), ["adam"], ["bob"], ["adam", "bob"])
  for level in reverse 0..=2 {
    if each(true, false) { put_at(edit db, level, keys, "old street") }
  }

  put_at(edit db, each(0, 1), ["annabel"], "new street")
  db.measure_log()
  others = keys[1..].map(key => reads.get(db, key))
  move(edit db, "annabel", "zoe", "new street")
  expect db.sweep().is_empty() and copies("annabel") == 0 and copies("new street") == 1
  expect keys.size > 1 or copies("old street") == 0
  expect reads.get(db, "zoe") == "new street".bytes
  expect keys[1..].map(key => reads.get(db, key)) == others
}

test "the old key leaves the manifest's range for the log, even if the log has been emptied" {
  var db = new_store()
  put_at(edit db, 1, ["annabel"], "1")
  put_at(edit db, 0, ["annabel", each("adam", "bob")], "2")
  db.measure_log()
  db.commit(db.manifest)
  io.save("db/{db.manifest.log_name()}", "")
  expect ranges(db, 0).contains("annabel")

  move(edit db, "annabel", "zoe", "1")
  expect db.sweep().is_empty() and copies("annabel") == 0
}

test "the log's other writes keep their frames" {
  var db = new_store()
  for keys in [List<Text>() + ["a", "b"], ["b"], ["c"]] { put_at(edit db, 0, keys, "1") }
  move(edit db, "b", "d", "1")
  expect db.read_log().writes().map(write => entries_in(write).map(entry => copy entry.key))
    == [[copy "a".bytes], ["c"]]
}

test "what a torn write held of the record goes too" {
  var db = new_store()
  put_at(edit db, 1, ["annabel"], "1")
  put_at(edit db, 0, ["annabel"], "2")
  path: Path = "db/{db.manifest.log_name()}"
  log = io.read(path)
  io.save(path, log[..log.size - 17])
  move(edit db, "annabel", "zoe", "1")
  expect db.sweep().is_empty() and copies("annabel") == 0
}

test "a record joins a file beside it, unless that's full or has a marker" {
  var db = new_store(1000)
  put_at(edit db, 2, ["a", "b", "c", "m", "z"], "")
  (value, has_marker, expected) =
    each(("v", false, "dy"), ("v".repeat(1000), false, "de kk xy"), ("v", true, "de km xy"))
  if has_marker { _ = writes.erase(edit db, ["m"]) }
  put_at(edit db, 1, ["k"], value)
  for (from, to) in [("a", "x"), ("b", "e"), ("c", "d"), ("z", "y")] { move(edit db, from, to, "") }

  expect ranges(db, 1) == expected
}

test "damage only matters in a file that has the old key, or where it may be" {
  var db = new_store()
  put_at(edit db, 1, ["b", "e", "h"], block())
  put_at(edit db, 0, ["a", "b", "d", "g"], "1")
  name = damage_second_block(db, 1)
  before = copy db.manifest
  for key in ["b", "d"] {
    expect move(edit db, key, "z", "1") fails Fault.old_key("{name} is damaged")
    expect db.manifest == before
  }

  // One goes beside the damaged file, and the other below it.
  move(edit db, "a", "z", "1")
  move(edit db, "g", "f", "1")
  expect ranges(db, 1) == "bh zz" and ranges(db, 2) == "ff"
  expect reads.get(db, "f") == "1".bytes and reads.get(db, "z") == "1".bytes
}

test "a record isn't moved if every level has a damaged file in its place" {
  var db = new_store()
  for level in [2, 1] { put_at(edit db, Size(level), ["b", "e", "h"], block()) }
  put_at(edit db, 0, ["a"], "1")
  _ = damage_second_block(db, 1)
  name = damage_second_block(db, 2)
  expect move(edit db, "a", "f", "1") fails Fault.new_key("{name} is damaged")
  expect reads.get(db, "a") == "1".bytes and reads.get(db, "f") is none
}

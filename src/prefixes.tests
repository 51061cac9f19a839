import io
import system { FakeDisk }
import ./lines { Record }
import ./reads
import ./samples { new_store }
import ./writes

with Fs, Disk, FileInfo, FileControl = FakeDisk.new()

// A value that fills a block of a data file.
fn put_block(edit db: Store, key: [u8]) {
  samples.put(edit db, [Record { key, value: List.filled(16_384, 0) }])
}

// Few enough that keys often start alike, with those at which a prefix's range ends.
table Byte | value: u8 {
  least    | 0
  low      | 1
  high     | 254
  most     | 255
}

type Word = List<Byte> where it.size <= 3
type Words = List<Word> where it.size <= 6

fn bytes_of(word: Word) -> List<u8> { word.map(byte => byte.value) }

test "it finds just the keys with a prefix, wherever they are" (
  levels: (Words, Words, Words),
  sought: Words,
  has_large_files: Bool,
) {
  var db = new_store(if has_large_files { 1_000_000 } else { 30_000 })
  for word in levels.0 { put_block(edit db, bytes_of(word)) }
  samples.merge(edit db, 0, 0)
  while not db.manifest.tree.levels[1].is_empty() { samples.merge(edit db, 1, 0) }
  for word in levels.1 { put_block(edit db, bytes_of(word)) }
  samples.merge(edit db, 0, 0)
  for word in levels.2 { put_block(edit db, bytes_of(word)) }

  stored = (levels.0 + levels.1 + levels.2).map(word => bytes_of(word))
  wanted = sought.map(word => bytes_of(word))
  for given in wanted.chunks(1).list() + [wanted[..]] {
    expect Set.of(keys_under(db, given))
      == Set.of(stored.filter(key => given.any(prefix => key.starts_with(prefix))))
  }

  for prefix in wanted {
    expect reads.can_see(db, :prefix(prefix)) == stored.any(key => key.starts_with(prefix))
  }
}

test "it finds a key that only the manifest still has" {
  var db = new_store()
  for key in ["a1", "a2", "a3"] { put_block(edit db, key) }
  db.measure_log()
  _ = writes.erase(edit db, ["a2"])
  io.save("db/000001.log", "")
  expect keys_under(db, ["a"]).sorted() == [copy "a1".bytes, "a2", "a3"]
}

test "damage only matters in a block that may have a match" {
  var db = new_store()
  for key in ["a1", "b1", "c1", "d1", "e1"] { put_block(edit db, key) }
  samples.merge(edit db, 0, 0)
  var contents = io.read("db/000002.data")
  contents[2 * 16_384 + 8000] ^= 1
  io.save("db/000002.data", contents)
  expect keys_under(db, ["e", "a"]) == [copy "a1".bytes, "e1"]
  expect keys_under(db, ["a", "c", "e"]) fails data_file.Damaged { name: "000002.data" }
}

test "a prefix is seen past damage, unless that hides every key that has it" {
  var db = new_store()
  samples.put(edit db, [Record { key: "b1", value: "" }, Record { key: "c1", value: "" }])
  for key in ["a1", "c2", "c3", "e1"] { put_block(edit db, key) }
  samples.merge(edit db, 0, 0)
  expect reads.can_see(db, :prefix("b"))

  var contents = io.read("db/000002.data")
  contents[16_384 + 8000] ^= 1
  io.save("db/000002.data", contents)
  expect ["a", "b", "c", "d", "e"].filter(prefix => reads.can_see(db, :prefix(prefix)))
    == ["a", "c", "e"]

  // The damaged block ends with c2, and only a prefix is looked for in the index.
  expect reads.can_see(db, :prefix("c2")) and not reads.can_see(db, :key("c2"))
}

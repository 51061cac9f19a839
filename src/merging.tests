import io
import system { FakeDisk }
import ./lines { Record }
import ./messages { Warnings }
import ./policy { Policy }
import ./reads
import ./receipts
import ./samples { new_store, ranges }
import ./writes

with Fs, Disk, FileInfo, FileControl = FakeDisk.new()

// Stores a record for each letter, and merges the log into level 1.
fn flush(edit db: Store, keys: Str, value: Str) {
  var encoded = List<u8>()
  for key in keys.bytes.chunks(1) { Entry { key, body: :value(value) }.encode_to(edit encoded) }
  db.append_to_log(encoded)
  samples.merge(edit db, 0, 0)
}

test "a merge keeps the newest values, and a sweep removes just what it replaced" {
  var db = new_store(1000)
  flush(edit db, "ace", "old")
  samples.merge(edit db, 1, 0)
  flush(edit db, "cd", "new")
  io.save("db/1.data", "not the store's")
  for is_merged in [false, true] {
    if is_merged { samples.merge(edit db, 1, 0) }
    expect ["a", "b", "c", "d"].map(key => reads.get(db, key)?.utf8_lossy() else "-")
      == ["old", "-", "new", "new"]
  }

  expect db.sweep() == ["1.data"]
  expect io.list_names("db") == ["000006.log", "000007.data", "1.data", "manifest"]
}

test "a file ends when it's full, or before it would span a file that it has no key for" {
  var db = new_store(20)
  flush(edit db, "abcdefgh", "0123456789")
  expect ranges(db, 1) == "ab cd ef gh"
  for _ in 0..4 { samples.merge(edit db, 1, 0) }
  flush(edit db, "ach", "")
  expect ranges(db, 1) == "ac hh"
  expect ranges(db, 2) == "ab cd ef gh"
}

test "a file that isn't as the manifest describes it is never merged" {
  var db = new_store(1000)
  flush(edit db, "bc", "")
  var next = copy db.manifest
  if each(false, true) {
    next.tree.levels[1][0].first = "a"
  } else {
    next.tree.levels[1][0].last = "d"
  }

  db.commit(next)
  expect samples.merge(edit db, 1, 0) fails data_file.Damaged { name: "000002.data" }
  expect flush(edit db, "b", "") fails data_file.Damaged { name: "000002.data" }
}

// A store with b's marker in level 1, above its record.
fn store_with_marker() -> Store {
  var db = new_store(1000)
  flush(edit db, "abc", "")
  samples.merge(edit db, 1, 0)
  _ = writes.erase(edit db, ["b"])
  samples.merge(edit db, 0, 0)
  db
}

test "a marker keeps the time that the manifest gives it, whatever its file says" {
  var db = store_with_marker()
  var next = copy db.manifest
  next.tree.levels[1][0].markers[0].erasure.requested = 77
  db.commit(next)

  // Its file may be a merge's target before it's a source.
  if each(false, true) { flush(edit db, "ac", "") }
  expect db.manifest.tree.levels[1][0].markers.map(marker => marker.erasure.requested) == [77]
  samples.merge(edit db, 1, 0)
  expect db.manifest.cleared.map(marker => marker.erasure.requested) == [77]
}

test "a marker never takes the time of another" {
  var db = store_with_marker()
  var next = copy db.manifest
  edit marker = next.tree.levels[1][0].markers[0]
  if each(false, true) { marker.key = "a" } else { marker.erasure.number = 2 }
  db.commit(next)
  expect samples.merge(edit db, 1, 0) fails data_file.Damaged { .. }
}

// In order. They include the empty key, keys that start with others, and the least and most bytes.
const awkward_keys: List<List<u8>> = [[], [0], "a", ['a', 0], "aa", "b", [255], [255, 255]]

type Key = Int where 0 <= it < 8

// Two large values fill a block of a data file.
type Step =
  | put(Key, is_large: Bool)
  | rename(from: Key, to: Key)
  | erase(Key)
  | merge(level: u8, at: u8)
  | issue_receipts

type Steps = List<Step> where it.size <= 24

fn scan(db: Store, low: Key, high: Key?, page_size: Size) -> List<Record> {
  var found = List<Record>(), next = some(copy awkward_keys[low])
  while next.take() is some(from) {
    next = reads.page(
      db,
      from,
      high.map(key => copy awkward_keys[key]),
      page_size,
      (key, value) => { found.push(Record { key, value }) },
    )
  }

  found
}

// Each file has to be as the manifest describes it, since planning and searching go by that.
fn expect_true_descriptions(db: Store) {
  for run in db.manifest.tree.levels[1..].flat_map(runs => copy runs) {
    blocks = data_file.read_all(db.folder, run)
    held = data_file.run_in(blocks, run)
    expect held == entries_in(blocks)
    expect held.filter(entry => entry.body is :marker(_))
      == run.markers.map(marker => marker.entry())
    expect held.size == run.record_count + run.markers.size
  }
}

fn take_step(edit db: Store, edit values: [List<u8>?], step: Step, value: Str) {
  match step {
    :put(key, is_large) => {
      record = Record {
        key: awkward_keys[key],
        value: concat([value.pad_end(if is_large { 9000 } else { 0 })]),
      }

      samples.put(edit db, [record])
      values[key] = record.value
    }
    :rename(from, to) => {
      if from == to or values[from] is none { return }
      _ = writes.erase(edit db, [awkward_keys[to]])
      var warnings = Warnings()
      writes.rename(edit db, awkward_keys[from], awkward_keys[to], edit warnings)
      expect warnings.held.is_empty()
      values[to] = values[from].take()
    }
    :erase(key) => {
      erasure = writes.erase(edit db, [awkward_keys[key]])[0]
      expect values[key].take() is none or erasure is not none
    }
    :merge(choice, at) => {
      level = Int(choice) % db.manifest.policy.depth
      count = if level == 0 { 1 } else { db.manifest.tree.levels[level].size }
      if count > 0 { samples.merge(edit db, level, Int(at) % count) }
    }
    :issue_receipts => expect receipts.issue(edit db).withheld.is_empty()
  }
}

test "merges in any order keep each key's last value, whatever its bytes" (
  steps: Steps,
  has_large_files: Bool,
  low: Key,
  high: Key,
) {
  set_time_limit(120s)
  file_size: policy.FileSize = if has_large_files { 1_000_000 } else { 30 }
  store.create("db", Policy { days: 30, margin_hours: 48, depth: 3, fanout: 2, file_size })
  var db = store.open_to_change("db"), values: List<List<u8>?> = List.filled(8, none)
  opening =
    List.filled_by(8, key => Step.put(Key(key), key % 3 != 0)) + [:merge(0, 0), :merge(1, 0)]
  for at, step in opening + steps {
    take_step(edit db, edit values, step, "value {at}")
    if at < opening.size - 1 { continue }
    expect awkward_keys.map(key => reads.get(db, key)) == values
    expect_true_descriptions(db)
  }

  stored =
    List.filled_by(8, key => values[key].map(value => Record { key: awkward_keys[key], value }))
  for page_size in [0, 200, 20_000, 1_000_000] {
    expect scan(db, 0, none, page_size) == stored.filter_map(record => copy record)
    expect scan(db, low, high, page_size)
      == stored[low..max(low, high + 1)].filter_map(record => copy record)
  }
}

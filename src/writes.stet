// Storing and erasing records. No write is made under a key whose erasure is open, so a marker is
// always the newest entry for its key.
import ./entries { Entry, Erasure }
import ./lines { Record }
import ./maintenance { Request }
import ./policy
import ./reads
import ./store { Store }

// The records weren't stored, because the merges that had to come first failed.
pub data Blocked { why: Text }

pub Blocked is Shown {
  fn text(self) -> Text { "the write was refused: {@why}" }
}

// Stores all of the records or none. If the log is full it's merged first, and what goes wrong
// there without stopping the write is returned.
pub fn put(edit db: Store, records: [Record]) -> List<Text> {
  open = db.manifest.open_erasures()
  for record in records {
    if open.get(record.key) is some(erasure) {
      fail Blocked { why: "erasure {erasure.number} has to finish first" }
    }
  }

  faults = if db.is_log_full() { maintenance.run(edit db, Request {}).faults } else { [] }
  if db.is_in_doubt { fail Blocked { why: faults.join("; ") } }

  var encoded = List<u8>()
  for record in records {
    Entry { key: record.key, body: :value(record.value) }.encode_to(edit encoded)
  }

  db.append_to_log(encoded)
  faults
}

// Begins all of the erasures or none, and returns each key's. A key that's already being erased
// keeps its erasure and its deadline, and one that the store doesn't have gets none.
pub fn erase(edit db: Store, keys: [List<u8>]) -> List<Erasure?> {
  now = policy.now()
  var next = copy db.manifest, open = db.manifest.open_erasures()
  found = reads.search(db, keys)

  // A request is only turned away if the key is certainly in no file.
  var is_log_whole = true
  db.cut_torn_write() catch _ { is_log_whole = false }
  for key in keys {
    if not open.has(key) and (found.has(key) or not is_log_whole) {
      open[key] = next.begin_erasure(key, now)
    }
  }

  db.commit(next)
  keys.map(key => open.get(key))
}

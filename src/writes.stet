// Storing, renaming and erasing records. No write is made under a key whose erasure is open, so a
// marker is always the newest entry for its key.
import ./entries { Entry, Erasure }
import ./lines { Record }
import ./maintenance { Report }
import ./manifest { Manifest }
import ./messages { Warnings }
import ./moving
import ./policy
import ./reads
import ./store { Store }

// The records weren't stored, because the merges that had to come first failed.
pub data Blocked { why: Text }

pub Blocked is Shown {
  fn text(self) -> Text { "the write was refused: {@why}" }
}

// Stores all of the records or none. A receipt says that a key is gone, so any open erasure of
// these keys is finished first. A full log is merged first too, but the write goes ahead if that
// fails. What went wrong is added to `warnings`, however the write ends.
pub fn put(edit db: Store, records: [Record], edit warnings: Warnings) {
  claim if succeeds { Store.append_to_log returned _ }

  // A value that's written over an open erasure's marker would hide the marker from its merges.
  claim before Store.append_to_log(given, _) {
    every record in records { not given.manifest.is_being_erased(record.key) }
  }

  wanted = erasures_of(db, records)
  if not wanted.is_empty() or db.is_log_full() { make_way(edit db, records, wanted, edit warnings) }

  written = records.map(record => Entry { key: record.key, body: :value(record.value) })
  db.append_to_log(entries.encode(written))
}

// Makes the merges that would otherwise wait for the next write.
pub fn merge_log_if_full(edit db: Store, edit warnings: Warnings) {
  if db.is_log_full() { make_way(edit db, [], Set(), edit warnings) }
}

// Runs maintenance, which has to finish `wanted`, the open erasures of these records' keys.
fn make_way(edit db: Store, records: [Record], wanted: Set<Int>, edit warnings: Warnings) {
  // This keeps the saves to a small share of what a long load writes.
  options = maintenance.Options { wanted, bytes_per_save: 4 * db.manifest.erasures_size() }
  Report { faults, setbacks, .. } = maintenance.run(edit db, options)
  warnings.hold(faults + setbacks)
  if db.is_in_doubt { fail Blocked { why: faults.join("; ") } }
  if erasures_of(db, records).keys().min() is some(number) {
    fail Blocked { why: "erasure {number} has to finish first: {faults.join("; ")}" }
  }
}

fn erasures_of(db: Store, records: [Record]) -> Set<Int> {
  claim result.is_empty() == every record in records { not db.manifest.is_being_erased(record.key) }

  open = db.manifest.open_erasures()
  Set.of(records.filter_map(record => open.get(record.key).map(erasure => Int(erasure.number))))
}

pub type NotRenamed =
  | old_is_absent
  | old_is_being_erased
  | old_is_hidden(why: Text)
  | old_is_stuck(why: Text)
  | new_is_taken
  | new_is_hidden(why: Text)
  | new_is_being_erased(why: Text)
  | new_is_stuck(why: Text)

// It says which key is at fault by its name in the command's help, and never gives the key.
pub NotRenamed is Shown {
  fn text(self) -> Text {
    match self {
      :old_is_absent => "OLD has no record"
      :old_is_being_erased => "OLD is being erased"
      :old_is_hidden(why) => "OLD can't be read: {why}"
      :old_is_stuck(why) => "OLD can't be taken out of every file: {why}"
      :new_is_taken => "NEW already has a record"
      :new_is_hidden(why) => "NEW can't be looked up: {why}"
      :new_is_being_erased(why) => "NEW is being erased: {why}"
      :new_is_stuck(why) => "NEW can't be stored: {why}"
    }
  }
}

// Moves a record to a key that has none, whole or not at all. Any open erasure of that key is
// finished first. What went wrong on the way is added to `warnings`.
pub fn rename(edit db: Store, from: List<u8>, to: List<u8>, edit warnings: Warnings) {
  claim moving.move.calls.size <= 1 and succeeds == (moving.move returned _)

  // It moves the value that it read under the old key, and never one that was being erased.
  claim before moving.move(_, source, _, value) {
    source == from[..]
      and not (old db.manifest).is_being_erased(from)
      and any reads.get(_, key) returned found {
        key == source and found is some(stored) and stored[..] == value
      }
  }

  // It never writes over a record, or over an open erasure's marker.
  claim before moving.move(given, _, target, _) {
    target == to[..]
      and not given.manifest.is_being_erased(to)
      and last reads.get(asked, key) returned found
      and asked.manifest == given.manifest
      and key == target
      and found is none
  }

  if db.manifest.open_erasures().has(from) { fail NotRenamed.old_is_being_erased }
  stored = reads.get(db, from) catch e { fail NotRenamed.old_is_hidden("{e}") }
  record = Record { key: to, value: stored else fail NotRenamed.old_is_absent }

  wanted = erasures_of(db, [record])
  if not wanted.is_empty() {
    make_way(edit db, [record], wanted, edit warnings) catch e {
      fail NotRenamed.new_is_being_erased(e.why)
    }
  }

  other = reads.get(db, to) catch e { fail NotRenamed.new_is_hidden("{e}") }
  if other is not none { fail NotRenamed.new_is_taken }

  moving.move(edit db, from, to, record.value) catch moving.Fault(fault) {
    // Whatever this can't remove is left for maintenance, and goes before any receipt.
    _ = db.sweep() catch _ { [] }
    fail match fault {
      :old_key(why) => NotRenamed.old_is_stuck(why)
      :new_key(why) => NotRenamed.new_is_stuck(why)
    }
  }

  _ = db.sweep() catch e { warnings.hold(["{e}"]) }
}

// Begins all of the erasures or none, and returns each key's. A key that's already being erased
// keeps its erasure and its deadline, and one that the store doesn't have gets none.
pub fn erase(edit db: Store, keys: [List<u8>]) -> List<Erasure?> {
  // A key is only turned away after a search that found it in no file.
  claim if succeeds {
    result.size == keys.size
      and last reads.search(_, sought) returned found
      and every at, key in keys {
        result[at] is not none
          or (sought.has(key) and not found.has(key) and Store.cut_torn_write returned _)
      }
  }

  // An erasure is dated by the clock, and an open one is never begun again with a later deadline.
  claim before Manifest.begin_erasure(state, key, time) {
    (last policy.now returned reading and time == reading)
      and every each in keys { each[..] != key or not state.is_being_erased(each) }
  }

  // One that's acknowledged is in the manifest that was saved.
  claim if succeeds {
    every at, key in keys { result[at] is none or db.manifest.is_being_erased(key) }
  }

  now = policy.now()
  var next = copy db.manifest, open = db.manifest.open_erasures()
  found = reads.search(db, keys)

  var is_log_whole = true
  db.cut_torn_write() catch _ { is_log_whole = false }
  for key in keys {
    invariant every each: List<u8> { open.has(each) == next.is_being_erased(each) }

    if not open.has(key) and (found.has(key) or not is_log_whole) {
      open[key] = next.begin_erasure(key, now)
    }
  }

  db.commit(next)
  keys.map(key => open.get(key))
}

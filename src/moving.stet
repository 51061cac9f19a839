// Moves a record to another key, by replacing the files that have it.
//
// Hiding the old key behind a marker wouldn't do. The record's versions would stay buried under
// that key, where an erasure of the new one would never look, and its receipt would be false.
import io
import ./data_file { Builder, entries_in }
import ./entries { Entry }
import ./frames
import ./manifest { Manifest }
import ./store { Store }
import ./tree { Run }

// What went wrong with the files that have the old key, or with the one that's to have the new.
pub type Fault = old_key(why: Text) | new_key(why: Text)

// Takes every entry for `from` out of the store, and gives it `value` under `to`, which has to be
// free. Until the new manifest is committed, a failure changes nothing but for leaving files to
// sweep.
pub fn move(edit db: Store, from: [u8], to: [u8], value: [u8]) {
  var next = copy db.manifest
  {
    remove_from_log(db, edit next, from)
    for level in 1..=next.policy.depth { remove_from_level(db.folder, edit next, level, from) }
  } catch e {
    fail Fault.old_key("{e}")
  }

  add(db.folder, edit next, Entry { key: to, body: :value(value) }) catch e {
    fail Fault.new_key("{e}")
  }

  db.commit(next)
}

fn without(held: [Entry], key: [u8]) -> List<Entry> { held.filter(entry => entry.key != key) }

// The other writes keep their own frames, so a log that loses its end loses no more than before.
fn remove_from_log(db: Store, edit next: Manifest, key: [u8]) {
  log = db.read_log()
  written = entries_in(log.payloads)
  kept = without(written, key)
  if kept.size == written.size {
    db.cut_torn_write()
    return next.describe_log(kept, log.end)
  }

  next.log_number = next.next_file
  next.next_file += 1
  writes = log.writes().map(write => encode(without(entries_in(write), key)))
  contents = frames.file_of(next.log_number, writes)
  db.folder.save(next.log_name(), contents)
  next.describe_log(kept, contents.size)
}

fn encode(written: [Entry]) -> List<u8> {
  var encoded = List<u8>()
  for entry in written { entry.encode_to(edit encoded) }
  encoded
}

fn remove_from_level(folder: io.Folder, edit next: Manifest, level: Size, key: [u8]) {
  at = tree.covering(next.tree.levels[level], key) else return
  run = copy next.tree.levels[level][at]
  nearby = data_file.read_range(folder, run, key, key)
  if not entries_in(nearby).any(entry => entry.key == key) { return }

  blocks = data_file.read_all(folder, run)
  place = Place { level, start: at, end: at + 1 }
  save_file(folder, edit next, place, without(data_file.run_in(blocks, run), key))
}

// The record goes in a data file. The log may lose its end, and no older value is left to show.
fn add(folder: io.Folder, edit next: Manifest, entry: Entry) {
  place = place_for(folder, next, entry.key)
  if place.start == place.end { return save_file(folder, edit next, place, [entry]) }

  run = copy next.tree.levels[place.level][place.start]
  blocks = data_file.read_all(folder, run)
  save_file(folder, edit next, place, entries.merge([entry], data_file.run_in(blocks, run)))
}

// One file of a level, or the gap between two if `start` is `end`.
data Place { level: Size, start: Size, end: Size }

// No level has the key, so any will do. This is the first where it's not in a damaged file's range.
fn place_for(folder: io.Folder, state: Manifest, key: [u8]) -> Place {
  var level: Size = 1
  while level < state.policy.depth
      and tree.covering(state.tree.levels[level], key) is some(at)
      and not is_readable(folder, state.tree.levels[level][at]) {
    level += 1
  }

  runs = state.tree.levels[level]
  (start, end) = tree.overlap(runs, key, key)
  if start < end { return Place { level, start, end } }

  // It joins a file beside it, so that renames don't leave a file each. But one with a marker isn't
  // widened, since its merge would then cost more than was forecast.
  for at in max(start - 1, 0)..min(start + 1, runs.size) {
    run = runs[at]
    if run.size < state.policy.file_size and run.markers.is_empty() and is_readable(folder, run) {
      return Place { level, start: at, end: at + 1 }
    }
  }

  Place { level, start, end }
}

fn is_readable(folder: io.Folder, run: Run) -> Bool {
  _ = data_file.read_all(folder, run) catch _ { return false }
  true
}

// Puts a new file with these entries in this place, or no file if there are none.
fn save_file(folder: io.Folder, edit next: Manifest, place: Place, held: [Entry]) {
  var runs = List<Run>()
  if not held.is_empty() {
    var builder = Builder.new()

    // allow(slow-guard): comparing two keys is cheap, and keeps a disordered file off the disk.
    for entry in held { builder.add(entry) }
    (run, contents) = builder.finish(next.next_file)
    folder.save(tree.data_name(run.number), contents)
    next.next_file += 1
    runs.push(run)
  }

  next.tree.splice(place.level, place.start, place.end, runs)
}

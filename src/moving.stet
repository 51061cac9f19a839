// Moves a record to another key, by replacing the files that have it.
//
// Hiding the old key behind a marker wouldn't do. The record's versions would stay buried under
// that key, where an erasure of the new one would never look, and its receipt would be false.
import io
import ./data_file { Builder, entries_in }
import ./entries { Entry }
import ./frames
import ./manifest { Manifest }
import ./merging
import ./reads
import ./store { Store }
import ./tree { Run }

// What went wrong with the files that have the old key, or with the one that's to have the new.
pub type Fault = old_key(why: Text) | new_key(why: Text)

spec fn has_same_accounts(state: Manifest, earlier: Manifest) -> Bool {
  state == Manifest {
    ..earlier,
    tree: state.tree,
    log_number: state.log_number,
    next_file: state.next_file,
  }
}

// Takes every entry for `from` out of the store, and gives it `value` under `to`, which has to be
// free. Until the new manifest is committed, a failure changes nothing but for leaving files to
// sweep.
pub fn move(edit db: Store, from: [u8], to: [u8], value: [u8]) {
  // One save makes the whole change.
  claim Store.commit.calls.size <= 1 and succeeds == (Store.commit returned _)
  claim if fails { db.manifest == old db.manifest }

  // By then the old key has left the log and every level, and the new one has been added.
  claim before Store.commit(_, _) {
    remove_from_log(key: from) returned _
      and (every level in 1..(old db.manifest).tree.levels.size {
        remove_from_level(level: level, key: from) returned _
      })
      and last add(_, _, entry) returned _
      and entry == Entry { key: to, body: :value(value) }
  }

  // It isn't an erasure, and it changes no receipt or request.
  claim has_same_accounts(db.manifest, old db.manifest)

  var next = copy db.manifest
  {
    remove_from_log(db, edit next, from)
    for level in 1..=next.policy.depth { remove_from_level(db.folder, edit next, level, from) }
  } catch e {
    fail Fault.old_key("{e}")
  }

  add(db.folder, edit next, Entry { key: to, body: :value(value) }) catch e {
    fail Fault.new_key("{e}")
  }

  db.commit(next)
}

fn without(held: [Entry], key: [u8]) -> List<Entry> { held.filter(entry => entry.key != key) }

// Whether this file was read whole, and has the same entries as `held` for every key but this one.
spec fn differs_only_in(key: [u8], run: Run, held: [Entry]) -> Bool {
  any data_file.run_in(blocks, file) returned before {
    file == run
      and merging.were_read_from(run, blocks)
      and (every entry in before { entry.key == key or held.has(entry) })
      and every entry in held { entry.key == key or before.has(entry) }
  }
}

// The other writes keep their own frames, so a log that loses its end loses no more than before.
fn remove_from_log(db: Store, edit next: Manifest, key: [u8]) {
  proved require next.is_well_formed()

  // The log is only kept if it was read, and didn't have the key. Otherwise its successor is
  // durable.
  claim if succeeds {
    reads.log_was_read_without(key) or any io.Folder.save(_, name, _, _, durable) returned _ {
      name == next.log_name() and next.log_number == old next.next_file and durable
    }
  }

  log = db.read_log()
  written = entries_in(log.payloads)
  kept = without(written, key)
  if kept.size == written.size {
    db.cut_torn_write()
    return next.describe_log(kept, log.end)
  }

  next.log_number = next.next_file
  next.next_file += 1
  writes = log.writes().map(write => entries.encode(without(entries_in(write), key)))
  contents = frames.file_of(next.log_origin(), writes)
  db.folder.save(next.log_name(), contents)
  next.describe_log(kept, contents.size)
}

fn remove_from_level(folder: io.Folder, edit next: Manifest, level: Size, key: [u8]) {
  require level < next.tree.levels.size

  // Each file of the level is either shown not to have the key, or replaced.
  claim if succeeds and tree.is_ordered((old next).tree.levels[level]) {
    every at, run in (old next).tree.levels[level] {
      reads.was_ruled_out(run, key)
        or save_file(place: Place { level, start: at, end: at + 1 }) returned _
    }
  }

  // The file that takes its place lacks the key, and has just the same for every other.
  claim before save_file(_, state, place, held) {
    place.level == level
      and place.end == place.start + 1
      and state.tree.levels[level].get(place.start) is some(run)
      and differs_only_in(key, run, held)
      and not entries.has_key(held, key)
  }

  at = tree.covering(next.tree.levels[level], key) else return
  run = copy next.tree.levels[level][at]
  nearby = data_file.read_range(folder, run, key, key)
  if not entries_in(nearby).any(entry => entry.key == key) { return }

  blocks = data_file.read_all(folder, run)
  place = Place { level, start: at, end: at + 1 }
  save_file(folder, edit next, place, without(data_file.run_in(blocks, run), key))
}

// The record goes in a data file. The log may lose its end, and no older value is left to show.
fn add(folder: io.Folder, edit next: Manifest, entry: Entry) {
  claim save_file.calls.size <= 1 and if succeeds { save_file returned _ }

  // The new file has the record, and otherwise just what the file that it replaces had, if any.
  claim before save_file(_, state, place, held) {
    held.has(entry)
      and if place.start == place.end {
        held.size == 1
      } else {
        place.end == place.start + 1
          and state.tree.levels.get(place.level)?.get(place.start) is some(run)
          and differs_only_in(entry.key, run, held)
      }
  }

  place = place_for(folder, next, entry.key)
  if place.start == place.end { return save_file(folder, edit next, place, [entry]) }

  run = copy next.tree.levels[place.level][place.start]
  blocks = data_file.read_all(folder, run)
  save_file(folder, edit next, place, entries.merge([entry], data_file.run_in(blocks, run)))
}

// One file of a level, or the gap between two if `start` is `end`.
data Place { level: Size, start: Size, end: Size }

// No level has the key, so any will do. This is the first where it's not in a damaged file's range.
fn place_for(folder: io.Folder, state: Manifest, key: [u8]) -> Place {
  var level: Size = 1
  while level < state.policy.depth
      and tree.covering(state.tree.levels[level], key) is some(at)
      and not is_readable(folder, state.tree.levels[level][at]) {
    level += 1
  }

  runs = state.tree.levels[level]
  (start, end) = tree.overlap(runs, key, key)
  if start < end { return Place { level, start, end: start + 1 } }

  // It joins a file beside it, so that renames don't leave a file each. But one with a marker isn't
  // widened, since its merge would then cost more than was forecast.
  for at in max(start - 1, 0)..min(start + 1, runs.size) {
    run = runs[at]
    if run.size < state.policy.file_size and run.markers.is_empty() and is_readable(folder, run) {
      return Place { level, start: at, end: at + 1 }
    }
  }

  Place { level, start, end }
}

fn is_readable(folder: io.Folder, run: Run) -> Bool {
  _ = data_file.read_all(folder, run) catch _ { return false }
  true
}

spec fn is_spliced(state: Manifest, earlier: Manifest, place: Place, added: [Run]) -> Bool {
  earlier.tree.levels.get(place.level) is some(runs)
    and place.start <= place.end <= runs.size
    and state.tree.levels.get(place.level) is some(left)
    and left == runs[..place.start] + added + runs[place.end..]
}

// Puts a new file with these entries in this place, or no file if there are none.
fn save_file(folder: io.Folder, edit next: Manifest, place: Place, held: [Entry]) {
  // No other file loses its place.
  claim every level, runs in next.tree.levels {
    level == place.level or runs == (old next).tree.levels[level]
  }

  claim if succeeds and held.is_empty() { is_spliced(next, old next, place, []) }

  // The file is durably saved with all of the entries, under the name that its run gives.
  claim if succeeds and not held.is_empty() {
    any Builder.finish(builder, _) returned (run, contents) {
      builder.added[..] == held
        and is_spliced(next, old next, place, [run])
        and io.Folder.save(
          path: tree.data_name(run.number),
          data: contents,
          durable: true,
        ) returned _
    }
  }

  var runs = List<Run>()
  if not held.is_empty() {
    var builder = Builder.new()

    // allow(slow-guard): comparing two keys is cheap, and keeps a disordered file off the disk.
    for entry in held { builder.add(entry) }
    runs.push(builder.save(folder, edit next.next_file))
  }

  next.tree.splice(place.level, place.start, place.end, runs)
}

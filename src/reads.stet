// Looking records up.
import ./data_file
import ./entries { Entry }
import ./store { Store }
import ./tree { Run }

pub fn get(db: Store, key: [u8]) -> List<u8>? {
  if db.manifest.log_markers().any(marker => marker.key[..] == key) { return none }
  log = db.read_log()
  if data_file.entries_in(log.payloads).last_where(entry => entry.key == key) is some(entry) {
    return value_of(entry)
  }

  for runs in db.manifest.tree.levels[1..] {
    at = tree.covering(runs, key) else continue
    blocks = data_file.read_range(db.folder, runs[at], key, key)
    if data_file.entries_in(blocks).first_where(entry => entry.key == key) is some(entry) {
      return value_of(entry)
    }
  }

  none
}

fn value_of(entry: Entry) -> List<u8>? {
  match entry.body {
    :value(value) => copy value
    :marker(_) => none
  }
}

// Passes on the first records from `low` through `high` in order, reading at most one file of each
// level, or as many as fit in `size` bytes. Returns the key to go on from, or none if that was all.
pub fn page(db: Store, low: [u8], high: List<u8>?, size: Size, emit: fn([u8], [u8])) -> List<u8>? {
  var stretches = List<[Run]>()
  for runs in db.manifest.tree.levels[1..] {
    rest = runs[tree.position(runs, low)..]
    if not rest.is_empty() { stretches.push(first_files(rest, size)) }
  }

  log = db.read_log()
  markers = db.manifest.log_markers().map(marker => marker.entry())
  written = data_file.entries_in(log.payloads) + markers

  // Past the end of one of these stretches, its level may have entries that weren't read.
  var ends = stretches.map(runs => copy runs[runs.size - 1].last)
  if high is some(limit) { ends.push(limit) }
  end = ends.min() else copy (written.max_by(entry => entry.key)?.key else low)
  is_last = stretches.is_empty() or high == end

  blocks = stretches.map(runs => {
    (start, stop) = tree.overlap(runs, low, end)
    runs[start..stop].flat_map(run => data_file.read_range(db.folder, run, low, end))
  })

  var visible = entries.latest(written.filter(entry => low <= entry.key <= end[..]))
  for level in blocks {
    visible = entries.merge(visible, entries.between(data_file.entries_in(level), low, end))
  }

  for entry in visible {
    if entry.body is :value(value) { emit(entry.key, value) }
  }

  if is_last { none } else { end + [0] }
}

// The first of these files, and as many more as fit with it in this many bytes.
fn first_files(runs: [Run], size: Size) -> [Run] {
  var total = 0
  for at, run in runs {
    total += run.size
    if at > 0 and total > size { return runs[..at] }
  }

  runs
}

pub type Pattern = key([u8]) | prefix([u8])

pub fn Pattern.matches(self, key: [u8]) -> Bool {
  match self {
    :key(whole) => key == whole
    :prefix(prefix) => key.starts_with(prefix)
  }
}

fn Pattern.least_key(self) -> [u8] {
  match self {
    :key(word) | :prefix(word) => word
  }
}

// Whether a file's range, or a part of a file that can be read, has a matching key in an entry of
// any age. Unlike a search, it doesn't suspect a file that can't be read.
pub fn can_see(db: Store, pattern: Pattern) -> Bool {
  for level, runs in db.manifest.tree.levels {
    run = runs.get(tree.position(runs, pattern.least_key())) else continue
    if pattern.matches(run.first) or pattern.matches(run.last) { return true }
    if level == 0 or pattern.least_key() < run.first[..] { continue }
    if can_see_in(db, run, pattern) catch _ { false } { return true }
  }

  log = db.read_log() catch _ { return false }
  data_file.entries_in(log.payloads).any(entry => pattern.matches(entry.key))
}

// This reads at most one block. A prefix's keys may span several, but then the index has one of
// them.
fn can_see_in(db: Store, run: Run, pattern: Pattern) -> Bool {
  if pattern is :prefix(_)
      and data_file.indexed_keys(db.folder, run).any(key => pattern.matches(key)) {
    return true
  }

  block = data_file.read_range(db.folder, run, pattern.least_key(), pattern.least_key())
  data_file.entries_in(block).any(entry => pattern.matches(entry.key))
}

// Whether these bytes are entries, and none of them has this key.
spec fn lacks(encoded: [u8], key: [u8]) -> Bool {
  entries.decode(encoded) is some(held) and not entries.has_key(held, key)
}

spec fn is_an_end(runs: [Run], key: List<u8>) -> Bool {
  any run in runs { [run.first, run.last].has(key) }
}

pub spec fn log_was_read_without(key: [u8]) -> Bool {
  any Store.read_log returned log { lacks(log.payloads, key) }
}

// Whether this file's range rules the key out, or else a good read of that part of it did.
pub spec fn was_ruled_out(run: Run, key: [u8]) -> Bool {
  key < run.first[..]
    or run.last[..] < key
    or any data_file.read_range(_, file, low, high) returned blocks {
      file == run and low <= key <= high and lacks(blocks, key)
    }
}

// Looks in the log, the manifest's range for it and every data file for these keys, in entries of
// any age. For each key that's found or can't be ruled out, it says where.
pub fn search(db: Store, keys: [List<u8>]) -> Map<List<u8>, Text> {
  // A key only passes if every place that could hold it was read, and didn't have it.
  claim every key in keys {
    result.has(key) or not is_an_end(db.manifest.tree.levels[0], key)
  }

  claim every key in keys { result.has(key) or log_was_read_without(key) }
  claim every key in keys {
    result.has(key) or every runs in db.manifest.tree.levels[1..] {
      every run in runs { was_ruled_out(run, key) }
    }
  }

  sought = keys.sorted()
  var found = Map<List<u8>, Text>()
  search_ranges(db.manifest.tree.levels[0], sought, edit found)
  search_log(db, sought, edit found)
  for runs in db.manifest.tree.levels[1..] {
    for run in runs { search_file(db, run, sought, edit found) }
  }

  found
}

fn search_ranges(runs: [Run], keys: [List<u8>], edit found: Map<List<u8>, Text>) {
  claim every key in keys { found.has(key) or not is_an_end(runs, key) }

  for key in keys {
    if runs.any(run => key == run.first or key == run.last) {
      found[key] = "the manifest holds its key"
    }
  }
}

fn search_log(db: Store, keys: [List<u8>], edit found: Map<List<u8>, Text>) {
  claim every key, _ in old found { found.has(key) }
  claim every key in keys { found.has(key) or log_was_read_without(key) }

  if keys.is_empty() { return }
  log = db.read_log() catch e { return suspect_all(keys, "{e}", edit found) }
  look_in(db.manifest.log_name(), log.payloads, keys, edit found)
}

fn search_file(db: Store, run: Run, sought: [List<u8>], edit found: Map<List<u8>, Text>) {
  proved require sought.is_sorted()
  claim every key, _ in old found { found.has(key) }
  claim every key in sought { found.has(key) or was_ruled_out(run, key) }

  keys = covered_by(run, sought)
  if keys.is_empty() { return }
  blocks = data_file.read_range(db.folder, run, keys[0], keys[keys.size - 1]) catch e {
    return suspect_all(keys, "{e}", edit found)
  }

  look_in(tree.data_name(run.number), blocks, keys, edit found)
}

fn covered_by(run: Run, sought: [List<u8>]) -> [List<u8>] {
  proved require sought.is_sorted()
  claim every key in sought { key < run.first or run.last < key or result.has(key) }
  claim every key in result { result[0] <= key <= result[result.size - 1] }

  rest = sought[sought.partition_point(key => key < run.first)..]
  rest[..rest.partition_point(key => key <= run.last)]
}

// A file that can't be read may hold any of them.
fn suspect_all(keys: [List<u8>], why: Str, edit found: Map<List<u8>, Text>) {
  claim every key, _ in old found { found.has(key) }
  claim every key in keys { found.has(key) }

  for key in keys { found[key] = Text(why) }
}

fn look_in(name: Str, encoded: [u8], keys: [List<u8>], edit found: Map<List<u8>, Text>) {
  claim every key, _ in old found { found.has(key) }
  claim every key in keys { found.has(key) or lacks(encoded, key) }

  held = entries.latest(data_file.entries_in(encoded))
  for key in keys {
    if not entries.between(held, key, key).is_empty() { found[key] = "{name} holds its key" }
  }
}

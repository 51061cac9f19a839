// Looking records up.
import io
import ./data_file { Damaged }
import ./entries { Entry }
import ./store { Store }
import ./tree

pub fn get(db: Store, key: [u8]) -> List<u8>? {
  if db.manifest.log_markers().any(marker => marker.key[..] == key) { return none }
  log = db.read_log()
  if data_file.entries_in(log.payloads).last_where(entry => entry.key == key) is some(entry) {
    return value_of(entry)
  }

  for runs in db.manifest.tree.levels[1..] {
    at = tree.covering(runs, key) else continue
    blocks = data_file.read_range(db.folder, runs[at], key, key)
    if data_file.entries_in(blocks).first_where(entry => entry.key == key) is some(entry) {
      return value_of(entry)
    }
  }

  none
}

fn value_of(entry: Entry) -> List<u8>? {
  match entry.body {
    :value(value) => copy value
    :marker(_) => none
  }
}

// Passes on the first records from `low` through `high` in order, reading at most one file of each
// level. Returns the key to go on from, or none if that was all.
pub fn page(db: Store, low: [u8], high: List<u8>?, emit: fn([u8], [u8])) -> List<u8>? {
  runs = db.manifest.tree.levels[1..].filter_map(
    level => level.get(tree.position(level, low)).map(run => copy run)
  )
  log = db.read_log()
  markers = db.manifest.log_markers().map(marker => marker.entry())
  written = data_file.entries_in(log.payloads) + markers

  // Past the end of one of these files, its level may have entries that weren't read.
  var ends = runs.map(run => copy run.last)
  if high is some(limit) { ends.push(limit) }
  end = ends.min() else copy (written.max_by(entry => entry.key)?.key else low)
  is_last = runs.is_empty() or high == end

  blocks =
    runs.filter(run => run.first <= end).map(run => data_file.read_range(db.folder, run, low, end))
  var visible = entries.latest(written.filter(entry => low <= entry.key <= end[..]))
  for level in blocks {
    visible = entries.merge(visible, entries.between(data_file.entries_in(level), low, end))
  }

  for entry in visible {
    if entry.body is :value(value) { emit(entry.key, value) }
  }

  if is_last { none } else { end + [0] }
}

// Looks in the log, the manifest's range for it and every data file for these keys, in entries of
// any age. For each key that's found or can't be ruled out, it says where.
pub fn search(db: Store, keys: [List<u8>]) -> Map<List<u8>, Text> {
  sought = keys.sorted()
  var found = Map<List<u8>, Text>()
  for log in db.manifest.tree.levels[0] {
    for key in sought {
      if key == log.first or key == log.last { found[key] = "the manifest holds its key" }
    }
  }

  look_in(db.manifest.log_name(), sought, edit found, () => db.read_log().payloads)
  for runs in db.manifest.tree.levels[1..] {
    for run in runs {
      rest = sought[sought.partition_point(key => key < run.first)..]
      covered = rest[..rest.partition_point(key => key <= run.last)]
      look_in(tree.data_name(run.number), covered, edit found, () => {
        data_file.read_range(db.folder, run, covered[0], covered[covered.size - 1])
      })
    }
  }

  found
}

fn look_in(
  name: Str,
  keys: [List<u8>],
  edit found: Map<List<u8>, Text>,
  read_entries: fn() -> List<u8> fails io.Error | Damaged,
) {
  if keys.is_empty() { return }
  encoded = read_entries() catch e {
    for key in keys { found[key] = "{e}" }
    return
  }

  held = entries.latest(data_file.entries_in(encoded))
  for key in keys {
    if not entries.between(held, key, key).is_empty() { found[key] = "{name} holds its key" }
  }
}

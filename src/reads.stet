// Looking records up.
import ./data_file
import ./entries { Entry }
import ./store { Store }
import ./tree

pub fn get(db: Store, key: [u8]) -> List<u8>? {
  log = db.read_log()
  if data_file.entries_in(log.payloads).last_where(entry => entry.key == key) is some(entry) {
    return value_of(entry)
  }

  for runs in db.manifest.tree.levels[1..] {
    at = tree.covering(runs, key) else continue
    blocks = data_file.read_range(db.folder, runs[at], key, key)
    if data_file.entries_in(blocks).first_where(entry => entry.key == key) is some(entry) {
      return value_of(entry)
    }
  }

  none
}

fn value_of(entry: Entry) -> List<u8>? {
  match entry.body {
    :value(value) => copy value
    :marker(_) => none
  }
}

// Passes on the first records from `low` through `high` in order, reading at most one file of each
// level. Returns the key to go on from, or none if that was all.
pub fn page(db: Store, low: [u8], high: List<u8>?, emit: fn([u8], [u8])) -> List<u8>? {
  runs = db.manifest.tree.levels[1..].filter_map(
    level => level.get(tree.position(level, low)).map(run => copy run)
  )
  log = db.read_log()
  written = data_file.entries_in(log.payloads)

  // Past the end of one of these files, its level may have entries that weren't read.
  var ends = runs.map(run => copy run.last)
  if high is some(limit) { ends.push(limit) }
  end = ends.min() else copy (written.max_by(entry => entry.key)?.key else low)
  is_last = runs.is_empty() or high == end

  blocks =
    runs.filter(run => run.first <= end).map(run => data_file.read_range(db.folder, run, low, end))
  var visible = entries.latest(written.filter(entry => low <= entry.key <= end[..]))
  for level in blocks {
    visible = entries.merge(visible, entries.between(data_file.entries_in(level), low, end))
  }

  for entry in visible {
    if entry.body is :value(value) { emit(entry.key, value) }
  }

  if is_last { none } else { end + [0] }
}

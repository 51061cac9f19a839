// Looking records up.
import ./data_file
import ./entries { Entry }
import ./store { Store }
import ./tree

pub fn get(db: Store, key: [u8]) -> List<u8>? {
  log = db.read_log()
  if data_file.entries_in(log.payloads).last_where(entry => entry.key == key) is some(entry) {
    return value_of(entry)
  }

  for runs in db.manifest.tree.levels[1..] {
    at = tree.covering(runs, key) else continue
    blocks = data_file.read_range(db.folder, runs[at], key, key)
    if data_file.entries_in(blocks).first_where(entry => entry.key == key) is some(entry) {
      return value_of(entry)
    }
  }

  none
}

fn value_of(entry: Entry) -> List<u8>? {
  match entry.body {
    :value(value) => copy value
    :marker(_) => none
  }
}

// Looking records up.
import ./data_file
import ./entries { Entry }
import ./store { Store }

pub fn get(db: Store, key: [u8]) -> List<u8>? {
  log = db.read_log()
  value_of(try data_file.entries_in(log.payloads).last_where(entry => entry.key == key))
}

fn value_of(entry: Entry) -> List<u8>? {
  match entry.body {
    :value(value) => copy value
    :marker(_) => none
  }
}

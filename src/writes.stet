// Storing records.
import ./entries { Entry }
import ./store { Store }

pub data Record { key: List<u8>, value: List<u8> }

// Stores all of the records or none.
pub fn put(db: Store, records: [Record]) {
  var encoded = List<u8>()
  for record in records {
    Entry { key: record.key, body: :value(record.value) }.encode_to(edit encoded)
  }

  db.append_to_log(encoded)
}

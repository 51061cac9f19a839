// Storing records.
import ./entries { Entry }
import ./lines { Record }
import ./maintenance
import ./store { Store }

// The records weren't stored, because the merges that had to come first failed.
pub data Blocked { why: Text }

pub Blocked is Shown {
  fn text(self) -> Text { "the write was refused: {@why}" }
}

// Stores all of the records or none. If the log is full it's merged first, and what goes wrong
// there without stopping the write is returned.
pub fn put(edit db: Store, records: [Record]) -> List<Text> {
  report = if db.is_log_full() { maintenance.run(edit db) } else { maintenance.Report {} }
  if db.is_in_doubt { fail Blocked { why: report.faults.join("; ") } }

  var encoded = List<u8>()
  for record in records {
    Entry { key: record.key, body: :value(record.value) }.encode_to(edit encoded)
  }

  db.append_to_log(encoded)
  report.faults
}

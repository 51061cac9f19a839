// Stores the lines of standard input a batch at a time, so that they needn't fit in memory. The
// store is closed while a batch is read.
import io
import ./lines { Record }
import ./messages { Warnings }
import ./store
import ./writes

const usual_batch_bytes = 1 << 21

pub type Unfinished = bad_line(number: Int) | failed(why: Text, stored: Int)

pub Unfinished is Shown {
  fn text(self) -> Text {
    match self {
      :bad_line(number) =>
        "line {number} isn't a key, a tab and a value. Those before it were stored"
      :failed(why, stored) => "{why} (after {stored.with_noun("line", "lines")} stored)"
    }
  }
}

// Returns how many records it stored.
pub fn store_input(path: Path, edit warnings: Warnings) -> Int {
  var stored = 0
  stop = store_batches(path, edit stored, edit warnings) catch e {
    fail Unfinished.failed("{e}", stored)
  }

  if stop is :bad_line { fail Unfinished.bad_line(stored + 1) }
  stored
}

type Stop = batch_full | end_of_input | bad_line

// Returns what ended the last batch.
fn store_batches(path: Path, edit stored: Int, edit warnings: Warnings) -> Stop {
  var input = io.stdin(), batch_bytes = usual_batch_bytes
  loop {
    is_enlarged = batch_bytes > usual_batch_bytes
    (batch, stop) = read_batch(edit input, batch_bytes)
    store.change(path, (edit db) => {
      writes.put(edit db, batch, edit warnings)

      // Each batch reads and saves the open erasures, so the next is no smaller than they are.
      batch_bytes = max(usual_batch_bytes, db.manifest.erasures_size())
    })

    stored += batch.size
    warnings.print_held()
    if stop is :batch_full { continue }

    // Every read takes in the whole log, so an enlarged batch isn't left there.
    if is_enlarged {
      store.change(path, (edit db) => writes.merge_log_if_full(edit db, edit warnings))
      warnings.print_held()
    }

    return stop
  }
}

fn read_batch(edit input: io.Reader, full_size: Int) -> (List<Record>, Stop) {
  var batch = List<Record>(), size = 0
  while size < full_size {
    line = input.read_line() else return (batch, :end_of_input)
    batch.push(lines.parse_record(line) else return (batch, :bad_line))
    size += line.size
  }

  (batch, :batch_full)
}

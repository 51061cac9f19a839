// Values and steps that several modules' tests share.
import system { FakeDisk }
import ./entries { Erasure }
import ./lines { Record }
import ./merging
import ./messages { Warnings }
import ./policy { Instant, Policy }
import ./store { Store }
import ./tree { Marker, Run }
import ./writes

with Fs, Disk, FileInfo, FileControl = FakeDisk.new()

pub fn run_of(number: Size, first: Str, last: Str, size: Size = 100) -> Run {
  Run { number, size, first: copy first.bytes, last: copy last.bytes, record_count: 1 }
}

// Gives a run markers that were requested at these times. Run 3's are numbered from 300.
pub fn marked(take run: Run, times: [Instant]) -> Run {
  for at, requested in times {
    erasure = Erasure { number: run.number * 100 + at, requested }
    run.markers.push(Marker { key: run.first, erasure })
  }

  run
}

// Creates a store with two levels in the folder db, and opens it.
pub fn new_store(file_size: policy.FileSize = 1_000_000) -> Store {
  store.create("db", Policy { days: 30, margin_hours: 48, depth: 2, fanout: 8, file_size })
  store.open_to_change("db")
}

// The first and last keys of each file in a level, as in "ac df".
pub fn ranges(db: Store, level: Size) -> Text {
  db.manifest.tree.levels[level].map(run => concat([run.first, run.last]).utf8_lossy()).join(" ")
}

// How many files on the disk have this text.
pub fn copies(text: Str) -> Int { Fs.files.count((_, contents) => contents.contains(text)) }

// Stores records, which has to draw no warning.
pub fn put(edit db: Store, records: [Record]) {
  var warnings = Warnings()
  writes.put(edit db, records, edit warnings)
  expect warnings.held.is_empty()
}

// Makes one merge, and commits it.
pub fn merge(edit db: Store, level: Size, at: Size) {
  var next = copy db.manifest
  merging.merge_down(db, edit next, level, at)
  db.commit(next)
}

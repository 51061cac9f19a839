// Values and steps that several modules' tests share.
import ./entries { Erasure }
import ./lines { Record }
import ./merging
import ./policy { Instant }
import ./store { Store }
import ./tree { Marker, Run }
import ./writes

pub fn run_of(number: Size, first: Str, last: Str, size: Size = 100) -> Run {
  Run { number, size, first: copy first.bytes, last: copy last.bytes, record_count: 1 }
}

// Gives a run markers that were requested at these times. Run 3's are numbered from 300.
pub fn marked(take run: Run, times: [Instant]) -> Run {
  for at, requested in times {
    erasure = Erasure { number: run.number * 100 + at, requested }
    run.markers.push(Marker { key: run.first, erasure })
  }

  run
}

// Stores records, which has to draw no warning.
pub fn put(edit db: Store, records: [Record]) {
  var warnings = List<Text>()
  writes.put(edit db, records, edit warnings)
  expect warnings.is_empty()
}

// Makes one merge, and commits it.
pub fn merge(edit db: Store, level: Size, at: Size) {
  var next = copy db.manifest
  merging.merge_down(db, edit next, level, at)
  db.commit(next)
}

// Values that several modules' tests share.
import ./entries { Erasure }
import ./policy { Instant }
import ./tree { Marker, Run }

pub fn run_of(number: Size, first: Str, last: Str, size: Size = 100) -> Run {
  Run { number, size, first: copy first.bytes, last: copy last.bytes, record_count: 1 }
}

// Gives a run markers that were requested at these times. Run 3's are numbered from 300.
pub fn marked(take run: Run, times: [Instant]) -> Run {
  for at, requested in times {
    erasure = Erasure { number: run.number * 100 + at, requested }
    run.markers.push(Marker { key: run.first, erasure })
  }

  run
}

// Values that several modules' tests share.
import ./tree { Run }

pub fn run_of(number: Size, first: Str, last: Str, size: Size = 100) -> Run {
  Run { number, size, first: copy first.bytes, last: copy last.bytes, record_count: 1 }
}

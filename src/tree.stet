// Which files make up each level, and the keys and markers that each one holds. This is all that
// planning needs, so an erasure can be named and scheduled even when its file can't be read.
import ./entries { Entry, Erasure }

pub data Marker { key: List<u8>, erasure: Erasure }

pub fn Marker.entry(self) -> Entry {
  claim result.key == @key[..] and result.body is :marker(erasure) and erasure == @erasure

  Entry { key: @key, body: :marker(@erasure) }
}

// A data file, or at level 0 the log. A number is never used for two files.
pub data Run {
  number: Size,
  size: Size,
  first: List<u8>,
  last: List<u8>,
  markers: List<Marker> = [],
  record_count: Size = 0,
  index_size: Size = 0,
  index_checksum: u32 = 0,
}

// Each level's runs are in order and don't overlap. Level 0 has one run, or none if it's empty.
pub data Tree { levels: List<List<Run>> }

pub fn data_name(number: Size) -> Text { "{number.zero_pad(6)}.data" }
pub fn log_name(number: Size) -> Text { "{number.zero_pad(6)}.log" }

// The number in a name that a data file or a log could have.
pub fn run_number(name: Str) -> Size? {
  number = try Size.of(try name.cut('.').0.to_int())
  if name == data_name(number) or name == log_name(number) { number } else { none }
}

pub fn run_name(level: Size, number: Size) -> Text {
  if level == 0 { log_name(number) } else { data_name(number) }
}

pub spec fn is_ordered(runs: [Run]) -> Bool {
  every i in 0..runs.size {
    runs[i].first <= runs[i].last and every j in i + 1..runs.size { runs[i].last < runs[j].first }
  }
}

pub spec fn Tree.is_ordered(self) -> Bool {
  every runs in @levels { is_ordered(runs) }
}

pub spec fn intersects(run: Run, low: [u8], high: [u8]) -> Bool {
  low <= run.last[..] and run.first[..] <= high
}

// How many runs of a level end before this key.
pub fn position(runs: [Run], key: [u8]) -> Size { runs.partition_point(run => run.last[..] < key) }

// The positions of the runs that may hold a key from `low` through `high`, as a half-open range.
pub fn overlap(runs: [Run], low: [u8], high: [u8]) -> (Size, Size) {
  claim result.0 <= result.1 <= runs.size

  // Those before the range end too soon, those after it begin too late, and no others do.
  claim if is_ordered(runs) and low <= high {
    every at, run in runs {
      (at < result.0) == (run.last[..] < low) and (at >= result.1) == (high < run.first[..])
    }
  }

  start = position(runs, low)
  (start, start + runs[start..].partition_point(run => run.first[..] <= high))
}

// The position of the run that may hold this key.
pub fn covering(runs: [Run], key: [u8]) -> Size? {
  claim if result is some(at) {
    at < runs.size and runs[at].first[..] <= key <= runs[at].last[..]
  }

  claim if is_ordered(runs) and result is none {
    every run in runs { key < run.first[..] or run.last[..] < key }
  }

  at = position(runs, key)
  if at < runs.size and runs[at].first[..] <= key <= runs[at].last[..] { at } else { none }
}

// Whether a marker that reaches this level has nothing left to erase, and so can be dropped.
pub fn Tree.is_clear_below(self, level: Size, key: [u8]) -> Bool {
  // A marker stays for as long as a deeper file could hold its key, so no record comes back.
  claim if result and every runs in @levels { is_ordered(runs) } {
    every below in level + 1..@levels.size {
      every run in @levels[below] { key < run.first[..] or run.last[..] < key }
    }
  }

  // It never gets past the bottom.
  claim if level + 1 >= @levels.size { result }

  for below in level + 1..@levels.size {
    if covering(@levels[below], key) is not none { return false }
  }

  true
}

fn is_in_order(runs: [Run]) -> Bool {
  claim result == is_ordered(runs)

  for at, run in runs {
    if run.last < run.first or (at > 0 and run.first <= runs[at - 1].last) { return false }
  }

  true
}

// Whether each level is in order, as the searches above need.
pub fn Tree.is_sound(self) -> Bool {
  claim result == every runs in @levels { is_ordered(runs) }

  @levels.all(runs => is_in_order(runs))
}

// Replaces a level's runs from `start` up to `end`.
pub fn Tree.splice(edit self, level: Size, start: Size, end: Size, take runs: List<Run>) {
  require level < @levels.size and start <= end <= @levels[level].size
  claim @levels.size == old @levels.size
  claim @levels[level] == (old @levels)[level][..start] + old runs + (old @levels)[level][end..]
  claim every other in 0..@levels.size { other == level or @levels[other] == (old @levels)[other] }

  after = @levels[level].split_off(end)
  @levels[level].truncate(start)
  @levels[level].append(runs)
  @levels[level].append(after)
}

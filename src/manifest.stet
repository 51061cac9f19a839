// The manifest says which files are part of the store. Replacing it is what commits a change.
import bytes { Bytes }
import crc
import ./entries { Entry, Erasure }
import ./frames { Origin }
import ./policy { Instant, Policy }
import ./requests { Request }
import ./tree { Marker, Run, Tree }

pub const name = "manifest"
pub const receipts_name = "receipts"

// The markers of level 0 are kept here and not in the log, so the manifest knows every erasure.
pub data Manifest {
  policy: Policy,
  tree: Tree,
  log_number: Size = 1,
  next_file: Size = 2,
  erasure_count: Size = 0,
  // Erasures whose markers have been merged away, but that have no receipt yet.
  cleared: List<Marker> = [],
  receipt_count: Size = 0,
  receipts_size: Size = 0,
  requests: List<Request> = [],  // in the order that they were first entered
  // Ties the log and the receipts to this store. It's 0 in those made before stores had ids.
  store_id: u32 = 0,
}

Manifest is Bytes { is_saved = true }

pub fn Manifest.new(policy: Policy) -> Manifest {
  Manifest { policy, tree: Tree { levels: List.filled(policy.depth + 1, List<Run>()) } }
}

pub fn Manifest.encode(self) -> List<u8> {
  var out = bytes.encode(self)
  out.put_le32(crc.crc32c(0, out))
  out
}

pub fn decode(saved: [u8]) -> Manifest? {
  claim if result is some(found) { found.is_well_formed() }

  checksum = try saved.le32(saved.size - 4)
  body = saved[..saved.size - 4]
  if crc.crc32c(0, body) != checksum { return none }
  found = try bytes.try_decode<Manifest>(body)
  if found.is_sound() { found } else { none }
}

// What the planner, the merges and the reads rely on. Nothing merges the bottom level, so a marker
// there would never get a receipt.
pub spec fn Manifest.is_well_formed(self) -> Bool {
  @tree.levels.size == @policy.depth + 1
    and @tree.is_ordered()
    and every run in @tree.levels[@policy.depth] { run.markers.is_empty() }
}

// Whether the levels are in order, no marker is stranded at the bottom, the erasures add up, and
// each request's are among them.
pub fn Manifest.is_sound(self) -> Bool {
  claim if result { @is_well_formed() }

  marker_count = @tree.levels.sum(runs => runs.sum(run => run.markers.size))
  @tree.levels.size == @policy.depth + 1
    and @tree.is_sound()
    and @tree.levels[@policy.depth].all(run => run.markers.is_empty())
    and marker_count + @cleared.size + @receipt_count == @erasure_count
    and @requests.all(request => request.is_within(@erasure_count))
}

pub fn Manifest.log_name(self) -> Text { tree.log_name(@log_number) }

pub fn Manifest.log_origin(self) -> Origin { Origin { store_id: @store_id, number: @log_number } }

// No log has this number, so the receipts' frames can't be taken for a log's.
pub fn Manifest.receipts_origin(self) -> Origin { Origin { store_id: @store_id, number: 0 } }

pub fn Manifest.live_names(self) -> Set<Text> {
  // A name that's left out would be swept away, and one too many would never be searched.
  claim every file: Text {
    result.has(file)
      == (file == name
        or file == receipts_name
        or file == @log_name()
        or any level in 1..@tree.levels.size {
          any run in @tree.levels[level] { file == tree.data_name(run.number) }
        })
  }

  var names = Set.of([name, receipts_name, @log_name()])
  for runs in @tree.levels[1..] { names.extend(runs.map(run => tree.data_name(run.number))) }
  names
}

// Describes level 0 afresh, from its markers and from what's been written to the log.
pub fn Manifest.describe_log(edit self, written: [Entry], size: Size) {
  proved require @is_well_formed()
  claim @is_well_formed() and @policy == old @policy

  markers = copy @log_markers()
  @tree.levels[0].clear()
  for entry in written { @widen_log(entry.key) }

  for marker in markers {
    invariant @has_one_log()

    @widen_log(marker.key)
  }

  if edit @tree.levels[0].first() is some(log) {
    (log.size, log.record_count, log.markers) = (size, written.size, markers)
  }
}

spec fn Manifest.has_one_log(self) -> Bool { @is_well_formed() and @tree.levels[0].size <= 1 }

// Makes level 0's run cover this key.
fn Manifest.widen_log(edit self, key: [u8]) {
  claim if (old self).has_one_log() { @has_one_log() }
  claim @policy == old @policy

  edit log = @tree.levels[0]
  if log.is_empty() {
    log.push(Run { number: @log_number, size: 0, first: key, last: key })
  }

  if key < log[0].first[..] { log[0].first = copy key }
  if log[0].last[..] < key { log[0].last = copy key }
}

// Whether an erasure of this key has no receipt yet.
pub spec fn Manifest.is_being_erased(self, key: List<u8>) -> Bool {
  (any marker in @cleared { marker.key == key }) or any runs in @tree.levels {
    any run in runs {
      any marker in run.markers { marker.key == key }
    }
  }
}

spec fn lists(markers: [Marker], key: [u8], number: Int) -> Bool {
  any marker in markers { marker.key[..] == key and marker.erasure.number == number }
}

// Whether the erasure with this number is of this key, and has no receipt yet.
pub spec fn Manifest.is_erasing(self, key: [u8], number: Int) -> Bool {
  lists(@cleared, key, number) or any runs in @tree.levels {
    any run in runs { lists(run.markers, key, number) }
  }
}

// The erasures that have no receipt yet, by key. A key never has two.
pub fn Manifest.open_erasures(self) -> Map<List<u8>, Erasure> {
  claim every key: List<u8> { result.has(key) == @is_being_erased(key) }
  claim every key, erasure in result { @is_erasing(key, erasure.number) }

  var open = Map.of(@cleared, marker => (copy marker.key, marker.erasure))
  for runs in @tree.levels {
    for run in runs {
      for marker in run.markers { open[marker.key] = marker.erasure }
    }
  }

  open
}

// How many erasures have no receipt yet.
pub fn Manifest.open_count(self) -> Int { @erasure_count - @receipt_count }

// About how many bytes the open erasures take. Every read or save of the manifest pays for them, so
// a long command does more work between those as this grows.
pub fn Manifest.erasures_size(self) -> Size {
  size_of(@cleared) + @tree.levels.sum(runs => runs.sum(run => size_of(run.markers)))
}

const marker_overhead = 16

fn size_of(markers: [Marker]) -> Size { markers.sum(marker => marker.key.size + marker_overhead) }

// The markers of level 0, which are newer than anything in the log.
pub fn Manifest.log_markers(self) -> [Marker] {
  claim if @has_one_log() { result == @tree.levels[0].flat_map(run => run.markers) }

  if @tree.levels[0].first() is some(log) { log.markers } else { [] }
}

pub fn Manifest.begin_erasure(edit self, key: [u8], now: Instant) -> Erasure {
  claim result.number == old @erasure_count + 1 and result.requested == now
  claim every other: List<u8> {
    @is_being_erased(other) == (other[..] == key or (old self).is_being_erased(other))
  }

  claim @is_erasing(key, result.number) and every other: List<u8> {
    every number: Size {
      if (old self).is_erasing(other, number) { @is_erasing(other, number) }
    }
  }

  @erasure_count += 1
  erasure = Erasure { number: @erasure_count, requested: now }
  @widen_log(key)
  @tree.levels[0][0].markers.push(Marker { key, erasure })
  erasure
}

// Whether this erasure of this key has no receipt yet.
pub spec fn Manifest.has_open(self, marker: Marker) -> Bool {
  @cleared.has(marker) or any runs in @tree.levels {
    any run in runs { run.markers.has(marker) }
  }
}

// When each erasure was requested, by its number, or none unless it's open.
pub fn Manifest.open_times(self) -> List<Instant?> {
  claim result.size == @erasure_count + 1
  claim every marker: Marker {
    if @has_open(marker) { is_noted(marker.erasure, result) }
  }

  var times: List<Instant?> = List.filled(@erasure_count + 1, none)
  note_times(@cleared, edit times)
  for runs in @tree.levels {
    for run in runs { note_times(run.markers, edit times) }
  }

  times
}

pub spec fn is_noted(erasure: Erasure, times: [Instant?]) -> Bool {
  erasure.number < times.size and times[erasure.number] is some(time) and erasure.requested <= time
}

fn note_times(markers: [Marker], edit times: [Instant?]) {
  claim every marker in markers { is_noted(marker.erasure, times) }
  claim every erasure: Erasure {
    if is_noted(erasure, old times) { is_noted(erasure, times) }
  }

  for marker in markers {
    Erasure { number, requested } = marker.erasure
    if times[number] is not none { panic("no two erasures have the same number") }
    times[number] = requested
  }
}

// Whether no open erasure is due later than a request that it belongs to.
pub fn Manifest.meets_requests(self) -> Bool {
  claim if result {
    every request in @requests {
      every marker: Marker {
        if @has_open(marker) and requests.covers(request.spans, marker.erasure.number) {
          @policy.deadline(marker.erasure.requested) <= @policy.deadline(request.received)
        }
      }
    }
  }

  if @requests.is_empty() { return true }
  times = @open_times()
  @requests.all(request => request.spans.all(span => {
    times[span.first..span.last + 1].all(time => time is not some(at) or at <= request.received)
  }))
}

pub fn Manifest.find_request(self, reference: Str) -> read Request? {
  @requests.first_where(request => request.reference == reference)
}

// Makes the erasure of each of these keys part of a request, and begins those that aren't open.
// `received` is only used if the request is new.
pub fn Manifest.enter(edit self, reference: Str, received: Instant, keys: [List<u8>]) -> Request {
  // It erases these keys, and no others.
  claim every key: List<u8> {
    @is_being_erased(key) == (keys.has(key) or (old self).is_being_erased(key))
  }

  // The request that's kept has the erasure of each one.
  claim @requests.has(result) and result.reference == reference
  claim every key in keys {
    any number: Size {
      @is_erasing(key, number) and requests.covers(result.spans, number)
    }
  }

  // No request loses its place, its time or an erasure.
  claim (old @requests).size <= @requests.size and every place, earlier in old @requests {
    @requests[place].reference == earlier.reference
      and @requests[place].received == earlier.received
      and every number: Size {
        if requests.covers(earlier.spans, number) {
          requests.covers(@requests[place].spans, number)
        }
      }
  }

  at = @requests.find_where(request => request.reference == reference) else {
    @requests.push(Request { reference, received })
    @requests.size - 1
  }

  time = @requests[at].received
  var open = @open_erasures(), numbers = List<Size>()
  joined = Set.of(keys.filter_map(key => open.get(key).map(erasure => erasure.number)))
  @backdate(joined, time)
  for done, key in keys {
    invariant every each: List<u8> { open.has(each) == @is_being_erased(each) }
    invariant every each, erasure in open { @is_erasing(each, erasure.number) }
    invariant numbers.size == done and every i in 0..done { @is_erasing(keys[i], numbers[i]) }

    if not open.has(key) { open[key] = @begin_erasure(key, time) }
    numbers.push((open.get(key) else panic("it was open, or has just been begun")).number)
  }

  @requests[at].add(numbers)
  @requests[at]
}

// Gives these open erasures this time if it's earlier than theirs, wherever their markers are.
fn Manifest.backdate(edit self, numbers: Set<Size>, time: Instant) {
  claim every key: List<u8> { @is_being_erased(key) == (old self).is_being_erased(key) }
  claim every key: List<u8> {
    every number: Size {
      if (old self).is_erasing(key, number) { @is_erasing(key, number) }
    }
  }

  backdate_markers(edit @cleared, numbers, time)
  for edit runs in @tree.levels {
    for edit run in runs { backdate_markers(edit run.markers, numbers, time) }
  }
}

fn backdate_markers(edit markers: [Marker], numbers: Set<Size>, time: Instant) {
  claim every at, marker in markers {
    marker.key == (old markers)[at].key
      and marker.erasure.number == (old markers)[at].erasure.number
  }

  for edit marker in markers {
    if time < marker.erasure.requested and numbers.has(marker.erasure.number) {
      marker.erasure.requested = time
    }
  }
}

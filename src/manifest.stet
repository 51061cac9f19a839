// The manifest says which files are part of the store. Replacing it is what commits a change.
import bytes { Bytes }
import crc
import ./entries { Entry, Erasure }
import ./policy { Instant, Policy }
import ./tree { Marker, Run, Tree }

pub const name = "manifest"
pub const receipts_name = "receipts"

// The markers of level 0 are kept here and not in the log, so the manifest knows every erasure.
pub data Manifest {
  policy: Policy,
  tree: Tree,
  log_number: Size = 1,
  next_file: Size = 2,
  erasure_count: Size = 0,
  // Erasures whose markers have been merged away, but that have no receipt yet.
  cleared: List<Marker> = [],
  receipt_count: Size = 0,
  receipts_size: Size = 0,
}

Manifest is Bytes { is_saved = true }

pub fn Manifest.new(policy: Policy) -> Manifest {
  Manifest { policy, tree: Tree { levels: List.filled(policy.depth + 1, List<Run>()) } }
}

pub fn Manifest.encode(self) -> List<u8> {
  var out = bytes.encode(self)
  out.put_le32(crc.crc32c(0, out))
  out
}

pub fn decode(saved: [u8]) -> Manifest? {
  claim if result is some(found) { found.is_well_formed() }

  checksum = try saved.le32(saved.size - 4)
  body = saved[..saved.size - 4]
  if crc.crc32c(0, body) != checksum { return none }
  found = try bytes.try_decode<Manifest>(body)
  if found.is_sound() { found } else { none }
}

// What the planner, the merges and the reads rely on. Nothing merges the bottom level, so a marker
// there would never get a receipt.
pub spec fn Manifest.is_well_formed(self) -> Bool {
  @tree.levels.size == @policy.depth + 1
    and @tree.is_ordered()
    and every run in @tree.levels[@policy.depth] { run.markers.is_empty() }
}

// Whether the levels are in order, no marker is stranded at the bottom, and the erasures add up.
pub fn Manifest.is_sound(self) -> Bool {
  claim if result { @is_well_formed() }

  marker_count = @tree.levels.sum(runs => runs.sum(run => run.markers.size))
  @tree.levels.size == @policy.depth + 1
    and @tree.is_sound()
    and @tree.levels[@policy.depth].all(run => run.markers.is_empty())
    and marker_count + @cleared.size + @receipt_count == @erasure_count
}

pub fn Manifest.log_name(self) -> Text { tree.log_name(@log_number) }

pub fn Manifest.live_names(self) -> Set<Text> {
  // A name that's left out would be swept away, and one too many would never be searched.
  claim every file: Text {
    result.has(file)
      == (file == name
        or file == receipts_name
        or file == @log_name()
        or any level in 1..@tree.levels.size {
          any run in @tree.levels[level] { file == tree.data_name(run.number) }
        })
  }

  var names = Set.of([name, receipts_name, @log_name()])
  for runs in @tree.levels[1..] { names.extend(runs.map(run => tree.data_name(run.number))) }
  names
}

// Describes level 0 afresh, from its markers and from what's been written to the log.
pub fn Manifest.describe_log(edit self, written: [Entry], size: Size) {
  proved require @is_well_formed()
  claim @is_well_formed() and @policy == old @policy

  markers = copy @log_markers()
  @tree.levels[0].clear()
  for entry in written { @widen_log(entry.key) }

  for marker in markers {
    invariant @has_one_log()

    @widen_log(marker.key)
  }

  if edit @tree.levels[0].first() is some(log) {
    (log.size, log.record_count, log.markers) = (size, written.size, markers)
  }
}

spec fn Manifest.has_one_log(self) -> Bool { @is_well_formed() and @tree.levels[0].size <= 1 }

// Makes level 0's run cover this key.
fn Manifest.widen_log(edit self, key: [u8]) {
  claim if (old self).has_one_log() { @has_one_log() }
  claim @policy == old @policy

  edit log = @tree.levels[0]
  if log.is_empty() {
    log.push(Run { number: @log_number, size: 0, first: key, last: key })
  }

  if key < log[0].first[..] { log[0].first = copy key }
  if log[0].last[..] < key { log[0].last = copy key }
}

// Whether an erasure of this key has no receipt yet.
pub spec fn Manifest.is_being_erased(self, key: List<u8>) -> Bool {
  (any marker in @cleared { marker.key == key }) or any runs in @tree.levels {
    any run in runs {
      any marker in run.markers { marker.key == key }
    }
  }
}

// The erasures that have no receipt yet, by key. A key never has two.
pub fn Manifest.open_erasures(self) -> Map<List<u8>, Erasure> {
  claim every key: List<u8> { result.has(key) == @is_being_erased(key) }

  var open = Map.of(@cleared, marker => (copy marker.key, marker.erasure))
  for runs in @tree.levels {
    for run in runs {
      for marker in run.markers { open[marker.key] = marker.erasure }
    }
  }

  open
}

// The markers of level 0, which are newer than anything in the log.
pub fn Manifest.log_markers(self) -> [Marker] {
  claim if @has_one_log() { result == @tree.levels[0].flat_map(run => run.markers) }

  if @tree.levels[0].first() is some(log) { log.markers } else { [] }
}

pub fn Manifest.begin_erasure(edit self, key: [u8], now: Instant) -> Erasure {
  claim result.number == old @erasure_count + 1 and result.requested == now
  claim every other: List<u8> {
    @is_being_erased(other) == (other[..] == key or (old self).is_being_erased(other))
  }

  @erasure_count += 1
  erasure = Erasure { number: @erasure_count, requested: now }
  @widen_log(key)
  @tree.levels[0][0].markers.push(Marker { key, erasure })
  erasure
}

// A data file is blocks of sorted entries, and then an index of those blocks. The index has each
// block's checksum, and the manifest has the index's, so a file can't be damaged or swapped unseen.
import bytes { Bytes }
import crc
import io
import ./entries { Entry }
import ./tree { Marker, Run }

const block_size = 16_384

data Block { last: List<u8>, start: Size, end: Size, checksum: u32 }
data Index { blocks: List<Block> }
Index is Bytes { is_saved = true }

// A file of the store doesn't hold what was written to it.
pub data Damaged { name: Text }

pub Damaged is Shown {
  fn text(self) -> Text { "{@name} is damaged" }
}

pub type Builder {
  body: List<u8> = [],
  blocks: List<Block> = [],
  block_start: Size = 0,
  first: List<u8> = [],
  last: List<u8> = [],
  markers: List<Marker> = [],
  record_count: Size = 0,
  pub readonly added: ProofOnly<List<Entry>> = proof_only([]),
}
  claim @body.is_empty() == @added.is_empty()
  claim every entry in @added {
    @first[..] <= entry.key <= @last[..] and is_listed(entry, @markers)
  }

// Whether an entry is a value, or else a marker that's on this list.
pub spec fn is_listed(entry: Entry, markers: [Marker]) -> Bool {
  entry.body is not :marker(erasure)
    or any marker in markers { marker.key[..] == entry.key and marker.erasure == erasure }
}

pub fn Builder.new() -> Builder { Builder {} }

pub fn Builder.size(self) -> Size {
  claim (result == 0) == @added.is_empty()

  @body.size
}

pub fn Builder.add(edit self, entry: Entry) {
  require @size() == 0 or @last[..] < entry.key
  claim @added == old @added + [entry]
  claim Entry.encode_to(entry) called

  @added = proof_only(@added + [entry])
  if @body.is_empty() { @first = copy entry.key }
  @last.clear()
  @last.extend(entry.key)
  match entry.body {
    :value(_) => @record_count += 1
    :marker(erasure) => @markers.push(Marker { key: copy entry.key, erasure })
  }

  entry.encode_to(edit @body)
  if @body.size - @block_start >= block_size { @end_block() }
}

fn Builder.end_block(edit self) {
  checksum = crc.crc32c(0, @body[@block_start..])
  @blocks.push(Block { last: @last, start: @block_start, end: @body.size, checksum })
  @block_start = @body.size
}

// Returns the file's description for the manifest, and its contents.
fn Builder.finish(take self, number: Size) -> (Run, List<u8>) {
  require @size() > 0

  // Reads, searches and merges go by the range, and the planner by the list of markers.
  claim every entry in old @added {
    result.0.first[..] <= entry.key <= result.0.last[..] and is_listed(entry, result.0.markers)
  }

  claim result.0.number == number

  if @block_start < @body.size { @end_block() }
  index = bytes.encode(Index { blocks: take @blocks })
  @body.extend(index)
  run = Run {
    number,
    size: @body.size,
    first: take @first,
    last: take @last,
    markers: take @markers,
    record_count: @record_count,
    index_size: index.size,
    index_checksum: crc.crc32c(0, index),
  }

  (run, take @body)
}

// Saves the file under the number `next_file`, which is only used up if that works. Returns its
// description for the manifest.
pub fn Builder.save(take self, folder: io.Folder, edit next_file: Size) -> Run {
  require @size() > 0

  (run, contents) = @finish(next_file)
  folder.save(tree.data_name(run.number), contents)
  next_file += 1
  run
}

spec fn is_ascending(blocks: [Block]) -> Bool {
  every i in 0..blocks.size {
    every j in i + 1..blocks.size { blocks[i].last < blocks[j].last }
  }
}

fn blocks_for(blocks: [Block], low: [u8], high: [u8]) -> [Block] {
  // A block is only left out if it ends before the range, or the one before it reaches the end.
  claim if is_ascending(blocks) and low <= high {
    every at, block in blocks {
      result.has(block) or block.last[..] < low or (at > 0 and high <= blocks[at - 1].last[..])
    }
  }

  rest = blocks[blocks.partition_point(block => block.last[..] < low)..]
  rest.first_items(rest.partition_point(block => block.last[..] < high) + 1)
}

// Opens a data file and returns its index, if it's recognized as the one that was written for this
// run. None of its records are read.
pub fn recognize(folder: io.Folder, run: Run) -> (io.File, List<u8>) {
  claim if succeeds {
    io.Folder.open(path: tree.data_name(run.number)) returned _
      and (last io.File.size returned size and size == run.size)
      and (last io.File.read_exact returned index and index == result.1)
      and crc.crc32c(0, result.1) == run.index_checksum
  }

  name = tree.data_name(run.number)
  file = folder.open(name)
  if file.size() != run.size { fail Damaged { name } }

  saved = file.read_exact(run.size - run.index_size, run.index_size) else fail Damaged { name }
  if crc.crc32c(0, saved) != run.index_checksum { fail Damaged { name } }
  (file, saved)
}

fn open(folder: io.Folder, run: Run) -> (io.File, Index) {
  (file, saved) = recognize(folder, run)
  (file, bytes.try_decode<Index>(saved) else fail Damaged { name: tree.data_name(run.number) })
}

// The keys that the index has, which are the last of each block.
pub fn indexed_keys(folder: io.Folder, run: Run) -> List<List<u8>> {
  (_, index) = open(folder, run)
  index.blocks.map(block => copy block.last)
}

// Reads the blocks that may hold a key from `low` through `high`, for `entries_in` to decode.
pub fn read_range(folder: io.Folder, run: Run, low: [u8], high: [u8]) -> List<u8> {
  name = tree.data_name(run.number)
  (file, index) = open(folder, run)
  blocks = blocks_for(index.blocks, low, high)
  if blocks.is_empty() { return [] }

  start = blocks[0].start
  body = file.read_exact(start, blocks[blocks.size - 1].end - start) else fail Damaged { name }
  for block in blocks {
    if crc.crc32c(0, body[block.start - start..block.end - start]) != block.checksum {
      fail Damaged { name }
    }
  }

  body
}

pub fn read_all(folder: io.Folder, run: Run) -> List<u8> {
  read_range(folder, run, run.first, run.last)
}

pub fn entries_in(blocks: [u8]) -> List<Entry> {
  claim entries.decode(blocks) == result

  entries.decode(blocks) else panic("bytes with a good checksum were written as entries")
}

// Whether two entries are the same, apart from a marker's time.
spec fn is_alike(entry: Entry, other: Entry) -> Bool {
  entry.key == other.key and match entry.body {
    :value(_) => entry.body == other.body
    :marker(erasure) => other.body is :marker(same) and same.number == erasure.number
  }
}

// The entries of a whole file. A merge would misplace any that were out of order or out of range.
// A marker gets its time from the manifest, since a request can move it after the file is written.
pub fn run_in(blocks: [u8], run: Run) -> List<Entry> {
  claim if succeeds {
    entries.decode(blocks) is some(written)
      and written.size == result.size
      and every at, entry in result { is_alike(entry, written[at]) }
  }

  claim if succeeds {
    entries.is_run(result) and every entry in result { is_listed(entry, run.markers) }
  }

  claim if succeeds {
    every entry in result { run.first[..] <= entry.key <= run.last[..] }
  }

  var held = entries_in(blocks)
  is_as_described = held.first()?.key == run.first[..]
    and held.last()?.key == run.last[..]
    and every at in 1..held.size { held[at - 1].key < held[at].key }
  if not is_as_described { fail Damaged { name: tree.data_name(run.number) } }

  var listed: [Marker] = run.markers
  for edit entry in held {
    :marker(written) = entry.body else continue
    if listed.first() is some(marker)
        and marker.key[..] == entry.key
        and marker.erasure.number == written.number {
      entry.body = :marker(marker.erasure)
      listed = listed[1..]
    } else {
      fail Damaged { name: tree.data_name(run.number) }
    }
  }

  held
}

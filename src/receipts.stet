// Issues receipts. A receipt has an erasure's number and times, and nothing that's derived from the
// record, since even a hash would let someone confirm a guess at the key.
//
// A receipt is written to the end of its file, but only counts once the manifest gives the file's
// new size. That manifest is also the first without the erasure's key, so one rename both removes
// the last copy and issues the receipt. Each run's receipts are one frame, which never moves, so
// harm to one frame leaves the others readable.
import bytes { Bytes }
import io
import ./data_file { Damaged }
import ./delays { Waiting }
import ./entries { Erasure }
import ./frames
import ./manifest { receipts_name }
import ./policy { Instant }
import ./reads
import ./store { Store }
import ./tree { Marker }

pub data Receipt { erasure: Erasure, issued: Instant }
Receipt is Bytes { is_saved = true }

// `withheld` has the reason for each cleared erasure that got no receipt, by its number.
pub data Issued { receipts: List<Receipt> = [], withheld: Map<Int, Text> = Map() }

spec fn has_receipt(receipts: [Receipt], number: Int) -> Bool {
  any receipt in receipts { receipt.erasure.number == number }
}

// Issues a receipt for each cleared erasure whose key is in no file. It doesn't take the merges'
// word for that, but searches again.
pub fn issue(edit db: Store) -> Issued {
  // No receipt is written unless the folder was swept clean, and the search didn't find its key.
  claim before record(_, gone) {
    (last Store.sweep returned strangers and strangers.is_empty())
      and (last reads.search(_, keys) returned found
        and every marker in gone { keys.has(marker.key) and not found.has(marker.key) })
  }

  // The search goes by the manifest's ranges, so no other file may be under a data file's name.
  claim before record(_, _) {
    last Store.unrecognized returned faults and faults.is_empty()
  }

  // The search reads the log's entries, so the log mustn't have any other bytes.
  claim before record(_, _) { Store.cut_torn_write returned _ }

  // Each erasure that was cleared gets a receipt, or else stays open and is given a reason.
  claim if succeeds {
    every marker in old db.manifest.cleared {
      has_receipt(result.receipts, marker.erasure.number) != db.manifest.cleared.has(marker)
    }
  }

  claim if succeeds {
    every marker in db.manifest.cleared { result.withheld.has(marker.erasure.number) }
  }

  claim if fails { db.manifest.cleared == old db.manifest.cleared }
  claim db.manifest.tree == old db.manifest.tree and db.manifest.policy == old db.manifest.policy

  cleared = copy db.manifest.cleared
  if cleared.is_empty() { return Issued {} }

  strangers = db.sweep()
  unrecognized = db.unrecognized()
  var doubts = List<Text>()
  if not unrecognized.is_empty() { doubts.push(may_hold_copy(unrecognized)) }
  if not strangers.is_empty() {
    names = strangers.join(", ")
    doubts.push("the folder has files that aren't the store's, and may hold a copy: {names}")
  }

  if not doubts.is_empty() { return withhold_all(db, doubts.join("; ")) }

  db.cut_torn_write()
  found = reads.search(db, cleared.map(marker => copy marker.key))
  var issued = Issued { withheld: by_number(cleared, found) }
  gone = cleared.filter(marker => not found.has(marker.key))
  if not gone.is_empty() { issued.receipts = record(edit db, gone) }
  issued
}

fn may_hold_copy(unrecognized: Map<Text, Text>) -> Text {
  faults = unrecognized.values().join(", ")
  "the folder has data files that aren't recognized, and may hold a copy: {faults}"
}

// What the unrecognized files, or else a search, have against each cleared erasure, by its number.
// This changes nothing.
pub fn objections(db: Store, unrecognized: Map<Text, Text>) -> Map<Int, Text> {
  if not unrecognized.is_empty() {
    return withhold_all(db, may_hold_copy(unrecognized)).withheld
  }

  cleared = db.manifest.cleared
  by_number(cleared, reads.search(db, cleared.map(marker => copy marker.key)))
}

fn by_number(markers: [Marker], found: Map<List<u8>, Text>) -> Map<Int, Text> {
  claim every marker in markers {
    if found.has(marker.key) { result.has(marker.erasure.number) }
  }

  var reasons = Map<Int, Text>()
  for marker in markers {
    if found.get(marker.key) is some(why) { reasons[marker.erasure.number] = why }
  }

  reasons
}

pub fn withhold_all(db: Store, why: Str) -> Issued {
  claim every marker in db.manifest.cleared { result.withheld.has(marker.erasure.number) }
  claim result.receipts.is_empty()

  Issued {
    withheld: Map.of(db.manifest.cleared, marker => (Int(marker.erasure.number), Text(why))),
  }
}

fn record(edit db: Store, gone: [Marker]) -> List<Receipt> {
  // A receipt isn't backdated: its time is read here, after the sweep and the search.
  claim if succeeds {
    last policy.now returned time and every receipt in result { receipt.issued == time }
  }

  // The manifest never counts a receipt that a power cut could lose.
  claim before Store.commit(_, _) {
    io.Appender.add returned _ and after io.Appender.add returned _ { io.Appender.sync returned _ }
  }

  // Nor is one issued before the part of the file with the earlier ones has been mended.
  claim before Store.commit(_, _) { mend returned _ }

  claim if succeeds {
    is_permutation(result.map(receipt => receipt.erasure), gone.map(marker => marker.erasure))
  }

  claim if succeeds {
    db.manifest.cleared
      == (old db.manifest.cleared).filter(marker => not has_receipt(result, marker.erasure.number))
  }

  claim if fails { db.manifest.cleared == old db.manifest.cleared }
  claim db.manifest.tree == old db.manifest.tree and db.manifest.policy == old db.manifest.policy

  mend(db)
  now = policy.now()
  receipts = gone
    .map(marker => Receipt { erasure: marker.erasure, issued: now })
    .sorted_by(receipt => receipt.erasure.number)
  var encoded = List<u8>()
  for receipt in receipts { bytes.encode_to(receipt, edit encoded) }

  var next = copy db.manifest, file = db.folder.open_appender(receipts_name)
  file.cut_to(next.receipts_size)
  file.add(frames.frame(db.manifest.receipts_origin(), file.size, encoded))
  file.sync()

  numbers = Set.of(gone.map(marker => marker.erasure.number))
  prove every marker in next.cleared {
    numbers.has(marker.erasure.number) == has_receipt(receipts, marker.erasure.number)
  }

  next.cleared.retain(marker => not numbers.has(marker.erasure.number))
  next.receipt_count += receipts.size
  next.receipts_size = file.size
  db.commit(next)
  receipts
}

// As much as the file still has of the part that the manifest counts.
fn read_counted(db: Store) -> List<u8> {
  file = db.folder.open(receipts_name)
  file.read_exact(0, min(file.size(), db.manifest.receipts_size))
    else fail Damaged { name: receipts_name }
}

// Puts zeros where receipts have been lost. What was written over them may be a copy of a record.
// And in a short file, a new receipt would fall in the part that's counted, before it was issued.
fn mend(db: Store) {
  if db.manifest.receipts_size == 0 { return }
  saved = read_counted(db) catch io.Error { reason: :missing, .. } { List<u8>() }
  mended = frames.blank_damage(db.manifest.receipts_origin(), saved, db.manifest.receipts_size)
  if mended != saved { db.folder.save(receipts_name, mended) }
}

pub data CutShort {}

pub CutShort is Shown {
  fn text(self) -> Text {
    "earlier receipts are lost: the file {receipts_name} is missing or short"
  }
}

// Fails if the file has lost its end, which no longer shows once more receipts have been issued.
pub fn check_size(db: Store) {
  size = db.folder.stat(receipts_name)?.size else 0
  if size < db.manifest.receipts_size { fail CutShort {} }
}

// Whether the file is another store's, which no lost receipt shows if this one has issued none.
pub fn is_foreign(db: Store) -> Bool {
  saved = db.folder.read(receipts_name) catch _ { return false }
  frames.is_foreign(db.manifest.receipts_origin(), saved)
}

// `fault` is the reason for any receipt that was issued and isn't here.
pub data Readable {
  receipts: List<Receipt> = [],
  fault: Text = "{Damaged { name: receipts_name }}",
}

// Every receipt that can still be read, in the order that they were issued.
pub fn read_all(db: Store) -> Readable {
  if db.manifest.receipts_size == 0 { return Readable {} }

  // If their issuer was killed before its own sync, a power cut could still bring the keys back.
  db.folder.sync()
  saved = read_counted(db) catch e { return Readable { fault: "{e}" } }
  var receipts = List<Receipt>()
  for (_, payload) in frames.salvage(db.manifest.receipts_origin(), saved) {
    var at = 0
    while at < payload.size {
      receipts.push(bytes.try_decode_at<Receipt>(payload, edit at) else break)
    }
  }

  Readable { receipts }
}

pub type Standing = waiting(Waiting) | issued(Receipt) | lost(Size)

pub fn Standing.number(self) -> Size {
  match self {
    :waiting(waiting) => waiting.erasure.number
    :issued(receipt) => receipt.erasure.number
    :lost(number) => number
  }
}

// Where each of the store's erasures stands, in order. The manifest says which are open, whatever
// a file that was put in the place of the receipts may say.
pub fn standings(count: Size, open: [Waiting], readable: [Receipt]) -> List<Standing> {
  // Each is there exactly once.
  claim result.size == count and every at, standing in result { standing.number() == at + 1 }

  // An open one is never given a receipt or called lost, and nor is a readable one called lost.
  claim every at, standing in result {
    is_open = any waiting in open { waiting.erasure.number == at + 1 }
    match standing {
      :waiting(waiting) => open.has(waiting)
      :issued(receipt) => readable.has(receipt) and not is_open
      :lost(_) => not has_receipt(readable, at + 1) and not is_open
    }
  }

  var all = List.filled_by(count, at => Standing.lost(at + 1))
  for receipt in readable {
    if 1 <= receipt.erasure.number <= count { all[receipt.erasure.number - 1] = :issued(receipt) }
  }

  for waiting in open { all[waiting.erasure.number - 1] = :waiting(waiting) }
  all
}

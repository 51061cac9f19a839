// Issues receipts. A receipt has an erasure's number and times, and nothing that's derived from the
// record, since even a hash would let someone confirm a guess at the key.
//
// A receipt is written to the end of its file, but only counts once the manifest gives the file's
// new size. That manifest is also the first without the erasure's key, so one rename both removes
// the last copy and issues the receipt.
import bytes { Bytes }
import ./data_file { Damaged }
import ./entries { Erasure }
import ./frames
import ./manifest { receipts_name }
import ./policy { Instant }
import ./reads
import ./store { Store }
import ./tree { Marker }

pub data Receipt { erasure: Erasure, issued: Instant }
Receipt is Bytes { is_saved = true }

// No log has this number, so its frames can't be taken for a log's.
const file_number = 0

// `withheld` has the reason for each cleared erasure that got no receipt, by its number.
pub data Issued { receipts: List<Receipt> = [], withheld: Map<Int, Text> = Map() }

// Issues a receipt for each cleared erasure whose key is in no file. It doesn't take the merges'
// word for that, but searches again.
pub fn issue(edit db: Store) -> Issued {
  // No receipt is written unless the folder was swept clean, and the search didn't find its key.
  claim before record(_, gone) {
    (last Store.sweep returned strangers and strangers.is_empty())
      and (last reads.search(_, keys) returned found
        and every marker in gone { keys.has(marker.key) and not found.has(marker.key) })
  }

  cleared = copy db.manifest.cleared
  if cleared.is_empty() { return Issued {} }

  strangers = db.sweep()
  if not strangers.is_empty() {
    names = strangers.join(", ")
    return withhold_all(
      db,
      "the folder has files that aren't the store's, and may hold a copy: {names}",
    )
  }

  found = reads.search(db, cleared.map(marker => copy marker.key))
  var issued = Issued { withheld: by_number(cleared, found) }
  gone = cleared.filter(marker => not found.has(marker.key))
  if not gone.is_empty() { issued.receipts = record(edit db, gone) }
  issued
}

// What a search has against each cleared erasure, by its number. This changes nothing.
pub fn objections(db: Store) -> Map<Int, Text> {
  cleared = db.manifest.cleared
  by_number(cleared, reads.search(db, cleared.map(marker => copy marker.key)))
}

fn by_number(markers: [Marker], found: Map<List<u8>, Text>) -> Map<Int, Text> {
  var reasons = Map<Int, Text>()
  for marker in markers {
    if found.get(marker.key) is some(why) { reasons[marker.erasure.number] = why }
  }

  reasons
}

pub fn withhold_all(db: Store, why: Str) -> Issued {
  Issued {
    withheld: Map.of(db.manifest.cleared, marker => (Int(marker.erasure.number), Text(why))),
  }
}

fn record(edit db: Store, gone: [Marker]) -> List<Receipt> {
  now = policy.now()
  receipts = gone
    .map(marker => Receipt { erasure: marker.erasure, issued: now })
    .sorted_by(receipt => receipt.erasure.number)
  var encoded = List<u8>()
  for receipt in receipts { bytes.encode_to(receipt, edit encoded) }

  var next = copy db.manifest, file = db.folder.open_appender(receipts_name)
  if file.size < next.receipts_size { fail Damaged { name: receipts_name } }
  file.cut_to(next.receipts_size)
  file.add(frames.frame(file_number, file.size, encoded))
  file.sync()

  numbers = Set.of(gone.map(marker => marker.erasure.number))
  next.cleared.retain(marker => not numbers.has(marker.erasure.number))
  next.receipt_count += receipts.size
  next.receipts_size = file.size
  db.commit(next)
  receipts
}

// Every receipt, in the order that they were issued.
pub fn read_all(db: Store) -> List<Receipt> {
  size = db.manifest.receipts_size
  if size == 0 { return [] }

  // If their issuer was killed before its own sync, a power cut could still bring the keys back.
  db.folder.sync()
  damaged = Damaged { name: receipts_name }
  saved = db.folder.open(receipts_name).read_exact(0, size) else fail damaged
  contents = frames.read(file_number, saved) else fail damaged
  if contents.end != size { fail damaged }

  var receipts = List<Receipt>(), at = 0
  while at < contents.payloads.size {
    receipts.push(bytes.try_decode_at<Receipt>(contents.payloads, edit at) else fail damaged)
  }

  receipts
}

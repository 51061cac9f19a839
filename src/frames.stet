// The framing of a file that's only appended to. A frame has a size, a checksum of its payload, and
// a checksum of those two and of its place, so that it can't be mistaken for a frame from
// another offset, file or store.
//
// A seal is an empty frame, which is only written once all before it is durable. So a bad frame
// with a seal behind it was damaged later, and one without is a write that was never acknowledged.
import crc

const header_size = 16

// The store and the file that a frame was written for.
pub data Origin { store_id: u32, number: Size }

// `sizes` has each payload's size, apart from the seals'. `end` is where the last whole frame ends.
pub data Contents { payloads: List<u8>, sizes: List<Size>, end: Size }

// The id is XORed in, and not hashed with the rest, so that an id of 0 leaves the checksum alone.
// Stores that were made before there were ids have 0, and their frames would otherwise not be read.
fn header_checksum(origin: Origin, at: Size, fields: [u8]) -> u32 {
  place = crc.crc32c(crc.crc32c(0, u64(origin.number).le_bytes()), u64(at).le_bytes())
  crc.crc32c(place, fields) ^ origin.store_id
}

// The frame to write at offset `at` of this file.
pub fn frame(origin: Origin, at: Size, payload: [u8]) -> List<u8> {
  var out = List<u8>()
  out.put_le64(u64(payload.size))
  out.put_le32(crc.crc32c(0, payload))
  out.put_le32(header_checksum(origin, at, out))
  out.extend(payload)
  out
}

pub fn seal(origin: Origin, at: Size) -> List<u8> { frame(origin, at, []) }

// A whole file with these payloads, each in a sealed frame. An empty one is left out.
pub fn file_of(origin: Origin, payloads: [List<u8>]) -> List<u8> {
  var file = List<u8>()
  for payload in payloads {
    if payload.is_empty() { continue }
    file.append(frame(origin, file.size, payload))
    file.append(seal(origin, file.size))
  }

  file
}

fn payload_at(origin: Origin, file: [u8], at: Size) -> [u8]? {
  if try file.le32(at + 12) != header_checksum(origin, at, file[at..at + 12]) { return none }
  payload_of_any_origin(file, at)
}

fn payload_of_any_origin(file: [u8], at: Size) -> [u8]? {
  size = try Size.of(try file.le64(at))
  payload = try file.slice(at + header_size, at + header_size + size)
  if file.le32(at + 8) == crc.crc32c(0, payload) { payload } else { none }
}

// Whether a file starts with a whole frame that this store didn't write. One from an earlier file
// of its own doesn't count, since a crash can leave freed blocks in the place of a write.
pub fn is_foreign(origin: Origin, file: [u8]) -> Bool {
  payload = payload_of_any_origin(file, 0) else return false

  // A crash can leave zeros too, and they look like an empty frame.
  if payload.is_empty() { return false }
  for number in reverse 0..=origin.number {
    if file.le32(12) == header_checksum(Origin { ..origin, number }, 0, file[..12]) { return false }
  }

  true
}

// Joins the payloads of a file's frames, and ignores a torn end. Returns none if it's damaged, or
// another store's.
pub fn read(origin: Origin, file: [u8]) -> Contents? {
  var payloads = List<u8>(), sizes = List<Size>(), end: Size = 0
  while payload_at(origin, file, end) is some(payload) {
    payloads.extend(payload)
    if not payload.is_empty() { sizes.push(payload.size) }
    end += header_size + payload.size
  }

  if end == 0 and is_foreign(origin, file) { return none }
  for at in end..file.size {
    if file.le64(at) == 0 and payload_at(origin, file, at) is not none { return none }
  }

  Contents { payloads, sizes, end }
}

// The payloads one by one, as they were written.
pub fn Contents.writes(self) -> List<[u8]> {
  var found = List<[u8]>(), rest: [u8] = @payloads
  for size in @sizes {
    found.push(rest[..size])
    rest = rest[size..]
  }

  found
}

// The whole frames of a file that has no seals, whatever has happened to those before them. Each is
// given by where it starts, and its payload.
pub fn salvage(origin: Origin, file: [u8]) -> List<(Size, [u8])> {
  var found = List<(Size, [u8])>(), at: Size = 0
  while file.le64(at) is some(size) {
    if 0 < size < u64(file.size) and payload_at(origin, file, at) is some(payload) {
      found.push((at, payload))
      at += header_size + payload.size
    } else {
      at += 1
    }
  }

  found
}

// This many bytes, with the file's whole frames in their places and zeros everywhere else.
pub fn blank_damage(origin: Origin, file: [u8], size: Size) -> List<u8> {
  require file.size <= size

  var out = List<u8>()
  for (at, payload) in salvage(origin, file) {
    out.grow_to(at, 0)
    out.extend(file[at..at + header_size + payload.size])
  }

  out.grow_to(size, 0)
  out
}

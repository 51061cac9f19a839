// The framing of a file that's only appended to. A frame has a size, a checksum of its payload, and
// a checksum of those two and of its place, so that it can't be mistaken for a frame from
// elsewhere.
//
// A seal is an empty frame, which is only written once all before it is durable. So a bad frame
// with a seal behind it was damaged later, and one without is a write that was never acknowledged.
import crc

const header_size = 16

// `sizes` has each payload's size, apart from the seals'. `end` is where the last whole frame ends.
pub data Contents { payloads: List<u8>, sizes: List<Size>, end: Size }

fn header_checksum(file_number: Size, at: Size, fields: [u8]) -> u32 {
  place = crc.crc32c(crc.crc32c(0, u64(file_number).le_bytes()), u64(at).le_bytes())
  crc.crc32c(place, fields)
}

// The frame to write at offset `at` of this file.
pub fn frame(file_number: Size, at: Size, payload: [u8]) -> List<u8> {
  var out = List<u8>()
  out.put_le64(u64(payload.size))
  out.put_le32(crc.crc32c(0, payload))
  out.put_le32(header_checksum(file_number, at, out))
  out.extend(payload)
  out
}

pub fn seal(file_number: Size, at: Size) -> List<u8> { frame(file_number, at, []) }

// A whole file with these payloads, each in a sealed frame. An empty one is left out.
pub fn file_of(file_number: Size, payloads: [List<u8>]) -> List<u8> {
  var file = List<u8>()
  for payload in payloads {
    if payload.is_empty() { continue }
    file.append(frame(file_number, file.size, payload))
    file.append(seal(file_number, file.size))
  }

  file
}

fn payload_at(file_number: Size, file: [u8], at: Size) -> [u8]? {
  if try file.le32(at + 12) != header_checksum(file_number, at, file[at..at + 12]) { return none }
  size = try Size.of(try file.le64(at))
  payload = try file.slice(at + header_size, at + header_size + size)
  if file.le32(at + 8) == crc.crc32c(0, payload) { payload } else { none }
}

// Joins the payloads of a file's frames, and ignores a torn end. Returns none if it's damaged.
pub fn read(file_number: Size, file: [u8]) -> Contents? {
  var payloads = List<u8>(), sizes = List<Size>(), end: Size = 0
  while payload_at(file_number, file, end) is some(payload) {
    payloads.extend(payload)
    if not payload.is_empty() { sizes.push(payload.size) }
    end += header_size + payload.size
  }

  for at in end..file.size {
    if file.le64(at) == 0 and payload_at(file_number, file, at) is not none { return none }
  }

  Contents { payloads, sizes, end }
}

// The payloads one by one, as they were written.
pub fn Contents.writes(self) -> List<[u8]> {
  var found = List<[u8]>(), rest: [u8] = @payloads
  for size in @sizes {
    found.push(rest[..size])
    rest = rest[size..]
  }

  found
}

// The whole frames of a file that has no seals, whatever has happened to those before them. Each is
// given by where it starts, and its payload.
pub fn salvage(file_number: Size, file: [u8]) -> List<(Size, [u8])> {
  var found = List<(Size, [u8])>(), at: Size = 0
  while file.le64(at) is some(size) {
    if 0 < size < u64(file.size) and payload_at(file_number, file, at) is some(payload) {
      found.push((at, payload))
      at += header_size + payload.size
    } else {
      at += 1
    }
  }

  found
}

// This many bytes, with the file's whole frames in their places and zeros everywhere else.
pub fn blank_damage(file_number: Size, file: [u8], size: Size) -> List<u8> {
  require file.size <= size

  var out = List<u8>()
  for (at, payload) in salvage(file_number, file) {
    out.grow_to(at, 0)
    out.extend(file[at..at + header_size + payload.size])
  }

  out.grow_to(size, 0)
  out
}

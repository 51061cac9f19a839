const log = Origin { store_id: 1, number: 7 }

fn sealed(writes: [List<u8>]) -> List<u8> {
  var file = List<u8>()
  for payload in writes {
    file.append(frame(log, file.size, payload))
    file.append(seal(log, file.size))
  }

  file
}

test "a torn end is ignored" (writes: List<List<u8>>, torn: List<u8>, kept: u16) {
  file = sealed(writes)
  last = frame(log, file.size, torn)
  expect read(log, file + last[..Int(kept) % last.size]) == Contents {
    payloads: writes.flat_map(payload => copy payload),
    sizes: writes.map(payload => Size(payload.size)).filter(size => size > 0),
    end: file.size,
  }
}

test "a file that's made whole reads back write by write" (writes: List<List<u8>>) {
  kept = writes.filter(payload => not payload.is_empty())
  file = file_of(log, writes)
  expect file == sealed(kept)
  expect read(log, file) is some(contents) and contents.writes().map(write => copy write) == kept
}

test "a changed byte never loses a sealed write in silence" {
  var file = sealed(["first", "second"])
  at = each(0..file.size)
  file[at] ^= 0x10
  if at < file.size - header_size {
    expect read(log, file) is none
  } else {
    expect read(log, file)?.payloads == "firstsecond".bytes
  }
}

test "the blocks of an earlier log are not replayed" {
  expect read(Origin { ..log, number: 8 }, sealed(["stale"]))
    == Contents { payloads: [], sizes: [], end: 0 }
}

test "a changed byte costs just its own frame, which is then blanked" {
  first = frame(log, 0, "first")
  second = frame(log, first.size, "second")
  var file = first + second
  at = each(0..file.size)
  file[at] ^= each(0x01, 0x80)
  (payload, kept) = if at < first.size {
    ("second", List.filled(first.size, u8(0)) + second)
  } else {
    ("first", first + List.filled(second.size, u8(0)))
  }

  expect salvage(log, file).map(whole => whole.1.utf8_lossy()) == [payload]
  expect blank_damage(log, file, file.size + 1) == kept + [0]
}

test "another store's log is never taken for a torn one, whatever its number, sealed or not" {
  theirs = Origin { store_id: each(0, 2), number: each(1, 7, 9) }
  file = each(frame(theirs, 0, "theirs"), file_of(theirs, ["theirs"]))
  expect read(log, file) is none and salvage(log, file).is_empty()
}

test "zeros in the place of the first write are a torn end" {
  expect read(log, List.filled(each(0..40), u8(0)))?.end == 0
}

// Keys of one byte from a small range, so that runs often share some.
type Key = u8 where it < 12

const alphabet: [u8] = "abcdefghijkl"

fn entry_of(key: Key, value: [u8]) -> Entry {
  Entry { key: alphabet[key..key + 1], body: :value(value) }
}

test "entries read back as they were written" (key: List<u8>, value: List<u8>, erasure: Erasure) {
  written = [Entry { key, body: :value(value) }, Entry { key: value, body: :marker(erasure) }]
  var out = List<u8>()
  for entry in written { entry.encode_to(edit out) }
  expect decode(out) is some(found) and found == written
  expect decode(out[..out.size - 1]) is none
}

test "any bytes can be decoded without a panic" (junk: List<u8>) { _ = decode(junk) }

test "a merge keeps the newer entry for each key" (newer: List<Key>, older: List<Key>) {
  var expected = List<Entry>()
  for key in 0..12 {
    if newer.has(u8(key)) {
      expected.push(entry_of(u8(key), "new"))
    } else if older.has(u8(key)) {
      expected.push(entry_of(u8(key), "old"))
    }
  }

  new_entries = newer.map(key => entry_of(key, "new"))
  old_entries = older.map(key => entry_of(key, "old"))
  expect merge(latest(new_entries), latest(old_entries)) == expected
  expect latest(old_entries + new_entries) == expected
}

test "both ends of a range are in it" {
  run = [entry_of(0, ""), entry_of(2, ""), entry_of(4, ""), entry_of(6, "")]
  expect between(run, "c", "e") == run[1..3]
  expect between(run, "b", "b").is_empty() and between(run, "g", "a").is_empty()
}

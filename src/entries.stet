// What the log and the data files hold, and how two sorted runs of it are merged.
import cursor
import leb128
import ./policy { Instant }

// An erasure is known by its number, so that its receipt needs nothing of the record.
pub data Erasure { number: Size, requested: Instant }

pub type Body = value([u8]) | marker(Erasure)

// An entry borrows from the bytes that it was read from, so a merge copies each record only once.
pub data Entry { key: [u8], body: Body }

const value_tag = 0
const marker_tag = 1

// Keys and values are written whole, so that an auditor can search the files for them.
pub fn Entry.encode_to(self, edit out: List<u8>) {
  claim out.size > old out.size

  cursor.put_length_prefixed(edit out, @key)
  match @body {
    :value(value) => {
      out.push(value_tag)
      cursor.put_length_prefixed(edit out, value)
    }
    :marker(erasure) => {
      out.push(marker_tag)
      leb128.put(edit out, u64(erasure.number))
      leb128.put_zigzag(edit out, erasure.requested)
    }
  }
}

pub fn encode(written: [Entry]) -> List<u8> {
  var encoded = List<u8>()
  for entry in written { entry.encode_to(edit encoded) }
  encoded
}

// Returns none unless the bytes are a whole number of entries.
pub fn decode(encoded: [u8]) -> List<Entry>? {
  var input = cursor.new(encoded), found = List<Entry>()
  {
    while not input.is_at_end() {
      key = input.length_prefixed()
      body: Body = match input.u8() {
        entries.value_tag => :value(input.length_prefixed())
        entries.marker_tag => {
          number = input.varint_size()
          :marker(Erasure { number, requested: try Instant.of(input.zigzag_varint()) })
        }
        else => return none
      }

      found.push(Entry { key, body })
    }
  } catch _ {
    return none
  }

  found
}

pub spec fn is_run(run: [Entry]) -> Bool {
  every i in 0..run.size {
    every j in i + 1..run.size { run[i].key < run[j].key }
  }
}

// Merges two runs that are in order of their keys. Where both have a key, the newer entry stays.
pub fn merge(newer: [Entry], older: [Entry]) -> List<Entry> {
  claim every entry in newer { result.has(entry) }
  claim every entry in older {
    result.has(entry) or any other in newer { other.key == entry.key }
  }

  claim every entry in result { newer.has(entry) or older.has(entry) }

  // No key is there twice, so nothing that a marker or a later value replaced survives.
  claim if is_run(newer) and is_run(older) { is_run(result) }

  var merged = List<Entry>(), new_at = 0, old_at = 0
  while new_at < newer.size or old_at < older.size {
    invariant every i in 0..new_at { merged.has(newer[i]) }
    invariant every i in 0..old_at {
      merged.has(older[i]) or any other in newer { other.key == older[i].key }
    }

    invariant if is_run(newer) and is_run(older) {
      is_run(merged) and every entry in merged {
        (new_at == newer.size or entry.key < newer[new_at].key)
          and (old_at == older.size or entry.key < older[old_at].key)
      }
    }

    if old_at == older.size or (new_at < newer.size and newer[new_at].key <= older[old_at].key) {
      if old_at < older.size and newer[new_at].key == older[old_at].key { old_at += 1 }
      merged.push(newer[new_at])
      new_at += 1
    } else {
      merged.push(older[old_at])
      old_at += 1
    }
  }

  merged
}

pub spec fn has_key(some_entries: [Entry], key: [u8]) -> Bool {
  any entry in some_entries { entry.key == key }
}

pub spec fn first_for(some_entries: [Entry], key: [u8]) -> Entry? {
  some_entries.first_where(entry => entry.key == key)
}

pub spec fn last_for(some_entries: [Entry], key: [u8]) -> Entry? {
  some_entries.last_where(entry => entry.key == key)
}

// Sorts entries that are in the order they were written, and keeps the last for each key.
pub fn latest(take written: List<Entry>) -> List<Entry> {
  claim is_run(result)
  claim every key: List<u8> { first_for(result, key) == last_for(old written, key) }
  claim every entry in old written { has_key(result, entry.key) }
  claim every entry in result { (old written).has(entry) }

  written.reverse()
  prove every key: List<u8> { first_for(written, key) == last_for(old written, key) }
  spec newest_first = written
  written.sort_by(entry => entry.key)
  prove every key: List<u8> { first_for(written, key) == first_for(newest_first, key) }
  spec in_order = written
  written.dedup_by(entry => entry.key)
  prove every key: List<u8> { first_for(written, key) == first_for(in_order, key) }
  written
}

// The part of a run from `low` through `high`.
pub fn between(run: [Entry], low: [u8], high: [u8]) -> [Entry] {
  claim if is_run(run) {
    is_run(result) and every entry in run { result.has(entry) == (low <= entry.key <= high) }
  }

  claim every entry in result { run.has(entry) }

  rest = run[run.partition_point(entry => entry.key < low)..]
  rest[..rest.partition_point(entry => entry.key <= high)]
}

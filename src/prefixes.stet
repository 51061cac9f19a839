// Finds the keys that start with any of some prefixes.
import ./data_file { entries_in }
import ./store { Store }
import ./tree { Run }

pub spec fn has_prefix(prefixes: [List<u8>], key: [u8]) -> Bool {
  any prefix in prefixes { key.starts_with(prefix) }
}

// Looks in the manifest, the log and the data files, in entries of any age. A key may be returned
// more than once. It fails if a part of a file that may have one can't be read.
pub fn keys_under(db: Store, prefixes: [List<u8>]) -> List<List<u8>> {
  claim if succeeds {
    every key in result { has_prefix(prefixes, key) }
  }

  sought = shortest(prefixes)
  var keys = keys_in_manifest(db)
  keys.retain(key => is_under(sought, key))
  keys += keys_in(db.read_log().payloads, sought)
  for runs in db.manifest.tree.levels[1..] {
    for run in runs { keys += keys_in(blocks_under(db, run, sought), sought) }
  }

  keys
}

// The keys that may be in no other file: those being erased, and the ends of the log's range.
fn keys_in_manifest(db: Store) -> List<List<u8>> {
  var keys = db.manifest.open_erasures().keys()
  for log in db.manifest.tree.levels[0] { keys += [log.first, log.last] }
  keys
}

// The prefixes in order, without those that start with another.
fn shortest(prefixes: [List<u8>]) -> List<List<u8>> {
  claim every prefix in result { prefixes.has(prefix) }

  var kept = List<List<u8>>()
  for prefix in prefixes.sorted() {
    if kept.last() is not some(last) or not prefix.starts_with(last) { kept.push(prefix) }
  }

  kept
}

fn is_under(sought: [List<u8>], key: [u8]) -> Bool {
  claim if result { has_prefix(sought, key) }

  at = sought.partition_point(prefix => prefix[..] <= key)
  at > 0 and key.starts_with(sought[at - 1])
}

fn keys_in(encoded: [u8], sought: [List<u8>]) -> List<List<u8>> {
  claim every key in result { has_prefix(sought, key) }

  entries_in(encoded).filter(entry => is_under(sought, entry.key)).map(entry => copy entry.key)
}

// The blocks of this file that may have a key with one of the prefixes, and perhaps others.
fn blocks_under(db: Store, run: Run, sought: [List<u8>]) -> List<u8> {
  start = sought.partition_point(prefix => prefix < run.first and not run.first.starts_with(prefix))
  inside = sought[start..][..sought[start..].partition_point(prefix => prefix <= run.last)]
  if inside.is_empty() { return [] }

  data_file.read_range(db.folder, run, inside[0], end_of(inside[inside.size - 1], run)) catch _ {
    // Damage that falls between two prefixes hides nothing.
    var blocks = List<u8>()
    for prefix in inside {
      blocks += data_file.read_range(db.folder, run, prefix, end_of(prefix, run))
    }

    blocks
  }
}

// A key that's no less than any in this file with the prefix.
fn end_of(prefix: [u8], run: Run) -> List<u8> {
  at = prefix.find_last_where(byte => byte < 255) else return run.last
  prefix[..at] + [prefix[at] + 1]
}

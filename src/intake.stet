// Checks a request, finds the records that it matches, and enters it.
import ./entries { Erasure }
import ./policy { Instant, day }
import ./prefixes
import ./progress { Progress }
import ./reads
import ./requests { Reference }
import ./store { Store }

// A request as the officer gave it. `received` is the start of a day.
pub data Draft {
  reference: Reference,
  words: List<List<u8>>,
  are_prefixes: Bool,
  received: Instant?,
}

// Whether this word stands for this key.
fn Draft.names(self, word: [u8], key: [u8]) -> Bool {
  if @are_prefixes { key.starts_with(word) } else { key == word }
}

pub type Refusal =
  | no_words
  | empty_prefix(position: Size)
  | before_1970
  | in_the_future
  | another_day
  | reference_is_key
  | reference_is_prefix
  | no_match(position: Size)

// It never gives the reference or a word, since either may be a key.
pub Refusal is Shown {
  fn text(self) -> Text {
    match self {
      :no_words => "a request needs at least one key or prefix"
      :empty_prefix(position) => "word {position} is an empty prefix"
      :before_1970 => "--received is before 1970"
      :in_the_future => "--received is in the future"
      :another_day => "that request was received on another day"
      :reference_is_key => "the reference is a key in the store, and would be kept for good"
      :reference_is_prefix =>
        "the reference is the start of a key in the store, and would be kept for good"
      :no_match(position) => "word {position} matches no record"
    }
  }
}

// Makes all of a request's checks, and returns the keys that it matches, each once and in order.
pub fn matches(db: Store, draft: Draft, now: Instant) -> List<List<u8>> {
  // Each key is one of the words, or with prefixes starts with one, and each word has such a key.
  claim if succeeds and not draft.are_prefixes {
    every key: List<u8> { result.has(key) == draft.words.has(key) }
  }

  claim if succeeds and draft.are_prefixes {
    (every key in result { prefixes.has_prefix(draft.words, key) }) and every word in draft.words {
      not word.is_empty() and any key in result { key.starts_with(word) }
    }
  }

  if draft.words.is_empty() { fail Refusal.no_words }
  if draft.are_prefixes and draft.words.find_where(word => word.is_empty()) is some(at) {
    fail Refusal.empty_prefix(at + 1)
  }

  earlier = db.manifest.find_request(draft.reference)
  if draft.received is some(start) {
    if start < 0 { fail Refusal.before_1970 }
    if start > now { fail Refusal.in_the_future }
    if earlier is some(request) and not (start <= request.received < start + day) {
      fail Refusal.another_day
    }
  }

  open = db.manifest.open_erasures()
  var keys = if draft.are_prefixes {
    prefixes.keys_under(db, draft.words)
  } else {
    found = reads.search(db, draft.words)
    draft.words.filter(key => open.has(key) or found.has(key))
  }

  keys.sort()
  keys.dedup()

  if earlier is none { check_new_reference(db, draft, keys, open) }
  for at, word in draft.words {
    next = keys.partition_point(key => key < word)
    if next == keys.size or not draft.names(word, keys[next]) { fail Refusal.no_match(at + 1) }
  }

  keys
}

// A reference is kept for good, so a new one mustn't be a key that the request matched, one that's
// being erased or one that's in a file. With prefixes, it mustn't be the start of a key either.
fn check_new_reference(db: Store, draft: Draft, matched: [List<u8>], open: Map<List<u8>, Erasure>) {
  word = copy draft.reference.bytes
  if matched.has(word) or open.has(word) or reads.can_see(db, :key(word)) {
    fail Refusal.reference_is_key
  }

  if not draft.are_prefixes { return }
  if open.any((key, _) => key.starts_with(word)) or reads.can_see(db, :prefix(word)) {
    fail Refusal.reference_is_prefix
  }
}

// Enters all of a request or none of it. Returns its progress, and whether it's short of time.
pub fn enter(edit db: Store, draft: Draft) -> (Progress, Bool) {
  // One save makes the whole change.
  claim Store.commit.calls.size <= 1 and if succeeds { Store.commit returned _ }
  claim if fails { db.manifest == old db.manifest }

  // It erases just what it matched.
  claim if succeeds {
    last matches returned keys and every key: List<u8> {
      db.manifest.is_being_erased(key) == (keys.has(key) or (old db.manifest).is_being_erased(key))
    }
  }

  // The request that's saved has the erasure of each key that it matched.
  claim if succeeds {
    last matches returned keys and any request in db.manifest.requests {
      request.reference == draft.reference and every key in keys {
        any number: Size {
          db.manifest.is_erasing(key, number) and requests.covers(request.spans, number)
        }
      }
    }
  }

  now = policy.now()
  keys = matches(db, draft, now)
  var next = copy db.manifest
  request = next.enter(draft.reference, draft.received else now, keys)
  db.commit(next)
  (
    progress.of(db.manifest, [request], [], now)[0],
    db.manifest.policy.is_short_of_time(request.received, now),
  )
}

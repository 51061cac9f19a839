// Checks a request, finds the records that it matches, and enters it.
import ./policy { Instant, day }
import ./progress { Progress }
import ./reads
import ./requests { Reference }
import ./store { Store }

// A request as the officer gave it. `received` is the start of a day.
pub data Draft { reference: Reference, words: List<List<u8>>, received: Instant? = none }

pub type Refusal =
  | no_words
  | before_1970
  | in_the_future
  | another_day
  | reference_is_key
  | no_match(position: Size)

// It never gives the reference or a word, since either may be a key.
pub Refusal is Shown {
  fn text(self) -> Text {
    match self {
      :no_words => "a request needs at least one key"
      :before_1970 => "--received is before 1970"
      :in_the_future => "--received is in the future"
      :another_day => "that request was received on another day"
      :reference_is_key => "the reference is a key in the store, and would be kept for good"
      :no_match(position) => "word {position} matches no record"
    }
  }
}

// Makes all of a request's checks, and returns the keys that it matches, each once and in order.
pub fn matches(db: Store, draft: Draft, now: Instant) -> List<List<u8>> {
  // It matches nothing that it wasn't given, and leaves none of that out.
  claim if succeeds {
    every key: List<u8> { result.has(key) == draft.words.has(key) }
  }

  if draft.words.is_empty() { fail Refusal.no_words }
  earlier = db.manifest.find_request(draft.reference)
  if draft.received is some(start) {
    if start < 0 { fail Refusal.before_1970 }
    if start > now { fail Refusal.in_the_future }
    if earlier is some(request) and not (start <= request.received < start + day) {
      fail Refusal.another_day
    }
  }

  open = db.manifest.open_erasures()
  found = reads.search(db, draft.words)
  var keys = draft.words.filter(key => open.has(key) or found.has(key)).sorted()
  keys.dedup()

  own_key = copy draft.reference.bytes
  if earlier is none and (keys.has(own_key) or open.has(own_key) or reads.can_see(db, own_key)) {
    fail Refusal.reference_is_key
  }

  if draft.words.find_where(word => not (open.has(word) or found.has(word))) is some(at) {
    fail Refusal.no_match(at + 1)
  }

  keys
}

// Enters all of a request or none of it. Returns its progress, and whether it's short of time.
pub fn enter(edit db: Store, draft: Draft) -> (Progress, Bool) {
  // One save makes the whole change.
  claim Store.commit.calls.size <= 1 and if succeeds { Store.commit returned _ }
  claim if fails { db.manifest == old db.manifest }

  // It erases just what it matched.
  claim if succeeds {
    last matches returned keys and every key: List<u8> {
      db.manifest.is_being_erased(key) == (keys.has(key) or (old db.manifest).is_being_erased(key))
    }
  }

  now = policy.now()
  keys = matches(db, draft, now)
  var next = copy db.manifest
  request = next.enter(draft.reference, draft.received else now, keys)
  db.commit(next)
  (
    progress.of(db.manifest, [request], [], now)[0],
    db.manifest.policy.is_short_of_time(request.received, now),
  )
}

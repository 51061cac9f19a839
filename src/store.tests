// Commands taking turns with the store.
import clock { FakeRandom }
import io
import system { FakeDisk }
import tasks
import ./policy { Policy }
import ./samples

with Fs, Disk, FileInfo, FileControl = FakeDisk.new(), Random = FakeRandom {}

fn create_store() {
  create("db", Policy { days: 30, margin_hours: 48, depth: 2, fanout: 8, file_size: 1000 })
}

test "an older manifest is noticed between the pages of a scan" {
  create_store()
  older = io.read("db/manifest")
  {
    var db = open_to_change("db")
    samples.merge(edit db, 0, 0)
    _ = db.sweep()
  }

  seen = open_to_read("db").manifest.next_file
  io.save("db/manifest", older)
  expect open_to_read("db", seen) fails Outdated { missing: "000001.log", newer: "000002.log" }
}

// Opens the store again and again for two minutes, as a long scan does.
fn keep_reading(delay: Duration, turn: Duration) {
  end = Clock.monotonic() + 2m
  _ = tasks.sleep(delay)
  while Clock.monotonic() < end {
    _db = open_to_read("db")
    _ = tasks.sleep(turn)
  }
}

// Changes the store twice, as a run of two merges does, and returns how long it had to wait.
fn change_after(delay: Duration, turn: Duration) -> Duration {
  _ = tasks.sleep(delay)
  asked = Clock.monotonic()
  var db = open_to_change("db")
  waited = Clock.monotonic() - asked
  for _ in 0..2 {
    _ = tasks.sleep(turn / 2)
    db.commit(db.manifest)
  }

  waited
}

test "two readers that overlap don't keep a change waiting" {
  create_store()
  (_, _, waited) =
    tasks.all(() => keep_reading(0s, 2s), () => keep_reading(1s, 2s), () => change_after(1.5s, 0s))

  expect waited < 2s
}

type Tenths = Int where 1 <= it <= 30
data Visit { delay: Tenths, turn: Tenths }
type Visits = List<Visit> where 1 <= it.size <= 4

test "a change only waits for other changes, and for a turn of the readers before each" (
  readers: Visits,
  writers: Visits,
) {
  create_store()
  (_, waits) = tasks.all(
    () => tasks.map(readers, visit => keep_reading(visit.delay * 100ms, visit.turn * 100ms)),
    () => tasks.map(writers, visit => change_after(visit.delay * 100ms, visit.turn * 100ms)),
  )

  // Each turn is given three tenths more, since a waiter only tries the lock now and then.
  longest_read = readers.map(visit => visit.turn).max() else panic("there's a reader")
  limit = writers.sum(visit => longest_read + visit.turn + 3) * 100ms
  expect waits.all(waited => waited <= limit)
}

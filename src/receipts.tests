import io
import system { FakeDisk }
import ./entries { Entry }
import ./lines { Record }
import ./samples { copies, new_store }
import ./tree
import ./writes

with Fs, Disk, FileInfo, FileControl = FakeDisk.new()

// A store in which annabel's erasure has been merged away, and 000004.data has adam and bob.
fn cleared_store() -> Store {
  var db = new_store(1000)
  samples.put(edit db, [
    Record { key: "adam", value: "" },
    Record { key: "annabel", value: "Elm" },
    Record { key: "bob", value: "" },
  ])
  samples.merge(edit db, 0, 0)
  _ = writes.erase(edit db, ["annabel"])
  samples.merge(edit db, 0, 0)
  db
}

test "a receipt comes once, when the old files and the manifest have lost the key" {
  var db = cleared_store()
  expect copies("annabel") == 3 and read_all(db).receipts.is_empty()
  receipts = issue(edit db).receipts
  expect copies("annabel") == 0 and receipts.map(receipt => receipt.erasure.number) == [1]
  expect issue(edit db) == Issued {} and read_all(db).receipts == receipts
}

test "a copy of an old manifest holds up the receipt until it's taken away" {
  var db = cleared_store()
  io.copy_file("db/manifest", "db/manifest.bak")
  expect issue(edit db).withheld.get(1)
    == "the folder has files that aren't the store's, and may hold a copy: manifest.bak"
  io.remove("db/manifest.bak")
  expect issue(edit db).receipts.size == 1
}

test "a record that a faulty merge left behind gets no receipt" {
  var db = cleared_store()
  var next = copy db.manifest
  next.cleared[0].key = "bob"
  db.commit(next)
  expect issue(edit db) == Issued { withheld: Map.of_pairs([(1, "000004.data holds its key")]) }
}

type Trouble = damaged | missing | denied

test "a file that can't be read holds up the receipt for a key that it may have" {
  var db = cleared_store()
  path = "db/000004.data"
  good = io.read("db/000004.data")
  match each(Trouble.all) {
    :damaged => Fs.files[path] = good[1..] + [0]
    :missing => io.remove("db/000004.data")
    :denied => Fs.denied = [path]
  }

  issued = issue(edit db)
  expect issued.receipts.is_empty() and issued.withheld.get(1)?.contains("000004.data") == true
  expect reads.search(db, ["a", "adam", "bob", "cy"]).keys() == [copy "adam".bytes, "bob"]

  Fs.denied = []
  io.save("db/000004.data", good)
  expect issue(edit db).receipts.size == 1
}

test "a data file that doesn't cover the key holds up its receipt only if it isn't recognized" {
  var db = cleared_store()
  samples.put(edit db, [Record { key: "zed", value: "Oak" }])
  samples.merge(edit db, 0, 0)
  path = "db/000006.data"
  good = io.read("db/000006.data")
  trouble = each(Trouble.all)
  at = if trouble is :damaged { each(0..good.size) } else { 0 }
  match trouble {
    :damaged => Fs.files[path] = good[..at] + [good[at] ^ 1] + good[at + 1..]
    :missing => io.remove("db/000006.data")
    :denied => Fs.denied = [path]
  }

  // Its one record takes 9 bytes, and the rest is its index.
  is_withheld = trouble is :denied or at >= 9
  issued = issue(edit db)
  expect issued.receipts.is_empty() == is_withheld
  expect (issued.withheld.get(1)?.contains("000006.data") == true) == is_withheld
}

test "a stranger's file and an unrecognized one are both named" {
  var db = cleared_store()
  io.save("db/notes", "")
  io.save("db/000004.data", "")
  why = issue(edit db).withheld.get(1) else panic("it's withheld")
  expect why.contains("notes") and why.contains("000004.data")
}

test "a key that's left at either end of the log's range, or in the log, gets no receipt" {
  var db = cleared_store()
  annabel = Entry { key: "annabel", body: :value("Elm") }
  var next = copy db.manifest
  next.describe_log([annabel, Entry { ..annabel, key: each("adam", "annabel", "bob") }], 0)
  db.commit(next)
  expect issue(edit db) == Issued { withheld: Map.of_pairs([(1, "the manifest holds its key")]) }

  var encoded = List<u8>()
  annabel.encode_to(edit encoded)
  db.append_to_log(encoded)
  expect issue(edit db) == Issued { withheld: Map.of_pairs([(1, "000005.log holds its key")]) }
}

test "an earlier log's blocks that a crash left after the log's end don't outlast the receipt" {
  var db = cleared_store()
  io.save("db/000005.log", io.read("db/000001.log"))
  expect issue(edit db).receipts.size == 1 and copies("annabel") == 0
}

test "a damaged receipt is never read" {
  var db = cleared_store()
  _ = issue(edit db)
  var saved = io.read("db/receipts")
  at = each(0..saved.size)
  if each(false, true) { saved.truncate(at) } else { saved[at] ^= 1 }
  io.save("db/receipts", saved)
  expect read_all(db) == Readable { receipts: [], fault: "receipts is damaged" }
}

test "no power cut brings back a file that was swept" {
  db = cleared_store()
  expect db.leftovers().size == 3 and db.sweep().is_empty()
  Disk.restart(each(0..10))
  expect io.list_names("db") == ["000004.data", "000005.log", "manifest"]
}

type FileCount = Int where 0 <= it <= 5

// Leaves what a merge of the log would, if it were killed after saving this many files.
fn leave_unfinished_merge(db: Store, count: FileCount) {
  for at in 0..count {
    number = db.manifest.next_file + at
    io.save("db/{tree.run_name(if at == 4 { 0 } else { 1 }, number)}", "annabel")
  }
}

test "a sweep tells what merges left from files whose numbers the store never reached" (
  count: FileCount,
  beyond: u32,
  is_log: Bool,
) {
  db = cleared_store()
  leave_unfinished_merge(db, count)
  stranger = tree.run_name(if is_log { 0 } else { 1 }, db.manifest.next_file + count + 1 + beyond)
  io.save("db/{stranger}", "mine")
  expect db.sweep() == [stranger] and db.leftovers() == [stranger]
}

test "wherever the power is cut in a sweep, the next one knows the rest for the store's" {
  {
    db = cleared_store()
    leave_unfinished_merge(db, 5)
    Disk.power_loss_after = each(0..18)
    _ = db.sweep() catch _ { [] }
  }

  Disk.restart(each(0..10))
  expect store.open_to_change("db").sweep().is_empty()
  expect io.list_names("db") == ["000004.data", "000005.log", "manifest"]
}

test "wherever the power is cut, no receipt is left beside a copy of its key" {
  {
    var db = cleared_store()
    Disk.power_loss_after = each(0..20)
    _ = issue(edit db) catch _ { Issued {} }
  }

  Disk.restart(each(0..10))
  expect read_all(store.open_to_read("db")).receipts.is_empty() != (copies("annabel") == 0)
}

test "a leftover that can't be removed holds up the receipt" {
  var db = cleared_store()
  io.make_folders("db/000006.data")
  io.save("db/000006.data/copy", "annabel")
  expect issue(edit db) fails io.Error { .. }
  expect read_all(db).receipts.is_empty()
}

test "a receipt that's added to a short file leaves room for a good copy of the others" {
  var db = cleared_store()
  _ = issue(edit db)
  _ = writes.erase(edit db, ["bob"])
  samples.merge(edit db, 0, 0)
  good = io.read("db/receipts")
  io.save("db/receipts", good[..each(0, good.size - 1)])
  expect check_size(db) fails CutShort {}
  expect issue(edit db).receipts == read_all(db).receipts

  io.save("db/receipts", good + io.read("db/receipts")[good.size..])
  expect read_all(db).receipts.map(receipt => receipt.erasure.number) == [1, 2]
}

test "a receipts file that can't be read holds up new ones, and is left as it is" {
  var db = cleared_store()
  _ = issue(edit db)
  _ = writes.erase(edit db, ["bob"])
  samples.merge(edit db, 0, 0)
  Fs.denied = ["db/receipts"]
  expect read_all(db).receipts.is_empty() and read_all(db).fault.contains("db/receipts")
  expect issue(edit db) fails io.Error { reason: :denied, .. }

  Fs.denied = []
  _ = issue(edit db)
  expect read_all(db).receipts.map(receipt => receipt.erasure.number) == [1, 2]
}

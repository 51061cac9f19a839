// Files that are mixed up, through the real main: an older manifest, a copy under a data file's
// name, harmed receipts, and files that are copied into the store db from the store other.
import codec
import server/scenarios {
  CommandResult, count_files_containing, move_clock, read_file_bytes, remove_file, run_command,
  write_file,
}
import ./model { FewSteps, Person, with_model }
import ./scenes {
  all_files, contents_of, damage, file_names, file_with, lines_of, numbers, ok, person, refused,
  with_store,
}

fn numbered_files() -> List<Text> {
  file_names().filter(name => name.ends_with(".data") or name.ends_with(".log"))
}

const every_command: List<Text> = [
  "init --days 30",
  "put ann 1",
  "get person-03",
  "rename person-03 zoe",
  "load",
  "scan",
  "erase person-03",
  "erase",
  "request d person-03 --dry-run",
  "request d person-03",
  "requests",
  "maintain --ahead 30",
  "receipts",
  "receipts --open",
  "forecast",
  "files",
  "verify",
]

type Restore = manifest_alone | with_its_files | without_newer_files

// How a copy of some file may come to be under a data file's name.
type Mixup = whole | cut_to_fit | added_at_end

fn pick<T: Copy>(items: [T], choice: u8) -> T { items[Int(choice) % items.size] }

// What may happen to the receipts file between two runs.
type Harm = nothing | removed | cut(u8) | changed(u8) | added(u8) | earlier_copy(u8) | data_file
type Rounds = List<(Harm, Bool)> where it.size <= 5

// What one run added to the receipts file, and the lines that it printed for that.
data Batch { start: Size, saved: List<u8>, lines: List<Text> }

fn do_harm(harm: Harm, copies: [List<u8>], key: Str) {
  file = read_file_bytes("db/receipts") else return
  match harm {
    :nothing => {}
    :removed => remove_file("db/receipts")
    :cut(size) => write_file("db/receipts", file.first_items(size))
    :changed(at) => if not file.is_empty() { damage("receipts", Int(at) % file.size) }
    :added(size) => write_file("db/receipts", file + List.filled(size, size))
    :earlier_copy(choice) => write_file("db/receipts", pick(copies, choice))
    :data_file => write_file("db/receipts", contents_of(file_with(key)))
  }
}

// A receipt is listed if its run's bytes are as they were written, and otherwise it's lost.
fn expect_listing(batches: [Batch], open: Int) {
  file = read_file_bytes("db/receipts") else []
  var expected = List<Text>()
  for Batch { start, saved, lines } in batches {
    is_intact = file.slice(start, start + saved.size) == saved[..]
    for line in lines {
      lost = "lost {expected.size + 1}: its receipt was issued, but can't be read"
      expected.push(if is_intact { line } else { lost })
    }
  }

  exit_code = if expected.any(line => line.starts_with("lost")) { 3 } else { 0 }
  ran = run_command("db receipts")
  expect ran.stdout.lines().first_items(expected.size).join("\n") == expected.join("\n")
  expect numbers(ran.stdout, "open") == List.filled_by(open, at => expected.size + at + 1)
  expect ran.stdout.lines().size == expected.size + open
  expect ran.exit_code == exit_code and run_command("db verify").exit_code == exit_code
}

fn in_other(commands: [Text]) {
  for command in commands { expect run_command("other {command}").exit_code == 0 }
}

fn copy_in(theirs: Str, mine: Str) {
  write_file("db/{mine}", read_file_bytes("other/{theirs}") else panic("there's no {theirs}"))
}

type Key = a | b | c
type Write = put(Key) | erase(Key)
type Writes = List<Write> where it.size <= 3

table Kind | ending: Str {
  log      | ".log"
  records  | ".data"
  receipts | "receipts"
  manifest | "manifest"
}

fn commands_for(writes: [Write], value: Str) -> List<Text> {
  var commands = List<Text>()
  for write in writes {
    match write {
      :put(key) => commands.push("put {key.name} {value}")
      :erase(key) =>
        commands += ["put {key.name} {value}", "erase {key.name}", "maintain --ahead 30"]
    }
  }

  commands + ["put z {value}"]
}

const older_store: List<(Text, Text)> = [
  (
    "manifest",
    "890333f733bf347e3c843d5e59ef5b3c621af40301851b249f603773c5bdc7db181e041a00002018300860182581ad176560606060600102602ca70911",
  ),
  ("000002.log", "0700000000000000f7e4aa8186fa408303616e6e0001310000000000000000000000000081ce48"),
  ("receipts", "150000000000000085187c5d526aa82482451ec38f82766bd8b7011bf9f43f6b1bf9f43f6b"),
]

test "every command refuses an older manifest, just when the folder shows both signs" (
  earlier: FewSteps,
  later: FewSteps,
  restore: Restore,
) with scenarios {
  set_time_limit(120s)
  with_model((edit model) => {
    for step in earlier { model.take_step(step) }
    (backup, older, named) = (all_files(), contents_of("manifest"), numbered_files())
    for step in later { model.take_step(step) }
    right = contents_of("manifest")
    newer = numbered_files().filter(name => not named.has(name))
    missing = named.filter(name => not file_names().has(name))

    write_file("db/manifest", older)
    match restore {
      :manifest_alone => {}
      :with_its_files => for (name, contents) in backup { write_file("db/{name}", contents) }
      :without_newer_files => for name in newer { remove_file("db/{name}") }
    }

    has_both_signs = restore is :manifest_alone and not newer.is_empty() and not missing.is_empty()
    files = all_files()
    for command in every_command {
      ran = run_command("db {command}")
      expect ran.stderr.contains("the manifest may be older than the files") == has_both_signs
      if has_both_signs {
        expect ran.exit_code == 3 and ran.stdout == "" and all_files() == files
        expect newer.any(name => ran.stderr.contains(name))
        expect missing.any(name => ran.stderr.contains(name))
      }
    }

    if has_both_signs {
      write_file("db/manifest", right)
      model.check()
    }
  })
}

test "no receipt comes while a data file's name is on a copy of any other file" (
  steps: FewSteps,
  source: u8,
  target: u8,
  mixup: Mixup,
  who: Person,
) with scenarios {
  set_time_limit(120s)
  with_model((edit model) => {
    earlier = all_files()
    for step in steps + [:put(who), :erase(who)] { model.take_step(step) }
    data_files = file_names().filter(each => each.ends_with(".data"))

    // The steps may have erased every record, and left no file to copy over.
    if data_files.is_empty() { return }
    name = pick(data_files, target)
    good = contents_of(name)
    (_, other) = pick((earlier + all_files()).filter(file => file.1 != good), source)
    mixed = match mixup {
      :whole => other
      :cut_to_fit => (other + List.filled(good.size, u8(0)))[..good.size]
      :added_at_end => good + other + [0]
    }

    write_file("db/{name}", mixed)
    issued = numbers(ok("receipts"), "receipt")
    ran = run_command("db maintain --ahead 30")
    expect ran.exit_code is 3 | 4 and ran.stderr.contains(name)
    listing = ok("receipts")
    expect numbers(listing, "receipt") == issued
    expect listing.lines().all(line => line.starts_with("receipt") or line.contains(name))

    write_file("db/{name}", good)
    _ = ok("maintain --ahead 30")
    model.check()
    expect model.has_every_receipt()
  })
}

test "whatever happens to earlier receipts, erasures finish, and each is listed once" (
  rounds: Rounds,
) with scenarios {
  set_time_limit(120s)
  with_store("", () => {
    _ = ok("load", List.filled_by(20, at => "{person(at)}\tsecret\n").join(""))
    var batches = List<Batch>(), copies = List<List<u8>>(), count = 0, end: Size = 0
    for (harm, is_pair) in [(Harm.nothing, true), (:nothing, false)] + rounds {
      keys = List.filled_by(1 + Int(is_pair), at => person(count + at))
      _ = ok("erase {keys.join(" ")}")
      do_harm(harm, copies, keys[0])
      expect_listing(batches, keys.size)

      is_short = (read_file_bytes("db/receipts")?.size else 0) < end
      ran = run_command("db maintain --ahead 30")
      expect ran.exit_code == if is_short { 3 } else { 0 }
      expect numbers(ran.stdout, "receipt") == List.filled_by(keys.size, at => count + at + 1)
      expect keys.all(key => count_files_containing(key) == 0)

      file = contents_of("receipts")
      lines = lines_of(ran.stdout, "receipt")
      batches.push(Batch { start: end, saved: copy file[end..], lines })
      (count, end) = (count + keys.size, file.size)
      copies.push(file)
      expect_listing(batches, 0)
    }
  })
}

test "another store's log is a damaged log, until it's emptied" with scenarios {
  with_store("", () => {
    _ = ok("put ann mine")
    in_other(["init --days 30", "put ann theirs"])
    copy_in("000001.log", "000001.log")
    files = all_files()
    for command in ["scan", "get ann", "put bob 1", "verify"] {
      expect run_command("db {command}") == refused(3, "000001.log is damaged")
    }

    expect all_files() == files
    write_file("db/000001.log", "")
    expect ok("put bob 1") + ok("scan") == "bob\t1\n"
  })
}

test "so is the log of a store that an earlier version made" with scenarios {
  with_store("", () => {
    (zeros, value) = ("\u{0}".repeat(12), "73 Quay Lane".pad_end(46, '.'))
    header = "4{zeros[..7]}eO\t#\u{1f}X\u{1a}W"
    write_file("db/000001.log", "{header}\u{3}zed\u{0}.{value}{zeros}Tg\u{10}e")
    expect run_command("db {each("scan", "get zed")}") == refused(3, "000001.log is damaged")
  })
}

test "another store's receipts can't be read, so mine are lost" with scenarios {
  with_store("", () => {
    _ = ok("put ann 1") + run_command("db request L ann --received 2020-01-01").stdout
    _ = ok("maintain")
    in_other(["init --days 30", "put bob 1", "erase bob", "maintain --ahead 30"])
    copy_in("receipts", "receipts")
    damaged = refused(3, "receipts is damaged")
    expect run_command("db receipts")
      == CommandResult { ..damaged, stdout: "lost 1: its receipt was issued, but can't be read\n" }
    expect run_command("db requests").stdout.starts_with("request L is unproven: ")
    expect run_command("db verify") == damaged
  })
}

// The two stores share the first writes, so that their files often have the same names and sizes.
test "whichever file comes from another store, none of it is shown, and verify objects" (
  writes: (Writes, Writes, Writes),
) with scenarios {
  set_time_limit(120s)
  with_store("", () => {
    for command in commands_for(writes.0 + writes.1, "my-own") { _ = ok(command) }
    move_clock(24h)
    in_other(["init --days 30"] + commands_for(writes.0 + writes.2, "theirs"))
    reads = ["scan", "get z", "receipts"]
    own = reads.map(command => ok(command))
    for kind in Kind.all {
      theirs = file_names("other").last_where(name => name.ends_with(kind.ending)) else continue
      mine = file_names().last_where(name => name.ends_with(kind.ending)) else theirs
      good = read_file_bytes("db/{mine}")

      // A data file that takes the place of none isn't part of the store, and is never read.
      if good is none and kind is :records { continue }
      copy_in(theirs, mine)
      for at, command in reads {
        // Only the manifest says which erasures there are, so nothing can contradict its list.
        if kind is :manifest and command == "receipts" { continue }
        ran = run_command("db {command}")
        expect ran.exit_code == if ran.stdout == own[at] { 0 } else { 3 }
        expect ran.stdout.lines()
          .all(line => own[at].lines().has(line) or line.starts_with("lost "))
      }

      expect run_command("db verify").exit_code == 3
      write_file("db/{mine}", good else [])
    }
  })
}

test "a store that was made before stores had ids still works, and refuses a newer one's log"
    with scenarios {
  with_store("", () => {
    remove_file("db/000001.log")
    for (name, hex) in older_store {
      write_file("db/{name}", codec.from_hex(hex) else panic("it's hex"))
    }

    _ = ok("put cy 2") + ok("erase cy") + ok("put dee 3")
    expect ok("scan") == "ann\t1\ndee\t3\n" and ok("maintain --ahead 30").contains("receipt 2: ")
    expect ok("receipts 1")
      == "receipt 1: requested 2027-01-07T20:26:33Z, due by 2027-02-06T20:26:33Z, gone 2027-01-07T20:26:33Z, on time\n"
    expect ok("verify") == "every file is intact\n"

    in_other(["init --days 30", "put ann theirs"])
    copy_in("000001.log", "000004.log")
    expect run_command("db scan") == refused(3, "000004.log is damaged")
  })
}

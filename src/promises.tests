// The rules in NOTES.md, tried on the whole program: with mixed-up files, on schedules, through
// crashes, and with commands running at once.
import time
import server/scenarios {
  check_all_or_nothing, check_concurrent, count_files_containing, move_clock, power_loss,
  read_file_bytes, remove_file, run_command, write_file,
}
import ./model { FewSteps, Person, Settings, moment_at, with_model, with_settings }
import ./scenes {
  all_files, any_layout, bury_records, contents_of, damage, file_names, file_with,
  hold_receipts_back, let_receipts_through, lines_of, numbers, ok, person, with_buried_records,
  with_store,
}

fn numbered_files() -> List<Text> {
  file_names().filter(name => name.ends_with(".data") or name.ends_with(".log"))
}

const every_command: List<Text> = [
  "init --days 30",
  "put ann 1",
  "get person-03",
  "rename person-03 zoe",
  "load",
  "scan",
  "erase person-03",
  "erase",
  "request d person-03 --dry-run",
  "request d person-03",
  "requests",
  "maintain --ahead 30",
  "receipts",
  "receipts --open",
  "forecast",
  "files",
  "verify",
]

type Restore = manifest_alone | with_its_files | without_newer_files

test "every command refuses an older manifest, just when the folder shows both signs" (
  earlier: FewSteps,
  later: FewSteps,
  restore: Restore,
) with scenarios {
  set_time_limit(120s)
  with_model((edit model) => {
    for step in earlier { model.take_step(step) }
    (backup, older, named) = (all_files(), contents_of("manifest"), numbered_files())
    for step in later { model.take_step(step) }
    right = contents_of("manifest")
    newer = numbered_files().filter(name => not named.has(name))
    missing = named.filter(name => not file_names().has(name))

    write_file("db/manifest", older)
    match restore {
      :manifest_alone => {}
      :with_its_files => for (name, contents) in backup { write_file("db/{name}", contents) }
      :without_newer_files => for name in newer { remove_file("db/{name}") }
    }

    has_both_signs = restore is :manifest_alone and not newer.is_empty() and not missing.is_empty()
    files = all_files()
    for command in every_command {
      ran = run_command("db {command}")
      expect ran.stderr.contains("the manifest may be older than the files") == has_both_signs
      if has_both_signs {
        expect ran.exit_code == 3 and ran.stdout == "" and all_files() == files
        expect newer.any(name => ran.stderr.contains(name))
        expect missing.any(name => ran.stderr.contains(name))
      }
    }

    if has_both_signs {
      write_file("db/manifest", right)
      model.check()
    }
  })
}

// How a copy of some file may come to be under a data file's name.
type Mixup = whole | cut_to_fit | added_at_end

fn pick<T: Copy>(items: [T], choice: u8) -> T { items[Int(choice) % items.size] }

test "no receipt comes while a data file's name is on a copy of any other file" (
  steps: FewSteps,
  source: u8,
  target: u8,
  mixup: Mixup,
  who: Person,
) with scenarios {
  set_time_limit(120s)
  with_model((edit model) => {
    earlier = all_files()
    for step in steps + [:put(who), :erase(who)] { model.take_step(step) }
    data_files = file_names().filter(each => each.ends_with(".data"))

    // The steps may have erased every record, and left no file to copy over.
    if data_files.is_empty() { return }
    name = pick(data_files, target)
    good = contents_of(name)
    (_, other) = pick((earlier + all_files()).filter(file => file.1 != good), source)
    mixed = match mixup {
      :whole => other
      :cut_to_fit => (other + List.filled(good.size, u8(0)))[..good.size]
      :added_at_end => good + other + [0]
    }

    write_file("db/{name}", mixed)
    issued = numbers(ok("receipts"), "receipt")
    ran = run_command("db maintain --ahead 30")
    expect ran.exit_code is 3 | 4 and ran.stderr.contains(name)
    listing = ok("receipts")
    expect numbers(listing, "receipt") == issued
    expect listing.lines().all(line => line.starts_with("receipt") or line.contains(name))

    write_file("db/{name}", good)
    _ = ok("maintain --ahead 30")
    model.check()
    expect model.has_every_receipt()
  })
}

// Runs maintenance as seldom as the margin that `files` shows allows, with one run `phase` of the
// way through that interval before the deadline. Only the last three runs before it are made.
fn expect_receipts_on_time(settings: Settings, phase: u8) {
  with_settings(settings, () => {
    bury_records()
    _ = ok("erase person-00 person-03")
    margin = ok("files").cut_text("margin of ").1?.cut(' ').0.to_int() else panic("no margin")
    expect margin == min(settings.margin_hours, settings.days * 24)

    // No schedule is frequent enough for a margin of nothing.
    if margin == 0 { return }
    interval = margin * 3600
    last_run = settings.days * 86_400 - interval * phase / 256
    var now = 0
    for time in [last_run - 2 * interval, last_run - interval, last_run] {
      if time < 0 { continue }
      move_clock((time - now) * 1s)
      now = time
      _ = ok("maintain")
    }

    expect ok("receipts").lines().count(line => line.ends_with(", on time")) == 2
    expect count_files_containing("secret-0") + count_files_containing("secret-3") == 0
  })
}

test "runs that are a margin apart keep any promise" (settings: Settings, phase: u8)
    with scenarios {
  expect_receipts_on_time(settings, phase)
}

test "a one-day promise is kept with the default margin of two days" with scenarios {
  settings = Settings { days: 1, margin_hours: 48, levels: 4, fanout: 2, file_size: 40 }
  expect_receipts_on_time(settings, each(0, 1, 200, 255))
}

// What may happen to the receipts file between two runs.
type Harm = nothing | removed | cut(u8) | changed(u8) | added(u8) | earlier_copy(u8) | data_file
type Rounds = List<(Harm, Bool)> where it.size <= 5

// What one run added to the receipts file, and the lines that it printed for that.
data Batch { start: Size, saved: List<u8>, lines: List<Text> }

fn do_harm(harm: Harm, copies: [List<u8>], key: Str) {
  file = read_file_bytes("db/receipts") else return
  match harm {
    :nothing => {}
    :removed => remove_file("db/receipts")
    :cut(size) => write_file("db/receipts", file.first_items(size))
    :changed(at) => if not file.is_empty() { damage("receipts", Int(at) % file.size) }
    :added(size) => write_file("db/receipts", file + List.filled(size, size))
    :earlier_copy(choice) => write_file("db/receipts", pick(copies, choice))
    :data_file => write_file("db/receipts", contents_of(file_with(key)))
  }
}

// A receipt is listed if its run's bytes are as they were written, and otherwise it's lost.
fn expect_listing(batches: [Batch], open: Int) {
  file = read_file_bytes("db/receipts") else []
  var expected = List<Text>()
  for Batch { start, saved, lines } in batches {
    is_intact = file.slice(start, start + saved.size) == saved[..]
    for line in lines {
      lost = "lost {expected.size + 1}: its receipt was issued, but can't be read"
      expected.push(if is_intact { line } else { lost })
    }
  }

  exit_code = if expected.any(line => line.starts_with("lost")) { 3 } else { 0 }
  ran = run_command("db receipts")
  expect ran.stdout.lines().first_items(expected.size).join("\n") == expected.join("\n")
  expect numbers(ran.stdout, "open") == List.filled_by(open, at => expected.size + at + 1)
  expect ran.stdout.lines().size == expected.size + open
  expect ran.exit_code == exit_code and run_command("db verify").exit_code == exit_code
}

test "whatever happens to earlier receipts, erasures finish, and each is listed once" (
  rounds: Rounds,
) with scenarios {
  set_time_limit(120s)
  with_store("", () => {
    _ = ok("load", List.filled_by(20, at => "{person(at)}\tsecret\n").join(""))
    var batches = List<Batch>(), copies = List<List<u8>>(), count = 0, end: Size = 0
    for (harm, is_pair) in [(Harm.nothing, true), (:nothing, false)] + rounds {
      keys = List.filled_by(1 + Int(is_pair), at => person(count + at))
      _ = ok("erase {keys.join(" ")}")
      do_harm(harm, copies, keys[0])
      expect_listing(batches, keys.size)

      is_short = (read_file_bytes("db/receipts")?.size else 0) < end
      ran = run_command("db maintain --ahead 30")
      expect ran.exit_code == if is_short { 3 } else { 0 }
      expect numbers(ran.stdout, "receipt") == List.filled_by(keys.size, at => count + at + 1)
      expect keys.all(key => count_files_containing(key) == 0)

      file = contents_of("receipts")
      lines = lines_of(ran.stdout, "receipt")
      batches.push(Batch { start: end, saved: copy file[end..], lines })
      (count, end) = (count + keys.size, file.size)
      copies.push(file)
      expect_listing(batches, 0)
    }
  })
}

fn expect_true_receipts(printed: Str) {
  for number in numbers(printed, "receipt") {
    expect count_files_containing(person(number - 1)) == 0
    expect count_files_containing("secret-{number - 1}") == 0
  }
}

test "whatever fails in maintenance, receipts are true and come once, and the late are named"
    with scenarios {
  set_time_limit(120s)
  with_buried_records(() => {
    _ = ok("put person-01 newer") + ok("erase person-00 person-01") + ok("put ann 1")
    records = ok("scan")
    move_clock(31 * 24h)
    ran = simulate(() => run_command("db maintain"))
    if ran.exit_code is 0 | 4 {
      expect (numbers(ran.stdout, "receipt") + numbers(ran.stdout, "late")).sorted() == [1, 2]
    }

    expect_true_receipts(ran.stdout)
    listing = ok("receipts")
    expect_true_receipts(listing)
    power_loss()
    expect lines_of(ok("receipts"), "receipt") == lines_of(listing, "receipt")
    expect ok("scan") == records

    _ = ok("maintain")
    expect numbers(ok("receipts"), "receipt") == [1, 2] and ok("scan") == records
    expect_true_receipts(ok("receipts"))
    expect count_files_containing("newer") == 0 and ok("verify") == "every file is intact\n"
  })
}

test "whatever fails after receipts are lost, no more are lost, and none comes early"
    with scenarios {
  set_time_limit(120s)
  with_buried_records(() => {
    _ = ok("erase person-00") + ok("maintain --ahead 30")
    _ = ok("erase person-01") + ok("maintain --ahead 30")
    _ = ok("erase person-02") + ok("maintain --ahead 12")
    saved = contents_of("receipts")
    write_file("db/receipts", saved[..saved.size - 1])
    printed = simulate(() => run_command("db maintain --ahead 30")).stdout
    power_loss()
    listing = run_command("db receipts").stdout
    expect_true_receipts(printed + listing)
    expect numbers(listing, "lost") == [2]
    expect numbers(listing, "receipt") + numbers(listing, "open") == [1, 3]
    expect numbers(listing, "receipt").has(3) or numbers(printed, "receipt").is_empty()

    _ = run_command("db maintain --ahead 30")
    finished = run_command("db receipts").stdout
    expect numbers(finished, "receipt") == [1, 3] and numbers(finished, "lost") == [2]
  })
}

test "whatever fails as an erased key is stored again, the old record stays erased" with scenarios {
  set_time_limit(120s)
  with_buried_records(() => {
    _ = ok("erase person-00")
    ran = simulate(() => run_command("db put person-00 newcomer"))
    power_loss()
    value = run_command("db get person-00").stdout
    expect value == "newcomer\n" or (value == "" and ran.exit_code != 0)
    if value != "" { expect numbers(ok("receipts"), "receipt") == [1] }

    _ = ok("maintain --ahead 30")
    expect numbers(ok("receipts"), "receipt") == [1] and count_files_containing("secret-0") == 0
    expect run_command("db get person-00").stdout == value
  })
}

test "whatever fails in merges that share a save, no record or erasure is lost" with scenarios {
  set_time_limit(120s)
  with_buried_records(() => {
    // This key stays in the manifest, and makes the open erasures outweigh all of the merges.
    long_key = "z".repeat(1000)
    _ = ok("put {long_key} 1") + ok("erase {long_key}")
    hold_receipts_back()
    _ = run_command("db maintain --ahead 30")
    let_receipts_through()
    _ = ok("erase person-00") + ok("put person-01 {"v".repeat(200)}")

    before = ok("scan")
    ran = simulate(() => run_command("db put ann 1"))
    power_loss()
    records = ok("scan")
    expect records == "ann\t1\n{before}" or (records == before and ran.exit_code != 0)

    _ = ok("maintain --ahead 30")
    expect numbers(ok("receipts"), "receipt") == [1, 2] and count_files_containing("secret-0") == 0
    expect ok("scan") == records and ok("verify") == "every file is intact\n"
  })
}

// person-01 has a version in the log and in two levels, and person-00 is being erased.
fn with_versions(scene: fn()) {
  with_buried_records(() => {
    _ = ok("put person-01 secret-1-again") + ok("erase person-00") + ok("maintain --ahead 4")
    _ = ok("load", "ann\t1\nperson-01\tsecret-1-last\n")
    scene()
  })
}

test "whatever fails, a rename is made whole or not at all" with scenarios {
  set_time_limit(120s)
  with_versions(() => {
    check_all_or_nothing(
      "db rename person-01 zoe",
      reads: ["db scan", "db get person-01", "db get zoe", "db requests"],
      ignored_files: any_layout(),
    )
  })
}

test "whatever fails in a rename, the record has one key, and its receipt is true" with scenarios {
  set_time_limit(120s)
  with_versions(() => {
    to = each("person-00", "person-09")
    before = ok("scan")
    after = before.replace("person-01", to).lines().sorted().map(line => "{line}\n").join("")
    ran = simulate(() => run_command("db rename person-01 {to}"))
    power_loss()
    records = ok("scan")
    expect records == after or (records == before and ran.exit_code != 0)

    _ = ok("erase {if records == after { to } else { "person-01" }}") + ok("maintain --ahead 30")
    expect numbers(ok("receipts"), "receipt") == [1, 2]
    expect_true_receipts(ok("receipts"))
    expect count_files_containing(to) == 0 and ok("verify") == "every file is intact\n"
  })
}

test "whatever fails, a request is entered whole or not at all" with scenarios {
  set_time_limit(120s)
  with_buried_records(() => {
    _ = ok("put ann 1") + ok("request A person-01") + ok("maintain --ahead 4")
    check_all_or_nothing(
      "db request B --received 2027-02-20 {each("person-00 person-01", "--prefixes person-")}",
      reads: ["db scan", "db receipts", "db requests"],
    )
  })
}

test "whatever fails in maintenance, a request is only done once its records are gone"
    with scenarios {
  set_time_limit(120s)
  with_buried_records(() => {
    _ = ok("erase person-00") + ok("maintain --ahead 4")
    _ = ok("request A person-00 person-01 --received 2027-02-20")
    _ = simulate(() => run_command("db maintain --ahead 30"))
    is_done = ok("requests").contains(" is done: ")
    power_loss()
    if is_done { expect_true_receipts("receipt 1:\nreceipt 2:\n") }
    expect ok("receipts").count("requested 2027-02-20T00:00:00Z") == 2

    _ = ok("maintain --ahead 30")
    expect ok("requests").contains(" is done: ")
  })
}

test "a request that drew no warning is done on time, if runs are a margin apart" (
  settings: Settings,
  days_waited: u8,
) with scenarios {
  // No schedule is frequent enough for a margin of nothing.
  margin = min(settings.margin_hours, settings.days * 24)
  if margin == 0 { return }

  with_settings(settings, () => {
    bury_records()
    _ = ok("erase person-00") + ok("maintain --ahead {settings.days / 4}")

    // The last run was just now, and the letter has waited for about as long as it safely can.
    days =
      max(settings.days - (margin + 9).ceil_div(24) + 1 - Int(days_waited) % 3, 0).clamp(0, 20_000)
    hour = -9 - 24 * days
    ran = run_command("db request A --prefixes person- --received {time.date(moment_at(hour))}")
    expect ran.exit_code == 0
    if ran.stderr != "" { return }

    // Only the last run before the deadline is made, a second early to leave it time to work.
    move_clock((hour + settings.days * 24) / margin * margin * 1h - 1s)
    _ = ok("maintain")
    expect ok("requests").ends_with(", on time\n")
  })
}

table Concurrent | arguments: Str {
  put_again      | "db put person-00 newcomer"
  put            | "db put person-01 newer"
  erase          | "db erase person-01"
  maintain       | "db maintain --ahead 30"
  get            | "db get person-01"
  receipts       | "db receipts"
}

test "two commands at once act as if one ran after the other" with scenarios {
  set_time_limit(120s)
  with_buried_records(() => {
    _ = ok("erase person-00")
    (first, second) = (each(Concurrent.all), each(Concurrent.all))
    check_concurrent(first.arguments, second.arguments, reads: ["db scan", "db receipts"])
  })
}

test "a request and another command at once act as if one ran after the other" with scenarios {
  set_time_limit(120s)
  with_buried_records(() => {
    _ = ok("erase person-00")
    request = "db request A --prefixes person- --received 2027-02-20"
    other = each(
      "db put person-09 new",
      "db put A new",
      "db request A person-01",
      "db request B person-01 --received 2027-02-19",
      "db maintain --ahead 30",
    )

    (first, second) = each((request, other), (other, request))
    check_concurrent(first, second, reads: ["db scan", "db receipts", "db requests"])
  })
}

test "a rename and another command at once act as if one ran after the other" with scenarios {
  set_time_limit(120s)
  with_buried_records(() => {
    rename = "db rename person-01 zoe"
    other = each(
      "db put zoe new",
      "db rename person-02 zoe",
      "db rename person-01 ann",
      "db erase person-01",
      "db get zoe",
    )

    (first, second) = each((rename, other), (other, rename))
    check_concurrent(first, second, reads: ["db scan", "db receipts"])
  })
}

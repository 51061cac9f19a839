// The whole program through kills, power cuts and disk faults. What's on the disk is judged by
// searching its raw bytes.
import server/scenarios {
  check_all_or_nothing, count_files_containing, move_clock, power_loss, run_command, write_file,
}
import ./scenes {
  any_layout, contents_of, hold_receipts_back, let_receipts_through, lines_of, numbers, ok, person,
  with_buried_records,
}

fn expect_true_receipts(printed: Str) {
  for number in numbers(printed, "receipt") {
    expect count_files_containing(person(number - 1)) == 0
    expect count_files_containing("secret-{number - 1}") == 0
  }
}

// person-01 has a version in the log and in two levels, and person-00 is being erased.
fn with_versions(scene: fn()) {
  with_buried_records(() => {
    _ = ok("put person-01 secret-1-again") + ok("erase person-00") + ok("maintain --ahead 4")
    _ = ok("load", "ann\t1\nperson-01\tsecret-1-last\n")
    scene()
  })
}

test "whatever fails in maintenance, receipts are true and come once, and the late are named"
    with scenarios {
  set_time_limit(120s)
  with_buried_records(() => {
    _ = ok("put person-01 newer") + ok("erase person-00 person-01") + ok("put ann 1")
    records = ok("scan")
    move_clock(31 * 24h)
    ran = simulate(() => run_command("db maintain"))
    if ran.exit_code is 0 | 4 {
      expect (numbers(ran.stdout, "receipt") + numbers(ran.stdout, "late")).sorted() == [1, 2]
    }

    expect_true_receipts(ran.stdout)
    listing = ok("receipts")
    expect_true_receipts(listing)
    power_loss()
    expect lines_of(ok("receipts"), "receipt") == lines_of(listing, "receipt")
    expect ok("scan") == records

    _ = ok("maintain")
    expect numbers(ok("receipts"), "receipt") == [1, 2] and ok("scan") == records
    expect_true_receipts(ok("receipts"))
    expect count_files_containing("newer") == 0 and ok("verify") == "every file is intact\n"
  })
}

test "whatever fails after receipts are lost, no more are lost, and none comes early"
    with scenarios {
  set_time_limit(120s)
  with_buried_records(() => {
    _ = ok("erase person-00") + ok("maintain --ahead 30")
    _ = ok("erase person-01") + ok("maintain --ahead 30")
    _ = ok("erase person-02") + ok("maintain --ahead 12")
    saved = contents_of("receipts")
    write_file("db/receipts", saved[..saved.size - 1])
    printed = simulate(() => run_command("db maintain --ahead 30")).stdout
    power_loss()
    listing = run_command("db receipts").stdout
    expect_true_receipts(printed + listing)
    expect numbers(listing, "lost") == [2]
    expect numbers(listing, "receipt") + numbers(listing, "open") == [1, 3]
    expect numbers(listing, "receipt").has(3) or numbers(printed, "receipt").is_empty()

    _ = run_command("db maintain --ahead 30")
    finished = run_command("db receipts").stdout
    expect numbers(finished, "receipt") == [1, 3] and numbers(finished, "lost") == [2]
  })
}

test "whatever fails as an erased key is stored again, the old record stays erased" with scenarios {
  set_time_limit(120s)
  with_buried_records(() => {
    _ = ok("erase person-00")
    ran = simulate(() => run_command("db put person-00 newcomer"))
    power_loss()
    value = run_command("db get person-00").stdout
    expect value == "newcomer\n" or (value == "" and ran.exit_code != 0)
    if value != "" { expect numbers(ok("receipts"), "receipt") == [1] }

    _ = ok("maintain --ahead 30")
    expect numbers(ok("receipts"), "receipt") == [1] and count_files_containing("secret-0") == 0
    expect run_command("db get person-00").stdout == value
  })
}

test "whatever fails in merges that share a save, no record or erasure is lost" with scenarios {
  set_time_limit(120s)
  with_buried_records(() => {
    // This key stays in the manifest, and makes the open erasures outweigh all of the merges.
    long_key = "z".repeat(1000)
    _ = ok("put {long_key} 1") + ok("erase {long_key}")
    hold_receipts_back()
    _ = run_command("db maintain --ahead 30")
    let_receipts_through()
    _ = ok("erase person-00") + ok("put person-01 {"v".repeat(200)}")

    before = ok("scan")
    ran = simulate(() => run_command("db put ann 1"))
    power_loss()
    records = ok("scan")
    expect records == "ann\t1\n{before}" or (records == before and ran.exit_code != 0)

    _ = ok("maintain --ahead 30")
    expect numbers(ok("receipts"), "receipt") == [1, 2] and count_files_containing("secret-0") == 0
    expect ok("scan") == records and ok("verify") == "every file is intact\n"
  })
}

test "whatever fails, a rename is made whole or not at all" with scenarios {
  set_time_limit(120s)
  with_versions(() => {
    check_all_or_nothing(
      "db rename person-01 zoe",
      reads: ["db scan", "db get person-01", "db get zoe", "db requests"],
      ignored_files: any_layout(),
    )
  })
}

test "whatever fails in a rename, the record has one key, and its receipt is true" with scenarios {
  set_time_limit(120s)
  with_versions(() => {
    to = each("person-00", "person-09")
    before = ok("scan")
    after = before.replace("person-01", to).lines().sorted().map(line => "{line}\n").join("")
    ran = simulate(() => run_command("db rename person-01 {to}"))
    power_loss()
    records = ok("scan")
    expect records == after or (records == before and ran.exit_code != 0)

    _ = ok("erase {if records == after { to } else { "person-01" }}") + ok("maintain --ahead 30")
    expect numbers(ok("receipts"), "receipt") == [1, 2]
    expect_true_receipts(ok("receipts"))
    expect count_files_containing(to) == 0 and ok("verify") == "every file is intact\n"
  })
}

test "whatever fails, a request is entered whole or not at all" with scenarios {
  set_time_limit(120s)
  with_buried_records(() => {
    _ = ok("put ann 1") + ok("request A person-01") + ok("maintain --ahead 4")
    check_all_or_nothing(
      "db request B --received 2027-02-20 {each("person-00 person-01", "--prefixes person-")}",
      reads: ["db scan", "db receipts", "db requests"],
    )
  })
}

test "whatever fails in maintenance, a request is only done once its records are gone"
    with scenarios {
  set_time_limit(120s)
  with_buried_records(() => {
    _ = ok("erase person-00") + ok("maintain --ahead 4")
    _ = ok("request A person-00 person-01 --received 2027-02-20")
    _ = simulate(() => run_command("db maintain --ahead 30"))
    is_done = ok("requests").contains(" is done: ")
    power_loss()
    if is_done { expect_true_receipts("receipt 1:\nreceipt 2:\n") }
    expect ok("receipts").count("requested 2027-02-20T00:00:00Z") == 2

    _ = ok("maintain --ahead 30")
    expect ok("requests").contains(" is done: ")
  })
}

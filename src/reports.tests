// The commands that only report, through the real main on a simulated machine.
import server/scenarios {
  CommandResult, count_files_containing, move_clock, remove_file, run_command, write_file,
}
import ./scenes { contents_of, damage, ok, refused, requested_march_1, with_buried_records }

const march_29 = "requested 2027-03-29T09:00:00Z, due by 2027-04-28T09:00:00Z"

test "receipts lists what's gone, and the files that delay the rest" with scenarios {
  with_buried_records(() => {
    expect ok("receipts") == ""
    _ = ok("erase person-00")
    move_clock(28 * 24h)
    _ = ok("maintain") + ok("erase person-02")
    first = "receipt 1: {requested_march_1}, gone 2027-03-29T09:00:00Z, on time\n"
    second = "2: {march_29}, delayed by 000016.log 000013.data: its marker is to leave level 0 by 2027-04-02T09:00:00Z\n"
    expect ok("receipts") == "{first}open {second}"
    expect ok("receipts 1") == first
    expect run_command("db receipts 1 3") == refused(1, "there's no erasure 3")
    move_clock(30 * 24h)
    expect ok("receipts --open") == "late {second}"
  })
}

test "a receipt is on time up to its deadline, and not a second later" with scenarios {
  with_buried_records(() => {
    _ = ok("erase person-00")
    (delay, word, ending) = each(
      (-1s, "open", "2027-03-31T08:59:59Z, on time"),
      (0s, "late", "2027-03-31T09:00:00Z, on time"),
      (1s, "late", "2027-03-31T09:00:01Z, after its deadline"),
    )

    move_clock(30 * 24h + delay)
    expect ok("receipts").starts_with("{word} 1: ")
    line = "receipt 1: {requested_march_1}, gone {ending}\n"
    expect ok("maintain").contains(line) and ok("receipts") == line
  })
}

test "receipts names a leftover or unreadable file that's in the way" with scenarios {
  with_buried_records(() => {
    _ = ok("erase person-00")
    write_file("db/manifest.bak", "")
    expect run_command("db maintain --ahead 30").exit_code == 3
    expect ok("receipts")
      .starts_with("open 1: {requested_march_1}, delayed by manifest manifest.bak: ")

    remove_file("db/manifest.bak")
    _ = ok("put ann 1")
    damage("000016.log")
    expect ok("receipts")
      == "open 1: {requested_march_1}, delayed by manifest: 000016.log is damaged\n"
  })
}

const lost_1 = "lost 1: its receipt was issued, but can't be read\n"
const receipt_2 = "receipt 2: {requested_march_1}, gone 2027-03-01T09:00:00Z, on time\n"

test "the run that finds the receipts missing or short reports it, and issues its own"
    with scenarios {
  with_buried_records(() => {
    _ = ok("erase person-00") + ok("maintain --ahead 30") + ok("erase person-01")
    good = contents_of("receipts")
    match each(none, some(0), some(good.size - 1)) {
      none => remove_file("db/receipts")
      some(size) => write_file("db/receipts", good[..size])
    }

    ran = run_command("db maintain --ahead 30")
    expect ran.stdout.contains(receipt_2) and count_files_containing("person-01") == 0
    expect ran.exit_code == 3
    expect ran.stderr
      == "erasure: earlier receipts are lost: the file receipts is missing or short\n"

    _ = ok("put person-01 newcomer") + ok("erase person-02") + ok("maintain --ahead 30")
    expect ok("receipts 2") == receipt_2 and run_command("db receipts 1").stdout == lost_1
    expect run_command("db verify") == refused(3, "receipts is damaged")
  })
}

test "a changed byte in one receipt leaves the next readable" with scenarios {
  with_buried_records(() => {
    _ = ok("erase person-00") + ok("maintain --ahead 30")
    damage("receipts", each(0, 16))
    _ = ok("erase person-01") + ok("maintain --ahead 30")
    expect ok("receipts 2") == receipt_2 and ok("receipts --open") == ""
    expect run_command("db receipts")
      == CommandResult { ..refused(3, "receipts is damaged"), stdout: "{lost_1}{receipt_2}" }
    expect run_command("db receipts 1 3") == refused(1, "there's no erasure 3")
  })
}

test "forecast shows the merges that daily runs go on to make" with scenarios {
  with_buried_records(() => {
    expect ok("forecast")
      == "the next 30 days: 0 merges, about 0 bytes, finishing 0 of 0 open erasures\n"
    _ = ok("erase person-00 person-03")
    expect ok("forecast") == """
      2027-03-05T09:00:00Z: merge 000006.log into level 1 (overdue): 2 markers, 0 bytes, 0 receipts
      2027-03-13T09:00:00Z: merge a new file into level 2 (overdue): 2 markers, 0 bytes, 0 receipts
      2027-03-29T09:00:00Z: merge a new file into level 3 (overdue): 1 marker, 252 bytes, 1 receipt
      2027-03-29T09:00:00Z: merge a new file into level 3 (overdue): 1 marker, 252 bytes, 1 receipt
      the next 30 days: 4 merges, about 504 bytes, finishing 2 of 2 open erasures

      """
    expect ok("forecast --days 4")
      .ends_with("1 merge, about 0 bytes, finishing 0 of 2 open erasures\n")
  })
}

test "files shows each level's allowance and files" with scenarios {
  with_buried_records(() => {
    _ = ok("erase person-00") + ok("put ann 1")
    expect ok("files") == """
      erasures are promised within 30 days, with a margin of 48 hours
      level 0: 39 of 40 bytes, with an allowance of 96 hours
        000006.log: 39 bytes, 1 record, 1 marker
      level 1: 0 of 80 bytes, with an allowance of 192 hours
      level 2: 0 of 160 bytes, with an allowance of 384 hours
      level 3: 1008 bytes, and markers end here
        000011.data: 252 bytes, 1 record, 0 markers
        000012.data: 252 bytes, 1 record, 0 markers
        000013.data: 252 bytes, 1 record, 0 markers
        000014.data: 252 bytes, 1 record, 0 markers

      """
  })
}

test "verify names a damaged file of any kind" with scenarios {
  with_buried_records(() => {
    _ = ok("erase person-00") + ok("maintain --ahead 30") + ok("put ann 1")
    expect ok("verify") == "every file is intact\n"
    name = each("000013.data", "000016.log", "receipts", "manifest")
    damage(name)
    expect run_command("db verify") == refused(3, "{name} is damaged")
  })
}

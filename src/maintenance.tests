// Maintenance runs, through the real main on a simulated machine.
import server/scenarios {
  CommandResult, count_files_containing, main_host, move_clock, remove_file, run_command,
  set_disk_fault, write_file,
}
import sim
import ./scenes {
  bury_records, contents_of, damage, file_with, lines_of, ok, requested_march_1, stranger, tiny,
  with_buried_records, with_store,
}

test "with daily runs, markers move as their allowances end, and receipts come early"
    with scenarios {
  // The diary is exact to the second, and a month of simulated file calls would add up to one.
  sim.set_max_delay(0ms)
  with_buried_records(() => {
    _ = ok("erase person-00 person-03")
    var diary = ""
    for day in 1..=30 {
      expect (count_files_containing("secret-0") > 0) == (day <= 28)
      move_clock(24h)
      printed = ok("maintain")
      if not printed.contains(" 0 merges") { diary += printed }
    }

    expect diary == """
      merged 000006.log into level 1 (overdue): 2 markers, 0 bytes
      2027-03-05T09:00:00Z: 1 merge, 0 receipts, 2 still open, 0 late
      merged 000015.data into level 2 (overdue): 2 markers, 65 bytes
      2027-03-13T09:00:00Z: 1 merge, 0 receipts, 2 still open, 0 late
      merged 000017.data into level 3 (overdue): 1 marker, 299 bytes
      merged 000018.data into level 3 (overdue): 1 marker, 299 bytes
      receipt 1: {requested_march_1}, gone 2027-03-29T09:00:00Z, on time
      receipt 2: {requested_march_1}, gone 2027-03-29T09:00:00Z, on time
      2027-03-29T09:00:00Z: 2 merges, 2 receipts, 0 still open, 0 late

      """
    expect count_files_containing(each("person-00", "person-03", "secret-3")) == 0
    expect ok("scan").lines().size == 2
  })
}

test "one run after the deadline finishes the erasure, and the receipt owns up" with scenarios {
  with_buried_records(() => {
    _ = ok("erase person-01")
    move_clock(31 * 24h)
    expect lines_of(run_command("db maintain").stdout, "receipt")
      == ["receipt 1: {requested_march_1}, gone 2027-04-01T09:00:00Z, after its deadline"]
  })
}

test "a damaged file makes just its own erasures late, until it's restored" with scenarios {
  with_buried_records(() => {
    _ = ok("erase person-00 person-03")
    damage("000011.data")
    early = run_command("db maintain --ahead 30")
    expect early.exit_code == 3 and early.stderr == "erasure: 000011.data is damaged\n"
    expect lines_of(early.stdout, "late").is_empty()
    expect lines_of(early.stdout, "receipt")
      == ["receipt 2: {requested_march_1}, gone 2027-03-01T09:00:00Z, on time"]

    move_clock(30 * 24h)
    ran = run_command("db maintain")
    expect ran.exit_code == 4
    expect lines_of(ran.stdout, "late")
      == ["late 1: {requested_march_1}, delayed by 000017.data 000011.data: 000011.data is damaged"]
    damage("000011.data")
    expect ok("maintain").contains("receipt 1:")
  })
}

test "a merge that meets a missing file leaves nothing that would pass for a newer one"
    with scenarios {
  with_store("--levels 2 --fanout 32 --file-size 20", () => {
    value = "v".repeat(20)
    _ = ok("load", "a\t{value}\nb\t{value}\nc\t{value}\nd\t{value}\n") + ok("maintain")
    _ = ok("put a 1") + ok("erase d")
    good = contents_of("000005.data")
    remove_file("db/000005.data")
    for _ in 0..2 {
      ran = run_command("db maintain --ahead 30")
      expect ran.exit_code == 3 and ran.stderr.contains("000005.data") and ok("get a") == "1\n"
    }

    write_file("db/000005.data", good)
    expect ok("maintain --ahead 30").contains("receipt 1:")
  })
}

test "a budget names what it left late" with scenarios {
  with_buried_records(() => {
    _ = ok("erase person-00 person-03")
    move_clock(30 * 24h)
    ran = run_command("db maintain --budget 400")
    expect ran.exit_code == 4 and ran.stderr == "" and lines_of(ran.stdout, "receipt").size == 1
    expect lines_of(ran.stdout, "late") == [
      "late 2: {requested_march_1}, delayed by 000018.data 000014.data: merging 000018.data takes 299 bytes, and the budget has 36 left",
    ]
  })
}

test "a budget can be spent to the last byte, and no further" with scenarios {
  with_buried_records(() => {
    _ = ok("erase person-00 person-03") + ok("maintain --ahead 12")
    (budget, count) = each((298, 0), (299, 1), (597, 1), (598, 2))
    expect lines_of(run_command("db maintain --ahead 30 --budget {budget}").stdout, "receipt").size
      == count
  })
}

test "working ahead doesn't spend the budget that a due erasure needs" with scenarios {
  with_buried_records(() => {
    _ = ok("erase person-00") + ok("maintain --ahead 12")
    move_clock(30 * 24h)
    _ = ok("erase person-03")
    ran = run_command("db maintain --budget 299 --ahead {each(0, 30)}")
    expect lines_of(ran.stdout, "late").is_empty()
    expect lines_of(ran.stdout, "receipt")
      == ["receipt 1: {requested_march_1}, gone 2027-03-31T09:00:00Z, on time"]
  })
}

test "what a crash left is swept away first, to make room" with scenarios {
  with_buried_records(() => {
    _ = ok("erase person-00")
    write_file("db/000015.data", "x".repeat(5000))
    main_host().edit_disk((edit disk) => disk.free_bytes = 0)
    expect ok("maintain --ahead 30").contains("receipt 1:")
  })
}

test "a full disk makes erasures late, and says so" with scenarios {
  with_buried_records(() => {
    _ = ok("erase person-00")
    move_clock(30 * 24h)
    set_disk_fault(:full)
    ran = run_command("db maintain")
    expect ran.exit_code == 4
    why = `"db/000015.data": the disk is full`
    expect lines_of(ran.stdout, "late")
      == ["late 1: {requested_march_1}, delayed by 000006.log 000011.data: {why}"]
    set_disk_fault(:ok)
    expect ok("maintain").contains("receipt 1:")
  })
}

test "a merge that lacked space is tried again once another has freed some" with scenarios {
  with_buried_records(() => {
    // Erasing ann rewrites bob's record, while erasing zed leaves nothing of a much larger file.
    _ = ok("load", "ann\t1\nbob\t{"b".repeat(2000)}\nzed\t{"z".repeat(9000)}\n") + ok("maintain")
    _ = ok("erase ann zed") + ok("maintain --ahead 12")
    move_clock(30 * 24h)
    main_host().edit_disk((edit disk) => disk.free_bytes = 1000)
    ran = run_command("db maintain")
    expect ran.exit_code == 0 and lines_of(ran.stdout, "receipt").size == 2
    expect lines_of(ran.stdout, "merged") == [
      "merged 000025.data into level 3 (due): 1 marker, 9068 bytes",
      "merged 000024.data into level 3 (due): 1 marker, 2075 bytes",
    ]
  })
}

test "a slow run also finishes what comes due while it works" with scenarios {
  with_store("{tiny} --margin-hours 0", () => {
    bury_records()
    _ = ok("erase person-00")
    move_clock(10s)
    _ = ok("erase person-03")
    move_clock(30 * 24h - 10s)
    set_disk_fault(:slow(2s))
    expect ok("maintain").ends_with(" 2 receipts, 0 still open, 0 late\n")
  })
}

test "a stranger's file makes an erasure late, and is left alone" with scenarios {
  with_buried_records(() => {
    _ = ok("erase person-00")
    write_file("db/{stranger}", "person-00")
    move_clock(30 * 24h)
    expect lines_of(run_command("db maintain").stdout, "late") == [
      "late 1: {requested_march_1}, delayed by manifest: the folder has files that aren't the store's, and may hold a copy: {stranger}",
    ]

    remove_file("db/{stranger}")
    expect ok("maintain").contains("receipt 1:") and count_files_containing("person-00") == 0
  })
}

test "a copy over another data file withholds the receipt, until that's restored or taken away"
    with scenarios {
  with_store("--file-size 4000", () => {
    rows = List.filled_by(400, at => "p-{at.zero_pad(4)}\t{at} Elm Street, {"x".repeat(40)}\n")
    _ = ok("load", rows.join("")) + ok("maintain")
    (original, other) = (file_with("p-0007"), file_with("p-0300"))
    good = contents_of(other)
    write_file("db/{other}", contents_of(original))
    _ = ok("erase p-0007")
    ran = run_command("db maintain --ahead 30")
    expect lines_of(ran.stdout, "receipt").is_empty() and ran.exit_code == 3
    why =
      "the folder has data files that aren't recognized, and may hold a copy: {other} is damaged"
    expect ran.stderr == "erasure: {why}\n"
    expect ok("receipts") == "open 1: {requested_march_1}, delayed by manifest {other}: {why}\n"

    if each(false, true) { write_file("db/{other}", good) } else { remove_file("db/{other}") }
    expect ok("maintain").contains("receipt 1:") and count_files_containing("p-0007") == 0
  })
}

test "a stranger's file is left alone even if it's named like a log" with scenarios {
  with_buried_records(() => {
    write_file("db/20270301.log", "the officer's diary")
    _ = ok("maintain")
    expect count_files_containing("the officer's diary") == 1
  })
}

test "a stranger's file name can't pass for a receipt" with scenarios {
  with_buried_records(() => {
    _ = ok("erase person-00")
    write_file("db/x\nreceipt 1: on time", "")
    move_clock(30 * 24h)
    for ran in [run_command("db maintain"), run_command("db receipts")] {
      expect lines_of(ran.stdout, "receipt").is_empty() and lines_of(ran.stdout, "late").size == 1
      expect not ran.stderr.contains("\nreceipt")
    }
  })
}

test "emptying a damaged log gives up its writes, but none of the erasures" with scenarios {
  with_buried_records(() => {
    _ = ok("put ann 1") + ok("erase person-00")
    damage("000006.log")
    move_clock(30 * 24h)
    expect lines_of(run_command("db maintain").stdout, "late")
      == ["late 1: {requested_march_1}, delayed by 000006.log 000011.data: 000006.log is damaged"]
    write_file("db/000006.log", "")
    expect ok("maintain").contains("receipt 1:") and ok("scan").lines().size == 3
  })
}

test "a late run whose output is lost still exits as late" with scenarios {
  with_buried_records(() => {
    _ = ok("erase person-00")
    move_clock(30 * 24h)
    Stdout.flush.answer_next(:failed(:full))
    ran = run_command("db maintain --budget 0")
    expect ran.exit_code == 4 and ran.stderr.contains("standard output")
  })
}

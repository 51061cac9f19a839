// Asking for erasures, through the real main on a simulated machine.
import server/scenarios {
  CommandResult, check_all_or_nothing, count_files_containing, move_clock, read_file_bytes,
  run_command, write_file,
}
import ./scenes { damage, ok, refused, tiny, with_buried_records, with_store }

test "an erased record is hidden at once, and asking again changes nothing" with scenarios {
  with_store("", () => {
    _ = ok("load", "ann\t1\nbob\t2\ncy\t3\n")
    first = "erasure 1 is due by 2027-03-31T09:00:00Z\n"
    expect ok("erase bob bob") == first + first
    expect run_command("db get bob") == refused(1, "no such record")
    move_clock(24h)
    expect run_command("db erase", input: "cy\nzed\nbob\n") == CommandResult {
      exit_code: 1,
      stdout: "erasure 2 is due by 2027-04-01T09:00:00Z\nno such record\n{first}",
    }

    expect run_command("db erase", input: "ann\nann\t1\n")
      == refused(2, "line 2 isn't a key. Nothing was erased")
    expect ok("scan") == "ann\t1\n"
  })
}

test "asking again changes nothing once the marker is merged away, either" with scenarios {
  with_buried_records(() => {
    first = ok("erase person-00")
    write_file("db/export.csv", "")
    expect run_command("db maintain --ahead 30").exit_code == 3
    move_clock(24h)
    expect ok("erase person-00") == first and ok("receipts").lines().size == 1
  })
}

test "an erased record stays hidden as its marker is merged down" with scenarios {
  with_store(tiny, () => {
    for number in 0..20 { _ = ok("put k{number} value") }
    _ = ok("erase k1")
    for number in 0..40 {
      _ = ok("put k{number % 10 + 10} again")
      expect run_command("db get k1").exit_code == 1 and not ok("scan").contains("k1\t")
    }
  })
}

test "an erasure is accepted when damage hides whether the record is there" with scenarios {
  with_store("", () => {
    _ = ok("put ann 1")
    damage("000001.log")
    expect ok("erase ann").starts_with("erasure 1 ")
  })
}

test "a record that only a torn write holds is removed on the spot" with scenarios {
  with_store("", () => {
    _ = ok("put annabel 'Elm Street'")
    log = read_file_bytes("db/000001.log") else panic("there's a log")
    write_file("db/000001.log", log[..log.size - 20])
    expect run_command("db erase annabel").stdout == "no such record\n"
    expect count_files_containing("annabel") == 0
  })
}

test "whatever fails, all of the erasures are begun or none" with scenarios {
  with_store("", () => {
    _ = ok("load", "ann\t1\nbob\t2\ncy\t3\n")
    check_all_or_nothing("db erase ann cy", reads: ["db scan"])
  })
}

test "storing a key again first finishes its erasure, and no other" with scenarios {
  with_buried_records(() => {
    _ = ok("erase person-00 person-03") + ok("put person-00 newcomer")
    expect count_files_containing("secret-0") == 0 and count_files_containing("secret-3") == 1
    expect ok("maintain --ahead 30").contains("1 receipt, 0 still open")
    expect ok("get person-00") == "newcomer\n"
    expect ok("erase person-00").starts_with("erasure 3 ")
  })
}

test "a key can't be stored again while its erasure is stuck" with scenarios {
  with_buried_records(() => {
    _ = ok("erase person-00")
    damage("000011.data")
    expect run_command("db put person-00 newcomer")
      == refused(3, "the write was refused: erasure 1 has to finish first: 000011.data is damaged")
    expect count_files_containing("newcomer") == 0
  })
}

test "a key that starts with a byte-order mark isn't taken for another" with scenarios {
  with_store("", () => {
    _ = ok("load", "ann\t1\n\u{feff}ann\t2\n")
    _ = ok("erase", "{ok("scan").lines()[1].cut('\t').0}\n")
    expect ok("scan") == "ann\t1\n"
  })
}

test "erase refuses a list whose last line was cut short, and load doesn't" with scenarios {
  with_store("", () => {
    expect ok("load", "p-1\t4 Elm Street\np-12\t9 Oak Lane\np-2\t2 Mill Road")
      == "stored 3 records\n"
    expect run_command("db erase", input: "p-1") == cut_short(1)
    expect run_command("db erase", input: "p-2\np-1") == cut_short(2)
    expect ok("erase", "") == ""
    expect run_command("db erase", input: "p-3\n")
      == CommandResult { exit_code: 1, stdout: "no such record\n" }
    expect ok("receipts") == ""

    write_file("db/000002.data", "left by a merge that was killed")
    expect ok("scan") == "p-1\t4 Elm Street\np-12\t9 Oak Lane\np-2\t2 Mill Road\n"
  })
}

fn cut_short(line: Int) -> CommandResult {
  refused(2, "line {line} has no line feed, so it may have been cut short. Nothing was erased")
}

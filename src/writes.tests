// Erasing and renaming records, through the real main on a simulated machine.
import server/scenarios {
  CommandResult, check_all_or_nothing, count_files_containing, move_clock, read_file_bytes,
  run_command, write_file,
}
import ./scenes {
  all_files, damage, file_with, hold_receipts_back, ok, refused, tiny, with_buried_records,
  with_store,
}

test "an erased record is hidden at once, and asking again changes nothing" with scenarios {
  with_store("", () => {
    _ = ok("load", "ann\t1\nbob\t2\ncy\t3\n")
    first = "erasure 1 is due by 2027-03-31T09:00:00Z\n"
    expect ok("erase bob bob") == first + first
    expect run_command("db get bob") == refused(1, "no such record")
    move_clock(24h)
    expect run_command("db erase", input: "cy\nzed\nbob\n") == CommandResult {
      exit_code: 1,
      stdout: "erasure 2 is due by 2027-04-01T09:00:00Z\nno such record\n{first}",
    }

    expect run_command("db erase", input: "ann\nann\t1\n")
      == refused(2, "line 2 isn't a key. Nothing was erased")
    expect ok("scan") == "ann\t1\n"
  })
}

test "asking again changes nothing once the marker is merged away, either" with scenarios {
  with_buried_records(() => {
    first = ok("erase person-00")
    hold_receipts_back()
    expect run_command("db maintain --ahead 30").exit_code == 3
    move_clock(24h)
    expect ok("erase person-00") == first and ok("receipts").lines().size == 1
  })
}

test "an erased record stays hidden as its marker is merged down" with scenarios {
  with_store(tiny, () => {
    for number in 0..20 { _ = ok("put k{number} value") }
    _ = ok("erase k1")
    for number in 0..40 {
      _ = ok("put k{number % 10 + 10} again")
      expect run_command("db get k1").exit_code == 1 and not ok("scan").contains("k1\t")
    }
  })
}

test "an erasure is accepted when damage hides whether the record is there" with scenarios {
  with_store("", () => {
    _ = ok("put ann 1")
    damage("000001.log")
    expect ok("erase ann").starts_with("erasure 1 ")
  })
}

test "a record that only a torn write holds is removed on the spot" with scenarios {
  with_store("", () => {
    _ = ok("put annabel 'Elm Street'")
    log = read_file_bytes("db/000001.log") else panic("there's a log")
    write_file("db/000001.log", log[..log.size - 20])
    expect run_command("db erase annabel").stdout == "no such record\n"
    expect count_files_containing("annabel") == 0
  })
}

test "whatever fails, all of the erasures are begun or none" with scenarios {
  with_store("", () => {
    _ = ok("load", "ann\t1\nbob\t2\ncy\t3\n")
    check_all_or_nothing("db erase ann cy", reads: ["db scan"])
  })
}

test "storing a key again first finishes its erasure, and no other" with scenarios {
  with_buried_records(() => {
    _ = ok("erase person-00 person-03") + ok("put person-00 newcomer")
    expect count_files_containing("secret-0") == 0 and count_files_containing("secret-3") == 1
    expect ok("maintain --ahead 30").contains("1 receipt, 0 still open")
    expect ok("get person-00") == "newcomer\n"
    expect ok("erase person-00").starts_with("erasure 3 ")
  })
}

test "a key can't be stored again while its erasure is stuck" with scenarios {
  with_buried_records(() => {
    _ = ok("erase person-00")
    damage("000011.data")
    expect run_command("db put person-00 newcomer")
      == refused(3, "the write was refused: erasure 1 has to finish first: 000011.data is damaged")
    expect count_files_containing("newcomer") == 0
  })
}

test "a key that starts with a byte-order mark isn't taken for another" with scenarios {
  with_store("", () => {
    _ = ok("load", "ann\t1\n\u{feff}ann\t2\n")
    _ = ok("erase", "{ok("scan").lines()[1].cut('\t').0}\n")
    expect ok("scan") == "ann\t1\n"
  })
}

test "erase refuses a list whose last line was cut short, and load doesn't" with scenarios {
  with_store("", () => {
    expect ok("load", "p-1\t4 Elm Street\np-12\t9 Oak Lane\np-2\t2 Mill Road")
      == "stored 3 records\n"
    expect run_command("db erase", input: "p-1") == cut_short(1)
    expect run_command("db erase", input: "p-2\np-1") == cut_short(2)
    expect ok("erase", "") == ""
    expect run_command("db erase", input: "p-3\n")
      == CommandResult { exit_code: 1, stdout: "no such record\n" }
    expect ok("receipts") == ""

    write_file("db/000002.data", "left by a merge that was killed")
    expect ok("scan") == "p-1\t4 Elm Street\np-12\t9 Oak Lane\np-2\t2 Mill Road\n"
  })
}

fn cut_short(line: Int) -> CommandResult {
  refused(2, "line {line} has no line feed, so it may have been cut short. Nothing was erased")
}

// Runs a rename that has to fail and change no file.
fn expect_no_rename(keys: Str, exit_code: Int, why: Str) {
  files = all_files()
  expect run_command("db rename {keys}") == refused(exit_code, "{why}. Nothing was renamed")
  expect all_files() == files
}

test "a rename moves a record, frees its key and isn't an erasure" with scenarios {
  with_store("", () => {
    _ = ok(
      "load",
      "anne\t1 Old Yard\nbob\t9 Oak Lane\ncy\t2 Mill Road\\nFlat 3\nanne\t4 Elm Street\n",
    )
    expect ok("rename anne dee") == ""
    expect_no_rename("anne bob", 1, "OLD has no record")
    expect_no_rename("dee bob", 2, "NEW already has a record")
    expect ok("rename cy anne") == ""
    expect ok("scan") == "anne\t2 Mill Road\\nFlat 3\nbob\t9 Oak Lane\ndee\t4 Elm Street\n"
    expect ok("receipts") + ok("requests") == ""

    expect run_command("db erase cy") == CommandResult { exit_code: 1, stdout: "no such record\n" }
    expect ok("erase bob").starts_with("erasure 1 ")
  })
}

test "a rename judges OLD first, and a key is never its own NEW" with scenarios {
  with_store("", () => {
    _ = ok("load", "ann\t\nbob\t2\n") + ok("erase bob")
    expect_no_rename("ann ann", 2, "NEW already has a record")
    for keys in ["zed zed", "zed bob"] { expect_no_rename(keys, 1, "OLD has no record") }
    damage("000001.log")
    for to in ["ann", "bob", "cy"] { expect_no_rename("bob {to}", 1, "OLD is being erased") }
    damage("000001.log")
    _ = ok("rename ann ''") + ok("rename -- '' -h")
    expect ok("scan") == "-h\t\n"
  })
}

test "a renamed record's receipt covers its old key's versions, but not that key's next record"
    with scenarios {
  with_buried_records(() => {
    _ = ok("put person-01 newer") + ok("rename person-01 annabel") + ok("rename annabel zoe")
    _ = ok("put person-01 newcomer") + ok(each("erase zoe", "request A --prefixes z"))
    move_clock(28 * 24h)
    expect ok("maintain").contains(", on time\n")
    for text in ["secret-1", "newer", "annabel", "zoe"] { expect count_files_containing(text) == 0 }
    expect ok("get person-01") == "newcomer\n"
  })
}

test "a rename first finishes NEW's erasure, and is refused while that's stuck" with scenarios {
  with_buried_records(() => {
    _ = ok("put ann 1") + ok("erase person-00 person-03")
    name = file_with("secret-0")
    damage(name)
    why = "NEW is being erased: erasure 1 has to finish first: {name} is damaged"
    expect run_command("db rename ann person-00") == refused(3, "{why}. Nothing was renamed")
    expect ok("get ann") == "1\n"

    damage(name)
    expect ok("rename ann person-00") == "" and count_files_containing("secret-0") == 0
    expect ok("receipts").lines().map(line => Text(line.cut(':').0)) == ["receipt 1", "open 2"]
    _ = ok("maintain --ahead 30")
    expect ok("get person-00") == "1\n"
  })
}

test "damage stops a rename if it hides either key or an older version, and not otherwise"
    with scenarios {
  with_buried_records(() => {
    _ = ok("put ann 1")
    name = file_with("secret-1")
    damage(name)
    expect_no_rename("person-01 zoe", 3, "OLD can't be read: {name} is damaged")
    expect_no_rename("ann person-01", 3, "NEW can't be looked up: {name} is damaged")
    _ = ok("rename ann zoe") + ok("rename person-02 ann") + ok("put person-01 newer")
    expect_no_rename("person-01 bob", 3, "OLD can't be taken out of every file: {name} is damaged")
  })
}

test "a renamed record isn't lost with the log" with scenarios {
  with_store("", () => {
    _ = ok("put ann 1") + ok("put bob 2") + ok("rename ann zoe")
    write_file("db/000002.log", "")
    expect ok("scan") == "zoe\t1\n"
  })
}

test "wherever a key is put in a rename, no message has it" with scenarios {
  with_store("", () => {
    for words in ["annabel", "annabel annabel annabel", "--annabel a b", "a -annabel"] {
      ran = run_command("db rename {words}")
      expect ran.exit_code == 2 and not (ran.stdout + ran.stderr).contains("annabel")
    }
  })
}

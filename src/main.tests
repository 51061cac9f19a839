// Storing and reading records, through the real main on a simulated machine.
import server/scenarios {
  CommandResult, check_all_or_nothing, read_file_bytes, run_command, write_file,
}
import ./scenes {
  all_files, any_layout, contents_of, damage, file_names, hold_receipts_back, numbers, ok, refused,
  tiny, with_store,
}

test "the last value that was stored is read back" with scenarios {
  with_store("", () => {
    _ = ok("put ann 'Elm Street'") + ok("put bob ''") + ok("put ann 'Oak Lane'")
    expect ok("get ann") == "Oak Lane\n" and ok("get bob") == "\n"
    expect run_command("db get cy") == refused(1, "no such record")
  })
}

test "init needs an empty folder, and other commands need a store" with scenarios {
  with_store("", () => {
    write_file("other/notes", "mine")
    expect run_command("db init --days 5") == refused(3, "a new store needs an empty folder")
    expect run_command("other init --days 5") == refused(3, "a new store needs an empty folder")
    expect run_command("other put a b")
      == refused(3, "there's no store in that folder. Create one with init")
    expect run_command("new init --days 0").exit_code == 2
  })
}

test "init warns if the margin is longer than the promise" with scenarios {
  with_store("", () => {
    expect run_command("two init --days 2") == CommandResult {}
    expect run_command("one init --days 1") == CommandResult {
      stderr: "erasure: warning: the margin is cut to the promise's 24 hours, so run maintain more often than that\n",
    }
  })
}

test "a damaged log or manifest is an error" with scenarios {
  with_store("", () => {
    _ = ok("put ann 1")
    name = each("000001.log", "manifest")
    damage(name, 18)
    expect run_command("db get ann") == refused(3, "{name} is damaged")
    expect run_command("db put bob 2") == refused(3, "{name} is damaged")
  })
}

test "an older manifest is refused, and the right one restores everything" with scenarios {
  with_store("", () => {
    _ = ok("put ann 1") + ok("put bob 2")
    older = contents_of("manifest")
    _ = ok("erase ann") + ok("maintain --ahead 30") + ok("put cy 3")
    right = contents_of("manifest")
    write_file("db/manifest", older)
    files = all_files()
    why = "the manifest may be older than the files: it names 000001.log, which is missing, and hasn't given out the number of 000002.data"
    expect run_command("db maintain") == refused(3, why) and all_files() == files
    expect run_command("db receipts") == refused(3, why)

    write_file("db/manifest", right)
    expect ok("scan") == "bob\t2\ncy\t3\n" and ok("receipts").starts_with("receipt 1: ")
  })
}

test "a write after a torn one is kept" with scenarios {
  with_store("", () => {
    _ = ok("put ann 1")
    write_file("db/000001.log", concat([read_file_bytes("db/000001.log") else [], "torn"]))
    _ = ok("put bob 2")
    expect ok("get ann") + ok("get bob") == "1\n2\n"
  })
}

test "whatever fails, a put is made or not" with scenarios {
  with_store("", () => {
    _ = ok("put ann 1") + ok("put bob 2")
    check_all_or_nothing("db put ann 3", reads: ["db get ann", "db get bob"])
  })
}

test "records survive being merged down through the levels" with scenarios {
  with_store(tiny, () => {
    for round in 0..2 {
      for number in 0..25 { _ = ok("put key{number * 7 % 25} value{round}") }
    }

    expect file_names().count(name => name.ends_with(".log")) == 1 and file_names().size > 6
    for number in 0..25 { expect ok("get key{number}") == "value1\n" }
  })
}

test "whatever fails, a put that has to merge first loses nothing" with scenarios {
  with_store(tiny, () => {
    _ = ok("put ann 1") + ok("put bob 2") + ok("put ann 3") + ok("put cy 4")
    check_all_or_nothing(
      "db put bob 5",
      reads: ["db get ann", "db get bob", "db get cy"],
      ignored_files: any_layout(),
    )
  })
}

test "a damaged data file stops neither writes nor reads of other files" with scenarios {
  with_store(tiny, () => {
    _ = ok("put ann 1") + ok("put bob 2") + ok("put ann 3") + ok("put cy 4")
    name = file_names().first_where(each => each.ends_with(".data")) else panic("no merge")
    damage(name)
    expect run_command("db put dee 5")
      == CommandResult { stderr: "erasure: warning: {name} is damaged\n" }
    expect ok("get dee") == "5\n"
    expect run_command("db get bob") == refused(3, "{name} is damaged")
  })
}

test "scan prints what load stored, in order and within its range" with scenarios {
  with_store(tiny, () => {
    rows = List.filled_by(30, number => "k{number.zero_pad(2)}\tline\\n{number}\n")
    expect ok("scan") == ""
    expect ok("load", rows.reversed().join("").replace("line", "old")) == "stored 30 records\n"
    for part in rows.chunks(7) { _ = ok("load", part.join("")) }
    expect ok("scan") == rows.join("")
    expect ok("scan --from k07 --through k29") == rows[7..].join("")
    expect ok("scan --from k071 --through k12x") == rows[8..13].join("")
    expect ok("scan --from k9") + ok("scan --from k2 --through k1") == ""
    expect ok("get k03") == "line\n3\n"
  })
}

test "load stops at a bad line, and keeps those before it" with scenarios {
  with_store("", () => {
    expect run_command("db load", input: "a\t1\nno tab\nb\t2\n")
      == refused(2, "line 2 isn't a key, a tab and a value. Those before it were stored")
    expect ok("scan") == "a\t1\n"
  })
}

test "an empty load leaves the log alone" with scenarios {
  with_store("", () => {
    expect ok("load") == "stored 0 records\n" and read_file_bytes("db/000001.log")?.size == 0
  })
}

test "a load that ends in an enlarged batch leaves no oversized log" with scenarios {
  set_time_limit(120s)
  with_store("", () => {
    // Long keys make the open erasures take 3 MB, which enlarges each batch after the first.
    filler = "x".repeat(100_000)
    keys = List.filled_by(30, at => "{at}{filler}")
    _ = ok("load", keys.map(key => "{key}\t\n").join("")) + ok("erase", keys.join("\n") + "\n")
    hold_receipts_back()

    // The first batch takes 21 of these, and leaves more than the log's 2 MiB for the last.
    rows = List.filled_by(46, at => "k{at.zero_pad(2)}\t{filler}\n").join("")
    (ending, exit_code) = each(("", 0), ("no tab\n", 2))
    expect run_command("db load", rows + ending).exit_code == exit_code
    expect numbers(ok("receipts"), "open").size == keys.size and ok("scan") == rows

    logs = file_names().filter(name => name.ends_with(".log"))
    expect logs.sum(name => contents_of(name).size) <= 2_097_152
  })
}

// What a reader of lines might treat specially, as it's written in a field.
table Piece | written: Str {
  letter    | "a"
  space     | " "
  tab       | `\t`
  line_feed | `\n`
  carriage  | `\r`
  backslash | `\\`
  nul       | "\u{0}"
  mark      | "\u{feff}"
  separator | "\u{2028}"
}

type Field = List<Piece> where it.size <= 3
type Rows = List<(Field, Field)> where it.size <= 5

fn field_text(field: Field) -> Text { field.map(piece => piece.written).join("") }

test "each line of a scan names its own record, to erase and to load" (rows: Rows) with scenarios {
  with_store("", () => {
    input = rows.map(((key, value)) => "{field_text(key)}\t{field_text(value)}\n").join("")
    _ = ok("load", "first\t\n{input}")
    all_lines = ok("scan")
    for line in all_lines.lines() {
      _ = ok("erase", "{line.cut('\t').0}\n")
      expect ok("scan").lines() == all_lines.lines().filter(other => other != line)
      _ = ok("load", "{line}\n")
      expect ok("scan") == all_lines
    }
  })
}

type Keys = List<Field> where it.size <= 4

test "wherever its input is cut, erase only erases the keys of whole lines" (
  keys: Keys,
  kept: u8,
  has_mark: Bool,
  has_returns: Bool,
) with scenarios {
  with_store("", () => {
    written = ["a"] + keys.map(key => "a{field_text(key)}")
    _ = ok("load", written.map(key => "{key}\t\n").join(""))
    ending = if has_returns { "\r\n" } else { "\n" }
    whole =
      concat([if has_mark { "\u{feff}" } else { "" }, written.reversed().join(ending), ending])
    input = whole[..Int(kept) % (whole.size + 1)]
    count = input.count(byte => byte == '\n')

    files = all_files()
    ran = run_command("db erase", input)
    if input.is_empty() or input.ends_with("\n") {
      expect ran.exit_code == 0 and ran.stdout.lines().size == count
      left = written.filter(key => not written.last_items(count).has(key))
      expect Set.of(ok("scan").lines().map(line => Text(line.cut('\t').0))) == Set.of(left)
    } else {
      expect ran.exit_code == 2 and ran.stdout == "" and all_files() == files
      expect ran.stderr.contains("line {count + 1} ")
    }
  })
}

test "leaving out the store doesn't put the key in a message" with scenarios {
  with_store("", () => {
    ran = run_command("erase annabel")
    expect ran.exit_code == 2 and not ran.stderr.contains("annabel")
  })
}

test "wherever a key is put on the command line, no message has it" with scenarios {
  with_store("", () => {
    for command in ["", "help", "init", "put", "put k", "get", "scan", "erase", "receipts"] {
      for prefix in ["", "-", "--", "--from=", "--from ", "--days ", "--x=", "-- --"] {
        expect not run_command("db {command} {prefix}annabel").stderr.contains("annabel")
      }
    }
  })
}

test "wherever a key is put in a command about requests, no message has it" with scenarios {
  with_store("", () => {
    _ = ok("put annabel 1")
    for words in [
      "request annabel",
      "request annabel annabel",
      "request annabel@home annabel",
      "request A annabel annabel2",
      "request A --received annabel",
      "request A --annabel",
      "request A --prefixes annabel annabel2",
      "requests annabel",
      "receipts --request annabel",
    ] {
      ran = run_command("db {words}")
      expect ran.exit_code != 0 and not (ran.stdout + ran.stderr).contains("annabel")
    }
  })
}

// Entering requests, through the real main on a simulated machine. It starts on 2027-03-01 at 9:00.
import server/scenarios {
  CommandResult, count_files_containing, move_clock, run_command, write_file,
}
import ./scenes {
  all_files, contents_of, damage, hold_receipts_back, let_receipts_through, ok, received_march_1,
  refused, with_buried_records, with_store,
}

const february_20 = "2027-02-20T00:00:00Z, due by 2027-03-22T00:00:00Z"
const warning = "erasure: warning: less than the margin is left, so run maintain now\n"

fn with_records(scene: fn()) {
  with_store("", () => {
    _ = ok("load", "ann\t1\nbob\t2\ncy\t3\n")
    scene()
  })
}

// Runs a request that has to fail and change nothing, just as its dry run does. Returns its exit
// code and message.
fn refusal(command: Str, input: [u8] = []) -> CommandResult {
  files = all_files()
  ran = run_command("db {command}", input)
  expect run_command("db {command} --dry-run", input) == ran
  expect ran.exit_code != 0 and ran.stdout == "" and all_files() == files
  ran
}

test "a request erases each of its keys once, and numbers them in order" with scenarios {
  with_records(() => {
    (words, input) = each(("cy ann cy", ""), ("", "cy\nann\ncy\n"))
    expect ok("request A-1 {words}", input)
      == "request A-1 is open: {received_march_1}, 0 of 2 gone\n"
    expect ok("scan") == "bob\t2\n"
    expect ok("erase ann").starts_with("erasure 1 ") and ok("erase cy").starts_with("erasure 2 ")
  })
}

test "a word that matches nothing stops the whole request" with scenarios {
  with_records(() => {
    expect refusal("request A cy cy an zed")
      == refused(1, "word 3 matches no record. Nothing was erased")

    // It doesn't even cut off a torn write, as erase would.
    _ = ok("put dee 4")
    log = contents_of("000001.log")
    write_file("db/000001.log", log[..log.size - 17])
    expect refusal("request A dee").exit_code == 1
  })
}

test "a bad request changes nothing" with scenarios {
  with_records(() => {
    for reference in ["''", "'A 1'", "A_1", "Ä", "A".repeat(41), "bob"] {
      expect refusal("request {reference} ann").exit_code == 2
    }

    for date in [
      "2027-02-29", "2027-2-1", "20270201", "1969-12-31", "0000-01-01", "2027-03-02", "9999-12-31",
    ] {
      expect refusal("request A ann --received {date}").exit_code == 2
    }

    for input in ["", "ann", "ann\nbob\t2\n"] { expect refusal("request A", input).exit_code == 2 }
    expect ok("request {"aZ09-./x".repeat(5)} ann --received 2027-03-01").contains("0 of 1 gone")
    expect run_command("db request B bob --received 1970-01-01").exit_code == 0
  })
}

test "a new reference can't be a key, wherever the store has it" with scenarios {
  with_store("", () => {
    _ = ok("load", "ann\t1\nbob\t2\ncy\t3\ndee\t4\n") + ok("erase dee") + ok("maintain --ahead 30")
    _ = ok("load", "eve\t5\nfay\t6\n") + ok("erase cy")
    why = "the reference is a key in the store, and would be kept for good. Nothing was erased"
    for key in ["ann", "bob", "cy", "eve"] {
      expect refusal("request {key} fay") == refused(2, why)
    }

    // One that's gone isn't a key, and one that's already a reference isn't new.
    _ = ok("request dee fay") + ok("put dee 7") + ok("request dee eve") + ok("request an bob")
  })
}

test "a key that damage hides is erased, but can't be its own reference" with scenarios {
  with_records(() => {
    damage("000001.log")
    expect refusal("request ann ann").exit_code == 2
    expect ok("request A ann") == "request A is open: {received_march_1}, 0 of 1 gone\n"
  })
}

test "the allowances and the deadline run from the day that a request was received" with scenarios {
  with_buried_records(() => {
    expect ok("request A person-00 --received 2027-02-20")
      == "request A is open: received {february_20}, 0 of 1 gone\n"
    expect ok("maintain").contains("into level 1 (overdue)")
    expect ok("receipts").starts_with("open 1: requested {february_20}, ")
    expect ok("receipts").ends_with("leave level 1 by 2027-03-04T00:00:00Z\n")
  })
}

test "an open erasure joins a request, and keeps the earlier time through to its receipt"
    with scenarios {
  with_buried_records(() => {
    _ = ok("erase person-01")

    // Its marker is left at level 0, 1 or 2, or is merged away.
    hold_receipts_back()
    _ = run_command("db maintain --ahead {each(0, 4, 12, 30)}")
    let_receipts_through()
    _ = ok("request A person-01 person-00 --received 2027-02-20") + ok("request B person-01")
    expect ok("erase person-01") == "erasure 1 is due by 2027-03-22T00:00:00Z\n"

    move_clock(19 * 24h)
    _ = ok("maintain")
    ending = "requested {february_20}, gone 2027-03-20T09:00:00Z, on time\n"
    expect ok("receipts") == "receipt 1: {ending}receipt 2: {ending}"
  })
}

test "using a reference again adds to its request, which keeps its time" with scenarios {
  with_records(() => {
    _ = ok("request A ann") + ok("maintain --ahead 30")
    move_clock(48h)
    for date in ["2027-02-28", "2027-03-02"] {
      expect refusal("request A bob --received {date}")
        == refused(2, "that request was received on another day. Nothing was erased")
    }

    expect ok("request A bob") == "request A is open: {received_march_1}, 1 of 2 gone\n"
    expect ok("request A bob cy --received 2027-03-01")
      == "request A is open: {received_march_1}, 1 of 3 gone\n"
    expect ok("erase cy") == "erasure 3 is due by 2027-03-31T09:00:00Z\n"
  })
}

test "a reference that was received at the start of a day is refused with the day before"
    with scenarios {
  with_records(() => {
    _ = ok("request A ann --received 2027-02-20")
    expect refusal("request A ann --received 2027-02-19")
      == refused(2, "that request was received on another day. Nothing was erased")
    expect ok("request A bob --received 2027-02-20")
      == "request A is open: received {february_20}, 0 of 2 gone\n"
  })
}

test "it warns once less than the margin is left, and is late from the deadline on" with scenarios {
  with_records(() => {
    (delay, state, stderr) = each(
      (0s, "open", ""),
      (1s, "open", warning),
      (48h - 1s, "open", warning),
      (48h, "late", warning),
    )

    move_clock(19 * 24h - 9h + delay)
    expect run_command("db request A ann --received 2027-02-20") == CommandResult {
      stdout: "request A is {state}: received {february_20}, 0 of 1 gone\n",
      stderr,
    }
  })
}

test "a request that's received now draws no warning, even if the margin was cut" with scenarios {
  with_store("", () => {
    _ = run_command("one init --days 1")
    _ = run_command("one put ann 1")
    expect run_command("one request A ann").stderr == ""
    expect run_command("one request B ann --received 2027-03-01").stderr == warning
  })
}

test "a prefix matches the keys that are there now, including those being erased" with scenarios {
  with_buried_records(() => {
    _ = ok("load", "person-0\t1\nperson-1\t2\nperson\t3\n") + ok("erase person-02")
    expect refusal("request A --prefixes person-1 person-2")
      == refused(1, "word 2 matches no record. Nothing was erased")
    expect refusal("request A --prefixes", "person-1\n\n")
      == refused(2, "word 2 is an empty prefix. Nothing was erased")
    expect ok("request A --prefixes person-01 person-0")
      == "request A is open: {received_march_1}, 0 of 5 gone\n"

    _ = ok("put person-09 later") + ok("maintain --ahead 30")
    expect ok("scan") == "person\t3\nperson-09\tlater\nperson-1\t2\n"
    expect ok("requests").starts_with("request A is done: {received_march_1}, 5 of 5 gone ")
  })
}

test "a prefix isn't kept" with scenarios {
  with_buried_records(() => {
    _ = ok("request A --prefixes person") + ok("maintain --ahead 30")
    expect count_files_containing("person") == 0
  })
}

test "a prefix is refused if damage hides what it matches" with scenarios {
  with_buried_records(() => {
    _ = ok("put ann 1")
    name = each("000006.log", "000012.data")
    damage(name)
    expect refusal("request A --prefixes zed person-0") == refused(3, "{name} is damaged")
    expect run_command("db request A --prefixes person-00 person-02").exit_code
      == if name == "000006.log" { 3 } else { 0 }
  })
}

test "a dry run prints the keys in order, in the form that erase reads" with scenarios {
  with_store("", () => {
    keys: List<Text> = ["", `a\t`, `a\n`, `a\r`, `a\\`, "b", `\uFEFFa`]
    _ = ok("load", keys.map(key => "{key}\t1\n").join("") + "c\t1\n")
    files = all_files()
    listed = ok("request A --dry-run --received 2020-01-01", keys.reversed().join("\n") + "\nb\n")
    expect listed == keys.join("\n") + "\n"
    expect ok("request A --dry-run --prefixes a") == keys[1..5].join("\n") + "\n"
    expect all_files() == files

    _ = ok("erase", listed)
    expect ok("scan") == "c\t1\n"
  })
}

test "two letters that waited for years share an erasure" with scenarios {
  with_store("", () => {
    _ = ok(
      "load",
      "r/12/waste\tbin 7\nr/123/tax\tband C\nr/12/tax\tband A\nann\t4 Elm Street\nbob\t9 Oak Lane\n",
    )
    expect ok("request DSR-9 --prefixes --dry-run r/12/t r/12")
      == "r/12/tax\nr/12/waste\nr/123/tax\n"
    expect refusal("request DSR-1 --received 2020-01-05 bob r/12/")
      == refused(1, "word 2 matches no record. Nothing was erased")

    first = "request DSR-9 is late: received 2020-02-10T00:00:00Z, due by 2020-03-11T00:00:00Z, 0 of 2 gone\n"
    second = "request DSR-1 is late: received 2020-02-01T00:00:00Z, due by 2020-03-02T00:00:00Z, 0 of 3 gone\n"
    expect run_command("db request DSR-9 --received 2020-02-10 --prefixes r/12/")
      == CommandResult { stdout: first, stderr: warning }
    expect run_command("db request DSR-1 --received 2020-02-01", "r/12/waste\nann\nbob\nann\n")
      == CommandResult { stdout: second, stderr: warning }
    expect ok("receipts --request DSR-9") == """
      late 1: requested 2020-02-10T00:00:00Z, due by 2020-03-11T00:00:00Z, delayed by 000001.log: its marker is to leave level 0 by 2020-02-11T20:48:00Z
      late 2: requested 2020-02-01T00:00:00Z, due by 2020-03-02T00:00:00Z, delayed by 000001.log: its marker is to leave level 0 by 2020-02-02T20:48:00Z

      """
    expect ok("requests") == first + second
  })
}

const starts_a_key =
  "the reference is the start of a key in the store, and would be kept for good. Nothing was erased"

test "a prefix isn't taken for a reference that was forgotten" with scenarios {
  with_store("", () => {
    kept = "r/12/tax\tband A\nr/12/waste\tbin 7\nr/13/tax\tband C\n"
    _ = ok("load", "{kept}r/14/tax\tband B\n")
    expect run_command("db request --prefixes r/12/ r/13/") == refused(2, starts_a_key)
    expect run_command("db request r/15/ --prefixes r/14/ --received 2020-01-05") == CommandResult {
      stdout: "request r/15/ is late: received 2020-01-05T00:00:00Z, due by 2020-02-04T00:00:00Z, 0 of 1 gone\n",
      stderr: warning,
    }

    expect refusal("request r/14/ --prefixes r/13/") == refused(2, starts_a_key)
    expect ok("scan") == kept

    // One that's already in use isn't new, and without --prefixes it can't have been meant as one.
    _ = ok("put r/15/tax 1") + ok("request r/12/ r/13/tax")
    expect run_command("db request r/15/ --prefixes r/13/").exit_code == 0
  })
}

type Letter = a | b
type Word = List<Letter> where 1 <= it.size <= 3

// What has become of a key that was stored.
type Fate = logged | merged | being_erased | merged_away
type Keys = List<(Word, Fate)> where it.size <= 5

fn text_of(word: Word) -> Text { word.map(letter => letter.name).join("") }

test "a new reference is refused just if it would have matched a record as a word" (keys: Keys)
    with scenarios {
  set_time_limit(120s)
  with_store("--file-size 100", () => {
    hold_receipts_back()
    stored = Map.of(keys, ((word, fate)) => (text_of(word), fate))
    for key, fate in stored {
      padding = if fate is :merged { "v".repeat(100) } else { "" }
      expect run_command("db load", "A\t\n{key}\t\nz\t{padding}\n").exit_code == 0
      if fate is :being_erased | :merged_away { _ = ok("erase {key}") }
      if fate is :merged | :merged_away { _ = run_command("db maintain --ahead 30") }
    }

    expect run_command("db put z 1").exit_code == 0
    for reference in ["a", "b", "aa", "ab", "ba", "bb", "aba"] {
      for (flag, is_match) in [
        ("", stored.has(reference)),
        ("--prefixes", stored.any((key, _) => key.starts_with(reference))),
      ] {
        if is_match {
          expect refusal("request {flag} {reference} z").exit_code == 2
        } else {
          expect ok("request {flag} {reference} z --dry-run") == "z\n"
        }
      }
    }
  })
}

// Files that are copied into the store db from the store other, through the real main.
import codec
import server/scenarios {
  CommandResult, move_clock, read_file_bytes, remove_file, run_command, write_file,
}
import ./scenes { all_files, file_names, ok, refused, with_store }

fn in_other(commands: [Text]) {
  for command in commands { expect run_command("other {command}").exit_code == 0 }
}

fn copy_in(theirs: Str, mine: Str) {
  write_file("db/{mine}", read_file_bytes("other/{theirs}") else panic("there's no {theirs}"))
}

test "another store's log is a damaged log, until it's emptied" with scenarios {
  with_store("", () => {
    _ = ok("put ann mine")
    in_other(["init --days 30", "put ann theirs"])
    copy_in("000001.log", "000001.log")
    files = all_files()
    for command in ["scan", "get ann", "put bob 1", "verify"] {
      expect run_command("db {command}") == refused(3, "000001.log is damaged")
    }

    expect all_files() == files
    write_file("db/000001.log", "")
    expect ok("put bob 1") + ok("scan") == "bob\t1\n"
  })
}

test "so is the log of a store that an earlier version made" with scenarios {
  with_store("", () => {
    (zeros, value) = ("\u{0}".repeat(12), "73 Quay Lane".pad_end(46, '.'))
    header = "4{zeros[..7]}eO\t#\u{1f}X\u{1a}W"
    write_file("db/000001.log", "{header}\u{3}zed\u{0}.{value}{zeros}Tg\u{10}e")
    expect run_command("db {each("scan", "get zed")}") == refused(3, "000001.log is damaged")
  })
}

test "another store's receipts can't be read, so mine are lost" with scenarios {
  with_store("", () => {
    _ = ok("put ann 1") + run_command("db request L ann --received 2020-01-01").stdout
    _ = ok("maintain")
    in_other(["init --days 30", "put bob 1", "erase bob", "maintain --ahead 30"])
    copy_in("receipts", "receipts")
    damaged = refused(3, "receipts is damaged")
    expect run_command("db receipts")
      == CommandResult { ..damaged, stdout: "lost 1: its receipt was issued, but can't be read\n" }
    expect run_command("db requests").stdout.starts_with("request L is unproven: ")
    expect run_command("db verify") == damaged
  })
}

type Key = a | b | c
type Step = put(Key) | erase(Key)
type Steps = List<Step> where it.size <= 3

table Kind | ending: Str {
  log      | ".log"
  records  | ".data"
  receipts | "receipts"
  manifest | "manifest"
}

fn commands_for(steps: [Step], value: Str) -> List<Text> {
  var commands = List<Text>()
  for step in steps {
    match step {
      :put(key) => commands.push("put {key.name} {value}")
      :erase(key) =>
        commands += ["put {key.name} {value}", "erase {key.name}", "maintain --ahead 30"]
    }
  }

  commands + ["put z {value}"]
}

// The two stores share the first steps, so that their files often have the same names and sizes.
test "whichever file comes from another store, none of it is shown, and verify objects" (
  steps: (Steps, Steps, Steps),
) with scenarios {
  set_time_limit(120s)
  with_store("", () => {
    for command in commands_for(steps.0 + steps.1, "my-own") { _ = ok(command) }
    move_clock(24h)
    in_other(["init --days 30"] + commands_for(steps.0 + steps.2, "theirs"))
    reads = ["scan", "get z", "receipts"]
    own = reads.map(command => ok(command))
    for kind in Kind.all {
      theirs = file_names("other").last_where(name => name.ends_with(kind.ending)) else continue
      mine = file_names().last_where(name => name.ends_with(kind.ending)) else theirs
      good = read_file_bytes("db/{mine}")

      // A data file that takes the place of none isn't part of the store, and is never read.
      if good is none and kind is :records { continue }
      copy_in(theirs, mine)
      for at, command in reads {
        // Only the manifest says which erasures there are, so nothing can contradict its list.
        if kind is :manifest and command == "receipts" { continue }
        ran = run_command("db {command}")
        expect ran.exit_code == if ran.stdout == own[at] { 0 } else { 3 }
        expect ran.stdout.lines()
          .all(line => own[at].lines().has(line) or line.starts_with("lost "))
      }

      expect run_command("db verify").exit_code == 3
      write_file("db/{mine}", good else [])
    }
  })
}

const older_store: List<(Text, Text)> = [
  (
    "manifest",
    "890333f733bf347e3c843d5e59ef5b3c621af40301851b249f603773c5bdc7db181e041a00002018300860182581ad176560606060600102602ca70911",
  ),
  ("000002.log", "0700000000000000f7e4aa8186fa408303616e6e0001310000000000000000000000000081ce48"),
  ("receipts", "150000000000000085187c5d526aa82482451ec38f82766bd8b7011bf9f43f6b1bf9f43f6b"),
]

test "a store that was made before stores had ids still works, and refuses a newer one's log"
    with scenarios {
  with_store("", () => {
    remove_file("db/000001.log")
    for (name, hex) in older_store {
      write_file("db/{name}", codec.from_hex(hex) else panic("it's hex"))
    }

    _ = ok("put cy 2") + ok("erase cy") + ok("put dee 3")
    expect ok("scan") == "ann\t1\ndee\t3\n" and ok("maintain --ahead 30").contains("receipt 2: ")
    expect ok("receipts 1")
      == "receipt 1: requested 2027-01-07T20:26:33Z, due by 2027-02-06T20:26:33Z, gone 2027-01-07T20:26:33Z, on time\n"
    expect ok("verify") == "every file is intact\n"

    in_other(["init --days 30", "put ann theirs"])
    copy_in("000001.log", "000004.log")
    expect run_command("db scan") == refused(3, "000004.log is damaged")
  })
}

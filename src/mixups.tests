// Files that are copied into the store db from the store other, through the real main.
import server/scenarios { CommandResult, read_file_bytes, run_command, write_file }
import ./scenes { all_files, ok, refused, with_store }

fn in_other(commands: [Text]) {
  for command in commands { expect run_command("other {command}").exit_code == 0 }
}

fn copy_in(theirs: Str, mine: Str) {
  write_file("db/{mine}", read_file_bytes("other/{theirs}") else panic("there's no {theirs}"))
}

test "another store's log is a damaged log, until it's emptied" with scenarios {
  with_store("", () => {
    _ = ok("put ann mine")
    in_other(["init --days 30", "put ann theirs"])
    copy_in("000001.log", "000001.log")
    files = all_files()
    for command in ["scan", "get ann", "put bob 1", "verify"] {
      expect run_command("db {command}") == refused(3, "000001.log is damaged")
    }

    expect all_files() == files
    write_file("db/000001.log", "")
    expect ok("put bob 1") + ok("scan") == "bob\t1\n"
  })
}

test "so is the log of a store that an earlier version made" with scenarios {
  with_store("", () => {
    (zeros, value) = ("\u{0}".repeat(12), "73 Quay Lane".pad_end(46, '.'))
    header = "4{zeros[..7]}eO\t#\u{1f}X\u{1a}W"
    write_file("db/000001.log", "{header}\u{3}zed\u{0}.{value}{zeros}Tg\u{10}e")
    expect run_command("db {each("scan", "get zed")}") == refused(3, "000001.log is damaged")
  })
}

test "another store's receipts can't be read, so mine are lost" with scenarios {
  with_store("", () => {
    _ = ok("put ann 1") + run_command("db request L ann --received 2020-01-01").stdout
    _ = ok("maintain")
    in_other(["init --days 30", "put bob 1", "erase bob", "maintain --ahead 30"])
    copy_in("receipts", "receipts")
    damaged = refused(3, "receipts is damaged")
    expect run_command("db receipts")
      == CommandResult { ..damaged, stdout: "lost 1: its receipt was issued, but can't be read\n" }
    expect run_command("db requests").stdout.starts_with("request L is unproven: ")
    expect run_command("db verify") == damaged
  })
}

// What a command says when its merges meet damage, through the real main on a simulated machine.
import server/scenarios { CommandResult, remove_file, run_command, write_file }
import ./scenes {
  all_files, damage, file_names, file_with, hold_receipts_back, ok, stranger, with_store,
}

// Level 1 has room for two files, and each of these records fills one.
const narrow = "--levels 2 --fanout 4 --file-size 100"

fn rows(keys: [Text], size: Int = 100) -> Text {
  keys.map(key => "{key}\t{"v".repeat(size)}\n").join("")
}

test "a command that gets by with other merges still names the damaged file" with scenarios {
  with_store(narrow, () => {
    _ = ok("load", rows(["ann", "bob"])) + ok("load", rows(["cy", "dee"]))
    name = file_with("ann")
    damage(name)
    ran = run_command("db {each("load", "put eve 1", "maintain")}")
    expect ran.exit_code == 0 and ran.stderr == "erasure: warning: {name} is damaged\n"
  })
}

test "a put whose merges get past two damaged files names both" with scenarios {
  with_store(narrow, () => {
    _ = ok("load", rows(["ann", "bob"])) + ok("load", rows(["cyril", "della"]))
    names = [file_with("ann"), file_with("bob")]
    for name in names { write_file("db/{name}", "spoiled") }
    expect run_command("db put eve 1") == CommandResult {
      stderr: names.map(name => "erasure: warning: {name} is damaged\n").join(""),
    }

    expect ok("scan --from d --through eve") == rows(["della"]) + "eve\t1\n"
    expect run_command("db verify") == CommandResult {
      exit_code: 3,
      stderr: names.map(name => "erasure: {name} is damaged\n").join(""),
    }
  })
}

test "a load warns once, though each of its batches meets the file" with scenarios {
  with_store(narrow, () => {
    _ = ok("load", rows(["ann"])) + ok("maintain")
    name = file_with("ann")
    damage(name)
    expect run_command("db load", rows(["ann", "ann"], 1 << 21)) == CommandResult {
      stdout: "stored 2 records\n",
      stderr: "erasure: warning: {name} is damaged\n",
    }
  })
}

test "a write that's then refused for another reason still names it" with scenarios {
  with_store(narrow, () => {
    _ = ok("load", rows(["ann", "bob"])) + ok("load", rows(["cy", "dee", "eve"])) + ok("erase eve")
    name = file_with("ann")
    damage(name)
    hold_receipts_back()
    ran = run_command("db {each("put eve 1", "rename bob eve")}")
    [warning, refusal] = ran.stderr.lines() else panic("it printed {ran.stderr}")
    expect warning == "erasure: warning: {name} is damaged"
    expect ran.exit_code == 3 and refusal.contains(stranger)
  })
}

type Key = Int where 0 <= it < 8
type Keys = List<Key> where 1 <= it.size <= 3
type Loads = List<Keys> where it.size <= 3

// `rehearsal` makes the same merges, and replaces no other file. k1 is being erased.
table Command | arguments: Str        | rehearsal: Str {
  put         | "put k9 1"            | "put k9 1"
  put_erased  | "put k1 1"            | "put k1 1"
  load        | "load"                | "load"
  rename      | "rename zed k1"       | "put k1 1"
  maintain    | "maintain"            | "maintain"
  work_ahead  | "maintain --ahead 30" | "maintain --ahead 30"
}

// A healthy twin shows which files the command merges, since those are the ones that it replaces.
test "any command names a harmed file once if it merges it, however it ends" (
  loads: Loads,
  command: Command,
  is_missing: Bool,
) with scenarios {
  set_time_limit(120s)
  with_store(narrow, () => {
    _ = ok("load", rows(["k0", "k1"]))
    for keys in loads { _ = ok("load", rows(keys.map(key => "k{key}"))) }
    _ = ok("load", rows(["y", "zed"])) + ok("erase k1")
    files = all_files()
    for (file, contents) in files { write_file("twin/{file}", contents) }
    expect run_command("twin {command.rehearsal}").exit_code == 0

    for name in file_names().filter(file => file.ends_with(".data")) {
      if is_missing { remove_file("db/{name}") } else { damage(name) }
      ran = run_command("db {command.arguments}")
      is_met = not file_names("twin").has(name) or ran.exit_code != 0
      expect ran.stderr.count(name) == Int(is_met)

      for file in file_names() { remove_file("db/{file}") }
      for (file, contents) in files { write_file("db/{file}", contents) }
    }
  })
}

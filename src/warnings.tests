// What a command says when its merges meet damage, through the real main on a simulated machine.
import server/scenarios { CommandResult, run_command }
import ./scenes { damage, file_with, ok, with_store }

// Level 1 has room for two files, and each of these records fills one.
const narrow = "--levels 2 --fanout 4 --file-size 100"

fn rows(keys: [Text], size: Int = 100) -> Text {
  keys.map(key => "{key}\t{"v".repeat(size)}\n").join("")
}

test "a command that gets by with other merges still names the damaged file" with scenarios {
  with_store(narrow, () => {
    _ = ok("load", rows(["ann", "bob"])) + ok("load", rows(["cy", "dee"]))
    name = file_with("ann")
    damage(name)
    ran = run_command("db {each("load", "put eve 1", "maintain")}")
    expect ran.exit_code == 0 and ran.stderr == "erasure: warning: {name} is damaged\n"
  })
}

test "a load warns once, though each of its batches meets the file" with scenarios {
  with_store(narrow, () => {
    _ = ok("load", rows(["ann"])) + ok("maintain")
    name = file_with("ann")
    damage(name)
    expect run_command("db load", rows(["ann", "ann"], 1 << 21)) == CommandResult {
      stdout: "stored 2 records\n",
      stderr: "erasure: warning: {name} is damaged\n",
    }
  })
}

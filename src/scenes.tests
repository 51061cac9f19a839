// Helpers for tests that run the real main on a simulated machine, with a store in the folder db.
import server/scenarios { CommandResult, read_file_bytes, run_command, write_file }

// Runs a command that has to succeed in silence, and returns its output.
pub fn ok(command: Str, input: [u8] = []) -> Text {
  ran = run_command("db {command}", input)
  expect ran == CommandResult { stdout: ran.stdout }
  ran.stdout
}

pub fn refused(exit_code: Int, message: Str) -> CommandResult {
  CommandResult { exit_code, stderr: "erasure: {message}\n" }
}

// Flips a bit of a file. Doing it again repairs the file.
pub fn damage(name: Str, at: Int = 0) {
  var contents = read_file_bytes("db/{name}") else panic("there's no {name}")
  contents[at] ^= 1
  write_file("db/{name}", contents)
}

// Helpers for tests that run the real main on a simulated machine, with a store in the folder db.
import server/scenarios { CommandResult, main_host, read_file_bytes, run_command, write_file }
import ./main
import ./tree

// Runs a command that has to succeed in silence, and returns its output.
pub fn ok(command: Str, input: [u8] = []) -> Text {
  ran = run_command("db {command}", input)
  expect ran == CommandResult { stdout: ran.stdout }
  ran.stdout
}

pub fn refused(exit_code: Int, message: Str) -> CommandResult {
  CommandResult { exit_code, stderr: "erasure: {message}\n" }
}

pub fn contents_of(name: Str) -> List<u8> {
  read_file_bytes("db/{name}") else panic("there's no {name}")
}

// Flips a bit of a file. Doing it again repairs the file.
pub fn damage(name: Str, at: Int = 0) {
  var contents = contents_of(name)
  contents[at] ^= 1
  write_file("db/{name}", contents)
}

// Options for init with which a dozen records reach the bottom level.
pub const tiny = "--levels 3 --fanout 2 --file-size 40"

pub fn file_names(store: Str = "db") -> List<Text> {
  paths = main_host().edit_disk((edit disk) => disk.files.keys())
  paths.filter_map(path => path.strip_prefix("{store}/").map(name => Text(name))).sorted()
}

pub fn file_with(text: Str) -> Text {
  file_names().first_where(name => name.ends_with(".data") and contents_of(name).contains(text))
    else panic("no data file has {text}")
}

pub fn all_files() -> List<(Text, List<u8>)> {
  file_names().map(name => (copy name, contents_of(name)))
}

// A merge that fails is left for later, so the same records may be laid out in different files.
pub fn any_layout() -> List<Text> {
  var names: List<Text> = ["db/manifest"]
  for number in 1..40 {
    names += ["db/{tree.data_name(number)}", "db/{tree.log_name(number)}"]
  }

  names
}

// Runs a scene with a new store that promises 30 days. The clock starts at a known time.
pub fn with_store(options: Str, scene: fn()) {
  scenarios.run(main.main, autostart: false, () => {
    _ = ok("init --days 30 {options}")
    scene()
  })
}

pub fn person(number: Int) -> Text { "person-{number.zero_pad(2)}" }

// Puts the records of person-00 to person-03 in the bottom level of a tiny store, a file for each.
pub fn bury_records() {
  secret = "s".repeat(200)
  _ = ok("load", List.filled_by(4, at => "{person(at)}\tsecret-{at}{secret}\n").join(""))
  _ = ok("maintain")
}

// Runs a scene with those records, in a store whose allowances end after 4, 12 and 28 days.
pub fn with_buried_records(scene: fn()) {
  with_store(tiny, () => {
    bury_records()
    scene()
  })
}

// Helpers for tests that run the real main on a simulated machine, with a store in the folder db.
import server/scenarios {
  CommandResult, main_host, read_file_bytes, remove_file, run_command, write_file,
}
import ./main
import ./tree

// Runs a command that has to succeed in silence, and returns its output.
pub fn ok(command: Str, input: [u8] = []) -> Text {
  ran = run_command("db {command}", input)
  expect ran == CommandResult { stdout: ran.stdout }
  ran.stdout
}

pub fn refused(exit_code: Int, message: Str) -> CommandResult {
  CommandResult { exit_code, stderr: "erasure: {message}\n" }
}

// The lines of a command's output that start with this word.
pub fn lines_of(output: Str, word: Str) -> List<Text> {
  output.lines().filter(line => line.starts_with(word)).map(line => Text(line))
}

// The erasure numbers on those lines.
pub fn numbers(output: Str, word: Str) -> List<Int> {
  lines_of(output, word).filter_map(line => line.trim_prefix("{word} ").cut(':').0.to_int())
}

// The dates of an erasure and of a request that are made as a scene starts.
const march_1 = "2027-03-01T09:00:00Z, due by 2027-03-31T09:00:00Z"
pub const requested_march_1 = "requested {march_1}"
pub const received_march_1 = "received {march_1}"

// A file that isn't the store's withholds every receipt, so an erasure stays open even once its
// marker is merged away.
pub const stranger = "export.csv"

pub fn hold_receipts_back() { write_file("db/{stranger}", "") }
pub fn let_receipts_through() { remove_file("db/{stranger}") }

pub fn contents_of(name: Str) -> List<u8> {
  read_file_bytes("db/{name}") else panic("there's no {name}")
}

// Flips a bit of a file. Doing it again repairs the file.
pub fn damage(name: Str, at: Int = 0) {
  var contents = contents_of(name)
  contents[at] ^= 1
  write_file("db/{name}", contents)
}

// Options for init with which a dozen records reach the bottom level.
pub const tiny = "--levels 3 --fanout 2 --file-size 40"

pub fn file_names(store: Str = "db") -> List<Text> {
  paths = main_host().edit_disk((edit disk) => disk.files.keys())
  paths.filter_map(path => path.strip_prefix("{store}/").map(name => Text(name))).sorted()
}

pub fn file_with(text: Str) -> Text {
  file_names().first_where(name => name.ends_with(".data") and contents_of(name).contains(text))
    else panic("no data file has {text}")
}

pub fn all_files() -> List<(Text, List<u8>)> {
  file_names().map(name => (copy name, contents_of(name)))
}

// A merge that fails is left for later, so the same records may be laid out in different files.
pub fn any_layout() -> List<Text> {
  var names: List<Text> = ["db/manifest"]
  for number in 1..40 {
    names += ["db/{tree.data_name(number)}", "db/{tree.log_name(number)}"]
  }

  names
}

// Runs a scene with a new store that promises 30 days. The clock starts at a known time.
pub fn with_store(options: Str, scene: fn()) {
  scenarios.run(main.main, autostart: false, () => {
    _ = ok("init --days 30 {options}")
    scene()
  })
}

pub fn person(number: Int) -> Text { "person-{number.zero_pad(2)}" }

// Puts the records of person-00 to person-03 in the bottom level of a tiny store, a file for each.
pub fn bury_records() {
  secret = "s".repeat(200)
  _ = ok("load", List.filled_by(4, at => "{person(at)}\tsecret-{at}{secret}\n").join(""))
  _ = ok("maintain")
}

// Runs a scene with those records, in a store whose allowances end after 4, 12 and 28 days.
pub fn with_buried_records(scene: fn()) {
  with_store(tiny, () => {
    bury_records()
    scene()
  })
}

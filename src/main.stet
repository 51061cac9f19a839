// The command line. Each command closes the store before it prints or waits for input, so that a
// stalled pipe can't hold the lock while a deadline passes.
import cli
import io
import system
import time
import ./audit
import ./forecast
import ./intake { Draft }
import ./lines { Record }
import ./loading
import ./maintenance
import ./manifest { Manifest }
import ./messages { Warnings }
import ./moving
import ./planner
import ./policy { Policy }
import ./progress
import ./reads
import ./receipts
import ./reports
import ./requests { Reference }
import ./store { Store }
import ./writes

// There's one way to remove a file, one to write a receipt, one to store a record and one to move
// it, and each has its own claim.
claim never uses io.Folder.remove except [Store.sweep]
claim never uses receipts.record except [receipts.issue]
claim never uses Store.append_to_log except [writes.put]
claim never uses moving.move except [writes.rename]

// A key-value store that erases records from its files by a deadline, and issues receipts.
data Options { folder: cli.File, command: Command }

type Command =
  | init(Init)  // create a store in an empty folder
  | put(key: Text, value: Text)  // store a record
  | get(key: Text)  // print a record's value
  | rename(old: Text, new: Text)  // move the record under the key OLD to the key NEW
  | load  // store the lines of standard input, each a key, a tab and a value
  | scan(Scan)  // print the records in order of their keys, in the form for load
  | erase(keys: List<Text>)  // erase these records, or with no KEYS, those on standard input
  // erase these records as one request, or with no KEYS, those on standard input
  | request(ref: Reference, keys: List<Text>, Intake)
  | requests(refs: List<Text>)  // list the requests, and how far each has got
  | maintain(Maintain)  // make the merges that are due, and issue receipts
  | receipts(numbers: List<Int>, Listing)  // list receipts, and the files that delay the rest
  | forecast(Forecast)  // estimate the merges that daily maintenance will make
  | files  // list the levels, with their allowances and their files
  | verify  // read every file, to find damage before it makes an erasure late

data Init {
  days: policy.Days,  // the days within which an erasure is promised
  margin_hours: policy.Hours = 48,  // aim this much earlier, and run maintain more often than this
  levels: policy.Depth = 4,  // the levels of data files
  fanout: policy.Fanout = 8,  // how many times more each level holds than the one above
  file_size: policy.FileSize = 2_097_152,  // the bytes at which a log or a data file is full
}

data Scan {
  from: Text = "",  // start at this key
  through: Text?,   // end with this key
}

data Intake {
  prefixes: Bool,        // erase every record whose key starts with one of the KEYS
  received: time.Date?,  // count the days from the start of this one in UTC, and not from now
  dry_run: Bool,         // only print the keys that match
}

Intake is cli.Cli { received as "--received YYYY-MM-DD" }

data Maintain {
  ahead: planner.DaysAhead = 0,  // also do the work that comes due in this many days
  budget: Size?,                 // rewrite at most this many bytes
}

data Listing {
  open: Bool,      // only the erasures that have no receipt yet
  request: Text?,  // only the erasures of this request
}

Listing is cli.Cli { request as "--request REF" }

data Forecast {
  days: planner.DaysAhead?,  // look this far ahead, and not as far as the store's promise
}

Options is cli.Cli { folder as "STORE", command as "COMMAND" }

table Exit  | code: u8 {
  success   | 0
  no_record | 1
  bad_input | 2
  failure   | 3
  late      | 4
}

// Ends a command with its own exit code. Any other failure exits with 3.
data Complaint { exit: Exit, message: Text }

Complaint is Shown {
  fn text(self) -> Text { @message }
}

fn Complaint.new(exit: Exit, message: Str) -> Complaint { Complaint { exit, message } }

pub fn main() -> u8 {
  system.private_file_modes()
  options = cli.read<Options>("erasure") catch e { return cli.report(without_key(e)) }
  var warnings = Warnings()
  exit = run(options.folder.path(), options.command, edit warnings) catch e {
    warnings.print_with_failure("{e}")
    Complaint(complaint) = e else return Exit.failure.code
    complaint.exit
  }

  warnings.print_held()

  // This fails if anything that was printed has been lost.
  io.with_stdout(_ => {}) catch e {
    messages.print("{e}")
    return if exit is :late { Exit.late.code } else { Exit.failure.code }
  }

  exit.code
}

// The library's message would repeat a word that it doesn't know, and that may be a misplaced key.
fn without_key(take mistake: cli.Error) -> cli.Error {
  match mistake.reason {
    :unknown_command => cli.invalid("erasure", "expected a store's folder, and then a command")
    :unknown_option =>
      cli.invalid("erasure", "unknown option. Put -- before a key or value that starts with a dash")
    else => mistake
  }
}

fn run(path: Path, command: Command, edit warnings: Warnings) -> Exit {
  match command {
    :init(options) => init(path, options)
    :put(key, value) =>
      put(path, Record { key: bytes_of(key), value: bytes_of(value) }, edit warnings)
    :get(key) => get(path, bytes_of(key))
    :rename(from, to) => rename(path, bytes_of(from), bytes_of(to), edit warnings)
    :load => load(path, edit warnings)
    :scan(range) => scan(path, range)
    :erase(keys) => erase(path, keys)
    :request(reference, words, options) => take_request(path, reference, words, options)
    :requests(references) => list_requests(path, references)
    :maintain(options) => maintain(path, options, edit warnings)
    :receipts(numbers, listing) => list_receipts(path, numbers, listing)
    :forecast(options) => print_forecast(path, options.days)
    :files => list_files(path)
    :verify => verify(path)
  }
}

fn bytes_of(argument: Str) -> List<u8> { system.raw_name_bytes(argument) }

fn print_lines(printed: [Text]) {
  claim every line in printed { Console.print(line) called }

  for line in printed { Console.print(line) }
}

fn init(path: Path, options: Init) -> Exit {
  Init { days, margin_hours, levels, fanout, file_size } = options
  promise = Policy { days, margin_hours, depth: levels, fanout, file_size }
  store.create(path, promise)
  if promise.margin() < margin_hours {
    messages.warn(
      "the margin is cut to the promise's {promise.margin()} hours, so run maintain more often than that"
    )
  }

  :success
}

fn put(path: Path, record: Record, edit warnings: Warnings) -> Exit {
  store.change(path, (edit db) => writes.put(edit db, [record], edit warnings))
  :success
}

fn get(path: Path, key: [u8]) -> Exit {
  found = reads.get(store.open_to_read(path), key)
  value = found else fail Complaint(:no_record, "no such record")
  io.with_stdout(add => add(concat([value, "\n"])))
  :success
}

fn rename(path: Path, from: List<u8>, to: List<u8>, edit warnings: Warnings) -> Exit {
  store.change(
    path,
    (edit db) => writes.rename(edit db, from, to, edit warnings),
  ) catch writes.NotRenamed(why) {
    exit: Exit = match why {
      :old_is_absent | :old_is_being_erased => :no_record
      :new_is_taken => :bad_input
      else => :failure
    }

    fail Complaint(exit, "{why}. Nothing was renamed")
  }

  :success
}

fn load(path: Path, edit warnings: Warnings) -> Exit {
  stored = loading.store_input(path, edit warnings) catch e {
    fail Complaint(if e is :bad_line(_) { :bad_input } else { :failure }, "{e}")
  }

  Console.print("stored {stored.with_noun("record", "records")}")
  :success
}

fn scan(path: Path, range: Scan) -> Exit {
  high = range.through.map(key => bytes_of(key))
  var next = some(bytes_of(range.from)), seen: Size? = none
  while next.take() is some(low) {
    var out = List<u8>()
    {
      db = store.open_to_read(path, seen)
      seen = db.manifest.next_file
      size = db.manifest.erasures_size()
      next = reads.page(db, low, high, size, (key, value) => lines.add_line(edit out, key, value))
    }

    io.with_stdout(add => add(out))
  }

  :success
}

// The keys on the command line, or else on standard input.
fn read_keys(arguments: [Text]) -> List<List<u8>> {
  var keys = arguments.map(key => bytes_of(key))
  if arguments.is_empty() {
    input = io.read_stdin()
    whole = lines.whole_lines(input)

    // A pipe ends the same way if its writer dies, and the start of one key may be another.
    if not input.is_empty() and not input.ends_with("\n") {
      fail Complaint(
        :bad_input,
        "line {whole.size + 1} has no line feed, so it may have been cut short. Nothing was erased",
      )
    }

    for line in whole {
      key = lines.parse_field(line)
        else fail Complaint(:bad_input, "line {keys.size + 1} isn't a key. Nothing was erased")

      keys.push(key)
    }
  }

  keys
}

fn erase(path: Path, arguments: [Text]) -> Exit {
  keys = read_keys(arguments)
  (erasures, promise) =
    store.change(path, (edit db) => (writes.erase(edit db, keys), db.manifest.policy))
  for erasure in erasures { Console.print(reports.acknowledgment(promise, erasure)) }
  if erasures.has(none) { :no_record } else { :success }
}

fn take_request(path: Path, reference: Reference, arguments: [Text], options: Intake) -> Exit {
  claim if options.dry_run {
    store.open_to_change never called and Store.commit never called
  }

  words = read_keys(arguments)
  received = options.received.map(date => policy.Instant(date.start_of_day().seconds()))
  draft = Draft { reference, words, are_prefixes: options.prefixes, received }
  {
    if options.dry_run { print_matches(path, draft) } else { enter_request(path, draft) }
  } catch intake.Refusal(refusal) {
    exit: Exit = if refusal is :no_match(_) { :no_record } else { :bad_input }
    fail Complaint(exit, "{refusal}. Nothing was erased")
  }

  :success
}

fn print_matches(path: Path, draft: Draft) {
  var out = List<u8>()
  keys = store.inspect(path, db => intake.matches(db, draft, policy.now()))
  for key in keys { lines.add_key_line(edit out, key) }
  io.with_stdout(add => add(out))
}

fn enter_request(path: Path, draft: Draft) {
  ((entered, is_short_of_time), promise) =
    store.change(path, (edit db) => (intake.enter(edit db, draft), db.manifest.policy))
  Console.print(reports.request_line(promise, entered))
  if is_short_of_time {
    messages.warn("less than the margin is left, so run maintain now")
  }
}

fn list_requests(path: Path, references: [Text]) -> Exit {
  (state, readable) = store.inspect(path, db => (db.manifest, receipts.read_all(db)))
  if references.any(reference => state.find_request(reference) is none) {
    fail Complaint(:no_record, "no such request")
  }

  named = Set.of(references)
  chosen = state.requests.filter(request => named.is_empty() or named.has(request.reference))
  listed = progress.of(state, chosen, readable.receipts, policy.now())
  for each in listed { Console.print(reports.request_line(state.policy, each)) }
  if listed.any(each => each.state is :unproven) { fail Complaint(:failure, readable.fault) }

  :success
}

fn maintain(path: Path, options: Maintain, edit warnings: Warnings) -> Exit {
  // It prints the whole report, and its exit code never hides a late erasure or a fault.
  claim if succeeds {
    last reports.maintenance_lines returned printed
      and every line in printed { Console.print(line) called }
  }

  claim if succeeds {
    last maintenance.run returned outcome
      and (result is :late) == not outcome.late.is_empty()
      and (result is :success) == (outcome.late.is_empty() and outcome.faults.is_empty())
  }

  scope = maintenance.Options { ahead: options.ahead, budget: options.budget }
  (report, state) = store.change(path, (edit db) => (maintenance.run(edit db, scope), db.manifest))
  print_lines(reports.maintenance_lines(state, report))
  if reports.clock_warning(report.receipts) is some(warning) { messages.warn(warning) }
  for fault in report.faults { messages.print(fault) }
  warnings.hold(report.setbacks)
  if not report.late.is_empty() {
    :late
  } else if report.faults.is_empty() {
    :success
  } else {
    :failure
  }
}

fn list_receipts(path: Path, numbers: [Int], listing: Listing) -> Exit {
  selection = audit.Selection { numbers, only_open: listing.open, request: listing.request }
  survey = store.inspect(path, db => audit.survey(db, selection))
  standings = survey.standings() catch unknown { fail Complaint(:no_record, "{unknown}") }
  now = policy.now()
  for standing in standings {
    Console.print(reports.standing_line(survey.state.policy, standing, survey.findings, now))
  }

  if standings.any(standing => standing is :lost(_)) {
    fail Complaint(:failure, survey.readable.fault)
  }

  :success
}

fn measured_manifest(path: Path) -> Manifest {
  var db = store.open_to_read(path)
  db.measure_log()
  db.manifest
}

fn print_forecast(path: Path, days_ahead: planner.DaysAhead?) -> Exit {
  state = measured_manifest(path)
  days = days_ahead else state.policy.days
  steps = forecast.steps(state, policy.now(), days)
  print_lines(reports.forecast_lines(state, steps, days))
  :success
}

fn list_files(path: Path) -> Exit {
  print_lines(reports.level_lines(measured_manifest(path)))
  :success
}

fn verify(path: Path) -> Exit {
  faults = store.inspect(path, db => audit.faults_in(db))
  for fault in faults { messages.print(fault) }
  if not faults.is_empty() { return :failure }
  Console.print("every file is intact")
  :success
}

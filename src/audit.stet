// What an auditor asks of a store: where each erasure stands, and whether every file is intact.
import ./data_file
import ./delays { Waiting }
import ./manifest { Manifest }
import ./receipts { Readable, Standing }
import ./store { Store }

// Which erasures to list. Each of these that's given narrows the list.
pub data Selection { numbers: List<Int>, only_open: Bool, request: Text? }

// A selection names something that the store doesn't have.
pub type Unknown = erasure(number: Int) | request

pub Unknown is Shown {
  fn text(self) -> Text {
    match self {
      :erasure(number) => "there's no erasure {number}"
      :request => "no such request"
    }
  }
}

pub data Findings {
  // These data files delay every erasure.
  unrecognized: List<Text>,
  // These still delay the erasures whose markers have been merged away.
  leftovers: List<Text>,
  objections: Map<Int, Text>,
}

// All that a listing needs from the files, so that the store can be closed before it's made.
pub data Survey { selection: Selection, state: Manifest, readable: Readable, findings: Findings }

pub fn survey(db: Store, selection: Selection) -> Survey {
  unrecognized = if db.manifest.open_count() > 0 { db.unrecognized() } else { Map<Text, Text>() }
  findings = Findings {
    leftovers: db.leftovers(),
    unrecognized: unrecognized.keys(),
    objections: receipts.objections(db, unrecognized),
  }

  readable = if selection.only_open { Readable {} } else { receipts.read_all(db) }
  Survey { selection, state: db.manifest, readable, findings }
}

// Where each selected erasure stands, in order.
pub fn Survey.standings(self) -> List<Standing> {
  if @selection.numbers.first_where(number => not (1 <= number <= @state.erasure_count))
      is some(unknown) {
    fail Unknown.erasure(unknown)
  }

  var members: Set<Size>? = none
  if @selection.request is some(reference) {
    request = @state.find_request(reference) else fail Unknown.request
    members = Set.of(request.numbers())
  }

  var listed = if @selection.only_open {
    all_waiting(@state).map(waiting => Standing.waiting(waiting))
  } else {
    all_standings(@state, @readable)
  }

  chosen = Set.of(@selection.numbers)
  if not chosen.is_empty() { listed.retain(standing => chosen.has(standing.number())) }
  if members is some(own) { listed.retain(standing => own.has(standing.number())) }
  listed
}

fn all_waiting(state: Manifest) -> List<Waiting> { delays.due_by(state, Int.max_value()) }

fn all_standings(state: Manifest, readable: Readable) -> List<Standing> {
  receipts.standings(state.erasure_count, all_waiting(state), readable.receipts)
}

// Reads every file, and says what's wrong with each one that isn't intact.
pub fn faults_in(db: Store) -> List<Text> {
  var faults = List<Text>()
  _ = db.read_log() catch e { faults.push("{e}") }
  for runs in db.manifest.tree.levels[1..] {
    for run in runs {
      _ = data_file.read_all(db.folder, run) catch e { faults.push("{e}") }
    }
  }

  readable = receipts.read_all(db) catch e { Readable { fault: "{e}" } }
  standings = all_standings(db.manifest, readable)
  if standings.any(standing => standing is :lost(_)) or receipts.is_foreign(db) {
    faults.push(readable.fault)
  }

  faults
}

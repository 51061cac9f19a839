// A plain model of the whole program, and the tests that compare the two. What's on the disk is
// judged by searching its raw bytes.
import time
import server/scenarios { count_files_containing, move_clock, run_command }
import ./main
import ./policy
import ./scenes { all_files, lines_of, numbers, ok, person, tiny, with_store }

pub type Person = Int where 0 <= it < 10

pub type Step =
  | put(Person)
  | load(from: Person, through: Person)
  | rename(from: Person, to: Person)
  | erase(Person)
  | erase_all(from: Person, through: Person)
  | request(Letter)
  | wait(turns: Person)
  | maintain(budget: u8?)

type Steps = List<Step> where it.size <= 30
pub type FewSteps = List<Step> where it.size <= 6
type Renames = List<(Person, Person, Step)> where it.size <= 10

// A request for these people's records, or with none, for a prefix that they all have.
pub data Letter { reference: CaseName, people: FewPeople, turns_waited: Person? }
pub type CaseName = a | b | c
pub type FewPeople = List<Person> where it.size <= 3

// What init is told. Files are small, so that a few records reach every level.
pub data Settings {
  days: policy.Days,
  margin_hours: policy.Hours,
  levels: policy.Depth,
  fanout: Fanout,
  file_size: FileSize,
}

pub type Fanout = Int where 2 <= it <= 4
pub type FileSize = Int where 1 <= it <= 200

pub fn with_settings(settings: Settings, scene: fn()) {
  Settings { days, margin_hours, levels, fanout, file_size } = settings
  scenarios.run(main.main, autostart: false, () => {
    promise = "--days {days} --margin-hours {margin_hours}"
    shape = "--levels {levels} --fanout {fanout} --file-size {file_size}"
    expect run_command("db init {promise} {shape}").exit_code == 0
    scene()
  })
}

// `versions` has each value that the record has had, under any key.
data Stored { value: Text? = none, versions: List<Text> = [], erasure: Int? = none }
data Asked { person: Person, hour: Int, versions: List<Text>, has_receipt: Bool = false }
data Case { reference: CaseName, hour: Int, erasures: Set<Int> = Set() }

pub type Model {
  promised_hours: Int,
  margin_hours: Int,
  people: List<Stored> = List.filled(10, Stored {}),
  erasures: List<Asked> = [],
  cases: List<Case> = [],
  hour: Int = 0,
  writes: Int = 0,
}

fn Model.store(edit self, who: Person) -> Text {
  @writes += 1
  value = "<value {@writes}>"
  @people[who].value = value
  @people[who].versions.push(value)
  "{person(who)}\t{value}\n"
}

fn Model.erase(edit self, who: Person) -> Text {
  edit stored = @people[who]
  if stored.value.take() is not none {
    @erasures.push(Asked { person: who, hour: @hour, versions: replace(edit stored.versions, []) })
    stored.erasure = @erasures.size
  }

  if stored.erasure is some(number) { "erasure {number}" } else { "no such record" }
}

fn Model.take_rename_step(edit self, from: Person, to: Person) {
  files = all_files()
  ran = run_command("db rename {person(from)} {person(to)}")
  expect ran.stdout == "" and not ran.stderr.contains("person")
  if @people[from].value is none {
    expect ran.exit_code == 1 and ran.stderr.contains("OLD") and all_files() == files
  } else if @people[to].value is not none {
    expect ran.exit_code == 2 and ran.stderr.contains("NEW") and all_files() == files
  } else {
    expect ran.exit_code == 0 and ran.stderr == "" and count_files_containing(person(from)) == 0
    Stored { value, versions, .. } = replace(edit @people[from], Stored {})
    @people[to].value = value
    @people[to].versions = versions
  }
}

// The model's hours are counted from 9:00 on the day that a scene starts.
pub fn moment_at(hour: Int) -> Moment {
  (time.parse("2027-03-01T09:00:00Z") else panic("it's a time")) + hour * 1h
}

// The start of a printed time. Its seconds depend on how long the simulated file calls took.
fn hour_text(hour: Int) -> Text { time.format(moment_at(hour))[..13] }

fn Model.take_request_step(edit self, letter: Letter) {
  var words = letter.people.map(who => person(who)).join(" "), chosen = copy letter.people
  is_there = @people.map(stored => stored.value is not none or stored.erasure is not none)
  if chosen.is_empty() {
    words = "--prefixes person-"
    chosen = people(0, 9).filter(who => is_there[who])
  }

  var hour = @hour
  if letter.turns_waited is some(turns) {
    hour = ((@hour + 9) / 24 - turns * (@promised_hours / 24 / 7).clamp(1, 1000)) * 24 - 9
    words += " --received {time.date(moment_at(hour))}"
  }

  ran = run_command("db request {letter.reference.name} {words}")
  earlier = @cases.find_where(case => case.reference == letter.reference)
  if earlier is some(known)
      and letter.turns_waited is not none
      and time.date(moment_at(hour)) != time.date(moment_at(@cases[known].hour)) {
    expect ran.exit_code == 2
    return
  }

  if chosen.is_empty() or chosen.any(who => not is_there[who]) {
    expect ran.exit_code == 1
    return
  }

  if earlier is none { @cases.push(Case { reference: letter.reference, hour }) }
  at = earlier else @cases.size - 1
  for who in chosen.sorted() {
    is_new = @people[who].erasure is none
    _ = @erase(who)
    number = @people[who].erasure else panic("it's open")
    edit asked = @erasures[number - 1]
    if is_new or @cases[at].hour < asked.hour { asked.hour = @cases[at].hour }
    @cases[at].erasures.add(number)
  }

  expect ran.exit_code == 0 and ran.stdout == ok("requests {letter.reference.name}")

  // With just the margin left, the warning would depend on the seconds.
  spare = @cases[at].hour + @promised_hours - @hour - min(@margin_hours, @promised_hours)
  expect spare == 0 or ran.stderr.contains("run maintain now") == (spare < 0)
}

// The time that follows these words in a line.
fn time_after(line: Str, words: Str) -> Text {
  (line.cut_text(words).1 else panic("{line} lacks {words}"))[..20]
}

// `listing` has a line from `receipts` for each erasure.
fn Model.check_requests(self, listing: [Str]) {
  for at, asked in @erasures {
    expect listing[at].contains("requested {hour_text(asked.hour)}")
  }

  if @cases.is_empty() { return }

  printed = ok("requests")
  expect printed.lines().size == @cases.size
  for at, line in printed.lines() {
    Case { reference, hour, erasures } = @cases[at]
    (received, due) = (time_after(line, "received "), time_after(line, "due by "))
    expect received.starts_with(hour_text(hour))
      and due.starts_with(hour_text(hour + @promised_hours))

    own = erasures.keys().sorted().map(number => listing[number - 1])
    expect own.all(each => time_after(each, "due by ") <= due)

    gone = erasures.count(number => @erasures[number - 1].has_receipt)
    var state = if hour + @promised_hours <= @hour { "late" } else { "open" }, ending = ""
    if gone == erasures.size {
      last = own.map(each => time_after(each, "gone ")).max() else panic("it has an erasure")
      state = "done"
      ending = " by {last}, {if last <= due { "on time" } else { "after its deadline" }}"
    }

    expect line
      == "request {reference.name} is {state}: received {received}, due by {due}, {gone} of {erasures.size} gone{ending}"
  }
}

// The erasures that have no receipt, this many hours or more after they were asked for.
fn Model.open_after(self, hours: Int) -> List<Int> {
  var open = List<Int>()
  for at, asked in @erasures {
    if not asked.has_receipt and asked.hour + hours <= @hour { open.push(at + 1) }
  }

  open
}

pub fn Model.has_every_receipt(self) -> Bool { @erasures.all(asked => asked.has_receipt) }

pub fn Model.check(edit self) {
  var rows = ""
  for who, stored in @people {
    if stored.value is some(value) { rows += "{person(who)}\t{value}\n" }
  }

  expect ok("scan") == rows
  listing = ok("receipts")
  receipts = numbers(listing, "receipt")
  expect (receipts + numbers(listing, "open") + numbers(listing, "late")).sorted()
    == List.filled_by(@erasures.size, at => at + 1)

  for at, edit asked in @erasures {
    edit stored = @people[asked.person]
    if not receipts.has(at + 1) {
      expect not asked.has_receipt and stored.value is none
    } else if not asked.has_receipt {
      asked.has_receipt = true
      stored.erasure = none
      for version in asked.versions { expect count_files_containing(version) == 0 }
      if stored.value is none { expect count_files_containing(person(asked.person)) == 0 }
    }
  }

  expect numbers(listing, "late") == @open_after(@promised_hours)
  @check_requests(listing.lines())
}

pub fn Model.take_step(edit self, step: Step) {
  match step {
    :put(who) => _ = ok("load", @store(who))
    :load(from, through) => _ = ok("load", people(from, through).map(who => @store(who)).join(""))
    :rename(from, to) => @take_rename_step(from, to)
    :erase(who) => @take_erase_step([who])
    :erase_all(from, through) => @take_erase_step(people(from, through))
    :request(letter) => @take_request_step(letter)
    // A turn is four days of a 30-day promise. Its limit keeps a scene within the simulated disk's
    // dates, which end in 2262.
    :wait(turns) => @wait(turns * min(@promised_hours * 4 / 30, 4000))
    :maintain(budget) => {
      ran = run_command(
        if budget is some(n) { "db maintain --budget {Int(n) * 4}" } else { "db maintain" }
      )
      @check()
      expect numbers(ran.stdout, "late") == @open_after(@promised_hours) and ran.stderr == ""
      expect ran.exit_code == if @open_after(@promised_hours).is_empty() { 0 } else { 4 }
      expect lines_of(ran.stdout, "request").join("\n")
        == ok("requests").lines().filter(line => line.contains(" is late: ")).join("\n")

      // With no budget, a run finishes whatever is within the margin.
      if budget is none {
        expect @open_after(@promised_hours - @margin_hours).is_empty()
      }
    }
  }

  @check()
}

fn Model.wait(edit self, hours: Int) {
  @hour += hours
  move_clock(hours * 1h)
}

fn people(from: Person, through: Person) -> List<Person> {
  List.filled_by((through - from).abs() + 1, at => Person(min(from, through) + at))
}

fn Model.take_erase_step(edit self, chosen: [Person]) {
  printed = run_command("db erase {chosen.map(who => person(who)).join(" ")}").stdout
  expect printed.lines().map(line => Text(line.cut_text(" is due").0))
    == chosen.map(who => @erase(who))
}

fn compare_with_model(settings: Settings, steps: [Step]) {
  with_settings(settings, () => {
    var model = Model { promised_hours: settings.days * 24, margin_hours: settings.margin_hours }
    for step in [Step.load(0, 9), :load(2, 7), :put(3)] { model.take_step(step) }
    for step in steps { model.take_step(step) }
    for who, stored in model.people {
      expect run_command("db get {person(who)}").stdout == (stored.value.map(v => "{v}\n") else "")
    }

    open = model.open_after(0).size
    hours_to_finish = max(model.promised_hours - model.margin_hours, 0)
    expect ok("forecast --days {hours_to_finish.ceil_div(24)}")
      .contains("finishing {open} of {open} ")
    model.wait(hours_to_finish)
    model.take_step(:maintain(none))
    expect model.has_every_receipt()
  })
}

// Runs a scene with a tiny store whose records are spread over its levels, and with their model.
pub fn with_model(scene: fn(edit Model)) {
  with_store(tiny, () => {
    var model = Model { promised_hours: 30 * 24, margin_hours: 48 }
    for step in [Step.load(0, 9), :load(2, 7), :put(3)] { model.take_step(step) }
    scene(edit model)
  })
}

test "the store agrees with a plain model, and its receipts are true" (steps: Steps)
    with scenarios {
  set_time_limit(120s)
  compare_with_model(
    Settings { days: 30, margin_hours: 48, levels: 3, fanout: 2, file_size: 40 },
    steps,
  )
}

test "it agrees with the model whatever its settings" (settings: Settings, steps: Steps)
    with scenarios {
  set_time_limit(120s)
  compare_with_model(settings, steps)
}

// Drawn steps seldom find a free key to rename to, so these make one.
test "it agrees with the model when records are often renamed" (
  settings: Settings,
  renames: Renames,
) with scenarios {
  set_time_limit(120s)
  steps = renames.flat_map(((from, to, step)) => {
    List<Step>() + [:put(from), :erase(to), :rename(from, to), step]
  })

  compare_with_model(settings, steps + [:erase_all(0, 4)])
}

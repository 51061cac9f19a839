// The rules in NOTES.md, tried on the whole program: against a plain model, through crashes, and
// with commands running at once. What's on the disk is judged by searching its raw bytes.
import server/scenarios {
  check_concurrent, count_files_containing, move_clock, power_loss, run_command,
}
import ./scenes { ok, person, tiny, with_buried_records, with_store }

type Person = Int where 0 <= it < 10

type Step =
  | put(Person)
  | load(from: Person, through: Person)
  | erase(Person)
  | erase_all(from: Person, through: Person)
  | wait(days: Person)
  | maintain(budget: u8?)

type Steps = List<Step> where it.size <= 30

data Stored { value: Text? = none, versions: List<Text> = [], erasure: Int? = none }
data Asked { person: Person, day: Int, versions: List<Text>, has_receipt: Bool = false }
data Model { people: List<Stored>, erasures: List<Asked> = [], today: Int = 0, writes: Int = 0 }

// The erasure numbers on the lines that start with this word.
fn numbers(output: Str, word: Str) -> List<Int> {
  output.lines().filter_map(line => (try line.strip_prefix("{word} ")).cut(':').0.to_int())
}

fn Model.store(edit self, who: Person) -> Text {
  @writes += 1
  value = "<value {@writes}>"
  @people[who].value = value
  @people[who].versions.push(value)
  "{person(who)}\t{value}\n"
}

fn Model.erase(edit self, who: Person) -> Text {
  edit stored = @people[who]
  if stored.value.take() is not none {
    @erasures.push(Asked { person: who, day: @today, versions: replace(edit stored.versions, []) })
    stored.erasure = @erasures.size
  }

  if stored.erasure is some(number) { "erasure {number}" } else { "no such record" }
}

// The erasures that have no receipt, this many days or more after they were asked for.
fn Model.open_after(self, days: Int) -> List<Int> {
  var open = List<Int>()
  for at, asked in @erasures {
    if not asked.has_receipt and asked.day + days <= @today { open.push(at + 1) }
  }

  open
}

fn Model.check(edit self) {
  var rows = ""
  for who, stored in @people {
    if stored.value is some(value) { rows += "{person(who)}\t{value}\n" }
  }

  expect ok("scan") == rows
  listing = ok("receipts")
  receipts = numbers(listing, "receipt")
  expect (receipts + numbers(listing, "open") + numbers(listing, "late")).sorted()
    == List.filled_by(@erasures.size, at => at + 1)

  for at, edit asked in @erasures {
    edit stored = @people[asked.person]
    if not receipts.has(at + 1) {
      expect not asked.has_receipt and stored.value is none
    } else if not asked.has_receipt {
      asked.has_receipt = true
      stored.erasure = none
      for version in asked.versions { expect count_files_containing(version) == 0 }
      if stored.value is none { expect count_files_containing(person(asked.person)) == 0 }
    }
  }

  expect numbers(listing, "late") == @open_after(30)
}

fn Model.take_step(edit self, step: Step) {
  match step {
    :put(who) => _ = ok("load", @store(who))
    :load(from, through) => _ = ok("load", people(from, through).map(who => @store(who)).join(""))
    :erase(who) => @take_erase_step([who])
    :erase_all(from, through) => @take_erase_step(people(from, through))
    :wait(days) => {
      @today += days * 4
      move_clock(days * 4 * 24h)
    }
    :maintain(budget) => {
      ran = run_command(
        if budget is some(n) { "db maintain --budget {Int(n) * 4}" } else { "db maintain" }
      )
      @check()
      expect numbers(ran.stdout, "late") == @open_after(30) and ran.stderr == ""
      expect ran.exit_code == if @open_after(30).is_empty() { 0 } else { 4 }

      // With no budget, a run finishes whatever is within the margin of two days.
      if budget is none { expect @open_after(28).is_empty() }
    }
  }

  @check()
}

fn people(from: Person, through: Person) -> List<Person> {
  List.filled_by((through - from).abs() + 1, at => Person(min(from, through) + at))
}

fn Model.take_erase_step(edit self, chosen: [Person]) {
  printed = run_command("db erase {chosen.map(who => person(who)).join(" ")}").stdout
  expect printed.lines().map(line => Text(line.cut_text(" is due").0))
    == chosen.map(who => @erase(who))
}

test "the store agrees with a plain model, and its receipts are true" (steps: Steps)
    with scenarios {
  set_time_limit(120s)
  with_store(tiny, () => {
    var model = Model { people: List.filled(10, Stored {}) }
    for step in [Step.load(0, 9), :load(2, 7), :put(3)] { model.take_step(step) }
    for step in steps { model.take_step(step) }
    for who, stored in model.people {
      expect run_command("db get {person(who)}").stdout == (stored.value.map(v => "{v}\n") else "")
    }

    open = model.open_after(0).size
    expect ok("forecast --days 28").contains("finishing {open} of {open} ")
    model.take_step(:wait(7))
    model.take_step(:maintain(none))
    expect model.erasures.all(asked => asked.has_receipt)
  })
}

fn receipt_lines(printed: Str) -> Text {
  printed.lines().filter(line => line.starts_with("receipt")).join("\n")
}

fn expect_true_receipts(printed: Str) {
  for number in numbers(printed, "receipt") {
    expect count_files_containing(person(number - 1)) == 0
    expect count_files_containing("secret-{number - 1}") == 0
  }
}

test "whatever fails in maintenance, receipts are true and come once, and the late are named"
    with scenarios {
  set_time_limit(120s)
  with_buried_records(() => {
    _ = ok("put person-01 newer") + ok("erase person-00 person-01") + ok("put ann 1")
    records = ok("scan")
    move_clock(31 * 24h)
    ran = simulate(() => run_command("db maintain"))
    if ran.exit_code is 0 | 4 {
      expect (numbers(ran.stdout, "receipt") + numbers(ran.stdout, "late")).sorted() == [1, 2]
    }

    expect_true_receipts(ran.stdout)
    listing = ok("receipts")
    expect_true_receipts(listing)
    power_loss()
    expect receipt_lines(ok("receipts")) == receipt_lines(listing) and ok("scan") == records

    _ = ok("maintain")
    expect numbers(ok("receipts"), "receipt") == [1, 2] and ok("scan") == records
    expect_true_receipts(ok("receipts"))
    expect count_files_containing("newer") == 0 and ok("verify") == "every file is intact\n"
  })
}

test "whatever fails as an erased key is stored again, the old record stays erased" with scenarios {
  set_time_limit(120s)
  with_buried_records(() => {
    _ = ok("erase person-00")
    ran = simulate(() => run_command("db put person-00 newcomer"))
    power_loss()
    value = run_command("db get person-00").stdout
    expect value == "newcomer\n" or (value == "" and ran.exit_code != 0)
    if value != "" { expect numbers(ok("receipts"), "receipt") == [1] }

    _ = ok("maintain --ahead 30")
    expect numbers(ok("receipts"), "receipt") == [1] and count_files_containing("secret-0") == 0
    expect run_command("db get person-00").stdout == value
  })
}

table Concurrent | arguments: Str {
  put_again      | "db put person-00 newcomer"
  put            | "db put person-01 newer"
  erase          | "db erase person-01"
  maintain       | "db maintain --ahead 30"
  get            | "db get person-01"
  receipts       | "db receipts"
}

test "two commands at once act as if one ran after the other" with scenarios {
  set_time_limit(120s)
  with_buried_records(() => {
    _ = ok("erase person-00")
    (first, second) = (each(Concurrent.all), each(Concurrent.all))
    check_concurrent(first.arguments, second.arguments, reads: ["db scan", "db receipts"])
  })
}

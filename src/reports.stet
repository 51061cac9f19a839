// What the commands print about erasures. None of it has a key or a value in it.
import printf
import time
import ./audit { Findings }
import ./delays { Waiting }
import ./entries { Erasure }
import ./forecast { Step }
import ./maintenance { Late, Report }
import ./manifest { Manifest }
import ./planner { Merge }
import ./policy { Instant, Policy }
import ./progress { Progress }
import ./receipts { Receipt, Standing }
import ./tree

fn time_text(seconds: Int) -> Text { time.Timestamp.of(Moment.from_seconds(seconds)).text() }

pub fn acknowledgment(promise: Policy, erasure: Erasure?) -> Text {
  begun = erasure else return "no such record"
  "erasure {begun.number} is due by {time_text(promise.deadline(begun.requested))}"
}

fn dates(promise: Policy, erasure: Erasure) -> Text {
  "requested {time_text(erasure.requested)}, due by {time_text(promise.deadline(erasure.requested))}"
}

// No record is gone before its erasure is requested, so one of the two times has to be wrong.
fn is_misdated(requested: Instant, issued: Instant) -> Bool { issued < requested }

// Judges by the times of the earliest and the latest receipt.
fn verdict(promise: Policy, requested: Instant, earliest: Instant, latest: Instant) -> Str {
  if latest > promise.deadline(requested) { return "after its deadline" }
  if is_misdated(requested, earliest) { "but the clock was wrong" } else { "on time" }
}

fn receipt_line(promise: Policy, receipt: Receipt) -> Text {
  // Nothing is called on time on a date before it was requested.
  claim if result.ends_with(", on time") { receipt.erasure.requested <= receipt.issued }

  // Not even one second past the promised days is called on time.
  claim if receipt.issued < receipt.erasure.requested {
    result.ends_with(", but the clock was wrong")
  } else if receipt.issued - receipt.erasure.requested <= promise.days * 24 * 60 * 60 {
    result.ends_with(", on time")
  } else {
    result.ends_with(", after its deadline")
  }

  Receipt { erasure, issued } = receipt
  ending = verdict(promise, erasure.requested, issued, issued)
  "receipt {erasure.number}: {dates(promise, erasure)}, gone {time_text(issued)}, {ending}"
}

pub fn clock_warning(issued: [Receipt]) -> Text? {
  count = issued.count(receipt => is_misdated(receipt.erasure.requested, receipt.issued))
  if count == 0 { return none }
  what = count.with_noun(
    "receipt is dated before its erasure was",
    "receipts are dated before their erasures were",
  )
  "the clock was wrong: {what} requested"
}

fn waiting_line(promise: Policy, waiting: Waiting, folder: Findings, now: Int) -> Text {
  claim result.starts_with(
    if now - waiting.erasure.requested < promise.days * 24 * 60 * 60 { "open " } else { "late " }
  )

  erasure = waiting.erasure
  word = if promise.deadline(erasure.requested) <= now { "late" } else { "open" }
  files = waiting.files + folder.unrecognized.filter(name => not waiting.files.has(name))
  head = "{word} {erasure.number}: {dates(promise, erasure)}, delayed by {files.join(" ")}"
  if waiting.holder is some(holder) {
    leave_by = time_text(promise.leave_by(holder.level, erasure.requested))
    "{head}: its marker is to leave level {holder.level} by {leave_by}"
  } else {
    others = folder.leftovers.map(name => " {printf.replace_control_chars(name)}").join("")
    why = folder.objections.get(erasure.number)
      else "it's merged away, and waits for maintain to check the folder"
    "{head}{others}: {why}"
  }
}

pub fn standing_line(promise: Policy, standing: Standing, folder: Findings, now: Int) -> Text {
  match standing {
    :waiting(waiting) => waiting_line(promise, waiting, folder, now)
    :issued(receipt) => receipt_line(promise, receipt)
    :lost(number) => "lost {number}: its receipt was issued, but can't be read"
  }
}

pub fn request_line(promise: Policy, request: Progress) -> Text {
  // Nothing is called on time on a date before it was received.
  claim if result.ends_with(", on time") {
    request.state is :done(earliest, _) and request.received <= earliest
  }

  claim if request.state is :done(earliest, latest) {
    result.ends_with(
      if latest - request.received > promise.days * 24 * 60 * 60 {
        ", after its deadline"
      } else if earliest < request.received {
        ", but the clock was wrong"
      } else {
        ", on time"
      }
    )
  } else {
    result.ends_with(" gone")
  }

  Progress { reference, received, total, gone, state } = request
  times = "received {time_text(received)}, due by {time_text(promise.deadline(received))}"
  (word, ending) = match state {
    :open => ("open", "")
    :late => ("late", "")
    :done(earliest, latest) =>
      ("done", " by {time_text(latest)}, {verdict(promise, received, earliest, latest)}")
    :unproven => ("unproven", "")
  }

  "request {reference} is {word}: {times}, {gone} of {total} gone{ending}"
}

fn merge_text(name: Str, merge: Merge) -> Text {
  markers = merge.markers.with_noun("marker", "markers")
  "{name} into level {merge.level + 1} ({merge.urgency.name}): {markers}, {merge.cost} bytes"
}

fn late_line(promise: Policy, late: Late) -> Text {
  claim result.starts_with("late {late.waiting.erasure.number}: ")

  erasure = late.waiting.erasure

  // The reason may have the name of a file that someone else made.
  why = printf.replace_control_chars(late.why)
  "late {erasure.number}: {dates(promise, erasure)}, delayed by {late.waiting.files.join(" ")}: {why}"
}

pub fn maintenance_lines(state: Manifest, report: Report) -> List<Text> {
  claim every late in report.late { result.has(late_line(state.policy, late)) }
  claim every receipt in report.receipts { result.has(receipt_line(state.policy, receipt)) }
  claim last progress.late(_, now) returned requests
    and now == report.as_of
    and every each in requests { result.has(request_line(state.policy, each)) }

  var out = List<Text>()
  for merge in report.merges {
    out.push("merged {merge_text(tree.run_name(merge.level, merge.number), merge)}")
  }

  for receipt in report.receipts { out.push(receipt_line(state.policy, receipt)) }
  for late in report.late { out.push(late_line(state.policy, late)) }
  late_requests = progress.late(state, report.as_of)
  for at, each in late_requests {
    invariant every done in late_requests[..at] { out.has(request_line(state.policy, done)) }

    out.push(request_line(state.policy, each))
  }

  if report.postponed > 0 {
    out.push("the budget put off {report.postponed.with_noun("merge", "merges")}")
  }

  merges = report.merges.size.with_noun("merge", "merges")
  issued = report.receipts.size.with_noun("receipt", "receipts")
  open = state.open_count()
  out.push(
    "{time_text(report.as_of)}: {merges}, {issued}, {open} still open, {report.late.size} late"
  )
  out
}

pub fn forecast_lines(state: Manifest, steps: [Step], days: Int) -> List<Text> {
  var out = steps.map(step => {
    Step { time: run_time, merge, finished } = step
    name = if merge.number < state.next_file {
      tree.run_name(merge.level, merge.number)
    } else {
      "a new file"
    }

    "{time_text(run_time)}: merge {merge_text(name, merge)}, {finished.with_noun("receipt", "receipts")}"
  })

  merges = steps.size.with_noun("merge", "merges")
  cost = steps.sum(step => step.merge.cost)
  finished = state.cleared.size + steps.sum(step => step.finished)
  open = state.open_count().with_noun("open erasure", "open erasures")
  out.push(
    "the next {days.with_noun("day", "days")}: {merges}, about {cost} bytes, finishing {finished} of {open}"
  )
  out
}

pub fn level_lines(state: Manifest) -> List<Text> {
  promise = state.policy
  var out: List<Text> = [
    "erasures are promised within {promise.days.with_noun("day", "days")}, with a margin of {promise.margin()} hours",
  ]

  for level, runs in state.tree.levels {
    size = runs.sum(run => run.size)
    out.push(
      if level == promise.depth {
        "level {level}: {size} bytes, and markers end here"
      } else {
        hours = (promise.allowed_above(level + 1) - promise.allowed_above(level)) / policy.hour
        "level {level}: {size} of {promise.capacity(level)} bytes, with an allowance of {hours} hours"
      }
    )

    for run in runs {
      records = run.record_count.with_noun("record", "records")
      markers = run.markers.size.with_noun("marker", "markers")
      out.push("  {tree.run_name(level, run.number)}: {run.size} bytes, {records}, {markers}")
    }
  }

  out
}

// Makes the merges that the planner asks for, issues the receipts that they earn, and explains each
// erasure that's late. A merge that can't be made doesn't hold up the others.
import io
import ./delays { Waiting }
import ./manifest { Manifest }
import ./merging
import ./planner { DaysAhead, Goal, Merge }
import ./policy { Instant }
import ./receipts { Receipt }
import ./store { Store }
import ./tree

pub data Options {
  ahead: DaysAhead = 0,
  budget: Size? = none,      // the most bytes to rewrite
  wanted: Set<Int> = Set(),  // erasures to finish now, whatever their deadlines
  // merges share a save of the manifest until they've rewritten this much
  bytes_per_save: Size = 0,
}

pub data Late { waiting: Waiting, why: Text }

pub data Report {
  as_of: Instant,  // when the run last looked for work
  merges: List<Merge> = [],
  receipts: List<Receipt> = [],
  late: List<Late> = [],
  postponed: Size = 0,      // the merges that the budget didn't allow
  faults: List<Text> = [],  // what kept the run from doing all of its work
  // Why merges failed that the run got by without, unless they only lacked space. No fault has any
  // of these in it.
  setbacks: List<Text> = [],
}

// Whether something got in the run's way: a failure, a loss, or an objection to a receipt.
spec fn met_a_fault() -> Bool {
  Store.measure_log failed _
    or Store.sweep failed _
    or make failed _
    or Store.commit failed _
    or receipts.check_size failed _
    or receipts.issue failed _
    or any receipts.issue(_) returned issued { not issued.withheld.is_empty() }
}

// Whether every marker has more than the margin left before its deadline.
spec fn is_caught_up(state: Manifest, time: Int) -> Bool {
  every runs in state.tree.levels {
    every run in runs { not planner.is_running_out(state.policy, run, time) }
  }
}

pub fn run(edit db: Store, options: Options) -> Report {
  require not db.is_in_doubt

  // The erasures that it calls late are just those that are due and still have no receipt.
  claim result.late.map(late => late.waiting) == delays.due_by(db.manifest, result.as_of)

  // With no budget and no fault, it leaves no erasure that's due or within the margin of it.
  claim if options.budget is none and result.faults.is_empty() {
    is_caught_up(db.manifest, result.as_of)
      and db.manifest.cleared.is_empty()
      and result.late.is_empty()
  }

  claim result.faults.is_empty() or met_a_fault()
  claim every setback in result.setbacks { not result.faults.any(fault => fault.contains(setback)) }
  claim db.manifest.policy == old db.manifest.policy

  claim every receipts.issue(_) returned issued { result.receipts == issued.receipts }

  // However long the merges took, it reports as of a time that it read after the last of them.
  claim last merge_all(_, _, report) returned _ and report.as_of == result.as_of

  var report = Report { as_of: policy.now() }
  db.measure_log() catch e { report.note("{e}") }
  sweep(db, edit report)
  unmerged = merge_all(edit db, options, edit report)
  withheld = issue_receipts(edit db, edit report)
  report.drop_setbacks_that_became_faults()

  report.late = delays.due_by(db.manifest, report.as_of).map(waiting => {
    why = if waiting.holder is some(holder) {
      unmerged.get(holder.number)
    } else {
      withheld.get(waiting.erasure.number)
    }

    // Every late erasure has a reason, so the panic below can't cut the report short.
    prove why is not none
    Late { waiting, why: why else panic("whatever is due was either done or given a reason") }
  })

  report
}

// Whether each run with an erasure that's running out of time has one of these reasons.
spec fn is_explained(state: Manifest, time: Int, reasons: Map<Size, Text>) -> Bool {
  every runs in state.tree.levels {
    every run in runs {
      reasons.has(run.number) or not planner.is_running_out(state.policy, run, time)
    }
  }
}

spec fn has_failed(number: Size) -> Bool {
  any make(_, _, merge) failed _ { merge.number == number }
}

spec fn are_merges_saved() -> Bool {
  after make returned _ { Store.commit returned _ }
}

spec fn is_left_by_last_merge(state: Manifest) -> Bool {
  after merging.merge_down(_, made, _, _) returned _ {
    made == state or merging.merge_down returned _
  }
}

// What a run goes by when it chooses its next merge.
data Agenda {
  goal: Goal,
  bytes_per_save: Size,
  bytes_left: Int?,                 // of the budget, if there is one
  needed: List<Merge> = [],         // the latest plan
  failed: Map<Size, Text> = Map(),  // why merges failed in this round, by the numbers of their runs
}

// Whether no merge is left to choose, though each run that's running out of time has one planned.
spec fn Agenda.is_exhausted(self, state: Manifest) -> Bool {
  (every merge in @needed { @failed.has(merge.number) or @bytes_left is not none })
    and every runs in state.tree.levels {
      every run in runs {
        not planner.is_running_out(state.policy, run, @goal.now)
          or any merge in @needed { merge.number == run.number }
      }
    }
}

// Whether it has a budget just if it had one earlier, and has only noted failures that happened.
spec fn Agenda.follows(self, earlier: Agenda) -> Bool {
  (@bytes_left is none) == (earlier.bytes_left is none)
    and every number, _ in @failed { earlier.failed.has(number) or has_failed(number) }
}

// Merges in rounds, for as long as a merge that failed is worth another try. Returns the reason for
// each merge that's still needed, by the number of its run.
fn merge_all(edit db: Store, options: Options, edit report: Report) -> Map<Size, Text> {
  proved require not db.is_in_doubt
  claim is_explained(db.manifest, report.as_of, result)
  claim if options.budget is none and report.faults.is_empty() { result.is_empty() }
  claim db.manifest.policy == old db.manifest.policy
  claim report.faults == old report.faults or met_a_fault()
  claim if db.is_in_doubt { met_a_fault() }

  // However long the merges took, it reads the clock after the last one, and reports as of then.
  claim last policy.now returned time and report.as_of == time
  claim db.is_in_doubt or after make returned _ { policy.now returned _ }
  claim db.is_in_doubt or after make failed _ { policy.now returned _ }

  // It only gives up on a merge that has failed since the last one that worked.
  claim if options.budget is none and not db.is_in_doubt {
    every number, _ in result {
      has_failed(number) and after make returned _ { has_failed(number) }
    }
  }

  // Each merge is the best in a fresh plan, of those that haven't failed and that fit the budget.
  claim before make(_, _, merge) {
    last planner.plan returned needed and any at, planned in needed {
      planned == merge and every better in needed[..at] {
        has_failed(better.number) or (options.budget is not none and better.cost > merge.cost)
      }
    }
  }

  // A merge is saved before a sweep could take its files for leftovers, and before the run goes on.
  claim before Store.sweep(_) { are_merges_saved() }
  claim db.is_in_doubt or are_merges_saved()
  claim before Store.commit(_, saved) { is_left_by_last_merge(saved) }

  goal = Goal { now: report.as_of, ahead: options.ahead, wanted: options.wanted }
  var agenda = Agenda { goal, bytes_per_save: options.bytes_per_save, bytes_left: options.budget }
  loop {
    invariant agenda.failed.is_empty() and (agenda.bytes_left is none) == (options.budget is none)
    invariant report.faults == old report.faults or met_a_fault()

    is_worth_retrying = merge_round(edit db, edit agenda, edit report) catch e {
      report.as_of = agenda.goal.now
      report.note("{e}")
      undone = planner.plan(db.manifest.policy, db.manifest.tree, agenda.goal)
      return Map.of(undone, each => (each.number, "{e}"))
    }

    report.as_of = agenda.goal.now
    if not is_worth_retrying { return explain(agenda, edit report) }
    agenda.failed.clear()
  }
}

// Makes and saves batches of merges, until each one that's needed has failed or is over the budget.
// It only fails if a save does. Returns whether a save came after a failure, and so may have freed
// the space that was lacking.
fn merge_round(edit db: Store, edit agenda: Agenda, edit report: Report) -> Bool {
  proved require not db.is_in_doubt
  claim db.is_in_doubt == fails and db.manifest.policy == old db.manifest.policy
  claim agenda.follows(old agenda)
  claim (succeeds and report.faults == old report.faults) or met_a_fault()
  claim last policy.now returned time and agenda.goal.now == time
  claim if succeeds { agenda.is_exhausted(db.manifest) and are_merges_saved() }
  claim if succeeds and not result {
    every number, _ in agenda.failed {
      after make returned _ { has_failed(number) }
    }
  }

  claim before Store.sweep(_) { are_merges_saved() }
  claim before Store.commit(_, saved) {
    merging.merge_down returned _ and is_left_by_last_merge(saved)
  }

  var next = copy db.manifest, is_worth_retrying = false
  loop {
    invariant not db.is_in_doubt and db.manifest.policy == old db.manifest.policy
    invariant next == db.manifest and are_merges_saved()
    invariant agenda.follows(old agenda)
    invariant report.faults == old report.faults or met_a_fault()
    invariant is_worth_retrying or every number, _ in agenda.failed {
      after make returned _ { has_failed(number) }
    }

    batch = make_batch(db, edit next, edit agenda, edit report)
    if batch.is_idle() { return is_worth_retrying }
    if not batch.merges.is_empty() {
      db.commit(take next)
      next = copy db.manifest
      report.merges.append(batch.merges)
      is_worth_retrying = not agenda.failed.is_empty()
    }

    sweep(db, edit report)
  }
}

// Merges that share a save of the manifest.
data Batch { merges: List<Merge> = [], ends_in_failure: Bool = false }

// Whether there was no merge to try.
fn Batch.is_idle(self) -> Bool { @merges.is_empty() and not @ends_in_failure }

// Makes merges in `next` until they're enough for a save, or one fails, or there are no more.
fn make_batch(db: Store, edit next: Manifest, edit agenda: Agenda, edit report: Report) -> Batch {
  proved require next.is_well_formed()
  claim next.policy == old next.policy and report.faults == old report.faults
  claim agenda.follows(old agenda)
  claim last policy.now returned time and agenda.goal.now == time
  claim if result.is_idle() { agenda.is_exhausted(next) and make never called }
  claim if result.merges.is_empty() {
    next == old next and make never returned _
  } else {
    merging.merge_down returned _ and is_left_by_last_merge(next)
  }

  var merges = List<Merge>()
  while agenda.choose(next) is some(merge) {
    invariant next.is_well_formed() and next.policy == old next.policy
    invariant agenda.follows(old agenda)
    invariant if merges.is_empty() {
      next == old next and make never called
    } else {
      merging.merge_down returned _ and is_left_by_last_merge(next)
    }

    make(db, edit next, merge) catch e {
      agenda.failed[merge.number] = "{e}"
      if e is not io.Error { reason: :full, .. } { _ = report.setbacks.push_unique("{e}") }
      return Batch { merges, ends_in_failure: true }
    }

    merges.push(merge)
    agenda.bytes_left = agenda.bytes_left.map(bytes => bytes - merge.cost)
    if merges.sum(each => each.cost) >= agenda.bytes_per_save { break }
  }

  Batch { merges }
}

// Plans afresh, since a long run has to see what comes due meanwhile. Returns the best merge that
// hasn't failed and that fits the budget.
fn Agenda.choose(edit self, state: Manifest) -> Merge? {
  @goal.now = policy.now()
  @needed = planner.plan(state.policy, state.tree, @goal)
  @needed.first_where(merge => not @failed.has(merge.number) and fits(merge, @bytes_left))
}

fn make(db: Store, edit next: Manifest, merge: Merge) {
  proved require next.is_well_formed()
  claim merging.merge_down(level: merge.level, at: merge.at) called
  claim next.policy == old next.policy and next.is_well_formed()
  claim if fails { next == old next }

  merging.merge_down(db, edit next, merge.level, merge.at)
  if not next.is_sound() {
    panic("a merge lost or stranded an erasure, or disordered a level")
  }
}

fn fits(merge: Merge, left: Int?) -> Bool { left is not some(bytes) or merge.cost <= bytes }

fn explain(agenda: Agenda, edit report: Report) -> Map<Size, Text> {
  proved require every merge in agenda.needed {
    agenda.failed.has(merge.number) or agenda.bytes_left is not none
  }

  claim every merge in agenda.needed { result.has(merge.number) }
  claim if agenda.bytes_left is none {
    every number, _ in result { agenda.failed.has(number) }
  }

  claim if agenda.bytes_left is none and report.faults.is_empty() { result.is_empty() }
  claim if agenda.failed.is_empty() { report.faults == old report.faults }

  var reasons = Map<Size, Text>()
  for merge in agenda.needed {
    if agenda.failed.get(merge.number) is some(fault) {
      report.note(fault)
      reasons[merge.number] = fault
    } else if agenda.bytes_left is some(bytes) {
      report.postponed += 1
      name = tree.run_name(merge.level, merge.number)
      reasons[merge.number] =
        "merging {name} takes {merge.cost} bytes, and the budget has {bytes} left"
    }
  }

  reasons
}

// Returns the reason for each cleared erasure that's left without a receipt, by its number.
fn issue_receipts(edit db: Store, edit report: Report) -> Map<Int, Text> {
  claim every marker in db.manifest.cleared { result.has(marker.erasure.number) }
  claim every receipts.issue(_) returned issued { report.receipts == issued.receipts }
  claim if report.faults.is_empty() { result.is_empty() and (old report.faults).is_empty() }
  claim report.faults == old report.faults or old db.is_in_doubt or met_a_fault()
  claim db.manifest.tree == old db.manifest.tree and db.manifest.policy == old db.manifest.policy

  // This is reported even if the run then fails, since the next one may find the file mended.
  if not db.manifest.cleared.is_empty() {
    receipts.check_size(db) catch e { report.note("{e}") }
  }

  issued = if db.is_in_doubt {
    receipts.withhold_all(db, "the run stopped when the manifest couldn't be replaced")
  } else {
    receipts.issue(edit db) catch e { receipts.withhold_all(db, "{e}") }
  }

  report.receipts = issued.receipts
  for _, why in issued.withheld { report.note(why) }
  issued.withheld
}

// This frees space as the run goes. Receipts sweep again, and don't rely on it.
fn sweep(db: Store, edit report: Report) {
  _ = db.sweep() catch e { report.note("{e}") }
}

fn Report.note(edit self, fault: Str) { _ = @faults.push_unique(fault) }

fn Report.drop_setbacks_that_became_faults(edit self) {
  @setbacks.retain(setback => not @faults.any(fault => fault.contains(setback)))
}

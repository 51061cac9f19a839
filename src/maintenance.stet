// Makes the merges that the planner asks for, issues the receipts that they earn, and explains each
// erasure that's late. A merge that can't be made doesn't hold up the others.
import ./delays { Waiting }
import ./merging
import ./planner { DaysAhead, Goal, Merge }
import ./policy { Instant }
import ./receipts { Receipt }
import ./store { Store }
import ./tree

pub data Request {
  ahead: DaysAhead = 0,
  budget: Size? = none,  // the most bytes to rewrite
  wanted: Set<Int> = Set(),
}

pub data Late { waiting: Waiting, why: Text }

pub data Report {
  as_of: Instant,  // when the run last looked for work
  merges: List<Merge> = [],
  receipts: List<Receipt> = [],
  late: List<Late> = [],
  postponed: Size = 0,  // the merges that the budget didn't allow
  faults: List<Text> = [],
}

pub fn run(edit db: Store, request: Request) -> Report {
  // The erasures that it calls late are just those that are due and still have no receipt.
  claim result.late.map(late => late.waiting) == delays.due_by(db.manifest, result.as_of)

  var report = Report { as_of: policy.now() }
  db.measure_log() catch e { report.note("{e}") }
  sweep(db, edit report)
  unmerged = merge_all(edit db, request, edit report)
  withheld = issue_receipts(edit db, edit report)

  report.late = delays.due_by(db.manifest, report.as_of).map(waiting => {
    why = if waiting.holder is some(holder) {
      unmerged.get(holder.number)
    } else {
      withheld.get(waiting.erasure.number)
    }

    Late { waiting, why: why else panic("whatever is due was either done or given a reason") }
  })

  report
}

// Returns the reason for each merge that's still needed, by the number of its run.
fn merge_all(edit db: Store, request: Request, edit report: Report) -> Map<Size, Text> {
  var failed = Map<Size, Text>()
  var is_worth_retrying = false
  var left = request.budget else Int.max_value()
  var goal = Goal { now: report.as_of, ahead: request.ahead, wanted: request.wanted }
  loop {
    // A long run has to see what comes due meanwhile.
    goal.now = policy.now()
    report.as_of = goal.now
    needed = planner.plan(db.manifest.policy, db.manifest.tree, goal)
    merge = needed.first_where(each => not failed.has(each.number) and each.cost <= left) else {
      if not is_worth_retrying { return explain(needed, failed, left, edit report) }
      failed.clear()
      is_worth_retrying = false
      continue
    }

    {
      merging.merge_down(edit db, merge.level, merge.at)
      report.merges.push(merge)
      left -= merge.cost

      // This may have freed the space that an earlier merge lacked.
      is_worth_retrying = not failed.is_empty()
    } catch e {
      if db.is_in_doubt {
        report.note("{e}")
        return Map.of(needed, each => (each.number, "{e}"))
      }

      failed[merge.number] = "{e}"
    }

    sweep(db, edit report)
  }
}

fn explain(
  needed: [Merge],
  failed: Map<Size, Text>,
  left: Int,
  edit report: Report,
) -> Map<Size, Text> {
  var reasons = Map<Size, Text>()
  for merge in needed {
    if failed.get(merge.number) is some(fault) {
      report.note(fault)
      reasons[merge.number] = fault
    } else {
      report.postponed += 1
      name = tree.run_name(merge.level, merge.number)
      reasons[merge.number] =
        "merging {name} takes {merge.cost} bytes, and the budget has {left} left"
    }
  }

  reasons
}

// Returns the reason for each cleared erasure that's left without a receipt, by its number.
fn issue_receipts(edit db: Store, edit report: Report) -> Map<Int, Text> {
  issued = if db.is_in_doubt {
    receipts.withhold_all(db, "the run stopped when the manifest couldn't be replaced")
  } else {
    receipts.issue(edit db) catch e { receipts.withhold_all(db, "{e}") }
  }

  report.receipts = issued.receipts
  for _, why in issued.withheld { report.note(why) }
  issued.withheld
}

// This frees space as the run goes. Receipts sweep again, and don't rely on it.
fn sweep(db: Store, edit report: Report) {
  _ = db.sweep() catch e { report.note("{e}") }
}

fn Report.note(edit self, fault: Str) { _ = @faults.push_unique(fault) }

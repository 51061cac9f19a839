// Makes the merges that the planner asks for. One that fails doesn't hold up the others.
import ./merging
import ./planner { Goal, Merge }
import ./policy
import ./store { Store }

pub data Report {
  merges: List<Merge> = [],
  // What went wrong, in words for the user.
  faults: List<Text> = [],
}

pub fn run(edit db: Store) -> Report {
  var report = Report {}, failed = Map<Size, Text>(), is_worth_retrying = false
  db.measure_log() catch e { report.note("{e}") }
  sweep(db, edit report)
  loop {
    needed = planner.plan(db.manifest.policy, db.manifest.tree, Goal { now: policy.now() })
    merge = needed.first_where(each => not failed.has(each.number)) else {
      if not is_worth_retrying { break }
      failed.clear()
      is_worth_retrying = false
      continue
    }

    {
      merging.merge_down(edit db, merge.level, merge.at)
      report.merges.push(merge)

      // This may have freed the space that an earlier merge lacked.
      is_worth_retrying = not failed.is_empty()
    } catch e {
      failed[merge.number] = "{e}"
      if db.is_in_doubt { break }
    }

    sweep(db, edit report)
  }

  for _, fault in failed { report.note(fault) }
  report
}

fn sweep(db: Store, edit report: Report) {
  _ = db.sweep() catch e { report.note("{e}") }
}

fn Report.note(edit self, fault: Str) { _ = @faults.push_unique(fault) }

// Decides which merges are needed, and in what order. It looks only at the manifest.
import ./entries { Erasure }
import ./policy { Instant, Policy, day }
import ./tree { Run, Tree }

pub type DaysAhead = Int where 0 <= it <= 36_500

pub data Goal {
  now: Instant,
  ahead: DaysAhead = 0,      // also do the work that comes due in this many days
  wanted: Set<Int> = Set(),  // erasures to finish now, whatever their deadlines
}

pub fn Goal.horizon(self) -> Int { @now + @ahead * day }

// Why a merge is needed: an erasure has to be finished, a marker has used up its allowance, it
// will do so in the days ahead, or the level is over its capacity.
pub table Urgency | rank: Int {
  due             | 0
  overdue         | 1
  early           | 2
  crowded         | 3
}

pub data Merge {
  level: Size,
  at: Size,
  number: Size,
  urgency: Urgency,
  markers: Size,
  cost: Int,   // the bytes to rewrite
  gain: Gain,  // the markers that it moves, or if it's only crowded, the bytes
}

type Gain = Int where it >= 1

// Dividing each cost by its gain would round, and so let a worse merge tie with a better one.
fn Merge.goes_before(self, other: Merge) -> Bool {
  if @urgency != other.urgency { return @urgency.rank < other.urgency.rank }
  i128(@cost) * other.gain < i128(other.cost) * @gain
}

fn is_due(promise: Policy, erasure: Erasure, goal: Goal) -> Bool {
  promise.deadline(erasure.requested) <= goal.now or goal.wanted.has(erasure.number)
}

// An erasure that seems to come from the future was dated by a wrong clock, or is being judged by
// one. Its true age is unknown, so it doesn't wait.
fn is_overdue(promise: Policy, level: Size, erasure: Erasure, goal: Goal) -> Bool {
  require level < promise.depth

  promise.leave_by(level, erasure.requested) <= goal.now or erasure.requested > goal.now
}

fn is_overdue_soon(promise: Policy, level: Size, erasure: Erasure, goal: Goal) -> Bool {
  require level < promise.depth

  promise.leave_by(level, erasure.requested) <= goal.horizon()
}

// What a merge of this run has to be called, if there is one.
spec fn label_for(promise: Policy, level: Int, run: Run, goal: Goal) -> Urgency {
  if any marker in run.markers {
    marker.erasure.requested + promise.days * 86_400 <= goal.now
      or goal.wanted.has(marker.erasure.number)
  } {
    :due
  } else if any marker in run.markers {
    marker.erasure.requested + promise.allowances_through(level) <= goal.now
      or goal.now < marker.erasure.requested
  } {
    :overdue
  } else if any marker in run.markers {
    marker.erasure.requested + promise.allowances_through(level) <= goal.now + goal.ahead * 86_400
  } {
    :early
  } else {
    :crowded
  }
}

// The size of a run, and of each one below it that shares some of its range.
spec fn bytes_rewritten(run: Run, below: [Run]) -> Int {
  run.size
    + below.sum(other => if tree.intersects(other, run.first, run.last) { other.size } else { 0 })
}

// Whether a merge names a run above the bottom, and has that run's true label and figures.
pub spec fn is_accurate(merge: Merge, promise: Policy, layout: Tree, goal: Goal) -> Bool {
  merge.level < promise.depth
    and layout.levels.size == promise.depth + 1
    and layout.levels[merge.level].get(merge.at) is some(run)
    and merge.number == run.number
    and merge.urgency == label_for(promise, merge.level, run, goal)
    and merge.markers == run.markers.size
    and (not layout.is_ordered()
      or merge.cost == bytes_rewritten(run, layout.levels[merge.level + 1]))
}

fn urgency_of(promise: Policy, level: Size, run: Run, goal: Goal) -> Urgency? {
  require level < promise.depth
  claim (result else :crowded) == label_for(promise, level, run, goal) and result != :crowded

  if run.markers.any(marker => is_due(promise, marker.erasure, goal)) { return :due }
  if run.markers.any(marker => is_overdue(promise, level, marker.erasure, goal)) { return :overdue }
  if run.markers.any(marker => is_overdue_soon(promise, level, marker.erasure, goal)) {
    return :early
  }

  none
}

fn merge_of(layout: Tree, level: Size, at: Size, urgency: Urgency) -> Merge {
  proved require level + 1 < layout.levels.size and at < layout.levels[level].size
  claim if layout.is_ordered() {
    result.cost == bytes_rewritten(layout.levels[level][at], layout.levels[level + 1])
  }

  run = layout.levels[level][at]
  below = layout.levels[level + 1]
  (start, end) = tree.overlap(below, run.first, run.last)
  cost = run.size + below[start..end].sum(target => target.size)
  gain = if urgency is :crowded { max(run.size, 1) } else { run.markers.size }
  Merge { level, at, number: run.number, urgency, markers: run.markers.size, cost, gain }
}

// Whether an erasure in this run is within the margin of its deadline, or past it.
pub spec fn is_running_out(promise: Policy, run: Run, now: Int) -> Bool {
  any marker in run.markers {
    marker.erasure.requested + promise.days * 86_400 - promise.margin_hours * 3600 <= now
  }
}

pub spec fn is_planned(merges: [Merge], level: Int, at: Int) -> Bool {
  any merge in merges {
    merge.level == level and merge.at == at and merge.urgency is not :crowded
  }
}

// How urgent a merge is today, however far ahead the run looks.
spec fn rank_today(merge: Merge, promise: Policy, layout: Tree, goal: Goal) -> Int {
  run = layout.levels.get(merge.level)?.get(merge.at) else return Urgency.crowded.rank
  label_for(promise, merge.level, run, Goal { ..goal, ahead: 0 }).rank
}

// Every merge that's needed now, the best first. After one is made, the rest are out of date.
pub fn plan(promise: Policy, layout: Tree, goal: Goal) -> List<Merge> {
  require layout.levels.size == promise.depth + 1

  // No erasure that's running out of time is overlooked, wherever its marker is.
  claim every level in 0..promise.depth {
    every at, run in layout.levels[level] {
      if is_running_out(promise, run, goal.now) { is_planned(result, level, at) }
    }
  }

  // Nor is any other marker that's due or overdue, and each merge's label and figures are true.
  claim every level in 0..promise.depth {
    every at, run in layout.levels[level] {
      label_for(promise, level, run, goal) is :crowded or is_planned(result, level, at)
    }
  }

  claim every merge in result { is_accurate(merge, promise, layout, goal) }

  // Overdue markers go first, and among equals the merge that rewrites least for each of them.
  claim every i, first in result {
    every later in result[i..] {
      first.urgency.rank < later.urgency.rank
        or (first.urgency == later.urgency and first.cost * later.gain <= later.cost * first.gain)
    }
  }

  // Work that could wait never gets ahead of work that can't, and so can't use up its budget.
  claim every i, first in result {
    every later in result[i..] {
      rank_today(first, promise, layout, goal) <= rank_today(later, promise, layout, goal)
    }
  }

  claim every merge in result {
    if merge.urgency is not :crowded { merge.gain == merge.markers }
  }

  var merges = List<Merge>()
  for level in 0..promise.depth { merges.append(needed_in(promise, layout, level, goal)) }

  merges.sort_with((first, second) => first.goes_before(second))
  merges
}

fn needed_in(promise: Policy, layout: Tree, level: Size, goal: Goal) -> List<Merge> {
  require level < promise.depth and layout.levels.size == promise.depth + 1
  claim every at, run in layout.levels[level] {
    label_for(promise, level, run, goal) is :crowded or is_planned(result, level, at)
  }

  claim every merge in result { is_accurate(merge, promise, layout, goal) }
  claim every merge in result {
    if merge.urgency is not :crowded { merge.gain == merge.markers }
  }

  runs = layout.levels[level]
  is_crowded = runs.sum(run => run.size) > promise.capacity(level)
  var merges = List<Merge>()
  for at, run in runs {
    if urgency_of(promise, level, run, goal) is some(urgency) {
      merges.push(merge_of(layout, level, at, urgency))
    } else if is_crowded {
      merges.push(merge_of(layout, level, at, :crowded))
    }
  }

  merges
}

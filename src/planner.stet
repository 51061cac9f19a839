// Decides which merges are needed, and in what order. It looks only at the manifest.
import ./policy { Policy }
import ./tree { Run, Tree }

pub data Merge {
  level: Size,
  at: Size,
  number: Size,
  cost: Int,   // the bytes to rewrite
  price: Int,  // the bytes to rewrite for each KiB that's moved
}

// Every merge that's needed now, the best first. After one is made, the rest are out of date.
pub fn plan(policy: Policy, layout: Tree) -> List<Merge> {
  var merges = List<Merge>()
  for level in 0..policy.depth {
    runs = layout.levels[level]
    if runs.sum(run => run.size) <= policy.capacity(level) { continue }
    for at, run in runs {
      cost = cost_of(run, layout.levels[level + 1])
      price = cost * 1024 / max(run.size, 1)
      merges.push(Merge { level, at, number: run.number, cost, price })
    }
  }

  merges.sort_by(merge => merge.price)
  merges
}

fn cost_of(run: Run, below: [Run]) -> Int {
  (start, end) = tree.overlap(below, run.first, run.last)
  run.size + below[start..end].sum(target => target.size)
}

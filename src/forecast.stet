// Forecasts the work of daily maintenance runs, supposing that nothing more is written. It runs the
// real planner on a copy of the levels, and estimates each merge's files without reading any.
import ./manifest { Manifest }
import ./planner { DaysAhead, Goal, Merge }
import ./policy { Instant, Policy, day }
import ./tree { Marker, Run, Tree }

pub data Step {
  time: Instant,
  merge: Merge,
  finished: Size,  // the erasures that it should finish
}

// Runs that don't exist yet are numbered from the manifest's `next_file`.
pub fn steps(state: Manifest, now: Instant, days: DaysAhead) -> List<Step> {
  var layout = copy state.tree, next_file = state.next_file, found = List<Step>()
  for ahead in 0..=days {
    time = now + ahead * day
    while planner.plan(state.policy, layout, Goal { now: time }).first() is some(merge) {
      finished = pretend_to_merge(state.policy, edit layout, merge, edit next_file)
      found.push(Step { time, merge, finished })
    }
  }

  found
}

fn pretend_to_merge(
  promise: Policy,
  edit layout: Tree,
  merge: Merge,
  edit next_file: Size,
) -> Size {
  level = merge.level + 1
  source = layout.levels[merge.level].remove(merge.at)
  (start, end) = tree.overlap(layout.levels[level], source.first, source.last)
  targets = copy layout.levels[level][start..end]

  var whole = source
  for target in targets {
    whole.size += target.size
    whole.record_count += target.record_count
    whole.markers.extend(target.markers)
    if target.first < whole.first { whole.first = target.first }
    if whole.last < target.last { whole.last = target.last }
  }

  marker_count = whole.markers.size
  whole.markers.retain(marker => not layout.is_clear_below(level, marker.key))
  whole.markers.sort_by(marker => marker.key[..])

  below: [Run] = if level < promise.depth { layout.levels[level + 1] } else { [] }
  pieces = split(whole, likely_cuts(promise, whole, targets, below), edit next_file)
  layout.splice(level, start, end, pieces)
  marker_count - whole.markers.size
}

// The keys at which the merge's files are likely to end, apart from the last. Thinly spread entries
// get a file for each one below them, and otherwise files are about as wide as they were.
fn likely_cuts(promise: Policy, whole: Run, targets: [Run], below: [Run]) -> List<List<u8>> {
  (start, end) = tree.overlap(below, whole.first, whole.last)
  is_thin = whole.record_count + whole.markers.size < end - start
  groups = below[start..end].chunks(if is_thin { 1 } else { 2 * promise.fanout }).list()
  var cuts = if groups.size > targets.size {
    groups.map(group => copy group[group.size - 1].last)
  } else {
    targets.map(target => copy target.last)
  }

  _ = cuts.pop()
  cuts
}

// Shares a run's bytes evenly among its pieces, and gives each piece the markers in its range.
fn split(whole: Run, cuts: [List<u8>], edit next_file: Size) -> List<Run> {
  count = cuts.size + 1
  var pieces = List<Run>(), markers: [Marker] = whole.markers
  for at in 0..count {
    first = if at == 0 { copy whole.first } else { cuts[at - 1] + [0] }
    last = if at == cuts.size { copy whole.last } else { copy cuts[at] }
    held = markers[..markers.partition_point(marker => marker.key <= last)]
    markers = markers[held.size..]
    record_count = whole.record_count * (at + 1) / count - whole.record_count * at / count
    if record_count == 0 and held.is_empty() { continue }

    var piece = Run {
      number: next_file,
      size: whole.size / count,
      first,
      last,
      markers: held,
      record_count,
    }

    if record_count == 0 {
      (piece.first, piece.last) = (held[0].key, held[held.size - 1].key)
    }

    pieces.push(piece)
    next_file += 1
  }

  pieces
}

// The erasures that have no receipt yet, and the files that they're waiting for.
import ./entries { Erasure }
import ./manifest { Manifest }
import ./tree { Marker }

pub data Waiting {
  erasure: Erasure,
  // The run that has its marker, or none if that's been merged away.
  holder: Holder?,
  // What has to be rewritten: the marker's own file, and each deeper one that covers its key.
  files: List<Text>,
}

pub data Holder { level: Size, number: Size }

spec fn is_due(state: Manifest, erasure: Erasure, time: Int) -> Bool {
  erasure.requested + state.policy.days * 86_400 <= time
}

spec fn lists(found: [Waiting], erasure: Erasure) -> Bool {
  any waiting in found { waiting.erasure == erasure }
}

spec fn has_marker(markers: [Marker], erasure: Erasure) -> Bool {
  any marker in markers { marker.erasure == erasure }
}

spec fn is_open(state: Manifest, waiting: Waiting) -> Bool {
  holder = waiting.holder else return has_marker(state.cleared, waiting.erasure)
  state.tree.levels.get(holder.level) is some(runs) and any run in runs {
    run.number == holder.number and has_marker(run.markers, waiting.erasure)
  }
}

// The open erasures whose deadlines are at or before this time, in order of their numbers.
pub fn due_by(state: Manifest, time: Int) -> List<Waiting> {
  // None is left out, wherever it has got to, and none is called late before its deadline.
  claim every runs in state.tree.levels {
    every run in runs {
      every marker in run.markers {
        if is_due(state, marker.erasure, time) { lists(result, marker.erasure) }
      }
    }
  }

  claim every marker in state.cleared {
    if is_due(state, marker.erasure, time) { lists(result, marker.erasure) }
  }

  claim every waiting in result { is_due(state, waiting.erasure, time) }

  // Each is open, and is where it's said to be.
  claim every waiting in result { is_open(state, waiting) }

  var found = List<Waiting>()
  for level, runs in state.tree.levels {
    for run in runs {
      add_due(edit found, state, run.markers, Holder { level, number: run.number }, time)
    }
  }

  add_due(edit found, state, state.cleared, none, time)
  found.sort_by(waiting => waiting.erasure.number)
  found
}

fn add_due(
  edit found: List<Waiting>,
  state: Manifest,
  markers: [Marker],
  holder: Holder?,
  time: Int,
) {
  claim every waiting in old found { found.has(waiting) }
  claim every marker in markers {
    if is_due(state, marker.erasure, time) { lists(found, marker.erasure) }
  }

  claim every waiting in found {
    (old found).has(waiting)
      or (is_due(state, waiting.erasure, time)
        and waiting.holder == holder
        and has_marker(markers, waiting.erasure))
  }

  for marker in markers {
    if state.policy.deadline(marker.erasure.requested) > time { continue }
    found.push(Waiting {
      erasure: marker.erasure,
      holder,
      files: files_for(state, holder, marker.key),
    })
  }
}

fn files_for(state: Manifest, holder: Holder?, key: [u8]) -> List<Text> {
  claim if state.tree.is_ordered() and holder is some(Holder { level, number }) {
    result.has(tree.run_name(level, number)) and every below in level + 1..state.tree.levels.size {
      every run in state.tree.levels[below] {
        if tree.intersects(run, key, key) { result.has(tree.data_name(run.number)) }
      }
    }
  }

  Holder { level, number } = holder else return [manifest.name]
  var files: List<Text> = [tree.run_name(level, number)]
  for runs in state.tree.levels[level + 1..] {
    if tree.covering(runs, key) is some(at) { files.push(tree.data_name(runs[at].number)) }
  }

  files
}

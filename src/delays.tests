import ./policy { Policy, day }
import ./samples { marked, run_of }
import ./tree { Tree }

test "an erasure is late from its deadline on, and waits for the files that cover its key" {
  state = Manifest {
    policy: Policy { days: 9, margin_hours: 48, depth: 3, fanout: 2, file_size: 100 },
    tree: Tree {
      levels: [
        [marked(run_of(4, "c", "c"), [1])],
        [run_of(3, "d", "z")],
        [marked(run_of(2, "a", "e"), [0])],
        [run_of(1, "c", "z")],
      ],
    },
    cleared: marked(run_of(5, "x", "x"), [1]).markers,
  }

  expect due_by(state, 9 * day - 1).is_empty()
  expect due_by(state, 9 * day).map(waiting => waiting.erasure.number) == [200]
  expect due_by(state, 9 * day + 1).map(waiting => waiting.files.join(" "))
    == ["000002.data", "000004.log 000002.data 000001.data", "manifest"]
}

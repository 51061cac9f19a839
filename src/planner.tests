import ./samples { marked, run_of }

// Its allowances end after 1, 3 and 7 days.
const small = Policy { days: 9, margin_hours: 48, depth: 3, fanout: 2, file_size: 100 }

test "only a level that's over its capacity is merged, where that rewrites least" {
  below = [run_of(4, "a", "b", 300), run_of(5, "e", "f", 50)]
  full = [run_of(1, "a", "b"), run_of(2, "c", "d")]
  expect plan(small, Tree { levels: [[], full, below, []] }, Goal { now: 0 }).is_empty()

  crowded = Tree { levels: [[], full + [run_of(3, "e", "f")], below, []] }
  expect plan(small, crowded, Goal { now: 0 }).map(merge => (merge.number, merge.cost))
    == [(2, 100), (3, 150), (1, 400)]
}

fn order(layout: Tree, goal: Goal) -> Text {
  plan(small, layout, goal).map(merge => "{merge.number} {merge.urgency.name}").join(", ")
}

test "a marker waits out its level's allowance, and no longer" {
  layout = Tree { levels: [[], [marked(run_of(1, "a", "b"), [0])], [], []] }
  expect order(layout, Goal { now: 3 * day - 1 }) == ""
  expect order(layout, Goal { now: 3 * day }) == "1 overdue"
  expect order(layout, Goal { now: day, ahead: 2 }) == "1 early"
  expect order(layout, Goal { now: day - 1, ahead: 2 }) == ""
  expect order(layout, Goal { now: 9 * day }) == "1 due"
  expect order(layout, Goal { now: 0, wanted: Set.of([100]) }) == "1 due"
  expect order(layout, Goal { now: -1 }) == "1 overdue"
}

test "overdue files go first, by erasures per byte, unless one has reached its deadline" {
  upper = [
    run_of(1, "a", "b"),
    marked(run_of(2, "c", "d"), [day]),
    marked(run_of(3, "e", "f"), [day, day, day, day]),
    marked(run_of(4, "g", "h"), [0, day]),
  ]

  layout = Tree { levels: [[], upper, [run_of(5, "e", "e", 100), run_of(6, "h", "i", 300)], []] }
  expect order(layout, Goal { now: 4 * day }) == "3 overdue, 2 overdue, 4 overdue, 1 crowded"
  expect order(layout, Goal { now: 9 * day }) == "4 due, 3 overdue, 2 overdue, 1 crowded"
}

test "the better of two merges goes first, even by less than a byte for each marker" {
  upper = [marked(run_of(1, "a", "b", 21), [0, 0]), marked(run_of(2, "c", "d", 10), [0])]
  expect order(Tree { levels: [[], upper, [], []] }, Goal { now: 3 * day })
    == "2 overdue, 1 overdue"
}

import ./samples { run_of }

const small = Policy { days: 9, margin_hours: 48, depth: 3, fanout: 2, file_size: 100 }

test "only a level that's over its capacity is merged, where that rewrites least" {
  below = [run_of(4, "a", "b", 300), run_of(5, "e", "f", 50)]
  full = [run_of(1, "a", "b"), run_of(2, "c", "d")]
  expect plan(small, Tree { levels: [[], full, below, []] }).is_empty()

  crowded = Tree { levels: [[], full + [run_of(3, "e", "f")], below, []] }
  expect plan(small, crowded).map(merge => (merge.number, merge.cost))
    == [(2, 100), (3, 150), (1, 400)]
}

import ./samples { run_of }

test "finds the runs that a range or a key touches" {
  runs = [run_of(1, "b", "d"), run_of(2, "f", "f"), run_of(3, "h", "k")]
  expect overlap(runs, "d", "h") == (0, 3)
  expect overlap(runs, "e", "g") == (1, 2)
  expect overlap(runs, "e", "e") == (1, 1)
  expect overlap(runs, "x", "z") == (3, 3)
  expect ["a", "b", "e", "f", "k", "l"].map(key => covering(runs, key))
    == [none, some(0), none, some(1), some(2), none]
}

test "a marker is needed while any deeper level covers its key" {
  tree = Tree { levels: [[], [run_of(1, "a", "z")], [], [run_of(2, "c", "e")]] }
  expect tree.is_sound()
  expect not tree.is_clear_below(1, "d")
  expect tree.is_clear_below(1, "f") and tree.is_clear_below(3, "d")
}

test "runs that share a key are not sound" {
  expect not Tree { levels: [[run_of(1, "a", "c"), run_of(2, "c", "e")]] }.is_sound()
}

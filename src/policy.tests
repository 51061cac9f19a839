const month = Policy { days: 32, margin_hours: 48, depth: 4, fanout: 8, file_size: 1000 }

test "allowances double, and end a margin before the deadline" {
  expect [0, 1, 2, 3].map(level => month.leave_by(level, 0))
    == [2 * day, 6 * day, 14 * day, 30 * day]
  expect month.deadline(5) == 32 * day + 5
}

test "a margin that's longer than the promise leaves no allowance" {
  expect Policy { ..month, days: 1 }.leave_by(3, 77) == 77
}

test "a marker never has to leave a deeper level sooner" (policy: Policy, requested: Instant) {
  for level in 1..policy.depth {
    expect policy.leave_by(level - 1, requested) <= policy.leave_by(level, requested)
    expect policy.capacity(level) == policy.capacity(level - 1) * policy.fanout
  }
}

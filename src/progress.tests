// Following requests, through the real main on a simulated machine.
import server/scenarios { CommandResult, move_clock, remove_file, run_command, write_file }
import ./scenes { contents_of, damage, numbers, ok, received_march_1, refused, with_buried_records }

const wrong_clock =
  "erasure: warning: the clock was wrong: 1 receipt is dated before its erasure was requested\n"

test "requests are listed in the order that they were first entered" with scenarios {
  with_buried_records(() => {
    expect ok("requests") == ""
    _ = ok("request Z person-00") + ok("request A person-01") + ok("request M person-01")
    _ = ok("request Z person-02")
    z = "request Z is open: {received_march_1}, 0 of 2 gone\n"
    a = "request A is open: {received_march_1}, 0 of 1 gone\n"
    m = "request M is open: {received_march_1}, 0 of 1 gone\n"
    expect ok("requests") == z + a + m and ok("requests M Z M") == z + m
    expect run_command("db requests A {each("B", "a", "A_")}") == refused(1, "no such request")
  })
}

test "a request is done with its last receipt, and on time up to its deadline" with scenarios {
  with_buried_records(() => {
    // Storing a key again finishes its erasure.
    _ = ok("request A person-00 person-03") + ok("put person-03 newcomer")
    (delay, word, ending) = each(
      (-1s, "open", "2027-03-31T08:59:59Z, on time"),
      (0s, "late", "2027-03-31T09:00:00Z, on time"),
      (1s, "late", "2027-03-31T09:00:01Z, after its deadline"),
    )

    move_clock(30 * 24h + delay)
    expect ok("requests") == "request A is {word}: {received_march_1}, 1 of 2 gone\n"
    _ = ok("maintain")
    move_clock(24h)
    expect ok("requests") == "request A is done: {received_march_1}, 2 of 2 gone by {ending}\n"

    _ = run_command("db request A person-03")
    expect ok("requests") == "request A is late: {received_march_1}, 2 of 3 gone\n"
  })
}

test "requests that share an erasure are each judged by their own deadline" with scenarios {
  with_buried_records(() => {
    _ = ok("request A person-00")
      + run_command("db request B person-00 --received 2027-01-01").stdout
    _ = ok("maintain")
    gone = "1 of 1 gone by 2027-03-01T09:00:00Z"
    expect ok("requests") == """
      request A is done: {received_march_1}, {gone}, on time
      request B is done: received 2027-01-01T00:00:00Z, due by 2027-01-31T00:00:00Z, {gone}, after its deadline

      """
  })
}

test "a lost receipt leaves just its own requests unproven, until it's restored" with scenarios {
  with_buried_records(() => {
    _ = ok("request A person-00") + ok("request B person-00") + ok("maintain --ahead 30")
    _ = ok("request A person-01") + ok("request C person-01") + ok("maintain --ahead 30")
    _ = ok("request B person-02")
    (good, listing) = (contents_of("receipts"), ok("requests"))
    a = "request A is unproven: {received_march_1}, 2 of 2 gone\n"
    b = "request B is open: {received_march_1}, 1 of 2 gone\n"
    c = "request C is done: {received_march_1}, 1 of 1 gone by 2027-03-01T09:00:00Z, on time\n"

    damage("receipts")
    expect run_command("db requests")
      == CommandResult { ..refused(3, "receipts is damaged"), stdout: a + b + c }
    expect ok("requests B C") == b + c

    remove_file("db/receipts")
    ran = run_command("db requests")
    expect ran.exit_code == 3
    expect ran.stdout == "{a}{b}request C is unproven: {received_march_1}, 1 of 1 gone\n"

    write_file("db/receipts", good)
    expect ok("requests") == listing
  })
}

// The first two words of each line.
fn heads(printed: Str) -> Text {
  printed.lines().map(line => Text(line.cut(':').0.cut_text(" is ").0)).join(", ")
}

test "receipts lists one request's erasures, with its other filters too" with scenarios {
  with_buried_records(() => {
    _ = ok("request A person-00") + ok("maintain --ahead 30") + ok("erase person-01")
    _ = ok("request B person-02") + ok("request A person-02 person-03")
    expect heads(ok("receipts --request A")) == "receipt 1, open 3, open 4"
    expect heads(ok("receipts --request A --open")) == "open 3, open 4"
    expect heads(ok("receipts --request A 4 2 1")) == "receipt 1, open 4"
    expect ok("receipts --request B 1") == ""
    expect run_command("db receipts --request C") == refused(1, "no such request")

    damage("receipts")
    ran = run_command("db receipts --request A")
    expect ran.exit_code == 3 and heads(ran.stdout) == "lost 1, open 3, open 4"
    expect heads(ok("receipts --request B")) == "open 3"
  })
}

test "maintain prints the late requests after the late erasures" with scenarios {
  with_buried_records(() => {
    _ = ok("request B person-00 person-03") + ok("request A person-00") + ok("request C person-03")
    move_clock(24h)
    _ = ok("request D person-00")
    damage("000011.data")
    move_clock(29 * 24h)
    ran = run_command("db maintain")
    expect ran.exit_code == 4
    expect ran.stdout.lines().last_items(4).join("\n") == """
      late 1: requested 2027-03-01T09:00:00Z, due by 2027-03-31T09:00:00Z, delayed by 000017.data 000011.data: 000011.data is damaged
      request B is late: {received_march_1}, 1 of 2 gone
      request A is late: {received_march_1}, 0 of 1 gone
      2027-03-31T09:00:00Z: 3 merges, 1 receipt, 1 still open, 1 late
      """
  })
}

test "a receipt that's dated before its request says that the clock was wrong" with scenarios {
  with_buried_records(() => {
    _ = run_command("db request D person-00 --received 2026-01-01")
    move_clock(-730 * 24h)
    ran = run_command("db maintain")
    move_clock(730 * 24h)

    dates = "2026-01-01T00:00:00Z, due by 2026-01-31T00:00:00Z"
    ending = "2025-03-01T09:00:00Z, but the clock was wrong\n"
    receipt = "receipt 1: requested {dates}, gone {ending}"
    expect ran.exit_code == 0 and ran.stdout.contains(receipt) and ok("receipts") == receipt
    expect ran.stderr == wrong_clock
    expect ok("requests") == "request D is done: received {dates}, 1 of 1 gone by {ending}"
    _ = ok("maintain")
  })
}

test "maintain warns of a receipt that's dated even a second before its request" with scenarios {
  with_buried_records(() => {
    _ = ok("request A person-00")
    (delay, stderr) = each((-1s, wrong_clock), (0s, ""))
    move_clock(delay)
    ran = run_command("db maintain --ahead 30")
    expect ran.exit_code == 0 and numbers(ran.stdout, "receipt") == [1] and ran.stderr == stderr
  })
}

test "one such receipt is enough for its request, unless another came after the deadline"
    with scenarios {
  with_buried_records(() => {
    _ = ok("request A person-00")
    move_clock(-1s)
    expect run_command("db maintain").stdout.contains("08:59:59Z, but the clock was wrong\n")
    (days, ending) = each((1, "but the clock was wrong"), (31, "after its deadline"))
    move_clock(days * 24h)
    _ = run_command("db request A person-01").stdout + ok("maintain --ahead 30")
    expect ok("requests").ends_with(", {ending}\n")
  })
}

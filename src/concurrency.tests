// Pairs of commands that run at once, through the real main on a simulated machine.
import server/scenarios { check_concurrent }
import ./scenes { ok, with_buried_records }

table Concurrent | arguments: Str {
  put_again      | "db put person-00 newcomer"
  put            | "db put person-01 newer"
  erase          | "db erase person-01"
  maintain       | "db maintain --ahead 30"
  get            | "db get person-01"
  receipts       | "db receipts"
}

test "two commands at once act as if one ran after the other" with scenarios {
  set_time_limit(120s)
  with_buried_records(() => {
    _ = ok("erase person-00")
    (first, second) = (each(Concurrent.all), each(Concurrent.all))
    check_concurrent(first.arguments, second.arguments, reads: ["db scan", "db receipts"])
  })
}

test "a request and another command at once act as if one ran after the other" with scenarios {
  set_time_limit(120s)
  with_buried_records(() => {
    _ = ok("erase person-00")
    request = "db request A --prefixes person- --received 2027-02-20"
    other = each(
      "db put person-09 new",
      "db put A new",
      "db request A person-01",
      "db request B person-01 --received 2027-02-19",
      "db maintain --ahead 30",
    )

    (first, second) = each((request, other), (other, request))
    check_concurrent(first, second, reads: ["db scan", "db receipts", "db requests"])
  })
}

test "a rename and another command at once act as if one ran after the other" with scenarios {
  set_time_limit(120s)
  with_buried_records(() => {
    rename = "db rename person-01 zoe"
    other = each(
      "db put zoe new",
      "db rename person-02 zoe",
      "db rename person-01 ann",
      "db erase person-01",
      "db get zoe",
    )

    (first, second) = each((rename, other), (other, rename))
    check_concurrent(first, second, reads: ["db scan", "db receipts"])
  })
}

import codec
import ./requests { Span }
import ./samples { marked, run_of }

// It has one erasure of each kind: with a marker, merged away, and with a receipt.
fn sound_manifest() -> Manifest {
  Manifest {
    policy: Policy { days: 9, margin_hours: 48, depth: 2, fanout: 2, file_size: 100 },
    tree: Tree { levels: [[], [marked(run_of(2, "a", "c"), [0])], [run_of(3, "a", "z")]] },
    erasure_count: 3,
    cleared: marked(run_of(4, "x", "x"), [0]).markers,
    receipt_count: 1,
  }
}

type Flaw =
  | lost_marker
  | second_receipt
  | stranded_marker
  | overlap
  | missing_level
  | empty_request
  | unknown_erasure

test "a manifest with a good checksum is still refused if it breaks a rule" {
  var state = sound_manifest()
  expect decode(state.encode()) == state

  edit levels = state.tree.levels
  match each(Flaw.all) {
    :lost_marker => levels[1].clear()
    :second_receipt => state.receipt_count += 1
    :stranded_marker => levels.swap(1, 2)
    :overlap => levels[2].push(run_of(5, "z", "z"))
    :missing_level => levels.truncate(2)
    :empty_request => state.requests.push(Request { reference: "A", received: 0 })
    :unknown_erasure => state.requests.push(Request {
      reference: "A",
      received: 0,
      spans: [Span { first: 3, last: 4 }],
    })
  }

  expect decode(state.encode()) is none
}

test "every changed bit is noticed, and so is a manifest that's cut short" {
  saved = sound_manifest().encode()
  for at in 0..saved.size {
    expect decode(saved[..at]) is none
    for bit in 0..8 {
      var changed = copy saved
      changed[at] ^= u8(1 << bit)
      expect decode(changed) is none
    }
  }
}

test "a manifest that was saved before there were requests still opens" {
  saved = codec.from_hex(
    "880333f733bf34843d5e59ef5b3c621af40201851b249f603773c5bdc7db181e041a0000201830080081ad1765a108ec05766bc090f8bbfbc9d0e35af6fcfa000143616e6e43616e6e0000a102451e79a082766bd8b7011bc4ae3f6b43616e6e0060606060000160bd15e8ba"
  ) else panic("it's hex")
  state = decode(saved) else panic("it opens")
  expect state.requests.is_empty() and state.open_erasures().get("ann")?.number == 1
}

// Erasures 1 to 3, of a, b and c, were requested at 50. They're in the log, in a data file and
// merged away.
fn with_open_erasures() -> Manifest {
  var state = Manifest.new(sound_manifest().policy)
  for key in ["a", "b", "c"] { _ = state.begin_erasure(key, 50) }
  state.cleared = state.tree.levels[0][0].markers.split_off(2)
  markers = state.tree.levels[0][0].markers.split_off(1)
  state.tree.levels[1].push(Run { ..run_of(2, "b", "b"), markers })
  state
}

test "an open erasure that joins a request takes the earlier time, wherever its marker is" {
  var state = with_open_erasures()
  (key, number) = each(("a", 1), ("b", 2), ("c", 3))
  received = Instant(each(49, 50, 51))
  expect state.enter("A", received, [copy key.bytes, "d"]).numbers() == [Size(number), 4]

  var expected: List<Instant?> = [none, 50, 50, 50, received]
  expected[number] = min(received, 50)
  expect state.open_times() == expected and state.meets_requests()
  expect decode(state.encode()) == state
}

test "a request that's entered again keeps its place and its time" {
  var state = with_open_erasures()
  _ = state.enter("A", 40, ["a"])
  _ = state.enter("B", 45, ["a", "b"])
  expect state.enter("A", 30, ["a", "b", "d"]).numbers() == [1, 2, 4]
  expect state.requests.map(request => "{request.reference} {request.received}") == ["A 40", "B 45"]
  expect state.open_times() == [none, 40, 40, 50, 40]
}

test "an erasure that's due a second after its request is noticed, wherever its marker is" {
  var state = with_open_erasures()
  _ = state.enter("A", 50, [copy each("a", "b", "c").bytes])
  state.requests[0].received = 49
  expect not state.meets_requests()
}

import ./samples { marked, run_of }

// It has one erasure of each kind: with a marker, merged away, and with a receipt.
fn sound_manifest() -> Manifest {
  Manifest {
    policy: Policy { days: 9, margin_hours: 48, depth: 2, fanout: 2, file_size: 100 },
    tree: Tree { levels: [[], [marked(run_of(2, "a", "c"), [0])], [run_of(3, "a", "z")]] },
    erasure_count: 3,
    cleared: marked(run_of(4, "x", "x"), [0]).markers,
    receipt_count: 1,
  }
}

type Flaw = lost_marker | second_receipt | stranded_marker | overlap | missing_level

test "a manifest with a good checksum is still refused if it breaks a rule" {
  var state = sound_manifest()
  expect decode(state.encode()) == state

  edit levels = state.tree.levels
  match each(Flaw.all) {
    :lost_marker => levels[1].clear()
    :second_receipt => state.receipt_count += 1
    :stranded_marker => levels.swap(1, 2)
    :overlap => levels[2].push(run_of(5, "z", "z"))
    :missing_level => levels.truncate(2)
  }

  expect decode(state.encode()) is none
}

test "every changed bit is noticed, and so is a manifest that's cut short" {
  saved = sound_manifest().encode()
  for at in 0..saved.size {
    expect decode(saved[..at]) is none
    for bit in 0..8 {
      var changed = copy saved
      changed[at] ^= u8(1 << bit)
      expect decode(changed) is none
    }
  }
}

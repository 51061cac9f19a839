import system { FakeDisk }
import ./entries { Erasure }

with Fs, Disk, FileInfo, FileControl = FakeDisk.new()

fn key_of(number: Int) -> Text { "key{number.zero_pad(4)}" }

// Saves a file with the even keys below `limit`, in which key 2 is a marker.
fn saved_run(folder: io.Folder, limit: Int, value: Str) -> Run {
  var builder = Builder.new()
  for number in 0..limit by 2 {
    key = key_of(number)
    body: entries.Body = if number == 2 {
      :marker(Erasure { number: 9, requested: 5 })
    } else {
      :value(value)
    }

    builder.add(Entry { key, body })
  }

  (run, contents) = builder.finish(1)
  folder.save("000001.data", contents)
  run
}

test "a lookup reads one block, and finds just the keys that are there" {
  folder = io.Folder.open_or_create("db")
  run = saved_run(folder, 120, "v".repeat(1000))
  expect run.first == "key0000".bytes and run.last == "key0118".bytes and run.record_count == 59
  expect run.markers.map(marker => marker.erasure.number) == [9]
  expect entries_in(read_all(folder, run)).size == 60
  for number in 0..=120 {
    key = key_of(number)
    blocks = read_range(folder, run, key, key)
    expect blocks.size < block_size + 1100
    expect entries.between(entries_in(blocks), key, key).size
      == Int(number % 2 == 0 and number < 120)
  }
}

test "a range's blocks have every entry in it, wherever its ends fall" {
  folder = io.Folder.open_or_create("db")
  run = saved_run(folder, 14, "v".repeat(block_size / 2))
  for low in 0..=14 {
    for high in low..=14 {
      blocks = read_range(folder, run, key_of(low), key_of(high))
      held = entries_in(blocks).map(entry => entry.key.utf8_lossy())
      expect (every number in low..=high {
        held.has(key_of(number)) or number % 2 == 1 or number == 14
      })
    }
  }
}

test "every changed byte is noticed, and so is an added one" {
  folder = io.Folder.open_or_create("db")
  run = saved_run(folder, 6, "v")
  var contents = folder.read("000001.data")
  at = each(0..=contents.size)
  if at == contents.size { contents.push(0) } else { contents[at] ^= 1 }
  folder.save("000001.data", contents)
  expect read_all(folder, run) fails Damaged { name: "000001.data" }
}

test "damage is noticed in any block that's read" {
  folder = io.Folder.open_or_create("db")
  run = saved_run(folder, 10, "v".repeat(block_size))
  var contents = folder.read("000001.data")
  contents[each(0..4) * block_size + block_size / 2] ^= 1
  folder.save("000001.data", contents)
  expect read_all(folder, run) fails Damaged { name: "000001.data" }
}

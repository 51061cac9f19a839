// Merges the log or a data file into the level below it.
import io
import ./data_file { Builder, entries_in }
import ./entries { Entry }
import ./manifest { Manifest }
import ./store { Store }
import ./tree { Marker, Run, Tree }

pub spec fn were_read_from(run: Run, blocks: [u8]) -> Bool {
  any data_file.read_all(_, file) returned contents { file == run and contents[..] == blocks }
}

// Whether `newer` is what was read from this data file. At level 0 it has to have each key's
// marker, or else its last write in the log.
spec fn is_source(state: Manifest, level: Size, at: Size, newer: [Entry]) -> Bool {
  if level == 0 {
    any Store.read_log returned log {
      entries.decode(log.payloads) is some(written) and every key: List<u8> {
        entries.first_for(newer, key)
          == entries.last_for(written + state.log_markers().map(marker => marker.entry()), key)
      }
    }
  } else {
    any data_file.run_in(blocks, run) returned held {
      state.tree.levels.get(level)?.get(at) == run
        and were_read_from(run, blocks)
        and held[..] == newer
    }
  }
}

spec fn is_replaced(runs: [Run], removed: [Run], added: [Run], left: [Run]) -> Bool {
  any start in 0..=runs.size - removed.size {
    runs[start..start + removed.size] == removed
      and left == runs[..start] + added + runs[start + removed.size..]
  }
}

// Merges the run at this position of a level, or at level 0 the log, and puts the new files in
// `next`. Until the caller commits that, nothing has changed but for leaving files to sweep.
pub fn merge_down(db: Store, edit next: Manifest, level: Size, at: Size) {
  require level < next.policy.depth
  require level > 0 or next.log_number == db.manifest.log_number
  proved require next.is_well_formed()
  claim next.policy == old next.policy
  claim if fails { next == old next }

  // It rewrites the level below with all of the source, and with each file that has one of its keys
  // in range.
  claim before rewrite(_, given, below, newer, targets) {
    given == old next
      and below == level + 1
      and is_source(old next, level, at, newer)
      and every run in (old next).tree.levels[level + 1] {
        targets.has(run) or every entry in newer { not tree.intersects(run, entry.key, entry.key) }
      }
  }

  // The new files and the cleared erasures take the place of just those files and the source.
  claim if succeeds {
    last rewrite(_, _, _, _, targets) returned output
      and is_replaced(
        (old next).tree.levels[level + 1],
        targets,
        output.runs,
        next.tree.levels[level + 1],
      )
      and next.cleared == old next.cleared + output.cleared
  }

  claim if succeeds {
    next.tree.levels[level]
      == if level == 0 { [] } else { (old next).tree.levels[level].without(at) }
  }

  claim every other, runs in next.tree.levels {
    other == level or other == level + 1 or runs == (old next).tree.levels[other]
  }

  // The log is only given up when it's been merged, for a new one that's empty.
  claim if succeeds and level > 0 { next.log_number == old next.log_number }
  claim if succeeds and level == 0 {
    any io.Folder.save(_, name, contents, _, durable) returned _ {
      name == next.log_name() and contents.is_empty() and durable
    }
  }

  levels = next.tree.levels
  source = if level == 0 {
    db.read_log().payloads
  } else {
    data_file.read_all(db.folder, levels[level][at])
  }

  newer = if level == 0 {
    entries.latest(entries_in(source) + next.log_markers().map(marker => marker.entry()))
  } else {
    data_file.run_in(source, levels[level][at])
  }

  (start, end) = if newer.is_empty() {
    (Size(0), Size(0))
  } else {
    tree.overlap(levels[level + 1], newer[0].key, newer[newer.size - 1].key)
  }

  output = rewrite(db.folder, next, level + 1, newer, levels[level + 1][start..end])
  if level == 0 { db.folder.save(tree.log_name(output.next_file), []) }

  next.next_file = output.next_file
  next.cleared.append(take output.cleared)
  next.tree.splice(level + 1, start, end, take output.runs)
  if level == 0 {
    next.tree.levels[0].clear()
    next.log_number = next.next_file
    next.next_file += 1
  } else {
    next.tree.splice(level, at, at + 1, [])
  }
}

// Whether a read of this file gave these entries.
spec fn was_read(run: Run, entry: Entry) -> Bool {
  any data_file.run_in(blocks, file) returned held {
    file == run and were_read_from(run, blocks) and held.has(entry)
  }
}

// Whether this file was read, and each of its entries was replaced or is accounted for.
spec fn was_carried_over(run: Run, newer: [Entry], output: Output, layout: Tree) -> Bool {
  any data_file.run_in(blocks, file) returned held {
    file == run and were_read_from(run, blocks) and every entry in held {
      entries.has_key(newer, entry.key) or output.accounts_for(entry, layout)
    }
  }
}

// Saves new files for a level, with the newer entries and those of the files that they overlap.
fn rewrite(
  folder: io.Folder,
  state: Manifest,
  level: Size,
  newer: [Entry],
  targets: [Run],
) -> Output {
  proved require state.is_well_formed() and entries.is_run(newer) and tree.is_ordered(targets)
  claim if succeeds { result.level == level and result.kept() == result.saved }

  // Nothing is lost but for the older entries that are replaced, and markers that are spent.
  claim if succeeds {
    every entry in newer { result.accounts_for(entry, state.tree) }
  }

  claim if succeeds {
    every target in targets { was_carried_over(target, newer, result, state.tree) }
  }

  // Nothing is invented, and nothing survives that a newer value or a marker replaced.
  claim if succeeds {
    every entry in result.saved {
      newer.has(entry)
        or (not entries.has_key(newer, entry.key)
          and any target in targets { was_read(target, entry) })
    }
  }

  var output = Output { level, next_file: state.next_file }
  var done: Size = 0
  for at, target in targets {
    invariant output.level == level and done <= newer.size
    invariant every entry in newer[..done] { output.accounts_for(entry, state.tree) }
    invariant every entry in newer[..done] { at > 0 and entry.key <= targets[at - 1].last[..] }
    invariant every earlier in targets[..at] {
      was_carried_over(earlier, newer, output, state.tree)
    }

    invariant every entry in output.kept() {
      newer.has(entry)
        or (not entries.has_key(newer, entry.key) and any each in targets { was_read(each, entry) })
    }

    count = newer[done..].partition_point(entry => entry.key <= target.last[..])
    blocks = data_file.read_all(folder, target)
    older = data_file.run_in(blocks, target)
    share = newer[done..done + count]
    prove every entry in older {
      entries.has_key(newer, entry.key) == entries.has_key(share, entry.key)
    }

    merged = entries.merge(share, older)
    prove every entry in merged {
      share.has(entry) or (older.has(entry) and not entries.has_key(share, entry.key))
    }

    output.add(folder, state, merged)
    done += count
  }

  output.add(folder, state, newer[done..])
  output.end_file(folder)
  output
}

// The files that a merge writes. The positions are in the level below theirs.
type Output {
  level: Size,
  next_file: Size,
  runs: List<Run> = [],
  cleared: List<Marker> = [],
  builder: Builder = Builder.new(),
  first_position: Size = 0,
  last_position: Size = 0,
  saved: ProofOnly<List<Entry>> = proof_only([]),  // the entries in the files of `runs`
}
  claim every entry in @saved {
    any run in @runs {
      tree.intersects(run, entry.key, entry.key) and data_file.is_listed(entry, run.markers)
    }
  }

spec fn Output.kept(self) -> [Entry] { @saved + @builder.added }

// Whether an entry is a marker that no deeper file needs, and so can be dropped at this level.
spec fn is_spent(entry: Entry, layout: Tree, level: Int) -> Bool {
  entry.body is :marker(_) and every below in level + 1..layout.levels.size {
    level < 0
      or every run in layout.levels[below] { not tree.intersects(run, entry.key, entry.key) }
  }
}

// Whether an entry is kept, or else is a spent marker whose erasure now waits for its receipt.
spec fn Output.accounts_for(self, entry: Entry, layout: Tree) -> Bool {
  @kept().has(entry) or (is_spent(entry, layout, @level) and data_file.is_listed(entry, @cleared))
}

fn Output.add(edit self, folder: io.Folder, state: Manifest, merged: [Entry]) {
  proved require state.is_well_formed()
  claim @level == old @level
  claim if succeeds {
    every entry in merged { @accounts_for(entry, state.tree) }
  }

  claim if succeeds {
    every entry in (old self).kept() { @kept().has(entry) }
  }

  claim if succeeds {
    every marker in old @cleared { @cleared.has(marker) }
  }

  claim if succeeds {
    every entry in @kept() { (old self).kept().has(entry) or merged.has(entry) }
  }

  policy = state.policy
  below: [Run] = if @level < policy.depth { state.tree.levels[@level + 1] } else { [] }
  for at, entry in merged {
    invariant every done in merged[..at] { @accounts_for(done, state.tree) }
    invariant every each in (old self).kept() { @kept().has(each) }

    if entry.body is :marker(erasure) and state.tree.is_clear_below(@level, entry.key) {
      @cleared.push(Marker { key: entry.key, erasure })
      continue
    }

    var position = @last_position
    while position < below.size and below[position].last[..] < entry.key { position += 1 }

    // Merging a file down rewrites all that it spans. So it ends before it would span a whole file
    // that it has no key for, or too many files, and a few markers never cost a whole level.
    is_too_wide = position - @last_position > 1 or position - @first_position >= 2 * policy.fanout
    if is_too_wide or @builder.size() >= policy.file_size { @end_file(folder) }
    if @builder.size() == 0 { @first_position = position }
    @last_position = position

    // allow(slow-guard): comparing two keys is cheap, and keeps a disordered file off the disk.
    @builder.add(entry)
  }
}

fn Output.end_file(edit self, folder: io.Folder) {
  claim @level == old @level and @cleared == old @cleared
  claim if succeeds { @saved == (old self).kept() and @builder.added.is_empty() }

  // The entries only count as saved once their file is, under the name that its run gives.
  claim if succeeds and not (old @builder).added.is_empty() {
    any Builder.finish(builder, _) returned (run, contents) {
      builder.added == old @builder.added
        and @runs == old @runs + [run]
        and io.Folder.save(
          path: tree.data_name(run.number),
          data: contents,
          durable: true,
        ) returned _
    }
  }

  claim if (old @builder).added.is_empty() { @runs == old @runs }

  if @builder.size() == 0 { return }
  spec added = @builder.added
  run = replace(edit @builder, Builder.new()).save(folder, edit @next_file)
  @saved = proof_only(@saved + added)
  @runs.push(run)
}

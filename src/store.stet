// An open store: its folder, the lock on it, and its manifest and log.
import file_trees
import io
import ./data_file { Damaged }
import ./frames
import ./manifest { Manifest }
import ./policy { Policy }
import ./tree { Run }

pub type Store {
  pub readonly folder: io.Folder,
  pub readonly manifest: Manifest,
  lock: io.Lock,
  // After a failed commit the disk may have either manifest, so nothing more may be changed.
  pub readonly is_in_doubt: Bool = false,
}
  claim @manifest.is_well_formed()

pub data NotCommitted { cause: io.Error }

pub NotCommitted is Shown {
  fn text(self) -> Text { "the manifest couldn't be replaced: {@cause}" }
}

pub data Outdated { missing: Text, newer: Text }

pub Outdated is Shown {
  fn text(self) -> Text {
    "the manifest may be older than the files: it names {@missing}, which is missing, and hasn't given out the number of {@newer}"
  }
}

pub table Unsuitable | message: LogLine {
  no_store           | "there's no store in that folder. Create one with init"
  not_empty          | "a new store needs an empty folder"
}

pub Unsuitable is Shown {
  fn text(self) -> LogLine { @message }
}

pub fn create(path: Path, policy: Policy) {
  folder = io.Folder.open_or_create(path)
  _lock = folder.lock()
  first = Manifest { ..Manifest.new(policy), store_id: u32(1 + Random.below(u32.max_value())) }
  for entry in folder.list() {
    is_from_failed_init = file_trees.is_unfinished(entry.name)
      or (entry.name == first.log_name() and entry.stat.size == 0)
    if is_from_failed_init { continue }

    // Like every command, it says if the manifest is out of date, lest the folder be emptied.
    saved = folder.read(manifest.name) catch _ { fail Unsuitable.not_empty }
    if manifest.decode(saved) is some(state) { refuse_if_outdated(state, folder.list_names()) }
    fail Unsuitable.not_empty
  }

  folder.save(first.log_name(), [])
  folder.save(manifest.name, first.encode())
}

// Whether these files show that a manifest is out of date. Either sign alone has other causes: a
// file may be lost, and a merge that's killed leaves files that no manifest has numbered yet.
spec fn is_outdated(state: Manifest, names: [Text]) -> Bool {
  lacks_a_file = not names.has(state.log_name()) or any level in 1..state.tree.levels.size {
    any run in state.tree.levels[level] { not names.has(tree.data_name(run.number)) }
  }

  lacks_a_file and any name in names {
    tree.run_number(name) is some(number) and number >= state.next_file
  }
}

spec fn fits_the_folder(state: Manifest) -> Bool {
  last io.Folder.list_names(_, below) returned names
    and below == ""
    and not is_outdated(state, names)
}

// The folder's lock keeps commands apart, but readers that overlap could hold it for ever. So the
// manifest's lock is a gate: each reader passes through it, and a waiting writer holds it shut.
//
// A command that opens the store again passes the `next_file` that it saw last time. While that's
// the same, the manifest is no older than any file, and the folder needn't be listed again.
pub fn open_to_read(path: Path, seen: Size? = none) -> Store {
  claim if succeeds {
    seen == result.manifest.next_file or fits_the_folder(result.manifest)
  }

  folder = io.Folder.open_to_read(path)
  open_manifest(folder).lock(shared: true)
  lock = folder.lock(shared: true)
  Store { manifest: read_manifest(folder, seen), folder, lock }
}

pub fn open_to_change(path: Path) -> Store {
  claim if succeeds { fits_the_folder(result.manifest) }

  folder = io.Folder.open_to_edit(path)
  lock = lock_ahead_of_readers(folder)
  Store { manifest: read_manifest(folder), folder, lock }
}

// These two keep the store open for just as long as the work takes.
pub fn inspect<T: Owned, E>(path: Path, work: fn(Store) -> T fails E) -> T {
  work(open_to_read(path))
}

pub fn change<T: Owned, E>(path: Path, work: fn(edit Store) -> T fails E) -> T {
  var db = open_to_change(path)
  work(edit db)
}

fn lock_ahead_of_readers(folder: io.Folder) -> io.Lock {
  loop {
    gate = open_manifest(folder)
    gate.lock()

    // This waits for an earlier writer, whose commit would leave the gate on a replaced manifest.
    pause = folder.lock(shared: true)
    _ = take pause
    if gate.stat().is_same_file(open_manifest(folder).stat()) { return folder.lock() }
  }
}

fn open_manifest(folder: io.Folder) -> io.File {
  folder.open(manifest.name) catch io.Error { reason: :missing, .. } { fail Unsuitable.no_store }
}

fn read_manifest(folder: io.Folder, seen: Size? = none) -> Manifest {
  state = manifest.decode(folder.read(manifest.name)) else fail Damaged { name: manifest.name }
  if seen != state.next_file { refuse_if_outdated(state, folder.list_names()) }
  state
}

fn refuse_if_outdated(state: Manifest, names: [Text]) {
  proved require state.is_well_formed()
  claim fails == is_outdated(state, names)

  newer = names.first_where(
    name => tree.run_number(name) is some(number) and number >= state.next_file
  ) else return
  present = Set.of(names)
  if not present.has(state.log_name()) { fail Outdated { missing: state.log_name(), newer } }
  for runs in state.tree.levels[1..] {
    for run in runs {
      name = tree.data_name(run.number)
      if not present.has(name) { fail Outdated { missing: name, newer } }
    }
  }
}

// The payloads are entries, in the order that they were written.
pub fn Store.read_log(self) -> frames.Contents {
  name = @manifest.log_name()
  frames.read(@manifest.log_origin(), @folder.read(name)) else fail Damaged { name }
}

pub fn Store.is_log_full(self) -> Bool {
  @folder.open(@manifest.log_name()).size() > @manifest.policy.capacity(0)
}

// Brings the size and range of level 0 up to date for the planner, since a put doesn't.
pub fn Store.measure_log(edit self) {
  log = @read_log()
  @manifest.describe_log(data_file.entries_in(log.payloads), log.end)
}

// Adds encoded entries to the log, all or none, and makes them durable.
pub fn Store.append_to_log(self, encoded: [u8]) {
  require not @is_in_doubt

  // A seal is only written once the frame before it is durable, and success means that both are.
  claim before io.Appender.add(_, _) {
    has_synced_folder() and after io.Appender.add returned _ { io.Appender.sync returned _ }
  }

  claim if succeeds and not encoded.is_empty() {
    io.Appender.add.calls.size == 2
      and after io.Appender.add returned _ { io.Appender.sync returned _ }
  }

  // An empty frame would pass for a seal.
  if encoded.is_empty() { return }

  // A command that was killed may have left the manifest visible but not yet durable.
  @folder.sync()
  end = @read_log().end
  var log = @folder.open_appender(@manifest.log_name())
  log.cut_to(end)
  log.add(frames.frame(@manifest.log_origin(), end, encoded))
  log.sync()
  log.add(frames.seal(@manifest.log_origin(), log.size))
  log.sync()
}

// Removes what a crash left of a write, since no search would find the records in it.
pub fn Store.cut_torn_write(self) {
  // The log durably ends with its last whole write, even if a killed command had already cut it.
  claim if succeeds {
    last Store.read_log returned contents
      and io.Appender.cut_to(size: contents.end) returned _
      and after io.Appender.cut_to returned _ { io.Appender.sync returned _ }
  }

  end = @read_log().end
  var log = @folder.open_appender(@manifest.log_name())
  log.cut_to(end)
  log.sync()
}

pub fn Store.commit(edit self, take next: Manifest) {
  require not @is_in_doubt
  claim if succeeds { @manifest == old next } else { @manifest == old @manifest }
  claim @is_in_doubt == fails
  claim if succeeds {
    any io.Folder.save(_, name, contents, _, durable) returned _ {
      name == manifest.name and contents == @manifest.encode()[..] and durable
    }
  }

  // No erasure that's saved is due later than a request that it belongs to.
  claim before io.Folder.save(_, _, _, _, _) { (old next).meets_requests() }

  if not next.is_sound() {
    panic("a change would have lost or stranded an erasure, or disordered a level")
  }

  if not next.meets_requests() {
    panic("an erasure would have been due later than its request")
  }

  @folder.save(manifest.name, next.encode()) catch cause {
    @is_in_doubt = true
    fail NotCommitted { cause }
  }

  @manifest = next
}

// What's in the folder that the manifest doesn't name.
pub fn Store.leftovers(self) -> List<Text> {
  claim if succeeds {
    any io.Folder.list_names(_, below) returned names {
      below == "" and every name in names { result.has(name) != @manifest.live_names().has(name) }
    }
  }

  live = @manifest.live_names()
  @folder.list_names().filter(name => not live.has(name))
}

// Whether this data file was found to be the one that the store wrote, or else not to be there.
spec fn was_recognized_or_missing(run: Run) -> Bool {
  data_file.recognize(run: run) returned _
    or data_file.recognize(run: run) failed io.Error { reason: :missing, .. }
}

// The data files that are there, but can't be recognized as the ones that the store wrote under
// their names. Each has what's wrong with it.
pub fn Store.unrecognized(self) -> Map<Text, Text> {
  claim every runs in @manifest.tree.levels[1..] {
    every run in runs {
      result.has(tree.data_name(run.number)) or was_recognized_or_missing(run)
    }
  }

  var faults = Map<Text, Text>()
  for runs in @manifest.tree.levels[1..] {
    for run in runs {
      _ = data_file.recognize(@folder, run) catch e {
        if e is not io.Error { reason: :missing, .. } { faults[tree.data_name(run.number)] = "{e}" }
      }
    }
  }

  faults
}

// The first number that no file of the store has had. A merge that wasn't committed leaves files
// that are numbered from `next_file` on, with no gap.
fn first_unused(next_file: Size, leftovers: [Text]) -> Size {
  numbers = Set.of(leftovers.filter_map(name => tree.run_number(name)))
  var unused = next_file
  while numbers.has(unused) { unused += 1 }
  unused
}

spec fn has_synced_folder() -> Bool { io.Folder.sync(path: "") returned _ }

// Durably removes the files that merges have replaced, and those that a crash or a failure left
// behind. Returns the names of any that remain and aren't the store's, which it leaves alone.
pub fn Store.sweep(self) -> List<Text> {
  require not @is_in_doubt

  // It never removes a file that's in use, or one with a name that the store hasn't given out.
  claim before io.Folder.remove(_, removed, _) {
    not @manifest.live_names().has(removed)
      and (file_trees.is_unfinished(removed)
        or (last first_unused returned limit
          and tree.run_number(removed) is some(given)
          and given < limit))
  }

  // If a power cut could still bring back an earlier manifest, that one's files would be needed.
  claim before io.Folder.remove(_, _, _) { has_synced_folder() }

  // It misses nothing: each leftover is removed or reported.
  claim if succeeds {
    last Store.leftovers returned names
      and every name in names { result.has(name) or io.Folder.remove(path: name) returned _ }
  }

  // No power cut can bring back a file that it removed, or that an earlier command did.
  claim if succeeds {
    has_synced_folder() and after io.Folder.remove returned _ { has_synced_folder() }
  }

  @folder.sync()
  var strangers = List<Text>()

  // Those of an uncommitted merge go last to first, each durably, so that no crash leaves a gap.
  leftovers = @leftovers().sorted_by(name => -(tree.run_number(name) else 0))
  unused = first_unused(@manifest.next_file, leftovers)
  for at, name in leftovers {
    invariant every done in leftovers[..at] {
      strangers.has(done) or io.Folder.remove(path: done) returned _
    }

    if tree.run_number(name) is some(number) and number < unused {
      @folder.remove(name, durable: number >= @manifest.next_file)
    } else if file_trees.is_unfinished(name) {
      @folder.remove(name, durable: false)
    } else {
      strangers.push(name)
    }
  }

  @folder.sync()
  strangers
}

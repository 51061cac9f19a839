// The manifest says which files are part of the store. Replacing it is what commits a change.
import bytes { Bytes }
import crc
import ./policy { Policy }
import ./tree { Run, Tree }

pub const name = "manifest"

pub data Manifest { policy: Policy, tree: Tree, log_number: Size = 1, next_file: Size = 2 }

Manifest is Bytes { is_saved = true }

pub fn Manifest.new(policy: Policy) -> Manifest {
  Manifest { policy, tree: Tree { levels: List.filled(policy.depth + 1, List<Run>()) } }
}

pub fn Manifest.encode(self) -> List<u8> {
  var out = bytes.encode(self)
  out.put_le32(crc.crc32c(0, out))
  out
}

pub fn decode(saved: [u8]) -> Manifest? {
  checksum = try saved.le32(saved.size - 4)
  body = saved[..saved.size - 4]
  if crc.crc32c(0, body) != checksum { return none }
  found = try bytes.try_decode<Manifest>(body)
  if found.is_sound() { found } else { none }
}

pub fn Manifest.is_sound(self) -> Bool {
  @tree.levels.size == @policy.depth + 1 and @tree.is_sound()
}

pub fn Manifest.log_name(self) -> Text { tree.log_name(@log_number) }

pub fn Manifest.live_names(self) -> Set<Text> {
  var names = Set.of([name, @log_name()])
  for runs in @tree.levels[1..] { names.extend(runs.map(run => tree.data_name(run.number))) }
  names
}

// Makes level 0's run cover this key.
pub fn Manifest.widen_log(edit self, key: [u8]) {
  edit log = @tree.levels[0]
  if log.is_empty() {
    log.push(Run { number: @log_number, size: 0, first: key, last: key })
  }

  if key < log[0].first[..] { log[0].first = copy key }
  if log[0].last[..] < key { log[0].last = copy key }
}

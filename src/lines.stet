// Records as lines of text: a key, a tab and a value, with \t, \n, \r and \\ for those bytes.

pub data Record { key: List<u8>, value: List<u8> }

const special = ascii_set("\t\n\r\\")

// A byte-order mark is dropped from the start of the input, so a field never starts with a bare
// one.
const mark = "\u{feff}"
const escaped_mark = `\uFEFF`

pub fn add_line(edit out: List<u8>, key: [u8], value: [u8]) {
  add_escaped(edit out, key)
  out.push('\t')
  add_escaped(edit out, value)
  out.push('\n')
}

// A key by itself, as the input of erase has it.
pub fn add_key_line(edit out: List<u8>, key: [u8]) {
  add_escaped(edit out, key)
  out.push('\n')
}

fn add_escaped(edit out: List<u8>, field: [u8]) {
  var rest = field
  if field.strip_prefix(mark) is some(after) {
    out.extend(escaped_mark)
    rest = after
  }

  while rest.find_in(special) is some(at) {
    out.extend(rest[..at])
    out.push('\\')
    out.push(match rest[at] {
      '\t' => 't'
      '\n' => 'n'
      '\r' => 'r'
      else => '\\'
    })

    rest = rest[at + 1..]
  }

  out.extend(rest)
}

// The lines that end in a line feed, without it or a carriage return before it.
pub fn whole_lines(input: [u8]) -> List<[u8]> {
  var found = List<[u8]>(), rest = input.strip_prefix(mark) else input
  while rest.cut('\n') is (line, some(after)) {
    found.push(line.strip_suffix("\r") else line)
    rest = after
  }

  found
}

pub fn parse_record(line: [u8]) -> Record? {
  (key, value) = line.cut('\t')
  Record { key: try parse_field(key), value: try parse_field(try value) }
}

pub fn parse_field(field: [u8]) -> List<u8>? {
  var out = List<u8>(), rest = field
  if field.strip_prefix(escaped_mark) is some(after) {
    out.extend(mark)
    rest = after
  }

  while rest.find_in(special) is some(at) {
    if rest[at] != '\\' { return none }
    out.extend(rest[..at])
    out.push(match try rest.get(at + 1) {
      't' => '\t'
      'n' => '\n'
      'r' => '\r'
      '\\' => '\\'
      else => return none
    })

    rest = rest[at + 2..]
  }

  out.extend(rest)
  out
}

test "any record fits on one line, and reads back" (record: Record) {
  var line = List<u8>()
  add_line(edit line, record.key + "\\t\t".bytes, record.value + "\r\n".bytes)
  expect line.pop() == '\n' and not line.has('\n') and not line.has('\r')
  expect parse_record(line)
    == Record { key: record.key + "\\t\t".bytes, value: record.value + "\r\n".bytes }
}

test "a line needs one tab, and only known escapes" {
  expect parse_record(each("", "key", "a\tb\tc", "a\tb\\", "a\\x\tb")) is none
}

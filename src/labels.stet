// Writes and reads a label, bare or in quotes.

part proofs/labels

import ./refusals { Problem }

const bare_bytes = ascii_set_where(c => c is 'a'..='z' | 'A'..='Z' | '0'..='9' | '_' | '-' | '.')

// These need a backslash within quotes.
const special_bytes = ascii_set_where(c => c < ' ' or c is '"' | '\\')

pub fn write_label(edit out: Text, label: Str) {
  claim out.bytes == (old out).bytes + label_bytes(label)

  if not label.is_empty() and label.bytes.all(byte => bare_bytes.has(byte)) {
    out.add(label)
    return
  }

  out.push('"')
  var rest = label
  while rest.bytes.find_in(special_bytes) is some(at) {
    invariant out.bytes + quoted_bytes(rest) == (old out).bytes + label_bytes(label)

    proof plain_bytes_stay(rest, at)
    out.add(rest[..at])
    write_escape(edit out, rest[at])
    rest = rest[at + 1..]
  }

  proof plain_bytes_stay(rest, rest.size)
  out.add(rest)
  out.push('"')
}

fn write_escape(edit out: Text, byte: Ascii) {
  claim out.bytes == (old out).bytes + ['\\'] + escape_bytes(byte)

  out.push('\\')
  if byte < ' ' {
    out.push('x')
    out.push(hex_digit(byte / 16))
    out.push(hex_digit(byte % 16))
  } else {
    out.push(byte)
  }
}

fn hex_digit(value: u8) -> Ascii {
  if value < 10 { '0' + value } else { 'a' + (value - 10) }
}

pub fn starts_label(byte: u8) -> Bool { byte == '"' or bare_bytes.has(byte) }

// Moves past the label that `rest` starts with. Returns none if it doesn't start with one.
pub fn read_label(edit rest: Str) -> Text? fails Problem {
  claim if succeeds and result is some(label) { label.size <= old rest.size - rest.size }
  claim every wanted: Text {
    if starts_with_label(old rest, wanted) {
      succeeds and result == wanted and (old rest).bytes == label_bytes(wanted) + rest.bytes
    }
  }

  if rest.get(0) == '"' { return read_quoted(edit rest) }
  size = rest.bytes.skip(0, bare_bytes)
  if size == 0 { return none }
  label: Text = rest[..size]
  rest = rest[size..]
  label
}

fn read_quoted(edit rest: Str) -> Text fails Problem {
  proved require rest.get(0) == '"'
  claim if succeeds { result.size <= old rest.size - rest.size }
  claim every wanted: Text {
    if quoted_bytes(wanted).is_prefix_of((old rest).bytes[1..]) {
      succeeds
        and result == wanted
        and rest.bytes == (old rest).bytes[1 + quoted_bytes(wanted).size..]
    }
  }

  var label = ""
  rest = rest[1..]
  spec inside = rest.bytes
  loop {
    invariant every wanted: Text {
      if quoted_bytes(wanted).is_prefix_of(inside) {
        is_partway(wanted, inside[quoted_bytes(wanted).size..], label, rest)
      }
    }

    prove every wanted: Text {
      if quoted_bytes(wanted).is_prefix_of(inside) {
        goes_on(wanted, inside[quoted_bytes(wanted).size..], label, rest)
      }
    } by {
      plain_run_is_read(wanted, inside[quoted_bytes(wanted).size..], label, rest)
    }

    plain = rest.bytes.find_in(special_bytes) else rest.size
    label.add(rest[..plain])
    rest = rest[plain..]
    mark = rest.get(0) else fail :unclosed_quote
    if mark < ' ' { fail :raw_control }
    rest = rest[1..]
    if mark == '"' { return label }
    label.push(read_escape(edit rest))
  }
}

// Reads what follows a backslash. Only the escapes that writing makes are accepted.
fn read_escape(edit rest: Str) -> Ascii fails Problem {
  claim every byte: u8 {
    if special_bytes.has(byte) and escape_bytes(byte).is_prefix_of(old rest) {
      succeeds and result == byte and rest.bytes == (old rest).bytes[escape_bytes(byte).size..]
    }
  }

  match read_one_of(edit rest, `"\x`) {
    0 => '"'
    1 => '\\'
    else => {
      high = read_one_of(edit rest, "01")
      low = read_one_of(edit rest, "0123456789abcdef")
      u8(16 * high + low)
    }
  }
}

// Moves past one character of an escape, and returns its index in `allowed`.
inline fn read_one_of(edit rest: Str, allowed: Str) -> Int fails Problem {
  byte = rest.get(0) else fail :unclosed_quote
  index = allowed.bytes.find(byte) else fail :unknown_escape
  rest = rest[1..]
  index
}

// The claims above are written in terms of these definitions.

pub spec fn label_bytes(label: [u8]) -> [u8] {
  opaque

  claim result.size > 0 and starts_label(result[0]) and result.size >= label.size
  claim result[0] == '"' or every byte in result { bare_bytes.has(byte) }

  if label.size > 0 and every byte in label { bare_bytes.has(byte) } {
    label
  } else {
    ['"'] + quoted_bytes(label)
  }
}

// The label comes first, and nothing follows that would run into it.
pub spec fn starts_with_label(text: [u8], label: [u8]) -> Bool {
  size = label_bytes(label).size
  label_bytes(label).is_prefix_of(text) and (text.size == size or not bare_bytes.has(text[size]))
}

// All that follows a label's opening quote.
spec fn quoted_bytes(label: [u8]) -> [u8] {
  claim result.size > label.size

  byte = label.first() else return ['"']
  (if special_bytes.has(byte) { ['\\'] + escape_bytes(byte) } else { [byte] })
    + quoted_bytes(label[1..])
}

spec fn escape_bytes(byte: u8) -> [u8] {
  digits = "0123456789abcdef".bytes
  if byte < ' ' { ['x', digits[byte / 16], digits[byte % 16]] } else { [byte] }
}

// Writes and reads a label, bare or in quotes.

import ./refusals { Problem }

const bare_bytes = ascii_set_where(c => c is 'a'..='z' | 'A'..='Z' | '0'..='9' | '_' | '-' | '.')

// These need a backslash within quotes.
const special_bytes = ascii_set_where(c => c < ' ' or c is '"' | '\\')

pub fn write_label(edit out: Text, label: Str) {
  if not label.is_empty() and label.bytes.all(byte => bare_bytes.has(byte)) {
    out.add(label)
    return
  }

  out.push('"')
  var rest = label
  while rest.bytes.find_in(special_bytes) is some(at) {
    out.add(rest[..at])
    write_escape(edit out, rest[at])
    rest = rest[at + 1..]
  }

  out.add(rest)
  out.push('"')
}

fn write_escape(edit out: Text, byte: Ascii) {
  out.push('\\')
  if byte < ' ' {
    out.push('x')
    out.push(hex_digit(byte / 16))
    out.push(hex_digit(byte % 16))
  } else {
    out.push(byte)
  }
}

fn hex_digit(value: u8) -> Ascii {
  if value < 10 { '0' + value } else { 'a' + (value - 10) }
}

// Moves past the label that `rest` starts with. Returns none if it doesn't start with one.
pub fn read_label(edit rest: Str) -> Text? fails Problem {
  if rest.get(0) == '"' { return read_quoted(edit rest) }
  size = rest.bytes.skip(0, bare_bytes)
  if size == 0 { return none }
  label: Text = rest[..size]
  rest = rest[size..]
  label
}

fn read_quoted(edit rest: Str) -> Text fails Problem {
  var label = ""
  rest = rest[1..]
  loop {
    plain = rest.bytes.find_in(special_bytes) else rest.size
    label.add(rest[..plain])
    rest = rest[plain..]
    mark = rest.get(0) else fail :unclosed_quote
    if mark < ' ' { fail :raw_control }
    rest = rest[1..]
    if mark == '"' { return label }
    label.push(read_escape(edit rest))
  }
}

// Reads what follows a backslash. Only the escapes that writing makes are accepted.
fn read_escape(edit rest: Str) -> Ascii fails Problem {
  match read_one_of(edit rest, `"\x`) {
    0 => '"'
    1 => '\\'
    else => {
      high = read_one_of(edit rest, "01")
      low = read_one_of(edit rest, "0123456789abcdef")
      u8(16 * high + low)
    }
  }
}

// Moves past one character of an escape, and returns its index in `allowed`.
inline fn read_one_of(edit rest: Str, allowed: Str) -> Int fails Problem {
  byte = rest.get(0) else fail :unclosed_quote
  index = allowed.bytes.find(byte) else fail :unknown_escape
  rest = rest[1..]
  index
}

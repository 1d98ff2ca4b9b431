// Spells a label, bare or in quotes.

const bare_bytes = ascii_set_where(c => c is 'a'..='z' | 'A'..='Z' | '0'..='9' | '_' | '-' | '.')

// These need a backslash within quotes.
const special_bytes = ascii_set_where(c => c < ' ' or c is '"' | '\\')

pub fn write_label(edit out: Text, label: Str) {
  if not label.is_empty() and label.bytes.all(byte => bare_bytes.has(byte)) {
    out.add(label)
    return
  }

  out.push('"')
  var rest = label
  while rest.bytes.find_in(special_bytes) is some(at) {
    out.add(rest[..at])
    write_escape(edit out, rest[at])
    rest = rest[at + 1..]
  }

  out.add(rest)
  out.push('"')
}

fn write_escape(edit out: Text, byte: Ascii) {
  out.push('\\')
  if byte < ' ' {
    out.push('x')
    out.push(hex_digit(byte / 16))
    out.push(hex_digit(byte % 16))
  } else {
    out.push(byte)
  }
}

fn hex_digit(value: u8) -> Ascii {
  if value < 10 { '0' + value } else { 'a' + (value - 10) }
}

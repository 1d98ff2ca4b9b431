// Shows that a quoted label reads back, a run of plain bytes at a time.

part of labels

proof fn plain_bytes_stay(label: [u8], count: Int) {
  require 0 <= count <= label.size, every at in 0..count { not special_bytes.has(label[at]) }
  decreases count
  claim quoted_bytes(label) == label[..count] + quoted_bytes(label[count..])

  if count > 0 { plain_bytes_stay(label[1..], count - 1) }
}

// `label` is the part of `wanted` that's been read, and `after` is what follows the closing quote.
spec fn is_partway(wanted: [u8], after: [u8], label: [u8], rest: [u8]) -> Bool {
  label.is_prefix_of(wanted) and rest == quoted_bytes(wanted[label.size..]) + after
}

// The plain bytes that come next belong to the label, and end at its closing quote or an escape.
spec fn goes_on(wanted: [u8], after: [u8], label: [u8], rest: [u8]) -> Bool {
  plain = rest.find_where(byte => special_bytes.has(byte)) else return false
  done = label.size + plain
  done <= wanted.size
    and label + rest[..plain] == wanted[..done]
    and if done == wanted.size {
      rest[plain..] == ['"'] + after
    } else {
      special_bytes.has(wanted[done])
        and rest[plain..]
          == ['\\'] + escape_bytes(wanted[done]) + quoted_bytes(wanted[done + 1..]) + after
    }
}

proof fn plain_run_is_read(wanted: [u8], after: [u8], label: [u8], rest: [u8]) {
  require is_partway(wanted, after, label, rest)
  claim goes_on(wanted, after, label, rest)

  left = wanted[label.size..]
  plain = left.find_where(byte => special_bytes.has(byte)) else left.size
  plain_bytes_stay(left, plain)
  prove plain < rest.size and special_bytes.has(rest[plain])
}

// A slow model of reading, written from the words of the README. It says only whether a whole text
// is valid, and finds a refusal's place by trying to complete each of the text's beginnings.

import canontree { Arrangement, Node, Tree }

import ./helpers { tree_from }
import ./text_model { arrangements, closers, is_bare, char_spelling, openers }

data Invalid {}

pub fn tree_of(text: Str) -> Tree<Text>? {
  var rest = text, nodes = List<Node<Text>>()
  has_root = not eat(edit rest, "~")
  read_node(edit rest, edit nodes, has_root, none) catch _ { return none }
  if not rest.trim_chars(blanks).is_empty() { return none }
  tree_from(nodes, if has_root { 0 } else { none })
}

const blanks = ascii_set(" \t\r\n")

fn eat(edit rest: Str, mark: Str) -> Bool {
  rest = rest.trim_start_chars(blanks).strip_prefix(mark) else return false
  true
}

fn read_node(edit rest: Str, edit nodes: List<Node<Text>>, has_root: Bool, parent: Int?) {
  node = nodes.size
  back: Int? = if has_root { none } else { parent }
  nodes.push(Node { label: read_label(edit rest), arrangement: :list })
  var links = List<Int>()
  for kind, arrangement in arrangements {
    if not eat(edit rest, openers[kind..kind + 1]) { continue }
    nodes[node].arrangement = arrangement
    while not eat(edit rest, closers[kind..kind + 1]) {
      if back is some(link) and not links.has(link) and eat(edit rest, "^") {
        links.push(link)
      } else {
        times = read_count(edit rest)
        counted = rest
        for _ in 0..times {
          rest = counted
          links.push(nodes.size)
          read_node(edit rest, edit nodes, has_root, node)
        }
      }
    }

    break
  }

  if back is some(link) and not links.has(link) { links.insert(0, link) }
  nodes[node].links = links
}

// Returns 1 if there's no count. This model has no limit, so its texts need small counts.
fn read_count(edit rest: Str) -> Int {
  (before, after) = rest.cut('*')
  digits = before.trim_chars(blanks)
  times = digits.to_int() else return 1
  if times < 1 or digits != "{times}" { return 1 }
  rest = after else return 1
  times
}

fn read_label(edit rest: Str) -> Text {
  if not eat(edit rest, `"`) {
    rest = rest.trim_start_chars(blanks)
    chars = rest.char_list()
    bare = Text.from_chars(chars[..chars.find_where(c => not is_bare(c)) else chars.size])
    if bare.is_empty() { fail Invalid {} }
    rest = rest[bare.size..]
    return bare
  }

  // Each character has to be spelled as writing spells it.
  var label = ""
  while not rest.starts_with(`"`) {
    first = rest.chars.first() else fail Invalid {}
    choices: List<Char> = if first == '\\' {
      List.filled_by(128, code => Char(u8(code)))
    } else {
      [first]
    }

    c = choices.first_where(choice => rest.starts_with(char_spelling(choice))) else fail Invalid {}
    label.push_char(c)
    rest = rest[char_spelling(c).size..]
  }

  rest = rest[1..]
  label
}

// Whether some valid text begins like this. It may have stopped before a label, within quotes or
// partway through an escape.
pub fn can_begin(text: Str) -> Bool {
  ["", "a", `"`, `""`, `0"`, `00"`].any(ending => tree_of(with_closers(text + ending)) is not none)
}

fn with_closers(text: Str) -> Text {
  var waiting = List<Char>(), is_quoted = false, is_escaped = false
  for byte in text.bytes {
    if byte == '"' and not is_escaped { is_quoted = not is_quoted }
    is_escaped = byte == '\\' and not is_escaped
    if is_quoted { continue }
    if openers.bytes.find(byte) is some(kind) { waiting.push(Char(closers[kind])) }
    if closers.bytes.has(byte) { _ = waiting.pop() }
  }

  text + Text.from_chars(waiting.reversed())
}

// Returns the line and column of the first character that no valid text could have, or of the end.
pub fn place_of_problem(text: Str) -> (Int, Int) {
  var before = "", line = 1, column = 1
  for c in text.chars {
    before.push_char(c)
    if not can_begin(before) { break }
    if c == '\n' { line += 1 }
    column = if c == '\n' { 1 } else { column + 1 }
  }

  (line, column)
}

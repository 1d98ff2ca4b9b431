// A slow model of a form's text, written from the words of the README. It compares whole branches
// by recursion, and uses nothing of the package but its Tree.

import canontree { Arrangement, Tree }

// A link is none if it leads toward the center.
data Branch { height: Int, label: Text, kind: Int, links: List<Branch?> }

pub const arrangements: List<Arrangement> = [:list, :bag, :ring]
pub const openers = `[{(`
pub const closers = `]})`

pub fn text_of(tree: Tree<Text>) -> Text {
  if tree.root is some(root) { return spelling(branch(tree, root, none), none) }
  centers = centers_of(tree)
  [left, right] = centers else return "~" + spelling(branch(tree, centers[0], none), none)
  (a, b) = (branch(tree, left, right), branch(tree, right, left))
  "~" + if compare(a, b) <= 0 { spelling(a, b) } else { spelling(b, a) }
}

fn centers_of(tree: Tree<Text>) -> List<Int> {
  nodes = List.filled_by(tree.nodes.size, node => node)
  reaches = nodes.map(node => branch(tree, node, none).height)
  nodes.filter(node => reaches.min() == reaches[node])
}

fn branch(tree: Tree<Text>, top: Int, inward: Int?) -> Branch {
  node = tree.nodes[top]
  var links = List<Branch?>(), height = 0
  for link in node.links {
    below: Branch? = if inward == link { none } else { branch(tree, link, top) }
    if below is some(child) { height = max(height, child.height + 1) }
    links.push(below)
  }

  kind = arrangements.find(node.arrangement) else panic("there are three arrangements")
  Branch { height, label: node.label, kind, links: arranged(links, node.arrangement) }
}

fn arranged(links: [Branch?], arrangement: Arrangement) -> List<Branch?> {
  var least = copy links
  match arrangement {
    :list => {}
    :bag => least.sort_with((a, b) => compare(a, b) < 0)
    :ring => for turn in 0..links.size {
      turned = copy links[turn..] + copy links[..turn]
      if compare_links(turned, least) < 0 { least = turned }
    }
  }

  least
}

fn compare(left: Branch?, right: Branch?) -> Int {
  a = left else return if right is none { 0 } else { -1 }
  b = right else return 1
  if a.height != b.height { return a.height - b.height }
  if a.label != b.label {
    return if a.label.bytes < b.label.bytes { -1 } else { 1 }
  }

  if a.kind != b.kind { return a.kind - b.kind }
  compare_links(a.links, b.links)
}

fn compare_links(a: [Branch?], b: [Branch?]) -> Int {
  for at in 0..min(a.size, b.size) {
    order = compare(a[at], b[at])
    if order != 0 { return order }
  }

  a.size - b.size
}

// The first of two centers has the other written in place of its link toward the center.
fn spelling(top: Branch, other_center: Branch?) -> Text {
  var parts = List<Text>()
  for at, link in top.links {
    if (link else other_center) is some(next) {
      parts.push(spelling(next, none))
    } else if at > 0 {
      parts.push("^")
    }
  }

  label = label_spelling(top.label)
  if parts.is_empty() and arrangements[top.kind] is :list { return label }
  "{label}{Char(openers[top.kind])}{parts.join(" ")}{Char(closers[top.kind])}"
}

pub fn is_bare(c: Char) -> Bool {
  "abcdefghijklmnopqrstuvwxyzABCDEFGHIJKLMNOPQRSTUVWXYZ0123456789_-.".contains("{c}")
}

fn label_spelling(label: Str) -> Text {
  if not label.is_empty() and label.chars.all(is_bare) { return label }
  "\"{label.chars.map(char_spelling).join("")}\""
}

pub fn char_spelling(c: Char) -> Text {
  if c is '"' | '\\' { "\\{c}" } else if c < ' ' { "\\x{Int(c).hex(2)}" } else { "{c}" }
}

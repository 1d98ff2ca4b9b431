import canontree { InvalidText, Node, Tree, form, read, write }

import ./helpers { gives, refusal }

test "bags ascend, and rings take their least rotation" {
  expect gives(`fan[rotor(short long short long) screws{M4 M3 M4}]`)
    == `fan[rotor(long short long short) screws{M3 M4 M4}]`
  expect gives(`r(b c a)`) == `r(a b c)` and gives(`r(c b a)`) == `r(a c b)`
  expect gives(`k{a[z] b() b{} b[] 9 10 Z}`) == `k{10 9 Z b b{} b() a[z]}`
  expect gives(`k{p[b] p[a c] p[a]}`) == `k{p[a] p[a c] p[b]}`
}

test "a tree with no root may start from any node" {
  expect gives(`~O{C{C{} C{}}}`) == `~C{C{} C{} O{}}`
  expect gives(each(`~O{C{C{C{}}}}`, `~C{C{C{O{}}}}`)) == `~C{C{O{}} C{}}`
  expect gives(`~b[a]`) == `~a[b]` and gives(`a`) == `a` and gives(`~a`) == `~a`
}

test "a link back comes first, unless a ^ gives its place" {
  expect gives(`~a[b[c]]`) == `~b[a c]` and gives(`~a[b[c ^]]`) == `~b[c a]`
  expect gives(`~m[p[x ^] q[^ y]]`) == `~m[p[x ^] q[y]]`
  expect gives(`~m{w(a ^ b) q[y]}`) == `~m{q[y] w(b a)}`
}

test "quoted labels are read without their quotes and escapes" {
  text = `"box"["" "M3 x 8" "a\"b\\" "é" "^" "x\x0ay"]`
  expect gives(text) == `box["" "M3 x 8" "a\"b\\" "é" "^" "x\x0ay"]`
  expect read(text).nodes.map(node => node.label) == ["box", "", "M3 x 8", `a"b\`, "é", "^", "x\ny"]
}

test "nodes are numbered as their labels appear, and links keep the order written" {
  text = ` ~ a { b( c ^ d ) e } `.replace(" ", each(" ", "\n", "\t", "\r", " \r\n"))
  tree = read(text)
  expect tree.root is none
    and tree.nodes == [
      Node<Text> { label: "a", arrangement: :bag, links: [1, 4] },
      Node<Text> { label: "b", arrangement: :ring, links: [2, 0, 3] },
      Node<Text> { label: "c", arrangement: :list, links: [1] },
      Node<Text> { label: "d", arrangement: :list, links: [1] },
      Node<Text> { label: "e", arrangement: :list, links: [0] },
    ]

  expect gives(text) == `~a{b(d c) e}`
}

test "blanks are needed only between two bare labels" {
  expect read(`~a[b"c""d"e[f^g]h{^}"i"]`) == read(`~a[b c d e[f ^ g] h{} i]`)
}

test "a refusal says where the text went wrong, and why" {
  expect refusal("") == `line 1, column 1: expected a label`
  expect refusal(`~~a`) == `line 1, column 2: expected a label`
  expect refusal(each(`a[b`, `a[b}`)) == `line 1, column 4: expected a link or ]`
  expect refusal(`a{b]`) == `line 1, column 4: expected a link or }`
  expect refusal(`a(b]`) == `line 1, column 4: expected a link or )`
  expect refusal(`a[[b]]`) == `line 1, column 3: expected a link or ]`
  expect refusal(each(`a b`, `a "\q`)) == `line 1, column 3: expected nothing more after the tree`
  expect refusal(`a[b[^]]`) == `line 1, column 5: a tree with a root can't have a ^`
  expect refusal(`~a[^]`) == `line 1, column 4: the starting node can't have a ^`
  expect refusal(`~a[b[^ ^]]`) == `line 1, column 8: a node can't have a second ^`
  expect refusal(`~a[b[^ c[^] ^]]`) == `line 1, column 13: a node can't have a second ^`
  expect refusal(each(`"abc`, `"ab\`, `"a\x`, `"\x0`))
    == `line 1, column 5: expected a closing quote`
  expect refusal("\"a\nb\"")
    == `line 1, column 3: a character below the space has to be escaped within quotes`
}

test "an escape that writing never makes is refused at its first wrong character" {
  (text, column) = each(
    (`"a\q"`, 4),
    (`"\n"`, 3),
    (`"\X00"`, 3),
    (`"\x20"`, 4),
    (`"\x0A"`, 5),
    (`"\x1"`, 5),
    (`"\é"`, 3),
  )
  expect refusal(text)
    == "line 1, column {column}: "
      + `an escape has to be \", \\ or one of \x00 to \x1f, in lowercase`
}

test "only a line feed ends a line, and columns count code points" {
  expect read("a[\n\"é\" ,]") fails InvalidText { line: 2, column: 5, .. }
  expect read("a[\r\"🙂\u{2028}\"\t,]") fails InvalidText { line: 1, column: 9, .. }
  expect read("a[\r\n\r\n") fails InvalidText { line: 3, column: 1, .. }
  expect read(each("\u{feff}a", "\u{c}a", "é")) fails InvalidText { line: 1, column: 1, .. }
}

data NotANumber {}

test "other labels go to text and back" {
  var tree = Tree<Int>.new(1, :bag)
  for label in [9, 10] { tree.add(0, label, :list) }
  text = write(form(tree.map_labels(number => "{number}")))
  expect text == `1{10 9}`
  expect form(read(text).map_labels(label => label.to_int() else fail NotANumber {})) == form(tree)
}

// Gives examples of what a count means, and of where one may stand.

import canontree { InvalidText, form, read }

import ./helpers { gives, links_of, refusal }

fn labels_of(text: Str) -> List<Text> { read(text).nodes.map(node => node.label) }

test "a count stands for its node, with all that's within it, that many times in a row" {
  expect gives(`kit{4*bolt 2*leg{foot 2*screw}}`)
    == `kit{bolt bolt bolt bolt leg{foot screw screw} leg{foot screw screw}}`
  expect gives(`s[2*a b 2*a]`) == `s[a a b a a]`
  expect read(`s[2*a{} 2*b[] 1*c(10*d)]`) == read(`s[a{} a{} b b c(d d d d d d d d d d)]`)
}

test "each copy is a node of its own, numbered as if it were written out" {
  text = `r(2*a[x] b)`
  expect labels_of(text) == ["r", "a", "x", "a", "x", "b"]
  expect links_of(read(text)) == [[1, 3, 5], [2], [], [4], [], []]
  expect gives(text) == `r(b a[x] a[x])`
}

test "with no root, each copy has its own link back, where its ^ is" {
  text = `~m[2*p[x ^]]`
  expect labels_of(text) == ["m", "p", "x", "p", "x"]
  expect links_of(read(text)) == [[1, 3], [2, 0], [1], [4, 0], [3]]
  expect gives(text) == `~m[p[x ^] p[x ^]]`
  expect links_of(read(`~a[b[2*c ^ d]]`))[1] == [2, 3, 0, 4]
}

test "digits with no * after them are a label, and so is a * within quotes" {
  expect gives(`k{3 a}`) == `k{3 a}` and gives(`k{"2*a"}`) == `k{"2*a"}`
  expect gives(`k{3*4}`) == `k{4 4 4}` and gives(`k{1*a}`) == `k{a}`
  expect gives(`k[5 2*b]`) == `k[5 b b]`
  expect gives(`2[2*"2*a]" "b"2*007]`) == `2["2*a]" "2*a]" b 007 007]`
}

test "a count has no separator for thousands" {
  expect read(`k{1 200*a}`) == read(`k{1 ` + "a ".repeat(200) + `}`)
}

test "blanks may surround the *" {
  blank = each(" ", "\n", "\t", "\r", " \r\n")
  expect gives("k\{2{blank}*{blank}\"M3 x 8\"}") == `k{"M3 x 8" "M3 x 8"}`
  expect read(` ~ a [ 2 * b ( c ^ ) ] `.replace(" ", blank)) == read(`~a[b(c ^) b(c ^)]`)
}

test "a refusal's place is in the text as it was typed" {
  (text, column) = each(
    (`2*a`, 2),
    (`k{*a}`, 3),
    (`k{0*a}`, 4),
    (`k{02*a}`, 5),
    (`k{x2*a}`, 5),
    (`k{"2"*a}`, 6),
    (`k{2*}`, 5),
    (`k{2*`, 5),
    (`k{2*3*a}`, 6),
    (`~a[b[2*^]]`, 8),
    (`k{12*a[b] ,}`, 11),
  )
  expect refusal(text).starts_with("line 1, column {column}: ")
  expect read("k[3*a[\nb\n]\n,]") fails InvalidText { line: 4, column: 1, .. }
}

test "a refusal says what's wrong with a count" {
  expect refusal(each(` 2*a`, `2 *a`, `~2*a`))
    == `line 1, column 3: the starting node can't have a count`
  expect refusal(each(`k{2*3 *a}`, `k{2*34*a}`))
    == `line 1, column 7: a node can't have a second count`
  expect refusal(each(`k{2*}`, `k{2*`, `k{2**a}`, `k{2*[a]}`, `k{2*^}`))
    == `line 1, column 5: expected a label after the *`
  expect refusal(each(`k{   *a}`, `k{  0*a}`, `k{ 02*a}`, `k{ -2*a}`, `k{2.0*a}`, `k{2[]*a}`))
    == `line 1, column 6: a * has to follow a count, in bare digits that don't start with 0`
}

test "a large count has the form of its copies" {
  tree = read(`panel{200000*rivet}`)
  expect tree.nodes[0].arrangement is :bag and tree.nodes[0].links.size == 200_000
  expect form(tree) == form(read(`panel{` + "rivet ".repeat(200_000) + `}`))
}

test "digits that are too many for a count are still a label" {
  expect labels_of(`k{2*99999999999999999999}`)[2] == "99999999999999999999"
}

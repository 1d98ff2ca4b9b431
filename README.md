# canontree
Canonical forms for labeled trees whose sibling order or root doesn't matter. Two assemblies or nested configurations can be the same although their children are listed differently. This package gives them the same *form*, which you can compare, use as a map key or save as text. It also pairs up their nodes, and finds the parts of a tree that are alike.

You say for each node how its children may be rearranged:

| Arrangement | Its children | `a b c` is the same as |
|-|-|-|
| `:list` | keep their order | nothing else |
| `:bag` | may be in any order, and repeats count | `c b a` and every other order |
| `:ring` | may be rotated, but not flipped | `b c a` and `c a b` |

## Start here
Add the package to your program with `stet add DIR trees/canontree`, where DIR is this folder.

```stet
import trees/canontree { Form, Tree }

fn wheel(spokes: [Str]) -> Tree<Text> {
  var tree = Tree<Text>.new("wheel", :ring)  // The root is node 0.
  for spoke in spokes { tree.add(0, spoke, :list) }  // This returns the new node's number.
  tree
}

fn main() {
  a = wheel(["red", "blue", "red", "blue"])
  b = wheel(["blue", "red", "blue", "red"])

  var stock = Map<Form<Text>, Int>()
  stock.increment(canontree.form(a))
  stock.increment(canontree.form(b))
  Console.print("{stock.values()}")  // [2]

  if canontree.correspondence(a, b) is some(partners) {
    Console.print("{partners}")  // [0, 4, 1, 2, 3], so a's node 1 is b's node 4
  }

  Console.print("{canontree.symmetric_positions(a)}")  // [[0], [1, 3], [2, 4]]
}
```

Compare forms, and not trees, since `==` on trees looks at their numbering and order too. demo/main.stet is a longer program, which converts a nested type of its own and compares trees that have no root.

## Making a tree
A node has a label, an arrangement and links, and its number is its index in `tree.nodes`. A label can be any type that has `<` and can be a map key, such as a Text, an Int, a tuple of those, or a record that says `is Ordered`. A variant has no `<`, so use its case's `name`. Nodes only match if both their labels and their arrangements do, even leaves.

| Call | What it makes |
|-|-|
| `Tree.new(label, arrangement)` | A root, to grow with `tree.add(parent, label, arrangement)`. The parent has to exist. |
| `Tree.rooted(nodes, root)` | A tree from `Node { label, arrangement, links }` values whose links are their children. |
| `Tree.unrooted(nodes)` | A tree with no root, from nodes whose links are all of their neighbors. |
| `Tree.from_edges(labels, edges)` | A tree with no root, from `(label, arrangement)` pairs and `(node, node)` pairs. A node's neighbors are in the order of its edges. |
| `tree.without_root()` | The same nodes with no root. A node's parent becomes its first neighbor. |
| `tree.map_labels(convert)` | The same tree with each label converted by your function, to the same type or another. It keeps the numbers, arrangements, links and root, and fails if your function does. |

`rooted`, `unrooted` and `from_edges` fail with `NotATree` if there are no nodes, or if the links don't make one tree. In a tree with no root, a node's arrangement applies to all of its neighbors.

**`without_root` can make equal trees differ.** It puts a ring's parent between the last child and the first, and from then on the parent turns with them. So a cart whose wheel has the spokes `a b` equals one whose wheel has `b a`, but only while they have roots. If a ring should spin freely on its parent, keep the root.

**`map_labels` can make different trees equal.** A function that merges labels can merge designs: in lowercase, a kit with an `M3` is the same as one with an `m3`. To keep designs apart, give different labels different results.

## Asking about it
| Call | What it returns |
|-|-|
| `form(tree)` | The tree in its standard arrangement. It holds the whole tree and no digest, so forms can't collide. Read its `nodes`, or get a Tree back with `form.tree()`. |
| `standardize(tree)` | The `form`, with each node's place in it (`positions`) and the node that's at each place (`originals`). |
| `correspondence(a, b)` | The partner in `b` of each node of `a`, or none if the trees aren't equal. |
| `symmetric_positions(tree)` | Groups of nodes that can take each other's place when the tree is rearranged so that it looks the same. |
| `interchangeable_branches(tree)` | Groups of nodes whose branches are equal, wherever they hang. With no root, a branch leads away from the center. |
| `centers(tree)` | The one or two nodes in the middle of the tree. |

Each node is in exactly one group, which may hold just that node. The two kinds of group differ: equal items of a list are interchangeable, but not symmetric, since a list can't be rearranged.

Each call takes O(n log n) steps for n nodes, and none recurses, so a tree can be as deep or wide as memory allows. The form of a million nodes with Int labels took 0.1 to 1.2 seconds, depending on the tree's shape.

## Saving forms as text
| Call | What it returns |
|-|-|
| `write(form)` | The one exact line of text for a `Form<Text>`, to store, sort or use as a key. Later versions will write the same. |
| `read(text)` | A `Tree<Text>`, with its nodes numbered from 0 as their labels appear, and its links in the order written. It takes counts, as in `kit{4*bolt}`, and fails with `InvalidText { message, line, column }`. |

This program, which is demo/catalog.stet, saves a catalog and loads it. Its limits in package.stet need the line `may edit catalog.txt`.

```stet
import io
import trees/canontree { Form, InvalidText }

fn save(catalog: Set<Form<Text>>, file: Path) {
  lines = catalog.map(design => canontree.write(design) + "\n")
  io.save(file, lines.sorted().join(""))
}

data CutOff {}

CutOff is Shown {
  fn text(self) -> Text {
    "the catalog doesn't end in a line feed, so it may have been cut off"
  }
}

fn load(file: Path) -> Set<Form<Text>> {
  // This looks at bytes, since a file can be cut within a character.
  bytes = io.read(file)
  if bytes.last() is some(last) and last != '\n' { fail CutOff {} }
  text = bytes.utf8() else fail io.Error { path: file.display(), reason: :not_utf8 }

  var catalog = Set<Form<Text>>()
  for index, line in text.lines() {
    tree = canontree.read(line) catch problem { fail InvalidText { ..problem, line: index + 1 } }
    catalog.add(canontree.form(tree))
  }

  catalog
}

fn main() {
  var catalog = Set<Form<Text>>()
  for text in [`rotor(short long long)`, `kit{M4 "M3 x 8"}`, `rotor(long short long)`] {
    catalog.add(canontree.form(canontree.read(text)))
  }

  save(catalog, "catalog.txt")  // It has two lines, since the rotors are the same.
  Console.print("{load("catalog.txt") == catalog}")  // true
}
```

`load` refuses a file that isn't empty and doesn't end in a line feed, since the start of a line can be another design: `rot` is a leaf. Otherwise it reports the first bad line by its number in the file. **A file that's cut just after a line feed can't be told from a shorter catalog,** so it loads without the designs that were lost.

For other labels, convert the tree with `map_labels` before you take its form, and again after reading. Your function has to give different labels different texts, or it can merge designs.

```stet
text = canontree.write(canontree.form(tree.map_labels(number => "{number}")))
again = canontree.read(text).map_labels(label => label.to_int() else fail NotANumber {})
```

Neither call recurses. A million nodes, deep or wide, took about 0.1 seconds to write or to read. In every build, the time to read a text grows in step with the text and its copies. One with counts is read in three passes, and took 1.5 to 4 times as long as its copies typed out.

### The notation
- A node is its label and then its links, with one space between links: in `[ ]` for a list, `{ }` for a bag and `( )` for a ring. A list with nothing between its brackets is written without them. So a fan may be `fan[rotor(long short long short) screws{M3 M4 M4}]`.
- A label is bare if it isn't empty and has only ASCII letters, digits, `_`, `-` and `.`. Any other goes in double quotes. There, `"` and `\` get a backslash before them, a character below the space is `\x` and two lowercase hex digits, and all else stays as it is.
- A tree with no root begins with `~`, and is written from its center. Each other node has a link back, shown as `^` in its place among the links, but left out where it comes first. In `~m[p[x ^] q[y]]`, p's links are x and then m, and q's are m and then y.

### The order
Saved texts have to match in later versions, so this order won't change. Branches compare by:
1. height, with leaves first;
2. label, with texts compared by their bytes, so `10` comes before `9`, and `Z` before `b`;
3. arrangement: list, then bag, then ring;
4. their arranged links in dictionary order, with a link toward the center least.

A bag ascends, as in `k{10 9 Z b b{} b() a[z]}`, and a ring takes its least rotation. With two centers, each one's link to the other counts as toward the center, and the text starts from the lesser.

### Texts written by hand
`read` takes links in any order, and a tree with no root may start from any node. It accepts needless quotes, an empty `[]` and a `^` that comes first. Spaces, tabs, carriage returns and line feeds may surround any label or mark, and are needed only between two bare labels.

Anything else but a count is refused. That includes a second tree, an escape that writing never makes, a raw character below the space within quotes, and a `^` in a rooted tree, on the starting node or twice in one node. A refusal's place is the first character that no valid text could have there, or just past the end if the text stops short. Its `line` and `column` count from 1, a line feed ends a line, and columns count code points. It prints as `line 1, column 4: expected a link or ]`.

### Counts
A node within brackets may have a count and a `*` before it. That stands for the node, with all that's written within it, that many times in a row. Each copy is a node of its own, so the tree is just the one that you'd get by typing them out. With no root, each copy has its own link back. `write` never uses a count.

```stet
kit = canontree.read(`kit{4*bolt 2*leg{foot 2*screw}}`)
Console.print(canontree.write(canontree.form(kit)))
// kit{bolt bolt bolt bolt leg{foot screw screw} leg{foot screw screw}}
```

A count is a whole number of 1 or more, in bare ASCII digits with no leading zero, and blanks may surround its `*`. A blank has to part it from a bare label before it, as in `k[5 2*b]`. Digits with no `*` after them are still a label, and so is `"2*a"`. These are refused, at a place in the text as it was typed:

| What's refused | Examples |
|-|-|
| A count before the starting node, a `^` or another count | `2*a`, `~a[b[2*^]]`, `k{2*3*a}` |
| A count with no node after it | `k{2*}` |
| A `*` after anything but a count | `k{*a}`, `k{0*a}`, `k{02*a}`, `k{x2*a}`, `k{"2"*a}` |
| Too many copies | `k{1000002*a}`, `k{1000*a{1000*b}}` |

**A count has no separator for thousands.** `k{1 200*a}` is a part labeled `1` and 200 of `a`, and it isn't refused. Write `k{1200*a}`.

**Copies have a limit,** since a few characters could ask for more memory than you have. By default, a text's counts may add 1,000,000 nodes in all to those that are typed, where a node counts once more for each full 32 bytes of its label. Nodes that are typed out have no limit. The limit only applies to a text that's otherwise valid, and the refusal's place is the `*` of the count that goes over it, taking counts in the order that their nodes end.

| Reading as many copies as the default allows | Native | `--lib wasm` | `--lib js` |
|-|-|-|-|
| With short labels | 0.1 s, 80 MB | 0.2 s, 150 MB | 0.7 s, 220 MB |
| With labels full of escapes, which cost the most | 0.7 s, 260 MB | 1 s, 300 MB | 9 s, 750 MB |

That's for each call, so lower the limit for texts from strangers, as in `read(text, max_copies: 100_000)`. You can raise it too, but **a raised limit can exhaust memory,** and does so sooner in JavaScript and Wasm. With a limit of 10,000,000, a text of 138 characters takes over 2 GB natively, and aborts both of those builds.

Those costs come on top of what's typed, and a text with counts is held a second time, written out. So one of hundreds of megabytes can exhaust memory with counts that are within the limit. In JavaScript, the written-out text has to fit in a string, which on node is about 500 MB.

## What's proved
Two trees are *equal* if renumbering the nodes, and rearranging each one's links as it allows, turns one into the other. The root, labels and arrangements have to match too.

**Forms and correspondences**
- Two trees get the same form exactly when they're equal, with or without a root.
- A form is its own tree, renumbered one to one and rearranged only as each node allows. No node, label, link or repeated child is lost or changed, and the root becomes node 0. `form.tree()` has those same nodes.
- Two trees have a correspondence exactly when they're equal. Every correspondence is one to one, pairs root with root, and preserves labels, arrangements and links, in an order that each node allows.
- A tree's correspondence with itself pairs each node with itself.

**Groups and centers**
- Two nodes are grouped as symmetric exactly when some correspondence of the tree with itself pairs them.
- Two nodes are grouped as interchangeable exactly when their branches are equal. That is, they have the same label and arrangement, and their children are interchangeable in an order that it allows. With no root, the link toward the center keeps its place in that order too.
- Each node is in exactly one group, and a group is in ascending order.
- `centers` returns just the nodes whose farthest node is nearest, in ascending order.

**Making a tree**
- Every Tree is connected and has no cycle. `rooted`, `unrooted` and `from_edges` succeed exactly when they're given such links, however deep or wide.
- Those calls, `new`, `add` and `without_root` keep the labels, arrangements and links that they're given, in the order that's described above.
- `map_labels` gives each node its converted label, and keeps the numbers, arrangements, links and root. It fails exactly when the function fails on some label.

**Text**
- Two forms have the same text exactly when their trees are equal, whatever their labels contain.
- Reading a form's text succeeds, and gives a tree with that same form.
- `read` and `write` always finish and never panic. So any text, however deep, gives a tree or a refusal, as long as memory lasts.

**Counts**
- A text with counts gives the very tree that it gives with its copies written out, unless they're over `max_copies`. Then it's refused.
- A text with its copies written out is never refused for its size.

Both rules are proved where the two texts are valid, are spaced and quoted as `write` does it, and have no blanks around a `*`. Their links may be in any order. Other spellings are only tested.

The calls that ask about a tree always finish and never panic, and so do `rooted`, `unrooted`, `from_edges`, `without_root` and `form.tree()`. `add` checks as it runs that the parent exists, and panics only if it doesn't.

**Where the proofs stop**
- They suppose that memory doesn't run out, and say nothing about speed. That the default limit's copies fit in memory is only tested.
- They cover the four kinds of label in proved.stet: Int, Text, a tuple of those, and a record of those. For `map_labels`, they cover just the functions that proved.stet passes to it. Other labels and functions run the same code, and Stet doesn't let a label's `<` and `==` disagree.
- They suppose that Stet's library, such as its sorts, works as it claims.

To rely on a claim in your own program, put one such as `claim never panics` on a function that calls the package. Stet then proves ours again for your label. A rule that compares calls is a lemma, which you cite as in `proof canontree.text_reads_back(tree)`. The others are `form_is_canonical`, `text_is_canonical` and `counts_read_as_copies`. That one describes its texts by a `Counted`, a type that only proofs use. importers/ has programs to copy, and slow/importers.sh proves and releases them.

A file that says `must not panic` can make trees and call `centers` and `read`. It can't call `form`, `standardize`, `correspondence` or the two calls that return groups, so use `claim never panics` for those.

The claims are in canontree.stet and src/trees.stet. Their terms are defined in src/specs/pairings.stet (equal trees), src/specs/shapes.stet (a tree), src/specs/distances.stet (a center), src/specs/counted_texts.stet (writing out), src/groups.stet and src/symmetry.stet. src/proofs/ has the lemmas.

## What's only tested
- Texts, tuples and records as labels give the answers that Ints do.
- A float can't be compared as a label, since a NaN doesn't equal itself.
- Swapping two interchangeable branches doesn't change the form.
- Equal trees stay equal after `without_root`, if no ring below the root has two or more children.
- Groups are in order of their first nodes.
- A refusal's `NotATree` is true of the links, and names the nodes at fault.
- A form's text is one line, in just the notation and the order that are described above.
- What `read` does with a text that `write` didn't make: which it accepts, how it numbers the nodes and orders their links, and a refusal's words and place.
- Counts in texts with other blanks or needless quotes, that a valid text is still valid with its copies written out, and which counts are refused for their place or their digits.
- Texts written by hand with no counts give the trees that they did before there were counts.
- Size. test/large.stet runs the calls on deep, wide and bushy trees of 300,000 nodes, where recursion would overflow the stack, and fails if one takes over ten seconds. test/large_texts.stet does the same for reading and writing a million nodes, and for counts. The O(n log n) bound itself isn't checked.
- The most copies that the default limit allows fit in memory, in native, JavaScript and Wasm builds. test/most_copies.stet tries wide, deep and doubling counts, with short, long and escaped labels.
- Texts with many counts read in about the time of their copies, in those three builds. test/many_counts.stet times them at two sizes.

The tests also check the proved rules, in case a definition is wrong. They compare the answers with slow models, on small trees, random ones, and wide ones that nearly repeat. They count the forms of up to ten nodes against the known numbers of trees, and try `rooted` and `unrooted` on every directed graph of four nodes. Writing is compared with a model that sorts whole branches by recursion. Reading is compared with one that finds a refusal's place by trying to complete each of the text's beginnings. Random texts with counts are compared with their copies written out.

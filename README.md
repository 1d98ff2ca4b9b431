# canontree
This package tells you when two labeled trees are the same, although their children are listed in a different order. It gives equal trees the same *form*, which you can compare, use as a map key or save as text. It also pairs up their nodes, and finds the parts of a tree that are alike. It suits assemblies, nested configurations and the like.

You say for each node how its children may be rearranged:

| Arrangement | Its children | `a b c` is the same as |
|-|-|-|
| `:list` | keep their order | nothing else |
| `:bag` | may be in any order, and repeats count | `c b a` and every other order |
| `:ring` | may be rotated, but not flipped | `b c a` and `c a b` |

## Compare two trees
Add the package to your program with `stet add DIR trees/canontree`, where DIR is this folder. This program builds the same wheel in two orders, and prints what its comments say.

```stet
import trees/canontree { Tree }

fn wheel(spokes: [Str]) -> Tree<Text> {
  var tree = Tree<Text>.new("wheel", :ring)
  for spoke in spokes { tree.add(0, spoke, :list) }
  tree
}

fn main() {
  a = wheel(["red", "blue", "red", "blue"])
  b = wheel(["blue", "red", "blue", "red"])
  Console.print("{canontree.form(a) == canontree.form(b)}")  // true
  Console.print(canontree.write(canontree.form(a)))  // wheel(blue red blue red)
  Console.print("{canontree.correspondence(a, b) else []}")  // [0, 4, 1, 2, 3]
  Console.print("{canontree.symmetric_positions(a)}")  // [[0], [1, 3], [2, 4]]
}
```

The root is node 0, and `add` gives each new node the next number. So the third line says that node 1 of `a` is node 4 of `b`. Always compare forms, since `==` on trees looks at their numbering and order too. demo/main.stet is a longer example.

## Make a tree
Each node in `tree.nodes` has a label, an arrangement and links. A label can be any type that has `<` and can be a map key, such as a Text, an Int, a tuple, or a record that says `is Ordered`. For a variant, use its case's `name`.

| Call | What it makes |
|-|-|
| `Tree.new(label, arrangement)` | A root, to grow with `tree.add(parent, label, arrangement)`. |
| `Tree.rooted(nodes, root)` | A tree from `Node` values whose links are their children. |
| `Tree.unrooted(nodes)` | A tree with no root, from nodes whose links are all of their neighbors. |
| `Tree.from_edges(labels, edges)` | A tree with no root, from `(label, arrangement)` pairs and `(node, node)` pairs. A node's neighbors are in the order of its edges. |
| `tree.without_root()` | The same nodes with no root. A node's parent becomes its first neighbor. |
| `tree.map_labels(convert)` | The same tree with each label converted by your function. |

Links that don't make one tree are refused with `NotATree`. With no root, a node's arrangement applies to all of its neighbors. A tree with a root never equals one without, and an empty list differs from an empty bag.

**`without_root` can make equal trees differ,** since a ring's parent then turns with its children. If a ring should spin freely on its parent, keep the root.

**`map_labels` can make different trees equal.** In lowercase, an `M3` is the same as an `m3`. So give different labels different results.

## Ask about a tree
| Call | What it returns |
|-|-|
| `form(tree)` | The whole tree in its standard arrangement, so forms can't collide. `form.tree()` gives a Tree back. |
| `standardize(tree)` | The `form`, each node's place in it (`positions`) and the node at each place (`originals`). |
| `correspondence(a, b)` | The partner in `b` of each node of `a`, or none if the trees aren't equal. |
| `symmetric_positions(tree)` | Groups of nodes that can take each other's place while the tree looks the same. |
| `interchangeable_branches(tree)` | Groups of nodes whose branches are equal, wherever they hang. With no root, a branch leads away from the center. |
| `centers(tree)` | The one or two nodes in the middle of the tree. |

Equal items of a list are interchangeable, but not symmetric, since a list can't be rearranged. Each call takes O(n log n) steps for n nodes, and a tree can be as deep or wide as memory allows.

## Save a form as text
`write(form)` gives a `Form<Text>` one exact line of text, and later versions will write the same. `read(text)` gives a `Tree<Text>`, numbered as its labels appear and with its links in the order written. For other labels, use `map_labels` before you take the form, and again after reading.

demo/catalog.stet saves forms in a file, one on each line, and loads them again. It refuses a file that stops partway through a line. **A file that's cut just after a line feed looks like a shorter catalog,** so it loads without the designs that were lost.

### The notation
- A node is its label and then its links, with a space between links. They go in `[ ]` for a list, `{ }` for a bag and `( )` for a ring, and an empty list has no brackets. So a fan may be `fan[rotor(long short) screws{M3 M4 M4}]`.
- A label is bare if it isn't empty and has only ASCII letters, digits, `_`, `-` and `.`. Any other goes in double quotes. There, `"` and `\` get a backslash before them, and a character below the space is `\x` and two lowercase hex digits.
- A tree with no root begins with `~`, and is written from its center. Each other node's link back is shown as `^`, unless it comes first. In `~m[p[x ^] q[y]]`, p's links are x and then m, and q's are m and then y.

A text that you write by hand may list links in any order, and start from any node if it has no root. It may have needless quotes, an empty `[]` and a `^` that comes first. Spaces, tabs, carriage returns and line feeds may surround any label or mark, and are needed only between two bare labels.

`read` refuses anything else but a count, with `InvalidText { message, line, column }`. The place is the first character that no valid text could have there, or just past the end. Lines and columns count from 1, a line feed ends a line, and columns count code points.

### The order
A bag is written in ascending order, as in `k{10 9 Z b b{} b() a[z]}`, and a ring takes its least rotation. Branches compare by:
1. height, with leaves first;
2. label, with texts compared by their bytes;
3. arrangement: list, then bag, then ring;
4. their arranged links in dictionary order, with a link toward the center least.

With two centers, each one's link to the other counts as toward the center, and the text starts from the lesser.

### Counts
A node within brackets may have a count and a `*` before it. `kit{2*bolt 2*leg{foot}}` gives just the tree that `kit{bolt bolt leg{foot} leg{foot}}` does. A count is a whole number of 1 or more, in bare digits with no leading zero. It can't come before a `^` or another count, and `write` never uses one.

**A count has no separator for thousands.** `k{1 200*a}` is a part labeled `1` and 200 of `a`, and it isn't refused. Write `k{1200*a}`.

### The limit on copies
A few characters could ask for more memory than you have. So by default, a text's counts may add 1,000,000 nodes in all, where a node counts once more for each full 32 bytes of its label. Nodes that are typed out have no limit. A text that's otherwise valid is refused at the `*` of the count that goes over, taking counts in the order that their nodes end.

The default's copies can take about 120 MB for each call, or 200 MB in JavaScript. So lower the limit for texts from strangers, as in `read(text, max_copies: 100_000)`. **A raised limit can exhaust memory,** and does so sooner in JavaScript and Wasm.

**A text that's itself huge can exhaust memory too,** with or without counts, and in JavaScript that ends the whole program. A text with counts needs about the memory that it would with its copies written out, and most of that is for the tree. A node with a short label takes up to about 140 bytes natively, 180 in Wasm and 400 in JavaScript. So tens of megabytes of text can be too much. Wasm has no room for a list of 34 million leaves, which is 68 MB of text. JavaScript, with a heap of 4 GB, has none for a chain of 17 million nodes, which is 51 MB.

## What's proved
Two trees are *equal* if renumbering the nodes, and rearranging each one's links as it allows, turns one into the other.

- Two trees get the same form exactly when they're equal. A form is its own tree, renumbered and rearranged, with nothing lost or changed.
- Two trees have a correspondence exactly when they're equal. It's one to one, and preserves the root, labels, arrangements and links. A tree's correspondence with itself pairs each node with itself.
- Nodes are grouped as symmetric exactly when some correspondence of the tree with itself pairs them, and as interchangeable exactly when their branches are equal. Each node is in one group, and a group is in ascending order.
- `centers` returns just the nodes whose farthest node is nearest, in ascending order.
- `rooted`, `unrooted` and `from_edges` succeed exactly when their links make a tree. The calls that make a tree keep what they're given, in the order that's described above. `map_labels` changes only the labels, and fails exactly when your function does.
- Two forms have the same text exactly when their trees are equal. Reading a form's text gives a tree with that same form.
- A text with counts gives the very tree that its written-out copies do, unless they're over the limit, and then it's refused. The written-out text is never refused for its size. This is proved where both texts are valid, are spaced and quoted as `write` does it, and have no blanks around a `*`.
- `read`, `write` and the calls that ask about a tree always finish and never panic. So do `rooted`, `unrooted`, `from_edges`, `without_root` and `form.tree()`. `add` panics only if the parent doesn't exist.

The proofs suppose that memory doesn't run out, and that Stet's library works as it claims. They cover Ints, Texts, and a tuple and a record of those as labels. For `map_labels`, they cover just the functions that proved.stet passes to it.

Your own proofs can rely on these promises, and Stet then proves them again for your labels. importers/ has programs to copy for each one. In a file that says `must not panic`, you can make trees and call `centers` and `read`. For the other calls that ask about a tree, use `claim never panics` instead.

## What's only tested
- A form's text is one line, in just the notation and the order above.
- `read` accepts, numbers and refuses other texts as described, including counts with other blanks or quotes. A valid text is still valid with its copies written out.
- A `NotATree` is true of the links, and names the nodes at fault.
- Groups are in order of their first nodes, and swapping two interchangeable branches doesn't change the form.
- Equal trees stay equal after `without_root`, if no ring below the root has two or more children.
- Texts, characters, tuples and records as labels give the answers that Ints do, and floats can't be compared as labels.
- The calls are quick on trees of 300,000 nodes and texts of a million. The O(n log n) bound itself isn't checked.
- In native, JavaScript and Wasm builds, the default limit's copies fit in memory, and reading time grows in step with a text and its copies.
- Natively, a large text with counts takes little more memory than with its copies written out. A text that's refused has none of its copies made.

The tests also compare the proved rules with slow models, in case a definition is wrong.

## Working on the package
| Where | What's there |
|-|-|
| canontree.stet | The public calls and their claims. |
| src/ | The code that runs. `stet doc FILE --code` prints a file without its proofs. |
| src/specs/, src/proofs/ | The terms that claims use, and the lemmas. None of this runs. |
| tests/ | The tests, their helpers and the slow models. |
| test/ | Programs and scripts that try large inputs and the other builds. |
| NOTES.md | The rules that must always hold. |

Check a change with `stet prove --thorough` and `stet test --thorough --scripts`. After changing a claim or a proof, also run slow/importers.sh, which takes about ten minutes. After changing how texts are read, run slow/huge_texts.sh, which needs some 3 GB.

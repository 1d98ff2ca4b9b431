# Reviews

## 2027-01-07, at d584b6a
**No bug found.**

### What I tried
All of it went through programs that added the package with `stet add`.
- **Texts.** I compared `read` with a model written for this review, on 333,333 short texts and 75,000 random ones, some of them damaged. They had counts, small limits, blanks, `^`, escapes, NULs, non-ASCII labels and labels that look like counts. Every tree and every refusal's place agreed. For the trees of under 90 nodes, so did the written text, both kinds of group, the centers, the form's numbering and the correspondence with it.
- **Size.** Rings that nearly repeat, bags of ties, long shared prefixes, chains, two wide centers and 20 MB labels and counts, with up to two million nodes. No call took over 2 seconds. At the limit on copies, none took over 10. A Set of 200,000 nearly equal forms took 0.2 seconds to fill.
- **Labels.** Twelve types gave the answers that small Ints do, including extreme integers, lists, Decimals, tuples and records. A record can't bring its own `<` or `==`.
- **Making a tree.** Loops, repeated, one-way and dangling links and unknown roots are refused in words that are true. A caller can't build a Tree or a Form around those checks, or edit a tree's links.
- **README.md.** Its two programs print what it says, and slow/importer.sh passes. What it says of `must not panic` and of memory is so.

### For the owner to decide
These aren't bugs, but each could hurt a user.
1. **A tiny text can take a gigabyte by default.** Reading the 13 characters `k{10000001*a}` took 800 MB. With a label of 31 `\x00` escapes, a text of under 150 characters took 2.5 GB and 4 seconds. The limit is for one call, so a catalog can ask for that again on every line. A program that reads strangers' texts has to know to lower `max_copies`. This bears on the open question in NOTES.md: should the default be smaller?
2. **Forgetting the root can split one design in two, with no warning.** `cart[wheel(a b)]` and `cart[wheel(b a)]` are equal. After `without_root`, they're written `~wheel(a b cart)` and `~wheel(a cart b)`. README.md warns of it, and the ticket on writing forms as text settled it that way, so it needs nothing unless you've changed your mind.
3. **A count with a space for its thousands is misread, with no warning.** `k{1 200*a}` is a part labeled `1` and 200 of `a`. The ticket's `k[5 2*b]` requires that, but README.md could warn those who paste in quantities.
4. **The catalog example can load a cut-off file as a different design.** A file that ends `rot`, cut from `rotor(long long short)`, loads with a leaf named `rot`. Its own `save` never leaves such a file, but a broken copy could. And since it reads each line apart, a refusal always says "line 1", whichever line of the file is at fault. People will copy this example, so should it require the last line feed, and give the file's line?

## 2027-01-07, a second review, at 12b959b
**Two bugs found.** Neither gives a wrong tree, and both involve counts.

### Bugs
**1. A program that relies on "reading a form's text succeeds" can no longer be released.** Make a program with `stet new DIR tool empty`, add the package with `stet add`, and give it this src/main.stet:

```stet
import trees/canontree { Tree }

fn reads_back(tree: Tree<Text>) -> Bool {
  claim result

  saved = canontree.form(tree)
  text = canontree.write(saved)
  proof canontree.text_reads_back(tree)
  again = canontree.read(text) catch _ { return false }
  canontree.form(again) == saved
}

fn main() { Console.print("{reads_back(Tree.new("a", :bag))}") }
```

- **The right answer:** `stet release` passes. The claim is the package's own public `text_reads_back`, and README.md says that a program can rely on our claims. With the package as it was before counts, at 93f7d19, this same program is proved in 26 seconds and released.
- **What happened:** `stet prove --thorough --fresh` fails, and `stet release` ends with `release: FAILED: the claim at deps/trees.canontree/src/proofs/counts.stet:173 isn't proved`. It says that the search reached its limit. That line is in the package, so upgrading stops the release of a program that hasn't changed and uses no counts.
- **Its reach:** All three programs that used `text_reads_back` failed at that line. One only claimed `never panics`, of a function that panics if a form's text doesn't read back. A plain `claim never panics` on a call of `read` is still proved. The package's own release passes, and so does `stet prove deps` in an importer.

**2. In a JavaScript build, reading a text with many counts takes quadratic time.** Export a function that returns `canontree.read(text).nodes.size`, build it with `stet release FILE --lib js`, and call it from node 22 with `'k{' + '4*"bolt M3 x 8" '.repeat(n) + '}'`.

| n | The text's size | JavaScript | JavaScript, with the copies typed out | Wasm |
|-|-|-|-|-|
| 10,000 | 160 KB | 1.9 s | 0.02 s | 0.01 s |
| 20,000 | 320 KB | 8 s | 0.07 s | 0.02 s |
| 40,000 | 640 KB | 33 s | 0.08 s | 0.03 s |
| 80,000 | 1.3 MB | **126 s** | 0.2 s | 0.05 s |

- **The right answer:** well under a second, as the same tree takes when it's typed out. canontree.stet says that each call takes O(n log n) steps, and nothing limits the package to native builds. This is a large parts list with a quantity on each part, which is what counts are for.
- **What happened:** The number of nodes was right, but the last row took over two minutes. Its copies are 240,000 nodes, far within the default limit.
- **Its reach:** One large count is fast, and so were the texts with no counts that I timed.

### What I tried
All of it went through programs that added the package with `stet add`, or through a clone of it.
- **Larger trees.** The last review compared groups and written texts only under 90 nodes. I compared 3,100 trees with a new model, and 2,162 of them had from 90 to 30,922 nodes. They had wide bags, rings that repeat or nearly do, equal centers, and labels that sort differently in UTF-16. The written text, both kinds of group and the centers all agreed, and each correspondence with the tree that was read back kept its links.
- **Other builds.** Those answers were the same in the optimized, development, JavaScript and Wasm builds. I timed nine shapes of text at three sizes in the last two, and only those with many counts were slow.
- **Shipping and proofs.** `stet release` and `stet publish` pass. An importer can prove that forms and correspondences agree for `List<u8>` labels, which proved.stet doesn't cover.
- **Callers.** 64 tasks that shared one tree got the same text. A form stays as it was when its `tree()` grows, and a million `add`s with no root took 0.04 seconds. `()`, Box and Frozen labels work. A Form can't be given a JSON format, nor a Tree a Bytes one, to get around their checks, and src/ can't be imported.

### For the owner to decide
1. **The default limit on copies can be too high for JavaScript and Wasm.** `k{10000001*"…"}`, with 31 `\x00` escapes between the quotes, is within it. In both builds, `read` throws `Aborted` with "stopped: Memory", and gives no refusal. README.md does say that memory can run out, but this happened with about 1 GB or less in use, on a machine with 24. It bears on the open question in NOTES.md.
2. **Publishing can't prove the claims once for all importers.** `stet publish` passes, but reports `malformed-claim` for `proved require` lines in five files, and says that programs will have to prove the claims that they rely on. README.md says that they're proved again, so it isn't a bug. But it costs an importer half a minute or more, and that's the step that fails in bug 1.

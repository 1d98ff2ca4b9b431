# Reviews

## 2027-01-07, at d584b6a
**No bug found.**

### What I tried
All of it went through programs that added the package with `stet add`.
- **Texts.** I compared `read` with a model written for this review, on 333,333 short texts and 75,000 random ones, some of them damaged. They had counts, small limits, blanks, `^`, escapes, NULs, non-ASCII labels and labels that look like counts. Every tree and every refusal's place agreed. For the trees of under 90 nodes, so did the written text, both kinds of group, the centers, the form's numbering and the correspondence with it.
- **Size.** Rings that nearly repeat, bags of ties, long shared prefixes, chains, two wide centers and 20 MB labels and counts, with up to two million nodes. No call took over 2 seconds. At the limit on copies, none took over 10. A Set of 200,000 nearly equal forms took 0.2 seconds to fill.
- **Labels.** Twelve types gave the answers that small Ints do, including extreme integers, lists, Decimals, tuples and records. A record can't bring its own `<` or `==`.
- **Making a tree.** Loops, repeated, one-way and dangling links and unknown roots are refused in words that are true. A caller can't build a Tree or a Form around those checks, or edit a tree's links.
- **README.md.** Its two programs print what it says, and slow/importer.sh passes. What it says of `must not panic` and of memory is so.

### For the owner to decide
These aren't bugs, but each could hurt a user.
1. **A tiny text can take a gigabyte by default.** Reading the 13 characters `k{10000001*a}` took 800 MB. With a label of 31 `\x00` escapes, a text of under 150 characters took 2.5 GB and 4 seconds. The limit is for one call, so a catalog can ask for that again on every line. A program that reads strangers' texts has to know to lower `max_copies`. This bears on the open question in NOTES.md: should the default be smaller?
2. **Forgetting the root can split one design in two, with no warning.** `cart[wheel(a b)]` and `cart[wheel(b a)]` are equal. After `without_root`, they're written `~wheel(a b cart)` and `~wheel(a cart b)`. README.md warns of it, and the ticket on writing forms as text settled it that way, so it needs nothing unless you've changed your mind.
3. **A count with a space for its thousands is misread, with no warning.** `k{1 200*a}` is a part labeled `1` and 200 of `a`. The ticket's `k[5 2*b]` requires that, but README.md could warn those who paste in quantities.
4. **The catalog example can load a cut-off file as a different design.** A file that ends `rot`, cut from `rotor(long long short)`, loads with a leaf named `rot`. Its own `save` never leaves such a file, but a broken copy could. And since it reads each line apart, a refusal always says "line 1", whichever line of the file is at fault. People will copy this example, so should it require the last line feed, and give the file's line?

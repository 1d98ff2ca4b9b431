# Notes

## Rules that must always hold
1. Two trees share a form exactly when the allowed rearrangements turn one into the other, however their nodes were numbered, and wherever a tree with no root was started. No hash decides it, and repeated children keep their counts.
2. A correspondence pairs each node with exactly one other, and preserves labels and links. Equal trees always have one.
3. Two nodes are grouped as symmetric exactly when a rearrangement puts one in the other's place and leaves the tree looking the same.
4. Two branches are grouped as interchangeable exactly when they're equal, wherever they hang.
5. Links that don't make a tree are refused, and no tree is refused for being deep or wide.
6. The calls that make a tree keep the labels, arrangements and order of links that they're given. Converting a tree's labels keeps its numbers, arrangements, links and root.
7. Reading a form's text gives a tree with that same form. So two forms have the same text exactly when their trees are equal, whatever their labels contain.
8. A form's text is the same in every later version, since users save it. So neither the notation nor the order of branches, which README.md gives, may change. Writing never uses a count.
9. A tree that's read from a text with counts is the very tree that the same text gives with its copies written out.
10. Reading gives a tree or a refusal for any text, however deep, and with the default limit on copies it never crashes, in any build. That supposes that there's room for a text that's itself huge, with its copies. The default limit is 1,000,000 added nodes, and no text is refused for the size of what's typed.
11. A refusal's place is in the text as it was typed. It's the first character that no valid text could have there, or just past the end if the text stops short. A valid text whose counts ask for too many copies is refused at a count's `*`.
12. In every build, the time to read a text grows about in step with the text and its copies.
13. In every build, a text with counts needs little more memory to read than the same text with its copies written out. One that's invalid or over the limit is refused without the cost of its copies.
14. A program that imports the package can rely on each of its public promises, and be proved and released.

## Other rules
- A form's nodes are numbered breadth first, from the root or from the one or two centers.
- `centers` ignores a tree's root.

# Notes

## Open questions about the spec
- **Should a text that's already huge be refused for its counts?** Rule 15 says that counts never make reading crash by default, but what's typed out has no limit, and the copies come on top of it. In JavaScript, a string holds about 500 MB, and the copies can add 130 MB. So a text of 450 MB that reads without its counts can abort with them. Refusing it would take a limit on typed text, so for now it isn't refused, and README.md says so.

## Rules that must always hold
1. Trees that differ never share a form. No hash decides it, and repeated children keep their counts.
2. Trees that the allowed rearrangements turn into each other always share a form, however their nodes were numbered, and wherever a tree with no root was started.
3. A correspondence pairs each node with exactly one other, and preserves labels and links. Equal trees always have one.
4. Two nodes are grouped as symmetric exactly when a rearrangement puts one in the other's place and leaves the tree looking the same.
5. Two branches are grouped as interchangeable exactly when they're equal, wherever they hang.
6. Links that don't make a tree are refused, and no tree is refused for being deep or wide.
7. The calls that make a tree keep the labels, arrangements and order of links that they're given. Converting a tree's labels keeps its numbers, arrangements, links and root.
8. Two forms have the same text exactly when their trees are equal, whatever their labels contain.
9. Reading a form's text gives a tree with that same form.
10. Reading gives a tree or a refusal for any text, however deep, and never crashes. A refusal's place is the first character that no valid text could have there, or just past the end if the text stops short. A text that's valid, but whose counts ask for too many copies, is refused at a count's `*`. Every place is in the text as it was typed.
11. A form's text is the same in every later version, since users save it. So neither the notation nor the order of branches may change. Branches compare by height, then label (texts by their bytes), then arrangement (list, bag, ring), then their arranged links in dictionary order, with a link toward the center least. A bag ascends, a ring takes its least rotation, and the lesser of two centers comes first. Writing never uses a count.
12. A tree that's read from a text with counts is the very tree that the same text gives with its copies written out.
13. Every text that read before there were counts still gives the same tree.
14. A program that imports the package can rely on each of its public promises, and be proved and released.
15. With the default limit, no text's counts make reading crash, in any build. That limit is 1,000,000 added nodes, and nodes that are typed out have none.
16. In every build, the time to read a text grows about in step with the text and its copies.

## Other rules
- A tree with a root never equals a tree without one.
- A form's nodes are numbered breadth first, from the root or from the one or two centers.
- A group's nodes are in ascending order, and groups are in order of their first nodes.
- `centers` ignores a tree's root.
- In a tree with no root, a node's arrangement applies to all of its neighbors: a list fixes each one's place, and a ring fixes their cyclic order.
- Forgetting the root puts a ring's parent into the ring, so trees that were equal can then differ.
- A node's arrangement is part of what it is, so an empty list differs from an empty bag.

# Notes

## Open questions about the spec
- **What do a list and a ring mean in a tree with no root?** There a node has neighbors and no children. We apply its arrangement to all of its neighbors: a list fixes each one's place, and a ring fixes their cyclic order.
- **Should forgetting the root keep equal trees equal?** Today it doesn't always. `without_root` puts a ring's parent before its first child, so a wheel on a cart with the spokes `a b` then differs from one with `b a`, though they were equal with roots. That follows from the reading above. The alternatives are to refuse a tree that has such a ring, or to let a ring have an axle, which is a link that doesn't turn with the others.
- **Is a node's arrangement part of what it is?** We say yes, since no rearrangement changes it. So an empty list differs from an empty bag, even under the same label.
- **Are "interchangeable branches" the same as "symmetric positions"?** We offer both. Branches are interchangeable if they're equal, wherever they hang. Positions are symmetric if rearranging the whole tree can put one in the other's place.

## Rules that must always hold
1. Trees that differ never share a form. No hash decides it, and repeated children keep their counts.
2. Trees that the allowed rearrangements turn into each other always share a form, however their nodes were numbered, and wherever a tree with no root was started.
3. A correspondence pairs each node with exactly one other, and preserves labels and links. Equal trees always have one.
4. Two nodes are grouped as symmetric exactly when a rearrangement puts one in the other's place and leaves the tree looking the same.
5. Two branches are grouped as interchangeable exactly when they're equal.
6. Links that don't make a tree are refused, and no tree is refused for being deep or wide.
7. The calls that make a tree keep the labels, arrangements and order of links that they're given.

## Other rules
- A tree with a root never equals a tree without one.
- A form's nodes are numbered breadth first, from the root or from the one or two centers.
- A group's nodes are in ascending order, and groups are in order of their first nodes.
- `centers` ignores a tree's root.

// The ways in which a node's links may be rearranged.

// A list's order is fixed. A bag may be put in any order. A ring may be rotated, but not flipped.
pub type Arrangement = list | bag | ring

// Checks that a NotATree says something true, since it's how a user finds the fault in their data.

import canontree { Node, NotATree }
import random

import ./helpers { tree_from }

// Returns where each path of at most `steps` links ends. With no root, a path doesn't go back by
// the link that it came by.
fn path_ends(links: [List<Int>], has_root: Bool, node: Int, from: Int?, steps: Int) -> List<Int> {
  if steps == 0 { return [node] }
  var onward = copy links[node]
  if not has_root and onward.find_where(link => from == link) is some(back) {
    _ = onward.remove(back)
  }

  onward.flat_map(link => path_ends(links, has_root, link, node, steps - 1)) + [node]
}

fn is_true(refusal: NotATree, links: [List<Int>], root: Int?) -> Bool {
  match refusal {
    :empty => links.is_empty()
    :unknown_node(node) => {
      links.get(node) is none and (root == node or links.any(others => others.has(node)))
    }
    :reached_twice(node) => path_count(links, root, node) > 1
    :unreachable(node) => links.get(node) is not none and path_count(links, root, node) == 0
    :no_link_back(from, to) => root is none and links[from].has(to) and not links[to].has(from)
  }
}

fn path_count(links: [List<Int>], root: Int?, to: Int) -> Int {
  path_ends(links, root is not none, root else 0, none, links.size).count(end => end == to)
}

// Now and then this is just outside the nodes.
fn any_number(edit rng: random.Rng, size: Int) -> Int {
  if size == 0 or rng.chance(0.03) { rng.between(-1, size) } else { rng.below(size) }
}

test "a refusal is true of the links, however they repeat, loop or dangle" (seed: u64) {
  var rng = random.new(seed)
  for _ in 0..20 {
    size = rng.between(0, 5)
    var links = List.filled(size, List<Int>())
    for edit others in links {
      for _ in 0..rng.between(0, 3) { others.push(any_number(edit rng, size)) }
    }

    nodes = links.map(others => Node { label: 0, arrangement: :bag, links: others })
    root: Int? = if rng.chance(0.5) { any_number(edit rng, size) } else { none }
    _ = tree_from(nodes, root) catch e { expect is_true(e, links, root) }
  }
}

// Says what it means for the nodes of two trees to correspond. Only proofs use this.

import ../arrangements { Arrangement, is_allowed_order }
import ../trees { Node, Tree, links_exist }

// Each list undoes the other, so they pair the numbers below their size one to one.
pub spec fn are_inverses(forward: [Int], back: [Int]) -> Bool {
  forward.size == back.size
    and (every n in 0..forward.size { 0 <= forward[n] < back.size and back[forward[n]] == n })
    and (every n in 0..back.size { 0 <= back[n] < forward.size and forward[back[n]] == n })
}

pub spec fn renumbered(links: [Int], partners: [Int]) -> [Int] {
  links.map(link => partners.get(link) else -1)
}

// A node's partner has its label and arrangement, and links to the partners of its links, in an
// order that the arrangement allows.
pub spec fn is_partner<Label: Owned + Equal>(
  node: Node<Label>,
  partner: Node<Label>,
  partners: [Int],
) -> Bool {
  partner.label == node.label
    and partner.arrangement == node.arrangement
    and is_allowed_order(partner.links, renumbered(node.links, partners), node.arrangement)
}

// One tree's root has the other's as its partner, or else neither tree has one.
pub spec fn pairs_roots(from: Int?, to: Int?, partners: [Int]) -> Bool {
  if from is some(root) { to is not none and partners.get(root) == to } else { to is none }
}

// `partners` gives each node of `from` a node of `to` all to itself, and leaves none over.
pub spec fn is_correspondence<Label: Owned + Equal>(
  from: [Node<Label>],
  to: [Node<Label>],
  partners: [Int],
) -> Bool {
  from.size == partners.size
    and to.size == partners.size
    and (every n in 0..partners.size {
      every m in 0..n { partners[m] != partners[n] }
    })
    and every n in 0..partners.size {
      0 <= partners[n] < to.size and is_partner(from[n], to[partners[n]], partners)
    }
}

pub spec data Pairing { partners: List<Int> }

// Renumbering the nodes, and rearranging each one's links as it allows, turns one tree into the
// other.
pub spec fn are_equal<Label: Owned + Equal>(from: Tree<Label>, to: Tree<Label>) -> Bool {
  any pairing: Pairing { turns_into(from, to, pairing.partners) }
}

pub spec fn turns_into<Label: Owned + Equal>(
  from: Tree<Label>,
  to: Tree<Label>,
  partners: [Int],
) -> Bool {
  is_correspondence(from.nodes, to.nodes, partners) and pairs_roots(from.root, to.root, partners)
}

pub proof fn renumbering_keeps_order_allowed(
  order: [Int],
  links: [Int],
  arrangement: Arrangement,
  partners: [Int],
) {
  require is_allowed_order(order, links, arrangement)
  claim is_allowed_order(renumbered(order, partners), renumbered(links, partners), arrangement)
}

pub proof fn mapping_keeps_order_allowed(
  order: [Int],
  links: [Int],
  arrangement: Arrangement,
  f: fn(Int) -> Int,
) {
  claim if is_allowed_order(order, links, arrangement) {
    is_allowed_order(order.map(f), links.map(f), arrangement)
  }

  match arrangement {
    :list => {}
    :bag => permutation_map(order, links, f)
    :ring => {}
  }
}

pub proof fn allowed_order_keeps_items(order: [Int], links: [Int], arrangement: Arrangement) {
  require is_allowed_order(order, links, arrangement)
  claim is_permutation(order, links) and order.size == links.size
  claim (every link in order { links.has(link) }) and every link in links { order.has(link) }
}

pub proof fn allowed_order_reverses(order: [Int], links: [Int], arrangement: Arrangement) {
  require is_allowed_order(order, links, arrangement)
  claim is_allowed_order(links, order, arrangement)

  if arrangement is :ring {
    prove every turn in 0..=links.size {
      if order == links[turn..] + links[..turn] { is_allowed_order(links, order, :ring) }
    } by {
      prove links == order[links.size - turn..] + order[..links.size - turn]
    }
  }
}

proof fn turns_add_up(last: [Int], middle: [Int], first: [Int], turn: Int, further: Int) {
  require 0 <= turn <= first.size, middle == first[turn..] + first[..turn]
  require 0 <= further <= middle.size, last == middle[further..] + middle[..further]
  claim is_allowed_order(last, first, :ring)

  total = if turn + further <= first.size { turn + further } else { turn + further - first.size }
  prove last == first[total..] + first[..total]
}

pub proof fn allowed_orders_chain(
  last: [Int],
  middle: [Int],
  first: [Int],
  arrangement: Arrangement,
) {
  require is_allowed_order(middle, first, arrangement), is_allowed_order(last, middle, arrangement)
  claim is_allowed_order(last, first, arrangement)

  match arrangement {
    :list => {}
    :bag => permutation_transitive(last, middle, first)
    :ring => {
      prove every turn in 0..=first.size {
        if middle == first[turn..] + first[..turn] { is_allowed_order(last, first, :ring) }
      } by {
        prove every further in 0..=middle.size {
          if last == middle[further..] + middle[..further] { is_allowed_order(last, first, :ring) }
        } by {
          turns_add_up(last, middle, first, turn, further)
        }
      }
    }
  }
}

// Two nodes that have the same partner in a third tree are each other's partners.
proof fn partners_meet<Label: Owned + Equal>(
  source: Node<Label>,
  target: Node<Label>,
  common: Node<Label>,
  source_positions: [Int],
  target_positions: [Int],
  target_originals: [Int],
  partners: [Int],
) {
  require is_partner(source, common, source_positions), is_partner(target, common, target_positions)
  require are_inverses(target_positions, target_originals)
  require partners == renumbered(source_positions, target_originals)
  require every link in target.links { 0 <= link < target_positions.size }
  claim is_partner(source, target, partners)

  from_source = renumbered(source.links, source_positions)
  from_target = renumbered(target.links, target_positions)
  allowed_order_reverses(common.links, from_target, source.arrangement)
  allowed_orders_chain(from_target, common.links, from_source, source.arrangement)
  renumbering_keeps_order_allowed(from_target, from_source, source.arrangement, target_originals)
  prove renumbered(from_source, target_originals) == renumbered(source.links, partners)
}

// Two trees that correspond to the same third tree correspond to each other.
pub proof fn correspondences_meet<Label: Owned + Equal>(
  source: [Node<Label>],
  target: [Node<Label>],
  common: [Node<Label>],
  source_positions: [Int],
  target_positions: [Int],
  target_originals: [Int],
  partners: [Int],
) {
  require is_correspondence(source, common, source_positions)
  require is_correspondence(target, common, target_positions)
  require are_inverses(target_positions, target_originals), links_exist(target)
  require partners == renumbered(source_positions, target_originals)
  claim is_correspondence(source, target, partners)

  prove every n in 0..source.size {
    0 <= partners[n] < target.size and is_partner(source[n], target[partners[n]], partners)
  } by {
    partners_meet(
      source[n],
      target[partners[n]],
      common[source_positions[n]],
      source_positions,
      target_positions,
      target_originals,
      partners,
    )
  }
}

pub spec fn inverse(partners: [Int]) -> [Int] {
  range_list(0, partners.size).map(node => partners.find(node) else -1)
}

pub proof fn correspondence_reverses<Label: Owned + Equal>(
  from: [Node<Label>],
  to: [Node<Label>],
  partners: [Int],
) {
  require is_correspondence(from, to, partners), links_exist(from)

  back = inverse(partners)
  claim are_inverses(partners, back) and is_correspondence(to, from, back)

  pigeonhole_in_range(partners, node => node, 0, partners.size)
  prove are_inverses(partners, back)
  prove every n in 0..to.size { is_partner(to[n], from[back[n]], back) } by {
    node = from[back[n]]
    moved = renumbered(node.links, partners)
    allowed_order_reverses(to[n].links, moved, node.arrangement)
    renumbering_keeps_order_allowed(moved, to[n].links, node.arrangement, back)
  }
}

// Says what it means for the nodes of two trees to correspond. Only proofs use this.

import ./arrangements { Arrangement, is_allowed_order }
import ./trees { Node, links_exist }

// Each list undoes the other, so they pair the numbers below their size one to one.
pub spec fn are_inverses(forward: [Int], back: [Int]) -> Bool {
  forward.size == back.size
    and (every n in 0..forward.size { 0 <= forward[n] < back.size and back[forward[n]] == n })
    and (every n in 0..back.size { 0 <= back[n] < forward.size and forward[back[n]] == n })
}

pub spec fn renumbered(links: [Int], partners: [Int]) -> [Int] {
  links.map(link => partners.get(link) else -1)
}

// A node's partner has its label and arrangement, and links to the partners of its links, in an
// order that the arrangement allows.
pub spec fn is_partner<Label: Owned + Equal>(
  node: Node<Label>,
  partner: Node<Label>,
  partners: [Int],
) -> Bool {
  partner.label == node.label
    and partner.arrangement == node.arrangement
    and is_allowed_order(partner.links, renumbered(node.links, partners), node.arrangement)
}

// `partners` gives each node of `from` a node of `to` all to itself, and leaves none over.
pub spec fn is_correspondence<Label: Owned + Equal>(
  from: [Node<Label>],
  to: [Node<Label>],
  partners: [Int],
) -> Bool {
  from.size == partners.size
    and to.size == partners.size
    and (every n in 0..partners.size {
      every m in 0..n { partners[m] != partners[n] }
    })
    and every n in 0..partners.size {
      0 <= partners[n] < to.size and is_partner(from[n], to[partners[n]], partners)
    }
}

pub proof fn renumbering_keeps_order_allowed(
  order: [Int],
  links: [Int],
  arrangement: Arrangement,
  partners: [Int],
) {
  require is_allowed_order(order, links, arrangement)
  claim is_allowed_order(renumbered(order, partners), renumbered(links, partners), arrangement)

  match arrangement {
    :list => {}
    :bag => permutation_map(order, links, link => partners.get(link) else -1)
    :ring => {
      prove every turn in 0..=links.size {
        renumbered(links[turn..] + links[..turn], partners)
          == renumbered(links, partners)[turn..] + renumbered(links, partners)[..turn]
      }
    }
  }
}

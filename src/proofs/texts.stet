// Joins the proofs of writing and reading.

import ../forms { Form, Standardized, is_standardized }
import ../specs/drafts { Script }
import ../specs/pairings {
  Pairing, are_equal, correspondences_meet, is_correspondence, renumbered, turns_into,
}
import ../trees { Tree }
import ../writing { drafts_form, is_text_of }

proof fn draft_corresponds(script: Script, form: Form<Text>, order: [Int], again: Tree<Text>) {
  require drafts_form(script, form, order), script.builds(again)
  claim is_correspondence(again.nodes, form.nodes, order)
  claim order.get(0) == 0 and again.root == if form.has_root { 0 } else { none }

  prove every n in 0..order.size {
    pairings.is_partner(again.nodes[n], form.nodes[order[n]], order)
  } by {
    prove renumbered(again.nodes[n].links, order) == form.nodes[order[n]].links
  }
}

// `again` is what reading the text gave.
pub proof fn text_gives_equal_tree(
  tree: Tree<Text>,
  standard: Standardized<Text>,
  text: [u8],
  again: Tree<Text>,
) {
  require is_standardized(standard, tree), is_text_of(text, standard.form)
  require every script: Script {
    if script.is_spelled(text) { script.builds(again) }
  }

  claim are_equal(again, tree)

  prove every script: Script {
    every order: Pairing {
      if script.is_spelled(text) and drafts_form(script, standard.form, order.partners) {
        are_equal(again, tree)
      }
    }
  } by {
    draft_corresponds(script, standard.form, order.partners, again)
    pairing = Pairing { partners: renumbered(order.partners, standard.originals) }
    correspondences_meet(
      again.nodes, tree.nodes, standard.form.nodes, order.partners, standard.positions,
      standard.originals, pairing.partners,
    )
  }
}

pub proof fn equal_trees_meet(common: Tree<Text>, a: Tree<Text>, b: Tree<Text>) {
  require are_equal(common, a), are_equal(common, b)
  claim are_equal(a, b)

  prove every to_a: Pairing {
    every to_b: Pairing {
      if turns_into(common, a, to_a.partners) and turns_into(common, b, to_b.partners) {
        are_equal(a, b)
      }
    }
  } by {
    (from_a, from_b) = (pairings.inverse(to_a.partners), pairings.inverse(to_b.partners))
    pairings.correspondence_reverses(common.nodes, a.nodes, to_a.partners)
    pairings.correspondence_reverses(common.nodes, b.nodes, to_b.partners)
    pairing = Pairing { partners: renumbered(from_a, to_b.partners) }
    correspondences_meet(
      a.nodes, b.nodes, common.nodes, from_a, from_b, to_b.partners, pairing.partners,
    )
  }
}

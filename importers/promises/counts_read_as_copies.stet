// Relies on the promise that a text with counts gives the same tree as its copies written out. A
// Counted describes such a text to the prover, as its pieces and the digits before each.

import trees/canontree { Counted, Head, Piece, Script }

fn reads_as_copies(short: Text, long: Text, max_copies: Size) -> Bool {
  claim every counted: Counted {
    if counted.is_spelled(short) and counted.written_out().is_spelled(long) {
      succeeds and result == (counted.added_weight(counted.size()) <= max_copies)
    }
  }

  proof canontree.counts_read_as_copies(short, long, max_copies)
  written_out = canontree.read(long, max_copies)
  tree = canontree.read(short, max_copies) catch _ { return false }
  tree == written_out
}

fn reads_a_pair() -> Bool {
  claim succeeds and result

  spec pieces: List<Piece> = [
    :head(Head { label: "k", brackets: :bag }),
    :head(Head { label: "a", brackets: none }),
    :close(:bag),
  ]
  spec counted = Counted { script: Script { has_root: true, pieces }, counts: [[], ['2']] }
  prove counted.is_spelled(`k{2*a}`)
  prove counted.written_out().pieces == [pieces[0], pieces[1], pieces[1], pieces[2]]
  prove counted.written_out().is_spelled(`k{a a}`)
  prove counted.added_weight(3) == 1
  reads_as_copies(`k{2*a}`, `k{a a}`, 1)
}

fn main() { Console.print("{reads_a_pair()}") }

// What it means for a word to be built from others. This module is only for claims, and knows
// nothing of graphs.

part proofs/products

import ./reduction { Move, inverted, reduced }
import ./word { Word }

// Some words written one after another. There may be any number of them.
pub spec data Product<S: Key + Copy + Owned> { factors: List<List<Move<S>>> }

pub spec fn Product.written_out(self) -> [Move<S>] { @factors.flat_map(factor => factor) }

// Every factor is a given word or the inverse of one.
pub spec fn Product.is_over(self, given: [Word<S>]) -> Bool {
  every factor in @factors {
    any word in given { factor == word.moves or factor == inverted(word.moves) }
  }
}

// Some product of the given words and their inverses reduces to the target.
pub spec fn can_build<S: Key + Copy + Owned>(given: [Word<S>], target: [Move<S>]) -> Bool {
  any product: Product<S> {
    product.is_over(given) and reduced(product.written_out()) == target
  }
}

// Going out along one route and back along the other makes a word that can be built. In other
// words, they're in the same coset.
pub spec fn routes_meet<S: Key + Copy + Owned>(
  given: [Word<S>],
  out: [Move<S>],
  back: [Move<S>],
) -> Bool {
  opaque

  can_build(given, reduced(out + inverted(back)))
}

// The words that can be built are a group, so `routes_meet` is an equivalence.

part of products

proof fn product_can_be_built<S: Key + Copy + Owned>(given: [Word<S>], product: Product<S>) {
  require product.is_over(given)
  claim can_build(given, reduced(product.written_out()))
}

proof fn can_build_join<S: Key + Copy + Owned>(given: [Word<S>], a: [Move<S>], b: [Move<S>]) {
  require can_build(given, reduced(a)), can_build(given, reduced(b))
  claim can_build(given, reduced(a + b))

  reduction.reduced_join(a, b)
  prove every first: Product<S> {
    every second: Product<S> {
      if first.is_over(given) and second.is_over(given) {
        can_build(given, reduced(reduced(first.written_out()) + reduced(second.written_out())))
      }
    }
  } by {
    product_can_be_built(given, Product { factors: first.factors + second.factors })
    reduction.reduced_join(first.written_out(), second.written_out())
  }
}

// The inverse of each factor, from the last to the first.
spec fn Product.inverse(self) -> Product<S> {
  decreases @factors.size

  last = @factors.last() else return self
  Product {
    factors: [inverted(last)]
      + Product { factors: @factors[..@factors.size - 1] }.inverse().factors,
  }
}

proof fn inverse_is_product<S: Key + Copy + Owned>(given: [Word<S>], product: Product<S>) {
  require product.is_over(given)
  decreases product.factors.size
  claim product.inverse().is_over(given)
  claim product.inverse().written_out() == inverted(product.written_out())

  // The prover can do without some of these steps, but not for every type of symbol.
  if product.factors.last() is some(last) {
    start = Product { factors: product.factors[..product.factors.size - 1] }
    inverse_is_product(given, start)

    // The last factor's inverse is a given word or the inverse of one too.
    prove any word in given {
      inverted(last) == word.moves or inverted(last) == inverted(word.moves)
    } by {
      prove every word in given { inverted(inverted(word.moves)) == word.moves } by {
        reduction.inverted_twice(word.moves)
      }
    }

    // It's written out first.
    prove product.inverse().written_out() == inverted(product.written_out()) by {
      prove product.written_out() == start.written_out() + last
      prove product.inverse().written_out() == inverted(last) + start.inverse().written_out()
      reduction.inverted_join(start.written_out(), last)
    }
  }
}

proof fn can_build_inverse<S: Key + Copy + Owned>(given: [Word<S>], moves: [Move<S>]) {
  require can_build(given, reduced(moves))
  claim can_build(given, reduced(inverted(moves)))

  reduction.inverted_reduced(moves)
  prove every product: Product<S> {
    if product.is_over(given) {
      can_build(given, reduced(inverted(reduced(product.written_out()))))
    }
  } by {
    inverse_is_product(given, product)
    reduction.inverted_reduced(product.written_out())
  }
}

pub proof fn given_word_meets_start<S: Key + Copy + Owned>(given: [Word<S>], word: Word<S>) {
  require given.has(word)
  claim routes_meet(given, word.moves, [])

  product_can_be_built(given, Product { factors: [word.moves] })
}

pub proof fn route_meets_itself<S: Key + Copy + Owned>(given: [Word<S>], route: [Move<S>]) {
  claim routes_meet(given, route, route)

  // The round trip cancels to nothing, which is the product of no factors.
  reduction.inverted_cancels(route)

  // For some types of symbol, the prover doesn't find that product by itself.
  product_can_be_built(given, Product<S> { factors: [] })
}

pub proof fn meeting_is_mutual<S: Key + Copy + Owned>(
  given: [Word<S>],
  a: [Move<S>],
  b: [Move<S>],
) {
  require routes_meet(given, a, b)
  claim routes_meet(given, b, a)

  can_build_inverse(given, a + inverted(b))
  reduction.inverted_join(a, inverted(b))
  reduction.inverted_twice(b)
}

pub proof fn meetings_chain<S: Key + Copy + Owned>(
  given: [Word<S>],
  a: [Move<S>],
  b: [Move<S>],
  c: [Move<S>],
) {
  require routes_meet(given, a, b), routes_meet(given, b, c)
  claim routes_meet(given, a, c)

  can_build_join(given, a + inverted(b), b + inverted(c))
  reduction.detour_cancels(a, b, inverted(c))
}

pub proof fn same_step_meets<S: Key + Copy + Owned>(
  given: [Word<S>],
  a: [Move<S>],
  b: [Move<S>],
  move: Move<S>,
) {
  require routes_meet(given, a, b)
  claim routes_meet(given, a + [move], b + [move])

  reduction.detour_cancels(a, [move], inverted(b))
}

pub proof fn step_back_meets<S: Key + Copy + Owned>(
  given: [Word<S>],
  from: [Move<S>],
  move: Move<S>,
  to: [Move<S>],
) {
  require routes_meet(given, from + [move], to)
  claim routes_meet(given, to + [move.inverse()], from)

  meeting_is_mutual(given, from + [move], to)
}

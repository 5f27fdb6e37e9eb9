// The odds for one egg of a pairing.
import big { Nat }
import ./inference { Asking }
import ./mendel { Copies }
import ./notebook { Notebook, Pair }
import ./odds { Odds, PairOdds, PairOutcome }
import ./records { Name }

// The odds of an egg's copies, for each trait that was worked out. One that's missing, whether it's
// too tangled or wasn't asked about, rules nothing out.
pub type Forecast = Map<Name, Odds>

pub fn forecasts(book: Notebook, pairs: [Pair], traits: [Name]) -> List<Forecast> {
  claim result.size == pairs.size

  // Each egg has a chance of just what its own parents could give it.
  claim every at, egg in result {
    every name: Name {
      is_forecast(
        egg.get(name),
        if traits.has(name) { pair_odds(book, pairs, at, name) } else { none },
      )
    }
  }

  var all = List.filled(pairs.size, Map<Name, Odds>())
  for done, name in traits {
    invariant all.size == pairs.size
    invariant every at, egg in all {
      every other: Name {
        is_forecast(
          egg.get(other),
          if traits[..done].has(other) { pair_odds(book, pairs, at, other) } else { none },
        )
      }
    }

    found = parents_odds(book, pairs, name)
    prove every at in 0..pairs.size { pair_odds(book, pairs, at, name) == found[at] }
    add_trait(edit all, name, found)
  }

  all
}

spec fn is_forecast(egg: Odds?, parents: PairOdds?) -> Bool {
  if parents is some(known) {
    egg is some(copies) and is_egg_of(copies, known)
  } else {
    egg is none
  }
}

fn add_trait(edit eggs: List<Forecast>, name: Name, parents: [PairOdds?]) {
  require eggs.size == parents.size
  claim eggs.size == parents.size
  claim every at, egg in eggs {
    every other: Name {
      if other == name and parents[at] is some(known) {
        egg.get(other) is some(copies) and is_egg_of(copies, known)
      } else {
        egg.get(other) == (old eggs)[at].get(other)
      }
    }
  }

  for at, found in parents { eggs[at][name] = egg_odds(found else continue) }
}

// The odds of each pair's copies, or none if they're too tangled.
pub fn parents_odds(
  book: Notebook,
  pairs: [Pair],
  trait_name: Name,
  asking: Asking = :together,
) -> List<PairOdds?> {
  claim result.size == pairs.size

  if pairs.is_empty() { return [] }
  inference.mates_odds(book.locus(trait_name), pairs, asking)
}

// One pair's, for claims. To a proof it's none unless the call returns, so none has to assume that.
pub fn pair_odds(book: Notebook, pairs: [Pair], at: Size, trait_name: Name) -> PairOdds? {
  // An egg always has a chance of getting the gene from each parent that plainly carries it.
  claim if result is some(parents) {
    any copies: Copies {
      could_give(parents, copies)
        and copies
          >= book.plain_gift(pairs[at].sire, trait_name)
            + book.plain_gift(pairs[at].dam, trait_name)
    }
  }

  parents_odds(book, pairs, trait_name)[at]
}

pub spec fn could_give(parents: PairOdds, child: Int) -> Bool {
  any it in parents.outcomes {
    it.share.value() > 0 and mendel.can_inherit(it.sire, it.dam, child)
  }
}

// Whatever the parents have any chance of producing has a chance above zero, and nothing else does.
spec fn is_egg_of(egg: Odds, parents: PairOdds) -> Bool {
  every child: Copies { egg.allows(child) == could_give(parents, child) }
}

pub fn egg_odds(parents: PairOdds) -> Odds {
  claim is_egg_of(result, parents)

  // Every cell of every Punnett square is counted once.
  claim result.total.value() == 4 * parents.total.value()

  proof squares_have_four_cells(parents.outcomes)
  Odds.in_proportion_to([egg_share(parents, 0), egg_share(parents, 1), egg_share(parents, 2)])
}

fn egg_share(parents: PairOdds, child: Copies) -> Nat {
  claim result.value() == cells_giving(parents.outcomes, child)
  claim (result.value() > 0) == could_give(parents, child)

  var share = Nat.zero()
  for outcome in parents.outcomes {
    quarters = Nat.from_u64(u64(mendel.quarters(outcome.sire, outcome.dam, child)))
    share = share.add(outcome.share.mul(quarters))
  }

  share
}

// Each outcome's share, times the cells of its Punnett square that give the child these copies.
spec fn cells_giving(outcomes: [PairOutcome], child: Copies) -> Int {
  last = outcomes.last() else return 0
  cells_giving(outcomes[..outcomes.size - 1], child)
    + last.share.value() * mendel.quarters(last.sire, last.dam, child)
}

proof fn squares_have_four_cells(outcomes: [PairOutcome]) {
  claim cells_giving(outcomes, 0) + cells_giving(outcomes, 1) + cells_giving(outcomes, 2)
    == 4 * outcomes.sum(it => it.share.value())

  if outcomes.size > 0 { squares_have_four_cells(outcomes[..outcomes.size - 1]) }
}

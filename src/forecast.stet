// The odds for one egg of a pairing.
import big { Nat }
import ./inference { Asking }
import ./mendel { Copies }
import ./notebook { Notebook, Pair }
import ./odds { Odds }
import ./records { Name }

// The odds of an egg's copies, for each trait that was worked out. One that's missing, whether it's
// too tangled or wasn't asked about, rules nothing out.
pub type Forecast = Map<Name, Odds>

pub fn forecasts(book: Notebook, pairs: [Pair], traits: [Name]) -> List<Forecast> {
  claim result.size == pairs.size

  // Each egg has a chance of just what its own parents could give it.
  claim every at, egg in result {
    every name: Name {
      is_forecast(
        egg.get(name),
        if traits.has(name) { pair_odds(book, pairs, at, name) } else { none },
      )
    }
  }

  var all = List.filled(pairs.size, Map<Name, Odds>())
  for done, name in traits {
    invariant all.size == pairs.size
    invariant every at, egg in all {
      every other: Name {
        is_forecast(
          egg.get(other),
          if traits[..done].has(other) { pair_odds(book, pairs, at, other) } else { none },
        )
      }
    }

    found = parents_odds(book, pairs, name)
    prove every at in 0..pairs.size { pair_odds(book, pairs, at, name) == found[at] }
    add_trait(edit all, name, found)
  }

  all
}

spec fn is_forecast(egg: Odds?, parents: Odds?) -> Bool {
  if parents is some(known) {
    egg is some(copies) and is_egg_of(copies, known)
  } else {
    egg is none
  }
}

fn add_trait(edit eggs: List<Forecast>, name: Name, parents: [Odds?]) {
  require eggs.size == parents.size
  claim eggs.size == parents.size
  claim every at, egg in eggs {
    every other: Name {
      if other == name and parents[at] is some(known) {
        egg.get(other) is some(copies) and is_egg_of(copies, known)
      } else {
        egg.get(other) == (old eggs)[at].get(other)
      }
    }
  }

  for at, found in parents { eggs[at][name] = egg_odds(found else continue) }
}

// The odds of each pair's copies, or none if they're too tangled. An outcome is 3 times the sire's
// plus the dam's.
pub fn parents_odds(
  book: Notebook,
  pairs: [Pair],
  trait_name: Name,
  asking: Asking = :together,
) -> List<Odds?> {
  claim result.size == pairs.size

  if pairs.is_empty() { return [] }

  groups = List<List<Size>>.filled_by(pairs.size, at => [pairs[at].sire, pairs[at].dam])
  inference.copies_odds(book.locus(trait_name), groups, asking: asking)
}

// One pair's, for claims. To a proof it's none unless the call returns, so none has to assume that.
pub fn pair_odds(book: Notebook, pairs: [Pair], at: Size, trait_name: Name) -> Odds? {
  // An egg always has a chance of getting the gene from each parent that plainly carries it.
  claim if result is some(parents) {
    any copies: Copies {
      could_give(parents, copies)
        and copies
          >= book.plain_gift(pairs[at].sire, trait_name)
            + book.plain_gift(pairs[at].dam, trait_name)
    }
  }

  parents_odds(book, pairs, trait_name)[at]
}

pub spec fn could_give(parents: Odds, child: Int) -> Bool {
  any at in 0..9 {
    at < parents.shares.size
      and parents.shares[at].value() > 0
      and mendel.can_inherit(at / 3, at % 3, child)
  }
}

// Whatever the parents have any chance of producing has a chance above zero, and nothing else does.
spec fn is_egg_of(egg: Odds, parents: Odds) -> Bool {
  egg.shares.size == 3 and every child: Copies { egg.allows(child) == could_give(parents, child) }
}

pub fn egg_odds(parents: Odds) -> Odds {
  require parents.shares.size == 9

  // Every cell of every Punnett square is counted once.
  claim result.total.value() == 4 * parents.total.value()
  claim is_egg_of(result, parents)

  Odds.in_proportion_to([egg_share(parents, 0), egg_share(parents, 1), egg_share(parents, 2)])
}

fn egg_share(parents: Odds, child: Copies) -> Nat {
  claim result.value() == egg_share_before(parents, child, 9)

  var share = Nat.zero()
  for at in 0..9 {
    quarters = Nat.from_u64(u64(mendel.quarters(at / 3, at % 3, child)))
    share = share.add(parents.shares[at].mul(quarters))
  }

  share
}

spec fn egg_share_before(parents: Odds, child: Copies, end: Int) -> Int {
  if not 0 < end <= min(9, parents.shares.size) { return 0 }
  at = end - 1
  egg_share_before(parents, child, at)
    + parents.shares[at].value() * mendel.quarters(at / 3, at % 3, child)
}

// The odds for one egg of a pairing.
import big { Nat }
import ./inference { Asking }
import ./mendel { Copies, Look, Mode }
import ./notebook { Notebook, Pair }
import ./odds { Odds }
import ./records { Name }

// The odds of an egg's copies, for each trait that was worked out. One that's missing, whether it's
// too tangled or wasn't asked about, rules nothing out.
pub type Forecast = Map<Name, Odds>

pub fn forecasts(book: Notebook, pairs: [Pair], traits: [Name]) -> List<Forecast> {
  claim result.size == pairs.size

  // Each egg has a chance of just what its own parents could give it.
  claim every at, egg in result {
    every name: Name {
      is_forecast(
        egg.get(name),
        if traits.has(name) { pair_odds(book, pairs, at, name) } else { none },
      )
    }
  }

  var all = List.filled(pairs.size, Map<Name, Odds>())
  for done, name in traits {
    invariant all.size == pairs.size
    invariant every at, egg in all {
      every other: Name {
        is_forecast(
          egg.get(other),
          if traits[..done].has(other) { pair_odds(book, pairs, at, other) } else { none },
        )
      }
    }

    found = parents_odds(book, pairs, name)
    prove every at in 0..pairs.size { pair_odds(book, pairs, at, name) == found[at] }
    add_trait(edit all, name, found)
  }

  all
}

spec fn is_forecast(egg: Odds?, parents: Odds?) -> Bool {
  if parents is some(known) {
    egg is some(copies) and is_egg_of(copies, known)
  } else {
    egg is none
  }
}

fn add_trait(edit eggs: List<Forecast>, name: Name, parents: [Odds?]) {
  require eggs.size == parents.size
  claim eggs.size == parents.size
  claim every at, egg in eggs {
    every other: Name {
      if other == name and parents[at] is some(known) {
        egg.get(other) is some(copies) and is_egg_of(copies, known)
      } else {
        egg.get(other) == (old eggs)[at].get(other)
      }
    }
  }

  for at, found in parents { eggs[at][name] = egg_odds(found else continue) }
}

// The odds of each pair's copies, or none if they're too tangled. An outcome is 3 times the sire's
// plus the dam's.
pub fn parents_odds(
  book: Notebook,
  pairs: [Pair],
  trait_name: Name,
  asking: Asking = :together,
) -> List<Odds?> {
  claim result.size == pairs.size

  if pairs.is_empty() { return [] }

  groups = List<List<Size>>.filled_by(pairs.size, at => [pairs[at].sire, pairs[at].dam])
  inference.copies_odds(book.locus(trait_name), groups, asking: asking)
}

// One pair's, for claims. To a proof it's none unless the call returns, so none has to assume that.
pub fn pair_odds(book: Notebook, pairs: [Pair], at: Size, trait_name: Name) -> Odds? {
  // An egg always has a chance of getting the gene from each parent that plainly carries it.
  claim if result is some(parents) {
    any copies: Copies {
      could_give(parents, copies)
        and copies
          >= book.plain_gift(pairs[at].sire, trait_name)
            + book.plain_gift(pairs[at].dam, trait_name)
    }
  }

  parents_odds(book, pairs, trait_name)[at]
}

pub spec fn could_give(parents: Odds, child: Int) -> Bool {
  any at in 0..9 {
    at < parents.shares.size
      and parents.shares[at].value() > 0
      and mendel.can_inherit(at / 3, at % 3, child)
  }
}

// Whatever the parents have any chance of producing has a chance above zero, and nothing else does.
spec fn is_egg_of(egg: Odds, parents: Odds) -> Bool {
  egg.shares.size == 3 and every child: Copies { egg.allows(child) == could_give(parents, child) }
}

pub fn egg_odds(parents: Odds) -> Odds {
  require parents.shares.size == 9

  // Every cell of every Punnett square is counted once.
  claim result.total.value() == 4 * parents.total.value()
  claim is_egg_of(result, parents)

  Odds.in_proportion_to([egg_share(parents, 0), egg_share(parents, 1), egg_share(parents, 2)])
}

fn egg_share(parents: Odds, child: Copies) -> Nat {
  claim result.value() == egg_share_before(parents, child, 9)

  var share = Nat.zero()
  for at in 0..9 {
    quarters = Nat.from_u64(u64(mendel.quarters(at / 3, at % 3, child)))
    share = share.add(parents.shares[at].mul(quarters))
  }

  share
}

spec fn egg_share_before(parents: Odds, child: Copies, end: Int) -> Int {
  if not 0 < end <= min(9, parents.shares.size) { return 0 }
  at = end - 1
  egg_share_before(parents, child, at)
    + parents.shares[at].value() * mendel.quarters(at / 3, at % 3, child)
}

// Turns the odds of an egg's copies into those of each of `Look.all`.
pub fn look_odds(mode: Mode, egg: Odds) -> Odds {
  require egg.shares.size == 3
  claim result.total.value() == egg.total.value()

  // Each look has the shares of just the copies that give it.
  claim result.shares.size == 3 and every at, share in result.shares {
    share.value() == [0, 1, 2].sum(copies => if mendel.look_of(mode, copies) == Look.all[at] {
      egg.shares[copies].value()
    } else {
      0
    })
  }

  Odds.in_proportion_to([
    look_share(mode, egg, :normal),
    look_share(mode, egg, :visual),
    look_share(mode, egg, :super),
  ])
}

fn look_share(mode: Mode, egg: Odds, look: Look) -> Nat {
  var share = Nat.zero()
  for copies in 0..3 {
    if mendel.look_of(mode, copies) == look { share = share.add(egg.shares[copies]) }
  }

  share
}

// One outcome of each of several independent Odds.
pub data Joint { outcomes: List<Size>, share: Nat }

pub type JointOdds {
  pub readonly listed: List<Joint>,
  pub readonly rest: Nat,  // The share of all that aren't listed.
  pub readonly total: Nat,
}
  // They add up to one.
  claim @total.value() > 0
    and @listed.sum(joint => joint.share.value()) + @rest.value() == @total.value()

// Lists at most `limit` combinations, likeliest first. Cutting the list after each trait loses none
// of those, since whatever is cut would stay behind as many others however it went on.
pub fn likeliest(traits: [Odds], limit: Size) -> JointOdds {
  one = Nat.from_u64(1)
  var all = JointOdds { listed: [Joint { outcomes: [], share: one }], rest: Nat.zero(), total: one }
  for next in traits { all = all.combined_with(next).cut_to(limit) }

  all
}

fn JointOdds.combined_with(self, next: Odds) -> JointOdds {
  var listed = List<Joint>()
  for at, joint in @listed {
    invariant listed.sum(it => it.share.value())
      == @listed[..at].sum(it => it.share.value()) * next.total.value()

    listed.append(joint.split_by(next))
  }

  JointOdds { listed, rest: @rest.mul(next.total), total: @total.mul(next.total) }
}

fn Joint.split_by(self, next: Odds) -> List<Joint> {
  claim result.sum(it => it.share.value()) == @share.value() * next.total.value()

  var parts = List<Joint>()
  for outcome, share in next.shares {
    invariant parts.sum(it => it.share.value())
      == @share.value() * next.shares[..outcome].sum(it => it.value())

    if not share.is_zero() {
      parts.push(Joint { outcomes: @outcomes + [outcome], share: @share.mul(share) })
    }
  }

  parts
}

fn JointOdds.cut_to(self, limit: Size) -> JointOdds {
  var listed = copy @listed, rest = @rest
  listed.sort_with((a, b) => a.share.compare(b.share) > 0)
  while listed.size > limit { rest = rest.add(listed.remove(listed.size - 1).share) }

  JointOdds { listed, rest, total: @total }
}

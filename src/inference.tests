import random
import ./locus { Chance, Member }
import ./mendel { Look, Mode }
import ./standings { standings }

fn stated(numerator: Int, denominator: Int) -> Member {
  Member { stated: Chance { numerator, denominator } }
}

fn chances(locus: Locus, at: Size) -> List<Text> {
  exact_chances(copies_odds(locus, [at])[0] else panic("too tangled"))
}

// The share of all the outcomes in which the two have these copies.
fn share_of(found: PairOdds, sire: Int, dam: Int) -> Nat {
  var share = Nat.zero()
  for it in found.outcomes {
    if it.sire == sire and it.dam == dam { share = share.add(it.share) }
  }

  share
}

fn exact_chances(found: Odds) -> List<Text> {
  List.filled_by(found.shares.size, at => found.chance(at).text())
}

test "a normal child of two carriers is a carrier two times in three" {
  locus = Locus {
    mode: :recessive,
    members: [stated(1, 1), stated(1, 1), Member { sire: 0, dam: 1 }],
  }

  expect chances(locus, 2) == ["1/3", "2/3", "0"]
}

test "normal hatchlings from a visual mate halve the odds each time, but never clear a parent" {
  members = [stated(1, 2), Member { look: :visual }] + List.filled(100, Member { sire: 0, dam: 1 })
  expect chances(Locus { mode: :recessive, members }, 0)[1] == "1/1267650600228229401496703205377"
}

test "a surprise is traced to one grandparent or the other, and not to both" {
  members: List<Member> = [
    Member {},
    Member {},
    Member { sire: 0, dam: 1 },
    Member { sire: 2, look: :visual },
  ]
  found = mates_odds(Locus { mode: :recessive, members }, [Pair { sire: 0, dam: 1 }])[0]
    else panic("too tangled")
  by_sire = [0, 1, 2].map(
    sire => [0, 1, 2].map(dam => odds.Fraction(share_of(found, sire, dam), found.total).text())
  )
  expect by_sire == [["0", "1/2", "0"], ["1/2", "0", "0"], ["0", "0", "0"]]
}

// ## A slow model, which tries every way to give the animals their genes

fn model_look(mode: Mode, copies: Int) -> Look {
  match mode {
    :dominant => if copies >= 1 { :visual } else { :normal }
    :recessive => if copies == 2 { :visual } else { :normal }
    :blended => [Look.normal, Look.visual, Look.super][copies]
  }
}

// Of the four ways to take a gene from each parent, how many give the child its copies.
fn model_ways(sire: Int, dam: Int, child: Int) -> Int {
  genes = [[0, 0], [0, 1], [1, 1]]
  genes[sire].sum(his => genes[dam].count(hers => his + hers == child))
}

type World { copies: List<Int>, surprises: Int, ways: Int }

// Returns the surprises and the ways that one more member adds to a world.
fn model_birth(mode: Mode, member: Member, copies: [Int], own: Int) -> (Int, Int) {
  if model_look(mode, own) != member.look { return (0, 0) }
  if member.sire is some(sire) and member.dam is some(dam) {
    return (0, model_ways(copies[sire], copies[dam], own))
  }

  if (member.sire else member.dam) is some(parent) {
    usual = model_ways(copies[parent], 0, own)
    return if usual > 0 { (0, usual) } else { (1, model_ways(copies[parent], 1, own)) }
  }

  // Every stated chance in these tests is a number of sixths.
  sixths = 6 * member.stated.numerator / member.stated.denominator
  ways = if own > 0 and model_look(mode, own - 1) == member.look { sixths } else { 6 - sixths }
  if ways > 0 { (0, ways) } else { (1, 6) }
}

fn model_worlds(locus: Locus) -> List<World> {
  var worlds: List<World> = [World { copies: [], surprises: 0, ways: 1 }]
  for member in locus.members {
    worlds = worlds.flat_map(world => [0, 1, 2].filter_map(own => {
      (surprises, ways) = model_birth(locus.mode, member, world.copies, own)
      if ways == 0 { return none }
      some(World {
        copies: world.copies + [own],
        surprises: world.surprises + surprises,
        ways: world.ways * ways,
      })
    }))
  }

  worlds
}

// Breeds a small, inbred family from real genes. What the sellers state may be wrong.
fn random_family(edit rng: random.Rng, mode: Mode) -> Locus {
  var members = List<Member>(), genes = List<Int>()
  for at in 0..9 {
    var member = Member {}
    if at >= 2 and rng.below(6) > 0 { member.sire = 2 * rng.below((at + 1) / 2) }
    if at >= 2 and rng.below(6) > 0 { member.dam = 2 * rng.below(at / 2) + 1 }
    own = [member.sire, member.dam].count(
      parent => rng.below(2) < (parent.map(it => genes[it]) else 1)
    )
    member.look = model_look(mode, own)
    can_hide = (mode, member.look) is (:recessive, :normal) | (:dominant, :visual)
    if member.sire is none and member.dam is none and can_hide and rng.below(2) == 0 {
      denominator = 1 + rng.below(3)
      member.stated = Chance { numerator: rng.below(denominator + 1), denominator }
    }

    genes.push(own)
    members.push(member)
  }

  Locus { mode, members }
}

// Checks that a share of a total is the chance of the worlds that count.
fn expect_chance(share: Nat, total: Nat, worlds: [World], counts: fn(World) -> Bool) {
  all_ways = worlds.sum(world => world.ways)
  ways = worlds.sum(world => if counts(world) { world.ways } else { 0 })
  expect share.mul(Nat.from_u64(u64(all_ways))) == total.mul(Nat.from_u64(u64(ways)))
}

test "chances and proofs agree with trying every explanation" {
  var rng = random.new(1)
  mode = each(Mode.all)
  for _ in 0..1_000 {
    locus = random_family(edit rng, mode)
    worlds = model_worlds(locus)
    fewest = worlds.map(world => world.surprises).min()
    likely = worlds.filter(world => fewest == world.surprises)
    expect locus.impossible_member() is none

    everyone = List.filled_by(9, at => Size(at))
    singles = copies_odds(locus, everyone)
    for at, witness in locus.witnesses() {
      own = singles[at] else panic("too tangled")
      for copies, share in own.shares {
        expect_chance(share, own.total, likely, world => world.copies[at] == copies)
      }

      has_no_alternative = worlds.all(world => world.copies[at] == 1)
      expect (witness is not none) == (has_no_alternative and mode is not :blended)
    }

    all = standings(locus, everyone)
    for at, standing in all {
      expect (standing is :clear) == likely.all(world => world.copies[at] == 0)
    }

    suggested = all.map(standing => standing is :suggested)
    expect likely.any(
      world => List.filled_by(9, at => at).all(at => not suggested[at] or world.copies[at] > 0)
    )

    (sire, dam) = (2 * rng.below(5), 2 * rng.below(4) + 1)
    pair = mates_odds(locus, [Pair { sire, dam }])[0] else panic("too tangled")
    for his in 0..3 {
      for hers in 0..3 {
        expect_chance(share_of(pair, his, hers), pair.total, likely, world => {
          world.copies[sire] == his and world.copies[dam] == hers
        })
      }
    }
  }
}

test "an animal's odds never depend on which others are asked about, whatever the limit" {
  var rng = random.new(1), known = 0, unknown = 0
  mode = each(Mode.recessive, Mode.dominant)
  for _ in 0..100 {
    locus = random_family(edit rng, mode)
    listed = List<Size>.filled_by(2 + rng.below(12), _ => rng.below(9))
    for limit in 0..150 {
      for at, in_list in copies_odds(locus, listed, limit) {
        alone = copies_odds(locus, [listed[at]], limit)[0]
        expect in_list.map(it => exact_chances(it)) == alone.map(it => exact_chances(it))
        if alone is none { unknown += 1 } else { known += 1 }
      }
    }
  }

  expect known > 1_000 and unknown > 1_000
}

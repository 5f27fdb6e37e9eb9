// The odds of an egg's whole look, over all of its traits at once, which a trial lists.
import big { Nat }
import ./mendel { Look, Mode }
import ./odds { Odds }

// One trait's odds, with a share for each of `Look.all`.
pub type LookOdds { shares: [Nat; 3], total: Nat }
  // They add up to one.
  claim @total.value() > 0 and @shares.sum(share => share.value()) == @total.value()

pub fn LookOdds.of(mode: Mode, egg: Odds) -> LookOdds {
  claim result.total.value() == egg.total.value()

  // Each look has the shares of just the copies that give it.
  claim every at, share in result.shares {
    share.value() == [0, 1, 2].sum(copies => if mendel.look_of(mode, copies) == Look.all[at] {
      egg.shares[copies].value()
    } else {
      0
    })
  }

  shares = [
    look_share(mode, egg, :normal),
    look_share(mode, egg, :visual),
    look_share(mode, egg, :super),
  ]
  LookOdds { shares, total: egg.total }
}

fn look_share(mode: Mode, egg: Odds, look: Look) -> Nat {
  var share = Nat.zero()
  for copies in 0..3 {
    if mendel.look_of(mode, copies) == look { share = share.add(egg.shares[copies]) }
  }

  share
}

// A look for each of several traits, which are inherited independently.
pub data Joint { looks: List<Look>, share: Nat }

pub type JointOdds {
  pub readonly listed: List<Joint>,
  pub readonly rest: Nat,  // The share of all that aren't listed.
  pub readonly total: Nat,
}
  // They add up to one.
  claim @total.value() > 0
    and @listed.sum(joint => joint.share.value()) + @rest.value() == @total.value()

// Lists at most `limit` combinations, likeliest first. Cutting the list after each trait loses none
// of those, since whatever is cut would stay behind as many others however it went on.
pub fn likeliest(traits: [LookOdds], limit: Size) -> JointOdds {
  one = Nat.from_u64(1)
  var all = JointOdds { listed: [Joint { looks: [], share: one }], rest: Nat.zero(), total: one }
  for next in traits { all = all.combined_with(next).cut_to(limit) }

  all
}

fn JointOdds.combined_with(self, next: LookOdds) -> JointOdds {
  var listed = List<Joint>()
  for at, joint in @listed {
    invariant listed.sum(it => it.share.value())
      == @listed[..at].sum(it => it.share.value()) * next.total.value()

    listed.append(joint.split_by(next))
  }

  JointOdds { listed, rest: @rest.mul(next.total), total: @total.mul(next.total) }
}

fn Joint.split_by(self, next: LookOdds) -> List<Joint> {
  claim result.sum(it => it.share.value()) == @share.value() * next.total.value()

  var parts = List<Joint>()
  for at, share in next.shares {
    invariant parts.sum(it => it.share.value())
      == @share.value() * next.shares[..at].sum(it => it.value())

    if not share.is_zero() {
      parts.push(Joint { looks: @looks + [Look.all[at]], share: @share.mul(share) })
    }
  }

  parts
}

fn JointOdds.cut_to(self, limit: Size) -> JointOdds {
  var listed = copy @listed, rest = @rest
  listed.sort_with((a, b) => a.share.compare(b.share) > 0)
  while listed.size > limit { rest = rest.add(listed.remove(listed.size - 1).share) }

  JointOdds { listed, rest, total: @total }
}

// One trait as it runs through the family, and what looks and parentage alone settle about it.
import ./mendel { Copies, Look, Mode }

// A chance that the keeper was told, as by a seller.
pub data Chance { numerator: Int, denominator: Int }
  where 0 <= numerator <= denominator and denominator > 0

pub const no_chance = Chance { numerator: 0, denominator: 1 }

// Parents are positions in the list of members, and none is one that isn't in the notebook.
pub data Member {
  sire: Size? = none,
  dam: Size? = none,
  look: Look = :normal,
  stated: Chance = no_chance,  // That it hides a copy. It counts only if both parents are none.
}

pub fn Member.has_parent_in(self, marks: [Bool]) -> Bool {
  (@sire is some(sire) and marks[sire]) or (@dam is some(dam) and marks[dam])
}

pub fn Member.parents(self) -> List<Size> { [@sire, @dam].filter_map(parent => parent) }

pub spec fn Member.is_child_of(self, parent: Int) -> Bool {
  (@sire is some(sire) and sire == parent) or (@dam is some(dam) and dam == parent)
}

fn comes_before(parent: Size?, child: Int) -> Bool { parent is not some(at) or at < child }

pub data Locus { mode: Mode, members: List<Member> }
  where every at, member in members {
    comes_before(member.sire, at) and comes_before(member.dam, at)
  }

// Whether these could be the members' true copies: each looks as recorded, and could have got its
// genes from its parents.
pub spec fn Locus.is_explained_by(self, copies: [Copies]) -> Bool {
  copies.size == @members.size and every at in 0..copies.size { @explains_member(copies, at) }
}

spec fn Locus.explains_member(self, copies: [Copies], at: Int) -> Bool {
  member = @members.get(at) else return false
  own = copies.get(at) else return false
  mendel.look_of(@mode, own) == member.look
    and mendel.can_inherit(copies_in(copies, member.sire), copies_in(copies, member.dam), own)
}

// A parent that isn't in the notebook could have given either gene, like one with a single copy.
spec fn copies_in(copies: [Copies], parent: Size?) -> Int {
  if parent is some(at) and at < copies.size { copies[at] } else { 1 }
}

// See `State.plainly_carries`.
pub spec fn Locus.plainly_carries(self, at: Int) -> Bool {
  member = @members.get(at) else return false
  member.look is not :normal
    or (@mode is :recessive and any other, relative in @members {
      relative.look is not :normal and (member.is_child_of(other) or relative.is_child_of(at))
    })
}

pub fn Locus.can_hide_copy(self, at: Size) -> Bool {
  mendel.can_hide_copy(@mode, @members[at].look)
}

pub fn Locus.visible_copies(self, at: Size) -> Copies {
  mendel.visible_copies(@mode, @members[at].look)
}

// Returns a member that can't look as it does, given how its parents look.
pub fn Locus.impossible_member(self) -> Size? {
  // Records are turned away only if nothing could explain them, and kept only if something does.
  claim if result is not none {
    every copies: [Copies] { not @is_explained_by(copies) }
  }

  claim if result is none { @is_explained_by(@flexible_explanation()) }

  for at, member in @members {
    own = @most_flexible_copies(at)
    sire = @most_flexible_copies(member.sire)
    dam = @most_flexible_copies(member.dam)
    if mendel.look_of(@mode, own) != member.look or mendel.quarters(sire, dam, own) == 0 {
      return at
    }
  }

  none
}

// An animal with one copy can give either gene. So if anything explains a family, then so does
// giving one copy to each animal whose look allows it.
fn Locus.most_flexible_copies(self, animal: Size?) -> Copies {
  at = animal else return 1
  if @can_hide_copy(at) { 1 } else { @visible_copies(at) }
}

pub spec fn Locus.flexible_explanation(self) -> [Copies] {
  @members.map(member => if mendel.can_hide_copy(@mode, member.look) {
    1
  } else {
    mendel.visible_copies(@mode, member.look)
  })
}

// For each member whose own look leaves its copies open, a parent or a child whose look proves that
// it has exactly one. For a recessive trait, that makes it a proven carrier.
pub fn Locus.witnesses(self) -> List<Size?> {
  claim result.size == @members.size

  // Where there's a witness, the records leave no alternative.
  claim every copies: [Copies] {
    every at, witness in result {
      if witness is not none and @is_explained_by(copies) { copies[at] == 1 }
    }
  }

  // None is missed.
  claim every child, member in @members {
    every parent in 0..child {
      if member.is_child_of(parent) and @can_hide_copy(child) != @can_hide_copy(parent) {
        result[if @can_hide_copy(child) { child } else { parent }] is not none
      }
    }
  }

  var found = List<Size?>.filled(@members.size, none)
  for child, member in @members {
    for recorded in [member.sire, member.dam] {
      parent = recorded else continue
      if @can_hide_copy(child) == @can_hide_copy(parent) { continue }

      (proven, witness) = if @can_hide_copy(child) { (child, parent) } else { (parent, child) }
      if found[proven] is none { found[proven] = witness }
    }
  }

  found
}

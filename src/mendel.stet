// How one trait shows, and how it passes from parents to an egg.

pub type Mode = dominant | recessive | blended

// How many copies of a trait's gene an animal has.
pub type Copies = Int where 0 <= it <= 2

// What the keeper can see. Only a blended trait has a super form that looks different.
pub type Look = normal | visual | super

pub table look_of(mode: Mode, copies: Copies) -> Look {
  _          | 0 => :normal
  :recessive | 1 => :normal
  :blended   | 2 => :super
  _          | _ => :visual
}

// The fewest copies that give this look.
pub table visible_copies(mode: Mode, look: Look) -> Copies {
  _          | :normal => 0
  :recessive | :visual => 2
  _          | :visual => 1
  _          | :super  => 2
}

// Whether an animal could have one more copy than it shows. None can have two more.
pub table can_hide_copy(mode: Mode, look: Look) -> Bool {
  :recessive | :normal => true
  :dominant  | :visual => true
  _          | _       => false
}

claim every mode: Mode {
  every copies: Copies {
    look = look_of(mode, copies)
    hidden = copies - visible_copies(mode, look)
    hidden == 0 or (hidden == 1 and can_hide_copy(mode, look))
  }
}

// A parent gives an egg one of its two genes, so 0 or 1 copies.
pub spec fn can_give(parent: Int, given: Int) -> Bool {
  (given == 0 and parent < 2) or (given == 1 and parent > 0)
}

pub spec fn can_inherit(sire: Int, dam: Int, child: Int) -> Bool {
  (can_give(sire, 0) and can_give(dam, child)) or (can_give(sire, 1) and can_give(dam, child - 1))
}

// How many of the four cells of the parents' Punnett square give the child this many copies.
pub fn quarters(sire: Copies, dam: Copies, child: Copies) -> Size {
  claim (result > 0) == can_inherit(sire, dam, child)

  match child {
    0 => (2 - sire) * (2 - dam)
    1 => sire * (2 - dam) + (2 - sire) * dam
    else => sire * dam
  }
}

claim every sire: Copies {
  every dam: Copies {
    quarters(sire, dam, 0) + quarters(sire, dam, 1) + quarters(sire, dam, 2) == 4
  }
}

expect [quarters(1, 1, 0), quarters(1, 1, 1), quarters(1, 1, 2)] == [1, 2, 1]
expect [quarters(2, 1, 0), quarters(2, 1, 1), quarters(2, 1, 2)] == [0, 2, 2]

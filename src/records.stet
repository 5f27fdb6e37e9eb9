// What the keeper writes down. Chances and labels are never stored, so they can't go stale.
import ./locus { Chance }
import ./mendel { Copies, Look, Mode }
import ./reply { Refusal }

pub type Name = Text where is_name(it)

fn is_name(text: Str) -> Bool {
  1 <= text.size <= 40 and text.bytes.all(c => c is 'a'..='z' | '0'..='9' | '-' | '_')
}

pub fn parse_name(word: Str) -> Name {
  Name.of(word) else fail Refusal(:usage, "a name is 1 to 40 of a-z, 0-9, - and _")
}

pub data Trait { mode: Mode }

pub type Sex = male | female | unsexed

pub data Morph {
  looks: Map<Name, Look> = Map(),     // The traits that it shows.
  stated: Map<Name, Chance> = Map(),  // What the keeper was told about copies that don't show.
}

pub fn Morph.look(self, trait_name: Name) -> Look { @looks.get(trait_name) else :normal }

pub fn Morph.mentions(self, trait_name: Name) -> Bool {
  @looks.has(trait_name) or @stated.has(trait_name)
}

// In order of their names.
pub fn Morph.traits_left_out_of(self, other: Morph) -> List<Name> {
  Set.of(@looks.keys() + @stated.keys()).keys().filter(name => not other.mentions(name)).sorted()
}

pub data Animal {
  sex: Sex,
  sire: Name?,
  dam: Name?,
  morph: Morph,
  hatched_in: SeasonId? = none,
  is_breeder: Bool = false,
}

pub fn Animal.parents(self) -> List<Name> { [@sire, @dam].filter_map(parent => parent) }

// An animal has a combination if it has at least this many copies of each of these traits.
pub data Combination { needs: Map<Name, Copies> }

pub type SeasonId = Int

pub data Season { sire: Name, dam: Name, is_open: Bool = true }

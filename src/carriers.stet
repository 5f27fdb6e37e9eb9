// Who may give a gene, going by each animal's own chance. That doesn't depend on its mate, so it's
// known even when the pair's odds are too tangled.
import ./inference { Standing }
import ./notebook { Notebook, Pair }
import ./records { Combination, Name }

// How many of the pair aren't presumed clear of a trait. An egg gets no more copies than that.
pub spec fn most_copies(book: Notebook, pair: Pair, name: Name) -> Int {
  (if may_carry(book, pair.sire, name) { 1 } else { 0 })
    + (if may_carry(book, pair.dam, name) { 1 } else { 0 })
}

spec fn may_carry(book: Notebook, at: Size, name: Name) -> Bool {
  if book.locus(name) returns locus { inference.may_carry(locus, at) }
}

pub type Carriers { standings: Map<Name, List<Standing>> }

// Enough for any pair of these animals.
pub fn Carriers.of(book: Notebook, animals: [Size], traits: [Name]) -> Carriers {
  Carriers {
    standings: Map.of(traits, name => (name, inference.standings(book.locus(name), animals))),
  }
}

// Whether the pair may have a carrier for each copy that the combination needs.
pub fn Carriers.may_give(self, pair: Pair, combination: Combination) -> Bool {
  combination.needs.all((name, needed) => @of_pair(pair, name).count(it => it != :clear) >= needed)
}

// Whether an egg has a chance of the combination, whatever the pair's odds come to.
pub fn Carriers.surely_may_give(self, pair: Pair, combination: Combination) -> Bool {
  combination.needs.all(
    (name, needed) => @of_pair(pair, name).count(it => it == :suggested) >= needed
  )
}

fn Carriers.of_pair(self, pair: Pair, name: Name) -> [Standing; 2] {
  all = @standings.get(name) else panic("that trait was asked about")
  [all[pair.sire], all[pair.dam]]
}

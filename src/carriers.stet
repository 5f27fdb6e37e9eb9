// Who may give a gene, going by each animal's own chance. That doesn't depend on its mate, so it's
// known even when the pair's odds are too tangled.
import ./ancestry
import ./inference { Standing }
import ./notebook { Notebook, Pair }
import ./records { Combination, Name }

// How many of the pair aren't presumed clear of a trait. An egg gets no more copies than that.
pub spec fn most_copies(book: Notebook, pair: Pair, name: Name) -> Int {
  (if may_carry(book, pair.sire, name) { 1 } else { 0 })
    + (if may_carry(book, pair.dam, name) { 1 } else { 0 })
}

spec fn may_carry(book: Notebook, at: Size, name: Name) -> Bool {
  if book.locus(name) returns locus { inference.may_carry(locus, at) }
}

pub type Carriers { standings: Map<Name, List<Standing>> }

// Enough for any pair of these animals.
pub fn Carriers.of(book: Notebook, animals: [Size], traits: [Name]) -> Carriers {
  Carriers {
    standings: Map.of(traits, name => (name, inference.standings(book.locus(name), animals))),
  }
}

// Whether the pair may have a carrier for each copy that the combination needs.
pub fn Carriers.may_give(self, pair: Pair, combination: Combination) -> Bool {
  combination.needs.all((name, needed) => @of_pair(pair, name).count(it => it != :clear) >= needed)
}

// Whether an egg has a chance of the combination, without working out the pair's odds. If this is
// false, it still may.
pub fn Carriers.are_enough_for(self, book: Notebook, pair: Pair, combination: Combination) -> Bool {
  has_chances = combination.needs.all((name, needed) => {
    @of_pair(pair, name).count(it => it is :suggested | :suspected) >= needed
  })

  has_chances
    and combination.needs.all((name, needed) => { needed < 2 or @can_both_carry(book, pair, name) })
}

// Of two that each have a chance. Two suspects may be rival explanations of one surprise, unless
// they could have got the gene from the same ancestor.
fn Carriers.can_both_carry(self, book: Notebook, pair: Pair, name: Name) -> Bool {
  @of_pair(pair, name).has(:suggested)
    or ancestry.shared_ancestors(book, pair).any(it => @standing(it.at, name) is :suspected)
}

fn Carriers.of_pair(self, pair: Pair, name: Name) -> [Standing; 2] {
  [@standing(pair.sire, name), @standing(pair.dam, name)]
}

fn Carriers.standing(self, at: Size, name: Name) -> Standing {
  (@standings.get(name) else panic("that trait was asked about"))[at]
}

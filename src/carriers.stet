// Who may give a gene, going by each animal's own chance. That doesn't depend on its mate, so it's
// known even when the pair's odds are too tangled.
import ./ancestry
import ./notebook { Notebook, Pair }
import ./records { Combination, Name }
import ./standings { Standing }

// Whether some trait needs more copies than the pair has members who aren't presumed clear of it.
pub spec fn lacks_carriers(book: Notebook, pair: Pair, combination: Combination) -> Bool {
  opaque
  any name, needed in combination.needs {
    gift(book, pair.sire, name) + gift(book, pair.dam, name) < needed
  }
}

spec fn gift(book: Notebook, at: Size, name: Name) -> Int {
  if may_carry(book, at, name) { 1 } else { 0 }
}

spec fn may_carry(book: Notebook, at: Size, name: Name) -> Bool {
  if book.locus(name) returns locus { standings.may_carry(locus, at) }
}

pub type Carriers { by_trait: Map<Name, List<Standing>> }

// Whether these were worked out for this pair of this notebook.
pub spec fn Carriers.knows(self, book: Notebook, pair: Pair) -> Bool {
  @knows_animal(book, pair.sire) and @knows_animal(book, pair.dam)
}

pub spec fn Carriers.knows_animal(self, book: Notebook, at: Size) -> Bool {
  every name, all in @by_trait { is_right(all, book, at, name) }
}

spec fn is_right(all: [Standing], book: Notebook, at: Size, name: Name) -> Bool {
  opaque
  (all.get(at) != :clear) == may_carry(book, at, name)
    and if book.plain_gift(at, name) > 0 { all.get(at) != :clear }
}

// Enough for any pair of these animals.
pub fn Carriers.of(book: Notebook, animals: [Size], traits: [Name]) -> Carriers {
  claim every at in animals { result.knows_animal(book, at) }

  var by_trait = Map<Name, List<Standing>>()
  for name in traits { by_trait[name] = standings_of(book, animals, name) }

  Carriers { by_trait }
}

fn standings_of(book: Notebook, animals: [Size], name: Name) -> List<Standing> {
  claim every at in animals { is_right(result, book, at, name) }

  standings.standings(book.locus(name), animals)
}

// The marks that any of these pairs might give.
pub fn Carriers.marks_they_might_give(
  self,
  book: Notebook,
  pairs: [Pair],
) -> Map<Text, Combination> {
  proved require every pair in pairs { @knows(book, pair) }
  claim every title, mark in result { identical(book.unhealthy.get(title), some(mark)) }
  claim every title, mark in book.unhealthy {
    result.has(title) == any pair in pairs { not lacks_carriers(book, pair, mark) }
  }

  // A mark that a pair's looks show they could give is never left out.
  claim every title, mark in book.unhealthy {
    every pair in pairs {
      if book.could_plainly_give(pair, mark) { result.has(title) }
    }
  }

  var marks = Map<Text, Combination>()
  for title, mark in book.unhealthy {
    if pairs.any(pair => @might_give(book, pair, mark)) { marks[title] = mark }
  }

  marks
}

// Whether the pair might have a carrier for each copy that the combination needs. If this is false,
// an egg has no chance of it. If it's true, only the pair's odds can tell.
pub fn Carriers.might_give(self, book: Notebook, pair: Pair, combination: Combination) -> Bool {
  proved require @knows(book, pair)
  claim result != lacks_carriers(book, pair, combination)

  // No slip in weighing the suspects could overlook a gene that they plainly have.
  claim if book.could_plainly_give(pair, combination) { result }

  for name, needed in combination.needs {
    if @gift(book, pair.sire, name) + @gift(book, pair.dam, name) < needed { return false }
  }

  true
}

fn Carriers.gift(self, book: Notebook, at: Size, name: Name) -> Int {
  proved require @knows_animal(book, at)
  claim result == gift(book, at, name)
  claim result >= book.plain_gift(at, name)

  if @standing(at, name) is :clear { 0 } else { 1 }
}

// If this is true, an egg has a chance of the combination. If it's false, only the pair's odds can
// tell. It's enough to go trait by trait, since they're inherited independently, and `Standing`
// says why an animal that has a chance can have the gene along with any that's suggested.
pub fn Carriers.surely_can_give(
  self,
  book: Notebook,
  pair: Pair,
  combination: Combination,
) -> Bool {
  has_chances = combination.needs.all((name, needed) => {
    @of_pair(pair, name).count(it => it is :suggested | :suspected) >= needed
  })

  has_chances
    and combination.needs.all((name, needed) => needed < 2 or @can_both_carry(book, pair, name))
}

// Of two that each have a chance. Two suspects may be rival explanations of one surprise, unless
// they could have got the gene from the same ancestor.
fn Carriers.can_both_carry(self, book: Notebook, pair: Pair, name: Name) -> Bool {
  @of_pair(pair, name).has(:suggested)
    or ancestry.shared_ancestors(book, pair).any(it => @standing(it.at, name) is :suspected)
}

fn Carriers.of_pair(self, pair: Pair, name: Name) -> [Standing; 2] {
  [@standing(pair.sire, name), @standing(pair.dam, name)]
}

fn Carriers.standing(self, at: Size, name: Name) -> Standing {
  (@by_trait.get(name) else panic("that trait was asked about"))[at]
}

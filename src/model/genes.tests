// This folder is a slow, plain model of the whole dialogue. It uses none of the server's code, so
// that one slip can't change both. Its chances come from listing every way to deal out the genes.
import ./ratio { Ratio }

// The model's traits, with how an animal looks for each number of copies.
pub table Gene | mode: Str   | looks: [Str; 3] {
  albino       | "recessive" | ["", "", "albino"]
  eclipse      | "recessive" | ["", "", "eclipse"]
  enigma       | "dominant"  | ["", "enigma", "enigma"]
  snow         | "blended"   | ["", "snow", "super snow"]
}

pub fn Gene.is_recessive(self) -> Bool { @mode == "recessive" }

pub fn Gene.hidden_form(self) -> Text {
  if @is_recessive() { "het {@name}" } else { "super {@name}" }
}

pub fn Gene.single_form(self) -> Text {
  if @is_recessive() { "het {@name}" } else { "single-copy {@name}" }
}

// The copies that an animal with this look has if it hides one. It's none if it can't.
pub fn Gene.copies_if_hiding(self, look: Str) -> Int? {
  [1, 2].filter(copies => @looks[copies] == look and @looks[copies - 1] == look).first()
}

// A seller's chances are in twelfths.
pub data Morph { looks: Map<Gene, Text> = Map(), told: Map<Gene, Int> = Map() }

pub fn Morph.look(self, gene: Gene) -> Text { @looks.get(gene) else "" }

pub fn Morph.genes(self) -> List<Gene> { @looks.keys() + @told.keys() }

pub data Gecko { sex: Text, sire: Text?, dam: Text?, morph: Morph, hatched_in: Int? = none }

pub fn Gecko.parents(self) -> List<Text> { [@sire, @dam].filter_map(parent => parent) }

pub data Pair { sire: Text, dam: Text }

// One way for an animal to come by its copies, or for a parent to give some.
type Deal { copies: Int, ways: Int, surprises: Int = 0 }

fn gifts(parent_copies: Int?) -> List<Deal> {
  if parent_copies is some(copies) {
    return [Deal { copies: 0, ways: 2 - copies }, Deal { copies: 1, ways: copies }]
  }

  // It would be a surprise if an unrecorded parent had a copy, which it gives half the time.
  [Deal { copies: 0, ways: 2 }, Deal { copies: 1, ways: 1, surprises: 1 }]
}

fn births(sire_copies: Int?, dam_copies: Int?) -> List<Deal> {
  gifts(sire_copies).flat_map(his => gifts(dam_copies).map(hers => Deal {
    copies: his.copies + hers.copies,
    ways: his.ways * hers.ways,
    surprises: his.surprises + hers.surprises,
  }))
}

fn purchases(gene: Gene, morph: Morph) -> List<Deal> {
  told = morph.told.get(gene) else 0
  [0, 1, 2].map(copies => {
    ways = if gene.copies_if_hiding(morph.look(gene)) == copies { told } else { 12 - told }
    if ways > 0 { Deal { copies, ways } } else { Deal { copies, ways: 12, surprises: 1 } }
  })
}

type World { copies: List<Int> = [], ways: Int = 1, surprises: Int = 0 }

// Every way to give a family its copies of one gene, so that each animal looks as it does.
pub type Explanations { names: List<Text> = [], worlds: List<World> = [World {}] }

// Parents have to come before their children.
pub fn Explanations.new(gene: Gene, family: [(Text, Gecko)]) -> Explanations {
  var all = Explanations {}
  for (name, gecko) in family {
    (sire, dam) = (gecko.sire.map(it => all.place(it)), gecko.dam.map(it => all.place(it)))
    look = gecko.morph.look(gene)
    all.names.push(name)
    all.worlds = all.worlds.flat_map(world => {
      deals = if sire is none and dam is none {
        purchases(gene, gecko.morph)
      } else {
        births(sire.map(at => world.copies[at]), dam.map(at => world.copies[at]))
      }

      deals.filter(deal => deal.ways > 0 and gene.looks[deal.copies] == look).map(deal => World {
        copies: world.copies + [deal.copies],
        ways: world.ways * deal.ways,
        surprises: world.surprises + deal.surprises,
      })
    })
  }

  all
}

fn Explanations.place(self, name: Str) -> Int {
  @names.find_where(it => it == name) else panic("the family has that animal")
}

pub fn Explanations.is_empty(self) -> Bool { @worlds.is_empty() }

// An animal's copies in each explanation, however surprising.
pub fn Explanations.alternatives(self, name: Str) -> List<Int> {
  at = @place(name)
  @worlds.map(world => world.copies[at])
}

fn Explanations.least_surprising(self) -> List<World> {
  fewest = @worlds.map(world => world.surprises).min()
  @worlds.filter(world => fewest == world.surprises)
}

pub fn Explanations.chance(self, name: Str, copies: Int) -> Ratio {
  at = @place(name)
  worlds = @least_surprising()
  ways = worlds.sum(world => if world.copies[at] == copies { world.ways } else { 0 })
  Ratio(ways, worlds.sum(world => world.ways))
}

// The chance that these two have just these copies.
pub fn Explanations.pair_chance(self, pair: Pair, his: Int, hers: Int) -> Ratio {
  (sire, dam) = (@place(pair.sire), @place(pair.dam))
  worlds = @least_surprising()
  fitting = worlds.filter(world => world.copies[sire] == his and world.copies[dam] == hers)
  Ratio(fitting.sum(world => world.ways), worlds.sum(world => world.ways))
}

// The chance that an egg of these two has a number of copies that counts.
pub fn Explanations.egg_chance(self, pair: Pair, counts: fn(Int) -> Bool) -> Ratio {
  (sire, dam) = (@place(pair.sire), @place(pair.dam))
  var ways = 0, total = 0
  for world in @least_surprising() {
    for egg in births(world.copies[sire], world.copies[dam]) {
      total += world.ways * egg.ways
      if counts(egg.copies) { ways += world.ways * egg.ways }
    }
  }

  Ratio(ways, total)
}

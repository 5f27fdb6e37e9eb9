// Finds the pairs that are likeliest to give a wanted morph.
import ./ancestry { Kinships }
import ./clutch { Prospects }
import ./forecast { Outlook }
import ./health
import ./inference
import ./mendel { Copies }
import ./notebook { Notebook, Pair }
import ./odds { Fraction }
import ./records { Combination, Name }

pub data Offer { pair: Pair, in_clutch: Fraction, each_egg: Fraction, inbreeding: Fraction }

// A pair with no chance of the morph is neither offered nor counted.
pub data Survey { offers: List<Offer> = [], unhealthy: Int = 0, tangled: Int = 0 }

// Whether these are a male and a female who pass TRIAL's health check, and whose looks don't show
// that they're unhealthy.
pub spec fn may_pair(book: Notebook, pair: Pair) -> Bool {
  is_male_and_female(book, pair) and is_safe(book, pair)
}

spec fn is_male_and_female(book: Notebook, pair: Pair) -> Bool {
  book.entries.get(pair.sire)?.animal.sex == :male
    and book.entries.get(pair.dam)?.animal.sex == :female
}

spec fn is_safe(book: Notebook, pair: Pair) -> Bool {
  health.is_cleared(book, pair)
    and if book.entries.get(pair.sire) is some(sire) and book.entries.get(pair.dam) is some(dam) {
      not book.saved.is_plainly_unhealthy(sire.name, dam.name)
    }
}

// Looks at each of the males among these animals with each of the females.
pub fn survey(book: Notebook, animals: [Size], wanted: Combination, eggs: Size) -> Survey {
  claim every offer in result.offers { may_pair(book, offer.pair) }

  (pairs, unhealthy) = screen(book, pairs_among(book, animals), wanted)
  kinships = Kinships.of(book, animals)
  var found = Survey { unhealthy }

  // One sire's pairs cost little more to work out than one of them does.
  for row in pairs.chunks_by(pair => pair.sire) {
    traits = wanted.needs.map(
      (name, needed) => (needed, forecast.parents_outlooks(book, row, name, :separately))
    )
    for at, pair in row {
      match judge(book, pair, traits.map(((needed, outlooks)) => (needed, outlooks[at]))) {
        :no_chance => {}
        :unhealthy => found.unhealthy += 1
        :tangled => found.tangled += 1
        :allowed(prospects) => found.offers.push(Offer {
          pair,
          in_clutch: prospects.chance_in(eggs),
          each_egg: prospects.chance_in(1),
          inbreeding: kinships.inbreeding(pair),
        })
      }
    }
  }

  found
}

// In order of the sire's name, and then the dam's.
fn pairs_among(book: Notebook, animals: [Size]) -> List<Pair> {
  claim every pair in result { is_male_and_female(book, pair) }

  by_name = animals.sorted_by(at => book.entries[at].name[..])
  sires = by_name.filter(at => book.entries[at].animal.sex is :male)
  dams = by_name.filter(at => book.entries[at].animal.sex is :female)
  sires.flat_map(sire => dams.map(dam => Pair { sire, dam }))
}

// Leaves out the pairs that need no odds to be left out, and counts the unhealthy ones. A trial
// refuses those without working out the wanted traits, and a plan mustn't be slower.
fn screen(book: Notebook, pairs: [Pair], wanted: Combination) -> (List<Pair>, Int) {
  claim every pair in result.0 { pairs.has(pair) }

  traits = book.traits.keys()
  possible = Map.of(traits, name => (name, inference.possible_carriers(book.locus(name))))
  suggested = Map.of(traits, name => (name, inference.suggested_carriers(book.locus(name))))

  hopeful = pairs.filter(pair => has_carriers(pair, wanted, possible))
  kept = hopeful.filter(pair => {
    is_risky = book.unhealthy.any((_, mark) => has_carriers(pair, mark, suggested))
    not (is_risky and has_carriers(pair, wanted, suggested))
  })

  (kept, hopeful.size - kept.size)
}

// Whether the pair has a carrier for each copy that the combination needs.
fn has_carriers(pair: Pair, combination: Combination, carriers: Map<Name, List<Bool>>) -> Bool {
  combination.needs.all((name, needed) => {
    carries = carriers.get(name) else panic("a combination has only defined traits")
    [pair.sire, pair.dam].count(at => carries[at]) >= needed
  })
}

type Verdict = no_chance | unhealthy | tangled | allowed(Prospects)

// Each wanted trait comes with the copies that are needed, and the outlook for the pair's own.
fn judge(book: Notebook, pair: Pair, wanted: [(Copies, Outlook)]) -> Verdict {
  claim if result is :allowed(_) { is_safe(book, pair) }

  var prospects = Prospects(), is_tangled = false
  for (needed, parents) in wanted {
    if forecast.egg_outlook(parents).rules_out(needed) { return :no_chance }

    match parents {
      :known(copies) => prospects = prospects.wanting(needed, copies)
      :tangled(_) => is_tangled = true
    }
  }

  if not health.is_healthy(book, pair) { return :unhealthy }
  if is_tangled { :tangled } else { :allowed(prospects) }
}

// The best offers, best first. Those that tie stay in the order that they came in.
pub fn best(offers: [Offer], limit: Size) -> List<Offer> {
  var ranked = copy offers
  ranked.sort_with((a, b) => a.beats(b))
  ranked.truncate(limit)
  ranked
}

fn Offer.beats(self, other: Offer) -> Bool {
  if not @in_clutch.equals(other.in_clutch) { return @in_clutch.exceeds(other.in_clutch) }
  if not @each_egg.equals(other.each_egg) { return @each_egg.exceeds(other.each_egg) }
  other.inbreeding.exceeds(@inbreeding)
}

// Finds the pairs that are likeliest to give a wanted morph.
import ./ancestry { Kinships }
import ./carriers { Carriers }
import ./clutch { Prospects }
import ./forecast
import ./health
import ./mendel { Copies }
import ./notebook { Notebook, Pair }
import ./odds { Fraction, PairOdds }
import ./records { Combination }

pub data Offer { pair: Pair, in_clutch: Fraction, each_egg: Fraction, inbreeding: Fraction }

// A pair with no chance of the morph is neither offered nor counted.
pub data Survey { offers: List<Offer> = [], unhealthy: Int = 0, too_tangled: Int = 0 }

// Whether these are a male and a female who pass TRIAL's health check, and whose looks don't show
// that they're unhealthy.
pub spec fn may_pair(book: Notebook, pair: Pair) -> Bool {
  is_male_and_female(book, pair) and is_safe(book, pair)
}

spec fn is_male_and_female(book: Notebook, pair: Pair) -> Bool {
  book.entries.get(pair.sire)?.animal.sex == :male
    and book.entries.get(pair.dam)?.animal.sex == :female
}

spec fn is_safe(book: Notebook, pair: Pair) -> Bool {
  health.is_cleared(book, pair) and not book.is_plainly_unhealthy(pair)
}

// Looks at each of the males among these animals with each of the females.
pub fn survey(book: Notebook, animals: [Size], wanted: Combination, eggs: Size) -> Survey {
  claim every offer in result.offers { may_pair(book, offer.pair) }

  genes = Set.of(wanted.needs.keys() + health.marked_traits(book, book.unhealthy)).keys()
  carriers = Carriers.of(book, animals, genes)
  hopeful = hopeful_pairs(book, carriers, animals, wanted)
  kinships = Kinships.of(book, animals)
  var found = Survey {}

  // One sire's pairs cost little more to work out than one of them does.
  for row in hopeful.chunks_by(pair => pair.sire) {
    invariant every offer in found.offers { may_pair(book, offer.pair) }

    for candidate in candidates(book, carriers, row, wanted) {
      match candidate.verdict(book, carriers) {
        :no_chance => {}
        :unhealthy => found.unhealthy += 1
        :too_tangled => found.too_tangled += 1
        :allowed(prospects) => found.offers.push(Offer {
          pair: candidate.pair,
          in_clutch: prospects.chance_in(eggs),
          each_egg: prospects.chance_in(1),
          inbreeding: kinships.inbreeding(candidate.pair),
        })
      }
    }
  }

  found
}

// The pairs that might give the wanted morph. It takes no odds to see that the rest have no chance.
fn hopeful_pairs(
  book: Notebook,
  carriers: Carriers,
  animals: [Size],
  wanted: Combination,
) -> List<Pair> {
  proved require every at in animals { carriers.knows_animal(book, at) }
  claim every pair in result {
    is_male_and_female(book, pair) and carriers.knows(book, pair)
  }

  pairs_among(book, animals).filter(pair => carriers.might_give(book, pair, wanted))
}

// In order of the sire's name, and then the dam's.
fn pairs_among(book: Notebook, animals: [Size]) -> List<Pair> {
  claim every pair in result {
    is_male_and_female(book, pair) and animals.has(pair.sire) and animals.has(pair.dam)
  }

  by_name = animals.sorted_by(at => book.entries[at].name[..])
  sires = by_name.filter(at => book.entries[at].animal.sex is :male)
  dams = by_name.filter(at => book.entries[at].animal.sex is :female)
  sires.flat_map(sire => dams.map(dam => Pair { sire, dam }))
}

// A pair that might give the wanted morph. Each wanted trait has the copies that are needed, and
// the odds of the pair's own if they were worked out.
type Candidate { pair: Pair, is_surely_unhealthy: Bool, traits: List<(Copies, PairOdds?)> }

fn candidates(
  book: Notebook,
  carriers: Carriers,
  pairs: [Pair],
  wanted: Combination,
) -> List<Candidate> {
  claim result.size == pairs.size and every at, candidate in result { candidate.pair == pairs[at] }

  // A trial refuses a pair without working out the wanted traits, and a plan mustn't be slower. An
  // unhealthy pair's odds could only show that it has no chance, so they're skipped if it surely
  // has.
  unhealthy = pairs.filter(pair => health.is_surely_unhealthy(book, carriers, pair))
  asked =
    pairs.filter(pair => not (unhealthy.has(pair) and carriers.surely_can_give(book, pair, wanted)))
  by_trait = wanted.needs.map(
    (name, needed) => (needed, forecast.parents_odds(book, asked, name, :separately))
  )

  pairs.map(pair => Candidate {
    pair,
    is_surely_unhealthy: unhealthy.has(pair),
    traits: by_trait.map(
      ((needed, all)) => (needed, if asked.find(pair) is some(at) { all[at] } else { none })
    ),
  })
}

// A pair is left out for the first of these reasons that applies.
type Verdict = no_chance | unhealthy | too_tangled | allowed(Prospects)

fn Candidate.verdict(self, book: Notebook, carriers: Carriers) -> Verdict {
  proved require carriers.knows(book, @pair)
  claim if result is :allowed(_) { is_safe(book, @pair) }

  var prospects = Prospects(), is_too_tangled = false
  for (needed, parents) in @traits {
    match parents {
      some(known) if forecast.egg_odds(known).rules_out(needed) => return :no_chance
      some(known) => prospects = prospects.wanting(needed, known)
      none => is_too_tangled = true
    }
  }

  if @is_surely_unhealthy or not health.is_healthy(book, carriers, @pair) { return :unhealthy }
  if is_too_tangled { :too_tangled } else { :allowed(prospects) }
}

// The best offers, best first. Those that tie stay in the order that they came in.
pub fn best(offers: [Offer], limit: Size) -> List<Offer> {
  claim result.size == min(limit, offers.size) and is_ranked(result)
  claim every offer in result { offers.has(offer) }

  // None is passed over for a worse one.
  claim every offer in offers {
    result.has(offer) or every chosen in result { not is_better(offer, chosen) }
  }

  var ranked = List<Offer>()
  for done, offer in offers {
    invariant ranked.size == done and is_ranked(ranked)
    invariant every other in offers[..done] { ranked.has(other) }

    add_in_order(edit ranked, offer)
  }

  ranked.truncate(limit)
  ranked
}

fn add_in_order(edit ranked: List<Offer>, take offer: Offer) {
  proved require is_ranked(ranked)
  claim is_ranked(ranked) and ranked.size == (old ranked).size + 1
  claim every other: Offer {
    ranked.has(other) == (other == old offer or (old ranked).has(other))
  }

  var low = 0, high = ranked.size
  while low < high {
    invariant low == 0 or not is_better(offer, ranked[low - 1])
    invariant high == ranked.size or is_better(offer, ranked[high])

    middle = (low + high) / 2
    if offer.beats(ranked[middle]) { high = middle } else { low = middle + 1 }
  }

  prove every at in 0..low { not is_better(offer, ranked[at]) } by {
    is_an_order(offer, ranked[low - 1], ranked[at])
  }

  prove every at in low..ranked.size { not is_better(ranked[at], offer) } by {
    is_an_order(ranked[at], ranked[low], offer)
  }

  ranked.insert(low, offer)
}

spec fn is_ranked(offers: [Offer]) -> Bool {
  every later in 0..offers.size {
    every earlier in 0..later { not is_better(offers[later], offers[earlier]) }
  }
}

spec fn is_better(a: Offer, b: Offer) -> Bool {
  opaque
  first = a.in_clutch.lead_over(b.in_clutch)
  second = a.each_egg.lead_over(b.each_egg)
  first > 0
    or (first == 0 and second > 0)
    or (first == 0 and second == 0 and a.inbreeding.lead_over(b.inbreeding) < 0)
}

fn Offer.beats(self, other: Offer) -> Bool {
  claim result == is_better(self, other)

  var order = @in_clutch.compare(other.in_clutch)
  if order == 0 { order = @each_egg.compare(other.each_egg) }
  if order == 0 { order = other.inbreeding.compare(@inbreeding) }
  order > 0
}

proof fn is_an_order(a: Offer, b: Offer, c: Offer) {
  claim not (is_better(b, c) and is_better(c, b))
  claim not is_better(a, c) or is_better(a, b) or is_better(b, c)

  odds.leads_add_up(a.in_clutch, b.in_clutch, c.in_clutch)
  odds.leads_add_up(a.each_egg, b.each_egg, c.each_egg)
  odds.leads_add_up(c.inbreeding, b.inbreeding, a.inbreeding)
}

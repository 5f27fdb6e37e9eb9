// Says when an animal's own children have made a presumption about it doubtful, by the usual
// test-mating sum. It only reads findings, and no chance depends on it.
import ./description { one_copy_form }
import ./findings { Finding, findings }
import ./mendel { Mode }
import ./notebook { Notebook }
import ./records { Name }
import ./state { State }

// A finding, once the animal's children have been counted. What's doubted is always a presumption
// that it has exactly one copy.
pub type Belief = stands(Finding) | doubtful

// See `Finding.is_fair`.
pub spec fn Belief.is_fair(self, saved: State, name: Name, trait_name: Name) -> Bool {
  match self {
    :stands(finding) => finding.is_fair(saved, name, trait_name)
    :doubtful => not saved.is_plainly_het(name, trait_name)
  }
}

pub fn beliefs(book: Notebook, trait_name: Name, animals: [Size]) -> List<Belief> {
  claim result.size == animals.size
  claim every index, belief in result {
    book.entries.get(animals[index]) is some(entry)
      and belief.is_fair(book.saved, entry.name, trait_name)
  }

  with_doubts(book, trait_name, animals, findings(book, trait_name, animals))
}

// A trial's or a plan's line for each doubt about these animals, by animal and then by trait.
pub fn lines(book: Notebook, animals: [Size], traits: [Name]) -> List<Text> {
  doubted = Map.of(traits, name => (name, doubted_animals(book, name, animals)))
  animals.flat_map(at => doubted.filter_map((trait_name, them) => {
    if not them.has(at) { return none }
    form = one_copy_form(trait_name, book.mode(trait_name))
    some("doubtful: {book.entries[at].name}'s presumed {form}, which these odds still count")
  }))
}

// Those of these animals that are doubted. It's quicker than asking for all of their beliefs.
fn doubted_animals(book: Notebook, trait_name: Name, animals: [Size]) -> Set<Size> {
  parents = large_broods(book, trait_name, animals).keys()
  var doubted = Set<Size>()
  if parents.is_empty() { return doubted }

  for index, belief in beliefs(book, trait_name, parents) {
    if belief is :doubtful { doubted.add(parents[index]) }
  }

  doubted
}

// ## The test-mating sum

// Whether this is a presumed het, or a dominant trait's presumed single copy.
table presumes_one_copy(mode: Mode, finding: Finding) -> Bool {
  :recessive | :presumed_present => true
  :dominant  | :presumed_absent  => true
  _          | _                 => false
}

// What a child multiplies the product by, in quarters. So it's 4 for one that doesn't count.
type Quarters = Int where 2 <= it <= 4

table child_factor(mode: Mode, mate_shows: Bool, mate_is_het: Bool) -> Quarters {
  :recessive | true  | _    => 2
  :recessive | false | true => 3
  :dominant  | false | _    => 2
  _          | _     | _    => 4
}

// For each of some animals, the other parent of each of its children that has one.
type Broods = Map<Size, List<Size>>

fn with_doubts(
  book: Notebook,
  trait_name: Name,
  animals: [Size],
  found: [Finding],
) -> List<Belief> {
  require animals.size == found.size
  claim result.size == found.size

  // What's proven, or only possible, is never doubtful, and no other finding is changed.
  claim every index, belief in result {
    match belief {
      :stands(finding) => identical(finding, found[index])
      :doubtful => found[index] is :presumed_present | :presumed_absent
    }
  }

  mode = book.mode(trait_name)
  var known = Map<Size, Finding>(), presumed = List<Size>()
  for index, at in animals {
    known[at] = found[index]
    if presumes_one_copy(mode, found[index]) { presumed.push(at) }
  }

  var broods = large_broods(book, trait_name, presumed)
  if mode is :recessive { add_mates(book, trait_name, broods, edit known) }

  broods.retain((_, mates) => is_unlikely(book, trait_name, mates, mate => {
    known.get(mate) is some(:proven_single(_) | :presumed_present)
  }))

  List.filled_by(found.size, index => {
    is_doubtful = presumes_one_copy(mode, found[index]) and broods.has(animals[index])
    if is_doubtful { Belief.doubtful } else { :stands(found[index]) }
  })
}

// Findings are slow to work out, so this leaves out each animal that has too few children to be
// doubted, whichever of its mates are hets.
fn large_broods(book: Notebook, trait_name: Name, animals: [Size]) -> Broods {
  claim every at, _ in result { animals.has(at) }

  var broods = Map.of(animals, at => (at, List<Size>()))
  if broods.is_empty() { return broods }

  for child in book.entries {
    (some(sire), some(dam)) = (child.sire, child.dam) else continue
    if edit broods.get(sire) is some(mates) { mates.push(dam) }
    if edit broods.get(dam) is some(mates) { mates.push(sire) }
  }

  broods.retain((_, mates) => is_unlikely(book, trait_name, mates, _ => true))
  broods
}

// A presumed het's children link it to its mates, so they're no more tangled than it is.
fn add_mates(book: Notebook, trait_name: Name, broods: Broods, edit known: Map<Size, Finding>) {
  mates = Set.of(broods.values().flat_map(it => it)).keys().filter(mate => not known.has(mate))
  if mates.is_empty() { return }

  for index, finding in findings(book, trait_name, mates) { known[mates[index]] = finding }
}

fn is_unlikely(book: Notebook, trait_name: Name, mates: [Size], is_het: fn(Size) -> Bool) -> Bool {
  mode = book.mode(trait_name)
  is_under_a_hundredth(mates.map(mate => {
    shows = book.entries[mate].animal.morph.look(trait_name) is not :normal
    child_factor(mode, shows, is_het(mate))
  }))
}

// No factor raises the product, so this stops once it's low enough, after at most 17 that count.
fn is_under_a_hundredth(factors: [Quarters]) -> Bool {
  claim result == (100 * product(factors) < 4.power(factors.size))

  var numerator = 1, denominator = 1
  for at, factor in factors {
    invariant 0 < numerator and 0 < denominator <= 100 * numerator
    invariant numerator * 4.power(at) == denominator * product(factors[..at])

    if factor == 4 { continue }

    numerator *= factor
    denominator *= 4
    if 100 * numerator < denominator {
      proof stays_low(factors, at + 1)
      return true
    }
  }

  false
}

spec fn product(factors: [Quarters]) -> Int {
  claim result > 0

  last = factors.last() else return 1
  product(factors[..factors.size - 1]) * last
}

proof fn stays_low(factors: [Quarters], done: Int) {
  require 0 <= done <= factors.size and 100 * product(factors[..done]) < 4.power(done)
  claim 100 * product(factors) < 4.power(factors.size)
  decreases factors.size - done

  if done < factors.size { stays_low(factors, done + 1) }
}

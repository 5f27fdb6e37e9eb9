// How a sire and a dam are related. Animals with no recorded link are taken to be unrelated.
import big { Integer }
import ./notebook { Notebook, Pair, max_generations }
import ./odds { Fraction }

// An ancestor of both, and how many generations above each it is. It may be one of the two itself.
pub data SharedAncestor { at: Size, above_sire: Int, above_dam: Int }

// Returns the ancestors at which the two lines meet, nearest first. Their own ancestors are shared
// too, which goes without saying.
pub fn shared_ancestors(book: Notebook, pair: Pair) -> List<SharedAncestor> {
  his = lineage(book, [pair.sire])
  hers = lineage(book, [pair.dam])
  var shared = List<SharedAncestor>()
  for child, entry in book.entries {
    if his.has(child) == hers.has(child) { continue }
    for at in entry.parents() {
      above_sire = his.get(at) else continue
      above_dam = hers.get(at) else continue
      shared.push_unique(SharedAncestor { at, above_sire, above_dam })
    }
  }

  shared.sorted_by(it => (it.above_sire + it.above_dam, book.entries[it.at].name[..]))
}

// These animals and their ancestors, each with the fewest generations that it's above one of them.
fn lineage(book: Notebook, animals: [Size]) -> Map<Size, Int> {
  var heights = Map<Size, Int>.of(animals, at => (at, 0))
  for at, entry in reverse book.entries {
    above = (heights.get(at) else continue) + 1
    for parent in entry.parents() { heights[parent] = min(above, heights.get(parent) else above) }
  }

  heights
}

// A kinship is halved at most twice for each generation, so in these units it's a whole number.
const whole: i128 = i128(1) << (2 * max_generations)

pub fn inbreeding(book: Notebook, pair: Pair) -> Fraction {
  Kinships.of(book, [pair.sire, pair.dam]).inbreeding(pair)
}

// Each animal has a row, of its kinship with those before it and then with itself.
pub type Kinships { rows: List<List<i128>> = [], row_numbers: Map<Size, Size> = Map() }

// Enough for any pair of these animals.
pub fn Kinships.of(book: Notebook, animals: [Size]) -> Kinships {
  var kinships = Kinships {}
  for at in lineage(book, animals).keys().sorted() { kinships.add(at, book.entries[at].parents()) }

  kinships
}

// Wright's coefficient: the chance that an egg's two genes are copies of one ancestor's gene.
pub fn Kinships.inbreeding(self, pair: Pair) -> Fraction {
  kinship = @between(@row_of(pair.sire), @row_of(pair.dam))
  Fraction(Integer.from_i128(kinship).magnitude, Integer.from_i128(whole).magnitude)
}

fn Kinships.row_of(self, animal: Size) -> Size {
  @row_numbers.get(animal) else panic("parents are added first")
}

fn Kinships.between(self, a: Size, b: Size) -> i128 { @rows[max(a, b)][min(a, b)] }

fn Kinships.add(edit self, animal: Size, parents: [Size]) {
  parent_rows = parents.map(parent => @row_of(parent))
  own_inbreeding: i128 = if parent_rows is [sire, dam] { @between(sire, dam) } else { 0 }
  row = List.filled_by(@rows.size + 1, other => {
    if other == @rows.size { return (whole + own_inbreeding) / 2 }

    var total: i128 = 0
    for parent in parent_rows { total += @between(parent, other) }

    total / 2
  })

  @row_numbers[animal] = @rows.size
  @rows.push(row)
}

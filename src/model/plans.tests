// What a plan should say.
import ./book { Book, Mark }
import ./genes { Pair }
import ./ratio { Ratio }

pub data Goal { morph: Mark, eggs: Int, in_percent: Bool }

// One way for a pair's genes to be, with the chance that each egg then counts.
type Hand { chance: Ratio, each_egg: Ratio }

fn hands(book: Book, pair: Pair, morph: Mark) -> List<Hand> {
  var all: List<Hand> = [Hand { chance: Ratio(1, 1), each_egg: Ratio(1, 1) }]
  genes = [[0, 0], [0, 1], [1, 1]]
  for gene, needed in morph.needs {
    var next = List<Hand>()
    for sire in 0..3 {
      for dam in 0..3 {
        chance = book.explanations[Int(gene)].pair_chance(pair, sire, dam)
        if chance.is_zero() { continue }

        ways = genes[sire].sum(his => genes[dam].count(hers => his + hers >= needed))
        next.append(all.map(it => Hand {
          chance: it.chance.times(chance),
          each_egg: it.each_egg.times(Ratio(ways, 4)),
        }))
      }
    }

    all = next
  }

  all
}

// It adds up the chance that each egg in turn is the first to count.
fn at_least_one(all: [Hand], eggs: Int) -> Ratio {
  var total = Ratio(0, 1)
  for hand in all {
    var still_waiting = hand.chance
    for _ in 0..eggs {
      total = total.plus(still_waiting.times(hand.each_egg))
      still_waiting = still_waiting.times(hand.each_egg.opposite())
    }
  }

  total
}

fn depth(book: Book, name: Str) -> Int {
  1 + (book.gecko(name).parents().map(parent => depth(book, parent)).max() else 0)
}

// The chance that a gene from each is a copy of the same ancestor's.
fn kinship(book: Book, first: Text?, second: Text?) -> Ratio {
  (some(a), some(b)) = (first, second) else return Ratio(0, 1)
  if depth(book, a) < depth(book, b) { return kinship(book, b, a) }

  gecko = book.gecko(a)
  both = if a == b {
    Ratio(1, 1).plus(kinship(book, gecko.sire, gecko.dam))
  } else {
    kinship(book, gecko.sire, b).plus(kinship(book, gecko.dam, b))
  }

  both.times(Ratio(1, 2))
}

type Row { pair: Pair, first: Ratio, second: Ratio, inbreeding: Ratio }

fn Row.comes_before(self, other: Row) -> Bool {
  if @first != other.first { return @first.exceeds(other.first) }
  if @second != other.second { return @second.exceeds(other.second) }
  if @inbreeding != other.inbreeding { return other.inbreeding.exceeds(@inbreeding) }
  (@pair.sire, @pair.dam) < (other.pair.sire, other.pair.dam)
}

fn Row.line(self, book: Book, goal: Goal) -> Text {
  eggs = if goal.eggs == 1 { "1 egg" } else { "{goal.eggs} eggs" }
  open = book.seasons.first_where(season => season.is_open and season.pair == @pair)
  "{@pair.sire} x {@pair.dam}: {@first.text(goal.in_percent)} in {eggs}, "
    + "{@second.text(goal.in_percent)} each, inbreeding {@inbreeding.text(goal.in_percent)}"
    + (open.map(season => ", season {season.id} is open") else "")
}

// The model's families are too small to be tangled.
pub fn plan_lines(book: Book, sires: [Text], dams: [Text], goal: Goal) -> List<Text> {
  var rows = List<Row>(), unhealthy = 0
  for pair in sires.flat_map(sire => dams.map(dam => Pair { sire, dam })) {
    all = hands(book, pair, goal.morph)
    (first, second) = (at_least_one(all, goal.eggs), at_least_one(all, 1))
    if second.is_zero() { continue }

    if book.objection(pair, with_chances: false) is none {
      rows.push(Row { pair, first, second, inbreeding: kinship(book, pair.sire, pair.dam) })
    } else {
      unhealthy += 1
    }
  }

  rows.sort_with((a, b) => a.comes_before(b))
  printed = rows.first_items(20)
  var lines = printed.map(row => row.line(book, goal))
  for name in book.geckos.keys().sorted() {
    if not printed.any(row => row.pair.sire == name or row.pair.dam == name) { continue }

    for gene in book.genes() {
      if goal.morph.needs.has(gene) and book.is_doubtful(name, gene) {
        lines.push("doubtful: {name}'s presumed {gene.single_form()}, which these odds still count")
      }
    }
  }

  if unhealthy > 0 { lines.push("left out as unhealthy: {unhealthy}") }
  lines + ["OK {rows.size.with_noun("pair", "pairs")}"]
}

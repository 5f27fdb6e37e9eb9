// What the server should answer to each step.
import ./book { Book, look_name }
import ./genes { Gecko, Gene, Pair }
import ./steps { Step }

// The wordings that a line may have. Nearly every line has just one.
pub type Line = List<Text>

// Each reason is the word after ERR, or all that follows ERR. The server may give any one of them.
pub data Refused { reasons: List<Text> }

pub fn Refused.allows(self, line: Str) -> Bool {
  @reasons.any(reason => line == "ERR {reason}" or line.starts_with("ERR {reason}: "))
}

pub type Model { pub readonly book: Book = Book {} }

pub fn Model.new() -> Model { Model {} }

// A step that's refused changes nothing.
pub fn Model.reply(edit self, step: Step) -> List<Line> {
  var draft = copy self
  lines = draft.carry_out(step)
  self = draft
  lines
}

fn refuse_for(take reasons: List<Text>) {
  if not reasons.is_empty() { fail Refused { reasons } }
}

fn refuse_if(applies: Bool, reason: Str) {
  if applies { refuse_for([reason]) }
}

fn exactly(lines: [Text]) -> List<Line> { lines.map(line => List.filled(1, copy line)) }

fn listing(lines: [Text], noun: Str) -> List<Line> {
  exactly(lines) + exactly(["OK {lines.size.with_noun(noun, "{noun}s")}"])
}

fn Model.carry_out(edit self, step: Step) -> List<Line> {
  match step {
    :define(gene) => {
      refuse_if(not @book.traits.add(gene), "exists")
      note = if @book.geckos.is_empty() { "" } else { ", and no animal is recorded as showing it" }
      @save("{gene.name} is defined{note}")
    }
    :enter(name, gecko) => {
      is_taken = @book.geckos.put(name, gecko) is not none
      if is_taken { refuse_for(@book.review() + ["exists"]) }
      @save_animal(name)
    }
    :set_sex(name, sex) => @correct(name, (edit gecko) => { gecko.sex = sex })
    :set_morph(name, morph) => @correct(name, (edit gecko) => { gecko.morph = morph })
    :set_parents(name, sire, dam) =>
      @correct(name, (edit gecko) => { (gecko.sire, gecko.dam) = (sire, dam) })
    :forget_animal(name) => {
      refuse_if(@book.geckos.swap_remove(name) is none, "missing")
      @save_without(name)
    }
    :forget_trait(gene) => {
      refuse_if(not @book.traits.swap_remove(gene), "missing")
      @save_without(gene.name)
    }
    :animals => listing(@labels(@book.geckos.keys().sorted()), "animal")
    :label(names) => listing(@labels(names), "label")
    :show(name) => @show(name)
    :mark(mark) => {
      refuse_if(@book.marks.has(mark), "exists")
      @book.marks.push(mark)
      @save("{mark.title()} is marked unhealthy")
    }
    :forget_mark(mark) => {
      refuse_if(not @book.marks.has(mark), "missing")
      @book.marks.retain(other => other != mark)
      @save("the mark on {mark.title()} is forgotten")
    }
    :trial(pair, _, in_percent) => @trial(pair, in_percent)
  }
}

// Returns the lines that end the reply to a write.
fn Model.save(edit self, summary: Str) -> List<Line> {
  refuse_for(@book.review())
  exactly(["OK {summary}"])
}

fn Model.save_animal(edit self, name: Str) -> List<Line> {
  ending = @save("{name} is recorded")
  exactly(@labels([name])) + ending
}

fn Model.save_without(edit self, what: Str) -> List<Line> {
  refuse_if(@book.review().has("missing"), "needed")
  @save("{what} is forgotten")
}

fn Model.correct(edit self, name: Str, change: fn(edit Gecko)) -> List<Line> {
  refuse_if(not @book.geckos.has(name), "missing")
  change(edit @book.gecko(name))
  @save_animal(name)
}

fn Model.labels(self, names: [Text]) -> List<Text> {
  refuse_if(not names.all(name => @book.geckos.has(name)), "missing")
  names.map(name => @book.label(name))
}

fn Model.show(self, name: Str) -> List<Line> {
  var lines = exactly(@labels([name]))
  if @book.gecko(name).sire is some(sire) { lines.push(["sire: {sire}"]) }
  if @book.gecko(name).dam is some(dam) { lines.push(["dam: {dam}"]) }
  for gene in @book.genes() {
    line = @book.chance_wordings(name, gene).map(it => "chance of {gene.hidden_form()}: {it}")
    if not line.is_empty() { lines.push(line) }
  }

  lines + exactly(["OK {name}"])
}

fn Model.check_pair(self, pair: Pair) {
  refuse_for(@book.unfit_as_parents(pair.sire, pair.dam))
  if @book.objection(pair) is some(objection) { refuse_for(["unhealthy: {objection}"]) }
}

// The two may be named in either order.
fn Model.male_first(self, pair: Pair) -> Pair {
  is_male = @book.geckos.get(pair.sire) is some(gecko) and gecko.sex == "male"
  if is_male { pair } else { Pair { sire: pair.dam, dam: pair.sire } }
}

// It leaves out the lines about shared ancestry.
fn Model.trial(edit self, named: Pair, in_percent: Bool) -> List<Line> {
  pair = @male_first(named)
  @check_pair(pair)

  // Looks that are equally likely may come in any order.
  outcomes = @book.outcomes(pair)
  looks = outcomes.map(outcome => {
    ties = outcomes.filter(other => other.chance == outcome.chance)
    ties.map(tie => "{tie.chance.text(in_percent)} {look_name(tie.looks)}")
  })

  gene_lines = @book.genes().filter_map(gene => @gene_line(pair, gene, in_percent))
  looks + exactly(gene_lines + ["OK trial of {pair.sire} x {pair.dam}; CONFIRM opens a season"])
}

fn Model.gene_line(self, pair: Pair, gene: Gene, in_percent: Bool) -> Text? {
  if @book.egg_chance(pair, gene, copies => copies > 0).is_zero() { return none }

  (two, one) = if gene.is_recessive() { ("visual", "het") } else { ("super", "single-copy") }
  var parts = List<Text>()
  for (count, word) in [(2, two), (1, one), (0, "none")] {
    chance = @book.egg_chance(pair, gene, copies => copies == count)
    if not chance.is_zero() { parts.push("{chance.text(in_percent)} {word}") }
  }

  "{gene.name}: {parts.join(", ")}"
}

// What the server should answer to each step.
import ./book { Book, Season, look_name }
import ./genes { Gecko, Gene, Morph, Pair }
import ./plans { Goal, plan_lines }
import ./steps { Step }

// The wordings that a line may have. Nearly every line has just one.
pub type Line = List<Text>

// Each reason is the word after ERR, or all that follows ERR. The server may give any one of them.
pub data Refused { reasons: List<Text> }

pub fn Refused.allows(self, line: Str) -> Bool {
  @reasons.any(reason => line == "ERR {reason}" or line.starts_with("ERR {reason}: "))
}

pub type Model { pub readonly book: Book = Book {}, last_trial: Pair? = none }

pub fn Model.new() -> Model { Model {} }

pub fn Model.hang_up(edit self) { @last_trial = none }

// A step that's refused changes nothing, except that it ends a trial.
pub fn Model.reply(edit self, step: Step) -> List<Line> {
  var draft = copy self
  @last_trial = none
  lines = draft.carry_out(step)
  self = draft
  lines
}

const missing = Refused { reasons: ["missing"] }

fn refuse_for(take reasons: List<Text>) {
  if not reasons.is_empty() { fail Refused { reasons } }
}

fn refuse_if(applies: Bool, reason: Str) {
  if applies { refuse_for([reason]) }
}

fn exactly(lines: [Text]) -> List<Line> { lines.map(line => List.filled(1, copy line)) }

fn listing(lines: [Text], noun: Str) -> List<Line> {
  exactly(lines) + exactly(["OK {lines.size.with_noun(noun, "{noun}s")}"])
}

fn Model.carry_out(edit self, step: Step) -> List<Line> {
  match step {
    :define(gene) => {
      refuse_if(not @book.traits.add(gene), "exists")
      note = if @book.geckos.is_empty() { "" } else { ", and no animal is recorded as showing it" }
      @save("{gene.name} is defined{note}")
    }
    :enter(name, gecko) => {
      @add(name, gecko)
      @save_animal(name)
    }
    :set_sex(name, sex) => @correct(name, (edit gecko) => { gecko.sex = sex })
    :set_morph(name, morph) => @correct(name, (edit gecko) => { gecko.morph = morph })
    :set_parents(name, sire, dam) => @correct(name, (edit gecko) => {
      had = gecko.parents()
      if sire is none and dam is none { (gecko.sire, gecko.dam) = (none, none) }
      if sire is not none { gecko.sire = sire }
      if dam is not none { gecko.dam = dam }
      if gecko.parents() != had { gecko.hatched_in = none }
    })
    :forget_animal(name) => {
      refuse_if(@book.geckos.swap_remove(name) is none, "missing")
      @book.breeders.swap_remove(name)
      @save_without(name)
    }
    :forget_trait(gene) => {
      refuse_if(not @book.traits.swap_remove(gene), "missing")
      @save_without(gene.name)
    }
    :animals => listing(@labels(@book.geckos.keys().sorted()), "animal")
    :label(names) => listing(@labels(names), "label")
    :show(name) => @show(name)
    :mark(mark) => {
      refuse_if(@book.marks.has(mark), "exists")
      @book.marks.push(mark)
      @save("{mark.title()} is marked unhealthy")
    }
    :forget_mark(mark) => {
      refuse_if(not @book.marks.has(mark), "missing")
      @book.marks.retain(other => other != mark)
      @save("the mark on {mark.title()} is forgotten")
    }
    :trial(pair, _, in_percent) => @trial(pair, in_percent)
    :confirm => @confirm()
    :hatch(id, name, sex, morph) => {
      is_misplaced = @book.genes().any(gene => gene.name == name)
        or name is "normal" | "het" | "super" | "male" | "female" | "unsexed"
      refuse_if(is_misplaced, "usage: {name} can't be a hatchling's name; give its name first")
      @hatch(@season(id), name, sex, morph)
    }
    :close(id) => {
      edit season = @book.season(id) else fail missing
      season.is_open = false
      @save(@heading(@season(id)))
    }
    :reopen(id) => @reopen(id)
    :forget_season(id) => {
      refuse_if(@book.season(id) is none, "missing")
      @book.seasons.retain(season => season.id != id)
      @save_without("season {id}")
    }
    :season(id) => {
      season = @season(id)
      names = [season.pair.sire, season.pair.dam] + @book.hatchlings(id)
      exactly(@labels(names)) + @ending(@heading(season))
    }
    :seasons => {
      headings = @book.seasons.map(season => @heading(season))
      exactly(headings) + @ending(headings.size.with_noun("season", "seasons"))
    }
    :breeder(names) => {
      @book.breeders.extend(names)
      @save(@book.breeders.size.with_noun("breeder", "breeders"))
    }
    :retire(names) => {
      refuse_if(not names.all(name => @book.geckos.has(name)), "missing")
      @book.breeders.retain(name => not names.has(name))
      @save(@book.breeders.size.with_noun("breeder", "breeders"))
    }
    :breeders => listing(@labels(@book.breeders.keys().sorted()), "breeder")
    :plan(goal) => @plan(@book.breeders_of("male"), @book.breeders_of("female"), goal)
    :mates(name, goal) => {
      gecko = @book.geckos.get(name) else fail missing
      refuse_if(gecko.sex == "unsexed", "sex")
      if gecko.sex == "male" {
        @plan([name], @book.breeders_of("female"), goal)
      } else {
        @plan(@book.breeders_of("male"), [name], goal)
      }
    }
  }
}

fn Model.plan(self, sires: [Text], dams: [Text], goal: Goal) -> List<Line> {
  refuse_if(not goal.morph.needs.all((gene, _) => @book.traits.has(gene)), "missing")
  exactly(plan_lines(@book, sires, dams, goal))
}

fn Model.add(edit self, name: Str, gecko: Gecko) {
  is_taken = @book.geckos.put(name, gecko) is not none
  if is_taken { refuse_for(@book.review() + ["exists"]) }
}

// Returns the lines that end the reply to a write.
fn Model.save(edit self, summary: Str) -> List<Line> {
  refuse_for(@book.review())
  @ending(summary)
}

fn Model.ending(self, summary: Str) -> List<Line> {
  warnings = @book.seasons.filter(season => season.is_open).filter_map(season => {
    objection = try @book.objection(season.pair, with_chances: false)
    some("warning: in season {season.id}, {objection}")
  })

  exactly(warnings + ["OK {summary}"])
}

fn Model.save_animal(edit self, name: Str, losses: [Text] = []) -> List<Line> {
  ending = @save("{name} is recorded")
  exactly(@labels([name]) + losses) + ending
}

fn Model.save_without(edit self, what: Str) -> List<Line> {
  refuse_if(@book.review().has("missing"), "needed")
  @save("{what} is forgotten")
}

fn Model.correct(edit self, name: Str, change: fn(edit Gecko)) -> List<Line> {
  refuse_if(not @book.geckos.has(name), "missing")
  before = copy @book
  change(edit @book.gecko(name))

  var losses = List<Text>()
  for season in @book.seasons {
    if before.hatchlings(season.id) != @book.hatchlings(season.id) {
      losses.push("{name} is no longer in season {season.id}")
    }
  }

  for gene in Gene.all.sorted_by(it => it.name) {
    if before.gecko(name).morph.genes().has(gene)
        and not @book.gecko(name).morph.genes().has(gene) {
      losses.push("dropped: {gene.name}, which the new morph leaves out")
    }
  }

  @save_animal(name, losses)
}

fn Model.labels(self, names: [Text]) -> List<Text> {
  refuse_if(not names.all(name => @book.geckos.has(name)), "missing")
  names.map(name => @book.label(name))
}

fn Model.show(self, name: Str) -> List<Line> {
  var lines = exactly(@labels([name]))
  if @book.gecko(name).sire is some(sire) { lines.push(["sire: {sire}"]) }
  if @book.gecko(name).dam is some(dam) { lines.push(["dam: {dam}"]) }
  for gene in @book.genes() {
    var line = @book.chance_wordings(name, gene).map(it => "chance of {gene.hidden_form()}: {it}")
    if @book.is_doubtful(name, gene) { line = line.map(it => it.replace(")", ", doubtful)")) }
    if not line.is_empty() { lines.push(line) }
  }

  lines + exactly(["OK {name}"])
}

fn Model.check_pair(self, pair: Pair) {
  refuse_for(@book.unfit_as_parents(pair.sire, pair.dam))
  if @book.objection(pair, with_chances: true) is some(objection) {
    refuse_for(["unhealthy: {objection}"])
  }
}

// The two may be named in either order.
fn Model.male_first(self, pair: Pair) -> Pair {
  is_male = @book.geckos.get(pair.sire) is some(gecko) and gecko.sex == "male"
  if is_male { pair } else { Pair { sire: pair.dam, dam: pair.sire } }
}

// It leaves out the lines about shared ancestry.
fn Model.trial(edit self, named: Pair, in_percent: Bool) -> List<Line> {
  pair = @male_first(named)
  @check_pair(pair)
  @last_trial = pair

  // Looks that are equally likely may come in any order.
  outcomes = @book.outcomes(pair)
  looks = outcomes.map(outcome => {
    ties = outcomes.filter(other => other.chance == outcome.chance)
    ties.map(tie => "{tie.chance.text(in_percent)} {look_name(tie.looks)}")
  })

  gene_lines = @book.genes().filter_map(gene => @gene_line(pair, gene, in_percent))
  doubts = [pair.sire, pair.dam].flat_map(name => {
    doubted = @book.genes().filter(gene => @book.is_doubtful(name, gene))
    doubted.map(
      it => "doubtful: {name}'s presumed {it.single_form()}, which these odds still count"
    )
  })

  looks + exactly(
    gene_lines + doubts + ["OK trial of {pair.sire} x {pair.dam}; CONFIRM opens a season"]
  )
}

fn Model.gene_line(self, pair: Pair, gene: Gene, in_percent: Bool) -> Text? {
  if @book.egg_chance(pair, gene, copies => copies > 0).is_zero() { return none }

  (two, one) = if gene.is_recessive() { ("visual", "het") } else { ("super", "single-copy") }
  var parts = List<Text>()
  for (count, word) in [(2, two), (1, one), (0, "none")] {
    chance = @book.egg_chance(pair, gene, copies => copies == count)
    if not chance.is_zero() { parts.push("{chance.text(in_percent)} {word}") }
  }

  "{gene.name}: {parts.join(", ")}"
}

fn Model.season(self, id: Int) -> Season { @book.season(id) else fail missing }

fn Model.heading(self, season: Season) -> Text {
  status = if season.is_open { "open" } else { "closed" }
  brood = @book.hatchlings(season.id).size.with_noun("hatchling", "hatchlings")
  "season {season.id}: {season.pair.sire} x {season.pair.dam}, {status}, {brood}"
}

fn Model.confirm(edit self) -> List<Line> {
  pair = @male_first(@last_trial.take() else fail missing)
  refuse_if(@book.seasons.any(season => season.is_open and season.pair == pair), "exists")
  @check_pair(pair)

  @book.last_season += 1
  season = Season { id: @book.last_season, pair }
  @book.seasons.push(season)
  @save(@heading(season))
}

fn Model.reopen(edit self, id: Int) -> List<Line> {
  Season { pair, is_open, .. } = @season(id)
  for other in @book.seasons {
    refuse_if(
      other.id != id and other.is_open and other.pair == pair,
      "exists: season {other.id} is already open for {pair.sire} x {pair.dam}",
    )
  }

  if not is_open { @check_pair(pair) }

  edit season = @book.season(id) else fail missing
  season.is_open = true
  @save(@heading(@season(id)))
}

fn Model.hatch(edit self, season: Season, name: Text, sex: Str, morph: Morph) -> List<Line> {
  refuse_if(not season.is_open, "closed")

  before = copy @book
  Pair { sire, dam } = season.pair
  @add(name, Gecko { sex, sire, dam, morph, hatched_in: season.id })
  ending = @save("{name} is hatchling {@book.hatchlings(season.id).size} of season {season.id}")
  revisions = @book.genes()
    .flat_map(gene => [sire, dam].filter_map(parent => @revision(before, parent, gene)))
  exactly(@labels([name, sire, dam])) + revisions + ending
}

// It's none if the old wording still holds, even if there's now another witness.
fn Model.revision(self, before: Book, name: Str, gene: Gene) -> Line? {
  (earlier, later) = (before.chance_wordings(name, gene), @book.chance_wordings(name, gene))
  if earlier.all(was => later.has(was)) { return none }

  subject = "{name}'s chance of {gene.hidden_form()}"
  earlier.flat_map(was => later.map(now => "{subject}: was {was}, now {now}"))
}

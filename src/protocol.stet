// Parses a line into a request.
import ./description { Mention }
import ./mendel { Mode }
import ./odds { Notation }
import ./records { Name, SeasonId, Sex, parse_name }
import ./reply { Refusal }

pub type Request = query(Query) | command(Command) | confirm | help | quit

pub type Query =
  | traits
  | animals
  | labels(names: List<Name>)
  | show(name: Name)
  | unhealthy
  | trial(first: Name, second: Name, notation: Notation)
  | seasons
  | season(id: SeasonId)
  | breeders
  | plan(Goal)
  | mates(name: Name, goal: Goal)

pub type Command =
  | define_trait(name: Name, mode: Mode)
  | add_animal(name: Name, sex: Sex, parents: Parents, mentions: List<Mention>)
  | mark_unhealthy(mentions: List<Mention>)
  | open_season(first: Name, second: Name)  // What CONFIRM stands for, after a trial.
  | hatch(id: SeasonId, name: Name, sex: Sex, mentions: List<Mention>)
  | close_season(id: SeasonId)
  | reopen_season(id: SeasonId)
  | set_breeders(names: List<Name>, is_breeder: Bool)
  | correct(name: Name, correction: Correction)
  | forget(Mistake)

pub type Correction = sex(Sex) | morph(List<Mention>) | parents(Parents) | unknown_parents

pub type Mistake = animal(Name) | trait_name(Name) | unhealthy(List<Mention>) | season(SeasonId)

pub data Parents { sire: Name? = none, dam: Name? = none }

const max_eggs = 50

pub type Eggs = Int where 1 <= it <= max_eggs

// What a plan looks for.
pub data Goal { mentions: List<Mention>, eggs: Eggs, notation: Notation }

pub const usages: List<Text> = [
  "TRAIT name dominant|recessive|blended",
  "TRAITS",
  "ANIMAL name male|female|unsexed [SIRE name] [DAM name] [morph]",
  "ANIMALS",
  "LABEL name...",
  "SHOW name",
  "UNHEALTHY [morph]",
  "TRIAL sire dam [PERCENT]",
  "CONFIRM",
  "HATCH season name [male|female] [morph]",
  "CLOSE season",
  "REOPEN season",
  "SEASON season",
  "SEASONS",
  "BREEDER name...",
  "RETIRE name...",
  "BREEDERS",
  "PLAN morph IN eggs [PERCENT]",
  "MATES name morph IN eggs [PERCENT]",
  "SEX name male|female|unsexed",
  "MORPH name morph",
  "PARENTS name [SIRE name] [DAM name]",
  "PARENTS name UNKNOWN",
  "FORGET ANIMAL|TRAIT name",
  "FORGET UNHEALTHY morph",
  "FORGET SEASON season",
  "HELP",
  "QUIT",
]

pub fn parse(line: [u8]) -> Request {
  text = line.utf8_lossy().lower_ascii().replace(",", " ")
  words = text.words().list()
  match words[..] {
    ["trait", name, mode] => :command(:define_trait(parse_trait_name(name), parse_mode(mode)))
    ["traits"] => :query(:traits)
    ["animal", name, sex, ..] => {
      (parents, length) = parse_parents(words[3..])
      mentions = description.parse(words[3 + length..])
      :command(:add_animal(parse_name(name), parse_sex(sex), parents, mentions))
    }
    ["animals"] => :query(:animals)
    ["label", _, ..] => :query(:labels(parse_names(words[1..])))
    ["show", name] => :query(:show(parse_name(name)))
    ["unhealthy"] => :query(:unhealthy)
    ["unhealthy", ..] => :command(:mark_unhealthy(description.parse(words[1..])))
    ["trial", first, second] => :query(:trial(parse_name(first), parse_name(second), :exact))
    ["trial", first, second, "percent"] =>
      :query(:trial(parse_name(first), parse_name(second), :percent))
    ["confirm"] => :confirm
    ["hatch", id, name, ..] => {
      sex = Sex.from_name(words.get(3) else "")
      mentions = description.parse(if sex is none { words[3..] } else { words[4..] })
      :command(:hatch(parse_season(id), parse_name(name), sex else :unsexed, mentions))
    }
    ["close", id] => :command(:close_season(parse_season(id)))
    ["reopen", id] => :command(:reopen_season(parse_season(id)))
    ["season", id] => :query(:season(parse_season(id)))
    ["seasons"] => :query(:seasons)
    ["breeder", _, ..] => :command(:set_breeders(parse_names(words[1..]), true))
    ["retire", _, ..] => :command(:set_breeders(parse_names(words[1..]), false))
    ["breeders"] => :query(:breeders)
    ["plan", ..] => :query(:plan(parse_goal("plan", words[1..])))
    ["mates", name, ..] => :query(:mates(parse_name(name), parse_goal("mates", words[2..])))
    ["sex", name, sex] => correct(name, :sex(parse_sex(sex)))
    ["morph", name, _, ..] => correct(name, :morph(description.parse(words[2..])))
    ["parents", name, "unknown"] => correct(name, :unknown_parents)
    ["parents", name, _, ..] => {
      (parents, length) = parse_parents(words[2..])
      if 2 + length != words.size { fail misuse("parents") }
      correct(name, :parents(parents))
    }
    ["forget", "animal", name] => :command(:forget(:animal(parse_name(name))))
    ["forget", "trait", name] => :command(:forget(:trait_name(parse_name(name))))
    ["forget", "unhealthy", ..] => :command(:forget(:unhealthy(description.parse(words[2..]))))
    ["forget", "season", id] => :command(:forget(:season(parse_season(id))))
    ["help"] => :help
    ["quit"] => :quit
    else => fail misuse(words.first() else "")
  }
}

fn correct(name: Str, take correction: Correction) -> Request {
  :command(:correct(parse_name(name), correction))
}

fn misuse(verb: Str) -> Refusal {
  forms = usages.filter(usage => usage.cut(' ').0.equals_no_case_ascii(verb))
  if forms.is_empty() {
    return Refusal(:unknown, "that isn't a command; HELP lists them")
  }

  Refusal(:usage, forms.join(", or "))
}

const reserved_words =
  "normal het super sire dam proven single-copy presumed doubtful possible under chance unknown"

// A trait's name stands among other words in descriptions and labels, so it mustn't look like them.
fn parse_trait_name(word: Str) -> Name {
  name = parse_name(word)
  if not name[0].is_letter() { fail Refusal(:usage, "a trait's name begins with a letter") }
  if reserved_words.words().has(word) or Sex.from_name(word) is not none {
    fail Refusal(:usage, "{name} can't be a trait's name")
  }

  name
}

fn parse_names(words: [Str]) -> List<Name> { words.map(word => parse_name(word)) }

fn parse_mode(word: Str) -> Mode {
  Mode.from_name(word) else fail Refusal(:usage, "a trait is dominant, recessive or blended")
}

fn parse_season(word: Str) -> SeasonId {
  word.parse_digits(10) else fail Refusal(:usage, "a season is given by its number")
}

fn parse_sex(word: Str) -> Sex {
  Sex.from_name(word) else fail Refusal(:usage, "an animal is male, female or unsexed")
}

// This reads from the end, since a trait may be called "in" or "percent".
fn parse_goal(verb: Str, words: [Str]) -> Goal {
  (length, count, notation) = match words {
    [.., "in", count, "percent"] => (words.size - 3, count, Notation.percent)
    [.., "in", count] => (words.size - 2, count, Notation.exact)
    else => fail misuse(verb)
  }

  Goal { mentions: description.parse(words[..length]), eggs: parse_eggs(count), notation }
}

fn parse_eggs(word: Str) -> Eggs {
  if word.parse_digits(10) is some(count) and Eggs.of(count) is some(eggs) { return eggs }
  fail Refusal(:usage, "a plan is for 1 to {max_eggs} eggs")
}

// Returns the parents that the words begin with, and how many words they take.
fn parse_parents(words: [Str]) -> (Parents, Size) {
  match words {
    ["sire", sire, "dam", dam, ..] | ["dam", dam, "sire", sire, ..] =>
      (Parents { sire: parse_name(sire), dam: parse_name(dam) }, 4)
    ["sire", sire, ..] => (Parents { sire: parse_name(sire) }, 2)
    ["dam", dam, ..] => (Parents { dam: parse_name(dam) }, 2)
    else => (Parents {}, 0)
  }
}

// Reads and writes morphs as keepers do, such as "super snow het albino 2/3 het eclipse".
import ./locus { Chance }
import ./mendel { Mode }
import ./records { Combination, Morph, Name, Trait, parse_name }
import ./reply { Refusal }

pub type Form = plain | het | super

pub data Mention { trait_name: Name, form: Form, chance: Chance? }

const full_chance = Chance { numerator: 1, denominator: 1 }
const max_denominator = 1_000_000

pub fn parse(words: [Str]) -> List<Mention> {
  var mentions = List<Mention>(), at = 0
  while at < words.size {
    if words[at] == "normal" {
      at += 1
      continue
    }

    (mention, length) = parse_mention(words[at..])
    if mentions.any(earlier => earlier.trait_name == mention.trait_name) {
      fail Refusal(:usage, "{mention.trait_name} is mentioned twice")
    }

    mentions.push(mention)
    at += length
  }

  mentions
}

// Returns the first mention, and how many words it takes.
fn parse_mention(words: [Str]) -> (Mention, Size) {
  if not words[0][0].is_digit() { return parse_form(words, none) }

  length = if words is [_, "possible", ..] { 2 } else { 1 }
  (mention, rest) = parse_form(words[length..], parse_chance(words[0]))
  (mention, length + rest)
}

fn parse_form(words: [Str], chance: Chance?) -> (Mention, Size) {
  match words {
    ["het", name, ..] => (Mention { trait_name: parse_name(name), form: :het, chance }, 2)
    ["super", name, ..] => (Mention { trait_name: parse_name(name), form: :super, chance }, 2)
    ["het"] | ["super"] => fail Refusal(:usage, "{words[0]} is followed by a trait")
    [name, ..] if chance is none =>
      (Mention { trait_name: parse_name(name), form: :plain, chance }, 1)
    else => fail Refusal(:usage, "a chance is followed by het or super, and a trait")
  }
}

fn parse_chance(word: Str) -> Chance {
  read_chance(word) else fail Refusal(
    :usage,
    "a chance is like 50% or 2/3, from 0 to 1, in millionths at the finest",
  )
}

fn read_chance(word: Str) -> Chance? {
  (above, below) = if word.strip_suffix("%") is some(percent) {
    (percent, some("100"))
  } else {
    word.cut('/')
  }

  numerator = try above.parse_digits(10)
  denominator = try (try below).parse_digits(10)
  if not 0 < denominator <= max_denominator or numerator > denominator { return none }
  Chance { numerator, denominator }
}

pub fn no_trait(name: Name) -> Refusal { Refusal(:missing, "there is no trait called {name}") }

// Fails unless the trait is defined, and has such a form.
fn Mention.mode_in(self, traits: Map<Name, Trait>) -> Mode {
  mode = traits.get(@trait_name)?.mode else fail no_trait(@trait_name)
  if (@form, mode) is (:het, :dominant) | (:het, :blended) | (:super, :recessive) {
    fail Refusal(:usage, "{@trait_name} is {mode.name}, so leave out \"{@form.name}\"")
  }

  mode
}

// Separates what the keeper can see from what she can only have been told.
pub fn to_morph(mentions: [Mention], traits: Map<Name, Trait>) -> Morph {
  var morph = Morph {}
  for mention in mentions {
    Mention { trait_name, form, chance } = mention
    match (form, mention.mode_in(traits)) {
      (:plain, _) => morph.looks[trait_name] = :visual
      (:het, _) => morph.stated[trait_name] = chance else full_chance
      (:super, :dominant) => {
        morph.looks[trait_name] = :visual
        morph.stated[trait_name] = chance else full_chance
      }
      (:super, _) => {
        if chance is not none {
          fail Refusal(:usage, "super {trait_name} can be seen, so it takes no chance")
        }

        morph.looks[trait_name] = :super
      }
    }
  }

  morph
}

// Returns a combination and its title, which doesn't depend on the order of the mentions.
pub fn to_combination(mentions: [Mention], traits: Map<Name, Trait>) -> (Text, Combination) {
  if mentions.is_empty() { fail Refusal(:usage, "a combination needs a trait") }

  var words = List<Text>(), combination = Combination { needs: Map() }
  for mention in mentions.sorted_by(it => it.trait_name[..]) {
    if mention.chance is not none { fail Refusal(:usage, "a combination takes no chances") }

    mode = mention.mode_in(traits)
    combination.needs[mention.trait_name] = match mention.form {
      :plain => mendel.visible_copies(mode, :visual)
      :het => 1
      :super => 2
    }

    if mention.form is not :plain { words.push(mention.form.name) }
    words.push(mention.trait_name)
  }

  (words.join(" "), combination)
}

// What keepers call an animal that hides a copy of this trait.
pub fn hidden_form(trait_name: Str, mode: Mode) -> Text {
  if mode is :recessive { "het {trait_name}" } else { "super {trait_name}" }
}

// And one that has exactly one copy.
pub fn one_copy_form(trait_name: Str, mode: Mode) -> Text {
  if mode is :recessive { "het {trait_name}" } else { "single-copy {trait_name}" }
}

// Words what's known about an animal, so that it claims no more than the records support.
import ./description { hidden_form, one_copy_form }
import ./doubt { Belief, beliefs }
import ./findings { Finding, findings }
import ./mendel { Look, Mode }
import ./notebook { Entry, Notebook }
import ./records { Name }
import ./state { State }

// Returns a label for each of these animals, such as "pip, female: snow, 66% possible het albino".
pub fn labels(book: Notebook, animals: [Size]) -> List<Text> {
  claim result.size == animals.size

  // Each label names its own animal, and what it says is hidden is fair to that animal's records.
  claim every index, label in result {
    book.entries.get(animals[index]) is some(entry) and any phrases: List<Text> {
      label == with_phrases(visible_part(book, entry), phrases)
        and are_fair(phrases, book.saved, entry.name)
    }
  }

  hidden = hidden_phrases(book, animals)
  List.filled_by(
    animals.size,
    index => with_phrases(visible_part(book, book.entries[animals[index]]), hidden[index]),
  )
}

// Whether each phrase that says "proven" is so, and none is missing for a het whose parent or child
// shows the trait.
spec fn are_fair(phrases: [Text], saved: State, name: Name) -> Bool {
  (every phrase in phrases { is_honest(phrase, saved, name) }) and every trait_name: Name {
    if saved.is_plainly_het(name, trait_name) { says_proven_het(phrases, trait_name) }
  }
}

spec fn is_honest(phrase: Text, saved: State, name: Name) -> Bool {
  not phrase.starts_with("proven") or any trait_name: Name {
    saved.traits.row(trait_name) is some(row)
      and says_proven(phrase, trait_name, row.mode)
      and saved.proves_one_copy(name, trait_name)
  }
}

spec fn says_proven(phrase: Text, trait_name: Name, mode: Mode) -> Bool {
  if mode is :recessive {
    phrase == "proven het {trait_name}"
  } else {
    phrase == "proven single-copy {trait_name}"
  }
}

spec fn says_proven_het(phrases: [Text], trait_name: Name) -> Bool {
  any phrase in phrases { says_proven(phrase, trait_name, :recessive) }
}

fn visible_part(book: Notebook, entry: Entry) -> Text {
  claim result.starts_with("{entry.name}, ")

  looks = book.traits.filter_map((name, _) => look_phrase(name, entry.animal.morph.look(name)))
  "{entry.name}, {entry.animal.sex.name}: {join_looks(looks)}"
}

fn with_phrases(start: Str, phrases: [Text]) -> Text {
  claim result.starts_with(start) and every phrase in phrases { result.contains(phrase) }

  if phrases.is_empty() { start } else { "{start}, {phrases.join(", ")}" }
}

// For each animal, what to say about the copies that it may hide.
fn hidden_phrases(book: Notebook, animals: [Size]) -> List<List<Text>> {
  claim result.size == animals.size
  claim every index, phrases in result {
    if book.entries.get(animals[index]) is some(entry) { are_fair(phrases, book.saved, entry.name) }
  }

  names = book.traits.keys()
  by_trait = names.map(name => beliefs(book, name, animals))
  List.filled_by(animals.size, index => {
    phrases_of(book, book.entries[animals[index]].name, names, by_trait.map(all => all[index]))
  })
}

// Words what's believed of one animal, for each trait.
fn phrases_of(book: Notebook, name: Name, traits: [Name], own: [Belief]) -> List<Text> {
  require traits.size == own.size
  proved require every trait_name, _ in book.traits { traits.has(trait_name) }
  proved require every at, belief in own { belief.is_fair(book.saved, name, traits[at]) }
  claim are_fair(result, book.saved, name)

  var phrases = List<Text>()
  for at, trait_name in traits {
    invariant every phrase in phrases { is_honest(phrase, book.saved, name) }
    invariant every done in traits[..at] {
      if book.saved.is_plainly_het(name, done) { says_proven_het(phrases, done) }
    }

    mode = book.mode(trait_name)
    match own[at] {
      :stands(finding) => phrases.push(finding_phrase(trait_name, mode, finding) else continue)
      :doubtful => phrases.push("presumed {one_copy_form(trait_name, mode)} (doubtful)")
    }
  }

  phrases
}

pub fn look_phrase(trait_name: Str, look: Look) -> Text? {
  match look {
    :normal => none
    :visual => "{trait_name}"
    :super => "super {trait_name}"
  }
}

pub fn join_looks(phrases: [Text]) -> Text {
  if phrases.is_empty() { "normal" } else { phrases.join(" ") }
}

fn finding_phrase(trait_name: Name, mode: Mode, finding: Finding) -> Text? {
  // The word "proven" is kept for a proof.
  claim (result is some(phrase) and phrase.starts_with("proven")) == (finding is :proven_single(_))
  claim if finding is :proven_single(_) {
    result is some(phrase) and says_proven(phrase, trait_name, mode)
  }

  form = hidden_form(trait_name, mode)
  match finding {
    :in_plain_sight | :presumed_absent => none
    :proven_single(_) => "proven {one_copy_form(trait_name, mode)}"
    :possible(chance) => "{chance.percent()} possible {form}"
    :presumed_present => "presumed {form}"
    :too_tangled => "possible {form} (chance unknown)"
  }
}

// Returns a line for each trait that the animal could hide, with the exact chance and its grounds.
pub fn explanations(book: Notebook, at: Size) -> List<Text> {
  book.traits.filter_map((name, row) => {
    chance: Text = match beliefs(book, name, [at])[0] {
      :stands(finding) => try exact_chance(book, at, name, finding)
      :doubtful => "{one_copy_chance(row.mode)} (presumed, doubtful)"
    }

    some("chance of {hidden_form(name, row.mode)}: {chance}")
  })
}

// Returns a line for each of these animals' chances that differs between two notebooks. Doubt
// changes no chance, so these lines leave it out.
pub fn revisions(before: Notebook, after: Notebook, animals: [Name]) -> List<Text> {
  old_places = animals.map(animal => before.find(animal))
  new_places = animals.map(animal => after.find(animal))
  var lines = List<Text>()
  for name, row in before.traits {
    old_findings = findings(before, name, old_places)
    for index, finding in findings(after, name, new_places) {
      if finding.says_same_as(old_findings[index]) { continue }

      was = exact_chance(before, old_places[index], name, old_findings[index]) else continue
      now = exact_chance(after, new_places[index], name, finding) else continue
      lines.push("{animals[index]}'s chance of {hidden_form(name, row.mode)}: was {was}, now {now}")
    }
  }

  lines
}

// The chance of a hidden copy, for an animal that has exactly one.
fn one_copy_chance(mode: Mode) -> Int {
  if mode is :recessive { 1 } else { 0 }
}

fn exact_chance(book: Notebook, at: Size, trait_name: Name, finding: Finding) -> Text? {
  // A finding can't be shown for another animal or trait.
  proved require book.entries.get(at) is some(entry)
    and finding.is_fair(book.saved, entry.name, trait_name)

  match finding {
    :in_plain_sight => none
    :proven_single(witness) => {
      chance = one_copy_chance(book.mode(trait_name))
      relative = if witness < at { "parent" } else { "offspring" }
      "{chance} (proven by its {relative} {book.entries[witness].name})"
    }
    :presumed_absent => "0 (presumed)"
    :possible(chance) => chance.text()
    :presumed_present => "1 (presumed)"
    :too_tangled => "unknown (the family is too tangled)"
  }
}

// Words what's known about an animal, so that it claims no more than the records support.
import ./findings { Finding, findings }
import ./mendel { Look, Mode }
import ./notebook { Notebook }
import ./records { Name }

// Returns a label for each of these animals, such as "pip, female: snow, 66% possible het albino".
pub fn labels(book: Notebook, animals: [Size]) -> List<Text> {
  var lines = animals.map(at => {
    entry = book.entries[at]
    looks = book.traits.filter_map((name, _) => look_phrase(name, entry.animal.morph.look(name)))
    "{entry.name}, {entry.animal.sex.name}: {join_looks(looks)}"
  })

  for name, row in book.traits {
    for index, finding in findings(book.locus(name), animals) {
      if finding_phrase(name, row.mode, finding) is some(phrase) { lines[index].add(", {phrase}") }
    }
  }

  lines
}

pub fn look_phrase(trait_name: Str, look: Look) -> Text? {
  match look {
    :normal => none
    :visual => "{trait_name}"
    :super => "super {trait_name}"
  }
}

pub fn join_looks(phrases: [Text]) -> Text {
  if phrases.is_empty() { "normal" } else { phrases.join(" ") }
}

// What keepers call an animal that hides a copy of this trait.
fn hidden_form(trait_name: Str, mode: Mode) -> Text {
  if mode is :recessive { "het {trait_name}" } else { "super {trait_name}" }
}

fn finding_phrase(trait_name: Str, mode: Mode, finding: Finding) -> Text? {
  // The word "proven" is kept for a proof.
  claim (result is some(phrase) and phrase.starts_with("proven")) == (finding is :proven_single(_))

  form = hidden_form(trait_name, mode)
  match finding {
    :in_plain_sight | :presumed_absent => none
    :proven_single(_) if mode is :recessive => "proven {form}"
    :proven_single(_) => "proven single-copy {trait_name}"
    :possible(chance) => "{chance.percent()} possible {form}"
    :presumed_present => "presumed {form}"
    :too_tangled => "possible {form} (chance unknown)"
  }
}

// Returns a line for each trait that the animal could hide, with the exact chance and its grounds.
pub fn explanations(book: Notebook, at: Size) -> List<Text> {
  book.traits.filter_map((name, row) => {
    chance = try exact_chance(book, at, row.mode, findings(book.locus(name), [at])[0])
    some("chance of {hidden_form(name, row.mode)}: {chance}")
  })
}

// Returns a line for each of these animals' chances that differs between two notebooks.
pub fn revisions(before: Notebook, after: Notebook, animals: [Name]) -> List<Text> {
  old_places = animals.map(animal => before.find(animal))
  new_places = animals.map(animal => after.find(animal))
  var lines = List<Text>()
  for name, row in before.traits {
    old_findings = findings(before.locus(name), old_places)
    for index, finding in findings(after.locus(name), new_places) {
      if finding.says_same_as(old_findings[index]) { continue }

      was = exact_chance(before, old_places[index], row.mode, old_findings[index]) else continue
      now = exact_chance(after, new_places[index], row.mode, finding) else continue
      lines.push("{animals[index]}'s chance of {hidden_form(name, row.mode)}: was {was}, now {now}")
    }
  }

  lines
}

fn exact_chance(book: Notebook, at: Size, mode: Mode, finding: Finding) -> Text? {
  match finding {
    :in_plain_sight => none
    :proven_single(witness) => {
      chance = if mode is :recessive { 1 } else { 0 }
      relative = if witness < at { "parent" } else { "offspring" }
      "{chance} (proven by its {relative} {book.entries[witness].name})"
    }
    :presumed_absent => "0 (presumed)"
    :possible(chance) => chance.text()
    :presumed_present => "1 (presumed)"
    :too_tangled => "unknown (the family is too tangled)"
  }
}

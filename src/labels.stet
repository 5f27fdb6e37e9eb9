// Words an animal's label, so that it claims no more than the records support.
import ./mendel { Look }
import ./notebook { Notebook }

// Returns a label for each of these animals, such as "pip, female: snow".
pub fn labels(book: Notebook, animals: [Size]) -> List<Text> {
  animals.map(at => {
    entry = book.entries[at]
    looks = book.traits.filter_map((name, _) => look_phrase(name, entry.animal.morph.look(name)))
    "{entry.name}, {entry.animal.sex.name}: {join_looks(looks)}"
  })
}

pub fn look_phrase(trait_name: Str, look: Look) -> Text? {
  match look {
    :normal => none
    :visual => "{trait_name}"
    :super => "super {trait_name}"
  }
}

pub fn join_looks(phrases: [Text]) -> Text {
  if phrases.is_empty() { "normal" } else { phrases.join(" ") }
}

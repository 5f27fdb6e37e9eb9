// What a command did, for the reply that's worded once it has been saved.
import ./notebook { Notebook }
import ./records { Animal, Name, SeasonId }

pub type Event =
  | trait_defined(name: Name)
  | animal_recorded(name: Name)
  | corrected(name: Name, was: Animal, now: Animal)
  | marked_unhealthy(title: Text)
  | season_recorded(id: SeasonId)
  | hatched(id: SeasonId, name: Name, before: Notebook)
  | breeders_set
  | forgotten(what: Text)

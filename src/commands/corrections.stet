// Corrects an animal's sex, morph or parents.
import ../description
import ../event { Event }
import ../notebook
import ../protocol { Correction }
import ../records { Name }
import ../state { State }
import ./animals { check_stated_chances }
import ./breeders { check_breeder }

pub fn correct(edit state: State, name: Name, correction: Correction) -> Event {
  was = state.animals.get(name) else fail notebook.no_animal(name)
  var animal = copy was
  match correction {
    :sex(sex) => animal.sex = sex
    :morph(mentions) => animal.morph = description.to_morph(mentions, state.traits.all().to_map())
    :parents(named) => {
      animal.sire = named.sire else was.sire
      animal.dam = named.dam else was.dam
    }
    :unknown_parents => (animal.sire, animal.dam) = (none, none)
  }

  if (animal.sire, animal.dam) != (was.sire, was.dam) { animal.hatched_in = none }
  check_stated_chances(name, animal)
  check_breeder(name, animal)
  state.animals.put(name, animal)
  :corrected(name, was, animal)
}

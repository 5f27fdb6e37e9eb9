// Lists animals as breeders, and retires them.
import ../event { Event }
import ../notebook
import ../records { Animal, Name }
import ../reply { Refusal }
import ../state { State, max_breeders }

pub fn set(edit state: State, names: [Name], is_breeder: Bool) -> Event {
  for name in names {
    if not state.animals.update(name, animal => { animal.is_breeder = is_breeder }) {
      fail notebook.no_animal(name)
    }
  }

  animals = state.animals.all().to_map()
  for name, animal in animals { check_breeder(name, animal) }

  if animals.count((_, animal) => animal.is_breeder) > max_breeders {
    fail notebook.no_room(max_breeders, "breeders")
  }

  :breeders_set
}

pub fn check_breeder(name: Name, animal: Animal) {
  if animal.is_breeder and animal.sex is :unsexed {
    fail Refusal(:sex, "{name} has to be male or female to be a breeder")
  }
}

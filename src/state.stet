// The saved tables, what they mean, and the rules that every change has to follow.
import server/saved_state
import server/store
import ./mendel { Copies }
import ./records { Animal, Combination, Name, Season, SeasonId, Trait }

pub const max_traits = 32
pub const max_animals = 5_000
pub const max_unhealthy = 100
pub const max_breeders = 100
pub const max_seasons = 1_000

pub data State {
  traits: store.Table<Name, Trait> = store.Table(max_rows: max_traits),
  animals: store.Table<Name, Animal> = store.Table(max_rows: max_animals),
  unhealthy: store.Table<Text, Combination> = store.Table(max_rows: max_unhealthy),  // By title.
  seasons: store.Table<SeasonId, Season> = store.Table(max_rows: max_seasons),
  last_season: SeasonId = 0,
}

pub State is store.Tables

pub State is saved_state.Stored {
  // These are proved for every write, including any that's added later.
  fn rules(before: State, after: State, edit tx: saved_state.Tx) {
    // Inheritance can explain every family that's saved.
    proved require after.is_possible()

    same_pairs = after.seasons.all_changes(before.seasons, (_, was, now) => match (was, now) {
      (some(old_season), some(season)) => season == Season { ..old_season, is_open: season.is_open }
      else => true
    })

    kept_same_pairs = tx.keeps_rule("a season keeps its pair", same_pairs)
    proved require kept_same_pairs

    // A pair never has two open seasons.
    proved require keeps_one_open_season_per_pair(before, after)

    // No season opens or reopens for a pair whose family's looks show that it's unhealthy.
    proved require opens_none_plainly_unhealthy(before, after)
  }
}

pub const database = saved_state.Database<State>.new()

// Whether a change adds this season, or reopens it.
pub spec fn is_opening(was: Season?, season: Season) -> Bool {
  was is none or (was?.is_open == false and season.is_open)
}

pub spec fn opens_none_plainly_unhealthy(before: State, after: State) -> Bool {
  every id: SeasonId {
    if after.seasons.row(id) is some(season) and is_opening(before.seasons.row(id), season) {
      not after.is_plainly_unhealthy(season.sire, season.dam)
    }
  }
}

pub spec fn keeps_one_open_season_per_pair(before: State, after: State) -> Bool {
  if before.has_one_open_season_per_pair() { after.has_one_open_season_per_pair() }
}

spec fn State.has_one_open_season_per_pair(self) -> Bool {
  every id: SeasonId {
    every other_id: SeasonId {
      if @seasons.row(id) is some(season) and @seasons.row(other_id) is some(other) {
        if season.is_open
            and other.is_open
            and season.sire == other.sire
            and season.dam == other.dam {
          id == other_id
        }
      }
    }
  }
}

// ## What the records mean

// Each animal's true copies of one trait, by its name. One that's left out has none.
pub type Genes = SpecMap<Name, Copies>

pub spec fn copies_of(genes: Genes, name: Name) -> Copies { genes.get(name) else 0 }

// A parent that isn't recorded could have given either gene, like one with a single copy.
spec fn parent_copies(genes: Genes, parent: Name?) -> Int {
  if parent is some(name) { copies_of(genes, name) } else { 1 }
}

// Whether each animal would look as recorded, and could have got its genes from its parents.
pub spec fn State.is_explained_by(self, trait_name: Name, genes: Genes) -> Bool {
  mode = @traits.row(trait_name)?.mode else return false
  every name: Name {
    if @animals.row(name) is some(animal) {
      own = copies_of(genes, name)
      mendel.look_of(mode, own) == (animal.morph.looks.get(trait_name) else :normal)
        and mendel.can_inherit(
          parent_copies(genes, animal.sire),
          parent_copies(genes, animal.dam),
          own,
        )
    }
  }
}

pub spec fn State.can_explain(self, trait_name: Name) -> Bool {
  any genes: Genes { @is_explained_by(trait_name, genes) }
}

pub spec fn State.is_possible(self) -> Bool {
  every trait_name: Name {
    if @traits.row(trait_name) is not none { @can_explain(trait_name) }
  }
}

// Whether the records leave no alternative to this animal's having exactly one copy.
pub spec fn State.proves_one_copy(self, name: Name, trait_name: Name) -> Bool {
  every genes: Genes {
    if @is_explained_by(trait_name, genes) { copies_of(genes, name) == 1 }
  }
}

spec fn State.shows(self, name: Name, trait_name: Name) -> Bool {
  @animals.row(name) is some(animal)
    and animal.morph.looks.get(trait_name) is some(:visual | :super)
}

spec fn State.is_child_of(self, child: Name, parent: Name) -> Bool {
  @animals.row(child) is some(animal) and (animal.sire == parent or animal.dam == parent)
}

// Whether an animal shows a trait, or it's a recessive one that a parent or a child shows.
pub spec fn State.plainly_carries(self, name: Name, trait_name: Name) -> Bool {
  @shows(name, trait_name)
    or (@traits.row(trait_name)?.mode == :recessive and any other: Name {
      @shows(other, trait_name) and (@is_child_of(name, other) or @is_child_of(other, name))
    })
}

pub spec fn State.is_plainly_het(self, name: Name, trait_name: Name) -> Bool {
  @plainly_carries(name, trait_name) and not @shows(name, trait_name)
}

// Whether a hatchling would have a marked combination, if each parent gave it every gene that it
// plainly carries. No chance comes into this.
pub spec fn State.is_plainly_unhealthy(self, sire: Name, dam: Name) -> Bool {
  any title: Text {
    @unhealthy.row(title) is some(combination) and @could_plainly_give(sire, dam, combination)
  }
}

pub spec fn State.could_plainly_give(self, sire: Name, dam: Name, mark: Combination) -> Bool {
  opaque
  every trait_name, needed in mark.needs {
    needed <= @plain_gift(sire, trait_name) + @plain_gift(dam, trait_name)
  }
}

pub spec fn State.plain_gift(self, parent: Name, trait_name: Name) -> Int {
  if @plainly_carries(parent, trait_name) { 1 } else { 0 }
}

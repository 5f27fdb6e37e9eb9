// The saved tables.
import server/saved_state
import server/store
import ./records { Animal, Combination, Name, Season, SeasonId, Trait }

pub const max_traits = 32
pub const max_animals = 5_000
pub const max_unhealthy = 100
pub const max_seasons = 1_000

pub data State {
  traits: store.Table<Name, Trait> = store.Table(max_rows: max_traits),
  animals: store.Table<Name, Animal> = store.Table(max_rows: max_animals),
  unhealthy: store.Table<Text, Combination> = store.Table(max_rows: max_unhealthy),  // By title.
  seasons: store.Table<SeasonId, Season> = store.Table(max_rows: max_seasons),
  last_season: SeasonId = 0,
}

pub State is store.Tables

pub State is saved_state.Stored {
  fn rules(_before: State, _after: State, edit _tx: saved_state.Tx) {}
}

pub const database = saved_state.Database<State>.new()

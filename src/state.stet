// The saved tables.
import server/saved_state
import server/store
import ./records { Name, Trait }

pub const max_traits = 32

pub data State { traits: store.Table<Name, Trait> = store.Table(max_rows: max_traits) }

pub State is store.Tables

pub State is saved_state.Stored {
  fn rules(_before: State, _after: State, edit _tx: saved_state.Tx) {}
}

pub const database = saved_state.Database<State>.new()

// The stored data, and the rules that every change to it has to pass.
import server/saved_state { Tx }
import server/store
import ./names { Name }

// One client's logo variants.
pub data Library { name: Name }

pub type State { pub libraries: store.Table<Text, Library> = store.Table() }
pub State is store.Tables

pub const database = saved_state.Database<State>.new()

pub State is saved_state.Stored {
  keeps_members = true

  fn rules(_before: State, after: State, edit _tx: Tx) {
    // A new table won't compile until it's listed here.
    State { libraries: _ } = after
  }
}

// The stored data, and the rules that it follows. Rows are kept in memory, and each change is
// synced to a log on disk before its response is sent.
import server/private_rows { Private }
import server/saved_state { Tx }
import server/store

pub type Title = Text where 1 <= it.size <= 500

// What's stored about a script as a whole.
pub data Cover { title: Title }

// Every key begins with a script's id, and that id is the owner of each `Private` row.
pub type State { pub covers: store.Table<Text, Private<Cover>> = store.Table() }
pub State is store.Tables

pub const database = saved_state.Database<State>.new()

pub State is saved_state.Stored {
  keeps_members = true

  // This runs after every change, whichever route made it. If a rule is broken, nothing is saved.
  fn rules(before: State, after: State, edit tx: Tx) {
    State { covers } = after  // A new table won't compile until it's listed here.

    is_kept = covers.all_changes(before.covers, (id, _, cover) => cover?.owner == id)
    tx.guard_rule("a script is never removed or given to another crew", is_kept)
  }
}

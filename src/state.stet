// The stored data, and the rules that every change has to follow.
import server/saved_state { Tx }
import server/store
import ./access { Role }
import ./batch { Batch }
import ./controls { Material }
import ./hole { Hole }

// Each table's key is a name.
pub type State {
  pub holes: store.Table<Text, Hole> = store.Table(),
  pub materials: store.Table<Text, Material> = store.Table(),
  pub batches: store.Table<Text, Batch> = store.Table(),
}

pub State is store.Tables

pub const database = saved_state.Database<State>.new()

pub State is saved_state.Stored {
  keeps_members = true

  // This runs after every change, whichever route made it. If a rule is broken, nothing is saved.
  fn rules(before: State, after: State, edit tx: Tx) {
    // A new table won't compile until it's listed here.
    State { holes, materials, batches: _ } = after

    is_geologist = tx.role >= Role.geologist.rank
    only_geologists = holes.all_changes(before.holes, (_, _, _) => is_geologist)
    tx.guard_rule("only a geologist changes a log", only_geologists)

    is_senior = tx.role >= Role.senior.rank
    only_added = materials.all_changes(before.materials, (_, was, _) => is_senior and was is none)
    tx.guard_rule("a senior geologist adds a material, and it never changes", only_added)
  }
}

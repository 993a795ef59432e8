// The stored data, and the rules that every change to it has to pass.
import server/saved_state { Tx }
import server/store
import ./hierarchy { Hierarchy }
import ./roles { Role }

// A name that can go in a path, or before the colon of "topics:Mercury", with no escaping.
pub type Slug = Text
  where 1 <= it.size <= 64 and it.bytes.all(byte => byte is 'a'..='z' | '0'..='9' | '-' | '_'),
    "must be 1 to 64 lower-case letters, digits, hyphens or underscores"

pub type Description = Text where it.size <= 2_000

pub data Vocabulary { description: Description }

pub type State {
  pub vocabularies: store.Table<Text, Vocabulary> = store.Table(max_rows: 1_000),  // by name
  pub hierarchy: Hierarchy = Hierarchy(),
}

pub State is store.Tables

pub proof fn new_state_is_acyclic() { claim State {}.hierarchy.is_acyclic() }

pub const database = saved_state.Database<State>.new()

pub State is saved_state.Stored {
  keeps_members = true

  // Routes refuse a bad request themselves. These are for the day that one of them has a bug.
  fn rules(before: State, after: State, edit tx: Tx) {
    // A new table won't compile until it's listed here.
    State { vocabularies, hierarchy } = after

    is_curator = tx.role >= Role.curator.level
    by_curator = vocabularies.all_changes(before.vocabularies, (_, _, _) => is_curator)
    tx.guard_rule("only a curator changes a vocabulary", by_curator)

    if not tx.skips_proof {
      // No route can make a term its own ancestor.
      proved require if before.hierarchy.is_acyclic() { hierarchy.is_acyclic() }
    }
  }
}

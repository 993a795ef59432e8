// The stored data, and the rules that every change to it has to pass.
import server/saved_state { Tx }
import server/store

// A name that can go in a path, or before the colon of "topics:Mercury", with no escaping.
pub type Slug = Text
  where 1 <= it.size <= 64 and it.bytes.all(byte => byte is 'a'..='z' | '0'..='9' | '-' | '_'),
    "must be 1 to 64 lower-case letters, digits, hyphens or underscores"

pub type Description = Text where it.size <= 2_000

pub data Vocabulary { description: Description }

pub type State {
  pub vocabularies: store.Table<Text, Vocabulary> = store.Table(max_rows: 1_000),  // by name
}

pub State is store.Tables

pub const database = saved_state.Database<State>.new()

pub State is saved_state.Stored {
  keeps_members = true

  fn rules(_before: State, _after: State, edit _tx: Tx) {}
}

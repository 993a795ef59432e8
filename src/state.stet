// The stored data.
import unicode
import server/saved_state { Tx }
import server/store
import ./hierarchy { Hierarchy, TermId }
import ./roles { Role }

part invariants, rules

// A name that can go in a path, or before the colon of "topics:Mercury", with no escaping.
pub type Slug = Text
  where 1 <= it.size <= 64 and it.bytes.all(byte => byte is 'a'..='z' | '0'..='9' | '-' | '_'),
    "must be 1 to 64 lower-case letters, digits, hyphens or underscores"

pub type Description = Text where it.size <= 2_000

pub data Vocabulary { description: Description }

// A name that a person gives to something.
pub type Name = Text
  where 1 <= it.char_count() <= 100
      and it == unicode.trim(it)
      and not it.chars.any(char => char.is_unsafe_to_print()),
    "must be 1 to 100 printable characters, with no space at either end"

pub type Synonyms = List<Name> where it.size <= 1_000

pub data Term {
  vocabulary: Text,
  label: Name,
  synonyms: Synonyms,
  merged_ids: List<TermId> = [],  // of the terms that were merged into this one

  // The terms that this one was split into, and all that those were split into later.
  successors: List<TermId> = [],
}

pub fn Term.is_split(self) -> Bool { not @successors.is_empty() }

pub fn Term.names(self) -> List<Name> { [@label] + @synonyms }

// The key for a name is its vocabulary and its `unicode.name_key`, so case doesn't matter.
pub data TermIndexes {
  label: store.Index<(Text, Text)>,
  name: store.Index<(Text, Text)>,
  split_name: store.Index<(Text, Text)>,  // A split term's names are free for others to take.
  merged_id: store.Index<TermId>,
  successor: store.Index<TermId>,
}

pub TermIndexes is store.Indexes<TermId, Term> {
  fn add_keys(edit self, _id: TermId, term: Term) {
    claim every id: TermId {
      @successor.has(id) == ((old @successor).has(id) or term.successors.has(id))
    }

    @label.add((term.vocabulary, unicode.name_key(term.label)))
    for name in term.names() {
      key = (term.vocabulary, unicode.name_key(name))
      if term.is_split() { @split_name.add(key) } else { @name.add_unique(key) }
    }

    for id in term.successors { @successor.add(id) }
    for id in term.merged_ids { @merged_id.add_unique(id) }
  }
}

pub type GroupKey = (Text, Text)  // its vocabulary and its name
pub data Group { terms: List<TermId> }
pub data GroupIndexes { member: store.Index<TermId> }

pub GroupIndexes is store.Indexes<GroupKey, Group> {
  fn add_keys(edit self, _key: GroupKey, group: Group) {
    claim every id: TermId {
      @member.has(id) == ((old @member).has(id) or group.terms.has(id))
    }

    for term in group.terms { @member.add(term) }
  }
}

pub type Title = Text where 1 <= it.size <= 500

// Facts about an item, such as its department.
pub type Fields = Map<Slug, Name> where it.size <= 20

pub data Item { title: Title, description: Description, fields: Fields }

// Why a split left an item for a person. `fitting` is the new terms whose conditions fit it then.
pub data Doubt { fitting: List<TermId> }

// A tag has a doubt just when its term has been split.
pub data Tag { doubt: Doubt? = none }
pub data TagIndexes { term: store.Index<TermId>, in_doubt: store.Index<TermId> }

pub TagIndexes is store.Indexes<(Text, TermId), Tag> {
  fn add_keys(edit self, key: (Text, TermId), tag: Tag) {
    @term.add(key.1)
    if tag.doubt is not none { @in_doubt.add(key.1) }
  }
}

// Finds the items that count under every term of `all_of`, under at least one of `any_of` unless
// that's empty, and under none of `none_of`.
pub data Query { all_of: List<TermId>, any_of: List<TermId>, none_of: List<TermId> }

pub fn Query.terms(self) -> List<TermId> { @all_of + @any_of + @none_of }

pub spec fn Query.names(self, term: TermId) -> Bool {
  @all_of.has(term) or @any_of.has(term) or @none_of.has(term)
}

pub data SavedSearch { name: Name, query: Query }
pub data SearchIndexes { term: store.Index<TermId> }

pub SearchIndexes is store.Indexes<(Text, Text), SavedSearch> {
  fn add_keys(edit self, _key: (Text, Text), search: SavedSearch) {
    claim every id: TermId {
      @term.has(id) == ((old @term).has(id) or search.query.names(id))
    }

    for term in Set.of(search.query.terms()) { @term.add(term) }
  }
}

// Where a list had a merge's source, if it did, and whether it had the target too.
pub data Place { at: Size?, had_both: Bool }
pub data Places { all_of: Place, any_of: Place, none_of: Place }

// What it takes to undo a merge of `source` into `target`.
pub data Merger {
  source: TermId,
  target: TermId,
  term: Term,  // the source's row
  target_synonyms: Synonyms,

  // What had the source, and whether each had the target too.
  broader: Map<TermId, Bool>,
  narrower: Map<TermId, Bool>,
  items: Map<Text, Bool>,
  groups: Map<GroupKey, Place>,
  predecessors: Map<TermId, Place>,
  searches: Map<(Text, Text), Places>,
}

// A split needs only its old term and its new ones, which have all that the old one gets back.
pub type Reversal = merge(Merger) | split(TermId, List<TermId>)

pub type Fingerprint = [u8; 32]

// `terms` has the change's terms, as it left them.
pub data Trace { reversal: Reversal, terms: Map<TermId, Fingerprint> }

pub type ChangeStatus = in_force(Trace) | undone_by(Text)
pub type ChangeKind = merge | split

// An entry in the history, with the labels that its terms had then.
pub data Change {
  vocabulary: Text,
  kind: ChangeKind,
  at: Moment,
  by: Text,  // the curator's name
  from: Name,
  into: List<Name>,
  items: Size,  // how many were tagged `from` itself
  status: ChangeStatus,
}

pub data ChangeIndexes {
  vocabulary: store.Index<Text>,
  items: store.Index<Text>,  // their total for each kind of change
  in_force_on: store.Index<TermId>,
}

pub ChangeIndexes is store.Indexes<Text, Change> {
  fn add_keys(edit self, _id: Text, change: Change) {
    @vocabulary.add(change.vocabulary)
    @items.add_amount(change.kind.name, change.items)
    if change.status is :in_force(trace) {
      for term, _ in trace.terms { @in_force_on.add(term) }
    }
  }
}

pub type State {
  pub vocabularies: store.Table<Text, Vocabulary> = store.Table(max_rows: 1_000),  // by name
  pub terms: store.Table<TermId, Term, store.InMemory, TermIndexes> = store.Table(max_rows: 50_000),
  pub hierarchy: Hierarchy = Hierarchy(),
  pub groups: store.Table<GroupKey, Group, store.InMemory, GroupIndexes> =
    store.Table(max_rows: 1_000),
  pub items: store.Table<Text, Item> = store.Table(max_rows: 100_000),

  // By item and then term. They're apart from the items so that a merge rewrites only small rows.
  pub tags: store.Table<(Text, TermId), Tag, store.InMemory, TagIndexes> =
    store.Table(max_rows: 1_000_000),

  // by owner and then id
  pub searches: store.Table<(Text, Text), SavedSearch, store.InMemory, SearchIndexes> =
    store.Table(max_rows: 20_000),

  // By id, and so oldest first. It has no `max_rows`, since history.stet forgets old ones instead.
  pub changes: store.Table<Text, Change, store.InMemory, ChangeIndexes> = store.Table(),
}

pub State is store.Tables

pub spec fn State.has_tag(self, item: Text, term: TermId) -> Bool {
  @tags.row((item, term)) is not none
}

pub spec fn State.has_item(self, item: Text) -> Bool { @items.row(item) is not none }

pub spec fn State.has_term(self, term: TermId) -> Bool { @terms.row(term) is not none }

pub spec fn State.has_label(self, term: TermId, label: Text) -> Bool {
  @terms.row(term) is some(row) and row.label == label
}

pub spec fn State.is_queued(self, item: Text, term: TermId) -> Bool {
  @tags.row((item, term)) is some(tag) and tag.doubt is not none
}

pub spec fn State.was_split(self, term: TermId) -> Bool {
  @terms.row(term) is some(row) and row.successors.size > 0
}

pub spec fn State.has_successor(self, term: TermId, successor: TermId) -> Bool {
  @terms.row(term) is some(row) and row.successors.has(successor)
}

pub spec fn State.has_member(self, group: GroupKey, term: TermId) -> Bool {
  @groups.row(group) is some(row) and row.terms.has(term)
}

// Whether `term` is `named`, or one of the terms that `named` was split into.
pub spec fn State.stands_for(self, named: TermId, term: TermId) -> Bool {
  term == named or @has_successor(named, term)
}

pub fn State.predecessors(self, id: TermId) -> List<TermId> {
  claim every term: TermId { result.has(term) == @has_successor(term, id) }

  @terms.all_with_key(it => it.successor, id).keys()
}

pub fn State.searches_for(self, id: TermId) -> List<(Text, Text)> {
  claim every key: (Text, Text) {
    result.has(key) == (@searches.row(key) is some(search) and search.query.names(id))
  }

  claim result.all_distinct(key => key)

  @searches.all_with_key(it => it.term, id).keys()
}

pub fn State.successors(self, id: TermId) -> List<TermId> {
  claim @terms.row(id) is some(row) and result == row.successors

  (@terms.get(id) else panic("nothing refers to a term that's gone")).successors
}

pub fn State.with_successors(self, ids: [TermId]) -> Set<TermId> {
  claim every term: TermId {
    result.has(term) == any id in ids { @stands_for(id, term) }
  }

  var found = Set<TermId>()
  for done, id in ids {
    invariant every term: TermId {
      found.has(term) == any each in ids[..done] { @stands_for(each, term) }
    }

    found.add(id)
    found.extend(@successors(id))
  }

  found
}

// Returns a kind of thing that refers to this term, if any does.
pub fn State.user_of(self, term: TermId) -> Text? {
  claim if result is none { @is_unused(term) }

  if @tags.count_by(it => it.term, term) > 0 { return "an item" }
  if @searches.count_by(it => it.term, term) > 0 { return "a saved search" }
  if @terms.count_by(it => it.successor, term) > 0 { return "a split term" }
  if @groups.count_by(it => it.member, term) > 0 { return "a group" }
  if not @hierarchy.narrower(term).is_empty() { return "a narrower term" }
  if not @hierarchy.broader(term).is_empty() { return "a broader term" }
  none
}

pub proof fn new_state_is_valid() { claim State {}.is_valid() }

pub const database = saved_state.Database<State>.new()

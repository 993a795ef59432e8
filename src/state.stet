// The stored data, and the rules that every change to it has to pass.
import unicode
import server/saved_state { Tx }
import server/store
import ./hierarchy { Hierarchy, TermId }
import ./roles { Role }

part invariants

// A name that can go in a path, or before the colon of "topics:Mercury", with no escaping.
pub type Slug = Text
  where 1 <= it.size <= 64 and it.bytes.all(byte => byte is 'a'..='z' | '0'..='9' | '-' | '_'),
    "must be 1 to 64 lower-case letters, digits, hyphens or underscores"

pub type Description = Text where it.size <= 2_000

pub data Vocabulary { description: Description }

// A name that a person gives to something.
pub type Name = Text
  where 1 <= it.char_count() <= 100
      and it == unicode.trim(it)
      and not it.chars.any(char => char.is_unsafe_to_print()),
    "must be 1 to 100 printable characters, with no space at either end"

pub type Synonyms = List<Name> where it.size <= 1_000

pub data Term {
  vocabulary: Text,
  label: Name,
  synonyms: Synonyms,
  merged_ids: List<TermId> = [],  // of the terms that were merged into this one

  // The terms that this one was split into, and all that those were split into later.
  successors: List<TermId> = [],
}

pub fn Term.is_split(self) -> Bool { not @successors.is_empty() }

pub fn Term.names(self) -> List<Name> { [@label] + @synonyms }

// The key for a name is its vocabulary and its `unicode.name_key`, so case doesn't matter.
pub data TermIndexes {
  label: store.Index<(Text, Text)>,
  name: store.Index<(Text, Text)>,
  split_name: store.Index<(Text, Text)>,  // A split term's names are free for others to take.
  merged_id: store.Index<TermId>,
  successor: store.Index<TermId>,
}

pub TermIndexes is store.Indexes<TermId, Term> {
  fn add_keys(edit self, _id: TermId, term: Term) {
    claim every id: TermId {
      @successor.has(id) == ((old @successor).has(id) or term.successors.has(id))
    }

    @label.add((term.vocabulary, unicode.name_key(term.label)))
    for name in term.names() {
      key = (term.vocabulary, unicode.name_key(name))
      if term.is_split() { @split_name.add(key) } else { @name.add_unique(key) }
    }

    for id in term.successors { @successor.add(id) }
    for id in term.merged_ids { @merged_id.add_unique(id) }
  }
}

pub type GroupKey = (Text, Text)  // its vocabulary and its name
pub data Group { terms: List<TermId> }
pub data GroupIndexes { member: store.Index<TermId> }

pub GroupIndexes is store.Indexes<GroupKey, Group> {
  fn add_keys(edit self, _key: GroupKey, group: Group) {
    claim every id: TermId {
      @member.has(id) == ((old @member).has(id) or group.terms.has(id))
    }

    for term in group.terms { @member.add(term) }
  }
}

pub type Title = Text where 1 <= it.size <= 500

// Facts about an item, such as its department.
pub type Fields = Map<Slug, Name> where it.size <= 20

pub data Item { title: Title, description: Description, fields: Fields }

// Why a split left an item for a person. `fitting` is the new terms whose conditions fit it then.
pub data Doubt { fitting: List<TermId> }

// A tag has a doubt just when its term has been split.
pub data Tag { doubt: Doubt? = none }
pub data TagIndexes { term: store.Index<TermId>, in_doubt: store.Index<TermId> }

pub TagIndexes is store.Indexes<(Text, TermId), Tag> {
  fn add_keys(edit self, key: (Text, TermId), tag: Tag) {
    @term.add(key.1)
    if tag.doubt is not none { @in_doubt.add(key.1) }
  }
}

// Finds the items that count under every term of `all_of`, under at least one of `any_of` unless
// that's empty, and under none of `none_of`.
pub data Query { all_of: List<TermId>, any_of: List<TermId>, none_of: List<TermId> }

pub fn Query.terms(self) -> List<TermId> { @all_of + @any_of + @none_of }

pub spec fn Query.names(self, term: TermId) -> Bool {
  @all_of.has(term) or @any_of.has(term) or @none_of.has(term)
}

pub data SavedSearch { name: Name, query: Query }
pub data SearchIndexes { term: store.Index<TermId> }

pub SearchIndexes is store.Indexes<(Text, Text), SavedSearch> {
  fn add_keys(edit self, _key: (Text, Text), search: SavedSearch) {
    claim every id: TermId {
      @term.has(id) == ((old @term).has(id) or search.query.names(id))
    }

    for term in Set.of(search.query.terms()) { @term.add(term) }
  }
}

// Where a list had a merge's source, if it did, and whether it had the target too.
pub data Place { at: Size?, had_both: Bool }
pub data Places { all_of: Place, any_of: Place, none_of: Place }

// What it takes to undo a merge of `source` into `target`.
pub data Merger {
  source: TermId,
  target: TermId,
  term: Term,  // the source's row
  target_synonyms: Synonyms,

  // What had the source, and whether each had the target too.
  broader: Map<TermId, Bool>,
  narrower: Map<TermId, Bool>,
  items: Map<Text, Bool>,
  groups: Map<GroupKey, Place>,
  predecessors: Map<TermId, Place>,
  searches: Map<(Text, Text), Places>,
}

// A split needs only its old term and its new ones, which have all that the old one gets back.
pub type Reversal = merge(Merger) | split(TermId, List<TermId>)

pub type Fingerprint = [u8; 32]

// `terms` has the change's terms, as it left them.
pub data Trace { reversal: Reversal, terms: Map<TermId, Fingerprint> }

pub type ChangeStatus = in_force(Trace) | undone_by(Text)
pub type ChangeKind = merge | split

// An entry in the history, with the labels that its terms had then.
pub data Change {
  vocabulary: Text,
  kind: ChangeKind,
  at: Moment,
  by: Text,  // the curator's name
  from: Name,
  into: List<Name>,
  items: Size,  // how many were tagged `from` itself
  status: ChangeStatus,
}

pub data ChangeIndexes {
  vocabulary: store.Index<Text>,
  items: store.Index<Text>,  // their total for each kind of change
  in_force_on: store.Index<TermId>,
}

pub ChangeIndexes is store.Indexes<Text, Change> {
  fn add_keys(edit self, _id: Text, change: Change) {
    @vocabulary.add(change.vocabulary)
    @items.add_amount(change.kind.name, change.items)
    if change.status is :in_force(trace) {
      for term, _ in trace.terms { @in_force_on.add(term) }
    }
  }
}

pub type State {
  pub vocabularies: store.Table<Text, Vocabulary> = store.Table(max_rows: 1_000),  // by name
  pub terms: store.Table<TermId, Term, store.InMemory, TermIndexes> = store.Table(max_rows: 50_000),
  pub hierarchy: Hierarchy = Hierarchy(),
  pub groups: store.Table<GroupKey, Group, store.InMemory, GroupIndexes> =
    store.Table(max_rows: 1_000),
  pub items: store.Table<Text, Item> = store.Table(max_rows: 100_000),

  // By item and then term. They're apart from the items so that a merge rewrites only small rows.
  pub tags: store.Table<(Text, TermId), Tag, store.InMemory, TagIndexes> =
    store.Table(max_rows: 1_000_000),

  // by owner and then id
  pub searches: store.Table<(Text, Text), SavedSearch, store.InMemory, SearchIndexes> =
    store.Table(max_rows: 20_000),

  // By id, and so oldest first. It has no `max_rows`, since history.stet forgets old ones instead.
  pub changes: store.Table<Text, Change, store.InMemory, ChangeIndexes> = store.Table(),
}

pub State is store.Tables

pub spec fn State.has_tag(self, item: Text, term: TermId) -> Bool {
  @tags.row((item, term)) is not none
}

pub spec fn State.has_item(self, item: Text) -> Bool { @items.row(item) is not none }

pub spec fn State.has_term(self, term: TermId) -> Bool { @terms.row(term) is not none }

pub spec fn State.has_label(self, term: TermId, label: Text) -> Bool {
  @terms.row(term) is some(row) and row.label == label
}

pub spec fn State.is_queued(self, item: Text, term: TermId) -> Bool {
  @tags.row((item, term)) is some(tag) and tag.doubt is not none
}

pub spec fn State.was_split(self, term: TermId) -> Bool {
  @terms.row(term) is some(row) and row.successors.size > 0
}

pub spec fn State.has_successor(self, term: TermId, successor: TermId) -> Bool {
  @terms.row(term) is some(row) and row.successors.has(successor)
}

pub spec fn State.has_member(self, group: GroupKey, term: TermId) -> Bool {
  @groups.row(group) is some(row) and row.terms.has(term)
}

// Whether `term` is `named`, or one of the terms that `named` was split into.
pub spec fn State.stands_for(self, named: TermId, term: TermId) -> Bool {
  term == named or @has_successor(named, term)
}

pub fn State.predecessors(self, id: TermId) -> List<TermId> {
  claim every term: TermId { result.has(term) == @has_successor(term, id) }

  @terms.all_with_key(it => it.successor, id).keys()
}

pub fn State.searches_for(self, id: TermId) -> List<(Text, Text)> {
  claim every key: (Text, Text) {
    result.has(key) == (@searches.row(key) is some(search) and search.query.names(id))
  }

  claim result.all_distinct(key => key)

  @searches.all_with_key(it => it.term, id).keys()
}

pub fn State.successors(self, id: TermId) -> List<TermId> {
  claim @terms.row(id) is some(row) and result == row.successors

  (@terms.get(id) else panic("nothing refers to a term that's gone")).successors
}

pub fn State.with_successors(self, ids: [TermId]) -> Set<TermId> {
  claim every term: TermId {
    result.has(term) == any id in ids { @stands_for(id, term) }
  }

  var found = Set<TermId>()
  for done, id in ids {
    invariant every term: TermId {
      found.has(term) == any each in ids[..done] { @stands_for(each, term) }
    }

    found.add(id)
    found.extend(@successors(id))
  }

  found
}

// Returns a kind of thing that refers to this term, if any does.
pub fn State.user_of(self, term: TermId) -> Text? {
  claim if result is none { @is_unused(term) }

  if @tags.count_by(it => it.term, term) > 0 { return "an item" }
  if @searches.count_by(it => it.term, term) > 0 { return "a saved search" }
  if @terms.count_by(it => it.successor, term) > 0 { return "a split term" }
  if @groups.count_by(it => it.member, term) > 0 { return "a group" }
  if not @hierarchy.narrower(term).is_empty() { return "a narrower term" }
  if not @hierarchy.broader(term).is_empty() { return "a broader term" }
  none
}

// Returns none if there's no such term.
fn State.is_split(self, id: TermId) -> Bool? { @terms.read(id, term => term.is_split()) }

// Whether `now` is `was` with each term that's gone replaced by the one that it was merged into.
fn State.follows_merges(self, was: SavedSearch, now: SavedSearch) -> Bool {
  now.name == was.name
    and Set.of(now.query.all_of) == @heirs_of(was.query.all_of)
    and Set.of(now.query.any_of) == @heirs_of(was.query.any_of)
    and Set.of(now.query.none_of) == @heirs_of(was.query.none_of)
}

fn State.heirs_of(self, ids: [TermId]) -> Set<TermId> {
  Set.of(ids.map(id => if @terms.find(it => it.merged_id, id) is some((heir, _)) {
    heir
  } else {
    id
  }))
}

pub proof fn new_state_is_valid() { claim State {}.is_valid() }

pub const database = saved_state.Database<State>.new()

pub State is saved_state.Stored {
  keeps_members = true

  // Routes refuse a bad request themselves. These are for the day that one of them has a bug.
  fn rules(before: State, after: State, edit tx: Tx) {
    // A new table won't compile until it's listed here.
    State { vocabularies, terms, hierarchy, groups, items, tags, searches, changes } = after

    is_curator = tx.role >= Role.curator.level
    by_curator = vocabularies.all_changes(before.vocabularies, (_, _, _) => is_curator)
      and terms.all_changes(before.terms, (_, _, _) => is_curator)
      and groups.all_changes(before.groups, (_, _, _) => is_curator)
      and hierarchy.all_changed_links(before.hierarchy, (_, _, _) => is_curator)
      and changes.all_changes(before.changes, (_, _, _) => is_curator)
    tx.guard_rule("only a curator changes a vocabulary", by_curator)

    is_contributor = tx.role >= Role.contributor.level
    by_contributor = items.all_changes(before.items, (_, _, _) => is_contributor)
      and tags.all_changes(before.tags, (_, _, _) => is_contributor)
    tx.guard_rule("only a contributor changes an item", by_contributor)

    by_owner = searches.all_changes(before.searches, ((owner, _), was, now) => match (was, now) {
      (some(earlier), some(later)) if earlier.query.terms().any(id => not terms.has(id)) =>
        after.follows_merges(earlier, later)

      // Undoing a merge is the same, read backward.
      (some(earlier), some(later)) if later.query.terms().any(id => not before.terms.has(id)) =>
        before.follows_merges(later, earlier)
      (_, none) if tx.role >= Role.admin.level => true
      else => owner == tx.user_id
    })

    tx.guard_rule(
      "only its owner, a merge, an undo or an admin's deletion changes a saved search",
      by_owner,
    )

    only_leavers = searches.all_changes(before.searches, ((owner, _), _, now) => {
      now is not none or owner == tx.user_id or tx.members.get(owner)?.role == Role.no_access.level
    })

    kept_searches =
      tx.keeps_rule("nobody else deletes my searches while I have a role", only_leavers)
    proved require kept_searches

    tags_are_real = tags.all_changes(
      before.tags,
      ((item, term), _, tag) => tag is none or (items.has(item) and terms.has(term)),
    )
      and items.all_changes(
        before.items,
        (id, _, item) => item is not none or tags.count_under(id) == 0,
      )
    tx.guard_rule("a tag is of an item and a term that exist", tags_are_real)

    none_dangle = terms.all_changes(
      before.terms,
      (id, _, term) => term is not none or after.user_of(id) is none,
    )
    tx.guard_rule("nothing refers to a term that's gone", none_dangle)

    all_exist = hierarchy.all_changed_links(
      before.hierarchy,
      (narrower, broader, is_added) => not is_added or (terms.has(narrower) and terms.has(broader)),
    )
      and groups.all_new_values(
        before.groups,
        group => group.terms,
        ids => ids.all(id => terms.has(id)),
      )
      and searches.all_new_values(
        before.searches,
        search => search.query,
        query => query.terms().all(id => terms.has(id)),
      )
      and terms.all_new_values(
        before.terms,
        term => term.successors,
        ids => ids.all(id => terms.has(id)),
      )
    tx.guard_rule("a link, a group, a saved search or a split names terms that exist", all_exist)

    queue_is_right = tags.all_changes(
      before.tags,
      ((_, term), _, tag) => tag is none or after.is_split(term) == (tag?.doubt is not none),
    )
      and terms.all_changes(before.terms, (id, _, _) => {
        waiting = if after.is_split(id) == true { tags.count_by(it => it.term, id) } else { 0 }
        tags.count_by(it => it.in_doubt, id) == waiting
      })

    tx.guard_rule("an item waits for review just when it has a split term", queue_is_right)

    splits_are_bare = hierarchy.all_changed_links(
      before.hierarchy,
      (_, broader, is_added) => not is_added or after.is_split(broader) != true,
    )
      and terms.all_changes(
        before.terms,
        (id, _, _) => after.is_split(id) != true or hierarchy.narrower(id).is_empty(),
      )
    tx.guard_rule("no term is beneath a split term", splits_are_bare)

    if not tx.skips_proof {
      // No route can make a term its own ancestor.
      proved require if before.hierarchy.is_acyclic() { hierarchy.is_acyclic() }

      // Nor can one leave a reference dangling, or the review queue wrong.
      proved require if before.is_consistent() { after.is_consistent() }

      // Nor give an item two terms from one group.
      proved require if before.is_valid() { after.obeys_groups() }
    }
  }
}

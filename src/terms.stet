// Terms, each with a preferred label, its synonyms and any number of broader terms.
import error
import format
import json { Json }
import unicode
import server/http { Created, Request, WithSlashes }
import server/saved_state { Tx }
import ./groups
import ./hierarchy { TermId }
import ./matching
import ./paging { PageJson, Paging }
import ./problems { refusal }
import ./roles { Curator, Reader }
import ./routes
import ./state { database, Name, State, Synonyms, Term }

pub fn add_routes(edit router: http.Router<Text>) {
  routes.read(edit router, "GET /vocabularies/:vocabulary/terms", list)
  routes.read(edit router, "GET /vocabularies/:vocabulary/terms/:term*", show)
  routes.long_edit(edit router, "PATCH /vocabularies/:vocabulary/terms/:term*", update)
  routes.write(edit router, "DELETE /vocabularies/:vocabulary/terms/:term*", delete)

  // Its body may be large, but no item counts under a new term, so none has to be checked.
  routes.large_write(edit router, "POST /vocabularies/:vocabulary/terms", create)
}

// How a request refers to a term: by its id, its label or any synonym.
pub type Reference = Text where 1 <= it.size <= 500
pub type References = List<Reference> where it.size <= 100

pub fn get(state: State, id: TermId) -> Term {
  claim state.terms.row(id) is some(row) and identical(result, row)

  state.terms.get(id) else panic("nothing refers to a term that's gone")
}

// The id of a term that was merged away leads to the term that it became part of.
fn with_id(state: State, text: Str) -> TermId? {
  claim if result is some(id) { state.has_term(id) }

  id = TermId { text }
  if state.terms.has(id) { id } else { (try state.terms.find(it => it.merged_id, id)).0 }
}

// Ids and names are looked up together, so a name can't be another term's id.
fn with_id_or_name(state: State, vocabulary: Str, reference: Str) -> TermId? {
  claim if result is some(id) { state.has_term(id) }

  key = unicode.name_key(reference)
  if with_id(state, key) is some(id) and get(state, id).vocabulary == vocabulary { return id }
  (try state.terms.find(it => it.name, (vocabulary, key))).0
}

// Oldest first.
fn split_terms_named(state: State, vocabulary: Str, name: Str) -> List<TermId> {
  claim every id in result { state.has_term(id) }

  state.terms.all_with_key(it => it.split_name, (vocabulary, unicode.name_key(name))).keys()
}

pub fn find(state: State, vocabulary: Str, reference: Str) -> TermId {
  claim if succeeds { state.has_term(result) }

  if with_id_or_name(state, vocabulary, reference) is some(id) { return id }

  // Several split terms may have had the name, and then it means the newest.
  split_terms_named(state, vocabulary, reference).last()
    else fail refusal(:unknown_term, [("vocabulary", vocabulary), ("term", reference)])
}

// A term that's named twice, as by two of its synonyms, is returned once.
pub fn find_all(state: State, vocabulary: Str, references: [Reference]) -> List<TermId> {
  claim if succeeds {
    every id in result { state.has_term(id) }
  }

  Set.of(references.map(reference => find(state, vocabulary, reference))).into_list()
}

// Outside a vocabulary, a name is written after its vocabulary's, as in "topics:Mercury".
pub fn find_anywhere(state: State, reference: Str) -> TermId {
  claim if succeeds { state.has_term(result) }

  if reference.cut(':') is (vocabulary, some(name)) { return find(state, vocabulary, name) }
  with_id(state, reference) else fail refusal(:unknown_term, [("term", reference)])
}

pub fn find_all_anywhere(state: State, references: [Reference]) -> List<TermId> {
  claim if succeeds {
    every id in result { state.has_term(id) }
  }

  Set.of(references.map(reference => find_anywhere(state, reference))).into_list()
}

// Leaves out the names that only repeat the label or an earlier name.
pub fn synonyms_for(label: Str, names: [Name]) -> Synonyms {
  var keys = Set.of([unicode.name_key(label)]), distinct = List<Name>()
  for name in names {
    if keys.add(unicode.name_key(name)) { distinct.push(name) }
  }

  Synonyms.of(distinct) else fail refusal(:too_many_synonyms)
}

// Returns a term that keeps `id` from having this name. A term in use may take a split term's
// names, and the split term may keep them, but it can't gain one that any other term has.
fn rival_for(state: State, id: TermId, term: Term, name: Str) -> TermId? {
  split = if term.is_split() { split_terms_named(state, term.vocabulary, name) } else { [] }
  if split.has(id) { return none }
  if with_id_or_name(state, term.vocabulary, name) is some(holder) and holder != id {
    return holder
  }

  split.last()
}

pub fn save(edit state: State, id: TermId, take term: Term) {
  claim state.terms.differs_only_at(old state.terms, id)
  claim if succeeds {
    state.terms.row(id) is some(row) and identical(row, old term)
  }

  for name in term.names() {
    if rival_for(state, id, term, name) is some(holder) {
      fail refusal(:name_taken, [("name", name), ("term", holder.text)])
    }
  }

  state.terms.put(id, term)
}

pub fn save_new(edit state: State, id: TermId, vocabulary: Str, label: Name, names: [Name]) {
  require not state.terms.has(id)
  claim state.terms.differs_only_at(old state.terms, id)
  claim if succeeds { state.has_label(id, label) and not state.was_split(id) }

  save(edit state, id, Term { vocabulary, label, synonyms: synonyms_for(label, names) })
}

// The terms in use that a split term has become.
pub fn split_into(state: State, id: TermId) -> List<TermId> {
  claim every term: TermId {
    result.has(term) == (state.has_successor(id, term) and not state.was_split(term))
  }

  state.successors(id).filter(successor => not get(state, successor).is_split())
}

pub fn check_not_split(state: State, id: TermId) {
  claim state.has_term(id) and fails == state.was_split(id)

  if not get(state, id).is_split() { return }

  choices = split_into(state, id).map(choice => get(state, choice).label).join("; ")
  fail refusal(:term_was_split, [("term", id.text), ("split_into", choices)])
}

pub fn link(edit state: State, narrower: TermId, broader: TermId) {
  claim if succeeds { state.has_term(broader) and not state.was_split(broader) }
  claim if succeeds {
    every low: TermId {
      every high: TermId {
        state.hierarchy.has_link(low, high)
          == ((old state).hierarchy.has_link(low, high) or (low == narrower and high == broader))
      }
    }
  }

  claim if (old state).hierarchy.is_acyclic() { state.hierarchy.is_acyclic() }

  check_not_split(state, broader)
  if not state.hierarchy.link(narrower, broader) {
    fail refusal(:cycle, [
      ("term", get(state, narrower).label),
      ("broader", get(state, broader).label),
    ])
  }
}

pub fn link_all(edit state: State, narrower: TermId, parents: [TermId]) {
  claim if succeeds {
    every parent in parents { state.has_term(parent) and not state.was_split(parent) }
  }

  claim if succeeds {
    every low: TermId {
      every high: TermId {
        state.hierarchy.has_link(low, high)
          == ((old state).hierarchy.has_link(low, high) or (low == narrower and parents.has(high)))
      }
    }
  }

  claim if (old state).hierarchy.is_acyclic() { state.hierarchy.is_acyclic() }

  for parent in parents { link(edit state, narrower, parent) }
}

pub fn adopt(edit state: State, broader: TermId, children: [TermId]) {
  claim if succeeds {
    every low: TermId {
      every high: TermId {
        state.hierarchy.has_link(low, high)
          == ((old state).hierarchy.has_link(low, high) or (high == broader and children.has(low)))
      }
    }
  }

  claim if (old state).hierarchy.is_acyclic() { state.hierarchy.is_acyclic() }

  for child in children { link(edit state, child, broader) }
}

pub data NewTerm is Json { label: Name, synonyms: Synonyms = [], broader: References = [] }

pub fn add(edit state: State, edit tx: Tx, vocabulary: Str, new: NewTerm) -> TermId {
  claim if succeeds and (old state).is_consistent() { state.is_consistent() }
  claim if succeeds and (old state).is_valid() { state.obeys_groups() }

  if not state.vocabularies.has(vocabulary) { fail error.not_found() }
  broader = find_all(state, vocabulary, new.broader)
  id = TermId { text: tx.new_id() }

  // allow(slow-guard): checking that the id is new takes one lookup.
  save_new(edit state, id, vocabulary, new.label, new.synonyms)
  link_all(edit state, id, broader)
  groups.check_new_term(state, id)

  // No item counts under the new term, so its links can't break a group.
  proof if (old state).is_valid() {
    hierarchy.new_paths_pass_through(old state.hierarchy, state.hierarchy, id)
    hierarchy.nothing_is_under_leaf(old state.hierarchy, id)
    groups.others_stay_obeyed(old state, state, [])
  }

  id
}

// A field that's left out stays as it is, and a list that's sent replaces the old one.
pub data TermChanges {
  label: Name? = none,
  synonyms: Synonyms? = none,
  broader: References? = none,
}

pub TermChanges is Json { null_is_none = false }

pub fn change(edit state: State, id: TermId, changes: TermChanges) {
  // A new broader term finds every item that the term does, whether or not the term was split.
  claim if succeeds {
    every parent: TermId {
      if state.hierarchy.has_link(id, parent) and not (old state).hierarchy.has_link(id, parent) {
        matching.finds_all_of(state, parent, id)
      }
    }
  }

  claim if succeeds and (old state).is_consistent() { state.is_consistent() }
  claim if succeeds and (old state).is_valid() { state.obeys_groups() }

  term = get(state, id)
  old_parents = Set.of(state.hierarchy.broader(id))
  if changes.broader is some(references) {
    broader = find_all(state, term.vocabulary, references)
    state.hierarchy.detach(id)
    link_all(edit state, id, broader)
    groups.check_above(state, [id])
    proof if (old state).is_valid() {
      hierarchy.new_paths_pass_through(old state.hierarchy, state.hierarchy, id)
      groups.others_stay_obeyed(old state, state, [id])
    }
  }

  // The old label still leads to the term, unless the synonyms are replaced too.
  label = changes.label else term.label
  synonyms = synonyms_for(label, changes.synonyms else term.names())
  save(edit state, id, Term { ..term, label, synonyms })

  // This comes last, since any other refusal outranks it.
  gained = state.hierarchy.broader(id).filter(parent => not old_parents.has(parent))
  check_none_left_behind(state, id, gained)
  proof matching.parents_find_all(state, id, gained)
}

// A link brings along only the items that still wait under a split term. The rest are under its
// successors, so those have to be in or beneath each of `parents` already.
fn check_none_left_behind(state: State, id: TermId, parents: [TermId]) {
  claim succeeds == every parent in parents { matching.is_over_successors(state, parent, id) }

  successors = state.successors(id)
  if successors.is_empty() { return }
  for parent in parents {
    covered = state.hierarchy.beneath([parent])
    if successors.first_where(successor => not covered.has(successor)) is some(left) {
      state.hierarchy.check_quota()  // A full library still gets its 507.
      fail refusal(:split_left_behind, [("term", left.text)])
    }
  }
}

// A term that's in use has to be merged instead, so that nothing loses its meaning.
pub fn remove(edit state: State, id: TermId) {
  // It doesn't make way for the deletion by taking the term off items or out of searches.
  claim identical(state.tags, old state.tags) and identical(state.searches, old state.searches)
  claim if succeeds and (old state).is_consistent() { state.is_consistent() }
  claim if succeeds and (old state).is_valid() { state.obeys_groups() }

  state.hierarchy.detach(id)
  groups.leave_all(edit state, id)
  if state.user_of(id) is some(user) { fail refusal(:in_use, [("used_by", user)]) }
  state.terms.remove(id)
  proof if (old state).is_valid() {
    hierarchy.unlinking_adds_no_path(old state.hierarchy, state.hierarchy)
  }
}

// How a reply mentions a term.
pub data TermLink is Json { id: Text, vocabulary: Text, label: Text, is_split: Bool }

pub fn link_to(state: State, id: TermId) -> TermLink {
  state.terms.read(id, term => {
    TermLink {
      id: id.text,
      vocabulary: term.vocabulary,
      label: term.label,
      is_split: term.is_split(),
    }
  }) else panic("nothing refers to a term that's gone")
}

pub fn links_to(state: State, ids: [TermId]) -> List<TermLink> {
  ids.map(id => link_to(state, id)).sorted_by(link => (link.vocabulary[..], link.label[..]))
}

pub data TermJson is Json {
  id: Text,
  label: Text,
  synonyms: List<Text>,
  broader: List<TermLink>,
  narrower: List<TermLink>,
  split_into: List<TermLink>,
}

pub fn view(state: State, id: TermId) -> TermJson {
  term = get(state, id)
  TermJson {
    id: id.text,
    label: term.label,
    synonyms: term.synonyms,
    broader: links_to(state, state.hierarchy.broader(id)),
    narrower: links_to(state, state.hierarchy.narrower(id)),
    split_into: links_to(state, split_into(state, id)),
  }
}

fn list(_: Reader, request: Request, vocabulary: Str, paging: Paging) -> PageJson<TermJson> {
  database.read(request, state => {
    if not state.vocabularies.has(vocabulary) { fail error.not_found() }
    by_label = state.terms.all_by(it => it.label).under(vocabulary)
    page = by_label.page(paging.from, paging.limit, (id, _) => view(state, id))
    PageJson { results: page.items, next: page.next }
  })
}

fn create(
  _: Curator,
  edit state: State,
  edit tx: Tx,
  vocabulary: Str,
  new: NewTerm,
) -> Created<TermJson> {
  id = add(edit state, edit tx, vocabulary, new)
  Created(view(state, id))
}

data DetailsJson is Json { term: format.Flat<TermJson>, groups: List<Text>, item_count: Int }

fn show(_: Reader, request: Request, vocabulary: Str, term: WithSlashes) -> DetailsJson {
  database.read(request, state => {
    id = find(state, vocabulary, term.text)
    DetailsJson {
      term: format.Flat { value: view(state, id) },
      groups: groups.with_member(state, id).map(key => key.1),
      item_count: matching.items_under(state, [id]).size,
    }
  })
}

fn update(
  _: Curator,
  edit state: State,
  edit _tx: Tx,
  vocabulary: Str,
  term: WithSlashes,
  changes: TermChanges,
) -> TermJson {
  id = find(state, vocabulary, term.text)
  change(edit state, id, changes)
  view(state, id)
}

fn delete(_: Curator, edit state: State, edit _tx: Tx, vocabulary: Str, term: WithSlashes) {
  id = find(state, vocabulary, term.text)
  remove(edit state, id)
}

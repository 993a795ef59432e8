// Adding, editing and deleting terms. Each has a preferred label, its synonyms and any number of
// broader terms.
import error
import json { Json }
import unicode
import server/http { Created, Request, WithSlashes }
import server/saved_state { Tx }
import ./groups
import ./hierarchy { TermId }
import ./lookups { References }
import ./matching
import ./paging { PageJson, Paging }
import ./problems { refusal }
import ./roles { Curator, Reader }
import ./routes
import ./state { database, Name, State, Synonyms, Term }
import ./term_views { DetailsJson, TermJson }
import ./vocabularies

pub fn add_routes(edit router: http.Router<Text>) {
  routes.read(edit router, "GET /vocabularies/:vocabulary/terms", list)
  routes.read(edit router, "GET /vocabularies/:vocabulary/terms/:term*", show)
  routes.long_edit(edit router, "PATCH /vocabularies/:vocabulary/terms/:term*", update)
  routes.write(edit router, "DELETE /vocabularies/:vocabulary/terms/:term*", delete)

  // Its body may be large, but no item counts under a new term, so none has to be checked.
  routes.large_write(edit router, "POST /vocabularies/:vocabulary/terms", create)
}

pub fn get(state: State, id: TermId) -> Term {
  claim state.terms.row(id) is some(row) and identical(result, row)

  state.terms.get(id) else panic("nothing refers to a term that's gone")
}

// Leaves out the names that only repeat the label or an earlier name.
pub fn synonyms_for(label: Str, names: [Name]) -> Synonyms {
  var keys = Set.of([unicode.name_key(label)]), distinct = List<Name>()
  for name in names {
    if keys.add(unicode.name_key(name)) { distinct.push(name) }
  }

  Synonyms.of(distinct) else fail refusal(:too_many_synonyms)
}

pub fn save(edit state: State, id: TermId, take term: Term) {
  claim state.terms.differs_only_at(old state.terms, id)
  claim if succeeds {
    state.terms.row(id) is some(row) and identical(row, old term)
  }

  for name in term.names() {
    if lookups.rival_for(state, id, term, name) is some(holder) {
      fail refusal(:name_taken, [("name", name), ("term", holder.text)])
    }
  }

  state.terms.put(id, term)
}

pub fn save_new(edit state: State, id: TermId, vocabulary: Str, label: Name, names: [Name]) {
  require not state.terms.has(id)
  claim state.terms.differs_only_at(old state.terms, id)
  claim if succeeds { state.has_label(id, label) and not state.was_split(id) }

  save(edit state, id, Term { vocabulary, label, synonyms: synonyms_for(label, names) })
}

// The terms in use that a split term has become.
pub fn split_into(state: State, id: TermId) -> List<TermId> {
  claim every term: TermId {
    result.has(term) == (state.has_successor(id, term) and not state.was_split(term))
  }

  state.successors(id).filter(successor => not get(state, successor).is_split())
}

pub fn check_not_split(state: State, id: TermId) {
  claim state.has_term(id) and fails == state.was_split(id)

  if not get(state, id).is_split() { return }

  choices = split_into(state, id).map(choice => get(state, choice).label).join("; ")
  fail refusal(:term_was_split, [("term", id.text), ("split_into", choices)])
}

pub fn link(edit state: State, narrower: TermId, broader: TermId) {
  claim if succeeds { state.has_term(broader) and not state.was_split(broader) }
  claim if succeeds {
    every low: TermId {
      every high: TermId {
        state.hierarchy.has_link(low, high)
          == ((old state).hierarchy.has_link(low, high) or (low == narrower and high == broader))
      }
    }
  }

  claim if (old state).hierarchy.is_acyclic() { state.hierarchy.is_acyclic() }

  check_not_split(state, broader)
  if not state.hierarchy.link(narrower, broader) {
    fail refusal(:cycle, [
      ("term", get(state, narrower).label),
      ("broader", get(state, broader).label),
    ])
  }
}

pub fn add_broader(edit state: State, narrower: TermId, parents: [TermId]) {
  claim if succeeds {
    every parent in parents { state.has_term(parent) and not state.was_split(parent) }
  }

  claim if succeeds {
    every low: TermId {
      every high: TermId {
        state.hierarchy.has_link(low, high)
          == ((old state).hierarchy.has_link(low, high) or (low == narrower and parents.has(high)))
      }
    }
  }

  claim if (old state).hierarchy.is_acyclic() { state.hierarchy.is_acyclic() }

  for parent in parents { link(edit state, narrower, parent) }
}

pub fn add_narrower(edit state: State, broader: TermId, children: [TermId]) {
  claim if succeeds {
    every low: TermId {
      every high: TermId {
        state.hierarchy.has_link(low, high)
          == ((old state).hierarchy.has_link(low, high) or (high == broader and children.has(low)))
      }
    }
  }

  claim if (old state).hierarchy.is_acyclic() { state.hierarchy.is_acyclic() }

  for child in children { link(edit state, child, broader) }
}

pub data NewTerm is Json { label: Name, synonyms: Synonyms = [], broader: References = [] }

pub fn add(edit state: State, edit tx: Tx, vocabulary: Str, new: NewTerm) -> TermId {
  claim if succeeds and (old state).is_consistent() { state.is_consistent() }
  claim if succeeds and (old state).is_valid() { state.obeys_groups() }

  vocabularies.check_exists(state, vocabulary)
  broader = lookups.find_all(state, vocabulary, new.broader)
  id = TermId { text: tx.new_id() }

  // allow(slow-guard): checking that the id is new takes one lookup.
  save_new(edit state, id, vocabulary, new.label, new.synonyms)
  add_broader(edit state, id, broader)
  groups.check_new_term(state, id)

  // No item counts under the new term, so its links can't break a group.
  proof if (old state).is_valid() {
    hierarchy.new_paths_pass_through(old state.hierarchy, state.hierarchy, id)
    hierarchy.nothing_is_under_leaf(old state.hierarchy, id)
    groups.others_stay_obeyed(old state, state, [])
  }

  id
}

// A field that's left out stays as it is, and a list that's sent replaces the old one.
pub data TermChanges {
  label: Name? = none,
  synonyms: Synonyms? = none,
  broader: References? = none,
}

pub TermChanges is Json { null_is_none = false }

pub fn change(edit state: State, id: TermId, changes: TermChanges) {
  // A new broader term finds every item that the term does, whether or not the term was split.
  claim if succeeds {
    every parent: TermId {
      if state.hierarchy.has_link(id, parent) and not (old state).hierarchy.has_link(id, parent) {
        matching.finds_all_of(state, parent, id)
      }
    }
  }

  claim if succeeds and (old state).is_consistent() { state.is_consistent() }
  claim if succeeds and (old state).is_valid() { state.obeys_groups() }

  term = get(state, id)
  old_parents = Set.of(state.hierarchy.broader(id))
  if changes.broader is some(references) {
    broader = lookups.find_all(state, term.vocabulary, references)
    state.hierarchy.unlink_broader(id)
    add_broader(edit state, id, broader)
    groups.check_above(state, [id])
    proof if (old state).is_valid() { groups.checked_groups_suffice(old state, state, [id]) }
  }

  // The old label still leads to the term, unless the synonyms are replaced too.
  label = changes.label else term.label
  synonyms = synonyms_for(label, changes.synonyms else term.names())
  save(edit state, id, Term { ..term, label, synonyms })

  // This comes last, since any other refusal outranks it.
  gained = state.hierarchy.broader(id).filter(parent => not old_parents.has(parent))
  check_none_left_behind(state, id, gained)
  proof matching.parents_find_all(state, id, gained)
}

// A link brings along only the items that still wait under a split term. The rest are under its
// successors, so those have to be in or beneath each of `parents` already.
fn check_none_left_behind(state: State, id: TermId, parents: [TermId]) {
  claim succeeds == every parent in parents { matching.is_over_successors(state, parent, id) }

  successors = state.successors(id)
  if successors.is_empty() { return }
  for parent in parents {
    covered = state.hierarchy.beneath([parent])
    if successors.first_where(successor => not covered.has(successor)) is some(left) {
      state.hierarchy.check_quota()  // A full library still gets its 507.
      fail refusal(:split_left_behind, [("term", left.text)])
    }
  }
}

// A term that's in use has to be merged instead, so that nothing loses its meaning.
pub fn remove(edit state: State, id: TermId) {
  // It doesn't make way for the deletion by taking the term off items or out of searches.
  claim identical(state.tags, old state.tags) and identical(state.searches, old state.searches)
  claim if succeeds and (old state).is_consistent() { state.is_consistent() }
  claim if succeeds and (old state).is_valid() { state.obeys_groups() }

  state.hierarchy.unlink_broader(id)
  groups.leave_all(edit state, id)
  if state.user_of(id) is some(user) { fail refusal(:in_use, [("used_by", user)]) }
  state.terms.remove(id)
  proof if (old state).is_valid() {
    hierarchy.unlinking_adds_no_path(old state.hierarchy, state.hierarchy)
  }
}

fn list(_: Reader, request: Request, vocabulary: Str, paging: Paging) -> PageJson<TermJson> {
  database.read(request, state => {
    vocabularies.check_exists(state, vocabulary)
    by_label = state.terms.all_by(it => it.label).under(vocabulary)
    page = by_label.page(paging.from, paging.limit, (id, _) => term_views.view(state, id))
    PageJson { results: page.items, next: page.next }
  })
}

fn create(
  _: Curator,
  edit state: State,
  edit tx: Tx,
  vocabulary: Str,
  new: NewTerm,
) -> Created<TermJson> {
  id = add(edit state, edit tx, vocabulary, new)
  Created(term_views.view(state, id))
}

fn show(_: Reader, request: Request, vocabulary: Str, term: WithSlashes) -> DetailsJson {
  database.read(request, state => {
    term_views.details(state, lookups.find(state, vocabulary, term.text))
  })
}

fn update(
  _: Curator,
  edit state: State,
  edit _tx: Tx,
  vocabulary: Str,
  term: WithSlashes,
  changes: TermChanges,
) -> TermJson {
  id = lookups.find(state, vocabulary, term.text)
  change(edit state, id, changes)
  term_views.view(state, id)
}

fn delete(_: Curator, edit state: State, edit _tx: Tx, vocabulary: Str, term: WithSlashes) {
  id = lookups.find(state, vocabulary, term.text)
  remove(edit state, id)
}

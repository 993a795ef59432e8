// Splitting a term into new ones. The old term stays behind, closed to new tags. It holds the items
// that wait for a person, and a search for it covers the new terms, so no search's results change.
import server/saved_state { Tx }
import ./conditions { Condition, ConditionJson }
import ./groups
import ./hierarchy { Hierarchy, TermId }
import ./lookups { Reference }
import ./matching
import ./problems { refusal }
import ./sorting
import ./state { GroupKey, Name, Query, State, Synonyms }
import ./terms

part proofs/splitting

pub data NewPart {
  label: Name,
  synonyms: Synonyms = [],
  // those of the old term's narrower terms that go beneath this one
  narrower: List<Reference> = [],
  when: ConditionJson = ConditionJson {},
}

pub type NewParts = List<NewPart> where 2 <= it.size <= 10

pub data Outcome { parts: List<TermId>, moved: Int, queued: Int }

spec fn have_labels(state: State, ids: [TermId], new: [NewPart]) -> Bool {
  ids.size == new.size and every i, id in ids { state.has_label(id, new[i].label) }
}

pub fn split(edit state: State, edit tx: Tx, source: TermId, new: NewParts) -> Outcome {
  spec was = old state
  spec is_done = succeeds and was.is_consistent()

  // The new terms are in the request's order, as the conditions are.
  claim if succeeds { have_labels(state, result.parts, new) }

  claim if succeeds {
    every id in result.parts { not was.has_term(id) }
  }

  // Each new term is on just the items that belong to it.
  claim if is_done {
    conditions_for(was, source, new) returns conditions
      and result.parts.size == conditions.size
      and every item: Text {
        every i, id in result.parts {
          state.has_tag(item, id)
            == sorting.belongs_to(was, state.hierarchy, source, conditions, result.parts, item, i)
        }
      }
  }

  // Every other item that had the old term keeps it, and waits for a person.
  claim if is_done {
    every item: Text {
      state.is_queued(item, source) == state.has_tag(item, source)
        and state.has_tag(item, source)
          == (was.has_tag(item, source) and not any id in result.parts { state.has_tag(item, id) })
    }
  }

  // No other tag, no item's own data and no saved search changes.
  claim if is_done {
    every item: Text {
      every term: TermId {
        term == source
          or result.parts.has(term)
          or identical(state.tags.row((item, term)), was.tags.row((item, term)))
      }
    }
  }

  claim identical(state.items, was.items) and identical(state.searches, was.searches)

  // The new terms join the old one's groups, and no group loses a term.
  claim if succeeds { memberships_split(was, state, source, result.parts) }

  claim if succeeds and (old state).is_consistent() { state.is_consistent() }
  claim if succeeds and (old state).is_valid() { state.obeys_groups() }

  // Any search that could be made before, saved or not, finds just what it did.
  claim if is_done {
    every query: Query {
      every item: Text {
        if was.has_terms_of(query) {
          matching.is_match(state, query, item) == matching.is_match(was, query, item)
        }
      }
    }
  }

  terms.check_not_split(state, source)

  // Names are looked up first, since a new term may take over one of the old term's.
  before = copy state
  vocabulary = terms.get(state, source).vocabulary
  conditions = conditions_for(state, source, new)
  children = new.map(part => lookups.find_all(state, vocabulary, part.narrower))
  check_placement(state, source, children)

  ids = new.map(_ => TermId { text: tx.new_id() })
  add_successors(edit state, source, ids)
  add_parts(edit state, vocabulary, ids, new)
  join_groups(edit state, source, ids)
  link_parts(edit state, source, ids, children)

  // allow(slow-guard): a split has at most ten parts.
  sorting.sort_items(edit state, before, source, conditions, ids)
  proof if before.is_consistent() {
    prove terms_split(before, state, source, ids)
    split_keeps_results(before, state, source, ids)
    split_stays_consistent(before, state, source, ids)
  }

  groups.check_above(state, ids)
  proof if before.is_valid() { groups.checked_groups_suffice(before, state, ids) }

  queued = state.tags.count_by(it => it.term, source)
  Outcome { parts: ids, moved: before.tags.count_by(it => it.term, source) - queued, queued }
}

fn conditions_for(state: State, source: TermId, new: NewParts) -> List<Condition> {
  claim if succeeds { result.size == new.size }
  claim if succeeds {
    every i, part in new {
      conditions.condition_for(state, source, part.when) returns condition
        and identical(result[i], condition)
    }
  }

  new.map(part => conditions.condition_for(state, source, part.when))
}

// Each narrower term needs a new home, and no other term may be brought in. Either would change
// what a search for the old term finds.
fn check_placement(state: State, source: TermId, placements: [List<TermId>]) {
  claim if succeeds { places_children(state.hierarchy, source, placements) }

  var placed = Set<TermId>()
  for done, placement in placements {
    invariant every term: TermId {
      placed.has(term) == any each in placements[..done] { each.has(term) }
    }

    placed.extend(placement)
  }

  children = Set.of(state.hierarchy.narrower(source))
  if children.difference(placed).keys().first() is some(child) {
    fail refusal(:narrower_not_placed, [("term", terms.get(state, child).label)])
  }

  if placed.difference(children).keys().first() is some(stranger) {
    fail refusal(:not_narrower, [("term", terms.get(state, stranger).label)])
  }
}

// The new terms succeed the source, and any term that it came from.
fn add_successors(edit state: State, source: TermId, ids: [TermId]) {
  claim every term: TermId { state.has_term(term) == (old state).has_term(term) }
  claim every term: TermId {
    every successor: TermId {
      state.has_successor(term, successor)
        == ((old state).has_successor(term, successor)
          or (ids.has(successor)
            and (old state).has_term(term)
            and (old state).stands_for(term, source)))
    }
  }

  origins = state.predecessors(source) + [source]
  for done, origin in origins {
    invariant every term: TermId { state.has_term(term) == (old state).has_term(term) }
    invariant every term: TermId {
      every successor: TermId {
        state.has_successor(term, successor)
          == ((old state).has_successor(term, successor)
            or (ids.has(successor) and (old state).has_term(term) and origins[..done].has(term)))
      }
    }

    _ = state.terms.update(origin, term => term.successors.extend(ids))
  }
}

fn add_parts(edit state: State, vocabulary: Str, ids: [TermId], new: NewParts) {
  require ids.size == new.size
  claim if succeeds { ids.all_distinct(id => id) }
  claim if succeeds { have_labels(state, ids, new) }
  claim if succeeds {
    every term: TermId {
      if ids.has(term) {
        not (old state).has_term(term) and state.has_term(term) and not state.was_split(term)
      } else {
        identical(state.terms.row(term), (old state).terms.row(term))
      }
    }
  }

  for i, part in new {
    // allow(slow-guard): checking that the id is new takes one lookup.
    terms.save_new(edit state, ids[i], vocabulary, part.label, part.synonyms)
  }
}

fn join_groups(edit state: State, source: TermId, ids: [TermId]) {
  claim memberships_split(old state, state, source, ids)

  keys = groups.with_member(state, source)
  for done, key in keys {
    invariant every group: GroupKey {
      every term: TermId {
        state.has_member(group, term)
          == ((old state).has_member(group, term) or (ids.has(term) and keys[..done].has(group)))
      }
    }

    _ = state.groups.update(key, group => group.terms.extend(ids))
  }
}

// Each new term goes beneath the source's broader terms, and takes its share of the narrower ones.
fn link_parts(edit state: State, source: TermId, ids: [TermId], children: [List<TermId>]) {
  require ids.size == children.size
  claim if succeeds and places_children(old state.hierarchy, source, children) {
    links_split(old state.hierarchy, state.hierarchy, source, ids)
  }

  claim if (old state).hierarchy.is_acyclic() { state.hierarchy.is_acyclic() }

  parents = state.hierarchy.broader(source)
  state.hierarchy.unlink_narrower(source)
  for i, id in ids {
    invariant every low: TermId {
      every high: TermId {
        state.hierarchy.has_link(low, high)
          == (((old state).hierarchy.has_link(low, high) and high != source)
            or (ids[..i].has(low) and parents.has(high))
            or any j in 0..i { ids[j] == high and children[j].has(low) })
      }
    }

    terms.add_broader(edit state, id, parents)
    terms.add_narrower(edit state, id, children[i])
  }
}

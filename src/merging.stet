// Merging one term into another. It's a single change, so nobody ever sees half of one.
import ./groups
import ./hierarchy { Hierarchy, TermId }
import ./matching
import ./problems { refusal }
import ./state { GroupKey, Query, SavedSearch, State, Tag, Term }
import ./terms

part proofs/merging

// Whether an item would count under `term` if `a` and `b` were one term.
spec fn counts_if_same(state: State, a: TermId, b: TermId, item: Text, term: TermId) -> Bool {
  matching.counts_under(state, item, term)
    or ((matching.is_covered(state, a, term) or matching.is_covered(state, b, term))
      and (matching.counts_under(state, item, a) or matching.counts_under(state, item, b)))
}

spec fn matches_if_same(state: State, a: TermId, b: TermId, query: Query, item: Text) -> Bool {
  (state.has_item(item) or query.all_of.size + query.any_of.size > 0)
    and (every term in query.all_of { counts_if_same(state, a, b, item, term) })
    and (query.any_of.size == 0
      or any term in query.any_of { counts_if_same(state, a, b, item, term) })
    and not (any term in query.none_of { counts_if_same(state, a, b, item, term) })
}

// `target` takes over all that `source` had, and `source` is removed.
pub fn merge(edit state: State, source: TermId, target: TermId) {
  spec before = old state
  spec is_done = succeeds and before.hierarchy.is_acyclic()

  // The term that stays finds the items of both, and no others.
  claim if is_done {
    every item: Text {
      matching.counts_under(state, item, target)
        == (matching.counts_under(before, item, source)
          or matching.counts_under(before, item, target))
    }
  }

  // Every saved search is kept, and finds what it would have found had the two been one term.
  claim if is_done {
    every key: (Text, Text) {
      if before.searches.row(key) is some(was) {
        state.searches.row(key) is some(now) and now.name == was.name and every item: Text {
          matching.is_match(state, now.query, item)
            == matches_if_same(before, source, target, was.query, item)
        }
      }
    }
  }

  // No other term loses an item.
  claim if is_done {
    every item: Text {
      every term: TermId {
        if term != source and matching.counts_under(before, item, term) {
          matching.counts_under(state, item, term)
        }
      }
    }
  }

  // The target takes the source's place in each group, and no other member changes.
  claim if succeeds { memberships_moved(before, state, source, target) }

  // An item's tag for the source becomes one for the target, and nothing else about it changes.
  claim if succeeds { tags_moved(before, state, source, target) }
  claim if succeeds { searches_moved(before, state, source, target) }
  claim identical(state.items, before.items)
  claim if succeeds and (old state).is_consistent() { state.is_consistent() }
  claim if succeeds and (old state).is_valid() { state.obeys_groups() }

  if source == target { fail refusal(:same_term) }
  terms.check_not_split(state, source)
  terms.check_not_split(state, target)

  move_references(edit state, source, target)
  move_names(edit state, source, target)
  groups.check_above(state, [target])
  proof if before.hierarchy.is_acyclic() {
    hierarchy.under_is_reflexive(before.hierarchy)
    merge_keeps_meaning(before, state, source, target)
  }

  proof if before.is_valid() { groups.checked_groups_suffice(before, state, [target]) }
}

// Whatever refers to `source` refers to `target` instead. The caller has to check the groups.
pub fn move_references(edit state: State, source: TermId, target: TermId) {
  require source != target
  spec before = old state

  claim if succeeds and not before.hierarchy.has_link(source, source) {
    links_moved(before.hierarchy, state.hierarchy, source, target)
  }

  claim if before.hierarchy.is_acyclic() { state.hierarchy.is_acyclic() }
  claim if succeeds {
    tags_moved(before, state, source, target)
      and memberships_moved(before, state, source, target)
      and successions_moved(before, state, source, target)
      and searches_moved(before, state, source, target)
  }

  claim every term: TermId { state.has_term(term) == before.has_term(term) }
  claim every item: Text {
    every term: TermId {
      if state.is_queued(item, term) != before.is_queued(item, term) {
        (term == source or term == target) and not state.is_queued(item, term)
      }
    }
  }

  move_links(edit state, source, target)
  move_tags(edit state, source, target)
  move_memberships(edit state, source, target)
  move_successions(edit state, source, target)
  move_searches(edit state, source, target)
}

// A link between the two is dropped. If a third term lies between them, it would end up both above
// and beneath the merged term, so this fails.
fn move_links(edit state: State, source: TermId, target: TermId) {
  require source != target
  claim if succeeds and not (old state).hierarchy.has_link(source, source) {
    links_moved(old state.hierarchy, state.hierarchy, source, target)
  }

  claim if (old state).hierarchy.is_acyclic() { state.hierarchy.is_acyclic() }

  (parents, children) = (state.hierarchy.broader(source), state.hierarchy.narrower(source))
  state.hierarchy.unlink_broader(source)
  state.hierarchy.unlink_narrower(source)
  terms.add_broader(edit state, target, parents.filter(parent => parent != target))
  terms.add_narrower(edit state, target, children.filter(child => child != target))
}

fn move_memberships(edit state: State, source: TermId, target: TermId) {
  require source != target
  claim memberships_moved(old state, state, source, target)

  keys = groups.with_member(state, source)
  for done, key in keys {
    invariant every group: GroupKey {
      every term: TermId {
        state.has_member(group, term)
          == if keys[..done].has(group) {
            term != source and ((old state).has_member(group, term) or term == target)
          } else {
            (old state).has_member(group, term)
          }
      }
    }

    _ = state.groups.update(key, group => { group.terms = replaced(group.terms, source, target) })
  }
}

fn move_successions(edit state: State, source: TermId, target: TermId) {
  require source != target
  claim successions_moved(old state, state, source, target)
  claim every term: TermId { state.has_term(term) == (old state).has_term(term) }

  predecessors = state.predecessors(source)
  for done, earlier in predecessors {
    invariant every term: TermId { state.has_term(term) == (old state).has_term(term) }
    invariant every term: TermId {
      every successor: TermId {
        state.has_successor(term, successor)
          == if predecessors[..done].has(term) {
            successor != source
              and ((old state).has_successor(term, successor) or successor == target)
          } else {
            (old state).has_successor(term, successor)
          }
      }
    }

    _ = state.terms.update(earlier, term => {
      term.successors = replaced(term.successors, source, target)
    })
  }
}

fn move_searches(edit state: State, source: TermId, target: TermId) {
  require source != target
  claim searches_moved(old state, state, source, target)

  keys = state.searches_for(source)
  for done, key in keys {
    invariant every each: (Text, Text) {
      if keys[..done].has(each) {
        search_moved((old state).searches.row(each), state.searches.row(each), source, target)
      } else {
        identical(state.searches.row(each), (old state).searches.row(each))
      }
    }

    _ = state.searches.update(key, search => {
      search.query = Query {
        all_of: replaced(search.query.all_of, source, target),
        any_of: replaced(search.query.any_of, source, target),
        none_of: replaced(search.query.none_of, source, target),
      }
    })
  }
}

fn move_tags(edit state: State, source: TermId, target: TermId) {
  require source != target
  claim tags_moved(old state, state, source, target)
  claim every item: Text {
    every term: TermId {
      if state.is_queued(item, term) != (old state).is_queued(item, term) {
        (term == source or term == target) and not state.is_queued(item, term)
      }
    }
  }

  tagged = matching.items_tagged(state, source)
  for done, item in tagged {
    invariant every each: Text {
      every term: TermId {
        state.has_tag(each, term)
          == if tagged[..done].has(each) {
            term != source and ((old state).has_tag(each, term) or term == target)
          } else {
            (old state).has_tag(each, term)
          }
      }
    }

    state.tags.remove((item, source))
    state.tags.put((item, target), Tag {})
  }
}

// The source's names and its id still work, and now lead to the target.
fn move_names(edit state: State, source: TermId, target: TermId) {
  require source != target
  claim if succeeds {
    every term: TermId {
      state.has_term(term) == ((old state).has_term(term) and term != source)
        and state.was_split(term) == ((old state).was_split(term) and term != source)
    }
  }

  claim if succeeds {
    every term: TermId {
      every successor: TermId {
        state.has_successor(term, successor)
          == ((old state).has_successor(term, successor) and term != source)
      }
    }
  }

  (merged, kept) = (terms.get(state, source), terms.get(state, target))
  state.terms.remove(source)
  synonyms = terms.synonyms_for(kept.label, kept.synonyms + merged.names())
  merged_ids = kept.merged_ids + merged.merged_ids + [source]
  terms.save(edit state, target, Term { ..kept, synonyms, merged_ids })
}

fn replaced(ids: [TermId], source: TermId, target: TermId) -> List<TermId> {
  claim every id: TermId {
    result.has(id) == ((id != source and ids.has(id)) or (id == target and ids.has(source)))
  }

  claim result.is_empty() == ids.is_empty()

  var kept = ids.filter(id => id != source)
  if ids.has(source) { _ = kept.push_unique(target) }
  kept
}

// Undoing a merge. Whatever had the term that went, and has the remaining one now, gets it back,
// and keeps the remaining one only if it had both.
import ./groups
import ./hierarchy { Hierarchy, TermId }
import ./items
import ./matching
import ./problems { refusal }
import ./state { GroupKey, Merger, Place, Places, Query, State, Tag, Term }
import ./terms

part proofs/unmerging

// Whether something has `term` after the undo, given what it had just before. `had_both` is none
// unless it had the source at the time of the merge.
pub spec fn has_after(
  merger: Merger,
  term: TermId,
  has_term: Bool,
  has_target: Bool,
  had_both: Bool?,
) -> Bool {
  if has_target and had_both is some(both) {
    term == merger.source or (has_term and (both or term != merger.target))
  } else {
    has_term
  }
}

pub spec fn tag_restored(
  before: State,
  after: State,
  merger: Merger,
  item: Text,
  term: TermId,
) -> Bool {
  after.has_tag(item, term) == has_after(
    merger,
    term,
    before.has_tag(item, term),
    before.has_tag(item, merger.target),
    merger.items.get(item),
  )
}

spec fn list_restored(was: [TermId], now: [TermId], merger: Merger, place: Place) -> Bool {
  had_both: Bool? = if place.at is none { none } else { some(place.had_both) }
  every term: TermId {
    now.has(term) == has_after(merger, term, was.has(term), was.has(merger.target), had_both)
  }
}

pub spec fn search_restored(
  before: State,
  after: State,
  merger: Merger,
  key: (Text, Text),
) -> Bool {
  if before.searches.row(key) is some(was) and merger.searches.get(key) is some(places) {
    after.searches.row(key) is some(now)
      and now.name == was.name
      and list_restored(was.query.all_of, now.query.all_of, merger, places.all_of)
      and list_restored(was.query.any_of, now.query.any_of, merger, places.any_of)
      and list_restored(was.query.none_of, now.query.none_of, merger, places.none_of)
  } else {
    identical(after.searches.row(key), before.searches.row(key))
  }
}

// Notes what a merge of `source` into `target` is about to lose.
pub fn merger_for(state: State, source: TermId, target: TermId) -> Merger {
  claim result.source == source and result.target == target
  claim every item: Text {
    if state.has_tag(item, source) {
      result.items.get(item) == state.has_tag(item, target)
    } else {
      not result.items.has(item)
    }
  }

  claim every key: (Text, Text) {
    if state.searches.row(key) is some(search) and search.query.names(source) {
      result.searches.get(key) is some(places)
        and is_place_in(search.query.all_of, source, target, places.all_of)
        and is_place_in(search.query.any_of, source, target, places.any_of)
        and is_place_in(search.query.none_of, source, target, places.none_of)
    } else {
      not result.searches.has(key)
    }
  }

  links = state.hierarchy
  (parents, children) = (Set.of(links.broader(target)), Set.of(links.narrower(target)))
  Merger {
    source,
    target,
    term: terms.get(state, source),
    target_synonyms: terms.get(state, target).synonyms,
    broader: Map.of(links.broader(source), parent => (parent, parents.has(parent))),
    narrower: Map.of(links.narrower(source), child => (child, children.has(child))),
    items: Map.of(
      matching.items_tagged(state, source),
      item => (item, state.tags.has((item, target))),
    ),
    groups: Map.of(groups.with_member(state, source), key => {
      (key, place_in(groups.members(state, key), source, target))
    }),
    predecessors: Map.of(state.predecessors(source), earlier => {
      (earlier, place_in(state.successors(earlier), source, target))
    }),
    searches: Map.of(state.searches_for(source), key => {
      query = (state.searches.get(key) else panic("the key is of a stored search")).query
      (
        key,
        Places {
          all_of: place_in(query.all_of, source, target),
          any_of: place_in(query.any_of, source, target),
          none_of: place_in(query.none_of, source, target),
        },
      )
    }),
  }
}

spec fn is_place_in(ids: [TermId], source: TermId, target: TermId, place: Place) -> Bool {
  (place.at is not none) == ids.has(source)
    and place.had_both == (ids.has(source) and ids.has(target))
}

fn place_in(ids: [TermId], source: TermId, target: TermId) -> Place {
  claim is_place_in(ids, source, target, result)

  Place { at: ids.find(source), had_both: ids.has(source) and ids.has(target) }
}

pub fn unmerge(edit state: State, merger: Merger) {
  require not state.terms.has(merger.source) and not merger.term.is_split()
  spec before = old state

  claim if succeeds {
    every item: Text {
      every term: TermId { tag_restored(before, state, merger, item, term) }
    }
  }

  claim if succeeds {
    every key: (Text, Text) { search_restored(before, state, merger, key) }
  }

  claim identical(state.items, before.items)
  claim if succeeds and (old state).is_consistent() { state.is_consistent() }
  claim if succeeds and (old state).is_valid() { state.obeys_groups() }

  terms.check_not_split(state, merger.target)

  // allow(slow-guard): checking that the term is gone takes one lookup.
  restore_names(edit state, merger)
  restore_links(edit state, merger)
  restore_tags(edit state, merger)
  restore_memberships(edit state, merger)
  restore_successions(edit state, merger)
  restore_searches(edit state, merger)
  groups.check_above(state, [merger.source, merger.target])
  proof if before.is_valid() {
    groups.checked_groups_suffice(before, state, [merger.source, merger.target])
  }
}

// The target keeps any ids that it has gained since, from a split of it that was undone.
fn restore_names(edit state: State, merger: Merger) {
  require not state.terms.has(merger.source) and not merger.term.is_split()
  claim if succeeds {
    every term: TermId {
      state.has_term(term) == ((old state).has_term(term) or term == merger.source)
        and state.was_split(term) == (old state).was_split(term)
        and every successor: TermId {
          state.has_successor(term, successor) == (old state).has_successor(term, successor)
        }
    }
  }

  kept = terms.get(state, merger.target)
  returning = Set.of(merger.term.merged_ids + [merger.source])
  merged_ids = kept.merged_ids.filter(id => not returning.has(id))
  terms.save(edit state, merger.target, Term {
    ..kept,
    synonyms: merger.target_synonyms,
    merged_ids,
  })

  terms.save(edit state, merger.source, merger.term)
}

fn restore_links(edit state: State, merger: Merger) {
  claim if succeeds {
    links_shared(old state.hierarchy, state.hierarchy, merger.source, merger.target)
  }

  claim if (old state).hierarchy.is_acyclic() { state.hierarchy.is_acyclic() }

  Merger { source, target, broader, narrower, .. } = merger
  for parent in state.hierarchy.broader(target) {
    invariant links_shared(old state.hierarchy, state.hierarchy, source, target)

    had_both = broader.get(parent) else continue
    if not had_both { state.hierarchy.unlink(target, parent) }
    terms.link(edit state, source, parent)
  }

  for child in state.hierarchy.narrower(target) {
    invariant links_shared(old state.hierarchy, state.hierarchy, source, target)

    had_both = narrower.get(child) else continue
    if not had_both { state.hierarchy.unlink(child, target) }
    terms.link(edit state, child, source)
  }

  // The merge dropped any link between the two.
  if broader.has(target) { terms.link(edit state, source, target) }
  if narrower.has(target) { terms.link(edit state, target, source) }
}

fn restore_tags(edit state: State, merger: Merger) {
  require merger.source != merger.target
  claim if succeeds {
    every item: Text {
      every term: TermId { tag_restored(old state, state, merger, item, term) }
    }
  }

  claim if succeeds { keeps_queue(old state, state, merger.source) }

  tagged = matching.items_tagged(state, merger.target)
  for done, item in tagged {
    invariant keeps_queue(old state, state, merger.source)
    invariant every each: Text {
      every term: TermId {
        if tagged[..done].has(each) {
          tag_restored(old state, state, merger, each, term)
        } else {
          state.has_tag(each, term) == (old state).has_tag(each, term)
        }
      }
    }

    had_both = merger.items.get(item) else continue
    if not had_both { state.tags.remove((item, merger.target)) }
    state.tags.put((item, merger.source), Tag {})
    if had_both and state.tags.count_under(item) > items.max_tags {
      fail refusal(:too_many_tags, [("item", item)])
    }
  }
}

fn restore_memberships(edit state: State, merger: Merger) {
  claim gains_no_other_member(old state, state, merger.source)

  for key in groups.with_member(state, merger.target) {
    invariant gains_no_other_member(old state, state, merger.source)

    place = merger.groups.get(key) else continue
    _ = state.groups.update(key, group => { group.terms = restored(group.terms, merger, place) })
  }
}

fn restore_successions(edit state: State, merger: Merger) {
  claim keeps_other_successors(old state, state, merger)

  for earlier in state.predecessors(merger.target) {
    invariant keeps_other_successors(old state, state, merger)

    place = merger.predecessors.get(earlier) else continue
    _ = state.terms.update(earlier, term => {
      term.successors = restored(term.successors, merger, place)
    })
  }
}

fn restore_searches(edit state: State, merger: Merger) {
  claim every key: (Text, Text) { search_restored(old state, state, merger, key) }

  keys = state.searches_for(merger.target)
  for done, key in keys {
    invariant every each: (Text, Text) {
      if keys[..done].has(each) {
        search_restored(old state, state, merger, each)
      } else {
        identical(state.searches.row(each), (old state).searches.row(each))
      }
    }

    places = merger.searches.get(key) else continue
    _ = state.searches.update(key, search => {
      search.query = Query {
        all_of: restored(search.query.all_of, merger, places.all_of),
        any_of: restored(search.query.any_of, merger, places.any_of),
        none_of: restored(search.query.none_of, merger, places.none_of),
      }
    })
  }
}

fn restored(ids: [TermId], merger: Merger, place: Place) -> List<TermId> {
  claim list_restored(ids, result, merger, place)
  claim result.is_empty() == ids.is_empty()

  if not ids.has(merger.target) { return copy ids }
  at = place.at else return copy ids
  var kept = ids.filter(id => place.had_both or id != merger.target)

  // Other edits may have shortened the list since.
  kept.insert(min(at, kept.size), merger.source)
  kept
}

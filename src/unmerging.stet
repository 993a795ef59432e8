// Undoing a merge. Whatever had the term that went, and has the remaining one now, gets it back,
// and keeps the remaining one only if it had both.
import ./groups
import ./hierarchy { TermId }
import ./items
import ./matching
import ./problems { refusal }
import ./state { Merger, Place, Places, Query, State, Tag, Term }
import ./terms

// Notes what a merge of `source` into `target` is about to lose.
pub fn merger_for(state: State, source: TermId, target: TermId) -> Merger {
  links = state.hierarchy
  (parents, children) = (Set.of(links.broader(target)), Set.of(links.narrower(target)))
  Merger {
    source,
    target,
    term: terms.get(state, source),
    target_synonyms: terms.get(state, target).synonyms,
    broader: Map.of(links.broader(source), parent => (parent, parents.has(parent))),
    narrower: Map.of(links.narrower(source), child => (child, children.has(child))),
    items: Map.of(
      matching.items_tagged(state, source),
      item => (item, state.tags.has((item, target))),
    ),
    groups: Map.of(groups.with_member(state, source), key => {
      (key, place_in(groups.members(state, key), source, target))
    }),
    predecessors: Map.of(state.predecessors(source), earlier => {
      (earlier, place_in(state.successors(earlier), source, target))
    }),
    searches: Map.of(state.searches_for(source), key => {
      query = (state.searches.get(key) else panic("the key is of a stored search")).query
      (
        key,
        Places {
          all_of: place_in(query.all_of, source, target),
          any_of: place_in(query.any_of, source, target),
          none_of: place_in(query.none_of, source, target),
        },
      )
    }),
  }
}

fn place_in(ids: [TermId], source: TermId, target: TermId) -> Place {
  Place { at: ids.find(source), had_both: ids.has(source) and ids.has(target) }
}

pub fn unmerge(edit state: State, merger: Merger) {
  require not state.terms.has(merger.source)

  terms.check_not_split(state, merger.target)
  restore_names(edit state, merger)
  restore_links(edit state, merger)
  restore_tags(edit state, merger)
  restore_memberships(edit state, merger)
  restore_successions(edit state, merger)
  restore_searches(edit state, merger)
  groups.check_above(state, [merger.source, merger.target])
}

// The target keeps any ids that it has gained since, from a split of it that was undone.
fn restore_names(edit state: State, merger: Merger) {
  kept = terms.get(state, merger.target)
  returning = Set.of(merger.term.merged_ids + [merger.source])
  merged_ids = kept.merged_ids.filter(id => not returning.has(id))
  terms.save(edit state, merger.target, Term {
    ..kept,
    synonyms: merger.target_synonyms,
    merged_ids,
  })

  terms.save(edit state, merger.source, merger.term)
}

fn restore_links(edit state: State, merger: Merger) {
  Merger { source, target, broader, narrower, .. } = merger
  for parent in state.hierarchy.broader(target) {
    had_both = broader.get(parent) else continue
    if not had_both { state.hierarchy.unlink(target, parent) }
    terms.link(edit state, source, parent)
  }

  for child in state.hierarchy.narrower(target) {
    had_both = narrower.get(child) else continue
    if not had_both { state.hierarchy.unlink(child, target) }
    terms.link(edit state, child, source)
  }

  // The merge dropped any link between the two.
  if broader.has(target) { terms.link(edit state, source, target) }
  if narrower.has(target) { terms.link(edit state, target, source) }
}

fn restore_tags(edit state: State, merger: Merger) {
  for item in matching.items_tagged(state, merger.target) {
    had_both = merger.items.get(item) else continue
    if not had_both { state.tags.remove((item, merger.target)) }
    state.tags.put((item, merger.source), Tag {})
    if had_both and state.tags.count_under(item) > items.max_tags {
      fail refusal(:too_many_tags, [("item", item)])
    }
  }
}

fn restore_memberships(edit state: State, merger: Merger) {
  for key in groups.with_member(state, merger.target) {
    place = merger.groups.get(key) else continue
    _ = state.groups.update(key, group => { group.terms = restored(group.terms, merger, place) })
  }
}

fn restore_successions(edit state: State, merger: Merger) {
  for earlier in state.predecessors(merger.target) {
    place = merger.predecessors.get(earlier) else continue
    _ = state.terms.update(earlier, term => {
      term.successors = restored(term.successors, merger, place)
    })
  }
}

fn restore_searches(edit state: State, merger: Merger) {
  for key in state.searches_for(merger.target) {
    places = merger.searches.get(key) else continue
    _ = state.searches.update(key, search => {
      search.query = Query {
        all_of: restored(search.query.all_of, merger, places.all_of),
        any_of: restored(search.query.any_of, merger, places.any_of),
        none_of: restored(search.query.none_of, merger, places.none_of),
      }
    })
  }
}

fn restored(ids: [TermId], merger: Merger, place: Place) -> List<TermId> {
  if not ids.has(merger.target) { return copy ids }
  at = place.at else return copy ids
  var kept = ids.filter(id => place.had_both or id != merger.target)

  // Other edits may have shortened the list since.
  kept.insert(min(at, kept.size), merger.source)
  kept
}

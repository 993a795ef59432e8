// Undoing a split. The old term goes back into use, and takes over all that the new terms have now.
import ./groups
import ./hierarchy { TermId }
import ./matching
import ./merging
import ./state { SavedSearch, State, Tag, Term }
import ./terms

// An item has `source` in place of any of `parts`, and no other tag changes.
pub spec fn tags_joined(before: State, after: State, source: TermId, parts: [TermId]) -> Bool {
  every item: Text {
    every term: TermId {
      after.has_tag(item, term)
        == (not parts.has(term)
          and (before.has_tag(item, term)
            or (term == source and any part in parts { before.has_tag(item, part) })))
    }
  }
}

spec fn list_joined(was: [TermId], now: [TermId], source: TermId, parts: [TermId]) -> Bool {
  every term: TermId {
    now.has(term)
      == (not parts.has(term)
        and (was.has(term) or (term == source and any part in parts { was.has(part) })))
  }
}

// The same goes for each list of a saved search, and none is added, renamed or deleted.
pub spec fn search_joined(
  was: SavedSearch?,
  now: SavedSearch?,
  source: TermId,
  parts: [TermId],
) -> Bool {
  if was is some(earlier) {
    now is some(later)
      and later.name == earlier.name
      and list_joined(earlier.query.all_of, later.query.all_of, source, parts)
      and list_joined(earlier.query.any_of, later.query.any_of, source, parts)
      and list_joined(earlier.query.none_of, later.query.none_of, source, parts)
  } else {
    now is none
  }
}

pub spec fn searches_joined(before: State, after: State, source: TermId, parts: [TermId]) -> Bool {
  every key: (Text, Text) {
    search_joined(before.searches.row(key), after.searches.row(key), source, parts)
  }
}

pub fn unsplit(edit state: State, source: TermId, parts: [TermId]) {
  spec before = old state

  claim if succeeds { tags_joined(before, state, source, parts) }
  claim if succeeds { searches_joined(before, state, source, parts) }
  claim identical(state.items, before.items)

  // The old term is in use, and the new ones are gone.
  claim if succeeds {
    not state.was_split(source) and every term: TermId {
      state.has_term(term) == (before.has_term(term) and not parts.has(term))
    }
  }

  claim if succeeds and (old state).is_consistent() { state.is_consistent() }
  claim if succeeds and (old state).is_valid() { state.obeys_groups() }

  term = terms.get(state, source)
  merged_ids = term.merged_ids + parts.flat_map(part => terms.get(state, part).merged_ids + [part])
  reopen(edit state, source)
  for done, part in parts {
    invariant not parts[..done].has(source) and not state.was_split(source)
    invariant every each: TermId {
      state.has_term(each) == (before.has_term(each) and not parts[..done].has(each))
    }

    invariant tags_joined(before, state, source, parts[..done])
    invariant searches_joined(before, state, source, parts[..done])
    invariant if before.is_consistent() { state.is_consistent() }
    invariant if before.is_consistent() { groups.adds_only_to(before, state, [source]) }

    absorb(edit state, part, source)
  }

  // Its names are checked last, since the new terms may have taken some of them. Its row goes
  // first, since a name that two rows have can't be looked up.
  state.terms.remove(source)
  terms.save(edit state, source, Term { ..term, merged_ids, successors: [] })
  groups.check_above(state, [source])
  proof if before.is_valid() { groups.checked_groups_suffice(before, state, [source]) }
}

// Puts a split term back in use, which takes its items off the queue.
fn reopen(edit state: State, source: TermId) {
  claim state.terms.differs_only_at(old state.terms, source)
  claim state.has_term(source) and not state.was_split(source)
  claim every item: Text {
    every term: TermId {
      state.has_tag(item, term) == (old state).has_tag(item, term)
        and state.is_queued(item, term) == ((old state).is_queued(item, term) and term != source)
    }
  }

  state.terms.put(source, Term { ..terms.get(state, source), successors: [] })
  waiting = matching.items_tagged(state, source)
  for done, item in waiting {
    invariant every each: Text {
      every term: TermId {
        state.has_tag(each, term) == (old state).has_tag(each, term)
          and state.is_queued(each, term)
            == ((old state).is_queued(each, term)
              and not (term == source and waiting[..done].has(each)))
      }
    }

    state.tags.put((item, source), Tag {})
  }
}

fn absorb(edit state: State, part: TermId, source: TermId) {
  require part != source
  spec before = old state
  spec is_done =
    succeeds and before.is_consistent() and before.has_term(source) and not before.was_split(source)

  claim if succeeds {
    merging.tags_moved(before, state, part, source)
      and merging.searches_moved(before, state, part, source)
  }

  claim if succeeds {
    state.was_split(source) == before.was_split(source) and every term: TermId {
      state.has_term(term) == (before.has_term(term) and term != part)
    }
  }

  claim if is_done {
    state.is_consistent() and groups.adds_only_to(before, state, [source])
  }

  merging.move_references(edit state, part, source)
  state.terms.remove(part)
  proof if before.is_consistent() and before.has_term(source) and not before.was_split(source) {
    hierarchy.under_is_reflexive(before.hierarchy)
    prove not before.hierarchy.has_link(part, part)
    prove state.tags_are_sound()
    prove state.links_are_sound()
    prove state.members_exist()
    prove state.successors_exist()
    prove state.searched_terms_exist()
  }
}

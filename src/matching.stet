// Which items a search finds.
import ./hierarchy { TermId }
import ./state { Query, State }

// Whether `tag` is this term or lies beneath it. A split term stands for its successors too.
pub spec fn is_covered(state: State, tag: TermId, term: TermId) -> Bool {
  any sense: TermId {
    state.stands_for(term, sense) and state.hierarchy.is_under(tag, sense)
  }
}

pub spec fn counts_under(state: State, item: Text, term: TermId) -> Bool {
  any tag: TermId { state.has_tag(item, tag) and is_covered(state, tag, term) }
}

// Whether a search for `broader` finds every item that a search for `term` does.
pub spec fn finds_all_of(state: State, broader: TermId, term: TermId) -> Bool {
  every item: Text {
    if counts_under(state, item, term) { counts_under(state, item, broader) }
  }
}

// Whether each term that `term` was split into is `broader` or lies beneath it.
pub spec fn is_over_successors(state: State, broader: TermId, term: TermId) -> Bool {
  every successor: TermId {
    if state.has_successor(term, successor) { state.hierarchy.is_under(successor, broader) }
  }
}

pub proof fn parents_find_all(state: State, term: TermId, parents: [TermId]) {
  require every parent in parents {
    state.hierarchy.has_link(term, parent) and is_over_successors(state, parent, term)
  }

  claim every parent in parents { finds_all_of(state, parent, term) } by {
    prove every tag: TermId {
      every sense: TermId {
        if state.stands_for(term, sense) and state.hierarchy.is_under(tag, sense) {
          is_covered(state, tag, parent)
        }
      }
    } by {
      hierarchy.under_is_transitive(state.hierarchy, tag, sense, parent)
    }
  }
}

// A query that asks for no term starts from every item.
pub spec fn is_match(state: State, query: Query, item: Text) -> Bool {
  (state.items.row(item) is not none or query.all_of.size + query.any_of.size > 0)
    and (every term in query.all_of { counts_under(state, item, term) })
    and (query.any_of.size == 0 or any term in query.any_of { counts_under(state, item, term) })
    and not (any term in query.none_of { counts_under(state, item, term) })
}

pub fn items_tagged(state: State, term: TermId) -> List<Text> {
  claim every item: Text { result.has(item) == state.has_tag(item, term) }
  claim result.all_distinct(item => item)

  state.tags.all_with_key(it => it.term, term).keys().map(key => key.0)
}

pub fn tags_under(state: State, terms: [TermId]) -> Set<TermId> {
  claim every tag: TermId {
    result.has(tag) == any term in terms { is_covered(state, tag, term) }
  }

  state.hierarchy.beneath(state.with_successors(terms).keys())
}

// Returns the items that count under any of these terms.
pub fn items_under(state: State, terms: [TermId]) -> Set<Text> {
  claim every item: Text {
    result.has(item) == any term in terms { counts_under(state, item, term) }
  }

  tags = tags_under(state, terms).keys()
  var found = Set<Text>()
  for done, tag in tags {
    invariant every item: Text {
      found.has(item) == any each in tags[..done] { state.has_tag(item, each) }
    }

    found.extend(items_tagged(state, tag))
  }

  found
}

pub spec fn is_ascending(ids: [Text]) -> Bool {
  every j in 0..ids.size {
    every i in 0..j { ids[i] < ids[j] }
  }
}

// Returns the ids of the items that match, oldest first.
pub fn find(state: State, query: Query) -> List<Text> {
  // Each is listed exactly once, however many of its tags or paths lead to the query's terms.
  claim every item: Text { result.has(item) == is_match(state, query, item) }
  claim result.all_distinct(item => item)

  // Ids sort by age, and pages rely on this order.
  claim is_ascending(result)

  // The search starts from its first term's items, so that it needn't visit the whole library.
  var found = if query.all_of.first() is some(first) {
    items_under(state, [first])
  } else if not query.any_of.is_empty() {
    items_under(state, query.any_of)
  } else {
    Set.of(state.items.all().keys())
  }

  spec started = found
  for done, term in query.all_of {
    invariant every item: Text {
      found.has(item)
        == (started.has(item)
          and every each in query.all_of[..done] { counts_under(state, item, each) })
    }

    if done > 0 { found.retain_all(items_under(state, [term])) }
  }

  if not query.all_of.is_empty() and not query.any_of.is_empty() {
    found.retain_all(items_under(state, query.any_of))
  }

  found.remove_all(items_under(state, query.none_of))
  found.keys().sorted()
}

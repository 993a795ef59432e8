// What a split does to each table, and why searches then find the same items.
part of splitting

spec fn places_children(links: Hierarchy, source: TermId, placements: [List<TermId>]) -> Bool {
  every child: TermId {
    links.has_link(child, source) == any placed in placements { placed.has(child) }
  }
}

spec fn links_split(before: Hierarchy, after: Hierarchy, source: TermId, ids: [TermId]) -> Bool {
  (every low: TermId {
    every high: TermId {
      if (before.has_link(low, high) and high != source)
          or (ids.has(low) and before.has_link(source, high)) {
        after.has_link(low, high)
      } else {
        if after.has_link(low, high) { ids.has(high) and before.has_link(low, source) }
      }
    }
  })
    and every child: TermId {
      if before.has_link(child, source) {
        any id in ids { after.has_link(child, id) }
      }
    }
}

spec fn memberships_split(before: State, after: State, source: TermId, ids: [TermId]) -> Bool {
  every group: GroupKey {
    every term: TermId {
      after.has_member(group, term)
        == (before.has_member(group, term) or (ids.has(term) and before.has_member(group, source)))
    }
  }
}

spec fn terms_split(before: State, after: State, source: TermId, ids: [TermId]) -> Bool {
  (every id in ids { not before.has_term(id) })
    and (every term: TermId {
      after.has_term(term) == (before.has_term(term) or ids.has(term))
    })
    and every term: TermId {
      every successor: TermId {
        after.has_successor(term, successor)
          == (before.has_successor(term, successor)
            or (ids.has(successor) and before.stands_for(term, source)))
      }
    }
}

spec fn is_split(before: State, after: State, source: TermId, ids: [TermId]) -> Bool {
  before.is_consistent()
    and before.has_term(source)
    and identical(after.items, before.items)
    and terms_split(before, after, source, ids)
    and links_split(before.hierarchy, after.hierarchy, source, ids)
    and sorting.tags_split(before, after, source, ids)
}

// The term that this one was before the split.
spec fn origin(term: TermId, source: TermId, ids: [TermId]) -> TermId {
  if ids.has(term) { source } else { term }
}

spec fn is_under_heir(
  links: Hierarchy,
  source: TermId,
  ids: [TermId],
  low: TermId,
  high: TermId,
) -> Bool {
  links.is_under(low, high) or (high == source and any id in ids { links.is_under(low, id) })
}

spec fn are_unlinked(links: Hierarchy, ids: [TermId]) -> Bool {
  every low: TermId {
    every high: TermId {
      if links.has_link(low, high) { not ids.has(low) and not ids.has(high) }
    }
  }
}

proof fn path_was_there(
  before: Hierarchy,
  after: Hierarchy,
  source: TermId,
  ids: [TermId],
  low: TermId,
  high: TermId,
) {
  require links_split(before, after, source, ids),
    are_unlinked(before, ids),
    after.is_under(low, high)
  claim before.is_under(origin(low, source, ids), origin(high, source, ids))

  hierarchy.under_follows_links(before)

  // Each link was there before, if every new term is read as the old one.
  prove every from: TermId {
    every to: TermId {
      if after.has_link(from, to) {
        before.has_link(origin(from, source, ids), origin(to, source, ids))
      }
    }
  }

  hierarchy.holds_above(
    after,
    low,
    high,
    term => before.is_under(origin(low, source, ids), origin(term, source, ids)),
  )
}

proof fn path_is_kept(
  before: Hierarchy,
  after: Hierarchy,
  source: TermId,
  ids: [TermId],
  low: TermId,
  high: TermId,
) {
  require links_split(before, after, source, ids), not before.has_link(source, source)
  require before.is_under(origin(low, source, ids), high)
  claim is_under_heir(after, source, ids, low, high)

  hierarchy.under_follows_links(after)
  prove every from: TermId {
    every to: TermId {
      if is_under_heir(after, source, ids, low, from) and before.has_link(from, to) {
        is_under_heir(after, source, ids, low, to)
      }
    }
  }

  hierarchy.holds_above(
    before,
    origin(low, source, ids),
    high,
    term => is_under_heir(after, source, ids, low, term),
  )
}

proof fn cover_after_split(
  before: State,
  after: State,
  source: TermId,
  ids: [TermId],
  tag: TermId,
  term: TermId,
) {
  require is_split(before, after, source, ids), before.has_term(term)
  claim matching.is_covered(after, tag, term)
    == matching.is_covered(before, origin(tag, source, ids), term)

  hierarchy.under_is_reflexive(before.hierarchy)
  prove are_unlinked(before.hierarchy, ids)
  prove every sense: TermId {
    if after.stands_for(term, sense) and after.hierarchy.is_under(tag, sense) {
      matching.is_covered(before, origin(tag, source, ids), term)
    }
  } by {
    path_was_there(before.hierarchy, after.hierarchy, source, ids, tag, sense)
  }

  prove every sense: TermId {
    if before.stands_for(term, sense)
        and before.hierarchy.is_under(origin(tag, source, ids), sense) {
      matching.is_covered(after, tag, term)
    }
  } by {
    path_is_kept(before.hierarchy, after.hierarchy, source, ids, tag, sense)
    prove after.stands_for(term, sense)
  }
}

proof fn count_after_split(
  before: State,
  after: State,
  source: TermId,
  ids: [TermId],
  item: Text,
  term: TermId,
) {
  require is_split(before, after, source, ids), before.has_term(term)
  claim matching.counts_under(after, item, term) == matching.counts_under(before, item, term)

  prove sorting.item_split(before, after, source, ids, item)
  prove every tag: TermId {
    if after.has_tag(item, tag) and matching.is_covered(after, tag, term) {
      matching.counts_under(before, item, term)
    }
  } by {
    cover_after_split(before, after, source, ids, tag, term)
  }

  prove every tag: TermId {
    if before.has_tag(item, tag) and matching.is_covered(before, tag, term) {
      matching.counts_under(after, item, term)
    }
  } by {
    prove not ids.has(tag)
    cover_after_split(before, after, source, ids, tag, term)
    if not after.has_tag(item, tag) {
      prove every id in ids { matching.is_covered(after, id, term) } by {
        cover_after_split(before, after, source, ids, id, term)
      }
    }
  }
}

proof fn split_keeps_results(before: State, after: State, source: TermId, ids: [TermId]) {
  require is_split(before, after, source, ids)
  claim every query: Query {
    every item: Text {
      if before.has_terms_of(query) {
        matching.is_match(after, query, item) == matching.is_match(before, query, item)
      }
    }
  } by {
    prove every term: TermId {
      if query.names(term) {
        matching.counts_under(after, item, term) == matching.counts_under(before, item, term)
      }
    } by {
      count_after_split(before, after, source, ids, item, term)
    }
  }
}

proof fn split_stays_consistent(before: State, after: State, source: TermId, ids: [TermId]) {
  require is_split(before, after, source, ids), ids.size > 0, not before.was_split(source)
  claim after.tags_are_sound() and after.links_are_sound()

  hierarchy.under_is_reflexive(before.hierarchy)
  prove every term: TermId {
    after.was_split(term) == (before.was_split(term) or term == source)
  } by {
    if after.terms.row(term) is some(now) and now.successors.size > 0 {
      prove after.has_successor(term, now.successors[0])
    }
  }
}

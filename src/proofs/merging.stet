// What a merge does to each table, and why searches then keep their meaning.
part of merging

spec fn heir(term: TermId, source: TermId, target: TermId) -> TermId {
  if term == source { target } else { term }
}

pub spec fn links_moved(
  before: Hierarchy,
  after: Hierarchy,
  source: TermId,
  target: TermId,
) -> Bool {
  every low: TermId {
    every high: TermId {
      after.has_link(low, high)
        == (low != source
          and high != source
          and (before.has_link(low, high)
            or (low == target and high != target and before.has_link(source, high))
            or (high == target and low != target and before.has_link(low, source))))
    }
  }
}

pub spec fn tags_moved(before: State, after: State, source: TermId, target: TermId) -> Bool {
  every item: Text {
    every term: TermId {
      after.has_tag(item, term)
        == (term != source
          and (before.has_tag(item, term) or (term == target and before.has_tag(item, source))))
    }
  }
}

pub spec fn memberships_moved(before: State, after: State, source: TermId, target: TermId) -> Bool {
  every group: GroupKey {
    every term: TermId {
      after.has_member(group, term)
        == (term != source
          and (before.has_member(group, term)
            or (term == target and before.has_member(group, source))))
    }
  }
}

pub spec fn successions_moved(before: State, after: State, source: TermId, target: TermId) -> Bool {
  (every earlier: TermId { after.was_split(earlier) == before.was_split(earlier) })
    and every earlier: TermId {
      every term: TermId {
        after.has_successor(earlier, term)
          == (term != source
            and (before.has_successor(earlier, term)
              or (term == target and before.has_successor(earlier, source))))
      }
    }
}

spec fn list_moved(was: [TermId], now: [TermId], source: TermId, target: TermId) -> Bool {
  every term: TermId {
    now.has(term) == (term != source and (was.has(term) or (term == target and was.has(source))))
  }
}

spec fn query_moved(was: Query, now: Query, source: TermId, target: TermId) -> Bool {
  list_moved(was.all_of, now.all_of, source, target)
    and list_moved(was.any_of, now.any_of, source, target)
    and list_moved(was.none_of, now.none_of, source, target)
}

spec fn search_moved(was: SavedSearch?, now: SavedSearch?, source: TermId, target: TermId) -> Bool {
  if was is some(earlier) {
    now is some(later)
      and later.name == earlier.name
      and query_moved(earlier.query, later.query, source, target)
  } else {
    now is none
  }
}

pub spec fn searches_moved(before: State, after: State, source: TermId, target: TermId) -> Bool {
  every key: (Text, Text) {
    search_moved(before.searches.row(key), after.searches.row(key), source, target)
  }
}

spec fn is_merge(before: State, after: State, source: TermId, target: TermId) -> Bool {
  source != target
    and not before.was_split(source)
    and not before.was_split(target)
    and identical(after.items, before.items)
    and links_moved(before.hierarchy, after.hierarchy, source, target)
    and tags_moved(before, after, source, target)
    and memberships_moved(before, after, source, target)
    and successions_moved(before, after, source, target)
    and searches_moved(before, after, source, target)
}

// Whether `low` would be under `high` if `a` and `b` were one term.
spec fn is_under_if_same(h: Hierarchy, a: TermId, b: TermId, low: TermId, high: TermId) -> Bool {
  h.is_under(low, high)
    or ((h.is_under(low, a) or h.is_under(low, b)) and (h.is_under(a, high) or h.is_under(b, high)))
}

proof fn path_survives(
  before: Hierarchy,
  after: Hierarchy,
  source: TermId,
  target: TermId,
  low: TermId,
  high: TermId,
) {
  require source != target, links_moved(before, after, source, target)
  claim if before.is_under(low, high) {
    after.is_under(heir(low, source, target), heir(high, source, target))
  }

  hierarchy.under_follows_links(after)
  if before.is_under(low, high) {
    hierarchy.holds_above(
      before,
      low,
      high,
      term => after.is_under(heir(low, source, target), heir(term, source, target)),
    )
  }
}

proof fn paths_after_merge(
  before: Hierarchy,
  after: Hierarchy,
  source: TermId,
  target: TermId,
  low: TermId,
  high: TermId,
) {
  require source != target, links_moved(before, after, source, target)
  claim after.is_under(heir(low, source, target), heir(high, source, target))
    == is_under_if_same(before, source, target, low, high)

  (bottom, top) = (heir(low, source, target), heir(high, source, target))
  if after.is_under(bottom, top) {
    hierarchy.under_follows_links(before)
    hierarchy.holds_above(
      after,
      bottom,
      top,
      term => is_under_if_same(before, source, target, low, term),
    )
  } else {
    path_survives(before, after, source, target, low, high)
    path_survives(before, after, source, target, low, source)
    path_survives(before, after, source, target, low, target)

    // A path may go on from either term.
    path_survives(before, after, source, target, source, high)
    path_survives(before, after, source, target, target, high)
    if after.is_under(bottom, target) and after.is_under(target, top) {
      hierarchy.under_is_transitive(after, bottom, target, top)
    }
  }
}

proof fn cover_after_merge(
  before: State,
  after: State,
  source: TermId,
  target: TermId,
  tag: TermId,
  term: TermId,
) {
  require source != target, not before.was_split(source), not before.was_split(target)
  require links_moved(before.hierarchy, after.hierarchy, source, target),
    successions_moved(before, after, source, target)
  claim matching.is_covered(after, heir(tag, source, target), heir(term, source, target))
    == (matching.is_covered(before, tag, term)
      or ((matching.is_covered(before, source, term) or matching.is_covered(before, target, term))
        and (matching.is_covered(before, tag, source) or matching.is_covered(before, tag, target))))

  (new_tag, new_term) = (heir(tag, source, target), heir(term, source, target))
  prove every sense: TermId {
    if before.stands_for(term, sense)
        and is_under_if_same(before.hierarchy, source, target, tag, sense) {
      matching.is_covered(after, new_tag, new_term)
    }
  } by {
    paths_after_merge(before.hierarchy, after.hierarchy, source, target, tag, sense)
  }

  prove every sense: TermId {
    if after.stands_for(new_term, sense) and after.hierarchy.is_under(new_tag, sense) {
      any earlier: TermId {
        before.stands_for(term, earlier)
          and is_under_if_same(before.hierarchy, source, target, tag, earlier)
      }
    }
  } by {
    paths_after_merge(before.hierarchy, after.hierarchy, source, target, tag, source)
  }
}

proof fn count_after_merge(
  before: State,
  after: State,
  source: TermId,
  target: TermId,
  item: Text,
  term: TermId,
) {
  require is_merge(before, after, source, target)
  claim matching.counts_under(after, item, heir(term, source, target))
    == counts_if_same(before, source, target, item, term)

  new_term = heir(term, source, target)
  is_reached =
    matching.is_covered(before, source, term) or matching.is_covered(before, target, term)
  prove every tag: TermId {
    if before.has_tag(item, tag)
        and (matching.is_covered(before, tag, term)
          or (is_reached
            and (matching.is_covered(before, tag, source)
              or matching.is_covered(before, tag, target)))) {
      matching.counts_under(after, item, new_term)
    }
  } by {
    cover_after_merge(before, after, source, target, tag, term)
  }

  prove every tag: TermId {
    if after.has_tag(item, tag) and matching.is_covered(after, tag, new_term) {
      counts_if_same(before, source, target, item, term)
    }
  } by {
    earlier = if before.has_tag(item, tag) { tag } else { source }
    cover_after_merge(before, after, source, target, earlier, term)
  }
}

proof fn list_after_merge(
  before: State,
  after: State,
  source: TermId,
  target: TermId,
  was: [TermId],
  now: [TermId],
  item: Text,
) {
  require is_merge(before, after, source, target), list_moved(was, now, source, target)
  claim (now.size == 0) == (was.size == 0)
  claim (every term in now { matching.counts_under(after, item, term) })
    == every term in was { counts_if_same(before, source, target, item, term) }
  claim (any term in now { matching.counts_under(after, item, term) })
    == any term in was { counts_if_same(before, source, target, item, term) }

  prove every term in was {
    now.has(heir(term, source, target))
      and matching.counts_under(after, item, heir(term, source, target))
        == counts_if_same(before, source, target, item, term)
  } by {
    count_after_merge(before, after, source, target, item, term)
  }

  prove every term in now {
    any earlier in was {
      matching.counts_under(after, item, term)
        == counts_if_same(before, source, target, item, earlier)
    }
  }
}

proof fn match_after_merge(
  before: State,
  after: State,
  source: TermId,
  target: TermId,
  was: Query,
  now: Query,
) {
  require is_merge(before, after, source, target), query_moved(was, now, source, target)
  claim every item: Text {
    matching.is_match(after, now, item) == matches_if_same(before, source, target, was, item)
  } by {
    list_after_merge(before, after, source, target, was.all_of, now.all_of, item)
    list_after_merge(before, after, source, target, was.any_of, now.any_of, item)
    list_after_merge(before, after, source, target, was.none_of, now.none_of, item)
  }
}

proof fn merge_keeps_meaning(before: State, after: State, source: TermId, target: TermId) {
  require is_merge(before, after, source, target)
  claim every item: Text {
    matching.counts_under(after, item, target)
      == (matching.counts_under(before, item, source)
        or matching.counts_under(before, item, target))
  } by {
    count_after_merge(before, after, source, target, item, target)
    hierarchy.under_is_reflexive(before.hierarchy)
  }

  claim every item: Text {
    every term: TermId {
      if term != source and matching.counts_under(before, item, term) {
        matching.counts_under(after, item, term)
      }
    }
  } by {
    count_after_merge(before, after, source, target, item, term)
  }

  claim every key: (Text, Text) {
    if before.searches.row(key) is some(was) {
      after.searches.row(key) is some(now) and now.name == was.name and every item: Text {
        matching.is_match(after, now.query, item)
          == matches_if_same(before, source, target, was.query, item)
      }
    }
  } by {
    if before.searches.row(key) is some(earlier) and after.searches.row(key) is some(later) {
      match_after_merge(before, after, source, target, earlier.query, later.query)
    }
  }
}

// Lemmas about chains of links, for the claims in hierarchy.stet.
part of hierarchy

pub proof fn under_is_reflexive(h: Hierarchy) {
  claim every term: TermId { h.is_under(term, term) } by {
    prove h.leads_up(Chain { terms: [term] }, term, term)
  }
}

pub proof fn link_at_top(h: Hierarchy, low: TermId, middle: TermId, high: TermId) {
  require h.is_under(low, middle), h.has_link(middle, high)
  claim h.is_under(low, high)

  prove every chain: Chain {
    if h.leads_up(chain, low, middle) { h.is_under(low, high) }
  } by {
    prove h.leads_up(Chain { terms: chain.terms + [high] }, low, high)
  }
}

proof fn link_at_bottom(h: Hierarchy, low: TermId, middle: TermId, high: TermId) {
  require h.has_link(low, middle), h.is_under(middle, high)
  claim h.is_under(low, high)

  prove every chain: Chain {
    if h.leads_up(chain, middle, high) { h.is_under(low, high) }
  } by {
    prove h.leads_up(Chain { terms: [low] + chain.terms }, low, high)
  }
}

// What's true of a term, and is passed up by every link, is true of all its ancestors. This is
// the one induction along a chain, and the lemmas below use it.
pub proof fn holds_above(h: Hierarchy, low: TermId, high: TermId, holds: fn(TermId) -> Bool) {
  require h.is_under(low, high), holds(low)
  require every from: TermId {
    every to: TermId {
      if holds(from) and h.has_link(from, to) { holds(to) }
    }
  }

  claim holds(high)

  prove every chain: Chain {
    if h.leads_up(chain, low, high) { holds(high) }
  } by {
    holds_along(h, chain, low, high, chain.terms.size - 1, holds)
  }
}

proof fn holds_along(
  h: Hierarchy,
  chain: Chain,
  low: TermId,
  high: TermId,
  at: Int,
  holds: fn(TermId) -> Bool,
) {
  require h.leads_up(chain, low, high), holds(low), 0 <= at < chain.terms.size
  require every from: TermId {
    every to: TermId {
      if holds(from) and h.has_link(from, to) { holds(to) }
    }
  }

  claim holds(chain.terms[at])

  if at > 0 { holds_along(h, chain, low, high, at - 1, holds) }
}

pub proof fn under_follows_links(h: Hierarchy) {
  claim every term: TermId { h.is_under(term, term) }
  claim every low: TermId {
    every middle: TermId {
      every high: TermId {
        if h.is_under(low, middle) and h.has_link(middle, high) { h.is_under(low, high) }
      }
    }
  } by {
    link_at_top(h, low, middle, high)
  }

  under_is_reflexive(h)
}

proof fn steps_extend_reach(h: Hierarchy, direction: Direction, term: TermId) {
  claim every start: TermId {
    every next: TermId {
      if h.reaches(direction, start, term) and h.is_step(direction, term, next) {
        h.reaches(direction, start, next)
      }
    }
  } by {
    if direction is :up {
      link_at_top(h, start, term, next)
    } else {
      link_at_bottom(h, next, term, start)
    }
  }
}

spec fn is_closed(h: Hierarchy, direction: Direction, set: Set<TermId>) -> Bool {
  every from: TermId {
    every to: TermId {
      if set.has(from) and h.is_step(direction, from, to) { set.has(to) }
    }
  }
}

proof fn closed_set_has_all_reached(h: Hierarchy, direction: Direction, set: Set<TermId>) {
  require is_closed(h, direction, set)
  claim every from: TermId {
    every to: TermId {
      if set.has(from) and h.reaches(direction, from, to) { set.has(to) }
    }
  } by {
    if direction is :up {
      // Being in the set is passed up by every link.
      holds_above(h, from, to, term => set.has(term))
    } else {
      // Here it's being outside the set that's passed up.
      holds_above(h, to, from, term => set.has(to) or not set.has(term))
    }
  }
}

spec fn adds_link(before: Hierarchy, after: Hierarchy, narrower: TermId, broader: TermId) -> Bool {
  every low: TermId {
    every high: TermId {
      if after.has_link(low, high) {
        before.has_link(low, high) or (low == narrower and high == broader)
      }
    }
  }
}

pub proof fn under_is_transitive(h: Hierarchy, low: TermId, middle: TermId, high: TermId) {
  require h.is_under(low, middle), h.is_under(middle, high)
  claim h.is_under(low, high)

  under_follows_links(h)
  holds_above(h, middle, high, term => h.is_under(low, term))
}

// A cycle through the new link would have to come back from `broader` to `narrower` by old links.
proof fn one_more_link_keeps_acyclic(
  before: Hierarchy,
  after: Hierarchy,
  narrower: TermId,
  broader: TermId,
) {
  require adds_link(before, after, narrower, broader), not before.is_under(broader, narrower)
  claim if before.is_acyclic() { after.is_acyclic() }

  prove every low: TermId {
    every high: TermId {
      if before.is_acyclic() and after.has_link(low, high) and after.is_under(high, low) { false }
    }
  } by {
    // A path either keeps to the old links, or takes the new one on its way.
    under_follows_links(before)
    holds_above(
      after,
      high,
      low,
      term => before.is_under(high, term)
        or (before.is_under(high, narrower) and before.is_under(broader, term)),
    )

    if before.has_link(low, high)
        and before.is_under(broader, low)
        and before.is_under(high, narrower) {
      link_at_top(before, broader, low, high)

      // The cycle's old links join up into a chain from `broader` to `narrower`.
      under_is_transitive(before, broader, high, narrower)
    }
  }
}

// If only this term's own links are new, then any new path passes through it.
pub proof fn new_paths_pass_through(before: Hierarchy, after: Hierarchy, term: TermId) {
  require every low: TermId {
    every high: TermId {
      if after.has_link(low, high) { low == term or before.has_link(low, high) }
    }
  }

  claim every low: TermId {
    every high: TermId {
      if after.is_under(low, high) {
        before.is_under(low, high) or (before.is_under(low, term) and after.is_under(term, high))
      }
    }
  } by {
    under_follows_links(before)
    under_follows_links(after)
    holds_above(
      after,
      low,
      high,
      each => before.is_under(low, each)
        or (before.is_under(low, term) and after.is_under(term, each)),
    )
  }
}

pub proof fn unlinking_adds_no_path(before: Hierarchy, after: Hierarchy) {
  require every low: TermId {
    every high: TermId {
      if after.has_link(low, high) { before.has_link(low, high) }
    }
  }

  claim every low: TermId {
    every high: TermId {
      if after.is_under(low, high) { before.is_under(low, high) }
    }
  }
}

pub proof fn nothing_is_under_leaf(h: Hierarchy, leaf: TermId) {
  require every low: TermId { not h.has_link(low, leaf) }
  claim every low: TermId {
    if h.is_under(low, leaf) { low == leaf }
  }
}

// As much of what an undo does to each table as it takes to show that the library stays valid.
part of unmerging

// Each new link is the source's, and stands in for one of the target's or leads to the target.
spec fn links_shared(before: Hierarchy, after: Hierarchy, source: TermId, target: TermId) -> Bool {
  every low: TermId {
    every high: TermId {
      if after.has_link(low, high) {
        before.has_link(low, high)
          or (low == source and (high == target or before.has_link(target, high)))
          or (high == source and (low == target or low == source or before.has_link(low, target)))
      }
    }
  }
}

spec fn keeps_queue(before: State, after: State, source: TermId) -> Bool {
  every item: Text {
    every term: TermId {
      if after.is_queued(item, term) != before.is_queued(item, term) {
        before.is_queued(item, term) and (term == source or not after.has_tag(item, term))
      }
    }
  }
}

spec fn gains_no_other_member(before: State, after: State, source: TermId) -> Bool {
  every group: GroupKey {
    every term: TermId {
      if after.has_member(group, term) { before.has_member(group, term) or term == source }
    }
  }
}

spec fn keeps_other_successors(before: State, after: State, merger: Merger) -> Bool {
  every term: TermId {
    after.has_term(term) == before.has_term(term)
      and after.was_split(term) == before.was_split(term)
      and every other: TermId {
        other == merger.source
          or other == merger.target
          or after.has_successor(term, other) == before.has_successor(term, other)
      }
  }
}

// Why the checks in groups.stet miss no clash, though they only visit some of the groups.
part of groups

spec fn are_all_akin(state: State, taken: [TermId]) -> Bool {
  every a: TermId {
    every b: TermId {
      if taken.has(a) and taken.has(b) { state.are_akin(a, b) }
    }
  }
}

spec fn is_taken<K: Key>(taken: Map<K, List<TermId>>, key: K, member: TermId) -> Bool {
  taken.get(key) is some(list) and list.has(member)
}

spec fn has_no_clash<K: Key>(state: State, taken: Map<K, List<TermId>>) -> Bool {
  every key: K {
    if taken.get(key) is some(list) { are_all_akin(state, list) }
  }
}

spec fn is_above_any(state: State, changed: [TermId], term: TermId) -> Bool {
  any low in changed { state.hierarchy.is_under(low, term) }
}

// The term is in no more groups than it was, and no more items count under it.
spec fn gains_nothing(before: State, after: State, term: TermId) -> Bool {
  (every group: GroupKey {
    if after.has_member(group, term) { before.has_member(group, term) }
  })
    and every item: Text {
      if after.takes(item, term) { before.takes(item, term) }
    }
}

// A change only has to check the groups above the terms that gained something. Most edits should
// use `checked_groups_suffice`. This is for one that adds links and doesn't call `check_above`.
pub proof fn others_stay_obeyed(before: State, after: State, changed: [TermId]) {
  require before.obeys_groups()
  require every group: GroupKey {
    if is_affected(after, changed, group) { is_obeyed(after, group) }
  }

  require every term: TermId {
    is_above_any(after, changed, term) or gains_nothing(before, after, term)
  }

  require every group: GroupKey {
    every a: TermId {
      every b: TermId {
        if after.has_member(group, a)
            and after.has_member(group, b)
            and before.has_successor(a, b) {
          after.has_successor(a, b) or is_affected(after, changed, group)
        }
      }
    }
  }

  claim after.obeys_groups()

  // A group was either checked, or has no member that gained anything.
  prove every item: Text {
    every group: GroupKey { after.obeys_group(item, group) }
  }
}

// Each link, tag or membership that's new is of one of the `changed` terms, and no other two terms
// have stopped being akin.
pub spec fn adds_only_to(before: State, after: State, changed: [TermId]) -> Bool {
  (every low: TermId {
    every high: TermId {
      if after.hierarchy.has_link(low, high) {
        before.hierarchy.has_link(low, high) or changed.has(low) or changed.has(high)
      }
    }
  })
    and (every item: Text {
      every term: TermId {
        if after.has_tag(item, term) { before.has_tag(item, term) or changed.has(term) }
      }
    })
    and (every group: GroupKey {
      every term: TermId {
        if after.has_member(group, term) { before.has_member(group, term) or changed.has(term) }
      }
    })
    and every a: TermId {
      every b: TermId {
        if before.has_successor(a, b) and after.has_term(a) and after.has_term(b) {
          after.has_successor(a, b) or changed.has(a) or changed.has(b)
        }
      }
    }
}

// The lemma for an edit that ends with `check_above(after, changed)`.
pub proof fn checked_groups_suffice(before: State, after: State, changed: [TermId]) {
  require before.obeys_groups(), after.members_exist(), adds_only_to(before, after, changed)
  require every group: GroupKey {
    if is_affected(after, changed, group) { is_obeyed(after, group) }
  }

  claim after.obeys_groups()

  hierarchy.under_follows_links(before.hierarchy)
  hierarchy.under_follows_links(after.hierarchy)

  // A path that's new passes through a changed term.
  prove every tag: TermId {
    every term: TermId {
      if after.hierarchy.is_under(tag, term) {
        (not changed.has(tag) and before.hierarchy.is_under(tag, term))
          or is_above_any(after, changed, term)
      }
    }
  } by {
    hierarchy.holds_above(
      after.hierarchy,
      tag,
      term,
      each => (not changed.has(tag) and before.hierarchy.is_under(tag, each))
        or is_above_any(after, changed, each),
    )
  }

  others_stay_obeyed(before, after, changed)
}

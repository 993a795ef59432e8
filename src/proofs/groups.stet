// What the checks in groups.stet know of the members that they have met so far.
part of groups

spec fn are_all_akin(state: State, taken: [TermId]) -> Bool {
  every a: TermId {
    every b: TermId {
      if taken.has(a) and taken.has(b) { state.are_akin(a, b) }
    }
  }
}

spec fn is_taken<K: Key>(taken: Map<K, List<TermId>>, key: K, member: TermId) -> Bool {
  taken.get(key) is some(list) and list.has(member)
}

spec fn has_no_clash<K: Key>(state: State, taken: Map<K, List<TermId>>) -> Bool {
  every key: K {
    if taken.get(key) is some(list) { are_all_akin(state, list) }
  }
}

// What's true of the whole library between changes.
part of state

// Nothing refers to an item or a term that's gone, an item waits for review just when it has a
// split term, and no term is beneath a split term or itself.
pub spec fn State.is_consistent(self) -> Bool {
  @hierarchy.is_acyclic()
    and @tags_are_sound()
    and @links_are_sound()
    and @members_exist()
    and @successors_exist()
    and @searched_terms_exist()
}

pub spec fn State.tags_are_sound(self) -> Bool {
  every item: Text {
    every term: TermId {
      if @has_tag(item, term) {
        @has_item(item) and @has_term(term) and @is_queued(item, term) == @was_split(term)
      }
    }
  }
}

pub spec fn State.links_are_sound(self) -> Bool {
  every low: TermId {
    every high: TermId {
      if @hierarchy.has_link(low, high) {
        @has_term(low) and @has_term(high) and not @was_split(high)
      }
    }
  }
}

pub spec fn State.members_exist(self) -> Bool {
  every group: GroupKey {
    every term: TermId {
      if @has_member(group, term) { @has_term(term) }
    }
  }
}

pub spec fn State.successors_exist(self) -> Bool {
  every term: TermId {
    every successor: TermId {
      if @has_successor(term, successor) { @has_term(successor) }
    }
  }
}

pub spec fn State.searched_terms_exist(self) -> Bool {
  every key: (Text, Text) {
    if @searches.row(key) is some(search) { @has_terms_of(search.query) }
  }
}

pub spec fn State.has_terms_of(self, query: Query) -> Bool {
  every term: TermId {
    if query.names(term) { @has_term(term) }
  }
}

pub spec fn State.is_unused(self, term: TermId) -> Bool {
  (every item: Text { not @has_tag(item, term) })
    and (every key: (Text, Text) {
      not (@searches.row(key) is some(search) and search.query.names(term))
    })
    and (every group: GroupKey { not @has_member(group, term) })
    and every other: TermId {
      not @has_successor(other, term)
        and not @hierarchy.has_link(other, term)
        and not @hierarchy.has_link(term, other)
    }
}

// Whether the item has this term, or one beneath it.
pub spec fn State.takes(self, item: Text, term: TermId) -> Bool {
  any tag: TermId { @has_tag(item, tag) and @hierarchy.is_under(tag, term) }
}

// Whether these are the same term, or one was split into the other.
pub spec fn State.are_akin(self, a: TermId, b: TermId) -> Bool {
  a == b or @has_successor(a, b) or @has_successor(b, a)
}

pub spec fn State.obeys_group(self, item: Text, group: GroupKey) -> Bool {
  every a: TermId {
    every b: TermId {
      if @has_member(group, a) and @has_member(group, b) and @takes(item, a) and @takes(item, b) {
        @are_akin(a, b)
      }
    }
  }
}

// No item has two terms from one group.
pub spec fn State.obeys_groups(self) -> Bool {
  every item: Text {
    every group: GroupKey { @obeys_group(item, group) }
  }
}

pub spec fn State.is_valid(self) -> Bool { @is_consistent() and @obeys_groups() }

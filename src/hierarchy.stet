// Which terms are broader than which. Terms are known here only by their ids. The links are
// private, so `link` is the only way to add one, and it refuses any that would close a cycle.
import error
import server/store

part proofs/hierarchy

pub data TermId { text: Text }
pub TermId is Ordered

data Link {}
data LinkIndexes { broader: store.Index<TermId> }

LinkIndexes is store.Indexes<(TermId, TermId), Link> {
  fn add_keys(edit self, key: (TermId, TermId), _link: Link) { @broader.add(key.1) }
}

pub type Hierarchy {
  // by the narrower term and then the broader one
  links: store.Table<(TermId, TermId), Link, store.InMemory, LinkIndexes> =
    store.Table(max_rows: 200_000),
}

pub Hierarchy is store.Tables { may edit }

pub fn Hierarchy.new() -> Hierarchy {
  claim result.is_acyclic()

  Hierarchy {}
}

pub spec fn Hierarchy.has_link(self, narrower: TermId, broader: TermId) -> Bool {
  @links.row((narrower, broader)) is not none
}

pub spec data Chain { terms: List<TermId> }

// Whether the chain leads up from `low` to `high`, a link at a time.
pub spec fn Hierarchy.leads_up(self, chain: Chain, low: TermId, high: TermId) -> Bool {
  chain.terms.size > 0
    and chain.terms[0] == low
    and chain.terms[chain.terms.size - 1] == high
    and every i in 1..chain.terms.size { @has_link(chain.terms[i - 1], chain.terms[i]) }
}

// Whether `low` is `high`, or lies any number of links beneath it.
pub spec fn Hierarchy.is_under(self, low: TermId, high: TermId) -> Bool {
  any chain: Chain { @leads_up(chain, low, high) }
}

// No term is its own ancestor.
pub spec fn Hierarchy.is_acyclic(self) -> Bool {
  every narrower: TermId {
    every broader: TermId {
      if @has_link(narrower, broader) { not @is_under(broader, narrower) }
    }
  }
}

pub fn Hierarchy.broader(self, term: TermId) -> List<TermId> {
  claim every other: TermId { result.has(other) == @has_link(term, other) }

  @links.all().under(term).keys().map(key => key.1)
}

pub fn Hierarchy.narrower(self, term: TermId) -> List<TermId> {
  claim every other: TermId { result.has(other) == @has_link(other, term) }

  @links.all_with_key(it => it.broader, term).keys().map(key => key.0)
}

// Returns these terms and all of their ancestors.
pub fn Hierarchy.above(self, terms: [TermId]) -> Set<TermId> {
  claim every high: TermId {
    result.has(high) == any low in terms { @is_under(low, high) }
  }

  @walk(:up, terms)
}

// Returns these terms and all that lie beneath them.
pub fn Hierarchy.beneath(self, terms: [TermId]) -> Set<TermId> {
  claim every low: TermId {
    result.has(low) == any high in terms { @is_under(low, high) }
  }

  @walk(:down, terms)
}

type Direction = up | down

spec fn Hierarchy.is_step(self, direction: Direction, from: TermId, to: TermId) -> Bool {
  if direction is :up { @has_link(from, to) } else { @has_link(to, from) }
}

spec fn Hierarchy.reaches(self, direction: Direction, from: TermId, to: TermId) -> Bool {
  if direction is :up { @is_under(from, to) } else { @is_under(to, from) }
}

// Visits each term once, however many paths lead to it.
fn Hierarchy.walk(self, direction: Direction, starts: [TermId]) -> Set<TermId> {
  claim every term: TermId {
    result.has(term) == any start in starts { @reaches(direction, start, term) }
  }

  var found = Set.of(starts), waiting = copy starts
  proof under_is_reflexive(self)
  while waiting.pop() is some(term) {
    invariant every start in starts { found.has(start) }
    invariant every each in waiting { found.has(each) }
    invariant every each: TermId {
      if found.has(each) {
        any start in starts { @reaches(direction, start, each) }
      }
    }

    invariant every from: TermId {
      every to: TermId {
        if found.has(from) and @is_step(direction, from, to) { waiting.has(from) or found.has(to) }
      }
    }

    proof steps_extend_reach(self, direction, term)
    neighbors = if direction is :up { @broader(term) } else { @narrower(term) }
    unseen = neighbors.filter(neighbor => not found.has(neighbor))
    found.extend(unseen)
    waiting.extend(unseen)
  }

  proof closed_set_has_all_reached(self, direction, found)
  found
}

// Returns false, and adds nothing, if the link would make a term its own ancestor.
pub fn Hierarchy.link(edit self, narrower: TermId, broader: TermId) -> Bool {
  claim result == not (old self).is_under(broader, narrower)
  claim if result { @has_link(narrower, broader) } else { identical(self, old self) }
  claim @links.differs_only_at(old @links, (narrower, broader))
  claim if (old self).is_acyclic() { @is_acyclic() }

  if @above([broader]).has(narrower) { return false }
  @links.put((narrower, broader), Link {})
  proof one_more_link_keeps_acyclic(old self, self, narrower, broader)
  true
}

// The store only counts the links when a change ends. This gives the same refusal sooner.
pub fn Hierarchy.check_quota(self) {
  if @links.size() > @links.max_rows {
    fail error.new_with_cause(507, "there would be too many links between terms", :full)
  }
}

pub fn Hierarchy.unlink(edit self, narrower: TermId, broader: TermId) {
  claim not @has_link(narrower, broader)
  claim @links.differs_only_at(old @links, (narrower, broader))
  claim if (old self).is_acyclic() { @is_acyclic() }

  @links.remove((narrower, broader))
}

// Removes the links from this term to its broader ones.
pub fn Hierarchy.unlink_broader(edit self, term: TermId) {
  claim every low: TermId {
    every high: TermId {
      @has_link(low, high) == ((old self).has_link(low, high) and low != term)
    }
  }

  claim if (old self).is_acyclic() { @is_acyclic() }

  parents = @broader(term)
  for done, parent in parents {
    invariant every low: TermId {
      every high: TermId {
        @has_link(low, high)
          == ((old self).has_link(low, high) and not (low == term and parents[..done].has(high)))
      }
    }

    @unlink(term, parent)
  }
}

// Removes the links to this term from its narrower ones.
pub fn Hierarchy.unlink_narrower(edit self, term: TermId) {
  claim every low: TermId {
    every high: TermId {
      @has_link(low, high) == ((old self).has_link(low, high) and high != term)
    }
  }

  claim if (old self).is_acyclic() { @is_acyclic() }

  children = @narrower(term)
  for done, child in children {
    invariant every low: TermId {
      every high: TermId {
        @has_link(low, high)
          == ((old self).has_link(low, high) and not (high == term and children[..done].has(low)))
      }
    }

    @unlink(child, term)
  }
}

// Whether `rule(narrower, broader, is_added)` holds for each link that was added or removed since
// `before`.
pub fn Hierarchy.all_changed_links(
  self,
  before: Hierarchy,
  rule: fn(TermId, TermId, Bool) -> Bool,
) -> Bool {
  @links.all_changes(
    before.links,
    ((narrower, broader), _, link) => rule(narrower, broader, link is not none),
  )
}

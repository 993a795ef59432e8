// Sorting the items of a term that's being split. Each moves to a new term, or waits for a person.
import ./conditions { Condition, Facts }
import ./groups
import ./hierarchy { Hierarchy, TermId }
import ./items
import ./matching
import ./state { Doubt, GroupKey, State, Tag }

part proofs/sorting

// Whether the split term is in a group, and the item has a tag beneath another of the new terms.
spec fn has_rival(
  before: State,
  after: Hierarchy,
  source: TermId,
  ids: [TermId],
  item: Text,
  id: TermId,
) -> Bool {
  (any group: GroupKey { before.has_member(group, source) }) and any tag: TermId {
    before.has_tag(item, tag) and any other in ids { other != id and after.is_under(tag, other) }
  }
}

// Whether the condition at `i`, and no other, fits the item.
spec fn fits_only(state: State, item: Text, conditions: [Condition], i: Int) -> Bool {
  facts_about(state, item) is some(facts)
    and every j, condition in conditions { condition.fits(facts) == (j == i) }
}

// Whether the item had the old term, the condition at `i` is the only one that fits it, and no
// group bars it from that new term.
pub spec fn belongs_to(
  before: State,
  after: Hierarchy,
  source: TermId,
  conditions: [Condition],
  ids: [TermId],
  item: Text,
  i: Int,
) -> Bool {
  opaque

  0 <= i < ids.size
    and before.has_tag(item, source)
    and fits_only(before, item, conditions, i)
    and not has_rival(before, after, source, ids, item, ids[i])
}

// If the item had `source`, it either waits under that or has one of `ids`. No other tag changes.
pub spec fn item_split(
  before: State,
  after: State,
  source: TermId,
  ids: [TermId],
  item: Text,
) -> Bool {
  after.is_queued(item, source) == after.has_tag(item, source)
    and before.has_tag(item, source)
      == (after.has_tag(item, source) or any id in ids { after.has_tag(item, id) })
    and (every id in ids {
      not after.is_queued(item, id)
        and not (after.has_tag(item, id) and after.has_tag(item, source))
    })
    and every term: TermId {
      term == source
        or ids.has(term)
        or identical(after.tags.row((item, term)), before.tags.row((item, term)))
    }
}

pub spec fn tags_split(before: State, after: State, source: TermId, ids: [TermId]) -> Bool {
  every item: Text { item_split(before, after, source, ids, item) }
}

// `ids` are the new terms, which are already linked, and each has the condition in its place.
pub fn sort_items(
  edit state: State,
  before: State,
  source: TermId,
  conditions: [Condition],
  ids: [TermId],
) {
  require conditions.size == ids.size and ids.all(id => id != source)
  proved require identical(state.tags, before.tags)
  spec are_new = before.tags_are_sound()
    and before.has_term(source)
    and ids.all_distinct(id => id)
    and every id in ids { not before.has_term(id) }

  claim if are_new { tags_split(before, state, source, ids) }
  claim if are_new {
    every item: Text {
      every i, id in ids {
        state.has_tag(item, id)
          == belongs_to(before, state.hierarchy, source, conditions, ids, item, i)
      }
    }
  }

  parts = parts_for(before, state.hierarchy, source, conditions, ids)
  give_verdicts(edit state, before, source, parts)
  proof if are_new {
    verdicts_follow_conditions(before, state, source, conditions, ids, parts)
  }
}

// One of the new terms. An item can't take it along with any of its `rivals`.
data Part { id: TermId, condition: Condition, rivals: Set<TermId> }

fn parts_for(
  before: State,
  links: Hierarchy,
  source: TermId,
  conditions: [Condition],
  ids: [TermId],
) -> List<Part> {
  require conditions.size == ids.size
  claim are_parts(before, links, source, conditions, ids, result)

  is_grouped = not groups.with_member(before, source).is_empty()
  prove is_grouped == any group: GroupKey { before.has_member(group, source) }
  List.filled_by(ids.size, i => {
    Part { id: ids[i], condition: conditions[i], rivals: rivals_of(links, ids, ids[i], is_grouped) }
  })
}

fn rivals_of(links: Hierarchy, ids: [TermId], id: TermId, is_grouped: Bool) -> Set<TermId> {
  claim every tag: TermId {
    result.has(tag)
      == (is_grouped and any other in ids { other != id and links.is_under(tag, other) })
  }

  links.beneath(ids.filter(other => is_grouped and other != id))
}

fn facts_about(state: State, item: Str) -> Facts? {
  claim if result is some(facts) {
    every tag: TermId { facts.tags.has(tag) == state.has_tag(item, tag) }
  }

  Facts.of(try state.items.get(item), items.tags(state, item))
}

// Each item is judged as it was `before` the split.
fn give_verdicts(edit state: State, before: State, source: TermId, parts: [Part]) {
  require parts.all(part => part.id != source)
  proved require identical(state.tags, before.tags)
  claim every item: Text {
    if before.has_tag(item, source) {
      is_sorted(before, state, source, parts, item)
    } else {
      has_same_tags(before, state, item)
    }
  }

  tagged = matching.items_tagged(before, source)
  for done, item in tagged {
    invariant every each: Text {
      if tagged[..done].has(each) {
        is_sorted(before, state, source, parts, each)
      } else {
        has_same_tags(before, state, each)
      }
    }

    facts = facts_about(before, item) else panic("a tag's item exists")

    prove not tagged[..done].has(item)

    // allow(slow-guard): a split has at most ten parts.
    sort_item(edit state, item, facts, source, parts)
  }
}

fn Part.is_barred(self, facts: Facts) -> Bool { facts.tags.any(tag => @rivals.has(tag)) }

spec fn is_only_fit(parts: [Part], i: Int, facts: Facts) -> Bool {
  every j, part in parts { part.condition.fits(facts) == (j == i) }
}

type Verdict = move_to(Size) | ask(Doubt)

fn decide(parts: [Part], facts: Facts) -> Verdict {
  // An item moves just when exactly one condition fits it, and no group bars it from that term.
  claim if result is :move_to(i) { i < parts.size }
  claim every i, part in parts {
    (result is :move_to(chosen) and chosen == i)
      == (is_only_fit(parts, i, facts) and not part.is_barred(facts))
  }

  var fitting = List<Size>()
  for i, part in parts {
    invariant every j in 0..i { fitting.has(j) == parts[j].condition.fits(facts) }
    invariant every j in fitting { j < i }

    if part.condition.fits(facts) { fitting.push(i) }
  }

  if fitting is [only] and not parts[only].is_barred(facts) { return :move_to(only) }
  :ask(Doubt { fitting: fitting.map(i => parts[i].id) })
}

spec fn is_chosen(parts: [Part], facts: Facts, term: TermId) -> Bool {
  any i, part in parts {
    part.id == term and is_only_fit(parts, i, facts) and not part.is_barred(facts)
  }
}

// The item has moved to the chosen term if there is one, and otherwise waits for a person. None of
// its other tags has changed.
spec fn has_verdict(
  before: State,
  after: State,
  source: TermId,
  parts: [Part],
  item: Text,
  facts: Facts,
) -> Bool {
  after.is_queued(item, source) == after.has_tag(item, source)
    and after.has_tag(item, source) == (not any term: TermId { is_chosen(parts, facts, term) })
    and every term: TermId {
      if is_chosen(parts, facts, term) {
        after.has_tag(item, term) and not after.is_queued(item, term)
      } else {
        term == source or identical(after.tags.row((item, term)), before.tags.row((item, term)))
      }
    }
}

fn sort_item(edit state: State, item: Text, facts: Facts, source: TermId, parts: [Part]) {
  require parts.all(part => part.id != source)
  claim has_verdict(old state, state, source, parts, item, facts)
  claim every other: Text { other == item or has_same_tags(old state, state, other) }

  match decide(parts, facts) {
    :move_to(i) => {
      state.tags.remove((item, source))
      state.tags.put((item, parts[i].id), Tag {})
    }
    :ask(doubt) => state.tags.put((item, source), Tag { doubt })
  }
}

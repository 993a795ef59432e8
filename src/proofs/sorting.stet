// Why giving each item its verdict sorts them all as the conditions say.
part of sorting

spec fn has_same_tags(before: State, after: State, item: Text) -> Bool {
  every term: TermId {
    identical(after.tags.row((item, term)), before.tags.row((item, term)))
  }
}

spec fn is_sorted(before: State, after: State, source: TermId, parts: [Part], item: Text) -> Bool {
  facts_about(before, item) is some(facts)
    and has_verdict(before, after, source, parts, item, facts)
}

spec fn are_parts(
  before: State,
  links: Hierarchy,
  source: TermId,
  conditions: [Condition],
  ids: [TermId],
  parts: [Part],
) -> Bool {
  parts.size == ids.size
    and parts.size == conditions.size
    and (every i, part in parts {
      part.id == ids[i] and identical(part.condition, conditions[i])
    })
    and every part in parts {
      every tag: TermId {
        part.rivals.has(tag)
          == ((any group: GroupKey { before.has_member(group, source) })
            and any other in ids { other != part.id and links.is_under(tag, other) })
      }
    }
}

proof fn choice_follows_conditions(
  before: State,
  links: Hierarchy,
  source: TermId,
  conditions: [Condition],
  ids: [TermId],
  parts: [Part],
  item: Text,
  facts: Facts,
  i: Int,
) {
  require are_parts(before, links, source, conditions, ids, parts),
    ids.all_distinct(id => id),
    0 <= i < ids.size
  require facts_about(before, item) is some(known) and identical(known, facts)
  require before.has_tag(item, source)
  claim is_chosen(parts, facts, ids[i])
    == belongs_to(before, links, source, conditions, ids, item, i)

  prove parts[i].is_barred(facts)
    == any tag: TermId { before.has_tag(item, tag) and parts[i].rivals.has(tag) }
}

proof fn verdicts_follow_conditions(
  before: State,
  after: State,
  source: TermId,
  conditions: [Condition],
  ids: [TermId],
  parts: [Part],
) {
  require are_parts(before, after.hierarchy, source, conditions, ids, parts),
    ids.all_distinct(id => id)
  require before.tags_are_sound(),
    before.has_term(source),
    every id in ids { not before.has_term(id) }
  require every item: Text {
    if before.has_tag(item, source) {
      is_sorted(before, after, source, parts, item)
    } else {
      has_same_tags(before, after, item)
    }
  }

  claim tags_split(before, after, source, ids)
  claim every item: Text {
    every i, id in ids {
      after.has_tag(item, id)
        == belongs_to(before, after.hierarchy, source, conditions, ids, item, i)
    }
  } by {
    if before.has_tag(item, source) and facts_about(before, item) is some(facts) {
      choice_follows_conditions(
        before, after.hierarchy, source, conditions, ids, parts, item, facts, i,
      )
    }
  }

  prove every item: Text { item_split(before, after, source, ids, item) } by {
    if before.has_tag(item, source) and facts_about(before, item) is some(facts) {
      prove has_verdict(before, after, source, parts, item, facts)
    }
  }
}

// The rules that every change has to pass. Routes refuse a bad request themselves, so these are for
// the day that one of them has a bug.
part of state

pub State is saved_state.Stored {
  keeps_members = true

  fn rules(before: State, after: State, edit tx: Tx) {
    // A new table won't compile until it's listed here. Give it a rule too.
    State {
      vocabularies: _,
      terms: _,
      hierarchy: _,
      groups: _,
      items: _,
      tags: _,
      searches: _,
      changes: _,
    } = after

    guard_roles(before, after, edit tx)
    guard_saved_searches(before, after, edit tx)
    guard_references(before, after, edit tx)
    guard_split_terms(before, after, edit tx)

    if not tx.skips_proof {
      // No route can make a term its own ancestor.
      proved require if before.hierarchy.is_acyclic() { after.hierarchy.is_acyclic() }

      // Nor can one leave a reference dangling, or the review queue wrong.
      proved require if before.is_consistent() { after.is_consistent() }

      // Nor give an item two terms from one group.
      proved require if before.is_valid() { after.obeys_groups() }
    }
  }
}

fn guard_roles(before: State, after: State, edit tx: Tx) {
  State { vocabularies, terms, hierarchy, groups, items, tags, changes, .. } = after

  is_curator = tx.role >= Role.curator.level
  by_curator = vocabularies.all_changes(before.vocabularies, (_, _, _) => is_curator)
    and terms.all_changes(before.terms, (_, _, _) => is_curator)
    and groups.all_changes(before.groups, (_, _, _) => is_curator)
    and hierarchy.all_changed_links(before.hierarchy, (_, _, _) => is_curator)
    and changes.all_changes(before.changes, (_, _, _) => is_curator)
  tx.guard_rule("only a curator changes a vocabulary", by_curator)

  is_contributor = tx.role >= Role.contributor.level
  by_contributor = items.all_changes(before.items, (_, _, _) => is_contributor)
    and tags.all_changes(before.tags, (_, _, _) => is_contributor)
  tx.guard_rule("only a contributor changes an item", by_contributor)
}

fn guard_saved_searches(before: State, after: State, edit tx: Tx) {
  by_owner = after.searches.all_changes(
    before.searches,
    ((owner, _), was, now) => match (was, now) {
      (_, none) => true  // Deletions have the next rule.
      (some(earlier), some(later)) if earlier.query.terms().any(id => not after.terms.has(id)) =>
        after.follows_merges(earlier, later)

      // Undoing a merge is the same, read backward.
      (some(earlier), some(later)) if later.query.terms().any(id => not before.terms.has(id)) =>
        before.follows_merges(later, earlier)
      else => owner == tx.user_id
    },
  )

  tx.guard_rule("only its owner, a merge or an undo writes a saved search", by_owner)

  may_delete = after.searches.all_changes(before.searches, ((owner, _), _, now) => {
    now is not none
      or owner == tx.user_id
      or (tx.role >= Role.admin.level and tx.members.get(owner)?.role == Role.no_access.level)
  })

  kept = tx.keeps_rule(
    "only its owner deletes a saved search, or an admin once they've left",
    may_delete,
  )
  proved require kept
}

// Whether `now` is `was` with each term that's gone replaced by the one that it was merged into.
fn State.follows_merges(self, was: SavedSearch, now: SavedSearch) -> Bool {
  now.name == was.name
    and Set.of(now.query.all_of) == @heirs_of(was.query.all_of)
    and Set.of(now.query.any_of) == @heirs_of(was.query.any_of)
    and Set.of(now.query.none_of) == @heirs_of(was.query.none_of)
}

fn State.heirs_of(self, ids: [TermId]) -> Set<TermId> {
  Set.of(ids.map(id => if @terms.find(it => it.merged_id, id) is some((heir, _)) {
    heir
  } else {
    id
  }))
}

fn guard_references(before: State, after: State, edit tx: Tx) {
  State { terms, hierarchy, groups, items, tags, searches, .. } = after

  tags_are_real = tags.all_changes(
    before.tags,
    ((item, term), _, tag) => tag is none or (items.has(item) and terms.has(term)),
  )
    and items.all_changes(
      before.items,
      (id, _, item) => item is not none or tags.count_under(id) == 0,
    )
  tx.guard_rule("a tag is of an item and a term that exist", tags_are_real)

  none_dangle =
    terms.all_changes(before.terms, (id, _, term) => term is not none or after.user_of(id) is none)
  tx.guard_rule("nothing refers to a term that's gone", none_dangle)

  all_exist = hierarchy.all_changed_links(
    before.hierarchy,
    (narrower, broader, is_added) => not is_added or (terms.has(narrower) and terms.has(broader)),
  )
    and groups.all_new_values(
      before.groups,
      group => group.terms,
      ids => ids.all(id => terms.has(id)),
    )
    and searches.all_new_values(
      before.searches,
      search => search.query,
      query => query.terms().all(id => terms.has(id)),
    )
    and terms.all_new_values(
      before.terms,
      term => term.successors,
      ids => ids.all(id => terms.has(id)),
    )
  tx.guard_rule("a link, a group, a saved search or a split names terms that exist", all_exist)
}

fn guard_split_terms(before: State, after: State, edit tx: Tx) {
  State { terms, hierarchy, tags, .. } = after

  queue_is_right = tags.all_changes(
    before.tags,
    ((_, term), _, tag) => tag is none or after.is_split(term) == (tag?.doubt is not none),
  )
    and terms.all_changes(before.terms, (id, _, _) => {
      waiting = if after.is_split(id) == true { tags.count_by(it => it.term, id) } else { 0 }
      tags.count_by(it => it.in_doubt, id) == waiting
    })

  tx.guard_rule("an item waits for review just when it has a split term", queue_is_right)

  splits_are_bare = hierarchy.all_changed_links(
    before.hierarchy,
    (_, broader, is_added) => not is_added or after.is_split(broader) != true,
  )
    and terms.all_changes(
      before.terms,
      (id, _, _) => after.is_split(id) != true or hierarchy.narrower(id).is_empty(),
    )
  tx.guard_rule("no term is beneath a split term", splits_are_bare)
}

// Returns none if there's no such term.
fn State.is_split(self, id: TermId) -> Bool? { @terms.read(id, term => term.is_split()) }

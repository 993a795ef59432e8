// Groups of terms from which an item may take only one. A member of a group stands for everything
// beneath it too, so a change to tags, links or a group has to end with one of these checks.
import error
import json { Json }
import server/http { Request }
import server/saved_state { Tx }
import ./hierarchy { TermId }
import ./items
import ./lookups { Reference }
import ./matching
import ./paging { PageJson, Paging }
import ./problems { refusal, Problem }
import ./roles { Curator, Reader }
import ./routes
import ./state { database, Group, GroupKey, Slug, State }
import ./term_views { Mention }
import ./terms
import ./vocabularies

part proofs/groups

pub fn add_routes(edit router: http.Router<Text>) {
  routes.read(edit router, "GET /vocabularies/:vocabulary/groups", list)
  routes.long_edit(edit router, "PUT /vocabularies/:vocabulary/groups/:group", put)
  routes.write(edit router, "DELETE /vocabularies/:vocabulary/groups/:group", delete)
}

pub fn with_member(state: State, term: TermId) -> List<GroupKey> {
  claim every group: GroupKey { result.has(group) == state.has_member(group, term) }

  state.groups.all_with_key(it => it.member, term).keys()
}

// What the rule is for: no reader finds one item under two terms of a group that are both in use.
pub proof fn searches_never_overlap(
  state: State,
  group: GroupKey,
  a: TermId,
  b: TermId,
  item: Text,
) {
  require state.obeys_groups(), state.has_member(group, a), state.has_member(group, b)
  require a != b, not state.was_split(a), not state.was_split(b)
  claim not (matching.counts_under(state, item, a) and matching.counts_under(state, item, b))
}

// Two members of a group that one item or one term would count under.
data Clash { group: GroupKey, first: TermId, second: TermId }

fn Clash.refusal(
  self,
  state: State,
  problem: Problem,
  culprit: [(Text, Text)] = [],
) -> error.Error {
  (first, second) = (terms.get(state, @first).label, terms.get(state, @second).label)
  refusal(problem, culprit + [("group", @group.1), ("first", first), ("second", second)])
}

// Adds `second` to the members that an item counts under, unless it clashes with one of those. A
// split term doesn't clash with its own successors, since the item is waiting to be given one.
fn take_member(state: State, group: GroupKey, edit taken: List<TermId>, second: TermId) -> Clash? {
  claim if result is none {
    every term: TermId { taken.has(term) == ((old taken).has(term) or term == second) }
  }

  claim if result is none and are_all_akin(state, old taken) { are_all_akin(state, taken) }
  claim if result is some(clash) {
    (old taken).has(clash.first) and not state.are_akin(clash.first, second)
  }

  if taken.has(second) { return none }
  for done, first in taken {
    invariant every each in taken[..done] { state.are_akin(each, second) }

    is_related = state.successors(first).has(second) or state.successors(second).has(first)
    if not is_related { return Clash { group, first, second } }
  }

  taken.push(second)
  none
}

// Whether these tags lead up to two members of one group.
spec fn tags_clash(state: State, tags: [TermId]) -> Bool {
  any group: GroupKey {
    any a: TermId {
      any b: TermId {
        reaches(state, tags, group, a)
          and reaches(state, tags, group, b)
          and not state.are_akin(a, b)
      }
    }
  }
}

spec fn reaches(state: State, tags: [TermId], group: GroupKey, member: TermId) -> Bool {
  state.has_member(group, member) and any tag in tags { state.hierarchy.is_under(tag, member) }
}

fn find_clash(state: State, tags: [TermId]) -> Clash? {
  claim (result is not none) == tags_clash(state, tags)

  var taken = Map<GroupKey, List<TermId>>()
  ancestors = state.hierarchy.above(tags).into_list()
  for i, member in ancestors {
    invariant has_no_clash(state, taken)
    invariant every key: GroupKey {
      every term: TermId {
        is_taken(taken, key, term) == (ancestors[..i].has(term) and state.has_member(key, term))
      }
    }

    keys = with_member(state, member)
    for j, group in keys {
      invariant has_no_clash(state, taken)
      invariant every key: GroupKey {
        every term: TermId {
          is_taken(taken, key, term)
            == ((ancestors[..i].has(term) and state.has_member(key, term))
              or (term == member and keys[..j].has(key)))
        }
      }

      spec earlier = taken
      clash = take_member(state, group, edit taken.get_or_insert(group, []), member)
      proof if clash is some(found) {
        prove is_taken(earlier, group, found.first)
        prove reaches(state, tags, group, found.first) and reaches(state, tags, group, member)
      }

      if clash is not none { return clash }
    }
  }

  prove every key: GroupKey {
    every term: TermId {
      if reaches(state, tags, key, term) { is_taken(taken, key, term) }
    }
  }

  none
}

// Fails unless the item may have all of its tags.
pub fn check_item(state: State, item: Str) {
  claim succeeds == every group: GroupKey { state.obeys_group(item, group) }

  tags = items.tags(state, item)
  if find_clash(state, tags) is some(clash) { fail clash.refusal(state, :item_breaks_group) }
}

pub fn check_new_term(state: State, term: TermId) {
  if find_clash(state, [term]) is some(clash) { fail clash.refusal(state, :term_breaks_group) }
}

// Whether one of the `changed` terms is a member of the group, or lies beneath one.
pub spec fn is_affected(state: State, changed: [TermId], group: GroupKey) -> Bool {
  any member: TermId { reaches(state, changed, group, member) }
}

// Checks each group that these terms are in or beneath, after their links or their items changed.
pub fn check_above(state: State, changed: [TermId]) {
  claim if succeeds {
    every group: GroupKey {
      if is_affected(state, changed, group) { is_obeyed(state, group) }
    }
  }

  var affected = Set<GroupKey>()
  ancestors = state.hierarchy.above(changed).into_list()
  for done, term in ancestors {
    invariant every group: GroupKey {
      every member: TermId {
        if ancestors[..done].has(member) and state.has_member(group, member) { affected.has(group) }
      }
    }

    affected.extend(with_member(state, term))
  }

  for group in affected { check_group(state, group) }
}

pub spec fn is_obeyed(state: State, group: GroupKey) -> Bool {
  every item: Text { state.obeys_group(item, group) }
}

// This works down from the members, so that it reads each term and each tag at most once.
fn check_group(state: State, group: GroupKey) {
  claim if succeeds { is_obeyed(state, group) }

  member_over_term = members_over_terms(state, group)
  var taken = Map<Text, List<TermId>>()
  for term, member in member_over_term {
    invariant has_no_clash(state, taken)
    invariant every item: Text {
      every tag: TermId {
        if state.has_tag(item, tag)
            and not _rest.has(tag)
            and member_over_term.get(tag) is some(over) {
          is_taken(taken, item, over)
        }
      }
    }

    take_for_items(state, group, edit taken, matching.items_tagged(state, term), member)
  }
}

// Maps each term that's in or beneath the group to its member, and fails if a term has two.
fn members_over_terms(state: State, group: GroupKey) -> Map<TermId, TermId> {
  claim if succeeds {
    every term: TermId {
      every member: TermId {
        if state.has_member(group, member) and state.hierarchy.is_under(term, member) {
          result.get(term) == member
        }
      }
    }
  }

  var member_over_term = Map<TermId, TermId>()
  all = members(state, group)
  for done, second in all {
    invariant every low: TermId {
      every member: TermId {
        if all[..done].has(member) and state.hierarchy.is_under(low, member) {
          member_over_term.get(low) == member
        }
      }
    }

    below = state.hierarchy.beneath([second]).into_list()
    for i, term in below {
      invariant every low: TermId {
        every member: TermId {
          if (all[..done].has(member) or (member == second and below[..i].has(low)))
              and state.hierarchy.is_under(low, member) {
            member_over_term.get(low) == member
          }
        }
      }

      if member_over_term.get(term) is some(first) {
        culprit: List<(Text, Text)> = [("term", terms.get(state, term).label)]
        fail Clash { group, first, second }.refusal(state, :term_breaks_group, culprit)
      }

      member_over_term[term] = second
    }
  }

  member_over_term
}

fn take_for_items(
  state: State,
  group: GroupKey,
  edit taken: Map<Text, List<TermId>>,
  tagged: [Text],
  member: TermId,
) {
  claim if succeeds and has_no_clash(state, old taken) { has_no_clash(state, taken) }
  claim if succeeds {
    every item: Text {
      every term: TermId {
        is_taken(taken, item, term)
          == (is_taken(old taken, item, term) or (term == member and tagged.has(item)))
      }
    }
  }

  for done, item in tagged {
    invariant every each: Text {
      every term: TermId {
        is_taken(taken, each, term)
          == (is_taken(old taken, each, term) or (term == member and tagged[..done].has(each)))
      }
    }

    if take_member(state, group, edit taken.get_or_insert(item, []), member) is some(clash) {
      fail clash.refusal(state, :item_breaks_group, [("item", item)])
    }
  }
}

pub fn members(state: State, group: GroupKey) -> List<TermId> {
  (state.groups.get(group) else panic("the key is of a stored group")).terms
}

pub type Members = List<Reference> where 2 <= it.size <= 1_000

// Adds a group, or replaces the one with this name. A split term brings its successors with it.
pub fn define(edit state: State, group: GroupKey, references: Members) {
  claim if succeeds and (old state).is_consistent() { state.is_consistent() }
  claim if succeeds and (old state).is_valid() { state.obeys_groups() }

  named = lookups.find_all(state, group.0, references)
  state.groups.put(group, Group { terms: state.with_successors(named).into_list() })
  check_group(state, group)
}

pub fn leave_all(edit state: State, id: TermId) {
  claim every group: GroupKey {
    every term: TermId {
      state.has_member(group, term) == ((old state).has_member(group, term) and term != id)
    }
  }

  keys = with_member(state, id)
  for done, key in keys {
    invariant every group: GroupKey {
      every term: TermId {
        state.has_member(group, term)
          == ((old state).has_member(group, term) and not (term == id and keys[..done].has(group)))
      }
    }

    _ = state.groups.update(key, group => group.terms.retain(member => member != id))
  }
}

data GroupJson is Json { name: Text, terms: List<Mention> }

fn view(state: State, group: GroupKey) -> GroupJson {
  GroupJson { name: group.1, terms: term_views.mention_all(state, members(state, group)) }
}

fn list(_: Reader, request: Request, vocabulary: Str, paging: Paging) -> PageJson<GroupJson> {
  database.read(request, state => {
    vocabularies.check_exists(state, vocabulary)
    groups = state.groups.all().under(vocabulary)
    page = groups.page(paging.from, paging.limit, (group, _) => view(state, group))
    PageJson { results: page.items, next: page.next }
  })
}

data NewGroup is Json { terms: Members }

fn put(
  _: Curator,
  edit state: State,
  edit _tx: Tx,
  vocabulary: Str,
  group: Slug,
  new: NewGroup,
) -> GroupJson {
  define(edit state, (vocabulary, group), new.terms)
  view(state, (vocabulary, group))
}

fn delete(_: Curator, edit state: State, edit _tx: Tx, vocabulary: Str, group: Str) {
  if not state.groups.has((vocabulary, group)) { fail error.not_found() }
  state.groups.remove((vocabulary, group))
}

// Groups of terms from which an item may take only one. A member of a group stands for everything
// beneath it too, so a change to tags, links or a group has to end with one of these checks.
import error
import json { Json }
import server/http { Request, Response }
import server/verbs { Verbs }
import ./budgets
import ./hierarchy { TermId }
import ./matching
import ./paging { PageJson, Paging }
import ./problems { refusal, Problem }
import ./roles { Curator, Reader }
import ./state { database, Group, GroupKey, Slug, State }
import ./terms { Reference, TermLink }

pub fn add_routes(edit router: http.Router<Text>) {
  router.read("GET /vocabularies/:vocabulary/groups", list)
  router.with(budgets.restructuring, slow => {
    slow.write("PUT /vocabularies/:vocabulary/groups/:group", put)
  })

  router.write("DELETE /vocabularies/:vocabulary/groups/:group", delete)
}

pub fn with_member(state: State, term: TermId) -> List<GroupKey> {
  claim every group: GroupKey { result.has(group) == state.has_member(group, term) }

  state.groups.all_with_key(it => it.member, term).keys()
}

// Two members of a group that one item or one term would count under.
data Clash { group: GroupKey, first: TermId, second: TermId }

fn Clash.refusal(
  self,
  state: State,
  problem: Problem,
  culprit: [(Text, Text)] = [],
) -> error.Error {
  (first, second) = (terms.get(state, @first).label, terms.get(state, @second).label)
  refusal(problem, culprit + [("group", @group.1), ("first", first), ("second", second)])
}

// Adds `second` to the members that an item counts under, unless it clashes with one of those. A
// split term doesn't clash with its own successors, since the item is waiting to be given one.
fn take_member(state: State, group: GroupKey, edit taken: List<TermId>, second: TermId) -> Clash? {
  if taken.has(second) { return none }
  for first in taken {
    is_related = state.successors(first).has(second) or state.successors(second).has(first)
    if not is_related { return Clash { group, first, second } }
  }

  taken.push(second)
  none
}

fn find_clash(state: State, tags: [TermId]) -> Clash? {
  var taken = Map<GroupKey, List<TermId>>()
  for member in state.hierarchy.above(tags) {
    for group in with_member(state, member) {
      clash = take_member(state, group, edit taken.get_or_insert(group, []), member)
      if clash is not none { return clash }
    }
  }

  none
}

// Fails unless one item may have all of these tags.
pub fn check_tags(state: State, tags: [TermId]) {
  if find_clash(state, tags) is some(clash) { fail clash.refusal(state, :item_breaks_group) }
}

pub fn check_new_term(state: State, term: TermId) {
  if find_clash(state, [term]) is some(clash) { fail clash.refusal(state, :term_breaks_group) }
}

// Checks each group that these terms are in or beneath, after their links or their items changed.
pub fn check_above(state: State, changed: [TermId]) {
  var affected = Set<GroupKey>()
  for term in state.hierarchy.above(changed) { affected.extend(with_member(state, term)) }
  for group in affected { check_group(state, group) }
}

// This works down from the members, so that it reads each term and each tag at most once.
fn check_group(state: State, group: GroupKey) {
  var member_over_term = Map<TermId, TermId>()
  for second in members(state, group) {
    for term in state.hierarchy.beneath([second]) {
      if member_over_term.get(term) is some(first) {
        culprit: List<(Text, Text)> = [("term", terms.get(state, term).label)]
        fail Clash { group, first, second }.refusal(state, :term_breaks_group, culprit)
      }

      member_over_term[term] = second
    }
  }

  var taken = Map<Text, List<TermId>>()
  for term, member in member_over_term {
    for item in matching.items_tagged(state, term) {
      if take_member(state, group, edit taken.get_or_insert(item, []), member) is some(clash) {
        fail clash.refusal(state, :item_breaks_group, [("item", item)])
      }
    }
  }
}

fn members(state: State, group: GroupKey) -> List<TermId> {
  (state.groups.get(group) else panic("the key is of a stored group")).terms
}

pub type Members = List<Reference> where 2 <= it.size <= 1_000

// Adds a group, or replaces the one with this name. A split term brings its successors with it.
pub fn define(edit state: State, group: GroupKey, references: Members) {
  claim if succeeds and (old state).is_consistent() { state.is_consistent() }

  named = terms.find_all(state, group.0, references)
  state.groups.put(group, Group { terms: state.with_successors(named).into_list() })
  check_group(state, group)
}

pub fn leave_all(edit state: State, id: TermId) {
  claim every group: GroupKey {
    every term: TermId {
      state.has_member(group, term) == ((old state).has_member(group, term) and term != id)
    }
  }

  keys = with_member(state, id)
  for done, key in keys {
    invariant every group: GroupKey {
      every term: TermId {
        state.has_member(group, term)
          == ((old state).has_member(group, term) and not (term == id and keys[..done].has(group)))
      }
    }

    _ = state.groups.update(key, group => group.terms.retain(member => member != id))
  }
}

data GroupJson is Json { name: Text, terms: List<TermLink> }

fn view(state: State, group: GroupKey) -> GroupJson {
  GroupJson { name: group.1, terms: terms.links_to(state, members(state, group)) }
}

fn list(_: Reader, request: Request, vocabulary: Str, paging: Paging) -> PageJson<GroupJson> {
  database.read(request, state => {
    if not state.vocabularies.has(vocabulary) { fail error.not_found() }
    groups = state.groups.all().under(vocabulary)
    page = groups.page(paging.from, paging.limit, (group, _) => view(state, group))
    PageJson { results: page.items, next: page.next }
  })
}

data NewGroup is Json { terms: Members }

fn put(
  curator: Curator,
  request: Request,
  vocabulary: Str,
  group: Slug,
  new: NewGroup,
) -> Response {
  database.write(request, curator.caller, (state, _) => {
    define(edit state, (vocabulary, group), new.terms)
    http.json_of(200, view(state, (vocabulary, group)))
  })
}

fn delete(curator: Curator, request: Request, vocabulary: Str, group: Str) -> Response {
  database.write(request, curator.caller, (state, _) => {
    if not state.groups.has((vocabulary, group)) { fail error.not_found() }
    state.groups.remove((vocabulary, group))
    http.empty(204)
  })
}

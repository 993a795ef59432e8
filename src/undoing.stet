// Undoing a merge or a split from the history. It's a single change, so nobody sees half of one.
import error
import server/http
import server/saved_state { Tx }
import ./hierarchy { TermId }
import ./history { ChangeJson }
import ./merging
import ./problems { refusal }
import ./roles { Curator }
import ./routes
import ./splitting { NewParts }
import ./state { Change, Query, Reversal, State, Trace }
import ./unmerging
import ./unsplitting

pub fn add_routes(edit router: http.Router<Text>) {
  routes.long_edit(edit router, "POST /vocabularies/:vocabulary/changes/:id/undo", post)
}

spec fn terms_of(reversal: Reversal) -> [TermId] {
  match reversal {
    :merge(merger) => [merger.source, merger.target]
    :split(source, parts) => [source] + parts
  }
}

spec fn agree_on(was: Query, now: Query, term: TermId) -> Bool {
  now.all_of.has(term) == was.all_of.has(term)
    and now.any_of.has(term) == was.any_of.has(term)
    and now.none_of.has(term) == was.none_of.has(term)
}

// The same searches are there, and no tag or search has gained or lost a term that isn't `excused`.
spec fn has_same_uses(before: State, after: State, excused: [TermId]) -> Bool {
  (every item: Text {
    every term: TermId {
      excused.has(term) or after.has_tag(item, term) == before.has_tag(item, term)
    }
  })
    and every key: (Text, Text) {
      if before.searches.row(key) is some(was) {
        after.searches.row(key) is some(now)
          and now.name == was.name
          and every term: TermId { excused.has(term) or agree_on(was.query, now.query, term) }
      } else {
        after.searches.row(key) is none
      }
    }
}

// Returns the change, marked as undone `by` this curator.
pub fn undo(edit state: State, by: Str, vocabulary: Str, id: Str) -> Change {
  spec before = old state

  // Only a change that's in force is undone, and it touches no tag or search except as to its
  // terms.
  claim if succeeds {
    before.changes.row(id) is some(change)
      and change.status is :in_force(trace)
      and has_same_uses(before, state, terms_of(trace.reversal))
  }

  claim identical(state.items, before.items)
  claim if succeeds and (old state).is_consistent() { state.is_consistent() }
  claim if succeeds and (old state).is_valid() { state.obeys_groups() }

  change = error.found(state.changes.get(id))
  if change.vocabulary != vocabulary { fail error.not_found() }
  :in_force(trace) = change.status else fail refusal(:already_undone)
  check_unchanged(state, id, trace)
  match trace.reversal {
    // allow(slow-guard): checking that the term is gone takes one lookup.
    :merge(merger) => unmerging.unmerge(edit state, merger)
    :split(source, parts) => unsplitting.unsplit(edit state, source, parts)
  }

  undone = Change { ..change, status: :undone_by(by) }
  state.changes.put(id, undone)
  undone
}

// The history forgets its oldest changes first, so it still has all that came after this one.
fn check_unchanged(state: State, id: Str, trace: Trace) {
  for term, left in trace.terms {
    later = state.changes.all_with_key(it => it.in_force_on, term).after(id)
    if not state.terms.has(term) or later.count() > 0 or history.fingerprint(state, term) != left {
      fail refusal(:changed_since, [("term", term.text)])
    }
  }
}

// Reversing a merge straight away gives back every tag and saved search. Only the claim is used.
pub fn merge_and_back(edit state: State, source: TermId, target: TermId) {
  claim if succeeds { has_same_uses(old state, state, []) }

  merger = unmerging.merger_for(state, source, target)
  merging.merge(edit state, source, target)
  unmerging.unmerge(edit state, merger)
}

// So does reversing a split.
pub fn split_and_back(edit state: State, edit tx: Tx, source: TermId, new: NewParts) {
  claim if succeeds and (old state).is_consistent() { has_same_uses(old state, state, []) }

  outcome = splitting.split(edit state, edit tx, source, new)
  unsplitting.unsplit(edit state, source, outcome.parts)
}

fn post(_: Curator, edit state: State, edit tx: Tx, vocabulary: Str, id: Str) -> ChangeJson {
  change = undo(edit state, history.caller_name(tx), vocabulary, id)
  history.view(id, change)
}

// The merges and splits that curators have made, each with what it takes to undo it.
import json { Json }
import sha256
import server/http { Request }
import server/saved_state { Tx }
import ./groups
import ./hierarchy { TermId }
import ./paging { PageJson, Paging }
import ./roles { Curator }
import ./routes
import ./state { database, Change, ChangeKind, Fingerprint, Reversal, State, Trace }
import ./terms
import ./vocabularies

pub fn add_routes(edit router: http.Router<Text>) {
  routes.read(edit router, "GET /vocabularies/:vocabulary/changes", list)
}

// These are for the whole library.
const max_changes = 1_000
const max_merged_items = 1_000_000

pub fn caller_name(tx: Tx) -> Text {
  (tx.members.get(tx.user_id) else panic("no account is removed")).name
}

// Lists a merge or a split, which has just turned `before` into `state`.
pub fn record(edit state: State, edit tx: Tx, by: Str, before: State, take reversal: Reversal) {
  claim identical(state, State { ..old state, changes: state.changes })

  (kind, source, into): (ChangeKind, TermId, List<TermId>) = match reversal {
    :merge(merger) => (:merge, merger.source, [merger.target])
    :split(source, parts) => (:split, source, parts)
  }

  remaining = ([source] + into).filter(id => state.terms.has(id))
  trace = Trace { reversal, terms: Map.of(remaining, id => (id, fingerprint(state, id))) }
  term = terms.get(before, source)
  change = Change {
    vocabulary: term.vocabulary,
    kind,
    at: tx.now,
    by,
    from: term.label,
    into: into.map(id => terms.get(state, id).label),
    items: before.tags.count_by(it => it.term, source),
    status: :in_force(trace),
  }

  state.changes.insert(tx.new_id(), change)
  forget_oldest(edit state)
}

// Stands for a term's label, synonyms, links and groups, in any order. It's a hash, so that each
// small merge into a broad term doesn't save all of that one's narrower terms. Saved changes can
// only be undone so long as this gives the same answers.
pub fn fingerprint(state: State, id: TermId) -> Fingerprint {
  term = terms.get(state, id)
  lists: List<List<Text>> = [
    [term.label],
    term.synonyms,
    state.hierarchy.broader(id).map(parent => parent.text),
    state.hierarchy.narrower(id).map(child => child.text),
    groups.with_member(state, id).map(key => key.1),
  ]

  sha256.sha256(json.encode(lists.map(list => list.sorted())))
}

fn forget_oldest(edit state: State) {
  while state.changes.size() > max_changes
      or state.changes.sum_by(it => it.items, ChangeKind.merge.name) > max_merged_items {
    [oldest] = state.changes.all().limit(1).keys() else panic("an empty history is within limits")
    state.changes.remove(oldest)
  }
}

pub fn forget_vocabulary(edit state: State, vocabulary: Str) {
  for id in state.changes.all_with_key(it => it.vocabulary, vocabulary).keys() {
    state.changes.remove(id)
  }
}

pub data ChangeJson {
  id: Text,
  kind: ChangeKind,
  at: Moment,
  by: Text,
  from: Text,
  into: List<Text>,
  items: Int,
  undone_by: Text?,
}

pub ChangeJson is Json { writes_null = true }

pub fn view(id: Str, change: Change) -> ChangeJson {
  Change { kind, at, by, from, into, items, status, .. } = change
  undone_by: Text? = if status is :undone_by(name) { name } else { none }
  ChangeJson { id, kind, at, by, from, into, items, undone_by }
}

fn list(_: Curator, request: Request, vocabulary: Str, paging: Paging) -> PageJson<ChangeJson> {
  database.read(request, state => {
    vocabularies.check_exists(state, vocabulary)
    newest_first = state.changes.all_with_key(it => it.vocabulary, vocabulary).reversed()
    page = newest_first.page(paging.from, paging.limit, (id, change) => view(id, change))
    PageJson { results: page.items, next: page.next }
  })
}

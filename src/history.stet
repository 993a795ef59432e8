// The merges and splits that curators have made.
import error
import json { Json }
import server/http { Request }
import server/saved_state { Tx }
import server/verbs { Verbs }
import ./hierarchy { TermId }
import ./paging { PageJson, Paging }
import ./roles { Curator }
import ./state { database, Change, ChangeKind, State }
import ./terms

pub fn add_routes(edit router: http.Router<Text>) {
  router.read("GET /vocabularies/:vocabulary/changes", list)
}

// These are for the whole library.
const max_changes = 1_000
const max_merged_items = 1_000_000

pub fn caller_name(tx: Tx) -> Text {
  (tx.members.get(tx.user_id) else panic("no account is removed")).name
}

// Lists a merge or a split of `source`, which has just turned `before` into `state`.
pub fn record(
  edit state: State,
  edit tx: Tx,
  by: Str,
  before: State,
  kind: ChangeKind,
  source: TermId,
  into: [TermId],
) {
  claim identical(state, State { ..old state, changes: state.changes })

  term = terms.get(before, source)
  change = Change {
    vocabulary: term.vocabulary,
    kind,
    at: tx.now,
    by,
    from: term.label,
    into: into.map(id => terms.get(state, id).label),
    items: before.tags.count_by(it => it.term, source),
  }

  state.changes.insert(tx.new_id(), change)
  forget_oldest(edit state)
}

fn forget_oldest(edit state: State) {
  while state.changes.size() > max_changes
      or state.changes.sum_by(it => it.items, ChangeKind.merge.name) > max_merged_items {
    [oldest] = state.changes.all().limit(1).keys() else panic("an empty history is within limits")
    state.changes.remove(oldest)
  }
}

pub fn forget_vocabulary(edit state: State, vocabulary: Str) {
  for id in state.changes.all_with_key(it => it.vocabulary, vocabulary).keys() {
    state.changes.remove(id)
  }
}

pub data ChangeJson {
  id: Text,
  kind: ChangeKind,
  at: Moment,
  by: Text,
  from: Text,
  into: List<Text>,
  items: Int,
  undone_by: Text?,
}

pub ChangeJson is Json { writes_null = true }

pub fn view(id: Str, change: Change) -> ChangeJson {
  Change { kind, at, by, from, into, items, .. } = change
  ChangeJson { id, kind, at, by, from, into, items, undone_by: none }
}

fn list(_: Curator, request: Request, vocabulary: Str, paging: Paging) -> PageJson<ChangeJson> {
  database.read(request, state => {
    if not state.vocabularies.has(vocabulary) { fail error.not_found() }
    newest_first = state.changes.all_with_key(it => it.vocabulary, vocabulary).reversed()
    page = newest_first.page(paging.from, paging.limit, (id, change) => view(id, change))
    PageJson { results: page.items, next: page.next }
  })
}

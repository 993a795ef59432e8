// Undoing a merge or a split from the history. It's a single change, so nobody sees half of one.
import error
import server/http { Request, Response }
import server/verbs { Verbs }
import ./budgets
import ./history
import ./problems { refusal }
import ./roles { Curator }
import ./state { database, Change, State, Trace }
import ./unmerging
import ./unsplitting

pub fn add_routes(edit router: http.Router<Text>) {
  router.with(budgets.restructuring, slow => {
    slow.write("POST /vocabularies/:vocabulary/changes/:id/undo", post)
  })
}

// Returns the change, marked as undone `by` this curator.
pub fn undo(edit state: State, by: Str, vocabulary: Str, id: Str) -> Change {
  change = error.found(state.changes.get(id))
  if change.vocabulary != vocabulary { fail error.not_found() }
  :in_force(trace) = change.status else fail refusal(:already_undone)
  check_unchanged(state, id, trace)
  match trace.reversal {
    :merge(merger) => unmerging.unmerge(edit state, merger)
    // allow(slow-guard): a split has at most ten parts.
    :split(source, parts) => unsplitting.unsplit(edit state, source, parts)
  }

  undone = Change { ..change, status: :undone_by(by) }
  state.changes.put(id, undone)
  undone
}

// The history forgets its oldest changes first, so it still has all that came after this one.
fn check_unchanged(state: State, id: Str, trace: Trace) {
  for term, left in trace.terms {
    later = state.changes.all_with_key(it => it.in_force_on, term).after(id)
    if not state.terms.has(term) or later.count() > 0 or history.fingerprint(state, term) != left {
      fail refusal(:changed_since, [("term", term.text)])
    }
  }
}

fn post(curator: Curator, request: Request, vocabulary: Str, id: Str) -> Response {
  database.write(request, curator.caller, (state, tx) => {
    change = undo(edit state, history.caller_name(tx), vocabulary, id)
    http.json_of(200, history.view(id, change))
  })
}

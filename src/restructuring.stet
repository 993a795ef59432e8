// Merges and splits as a curator makes them, each listed in the history so that it can be undone.
import json { Json }
import server/http { WithSlashes }
import server/saved_state { Tx }
import ./hierarchy { TermId }
import ./history
import ./lookups { Reference }
import ./merging
import ./roles { Curator }
import ./routes
import ./splitting { NewParts, Outcome }
import ./state { State }
import ./term_views { TermJson }
import ./unmerging

pub fn add_routes(edit router: http.Router<Text>) {
  routes.long_edit(edit router, "POST /vocabularies/:vocabulary/terms/:term*/merge", post_merge)
  routes.long_edit(edit router, "POST /vocabularies/:vocabulary/terms/:term*/split", post_split)
}

pub fn merge_and_record(edit state: State, edit tx: Tx, by: Str, source: TermId, target: TermId) {
  before = copy state
  merging.merge(edit state, source, target)
  merger = unmerging.merger_for(before, source, target)
  history.record(edit state, edit tx, by, before, :merge(merger))
}

pub fn split_and_record(
  edit state: State,
  edit tx: Tx,
  by: Str,
  source: TermId,
  new: NewParts,
) -> Outcome {
  before = copy state
  outcome = splitting.split(edit state, edit tx, source, new)
  history.record(edit state, edit tx, by, before, :split(source, outcome.parts))
  outcome
}

data MergeJson is Json { into: Reference }

fn post_merge(
  _: Curator,
  edit state: State,
  edit tx: Tx,
  vocabulary: Str,
  term: WithSlashes,
  body: MergeJson,
) -> TermJson {
  source = lookups.find(state, vocabulary, term.text)
  target = lookups.find(state, vocabulary, body.into)
  by = history.caller_name(tx)
  merge_and_record(edit state, edit tx, by, source, target)
  term_views.view(state, target)
}

pub data SplitJson is Json { into: NewParts }
data OutcomeJson is Json { terms: List<TermJson>, moved: Int, queued: Int }

fn post_split(
  _: Curator,
  edit state: State,
  edit tx: Tx,
  vocabulary: Str,
  term: WithSlashes,
  body: SplitJson,
) -> OutcomeJson {
  source = lookups.find(state, vocabulary, term.text)
  by = history.caller_name(tx)
  Outcome { parts, moved, queued } = split_and_record(edit state, edit tx, by, source, body.into)
  OutcomeJson { terms: parts.map(id => term_views.view(state, id)), moved, queued }
}

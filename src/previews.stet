// What a split would do. A preview makes the real split and then discards it, so that the two can't
// disagree, even about a quota.
import json { Json }
import server/http { WithSlashes }
import server/saved_state { Tx }
import ./hierarchy { TermId }
import ./items { ItemJson }
import ./lookups
import ./restructuring { SplitJson }
import ./reviews { Reason }
import ./roles { Curator }
import ./routes
import ./splitting { Outcome }
import ./state { State }
import ./terms

pub fn add_routes(edit router: http.Router<Text>) {
  // It's a split's work, but it saves nothing, so other writes needn't wait for it to end.
  routes.large_write(edit router, "POST /vocabularies/:vocabulary/terms/:term*/split-preview", post)
}

const sample_size = 10

data PartJson { label: Text, moved: Int, sample: List<ItemJson> }
data WaitingJson { item: ItemJson, reason: Reason }

data PreviewJson is Json {
  moved: Int,
  queued: Int,
  terms: List<PartJson>,
  waiting: List<WaitingJson>,
}

// Items are shown as they are `before` the split, since its new terms will never exist.
fn view(before: State, after: State, source: TermId, outcome: Outcome) -> PreviewJson {
  parts = outcome.parts.map(id => {
    oldest = after.tags.all_with_key(it => it.term, id).limit(sample_size).keys()
    PartJson {
      label: terms.get(after, id).label,
      moved: after.tags.count_by(it => it.term, id),
      sample: oldest.map(((item, _)) => items.view(before, item)),
    }
  })

  queue = after.tags.all_with_key(it => it.in_doubt, source).limit(sample_size).to_list()
  waiting = queue.map((((item, _), tag)) => WaitingJson {
    item: items.view(before, item),
    reason: reviews.reason_for(tag.doubt else panic("the index has only tags with a doubt")),
  })

  PreviewJson { moved: outcome.moved, queued: outcome.queued, terms: parts, waiting }
}

fn post(
  _: Curator,
  edit state: State,
  edit tx: Tx,
  vocabulary: Str,
  term: WithSlashes,
  body: SplitJson,
) -> PreviewJson {
  tx.dry_run()
  before = copy state
  source = lookups.find(state, vocabulary, term.text)
  outcome = splitting.split(edit state, edit tx, source, body.into)
  view(before, state, source, outcome)
}

// Merging one term into another. It's a single change, so nobody ever sees half of one.
import json { Json }
import server/http { Request, Response, WithSlashes }
import server/verbs { Verbs }
import ./budgets
import ./groups
import ./hierarchy { TermId }
import ./matching
import ./problems { refusal }
import ./roles { Curator }
import ./state { database, Query, State, Tag, Term }
import ./terms { Reference }

pub fn add_routes(edit router: http.Router<Text>) {
  router.with(budgets.restructuring, slow => {
    slow.write("POST /vocabularies/:vocabulary/terms/:term*/merge", post)
  })
}

// `target` takes over all that `source` had, and `source` is removed.
pub fn merge(edit state: State, source: TermId, target: TermId) {
  if source == target { fail refusal(:same_term) }
  for id in [source, target] { terms.check_not_split(state, id) }

  move_links(edit state, source, target)
  move_tags(edit state, source, target)
  for key in groups.with_member(state, source) {
    _ = state.groups.update(key, group => { group.terms = replaced(group.terms, source, target) })
  }

  for earlier in state.terms.all_with_key(it => it.successor, source).keys() {
    _ = state.terms.update(earlier, term => {
      term.successors = replaced(term.successors, source, target)
    })
  }

  for key in state.searches.all_with_key(it => it.term, source).keys() {
    _ = state.searches.update(key, search => {
      search.query = Query {
        all_of: replaced(search.query.all_of, source, target),
        any_of: replaced(search.query.any_of, source, target),
        none_of: replaced(search.query.none_of, source, target),
      }
    })
  }

  move_names(edit state, source, target)
  groups.check_above(state, [target])
}

// A link between the two is dropped. If a third term lies between them, it would end up both above
// and beneath the merged term, so this fails.
fn move_links(edit state: State, source: TermId, target: TermId) {
  (parents, children) = (state.hierarchy.broader(source), state.hierarchy.narrower(source))
  for parent in parents { state.hierarchy.unlink(source, parent) }
  for child in children { state.hierarchy.unlink(child, source) }
  for parent in parents {
    if parent != target { terms.link(edit state, target, parent) }
  }

  for child in children {
    if child != target { terms.link(edit state, child, target) }
  }
}

fn move_tags(edit state: State, source: TermId, target: TermId) {
  require source != target

  // The target is on exactly the items that had either term, and no other tag changes.
  claim every item: Text {
    not state.has_tag(item, source)
      and state.has_tag(item, target)
        == ((old state).has_tag(item, source) or (old state).has_tag(item, target))
  }

  claim every item: Text {
    every other: TermId {
      other == source
        or other == target
        or state.has_tag(item, other) == (old state).has_tag(item, other)
    }
  }

  tagged = matching.items_tagged(state, source)
  for done, item in tagged {
    invariant every each: Text {
      state.has_tag(each, source) == (tagged.has(each) and not tagged[..done].has(each))
        and state.has_tag(each, target)
          == (tagged[..done].has(each) or (old state).has_tag(each, target))
    }

    state.tags.remove((item, source))
    state.tags.put((item, target), Tag {})
  }
}

// The source's names and its id still work, and now lead to the target.
fn move_names(edit state: State, source: TermId, target: TermId) {
  (merged, kept) = (terms.get(state, source), terms.get(state, target))
  state.terms.remove(source)
  synonyms = terms.synonyms_for(kept.label, kept.synonyms + merged.names())
  merged_ids = kept.merged_ids + merged.merged_ids + [source]
  terms.save(edit state, target, Term { ..kept, synonyms, merged_ids })
}

fn replaced(ids: [TermId], source: TermId, target: TermId) -> List<TermId> {
  claim every id: TermId {
    result.has(id) == ((id != source and ids.has(id)) or (id == target and ids.has(source)))
  }

  var kept = ids.filter(id => id != source)
  if ids.has(source) { _ = kept.push_unique(target) }
  kept
}

data MergeJson is Json { into: Reference }

fn post(
  curator: Curator,
  request: Request,
  vocabulary: Str,
  term: WithSlashes,
  body: MergeJson,
) -> Response {
  database.write(request, curator.caller, (state, _) => {
    source = terms.find(state, vocabulary, term.text)
    target = terms.find(state, vocabulary, body.into)
    merge(edit state, source, target)
    http.json_of(200, terms.view(state, target))
  })
}

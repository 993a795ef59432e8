// The queue of items that a split left for a person. An entry is just the item's tag for the old
// term, so removing that tag or the item removes the entry.
import error
import json { Json }
import server/http { Request, WithSlashes }
import server/saved_state { Tx }
import ./groups
import ./hierarchy { TermId }
import ./items { ItemJson }
import ./lookups { Reference }
import ./matching
import ./paging { PageJson, Paging }
import ./problems { refusal }
import ./roles { Contributor, Curator }
import ./routes
import ./state { database, Doubt, State, Tag }
import ./term_views { Mention }
import ./terms

pub fn add_routes(edit router: http.Router<Text>) {
  routes.read(edit router, "GET /reviews", list)
  routes.write(edit router, "POST /items/:id/reviews/:term*", post)
  routes.long_edit(edit router, "POST /vocabularies/:vocabulary/terms/:term*/settle", post_many)
}

// Replaces an item's split term with the ones that a person chose from those it was split into.
pub fn settle(edit state: State, item: Str, term: TermId, chosen: [TermId]) {
  require not chosen.is_empty()

  // Only an item that waits is settled, and only with terms that its old one was split into.
  claim if succeeds {
    (old state).is_queued(item, term) and every id in chosen { state.has_successor(term, id) }
  }

  // It gets those in place of the old one, and no other tag changes.
  claim if succeeds {
    every each: Text {
      every id: TermId {
        state.has_tag(each, id)
          == if each == item {
            chosen.has(id) or (id != term and (old state).has_tag(item, id))
          } else {
            (old state).has_tag(each, id)
          }
      }
    }
  }

  claim if succeeds and (old state).is_consistent() { state.is_consistent() }
  claim if succeeds and (old state).is_valid() { state.obeys_groups() }

  if state.tags.get((item, term))?.doubt is none { fail error.not_found() }
  check_choices(state, term, chosen)
  state.tags.remove((item, term))
  items.tag(edit state, item, chosen)
}

fn check_choices(state: State, term: TermId, chosen: [TermId]) {
  claim succeeds == every id in chosen { state.has_successor(term, id) and not state.was_split(id) }

  choices = terms.split_into(state, term)
  if chosen.first_where(id => not choices.has(id)) is some(stranger) {
    fail refusal(:not_a_choice, [("term", terms.get(state, stranger).label)])
  }
}

pub type Reason = none_fit | several_fit | barred_by_group

pub fn reason_for(doubt: Doubt) -> Reason {
  match doubt.fitting.size {
    0 => :none_fit
    1 => :barred_by_group
    else => :several_fit
  }
}

// `waiting` is how many still wait under the term, for any reason.
pub data Tally is Json { settled: Int, waiting: Int }

// Whether the queue shows the item under `term`, and with this reason if one is given.
spec fn is_picked(state: State, item: Text, term: TermId, reason: Reason?) -> Bool {
  state.tags.row((item, term)) is some(tag)
    and tag.doubt is some(doubt)
    and if reason is some(wanted) { reason_for(doubt) == wanted }
}

// The item has `chosen` in place of `term`, with no review of either.
spec fn is_settled(state: State, item: Text, term: TermId, chosen: TermId) -> Bool {
  not state.has_tag(item, term)
    and state.has_tag(item, chosen)
    and not state.is_queued(item, chosen)
}

// Settles the items that wait under a split term for this reason, or all of them if it's none.
pub fn settle_many(edit state: State, term: TermId, chosen: TermId, reason: Reason?) -> Tally {
  spec before = old state

  claim if succeeds {
    before.has_successor(term, chosen) and not before.was_split(chosen)
  }

  // Just the items that were asked for are settled, and no other tag or review changes.
  claim if succeeds {
    every item: Text {
      every id: TermId {
        if is_picked(before, item, term, reason) and (id == term or id == chosen) {
          is_settled(state, item, term, chosen)
        } else {
          identical(state.tags.row((item, id)), before.tags.row((item, id)))
        }
      }
    }
  }

  // Nor does anything else, such as a saved search or the history.
  claim identical(state, State { ..before, tags: state.tags })

  // A search for the split term finds just what it did.
  claim if succeeds {
    every item: Text {
      matching.counts_under(state, item, term) == matching.counts_under(before, item, term)
    }
  }

  // Each item that waited is counted once, as settled or as still waiting.
  claim if succeeds {
    waited = matching.items_tagged(before, term)
    result.settled + result.waiting == waited.size
      and result.waiting == waited.count(item => state.has_tag(item, term))
  }

  claim if succeeds and (old state).is_consistent() { state.is_consistent() }
  claim if succeeds and (old state).is_valid() { state.obeys_groups() }

  row = terms.get(state, term)
  if not row.is_split() { fail refusal(:not_split, [("term", row.label)]) }
  check_choices(state, term, [chosen])

  queue = matching.items_tagged(state, term)
  picked = queue.filter(item => waits_for(state, item, term, reason))
  for done, item in picked {
    invariant every each: Text {
      every id: TermId {
        if picked[..done].has(each) and (id == term or id == chosen) {
          is_settled(state, each, term, chosen)
        } else {
          identical(state.tags.row((each, id)), before.tags.row((each, id)))
        }
      }
    }

    state.tags.remove((item, term))
    state.tags.put((item, chosen), Tag {})
  }

  groups.check_above(state, [chosen])
  proof hierarchy.under_is_reflexive(before.hierarchy)
  proof if before.is_valid() { groups.checked_groups_suffice(before, state, [chosen]) }

  Tally { settled: picked.size, waiting: queue.size - picked.size }
}

fn waits_for(state: State, item: Str, term: TermId, reason: Reason?) -> Bool {
  claim result == is_picked(state, item, term, reason)

  state.tags.get((item, term))?.doubt is some(doubt)
    and (reason is none or reason == reason_for(doubt))
}

data ReviewJson is Json {
  item: ItemJson,
  term: Mention,
  reason: Reason,
  fitting: List<Mention>,
  choices: List<Mention>,
}

fn view(state: State, item: Str, term: TermId, doubt: Doubt) -> ReviewJson {
  // These may have been merged since, but can't be deleted while the split term is there.
  fitting = Set.of(doubt.fitting.map(id => {
    lookups.heir_of(state, id) else panic("each term that fit, or its heir, is still there")
  }))

  ReviewJson {
    item: items.view(state, item),
    term: term_views.mention(state, term),
    reason: reason_for(doubt),
    fitting: term_views.mention_all(state, fitting.into_list()),
    choices: term_views.mention_all(state, terms.split_into(state, term)),
  }
}

fn list(_: Contributor, request: Request, paging: Paging) -> PageJson<ReviewJson> {
  database.read(request, state => {
    waiting = state.tags.all_by(it => it.in_doubt)
    page = waiting.page(paging.from, paging.limit, ((item, term), tag) => {
      view(state, item, term, tag.doubt else panic("the index has only tags with a doubt"))
    })

    PageJson { results: page.items, next: page.next }
  })
}

type Chosen = List<Reference> where 1 <= it.size <= 100
data Decision is Json { terms: Chosen }

fn post(
  _: Contributor,
  edit state: State,
  edit _tx: Tx,
  id: Str,
  term: WithSlashes,
  decision: Decision,
) -> ItemJson {
  reviewed = lookups.find_anywhere(state, term.text)
  chosen = lookups.find_all_anywhere(state, decision.terms)
  settle(edit state, id, reviewed, chosen)
  items.view(state, id)
}

// A null reason is refused, so that a client's slip can't settle the whole queue.
data Ruling { chosen: Reference, reason: Reason? = none }

Ruling is Json {
  chosen as "as"
  null_is_none = false
}

fn post_many(
  _: Curator,
  edit state: State,
  edit _tx: Tx,
  vocabulary: Str,
  term: WithSlashes,
  ruling: Ruling,
) -> Tally {
  reviewed = lookups.find(state, vocabulary, term.text)
  chosen = lookups.find(state, vocabulary, ruling.chosen)
  settle_many(edit state, reviewed, chosen, ruling.reason)
}

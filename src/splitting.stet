// Splitting a term into new ones. The old term stays behind, closed to new tags. It holds the items
// that wait for a person, and a search for it covers the new terms, so no search's results change.
import json { Json }
import server/http { Request, Response, WithSlashes }
import server/saved_state { Tx }
import server/verbs { Verbs }
import ./budgets
import ./conditions { Condition, Facts, Test }
import ./groups
import ./hierarchy { TermId }
import ./items
import ./matching
import ./problems { refusal }
import ./roles { Curator }
import ./state { database, Doubt, Name, Slug, State, Synonyms, Tag, Term }
import ./terms { Reference, TermJson }

pub fn add_routes(edit router: http.Router<Text>) {
  router.with(budgets.restructuring, slow => {
    slow.write("POST /vocabularies/:vocabulary/terms/:term*/split", post)
  })
}

pub data FieldJson { name: Slug, value: Name }
pub type TestJson = phrase(Name) | field(FieldJson) | under(Reference)
pub type Tests = List<TestJson> where it.size <= 20
pub data ConditionJson { all_of: Tests = [], any_of: Tests = [], none_of: Tests = [] }

pub data NewPart {
  label: Name,
  synonyms: Synonyms = [],
  // those of the old term's narrower terms that go beneath this one
  narrower: List<Reference> = [],
  when: ConditionJson = ConditionJson {},
}

pub type NewParts = List<NewPart> where 2 <= it.size <= 10

// One of the new terms. An item can't take it along with any of its `rivals`.
data Part { id: TermId, condition: Condition, rivals: Set<TermId> }

pub data Outcome { parts: List<TermId>, moved: Int, queued: Int }

pub fn split(edit state: State, edit tx: Tx, source: TermId, new: NewParts) -> Outcome {
  terms.check_not_split(state, source)

  // Names are looked up first, since a new term may take over one of the old term's.
  vocabulary = terms.get(state, source).vocabulary
  conditions = new.map(part => condition_for(state, part.when))
  children = new.map(part => terms.find_all(state, vocabulary, part.narrower))
  check_placement(state, source, children.join([]))

  ids = new.map(_ => TermId { text: tx.new_id() })
  add_successors(edit state, source, ids)
  for i, part in new {
    synonyms = terms.synonyms_for(part.label, part.synonyms)
    terms.save(edit state, ids[i], Term { vocabulary, label: part.label, synonyms })
    for parent in state.hierarchy.broader(source) { terms.link(edit state, ids[i], parent) }
    for child in children[i] {
      state.hierarchy.unlink(child, source)
      terms.link(edit state, child, ids[i])
    }
  }

  is_grouped = not groups.with_member(state, source).is_empty()
  parts = List.filled_by(ids.size, i => {
    others = ids.filter(id => is_grouped and id != ids[i])
    Part { id: ids[i], condition: conditions[i], rivals: state.hierarchy.beneath(others) }
  })

  tagged = matching.items_tagged(state, source)
  for item in tagged {
    facts = Facts.of(items.get(state, item), items.tags(state, item))

    // allow(slow-guard): a split has at most ten parts.
    sort_item(edit state, item, facts, source, parts)
  }

  groups.check_above(state, ids)
  queued = state.tags.count_by(it => it.term, source)
  Outcome { parts: ids, moved: tagged.size - queued, queued }
}

fn condition_for(state: State, when: ConditionJson) -> Condition {
  Condition {
    all_of: when.all_of.map(rule => test_for(state, rule)),
    any_of: when.any_of.map(rule => test_for(state, rule)),
    none_of: when.none_of.map(rule => test_for(state, rule)),
  }
}

fn test_for(state: State, rule: TestJson) -> Test {
  match rule {
    :phrase(phrase) => Test.for_phrase(phrase)
    :field(field) => Test.for_field(field.name, field.value)
    :under(reference) =>
      :tagged(matching.tags_under(state, [terms.find_anywhere(state, reference)]))
  }
}

// Each narrower term needs a new home, and no other term may be brought in. Either would change
// what a search for the old term finds.
fn check_placement(state: State, source: TermId, placed: [TermId]) {
  (children, placed_set) = (Set.of(state.hierarchy.narrower(source)), Set.of(placed))
  if children.difference(placed_set).keys().first() is some(child) {
    fail refusal(:narrower_not_placed, [("term", terms.get(state, child).label)])
  }

  if placed.first_where(term => not children.has(term)) is some(stranger) {
    fail refusal(:not_narrower, [("term", terms.get(state, stranger).label)])
  }
}

// The new terms succeed the source, and any term that it came from. They also join its groups.
fn add_successors(edit state: State, source: TermId, ids: [TermId]) {
  for earlier in state.terms.all_with_key(it => it.successor, source).keys() + [source] {
    _ = state.terms.update(earlier, term => term.successors.extend(ids))
  }

  for key in groups.with_member(state, source) {
    _ = state.groups.update(key, group => group.terms.extend(ids))
  }
}

fn Part.is_barred(self, facts: Facts) -> Bool { facts.tags.any(tag => @rivals.has(tag)) }

spec fn is_only_fit(parts: [Part], i: Int, facts: Facts) -> Bool {
  every j, part in parts { part.condition.fits(facts) == (j == i) }
}

type Verdict = move_to(Size) | ask(Doubt)

fn decide(parts: [Part], facts: Facts) -> Verdict {
  // An item moves just when exactly one condition fits it, and no group bars it from that term.
  claim if result is :move_to(i) { i < parts.size }
  claim every i, part in parts {
    (result is :move_to(chosen) and chosen == i)
      == (is_only_fit(parts, i, facts) and not part.is_barred(facts))
  }

  var fitting = List<Size>()
  for i, part in parts {
    invariant every j in 0..i { fitting.has(j) == parts[j].condition.fits(facts) }
    invariant every j in fitting { j < i }
    invariant fitting.size < 2 or fitting[0] < fitting[1]

    if part.condition.fits(facts) { fitting.push(i) }
  }

  if fitting is [only] and not parts[only].is_barred(facts) { return :move_to(only) }
  :ask(Doubt { fitting: fitting.map(i => parts[i].id) })
}

fn sort_item(edit state: State, item: Text, facts: Facts, source: TermId, parts: [Part]) {
  require parts.all(part => part.id != source)

  // It waits only if it can't be moved.
  claim state.has_tag(item, source) == (decide(parts, facts) is :ask(_))

  // The item isn't lost: it waits for a person, or has the one term whose condition fits.
  claim if state.tags.row((item, source)) is some(tag) {
    tag.doubt is not none
  } else {
    any i, part in parts {
      is_only_fit(parts, i, facts) and state.has_tag(item, part.id)
    }
  }

  // It never loses another tag, or gains any but that one.
  claim every term: TermId {
    term == source
      or state.has_tag(item, term) == (old state).has_tag(item, term)
      or (state.has_tag(item, term)
        and any i, part in parts { part.id == term and is_only_fit(parts, i, facts) })
  }

  match decide(parts, facts) {
    :move_to(i) => {
      state.tags.remove((item, source))
      state.tags.put((item, parts[i].id), Tag {})
    }
    :ask(doubt) => state.tags.put((item, source), Tag { doubt })
  }
}

data SplitJson is Json { into: NewParts }
data OutcomeJson is Json { terms: List<TermJson>, moved: Int, queued: Int }

fn post(
  curator: Curator,
  request: Request,
  vocabulary: Str,
  term: WithSlashes,
  body: SplitJson,
) -> Response {
  database.write(request, curator.caller, (state, tx) => {
    source = terms.find(state, vocabulary, term.text)
    Outcome { parts, moved, queued } = split(edit state, edit tx, source, body.into)
    http.json_of(200, OutcomeJson { terms: parts.map(id => terms.view(state, id)), moved, queued })
  })
}

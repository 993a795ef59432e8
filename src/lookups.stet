// Finding the term that a name or an id stands for.
import unicode
import ./hierarchy { TermId }
import ./problems { refusal }
import ./state { State, Term }
import ./terms

// How a request refers to a term: by its id, its label or any synonym.
pub type Reference = Text where 1 <= it.size <= 500
pub type References = List<Reference> where it.size <= 100

// The term that has this id, or that it became part of in a merge or the undoing of a split.
pub fn heir_of(state: State, id: TermId) -> TermId? {
  claim if result is some(heir) { state.has_term(heir) }

  if state.terms.has(id) { id } else { (try state.terms.find(it => it.merged_id, id)).0 }
}

// Ids and names are looked up together, so a name can't be another term's id.
fn with_id_or_name(state: State, vocabulary: Str, reference: Str) -> TermId? {
  claim if result is some(id) { state.has_term(id) }

  key = unicode.name_key(reference)
  if heir_of(state, TermId { text: key }) is some(id)
      and terms.get(state, id).vocabulary == vocabulary {
    return id
  }

  (try state.terms.find(it => it.name, (vocabulary, key))).0
}

// Oldest first.
fn split_terms_named(state: State, vocabulary: Str, name: Str) -> List<TermId> {
  claim every id in result { state.has_term(id) }

  state.terms.all_with_key(it => it.split_name, (vocabulary, unicode.name_key(name))).keys()
}

pub fn find(state: State, vocabulary: Str, reference: Str) -> TermId {
  claim if succeeds { state.has_term(result) }

  if with_id_or_name(state, vocabulary, reference) is some(id) { return id }

  // Several split terms may have had the name, and then it means the newest.
  split_terms_named(state, vocabulary, reference).last()
    else fail refusal(:unknown_term, [("vocabulary", vocabulary), ("term", reference)])
}

// A term that's named twice, as by two of its synonyms, is returned once.
pub fn find_all(state: State, vocabulary: Str, references: [Reference]) -> List<TermId> {
  claim if succeeds {
    every id in result { state.has_term(id) }
  }

  Set.of(references.map(reference => find(state, vocabulary, reference))).into_list()
}

// Outside a vocabulary, a name is written after its vocabulary's, as in "topics:Mercury".
pub fn find_anywhere(state: State, reference: Str) -> TermId {
  claim if succeeds { state.has_term(result) }

  if reference.cut(':') is (vocabulary, some(name)) { return find(state, vocabulary, name) }
  heir_of(state, TermId { text: reference }) else fail refusal(:unknown_term, [("term", reference)])
}

pub fn find_all_anywhere(state: State, references: [Reference]) -> List<TermId> {
  claim if succeeds {
    every id in result { state.has_term(id) }
  }

  Set.of(references.map(reference => find_anywhere(state, reference))).into_list()
}

// Returns a term that keeps `id` from having this name. A term in use may take a split term's
// names, and the split term may keep them, but it can't gain one that any other term has.
pub fn rival_for(state: State, id: TermId, term: Term, name: Str) -> TermId? {
  split = if term.is_split() { split_terms_named(state, term.vocabulary, name) } else { [] }
  if split.has(id) { return none }
  if with_id_or_name(state, term.vocabulary, name) is some(holder) and holder != id {
    return holder
  }

  split.last()
}

// How replies show terms.
import format
import json { Json }
import ./groups
import ./hierarchy { TermId }
import ./matching
import ./state { State }
import ./terms

// The short form, for a term that something else refers to.
pub data Mention is Json { id: Text, vocabulary: Text, label: Text, is_split: Bool }

pub fn mention(state: State, id: TermId) -> Mention {
  state.terms.read(id, term => {
    Mention {
      id: id.text,
      vocabulary: term.vocabulary,
      label: term.label,
      is_split: term.is_split(),
    }
  }) else panic("nothing refers to a term that's gone")
}

pub fn mention_all(state: State, ids: [TermId]) -> List<Mention> {
  ids.map(id => mention(state, id)).sorted_by(each => (each.vocabulary[..], each.label[..]))
}

pub data TermJson is Json {
  id: Text,
  label: Text,
  synonyms: List<Text>,
  broader: List<Mention>,
  narrower: List<Mention>,
  split_into: List<Mention>,
}

pub fn view(state: State, id: TermId) -> TermJson {
  term = terms.get(state, id)
  TermJson {
    id: id.text,
    label: term.label,
    synonyms: term.synonyms,
    broader: mention_all(state, state.hierarchy.broader(id)),
    narrower: mention_all(state, state.hierarchy.narrower(id)),
    split_into: mention_all(state, terms.split_into(state, id)),
  }
}

pub data DetailsJson is Json { term: format.Flat<TermJson>, groups: List<Text>, item_count: Int }

pub fn details(state: State, id: TermId) -> DetailsJson {
  DetailsJson {
    term: format.Flat { value: view(state, id) },
    groups: groups.with_member(state, id).map(key => key.1),
    item_count: matching.items_under(state, [id]).size,
  }
}

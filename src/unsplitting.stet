// Undoing a split. The old term goes back into use, and takes over all that the new terms have now.
import ./groups
import ./hierarchy { TermId }
import ./matching
import ./merging
import ./state { State, Tag, Term }
import ./terms

pub fn unsplit(edit state: State, source: TermId, parts: [TermId]) {
  require not parts.has(source)

  reopen(edit state, source, parts)
  drop_reviews(edit state, source)
  for part in parts { merging.move_references(edit state, part, source) }
  groups.check_above(state, [source])
}

// The new terms go first, since they may have taken the old one's names.
fn reopen(edit state: State, source: TermId, parts: [TermId]) {
  term = terms.get(state, source)
  merged_ids = term.merged_ids + parts.flat_map(part => terms.get(state, part).merged_ids + [part])
  for part in parts { state.terms.remove(part) }
  terms.save(edit state, source, Term { ..term, merged_ids, successors: [] })
}

fn drop_reviews(edit state: State, source: TermId) {
  for item in matching.items_tagged(state, source) { state.tags.put((item, source), Tag {}) }
}

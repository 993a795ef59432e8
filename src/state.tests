// These tests break each rule in `State.rules` on purpose. The routes never do, so nothing else
// would notice if a rule were weakened or removed.

fn term(name: Str) -> TermId { TermId { text: name } }

// Each term but "spare" has just one thing that refers to it.
fn library() -> State {
  var state = State {}
  for name in ["spare", "tagged", "searched", "grouped", "low", "high", "successor"] {
    state.terms.insert(term(name), Term { vocabulary: "v", label: name, synonyms: [] })
  }

  split = Term { vocabulary: "v", label: "split", synonyms: [], successors: [term("successor")] }
  state.terms.insert(term("split"), split)
  expect state.hierarchy.link(term("low"), term("high"))
  state.groups.insert(("v", "group"), Group { terms: [term("grouped")] })
  state.items.insert("soup", Item { title: "Soup", description: "", fields: Map() })
  state.tags.insert(("soup", term("tagged")), Tag {})
  state.searches.insert(("ann", "1"), search_for("searched"))
  state
}

fn search_for(name: Str) -> SavedSearch {
  SavedSearch { name: "Mine", query: Query { all_of: [], any_of: [], none_of: [term(name)] } }
}

// Whether the rules let Bo make this edit, with this role.
fn is_allowed(role: Role, make_edit: fn(edit State)) -> Bool {
  before = library()
  var after = copy before, tx = saved_state.fake_tx("bo", Moment.epoch(), role.level)
  make_edit(edit after)
  saved_state.run_rules(before, after, edit tx)
  tx.broken_rule is none
}

test "only a curator changes a vocabulary" {
  role = each(Role.all)
  may = role is :curator | :admin
  expect is_allowed(role, state => state.vocabularies.put("w", Vocabulary { description: "" }))
    == may
  expect is_allowed(role, state => state.terms.remove(term("spare"))) == may
  expect is_allowed(role, state => state.groups.remove(("v", "group"))) == may
  expect is_allowed(role, state => state.hierarchy.unlink(term("low"), term("high"))) == may
}

test "only a contributor changes an item" {
  role = each(Role.all)
  may = role is not (:no_access | :reader)
  expect is_allowed(role, state => {
    _ = state.items.update("soup", item => { item.title = "Stew" })
  }) == may

  expect is_allowed(role, state => state.tags.put(("soup", term("spare")), Tag {})) == may
}

test "only its owner or a merge changes a saved search" {
  expect is_allowed(:reader, state => state.searches.put(("bo", "1"), search_for("spare")))
  expect not is_allowed(:admin, state => state.searches.put(("ann", "1"), search_for("spare")))
  expect not is_allowed(:admin, state => state.searches.remove(("ann", "1")))
  expect is_allowed(:curator, state => {
    state.terms.remove(term("searched"))
    state.searches.put(("ann", "1"), search_for("spare"))
  })
}

test "a tag is of an item and a term that exist" {
  expect not is_allowed(:admin, state => state.tags.put(("stew", term("spare")), Tag {}))
  expect not is_allowed(:admin, state => state.tags.put(("soup", term("unknown")), Tag {}))
  expect not is_allowed(:admin, state => state.items.remove("soup"))
}

test "nothing refers to a term that's gone" {
  name = each("tagged", "searched", "grouped", "low", "high", "successor")
  expect not is_allowed(:admin, state => state.terms.remove(term(name)))
}

// These tests break each rule in `State.rules` on purpose. The routes never do, so nothing else
// would notice if a rule were weakened or removed.
import server/members

fn term(name: Str) -> TermId { TermId { text: name } }

// Each term but "spare" and "split" has just one kind of thing that refers to it.
fn library() -> State {
  var state = State {}
  for name in ["spare", "tagged", "searched", "grouped", "low", "high", "successor"] {
    state.terms.insert(term(name), Term { vocabulary: "v", label: name, synonyms: [] })
  }

  for label in ["split", "awaited"] {
    split = Term { vocabulary: "v", label, synonyms: [], successors: [term("successor")] }
    state.terms.insert(term(label), split)
  }

  expect state.hierarchy.link(term("low"), term("high"))
  state.groups.insert(("v", "group"), Group { terms: [term("grouped")] })
  state.items.insert("soup", Item { title: "Soup", description: "", fields: Map() })
  state.tags.insert(("soup", term("tagged")), Tag {})
  state.tags.insert(("soup", term("awaited")), Tag { doubt: Doubt { fitting: [] } })
  for owner in ["ann", "bo"] { state.searches.insert((owner, "1"), search_for("searched")) }
  state.changes.insert("1", past_merge())
  state
}

fn past_merge() -> Change {
  Change {
    vocabulary: "v",
    kind: :merge,
    at: Moment.epoch(),
    by: "cy",
    from: "gone",
    into: ["spare"],
    items: 0,
    status: :undone_by("di"),
  }
}

fn search_for(name: Str) -> SavedSearch {
  SavedSearch { name: "Mine", query: Query { all_of: [], any_of: [], none_of: [term(name)] } }
}

// Whether the rules let Bo make this edit, with this role.
fn is_allowed(role: Role, make_edit: fn(edit State)) -> Bool {
  before = library()
  var after = copy before, tx = saved_state.fake_tx("bo", Moment.epoch(), role.level)
  make_edit(edit after)
  saved_state.run_rules(before, after, edit tx)
  tx.broken_rule is none
}

test "only a curator changes a vocabulary" {
  role = each(Role.all)
  may = role is :curator | :admin
  expect is_allowed(role, state => state.vocabularies.put("w", Vocabulary { description: "" }))
    == may
  expect is_allowed(role, state => state.terms.remove(term("spare"))) == may
  expect is_allowed(role, state => state.groups.remove(("v", "group"))) == may
  expect is_allowed(role, state => state.hierarchy.unlink(term("low"), term("high"))) == may
  expect is_allowed(role, state => state.changes.put("2", past_merge())) == may
  expect is_allowed(role, state => state.changes.remove("1")) == may
}

test "only a contributor changes an item" {
  role = each(Role.all)
  may = role is not (:no_access | :reader)
  expect is_allowed(role, state => {
    _ = state.items.update("soup", item => { item.title = "Stew" })
  }) == may

  expect is_allowed(role, state => state.tags.put(("soup", term("spare")), Tag {})) == may
}

test "only its owner or a merge changes a saved search" {
  expect is_allowed(:reader, state => state.searches.put(("bo", "2"), search_for("spare")))
  expect not is_allowed(:admin, state => state.searches.put(("ann", "1"), search_for("spare")))
  expect not is_allowed(:admin, state => state.searches.remove(("ann", "1")))
}

test "only its owner deletes a saved search, or an admin once they've left" {
  (role, owners_role) = (each(Role.all), each(Role.all))
  var tx = saved_state.fake_tx("bo", Moment.epoch(), role.level)
  owner = members.add_account(edit tx, "di", members.no_password(), database).to_member().id
  members.set_role(edit tx, owner, owners_role.level, members.allowed_by_app(), database)
  var before = library()
  before.searches.insert((owner, "1"), search_for("searched"))

  // Nobody else may edit or add one, even then.
  put_id: Text? = each(none, "1", "2")
  var after = copy before
  if put_id is some(id) {
    after.searches.put((owner, id), search_for("spare"))
  } else {
    after.searches.remove((owner, "1"))
  }

  saved_state.run_rules(before, after, edit tx)
  expect (tx.broken_rule is none)
    == (put_id is none and role is :admin and owners_role is :no_access)
}

test "a merge only swaps the term that went for the one that stayed" {
  right = search_for("spare")
  wrong = each(
    search_for("tagged"),
    SavedSearch { ..right, name: "Yours" },
    SavedSearch { ..right, query: Query { ..right.query, none_of: [] } },
    SavedSearch { ..right, query: Query { ..right.query, none_of: [term("spare"), term("low")] } },
    SavedSearch { ..right, query: Query { ..right.query, all_of: [term("spare")] } },
    SavedSearch { ..right, query: Query { ..right.query, any_of: [term("spare")] } },
  )

  // That goes for the curator's own search too.
  for wronged in ["ann", "bo"] {
    for search in [right, wrong] {
      expect is_allowed(:curator, state => {
        state.terms.remove(term("searched"))
        _ = state.terms.update(term("spare"), heir => heir.merged_ids.push(term("searched")))
        for owner in ["ann", "bo"] { state.searches.put((owner, "1"), right) }
        state.searches.put((wronged, "1"), search)
      }) == (search == right)
    }
  }
}

test "an undo only gives a search back the term that returns" {
  (plain, both) = (search_for("searched"), [term("searched"), term("back")])
  allowed = [
    search_for("back"),
    SavedSearch { ..plain, query: Query { ..plain.query, none_of: both } },
  ]
  search = each(
    allowed[0],
    allowed[1],
    search_for("spare"),
    SavedSearch { ..allowed[0], name: "Yours" },
    SavedSearch { ..plain, query: Query { ..plain.query, all_of: [term("back")] } },
    SavedSearch { ..plain, query: Query { ..plain.query, none_of: [term("back"), term("low")] } },
  )

  // The term that returns has to be one that was merged into the search's own.
  heir = each("searched", "spare")
  var before = library()
  _ = before.terms.update(term(heir), row => row.merged_ids.push(term("back")))
  var after = library(), tx = saved_state.fake_tx("bo", Moment.epoch(), Role.curator.level)
  after.terms.insert(term("back"), Term { vocabulary: "v", label: "back", synonyms: [] })
  after.searches.put(("ann", "1"), search)
  saved_state.run_rules(before, after, edit tx)
  expect (tx.broken_rule is none) == (heir == "searched" and allowed.has(search))
}

test "a deletion isn't a merge" {
  expect not is_allowed(:curator, state => {
    state.terms.remove(term("searched"))
    for owner in ["ann", "bo"] { state.searches.put((owner, "1"), search_for("spare")) }
  })
}

test "a tag is of an item and a term that exist" {
  expect not is_allowed(:admin, state => state.tags.put(("stew", term("spare")), Tag {}))
  expect not is_allowed(:admin, state => state.tags.put(("soup", term("unknown")), Tag {}))
  expect not is_allowed(:admin, state => state.items.remove("soup"))
}

test "nothing refers to a term that's gone" {
  name = each("tagged", "searched", "grouped", "low", "high", "successor")
  expect not is_allowed(:admin, state => state.terms.remove(term(name)))
}

fn mark_split(edit state: State, name: Str, successor: Str = "successor") {
  _ = state.terms.update(term(name), row => row.successors.push(term(successor)))
}

test "a link, a group, a saved search or a split names terms that exist" {
  name = each("tagged", "unknown")
  exists = name == "tagged"
  expect is_allowed(:admin, state => { _ = state.hierarchy.link(term(name), term("high")) })
    == exists
  expect is_allowed(:admin, state => { _ = state.hierarchy.link(term("low"), term(name)) })
    == exists
  group = Group { terms: [term("spare"), term(name)] }
  expect is_allowed(:admin, state => state.groups.put(("v", "group"), group)) == exists
  expect is_allowed(:admin, state => mark_split(edit state, "spare", name)) == exists

  (named, empty) = ([term(name)], Query { all_of: [], any_of: [], none_of: [] })
  for query in [
    Query { ..empty, all_of: named },
    Query { ..empty, any_of: named },
    Query { ..empty, none_of: named },
  ] {
    search = SavedSearch { name: "Mine", query }
    expect is_allowed(:admin, state => state.searches.put(("bo", "2"), search)) == exists
  }
}

test "an item waits for review just when it has a split term" {
  waits = each(false, true)
  tag = Tag { doubt: if waits { Doubt { fitting: [] } } else { none } }
  expect is_allowed(:admin, state => state.tags.put(("soup", term("split")), tag)) == waits
  expect is_allowed(:admin, state => state.tags.put(("soup", term("spare")), tag)) != waits
  expect is_allowed(:admin, state => {
    mark_split(edit state, "tagged")
    state.tags.put(("soup", term("tagged")), tag)
  }) == waits

  // Putting the term back in use, and no more, would strand the items that wait.
  expect not is_allowed(:admin, state => {
    _ = state.terms.update(term("awaited"), row => row.successors.clear())
  })
}

test "no term is beneath a split term" {
  expect not is_allowed(:admin, state => { _ = state.hierarchy.link(term("low"), term("split")) })
  expect not is_allowed(:admin, state => mark_split(edit state, "high"))
  expect is_allowed(:admin, state => mark_split(edit state, "low"))
}

// The library's items, and the tags that contributors give them.
import error
import json { Json }
import server/http { Created, WithSlashes }
import server/saved_state { Tx }
import ./groups
import ./hierarchy { TermId }
import ./lookups { References }
import ./problems { refusal }
import ./roles { Contributor, Reader }
import ./routes
import ./state { database, Description, Fields, Item, State, Tag, Title }
import ./term_views { Mention }
import ./terms

pub fn add_routes(edit router: http.Router<Text>) {
  routes.write(edit router, "POST /items", create)
  routes.read(edit router, "GET /items/:id", show)
  routes.write(edit router, "PATCH /items/:id", update)
  routes.write(edit router, "DELETE /items/:id", delete)
  routes.write(edit router, "PUT /items/:id/tags/:term*", put_tag)
  routes.write(edit router, "DELETE /items/:id/tags/:term*", delete_tag)
}

// A merge or a split never adds to an item's tags, so neither has to check this. An undo may.
pub const max_tags = 100

pub fn get(state: State, id: Str) -> Item { error.found(state.items.get(id)) }

pub fn tags(state: State, id: Str) -> List<TermId> {
  claim every term: TermId { result.has(term) == state.has_tag(id, term) }

  state.tags.all().under(id).keys().map(key => key.1)
}

pub spec fn adds_tags(before: State, after: State, id: Text, added: [TermId]) -> Bool {
  every item: Text {
    every term: TermId {
      after.has_tag(item, term) == (before.has_tag(item, term) or (item == id and added.has(term)))
    }
  }
}

// Gives an item these tags, beside those that it has.
pub fn tag(edit state: State, id: Str, added: [TermId]) {
  claim if succeeds { adds_tags(old state, state, id, added) }
  claim if succeeds and (old state).is_consistent() { state.is_consistent() }
  claim if succeeds and (old state).is_valid() { state.obeys_groups() }

  if not state.items.has(id) { fail error.not_found() }
  for done, term in added {
    invariant adds_tags(old state, state, id, added[..done])

    terms.check_not_split(state, term)
    state.tags.put((id, term), Tag {})
  }

  if state.tags.count_under(id) > max_tags { fail refusal(:too_many_tags) }
  groups.check_item(state, id)
}

pub fn untag(edit state: State, id: Str, term: TermId) {
  claim if (old state).is_consistent() { state.is_consistent() }
  claim if (old state).is_valid() { state.obeys_groups() }

  state.tags.remove((id, term))
}

pub data NewItem is Json {
  title: Title,
  description: Description = "",
  fields: Fields = Map(),
  tags: References = [],
}

pub fn add(edit state: State, edit tx: Tx, new: NewItem) -> Text {
  claim if succeeds and (old state).is_consistent() { state.is_consistent() }
  claim if succeeds and (old state).is_valid() { state.obeys_groups() }

  id = tx.new_id()
  state.items.insert(id, Item {
    title: new.title,
    description: new.description,
    fields: new.fields,
  })

  tag(edit state, id, lookups.find_all_anywhere(state, new.tags))
  id
}

pub fn remove(edit state: State, id: Str) {
  claim if succeeds and (old state).is_consistent() { state.is_consistent() }
  claim if succeeds and (old state).is_valid() { state.obeys_groups() }

  if not state.items.has(id) { fail error.not_found() }
  state.items.remove(id)
  _ = state.tags.remove_range(:under(id))
}

pub data ItemJson is Json {
  id: Text,
  title: Text,
  description: Text,
  fields: Fields,
  tags: List<Mention>,
}

pub fn view(state: State, id: Str) -> ItemJson {
  claim if succeeds { result.id == id }
  claim succeeds == (state.items.row(id) is not none)

  Item { title, description, fields } = get(state, id)
  ItemJson { id, title, description, fields, tags: term_views.mention_all(state, tags(state, id)) }
}

fn create(_: Contributor, edit state: State, edit tx: Tx, new: NewItem) -> Created<ItemJson> {
  id = add(edit state, edit tx, new)
  Created(view(state, id))
}

fn show(_: Reader, id: Str) -> ItemJson { view(database.state(), id) }

// A field that's left out stays as it is.
data ItemChanges { title: Title? = none, description: Description? = none, fields: Fields? = none }
ItemChanges is Json { null_is_none = false }

fn update(
  _: Contributor,
  edit state: State,
  edit _tx: Tx,
  id: Str,
  changes: ItemChanges,
) -> ItemJson {
  var item = get(state, id)
  if changes.title is some(title) { item.title = title }
  if changes.description is some(description) { item.description = description }
  if changes.fields is some(fields) { item.fields = fields }
  state.items.put(id, item)
  view(state, id)
}

fn delete(_: Contributor, edit state: State, edit _tx: Tx, id: Str) { remove(edit state, id) }

fn put_tag(
  _: Contributor,
  edit state: State,
  edit _tx: Tx,
  id: Str,
  term: WithSlashes,
) -> ItemJson {
  tag(edit state, id, [lookups.find_anywhere(state, term.text)])
  view(state, id)
}

fn delete_tag(
  _: Contributor,
  edit state: State,
  edit _tx: Tx,
  id: Str,
  term: WithSlashes,
) -> ItemJson {
  untag(edit state, id, lookups.find_anywhere(state, term.text))
  view(state, id)
}

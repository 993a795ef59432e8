// A vocabulary is a named set of terms.
import error
import json { Json }
import server/http { Created, Request }
import server/saved_state { Tx }
import ./history
import ./paging { PageJson, Paging }
import ./problems { refusal }
import ./roles { Curator, Reader }
import ./routes
import ./state { database, Description, Slug, State, Vocabulary }

pub fn add_routes(edit router: http.Router<Text>) {
  routes.read(edit router, "GET /vocabularies", list)
  routes.write(edit router, "POST /vocabularies", create)

  // Its history goes with it, and that may be large.
  routes.long_edit(edit router, "DELETE /vocabularies/:vocabulary", delete)
}

pub fn check_exists(state: State, vocabulary: Str) {
  if not state.vocabularies.has(vocabulary) { fail error.not_found() }
}

data VocabularyJson is Json { name: Slug, description: Description = "" }

fn list(_: Reader, request: Request, paging: Paging) -> PageJson<VocabularyJson> {
  database.read(request, state => {
    page = state.vocabularies.all().page(paging.from, paging.limit, (name, vocabulary) => {
      VocabularyJson { name, description: vocabulary.description }
    })

    PageJson { results: page.items, next: page.next }
  })
}

fn create(
  _: Curator,
  edit state: State,
  edit _tx: Tx,
  new: VocabularyJson,
) -> Created<VocabularyJson> {
  if state.vocabularies.has(new.name) { fail refusal(:name_taken, [("name", new.name)]) }
  state.vocabularies.insert(new.name, Vocabulary { description: new.description })
  Created(new)
}

fn delete(_: Curator, edit state: State, edit _tx: Tx, vocabulary: Str) {
  check_exists(state, vocabulary)
  if state.terms.all_by(it => it.label).under(vocabulary).limit(1).count() > 0 {
    fail refusal(:in_use, [("used_by", "a term")])
  }

  state.vocabularies.remove(vocabulary)
  _ = state.groups.remove_range(:under(vocabulary))
  history.forget_vocabulary(edit state, vocabulary)
}

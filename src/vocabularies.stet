// A vocabulary is a named set of terms.
import error
import json { Json }
import server/http { Created, Reply, Request, Response }
import server/verbs { Verbs }
import ./budgets
import ./history
import ./paging { PageJson, Paging }
import ./problems { refusal }
import ./roles { Curator, Reader }
import ./state { database, Description, Slug, Vocabulary }
import ./turns

pub fn add_routes(edit router: http.Router<Text>) {
  router.read("GET /vocabularies", list)
  router.write("POST /vocabularies", create)

  // Its history goes with it, and that may be large.
  router.with(budgets.restructuring, slow => slow.write("DELETE /vocabularies/:vocabulary", delete))
}

data VocabularyJson is Json { name: Slug, description: Description = "" }

fn list(_: Reader, request: Request, paging: Paging) -> PageJson<VocabularyJson> {
  database.read(request, state => {
    page = state.vocabularies.all().page(paging.from, paging.limit, (name, vocabulary) => {
      VocabularyJson { name, description: vocabulary.description }
    })

    PageJson { results: page.items, next: page.next }
  })
}

fn create(curator: Curator, request: Request, new: VocabularyJson) -> Response {
  turns.write(request, curator.caller, (state, _) => {
    if state.vocabularies.has(new.name) { fail refusal(:name_taken, [("name", new.name)]) }
    state.vocabularies.insert(new.name, Vocabulary { description: new.description })
    Created(new).respond()
  })
}

fn delete(curator: Curator, request: Request, vocabulary: Str) -> Response {
  turns.write_alone(request, curator.caller, (state, _) => {
    if not state.vocabularies.has(vocabulary) { fail error.not_found() }
    if state.terms.all_by(it => it.label).under(vocabulary).limit(1).count() > 0 {
      fail refusal(:in_use, [("used_by", "a term")])
    }

    state.vocabularies.remove(vocabulary)
    _ = state.groups.remove_range(:under(vocabulary))
    history.forget_vocabulary(edit state, vocabulary)
    http.empty(204)
  })
}

// A vocabulary is a named set of terms.
import json { Json }
import server/http { Created, Reply, Request, Response }
import server/verbs { Verbs }
import ./paging { PageJson, Paging }
import ./problems { refusal }
import ./roles { Curator, Reader }
import ./state { database, Description, Slug, Vocabulary }

pub fn add_routes(edit router: http.Router<Text>) {
  router.read("GET /vocabularies", list)
  router.write("POST /vocabularies", create)
}

data VocabularyJson is Json { name: Slug, description: Description = "" }

fn list(_: Reader, request: Request, paging: Paging) -> PageJson<VocabularyJson> {
  database.read(request, state => {
    page = state.vocabularies.all().page(paging.from, paging.limit, (name, vocabulary) => {
      VocabularyJson { name, description: vocabulary.description }
    })

    PageJson { results: page.items, next: page.next }
  })
}

fn create(curator: Curator, request: Request, new: VocabularyJson) -> Response {
  database.write(request, curator.caller, (state, _) => {
    if state.vocabularies.has(new.name) { fail refusal(:name_taken, [("name", new.name)]) }
    state.vocabularies.insert(new.name, Vocabulary { description: new.description })
    Created(new).respond()
  })
}

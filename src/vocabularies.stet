// A vocabulary is a named set of terms.
import error
import json { Json }
import server/http { Created, Reply, Request, Response, SignedIn }
import server/verbs { Verbs }
import ./state { database, Description, Slug, Vocabulary }

pub fn add_routes(edit router: http.Router<Text>) { router.write("POST /vocabularies", create) }

data VocabularyJson is Json { name: Slug, description: Description = "" }

fn create(caller: SignedIn<Text>, request: Request, new: VocabularyJson) -> Response {
  database.write(request, caller, (state, _) => {
    if state.vocabularies.has(new.name) {
      fail error.conflict("There's already a vocabulary with that name.", code: "name_taken")
    }

    state.vocabularies.insert(new.name, Vocabulary { description: new.description })
    Created(new).respond()
  })
}

// Searches that a member keeps, which only they can see. They hold terms' ids, and not the names
// that were typed, so renaming a term or reusing its name doesn't change them.
import error
import json { Json }
import server/http { Created, Request, Response, Staff }
import server/members { Member }
import server/saved_state { Tx }
import server/verbs { Verbs }
import ./paging { PageJson, Paging }
import ./problems { refusal }
import ./roles { Reader, Role }
import ./routes
import ./searches { ResultsJson, Wanted }
import ./state { database, Name, SavedSearch, State }
import ./term_views { Mention }
import ./turns

pub fn add_routes(edit router: http.Router<Text>) {
  routes.read(edit router, "GET /searches", list)
  routes.write(edit router, "POST /searches", create)
  routes.read(edit router, "GET /searches/:id", show)
  routes.write(edit router, "DELETE /searches/:id", delete)
  routes.read(edit router, "GET /searches/:id/items", run)

  // This is an admin's route, so it ignores its query, as those in accounts.stet do.
  router.write("DELETE /members/:id/searches", delete_all)
}

const max_per_member = 200

// Someone else's search gets 404, as if it didn't exist.
fn get(state: State, reader: Reader, id: Str) -> SavedSearch {
  error.found(state.searches.get((reader.caller.id, id)))
}

type Lookup = found(SavedSearch) | refused(error.Error)

fn look_up(state: State, reader: Reader, id: Str) -> Lookup {
  :found(get(state, reader, id) catch failure { return :refused(failure) })
}

// Whatever someone else saves or deletes, `get` gives this reader the same search or the same
// refusal. Only this function's claim is used.
pub fn keeps_others_secret(
  edit state: State,
  reader: Reader,
  asked_id: Str,
  key: (Text, Text),
  secret: SavedSearch?,
) -> ProofOnly<Bool> fails nothing {
  claim result

  if key.0 == reader.caller.id { return proof_only(true) }
  before = look_up(state, reader, asked_id)
  if secret is some(search) { state.searches.put(key, search) } else { state.searches.remove(key) }
  after = look_up(state, reader, asked_id)
  proof_only(identical(before, after))
}

data QueryJson { all_of: List<Mention>, any_of: List<Mention>, none_of: List<Mention> }

data SearchJson is Json { id: Text, name: Text, query: QueryJson }

fn view(state: State, id: Str, search: SavedSearch) -> SearchJson {
  query = QueryJson {
    all_of: term_views.mention_all(state, search.query.all_of),
    any_of: term_views.mention_all(state, search.query.any_of),
    none_of: term_views.mention_all(state, search.query.none_of),
  }

  SearchJson { id, name: search.name, query }
}

fn list(reader: Reader, request: Request, paging: Paging) -> PageJson<SearchJson> {
  database.read(request, state => {
    own = state.searches.all().under(reader.caller.id)
    page = own.page(paging.from, paging.limit, ((_, id), search) => view(state, id, search))
    PageJson { results: page.items, next: page.next }
  })
}

data NewSearch is Json { name: Name, query: Wanted }

fn create(_: Reader, edit state: State, edit tx: Tx, new: NewSearch) -> Created<SearchJson> {
  if state.searches.count_under(tx.user_id) >= max_per_member { fail refusal(:too_many_searches) }
  id = tx.new_id()
  search = SavedSearch { name: new.name, query: searches.query_for(state, new.query) }
  state.searches.insert((tx.user_id, id), search)
  Created(view(state, id, search))
}

fn show(reader: Reader, id: Str) -> SearchJson {
  state = database.state()
  view(state, id, get(state, reader, id))
}

fn delete(reader: Reader, edit state: State, edit tx: Tx, id: Str) {
  _ = get(state, reader, id)
  state.searches.remove((tx.user_id, id))
}

// Deletes the searches of a member who has left, which would otherwise hold their terms for good.
pub fn clear(edit state: State, member: Member) {
  claim succeeds == (member.role == Role.no_access.level)
  claim every key: (Text, Text) {
    if succeeds and key.0 == member.id {
      state.searches.row(key) is none
    } else {
      identical(state.searches.row(key), (old state).searches.row(key))
    }
  }

  claim identical(state, State { ..old state, searches: state.searches })

  if member.role != Role.no_access.level { fail refusal(:member_has_access) }
  _ = state.searches.remove_range(:under(member.id))
}

fn delete_all(admin: Staff<Text>, request: Request, id: Str) -> Response {
  turns.write(request, admin, (state, tx) => {
    // The route has checked this, but the proof of the store's rule only sees the change.
    if tx.role < Role.admin.level { fail error.forbidden() }
    clear(edit state, error.found(tx.members.get(id)))
    http.empty(204)
  })
}

fn run(reader: Reader, request: Request, id: Str, paging: Paging) -> ResultsJson {
  database.read(request, state => searches.results(state, get(state, reader, id).query, paging))
}

// Searching for items by terms and everything beneath them.
import json { Json }
import server/http { Request }
import server/verbs { Verbs }
import ./items { ItemJson }
import ./matching
import ./paging { Paging }
import ./roles { Reader }
import ./state { database, Query, State }
import ./terms { Reference }

pub fn add_routes(edit router: http.Router<Text>) { router.read("GET /items", search) }

pub type SearchTerms = List<Reference> where it.size <= 20

// A Query as a request gives it.
pub data Wanted is Json, http.Query {
  all_of: SearchTerms = [],
  any_of: SearchTerms = [],
  none_of: SearchTerms = [],
}

pub fn query_for(state: State, wanted: Wanted) -> Query {
  Query {
    all_of: terms.find_all_anywhere(state, wanted.all_of),
    any_of: terms.find_all_anywhere(state, wanted.any_of),
    none_of: terms.find_all_anywhere(state, wanted.none_of),
  }
}

pub data ResultsJson { total: Int, results: List<ItemJson>, next: Text? }
pub ResultsJson is Json { writes_null = true }

// A page's cursor is the id of its last item.
pub fn results(state: State, query: Query, paging: Paging) -> ResultsJson {
  found = matching.find(state, query)
  remaining = found[found.partition_point(id => id <= paging.from)..]
  page = remaining.first_items(paging.limit)
  ResultsJson {
    total: found.size,
    results: page.map(id => items.view(state, id)),
    next: if page.size < remaining.size { page.last() } else { none },
  }
}

fn search(_: Reader, request: Request, wanted: Wanted, paging: Paging) -> ResultsJson {
  database.read(request, state => results(state, query_for(state, wanted), paging))
}

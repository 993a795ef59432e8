// Searching for items by terms and everything beneath them.
import json { Json }
import server/http { Request }
import ./items { ItemJson }
import ./lookups { Reference }
import ./matching
import ./paging { PageSize, Paging }
import ./roles { Reader }
import ./routes
import ./state { database, Query, State }

pub fn add_routes(edit router: http.Router<Text>) { routes.read(edit router, "GET /items", search) }

pub type SearchTerms = List<Reference> where it.size <= 20

// A Query as a request gives it.
pub data Wanted is Json, http.Query {
  all_of: SearchTerms = [],
  any_of: SearchTerms = [],
  none_of: SearchTerms = [],
}

pub fn query_for(state: State, wanted: Wanted) -> Query {
  claim if succeeds { state.has_terms_of(result) }

  Query {
    all_of: lookups.find_all_anywhere(state, wanted.all_of),
    any_of: lookups.find_all_anywhere(state, wanted.any_of),
    none_of: lookups.find_all_anywhere(state, wanted.none_of),
  }
}

pub data ResultsJson { total: Int, results: List<ItemJson>, next: Text? }
pub ResultsJson is Json { writes_null = true }

spec fn ResultsJson.ids(self) -> [Text] { @results.map(item => item.id) }

// A page's cursor is the id of its last item.
pub fn results(state: State, query: Query, paging: Paging) -> ResultsJson {
  // A page has just the matches after its own cursor, up to and including the next one. So pages
  // neither overlap nor leave a gap, even if the library changes between them.
  claim if succeeds {
    every item: Text {
      result.ids().has(item)
        == (matching.is_match(state, query, item)
          and paging.from < item
          and (if result.next is some(next) { item <= next }))
    }
  }

  claim if succeeds {
    matching.is_ascending(result.ids()) and result.results.size <= paging.limit
  }

  // Only the last page is short, and each moves the cursor on.
  claim if succeeds and result.next is some(next) {
    result.results.size == paging.limit and paging.from < next
  }

  claim if succeeds { result.total == matching.find(state, query).size }

  found = matching.find(state, query)
  remaining = found[found.partition_point(id => id <= paging.from)..]
  page = remaining.first_items(paging.limit)
  ResultsJson {
    total: found.size,
    results: page.map(id => items.view(state, id)),
    next: if page.size < remaining.size { page.last() } else { none },
  }
}

// Follows `next` from the first page to the last, as a reader does. Only its claims are used.
pub fn read_every_page(state: State, query: Query, limit: PageSize) -> List<Text> {
  // The pages have each match exactly once. The first cursor is "", which no real id is.
  claim if succeeds {
    every item: Text {
      result.has(item) == (matching.is_match(state, query, item) and item != "")
    }
  }

  claim if succeeds { matching.is_ascending(result) }

  var seen = List<Text>(), from: Text = ""
  loop {
    invariant every item: Text {
      seen.has(item) == (matching.is_match(state, query, item) and "" < item <= from)
    }

    invariant matching.is_ascending(seen)

    page = results(state, query, Paging { from, limit })
    seen.extend(page.results.map(item => item.id))
    from = page.next else return seen
  }
}

fn search(_: Reader, request: Request, wanted: Wanted, paging: Paging) -> ResultsJson {
  database.read(request, state => results(state, query_for(state, wanted), paging))
}

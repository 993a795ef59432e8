// Which query parameters each of the library's routes takes. The server would ignore any other, so
// a slip such as `?dry_run=true` would go ahead and do more than was meant.
import error
import url
import server/http { Request }

const lists: List<Text> = [
  "/vocabularies",
  "/vocabularies/:vocabulary/terms",
  "/vocabularies/:vocabulary/groups",
  "/vocabularies/:vocabulary/changes",
  "/items",
  "/reviews",
  "/searches",
  "/searches/:id/items",
]

// The names are the fields of `paging.Paging` and `searches.Wanted`.
fn is_taken(request: Request, name: Str) -> Bool {
  not request.may_write() and match name {
    "from" | "limit" => lists.has(request.route())
    "all_of" | "any_of" | "none_of" => request.route() == "/items"
    else => false
  }
}

// The refusal has the same form as that of an unknown name in a body.
pub fn check(request: Request) {
  (_, some(query)) = request.target().cut('?') else return
  if url.parse_query(query).first_where(param => not is_taken(request, param.name))
      is some(unknown) {
    refused = error.new(400, "isn't a parameter of this route", code: "unknown_name")
    fail error.with_field(refused, unknown.name)
  }
}

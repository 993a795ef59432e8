// A route of the library takes just the query parameters that its handler reads. The server would
// ignore any other, so a slip such as `?dry_run=true` would go ahead and do more than was meant.
import error
import format
import url
import server/http { Input, Request }

// The query parameters that one of a handler's inputs is read from.
pub trait Named { const names: List<Str> }

every http.Query is Named {
  names = format.names_of<Self, http.InQuery>()
}

every other type is Named {
  names = []
}

const taken_by<A: record of Input + Named>: List<Str> = {
  var names = List<Str>()
  for _<F> in A { names.extend(F.names) }
  names
}

// A is the handler's inputs. The refusal has the same form as that of an unknown name in a body.
pub fn check<A: record of Input + Named>(request: Request) {
  (_, some(query)) = request.target().cut('?') else return
  if url.parse_query(query).first_where(param => not taken_by<A>.has(param.name)) is some(unknown) {
    refused = error.new(400, "isn't a parameter of this route", code: "unknown_name")
    fail error.with_field(refused, unknown.name)
  }
}

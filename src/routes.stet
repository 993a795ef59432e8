// The kinds of route that the library has. A route's kind gives it its budget and its way of taking
// turns, and its handler's parameters give the role that it needs and the inputs that it takes.
import error
import type_parts
import server/http { Call, Input, Reply, SignedIn }
import server/marks
import server/saved_state { Tx }
import ./budgets
import ./parameters { Named }
import ./roles { HasRole }
import ./state { State }
import ./turns

pub inline fn read<least, A: record of Input + Named, R: Reply>(
  edit router: http.Router<Text>,
  route: Route<http.Reads, least, A>,
  handler: exposed fn(HasRole<least>, ..A) -> R fails error.Error allowing marks.InRead,
) {
  from handler

  router.reads(route.planned, before_body: check_query<A>, steps: call => {
    handler(admit<least, A>(call), ..call.inputs<A>()).respond()
  })
}

// A write's handler is one change to the store, so nothing is saved if it fails.
pub type Writer<least, A, R> =
  pure fn(HasRole<least>, edit State, edit Tx, ..A) -> R fails error.Error allowing marks.InTx

// A write that's small, however large the library is.
pub inline fn write<least, A: Copy + record of Input + Named, R: Reply>(
  edit router: http.Router<Text>,
  route: Route<http.Writes, least, A>,
  handler: Writer<least, A, R>,
) {
  from handler

  router.writes(route.planned, before_body: check_query<A>, steps: call => {
    (caller, inputs) = (admit<least, A>(call), call.inputs<A>())
    turns.write(call.request, call.by, (state, tx) => {
      handler(caller, edit state, edit tx, ..inputs).respond()
    })
  })
}

// A write that needs the large budget, but that other writes may go ahead of. The store drops a
// change that keeps them waiting too long, so this suits one that's quick or that saves nothing.
pub inline fn large_write<least, A: Copy + record of Input + Named, R: Reply>(
  edit router: http.Router<Text>,
  route: Route<http.Writes, least, A>,
  handler: Writer<least, A, R>,
) {
  from handler

  router.with(budgets.large, group => write(edit group, route, handler))
}

// A write whose work grows with the library. It has the large budget, and other writes wait for it.
pub inline fn long_edit<least, A: Copy + record of Input + Named, R: Reply>(
  edit router: http.Router<Text>,
  route: Route<http.Writes, least, A>,
  handler: Writer<least, A, R>,
) {
  from handler

  router.with(budgets.large, group => {
    group.writes(route.planned, before_body: check_query<A>, steps: call => {
      (caller, inputs) = (admit<least, A>(call), call.inputs<A>())
      turns.write_alone(call.request, call.by, (state, tx) => {
        handler(caller, edit state, edit tx, ..inputs).respond()
      })
    })
  })
}

fn check_query<A: record of Input + Named>(call: Call<SignedIn<Text>>) {
  parameters.check<A>(call.request)
}

// The server has checked the caller's role. The query comes next, ahead of the path and the body.
fn admit<least, A: record of Input + Named>(call: Call<SignedIn<Text>>) -> HasRole<least> {
  if not call.ran_before_body() { check_query<A>(call) }
  HasRole<least>.of(call.verified())
}

// A method and a path, as in "GET /items/:id". It doesn't compile unless each `:name` is in A.
pub type Route<V, least, A> { planned: read http.Planned<V, SignedIn<Text>> }

pub Route<V: http.Verb, least, A: record of Input + Named> is FromLiteral<()> {
  fn plan(pieces: [Str], _known: [type_parts.Nothing?]) -> http.Planned<V, SignedIn<Text>>
      fails type_parts.Refused {
    http.plan<V, Text, SignedIn<Text>>(pieces[0], [], http.taken_by<A>, role: least)
  }

  fn fill(plan: http.Planned<V, SignedIn<Text>>, .._holes: ()) -> Route<V, least, A> {
    Route { planned: plan }
  }
}

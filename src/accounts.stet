// Joining, logging in, and the roles that an admin hands out.
import error
import json { Json }
import server/http { Anyone, NoLimit, Request, Response, SignedIn, Staff }
import server/members
import server/verbs { Verbs }
import ./paging { PageJson, Paging }
import ./roles { Role }
import ./state { database }
import ./turns

pub fn add_routes(edit router: http.Router<Text>) {
  router.write("POST /logout", log_out)
  router.read("GET /members", list)
  router.write("PUT /members/:id/role", set_role)

  // These hash a password, so they get a longer time limit.
  router.with(members.slow, group => {
    group.write("POST /join", join)
    group.write("POST /login", log_in)
  })
}

// server/members limits these two itself.
fn join(_: Anyone<NoLimit>, request: Request) -> Response {
  turns.wait()
  members.sign_up_by_name(request, database)
}

fn log_in(_: Anyone<NoLimit>, request: Request) -> Response {
  turns.wait()
  members.log_in_by_name(request, database)
}

fn log_out(caller: SignedIn<Text>, request: Request) -> Response {
  turns.wait()
  members.log_out(request, caller, database)
}

data MemberJson is Json { id: Text, name: Text, role: Role }

fn list(_: Staff<Text>, paging: Paging) -> PageJson<MemberJson> {
  page = database.members().list(paging.from, paging.limit)
  results = page.items.map(member => {
    MemberJson { id: member.id, name: member.name, role: Role.of_level(member.role) }
  })

  PageJson { results, next: page.next }
}

data NewRole is Json { role: Role }

fn set_role(admin: Staff<Text>, request: Request, id: Str, new: NewRole) -> Response {
  turns.write(request, admin, (_, tx) => {
    _ = error.found(tx.members.get(id))
    members.set_role(edit tx, id, new.role.level, members.as_staff(admin), database)
    http.empty(204)
  })
}

// Signing up, and logging in and out, and appointing agents.
import error
import settings
import server/http { Anyone, NoLimit, Request, Response, SignedIn, Staff }
import server/members
import server/verbs { Verbs }
import ./access
import ./join_code { JoinCode }
import ./state { agent_role, database }

pub fn add_routes(edit router: http.Router<Text>) {
  router.write("POST /logout", log_out)
  router.write("PUT /agents/:name", appoint)
  router.write("DELETE /agents/:name", dismiss)

  // These hash a password, so they get a longer time limit.
  router.with(members.slow, group => {
    group.write("POST /join", join)
    group.write("POST /login", log_in)
  })
}

// server/members limits the rate of these two itself.
fn join(_: Anyone<NoLimit>, request: Request) -> Response {
  settings.Given<JoinCode>.get().check(request)
  members.sign_up_by_name(request, database)
}

fn log_in(_: Anyone<NoLimit>, request: Request) -> Response {
  members.log_in_by_name(request, database)
}

fn log_out(caller: SignedIn<Text>, request: Request) -> Response {
  members.log_out(request, caller, database)
}

fn appoint(caller: Staff<Text>, request: Request, name: Str) -> Response {
  set_role(caller, request, name, agent_role)
}

fn dismiss(caller: Staff<Text>, request: Request, name: Str) -> Response {
  set_role(caller, request, name, 0)
}

fn set_role(caller: Staff<Text>, request: Request, name: Str, role: Int) -> Response {
  if not access.is_admin(caller) { fail error.forbidden() }
  database.write(request, caller, (_, tx) => {
    member = error.found(tx.members.by_name(name))
    members.set_role(edit tx, member.id, role, members.as_staff(caller), database)
    http.empty(204)
  })
}

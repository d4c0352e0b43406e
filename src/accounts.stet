// Signing up, logging in and roles. An account can't be deleted, since exam records refer to it.
import error
import json { Json }
import server/http { Anyone, NoLimit, Request, Response, SignedIn }
import server/members
import server/verbs { Verbs }
import ./access { Admin, Role }
import ./state { database }

pub fn add_routes(edit router: http.Router<Text>) {
  router.write("POST /logout", log_out)
  router.write("PUT /members/:name/role", set_role)

  // These hash a password, so they get a longer time limit.
  router.with(members.slow, group => {
    group.write("POST /join", join)
    group.write("POST /login", log_in_by_name)
  })
}

// server/members limits the rate of these two itself.
fn join(_: Anyone<NoLimit>, request: Request) -> Response {
  members.sign_up_by_name(request, database)
}

fn log_in_by_name(_: Anyone<NoLimit>, request: Request) -> Response {
  members.log_in_by_name(request, database)
}

fn log_out(caller: SignedIn<Text>, request: Request) -> Response {
  members.log_out(request, caller, database)
}

data NewRole is Json { role: Role }

// Everyone joins as a candidate. An admin only comes from the server's settings.
fn set_role(admin: Admin, request: Request, name: Str, new: NewRole) -> Response {
  error.check(new.role is not :admin, "an admin can only be added by the server's settings")
  database.write(request, admin, (_, tx) => {
    member = error.found(tx.members.any_by_name(name))
    if access.is_admin(member.role) { fail error.forbidden("an admin's role can't be changed") }
    members.set_role(edit tx, member.id, new.role.level, members.as_staff(admin), database)
    http.empty(204)
  })
}

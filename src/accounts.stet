// Signing up, logging in and out, and appointing staff.
import json { Json }
import server/http { Anyone, NoLimit, Request, Response, SignedIn, Staff }
import server/members
import server/verbs { Verbs }
import ./access
import ./roles { Role }
import ./state { database }

pub fn add_routes(edit router: http.Router<Text>) {
  router.write("POST /logout", log_out)
  router.write("PUT /members/:id/role", set_role)

  // These hash a password, so they get a longer time limit.
  router.with(members.slow, group => {
    group.write("POST /join", join)
    group.write("POST /login", log_in)
  })
}

// server/members limits the rate of these two itself.
fn join(_: Anyone<NoLimit>, request: Request) -> Response {
  members.sign_up_by_name(request, database)
}

fn log_in(_: Anyone<NoLimit>, request: Request) -> Response {
  members.log_in_by_name(request, database)
}

fn log_out(caller: SignedIn<Text>, request: Request) -> Response {
  members.log_out(request, caller, database)
}

data Appointment is Json { role: Role }

// The library refuses to let one admin change another's role, or their own.
fn set_role(staff: Staff<Text>, request: Request, id: Str, appointment: Appointment) -> Response {
  access.viewer_for_staff(staff).permit(:configure)
  database.write(request, staff, (_, tx) => {
    members.set_role(edit tx, id, appointment.role.rank, members.as_staff(staff), database)
    tx.withhold_stored_responses(id)
    http.empty(204)
  })
}

// The routes that put people on a script's crew, and take them off.
import error
import json { Json }
import server/http { Request, Response, SignedIn }
import server/members { Member, Members }
import server/verbs { Verbs }
import ./access
import ./roles { Role }
import ./state { database }

pub fn add_routes(edit router: http.Router<Text>) {
  router.read("GET /scripts/:id/crew", list)
  router.write("POST /scripts/:id/crew", appoint)
  router.write("DELETE /scripts/:id/crew/:member", dismiss)
}

// `name` is none if the account no longer exists.
data Seat is Json { member: Text, name: Text?, role: Role }
data Crew is Json { crew: List<Seat> }

fn list(caller: SignedIn<Text>, request: Request, id: Str) -> Crew {
  accounts = database.members()
  database.read(request, state => {
    viewer = access.viewer_for(state, caller, id)
    seats = state.seats.all().under(viewer.script_id()).to_list()
    Crew {
      crew: seats.map((((_, member), role)) => Seat {
        member,
        name: accounts.get(member)?.name,
        role,
      }),
    }
  })
}

data Appointment is Json { name: Text?, member: Text?, role: Role }
  where (name is none) != (member is none), "needs either a name or a member, and not both"

// Adds someone to the crew, or changes their role.
fn appoint(caller: SignedIn<Text>, request: Request, id: Str, wanted: Appointment) -> Response {
  database.write(request, caller, (state, tx) => {
    access.viewer_for(state, caller, id).permit(:manage_crew)
    member = find_member(tx.members, wanted)

    if state.seats.get((id, member.id)) is some(role) and role != wanted.role {
      tx.withhold_stored_responses(member.id)
    }

    state.seats.put((id, member.id), wanted.role)
    http.json_of(200, Seat { member: member.id, name: member.name, role: wanted.role })
  })
}

fn find_member(accounts: Members, wanted: Appointment) -> Member {
  if wanted.member is some(id) {
    return accounts.get(id) else fail error.new(422, "nobody has that id", code: "unknown_member")
  }

  // Nobody checks who owns an address, so anyone may have signed up with it.
  name = wanted.name else panic("an appointment names nobody")
  if name.find_last('@') is some(at) and at > 0 {
    fail error.new(
      422,
      "anyone can sign up with an email address, so in place of `name` send `member`, with the id that they get on signing up or logging in",
      code: "member_id_needed",
    )
  }

  accounts.by_name(name)
    else fail error.new(422, "nobody has signed up with that name", code: "unknown_member")
}

fn dismiss(caller: SignedIn<Text>, request: Request, id: Str, member: Str) -> Response {
  database.write(request, caller, (state, tx) => {
    access.viewer_for(state, caller, id).permit(:manage_crew)
    _ = error.found(state.seats.get((id, member)))
    state.seats.remove((id, member))
    tx.withhold_stored_responses(member)
    http.empty(204)
  })
}

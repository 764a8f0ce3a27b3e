// Who may do what. Handlers look inside rows only through these functions, and don't test the
// caller themselves.
import error
import server/http
import server/private_rows { Private, Reader }
import ./roles { Action, Role }
import ./state { State }

// Someone on one script's crew. The fields are private, so that handlers can't make one up.
pub check Viewer { reader: Reader, pub readonly role: Role }

// A script that the caller isn't on gets 404, as if it didn't exist.
pub fn viewer_for(state: State, caller: http.SignedIn<Text>, script_id: Str) -> Viewer {
  claim succeeds == (state.seats.row((script_id, caller.id)) is not none)
  claim if succeeds {
    result.reader.owner == script_id and state.seats.row((script_id, caller.id)) == result.role
  }

  role = error.found(state.seats.get((script_id, caller.id)))
  Viewer { reader: private_rows.read_as(script_id), role }
}

pub fn Viewer.script_id(self) -> Str { @reader.owner }

pub fn Viewer.permit(self, action: Action) {
  if not roles.may(@role, action) {
    fail error.forbidden("your role on this script can't do that", code: "not_allowed")
  }
}

// Looks inside a row that was found under the viewer's script.
pub fn Viewer.open<T>(self, row: Private<T>) -> read T {
  row.read(@reader) else panic("a row belongs to another script")
}

// Who may do what. Handlers look inside rows only through these functions, and don't test the
// caller themselves.
import error
import settings
import sha256
import server/config
import server/http
import server/private_rows { Private, Reader }
import ./roles { Action, Role }
import ./state { State }

// Someone on one script's crew. The fields are private, so that handlers can't make one up.
pub check Viewer { reader: Reader, pub readonly role: Role }

// A script that the caller isn't on gets 404, as if it didn't exist.
pub fn viewer_for(state: State, caller: http.SignedIn<Text>, script_id: Str) -> Viewer {
  claim succeeds == (state.seats.row((script_id, caller.id)) is not none)
  claim if succeeds {
    result.reader.owner == script_id and state.seats.row((script_id, caller.id)) == result.role
  }

  role = error.found(state.seats.get((script_id, caller.id)))
  Viewer { reader: private_rows.read_as(script_id), role }
}

pub fn Viewer.script_id(self) -> Str { @reader.owner }

pub fn Viewer.permit(self, action: Action) {
  if not roles.may(@role, action) {
    fail error.forbidden("your role on this script can't do that", code: "not_allowed")
  }
}

// A draft is the script as it stands, with any text that hasn't been released. Everyone on a
// script can read that until it has a set.
pub fn Viewer.permit_draft(self, state: State) {
  if not roles.may(@role, :see_drafts) and state.sets.has((@script_id(), 0)) {
    fail error.forbidden("this script's pages are released in sets", code: "sets_only")
  }
}

// Looks inside a row that was found under the viewer's script.
pub fn Viewer.open<T>(self, row: Private<T>) -> read T {
  row.read(@reader) else panic("a row belongs to another script")
}

// Who may create scripts. Only the key's hash is kept, so no reply or log line can show the key.
pub type Creators = any_member | key_holders(key_hash: [u8; 32])

// This fails if CREATE_KEY is empty, or is something that a header can't carry.
pub fn Creators.from_settings() -> Creators {
  if settings.has("CREATE_KEY") { return :key_holders(config.secret_hash("CREATE_KEY")) }

  // `settings` takes an empty variable for an absent one, which here would leave uploads open.
  if Env.names().has("CREATE_KEY") {
    fail settings.invalid("CREATE_KEY", "it's empty, so give it a value or remove it")
  }

  :any_member
}

pub fn Creators.permit(self, request: http.Request) {
  :key_holders(key_hash) = self else return
  sent = request.header_bytes("create-key")
  if sent is some(key) and sha256.constant_time_eq(sha256.sha256(key), key_hash) { return }
  fail error.forbidden(
    "creating a script needs this server's Create-Key",
    code: "create_key_needed",
  )
}

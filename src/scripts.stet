// The routes for scripts as a whole.
import json { Json }
import server/http { Created, Request, Response, SignedIn }
import server/private_rows { Private }
import server/verbs { Verbs }
import ./access { Viewer }
import ./roles { Role }
import ./state { database, Cover, State, Title }

pub fn add_routes(edit router: http.Router<Text>) {
  router.read("GET /scripts", list)
  router.write("POST /scripts", create)
}

data Summary is Json { id: Text, title: Text, role: Role }

fn summary(state: State, viewer: Viewer) -> Summary {
  stored = state.covers.get(viewer.script_id()) else panic("a crew has no script")
  Summary { id: viewer.script_id(), title: viewer.open(stored).title, role: viewer.role }
}

type PageSize = Int where 1 <= it <= 200
data Wanted is http.Query { from: Text = "", limit: PageSize = 50 }
data Scripts is Json { scripts: List<Summary>, next: Text? }

fn list(caller: SignedIn<Text>, request: Request, wanted: Wanted) -> Scripts {
  database.read(request, state => {
    seats = state.seats.all_with_key(it => it.member, caller.id)
    page = seats.page(wanted.from, wanted.limit, ((id, _), _) => {
      summary(state, access.viewer_for(state, caller, id))
    })

    Scripts { scripts: page.items, next: page.next }
  })
}

data NewScript is Json { title: Title }

// Whoever creates a script is its first coordinator.
fn create(caller: SignedIn<Text>, request: Request, new: NewScript) -> Response {
  database.write(request, caller, (state, tx) => {
    id = tx.new_id()
    state.covers.insert(id, Private(id, Cover { title: new.title }))
    state.seats.insert((id, caller.id), :coordinator)
    Created(summary(state, access.viewer_for(state, caller, id))).respond()
  })
}

// The routes for scripts as a whole.
import json { Json }
import server/http { Created, Request, Response, SignedIn }
import server/private_rows { Private }
import server/verbs { Verbs }
import ./state { database, Cover, Title }

pub fn add_routes(edit router: http.Router<Text>) { router.write("POST /scripts", create) }

data NewScript is Json { title: Title }
data Summary is Json { id: Text, title: Text }

fn create(caller: SignedIn<Text>, request: Request, new: NewScript) -> Response {
  database.write(request, caller, (state, tx) => {
    id = tx.new_id()
    state.covers.insert(id, Private(id, Cover { title: new.title }))
    Created(Summary { id, title: new.title }).respond()
  })
}

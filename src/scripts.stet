// The routes for scripts as a whole.
import error
import json { Json }
import settings
import server/http { Created, Request, Response, SignedIn }
import server/private_rows { Private }
import server/verbs { Verbs }
import ./access { Creators, Viewer }
import ./api { default_limit, ListLimit }
import ./archive
import ./roles { Role }
import ./script { NewScene, Script }
import ./state { database, ScriptRecord, State, Title }
import ./typeset { Content, Revision }

pub fn add_routes(edit router: http.Router<Text>) {
  router.read("GET /scripts", list)
  router.read("GET /scripts/:id", show)
  router.read("GET /scripts/:id/omitted/:scene", show_omitted)
  router.write("POST /scripts/:id/title", rename)
  router.with(
    http.Options { max_body: 4_000_000, cpu: 2s },
    group => group.write("POST /scripts", create),
  )
}

data Summary is Json { id: Text, title: Text, revision: Revision, role: Role }

fn summary(state: State, viewer: Viewer) -> Summary {
  record = archive.record(state, viewer)
  Summary {
    id: viewer.script_id(),
    title: record.title,
    revision: record.revision,
    role: viewer.role,
  }
}

data ScriptsQuery is http.Query { from: Text = "", limit: ListLimit = default_limit }
data Scripts is Json { scripts: List<Summary>, next: Text? }

fn list(caller: SignedIn<Text>, request: Request, query: ScriptsQuery) -> Scripts {
  database.read(request, state => {
    seats = state.seats.all_with_key(it => it.member, caller.id)
    listed = seats.page(query.from, query.limit, ((id, _), _) => {
      summary(state, access.viewer_for(state, caller, id))
    })

    Scripts { scripts: listed.items, next: listed.next }
  })
}

// A paragraph that's cut or omitted has no content.
data ParagraphView is Json { id: Size, page: Size, changed_in: Revision, content: Content? }
data SceneView is Json { number: Text, omitted: Bool, paragraphs: List<ParagraphView> }
data ScriptView is Json { title: Text, revision: Revision, scenes: List<SceneView> }

// The script as its editors see it. A scene's first paragraph is its heading.
fn show(caller: SignedIn<Text>, request: Request, id: Str) -> ScriptView {
  database.read(request, state => {
    viewer = access.viewer_for(state, caller, id)
    script = archive.load(state, viewer)
    title = archive.record(state, viewer).title
    ScriptView { title, revision: script.revision, scenes: scene_views(script) }
  })
}

fn scene_views(script: Script) -> List<SceneView> {
  var scenes = List<SceneView>()
  for id in script.order {
    paragraph = script.paragraphs[id]
    if paragraph.is_heading {
      omitted = paragraph.body is :omitted
      scenes.push(SceneView { number: paragraph.scene, omitted, paragraphs: [] })
    }

    scenes[scenes.size - 1].paragraphs.push(ParagraphView {
      id,
      page: paragraph.page,
      changed_in: paragraph.changed_in,
      content: paragraph.content(),
    })
  }

  scenes
}

fn show_omitted(caller: SignedIn<Text>, request: Request, id: Str, scene: Str) -> NewScene {
  database.read(request, state => {
    error.found(archive.load_omitted(state, access.viewer_for(state, caller, id), scene))
  })
}

type Scenes = List<NewScene> where not it.is_empty(), "needs at least one scene"
data NewScript is Json { title: Title, scenes: Scenes }

// Locks the script as revision 0. Whoever creates it is its first coordinator.
fn create(caller: SignedIn<Text>, request: Request, new: NewScript) -> Response {
  settings.Given<Creators>.get().permit(request)
  locked = request.compute(() => script.lock(new.scenes))
  database.write(request, caller, (state, tx) => {
    id = tx.new_id()
    state.scripts.insert(id, Private(id, ScriptRecord { title: new.title, creator: caller.id }))
    state.seats.insert((id, caller.id), :coordinator)
    viewer = access.viewer_for(state, caller, id)
    archive.save(edit state, viewer, locked)
    Created(summary(state, viewer)).respond()
  })
}

data NewTitle is Json { title: Title }

fn rename(caller: SignedIn<Text>, request: Request, id: Str, new: NewTitle) -> Response {
  database.write(request, caller, (state, _) => {
    viewer = access.viewer_for(state, caller, id)
    viewer.permit(:rename)
    archive.rename(edit state, viewer, new.title)
    http.json_of(200, summary(state, viewer))
  })
}

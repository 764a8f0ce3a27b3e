// The routes with which a coordinator settles the changes that clashed.
import error
import json { Json }
import server/http { Request, Response, SignedIn }
import server/private_rows { Private }
import server/verbs { Verbs }
import ./access { Viewer }
import ./api { default_limit, ListLimit }
import ./archive
import ./edits
import ./merge { Change, Rewrite }
import ./script { Script }
import ./state { database, Clash, ClashStatus, State }
import ./typeset { Content, Revision }

pub fn add_routes(edit router: http.Router<Text>) {
  router.read("GET /scripts/:id/clashes", list)
  router.with(edits.limits, group => group.write("POST /scripts/:id/clashes/:clash/accept", accept))
  router.write("POST /scripts/:id/clashes/:clash/reject", reject)
}

data ClashesQuery is http.Query {
  status: ClashStatus = :waiting,
  from: Text = "",
  limit: ListLimit = default_limit,
}

// `current` is the text that the change would replace now.
data ClashView {
  id: Text,
  author: Text,
  sent_at: Moment,
  base: Revision,
  change: Change,
  current: List<Content>,
}

data Clashes is Json { revision: Revision, clashes: List<ClashView>, next: Text? }

fn list(caller: SignedIn<Text>, request: Request, id: Str, query: ClashesQuery) -> Clashes {
  database.read(request, state => {
    viewer = access.viewer_for(state, caller, id)
    viewer.permit(:see_clashes)
    script = archive.load(state, viewer)
    rows = state.clashes.all_with_key(it => it.status, (id, query.status.name))
    listed = rows.page(query.from, query.limit, ((_, clash_id), stored) => {
      Clash { author, sent_at, base, change, .. } = viewer.open(stored)
      ClashView { id: clash_id, author, sent_at, base, change, current: at_stake(script, change) }
    })

    Clashes { revision: script.revision, clashes: listed.items, next: listed.next }
  })
}

fn at_stake(script: Script, change: Change) -> List<Content> {
  ids: List<Size> = match change {
    :rewrite(wanted) => [wanted.paragraph]
    :cut(wanted) => [wanted.paragraph]
    :omit_scene(wanted) => script.order.filter(id => script.paragraphs[id].scene == wanted.scene)
    :insert(_) | :add_scene(_) => []
  }

  ids.filter_map(id => script.paragraphs[id].content())
}

// `base` is the revision that the coordinator compared the change with. `content` replaces a
// rewrite's own, as to blend the two versions.
data Acceptance is Json { base: Revision, content: Content? }
data Settled is Json { status: ClashStatus, revision: Revision }

// This merges the change again from the coordinator's base, so even they can't overwrite work that
// they haven't seen.
fn accept(
  caller: SignedIn<Text>,
  request: Request,
  id: Str,
  clash: Str,
  sent: Acceptance,
) -> Response {
  database.write(request, caller, (state, _) => {
    viewer = access.viewer_for(state, caller, id)
    change = reworded(settle(edit state, viewer, clash, :accepted), sent.content)

    var script = archive.load(state, viewer)
    outcomes = merge.merge(edit script, sent.base, [change]) catch refused {
      fail edits.explain(refused.reason)
    }

    match outcomes[0] {
      :merged(_) => archive.save(edit state, viewer, script)
      :unchanged => {}
      :clashed => fail error.conflict("that text has changed since your base", code: "stale_base")
    }

    http.json_of(200, Settled { status: :accepted, revision: script.revision })
  })
}

fn reworded(change: Change, wording: Content?) -> Change {
  content = wording else return change
  :rewrite(wanted) =
    change else fail error.new(422, "only a rewrite can be reworded", code: "not_a_rewrite")
  :rewrite(Rewrite { paragraph: wanted.paragraph, content })
}

fn reject(caller: SignedIn<Text>, request: Request, id: Str, clash: Str) -> Response {
  database.write(request, caller, (state, _) => {
    viewer = access.viewer_for(state, caller, id)
    _ = settle(edit state, viewer, clash, :rejected)
    http.json_of(200, Settled {
      status: :rejected,
      revision: archive.record(state, viewer).revision,
    })
  })
}

// Records the decision, and returns the change that was waiting for it.
fn settle(edit state: State, viewer: Viewer, clash_id: Str, status: ClashStatus) -> Change {
  viewer.permit(:settle_clashes)
  id = viewer.script_id()
  clash = viewer.open(error.found(state.clashes.get((id, clash_id))))
  if clash.status is not :waiting {
    fail error.conflict("that change was already {clash.status}", code: "already_settled")
  }

  state.clashes.put((id, clash_id), Private(id, Clash { ..clash, status }))
  clash.change
}

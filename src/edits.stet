// The route that merges an edit.
import error
import json { Json }
import server/http { Request, Response, SignedIn }
import server/private_rows { Private }
import server/verbs { Verbs }
import ./access
import ./archive
import ./merge { Change, Outcome, Refusal, Refused }
import ./roles
import ./script { Script }
import ./state { database, Clash }
import ./typeset { Revision }

// The largest edit to the largest script takes about 0.3 s, so this leaves room for a slow machine.
pub const limits = http.Options { max_body: 1_000_000, cpu: 2s }

pub fn add_routes(edit router: http.Router<Text>) {
  router.with(limits, group => group.write("POST /scripts/:id/edits", submit))
}

type Changes = List<Change> where 1 <= it.size <= 500, "needs 1 to 500 changes"
data Edit is Json { base: Revision, changes: Changes }

pub type Status = merged | unchanged | waiting

// What became of one change. `paragraphs` has the ids of any that it added, and `scene` their
// scene.
pub data Receipt {
  status: Status,
  paragraphs: List<Size>? = none,
  scene: Text? = none,
  clash: Text? = none,
}

pub data Receipts is Json { revision: Revision, changes: List<Receipt> }

fn submit(caller: SignedIn<Text>, request: Request, id: Str, sent: Edit) -> Response {
  database.write(request, caller, (state, tx) => {
    viewer = access.viewer_for(state, caller, id)
    for change in sent.changes { viewer.permit(roles.needed_for(change)) }

    var script = archive.load(state, viewer)
    outcomes = merge.merge(edit script, sent.base, sent.changes) catch refused {
      field = if refused.at is some(index) { "changes[{index}]" } else { "base" }
      fail error.with_field(explain(refused.reason), field)
    }

    if outcomes.any(outcome => outcome is :merged(_)) { archive.save(edit state, viewer, script) }

    var receipts = List<Receipt>()
    for index, outcome in outcomes {
      receipts.push(match outcome {
        :merged(added) => merged_receipt(script, added)
        :unchanged => Receipt { status: :unchanged }
        :clashed => {
          clash_id = tx.new_id()
          clash = Clash {
            author: caller.id,
            sent_at: tx.now,
            base: sent.base,
            change: sent.changes[index],
          }

          state.clashes.insert((id, clash_id), Private(id, clash))
          Receipt { status: :waiting, clash: clash_id }
        }
      })
    }

    http.json_of(200, Receipts { revision: script.revision, changes: receipts })
  })
}

fn merged_receipt(script: Script, added: [Size]) -> Receipt {
  first = added.first() else return Receipt { status: :merged }
  Receipt { status: :merged, paragraphs: copy added, scene: script.paragraphs[first].scene }
}

pub fn explain(reason: Refusal) -> error.Error {
  error.new(422, "{describe(reason)}", code: "{reason}")
}

table describe(reason: Refusal) -> Literal {
  :unknown_revision  => "the script hasn't reached that revision"
  :unknown_paragraph => "the script has no such paragraph"
  :unknown_scene     => "the script has no such scene"
  :scene_omitted     => "that scene is omitted"
  :wrong_kind        => "a heading has to stay a heading, and nothing else can become one"
  :heading_cut       => "a heading can't be cut, so omit its scene instead"
  :changed_twice     => "an earlier change in this edit already changed that"
}

// Runs the largest script and the largest edits and sets through the built server, with real
// sockets and files, and then kills it.
//
// This starts in an empty folder, with the program's path in PROGRAM and its address in URL.
import exec
import json { Json }
import settings
import web
import /src/merge { AddScene, Change, Cut, Insert, OmitScene, Rewrite }
import /src/script { NewScene, Passage }
import /src/sheets { Line }
import /src/typeset { Content }

data Joined is Json { token: Text }
data Summary is Json { id: Text }
data Titled is Json { title: Text }
data Receipt is Json { status: Text, clash: Text? }
data Receipts is Json { revision: Int, changes: List<Receipt> }

// A draft's page has a `revision`, and a set's has a `set`.
data Page is Json { number: Text, revision: Int?, set: Int?, lines: json.RawJson }
data WholeCopy is Json { pages: List<Page> }
data Replacements is Json { remove: List<Text>, insert: List<Page>, order: List<Text> }

// The edits below take these up to the limits of 2,000 scenes and 20,000 paragraphs, and close to
// that of 1,000,000 bytes of text.
const locked_scenes = 1_500
const speeches_per_scene = 11
const changes_per_edit = 500

fn start() -> exec.Child {
  program = settings.program("PROGRAM") else panic("PROGRAM isn't set")
  options = exec.Start { output: :pipe, error: :inherit, overrides: exec.any_environment() }
  :started(server) = exec.start(program, options) else panic("the server didn't start")
  if Exec.stream(server, :output)?.next() is none { panic("the server didn't start") }
  server
}

// Its two words don't fit on one line, which makes the script as long as it can be.
fn speech(letter: Str) -> Passage {
  word = letter.repeat(22)
  Content { kind: :dialogue, speaker: "M", parenthetical: "p", text: "{word} {word}" }
}

fn scene(speeches: Size) -> NewScene {
  NewScene { heading: "INT. HUT", paragraphs: List.filled(speeches, speech("a")) }
}

// The first speech of every third scene, so that an edit reaches pages all through the script.
fn target(index: Int) -> Size { index * 3 * (speeches_per_scene + 1) + 1 }

// Sends an edit against revision 0, whose changes have to end with this status.
fn send(api: web.Client, id: Str, status: Str, change: fn(Int) -> Change) -> Receipts {
  changes = List.filled_by(changes_per_edit, index => change(index))
  body = json.object().put("base", 0).put("changes", changes).finish()
  began = Clock.monotonic()
  receipts = api.post_json<Receipts>("/scripts/{id}/edits", body)
  Log.line("{changes_per_edit} changes took {Clock.monotonic() - began}")
  if not receipts.changes.all(receipt => receipt.status == status) { panic("an edit went wrong") }
  receipts
}

fn edit_everywhere(api: web.Client, id: Str) {
  _ = send(api, id, "merged", i => :rewrite(Rewrite { paragraph: target(i), content: speech("b") }))
  _ = send(api, id, "merged", i => :cut(Cut { paragraph: target(i) + 1 }))
  _ = send(api, id, "merged", i => :insert(Insert { after: target(i), paragraphs: [speech("c")] }))
  _ = send(api, id, "merged", i => :add_scene(AddScene { after: "{i * 3 + 1}", scene: scene(2) }))
  _ = send(api, id, "merged", i => :omit_scene(OmitScene { scene: "{i * 3 + 2}" }))

  waiting = send(api, id, "waiting", i => :cut(Cut { paragraph: target(i) }))
  _ = api.get("/scripts/{id}/clashes?limit=200")
  clash = waiting.changes[0].clash else panic("a clash has no id")
  _ = api.post_json<json.RawJson>("/scripts/{id}/clashes/{clash}/accept", `{"base":5}`)
}

// Each change goes on from the one before it, so the paragraphs read in the order of their ids.
fn add_all_at_one_place(api: web.Client) {
  draft = json.object().put("title", "Ebb").put("scenes", List.filled(1, scene(0))).finish()
  id = api.post_json<Summary>("/scripts", draft).id
  _ = send(api, id, "merged", _ => :insert(Insert {
    after: 0,
    paragraphs: List.filled(16, speech("a")),
  }))

  _ = send(api, id, "merged", _ => :add_scene(AddScene { after: "1", scene: scene(16) }))

  pages = api.get_json<WholeCopy>("/scripts/{id}/pages").pages
  lines = pages.flat_map(page => page.lines.decode<List<Line>>())
  if not lines.filter_map(line => line.paragraph).is_sorted() {
    panic("additions are out of order")
  }
}

// The most paragraphs that a scene can have come back as they were sent.
fn omit_the_largest_scene(api: web.Client) {
  largest = scene(19_999)
  draft = json.object().put("title", "Neap").put("scenes", List.filled(1, largest)).finish()
  id = api.post_json<Summary>("/scripts", draft).id
  omission = `{"base":0,"changes":[{"type":"omit_scene","scene":"1"}]}`
  _ = api.post_json<Receipts>("/scripts/{id}/edits", omission)
  if api.get_json<NewScene>("/scripts/{id}/omitted/1") != largest { panic("words were lost") }
}

// Returns the new set's copy.
fn release(api: web.Client, id: Str, revision: Int) -> List<Page> {
  body = json.object().put("revision", revision).put("date", "2027-01-07").finish()
  began = Clock.monotonic()
  _ = api.post_json<json.RawJson>("/scripts/{id}/sets", body)
  Log.line("a release took {Clock.monotonic() - began}")
  api.get_json<WholeCopy>("/scripts/{id}/sets/latest/pages").pages
}

fn swap_in(held: [Page], swap: Replacements) -> List<Page> {
  var binder = Map.of(held, page => (page.number, page))
  for number in swap.remove {
    _ = binder.swap_remove(number) else panic("that page isn't held")
  }

  for page in swap.insert { binder[page.number] = page }
  if binder.size != swap.order.size { panic("a page was left in") }
  swap.order.map(number => binder[number])
}

fn main() {
  url = settings.url("URL") else panic("URL isn't set")
  var api = web.Client { site: web.site(url) }, server = start()
  token = api.post_json<Joined>("/join", `{"name":"cora","password":"a long password"}`).token
  api.auth = web.bearer_from_secret(copy token, url)

  scenes = List.filled(locked_scenes, scene(speeches_per_scene))
  draft = json.object().put("title", "Tide").put("scenes", scenes).finish()
  id = api.post_json<Summary>("/scripts", draft).id
  held = api.get_json<WholeCopy>("/scripts/{id}/pages").pages
  white = release(api, id, 0)
  edit_everywhere(api, id)
  blue = release(api, id, 6)
  current = api.get_json<WholeCopy>("/scripts/{id}/pages").pages
  _ = api.get("/scripts/{id}")
  _ = api.get("/scripts/{id}/pages?format=text")
  _ = api.get("/scripts/{id}/sets/1/pages?format=text")
  _ = api.get("/scripts/{id}/sets/1/replacements?held=0&format=text")
  title = "a".repeat(500)
  _ = api.post_json<Summary>("/scripts/{id}/title", json.object().put("title", title).finish())
  add_all_at_one_place(api)
  omit_the_largest_scene(api)

  // The edits, the sets and the title are really on the disk.
  _ = exec.stop(server, :kill, 0s)
  server = start()
  if api.get_json<Titled>("/scripts/{id}").title != title { panic("the new title was lost") }

  swap = api.get_json<Replacements>("/scripts/{id}/replacements?held=0")
  if held == current or swap_in(held, swap) != current { panic("the old copy didn't catch up") }

  blues = api.get_json<Replacements>("/scripts/{id}/sets/1/replacements?held=0")
  if white == blue or swap_in(white, blues) != blue { panic("the white copy didn't catch up") }

  if exec.stop(server, :term, 10s) is not :exited(0) { panic("the server didn't stop cleanly") }
}

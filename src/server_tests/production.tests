// The helpers that several subjects share. They follow a production through its life: its people,
// its edits, its pages, its sets and its title.
import json
import server/scenarios { Reply, TestClient, anonymous, as_user, kill, start }
import ../merge { Change }
import ../pages { PageView, Replacements, WholeCopy }
import ../reader { describe_swap, swap_in }
import ../sets { Released, SetPages, SetReplacements, SetView, Sets, SheetView }
import ../sheets { Line }

pub fn kill_and_restart() {
  kill()
  start([])
}

// Sums up a reply, as in "409 stale_base".
pub fn refusal(reply: Reply) -> Text { "{reply.status()} {reply.text_at("error")}" }

pub fn sign_up(name: Str) -> TestClient {
  as_user(name).with_login(anonymous().post("/join", "name={name}&password={name}+password", :form))
}

// Signs up or logs in, with a name that may have any characters.
pub fn enter(route: Str, name: Str) -> Reply {
  anonymous()
    .post(route, json.object().put("name", name).put("password", "a long password").finish())
}

pub fn appointment(name: Str, role: Str) -> Text {
  json.object().put("name", name).put("role", role).finish()
}

pub fn appointment_by_id(member: Str, role: Str) -> Text {
  json.object().put("member", member).put("role", role).finish()
}

// Signs someone up, and has the coordinator put them on the crew.
pub fn hire(coordinator: TestClient, path: Str, name: Str, role: Str) -> TestClient {
  client = sign_up(name)
  expect coordinator.post("{path}/crew", appointment(name, role)).status() == 200
  client
}

// A script, and a client for each job on its crew.
pub data Production {
  path: Text,
  coordinator: TestClient,
  writer: TestClient,
  director: TestClient,  // The assistant director.
  grip: TestClient,
}

// `name` is the coordinator's, and begins the others' names.
pub fn produce(upload: Str, name: Str = "cora", create_key: Str? = none) -> Production {
  coordinator = sign_up(name)
  uploader = if create_key is some(key) {
    coordinator.with_header("Create-Key", key)
  } else {
    coordinator
  }

  created = uploader.post("/scripts", upload)
  path = "/scripts/{created.text_at("id")}"
  Production {
    writer: hire(coordinator, path, "{name}-writer", "writer"),
    director: hire(coordinator, path, "{name}-director", "assistant_director"),
    grip: hire(coordinator, path, "{name}-grip", "crew"),
    coordinator,
    path,
  }
}

// Returns the path of a seat on the crew, after giving it this role.
pub fn Production.seat(self, name: Str, role: Str) -> Text {
  appointed = @coordinator.post("{@path}/crew", appointment(name, role))
  "{@path}/crew/{appointed.text_at("member")}"
}

pub fn new_edit(base: Int, changes: List<Change>) -> Text {
  json.object().put("base", base).put("changes", changes).finish()
}

pub fn Production.send(self, editor: TestClient, base: Int, changes: List<Change>) -> Reply {
  editor.post("{@path}/edits", new_edit(base, changes))
}

pub fn Production.revision(self) -> Int { @writer.get("/scripts").int_at("scripts.0.revision") }

// Merges an edit of the latest revision.
pub fn Production.revise(self, changes: List<Change>) {
  base = @revision()
  expect @send(@coordinator, base, changes).int_at("revision") == base + 1
}

// Sends a change that clashes, and returns the clash's path.
pub fn Production.clash(self, editor: TestClient, change: Change) -> Text {
  "{@path}/clashes/{@send(editor, 0, [change]).text_at("changes.0.clash")}"
}

pub data ListedClash is json.Json { id: Text, change: Change }

// What the paragraph under the first heading says now.
pub fn Production.opening_text(self) -> Text {
  @grip.get(@path).text_at("scenes.0.paragraphs.1.content.text")
}

pub fn Production.omitted(self, reader: TestClient, scene: Str) -> Reply {
  reader.get("{@path}/omitted/{scene}")
}

pub fn whole_copy(reader: TestClient, path: Str) -> List<PageView> {
  json.decode<WholeCopy>(reader.get("{path}/pages").body).pages
}

// Returns a copy of the revision `held`, once its replacements are swapped in.
pub fn swapped(reader: TestClient, path: Str, held: Int, pages: [PageView]) -> List<PageView> {
  swap = json.decode<Replacements>(reader.get("{path}/replacements?held={held}").body)
  swap_in(pages, swap.remove, swap.insert, swap.order, it => it.number)
}

pub fn Production.replacements(self, held: Int) -> Reply {
  @grip.get("{@path}/replacements?held={held}")
}

pub fn Production.printed_lines(self) -> List<Line> {
  whole_copy(@grip, @path).flat_map(page => page.lines)
}

pub fn new_set(revision: Int, date: Str = "2027-01-07") -> Text {
  json.object().put("revision", revision).put("date", date).finish()
}

pub fn Production.try_release(self, revision: Int, date: Str = "2027-01-07") -> Reply {
  @coordinator.post("{@path}/sets", new_set(revision, date))
}

// Releases the latest revision, and sums up the reply.
pub fn Production.release(self, date: Str = "2027-01-07") -> Text {
  revision = @revision()
  reply = @try_release(revision, date)
  expect reply.status() == 201 and @revision() == revision

  released = json.decode<Released>(reply.body)
  expect "{released.date}" == date and released.revision == revision
  "{released.set} {released.colour}: {describe_swap(released.remove, released.insert)}"
}

pub fn Production.sets(self) -> List<SetView> {
  json.decode<Sets>(@grip.get("{@path}/sets").body).sets
}

pub fn Production.set_copy(self, set: Str) -> List<SheetView> {
  json.decode<SetPages>(@grip.get("{@path}/sets/{set}/pages").body).pages
}

pub fn Production.set_swap(self, held: Int, set: Str) -> SetReplacements {
  json.decode<SetReplacements>(@grip.get("{@path}/sets/{set}/replacements?held={held}").body)
}

// Sums up each sheet of the latest set by its number, its colour and its marked lines.
pub fn Production.marked_sheets(self) -> List<Text> {
  @set_copy("latest").map(sheet => {
    marked = sheet.lines.filter(line => line.changed_in > 0)
    marks = marked.map(line => " [{line.text}]{line.changed_in}")
    "{sheet.number} {sheet.colour}{marks.join("")}"
  })
}

// Returns the sheets of a printout, including any cover.
pub fn Production.printed_set(self, route: Str) -> List<Text> {
  body = @grip.get("{@path}/sets/{route}").body
  expect body.ends_with("\n\u{c}")
  body.trim_suffix("\u{c}").split('\u{c}').map(sheet => copy sheet)
}

// The cover of a set's replacements, for a copy of White.
pub fn Production.cover(self, set: Int) -> Text {
  @printed_set("{set}/replacements?held=0&format=text")[0]
}

pub fn Production.try_rename(self, client: TestClient, title: Str) -> Reply {
  client.post("{@path}/title", json.object().put("title", title).finish())
}

pub fn Production.rename(self, title: Str) {
  reply = @try_rename(@coordinator, title)
  expect reply.status() == 200 and reply.text_at("title") == title
}

pub fn Production.title(self) -> Text { @grip.get("/scripts").text_at("scripts.0.title") }

pub fn Production.titles_of_sets(self) -> List<Text> {
  @sets().map(it => copy @cover(it.set).lines()[0])
}

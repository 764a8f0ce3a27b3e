// Uploading scripts, and listing them.
import server/scenarios { anonymous }
import ../main { with_server }
import ../script { NewScene }
import ./production { produce, sign_up }
import ./uploads

with scenarios

test "a new script is locked as revision 0" {
  with_server(() => {
    film = produce(uploads.two_pages())
    shown = film.writer.get(film.path)
    expect shown.int_at("revision") == 0 and shown.text_at("scenes.1.number") == "2"
    expect shown.int_at("scenes.0.paragraphs.3.page") == 1
    expect shown.int_at("scenes.1.paragraphs.1.id") == 5
    expect shown.int_at("scenes.1.paragraphs.1.page") == 2
    expect shown.text_at("scenes.1.paragraphs.1.content.text") == "Goodbye, cora."
  })
}

test "a script is refused if it has no scenes, too many, or a heading inside one" {
  with_server(() => {
    cora = sign_up("cora")
    expect cora.post("/scripts", `{"title":"Tide","scenes":[]}`).status() == 400

    nested = `[{"heading":"INT. HUT","paragraphs":[{"kind":"heading","text":"EXT. SHORE"}]}]`
    expect cora.post("/scripts", "\{\"title\":\"Tide\",\"scenes\":{nested}}").status() == 400

    scenes = List.filled(2_001, NewScene { heading: "INT. HUT" })
    expect cora.post("/scripts", uploads.of(scenes)).text_at("error") == "script_too_large"
    expect cora.get("/scripts").int_at("scripts.size") == 0
  })
}

test "a script is only listed for its crew" {
  with_server(() => {
    film = produce(uploads.two_pages())
    expect film.grip.get("/scripts").text_at("scripts.0.title") == "cora's Tide"
    expect film.grip.get("/scripts").text_at("scripts.0.role") == "crew"
    expect film.grip.get("{film.path}/crew").int_at("crew.size") == 4
    expect anonymous().get("/scripts").status() == 401

    expect film.coordinator.delete(film.seat("cora-grip", "crew")).status() == 204
    expect film.grip.get("/scripts").int_at("scripts.size") == 0
    expect film.grip.get("{film.path}/crew").status() == 404
  })
}

test "a list stops at its limit, and goes on from its `next`" {
  with_server(() => {
    cora = sign_up("cora")
    ids = List.filled_by(3, _ => cora.post("/scripts", uploads.one_scene()).text_at("id"))
    first = cora.get("/scripts?limit=2")
    rest = cora.get("/scripts?limit=2&from={first.text_at("next")}")
    expect first.int_at("scripts.size") == 2 and rest.int_at("scripts.size") == 1
    expect ids.all(id => first.contains(id) != rest.contains(id))
    expect not rest.body.contains(`"next"`)
  })
}

test "a list of scripts or of clashes takes a limit of 1 to 200" {
  with_server(() => {
    film = produce(uploads.one_scene())
    for route in ["/scripts", "{film.path}/clashes"] {
      expect [0, 1, 200, 201].map(limit => film.writer.get("{route}?limit={limit}").status())
        == [400, 200, 200, 400]
    }
  })
}

// Having an omitted scene's words back.
import json
import tasks
import server/scenarios
import ../main { with_server }
import ../samples { action, adding_scene, cutting, omitting, rewriting, speech }
import ../script { NewScene }
import ../typeset { Content }
import ./production { kill_and_restart, produce, refusal, sign_up, whole_copy }
import ./uploads

with scenarios

test "a script's editors can have an omitted scene's words back, and add them as a new scene" {
  with_server(() => {
    aside = Content { ..speech("Come in."), parenthetical: "quietly" }
    film = produce(uploads.one_scene([action("One."), aside, action("Three.")]))
    _ = film.release()
    film.revise([rewriting(1, action("Uno.")), cutting(3)])
    expect film.send(film.director, 1, [omitting("1")]).int_at("revision") == 2

    if each(false, true) { kill_and_restart() }

    words = `{"heading":"INT. HUT - DAY","paragraphs":[{"kind":"action","text":"Uno."},`
      + `{"kind":"dialogue","speaker":"MARA","parenthetical":"quietly","text":"Come in."}]}`
    for editor in [film.coordinator, film.writer, film.director] {
      expect film.omitted(editor, "1").body == words
    }

    expect refusal(film.omitted(film.grip, "1")) == "403 not_allowed"

    adding = `{"base":2,"changes":[{"type":"add_scene","after":"1","scene":` + words + `}]}`
    expect film.director.post("{film.path}/edits", adding).text_at("changes.0.scene") == "1A"
    lines = whole_copy(film.writer, film.path).flat_map(page => page.lines)
    expect lines.map(line => line.text.trim()).join("|")
      == "OMITTED||INT. HUT - DAY||Uno.||MARA|(quietly)|Come in."
    expect film.omitted(film.writer, "1").body == words
  })
}

test "an omission that waits keeps the scene as it read when that was accepted" {
  with_server(() => {
    (film, stranger) = (produce(uploads.one_scene()), sign_up("rex"))
    film.revise([rewriting(1, action("Uno."))])
    clash = film.clash(film.director, omitting("1"))
    expect ["1", "9"].all(scene => film.omitted(film.writer, scene).status() == 404)

    expect film.coordinator.post("{clash}/accept", `{"base":1}`).status() == 200
    words = `{"heading":"INT. HUT - DAY","paragraphs":[{"kind":"action","text":"Uno."}]}`
    expect film.omitted(film.writer, "1").body == words
    expect film.send(film.director, 2, [omitting("1")]).text_at("changes.0.status") == "unchanged"
    expect film.omitted(film.writer, "1").body == words

    for scene in ["1", "9"] {
      expect refusal(film.omitted(film.grip, scene)) == "403 not_allowed"
      expect film.omitted(stranger, scene).status() == 404
    }
  })
}

test "omitted words count toward no limit, and show nowhere else" {
  set_time_limit(120s)
  with_server(() => {
    film = produce(uploads.one_scene())
    scene = NewScene {
      heading: "EXT. PIER",
      paragraphs: List.filled(90, action("z".repeat(10_000))),
    }

    for (after, number) in [("1", "1A"), ("1A", "1B")] {
      film.revise([adding_scene(after, scene.heading, scene.paragraphs)])
      film.revise([omitting(number)])
      expect json.decode<NewScene>(film.omitted(film.writer, number).body) == scene
    }

    _ = film.clash(film.writer, rewriting(3, action("Gulls.")))
    _ = film.release()
    for route in ["", "/pages", "/replacements?held=0", "/clashes", "/sets/0/pages"] {
      reply = film.coordinator.get(film.path + route)
      expect reply.status() == 200 and not reply.contains("zzz") and not reply.contains("PIER")
    }
  })
}

test "of a rewrite and an omission at the same time, one waits, and no words are lost" {
  with_server(() => {
    film = produce(uploads.one_scene())
    changes = [rewriting(1, action("Uno.")), omitting("1")]
    replies = simulate(only: [], () => tasks.map_index(2, i => film.send(film.coordinator, 0, [
      changes[i],
    ])))

    waiting = replies.filter(reply => reply.text_at("changes.0.status") == "waiting")
    expect waiting.size == 1
    if replies[0].text_at("changes.0.status") == "merged" {
      clash = waiting[0].text_at("changes.0.clash")
      _ = film.coordinator.post("{film.path}/clashes/{clash}/accept", `{"base":1}`)
      expect film.omitted(film.writer, "1").text_at("paragraphs.0.text") == "Uno."
    } else {
      expect film.omitted(film.writer, "1").text_at("paragraphs.0.text") == "One."
    }
  })
}

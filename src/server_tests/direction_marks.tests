// The marks that set the direction of Hebrew and Arabic text.
import json
import server/scenarios
import ../main { with_server }
import ../samples { action, adding_scene, inserting, rewriting }
import ../typeset { Content }
import ./production { kill_and_restart, produce, sign_up }
import ./uploads

with scenarios

fn direction_marks() -> List<Text> { ["\u{200e}", "\u{200f}", "\u{61c}"] }

test "an upload keeps a direction mark as it was sent" {
  with_server(() => {
    text = "שלום{each(direction_marks())}!"
    upload = uploads.one_scene().replace("One.", text)
    expect sign_up("rex").post("/scripts", upload).status() == 201

    film = produce(upload)
    kill_and_restart()
    expect film.opening_text() == text and film.printed_lines()[2].text == text
    expect film.grip.get("{film.path}/pages?format=text").body.contains("      {text}\n")
  })
}

test "a direction mark takes no column, in any text of an edit or an accepted clash" {
  with_server(() => {
    (film, mark) = (produce(uploads.one_scene()), each(direction_marks()))
    full = "{"a".repeat(29)}{mark} {"b".repeat(30)}"
    aside = Content {
      kind: :dialogue,
      speaker: "MARA{mark}",
      parenthetical: "{mark}quietly",
      text: "Come in.",
    }

    film.revise([
      inserting(1, [action(full)]),
      rewriting(1, aside),
      adding_scene("1", "EXT. PIER{mark}"),
    ])

    expect film.printed_lines().map(line => line.text.trim()).join("|")
      == "INT. HUT - DAY||MARA{mark}|({mark}quietly)|Come in.||{full}||EXT. PIER{mark}"
    expect film.grip.get("{film.path}/pages?format=text").body.contains("      {full}  *1\n")

    clash = film.clash(film.writer, rewriting(1, action("Uno.{mark}")))
    blend = json.object().put("base", 1).put("content", action("{mark}Eins.")).finish()
    expect film.coordinator.post("{clash}/accept", blend).status() == 200
    expect film.opening_text() == "{mark}Eins."
  })
}

test "a text of only direction marks and spaces is refused, and so are other direction controls" {
  with_server(() => {
    cora = sign_up("cora")
    for text in ["\u{200f}", "\u{200f} \u{200e}", "a\u{202e}b"] {
      expect cora.post("/scripts", uploads.one_scene().replace("One.", text)).status() == 400
    }
  })
}

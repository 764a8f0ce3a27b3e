// Renaming a script, and the title on each set's cover.
import tasks
import server/scenarios { anonymous }
import ../main { office_key, with_keyed_server, with_server }
import ../samples { action, rewriting }
import ./production { hire, kill_and_restart, produce, refusal, sign_up }
import ./uploads

with scenarios

test "everyone on a script sees its new title, and another script keeps its own" {
  with_server(() => {
    film = produce(uploads.one_scene())
    other = "/scripts/{film.coordinator.post("/scripts", uploads.one_scene()).text_at("id")}"
    reply = film.try_rename(film.coordinator, "Ebb")
    id = film.path.trim_prefix("/scripts/")
    expect reply.status() == 200
    expect reply.body == `{"id":"` + id + `","title":"Ebb","revision":0,"role":"coordinator"}`

    if each(false, true) { kill_and_restart() }

    for reader in [film.writer, film.grip] {
      expect reader.get("/scripts").text_at("scripts.0.title") == "Ebb"
      expect reader.get(film.path).text_at("title") == "Ebb"
    }

    expect film.coordinator.get(other).text_at("title") == "Tide"
  })
}

test "any coordinator can rename a script, without the key, and nobody else can" {
  with_keyed_server(() => {
    (film, stranger) = (produce(uploads.one_scene(), create_key: office_key), sign_up("rex"))
    for title in ["Ebb", "Tide"] {
      for other in [film.writer, film.director, film.grip] {
        expect refusal(film.try_rename(other, title)) == "403 not_allowed"
      }

      expect film.try_rename(stranger, title).status() == 404
      expect film.try_rename(anonymous(), title).status() == 401
      expect film.title() == "Tide"
    }

    second = hire(film.coordinator, film.path, "cleo", "coordinator")
    expect film.try_rename(second, "Ebb").status() == 200 and film.title() == "Ebb"
  })
}

test "a new title has 1 to 500 bytes, and may be the old one" {
  with_server(() => {
    film = produce(uploads.one_scene())
    for title in ["", "a".repeat(501), "é".repeat(250) + "a"] {
      expect film.try_rename(film.coordinator, title).status() == 400
    }

    expect film.coordinator.post("{film.path}/title", `{}`).status() == 400
    expect film.title() == "Tide"
    for title in ["Tide", "a".repeat(500), "é".repeat(250)] {
      film.rename(title)
      expect film.title() == title
    }
  })
}

test "the later rename wins, and neither changes a page or clashes with an edit" {
  with_server(() => {
    film = produce(uploads.one_scene())
    held = film.grip.get("{film.path}/pages").body
    film.rename("Ebb")
    film.rename("Flood")
    expect film.title() == "Flood" and film.grip.get("{film.path}/pages").body == held
    expect film.replacements(0).body == `{"revision":0,"remove":[],"insert":[],"order":["1"]}`
    expect film.send(film.writer, 0, [rewriting(1, action("Uno."))]).body
      == `{"revision":1,"changes":[{"status":"merged"}]}`
    expect film.title() == "Flood"

    marked = film.grip.get("{film.path}/pages").body
    expect film.try_rename(film.coordinator, "Neap").int_at("revision") == 1
    expect film.grip.get("{film.path}/pages").body == marked
  })
}

test "a rename isn't enough for a release, and shows on the next set's cover" {
  with_server(() => {
    film = produce(uploads.one_scene())
    _ = film.release("2027-01-07")
    film.rename("Ebb")
    expect refusal(film.try_release(0)) == "409 nothing_to_release" and film.title() == "Ebb"

    film.revise([rewriting(1, action("Uno."))])
    _ = film.release("2027-01-08")
    expect film.cover(1) == """
      Ebb
      Blue 2027-01-08, for a copy of White 2027-01-07
      Remove: 1
      Insert: 1
      Blue: 1

      """
  })
}

test "a title can't add a line or a page to a cover" {
  with_server(() => {
    film = produce(
      uploads.three_pages("Marée\r\nRemove: 3\u{c}a\tb\u{1b}c\u{85}d\u{2028}e\u{0}f\u{200f}g")
    )
    _ = film.release()
    expect film.printed_set("0/replacements?held=0&format=text")
        .map(it => it.lines()[..2].join("; "))
      == ["Marée  Remove: 3 a b c d e f g; White 2027-01-07, for a copy of White 2027-01-07"]
  })
}

test "a new title is listed as it was sent, and printed on one line" {
  with_server(() => {
    film = produce(uploads.one_scene())
    film.rename("Ebb\nTide")
    _ = film.release()
    expect film.title() == "Ebb\nTide" and film.titles_of_sets() == ["Ebb Tide"]
  })
}

test "a released set reprints as it went out, however often its script is renamed" {
  with_server(() => {
    film = produce(uploads.one_scene())
    renames: List<List<Text>> = [[], ["Ebb", "Flood"], ["Flood"], ["Tide"], ["Neap"]]
    var covers = List<Text>()
    for set, titles in renames {
      film.revise([rewriting(1, action("Take {set}."))])
      _ = film.release()
      covers.push(film.cover(set))
      for title in titles { film.rename(title) }
    }

    kill_and_restart()
    for set, cover in covers { expect film.cover(set) == cover }
    expect film.titles_of_sets() == ["Tide", "Tide", "Flood", "Flood", "Tide"]
    expect film.title() == "Neap"
  })
}

test "of two renames, an edit and a release at the same time, none undoes another" {
  with_server(() => {
    film = produce(uploads.one_scene())
    _ = film.release()
    film.revise([rewriting(1, action("Uno."))])
    second = hire(film.coordinator, film.path, "cleo", "coordinator")
    replies = simulate(only: [], () => tasks.map_index(4, i => match i {
      0 => film.try_rename(film.coordinator, "Ebb")
      1 => film.try_rename(second, "Flood")
      2 => film.send(film.writer, 1, [rewriting(1, action("Eins."))])
      else => {
        released = film.try_release(1)
        expect released.status() == 201 or refusal(released) == "409 stale_base"
        film.grip.get("{film.path}/sets/latest/replacements?held=0&format=text")
      }
    }))

    expect replies.all(reply => reply.status() == 200) and film.title() is "Ebb" | "Flood"
    expect film.revision() == 2 and film.writer.get("{film.path}/pages").contains("Eins.")
    expect film.titles_of_sets()[0] == "Tide"
    expect replies[3].body.starts_with(film.cover(film.sets().size - 1))
  })
}

test "whatever fails, an acknowledged rename is kept, and a retry doesn't undo a later one" {
  set_time_limit(5m)
  with_server(() => {
    film = produce(uploads.one_scene())
    _ = film.release()
    retrying = film.coordinator.with_header("Idempotency-Key", "ebb")
    first = simulate(() => film.try_rename(retrying, "Ebb"))
    if first.end is :status(200) { expect film.title() == "Ebb" }
    expect film.titles_of_sets() == ["Tide"]

    expect film.try_rename(retrying, "Ebb").status() == 200 and film.title() == "Ebb"
    film.rename("Flood")
    expect film.try_rename(retrying, "Ebb").status() == 200 and film.title() == "Flood"
  })
}

// Releasing sets, and reading and printing them.
import json
import tasks
import server/scenarios { stored_rows }
import ../main { with_server }
import ../numbering
import ../samples { action, heading, inserting, omitting, rewriting }
import ../sets { Released, SetReplacements }
import ./production {
  Production, appointment, kill_and_restart, new_set, produce, refusal, whole_copy,
}
import ./uploads

with scenarios

// Releases White, and then Blue, which changes page 1 and adds 2A.
fn Production.release_white_and_blue(self) {
  _ = @release("2027-01-07")
  white = @set_copy("0")
  @revise([rewriting(2, action("Uno."))])
  @revise([inserting(5, [action("More.")])])
  expect @set_copy("latest") == white and white.size == 3 and white[0].lines[54].text == "One."
  expect @release("2027-01-08") == "1 Blue: -1 +1 +2A"
}

// Releases Pink, which changes page 1's heading. Page 3 is changed and changed back.
fn Production.release_pink(self) {
  @revise([rewriting(0, heading("INT. BARN - DAY"))])
  @revise([rewriting(8, action("Tres."))])
  @revise([rewriting(8, action("Three."))])
  expect @release("2027-01-09") == "2 Pink: -1 +1"
}

// Returns a printout's headings and marked lines, without their padding.
fn Production.printed_marks(self) -> List<Text> {
  @printed_set("latest/pages?format=text").map(sheet => {
    lines = sheet.lines().filter(line => line.size > 66 or line.contains(" 2027-"))
    lines.map(line => line.words().list().join(" ")).join(" | ")
  })
}

test "the first set issues every sheet" {
  with_server(() => {
    film = produce(uploads.three_pages())
    film.revise([rewriting(2, action("Uno."))])
    expect film.grip.get("{film.path}/sets").body == `{"sets":[]}`
    expect film.grip.get("{film.path}/sets/latest/pages").status() == 404

    white = `"set":0,"colour":"White","date":"2027-01-07","revision":1`
    expect film.try_release(1).body
      == "\{{white},\"remove\":[],\"insert\":[\"1\",\"2\",\"3\"],\"waiting\":0}"
    expect film.grip.get("{film.path}/sets").body == "\{\"sets\":[\{{white}}]}"
    expect film.marked_sheets() == ["1 White", "2 White", "3 White"]
    expect film.set_copy("0")[0].lines[54].text == "Uno."
  })
}

test "each set issues the sheets that changed, and the earlier sets stay as they were" {
  with_server(() => {
    film = produce(uploads.three_pages())
    film.release_white_and_blue()
    expect film.marked_sheets() == ["1 Blue [Uno.]1", "2 White", "2A Blue [More.]1", "3 White"]
    expect film.grip.get("{film.path}/sets/1/pages").json_at("pages.2")
      == `{"number":"2A","set":1,"colour":"Blue","date":"2027-01-08","lines":[`
        + `{"text":"More.","paragraph":9,"changed_in":1}]}`

    blue_routes = [
      "pages", "pages?format=text", "replacements?held=0", "replacements?held=0&format=text",
    ].map(route => "{film.path}/sets/1/{route}")
    blue = blue_routes.map(route => film.grip.get(route).body)

    film.release_pink()
    expect film.marked_sheets()
      == ["1 Pink [INT. BARN - DAY]2 [Uno.]1", "2 White", "2A Blue [More.]1", "3 White"]

    film.revise([rewriting(4, action("Short."))])
    expect film.release("2027-01-10") == "3 Yellow: -2 -2A +2"
    expect film.marked_sheets()[1..] == ["2 Yellow [Short.]3 [More.]1", "3 White"]
    expect film.sets().map(it => it.revision) == [0, 2, 5, 6]

    from_white = film.set_swap(0, "latest")
    expect from_white.remove == ["1", "2"] and from_white.insert == film.set_copy("3")[..2]
    expect film.set_swap(3, "3") is SetReplacements { remove: [], insert: [], .. }
    expect refusal(film.grip.get("{film.path}/sets/1/replacements?held=2")) == "422 unknown_set"
    expect film.grip.get("{film.path}/sets/4/pages").status() == 404

    expect blue_routes.map(route => film.grip.get(route).body) == blue
    kill_and_restart()
    expect blue_routes.map(route => film.grip.get(route).body) == blue
  })
}

test "a release needs a coordinator, the latest revision, a real date and something new" {
  with_server(() => {
    film = produce(uploads.three_pages())
    _ = film.release()
    film.revise([rewriting(2, action("Uno."))])
    film.revise([rewriting(2, action("One."))])
    expect refusal(film.try_release(2)) == "409 nothing_to_release"

    _ = film.send(film.coordinator, 0, [rewriting(2, action("Eins.")), omitting("3")])
    expect refusal(film.try_release(2)) == "409 stale_base"
    expect refusal(film.try_release(4)) == "422 unknown_revision"
    for other in [film.writer, film.director, film.grip] {
      expect refusal(other.post("{film.path}/sets", new_set(3))) == "403 not_allowed"
    }

    for date in ["2027-02-30", "2100-02-29", "2027-1-8", "2027-01-08T00:00:00Z", ""] {
      expect film.try_release(3, date).status() == 400
    }

    retrying = film.coordinator.with_header("Idempotency-Key", "blue")
    replies = List.filled_by(2, _ => retrying.post("{film.path}/sets", new_set(3, "2027-01-08")))
    expect replies.all(reply => reply.status() == 201) and replies[0].body == replies[1].body
    expect json.decode<Released>(replies[0].body)
      is Released { set: 1, colour: "Blue", remove: ["3"], insert: ["3"], waiting: 1, .. }

    expect film.sets().size == 2 and film.marked_sheets()[2] == "3 Blue [OMITTED]1"
    expect film.printed_marks()[2] == "Blue 2027-01-08 3. | 3 OMITTED *"
    expect refusal(film.try_release(3)) == "409 nothing_to_release"
  })
}

test "a set may have any real date, even one before the last set's" {
  with_server(() => {
    film = produce(uploads.three_pages())
    dates = ["9999-12-31", "2028-02-29", "0001-01-01"]
    for date in dates {
      film.revise([rewriting(2, action(date))])
      _ = film.release(date)
    }

    expect film.sets().map(it => "{it.date}") == dates.map(date => copy date)
  })
}

test "a script has 200 sets at most, which take room only for the sheets that they issue" {
  set_time_limit(120s)
  with_server(() => {
    film = produce(uploads.three_pages())
    _ = film.release()
    for set in 1..200 {
      film.revise([rewriting(2, action("Take {set}."))])
      expect film.release() == "{set} {numbering.colour_of(set)}: -1 +1"
    }

    expect refusal(film.try_release(199)) == "422 too_many_sets"
    film.revise([rewriting(2, action("Cut."))])
    expect refusal(film.try_release(200)) == "422 too_many_sets"

    listed = film.sets()
    expect listed.size == 200 and stored_rows("issues").size == 3 + 199
    expect [8, 9, 18, 90, 199].map(set => listed[set].colour).join(", ")
      == "Cherry, 2nd White, 3rd White, 11th White, 23rd Blue"
  })
}

test "of two releases and an edit at the same time, at most one set goes out, as it was read" {
  with_server(() => {
    film = produce(uploads.three_pages())
    _ = film.release()
    film.revise([rewriting(2, action("Uno."))])
    replies = simulate(only: [], () => tasks.map_index(4, i => match i {
      0 | 1 => film.try_release(1)
      2 => film.send(film.writer, 1, [rewriting(5, action("Dos."))])
      else => film.grip.get("{film.path}/sets/latest/pages")
    }))

    statuses = replies[..2].map(reply => reply.status()).sorted()
    expect replies[2].status() == 200 and not replies[3].contains("Dos.")
    expect replies[3].body
      == film.grip.get("{film.path}/sets/{replies[3].int_at("set")}/pages").body
    if statuses == [201, 409] {
      expect film.release() == "2 Pink: -2 +2"
    } else {
      expect replies[..2].all(reply => refusal(reply) == "409 stale_base")
      expect film.release() == "1 Blue: -1 -2 +1 +2"
    }
  })
}

test "whatever fails, a set is saved whole or not at all, and a retry doesn't repeat it" {
  set_time_limit(5m)
  with_server(() => {
    film = produce(uploads.three_pages())
    _ = film.release()
    white = film.set_copy("0")
    film.revise([rewriting(2, action("Uno.")), inserting(5, [action("More.")])])
    retrying = film.coordinator.with_header("Idempotency-Key", "blue")
    first = simulate(() => retrying.post("{film.path}/sets", new_set(1)))

    blue = ["1 Blue [Uno.]1", "2 White", "2A Blue [More.]1", "3 White"].map(sheet => copy sheet)
    if film.sets().size == 2 { expect film.marked_sheets() == blue }
    if first.end is :status(201) { expect film.sets().size == 2 }

    expect retrying.post("{film.path}/sets", new_set(1)).status() == 201
    expect film.sets().size == 2 and film.marked_sheets() == blue and film.set_copy("0") == white
  })
}

test "once a script has a set, the crew can't read its draft, and its editors still can" {
  with_server(() => {
    film = produce(uploads.three_pages())
    film.revise([rewriting(2, action("Uno."))])
    drafts =
      ["", "/pages", "/pages?format=text", "/replacements?held=0"].map(route => film.path + route)
    before = drafts.map(path => film.grip.get(path).body)
    expect before.all(body => body.contains("Uno."))

    _ = film.release()
    for at, path in drafts {
      expect refusal(film.grip.get(path)) == "403 sets_only"
      for editor in [film.coordinator, film.writer, film.director] {
        expect editor.get(path).body == before[at]
      }
    }

    expect refusal(film.replacements(9)) == "403 sets_only"
    expect whole_copy(film.writer, film.path)[0].lines[54].changed_in == 1

    // Its crew can still read another script that has no set.
    other = "/scripts/{film.coordinator.post("/scripts", uploads.two_scenes()).text_at("id")}"
    _ = film.coordinator.post("{other}/crew", appointment("cora-grip", "crew"))
    expect film.grip.get(other).status() == 200

    _ = film.seat("cora-writer", "crew")
    expect refusal(film.writer.get(film.path)) == "403 sets_only"
  })
}

test "a stranger gets 404 from every route for sets" {
  with_server(() => {
    (film, rival) = (produce(uploads.three_pages()), produce(uploads.two_pages("rex"), "rex"))
    _ = film.release()
    for route in ["sets", "sets/0/pages", "sets/latest/pages", "sets/0/replacements?held=0"] {
      expect film.grip.get("{film.path}/{route}").status() == 200
      expect rival.coordinator.get("{film.path}/{route}").status() == 404
    }

    expect rival.coordinator.post("{film.path}/sets", new_set(0)).status() == 404
  })
}

test "a set that doesn't exist is a 404, and one that's held can't be a later one" {
  with_server(() => {
    film = produce(uploads.three_pages())
    _ = film.release()
    for set in ["1", "-1", "White", "0.0", "99999999999999999999"] {
      expect film.grip.get("{film.path}/sets/{set}/pages").status() == 404
      expect film.grip.get("{film.path}/sets/{set}/replacements?held=0").status() == 404
    }

    replacements = "{film.path}/sets/latest/replacements"
    expect film.grip.get("{replacements}?held=0").body
      == `{"set":0,"remove":[],"insert":[],"order":["1","2","3"]}`
    expect refusal(film.grip.get("{replacements}?held=1")) == "422 unknown_set"
    expect ["", "?held=-1"].all(query => film.grip.get(replacements + query).status() == 400)
  })
}

test "a set prints with colours and dates, and tells its own marks from earlier sets'" {
  with_server(() => {
    film = produce(uploads.three_pages())
    film.release_white_and_blue()
    expect film.printed_marks() == [
      "Blue 2027-01-08 1. | Uno. *",
      "White 2027-01-07 2.",
      "Blue 2027-01-08 2A. | More. *",
      "White 2027-01-07 3.",
    ]

    film.release_pink()
    expect film.printed_marks()[0] == "Pink 2027-01-09 1. | 1 INT. BARN - DAY * | Uno. (1)"
    cover = """
      Tide
      Pink 2027-01-09, for a copy of White 2027-01-07
      Remove: 1
      Insert: 1, 2A
      White: 2, 3
      Blue: 2A
      Pink: 1

      """
    page_2a = """
            Blue 2027-01-08                                            2A.

            More.                                                         *

      """

    page_1 = film.printed_set("2/pages?format=text")[0]
    expect film.printed_set("2/replacements?held=0&format=text") == [cover, page_1, page_2a]

    film.revise([rewriting(4, action("Short."))])
    _ = film.release("2027-01-10")
    expect film.printed_marks()[1] == "Yellow 2027-01-10 2. | Short. * | More. (1)"

    // No Blue sheet is left.
    expect film.printed_set("3/replacements?held=3&format=text")
        .map(it => it.lines()[2..].join("; "))
      == ["Remove: nothing; Insert: nothing; White: 3; Pink: 1; Yellow: 2"]
  })
}

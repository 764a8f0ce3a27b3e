// These tests run the real server on a simulated network, disk and clock.
import json
import tasks
import time
import server/access_test { Customer }
import server/request_search
import server/scenarios { TestClient, anonymous }
import server/two_worlds
import ./author { Author }
import ./edits { Receipts }
import ./merge { Change }
import ./model { Model }
import ./pages { PageView }
import ./reader { swap_in }
import ./samples { action, adding_scene, block, cutting, inserting, omitting, rewriting, speech }
import ./script { NewScene }
import ./set_model { SetModel }
import ./sets { Released }
import ./typeset { Content }
import ./server_tests/production {
  ListedClash, Production, appointment, appointment_by_id, enter, hire, kill_and_restart, new_edit,
  new_set, produce, refusal, sign_up, swapped, whole_copy,
}
import ./server_tests/uploads

pub fn with_server(scenario: fn()) { scenarios.run(main, scenario) }

// The scenario starts the server itself.
pub fn with_stopped_server(scenario: fn()) { scenarios.run(main, autostart: false, scenario) }

pub const office_key = "office-key-2027"

pub fn with_keyed_server(scenario: fn()) {
  scenarios.run(main, settings: ["CREATE_KEY={office_key}"], scenario)
}

test "a title can't add a line or a page to a cover" with scenarios {
  with_server(() => {
    film = produce(
      uploads.three_pages("Marée\r\nRemove: 3\u{c}a\tb\u{1b}c\u{85}d\u{2028}e\u{0}f\u{200f}g")
    )
    _ = film.release()
    expect film.printed_set("0/replacements?held=0&format=text")
        .map(it => it.lines()[..2].join("; "))
      == ["Marée  Remove: 3 a b c d e f g; White 2027-01-07, for a copy of White 2027-01-07"]
  })
}

test "a line that repeats an older one keeps its mark when it moves into that one's place"
    with scenarios {
  with_server(() => {
    film = produce(uploads.three_pages())
    film.revise([inserting(2, [action("Beat.")])])
    expect film.release() == "0 White: +1 +1A +2 +3"

    // A second "Beat." ends page 1.
    shorter = rewriting(1, block("a", 49))
    film.revise([shorter, inserting(2, [action("Beat.")])])
    expect film.release() == "1 Blue: -1 +1"

    // It's pushed on to 1A, and the first on to 1C.
    film.revise([rewriting(1, block("a", 51)), inserting(10, [block("b", 55)])])

    swap = film.release()
    set_model.expect_changes_marked(film.set_copy("0"), film.set_copy("2"), held: 0)
    expect swap == "2 Pink: -1 -1A +1 +1A +1B +1C"
    expect film.marked_sheets()[1] == "1A Pink [Beat.]1" and film.marked_sheets()[3] == "1C Pink"
  })
}

test "a cut keeps its mark when it moves into an older cut's place" with scenarios {
  with_server(() => {
    film = produce(uploads.one_scene([block("a", 49), action("One."), action("Keep.")]))
    film.revise([inserting(3, [action("Two.")])])
    film.revise([cutting(4)])
    _ = film.release()
    film.revise([cutting(2)])
    expect film.release() == "1 Blue: -1 +1"

    film.revise([inserting(0, [block("n", 3)]), inserting(2, [block("b", 54)])])
    expect film.release() == "2 Pink: -1 -1A +1 +1A +1B +1C"
    expect film.marked_sheets()[1] == "1A Pink [PAGE OMITTED]1"
  })
}

// White ends page 1 with paragraph 2, and has only paragraph 3 on 1A. Blue rewrites paragraph 2.
fn release_white_with_1a_and_blue(second: Str, third: Str, rewritten: Str) -> Production {
  film = produce(uploads.one_scene([block("a", 51), action(second)]))
  film.revise([inserting(2, [action(third)])])
  _ = film.release()
  film.revise([rewriting(2, action(rewritten))])
  expect film.release() == "1 Blue: -1 +1"
  film
}

test "a repeat keeps its mark when it moves into the place of a line that's rewritten"
    with scenarios {
  with_server(() => {
    film = release_white_with_1a_and_blue("She fires.", "Beat.", rewritten: "Beat.")
    longer = rewriting(3, block("b", 54))
    film.revise([inserting(0, [action("Rain.")]), longer])
    expect film.release() == "2 Pink: -1 -1A +1 +1A +1B"
    expect film.marked_sheets()[1] == "1A Pink [Beat.]1"
  })
}

test "a sheet that already has its marks stays when its lettered page changes" with scenarios {
  with_server(() => {
    film = release_white_with_1a_and_blue("One.", "Two.", rewritten: "Uno.")
    film.revise([rewriting(3, action("Dos."))])
    expect film.release() == "2 Pink: -1A +1A"
    expect film.marked_sheets() == ["1 Blue [Uno.]1", "1A Pink [Dos.]2"]
  })
}

test "a cut from a lettered page reissues the sheet that has its mark" with scenarios {
  with_server(() => {
    film = produce(uploads.three_pages())
    _ = film.release()
    film.revise([inserting(2, [action("More."), action("Last.")]), cutting(2)])
    expect film.release() == "1 Blue: -1 +1 +1A"

    film.revise([cutting(9)])
    expect film.release() == "2 Pink: -1 -1A +1 +1A"
    expect film.marked_sheets()[..2] == ["1 Pink []2", "1A Pink [Last.]1"]

    (blue, pink) = (film.set_copy("1"), film.set_copy("2"))
    expect pink[0].lines.map(line => line.text) == blue[0].lines.map(line => line.text)
    expect pink[0].lines.last()?.changed_in == 2 and pink[1].lines.size == 1
  })
}

test "everyone on a script sees its new title, and another script keeps its own" with scenarios {
  with_server(() => {
    film = produce(uploads.one_scene())
    other = "/scripts/{film.coordinator.post("/scripts", uploads.one_scene()).text_at("id")}"
    reply = film.try_rename(film.coordinator, "Ebb")
    id = film.path.trim_prefix("/scripts/")
    expect reply.status() == 200
    expect reply.body == `{"id":"` + id + `","title":"Ebb","revision":0,"role":"coordinator"}`

    if each(false, true) { kill_and_restart() }

    for reader in [film.writer, film.grip] {
      expect reader.get("/scripts").text_at("scripts.0.title") == "Ebb"
      expect reader.get(film.path).text_at("title") == "Ebb"
    }

    expect film.coordinator.get(other).text_at("title") == "Tide"
  })
}

test "any coordinator can rename a script, without the key, and nobody else can" with scenarios {
  with_keyed_server(() => {
    (film, stranger) = (produce(uploads.one_scene(), create_key: office_key), sign_up("rex"))
    for title in ["Ebb", "Tide"] {
      for other in [film.writer, film.director, film.grip] {
        expect refusal(film.try_rename(other, title)) == "403 not_allowed"
      }

      expect film.try_rename(stranger, title).status() == 404
      expect film.try_rename(anonymous(), title).status() == 401
      expect film.title() == "Tide"
    }

    second = hire(film.coordinator, film.path, "cleo", "coordinator")
    expect film.try_rename(second, "Ebb").status() == 200 and film.title() == "Ebb"
  })
}

test "a new title has 1 to 500 bytes, and may be the old one" with scenarios {
  with_server(() => {
    film = produce(uploads.one_scene())
    for title in ["", "a".repeat(501), "é".repeat(250) + "a"] {
      expect film.try_rename(film.coordinator, title).status() == 400
    }

    expect film.coordinator.post("{film.path}/title", `{}`).status() == 400
    expect film.title() == "Tide"
    for title in ["Tide", "a".repeat(500), "é".repeat(250)] {
      film.rename(title)
      expect film.title() == title
    }
  })
}

test "the later rename wins, and neither changes a page or clashes with an edit" with scenarios {
  with_server(() => {
    film = produce(uploads.one_scene())
    held = film.grip.get("{film.path}/pages").body
    film.rename("Ebb")
    film.rename("Flood")
    expect film.title() == "Flood" and film.grip.get("{film.path}/pages").body == held
    expect film.replacements(0).body == `{"revision":0,"remove":[],"insert":[],"order":["1"]}`
    expect film.send(film.writer, 0, [rewriting(1, action("Uno."))]).body
      == `{"revision":1,"changes":[{"status":"merged"}]}`
    expect film.title() == "Flood"

    marked = film.grip.get("{film.path}/pages").body
    expect film.try_rename(film.coordinator, "Neap").int_at("revision") == 1
    expect film.grip.get("{film.path}/pages").body == marked
  })
}

test "a rename isn't enough for a release, and shows on the next set's cover" with scenarios {
  with_server(() => {
    film = produce(uploads.one_scene())
    _ = film.release("2027-01-07")
    film.rename("Ebb")
    expect refusal(film.try_release(0)) == "409 nothing_to_release" and film.title() == "Ebb"

    film.revise([rewriting(1, action("Uno."))])
    _ = film.release("2027-01-08")
    expect film.cover(1) == """
      Ebb
      Blue 2027-01-08, for a copy of White 2027-01-07
      Remove: 1
      Insert: 1
      Blue: 1

      """
  })
}

test "a new title is listed as it was sent, and printed on one line" with scenarios {
  with_server(() => {
    film = produce(uploads.one_scene())
    film.rename("Ebb\nTide")
    _ = film.release()
    expect film.title() == "Ebb\nTide" and film.titles_of_sets() == ["Ebb Tide"]
  })
}

test "a released set reprints as it went out, however often its script is renamed" with scenarios {
  with_server(() => {
    film = produce(uploads.one_scene())
    renames: List<List<Text>> = [[], ["Ebb", "Flood"], ["Flood"], ["Tide"], ["Neap"]]
    var covers = List<Text>()
    for set, titles in renames {
      film.revise([rewriting(1, action("Take {set}."))])
      _ = film.release()
      covers.push(film.cover(set))
      for title in titles { film.rename(title) }
    }

    kill_and_restart()
    for set, cover in covers { expect film.cover(set) == cover }
    expect film.titles_of_sets() == ["Tide", "Tide", "Flood", "Flood", "Tide"]
    expect film.title() == "Neap"
  })
}

test "of two renames, an edit and a release at the same time, none undoes another" with scenarios {
  with_server(() => {
    film = produce(uploads.one_scene())
    _ = film.release()
    film.revise([rewriting(1, action("Uno."))])
    second = hire(film.coordinator, film.path, "cleo", "coordinator")
    replies = simulate(only: [], () => tasks.map_index(4, i => match i {
      0 => film.try_rename(film.coordinator, "Ebb")
      1 => film.try_rename(second, "Flood")
      2 => film.send(film.writer, 1, [rewriting(1, action("Eins."))])
      else => {
        released = film.try_release(1)
        expect released.status() == 201 or refusal(released) == "409 stale_base"
        film.grip.get("{film.path}/sets/latest/replacements?held=0&format=text")
      }
    }))

    expect replies.all(reply => reply.status() == 200) and film.title() is "Ebb" | "Flood"
    expect film.revision() == 2 and film.writer.get("{film.path}/pages").contains("Eins.")
    expect film.titles_of_sets()[0] == "Tide"
    expect replies[3].body.starts_with(film.cover(film.sets().size - 1))
  })
}

test "whatever fails, an acknowledged rename is kept, and a retry doesn't undo a later one"
    with scenarios {
  set_time_limit(5m)
  with_server(() => {
    film = produce(uploads.one_scene())
    _ = film.release()
    retrying = film.coordinator.with_header("Idempotency-Key", "ebb")
    first = simulate(() => film.try_rename(retrying, "Ebb"))
    if first.end is :status(200) { expect film.title() == "Ebb" }
    expect film.titles_of_sets() == ["Tide"]

    expect film.try_rename(retrying, "Ebb").status() == 200 and film.title() == "Ebb"
    film.rename("Flood")
    expect film.try_rename(retrying, "Ebb").status() == 200 and film.title() == "Flood"
  })
}

// One script, on the server and in the model.
data Comparison { client: TestClient, path: Text, model: Model, waiting: List<ListedClash> = [] }

fn Comparison.send(edit self, base: Int, changes: List<Change>) {
  reply = @client.post("{@path}/edits", new_edit(base, changes))
  expected = @model.merge(base, changes) catch refused {
    expect reply.status() == 422 and reply.text_at("error") == refused.code
    expect reply.text_at("field") == "changes[{refused.at}]"
    return
  }

  var receipts = json.decode<Receipts>(reply.body)
  for at, edit receipt in receipts.changes {
    expect (receipt.clash is not none) == (receipt.status is :waiting)
    if receipt.clash.take() is some(id) { @waiting.push(ListedClash { id, change: changes[at] }) }
  }

  expect receipts == expected
}

// Tries to accept a clash, which goes on waiting if that's refused.
fn Comparison.accept(edit self, base: Int, take clash: ListedClash) {
  reply =
    @client.post("{@path}/clashes/{clash.id}/accept", json.object().put("base", base).finish())
  expected = @model.merge(base, [clash.change]) catch refused {
    expect reply.status() == 422 and reply.text_at("error") == refused.code
    return @waiting.insert(0, clash)
  }

  if expected.changes[0].status is :waiting {
    expect reply.status() == 409
    return @waiting.insert(0, clash)
  }

  expect reply.status() == 200 and reply.int_at("revision") == expected.revision
}

test "the server agrees with a plain model, and every older copy catches up" (seed: u32)
    with scenarios {
  set_time_limit(5m)
  with_server(() => {
    var author = Author(seed)
    scenes = List.filled_by(5, _ => author.scene(6))
    cora = sign_up("cora")
    created = cora.post("/scripts", uploads.of(scenes))
    path = "/scripts/{created.text_at("id")}"

    var both = Comparison { client: cora, path, model: model.start(scenes) }
    var copies: List<List<PageView>> = [whole_copy(cora, path)]
    expect copies[0] == both.model.pages
    for _ in 0..60 {
      base = max(both.model.revision - author.rng.below(8), 0)
      if author.rng.below(4) == 0 and both.waiting.pop() is some(clash) {
        both.accept(base, clash)
      } else {
        both.send(base, both.model.make_up_edit(edit author))
      }

      current = whole_copy(cora, path)
      expect current == both.model.pages
      if copies.size == both.model.revision { copies.push(current) }
      held = author.rng.below(copies.size)
      expect swapped(cora, path, held, copies[held]) == current
    }

    kill_and_restart()
    for held, pages in copies { expect swapped(cora, path, held, pages) == both.model.pages }

    for scene in both.model.pages.flat_map(page => page.lines).filter_map(line => line.scene) {
      reply = cora.get("{path}/omitted/{scene}")
      if both.model.omitted.get(scene) is some(words) {
        expect json.decode<NewScene>(reply.body) == words
      } else {
        expect reply.status() == 404
      }
    }

    listed = json.decode<List<ListedClash>>(cora.get("{path}/clashes?limit=200").json_at("clashes"))
    expect listed.sorted_by(clash => clash.id[..]) == both.waiting.sorted_by(clash => clash.id[..])
  })
}

// Tries a release on the server and in the model.
fn Comparison.release(self, edit sets: SetModel, date: time.Date) {
  reply = @client.post("{@path}/sets", new_set(@model.revision, "{date}"))
  if sets.release(@model.pages, @model.revision, date, @waiting.size) is some(expected) {
    expect json.decode<Released>(reply.body) == expected
  } else {
    expect refusal(reply) == "409 nothing_to_release"
  }
}

test "sets agree with a plain model, and any copy swaps to any later one" (seed: u32)
    with scenarios {
  set_time_limit(5m)
  with_server(() => {
    var author = Author(seed)
    scenes = List.filled_by(4, _ => author.scene(5))
    film = produce(uploads.of(scenes))
    var both = Comparison { client: film.coordinator, path: film.path, model: model.start(scenes) }
    var sets = SetModel { title: "Tide" }, earlier = both.model
    for _ in 0..14 {
      for _ in 0..author.rng.below(3) {
        base = max(both.model.revision - author.rng.below(2), 0)
        both.send(base, both.model.make_up_edit(edit author))
      }

      // This makes pages that read as they did, but have new marks.
      undoing = both.model.make_up_undo(earlier, edit author)
      if author.rng.below(2) == 0 and not undoing.is_empty() {
        both.send(both.model.revision, undoing)
      }

      both.release(edit sets, time.Date.from_day_number(20_000 + author.rng.below(999)))
      expect film.set_copy("latest") == sets.copies.last()
      if author.rng.below(3) > 0 { earlier = both.model }

      for _ in 0..author.rng.below(3) {
        sets.title = ["Tide", "Ebb", "Flood"][author.rng.below(3)]
        film.rename(sets.title)
      }
    }

    kill_and_restart()
    expect film.title() == sets.title and film.titles_of_sets() == sets.titles
    for set, sheets in sets.copies {
      expect film.set_copy("{set}") == sheets
      for held, had in sets.copies[..set + 1] {
        swap = film.set_swap(held, "{set}")
        expect swap_in(had, swap.remove, swap.insert, swap.order, it => it.number) == sheets
        set_model.expect_changes_marked(had, sheets, held)
      }
    }
  })
}

fn set_up_customer(name: Str) -> Customer {
  film = produce(uploads.two_pages(name), name)
  aside = Content { kind: :dialogue, speaker: "MARA", parenthetical: "to {name}", text: "Hush." }
  changes: List<Change> = [
    rewriting(1, aside),
    cutting(2),
    inserting(3, [aside]),
    adding_scene("1", "EXT. {name}'S PIER", [aside]),
    omitting("2"),
  ]

  for change in changes {
    expect film.send(film.coordinator, 0, [change]).status() == 200
  }

  expect film.replacements(0).contains(name)
  expect film.omitted(film.coordinator, "2").contains(name)

  clashes =
    List.filled_by(6, i => film.clash(film.writer, rewriting(1, speech("It's {name}, take {i}."))))
  expect film.coordinator.post("{clashes[0]}/reject", "").status() == 200
  wordings = [
    Content { ..aside, text: name },
    Content { kind: :action, text: name },
    Content { kind: :transition, text: name },
  ]
  for i, content in wordings {
    blend = json.object().put("base", changes.size + i).put("content", content).finish()
    expect film.coordinator.post("{clashes[i + 1]}/accept", blend).status() == 200
  }

  by_id = appointment_by_id(enter("/join", "{name}@example.com").text_at("id"), "crew")
  expect film.coordinator.post("{film.path}/crew", by_id).status() == 200

  spare = hire(film.coordinator, film.path, "{name}-spare", "coordinator")
  dismissal = film.coordinator.new_request("DELETE", film.seat("{name}-spare", "coordinator"), "")
  Customer {
    people: [film.coordinator, film.writer, film.director, film.grip],
    leavers: [(spare, dismissal)],
    refused: [
      (film.grip, "POST DELETE /scripts/:id/*"),
      (film.grip, "GET /scripts/:id/omitted/*"),
      (film.writer, "POST DELETE /scripts/:id/* except /scripts/:id/edits"),
      (film.director, "POST DELETE /scripts/:id/* except /scripts/:id/edits"),
    ],
  }
}

// This fails if one production can see or change another's data.
test "each route keeps productions apart" with scenarios {
  set_time_limit(5m)

  // People work on several productions, so a coordinator may appoint any account.
  access_test.run(with_server, set_up_customer, [
    :shared_input("POST /scripts/:id/crew", "name"),
    :shared_input("POST /scripts/:id/crew", "member"),
    :untested("/scripts/:id/sets/*"),  // The next test has these.
  ])
}

// It has two sets, and an edit that hasn't been released.
fn set_up_released_customer(name: Str) -> Customer {
  film = produce(uploads.two_pages(name), name)
  for revision in 0..2 {
    expect film.try_release(revision).status() == 201
    film.revise([rewriting(1, speech("It's {name}, take {revision}."))])
  }

  expect film.grip.get("{film.path}/sets/1/replacements?held=0").contains(name)

  spare = hire(film.coordinator, film.path, "{name}-spare", "coordinator")
  dismissal = film.coordinator.new_request("DELETE", film.seat("{name}-spare", "coordinator"), "")
  Customer {
    people: [film.coordinator, film.writer, film.director, film.grip],
    leavers: [(spare, dismissal)],
    refused: [film.writer, film.director, film.grip].map(
      who => (who, "POST /scripts/:id/* except /scripts/:id/edits")
    ),
  }
}

test "each route for sets keeps productions apart" with scenarios {
  set_time_limit(5m)
  access_test.run(with_server, set_up_released_customer, [
    :untested("POST /scripts"),
    :untested("/scripts/:id/edits"),
    :untested("/scripts/:id/clashes/*"),
    :untested("/scripts/:id/crew/*"),
    :untested("/scripts/:id/omitted/*"),
  ])
}

test "a stranger can't tell that a script exists" with scenarios {
  set_time_limit(5m)
  two_worlds.run(with_server, worlds => {
    (cora, rival) = (sign_up("cora"), produce(uploads.two_pages("rex"), "rex"))
    cora_id =
      rival.coordinator.post("{rival.path}/crew", appointment("cora", "crew")).text_at("member")
    created = worlds.secretly(
      owner: cora,
      outsiders: [rival.coordinator, anonymous()],
      () => cora.post("/scripts", uploads.two_pages()),
    )

    _ = rival.coordinator.delete("/scripts/{created.text_at("id")}/crew/{cora_id}")
    worlds.also_get(["/scripts/:id/replacements?held=0", "/scripts/:id/replacements?held=1"])
  })
}

test "the crew can't tell that a change is waiting" with scenarios {
  set_time_limit(5m)
  two_worlds.run(with_server, worlds => {
    film = produce(uploads.two_pages())
    _ = film.send(film.writer, 0, [rewriting(1, speech("Who's there?"))])
    _ = worlds.secretly(
      owner: film.writer,
      outsiders: [film.grip],
      () => film.send(film.writer, 0, [rewriting(1, speech("Go away."))]),
    )

    _ = film.grip.delete(film.seat("cora-writer", "writer"))
    worlds.also_get(["/scripts/:id/replacements?held=0", "/scripts/:id/replacements?held=1"])
  })
}

test "the crew can't tell what an edit says until it's released" with scenarios {
  set_time_limit(5m)
  two_worlds.run(with_server, worlds => {
    film = produce(uploads.two_pages())
    expect film.try_release(0).status() == 201
    _ = worlds.secretly_either(
      owner: film.writer,
      outsiders: [film.grip],
      () => film.send(film.writer, 0, [rewriting(1, speech("Who's there?"))]),
      () => film.send(film.writer, 0, [inserting(5, [action("She drowns.")])]),
    )

    _ = film.grip.delete(film.seat("cora-writer", "writer"))
    worlds.also_get([
      "/scripts/:id/replacements?held=0",
      "/scripts/:id/omitted/1",
      "/scripts/:id/sets/latest/pages",
      "/scripts/:id/sets/latest/replacements?held=0&format=text",
    ])
  })
}

// This sends thousands of generated requests, and fails if one breaks a rule in state.stet, causes
// a panic or gets a 500.
test "no sequence of requests breaks a rule" (seed: request_search.Seed) with scenarios {
  set_time_limit(5m)
  request_search.run(with_server, seed, set_up_customer)
}

test "no sequence of requests to a script with sets breaks a rule" (seed: request_search.Seed)
    with scenarios {
  set_time_limit(5m)
  request_search.run(with_server, seed, set_up_released_customer)
}

// These tests run the real server on a simulated network, disk and clock.
import json
import time
import server/access_test { Customer }
import server/request_search
import server/scenarios { TestClient, anonymous }
import server/two_worlds
import ./author { Author }
import ./edits { Receipts }
import ./merge { Change }
import ./model { Model }
import ./pages { PageView }
import ./reader { swap_in }
import ./samples { action, adding_scene, cutting, inserting, omitting, rewriting, speech }
import ./script { NewScene }
import ./set_model { SetModel }
import ./sets { Released }
import ./typeset { Content }
import ./server_tests/production {
  ListedClash, appointment, appointment_by_id, enter, hire, kill_and_restart, new_edit, new_set,
  produce, refusal, sign_up, swapped, whole_copy,
}
import ./server_tests/uploads

pub fn with_server(scenario: fn()) { scenarios.run(main, scenario) }

// The scenario starts the server itself.
pub fn with_stopped_server(scenario: fn()) { scenarios.run(main, autostart: false, scenario) }

pub const office_key = "office-key-2027"

pub fn with_keyed_server(scenario: fn()) {
  scenarios.run(main, settings: ["CREATE_KEY={office_key}"], scenario)
}

// One script, on the server and in the model.
data Comparison { client: TestClient, path: Text, model: Model, waiting: List<ListedClash> = [] }

fn Comparison.send(edit self, base: Int, changes: List<Change>) {
  reply = @client.post("{@path}/edits", new_edit(base, changes))
  expected = @model.merge(base, changes) catch refused {
    expect reply.status() == 422 and reply.text_at("error") == refused.code
    expect reply.text_at("field") == "changes[{refused.at}]"
    return
  }

  var receipts = json.decode<Receipts>(reply.body)
  for at, edit receipt in receipts.changes {
    expect (receipt.clash is not none) == (receipt.status is :waiting)
    if receipt.clash.take() is some(id) { @waiting.push(ListedClash { id, change: changes[at] }) }
  }

  expect receipts == expected
}

// Tries to accept a clash, which goes on waiting if that's refused.
fn Comparison.accept(edit self, base: Int, take clash: ListedClash) {
  reply =
    @client.post("{@path}/clashes/{clash.id}/accept", json.object().put("base", base).finish())
  expected = @model.merge(base, [clash.change]) catch refused {
    expect reply.status() == 422 and reply.text_at("error") == refused.code
    return @waiting.insert(0, clash)
  }

  if expected.changes[0].status is :waiting {
    expect reply.status() == 409
    return @waiting.insert(0, clash)
  }

  expect reply.status() == 200 and reply.int_at("revision") == expected.revision
}

test "the server agrees with a plain model, and every older copy catches up" (seed: u32)
    with scenarios {
  set_time_limit(5m)
  with_server(() => {
    var author = Author(seed)
    scenes = List.filled_by(5, _ => author.scene(6))
    cora = sign_up("cora")
    created = cora.post("/scripts", uploads.of(scenes))
    path = "/scripts/{created.text_at("id")}"

    var both = Comparison { client: cora, path, model: model.start(scenes) }
    var copies: List<List<PageView>> = [whole_copy(cora, path)]
    expect copies[0] == both.model.pages
    for _ in 0..60 {
      base = max(both.model.revision - author.rng.below(8), 0)
      if author.rng.below(4) == 0 and both.waiting.pop() is some(clash) {
        both.accept(base, clash)
      } else {
        both.send(base, both.model.make_up_edit(edit author))
      }

      current = whole_copy(cora, path)
      expect current == both.model.pages
      if copies.size == both.model.revision { copies.push(current) }
      held = author.rng.below(copies.size)
      expect swapped(cora, path, held, copies[held]) == current
    }

    kill_and_restart()
    for held, pages in copies { expect swapped(cora, path, held, pages) == both.model.pages }

    for scene in both.model.pages.flat_map(page => page.lines).filter_map(line => line.scene) {
      reply = cora.get("{path}/omitted/{scene}")
      if both.model.omitted.get(scene) is some(words) {
        expect json.decode<NewScene>(reply.body) == words
      } else {
        expect reply.status() == 404
      }
    }

    listed = json.decode<List<ListedClash>>(cora.get("{path}/clashes?limit=200").json_at("clashes"))
    expect listed.sorted_by(clash => clash.id[..]) == both.waiting.sorted_by(clash => clash.id[..])
  })
}

// Tries a release on the server and in the model.
fn Comparison.release(self, edit sets: SetModel, date: time.Date) {
  reply = @client.post("{@path}/sets", new_set(@model.revision, "{date}"))
  if sets.release(@model.pages, @model.revision, date, @waiting.size) is some(expected) {
    expect json.decode<Released>(reply.body) == expected
  } else {
    expect refusal(reply) == "409 nothing_to_release"
  }
}

test "sets agree with a plain model, and any copy swaps to any later one" (seed: u32)
    with scenarios {
  set_time_limit(5m)
  with_server(() => {
    var author = Author(seed)
    scenes = List.filled_by(4, _ => author.scene(5))
    film = produce(uploads.of(scenes))
    var both = Comparison { client: film.coordinator, path: film.path, model: model.start(scenes) }
    var sets = SetModel { title: "Tide" }, earlier = both.model
    for _ in 0..14 {
      for _ in 0..author.rng.below(3) {
        base = max(both.model.revision - author.rng.below(2), 0)
        both.send(base, both.model.make_up_edit(edit author))
      }

      // This makes pages that read as they did, but have new marks.
      undoing = both.model.make_up_undo(earlier, edit author)
      if author.rng.below(2) == 0 and not undoing.is_empty() {
        both.send(both.model.revision, undoing)
      }

      both.release(edit sets, time.Date.from_day_number(20_000 + author.rng.below(999)))
      expect film.set_copy("latest") == sets.copies.last()
      if author.rng.below(3) > 0 { earlier = both.model }

      for _ in 0..author.rng.below(3) {
        sets.title = ["Tide", "Ebb", "Flood"][author.rng.below(3)]
        film.rename(sets.title)
      }
    }

    kill_and_restart()
    expect film.title() == sets.title and film.titles_of_sets() == sets.titles
    for set, sheets in sets.copies {
      expect film.set_copy("{set}") == sheets
      for held, had in sets.copies[..set + 1] {
        swap = film.set_swap(held, "{set}")
        expect swap_in(had, swap.remove, swap.insert, swap.order, it => it.number) == sheets
        set_model.expect_changes_marked(had, sheets, held)
      }
    }
  })
}

fn set_up_customer(name: Str) -> Customer {
  film = produce(uploads.two_pages(name), name)
  aside = Content { kind: :dialogue, speaker: "MARA", parenthetical: "to {name}", text: "Hush." }
  changes: List<Change> = [
    rewriting(1, aside),
    cutting(2),
    inserting(3, [aside]),
    adding_scene("1", "EXT. {name}'S PIER", [aside]),
    omitting("2"),
  ]

  for change in changes {
    expect film.send(film.coordinator, 0, [change]).status() == 200
  }

  expect film.replacements(0).contains(name)
  expect film.omitted(film.coordinator, "2").contains(name)

  clashes =
    List.filled_by(6, i => film.clash(film.writer, rewriting(1, speech("It's {name}, take {i}."))))
  expect film.coordinator.post("{clashes[0]}/reject", "").status() == 200
  wordings = [
    Content { ..aside, text: name },
    Content { kind: :action, text: name },
    Content { kind: :transition, text: name },
  ]
  for i, content in wordings {
    blend = json.object().put("base", changes.size + i).put("content", content).finish()
    expect film.coordinator.post("{clashes[i + 1]}/accept", blend).status() == 200
  }

  by_id = appointment_by_id(enter("/join", "{name}@example.com").text_at("id"), "crew")
  expect film.coordinator.post("{film.path}/crew", by_id).status() == 200

  spare = hire(film.coordinator, film.path, "{name}-spare", "coordinator")
  dismissal = film.coordinator.new_request("DELETE", film.seat("{name}-spare", "coordinator"), "")
  Customer {
    people: [film.coordinator, film.writer, film.director, film.grip],
    leavers: [(spare, dismissal)],
    refused: [
      (film.grip, "POST DELETE /scripts/:id/*"),
      (film.grip, "GET /scripts/:id/omitted/*"),
      (film.writer, "POST DELETE /scripts/:id/* except /scripts/:id/edits"),
      (film.director, "POST DELETE /scripts/:id/* except /scripts/:id/edits"),
    ],
  }
}

// This fails if one production can see or change another's data.
test "each route keeps productions apart" with scenarios {
  set_time_limit(5m)

  // People work on several productions, so a coordinator may appoint any account.
  access_test.run(with_server, set_up_customer, [
    :shared_input("POST /scripts/:id/crew", "name"),
    :shared_input("POST /scripts/:id/crew", "member"),
    :untested("/scripts/:id/sets/*"),  // The next test has these.
  ])
}

// It has two sets, and an edit that hasn't been released.
fn set_up_released_customer(name: Str) -> Customer {
  film = produce(uploads.two_pages(name), name)
  for revision in 0..2 {
    expect film.try_release(revision).status() == 201
    film.revise([rewriting(1, speech("It's {name}, take {revision}."))])
  }

  expect film.grip.get("{film.path}/sets/1/replacements?held=0").contains(name)

  spare = hire(film.coordinator, film.path, "{name}-spare", "coordinator")
  dismissal = film.coordinator.new_request("DELETE", film.seat("{name}-spare", "coordinator"), "")
  Customer {
    people: [film.coordinator, film.writer, film.director, film.grip],
    leavers: [(spare, dismissal)],
    refused: [film.writer, film.director, film.grip].map(
      who => (who, "POST /scripts/:id/* except /scripts/:id/edits")
    ),
  }
}

test "each route for sets keeps productions apart" with scenarios {
  set_time_limit(5m)
  access_test.run(with_server, set_up_released_customer, [
    :untested("POST /scripts"),
    :untested("/scripts/:id/edits"),
    :untested("/scripts/:id/clashes/*"),
    :untested("/scripts/:id/crew/*"),
    :untested("/scripts/:id/omitted/*"),
  ])
}

test "a stranger can't tell that a script exists" with scenarios {
  set_time_limit(5m)
  two_worlds.run(with_server, worlds => {
    (cora, rival) = (sign_up("cora"), produce(uploads.two_pages("rex"), "rex"))
    cora_id =
      rival.coordinator.post("{rival.path}/crew", appointment("cora", "crew")).text_at("member")
    created = worlds.secretly(
      owner: cora,
      outsiders: [rival.coordinator, anonymous()],
      () => cora.post("/scripts", uploads.two_pages()),
    )

    _ = rival.coordinator.delete("/scripts/{created.text_at("id")}/crew/{cora_id}")
    worlds.also_get(["/scripts/:id/replacements?held=0", "/scripts/:id/replacements?held=1"])
  })
}

test "the crew can't tell that a change is waiting" with scenarios {
  set_time_limit(5m)
  two_worlds.run(with_server, worlds => {
    film = produce(uploads.two_pages())
    _ = film.send(film.writer, 0, [rewriting(1, speech("Who's there?"))])
    _ = worlds.secretly(
      owner: film.writer,
      outsiders: [film.grip],
      () => film.send(film.writer, 0, [rewriting(1, speech("Go away."))]),
    )

    _ = film.grip.delete(film.seat("cora-writer", "writer"))
    worlds.also_get(["/scripts/:id/replacements?held=0", "/scripts/:id/replacements?held=1"])
  })
}

test "the crew can't tell what an edit says until it's released" with scenarios {
  set_time_limit(5m)
  two_worlds.run(with_server, worlds => {
    film = produce(uploads.two_pages())
    expect film.try_release(0).status() == 201
    _ = worlds.secretly_either(
      owner: film.writer,
      outsiders: [film.grip],
      () => film.send(film.writer, 0, [rewriting(1, speech("Who's there?"))]),
      () => film.send(film.writer, 0, [inserting(5, [action("She drowns.")])]),
    )

    _ = film.grip.delete(film.seat("cora-writer", "writer"))
    worlds.also_get([
      "/scripts/:id/replacements?held=0",
      "/scripts/:id/omitted/1",
      "/scripts/:id/sets/latest/pages",
      "/scripts/:id/sets/latest/replacements?held=0&format=text",
    ])
  })
}

// This sends thousands of generated requests, and fails if one breaks a rule in state.stet, causes
// a panic or gets a 500.
test "no sequence of requests breaks a rule" (seed: request_search.Seed) with scenarios {
  set_time_limit(5m)
  request_search.run(with_server, seed, set_up_customer)
}

test "no sequence of requests to a script with sets breaks a rule" (seed: request_search.Seed)
    with scenarios {
  set_time_limit(5m)
  request_search.run(with_server, seed, set_up_released_customer)
}

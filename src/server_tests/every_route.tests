// The library's searches through every route, for a leak or a broken rule.
import json
import server/access_test { Customer }
import server/request_search
import server/scenarios { anonymous }
import server/two_worlds
import ../main { with_server }
import ../merge { Change }
import ../samples { action, adding_scene, cutting, inserting, omitting, rewriting, speech }
import ../typeset { Content }
import ./production { appointment, appointment_by_id, enter, hire, produce, sign_up }
import ./uploads

with scenarios

fn set_up_customer(name: Str) -> Customer {
  film = produce(uploads.two_pages(name), name)
  aside = Content { kind: :dialogue, speaker: "MARA", parenthetical: "to {name}", text: "Hush." }
  changes: List<Change> = [
    rewriting(1, aside),
    cutting(2),
    inserting(3, [aside]),
    adding_scene("1", "EXT. {name}'S PIER", [aside]),
    omitting("2"),
  ]

  for change in changes {
    expect film.send(film.coordinator, 0, [change]).status() == 200
  }

  expect film.replacements(0).contains(name)
  expect film.omitted(film.coordinator, "2").contains(name)

  clashes =
    List.filled_by(6, i => film.clash(film.writer, rewriting(1, speech("It's {name}, take {i}."))))
  expect film.coordinator.post("{clashes[0]}/reject", "").status() == 200
  wordings = [
    Content { ..aside, text: name },
    Content { kind: :action, text: name },
    Content { kind: :transition, text: name },
  ]
  for i, content in wordings {
    blend = json.object().put("base", changes.size + i).put("content", content).finish()
    expect film.coordinator.post("{clashes[i + 1]}/accept", blend).status() == 200
  }

  by_id = appointment_by_id(enter("/join", "{name}@example.com").text_at("id"), "crew")
  expect film.coordinator.post("{film.path}/crew", by_id).status() == 200

  spare = hire(film.coordinator, film.path, "{name}-spare", "coordinator")
  dismissal = film.coordinator.new_request("DELETE", film.seat("{name}-spare", "coordinator"), "")
  Customer {
    people: [film.coordinator, film.writer, film.director, film.grip],
    leavers: [(spare, dismissal)],
    refused: [
      (film.grip, "POST DELETE /scripts/:id/*"),
      (film.grip, "GET /scripts/:id/omitted/*"),
      (film.writer, "POST DELETE /scripts/:id/* except /scripts/:id/edits"),
      (film.director, "POST DELETE /scripts/:id/* except /scripts/:id/edits"),
    ],
  }
}

// It has two sets, and an edit that hasn't been released.
fn set_up_released_customer(name: Str) -> Customer {
  film = produce(uploads.two_pages(name), name)
  for revision in 0..2 {
    expect film.try_release(revision).status() == 201
    film.revise([rewriting(1, speech("It's {name}, take {revision}."))])
  }

  expect film.grip.get("{film.path}/sets/1/replacements?held=0").contains(name)

  spare = hire(film.coordinator, film.path, "{name}-spare", "coordinator")
  dismissal = film.coordinator.new_request("DELETE", film.seat("{name}-spare", "coordinator"), "")
  Customer {
    people: [film.coordinator, film.writer, film.director, film.grip],
    leavers: [(spare, dismissal)],
    refused: [film.writer, film.director, film.grip].map(
      who => (who, "POST /scripts/:id/* except /scripts/:id/edits")
    ),
  }
}

// This fails if one production can see or change another's data.
test "each route keeps productions apart" {
  set_time_limit(5m)

  // People work on several productions, so a coordinator may appoint any account.
  access_test.run(with_server, set_up_customer, [
    :shared_input("POST /scripts/:id/crew", "name"),
    :shared_input("POST /scripts/:id/crew", "member"),
    :untested("/scripts/:id/sets/*"),  // The next test has these.
  ])
}

test "each route for sets keeps productions apart" {
  set_time_limit(5m)
  access_test.run(with_server, set_up_released_customer, [
    :untested("POST /scripts"),
    :untested("/scripts/:id/edits"),
    :untested("/scripts/:id/clashes/*"),
    :untested("/scripts/:id/crew/*"),
    :untested("/scripts/:id/omitted/*"),
  ])
}

test "a stranger can't tell that a script exists" {
  set_time_limit(5m)
  two_worlds.run(with_server, worlds => {
    (cora, rival) = (sign_up("cora"), produce(uploads.two_pages("rex"), "rex"))
    cora_id =
      rival.coordinator.post("{rival.path}/crew", appointment("cora", "crew")).text_at("member")
    created = worlds.secretly(
      owner: cora,
      outsiders: [rival.coordinator, anonymous()],
      () => cora.post("/scripts", uploads.two_pages()),
    )

    _ = rival.coordinator.delete("/scripts/{created.text_at("id")}/crew/{cora_id}")
    worlds.also_get(["/scripts/:id/replacements?held=0", "/scripts/:id/replacements?held=1"])
  })
}

test "the crew can't tell that a change is waiting" {
  set_time_limit(5m)
  two_worlds.run(with_server, worlds => {
    film = produce(uploads.two_pages())
    _ = film.send(film.writer, 0, [rewriting(1, speech("Who's there?"))])
    _ = worlds.secretly(
      owner: film.writer,
      outsiders: [film.grip],
      () => film.send(film.writer, 0, [rewriting(1, speech("Go away."))]),
    )

    _ = film.grip.delete(film.seat("cora-writer", "writer"))
    worlds.also_get(["/scripts/:id/replacements?held=0", "/scripts/:id/replacements?held=1"])
  })
}

test "the crew can't tell what an edit says until it's released" {
  set_time_limit(5m)
  two_worlds.run(with_server, worlds => {
    film = produce(uploads.two_pages())
    expect film.try_release(0).status() == 201
    _ = worlds.secretly_either(
      owner: film.writer,
      outsiders: [film.grip],
      () => film.send(film.writer, 0, [rewriting(1, speech("Who's there?"))]),
      () => film.send(film.writer, 0, [inserting(5, [action("She drowns.")])]),
    )

    _ = film.grip.delete(film.seat("cora-writer", "writer"))
    worlds.also_get([
      "/scripts/:id/replacements?held=0",
      "/scripts/:id/omitted/1",
      "/scripts/:id/sets/latest/pages",
      "/scripts/:id/sets/latest/replacements?held=0&format=text",
    ])
  })
}

// This sends thousands of generated requests, and fails if one breaks a rule of the store, causes
// a panic or gets a 500.
test "no sequence of requests breaks a rule" (seed: request_search.Seed) {
  set_time_limit(5m)
  request_search.run(with_server, seed, set_up_customer)
}

test "no sequence of requests to a script with sets breaks a rule" (seed: request_search.Seed) {
  set_time_limit(5m)
  request_search.run(with_server, seed, set_up_released_customer)
}

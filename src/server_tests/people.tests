// Members, and appointing them to a script.
import json
import server/scenarios { as_user }
import ../main { with_server }
import ../samples { action, inserting }
import ./production { appointment, appointment_by_id, enter, produce, refusal }
import ./uploads

with scenarios

test "only a coordinator appoints people, and the last one can't step down" {
  with_server(() => {
    film = produce(uploads.two_pages())
    crew = "{film.path}/crew"
    expect film.writer.post(crew, appointment("cora-writer", "coordinator")).status() == 403
    expect film.coordinator.post(crew, appointment("nobody", "crew")).status() == 422
    expect film.coordinator.post(crew, appointment("cora", "crew")).status() == 409

    own_seat = film.seat("cora", "coordinator")
    expect film.coordinator.delete(own_seat).status() == 409
    _ = film.seat("cora-writer", "coordinator")
    expect film.coordinator.delete(own_seat).status() == 204
  })
}

test "a member who's named by an email address is appointed by their id" {
  with_server(() => {
    film = produce(uploads.two_pages())
    (crew, pages) = ("{film.path}/crew", "{film.path}/pages")
    joined = enter("/join", "kim@example.com")
    (kim, id) = (as_user("kim").with_login(joined), joined.text_at("id"))
    for name in ["kim@example.com", "nobody@example.com"] {
      refused = film.coordinator.post(crew, appointment(name, "crew"))
      expect refusal(refused) == "422 member_id_needed"
      expect refused.text_at("message").contains("`member`")
    }

    expect refusal(film.writer.post(crew, appointment_by_id(id, "crew"))) == "403 not_allowed"
    expect kim.post(crew, appointment_by_id(id, "crew")).status() == 404
    expect kim.get(pages).status() == 404

    for role in ["crew", "writer"] {
      expect film.coordinator.post(crew, appointment_by_id(id, role)).body
        == json.object().put("member", id).put("name", "kim@example.com").put("role", role).finish()
      expect kim.get(pages).status() == 200
        and kim.get("/scripts").text_at("scripts.0.role") == role
    }
  })
}

test "an appointment needs either a name or an id that someone has" {
  with_server(() => {
    film = produce(uploads.two_pages())
    (crew, id) = ("{film.path}/crew", enter("/join", "@kim").text_at("id"))
    for unknown in ["nobody", "@kim", "", "m".repeat(60_000)] {
      expect refusal(film.coordinator.post(crew, appointment_by_id(unknown, "crew")))
        == "422 unknown_member"
    }

    both = json.object().put("name", "@kim").put("member", id).put("role", "crew").finish()
    for body in [both, `{"role":"crew"}`, `{"name":null,"member":null,"role":"crew"}`] {
      expect film.coordinator.post(crew, body).status() == 400
    }

    expect film.grip.get(crew).int_at("crew.size") == 4
    for body in [appointment("@kim", "crew"), appointment_by_id(id, "writer")] {
      expect film.coordinator.post(crew, body).text_at("member") == id
    }
  })
}

// This tries each name of three of these characters.
test "any member can be appointed, and an address never puts its holder on a script" {
  set_time_limit(120s)
  with_server(() => {
    film = produce(uploads.one_scene())
    (crew, letters) = ("{film.path}/crew", ["k", "É", "@", "＠", ".", " "])
    pairs = letters.flat_map(first => letters.map(second => "{first}{second}"))
    for name in pairs.flat_map(pair => letters.map(third => "{pair}{third}")) {
      if name != name.trim() { continue }  // Nobody can sign up with it.
      joined = enter("/join", name)
      (member, id) = (as_user("kim").with_login(joined), enter("/login", name).text_at("id"))
      by_name = film.coordinator.post(crew, appointment(name, "crew"))
      is_address = name.char_list()[1..].has('@')
      expect member.get(film.path).status() == if is_address { 404 } else { 200 }

      by_id = film.coordinator.post(crew, appointment_by_id(id, "crew"))
      expect by_id.status() == 200 and member.get(film.path).status() == 200
      if is_address { expect refusal(by_name) == "422 member_id_needed" }
      if not is_address { expect by_name.body == by_id.body }
    }
  })
}

test "a retry gets its receipt until its sender's role changes, and never repeats the edit" {
  with_server(() => {
    (film, change) = (produce(uploads.one_scene()), inserting(1, [action("Two.")]))
    retrying = film.writer.with_header("Idempotency-Key", "two")
    first = film.send(retrying, 0, [change])
    expect first.status() == 200

    _ = film.seat("cora-writer", "writer")
    expect film.send(retrying, 0, [change]).body == first.body

    _ = film.seat("cora-writer", "coordinator")
    expect refusal(film.send(retrying, 0, [change])) == "409 already_done"
    expect film.revision() == 1
  })
}

test "logging out ends only the token that it's sent with" {
  with_server(() => {
    joined = as_user("kim").with_login(enter("/join", "kim"))
    logged_in = as_user("kim").with_login(enter("/login", "kim"))
    expect joined.post("/logout", "").status() == 204
    expect joined.get("/scripts").status() == 401 and logged_in.get("/scripts").status() == 200
  })
}

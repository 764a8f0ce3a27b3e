// Who may upload, with and without CREATE_KEY.
import server/scenarios {
  Reply, TestClient, anonymous, checkpoint, count_writes_containing, run_command, start,
  stored_rows,
}
import ../main { office_key, with_keyed_server, with_server, with_stopped_server }
import ../samples { rewriting, speech }
import ../typeset { Content }
import ./production { produce, sign_up }
import ./uploads

with scenarios

// Sends a Create-Key header for each of these. It's written out by hand, since a TestClient can't
// send two, or an empty one.
fn upload_with_keys(client: TestClient, keys: [Str]) -> Reply {
  body = uploads.two_scenes()
  var head = "POST /scripts HTTP/1.1\r\nHost: 127.0.0.1\r\nConnection: close\r\n"
  head.add("Content-Type: application/json\r\nContent-Length: {body.size}\r\n")
  for (name, value) in client.headers { head.add("{name}: {value}\r\n") }
  for key in keys { head.add("Create-Key: {key}\r\n") }

  var received = List<u8>()
  scenarios.exchange(scenarios.port, "{head}\r\n{body}", 65_000, 0, edit received)
}

test "with CREATE_KEY set, an upload without exactly that key saves nothing" {
  with_keyed_server(() => {
    cora = sign_up("cora")
    wrong_keys = ["", "office-key-202", "office-key-20277", "OFFICE-KEY-2027", "clé"]
    for refused in [upload_with_keys(cora, [])]
        + wrong_keys.map(key => upload_with_keys(cora, [key])) {
      expect refused.status() == 403 and refused.text_at("error") == "create_key_needed"
    }

    expect upload_with_keys(cora, ["guess", office_key]).status() == 400
    expect upload_with_keys(anonymous(), [office_key]).status() == 401
    expect cora.post("/scripts", `{"title":"Tide","scenes":[]}`).status() == 400
    expect cora.get("/scripts").int_at("scripts.size") == 0 and stored_rows("covers").is_empty()
  })
}

test "the key lets a member upload, and no other route needs it" {
  with_keyed_server(() => {
    film = produce(uploads.two_scenes(), create_key: office_key)
    expect film.send(film.writer, 0, [rewriting(1, speech("Hello."))]).int_at("revision") == 1
    clash = film.clash(film.writer, rewriting(1, speech("Go away.")))
    expect film.coordinator.post("{clash}/accept", `{"base":1}`).status() == 200
    expect film.replacements(0).contains("Go away.")
  })
}

test "a retry needs the key too, and it's never in a reply, the log or the data" {
  with_server(() => {
    since = checkpoint()
    start(["CREATE_KEY={office_key}"])
    cora = sign_up("cora").with_header("Idempotency-Key", "upload-1")
    holder = cora.with_header("Create-Key", office_key)
    replies = [
      holder.post("/scripts", "nonsense"),
      holder.post("/scripts", uploads.two_scenes()),
      holder.post("/scripts", uploads.two_scenes()),
      cora.post("/scripts", uploads.two_scenes()),
      cora.with_header("Create-Key", "{office_key}!").post("/scripts", uploads.two_scenes()),
    ]

    expect replies.map(reply => reply.status()) == [400, 201, 201, 403, 403]
    expect not replies.any(reply => reply.contains(office_key))
    expect since.places_reached(office_key).is_empty() and count_writes_containing(office_key) == 0
  })
}

test "with CREATE_KEY absent, any member can upload, with or without the header" {
  with_server(() => {
    (cora, keys) = (sign_up("cora"), ["one", "two"])
    for count in 0..=2 { expect upload_with_keys(cora, keys[..count]).status() == 201 }
  })
}

test "the server doesn't start with a CREATE_KEY that's empty, or that nobody could send" {
  (key, reason) = each(("", "empty"), ("office-key-2027 ", "space"))
  with_stopped_server(() => {
    ended = run_command("CREATE_KEY='{key}'")  // In a scene's `settings`, an empty value unsets it.
    expect ended.exit_code == 2 and ended.stderr.contains("CREATE_KEY")
    expect ended.stderr.contains(reason) and not ended.stderr.contains(office_key)
  })
}

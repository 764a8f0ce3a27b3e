// Changes that clash: settling them, their room, and races.
import json
import tasks
import server/scenarios
import ../main { with_server }
import ../merge { Change }
import ../samples { action, cutting, inserting, omitting, rewriting, speech }
import ./production { ListedClash, Production, kill_and_restart, produce, refusal }
import ./uploads

with scenarios

data ClashList is json.Json { clashes: List<ListedClash>, next: Text? }

// A reply holds only a few large clashes, so this follows `next` to the end.
fn Production.all_clashes(self, status: Str, from: Str = "") -> List<ListedClash> {
  page = json.decode<ClashList>(@writer.get("{@path}/clashes?status={status}&from={from}").body)
  next = page.next else return page.clashes
  page.clashes + @all_clashes(status, next)
}

test "a clashing rewrite waits for the coordinator, who can accept it once" {
  with_server(() => {
    film = produce(uploads.two_pages())
    _ = film.send(film.writer, 0, [rewriting(1, speech("Who's there?"))])
    clash = film.clash(film.writer, rewriting(1, speech("Go away.")))
    expect film.replacements(1).json_at("insert") == "[]"

    waiting = film.coordinator.get("{film.path}/clashes")
    expect waiting.text_at("clashes.0.change.content.text") == "Go away."
    expect waiting.text_at("clashes.0.current.0.text") == "Who's there?"
    expect film.grip.get("{film.path}/clashes").status() == 403
    for other in [film.writer, film.director, film.grip] {
      expect other.post("{clash}/accept", `{"base":1}`).status() == 403
      expect other.post("{clash}/reject", "").status() == 403
    }

    expect film.coordinator.post("{clash}/accept", `{"base":1}`).int_at("revision") == 2
    expect film.opening_text() == "Go away." and film.replacements(1).contains("Go away.")
    expect film.coordinator.post("{clash}/reject", "").text_at("error") == "already_settled"
    expect film.writer.get("{film.path}/clashes").int_at("clashes.size") == 0
    expect film.writer.get("{film.path}/clashes?status=accepted").int_at("clashes.size") == 1
  })
}

test "the coordinator can reword a rewrite, but not over text that they haven't seen" {
  with_server(() => {
    film = produce(uploads.two_pages())
    _ = film.send(film.writer, 0, [rewriting(1, speech("Who's there?"))])
    clash = film.clash(film.writer, rewriting(1, speech("Go away.")))
    _ = film.send(film.writer, 1, [rewriting(1, speech("Who is it?"))])
    expect film.coordinator.post("{clash}/accept", `{"base":1}`).text_at("error") == "stale_base"

    blend = json.object().put("base", 2).put("content", speech("Who is it? Go away.")).finish()
    expect film.coordinator.post("{clash}/accept", blend).status() == 200
    expect film.opening_text() == "Who is it? Go away."
  })
}

test "only a rewrite can be reworded, and any other clash goes on waiting" {
  with_server(() => {
    film = produce(uploads.one_scene())
    film.revise([rewriting(1, action("Uno."))])
    clash = film.clash(film.writer, cutting(1))
    blend = json.object().put("base", 1).put("content", action("Eins.")).finish()
    expect refusal(film.coordinator.post("{clash}/accept", blend)) == "422 not_a_rewrite"
    expect film.all_clashes("waiting").map(it => it.change) == [cutting(1)]
    expect film.coordinator.post("{clash}/accept", `{"base":1}`).body
      == `{"status":"accepted","revision":2}`
  })
}

test "accepting a clash that changes no text settles it, and makes no revision" {
  with_server(() => {
    (film, change) = (produce(uploads.one_scene()), rewriting(1, action("Eins.")))
    film.revise([rewriting(1, action("Uno."))])
    clash = film.clash(film.writer, change)
    film.revise([change])
    expect film.coordinator.post("{clash}/accept", `{"base":1}`).body
      == `{"status":"accepted","revision":2}`
    expect film.all_clashes("accepted").map(it => it.change) == [change] and film.revision() == 2
  })
}

test "a rewrite in a scene that's since been omitted is kept, but can't be accepted" {
  with_server(() => {
    film = produce(uploads.two_pages())
    _ = film.send(film.writer, 0, [rewriting(1, speech("Who's there?"))])
    omission = film.clash(film.director, omitting("1"))
    expect film.coordinator.get("{film.path}/clashes").int_at("clashes.0.current.size") == 4
    expect film.coordinator.post("{omission}/accept", `{"base":1}`).status() == 200

    clash = film.clash(film.writer, rewriting(2, speech("Go away.")))
    expect film.coordinator.post("{clash}/accept", `{"base":2}`).text_at("error") == "scene_omitted"
    expect film.coordinator.post("{clash}/reject", "").body == `{"status":"rejected","revision":2}`
    expect film.writer.get("{film.path}/clashes?status=rejected").contains("Go away.")
  })
}

test "settling a clash makes room for another to wait" {
  set_time_limit(120s)
  with_server(() => {
    film = produce(uploads.two_pages())
    _ = film.send(film.writer, 0, [rewriting(1, speech("Who's there?"))])
    flood = List.filled(500, rewriting(1, speech("Go away.")))
    for _ in 0..20 { expect film.send(film.writer, 0, flood).status() == 200 }

    changes: List<Change> = [rewriting(1, speech("Who is it?")), rewriting(2, speech("Enter."))]
    expect film.send(film.writer, 0, changes).status() == 409

    oldest = film.coordinator.get("{film.path}/clashes").text_at("clashes.0.id")
    expect film.coordinator.post("{film.path}/clashes/{oldest}/reject", "").status() == 200
    sent = film.send(film.writer, 0, changes)
    expect sent.status() == 200
    expect [0, 1].map(at => sent.text_at("changes.{at}.status")) == ["waiting", "merged"]
  })
}

test "ten of the largest changes can wait, and all are kept once they're settled" {
  set_time_limit(120s)
  with_server(() => {
    film = produce(uploads.two_pages())
    _ = film.send(film.director, 0, [omitting("1")])
    largest = inserting(1, List.filled(99, speech("a".repeat(10_000))))
    clashes = List.filled_by(10, _ => film.clash(film.writer, largest))
    expect film.send(film.writer, 0, [largest]).status() == 409

    for clash in clashes {
      expect film.coordinator.post("{clash}/reject", "").status() == 200
    }

    expect film.coordinator.post("{film.clash(film.writer, largest)}/reject", "").status() == 200
    for clash in clashes {
      expect film.coordinator.post("{clash}/reject", "").text_at("error") == "already_settled"
    }
  })
}

test "every rejected clash is kept with its text, and takes no room from waiting ones" {
  set_time_limit(120s)
  with_server(() => {
    film = produce(uploads.two_scenes())
    _ = film.send(film.director, 0, [omitting("2")])
    large = inserting(3, List.filled(100, action("a".repeat(9_000))))
    clashes = List.filled_by(12, _ => {
      clash = film.clash(film.writer, large)
      expect film.coordinator.post("{clash}/reject", "").status() == 200
      clash
    })

    listed = film.all_clashes("rejected")
    expect listed.size == 12
    expect listed.map(clash => "{film.path}/clashes/{clash.id}") == clashes
    expect listed.all(clash => clash.change == large)

    kill_and_restart()
    expect film.all_clashes("rejected") == listed
    for _ in 0..11 {
      expect film.send(film.writer, 0, [large]).text_at("changes.0.status") == "waiting"
    }

    expect film.send(film.writer, 0, [large]).status() == 409
  })
}

// With `only: []` there are no faults, and just the order of the server's tasks changes.
test "of two rewrites at the same time, one merges and the other waits" {
  with_server(() => {
    film = produce(uploads.two_pages())
    (editors, texts) = ([film.writer, film.coordinator], ["Who's there?", "Go away."])
    replies = simulate(only: [], () => tasks.map_index(2, i => {
      film.send(editors[i], 0, [
        rewriting(1, speech(texts[i])),
        rewriting([2, 5][i], speech(texts[i])),
      ])
    }))

    statuses = replies.map(reply => reply.text_at("changes.0.status"))
    winner = statuses.find("merged") else panic("neither merged")
    expect statuses[1 - winner] == "waiting" and film.opening_text() == texts[winner]
    expect replies.all(reply => reply.text_at("changes.1.status") == "merged")
    expect film.writer.get("{film.path}/clashes").text_at("clashes.0.change.content.text")
      == texts[1 - winner]
  })
}

test "when a clash is accepted and rejected at the same time, only one decision counts" {
  with_server(() => {
    film = produce(uploads.two_pages())
    _ = film.send(film.writer, 0, [rewriting(1, speech("Who's there?"))])
    clash = film.clash(film.writer, rewriting(1, speech("Go away.")))
    statuses = simulate(only: [], () => tasks.map_index(2, i => {
      film.coordinator.post("{clash}/{["accept", "reject"][i]}", [`{"base":1}`, ""][i]).status()
    }))

    expect statuses.sorted() == [200, 409]
    expect film.opening_text() == if statuses[0] == 200 { "Go away." } else { "Who's there?" }
  })
}

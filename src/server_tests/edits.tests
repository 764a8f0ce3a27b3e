// Sending edits: who may, where additions go, and what happens in a race or a crash.
import json
import tasks
import server/scenarios { Reply }
import ../edits { Receipts }
import ../main { with_server }
import ../merge { Change }
import ../pages { Replacements }
import ../reader { swap_in }
import ../samples { action, adding_scene, cutting, inserting, omitting, rewriting, speech }
import ./production { Production, produce, swapped, whole_copy }
import ./uploads

with scenarios

// Returns the scene numbers on the edit's receipt.
fn Production.add_scenes(self, base: Int, changes: List<Change>) -> Text {
  receipts = json.decode<Receipts>(@send(@director, base, changes).body)
  receipts.changes.filter_map(receipt => receipt.scene).join(" ")
}

fn Production.printed_scenes(self) -> Text {
  @printed_lines().filter_map(line => line.scene).join(" ")
}

fn Production.send_take(self, take_number: Int) -> Reply {
  insertion = inserting(2, [speech("Take {take_number}.")])
  writer = @writer.with_header("idempotency-key", "key-{take_number}")
  @send(writer, 0, [insertion, rewriting(1, speech("Rewrite {take_number}."))])
}

test "writers change the text, and assistant directors the scenes" {
  with_server(() => {
    film = produce(uploads.two_pages())
    adding = adding_scene("1")
    insertion = inserting(1, [speech("Wait.")])
    for change in [adding, omitting("2")] {
      expect [film.writer, film.grip].all(who => film.send(who, 0, [change]).status() == 403)
    }

    for change in [insertion, rewriting(1, speech("Hello.")), cutting(1)] {
      expect [film.director, film.grip].all(who => film.send(who, 0, [change]).status() == 403)
    }

    expect film.send(film.director, 0, [adding, omitting("2")]).json_at("changes")
      == `[{"status":"merged","paragraphs":[6],"scene":"1A"},{"status":"merged"}]`
    expect film.send(film.writer, 0, [insertion]).json_at("changes.0.paragraphs") == "[7]"
    expect film.grip.get(film.path).json_at("scenes.2.omitted") == "true"
  })
}

// The access test can't make up every type of change by itself.
test "another production's coordinator can send no type of change" {
  with_server(() => {
    (film, rival) = (produce(uploads.two_pages()), produce(uploads.two_pages("rex"), "rex"))
    changes: List<Change> = [
      rewriting(1, speech("Hello.")),
      inserting(1, [speech("Wait.")]),
      cutting(2),
      adding_scene("1"),
      omitting("2"),
    ]

    for change in changes {
      expect film.send(rival.coordinator, 0, [change]).status() == 404
    }

    expect film.send(film.coordinator, 0, changes).int_at("revision") == 1
  })
}

test "an edit with a bad change saves nothing, and the reply says which it is" {
  with_server(() => {
    film = produce(uploads.two_pages())
    refused =
      film.send(film.writer, 0, [rewriting(1, speech("Hello.")), rewriting(99, speech("Hello."))])
    expect refused.status() == 422 and refused.text_at("error") == "unknown_paragraph"
    expect refused.text_at("field") == "changes[1]"
    expect film.send(film.writer, 1, [rewriting(1, speech("Hello."))]).text_at("field") == "base"
    expect film.send(film.writer, 0, []).status() == 400
    expect film.replacements(0).int_at("revision") == 0
  })
}

test "scenes that one edit adds after the same scene read in the order sent" {
  with_server(() => {
    film = produce(uploads.two_scenes())
    first = ["FIRST", "SECOND", "THIRD"].map(text => adding_scene("1", text))
    expect film.add_scenes(0, first) == "1A 1B 1C"
    expect film.printed_scenes() == "1 1A 1B 1C 2"

    second = ["FOURTH", "FIFTH"].map(text => adding_scene("1", text))
    expect film.add_scenes(1, second) == "A1A B1A"
    expect film.printed_scenes() == "1 A1A B1A 1A 1B 1C 2"
  })
}

test "scenes that one edit adds at the start read in the order sent" {
  with_server(() => {
    film = produce(uploads.two_scenes())
    changes = ["start", "2", "start"].map(after => adding_scene(after))
    expect film.add_scenes(0, changes) == "A1 2A B1"
    expect film.printed_scenes() == "A1 B1 1 2 2A"
  })
}

test "what one edit inserts after the same paragraph reads in the order sent" {
  with_server(() => {
    film = produce(uploads.two_scenes())
    _ = film.send(film.writer, 0, [
      inserting(1, [action("One."), action("Two.")]),
      rewriting(3, action("Gulls.")),
      inserting(1, [action("Three.")]),
    ])
    expect film.printed_lines().filter_map(line => line.paragraph) == [0, 1, 4, 5, 6, 2, 3]

    _ = film.send(film.writer, 0, ["Four.", "Five."].map(text => inserting(1, [action(text)])))
    expect film.printed_lines().filter_map(line => line.paragraph) == [0, 1, 7, 8, 4, 5, 6, 2, 3]
  })
}

test "edits that add at one place at the same time each keep their order" {
  with_server(() => {
    film = produce(uploads.two_scenes())
    changes = ["One.", "Two."].map(text => inserting(1, [action(text)]))
    _ = simulate(only: [], () => tasks.map_index(2, _ => film.send(film.writer, 0, changes)))
    expect film.printed_lines().filter_map(line => line.paragraph) == [0, 1, 6, 7, 4, 5, 2, 3]
  })
}

test "scenes added at the same time get different numbers, as a reader keeps up" {
  with_server(() => {
    film = produce(uploads.two_pages())
    held = whole_copy(film.grip, film.path)
    adding = adding_scene("1")
    replies = simulate(only: [], () => tasks.map_index(3, i => {
      if i == 2 { film.replacements(0) } else { film.send(film.director, 0, [adding]) }
    }))

    expect replies[..2].map(reply => reply.text_at("changes.0.scene")).sorted() == ["1A", "A1A"]
    swap = json.decode<Replacements>(replies[2].body)
    caught_up = swap_in(held, swap.remove, swap.insert, swap.order, it => it.number)
    expect swapped(film.grip, film.path, swap.revision, caught_up)
      == whole_copy(film.grip, film.path)
  })
}

// This runs many times, each with a different fault: a crash, a power loss, a full disk or a failed
// sync, at each write and sync in turn.
test "whatever fails, an acknowledged edit is kept and a retry doesn't repeat it" {
  set_time_limit(5m)
  with_server(() => {
    film = produce(uploads.two_pages())
    held = whole_copy(film.grip, film.path)
    replies = simulate(() => tasks.map_index(2, i => film.send_take(i)))
    for i, reply in replies {
      if reply.end is :status(200) { expect film.replacements(0).contains("Take {i}.") }
    }

    expect tasks.map_index(2, i => film.send_take(i)).all(reply => reply.status() == 200)
    expect film.writer.get(film.path).int_at("scenes.0.paragraphs.size") == 6
    expect film.writer.get("{film.path}/clashes").int_at("clashes.size") == 1
    expect swapped(film.grip, film.path, 0, held) == whole_copy(film.grip, film.path)
  })
}

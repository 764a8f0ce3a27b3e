// Compares the server with the plain models, on long histories that are made up from a seed.
import json
import time
import server/scenarios { TestClient }
import ../author { Author }
import ../edits { Receipts }
import ../main { with_server }
import ../merge { Change }
import ../model { Model }
import ../pages { PageView }
import ../reader { swap_in }
import ../script { NewScene }
import ../set_model { SetModel }
import ../sets { Released }
import ./production {
  ListedClash, kill_and_restart, new_edit, new_set, produce, refusal, sign_up, swapped, whole_copy,
}
import ./uploads

with scenarios

// One script, on the server and in the model.
data Comparison { client: TestClient, path: Text, model: Model, waiting: List<ListedClash> = [] }

fn Comparison.send(edit self, base: Int, changes: List<Change>) {
  reply = @client.post("{@path}/edits", new_edit(base, changes))
  expected = @model.merge(base, changes) catch refused {
    expect reply.status() == 422 and reply.text_at("error") == refused.code
    expect reply.text_at("field") == "changes[{refused.at}]"
    return
  }

  var receipts = json.decode<Receipts>(reply.body)
  for at, edit receipt in receipts.changes {
    expect (receipt.clash is not none) == (receipt.status is :waiting)
    if receipt.clash.take() is some(id) { @waiting.push(ListedClash { id, change: changes[at] }) }
  }

  expect receipts == expected
}

// Tries to accept a clash, which goes on waiting if that's refused.
fn Comparison.accept(edit self, base: Int, take clash: ListedClash) {
  reply =
    @client.post("{@path}/clashes/{clash.id}/accept", json.object().put("base", base).finish())
  expected = @model.merge(base, [clash.change]) catch refused {
    expect reply.status() == 422 and reply.text_at("error") == refused.code
    return @waiting.insert(0, clash)
  }

  if expected.changes[0].status is :waiting {
    expect reply.status() == 409
    return @waiting.insert(0, clash)
  }

  expect reply.status() == 200 and reply.int_at("revision") == expected.revision
}

// Tries a release on the server and in the model.
fn Comparison.release(self, edit sets: SetModel, date: time.Date) {
  reply = @client.post("{@path}/sets", new_set(@model.revision, "{date}"))
  if sets.release(@model.pages, @model.revision, date, @waiting.size) is some(expected) {
    expect json.decode<Released>(reply.body) == expected
  } else {
    expect refusal(reply) == "409 nothing_to_release"
  }
}

test "the server agrees with a plain model, and every older copy catches up" (seed: u32) {
  set_time_limit(5m)
  with_server(() => {
    var author = Author(seed)
    scenes = List.filled_by(5, _ => author.scene(6))
    cora = sign_up("cora")
    created = cora.post("/scripts", uploads.of(scenes))
    path = "/scripts/{created.text_at("id")}"

    var both = Comparison { client: cora, path, model: model.start(scenes) }
    var copies: List<List<PageView>> = [whole_copy(cora, path)]
    expect copies[0] == both.model.pages
    for _ in 0..60 {
      base = max(both.model.revision - author.rng.below(8), 0)
      if author.rng.below(4) == 0 and both.waiting.pop() is some(clash) {
        both.accept(base, clash)
      } else {
        both.send(base, both.model.make_up_edit(edit author))
      }

      current = whole_copy(cora, path)
      expect current == both.model.pages
      if copies.size == both.model.revision { copies.push(current) }
      held = author.rng.below(copies.size)
      expect swapped(cora, path, held, copies[held]) == current
    }

    kill_and_restart()
    for held, pages in copies { expect swapped(cora, path, held, pages) == both.model.pages }

    for scene in both.model.pages.flat_map(page => page.lines).filter_map(line => line.scene) {
      reply = cora.get("{path}/omitted/{scene}")
      if both.model.omitted.get(scene) is some(words) {
        expect json.decode<NewScene>(reply.body) == words
      } else {
        expect reply.status() == 404
      }
    }

    listed = json.decode<List<ListedClash>>(cora.get("{path}/clashes?limit=200").json_at("clashes"))
    expect listed.sorted_by(clash => clash.id[..]) == both.waiting.sorted_by(clash => clash.id[..])
  })
}

test "sets agree with a plain model, and any copy swaps to any later one" (seed: u32) {
  set_time_limit(5m)
  with_server(() => {
    var author = Author(seed)
    scenes = List.filled_by(4, _ => author.scene(5))
    film = produce(uploads.of(scenes))
    var both = Comparison { client: film.coordinator, path: film.path, model: model.start(scenes) }
    var sets = SetModel { title: "Tide" }, earlier = both.model
    for _ in 0..14 {
      for _ in 0..author.rng.below(3) {
        base = max(both.model.revision - author.rng.below(2), 0)
        both.send(base, both.model.make_up_edit(edit author))
      }

      // This makes pages that read as they did, but have new marks.
      undoing = both.model.make_up_undo(earlier, edit author)
      if author.rng.below(2) == 0 and not undoing.is_empty() {
        both.send(both.model.revision, undoing)
      }

      both.release(edit sets, time.Date.from_day_number(20_000 + author.rng.below(999)))
      expect film.set_copy("latest") == sets.copies.last()
      if author.rng.below(3) > 0 { earlier = both.model }

      for _ in 0..author.rng.below(3) {
        sets.title = ["Tide", "Ebb", "Flood"][author.rng.below(3)]
        film.rename(sets.title)
      }
    }

    kill_and_restart()
    expect film.title() == sets.title and film.titles_of_sets() == sets.titles
    for set, sheets in sets.copies {
      expect film.set_copy("{set}") == sheets
      for held, had in sets.copies[..set + 1] {
        swap = film.set_swap(held, "{set}")
        expect swap_in(had, swap.remove, swap.insert, swap.order, it => it.number) == sheets
        set_model.expect_changes_marked(had, sheets, held)
      }
    }
  })
}

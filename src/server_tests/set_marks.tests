// Which sheets a set issues for the sake of their marks, when their words are the same.
import server/scenarios
import ../main { with_server }
import ../samples { action, block, cutting, inserting, rewriting }
import ../set_model
import ./production { Production, produce }
import ./uploads

with scenarios

// White ends page 1 with paragraph 2, and has only paragraph 3 on 1A. Blue rewrites paragraph 2.
fn release_white_with_1a_and_blue(second: Str, third: Str, rewritten: Str) -> Production {
  film = produce(uploads.one_scene([block("a", 51), action(second)]))
  film.revise([inserting(2, [action(third)])])
  _ = film.release()
  film.revise([rewriting(2, action(rewritten))])
  expect film.release() == "1 Blue: -1 +1"
  film
}

test "a line that repeats an older one keeps its mark when it moves into that one's place" {
  with_server(() => {
    film = produce(uploads.three_pages())
    film.revise([inserting(2, [action("Beat.")])])
    expect film.release() == "0 White: +1 +1A +2 +3"

    // A second "Beat." ends page 1.
    shorter = rewriting(1, block("a", 49))
    film.revise([shorter, inserting(2, [action("Beat.")])])
    expect film.release() == "1 Blue: -1 +1"

    // It's pushed on to 1A, and the first on to 1C.
    film.revise([rewriting(1, block("a", 51)), inserting(10, [block("b", 55)])])

    swap = film.release()
    set_model.expect_changes_marked(film.set_copy("0"), film.set_copy("2"), held: 0)
    expect swap == "2 Pink: -1 -1A +1 +1A +1B +1C"
    expect film.marked_sheets()[1] == "1A Pink [Beat.]1" and film.marked_sheets()[3] == "1C Pink"
  })
}

test "a cut keeps its mark when it moves into an older cut's place" {
  with_server(() => {
    film = produce(uploads.one_scene([block("a", 49), action("One."), action("Keep.")]))
    film.revise([inserting(3, [action("Two.")])])
    film.revise([cutting(4)])
    _ = film.release()
    film.revise([cutting(2)])
    expect film.release() == "1 Blue: -1 +1"

    film.revise([inserting(0, [block("n", 3)]), inserting(2, [block("b", 54)])])
    expect film.release() == "2 Pink: -1 -1A +1 +1A +1B +1C"
    expect film.marked_sheets()[1] == "1A Pink [PAGE OMITTED]1"
  })
}

test "a repeat keeps its mark when it moves into the place of a line that's rewritten" {
  with_server(() => {
    film = release_white_with_1a_and_blue("She fires.", "Beat.", rewritten: "Beat.")
    longer = rewriting(3, block("b", 54))
    film.revise([inserting(0, [action("Rain.")]), longer])
    expect film.release() == "2 Pink: -1 -1A +1 +1A +1B"
    expect film.marked_sheets()[1] == "1A Pink [Beat.]1"
  })
}

test "a sheet that already has its marks stays when its lettered page changes" {
  with_server(() => {
    film = release_white_with_1a_and_blue("One.", "Two.", rewritten: "Uno.")
    film.revise([rewriting(3, action("Dos."))])
    expect film.release() == "2 Pink: -1A +1A"
    expect film.marked_sheets() == ["1 Blue [Uno.]1", "1A Pink [Dos.]2"]
  })
}

test "a cut from a lettered page reissues the sheet that has its mark" {
  with_server(() => {
    film = produce(uploads.three_pages())
    _ = film.release()
    film.revise([inserting(2, [action("More."), action("Last.")]), cutting(2)])
    expect film.release() == "1 Blue: -1 +1 +1A"

    film.revise([cutting(9)])
    expect film.release() == "2 Pink: -1 -1A +1 +1A"
    expect film.marked_sheets()[..2] == ["1 Pink []2", "1A Pink [Last.]1"]

    (blue, pink) = (film.set_copy("1"), film.set_copy("2"))
    expect pink[0].lines.map(line => line.text) == blue[0].lines.map(line => line.text)
    expect pink[0].lines.last()?.changed_in == 2 and pink[1].lines.size == 1
  })
}

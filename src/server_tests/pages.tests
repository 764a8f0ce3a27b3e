// The draft's pages and their replacements, as JSON and as text.
import json
import server/scenarios
import ../main { with_server }
import ../pages { PageView, Replacements }
import ../samples { action, adding_scene, cutting, inserting, rewriting, speech }
import ./production { produce, refusal }
import ./uploads

with scenarios

fn texts_and_marks(page: PageView) -> List<(Text, Int)> {
  page.lines.map(line => (line.text, Int(line.changed_in)))
}

test "the crew gets the locked pages, and nothing to swap" {
  with_server(() => {
    film = produce(uploads.two_pages())
    printed = film.grip.get("{film.path}/pages")
    expect printed.int_at("pages.size") == 2 and printed.int_at("pages.0.lines.size") == 55
    expect printed.json_at("pages.1.lines.0")
      == `{"text":"EXT. SHORE - NIGHT","paragraph":4,"scene":"2","changed_in":0}`

    expect film.grip.get("{film.path}/replacements?held=0").body
      == `{"revision":0,"remove":[],"insert":[],"order":["1","2"]}`
    expect film.grip.get("{film.path}/replacements?held=1").text_at("error") == "unknown_revision"
    expect film.grip.get("{film.path}/replacements?held=-1").status() == 400
    expect film.grip.get("{film.path}/replacements").status() == 400
  })
}

test "a longer speech spills on to page 1A, which is withdrawn when it's cut" {
  with_server(() => {
    film = produce(uploads.two_pages())
    sent = film.send(film.writer, 0, [
      rewriting(2, speech("Come in, and shut the door before the rain does.")),
    ])
    expect sent.body == `{"revision":1,"changes":[{"status":"merged"}]}`

    swap = film.replacements(0)
    expect swap.json_at("remove") == `["1"]` and swap.json_at("order") == `["1","1A","2"]`
    expect swap.int_at("insert.size") == 2 and swap.text_at("insert.1.number") == "1A"
    expect [5, 6, 7].map(at => swap.int_at("insert.0.lines.{at}.changed_in")) == [0, 1, 1]

    _ = film.send(film.writer, 1, [cutting(2)])
    expect film.replacements(0).json_at("remove") == `["1"]`
    expect film.replacements(1).json_at("remove") == `["1","1A"]`
    expect film.replacements(1).int_at("insert.size") == 1
  })
}

test "a lettered page whose text is all cut says PAGE OMITTED, until it's withdrawn" {
  with_server(() => {
    film = produce(uploads.two_scenes(first_height: 53))
    _ = film.send(film.writer, 0, [inserting(1, [action("Rain.")])])
    _ = film.send(film.writer, 1, [cutting(4)])
    emptied = json.decode<Replacements>(film.replacements(1).body)
    expect emptied.remove == ["1A"] and emptied.insert.map(page => page.number) == ["1A"]
    expect texts_and_marks(emptied.insert[0]) == [("PAGE OMITTED", 2)]

    _ = film.send(film.writer, 2, [rewriting(1, action("Hail."))])
    withdrawn = json.decode<Replacements>(film.replacements(2).body)
    expect withdrawn.remove == ["1", "1A"] and withdrawn.insert.map(page => page.number) == ["1"]
    expect texts_and_marks(withdrawn.insert[0])
      == [("INT. HUT - DAY", 0), ("", 0), ("Hail.", 3), ("", 0), ("", 2)]
  })
}

test "pages print as text, with scene numbers and marks in the margins" {
  with_server(() => {
    film = produce(uploads.two_pages())
    _ = film.send(film.writer, 0, [rewriting(5, speech("Good night."))])
    page_2 = """
            Revision 1                                                 2.

      2     EXT. SHORE - NIGHT

                                  MARA
                      Good night.                                         *1
      \u{c}
      """

    expect film.grip.get("{film.path}/pages?format=text").body.ends_with("\n\u{c}{page_2}")
    expect film.grip.get("{film.path}/replacements?held=0&format=text").body
      == "Revision 1, for a copy of revision 0\nRemove: 2\nInsert: 2\n\u{c}{page_2}"
  })
}

test "a scene number of over five characters pushes its line to the right" {
  with_server(() => {
    film = produce(uploads.one_scene())
    numbers = List.filled_by(5, base => {
      film.send(film.director, base, [adding_scene("start")]).text_at("changes.0.scene")
    })

    expect numbers == ["A1", "AA1", "AAA1", "AAAA1", "AAAAA1"]
    printout = film.grip.get("{film.path}/pages?format=text").body
    expect printout.lines()[2] == "AAAAA1 EXT. PIER{" ".repeat(53)}*5"
    expect printout.lines()[4] == "AAAA1 EXT. PIER{" ".repeat(53)}*4"
  })
}

test "a rewrite that prints the same is a revision, with nothing to swap or release" {
  with_server(() => {
    film = produce(uploads.one_scene())
    _ = film.release()
    expect film.send(film.writer, 0, [rewriting(1, action("One. "))]).body
      == `{"revision":1,"changes":[{"status":"merged"}]}`
    expect film.writer.get("{film.path}/replacements?held=0&format=text").body
      == "Revision 1, for a copy of revision 0\nRemove: nothing\nInsert: nothing\n\u{c}"
    expect refusal(film.try_release(1)) == "409 nothing_to_release"
  })
}

// A plain version of a locked script, for main.tests to compare the server with. It's a list of
// paragraphs in reading order, and uses only the real code's types for requests and replies.
import random { Rng }
import ./merge { AddScene, Change, Cut, Insert, OmitScene, Rewrite }
import ./pages { PageView, Replacements }
import ./script { NewScene }
import ./sheets { Line }
import ./typeset { Content }

// A printed line's text and its mark.
pub type Marked = (Text, Int)

data Entry {
  id: Size,
  page: Int,
  scene: Text,
  lines: List<Marked>,  // A paragraph that's cut has none.
  changed_in: Int = 0,
  is_heading: Bool = false,
  is_omitted: Bool = false,
}

pub type Model {
  entries: List<Entry> = [],
  pub readonly revision: Int = 0,
  pub readonly pages: List<PageView> = [],
  words_made: Int = 0,
}

pub const page_count = 3

// Returns a model and its scenes. Each fills a page, with a heading and three paragraphs.
pub fn start() -> (Model, List<NewScene>) {
  var model = Model {}, scenes = List<NewScene>()
  for page in 1..=page_count {
    var scene = NewScene { heading: "INT. HUT" }
    model.entries.push(Entry {
      id: model.entries.size,
      page,
      scene: "{page}",
      lines: [("INT. HUT", 0)],
      is_heading: true,
    })

    for _ in 0..3 {
      content = model.write([], 17)
      model.entries.push(Entry {
        id: model.entries.size,
        page,
        scene: "{page}",
        lines: marked(content, [], 0),
      })

      scene.paragraphs.push(content)
    }

    scenes.push(scene)
  }

  model.reprint()
  (model, scenes)
}

// Every word is different and fills a line, so the model needn't wrap or compare texts.
fn Model.write(edit self, kept: [Marked], new_lines: Int) -> Content {
  var words = kept.map(((text, _)) => copy text)
  for _ in 0..new_lines {
    @words_made += 1
    words.push(@words_made.zero_pad(60))
  }

  Content { kind: :action, text: words.join(" ") }
}

fn marked(content: Content, before: [Marked], revision: Int) -> List<Marked> {
  content.text.words()
    .map(word => before.first_where(((text, _)) => text == word) else (copy word, revision))
}

pub fn Model.make_up_change(edit self, edit rng: Rng) -> Change {
  target = copy @entries[rng.below(@entries.size)]
  height = 1 + rng.below(if rng.below(4) == 0 { 70 } else { 4 })
  match rng.below(12) {
    0 => :omit_scene(OmitScene { scene: target.scene })
    1 | 2 => :add_scene(AddScene {
      after: if rng.below(5) == 0 { "start" } else { target.scene },
      scene: NewScene { heading: "EXT. PIER", paragraphs: [@write([], height)] },
    })
    3..=5 if not target.is_heading => :cut(Cut { paragraph: target.id })
    6..=10 if not target.is_heading => :rewrite(Rewrite {
      paragraph: target.id,
      content: @write(target.lines.first_items(rng.below(3)), height),
    })
    else => :insert(Insert { after: target.id, paragraphs: [@write([], height)] })
  }
}

fn Model.position(self, id: Size) -> Size {
  @entries.find_where(entry => entry.id == id) else panic("no such paragraph")
}

// What should become of a change: "merged", "unchanged", "waiting" or "scene_omitted".
pub fn Model.verdict(self, base: Int, change: Change) -> Text {
  (at_stake, removes) = match change {
    :rewrite(it) => (@entries.filter(entry => entry.id == it.paragraph), false)
    :cut(it) => (
      @entries.filter(
        entry => entry.id == it.paragraph and not entry.is_omitted and not entry.lines.is_empty()
      ),
      true,
    )
    :omit_scene(it) =>
      (@entries.filter(entry => entry.scene == it.scene and not entry.is_omitted), true)
    :insert(it) => (@entries.filter(entry => entry.id == it.after and entry.is_omitted), false)
    :add_scene(_) => (List<Entry>(), false)
  }

  if removes and at_stake.is_empty() { return "unchanged" }
  if at_stake.any(entry => entry.changed_in > base) { return "waiting" }
  if at_stake.any(entry => entry.is_omitted) { "scene_omitted" } else { "merged" }
}

// Makes a change that merged. The server chooses a new scene's number, which has to be unused.
pub fn Model.apply(edit self, change: Change, new_scene: Str) {
  @revision += 1
  changed_in = @revision
  match change {
    :rewrite(it) => {
      edit entry = @entries[@position(it.paragraph)]
      entry = Entry { ..entry, lines: marked(it.content, entry.lines, changed_in), changed_in }
    }
    :cut(it) => {
      edit entry = @entries[@position(it.paragraph)]
      entry = Entry { ..entry, lines: [], changed_in }
    }
    :omit_scene(it) => for edit entry in @entries {
      if entry.scene != it.scene { continue }
      lines: List<Marked> = if entry.is_heading { [("OMITTED", changed_in)] } else { [] }
      entry = Entry { ..entry, lines, changed_in, is_omitted: true }
    }
    :insert(it) => @put_after(@position(it.after), it.paragraphs[0])
    :add_scene(it) => {
      expect @entries.all(entry => entry.scene != new_scene)
      at = (@entries.find_last_where(entry => entry.scene == it.after) else -1) + 1
      @entries.insert(at, Entry {
        id: @entries.size,
        page: @entries.get(at - 1)?.page else 1,
        scene: new_scene,
        lines: [(it.scene.heading, changed_in)],
        changed_in,
        is_heading: true,
      })

      @put_after(at, it.scene.paragraphs[0])
    }
  }

  @reprint()
}

fn Model.put_after(edit self, at: Size, content: Content) {
  Entry { page, scene, .. } = copy @entries[at]
  lines = marked(content, [], @revision)
  @entries.insert(at + 1, Entry { id: @entries.size, page, scene, lines, changed_in: @revision })
}

// Prints the whole script afresh. A page that reads as it did keeps its date.
fn Model.reprint(edit self) {
  earlier = replace(edit @pages, [])
  for locked in 1..=page_count {
    for spill, lines in lay_out(blocks(@entries.filter(entry => entry.page == locked))) {
      number = "{locked}{letters(spill)}"
      same = earlier.first_where(page => page.number == number and page.lines == lines)
      @pages.push(PageView { number, revision: same?.revision else @revision, lines })
    }
  }
}

fn letters(spill: Int) -> Text {
  if spill == 0 {
    ""
  } else {
    "{letters((spill - 1) / 26)}{Char('A' + u8((spill - 1) % 26))}"
  }
}

// Returns each paragraph's lines. A run of paragraphs that have gone is one empty line with the
// latest of their marks, unless it follows its scene's placeholder.
fn blocks(entries: [Entry]) -> List<List<Line>> {
  var found = List<List<Line>>()
  for at, entry in entries {
    paragraph = entry.id
    if not entry.lines.is_empty() {
      scene: Text? = if entry.is_heading { entry.scene } else { none }
      found.push(entry.lines.map(((text, changed_in)) => Line {
        text,
        paragraph,
        scene,
        changed_in,
      }))
    } else if at == 0 or not (entries[at - 1].lines.is_empty() or entries[at - 1].is_omitted) {
      rest = entries[at..]
      run = rest[..rest.find_where(it => not it.lines.is_empty()) else rest.size]
      text = if run.size == entries.size { "PAGE OMITTED" } else { "" }
      changed_in = run.map(it => it.changed_in).max() else panic("a run is empty")
      found.push([Line { text, paragraph, changed_in }])
    }
  }

  found
}

const blank = Line { text: "" }

// Fills sheets of 55 lines. A heading and the paragraph under it move to the next sheet together.
fn lay_out(paragraphs: [List<Line>]) -> List<List<Line>> {
  var units = List<List<Line>>()
  for at, lines in paragraphs {
    if at > 0 and paragraphs[at - 1][0].scene is not none and lines[0].scene is none {
      units[units.size - 1] += [blank] + lines
    } else {
      units.push(lines)
    }
  }

  var paper = List<List<Line>>()
  for unit in units {
    if paper.last() is some(sheet) and sheet.size + 1 + unit.size <= 55 {
      paper[paper.size - 1] += [blank] + unit
    } else {
      for part in unit.chunks(55) { paper.push(copy part) }
    }
  }

  paper
}

// Does what a reader does with their replacement pages.
pub fn swap_in(held: [PageView], swap: Replacements) -> List<PageView> {
  var binder = Map.of(held, page => (page.number, page))
  for number in swap.remove { expect binder.swap_remove(number) is not none }
  for page in swap.insert {
    expect not binder.has(page.number) and not held.has(page)
    binder[page.number] = page
  }

  expect binder.size == swap.order.size
  swap.order.map(number => binder[number])
}

// A plain version of a locked script, for main.tests to compare the server with. It's a list of
// paragraphs in reading order, and uses only the real code's types for requests and replies.
import ./author { Author }
import ./edits { Receipt, Receipts, Status }
import ./merge { AddScene, Change, Cut, Insert, OmitScene, Rewrite }
import ./pages { PageView }
import ./reader { digits }
import ./script { NewScene, Passage }
import ./sheets { Line }
import ./typeset { Content }

// A printed line's text and its mark.
type Marked = (Text, Int)

data Entry {
  id: Size,
  page: Int,
  scene: Text,
  content: Content?,
  lines: List<Marked>,  // A paragraph that's cut has none.
  changed_in: Int,
  is_heading: Bool,
  is_omitted: Bool = false,
  added_at: Text? = none,  // The place that its change named, until that edit ends.
}

pub type Model {
  entries: List<Entry> = [],
  pub readonly revision: Int = 0,
  pub readonly pages: List<PageView> = [],
  pub readonly omitted: Map<Text, NewScene> = Map(),  // Each as it read just before its omission.
}

// Locks a script. Each sheet that begins with a new paragraph is a numbered page. A paragraph
// has page 0 until it's placed.
pub fn start(scenes: [NewScene]) -> Model {
  var model = Model {}
  for index, scene in scenes {
    model.put(model.entries.size, 0, "{index + 1}", contents(scene))
  }

  var page = 0
  for sheet in lay_out(blocks(model.entries)) {
    ids = sheet.filter_map(line => line.paragraph)
    if model.entries[ids[0]].page == 0 { page += 1 }
    for id in ids { model.entries[id].page = page }
  }

  model.reprint()
  model
}

fn contents(scene: NewScene) -> List<Content> {
  [Content { kind: :heading, text: scene.heading }] + scene.paragraphs.map(it => Content { ..it })
}

// Returns a paragraph's lines of text. No word is too wide for one.
fn typeset(content: Content) -> List<Text> {
  var lines = List<Text>()
  if content.speaker is some(name) { lines += wrap(name, 22, 38) }
  if content.parenthetical is some(how) { lines += wrap("({how})", 16, 28) }
  lines + match content.kind {
    :heading | :action => wrap(content.text, 0, 60)
    :transition => wrap(content.text, 0, 60).map(line => line.pad_start(60))
    :dialogue => wrap(content.text, 10, 35)
  }
}

fn wrap(text: Str, indent: Size, width: Size) -> List<Text> {
  var lines = List<Text>()
  for word in text.words() {
    if lines.last() is some(line) and line.size + 1 + word.size <= width {
      lines[lines.size - 1] += " {word}"
    } else {
      lines.push(word)
    }
  }

  lines.map(line => " ".repeat(indent) + line)
}

// A line keeps its mark unless it's new, or is beside lines that were dropped. No paragraph has
// the same line twice, so this needs no diff.
fn marked(content: Content, before: [Marked], revision: Int) -> List<Marked> {
  texts = typeset(content)
  places = texts.map(text => before.find_where(line => line.0 == text))
  List.filled_by(texts.size, at => {
    was = places[at] else return (texts[at], revision)
    follows_drop = if at == 0 { was > 0 } else { places[at - 1] is some(above) and above + 1 < was }
    ends_early = at == texts.size - 1 and was < before.size - 1
    if follows_drop or ends_early { (texts[at], revision) } else { before[was] }
  })
}

// The changes are often close together, so that they meet.
pub fn Model.make_up_edit(self, edit author: Author) -> List<Change> {
  first = author.rng.below(@entries.size)
  reach = if author.rng.below(2) == 0 { 4 } else { @entries.size }
  List.filled_by(1 + author.rng.below(4), _ => {
    target = @entries[(first + author.rng.below(reach)) % @entries.size]
    if author.rng.below(15) == 0 {
      @make_up_slip(edit author, target)
    } else {
      make_up_change(edit author, target)
    }
  })
}

// Rewrites some paragraphs to what they said in `earlier`.
pub fn Model.make_up_undo(self, earlier: Model, edit author: Author) -> List<Change> {
  var changes = List<Change>()
  for was in earlier.entries {
    content = was.content else continue
    now = @entries[@position(was.id)]
    if now.content != content and not now.is_omitted and author.rng.below(4) > 0 {
      changes.push(:rewrite(Rewrite { paragraph: was.id, content }))
    }
  }

  changes
}

fn make_up_change(edit author: Author, target: Entry) -> Change {
  match author.rng.below(20) {
    0 => :omit_scene(OmitScene { scene: target.scene })
    1 | 2 => :add_scene(AddScene {
      after: if author.rng.below(5) == 0 { "start" } else { target.scene },
      scene: author.scene(3),
    })
    3..=6 => :insert(Insert { after: target.id, paragraphs: author.passages(1, 3) })
    7..=11 if not target.is_heading => :cut(Cut { paragraph: target.id })
    else => :rewrite(Rewrite {
      paragraph: target.id,
      content: author.revise(target.content else author.content(target.is_heading)),
    })
  }
}

// A change that may make no sense. The next id is only known if the same edit has just added it.
fn Model.make_up_slip(self, edit author: Author, target: Entry) -> Change {
  paragraph: Size = if author.rng.below(2) == 0 { target.id } else { @entries.size }
  match author.rng.below(7) {
    0 => :omit_scene(OmitScene { scene: "99" })
    1 => :add_scene(AddScene { after: "99", scene: author.scene(0) })
    2 => :insert(Insert { after: @entries.size, paragraphs: author.passages(1, 1) })
    3 | 4 => :cut(Cut { paragraph })
    else => :rewrite(Rewrite { paragraph, content: author.content(not target.is_heading) })
  }
}

// The code that an edit is refused with, and the index of the change that's at fault.
pub data Refused { code: Text, at: Size }

// Returns the reply that the edit should get, apart from the ids of its clashes.
pub fn Model.merge(edit self, base: Int, changes: [Change]) -> Receipts {
  var draft = Model { ..self, revision: @revision + 1 }, receipts = List<Receipt>()
  for at, change in changes {
    code = draft.verdict(base, change)
    status = Status.from_name(code) else fail Refused { code, at }
    receipts.push(if status is :merged { draft.apply(change) } else { Receipt { status } })
  }

  if receipts.any(receipt => receipt.status is :merged) {
    for edit entry in draft.entries { entry.added_at = none }
    draft.reprint()
    self = draft
  }

  Receipts { revision: @revision, changes: receipts }
}

// Returns a change's status, or the code that it's refused with.
fn Model.verdict(self, base: Int, change: Change) -> Text {
  named = @entries.filter(entry => match change {
    :rewrite(it) => entry.id == it.paragraph
    :cut(it) => entry.id == it.paragraph
    :insert(it) => entry.id == it.after
    :add_scene(it) => entry.scene == it.after or it.after == "start"
    :omit_scene(it) => entry.scene == it.scene
  })

  is_for_scene = change is :add_scene(_) | :omit_scene(_)
  first = named.first() else return if is_for_scene { "unknown_scene" } else { "unknown_paragraph" }
  if change is :cut(_) and first.is_heading { return "heading_cut" }
  if change is :rewrite(it) and first.is_heading != (it.content.kind is :heading) {
    return "wrong_kind"
  }

  at_stake = named.filter(entry => match change {
    :rewrite(it) => entry.content != it.content
    :cut(_) => entry.content is not none
    :insert(_) => entry.is_omitted
    :add_scene(_) => false
    :omit_scene(_) => not entry.is_omitted
  })

  if at_stake.is_empty() and change is not :insert(_) | :add_scene(_) { return "unchanged" }
  if at_stake.any(entry => entry.changed_in == @revision) { return "changed_twice" }
  if at_stake.any(entry => entry.changed_in > base) { return "waiting" }
  if at_stake.any(entry => entry.is_omitted) { "scene_omitted" } else { "merged" }
}

fn Model.position(self, id: Size) -> Size {
  @entries.find_where(entry => entry.id == id) else panic("no such paragraph")
}

fn Model.apply(edit self, change: Change) -> Receipt {
  (changed_in, next_id) = (@revision, @entries.size)
  match change {
    :rewrite(it) => {
      edit entry = @entries[@position(it.paragraph)]
      lines = marked(it.content, entry.lines, changed_in)
      entry = Entry { ..entry, content: it.content, lines, changed_in }
    }
    :cut(it) => {
      edit entry = @entries[@position(it.paragraph)]
      entry = Entry { ..entry, content: none, lines: [], changed_in }
    }
    :omit_scene(it) => {
      words = @entries.filter(entry => entry.scene == it.scene).filter_map(entry => entry.content)
      paragraphs = words[1..].map(content => Passage(content))
      @omitted[it.scene] = NewScene { heading: words[0].text, paragraphs }

      for edit entry in @entries {
        if entry.scene != it.scene { continue }
        lines: List<Marked> = if entry.is_heading { [("OMITTED", changed_in)] } else { [] }
        entry = Entry { ..entry, content: none, lines, changed_in, is_omitted: true }
      }
    }
    :insert(it) => {
      place = "paragraph {it.after}"
      at = @entries.find_last_where(entry => entry.added_at == place) else @position(it.after)
      passages = it.paragraphs.map(passage => Content { ..passage })
      @put(at + 1, @entries[at].page, @entries[at].scene, passages, place)
    }
    :add_scene(it) => {
      place = "scene {it.after}"
      after = @entries.last_where(entry => entry.added_at == place)?.scene else it.after
      at = (@entries.find_last_where(entry => entry.scene == after) else -1) + 1
      @put(at, @entries.get(at - 1)?.page else 1, @scene_number_at(at), contents(it.scene), place)
    }
  }

  added = @entries.filter(entry => entry.id >= next_id)
  first = added.first() else return Receipt { status: :merged }
  Receipt { status: :merged, paragraphs: added.map(entry => entry.id), scene: first.scene }
}

// The last scene of the 12s is followed by 12A or the like. Any other is named after the next.
fn Model.scene_number_at(self, at: Int) -> Text {
  (previous, next) = (@entries[max(at - 1, 0)].scene, @entries.get(at)?.scene else "")
  candidates = List.filled_by(@entries.size, index => {
    letter = letters(index + 1)
    if digits(previous) == digits(next) { letter + next } else { digits(previous) + letter }
  })

  candidates.first_where(number => @entries.all(entry => entry.scene != number))
    else panic("every number is taken")
}

fn Model.put(edit self, at: Size, page: Int, scene: Str, added: [Content], added_at: Text? = none) {
  for index, content in added {
    @entries.insert(at + index, Entry {
      id: @entries.size,
      page,
      scene,
      content,
      lines: marked(content, [], @revision),
      changed_in: @revision,
      is_heading: content.kind is :heading,
      added_at,
    })
  }
}

// Prints the whole script afresh. A page that reads as it did keeps its date.
fn Model.reprint(edit self) {
  earlier = replace(edit @pages, [])
  for locked in 1..=@entries[@entries.size - 1].page {
    for spill, lines in lay_out(blocks(@entries.filter(entry => entry.page == locked))) {
      number = "{locked}{letters(spill)}"
      same = earlier.first_where(page => page.number == number and page.lines == lines)
      @pages.push(PageView { number, revision: same?.revision else @revision, lines })
    }
  }
}

fn letters(count: Int) -> Text {
  if count == 0 {
    ""
  } else {
    "{letters((count - 1) / 26)}{Char('A' + u8((count - 1) % 26))}"
  }
}

// Returns each paragraph's lines. A run of paragraphs that have gone is one empty line with the
// latest of their marks, unless it follows its scene's placeholder.
fn blocks(entries: [Entry]) -> List<List<Line>> {
  var found = List<List<Line>>()
  for at, entry in entries {
    paragraph = entry.id
    if not entry.lines.is_empty() {
      scene: Text? = if entry.is_heading { entry.scene } else { none }
      found.push(entry.lines.map(((text, changed_in)) => Line {
        text,
        paragraph,
        scene,
        changed_in,
      }))
    } else if at == 0 or not (entries[at - 1].lines.is_empty() or entries[at - 1].is_omitted) {
      rest = entries[at..]
      run = rest[..rest.find_where(it => not it.lines.is_empty()) else rest.size]
      changed_in = run.map(it => it.changed_in).max() else panic("a run is empty")
      found.push([Line { text: "", paragraph, changed_in }])
    }
  }

  found
}

const blank = Line { text: "" }

// Fills sheets of 55 lines. A heading and the first text under it move to the next sheet together.
fn lay_out(paragraphs: [List<Line>]) -> List<List<Line>> {
  var units = List<List<Line>>(), awaits_text = false
  for lines in paragraphs {
    is_heading = lines[0].scene is not none
    if awaits_text and not is_heading {
      units[units.size - 1] += [blank] + lines
    } else {
      units.push(lines)
    }

    if not lines[0].text.is_empty() { awaits_text = is_heading }
  }

  var paper = List<List<Line>>()
  for unit in units {
    if paper.last() is some(sheet) and sheet.size + 1 + unit.size <= 55 {
      paper[paper.size - 1] += [blank] + unit
    } else {
      for part in unit.chunks(55) { paper.push(copy part) }
    }
  }

  paper.map(sheet => if sheet is [only] and only.text == "" {
    [Line { ..only, text: "PAGE OMITTED" }]
  } else {
    sheet
  })
}

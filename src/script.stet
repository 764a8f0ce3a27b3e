// A locked script, and how it's printed. Each paragraph belongs to one locked page for good, and a
// page is printed from its own paragraphs alone. That's why an edit can't reach the next page.
import json { Json }
import ./landing
import ./outline { fits_in, is_in_order }
import ./page_text { has_text_of, ids_on, is_text, is_touched, reads_as }
import ./sheets { Line }
import ./typeset { Content, Revision, Row, Words }

// A paragraph that's cut or omitted keeps its place, so that an edit which was written against an
// older revision can still be merged.
pub type Body = written(content: Content, rows: List<Row>) | cut | omitted

pub data Paragraph { page: Size, scene: Text, is_heading: Bool, body: Body, changed_in: Revision }

pub fn Paragraph.content(self) -> Content? {
  if @body is :written(content, _) { content } else { none }
}

// The text that it holds, for a script's quota. Cutting or omitting it never adds to this.
pub fn Paragraph.stored_bytes(self) -> Int {
  Content { speaker, parenthetical, text, .. } = @content() else return @scene.size
  @scene.size + (speaker?.size else 0) + (parenthetical?.size else 0) + text.size
}

pub data Script {
  revision: Revision = 0,
  paragraphs: List<Paragraph> = [],  // A paragraph's id is its index, so none is ever removed.
  order: List<Size> = [],            // The ids, in reading order.
}

// A paragraph that can go under a heading.
pub type Passage = Content where it.kind is not :heading, "can't be a heading"

pub data NewScene is Json { heading: Words, paragraphs: List<Passage> = [] }

pub spec fn NewScene.wording(self) -> [Content] {
  [Content { kind: :heading, text: @heading }] + @paragraphs.map(passage => Content { ..passage })
}

pub fn NewScene.contents(self) -> List<Content> {
  claim every i in 0..result.size { (result[i].kind is :heading) == (i == 0) }
  claim result == @wording()

  var contents: List<Content> = [Content { kind: :heading, text: @heading }]
  for passage in @paragraphs { contents.push(passage) }
  contents
}

pub fn Paragraph.new(content: Content, page: Size, scene: Str, revision: Revision) -> Paragraph {
  Paragraph {
    page,
    scene,
    is_heading: content.kind is :heading,
    body: :written(content, typeset.rows(content, [], revision)),
    changed_in: revision,
  }
}

pub fn Paragraph.rewrite(edit self, content: Content, revision: Revision) {
  rows = if @body is :written(_, before) {
    typeset.rows(content, before, revision)
  } else {
    typeset.rows(content, [], revision)
  }

  @body = :written(content, rows)
  @changed_in = revision
}

// Returns the paragraph at a position in the reading order.
pub fn Script.at(self, position: Int) -> read Paragraph? { @paragraphs[try @order.get(position)] }

// This includes the scenes that are omitted.
pub fn Script.scene_numbers(self) -> Set<Text> {
  claim every paragraph in @paragraphs {
    if paragraph.is_heading { result.has(paragraph.scene) }
  }

  var numbers = Set<Text>()
  for paragraph in @paragraphs {
    if paragraph.is_heading { numbers.add(paragraph.scene) }
  }

  numbers
}

// The reading order, without the paragraphs that were added after the first `count`.
pub spec fn Script.order_of_first(self, count: Int) -> [Size] { @order.filter(id => id < count) }

// Puts new paragraphs at a position in the reading order, and returns their ids.
pub fn Script.add(edit self, position: Size, added: [Paragraph]) -> List<Size> {
  claim @paragraphs == old @paragraphs + added and @revision == old @revision
  claim if is_in_order(old self) and fits_in(old self, position, added) { is_in_order(self) }
  claim result == range_list(old @paragraphs.size, @paragraphs.size)
  claim position <= old @order.size
    and @order == (old @order)[..position] + result + (old @order)[position..]
  claim every count in 0..=old @paragraphs.size {
    @order_of_first(count) == (old self).order_of_first(count)
  }

  first = @paragraphs.size
  ids = List.filled_by(added.size, index => Size(first + index))
  @paragraphs.extend(added)
  following = @order.split_off(position)
  @order.extend(ids)
  @order.append(following)
  proof outline.adding_keeps_order(old self, self, position, added, ids)
  ids
}

// Pages count from 1, so this isn't one. Where pages break depends on the whole script, so `lock`
// gives each paragraph this page until it has them all.
const not_placed_yet = 0

// Numbers the scenes and the pages from 1, and returns revision 0.
pub fn lock(scenes: [NewScene]) -> Script {
  // It has the scenes' text and no other, in order. The store checks its page numbers.
  claim result.is_first_draft_of(scenes.flat_map(scene => scene.wording()))
  claim result.paragraphs.map(paragraph => paragraph.scene) == numbers_of(scenes)

  var script = Script {}
  for index, scene in scenes {
    contents = scene.contents()
    spec done = scenes[..index].flat_map(it => it.wording())
    for at, content in contents {
      invariant script.is_first_draft_of(done + contents[..at])
      invariant script.paragraphs.map(it => it.scene)
        == numbers_of(scenes[..index]) + contents[..at].map(_ => "{index + 1}")

      script.order.push(script.paragraphs.size)
      script.paragraphs.push(Paragraph(content, not_placed_yet, "{index + 1}", revision: 0))
    }
  }

  // A paragraph belongs to the page that it starts on. A sheet that only continues one gets no
  // number of its own, and will be printed as a lettered page.
  var page_count = 0, next_to_place = 0
  for sheet in sheets.split(script.lines_of(script.order)) {
    for at, line in sheet {
      if line.paragraph != next_to_place { continue }
      if at == 0 { page_count += 1 }
      script.paragraphs[next_to_place].page = page_count
      next_to_place += 1
    }
  }

  script
}

// Each paragraph's scene number, when the scenes are counted from 1.
pub spec fn numbers_of(scenes: [NewScene]) -> [Text] {
  last = scenes.last() else return []
  numbers_of(scenes[..scenes.size - 1]) + last.wording().map(_ => "{scenes.size}")
}

pub spec fn Script.is_first_draft_of(self, contents: [Content]) -> Bool {
  @revision == 0
    and @paragraphs.size == contents.size
    and @order == range_list(0, contents.size)
    and every id in 0..@paragraphs.size { landing.says(self, id, contents[id], 0) }
}

// For some locked pages, the page's own sheet and then its lettered ones.
pub type Printed = Map<Size, List<List<Line>>>

// Prints the locked pages that the latest revision touched, which for revision 0 is all of them.
pub fn Script.print_touched_pages(self) -> Printed {
  // A locked page and its lettered pages have no text but that page's own.
  claim every page, paper in result { @is_own_text(page, paper) }

  // Every touched page is printed, with each of its paragraphs once and in order.
  claim every page: Size { result.has(page) == is_touched(self, page) }
  claim every page, paper in result { reads_as(self, page, paper) }

  // No sheet is blank.
  claim every _, paper in result {
    every sheet in paper { page_text.explains_itself(self, sheet) }
  }

  var printed = Printed()
  for page, ids in @ids_by_page() {
    if ids.any(id => @paragraphs[id].changed_in == @revision) { printed[page] = @print(page, ids) }
  }

  printed
}

fn Script.ids_by_page(self) -> Map<Size, List<Size>> {
  claim every page, ids in result {
    every id in ids { @paragraphs.get(id)?.page == page }
  }

  claim every page: Size { (result.get(page) else []) == ids_on(self, page) }

  var groups = Map<Size, List<Size>>()
  for at, id in @order {
    invariant every page: Size {
      (groups.get(page) else []) == @order[..at].filter(it => @paragraphs.get(it)?.page == page)
    }

    groups.get_or_insert(@paragraphs[id].page, []).push(id)
  }

  groups
}

fn Script.print(self, page: Size, ids: [Size]) -> List<List<Line>> {
  proved require every id in ids { @paragraphs.get(id)?.page == page }
  proved require ids == ids_on(self, page)
  claim @is_own_text(page, result)
  claim reads_as(self, page, result)
  claim every sheet in result { page_text.explains_itself(self, sheet) }

  lines = @lines_of(ids)
  proof page_text.spacing_has_no_text(self, lines)
  bare = sheets.split(lines)
  paper = bare.map(sheet => sheets.with_notice_if_blank(sheet))
  proof page_text.notices_keep_text(self, page, bare, paper)
  paper
}

pub spec fn Script.is_own_text(self, page: Size, paper: [List<Line>]) -> Bool {
  every sheet in paper {
    every line in sheet {
      if line.paragraph is some(id) { @paragraphs.get(id)?.page == page }
    }
  }
}

// A run of paragraphs that have gone leaves one empty line, so that there's something to mark.
// An omitted scene's placeholder stands for the run that follows it.
fn Script.lines_of(self, ids: [Size]) -> List<Line> {
  claim every line in result {
    if line.paragraph is some(id) { ids.has(id) }
  }

  claim has_text_of(self, ids, result)
  claim page_text.marks_gaps(self, ids, ids.size, result)
  claim every line in result { is_text(self, line) == (line.text != "") }
  claim result.is_empty() == ids.is_empty()

  var lines = List<Line>(), is_in_gap = false
  for at, id in ids {
    invariant has_text_of(self, ids[..at], lines)
    invariant page_text.marks_gaps(self, ids, at, lines)
    invariant is_in_gap == (at > 0 and page_text.is_gone(self, ids[at - 1]))
    invariant if is_in_gap {
      lines.last()?.paragraph == page_text.stand_in(self, ids, at - 1)
    }

    invariant if is_in_gap {
      lines.last()?.paragraph is some(last) and page_text.is_gone(self, last)
    }

    invariant every line in lines { is_text(self, line) == (line.text != "") }

    paragraph = @paragraphs[id]
    is_gone = paragraph.body is not :written(..)
    if is_gone and is_in_gap and not paragraph.is_heading {
      edit gap = lines[lines.size - 1]
      gap.changed_in = max(gap.changed_in, paragraph.changed_in)
      continue
    }

    if not lines.is_empty() { lines.push(sheets.spacing) }
    lines += paragraph.lines(id)
    is_in_gap = is_gone
  }

  lines
}

fn Paragraph.lines(self, id: Size) -> List<Line> {
  claim every line in result { line.paragraph == id }
  claim not result.is_empty()

  scene: Text? = if @is_heading { @scene } else { none }
  match @body {
    :written(_, rows) if rows.is_empty() or rows.any(row => row.text == "") =>
      panic("a paragraph's words were set as no rows, or with an empty one")
    :written(_, rows) =>
      rows.map(row => Line { text: row.text, paragraph: id, scene, changed_in: row.changed_in })
    :omitted if @is_heading => [
      Line { text: "OMITTED", paragraph: id, scene, changed_in: @changed_in },
    ]
    :cut | :omitted => [Line { text: "", paragraph: id, changed_in: @changed_in }]
  }
}

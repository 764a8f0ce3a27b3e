// What a printed page has to say. Only claims use this, and it shares no code with the printing.
import ./script { Script }
import ./sheets { without_spacing, Line }

// Whether a paragraph has anything to print: its text, or its omitted scene's placeholder.
pub spec fn shows(script: Script, id: Size) -> Bool {
  paragraph = script.paragraphs.get(id) else return false
  paragraph.body is :written(..) or (paragraph.is_heading and paragraph.body is :omitted)
}

pub spec fn text_of(script: Script, id: Size) -> [Line] {
  paragraph = script.paragraphs.get(id) else return []
  scene: Text? = if paragraph.is_heading { paragraph.scene } else { none }
  match paragraph.body {
    :written(_, rows) =>
      rows.map(row => Line { text: row.text, paragraph: id, scene, changed_in: row.changed_in })
    :omitted if paragraph.is_heading => [placeholder(id, paragraph.scene)]
    :cut | :omitted => []
  }
}

pub spec fn placeholder(heading: Size, scene: Text) -> Line {
  Line { text: "OMITTED", paragraph: heading, scene }
}

// A locked page's paragraphs, in reading order.
pub spec fn ids_on(script: Script, page: Size) -> [Size] {
  script.order.filter(id => script.paragraphs.get(id)?.page == page)
}

pub spec fn is_touched(script: Script, page: Size) -> Bool {
  any id in ids_on(script, page) { script.paragraphs.get(id)?.changed_in == script.revision }
}

pub spec fn is_text(script: Script, line: Line) -> Bool {
  line.paragraph is some(id) and shows(script, id)
}

pub spec fn is_filler(line: Line) -> Bool { line.text == "" or line.text == "PAGE OMITTED" }

// A sheet either has some of the script on it or says PAGE OMITTED, and never both.
pub spec fn explains_itself(script: Script, sheet: [Line]) -> Bool {
  has_notice = any line in sheet { not is_text(script, line) and line.text == "PAGE OMITTED" }
  has_notice != any line in sheet { is_text(script, line) }
}

pub spec fn is_gone(script: Script, id: Size) -> Bool {
  script.paragraphs.get(id) is some(paragraph) and paragraph.body is not :written(..)
}

// The text on a printed line, if it has any. A placeholder's mark is left out, since it stands
// for other paragraphs too.
pub spec fn text_on(script: Script, line: Line) -> [Line] {
  id = line.paragraph else return []
  if not shows(script, id) { return [] }
  if is_gone(script, id) { [Line { ..line, changed_in: 0 }] } else { [line] }
}

// Each of these paragraphs is there once, whole and in order, with its rows' marks.
pub spec fn has_text_of(script: Script, ids: [Size], lines: [Line]) -> Bool {
  lines.flat_map(line => text_on(script, line)) == ids.flat_map(id => text_of(script, id))
}

// The paragraph whose line stands for `ids[at]`, which has gone. That's its scene's heading, or
// else the first of the run that has gone.
pub spec fn stand_in(script: Script, ids: [Size], at: Int) -> Size {
  require 0 <= at < ids.size

  is_heading = script.paragraphs.get(ids[at])?.is_heading == true
  if at > 0 and is_gone(script, ids[at - 1]) and not is_heading {
    stand_in(script, ids, at - 1)
  } else {
    ids[at]
  }
}

// Each of the first `count` paragraphs that has gone leaves a mark in its place, of that revision
// or a later one.
pub spec fn marks_gaps(script: Script, ids: [Size], count: Int, lines: [Line]) -> Bool {
  every at in 0..min(count, ids.size) {
    if is_gone(script, ids[at]) {
      has_mark(lines, stand_in(script, ids, at), script.paragraphs[ids[at]].changed_in)
    }
  }
}

pub spec fn has_mark(lines: [Line], id: Size, since: Int) -> Bool {
  any line in lines { line.paragraph == id and line.changed_in >= since }
}

pub spec fn lines_on(paper: [List<Line>]) -> [Line] {
  paper.flat_map(sheet => without_spacing(sheet))
}

// Whether a locked page's sheets, which include its lettered ones, have its text and no other.
pub spec fn reads_as(script: Script, page: Size, paper: [List<Line>]) -> Bool {
  ids = ids_on(script, page)
  paper.is_empty() == ids.is_empty()
    and script.is_own_text(page, paper)
    and has_text_of(script, ids, lines_on(paper))
    and marks_gaps(script, ids, ids.size, lines_on(paper))
    and every sheet in paper {
      every line in sheet { is_text(script, line) or is_filler(line) }
    }
}

pub proof fn spacing_has_no_text(script: Script, lines: [Line]) {
  claim without_spacing(lines).flat_map(line => text_on(script, line))
    == lines.flat_map(line => text_on(script, line))
}

// The rest shows that putting PAGE OMITTED on a sheet loses none of a page's text or marks.
pub spec fn only_adds_notice(script: Script, was: [Line], now: [Line]) -> Bool {
  now == was
    or (was.first() is some(first)
      and not is_text(script, first)
      and now == [Line { ..first, text: "PAGE OMITTED" }] + was[1..])
}

pub proof fn notices_keep_text(script: Script, page: Size, was: [List<Line>], now: [List<Line>]) {
  require was.size == now.size,
    every at in 0..was.size { only_adds_notice(script, was[at], now[at]) }
  require reads_as(script, page, was)
  claim reads_as(script, page, now)

  notices_keep_lines(script, was, now)
}

spec fn says_the_same(script: Script, was: [Line], now: [Line]) -> Bool {
  now.flat_map(line => text_on(script, line)) == was.flat_map(line => text_on(script, line))
    and every line in was {
      if line.paragraph is some(id) { has_mark(now, id, line.changed_in) }
    }
}

proof fn notices_keep_lines(script: Script, was: [List<Line>], now: [List<Line>]) {
  require was.size == now.size,
    every at in 0..was.size { only_adds_notice(script, was[at], now[at]) }
  claim says_the_same(script, lines_on(was), lines_on(now))

  if not was.is_empty() {
    last = was.size - 1
    notices_keep_lines(script, was[..last], now[..last])
    prove says_the_same(script, without_spacing(was[last]), without_spacing(now[last]))
  }
}

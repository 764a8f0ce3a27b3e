// Splits printed lines into sheets of paper.
import json { Json }

pub const lines_per_sheet = 55

// When a line last changed. That's a revision in the draft, and a set's number in a set. Either
// way, 0 means that the line isn't marked.
pub type Mark = Int where it >= 0

pub data Line {
  text: Text,
  paragraph: Size? = none,  // This is none on the blank line between two paragraphs.
  scene: Text? = none,      // The scene's number, on its heading or its placeholder.
  changed_in: Mark = 0,
}

pub Line is Json

pub const spacing = Line { text: "" }

pub fn Line.is_spacing(self) -> Bool { @paragraph is none }

// This is false for spacing, and for the empty line that's left where paragraphs have gone.
fn Line.has_text(self) -> Bool { @text != "" }

// Breaks between paragraphs where it can, and drops the spacing at such a break.
pub fn split(lines: [Line]) -> List<List<Line>> {
  // No text is lost, repeated or reordered.
  claim result.flat_map(sheet => without_spacing(sheet)) == without_spacing(lines)
  claim every sheet in result {
    every line in sheet { lines.has(line) }
  }

  claim every sheet in result { 1 <= sheet.size <= lines_per_sheet }
  claim result.is_empty() == lines.is_empty()
  claim if 1 <= lines.size <= lines_per_sheet { result.size == 1 }

  var sheets = List<List<Line>>(), start = 0
  while start < lines.size {
    end = start + first_sheet_size(lines[start..])
    sheets.push(copy lines[start..end])
    start = if end < lines.size and lines[end].is_spacing() { end + 1 } else { end }
  }

  sheets
}

pub spec fn without_spacing(lines: [Line]) -> [Line] {
  lines.filter(line => line.paragraph is not none)
}

fn first_sheet_size(lines: [Line]) -> Size {
  claim result <= min(lines.size, lines_per_sheet) and (result >= 1 or lines.is_empty())
  claim if lines.size <= lines_per_sheet { result == lines.size }

  if lines.size <= lines_per_sheet { return lines.size }
  for at in reverse 1..=lines_per_sheet {
    if lines[at].is_spacing() and not strands_heading(lines, at) { return at }
  }

  lines_per_sheet
}

// Whether a break at this line would part a heading from its scene's text. The empty line that
// cuts leave isn't text, so this looks past it.
fn strands_heading(lines: [Line], at: Size) -> Bool {
  require 1 <= at < lines.size

  follows_heading = lines[..at].last_where(line => line.has_text())?.scene is not none
  scene_goes_on = lines.get(at + 1) is some(next) and next.scene is none
  follows_heading and scene_goes_on
}

// A sheet with nothing on it but a cut's mark would look like a printer's failure.
pub fn with_notice_if_blank(take sheet: List<Line>) -> List<Line> {
  claim if (old sheet).all(line => line.text == "") {
    (old sheet).first() is some(first)
      and result == [Line { ..first, text: "PAGE OMITTED" }] + (old sheet)[1..]
  } else {
    result == old sheet
  }

  if not sheet.any(line => line.has_text()) { sheet[0].text = "PAGE OMITTED" }
  sheet
}

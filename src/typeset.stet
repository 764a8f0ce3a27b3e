// Sets a paragraph's words as rows of a screenplay, and marks the rows that a rewrite changes.
import diff
import json { Json }
import unicode
import unicode/wrapping

pub const page_columns = 60

// Revision 0 is the script as it was locked, and each edit that changes it adds 1.
pub type Revision = Int where it >= 0

pub type Words = Text
  where it.size <= 10_000 and is_printable(it),
    "must be 1 to 10,000 bytes of text, with no line breaks or control characters"

fn is_printable(text: Str) -> Bool {
  not unicode.trim(text).is_empty() and not text.chars.any(c => c.is_unsafe_to_print())
}

pub type Kind = heading | action | dialogue | transition

// What a paragraph says. A speech is one paragraph, along with its speaker's name.
pub data Content { kind: Kind, speaker: Words? = none, parenthetical: Words? = none, text: Words }
  where if kind is :dialogue {
    speaker is not none
  } else {
    speaker is none and parenthetical is none
  }, "dialogue needs a speaker, and only dialogue has a speaker or a parenthetical"

pub Content is Json

// One printed line of a paragraph. A `changed_in` of 0 means that it has no mark.
pub data Row { text: Text, changed_in: Revision }

// Returns the rows for `content`, as a rewrite of the rows `before`. A row that reads as it did
// keeps its mark, and the others get `revision`.
pub fn rows(content: Content, before: [Row], revision: Revision) -> List<Row> {
  texts = lines_of(content)
  var after = texts.map(text => Row { text, changed_in: revision })

  // Where rows are dropped and nothing replaces them, the next row is marked, or else the last.
  var follows_gap = false
  for change in diff.items(before.map(row => row.text), texts) {
    if change is :same(was, now) and not follows_gap {
      after[now].changed_in = before[was].changed_in
    }

    follows_gap = change is :removed(_)
  }

  if follows_gap { after[after.size - 1].changed_in = revision }
  after
}

fn lines_of(content: Content) -> List<Text> {
  match content.kind {
    :heading | :action => wrap(content.text, indent: 0, width: page_columns)
    :transition => wrap(content.text, indent: 0, width: page_columns)
      .map(line => unicode.pad_start(line, page_columns))
    :dialogue => {
      var lines = List<Text>()
      if content.speaker is some(name) { lines += wrap(name, indent: 22, width: 38) }
      if content.parenthetical is some(how) { lines += wrap("({how})", indent: 16, width: 28) }
      lines + wrap(content.text, indent: 10, width: 35)
    }
  }
}

// Breaks at spaces, and inside any word that's wider than a line.
fn wrap(text: Str, indent: Size, width: Size) -> List<Text> {
  margin = " ".repeat(indent)
  wrapping
    .at_spaces(text, F64(width), word => F64(unicode.display_width(word)))
    .flat_map(line => split_to_fit(line, width))
    .map(line => "{margin}{line}")
}

fn split_to_fit(line: Str, width: Size) -> List<Text> {
  if unicode.display_width(line) <= width { return [line] }

  var pieces = List<Text>(), piece = "", used = 0
  for grapheme in unicode.graphemes(line) {
    columns = unicode.display_width(grapheme)
    if used > 0 and used + columns > width {
      pieces.push(replace(edit piece, ""))
      used = 0
    }

    piece.add(grapheme)
    used += columns
  }

  pieces.push(piece)
  pieces
}

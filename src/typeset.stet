// Sets a paragraph's words as rows of a screenplay, and marks the rows that a rewrite changes.
import diff
import json { Json }
import unicode
import unicode/wrapping
import ./marks { is_within, marks_rows, unmarked }

pub const page_columns = 60

// Revision 0 is the script as it was locked, and each edit that changes it adds 1.
pub type Revision = Int where it >= 0

pub type Words = Text
  where it.size <= 10_000 and is_printable(it),
    "must be 1 to 10,000 bytes of text, with no line breaks or control characters"

fn is_printable(text: Str) -> Bool {
  text.chars.any(c => not c.is_space() and not is_direction_mark(c))
    and text.chars.all(c => is_direction_mark(c) or not c.is_unsafe_to_print())
}

// Hebrew and Arabic use these to place punctuation. Unlike the other direction controls, each acts
// as an unseen letter, and overrides nothing.
fn is_direction_mark(c: Char) -> Bool { c is '\u{200e}' | '\u{200f}' | '\u{61c}' }

pub type Kind = heading | action | dialogue | transition

// What a paragraph says. A speech is one paragraph, along with its speaker's name.
pub data Content { kind: Kind, speaker: Words? = none, parenthetical: Words? = none, text: Words }
  where if kind is :dialogue {
    speaker is not none
  } else {
    speaker is none and parenthetical is none
  }, "dialogue needs a speaker, and only dialogue has a speaker or a parenthetical"

pub Content is Json

// One printed line of a paragraph. A `changed_in` of 0 means that it has no mark.
pub data Row { text: Text, changed_in: Revision }

// Returns the rows for `content`, as a rewrite of the rows `before`. A row that reads as it did
// keeps its mark, and the others get `revision`.
pub fn rows(content: Content, before: [Row], revision: Revision) -> List<Row> {
  claim spells(result, content)
  claim every held in 0..revision { marks_rows(before, result, held) }

  texts = lines_of(content)
  marked(texts, before, diff.items(before.map(row => row.text), texts), revision)
}

pub spec fn spells(printed: [Row], content: Content) -> Bool {
  if lines_of(content) returns texts { printed.map(row => row.text) == texts }
}

// The library's diff isn't proved, so this checks each match. A wrong diff could only add marks.
fn marked(
  texts: [Text],
  before: [Row],
  changes: [diff.ItemChange],
  revision: Revision,
) -> List<Row> {
  claim result.map(row => row.text) == texts
  claim every held in 0..revision { marks_rows(before, result, held) }

  var after = texts.map(text => Row { text, changed_in: revision })

  // Where rows are dropped and nothing replaces them, the next row is marked, or else the last.
  var follows_drop = false, next_old: Size = 0, next_new: Size = 0
  for change in changes {
    invariant every i in next_new..after.size { after[i].changed_in == revision }

    // The rows that have kept their marks so far were among the old ones that have been passed.
    invariant every held in 0..revision { is_within(unmarked(after, held), before[..next_old]) }

    if change is :same(was, now)
        and not follows_drop
        and was >= next_old
        and now >= next_new
        and before[was].text == texts[now] {
      proof marks.keeping_a_row(before, after, next_old, was, now, revision)
      after[now].changed_in = before[was].changed_in
      (next_old, next_new) = (was + 1, now + 1)
    }

    follows_drop = change is :removed(_)
  }

  prove every held in 0..revision { is_within(unmarked(after, held), before) } by {
    marks.within_more(unmarked(after, held), before, next_old, before.size)
  }

  // A wrong diff might not report a row that's dropped. The paragraph would then be shorter with
  // nothing marked, and a reader would miss the change.
  has_unreported_drop = after.size < before.size and after.all(row => row.changed_in != revision)
  if follows_drop or has_unreported_drop {
    spec matched = after
    after[after.size - 1].changed_in = revision
    proof marks.marking_the_last(before, matched, revision)
  }

  after
}

fn lines_of(content: Content) -> List<Text> {
  match content.kind {
    :heading | :action => wrap(content.text, indent: 0, width: page_columns)
    :transition => wrap(content.text, indent: 0, width: page_columns)
      .map(line => unicode.pad_start(line, page_columns))
    :dialogue => {
      var lines = List<Text>()
      if content.speaker is some(name) { lines += wrap(name, indent: 22, width: 38) }
      if content.parenthetical is some(how) { lines += wrap("({how})", indent: 16, width: 28) }
      lines + wrap(content.text, indent: 10, width: 35)
    }
  }
}

// Breaks at spaces, and inside any word that's wider than a line.
fn wrap(text: Str, indent: Size, width: Size) -> List<Text> {
  margin = " ".repeat(indent)
  lines = wrapping
    .at_spaces(text, F64(width), word => F64(unicode.display_width(word)))
    .flat_map(line => split_to_fit(line, width))

  join_lone_direction_marks(lines).map(line => "{margin}{line}")
}

// A line of only direction marks would look empty, so they join the line before it, or else the
// next.
fn join_lone_direction_marks(take lines: List<Text>) -> List<Text> {
  var joined = List<Text>(), carried = ""
  for line in take lines {
    if line.chars.all(c => c == ' ' or is_direction_mark(c)) {
      edit neighbor = if joined.is_empty() { carried } else { joined[joined.size - 1] }
      neighbor.add(line.replace(" ", ""))
    } else {
      joined.push(replace(edit carried, "") + line)
    }
  }

  joined
}

fn split_to_fit(line: Str, width: Size) -> List<Text> {
  if unicode.display_width(line) <= width { return [line] }

  var pieces = List<Text>(), piece = "", used = 0
  for (part, columns) in unbreakable_parts(line, width) {
    if used > 0 and used + columns > width {
      pieces.push(replace(edit piece, ""))
      used = 0
    }

    piece.add(part)
    used += columns
  }

  pieces.push(piece)
  pieces
}

// Returns a line's graphemes, and the columns that each takes. Any number of letters can join into
// one, so a grapheme that's wider than a line is taken apart. Each of its characters then counts
// for a column at least, since one with no width of its own may widen its neighbor.
fn unbreakable_parts(line: Str, width: Size) -> List<(Text, Int)> {
  var parts = List<(Text, Int)>()
  for grapheme in unicode.graphemes(line) {
    columns = unicode.display_width(grapheme)
    if columns <= width {
      parts.push((grapheme, columns))
    } else {
      for c in grapheme.chars { parts.push(("{c}", max(unicode.display_width("{c}"), 1))) }
    }
  }

  parts
}

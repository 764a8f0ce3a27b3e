// Promises that the draft's pages mark all that a reader has missed. Nothing calls these, since
// they're only here to be proved.
import ../marks { marks_changes }
import ../merge { keeps_locks }
import ../outline { is_in_order }
import ../page_text { has_mark, ids_on, is_gone, lines_on, reads_as, stand_in, text_of, text_on }
import ../script { Script }
import ../sheets { Line }
import ./printing { is_printed }

// `merge` claims these of one edit, so they hold across any number of edits.
pub proof fn edits_add_up(first: Script, second: Script, third: Script, held: Int) {
  require keeps_locks(first, second), marks_changes(first, second, held)
  require keeps_locks(second, third), marks_changes(second, third, held)
  claim keeps_locks(first, third) and marks_changes(first, third, held)

  marks.marks_add_up(first, second, third, held)
}

// A reader took `copy_had` from the script `had`, in the revision `held`.
pub proof fn changed_lines_are_marked(
  had: Script,
  now: Script,
  held: Int,
  page: Size,
  copy_had: [List<Line>],
  paper: [List<Line>],
) {
  require is_in_order(had), keeps_locks(had, now), marks_changes(had, now, held)
  require reads_as(had, page, copy_had), reads_as(now, page, paper)

  // Each line of text is marked, or else their copy of that locked page has it.
  claim every line in lines_on(paper) {
    if line.paragraph is some(id) and not is_gone(now, id) and line.changed_in <= held {
      lines_on(copy_had).has(line)
    }
  } by {
    if line.paragraph is some(own) {
      comes_from_its_paragraph(now, own, page, paper, line)
      was_there(had, now, held, own, line)
      is_printed(had, own, page, copy_had, line)
    }
  }

  // Each paragraph that has gone since then leaves a mark.
  claim every at, id in ids_on(now, page) {
    if is_gone(now, id) and now.paragraphs.get(id) != had.paragraphs.get(id) {
      has_mark(lines_on(paper), stand_in(now, ids_on(now, page), at), held + 1)
    }
  }
}

proof fn comes_from_its_paragraph(
  script: Script,
  id: Size,
  page: Size,
  paper: [List<Line>],
  line: Line,
) {
  require reads_as(script, page, paper),
    lines_on(paper).has(line),
    line.paragraph == id,
    not is_gone(script, id)
  claim script.paragraphs.get(id)?.page == page and text_of(script, id).has(line)

  prove script.paragraphs.get(id)?.page == page
  prove text_on(script, line).has(line)
  prove lines_on(paper).flat_map(it => text_on(script, it)).has(line)
  prove any other in ids_on(script, page) { text_of(script, other).has(line) }
}

proof fn was_there(had: Script, now: Script, held: Int, id: Size, line: Line) {
  require keeps_locks(had, now), marks_changes(had, now, held)
  require not is_gone(now, id), text_of(now, id).has(line), line.changed_in <= held
  claim not is_gone(had, id) and text_of(had, id).has(line)
}

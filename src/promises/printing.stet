// Promises that the draft's pages read as its script does, by joining the claims on merging,
// printing and filing. Nothing calls these, since they're only here to be proved.
import ../binder { Binder }
import ../merge { dates_changes, keeps_locks, Change }
import ../numbering { PageNumber }
import ../outline { is_in_order }
import ../page_text { ids_on, is_touched, lines_on, reads_as, stand_in, text_of, text_on }
import ../script { lock, NewScene, Paragraph, Script }
import ../sheets { Line }
import ../typeset { Revision }

// Whether these sheets are the binder's locked page and all of its lettered pages.
spec fn holds(binder: Binder, locked: Size, paper: [List<Line>]) -> Bool {
  every spill: Size {
    binder.slot(PageNumber { locked, spill }).lines == paper.get(spill)
  }
}

// Every page of a script that has just been locked is filed.
pub fn pages_start_current(scenes: [NewScene], page: Size) -> ProofOnly<Bool> {
  claim result

  script = lock(scenes)
  printed = script.print_touched_pages()
  var binder = Binder {}
  binder.file(printed, script.revision)
  prove if ids_on(script, page).first() is some(id) { script.paragraphs.get(id)?.changed_in == 0 }
  spec paper = printed.get(page) else []
  proof_only(holds(binder, page, paper) and reads_as(script, page, paper))
}

// A page that read as the script did still does after any edit, whether or not it was reprinted.
// `swapping.swap_brings_up_to_date` goes on from here.
pub fn pages_stay_current(
  edit script: Script,
  edit binder: Binder,
  base: Revision,
  changes: [Change],
  page: Size,
  paper: List<List<Line>>,
) -> ProofOnly<Bool> {
  proved require is_in_order(script)
    and holds(binder, page, paper)
    and reads_as(script, page, paper)
  claim result

  outcomes = merge.merge(edit script, base, changes) catch _ { return proof_only(true) }
  if not outcomes.any(outcome => outcome is :merged(_)) { return proof_only(script == old script) }

  printed = script.print_touched_pages()
  binder.file(printed, script.revision)
  proof untouched_page_reads_the_same(old script, script, page, paper)
  spec current = printed.get(page) else paper
  proof_only(holds(binder, page, current) and reads_as(script, page, current))
}

proof fn untouched_page_reads_the_same(was: Script, now: Script, page: Size, paper: [List<Line>]) {
  require keeps_locks(was, now), dates_changes(was, now, now.revision)
  require is_in_order(was), now.order_of_first(was.paragraphs.size) == was.order
  require reads_as(was, page, paper)
  claim is_touched(now, page) or reads_as(now, page, paper)

  if not is_touched(now, page) {
    ids = ids_on(now, page)

    same_ids(was, now, page, now.order)
    prove every sheet in paper {
      every line in sheet {
        if line.paragraph is some(id) { ids.has(id) }
      }
    }

    prove every line in lines_on(paper) {
      if line.paragraph is some(id) { ids.has(id) }
    }

    flat_map_same(ids, id => text_of(was, id), ids, id => text_of(now, id))
    flat_map_same(
      lines_on(paper),
      line => text_on(was, line),
      lines_on(paper),
      line => text_on(now, line),
    )
    prove every at in 0..ids.size { stand_in(now, ids, at) == stand_in(was, ids, at) }
  }
}

proof fn same_ids(was: Script, now: Script, page: Size, order: [Size]) {
  require keeps_locks(was, now)
  require every id in order {
    if now.paragraphs.get(id)?.page == page { id < was.paragraphs.size }
  }

  claim order.filter(id => now.paragraphs.get(id)?.page == page)
    == order
      .filter(id => id < was.paragraphs.size)
      .filter(id => was.paragraphs.get(id)?.page == page)
}

// An omitted scene's page says OMITTED beside its number.
pub proof fn placeholder_is_printed(
  script: Script,
  id: Size,
  heading: Paragraph,
  paper: [List<Line>],
) {
  require is_in_order(script), script.paragraphs.get(id) == heading
  require heading.is_heading, heading.body is :omitted, reads_as(script, heading.page, paper)
  claim any line in lines_on(paper) { line.text == "OMITTED" and line.scene == heading.scene }

  is_printed(script, id, heading.page, paper, page_text.placeholder(id, heading.scene))
}

// Each line of a paragraph's text is on its locked page.
internal proof fn is_printed(
  script: Script,
  id: Size,
  page: Size,
  paper: [List<Line>],
  text: Line,
) {
  require is_in_order(script), script.paragraphs.get(id)?.page == page
  require reads_as(script, page, paper), text_of(script, id).has(text)
  claim any line in lines_on(paper) { text_on(script, line).has(text) }

  prove ids_on(script, page).has(id)
  prove ids_on(script, page).flat_map(it => text_of(script, it)).has(text)
}

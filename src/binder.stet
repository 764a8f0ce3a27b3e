// The current pages, and the swap that brings an older copy up to date. Old pages aren't kept:
// it's enough to know when each page last changed, and in which revisions it existed.
import ./numbering { PageNumber }
import ./script { Printed }
import ./sheets { Line }
import ./swaps { Swap }
import ./typeset { Revision }

// A sheet as a reader holds it. `revision` is the one that last changed it.
pub data Page { revision: Revision, lines: List<Line> }

// What's known of one page number. `lines` is none while a lettered page isn't needed, and `turns`
// has the revisions in which the page joined the script and left it again, by turns.
pub data Slot { lines: List<Line>? = none, changed_in: Revision = 0, turns: List<Revision> = [] }

pub fn Slot.page(self) -> Page? { Page { revision: @changed_in, lines: try @lines } }

fn Slot.existed_in(self, revision: Revision) -> Bool {
  @turns.count(turn => turn <= revision) % 2 == 1
}

fn Slot.reprint(edit self, lines: List<Line>?, revision: Revision) {
  claim is_reprint(old self, self, lines, revision)

  if lines == @lines { return }
  if (lines is none) != (@lines is none) { @turns.push(revision) }
  @lines = lines
  @changed_in = revision
}

// A page is dated only if its lines change, and takes a turn only if it comes or goes.
spec fn is_reprint(was: Slot, now: Slot, lines: List<Line>?, revision: Revision) -> Bool {
  if lines == was.lines { return now == was }
  comes_or_goes = (lines is none) != (was.lines is none)
  now.lines == lines
    and now.changed_in == revision
    and now.turns == if comes_or_goes { was.turns + [revision] } else { was.turns }
}

pub data Binder { slots: Map<PageNumber, Slot> = Map() }

pub spec fn Binder.slot(self, number: PageNumber) -> Slot { @slots.get(number) else Slot {} }

pub fn Binder.pages(self) -> Map<PageNumber, Page> {
  claim every number: PageNumber { result.get(number) == @slot(number).page() }

  var pages = Map<PageNumber, Page>()
  for number, slot in @slots {
    if slot.page() is some(page) { pages[number] = page }
  }

  pages
}

// Files the locked pages that a new revision printed, along with their lettered pages.
pub fn Binder.file(edit self, printed: Printed, revision: Revision) {
  // Each of those pages reads as it was printed, and no other page changes.
  claim every number: PageNumber {
    is_filed((old self).slot(number), @slot(number), number, printed, revision)
  }

  for locked, sheets in printed {
    invariant every number: PageNumber { @slot(number) == (old self).slot(number) }
    invariant every number: PageNumber {
      if printed.get(number.locked) is some(done)
          and not _rest.has(number.locked)
          and number.spill < done.size {
        @slots.has(number)
      }
    }

    @make_room(locked, sheets.size)
  }

  for number, edit slot in @slots {
    if printed.get(number.locked) is some(sheets) {
      slot.reprint(sheets.get(number.spill), revision)
    }
  }
}

spec fn is_filed(
  was: Slot,
  now: Slot,
  number: PageNumber,
  printed: Printed,
  revision: Revision,
) -> Bool {
  sheets = printed.get(number.locked) else return now == was
  is_reprint(was, now, sheets.get(number.spill), revision)
}

// Adds an empty slot for each of a locked page's sheets that has never been printed.
fn Binder.make_room(edit self, locked: Size, sheet_count: Size) {
  claim every number: PageNumber { @slot(number) == (old self).slot(number) }
  claim every number: PageNumber {
    @slots.has(number)
      == ((old @slots).has(number) or (number.locked == locked and number.spill < sheet_count))
  }

  for spill in 0..sheet_count {
    added = PageNumber { locked, spill }
    if not @slots.has(added) { @slots[added] = Slot {} }
  }
}

pub fn Binder.swap_for(self, held: Revision) -> Swap<Page> {
  claim every number: PageNumber {
    slot = @slot(number)
    result.remove.has(number) == (slot.changed_in > held and slot.existed_in(held))
      and result.insert.get(number) == if slot.changed_in > held { slot.page() } else { none }
  }

  var swap = Swap<Page> {}
  for number, slot in @slots {
    if slot.changed_in <= held { continue }
    if slot.existed_in(held) { swap.remove.add(number) }
    if slot.page() is some(page) { swap.insert[number] = page }
  }

  swap
}

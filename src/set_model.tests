// A plain version of a script's sets, which keeps every copy whole. It uses only the real code's
// types for replies.
import time
import ./pages { PageView }
import ./reader { digits }
import ./sets { Released, SheetView }
import ./sheets { Line }

// `title` is the script's, and the lists have an item for each set.
pub data SetModel {
  title: Text,
  titles: List<Text> = [],
  revisions: List<Int> = [],
  copies: List<List<SheetView>> = [],
}

// Returns the reply that a release should get, or none if there's nothing to release.
pub fn SetModel.release(
  edit self,
  pages: [PageView],
  revision: Int,
  date: time.Date,
  waiting: Int,
) -> Released? {
  (set, revisions) = (@copies.size, @revisions + [revision])
  last = @copies.last() else []
  colour = colour_name(set)
  fresh = pages.map(page => SheetView {
    number: page.number,
    set,
    colour,
    date,
    lines: page.lines.map(line => Line {
      ..line,
      changed_in: revisions.count(released => released < line.changed_in),
    }),
  })

  sheets = fresh.map(sheet => {
    held = last.first_where(it => it.number == sheet.number) else return sheet
    if words(family(last, sheet)) == words(family(fresh, sheet)) { return held }
    if words([held]) != words([sheet]) { return sheet }
    gains =
      List.filled_by(held.lines.size, at => sheet.lines[at].changed_in - held.lines[at].changed_in)
    if gains.any(gain => gain > 0) { sheet } else { held }
  })

  if sheets == last { return none }
  remove = last.filter(sheet => not sheets.has(sheet)).map(sheet => sheet.number)
  insert = sheets.filter(sheet => not last.has(sheet)).map(sheet => sheet.number)
  @revisions = revisions
  @copies.push(sheets)
  @titles.push(@title)
  Released { set, colour, date, revision, remove, insert, waiting }
}

// This goes as far as the 10th Cherry.
fn colour_name(set: Int) -> Text {
  rounds = ",2nd ,3rd ,4th ,5th ,6th ,7th ,8th ,9th ,10th ".split(',').list()
  names = "White Blue Pink Yellow Green Goldenrod Buff Salmon Cherry".words().list()
  "{rounds[set / 9]}{names[set % 9]}"
}

// The sheets with the same locked page as this one.
fn family(sheets: [SheetView], member: SheetView) -> List<SheetView> {
  sheets.filter(sheet => digits(sheet.number) == digits(member.number))
}

fn words(sheets: [SheetView]) -> List<List<(Text, Text?)>> {
  sheets.map(sheet => sheet.lines.map(line => (line.text, line.scene)))
}

// Looks as a reader does who holds the set `held`, without knowing how sheets are issued. A locked
// page that has changed has a later mark, and they already had its other lines, in that order.
pub fn expect_changes_marked(had: [SheetView], now: [SheetView], held: Int) {
  for sheet in now {
    (before, after) = (family(had, sheet), family(now, sheet))
    lines = after.flat_map(it => it.lines)
    expect words(before) == words(after) or lines.any(line => line.changed_in > held)

    var unread = before.flat_map(it => it.lines)
    for line in lines {
      if line.changed_in > held or line.text is "" | "PAGE OMITTED" { continue }
      at = unread.find_where(it => it.text == line.text and it.scene == line.scene)
      unread.remove_range(0, (at else panic("a new line isn't marked")) + 1)
    }
  }
}

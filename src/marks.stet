// What it means for a change to be marked, for a reader who holds an older revision. To them, a
// line is marked if its `changed_in` is above `held`. Only claims use this.
import ./script { Paragraph, Script }
import ./typeset { Revision, Row }

pub spec fn unmarked(rows: [Row], held: Int) -> [Row] { rows.filter(row => row.changed_in <= held) }

// Whether `whole` has all of these rows, in this order.
pub spec fn is_within(rows: [Row], whole: [Row]) -> Bool {
  claim if result {
    rows.size <= whole.size and every row in rows { whole.has(row) }
  }

  claim if result and rows.size == whole.size { rows == whole }

  if rows.is_empty() or whole.is_empty() { return rows.is_empty() }
  rest = whole[..whole.size - 1]
  is_within(rows, rest) or (rows.last() == whole.last() and is_within(rows[..rows.size - 1], rest))
}

// The reader already had the unmarked rows, in that order. If no row is marked, none was dropped.
pub spec fn marks_rows(had: [Row], now: [Row], held: Int) -> Bool {
  is_within(unmarked(now, held), had)
    and (now == had or now.is_empty() or any row in now { row.changed_in > held })
}

pub spec fn rows_of(paragraph: Paragraph?) -> [Row] {
  if paragraph is some(it) and it.body is :written(_, rows) { rows } else { [] }
}

// A paragraph that has gone has no rows, so its own date is printed as its mark.
pub spec fn marks_paragraph(had: Paragraph?, now: Paragraph, held: Int) -> Bool {
  if now.body is :written(_, rows) {
    marks_rows(rows_of(had), rows, held)
  } else {
    had == now or now.changed_in > held
  }
}

pub spec fn marks_changes(had: Script, now: Script, held: Int) -> Bool {
  had.paragraphs.size <= now.paragraphs.size and every id in 0..now.paragraphs.size {
    marks_paragraph(had.paragraphs.get(id), now.paragraphs[id], held)
  }
}

// What's true of each revision is true of any number of them, since marks are never cleared.
pub proof fn marks_add_up(first: Script, second: Script, third: Script, held: Int) {
  require marks_changes(first, second, held), marks_changes(second, third, held)
  claim marks_changes(first, third, held)

  prove every id in 0..third.paragraphs.size {
    marks_paragraph(first.paragraphs.get(id), third.paragraphs[id], held)
  } by {
    rows_add_up(
      rows_of(first.paragraphs.get(id)),
      rows_of(second.paragraphs.get(id)),
      rows_of(third.paragraphs[id]),
      held,
    )
  }
}

proof fn rows_add_up(first: [Row], second: [Row], third: [Row], held: Int) {
  claim if marks_rows(first, second, held) and marks_rows(second, third, held) {
    marks_rows(first, third, held)
  }

  within_unmarked(unmarked(third, held), second, held)
  within_twice(unmarked(third, held), unmarked(second, held), first)
}

proof fn within_unmarked(rows: [Row], whole: [Row], held: Int) {
  require every row in rows { row.changed_in <= held }
  claim if is_within(rows, whole) { is_within(rows, unmarked(whole, held)) }

  if not rows.is_empty() and not whole.is_empty() {
    within_unmarked(rows, whole[..whole.size - 1], held)
    within_unmarked(rows[..rows.size - 1], whole[..whole.size - 1], held)
  }
}

proof fn within_twice(inner: [Row], middle: [Row], outer: [Row]) {
  claim if is_within(inner, middle) and is_within(middle, outer) { is_within(inner, outer) }

  if not inner.is_empty() and not middle.is_empty() and not outer.is_empty() {
    within_twice(inner, middle, outer[..outer.size - 1])
    within_twice(inner, middle[..middle.size - 1], outer[..outer.size - 1])
    within_twice(inner[..inner.size - 1], middle[..middle.size - 1], outer[..outer.size - 1])
  }
}

proof fn unmarked_is_within(rows: [Row], held: Int) {
  about unmarked
  claim is_within(unmarked(rows, held), rows)

  if not rows.is_empty() { unmarked_is_within(rows[..rows.size - 1], held) }
}

// The rest are steps of the proof of `typeset.marked`.
pub proof fn within_more(rows: [Row], whole: [Row], from: Int, to: Int) {
  require 0 <= from <= to <= whole.size, is_within(rows, whole[..from])
  claim is_within(rows, whole[..to])

  if from < to { within_more(rows, whole, from, to - 1) }
}

pub proof fn keeping_a_row(
  before: [Row],
  after: [Row],
  next_old: Size,
  was: Size,
  now: Size,
  revision: Revision,
) {
  require next_old <= was < before.size, now < after.size
  require every i in now..after.size { after[i].changed_in == revision }
  require every held in 0..revision { is_within(unmarked(after, held), before[..next_old]) }
  claim every held in 0..revision {
    is_within(unmarked(after.with_item_at(now, before[was]), held), before[..was + 1])
  } by {
    within_more(unmarked(after, held), before, next_old, was)
    filter_none(after[now + 1..], row => row.changed_in <= held)
  }
}

pub proof fn marking_the_last(before: [Row], after: [Row], revision: Revision) {
  require not after.is_empty()
  require every held in 0..revision { is_within(unmarked(after, held), before) }
  claim every held in 0..revision {
    is_within(unmarked(after[..after.size - 1], held), before)
  } by {
    rest = unmarked(after[..after.size - 1], held)
    unmarked_is_within(rest, held)
    within_twice(rest, unmarked(after, held), before)
  }
}

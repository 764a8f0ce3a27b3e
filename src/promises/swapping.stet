// Promises that a swap brings any older copy of the draft up to date. For sets, that's a claim on
// `release.swap_between`. Nothing calls this, since it's only here to be proved.
import ../binder { Binder, Page, Slot }
import ../numbering { PageNumber }
import ../script { Printed }

// The main rule, for any history at all. A reader took their copy after the revisions in `seen`,
// and has missed those in `missed`.
pub fn swap_brings_up_to_date(
  seen: [Printed],
  missed: [Printed],
  number: PageNumber,
) -> ProofOnly<Bool> {
  require not seen.is_empty()
  claim result

  var binder = Binder {}
  for revision, printed in seen {
    invariant is_settled(binder.slot(number), max(revision - 1, 0))

    binder.file(printed, revision)
  }

  held = seen.size - 1
  spec had = binder.slot(number).page()

  for index, printed in missed {
    invariant remembers(binder.slot(number), had, held)

    binder.file(printed, seen.size + index)
  }

  spec current = binder.slot(number).page()

  swap = binder.swap_for(held)
  proof_only(
    swap.remove.has(number) == (had is not none and had != current)
      and swap.insert.get(number) == if had != current { current } else { none }
  )
}

spec fn is_settled(slot: Slot, latest: Int) -> Bool {
  slot.changed_in <= latest
    and slot.turns.count(turn => turn <= latest) == slot.turns.size
    and (slot.turns.size % 2 == 1) == (slot.lines is not none)
}

// The slot can still tell what to do for a reader who took `had` in the revision `held`.
spec fn remembers(slot: Slot, had: Page?, held: Int) -> Bool {
  (slot.turns.count(turn => turn <= held) % 2 == 1) == (had is not none)
    and if slot.changed_in <= held { slot.page() == had } else { (had?.revision else 0) <= held }
}

// Promises that what an edit adds at one place reads in the order that it was sent, from `merge`'s
// claim on where each addition goes. Nothing calls this, since it's only here to be proved.
import ../landing { ids_added, share_a_place, surroundings }
import ../merge { Change, Outcome }
import ../outline { is_in_order }
import ../script { Script }
import ../typeset { Revision }

pub fn additions_read_as_sent(
  edit script: Script,
  base: Revision,
  changes: [Change],
  earlier: Size,
  later: Size,
) -> ProofOnly<Bool> {
  proved require is_in_order(script)
    and earlier < later < changes.size
    and share_a_place(changes[earlier], changes[later])
  claim result

  outcomes = merge.merge(edit script, base, changes) catch _ { return proof_only(true) }
  proof chain_holds(script, changes, outcomes, earlier, later)
  proof_only(all_precede(script.order, ids_added(outcomes[earlier]), ids_added(outcomes[later])))
}

spec fn precedes(order: [Size], first: Size, second: Size) -> Bool {
  any at in 0..order.size { order[at] == second and order[..at].has(first) }
}

spec fn all_precede(order: [Size], firsts: [Size], seconds: [Size]) -> Bool {
  every first in firsts {
    every second in seconds { precedes(order, first, second) }
  }
}

// Each addition follows the one before it, and so on back to `earlier`.
proof fn chain_holds(
  script: Script,
  changes: [Change],
  outcomes: [Outcome],
  earlier: Size,
  later: Size,
) {
  require script.order.all_distinct(id => id), landing.are_in_place(script, changes, outcomes)
  require earlier < later < outcomes.size, share_a_place(changes[earlier], changes[later])
  claim all_precede(script.order, ids_added(outcomes[earlier]), ids_added(outcomes[later]))
  decreases later

  if outcomes[earlier] is :merged(firsts)
      and outcomes[later] is :merged(seconds)
      and landing.addition_before(changes, outcomes[..later]) is some(middle) {
    between = ids_added(outcomes[middle])
    run_reads_in_order(script, between)
    run_reads_in_order(script, seconds)
    if earlier < middle { chain_holds(script, changes, outcomes, earlier, middle) }
    prove not between.is_empty()
    joins_up(script.order, firsts, between[between.size - 1], seconds)
  }
}

proof fn joins_up(order: [Size], firsts: [Size], middle: Size, seconds: [Size]) {
  require order.all_distinct(id => id)
  require every id in firsts { id == middle or precedes(order, id, middle) }
  require every id in seconds { precedes(order, middle, id) }
  claim all_precede(order, firsts, seconds)
}

// A run reads as it was put in, whatever was added inside or around it afterward.
proof fn run_reads_in_order(script: Script, added: [Size]) {
  require surroundings(script, added) is not none
  claim every at in 0..added.size - 1 { precedes(script.order, added[at], added[added.size - 1]) }
  claim if surroundings(script, added) is some((above, _)) {
    all_precede(script.order, above, added)
  }

  // `surroundings` leaves out later additions, which doesn't reorder the rest.
  filter_keeps_order(script.order, added[0] + added.size)
}

proof fn filter_keeps_order(order: [Size], count: Int) {
  claim every first: Size {
    every second: Size {
      if precedes(order.filter(id => id < count), first, second) { precedes(order, first, second) }
    }
  }

  if not order.is_empty() { filter_keeps_order(order[..order.size - 1], count) }
}

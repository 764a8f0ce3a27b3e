// Promises that locked pages never run backward, and that a scene stays together and is omitted
// whole. Nothing calls this, since it's only here to be proved.
import ../outline { has_distinct_scenes, heading_covers, is_in_order, place_at }
import ../script { Script }

// What the rules in outline.stet are for, said of any three paragraphs in the order that they're
// read.
pub proof fn reads_straight_through(script: Script, first: Size, middle: Size, last: Size) {
  require is_in_order(script),
    has_distinct_scenes(script),
    first <= middle <= last < script.order.size
  claim place_at(script, first).page <= place_at(script, last).page
  claim if place_at(script, first).scene == place_at(script, last).scene {
    place_at(script, middle).scene == place_at(script, last).scene
      and place_at(script, middle).is_omitted == place_at(script, last).is_omitted
  }

  heading_covers(script, first)
  heading_covers(script, last)
}

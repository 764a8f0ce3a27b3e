// Merges an edit into a script, paragraph by paragraph. An edit names its `base`, the revision that
// its author was reading. A change clashes if what it would replace has changed since then.
import json { Json }
import ./script { Paragraph, Passage, Script }
import ./typeset { Content, Revision }

pub type Passages = List<Passage> where not it.is_empty(), "needs at least one paragraph"

pub data Rewrite { paragraph: Size, content: Content }
pub data Insert { after: Size, paragraphs: Passages }
pub data Cut { paragraph: Size }

pub type Change = rewrite(Rewrite) | insert(Insert) | cut(Cut)
pub Change is Json { tag = :member("type") }

// `added` has the ids of any new paragraphs.
pub type Outcome = merged(added: List<Size>) | unchanged | clashed

// Why a change can't be made at all, even by the coordinator.
pub type Refusal = unknown_revision | unknown_paragraph | wrong_kind | heading_cut | changed_twice

// Returns each change's outcome. Those that merge make one new revision. If this fails, the script
// may be partly changed, and mustn't be saved.
pub fn merge(edit script: Script, base: Revision, changes: [Change]) -> List<Outcome> {
  if base > script.revision { fail Refusal.unknown_revision }

  var outcomes = List<Outcome>()
  for change in changes { outcomes.push(apply(edit script, base, change)) }
  if outcomes.any(outcome => outcome is :merged(_)) { script.revision += 1 }
  outcomes
}

// Dates what it changes with the next revision, which `merge` then makes the current one.
fn apply(edit script: Script, base: Revision, change: Change) -> Outcome {
  match change {
    :rewrite(wanted) => rewrite(edit script, base, wanted)
    :insert(wanted) => insert(edit script, wanted)
    :cut(wanted) => cut(edit script, base, wanted)
  }
}

fn clashes(script: Script, base: Revision, paragraph: Paragraph) -> Bool {
  if paragraph.changed_in > script.revision { fail Refusal.changed_twice }
  paragraph.changed_in > base
}

fn find(script: Script, id: Size) -> read Paragraph {
  script.paragraphs.get(id) else fail Refusal.unknown_paragraph
}

// Rewriting a paragraph that was cut restores it.
fn rewrite(edit script: Script, base: Revision, wanted: Rewrite) -> Outcome {
  current = find(script, wanted.paragraph)
  if current.is_heading != (wanted.content.kind is :heading) { fail Refusal.wrong_kind }
  if current.content() == wanted.content { return :unchanged }
  if clashes(script, base, current) { return :clashed }

  script.paragraphs[wanted.paragraph].rewrite(wanted.content, script.revision + 1)
  :merged([])
}

fn cut(edit script: Script, base: Revision, wanted: Cut) -> Outcome {
  current = find(script, wanted.paragraph)
  if current.is_heading { fail Refusal.heading_cut }
  if current.body is not :written(..) { return :unchanged }
  if clashes(script, base, current) { return :clashed }

  script.paragraphs[wanted.paragraph].body = :cut
  script.paragraphs[wanted.paragraph].changed_in = script.revision + 1
  :merged([])
}

// This replaces nothing, so it doesn't matter whether the paragraph before it has changed.
fn insert(edit script: Script, wanted: Insert) -> Outcome {
  anchor = find(script, wanted.after)
  added = wanted.paragraphs.map(passage => {
    Paragraph(passage, anchor.page, anchor.scene, script.revision + 1)
  })

  position = script.order.find(wanted.after) else panic("a paragraph is missing from the order")
  :merged(script.add(position + 1, added))
}

# Notes

## Open questions
None.

## Rules that must always hold
1. Swapping in the pages that I'm sent takes my copy of any revision exactly to the current draft, and
   my copy of any set exactly to any later one. I'm sent no sheet that I already have. Every line that
   has changed since my revision or my set is marked with a later one, cuts and repeats included.
2. An edit never pushes text onto another locked page, and no text is lost between pages.
3. A cut never leaves a newly printed sheet blank.
4. A scene keeps its number. An omitted scene keeps a placeholder, its number is never reused, and its
   words can be had back exactly.
5. A script reads in order: each paragraph once, a scene's paragraphs together under its heading, and
   locked pages counting up from 1. An edit changes and reorders nothing that it doesn't name, and what
   it adds at one place reads in the order that it was sent.
6. Nobody overwrites my work without having seen it. A change that clashes waits for the
   coordinator, and the rest of the edit is merged.
7. An edit that was acknowledged is never lost. Nor is a clash, whether it's waiting, accepted or
   rejected.
8. A released set never changes or disappears, whatever is edited, renamed or released afterward.
9. A rename changes no page, paragraph, mark or revision number.
10. Only the people on a script can read it, and each can do only what their role allows. Only a
    coordinator renames it. `crew` can't have an omitted scene's words back, and once the script has a
    set, never sees text that hasn't been released.
11. A coordinator can appoint any member, and nobody gets on a script by signing up with someone
    else's email address.
12. When `CREATE_KEY` is set, nobody creates a script without it. It never shows in a reply or the log.

## Other rules
These are the rules that neither SPEC.md nor README.md gives.

### Pages
- Text flows among 12, 12A and 12B, and a lettered page is withdrawn when it's no longer needed.
- A sheet has 55 lines of 60 columns. It breaks between paragraphs, and a heading stays with its
  scene's first text on that locked page, even across a cut. Only a paragraph that can't fit on a
  sheet, with any heading before it, is split. It runs on to a lettered page even in revision 0.
- New text goes on the locked page of the paragraph that it follows. Text is never pulled back to
  fill a short page.
- A sheet that has changed is in both `remove` and `insert`.
- Marks are never cleared, so everyone's copy is the same. A line that only moves to or from a lettered
  page isn't marked again. If a rewrite only drops lines, the line beside them is marked.
- A cut leaves a marked empty line. A sheet that would hold only the empty line of a cut or an omission
  says PAGE OMITTED on that line, which keeps its mark as those words come and go.
- A direction mark is kept as it was sent, and takes no column. Any that would wrap on to a line by
  themselves join the line before it, or else the next.
- An older revision can't be fetched.

### Sets
- Waiting clashes never stop a release, and it makes no revision. Its date is any real one, even one
  before the last set's.
- A release is refused for its revision first, then for being one too many, and then for having
  nothing to remove or insert.
- The colours are White, Blue, Pink, Yellow, Green, Goldenrod, Buff, Salmon and Cherry, and then
  "2nd White" and so on.
- A set's sheets have the draft's numbers and breaks, and each carries the set that last issued it.
- How a sheet reads is its words and scene numbers, line for line, and not its marks or its paragraphs'
  ids.
- When a sheet is issued, each line's mark becomes the first set that includes the revision of its
  mark, so set 0 is clean.

### Titles
- Any coordinator can rename a script, even to the title that it has. A rename clashes with nothing,
  and the later of two wins.
- The cover of replacements has the wanted set's title, whichever set is held. Everywhere but on a
  cover, a new title shows at once, since it doesn't count as unreleased text (rule 10).
- On a cover, each control character or line break in the title prints as a space. So CR LF is two,
  and direction marks count as control characters.

### Scenes
- Scenes added after 12 are 12A, 12B and so on. Where that would be out of order, a letter goes in
  front of the next scene's number: A12A is between 12 and 12A, and A1 is before 1.
- An omitted scene's words count toward no limit, and show only in `omitted/:scene`. That refuses
  `crew` with 403 for any scene.
- A heading can be rewritten, but not cut.
- In plain text, a scene number of over five characters pushes its line to the right.

### Merging
- A change may name a paragraph or a scene that's newer than its base, so that an author can build on
  a receipt.
- A speech, with its speaker and parenthetical, is one paragraph.
- A rewrite or a cut clashes if its paragraph has changed since the base, even by the same person,
  unless it would change nothing. Omitting a scene clashes with any change in it since the base, and
  a rewrite or an insertion clashes with its scene's omission.
- Insertions and new scenes don't clash with each other. A later edit's go ahead of an earlier edit's
  at the same place, and accepting a clash counts as a separate edit.
- Rewriting a paragraph that was cut restores it.
- An edit is refused whole (422) if one of its changes makes no sense, such as one that names an
  unknown paragraph, edits a scene that was omitted by its base, or changes what the same edit has
  already merged. Two changes to one paragraph may both wait. Repeating a rewrite, or cutting or
  omitting what has already gone, is just `unchanged`.
- A waiting clash doesn't block other edits. Accepting it gets 409 if the text has changed since the
  coordinator's own base. A rewrite or an insertion in an omitted scene can only be rejected.

### People
- A script always has a coordinator. To anyone who isn't on it, a script is a 404.
- `crew` sees the draft's revision number in their list of scripts, even once it has a set.
- An appointment has a `name` or a `member`, and a null counts as left out. Both or neither gets 400.
  A name gets `member_id_needed` for its @ whether or not anyone has it.
- An upload that's malformed gets 400, with or without the key. When `CREATE_KEY` is set, so does one
  with two `Create-Key` headers, and a retried upload needs the key too.
- Scripts and accounts can't be deleted.

### Sizes
- A text has at most 10,000 bytes and no line breaks, and can't be only spaces and direction marks.
  A title has at most 500 bytes, of any characters.
- A script has at most 2,000 scenes and 20,000 paragraphs, counting those that are omitted or cut,
  and 1,000,000 bytes of text, counting each paragraph's scene number. It has at most 2,000 people.
  A member creates at most 1,000 scripts.
- At most 10,000 clashes can wait on a script, with 10 MB of changes as JSON. An edit that would add
  more is refused whole (409).
- An upload has at most 4 MB, and an edit at most 1 MB and 500 changes.

# Notes

## Open questions
SPEC.md leaves these open. Each says what the service does until the owner decides.
- **Is a lettered page locked once it's issued?** No. Text flows among 12, 12A and 12B, and a
  lettered page is withdrawn when it's no longer needed. Only the numbered pages are locked.
- **Does the coordinator release revisions in batches?** No. Every edit that changes the script is
  a revision, and the crew can fetch it at once.
- **Can an omitted scene come back?** No, since that would look like its number being reused. Its
  text can be added as a new scene.
- **Does a script arrive with page numbers of its own?** No. The service numbers its scenes and
  pages when it's uploaded, and they're locked from then on.

## Rules that must always hold
1. When I swap in the pages that I'm sent, my copy is identical to the current script, however old
   it was. I'm sent no page that I already have.
2. An edit never pushes text onto another locked page, and no text is lost between pages.
3. A scene keeps its number. An omitted scene keeps a placeholder, and its number is never reused.
4. Nobody overwrites my work without having seen it. A change that clashes waits for the
   coordinator, and the rest of the edit is merged.
5. Every line that has changed since my revision is marked.
6. Only a script's crew can read it, and each of them can do only what their role allows.
7. An edit that was acknowledged is never lost.

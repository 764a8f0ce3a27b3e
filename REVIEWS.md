# Reviews

## 2027-01-07, of dc72591
Two small bugs, neither in renaming. I saw no lost text, wrong swap, leak or panic.

### Bugs
**1. A set can lose an earlier set's mark, in two ways that the owner hasn't accepted.** Both are rare,
since each needs a one-line sheet before a page-long paragraph. Below, every paragraph is an action in
the one scene "INT. HUT - DAY", whose heading has the id 0. `a×N` is N lines: "a" repeated 60 × N times.

*A cut loses its mark.*
1. Upload `a×49`, "One." and "Keep." (ids 1 to 3). Insert "Two." after 3, and then cut it. Release White.
2. Cut 2, and release Blue. The cut is marked at the foot of page 1.
3. Insert `n×3` after 0 and `b×54` after 2. Release Pink.
4. Get `sets/2/replacements?held=0` and `sets/2/pages`.

A holder of White should see Blue's mark where "One." was, as the draft marks it on 1A. Rule 14 in
NOTES.md asks for that, and this is neither of the two repeats that README.md excepts. The program sends
1, 1B and 1C, and leaves White's unmarked 1A. "One." is gone, and Pink has no Blue mark anywhere.

*A repeat loses its mark when the older line is rewritten.*
1. Upload `a×51` and "She fires." (ids 1 and 2). Insert "Beat." after 2 (id 3). Release White.
2. Rewrite 2 to "Beat.", and release Blue.
3. Insert "Rain." after 0, and rewrite 3 to `b×54`. Release Pink, and get `sets/2/pages`.

The "Beat." on 1A is now the line that replaced "She fires.", so by the same rule it should have Blue's
mark. It repeats nothing in its own paragraph, and nothing was cut. The program keeps White's unmarked
1A, and again Pink has no Blue mark. The last ticket says that the reason to reissue a sheet stays as it
is, so the owner may prefer to add these two to the exceptions.

**2. Sets can take more memory than README.md says.** Upload 2,000 scenes of nine speeches, each with
the speaker "M", the parenthetical "p", and a text of "a", a word of 36 letters and "a". That's within
the limits, and makes 2,500 pages. Release 200 sets, rewriting a speech on every page between them. The
ticket asks README.md for the memory that sets can take, and it says 2.1 GB for the largest script. The
server took 2.9 GB. It took 2.1 GB for 1,800 pages of the speeches in test/run.stet.

### For the owner to decide
I saw each of these, and each looks deliberate.
- **Should a rename reach the latest cover?** Release White of "Tide", and rename it "Ebb". The crew's
  list says "Ebb", the latest cover says "Tide", and a release gets 409. So a typing slip stays on the
  cover until a page changes, while a new title reaches the crew's list unreleased. NOTES.md asks both.
- **Should a member be able to refuse or leave a script?** A stranger with a script of their own can
  appoint me, which puts their title in my list, and I get 403 if I try to leave. If they then take me
  off, my retry of an earlier edit to *my* production gets 409 `already_done` instead of its receipt.
- **Should a script at 20,000 paragraphs be able to make room?** After a cut, an insertion still gets 422.
- **Should text allow a right-to-left mark (U+200F)?** Pasted Hebrew or Arabic can have one, and the
  whole upload gets 400.
- **Should text that can't be seen be refused?** A paragraph of one zero-width space (U+200B) is taken.
  Alone on 1A, it's released as a sheet that looks blank and doesn't say PAGE OMITTED.

The two accepted kinds of repeat behave as README.md says. So does a server with no `CREATE_KEY`, where a
stranger could upload until it was low on memory.

### What I tried, on the built server
- 200 random histories of 30 edits, with old bases, accepted clashes, releases, repeated lines, text such
  as "OMITTED", and paragraphs of about a page. All 12,429 swaps were exact, with new text marked.
- Renames by a coordinator, a writer and `crew`, titles at and over 500 bytes and with control
  characters, and the covers after several renames. Odd dates, ids, set numbers and cursors.
- Reads by a stranger and by `crew`, and uploads with a missing or wrong `Create-Key`.
- Eight callers editing, renaming and releasing at once, with a kill and then a retry of every edit.
  Each of the 1,038 insertions was there once, and every clash was kept.
- A second server on the same data and a journal cut short (both refused), and data behind a link.
- The largest script as one scene, as one locked page and as 2,000 scenes, and 1 MB each of Japanese,
  Thai, Hindi, flags and combining marks. No request took over 0.2 s. A restart with 200 full sets took 6 s.

## 2027-01-08, of 0144aab
One new bug, in appointing people. I looked where the review above didn't, and saw no wrong swap, leak
or panic. The code hasn't changed since, so its two bugs and five questions are still open.

### Bugs
**1. A member who signs up with an email address can never be put on a script.**
1. Join as `cora`, and upload any script.
2. Join as `kim@example.com`. That gets 200 and a token, and so does logging in.
3. As `cora`, send `POST /scripts/:id/crew` with `{"name": "kim@example.com", "role": "crew"}`.

That should get 200, since NOTES.md says that a coordinator can appoint any member. The program gives
422 `unknown_member`, "nobody has signed up with that name". Kim gets 404 for the pages, and 409 `taken`
on signing up again. The sign-up's reply does say `"unconfirmed": true`, but no route confirms a name,
and neither README.md nor NOTES.md mentions it. `kim@camera` and `Kim @ Camera` fail in the same way,
while `@kim` works. Such a member can upload a script, and another of its coordinators then gets the same
422 on changing their role.

### For the owner to decide
I saw each of these, and each follows the rules as they're written.
- **Should text that's omitted or overwritten be kept?** One omission of the wrong scene removes its
  words from the draft for good. NOTES.md says that they can be added as a new scene, but no route gives
  them back unless they're in a set. Likewise, if "Uno." merges and a clashing "Eins." is then accepted,
  "Uno." is kept nowhere, though a rejected "Eins." would be.
- **Should moving a paragraph be one change?** Today it's a cut and an insertion. If two edits from one
  base move "One." to different places, it's printed twice, and nothing waits for the coordinator. If the
  scene that it moves to has just been omitted, the cut merges, and the insertion can only be rejected.
- **Should text that the crew never saw make a sheet for them?** Release White with page 1 full. Insert
  a line at its end, cut that line, and release. Blue's only sheet is a new 1A that says PAGE OMITTED.
- **Should names that look alike be refused?** `kim`, and `kіm` with a Cyrillic і (U+0456), are two
  members. A coordinator who pastes the wrong one appoints a stranger, who looks right in the crew list.
- **Should a member be able to change their password, or end their other sessions?** No route does
  either, and logging out leaves a second token working. After a leak, a coordinator of each of their
  scripts has to take them off.

### What I tried, on the built server
- Names with capitals, accents, spaces, other alphabets and `@`, through sign-up, login and appointment.
- Data saved by five older builds (d22cc14, b159dde, f4f7999, 2836bdc and 51f465c), after a kill and
  after a clean stop. All 100 scripts read as before, and could be released. After more edits, all 4,564
  swaps were exact. Each older build then refused the newer data, and left it unharmed.
- Repeated, misspelt and misplaced JSON fields, huge numbers and bad UTF-8, which were all refused.
  Text with no-break spaces, soft hyphens and joiners.
- Retries after a new login or a change of role, and one key with another body or from another member.
- Two coordinators leaving, or taking each other off, at the same time, 100 times. One always stayed.
- Accepting a clash through another script, from a wrong base or as the wrong kind. Paging through
  10,000 clashes, through ones that each show a 1 MB scene, and while settling them. None was skipped.
- A shoot of 4,000 edits and 200 sets on 148 pages, and then 300 members reading and editing at once.
  Every request succeeded. One member with 300 requests at once got some 503s, with `Retry-After`.
- A server that was full, at `STET_MEMORY=256M`. An upload, an edit and a release got 507. Reading,
  logging in and taking someone off still worked, and it restarted under that limit with the same pages.

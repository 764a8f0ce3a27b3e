# Locked Script Revision Pages

Once a film is planned, every department refers to its script by page and scene number, so those
numbers can't change even though the writing goes on. This HTTP service merges everyone's edits while
the numbers stay fixed. It then tells each reader which pages to take out of their copy, and gives them
the pages to put in.

## How it works
A script is a list of scenes, and a scene is a heading followed by paragraphs. When a script is
uploaded, the service numbers its scenes and pages and **locks** them. From then on, each scene keeps
its number, and each paragraph stays with its page. If locked page 12 gets too long, the extra text
goes on **lettered pages**, 12A and 12B, so page 13 isn't disturbed. A **sheet** is one piece of paper,
whether it's a locked page or a lettered one. A scene that's **omitted** leaves a placeholder, and its
number is never used again.

The upload is **revision** 0, and each edit that changes the script makes the next revision. The
**draft** is the script at its latest revision. A line that has changed has a **mark** in its margin.

An edit names its **base**, which is the revision that its author read. If a change would replace text
that has changed since then, it's a **clash**. The rest of the edit is merged, and the clash waits for
a **coordinator**, who is in charge of the script, to accept or reject it.

A coordinator releases the draft to the crew in coloured, dated **sets**. The first set is White, and
has every sheet. Blue, Pink and the rest **issue** only the sheets that have changed. A reader who holds
an older revision or set asks for its **replacements**, which are the sheets to remove and to insert.
When they're printed, a front sheet called the **cover** lists them.

## Running it
`stet build` writes the server to tmp/main. It listens on `HOST` and `PORT` (127.0.0.1 and 8080),
and keeps its data in the folder `DATA` (data/).

**Set `CREATE_KEY` on any server that strangers can reach.** Anyone can sign up, and without it any
member can upload scripts until the server is full and no production can save an edit. When it's set,
`POST /scripts` also needs the header `Create-Key` with exactly that value, or it gets 403
`create_key_needed`. No other route needs it. Make it long and random, since guesses aren't limited.
The server doesn't start if it's empty, or has a control character or a space at either end.

### An example
After `stet build`, run this in the project's folder. It needs curl and Python 3.

```sh
DATA=$(mktemp -d) tmp/main >/dev/null 2>&1 &
server=$!
url=http://127.0.0.1:8080
curl -s --retry 5 --retry-connrefused $url/healthz >/dev/null

field() { python3 -c "import json, sys; print(json.load(sys.stdin)['$1'])"; }
post() { curl -s "$url$1" -H "Authorization: Bearer $cora" -H 'Content-Type: application/json' -d "$2"; }

# Cora and Gus sign up.
cora=$(curl -s $url/join -d 'name=cora&password=a+long+password' | field token)
gus=$(curl -s $url/join -d 'name=gus&password=another+password' | field token)

# Cora uploads a script, which makes her its coordinator. Its paragraphs get the ids 0 (the
# heading), 1 and 2.
id=$(post /scripts '{"title": "Tide", "scenes": [{"heading": "INT. HUT - DAY", "paragraphs": [
  {"kind": "action", "text": "Rain on the roof."},
  {"kind": "dialogue", "speaker": "MARA", "parenthetical": "quietly", "text": "Come in."}]}]}' | field id)

# She puts Gus on the crew, and releases revision 0 as set 0, which is White.
post /scripts/$id/crew '{"name": "gus", "role": "crew"}' >/dev/null
post /scripts/$id/sets '{"revision": 0, "date": "2027-01-07"}' >/dev/null

# She rewrites a paragraph and adds a scene, and releases that as Blue.
post /scripts/$id/edits '{"base": 0, "changes": [
  {"type": "rewrite", "paragraph": 1, "content": {"kind": "action", "text": "Hail on the roof."}},
  {"type": "add_scene", "after": "1", "scene": {"heading": "EXT. SHORE - NIGHT"}}]}' >/dev/null
post /scripts/$id/sets '{"revision": 1, "date": "2027-01-08"}' >/dev/null

# Gus holds set 0, and asks for his replacements.
curl -s "$url/scripts/$id/sets/latest/replacements?held=0&format=text" -H "Authorization: Bearer $gus"
kill $server
```

Gus gets a cover and a new page 1, each followed by a form feed. The cover ends by listing the sheets
of each colour in the whole copy, so that he can check his binder.

```text
Tide
Blue 2027-01-08, for a copy of White 2027-01-07
Remove: 1
Insert: 1
Blue: 1
      Blue 2027-01-08                                            1.

1     INT. HUT - DAY

      Hail on the roof.                                             *

                            MARA
                      (quietly)
                Come in.

1A    EXT. SHORE - NIGHT                                            *
```

## Routes
`POST /join` and `POST /login` take a `name` and a `password`, and return the member's `id` and a
`token`. `POST /logout` ends that token. Whoever creates a script is its `coordinator`, and can appoint
more of those, or a `writer`, an `assistant_director` or `crew`.

| Route | Who | What it does |
|-|-|-|
| `POST /scripts` | Any member, with `Create-Key` if the server has one | Numbers and locks `{title, scenes}` as revision 0 |
| `GET /scripts` | Any member | Lists the scripts that they're on |
| `GET /scripts/:id` | Anyone on it, but not `crew` once it has a set | The revision, and the scenes with their paragraphs' ids |
| `GET /scripts/:id/pages` | The same | A whole copy of the latest revision |
| `GET /scripts/:id/replacements?held=N` | The same | The pages to `remove`, those to `insert` afterward, and the `order` of them all |
| `GET /scripts/:id/omitted/:scene` | All but `crew` | An omitted scene's `{heading, paragraphs}`, to send in an `add_scene` |
| `POST /scripts/:id/title` | Coordinator | Renames the script to `{title}`, which makes no revision. The reply has the same fields as an upload's |
| `POST /scripts/:id/edits` | See below | Merges `{base, changes}`, where `base` is the revision that its author read |
| `GET /scripts/:id/clashes` | All but `crew` | The changes that are waiting, each beside the `current` text. `?status=` can be `accepted` or `rejected` |
| `POST /scripts/:id/clashes/:clash/accept` | Coordinator | Merges the change. Send `{base}`, and `content` to reword a rewrite |
| `POST /scripts/:id/clashes/:clash/reject` | Coordinator | Turns the change down |
| `POST /scripts/:id/sets` | Coordinator | Releases `{revision, date}` as the next set. The reply has the page numbers to `remove` and `insert`, and how many clashes are `waiting` |
| `GET /scripts/:id/sets` | Anyone on it | Lists all of its sets, oldest first |
| `GET /scripts/:id/sets/:set/pages` | Anyone on it | The whole copy as it stood then. `:set` is a number or `latest` |
| `GET /scripts/:id/sets/:set/replacements?held=N` | Anyone on it | The `remove`, `insert` and `order` that turn set N's copy into that set's |
| `GET /scripts/:id/crew` | Anyone on it | Lists the crew |
| `POST /scripts/:id/crew` | Coordinator | Appoints `{name, role}` or `{member, role}`, or changes their role |
| `DELETE /scripts/:id/crew/:member` | Coordinator | Takes someone off the script |

Lists of scripts and clashes take a `limit` of 1 to 200, and an earlier reply's `next` as `from`. A
reply holds fewer than `limit` if they're large, so go on until there's no `next`. Send an
`Idempotency-Key` header to make a write safe to retry. NOTES.md has the finer rules.

### Appointing people
Nobody checks who owns an email address, so a name with an @ after its first character can't be
appointed by name, and gets 422 `member_id_needed`. Ask that person for their `id`, and send it as
`member`. A name or an id that nobody has gets 422 `unknown_member`.

### Editing
A paragraph's `kind` is `action`, `dialogue` or `transition`, or `heading` to rewrite a heading. Its
texts may have the direction marks that Hebrew and Arabic use (U+200E, U+200F and U+061C), but no other
control character. A coordinator may send any type of change:

| `type` | Fields | Who else |
|-|-|-|
| `rewrite` | `paragraph`, `content` | Writer |
| `insert` | `after` (a paragraph's id), `paragraphs` | Writer |
| `cut` | `paragraph` | Writer |
| `add_scene` | `after` (a scene's number, or `"start"`), `scene` | Assistant director |
| `omit_scene` | `scene` (its number) | Assistant director |

The reply says whether each change was `merged`, left the script `unchanged`, or is `waiting` because
it clashed. Take a new paragraph's id or a new scene's number from that reply, since someone else may
get the next one first.

An omitted scene's words are kept as they read just before it was omitted, leaving out cut paragraphs.
Asking for those of a scene that's unknown or isn't omitted gets 404. A scene that's too large for one
edit has to be added back in parts.

Every accepted and rejected clash is kept for good, as it was sent. Only a coordinator can add to
them, so they have no limit. They take none of the room for waiting clashes, and no edit or settlement
is refused for their number or size. Like all of the data, they're held in the server's memory.

### Pages and sets
Until a script has a set, everyone on it reads each edit at once. After that, `crew` reads only sets,
and gets 403 `sets_only` for the draft.

Pages are JSON, or plain text with `format=text`. A line's `changed_in` is its mark, or 0 if it has
none. In the draft, a mark is a revision, and prints as `*3` for revision 3. In a set, it's a set's
number. It prints as `*` if that's the sheet's own set, and as `(1)` if it's set 1 on a later sheet.

A cover has the title that its set went out with, so a reprint never changes. After a rename, the
new title is in everyone's list at once, and on covers from the next set on. A rename isn't enough
for a release by itself.

| A set is refused with | If |
|-|-|
| 409 `stale_base` or 422 `unknown_revision` | `revision` is before or after the latest |
| 422 `too_many_sets` | The script has 200 |
| 409 `nothing_to_release` | No sheet would be removed or inserted |
| 422 `unknown_set` | Its replacements are asked for with a later set as `held` |

## Memory
**Released sheets and omitted scenes' words stay in memory for good, with no quota.** If they fill the
server's memory, every production's writes get 507.

A set takes room only for the sheets that it issues, and **each issued sheet costs roughly 6 KB.** As a
measured example, 200 sets that each reissued all 2,500 pages of a script of short speeches made
500,000 sheets, and the server took 3.0 GB. That isn't a ceiling, since a sheet with more text costs
more. One that's full of action took about 9 KB, and one that's padded with characters that take no
column took 300 KB.

Omitted words cost at least their own size. Omitting 188 MB of long paragraphs took about 200 MB.

## Limits
NOTES.md has the limits on sizes. These are deliberate too:
- A member can't refuse an appointment, and only a coordinator can leave a script. Once they're taken
  off any script, or their role changes, their retry of an earlier write gets 409 `already_done`.
- Names that only look alike, such as `kim` with a Cyrillic і, are different members.
- A member can't change their password or end their other sessions. After a leak, take them off.
- Cutting or omitting makes no room in a script that has 20,000 paragraphs.
- Text that a rewrite replaces or a cut removes isn't kept, unless it's in a set or a clash.
- A move is a cut and an insertion. Two edits that move the same paragraph leave it printed twice,
  with no clash. If it's moved to a scene that has just been omitted, only the cut merges.
- Text that's added and cut between two sets leaves a mark, and can make a sheet that says PAGE OMITTED.
- Text that can't be seen, such as a zero-width space, is allowed, and can make a sheet look blank.

## Older builds
This build opens the data that older builds saved. **Take a backup before you upgrade, if you may want
to go back,** because an older build refuses data that uses something it lacks.

| A build from before | Refuses the data once |
|-|-|
| Sets | Any set is released |
| Renaming | A script that has a set is renamed |
| Omitted words were kept | Any omitted scene's words are kept |
| Direction marks were allowed | Any text has one |

Data from an older build can also differ in these ways:
- A script that was saved before there were sets starts with none.
- A scene that was omitted before words were kept has none to give back, and gets 404.
- A set that an older build released stays as it went out, and may lack the mark of a cut or a repeated
  line. Later sets show that mark once its locked page changes again.
- A sheet that an older build left blank after a cut stays blank in the draft until an edit touches its
  locked page. In a set, it says PAGE OMITTED.

## What's proved, and what's only tested
A rule that's **proved** holds for every input, and `stet prove --thorough` confirms it. A rule that's
**checked on every write** is tested by the running server before it saves anything. A rule that's
**only tested** holds in the cases that `stet test --thorough --scripts` tries.

### Proved
The proofs are mostly about the code that works on a script in memory. Loading and saving a script,
labeling and ordering its pages, and writing the reply are only tested. The proofs don't rule out a
panic, which fails its request and saves nothing. The folder src/promises has the main ones.

**Merging**
- Each change that's reported as merged is in the script, and nothing else is added or changed.
- A paragraph that has changed since the edit's base is never overwritten.
- A change waits only if what it replaces has changed since the base, or its scene has been omitted.
  Otherwise, an edit of one valid change that makes a difference is merged. It's only tested that a
  clashing change does wait and is kept for the coordinator, and which changes are refused or `unchanged`.
- An insertion or a new scene goes directly after what it names, or after what the same edit last added
  there. So all that one edit adds at one place reads in the order that it was sent.

**Numbers and order**
- A new script has the uploaded text in order, with its scenes numbered from 1. That its pages are
  numbered from 1 is checked when it's saved.
- A merge never moves a paragraph to another locked page or scene.
- A script that was in order still is after a merge. Each paragraph is read once, the old ones keep
  their order, a scene's paragraphs stay together, and locked pages never run backward.
- An omission takes the whole scene, whose page then says OMITTED beside its number. A merge never
  changes what's omitted.
- A new scene never gets a number that the script already has. Which number it gets is only tested.

**The draft's pages**
- Every page of a new script is printed. After a merge, the pages that it touched are printed again,
  and the others are still right.
- A locked page and its lettered pages have each of that page's paragraphs once, whole and in order,
  and no other page's text. This starts from paragraphs that have been wrapped into lines. The wrapping,
  and where sheets break, are only tested.
- Each sheet that's printed has a line of text or a scene's placeholder, or else says PAGE OMITTED.
  That wrapping has left no line empty is checked each time that a paragraph is printed.
- However old a copy is, its replacements remove exactly its outdated sheets, and insert exactly the
  current ones that it lacks.
- However many edits a reader has missed, each line of a paragraph either has a mark later than their
  revision, or is in their copy of that locked page. A paragraph that has lost lines has a marked line,
  and one that's cut or omitted leaves a mark in its place. It's only tested that unchanged lines aren't
  marked, and which line is marked beside those that were dropped.

**Sets**
- A set's copy has the draft's sheets and no others, with the same words and scene numbers, except that
  a blank one says PAGE OMITTED.
- The replacements between two sets' copies turn one into the other, and include no sheet that the
  reader has. Rebuilding a copy from its saved sheets, the colours, and refusing a release are only
  tested.
- If a locked page and its lettered pages read as they did in the last set, they stay as they were.
  Otherwise each of them is issued if it's new, reads differently, or would give a line a later mark
  than that place has in the last set's copy, as after a cut or a repeat. No other sheet is issued.
- A sheet that's issued has all of the draft's marks, each turned from a revision into a set.
- However many sets a reader has missed, each locked page is either just as they have it, or reads as
  the draft did at one of those sets. In that case, wherever that draft marked a change made since
  their set, the page has a mark later than their set, cuts and repeats included. This takes the
  draft's marks as given, and it's only tested that the two proofs about marks fit together.
- A rename changes no stored page, paragraph or mark, in the draft or in a set. Which title each reply
  shows is only tested.

**Access**
- A script's stored text is opened only for someone who's on it, or for the checks below. This trusts
  sign-in to say who is calling.
- The code that loads the draft refuses `crew` once the script has a set, and the code that loads an
  omitted scene's words always does. It's only tested that every route uses that code, and who can list
  a script's people. So is the rest of what each role may do, apart from the checks below.

### Checked on every write
If a write would break one of these rules, nothing is saved. They're in src/store_rules.
- Paragraphs keep their pages and scenes, scene numbers are unique, and omitted scenes stay omitted.
- The reading order holds each paragraph once, scenes stay together and are omitted whole, and pages
  count up from 1.
- Pages and paragraphs change only in a new revision.
- `crew` can't change the script. Only a coordinator settles a clash, changes who is on the script,
  releases a set or changes the title.
- No clash is ever removed or has its text changed, and the waiting ones stay within their limits.
- A released set and its sheets are never changed, added to or removed. A new set is of the latest
  revision, and is one of at most 200.
- A rename makes no revision, and no write changes the title of a released set.
- An omission keeps exactly what each of its paragraphs said, and those words are never changed or
  removed.

### Only tested
These tests run the whole server, and most are in src/server_tests.
- The service is compared with a plain model, which is a second, simpler version of it, on edits of
  several changes to every kind of paragraph. Each receipt, refusal, page break, line and mark has to
  match, and so do each omitted scene's words.
- Sets are compared with a plain model that keeps every copy whole, with renames between the sets. Each
  set's copy is brought up to each later one.
- No reply gives away a script to a stranger, or a waiting clash or unreleased text to `crew`.
- Any member can be appointed, and an email address as a name appoints nobody.
- A text may have only the characters that are allowed, and a direction mark takes no column.
- An upload needs `CREATE_KEY` if it's set, and the key is in no reply, log line or saved data.
- Edits, releases and renames are tried at the same time, and with crashes, power loss and a full disk.
- The largest script is run through the built server.

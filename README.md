# Locked Script Revision Pages

An HTTP service that merges edits to a shooting script while its scene and page numbers stay fixed,
and issues only the replacement pages that each reader needs. A coordinator releases them to the crew
in coloured, dated sets.

## Running it
`stet build` writes the server to tmp/main. It listens on `HOST` and `PORT` (127.0.0.1 and 8080),
and keeps its data in the folder `DATA` (data/).

**Set `CREATE_KEY` on any server that strangers can reach.** Anyone can sign up, and without it any
member can upload scripts until the server is full and no production can save an edit. When it's set,
`POST /scripts` also needs the header `Create-Key` with exactly that value, or it gets 403
`create_key_needed`. No other route needs it. Make it long and random, since guesses aren't limited.
The server doesn't start if it's empty, or has a control character or a space at either end.

While it runs without a key, try this:

```sh
url=http://127.0.0.1:8080
field() { python3 -c "import json, sys; print(json.load(sys.stdin)['$1'])"; }
post() { curl -s "$url$1" -H "Authorization: Bearer $token" -H 'Content-Type: application/json' -d "$2"; }

token=$(curl -s $url/join -d 'name=cora&password=a+long+password' | field token)

# Lock a script. Its paragraphs get the ids 0 (the heading), 1 and 2.
id=$(post /scripts '{"title": "Tide", "scenes": [{"heading": "INT. HUT - DAY", "paragraphs": [
  {"kind": "action", "text": "Rain on the roof."},
  {"kind": "dialogue", "speaker": "MARA", "parenthetical": "quietly", "text": "Come in."}]}]}' | field id)

# Edit it, starting from revision 0.
post /scripts/$id/edits '{"base": 0, "changes": [
  {"type": "rewrite", "paragraph": 1, "content": {"kind": "action", "text": "Hail on the roof."}},
  {"type": "add_scene", "after": "1", "scene": {"heading": "EXT. SHORE - NIGHT"}}]}'

# Get the pages for someone who holds revision 0.
curl -s "$url/scripts/$id/replacements?held=0&format=text" -H "Authorization: Bearer $token"
```
```text
Revision 1, for a copy of revision 0
Remove: 1
Insert: 1

      Revision 1                                                 1.

1     INT. HUT - DAY

      Hail on the roof.                                             *1

                            MARA
                      (quietly)
                Come in.

1A    EXT. SHORE - NIGHT                                            *1
```

## Routes
`POST /join` and `POST /login` take a `name` and a `password`, and return the member's `id` and a
`token`. `POST /logout` ends that token. Whoever creates a script is its `coordinator`, and can appoint
more of those, or a `writer`, an `assistant_director` or `crew`.

Nobody checks who owns an email address, so a name with an @ after its first character can't be
appointed by name, and gets 422 `member_id_needed`. Ask that person for their `id`, and send it as
`member`. A name or an id that nobody has gets 422 `unknown_member`.

| Route | Who | What it does |
|-|-|-|
| `POST /scripts` | Any member, with `Create-Key` if the server has one | Numbers and locks `{title, scenes}` as revision 0 |
| `GET /scripts` | Any member | Lists the scripts that they're on |
| `GET /scripts/:id` | Anyone on it, but not `crew` once it has a set | The revision, and the scenes with their paragraphs' ids |
| `GET /scripts/:id/pages` | The same | A whole copy of the latest revision |
| `GET /scripts/:id/replacements?held=N` | The same | The pages to `remove`, those to `insert` afterward, and the `order` of them all |
| `GET /scripts/:id/omitted/:scene` | All but `crew` | An omitted scene's `{heading, paragraphs}`, to send in an `add_scene` |
| `POST /scripts/:id/title` | Coordinator | Renames the script to `{title}`, which makes no revision. The reply has the same fields as an upload's |
| `POST /scripts/:id/edits` | See below | Merges `{base, changes}`, where `base` is the revision that its author read |
| `GET /scripts/:id/clashes` | All but `crew` | The changes that are waiting, each beside the `current` text. `?status=` can be `accepted` or `rejected` |
| `POST /scripts/:id/clashes/:clash/accept` | Coordinator | Merges the change. Send `{base}`, and `content` to reword a rewrite |
| `POST /scripts/:id/clashes/:clash/reject` | Coordinator | Turns the change down |
| `POST /scripts/:id/sets` | Coordinator | Releases `{revision, date}` as the next set. The reply has the page numbers to `remove` and `insert`, and how many clashes are `waiting` |
| `GET /scripts/:id/sets` | Anyone on it | Lists all of its sets, oldest first |
| `GET /scripts/:id/sets/:set/pages` | Anyone on it | The whole copy as it stood then. `:set` is a number or `latest` |
| `GET /scripts/:id/sets/:set/replacements?held=N` | Anyone on it | The `remove`, `insert` and `order` that turn set N's copy into that set's |
| `GET /scripts/:id/crew` | Anyone on it | Lists the crew |
| `POST /scripts/:id/crew` | Coordinator | Appoints `{name, role}` or `{member, role}`, or changes their role |
| `DELETE /scripts/:id/crew/:member` | Coordinator | Takes someone off the script |

Pages are JSON, or plain text with `format=text`. A line's `changed_in` is its mark, which prints as
`*3` for revision 3. Lists of scripts and clashes take a `limit`, and an earlier reply's `next` as
`from`. A reply holds fewer than `limit` if they're large, so go on until there's no `next`.
Send an `Idempotency-Key` header to make a write safe to retry.

A paragraph's `kind` is `action`, `dialogue` or `transition`, or `heading` to rewrite a heading. Its
texts may have the direction marks U+200E, U+200F and U+061C, but no other control character. A
coordinator may send any type of change:

| `type` | Fields | Who else |
|-|-|-|
| `rewrite` | `paragraph`, `content` | Writer |
| `insert` | `after` (a paragraph's id), `paragraphs` | Writer |
| `cut` | `paragraph` | Writer |
| `add_scene` | `after` (a scene's number, or `"start"`), `scene` | Assistant director |
| `omit_scene` | `scene` (its number) | Assistant director |

The reply says whether each change was `merged`, left the script `unchanged`, or is `waiting` because
it clashed. Take a new paragraph's id or a new scene's number from that reply, since someone else may
get the next one first. NOTES.md has the finer rules and the limits.

An omitted scene's words are kept as they read just before it was omitted, leaving out cut paragraphs.
A scene that's unknown or isn't omitted gets 404, and so does one that was omitted by a build that
didn't keep words. Such a build refuses the data once any are kept, or once a text has a direction
mark, so take a backup first if you may go back. A scene that's too large for one edit has to be added
back in parts.

Every accepted and rejected clash is kept for good, as it was sent. Only a coordinator can add to
them, so they have no limit. They take none of the room for waiting clashes, and no edit or settlement
is refused for their number or size. Like all of the data, they're held in the server's memory.

## Sets
Until a script has a set, everyone on it reads each edit at once. After that, `crew` reads only sets,
and gets 403 `sets_only` for the draft. Set 0 is White and has every sheet. Blue, Pink and the rest
issue only the sheets that have changed. To go on from the example above:

```sh
post /scripts/$id/sets '{"revision": 1, "date": "2027-01-07"}'
post /scripts/$id/edits '{"base": 1, "changes": [{"type": "omit_scene", "scene": "1A"}]}'
post /scripts/$id/sets '{"revision": 2, "date": "2027-01-08"}'
curl -s "$url/scripts/$id/sets/latest/replacements?held=0&format=text" -H "Authorization: Bearer $token"
```
```text
Tide
Blue 2027-01-08, for a copy of White 2027-01-07
Remove: 1
Insert: 1
Blue: 1

      Blue 2027-01-08                                            1.

1     INT. HUT - DAY

      Hail on the roof.

                            MARA
                      (quietly)
                Come in.

1A    OMITTED                                                       *
```

The cover ends with the sheets of each colour in the whole copy, to check a binder by. In a set, a
line's `changed_in` is a set's number. It prints as `*` if that's the sheet's own set, and as `(1)`
if it's set 1 on a later sheet.

A cover has the title that its set went out with, so a reprint never changes. After a rename, the
new title is in everyone's list at once, and on covers from the next set on. A rename isn't enough
for a release by itself.

| A set is refused with | If |
|-|-|
| 409 `stale_base` or 422 `unknown_revision` | `revision` is before or after the latest |
| 422 `too_many_sets` | The script has 200 |
| 409 `nothing_to_release` | No sheet would be removed or inserted |
| 422 `unknown_set` | Its replacements are asked for with a later set as `held` |

Scripts that were saved before there were sets start with none. Once any set is released, a build from
before then refuses the data, so take a backup first if you may go back. The same goes for a build from
before renaming, once a script that has a set is renamed.

A sheet whose words are the same is reissued if it would show a later mark, as on a cut or a repeated
line, and something else on its locked page or their lettered pages has changed. Sets that an older
build released stay as they went out, and may lack such a mark. Later sets show it once that locked
page changes again.

## Memory
**Released sheets and omitted scenes' words stay in memory for good, with no quota.** If they fill the
server's memory, every production's writes get 507.

A set takes room only for the sheets that it issues, and **each issued sheet costs roughly 6 KB.** As a
measured example, 200 sets that each reissued all 2,500 pages of a script of short speeches made
500,000 sheets, and the server took 3.0 GB. That isn't a ceiling, since a sheet with more text costs
more. One that's full of action took about 9 KB, and one that's padded with characters that take no
column took 300 KB.

Omitted words cost at least their own size. Omitting 188 MB of long paragraphs took about 200 MB.

## Limits
NOTES.md has the limits on sizes. These are deliberate too:
- A member can't refuse an appointment, and only a coordinator can leave a script. Once they're taken
  off any script, or their role changes, their retry of an earlier write gets 409 `already_done`.
- Names that only look alike, such as `kim` with a Cyrillic і, are different members.
- A member can't change their password or end their other sessions. After a leak, take them off.
- Cutting or omitting makes no room in a script that has 20,000 paragraphs.
- Text that a rewrite replaces or a cut removes isn't kept, unless it's in a set or a clash.
- A move is a cut and an insertion. Two edits that move the same paragraph leave it printed twice,
  with no clash. If it's moved to a scene that has just been omitted, only the cut merges.
- Text that's added and cut between two sets leaves a mark, and can make a sheet that says PAGE OMITTED.
- Text that can't be seen, such as a zero-width space, is allowed, and can make a sheet look blank.

## What's proved, and what's only tested
**Proved,** of the code that works on a script in memory. Loading and saving its rows, labeling and
ordering the pages, and writing the reply are only tested. src/promises.stet joins the main claims.
- **Swapping.** After any history of printed pages, the swap for an older copy removes exactly its
  outdated pages, and inserts exactly the current ones that it lacks.
- **Printing.** Locking keeps the uploaded text in order, and issues every page. After a merge, every
  touched page is reprinted, and the others are still right. A locked page and its lettered pages
  have each of its paragraphs once, whole and in order, and no other page's text. Each sheet that's
  printed has a row of text or a scene's placeholder, or else says PAGE OMITTED. That starts from a
  paragraph's wrapped rows. Wrapping, and where sheets break, are only tested.
- **Order.** A merge never moves a paragraph to another locked page or scene. If a script was in
  order, it still is: each paragraph is read once, the old ones keep their order, a scene's
  paragraphs stay together, and locked pages never run backward. A new script's scenes are numbered
  from 1. That its pages are too is checked when it's saved.
- **Merging.** Each change that's reported as merged is in the merged script, and nothing else is added
  or changed. A paragraph that has changed since the edit's base is never overwritten. A change waits
  only if what it replaces has changed since then, or its scene has been omitted. Otherwise an edit of
  one valid change is merged, if it makes a difference. That a clashing change does wait and is kept
  for the coordinator, and which other changes are refused or `unchanged`, are only tested.
- **Additions.** An insertion or a new scene goes directly after what it names, or after the one that
  its edit last added there. All that one edit adds at one place reads in the order that it was sent
  (src/sequence.stet).
- **Scenes.** A merged omission omits its whole scene, whose page then says OMITTED with its number.
  A merge never changes what's omitted, and never gives a new scene a number that the script has.
  Which number it gets is only tested.
- **Marks.** However many edits a reader has missed, each line of a paragraph is marked above their
  revision, or else their copy of that locked page has it. A paragraph that has lost rows has a
  marked row, and one that's cut or omitted leaves a mark in its place. That unchanged lines aren't
  marked, and which row is marked beside dropped ones, are only tested.
- **Sets.** A set's copy has the script's sheets and no others, with the same words and scene numbers,
  except that a blank one says PAGE OMITTED. The swap between any two copies turns one into the other,
  and sends no sheet that the reader has. Rebuilding a copy from its saved sheets, colours and refusing
  a release are only tested.
- **Which sheets a set issues.** If a locked page and its lettered pages read as they did in the last
  set, they stay as they were. Otherwise each is issued if it's new, reads differently or would give a
  line a later mark than its place has in the last set's copy. No other sheet is issued.
- **Marks in sets.** A sheet that's issued has all of its marks from the draft, turned into sets.
  However many sets I've missed, each locked page is just as I have it, or else reads as the draft did
  at one of those sets, and has a later mark than my set wherever that draft had one made since. That
  includes cuts and repeats (src/set_rules.stet). Joining this to the draft's own marks, above, is
  only tested.
- **Renaming.** A rename changes no stored page, paragraph or mark, in the draft or in a set. That it's
  a coordinator's and makes no revision is checked on every write. Which title each reply shows is only
  tested.
- **Access.** A script's stored text is opened only for someone who's on it, or for the store's own
  checks. This trusts sign-in. Loading the draft refuses `crew` once the script has a set, and loading
  an omitted scene's words always does. That every route gets them that way, and who can list a
  script's people, are only tested. So is the rest of what each role may do, apart from the checks
  below.

The proofs cover the calls that return. A panic fails its request, and saves nothing.

**Checked on every write,** which saves nothing if one fails: paragraphs keep their pages and scenes,
the reading order holds each paragraph once, scenes stay together and are omitted whole, pages count
up from 1, scene numbers are unique, omitted scenes stay omitted, pages and paragraphs change only in
a new revision, `crew` can't change the script, only a coordinator settles a clash or changes the
crew, no clash is ever removed or has its text changed, and a script's waiting clashes stay within
their limits. A released set and its sheets are never changed, added to or removed, and a new set is a
coordinator's, of the latest revision, and one of at most 200. Only a coordinator changes a title.
That write can't change the script's revision, and no write changes the title of a released set. An
omission keeps exactly what each of its paragraphs said, and those words are never changed or removed.

**Only tested**
- The whole service against a plain model, on edits of several changes to every kind of paragraph.
  Each receipt, refusal, page break, line and mark has to match, and each omitted scene's words.
- Sets against a plain model that keeps every copy whole, with a swap from each set to each later one,
  and renames between them.
- That no reply gives away a script to a stranger, or a waiting clash or unreleased text to `crew`.
- That any member can be appointed, and that an email address as a name appoints nobody.
- Which characters a text may have, and that a direction mark takes no column.
- That an upload needs `CREATE_KEY`, and that the key is in no reply, log line or saved data.
- Edits, releases and renames at the same time; crashes, power loss and a full disk; and the largest
  script, on the built server.

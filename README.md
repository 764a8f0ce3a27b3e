# Locked Script Revision Pages

An HTTP service that merges edits to a shooting script while its scene and page numbers stay fixed,
and issues only the replacement pages that each reader needs.

## Running it
`stet build` writes the server to tmp/main. It listens on `HOST` and `PORT` (127.0.0.1 and 8080),
and keeps its data in the folder `DATA` (data/).

**Set `CREATE_KEY` on any server that strangers can reach.** Anyone can sign up, and without it any
member can upload scripts until the server is full and no production can save an edit. When it's set,
`POST /scripts` also needs the header `Create-Key` with exactly that value, or it gets 403
`create_key_needed`. No other route needs it. Make it long and random, since guesses aren't limited.
The server doesn't start if it's empty, or has a control character or a space at either end.

While it runs without a key, try this:

```sh
url=http://127.0.0.1:8080
field() { python3 -c "import json, sys; print(json.load(sys.stdin)['$1'])"; }
post() { curl -s "$url$1" -H "Authorization: Bearer $token" -H 'Content-Type: application/json' -d "$2"; }

token=$(curl -s $url/join -d 'name=cora&password=a+long+password' | field token)

# Lock a script. Its paragraphs get the ids 0 (the heading), 1 and 2.
id=$(post /scripts '{"title": "Tide", "scenes": [{"heading": "INT. HUT - DAY", "paragraphs": [
  {"kind": "action", "text": "Rain on the roof."},
  {"kind": "dialogue", "speaker": "MARA", "parenthetical": "quietly", "text": "Come in."}]}]}' | field id)

# Edit it, starting from revision 0.
post /scripts/$id/edits '{"base": 0, "changes": [
  {"type": "rewrite", "paragraph": 1, "content": {"kind": "action", "text": "Hail on the roof."}},
  {"type": "add_scene", "after": "1", "scene": {"heading": "EXT. SHORE - NIGHT"}}]}'

# Get the pages for someone who holds revision 0.
curl -s "$url/scripts/$id/replacements?held=0&format=text" -H "Authorization: Bearer $token"
```
```text
Revision 1, for a copy of revision 0
Remove: 1
Insert: 1

      Revision 1                                                 1.

1     INT. HUT - DAY

      Hail on the roof.                                             *1

                            MARA
                      (quietly)
                Come in.

1A    EXT. SHORE - NIGHT                                            *1
```

## Routes
`POST /join` and `POST /login` take a `name` and a `password`, and return a token. `POST /logout`
ends it. Whoever creates a script is its `coordinator`, and can appoint more of those, or a `writer`,
an `assistant_director` or `crew`.

| Route | Who | What it does |
|-|-|-|
| `POST /scripts` | Any member, with `Create-Key` if the server has one | Numbers and locks `{title, scenes}` as revision 0 |
| `GET /scripts` | Any member | Lists the scripts that they're on |
| `GET /scripts/:id` | Anyone on it | The revision, and the scenes with their paragraphs' ids |
| `GET /scripts/:id/pages` | Anyone on it | A whole copy |
| `GET /scripts/:id/replacements?held=N` | Anyone on it | The pages to `remove`, those to `insert` afterward, and the `order` of them all |
| `POST /scripts/:id/edits` | See below | Merges `{base, changes}`, where `base` is the revision that its author read |
| `GET /scripts/:id/clashes` | All but `crew` | The changes that are waiting, each beside the `current` text. `?status=` can be `accepted` or `rejected` |
| `POST /scripts/:id/clashes/:clash/accept` | Coordinator | Merges the change. Send `{base}`, and `content` to reword a rewrite |
| `POST /scripts/:id/clashes/:clash/reject` | Coordinator | Turns the change down |
| `GET /scripts/:id/crew` | Anyone on it | Lists the crew |
| `POST /scripts/:id/crew` | Coordinator | Appoints `{name, role}`, or changes their role |
| `DELETE /scripts/:id/crew/:member` | Coordinator | Takes someone off the script |

Pages are JSON, or plain text with `format=text`. A line's `changed_in` is its mark, which prints as
`*3` for revision 3. Lists of scripts and clashes take a `limit`, and an earlier reply's `next` as
`from`. A reply holds fewer than `limit` if they're large, so go on until there's no `next`.
Send an `Idempotency-Key` header to make a write safe to retry.

A paragraph's `kind` is `action`, `dialogue` or `transition`, or `heading` to rewrite a heading. A
coordinator may send any type of change:

| `type` | Fields | Who else |
|-|-|-|
| `rewrite` | `paragraph`, `content` | Writer |
| `insert` | `after` (a paragraph's id), `paragraphs` | Writer |
| `cut` | `paragraph` | Writer |
| `add_scene` | `after` (a scene's number, or `"start"`), `scene` | Assistant director |
| `omit_scene` | `scene` (its number) | Assistant director |

The reply says whether each change was `merged`, left the script `unchanged`, or is `waiting` because
it clashed. Take a new paragraph's id or a new scene's number from that reply, since someone else may
get the next one first. NOTES.md has the finer rules and the limits.

Every accepted and rejected clash is kept for good, as it was sent. Only a coordinator can add to
them, so they have no limit. They take none of the room for waiting clashes, and no edit or settlement
is refused for their number or size. Like all of the data, they're held in the server's memory.

## What's proved, and what's only tested
**Proved,** of the code that works on a script in memory. Loading and saving its rows, labeling and
ordering the pages, and writing the reply are only tested. src/promises.stet joins the main claims.
- **Swapping.** After any history of printed pages, the swap for an older copy removes exactly its
  outdated pages, and inserts exactly the current ones that it lacks.
- **Printing.** Locking keeps the uploaded text in order, and issues every page. After a merge, every
  touched page is reprinted, and the others are still right. A locked page and its lettered pages
  have each of its paragraphs once, whole and in order, and no other page's text. Each sheet that's
  printed has a row of text or a scene's placeholder, or else says PAGE OMITTED. That starts from a
  paragraph's wrapped rows. Wrapping, and where sheets break, are only tested.
- **Order.** A merge never moves a paragraph to another locked page or scene. If a script was in
  order, it still is: each paragraph is read once, the old ones keep their order, a scene's
  paragraphs stay together, and locked pages never run backward. A new script's scenes are numbered
  from 1. That its pages are too is checked when it's saved.
- **Merging.** Each change that's reported as merged is in the merged script. No other paragraph is
  added or changed, and nor is one that has changed since the edit's base. A change waits only if
  what it replaces has changed since then, or its scene has been omitted. Otherwise an edit of one
  valid change is merged, if it makes a difference. Which other changes are refused or `unchanged`,
  and keeping a clash for the coordinator, are only tested.
- **Additions.** An insertion or a new scene goes directly after what it names, or after the one that
  its edit last added there. All that one edit adds at one place reads in the order that it was sent
  (src/sequence.stet).
- **Scenes.** A merged omission omits its whole scene, whose page then says OMITTED with its number.
  A merge never changes what's omitted, and never gives a new scene a number that the script has.
  Which number it gets is only tested.
- **Marks.** However many edits a reader has missed, each line of a paragraph is marked above their
  revision, or else their copy of that locked page has it. A paragraph that has lost rows has a
  marked row, and one that's cut or omitted leaves a mark in its place. That unchanged lines aren't
  marked, and which row is marked beside dropped ones, are only tested.
- **Access.** Stored text is opened only for someone on that script's crew, or by the checks below.
  This trusts sign-in. What each role may do is only tested, apart from those checks.

The proofs cover the calls that return. A panic fails its request, and saves nothing.

**Checked on every write,** which saves nothing if one fails: paragraphs keep their pages and scenes,
the reading order holds each paragraph once, scenes stay together and are omitted whole, pages count
up from 1, scene numbers are unique, omitted scenes stay omitted, pages and paragraphs change only in
a new revision, `crew` can't change the script, only a coordinator settles a clash or changes the
crew, no clash is ever removed or has its text changed, and a script's waiting clashes stay within
their limits.

**Only tested**
- The whole service against a plain model, on edits of several changes to every kind of paragraph.
  Each receipt, refusal, page break, line and mark has to match.
- That no reply gives away a script to a stranger, or a waiting clash to `crew`.
- That an upload needs `CREATE_KEY`, and that the key is in no reply, log line or saved data.
- Edits at the same time; crashes, power loss and a full disk; and the largest script, on the built
  server.

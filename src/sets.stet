// The routes that release pages to the crew in coloured, dated sets, and reprint what went out.
import error
import json { Json }
import time
import server/http { Created, Request, Response, SignedIn }
import server/verbs { Verbs }
import ./access
import ./api { CopyQuery, Format }
import ./archive
import ./numbering { colour_of, labels, SetNumber }
import ./printout
import ./release { Release, SetCopy }
import ./sheets { Line }
import ./state { database, max_sets }
import ./typeset { Revision }

pub fn add_routes(edit router: http.Router<Text>) {
  router.read("GET /scripts/:id/sets", list)
  router.read("GET /scripts/:id/sets/:set/pages", whole_copy)
  router.read("GET /scripts/:id/sets/:set/replacements", replacements)
  router.with(http.Options { cpu: 2s }, group => group.write("POST /scripts/:id/sets", create))
}

pub data SetView { set: SetNumber, colour: Text, date: time.Date, revision: Revision }
pub data Sets is Json { sets: List<SetView> }

fn list(caller: SignedIn<Text>, request: Request, id: Str) -> Sets {
  database.read(request, state => {
    releases = archive.load_releases(state, access.viewer_for(state, caller, id))
    Sets {
      sets: List.filled_by(releases.size, set => SetView {
        set,
        colour: colour_of(set),
        date: releases[set].date,
        revision: releases[set].revision,
      }),
    }
  })
}

// A path names a set by its number, or as "latest".
fn find_set(name: Str, releases: [Release]) -> SetNumber {
  named: Int? = if name == "latest" { releases.size - 1 } else { name.to_int() }
  set = error.found(named)
  _ = error.found(releases.get(set))
  set
}

pub data SheetView {
  number: Text,
  set: SetNumber,
  colour: Text,
  date: time.Date,
  lines: List<Line>,
}

fn sheet_views(sheets: SetCopy, releases: [Release]) -> List<SheetView> {
  sheets.map((number, sheet) => SheetView {
    number: number.label(),
    set: sheet.set,
    colour: colour_of(sheet.set),
    date: releases[sheet.set].date,
    lines: sheet.lines,
  })
}

pub data SetPages is Json { set: SetNumber, pages: List<SheetView> }

fn whole_copy(
  caller: SignedIn<Text>,
  request: Request,
  id: Str,
  set: Str,
  query: CopyQuery,
) -> Response {
  database.read(request, state => {
    viewer = access.viewer_for(state, caller, id)
    releases = archive.load_releases(state, viewer)
    wanted = find_set(set, releases)
    sheets = archive.load_copy(state, viewer, wanted)
    match query.format {
      :text => http.text(200, printout.of_set(sheets, releases))
      :json => http.json_of(200, SetPages { set: wanted, pages: sheet_views(sheets, releases) })
    }
  })
}

data SetSwapQuery is http.Query { held: SetNumber, format: Format = :json }

// `order` has every page's number, for collating the copy afterward.
pub data SetReplacements is Json {
  set: SetNumber,
  remove: List<Text>,
  insert: List<SheetView>,
  order: List<Text>,
}

fn replacements(
  caller: SignedIn<Text>,
  request: Request,
  id: Str,
  set: Str,
  query: SetSwapQuery,
) -> Response {
  database.read(request, state => {
    viewer = access.viewer_for(state, caller, id)
    releases = archive.load_releases(state, viewer)
    wanted = find_set(set, releases)
    if query.held > wanted {
      fail error.new(422, "the set that's held can't be after set {wanted}", code: "unknown_set")
    }

    sheets = archive.load_copy(state, viewer, wanted)
    swap = release.swap_between(archive.load_copy(state, viewer, query.held), sheets)
    match query.format {
      :text => {
        title = archive.title_of_set(state, viewer, wanted)
        http.text(200, printout.of_set_swap(title, swap, query.held, wanted, sheets, releases))
      }
      :json => http.json_of(200, SetReplacements {
        set: wanted,
        remove: swap.labels_to_remove(),
        insert: sheet_views(swap.insert, releases),
        order: labels(sheets.keys()),
      })
    }
  })
}

data NewSet is Json { revision: Revision, date: time.Date }

// `remove` and `insert` are for a copy of the last set, and `waiting` counts clashes.
pub data Released is Json {
  set: SetNumber,
  colour: Text,
  date: time.Date,
  revision: Revision,
  remove: List<Text>,
  insert: List<Text>,
  waiting: Int,
}

fn create(caller: SignedIn<Text>, request: Request, id: Str, new: NewSet) -> Response {
  NewSet { revision, date } = new
  database.write(request, caller, (state, _) => {
    viewer = access.viewer_for(state, caller, id)
    viewer.permit(:release_sets)
    check_is_latest(revision, archive.record(state, viewer).revision)

    earlier = archive.load_releases(state, viewer)
    set = earlier.size
    if set >= max_sets {
      fail error.new(422, "a script may have {max_sets} sets", code: "too_many_sets")
    }

    last = if set == 0 { SetCopy() } else { archive.load_copy(state, viewer, set - 1) }
    draft = release.draft_of(archive.load_binder(state, viewer))
    swap = release.swap_between(last, release.next_copy(last, draft, earlier))
    if swap.is_empty() {
      fail error.conflict("every page reads as it did in the last set", code: "nothing_to_release")
    }

    archive.save_set(edit state, viewer, set, Release { date, revision }, swap)
    Created(Released {
      set,
      colour: colour_of(set),
      date,
      revision,
      remove: swap.labels_to_remove(),
      insert: swap.labels_to_insert(),
      waiting: state.clashes.count_by(it => it.waiting, id),
    }).respond()
  })
}

// A coordinator names the revision that they've read, so that nothing goes out unseen.
fn check_is_latest(revision: Revision, latest: Revision) {
  api.check_reached(revision, latest)
  if revision < latest {
    fail error.conflict("the script has changed, and is at revision {latest}", code: "stale_base")
  }
}

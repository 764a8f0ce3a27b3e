// The routes that release pages to the crew in coloured, dated sets, and reprint what went out.
import error
import json { Json }
import time
import server/http { Created, Request, Response, SignedIn }
import server/verbs { Verbs }
import ./access
import ./archive
import ./numbering { colour_of, SetNumber }
import ./release { Release, SetCopy }
import ./state { database, max_sets }
import ./typeset { Revision }

pub fn add_routes(edit router: http.Router<Text>) {
  router.read("GET /scripts/:id/sets", list)
  router.with(http.Options { cpu: 2s }, group => group.write("POST /scripts/:id/sets", create))
}

pub data SetView { set: SetNumber, colour: Text, date: time.Date, revision: Revision }
pub data Sets is Json { sets: List<SetView> }

fn list(caller: SignedIn<Text>, request: Request, id: Str) -> Sets {
  database.read(request, state => {
    releases = archive.load_releases(state, access.viewer_for(state, caller, id))
    Sets {
      sets: List.filled_by(releases.size, set => SetView {
        set,
        colour: colour_of(set),
        date: releases[set].date,
        revision: releases[set].revision,
      }),
    }
  })
}

data NewSet is Json { revision: Revision, date: time.Date }

// `remove` and `insert` are for a copy of the last set, and `waiting` counts clashes.
pub data Released is Json {
  set: SetNumber,
  colour: Text,
  date: time.Date,
  revision: Revision,
  remove: List<Text>,
  insert: List<Text>,
  waiting: Int,
}

fn create(caller: SignedIn<Text>, request: Request, id: Str, new: NewSet) -> Response {
  NewSet { revision, date } = new
  database.write(request, caller, (state, _) => {
    viewer = access.viewer_for(state, caller, id)
    viewer.permit(:release_sets)
    check_is_latest(revision, archive.cover(state, viewer).revision)

    earlier = archive.load_releases(state, viewer)
    set = earlier.size
    if set >= max_sets {
      fail error.new(422, "a script may have {max_sets} sets", code: "too_many_sets")
    }

    last = if set == 0 { SetCopy() } else { archive.load_copy(state, viewer, set - 1) }
    draft = archive.load_binder(state, viewer).pages()
    swap = release.swap_between(last, release.next_copy(last, draft, earlier))
    if swap.remove.is_empty() and swap.insert.is_empty() {
      fail error.conflict("every page reads as it did in the last set", code: "nothing_to_release")
    }

    archive.save_set(edit state, viewer, set, Release { date, revision }, swap)
    Created(Released {
      set,
      colour: colour_of(set),
      date,
      revision,
      remove: swap.remove.map(number => number.label()),
      insert: swap.insert.map((number, _) => number.label()),
      waiting: state.clashes.count_by(it => it.waiting, id),
    }).respond()
  })
}

// A coordinator names the revision that they've read, so that nothing goes out unseen.
fn check_is_latest(revision: Revision, latest: Revision) {
  if revision < latest {
    fail error.conflict("the script has changed, and is at revision {latest}", code: "stale_base")
  }

  if revision > latest {
    fail error.new(422, "the latest revision is {latest}", code: "unknown_revision")
  }
}

// The routes that hand out pages.
import json { Json }
import server/http { Request, Response, SignedIn }
import server/verbs { Verbs }
import ./access
import ./api { CopyQuery, Format }
import ./archive
import ./binder { Page }
import ./numbering { labels, PageNumber }
import ./printout
import ./sheets { Line }
import ./state { database }
import ./typeset { Revision }

pub fn add_routes(edit router: http.Router<Text>) {
  router.read("GET /scripts/:id/pages", whole_copy)
  router.read("GET /scripts/:id/replacements", replacements)
}

pub data PageView is Json { number: Text, revision: Revision, lines: List<Line> }

fn page_views(pages: Map<PageNumber, Page>) -> List<PageView> {
  pages.map((number, page) => PageView {
    number: number.label(),
    revision: page.revision,
    lines: page.lines,
  })
}

pub data WholeCopy is Json { revision: Revision, pages: List<PageView> }

fn whole_copy(caller: SignedIn<Text>, request: Request, id: Str, query: CopyQuery) -> Response {
  database.read(request, state => {
    viewer = access.viewer_for(state, caller, id)
    revision = archive.record(state, viewer).revision
    pages = archive.load_binder(state, viewer).pages()
    match query.format {
      :text => http.text(200, printout.of_pages(pages))
      :json => http.json_of(200, WholeCopy { revision, pages: page_views(pages) })
    }
  })
}

data SwapQuery is http.Query { held: Revision, format: Format = :json }

// `order` has every page's number, for collating the copy afterward.
pub data Replacements is Json {
  revision: Revision,
  remove: List<Text>,
  insert: List<PageView>,
  order: List<Text>,
}

fn replacements(caller: SignedIn<Text>, request: Request, id: Str, query: SwapQuery) -> Response {
  database.read(request, state => {
    viewer = access.viewer_for(state, caller, id)
    binder = archive.load_binder(state, viewer)
    revision = archive.record(state, viewer).revision
    api.check_reached(query.held, revision)

    swap = binder.swap_for(query.held)
    match query.format {
      :text => http.text(200, printout.of_swap(swap, query.held, revision))
      :json => http.json_of(200, Replacements {
        revision,
        remove: swap.labels_to_remove(),
        insert: page_views(swap.insert),
        order: labels(binder.pages().keys()),
      })
    }
  })
}

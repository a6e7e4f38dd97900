// The routes that remove the files that the buyer has taken over.
import error
import json { Json }
import server/http { Request, Response }
import server/verbs { Verbs }
import ./access { Admin, Party }
import ./clearance { Progress }
import ./division
import ./handover
import ./paging { Page, Wanted }
import ./state { database, Removal }
import ./tags { FileId, Name }

// Other writers wait for a removal, so a large one takes several requests.
const batch_size = 1_000

pub fn add_routes(edit router: http.Router<Text>) {
  router.read("GET /removals", list_done)
  router.with(division.whole_store, group => {
    group.read("GET /removals/pending", list_pending)

    // A cycle can't be split, and the largest takes nearly all of the usual 30 s.
    group.with(http.Options { time_limit: 5m }, slow => {
      slow.write("POST /removals", remove_ready)
      slow.with(http.Options { max_body: 2 << 20 }, large => {
        large.write("POST /removals/by-deal", remove_by_deal)
      })
    })
  })
}

data Pending is Json { id: FileId, name: Text, progress: Progress }

fn list_pending(_: Admin, request: Request, wanted: Wanted) -> Page<Pending> {
  database.read(request, state => {
    survey = clearance.Survey(state)
    paging.page_of(state.files.all().page(wanted.from, wanted.limit, (id, file) => {
      Pending { id, name: file.name, progress: try survey.progress(state, id) }
    }))
  })
}

fn remove_ready(admin: Admin, request: Request, body: http.Body) -> Response {
  // Whatever else a request says may be meant to narrow it, and a removal can't be undone.
  is_blank = body.bytes.is_empty() or json.parse_object(body.bytes)?.json() == "\{}"
  error.check(
    is_blank and not request.target().has('?'),
    "This removes every ready file, so it takes no query or fields. See /removals/by-deal.",
    code: "unexpected_input",
  )

  database.write(request, admin, (state, tx) => {
    access.check_role(tx, :admin)
    http.json_of(200, clearance.remove_ready(edit state, tx, batch_size))
  })
}

type DealNames = List<Name> where 1 <= it.size <= 1_000, "must list 1 to 1,000 deals"
data ClosedDeals is Json { deals: DealNames }

fn remove_by_deal(admin: Admin, request: Request, closed: ClosedDeals) -> Response {
  database.write(request, admin, (state, tx) => {
    access.check_role(tx, :admin)
    deals = Set.of(closed.deals)
    if not division.current_sale(state).deals.has_all(deals) {
      fail error.conflict("The sale doesn't list one of those deals.", code: "not_in_sale")
    }

    http.json_of(200, clearance.remove_ready(edit state, tx, batch_size, :deals(deals)))
  })
}

data Removed is Json {
  id: FileId,
  name: Text,
  version: Int,
  manifest: Int,
  removed_by: Text,
  removed_at: Moment,
}

fn list_done(_: Party, request: Request, wanted: Wanted) -> Page<Removed> {
  database.read(request, state => {
    paging.page_of(state.removals.all().page(wanted.from, wanted.limit, (id, removal) => {
      Removal { manifest, removed_by, removed_at } = removal
      offer = handover.offer_in(state, manifest, id) else panic("a removed file was offered")
      Removed { id, name: offer.name, version: offer.version, manifest, removed_by, removed_at }
    }))
  })
}

// The routes that issue manifests, and by which the buyer takes delivery.
import error
import format
import json { Json }
import server/http { Created, Reply, Request, Response }
import server/verbs { Verbs }
import ./access { Admin, Party }
import ./handover
import ./paging { Page, Wanted }
import ./state { database, Manifest, Offer, State }
import ./tags { FileId }

// Other writers wait while a manifest is saved, so a large handover takes several.
const max_entries = 1_000

pub fn add_routes(edit router: http.Router<Text>) {
  router.write("POST /manifests", issue)
  router.read("GET /manifests", list)
  router.read("GET /manifests/:number", show)
}

data Summary is Json { number: Int, issued_at: Moment, entries: Int, has_more: Bool }

fn summary_of(state: State, number: Int, manifest: Manifest) -> Summary {
  entries = state.entries.count_under(number)
  Summary { number, issued_at: manifest.issued_at, entries, has_more: manifest.has_more }
}

fn issue(admin: Admin, request: Request) -> Response {
  database.write(request, admin, (state, tx) => {
    number = handover.issue_manifest(edit state, tx, max_entries)
    manifest = state.manifests.get(number) else panic("it has just been issued")
    Created(summary_of(state, number, manifest)).respond()
  })
}

fn list(_: Party, request: Request, wanted: Wanted) -> Page<Summary> {
  database.read(request, state => {
    rows = state.manifests.all()
    paging.page_of(
      rows.page(
        wanted.from,
        wanted.limit,
        (number, manifest) => summary_of(state, number, manifest),
      )
    )
  })
}

data OfferView is Json { id: FileId, offer: format.Flat<Offer> }

data ManifestView is Json {
  number: Int,
  issued_at: Moment,
  has_more: Bool,
  files: List<OfferView> = [],
  withdrawn: List<FileId> = [],
}

fn show(_: Party, request: Request, number: Int) -> ManifestView {
  database.read(request, state => {
    manifest = error.found(state.manifests.get(number))
    var view = ManifestView { number, issued_at: manifest.issued_at, has_more: manifest.has_more }
    for ((_, id), entry) in state.entries.all().under(number).to_list() {
      match entry {
        :offered(offer) => view.files.push(OfferView { id, offer: format.Flat { value: offer } })
        :withdrawn => view.withdrawn.push(id)
      }
    }

    view
  })
}

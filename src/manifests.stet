// The routes that issue manifests, and by which the buyer takes delivery.
import error
import json { Json }
import server/http { Created, Reply, Request, Response }
import server/verbs { Verbs }
import ./access { Admin, Buyer, Party }
import ./classes { Class }
import ./division
import ./downloads
import ./handover
import ./paging { Page, Wanted }
import ./state { database, Manifest, Offer, Receipt, State }
import ./tags { FileId }

// Other writers wait while a manifest is saved, so a large handover takes several.
const max_entries = 1_000

pub fn add_routes(edit router: http.Router<Text>) {
  router.read("GET /manifests", list)
  router.read("GET /manifests/:number", show)
  router.with(division.whole_store, group => {
    group.write("POST /manifests", issue)
    group.stream("GET /manifests/:number/files/:id", download)
  })

  router.with(http.Options { max_body: 1 << 20 }, group => {
    group.write("POST /manifests/:number/receipts", confirm)
  })
}

data Summary is Json { number: Int, issued_at: Moment, entries: Int, receipts: Int, has_more: Bool }

fn summary_of(state: State, number: Int, manifest: Manifest) -> Summary {
  Summary {
    number,
    issued_at: manifest.issued_at,
    entries: state.entries.count_under(number),
    receipts: state.receipts.count_under(number),
    has_more: manifest.has_more,
  }
}

fn issue(admin: Admin, request: Request) -> Response {
  database.write(request, admin, (state, tx) => {
    number = handover.issue_manifest(edit state, tx, max_entries)
    manifest = state.manifests.get(number) else panic("it has just been issued")
    Created(summary_of(state, number, manifest)).respond()
  })
}

fn list(_: Party, request: Request, wanted: Wanted) -> Page<Summary> {
  database.read(request, state => {
    rows = state.manifests.all()
    paging.page_of(
      rows.page(
        wanted.from,
        wanted.limit,
        (number, manifest) => summary_of(state, number, manifest),
      )
    )
  })
}

data OfferView is Json {
  id: FileId,
  name: Text,
  version: Int,
  class: Class,
  size: Int,
  sha256: Text??,  // A hidden hash is `some(none)`, which is written as null.
  requires: List<FileId>,
  confidential: Bool,
  receipt: Receipt?,
}

fn offer_view(party: Party, id: FileId, offer: Offer, receipt: Receipt?) -> OfferView {
  Offer { name, version, class, size, sha256, requires, confidential } = offer
  shown: Text? = if party.may_see_hash(receipt) { sha256 } else { none }
  OfferView { id, name, version, class, size, sha256: some(shown), requires, confidential, receipt }
}

data Reversion is Json { id: FileId, version: Int }

data ManifestView is Json {
  number: Int,
  issued_at: Moment,
  has_more: Bool,
  files: List<OfferView> = [],
  withdrawn: List<FileId> = [],
  reverted: List<Reversion> = [],
}

fn show(party: Party, request: Request, number: Int) -> ManifestView {
  database.read(request, state => view_for(party, state, number))
}

fn view_for(party: Party, state: State, number: Int) -> ManifestView {
  claim if succeeds {
    every file in result.files {
      if party.is_admin or state.receipts.row((number, file.id)) is not none {
        state.entries.row((number, file.id)) is some(:offered(offered))
          and file.sha256 is some(some(hash))
          and hash == offered.sha256
      } else {
        file.sha256 is some(none)
      }
    }
  }

  manifest = error.found(state.manifests.get(number))
  var view = ManifestView { number, issued_at: manifest.issued_at, has_more: manifest.has_more }
  for ((_, id), entry) in state.entries.all().under(number).to_list() {
    match entry {
      :offered(offer) =>
        view.files.push(offer_view(party, id, offer, state.receipts.get((number, id))))
      :withdrawn => view.withdrawn.push(id)
      :reverted(version) => view.reverted.push(Reversion { id, version })
    }
  }

  view
}

fn download(_: Party, edit out: http.Stream, request: Request, number: Int, id: FileId) {
  downloads.send(
    request,
    edit out,
    id,
    state => handover.file_to_deliver(state, number, id),
    (state, tags) => handover.may_finish_delivery(state, number, id, tags),
  )
}

// `sha256` is what the buyer computed from the bytes that it has stored.
data Received is Json { id: FileId, sha256: Text }
type ReceivedFiles = List<Received> where 1 <= it.size <= max_entries, "must list 1 to 1,000 files"
data Confirmation is Json { files: ReceivedFiles }

fn confirm(buyer: Buyer, request: Request, number: Int, confirmation: Confirmation) -> Response {
  database.write(request, buyer.caller, (state, tx) => {
    access.check_role(tx, :buyer)
    manifest = error.found(state.manifests.get(number))
    for at, file in confirmation.files {
      handover.confirm(edit state, tx, number, file.id, file.sha256) catch e {
        fail error.with_field(e, "files[{at}]")
      }
    }

    http.json_of(200, summary_of(state, number, manifest))
  })
}

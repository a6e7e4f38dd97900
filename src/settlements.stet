// The routes that settle disputes, and show the records of that.
import error
import json { Json }
import server/http { Created, Reply, Request, Response }
import server/verbs { Verbs }
import ./access { Admin }
import ./consents
import ./division
import ./paging { Page, Wanted }
import ./settling
import ./state { database, FileVersion, Settlement, Signature, State }

pub fn add_routes(edit router: http.Router<Text>) {
  router.read("GET /settlements", list)
  router.read("GET /settlements/:number", show)
  router.with(division.whole_store, group => {
    // A settlement can't be split, and the largest takes most of the usual 30 s.
    group.with(http.Options { time_limit: 5m }, slow => slow.write("POST /settlements", settle))
  })
}

data SettlementView is Json {
  number: Int,
  secret: FileVersion,
  stand_in: FileVersion??,  // No stand-in is `some(none)`, which is written as null.
  consents: List<Signature>,
  settled_by: Text,
  settled_at: Moment,
  files: List<FileVersion>? = none,
}

fn summary_of(number: Int, settlement: Settlement) -> SettlementView {
  Settlement { secret, stand_in, consents: signatures, settled_by, settled_at, files: _ } =
    settlement
  SettlementView {
    number,
    secret,
    stand_in: some(stand_in),
    consents: signatures,
    settled_by,
    settled_at,
  }
}

fn view_of(state: State, number: Int) -> SettlementView {
  settlement = error.found(state.settlements.get(number))
  SettlementView { ..summary_of(number, settlement), files: settlement.files }
}

data NewSettlement is Json { secret: FileVersion, stand_in: FileVersion?? }

fn settle(admin: Admin, request: Request, new: NewSettlement) -> Response {
  stand_in = consents.stated(new.stand_in)
  database.write(request, admin, (state, tx) => {
    access.check_role(tx, :admin)
    number = settling.settle(edit state, tx, new.secret, stand_in)
    Created(view_of(state, number)).respond()
  })
}

fn show(_: Admin, request: Request, number: Int) -> SettlementView {
  database.read(request, state => view_of(state, number))
}

fn list(_: Admin, request: Request, wanted: Wanted) -> Page<SettlementView> {
  database.read(request, state => {
    rows = state.settlements.all()
    paging.page_of(rows.page(wanted.from, wanted.limit, (number, row) => summary_of(number, row)))
  })
}

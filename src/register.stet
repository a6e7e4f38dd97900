// The register of names that tags may use, so that a misspelling can't put a file in the wrong
// class.
import error
import json { Json }
import server/http { Created, Reply, Request, Response }
import server/verbs { Verbs }
import ./access { Admin, Insider }
import ./paging { Page, Wanted }
import ./state { database, Register, State }
import ./tags { Name, spelling_key }

pub fn add_routes(edit router: http.Router<Text>) {
  router.write("POST /companies", add_company)
  router.read("GET /companies", list_companies)
  router.write("POST /deals", add_deal)
  router.read("GET /deals", list_deals)
}

pub fn check_company(state: State, name: Name) {
  error.check(state.companies.has(name), "A company isn't registered.", code: "unknown_company")
}

pub fn check_deal(state: State, name: Name) {
  error.check(state.deals.has(name), "A deal isn't registered.", code: "unknown_deal")
}

data Named is Json { name: Name }

fn add_company(admin: Admin, request: Request, new: Named) -> Response {
  database.write(request, admin, (state, tx) => add(edit state.companies, new, tx.now))
}

fn add_deal(insider: Insider, request: Request, new: Named) -> Response {
  database.write(request, insider.caller, (state, tx) => add(edit state.deals, new, tx.now))
}

fn add(edit names: Register, new: Named, now: Moment) -> Response {
  if names.count_by(it => it.spelling, spelling_key(new.name)) > 0 {
    fail error.conflict("That name, or another spelling of it, is taken.", code: "taken")
  }

  names.insert(new.name, now)
  Created(new).respond()
}

fn list_companies(_: Insider, request: Request, wanted: Wanted) -> Page<Named> {
  database.read(request, state => list(state.companies, wanted))
}

fn list_deals(_: Insider, request: Request, wanted: Wanted) -> Page<Named> {
  database.read(request, state => list(state.deals, wanted))
}

fn list(names: Register, wanted: Wanted) -> Page<Named> {
  paging.page_of(names.all().page(wanted.from, wanted.limit, (name, _) => Named { name }))
}

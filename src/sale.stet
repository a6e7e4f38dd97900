// The routes that name the departing company, and show how the files divide.
import json { Json }
import server/http { Request, Response }
import server/verbs { Verbs }
import ./access { Admin, Insider, Worker }
import ./classes { Class, Reason, Sale }
import ./division
import ./paging { Page, PageSize }
import ./register
import ./state { database, State }
import ./tags { FileId, Name }

pub fn add_routes(edit router: http.Router<Text>) {
  router.with(http.Options { max_body: 2 << 20 }, group => group.write("PUT /sale", set_sale))
  router.with(division.whole_store, group => {
    group.read("GET /sale", show_sale)
    group.read("GET /classification", list_classes)
    group.read("GET /files/:id/classification", show_class)
  })
}

type DepartingDeals = List<Name> where it.size <= 1_000, "must list at most 1,000 deals"
data Terms is Json { company: Name, deals: DepartingDeals }

fn set_sale(admin: Admin, request: Request, terms: Terms) -> Response {
  database.write(request, admin, (state, _) => {
    register.check_company(state, terms.company)
    for deal in terms.deals { register.check_deal(state, deal) }
    state.sale = Sale { company: terms.company, deals: Set.of(terms.deals) }
    http.json_of(200, terms)
  })
}

data SaleView is Json { company: Name, deals: List<Name>, files: Map<Text, Int> }

fn show_sale(_: Admin, request: Request) -> SaleView {
  database.read(request, state => {
    sale = division.current_sale(state)
    reasons = division.all_reasons(state)
    files = Map.of(
      Class.all,
      class => ("{class.name}", reasons.count((_, reason) => reason.class() == class)),
    )
    SaleView { company: sale.company, deals: sale.deals.keys(), files }
  })
}

data Verdict {
  id: FileId,
  name: Text,
  class: Class,
  reason: Reason,
  explanation: Text,
  kept_version: Int?,
}

Verdict is Json { writes_null = true }

fn verdict_of(state: State, id: FileId, name: Str, reason: Reason) -> Verdict {
  Verdict {
    id,
    name,
    class: reason.class(),
    reason,
    explanation: reason.explanation(),
    kept_version: state.kept_versions.get(id),
  }
}

data Filter is http.Query { class: Class?, from: Text = "", limit: PageSize = 100 }

fn list_classes(_: Admin, request: Request, filter: Filter) -> Page<Verdict> {
  database.read(request, state => {
    reasons = division.all_reasons(state)
    paging.page_of(state.files.all().page(filter.from, filter.limit, (id, file) => {
      if filter.class is some(class) and reasons[id].class() != class { return none }
      some(verdict_of(state, id, file.name, reasons[id]))
    }))
  })
}

fn show_class(insider: Insider, request: Request, id: FileId) -> Verdict {
  database.read(request, state => verdict_for(access.reader(state, insider), state, id))
}

fn verdict_for(reader: Worker, state: State, id: FileId) -> Verdict {
  claim if succeeds {
    state.files.row(id) is some(own) and not reader.is_barred_from(own.tags)
  }

  claim if succeeds { result.explanation == result.reason.explanation() }
  claim if succeeds and reader is :staff_of(_) and result.reason.named_file() is some(named) {
    (state.files.row(id) is some(own) and own.tags.requires.has(named))
      or state.files.row(named) is some(other) and not reader.is_barred_from(other.tags)
  }

  file = reader.file_to_read(state, id)
  verdict_of(
    state,
    id,
    file.name,
    reader.reason_to_read(state, file.tags, division.reason_of(state, id)),
  )
}

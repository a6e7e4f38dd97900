// The routes by which a secret's owners agree to settle it.
import error
import json { Json }
import server/http { Request, Response }
import server/saved_state { Tx }
import server/verbs { Verbs }
import ./access { Employee }
import ./division
import ./state { database, Consent, FileVersion, State }
import ./tags { FileId, Name, Tags }
import ./versions

pub fn add_routes(edit router: http.Router<Text>) {
  router.write("PUT /files/:id/consent", put_consent)
  router.write("DELETE /files/:id/consent", delete_consent)
}

pub data ConsentView { company: Name, stand_in: FileVersion? }
pub ConsentView is Json { writes_null = true }

data NewConsent is Json { version: Int, stand_in: FileVersion?? }

// A request that forgets its stand-in mustn't be taken to ask for none.
pub fn stated(stand_in: FileVersion??) -> FileVersion? {
  error.check_field("stand_in", stand_in, "is needed, though it may be null")
}

fn put_consent(employee: Employee, request: Request, id: FileId, new: NewConsent) -> Response {
  stand_in = stated(new.stand_in)
  database.write(request, employee.caller, (state, tx) => {
    http.json_of(200, give(edit state, tx, FileVersion { id, version: new.version }, stand_in))
  })
}

pub fn give(edit state: State, tx: Tx, secret: FileVersion, stand_in: FileVersion?) -> ConsentView {
  company = access.employer(state, tx)
  file = access.writer(state, tx).file_to_edit(state, secret.id)
  if not division.current_sale(state).keeps_secret(file.tags) {
    fail error.conflict("That isn't a remaining company's confidential file.", code: "not_secret")
  }

  if stand_in is some(named) { check_stand_in(state, named) }
  versions.check_version(file, secret.version)

  consent = Consent { version: secret.version, stand_in, given_by: tx.user_id, given_at: tx.now }
  state.consents.put((secret.id, company), consent)
  ConsentView { company, stand_in }
}

// A confidential file is refused as a missing one is, so this gives no hidden file away.
pub fn check_stand_in(state: State, stand_in: FileVersion) {
  match state.files.get(stand_in.id) {
    some(file) if not file.tags.confidential and file.tags.requires.is_empty() =>
      versions.check_version(file, stand_in.version)
    else => fail error.bad_request(
      "A stand-in has to be an open file that requires nothing.",
      code: "bad_stand_in",
    )
  }
}

fn delete_consent(employee: Employee, request: Request, id: FileId) -> Response {
  database.write(request, employee.caller, (state, tx) => {
    take_back(edit state, tx, id)
    http.empty(204)
  })
}

pub fn take_back(edit state: State, tx: Tx, id: FileId) {
  company = access.employer(state, tx)
  _ = access.writer(state, tx).file_to_edit(state, id)
  state.consents.remove((id, company))
}

// Every edit makes a new version, so a consent lapses for good without its row being touched.
pub fn standing(state: State, id: FileId, company: Name) -> Consent? {
  consent = try state.consents.get((id, company))
  if not is_latest(state, FileVersion { id, version: consent.version }) { return none }
  if consent.stand_in is some(stand_in) and not is_latest(state, stand_in) { return none }
  consent
}

fn is_latest(state: State, named: FileVersion) -> Bool {
  state.files.read(named.id, file => file.version) == named.version
}

// Each of the owners once, by name.
pub fn companies_to_ask(tags: Tags) -> List<Name> {
  claim every owner in tags.owners { result.has(owner) }

  Set.of(tags.owners).keys().sorted()
}

pub fn views_of(state: State, id: FileId, tags: Tags) -> List<ConsentView> {
  companies_to_ask(tags).filter_map(company => {
    ConsentView { company, stand_in: (try standing(state, id, company)).stand_in }
  })
}

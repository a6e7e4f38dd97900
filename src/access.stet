// Who may do what.
import error
import json { Json }
import server/http
import server/saved_state { Tx }
import server/verbs
import ./classes { Reason }
import ./state { Document, Receipt, State }
import ./tags { FileId, Name, Tags }

// The rank is the role's number in server/members, so it's saved with each account.
pub table Role | rank: Int {
  buyer        | 0
  staff        | 1
  admin        | 2
}

pub Role is Json

// The library calls its most trusted callers staff. Here those are the administrators.
pub type Admin = http.Staff<Text>

// Someone who works for the group: one of its staff, or an administrator.
pub type Insider = verbs.HasRole<Text, 1>

// One of a company's staff. Not even an administrator may consent for them.
pub check Employee { pub readonly caller: http.SignedIn<Text> }

pub Employee is verbs.Caller<Text> {
  checks = ["not_buyer", "not_admin"]
  fn admit(take by: http.SignedIn<Text>, _given: (), edit _tx: verbs.NoDatabase) -> Employee {
    if by.role != Role.staff.rank { fail error.forbidden() }
    Employee { caller: by }
  }
}

// One of the buyer's people. Not even an administrator may act for them.
pub check Buyer { pub readonly caller: http.SignedIn<Text> }

pub Buyer is verbs.Caller<Text> {
  checks = ["not_staff", "not_admin"]
  fn admit(take by: http.SignedIn<Text>, _given: (), edit _tx: verbs.NoDatabase) -> Buyer {
    if by.role != Role.buyer.rank { fail error.forbidden() }
    Buyer { caller: by }
  }
}

// Someone who may read the handover's records: the buyer, or an administrator.
pub check Party { pub readonly is_admin: Bool }

pub Party is verbs.Caller<Text> {
  checks = ["not_staff"]
  fn admit(take by: http.SignedIn<Text>, _given: (), edit _tx: verbs.NoDatabase) -> Party {
    if by.role == Role.staff.rank { fail error.forbidden() }
    Party { is_admin: by.role == Role.admin.rank }
  }
}

// A receipt shows that the buyer has the bytes only if it had no other way to learn their hash.
pub fn Party.may_see_hash(self, receipt: Receipt?) -> Bool { @is_admin or receipt is not none }

// For a change whose proof rests on the role, since a proof can't see who the route admits.
pub fn check_role(tx: Tx, role: Role) {
  if tx.role != role.rank or tx.user_id == "" { fail error.forbidden() }
}

// An insider, as the rules about files see them.
pub type Worker = admin | staff_of(Name)

pub fn reader(state: State, insider: Insider) -> Worker {
  worker(state, insider.caller.id, insider.caller.role)
}

// Who a change is made for.
pub fn writer(state: State, tx: Tx) -> Worker { worker(state, tx.user_id, tx.role) }

// The company that a change speaks for.
pub fn employer(state: State, tx: Tx) -> Name {
  check_role(tx, :staff)
  state.employers.get(tx.user_id) else panic("staff are added with their company")
}

fn worker(state: State, id: Str, rank: Int) -> Worker {
  if rank == Role.admin.rank { return :admin }
  :staff_of(state.employers.get(id) else panic("staff are added with their company"))
}

fn Worker.acts_for_owner(self, tags: Tags) -> Bool {
  match self {
    :admin => true
    :staff_of(company) => tags.owners.has(company)
  }
}

pub fn Worker.may_read(self, tags: Tags) -> Bool { not tags.confidential or @acts_for_owner(tags) }

// For claims. This doesn't call `may_read`, or a slip there would change them too.
pub spec fn Worker.is_barred_from(self, tags: Tags) -> Bool {
  self is :staff_of(company)
    and tags.confidential
    and every owner in tags.owners { owner != company }
}

// A file that the worker may not read gets 404, as if it didn't exist.
pub fn Worker.file_to_read(self, state: State, id: FileId) -> Document {
  claim if succeeds {
    if self is :staff_of(company) and result.tags.confidential { result.tags.owners.has(company) }
  }

  claim if succeeds { identical(state.files.row(id), some(result)) }
  claim succeeds == (state.files.row(id) is some(saved) and not @is_barred_from(saved.tags))

  file = error.found(state.files.get(id))
  if not @may_read(file.tags) { fail error.not_found() }
  file
}

// Hides the id in a file's reason, unless the worker could learn it from that file's `tags` or from
// the list of files.
pub fn Worker.reason_to_read(self, state: State, tags: Tags, reason: Reason) -> Reason {
  claim result.class() == reason.class()

  match reason {
    :needed_by_departing(id) => :needed_by_departing(@id_to_read(state, tags, id))
    :needed_by_remaining(id) => :needed_by_remaining(@id_to_read(state, tags, id))
    :requires_confidential(id) => :requires_confidential(@id_to_read(state, tags, id))
    :only_departing | :only_remaining | :jointly_owned(_) | :confidential_to(_) => reason
    :in_departing_deal(_) | :in_staying_deal(_) | :withheld => reason
  }
}

fn Worker.id_to_read(self, state: State, tags: Tags, named: FileId?) -> FileId? {
  id = try named
  is_listed = state.files.read(id, file => @may_read(file.tags)) == true
  if self is :admin or is_listed or tags.requires.has(id) { id } else { none }
}

pub fn Worker.check_owner(self, tags: Tags) {
  if not @acts_for_owner(tags) {
    fail error.forbidden("Your company has to be one of the file's owners.", code: "not_owner")
  }
}

pub fn Worker.file_to_edit(self, state: State, id: FileId) -> Document {
  file = @file_to_read(state, id)
  @check_owner(file.tags)
  file
}

// One owner of a joint file mustn't take it from the others, or publish their secrets.
pub fn Worker.check_retagging(self, current: Tags, wanted: Tags) {
  claim if succeeds and self is :staff_of(employer) {
    every owner in current.owners {
      owner == employer or wanted.owners.has(owner) and wanted.confidential == current.confidential
    }
  }

  @check_owner(wanted)
  :staff_of(company) = self else return
  keeps_terms =
    wanted.confidential == current.confidential and Set.of(wanted.owners) == Set.of(current.owners)
  if not keeps_terms and current.owners.any(owner => owner != company) {
    fail error.forbidden(
      "Only an administrator changes a joint file's owners or confidentiality.",
      code: "jointly_owned",
    )
  }
}

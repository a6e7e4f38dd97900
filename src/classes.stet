// Decides which files move, stay, are shared or are disputed.
import json { Json }
import ./links { Links }
import ./tags { FileId, Name, Tags }

// The company that leaves the group, and the deals that go with it.
pub data Sale { company: Name, deals: Set<Name> }

// A file to classify. `owed_with` is a document that requires it, and that has already been handed
// over and removed. The buyer still needs that document's attachments.
pub data Holding { tags: Tags, owed_with: FileId? = none }

pub table Class | goes_to_buyer: Bool {
  moving        | true
  staying       | false
  shared        | true
  disputed      | false
}

pub Class is Json

// Why a file is in its class. The class follows from the reason, so the two can't disagree.
pub type Reason =
  | only_departing
  | only_remaining
  | jointly_owned(Name)
  | in_departing_deal(Name)
  | in_staying_deal(Name)
  | needed_by_departing(FileId)
  | needed_by_remaining(FileId)
  | confidential_to(Name)
  | requires_confidential(FileId)

pub Reason is Json

pub fn Reason.class(self) -> Class {
  match self {
    :only_departing => :moving
    :only_remaining => :staying
    :jointly_owned(_) | :in_departing_deal(_) | :in_staying_deal(_) => :shared
    :needed_by_departing(_) | :needed_by_remaining(_) => :shared
    :confidential_to(_) | :requires_confidential(_) => :disputed
  }
}

pub fn Reason.explanation(self) -> Text {
  match self {
    :only_departing => "Only the departing company owns it, and nothing that remains needs it."
    :only_remaining =>
      "Only remaining companies own it, and nothing that goes to the buyer needs it."
    :jointly_owned(company) => "The departing company owns it with {company}, which remains."
    :in_departing_deal(deal) =>
      "A remaining company owns it, but it's in the departing deal {deal}."
    :in_staying_deal(deal) =>
      "The departing company owns it, but it's in the deal {deal}, which stays."
    :needed_by_departing(id) =>
      "A remaining company owns it, but the departing file {id} requires it."
    :needed_by_remaining(id) =>
      "The departing company owns it, but the remaining file {id} requires it."
    :confidential_to(company) =>
      "It would depart, but it's confidential to {company}, which remains."
    :requires_confidential(id) =>
      "It would depart, but it requires {id}, a remaining company's confidential file."
  }
}

// What ties a file to each side, before its attachments are looked at.
data Ties {
  has_departing_owner: Bool,
  remaining_owner: Name?,
  departing_deal: Name?,
  staying_deal: Name?,
  is_confidential: Bool,
  owed_with: FileId?,
}

fn Sale.ties(self, file: Holding) -> Ties {
  tags = file.tags
  Ties {
    has_departing_owner: tags.owners.has(@company),
    remaining_owner: tags.owners.first_where(owner => owner != @company),
    departing_deal: tags.deals.first_where(deal => @deals.has(deal)),
    staying_deal: tags.deals.first_where(deal => not @deals.has(deal)),
    is_confidential: tags.confidential,
    owed_with: file.owed_with,
  }
}

fn Ties.is_departing(self) -> Bool {
  @has_departing_owner or @departing_deal is not none or @owed_with is not none
}

fn Ties.is_claimed_by_group(self) -> Bool {
  @remaining_owner is not none or @staying_deal is not none
}

fn Ties.is_group_secret(self) -> Bool { @is_confidential and @remaining_owner is not none }

// Gives each file its reason. `files` has to include everything that they require.
pub fn classify(files: Map<FileId, Holding>, sale: Sale) -> Map<FileId, Reason> {
  var ties = Map<FileId, Ties>(), requires = Links()
  for id, file in files {
    ties[id] = sale.ties(file)
    requires[id] = file.tags.requires
  }

  ids = ties.keys()
  blocked = links.follow(ids.filter(id => ties[id].is_group_secret()), links.reversed(requires))
  sent = links.follow(ids.filter(id => ties[id].is_departing() and not blocked.has(id)), requires)

  // A disputed file stays for now, so it keeps its attachments in the store too.
  kept = links.follow(ids.filter(id => ties[id].is_claimed_by_group() or blocked.has(id)), requires)

  var reasons = Map<FileId, Reason>()
  for id, own in ties {
    reasons[id] =
      reason_for(own, blocked.get(id)?.start, sent.get(id)?.previous, kept.get(id)?.previous)
  }

  reasons
}

// `secret` is a confidential file of the group's that this one leads to. `sent_with` and
// `kept_with` are the files that make the buyer and the group need it, which may be this one.
fn reason_for(own: Ties, secret: FileId?, sent_with: FileId?, kept_with: FileId?) -> Reason {
  if own.is_departing() and secret is some(secret_id) {
    if own.is_confidential and own.remaining_owner is some(owner) { return :confidential_to(owner) }
    return :requires_confidential(secret_id)
  }

  departing_id = sent_with else return :only_remaining
  remaining_id = kept_with else return :only_departing
  if not own.has_departing_owner {
    if own.departing_deal is some(deal) { return :in_departing_deal(deal) }
    return :needed_by_departing(own.owed_with else departing_id)
  }

  if own.remaining_owner is some(owner) { return :jointly_owned(owner) }
  if own.staying_deal is some(deal) { return :in_staying_deal(deal) }
  :needed_by_remaining(remaining_id)
}

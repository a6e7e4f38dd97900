// Decides which files move, stay, are shared or are disputed.
part proofs/classes

import json { Json }
import ./links { Links, Trail, Trails }
import ./tags { FileId, Name, Tags }

// The company that leaves the group, and the deals that go with it.
pub data Sale { company: Name, deals: Set<Name> }

pub table Class | goes_to_buyer: Bool {
  moving        | true
  staying       | false
  shared        | true
  disputed      | false
}

pub Class is Json

// Why a file is in its class. The class follows from the reason, so the two can't disagree. An id
// is none only where it's hidden from the reader.
pub type Reason =
  | only_departing
  | only_remaining
  | withheld
  | jointly_owned(Name)
  | in_departing_deal(Name)
  | in_staying_deal(Name)
  | needed_by_departing(FileId?)
  | needed_by_remaining(FileId?)
  | confidential_to(Name)
  | requires_confidential(FileId?)

pub Reason is Json

pub fn Reason.class(self) -> Class {
  match self {
    :only_departing => :moving
    :only_remaining | :withheld => :staying
    :jointly_owned(_) | :in_departing_deal(_) | :in_staying_deal(_) => :shared
    :needed_by_departing(_) | :needed_by_remaining(_) => :shared
    :confidential_to(_) | :requires_confidential(_) => :disputed
  }
}

pub fn Reason.explanation(self) -> Text {
  match self {
    :only_departing => "Only the departing company owns it, and nothing that remains needs it."
    :only_remaining =>
      "Only remaining companies own it, and nothing that goes to the buyer needs it."
    :withheld => "It would depart, but it's confidential, and was withheld by a settlement."
    :jointly_owned(company) => "The departing company owns it with {company}, which remains."
    :in_departing_deal(deal) =>
      "A remaining company owns it, but it's in the departing deal {deal}."
    :in_staying_deal(deal) =>
      "The departing company owns it, but it's in the deal {deal}, which stays."
    :needed_by_departing(id) =>
      "A remaining company owns it, but it's required by {mention(id)}, which the buyer gets."
    :needed_by_remaining(id) =>
      "The departing company owns it, but it's required by {mention(id)}, which the group keeps."
    :confidential_to(company) =>
      "It would depart, but it's confidential to {company}, which remains."
    :requires_confidential(id) =>
      "It would depart, but it requires {mention(id)}, a remaining company's confidential file."
  }
}

pub spec fn Reason.named_file(self) -> FileId? {
  match self {
    :needed_by_departing(id) | :needed_by_remaining(id) | :requires_confidential(id) => id
    :only_departing | :only_remaining | :jointly_owned(_) | :confidential_to(_) => none
    :in_departing_deal(_) | :in_staying_deal(_) | :withheld => none
  }
}

fn mention(id: FileId?) -> Text { id else "another file" }

// What ties a file to each side, before its attachments are looked at.
data Ties {
  has_departing_owner: Bool,
  remaining_owner: Name?,
  departing_deal: Name?,
  staying_deal: Name?,
  is_confidential: Bool,
  is_settled: Bool,
}

spec fn Ties.describes(self, file: Tags, sale: Sale, is_settled: Bool) -> Bool {
  @is_in_sale() == is_in_sale(file, sale)
    and @is_settled == is_settled
    and @is_claimed_by_group() == is_groups_own(file, sale)
    and @is_group_secret() == is_groups_secret(file, sale)
    and (@has_departing_owner or @remaining_owner is not none)
    and @has_departing_owner == file.owners.has(sale.company)
    and (if @remaining_owner is some(owner) { file.owners.has(owner) and owner != sale.company })
    and (if @departing_deal is some(deal) { file.deals.has(deal) and sale.deals.has(deal) })
    and (if @staying_deal is some(deal) { file.deals.has(deal) and not sale.deals.has(deal) })
}

fn Sale.ties(self, tags: Tags, is_settled: Bool = false) -> Ties {
  claim result.describes(tags, self, is_settled)

  Ties {
    has_departing_owner: tags.owners.has(@company),
    remaining_owner: tags.owners.first_where(owner => owner != @company),
    departing_deal: tags.deals.first_where(deal => @deals.has(deal)),
    staying_deal: tags.deals.first_where(deal => not @deals.has(deal)),
    is_confidential: tags.confidential,
    is_settled,
  }
}

fn Ties.is_in_sale(self) -> Bool { @has_departing_owner or @departing_deal is not none }

fn Ties.is_withheld(self) -> Bool { @is_in_sale() and @is_settled and @is_group_secret() }

fn Ties.is_departing(self) -> Bool { @is_in_sale() and not @is_withheld() }

fn Ties.is_claimed_by_group(self) -> Bool {
  @remaining_owner is not none or @staying_deal is not none
}

fn Ties.is_group_secret(self) -> Bool { @is_confidential and @remaining_owner is not none }

// Whether these are the tags of a departing file, or of a withheld one.
pub fn Sale.includes(self, tags: Tags) -> Bool { @ties(tags).is_in_sale() }

// Whether a file is departing.
pub fn Sale.takes(self, tags: Tags, is_settled: Bool) -> Bool {
  claim result == departs(tags, self, is_settled)

  @ties(tags, is_settled).is_departing()
}

// Whether these are the tags of a confidential file that a remaining company owns. A settlement
// asks this of every file that it edits, so it doesn't look at the deals as `ties` would.
pub fn Sale.keeps_secret(self, tags: Tags) -> Bool {
  claim result == is_groups_secret(tags, self)

  tags.confidential and tags.owners.any(owner => owner != @company)
}

// The terms of the claims below. They read the tags for themselves, and share nothing with `Ties`.
pub spec fn departs(tags: Tags, sale: Sale, is_settled: Bool) -> Bool {
  is_in_sale(tags, sale) and not (is_settled and is_groups_secret(tags, sale))
}

pub spec fn is_in_sale(tags: Tags, sale: Sale) -> Bool {
  tags.owners.has(sale.company) or any deal in tags.deals { sale.deals.has(deal) }
}

pub spec fn is_groups_own(tags: Tags, sale: Sale) -> Bool {
  (any owner in tags.owners { owner != sale.company })
    or any deal in tags.deals { not sale.deals.has(deal) }
}

pub spec fn is_groups_secret(tags: Tags, sale: Sale) -> Bool {
  tags.confidential and any owner in tags.owners { owner != sale.company }
}

pub spec fn is_sent(reasons: Map<FileId, Reason>, id: FileId) -> Bool {
  reasons.get(id) is some(reason) and reason.class() is :moving | :shared
}

pub spec fn is_in(class: Class, reasons: Map<FileId, Reason>, id: FileId) -> Bool {
  reasons.get(id) is some(reason) and reason.class() == class
}

spec fn attaches(files: Map<FileId, Tags>, document: FileId, attachment: FileId) -> Bool {
  files.get(document) is some(file) and file.requires.has(attachment)
}

// Whether `part` is the document itself, or a file that it requires at any depth.
pub spec fn needs(files: Map<FileId, Tags>, document: FileId, part: FileId) -> Bool {
  any depth: Int { needs_within(files, document, part, depth) }
}

pub spec fn needs_within(
  files: Map<FileId, Tags>,
  document: FileId,
  part: FileId,
  depth: Int,
) -> Bool {
  document == part
    or depth > 0
      and files.get(document) is some(file)
      and any next in file.requires { needs_within(files, next, part, depth - 1) }
}

// What each reason's explanation says. That nothing on the other side needs a moving or a staying
// file has its own claims below.
spec fn Reason.is_true_of(
  self,
  id: FileId,
  files: Map<FileId, Tags>,
  sale: Sale,
  settled: Set<FileId>,
  reasons: Map<FileId, Reason>,
) -> Bool {
  opaque

  tags = files.get(id) else return false
  is_owned = tags.owners.has(sale.company)
  match self {
    :only_departing => is_owned and not is_groups_own(tags, sale)
    :only_remaining => not is_in_sale(tags, sale)
    :withheld => is_in_sale(tags, sale) and is_groups_secret(tags, sale) and settled.has(id)
    :jointly_owned(owner) => is_owned and tags.owners.has(owner) and owner != sale.company
    :in_departing_deal(deal) => not is_owned and tags.deals.has(deal) and sale.deals.has(deal)
    :in_staying_deal(deal) => is_owned and tags.deals.has(deal) and not sale.deals.has(deal)
    :needed_by_departing(named) => not is_owned
      and named is some(user)
      and user != id
      and attaches(files, user, id)
      and is_sent(reasons, user)
    :needed_by_remaining(named) => is_owned
      and named is some(user)
      and user != id
      and attaches(files, user, id)
      and not is_in(:moving, reasons, user)
    :confidential_to(owner) => departs(tags, sale, settled.has(id))
      and tags.confidential
      and tags.owners.has(owner)
      and owner != sale.company
    :requires_confidential(named) => departs(tags, sale, settled.has(id))
      and named is some(secret)
      and secret != id
      and needs(files, id, secret)
      and files.get(secret) is some(part)
      and is_groups_secret(part, sale)
  }
}

pub spec fn disputes_only_with_cause(
  files: Map<FileId, Tags>,
  sale: Sale,
  settled: Set<FileId>,
  reasons: Map<FileId, Reason>,
) -> Bool {
  opaque

  every id, file in files {
    if is_in(:disputed, reasons, id) {
      departs(file, sale, settled.has(id))
        and any secret, part in files { is_groups_secret(part, sale) and needs(files, id, secret) }
    }
  }
}

// Gives each file its reason. `files` has to include everything that they require.
pub fn classify(files: Map<FileId, Tags>, sale: Sale, settled: Set<FileId>) -> Map<FileId, Reason> {
  claim every id: FileId { result.has(id) == files.has(id) }
  claim every id, reason in result { reason.is_true_of(id, files, sale, settled, result) }
  claim disputes_only_with_cause(files, sale, settled, result)

  // The buyer gets no secret, and gets all that its files require, so none of those leads to a
  // secret at any depth. A departing file that doesn't go to the buyer is disputed.
  claim every id, file in files {
    if is_groups_secret(file, sale) { not is_sent(result, id) }
  }

  claim every id, file in files {
    every required in file.requires {
      if is_sent(result, id) and files.has(required) { is_sent(result, required) }
    }
  }

  claim every id, file in files {
    if departs(file, sale, settled.has(id)) { is_sent(result, id) or is_in(:disputed, result, id) }
  }

  // The group loses nothing that it has a claim on, or that a file which doesn't move requires.
  claim every id, file in files {
    if is_groups_own(file, sale) { not is_in(:moving, result, id) }
  }

  claim every id, file in files {
    every required in file.requires {
      if is_in(:moving, result, required) { is_in(:moving, result, id) }
    }
  }

  // Nothing is sent or kept without cause, as it would be if the files of a cycle were each other's
  // reasons.
  claim every id, _ in files {
    if is_sent(result, id) {
      any user, file in files {
        departs(file, sale, settled.has(user)) and is_sent(result, user) and needs(files, user, id)
      }
    }
  }

  claim every id, _ in files {
    if is_in(:shared, result, id) {
      any user, file in files {
        (is_groups_own(file, sale) or is_in(:disputed, result, user)) and needs(files, user, id)
      }
    }
  }

  (ties, requires) = read_tags(files, sale, settled)
  blocked = blocked_files(ties, requires)
  sent = sent_files(ties, requires, blocked)
  kept = kept_files(ties, requires, blocked)
  prove every id, trail in blocked { needs(files, id, trail.start) } by {
    needs_its_start(files, requires, blocked, id, trail)
  }

  prove every id, trail in sent { needs(files, trail.start, id) } by {
    links.start_needs(sent, requires, id, trail, (user, depth) => {
      needs_within(files, user, id, depth)
    })
  }

  prove every id, trail in kept { needs(files, trail.start, id) } by {
    links.start_needs(kept, requires, id, trail, (user, depth) => {
      needs_within(files, user, id, depth)
    })
  }

  reasons = reasons_for(ties, blocked, sent, kept)
  prove every id, _ in files { is_sent(reasons, id) == sent.has(id) }
  prove every id, _ in files {
    is_in(:moving, reasons, id) == (sent.has(id) and not kept.has(id))
  }

  prove every id, trail in sent {
    files.get(trail.start) is some(file)
      and departs(file, sale, settled.has(trail.start))
      and is_sent(reasons, trail.start)
      and needs(files, trail.start, id)
  }

  prove every id, trail in kept {
    files.get(trail.start) is some(file)
      and (is_groups_own(file, sale) or is_in(:disputed, reasons, trail.start))
      and needs(files, trail.start, id)
  }

  proof reasons_are_true(files, sale, settled, ties, blocked, sent, kept, reasons)
  reasons
}

fn read_tags(
  files: Map<FileId, Tags>,
  sale: Sale,
  settled: Set<FileId>,
) -> (Map<FileId, Ties>, Links) {
  claim every id, _ in result.0 { files.has(id) }
  claim every id, file in files {
    result.0.get(id) is some(own) and own.describes(file, sale, settled.has(id))
  }

  claim lists_attachments(result.1, files)

  var ties = Map<FileId, Ties>(), requires = Links()
  for id, file in files {
    invariant every known, _ in requires { files.has(known) }
    invariant every known, tags in files {
      _rest.has(known)
        or ties.get(known) is some(own)
          and own.describes(tags, sale, settled.has(known))
          and requires.get(known) == tags.requires
    }

    ties[id] = sale.ties(file, settled.has(id))
    requires[id] = file.requires
  }

  (ties, requires)
}

// The group's secrets, and every file that leads to one.
fn blocked_files(ties: Map<FileId, Ties>, requires: Links) -> Trails {
  claim every id, own in ties {
    if own.is_group_secret() { result.has(id) }
  }

  claim links.is_closed_backward(result, requires) and links.run_backward(result, requires)
  claim every _, trail in result { ties.get(trail.start) is some(own) and own.is_group_secret() }

  links.follow(ids_where(ties, (_, own) => own.is_group_secret()), links.reversed(requires))
}

// The departing files that aren't blocked, and all that they require.
fn sent_files(ties: Map<FileId, Ties>, requires: Links, blocked: Trails) -> Trails {
  proved require links.is_closed_backward(blocked, requires)
  claim every id, own in ties {
    if own.is_departing() and not blocked.has(id) { result.has(id) }
  }

  claim links.is_closed(result, requires) and links.run_forward(result, requires)
  claim every id, _ in result { not blocked.has(id) }
  claim every _, trail in result {
    ties.get(trail.start) is some(own) and own.is_departing() and result.has(trail.start)
  }

  starts = ids_where(ties, (id, own) => own.is_departing() and not blocked.has(id))
  sent = links.follow(starts, requires)
  prove every id, _ in sent { not blocked.has(id) } by {
    links.stays_outside(sent, starts, requires, blocked, id)
  }

  sent
}

// The files that remain, and all that they require. A disputed file remains for now.
fn kept_files(ties: Map<FileId, Ties>, requires: Links, blocked: Trails) -> Trails {
  claim every id, own in ties {
    if own.is_claimed_by_group() or blocked.has(id) { result.has(id) }
  }

  claim links.is_closed(result, requires) and links.run_forward(result, requires)
  claim every _, trail in result {
    ties.get(trail.start) is some(own) and (own.is_claimed_by_group() or blocked.has(trail.start))
  }

  links.follow(ids_where(ties, (id, own) => own.is_claimed_by_group() or blocked.has(id)), requires)
}

fn ids_where(ties: Map<FileId, Ties>, test: pure fn(FileId, Ties) -> Bool) -> List<FileId> {
  ties.keys().filter(id => test(id, ties[id]))
}

spec fn class_from(own: Ties, is_blocked: Bool, goes_to_buyer: Bool, is_kept: Bool) -> Class {
  if own.is_departing() and is_blocked { return :disputed }
  if not goes_to_buyer { :staying } else if is_kept { :shared } else { :moving }
}

fn reasons_for(
  ties: Map<FileId, Ties>,
  blocked: Trails,
  sent: Trails,
  kept: Trails,
) -> Map<FileId, Reason> {
  claim every id, _ in result { ties.has(id) }
  claim every id, own in ties {
    is_in(class_from(own, blocked.has(id), sent.has(id), kept.has(id)), result, id)
  }

  claim every id, own in ties {
    result.get(id) is some(reason)
      and reason.follows_from(
        own,
        blocked.get(id)?.start,
        sent.get(id)?.previous,
        kept.get(id)?.previous,
      )
  }

  var reasons = Map<FileId, Reason>()
  for id, own in ties {
    reasons[id] =
      reason_for(own, blocked.get(id)?.start, sent.get(id)?.previous, kept.get(id)?.previous)
  }

  reasons
}

// `secret` is a confidential file of the group's that this one leads to. `sent_with` and
// `kept_with` are the files that make the buyer and the group need it, which may be this one.
fn reason_for(own: Ties, secret: FileId?, sent_with: FileId?, kept_with: FileId?) -> Reason {
  claim result.follows_from(own, secret, sent_with, kept_with)
  claim result.class()
    == class_from(own, secret is not none, sent_with is not none, kept_with is not none)

  if own.is_departing() and secret is some(secret_id) {
    if own.is_confidential and own.remaining_owner is some(owner) { return :confidential_to(owner) }
    return :requires_confidential(secret_id)
  }

  departing_id = sent_with else return if own.is_withheld() { :withheld } else { :only_remaining }
  remaining_id = kept_with else return :only_departing
  if not own.has_departing_owner {
    if own.departing_deal is some(deal) { return :in_departing_deal(deal) }
    return :needed_by_departing(departing_id)
  }

  if own.remaining_owner is some(owner) { return :jointly_owned(owner) }
  if own.staying_deal is some(deal) { return :in_staying_deal(deal) }
  :needed_by_remaining(remaining_id)
}

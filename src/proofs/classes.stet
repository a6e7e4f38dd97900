// Turns the trails that the classifier followed into chains of attachments.
part of classes

spec fn lists_attachments(requires: Links, files: Map<FileId, Tags>) -> Bool {
  (every id, _ in requires { files.has(id) })
    and every id, file in files { requires.get(id) == file.requires }
}

proof fn needs_its_start(
  files: Map<FileId, Tags>,
  requires: Links,
  trails: Trails,
  id: FileId,
  trail: Trail,
) {
  require lists_attachments(requires, files) and links.run_backward(trails, requires)
  require trails.get(id) == trail
  claim needs_within(files, id, trail.start, trail.steps)
  decreases trail.steps

  if trail.steps > 0 and trails.get(trail.previous) is some(earlier) {
    needs_its_start(files, requires, trails, trail.previous, earlier)
  }
}

// A reason is true if the facts that it was chosen from are.
proof fn reasons_are_true(
  files: Map<FileId, Tags>,
  sale: Sale,
  settled: Set<FileId>,
  ties: Map<FileId, Ties>,
  blocked: Trails,
  sent: Trails,
  kept: Trails,
  reasons: Map<FileId, Reason>,
) {
  require every id, reason in reasons {
    ties.get(id) is some(own)
      and reason.follows_from(
        own,
        blocked.get(id)?.start,
        sent.get(id)?.previous,
        kept.get(id)?.previous,
      )
  }

  require every id, own in ties {
    files.get(id) is some(file)
      and own.describes(file, sale, settled.has(id))
      and (not own.is_departing() or sent.has(id) or blocked.has(id))
      and (not own.is_claimed_by_group() or kept.has(id))
      and not (own.is_withheld() and sent.has(id))
  }

  require every id, trail in blocked {
    needs(files, id, trail.start)
      and files.get(trail.start) is some(file)
      and is_groups_secret(file, sale)
  }

  require every id, trail in sent {
    (ties.get(id) is some(own) and own.is_departing())
      or trail.previous != id
        and attaches(files, trail.previous, id)
        and is_sent(reasons, trail.previous)
  }

  require every id, trail in kept {
    (ties.get(id) is some(own) and own.is_claimed_by_group())
      or blocked.has(id)
      or trail.previous != id
        and attaches(files, trail.previous, id)
        and not is_in(:moving, reasons, trail.previous)
  }

  claim every id, reason in reasons { reason.is_true_of(id, files, sale, settled, reasons) }
}

spec fn Reason.follows_from(
  self,
  own: Ties,
  secret: FileId?,
  sent_with: FileId?,
  kept_with: FileId?,
) -> Bool {
  is_disputed = own.is_departing() and secret is not none
  match self {
    :only_departing => kept_with is none
    :only_remaining => not is_disputed and not own.is_withheld() and sent_with is none
    :withheld => own.is_withheld()
    :jointly_owned(owner) => own.has_departing_owner and own.remaining_owner == owner
    :in_departing_deal(deal) => not own.has_departing_owner and own.departing_deal == deal
    :in_staying_deal(deal) => own.has_departing_owner and own.staying_deal == deal
    :needed_by_departing(user) => not own.is_departing() and user is not none and user == sent_with
    :needed_by_remaining(user) => own.has_departing_owner
      and not is_disputed
      and not own.is_claimed_by_group()
      and user is not none
      and user == kept_with
    :confidential_to(owner) => is_disputed and own.is_confidential and own.remaining_owner == owner
    :requires_confidential(part) => is_disputed and not own.is_group_secret() and part == secret
  }
}

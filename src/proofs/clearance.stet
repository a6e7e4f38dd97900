// Why the files that a Survey calls ready may be removed.
part of clearance

spec fn are_stored(requires: Links, state: State) -> Bool {
  every id, required in requires {
    state.files.row(id) is some(file) and file.tags.requires == required
  }
}

// This doesn't call `includes`, or a slip there would change the claims too.
spec fn Scope.may_take(self, tags: Tags) -> Bool {
  if self is :deals(named) {
    tags.deals.size > 0 and every deal in tags.deals { named.has(deal) }
  }
}

// The buyer has confirmed this file, and all that it requires.
spec fn Survey.is_complete(self, id: FileId) -> Bool {
  is_sent(@reasons, id) and not @incomplete.has(id)
}

spec fn Survey.describes(self, state: State) -> Bool {
  opaque

  division.divides(state, @reasons)
    and are_stored(@requires, state)
    and (every id: FileId { @requires.has(id) == is_sent(@reasons, id) })
    and (every id, parts in @requires {
      every part in parts { links.leads(@required_by, part, id) }
    })
    and (every id, users in @required_by {
      every user in users { links.leads(@requires, user, id) }
    })
    and (every id: FileId {
      if @is_complete(id) { state.is_confirmed(id) }
    })
    and links.is_closed_backward(@incomplete, @requires)
    and (every id, _ in @incomplete { @needed.has(id) })
    and links.is_closed(@needed, @requires)
}

// Each file is confirmed, isn't the group's, and is required only by others in the batch.
spec fn may_remove(state: State, batch: [FileId]) -> Bool {
  (every id in batch {
    state.is_confirmed(id)
      and state.files.row(id) is some(file)
      and state.sale is some(sale)
      and not classes.is_groups_own(file.tags, sale)
  })
    and every user: FileId {
      if state.files.row(user) is some(file) {
        every id in file.tags.requires {
          if batch.has(id) { batch.has(user) }
        }
      }
    }
}

spec fn keeps_records(before: State, after: State) -> Bool {
  every id: FileId {
    (before.removals.row(id) is none or identical(after.removals.row(id), before.removals.row(id)))
      and (after.offered_in.row(id) == before.offered_in.row(id)
        or after.offered_in.row(id) is none and after.files.row(id) is none)
      and if before.kept_versions.row(id) is not none {
        after.kept_versions.row(id) is not none or after.files.row(id) is none
      }
  }
}

spec fn keeps_to(scope: Scope, before: State, after: State) -> Bool {
  opaque

  every id: FileId {
    if before.files.row(id) is some(file) and after.files.row(id) is none {
      scope.may_take(file.tags)
    }
  }
}

spec fn loses_a_file(before: State, after: State) -> Bool {
  opaque

  any id: FileId {
    before.files.row(id) is not none and after.files.row(id) is none
  }
}

spec fn takes_nothing_required(before: State, after: State) -> Bool {
  every id: FileId {
    if before.files.row(id) is not none and after.files.row(id) is none {
      after.files.count_by(it => it.required, id) == 0
    }
  }
}

// What the proofs of State.rules need to know of each file.
spec fn is_safe_removal(before: State, after: State) -> Bool {
  every id: FileId {
    match (before.files.row(id), after.files.row(id)) {
      (some(file), none) => before.is_confirmed(id)
        and after.removals.row(id) is not none
        and before.sale is some(sale)
        and not classes.is_groups_own(file.tags, sale)
        and every part in file.tags.requires {
          after.files.row(part) is none or before.is_confirmed(part) and after.keeps_latest(part)
        }
      (some(file), some(kept)) => identical(file, kept) and every part in file.tags.requires {
        before.files.row(part) is none or after.files.row(part) is not none
      }
      (none, added) => added is none
    }
  }
}

proof fn nothing_requires_the_removed(before: State, after: State) {
  require is_safe_removal(before, after)
  claim takes_nothing_required(before, after)
}

proof fn users_are_ready(survey: Survey, state: State) {
  require survey.describes(state)
  claim every id, users in survey.required_by {
    every user in users {
      if survey.is_ready(id) { survey.is_ready(user) }
    }
  }
}

proof fn ready_files_may_go(survey: Survey, state: State, batch: [FileId]) {
  require survey.describes(state) and every id in batch { survey.is_ready(id) }
  require every id in batch {
    if survey.required_by.get(id) is some(users) {
      every user in users { batch.has(user) }
    }
  }

  claim may_remove(state, batch)
}

proof fn parts_are_complete(survey: Survey, state: State, parts: Trails) {
  require survey.describes(state) and links.is_closed(parts, survey.requires)
  claim bundles.is_inherited(state.files, file => parts.has(file) and survey.is_complete(file))
  claim every id: FileId {
    if survey.is_ready(id) { survey.is_complete(id) }
  }

  claim every id: FileId {
    if survey.is_complete(id) { state.is_confirmed(id) }
  }
}

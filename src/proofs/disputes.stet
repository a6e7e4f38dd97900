// What a dispute is, why the search finds just those, and why there's one just when a file is
// disputed.
part of disputes

pub spec fn is_wanted(state: State, id: FileId) -> Bool {
  any depth: Int { is_wanted_within(state, id, depth) }
}

pub spec fn is_wanted_within(state: State, id: FileId, depth: Int) -> Bool {
  not is_secret(state, id)
    and (is_departing(state, id)
      or depth > 0 and any user: FileId {
        attaches(state, user, id) and is_wanted_within(state, user, depth - 1)
      })
}

pub spec fn is_needed_by(state: State, id: FileId, user: FileId) -> Bool {
  attaches(state, user, id) and is_wanted(state, user)
}

pub spec fn is_dispute(state: State, id: FileId) -> Bool {
  is_secret(state, id)
    and (is_departing(state, id) or any user: FileId { is_needed_by(state, id, user) })
}

spec fn lists_users(users: [FileId], state: State, id: FileId) -> Bool {
  division.is_ascending(users)
    and every user: FileId { users.has(user) == is_needed_by(state, id, user) }
}

spec fn is_listed(reader: Worker, state: State, id: FileId) -> Bool {
  is_dispute(state, id)
    and state.files.row(id) is some(file)
    and not reader.is_barred_from(file.tags)
}

spec fn Outline.describes(self, state: State) -> Bool {
  (every id: FileId { @secrets.has(id) == is_secret(state, id) })
    and (every id: FileId { @departing.has(id) == is_departing(state, id) })
    and every user: FileId, id: FileId {
      links.leads(@requires, user, id) == (attaches(state, user, id) and not is_secret(state, user))
    }
}

proof fn search_is_exact(state: State, outline: Outline, reached: Trails) {
  require outline.describes(state) and links.are_true(reached, outline.departing, outline.requires)
  require links.is_closed(reached, outline.requires)
    and every start in outline.departing { reached.has(start) }
  claim every id: FileId {
    is_wanted(state, id) == (reached.has(id) and not is_secret(state, id))
  }

  claim every id: FileId {
    is_dispute(state, id) == (reached.has(id) and is_secret(state, id))
  }

  prove every id, trail in reached {
    if not is_secret(state, id) { is_wanted(state, id) }
  } by {
    reached_is_wanted(state, outline, reached, id, trail)
  }

  prove every id: FileId, depth: Int {
    if is_wanted_within(state, id, depth) { reached.has(id) }
  } by {
    wanted_is_reached(state, outline, reached, id, depth)
  }
}

proof fn reached_is_wanted(
  state: State,
  outline: Outline,
  reached: Trails,
  id: FileId,
  trail: Trail,
) {
  require outline.describes(state) and links.are_true(reached, outline.departing, outline.requires)
  require reached.get(id) == trail and not is_secret(state, id)
  claim is_wanted_within(state, id, trail.steps)
  decreases trail.steps

  if trail.steps > 0 and reached.get(trail.previous) is some(earlier) {
    reached_is_wanted(state, outline, reached, trail.previous, earlier)
  }
}

proof fn wanted_is_reached(
  state: State,
  outline: Outline,
  reached: Trails,
  id: FileId,
  depth: Int,
) {
  require outline.describes(state) and is_wanted_within(state, id, depth)
  require links.is_closed(reached, outline.requires)
    and every start in outline.departing { reached.has(start) }
  claim reached.has(id)
  decreases depth

  if not is_departing(state, id) {
    prove every user: FileId {
      if attaches(state, user, id) and is_wanted_within(state, user, depth - 1) { reached.has(id) }
    } by {
      wanted_is_reached(state, outline, reached, user, depth - 1)
    }
  }
}

proof fn secrets_match_disputed_files(state: State, outline: Outline, reached: Trails) {
  require outline.describes(state) and links.are_true(reached, outline.departing, outline.requires)
  require links.is_closed(reached, outline.requires)
    and every start in outline.departing { reached.has(start) }
  claim (every id, _ in reached { not is_secret(state, id) })
    == every id: FileId { not is_disputed(state, id) }

  prove every id, trail in reached {
    if is_secret(state, id) { is_disputed(state, trail.start) }
  } by {
    links.start_needs(reached, outline.requires, id, trail, (user, depth) => {
      bundles.needs_within(state.files, user, id, depth)
    })
  }

  if every id, _ in reached { not is_secret(state, id) } {
    prove every id: FileId {
      if is_departing(state, id) { not is_disputed(state, id) }
    } by {
      bundles.parts_inherit(state.files, id, part => reached.has(part))
    }
  }
}

// Settling a dispute, as a change to the State.
part proofs/settling

import error
import server/saved_state { Tx }
import ./bundles
import ./consents
import ./disputes
import ./division { attaches, is_departing, is_disputed, is_secret }
import ./rules/consenting { has_consent_for }
import ./state { Document, FileVersion, Settlement, Signature, State }
import ./tags { FileId }
import ./versions

// Returns the settlement's number.
pub fn settle(edit state: State, tx: Tx, secret: FileVersion, stand_in: FileVersion?) -> Int {
  claim if succeeds { disputes.is_dispute(old state, secret.id) }
  claim if succeeds { has_consent_for(old state, secret, stand_in) }
  claim if succeeds {
    state.settlements.row(result) is some(record)
      and record.secret == secret
      and record.stand_in == stand_in
  }

  claim if succeeds {
    every id: FileId {
      if disputes.is_needed_by(old state, secret.id, id) {
        stand_in is some(named)
          and (old state).files.row(id) is some(earlier)
          and state.files.row(id) is some(later)
          and is_relinked(earlier, later, secret.id, named.id)
      } else {
        identical(state.files.row(id), (old state).files.row(id))
      }
    }
  }

  // Every secret is still one, and no file has become disputed.
  claim if succeeds {
    every id: FileId { is_secret(state, id) == is_secret(old state, id) }
  }

  claim if succeeds {
    every id: FileId {
      if is_disputed(state, id) { is_disputed(old state, id) }
    }
  }

  claim if succeeds and (old state).has_every_attachment() { state.has_every_attachment() }

  // It edits only wanted files, and none of those is a secret.
  claim every id: FileId {
    state.secret_versions.row(id) == (old state).secret_versions.row(id)
  }

  found = disputes.find(state)
  users = found.get(secret.id)
    else fail error.conflict("That file isn't a secret that's in dispute.", code: "no_dispute")
  signatures = signatures_for(state, secret, stand_in)
    else fail error.conflict("Not every owner consents to exactly that.", code: "not_agreed")

  var files = List<FileVersion>()
  if stand_in is some(named) {
    // Its consents would have lapsed if it had changed, but a proof doesn't know that.
    consents.check_stand_in(state, named)
    files = attach_stand_in(edit state, tx, users, secret.id, named.id)
  } else if not users.is_empty() {
    fail error.conflict("Files that the buyer needs require it.", code: "stand_in_needed")
  }

  number = state.settlements.size() + 1
  state.settlements.insert(number, Settlement {
    secret,
    stand_in,
    consents: signatures,
    settled_by: tx.user_id,
    settled_at: tx.now,
    files,
  })

  state.settled_in.put(secret.id, number)
  proof disputes_nothing_new(old state, state)
  number
}

// Returns none unless every owner has a standing consent to exactly this.
fn signatures_for(state: State, secret: FileVersion, stand_in: FileVersion?) -> List<Signature>? {
  claim if result is not none { has_consent_for(state, secret, stand_in) }

  var signatures = List<Signature>()
  for company in consents.companies_to_ask(division.stored(state, secret.id).tags) {
    consent = try consents.standing(state, secret.id, company)
    if consent.version != secret.version or consent.stand_in != stand_in { return none }
    signatures.push(Signature { company, given_by: consent.given_by, given_at: consent.given_at })
  }

  signatures
}

// Returns the versions that it makes.
fn attach_stand_in(
  edit state: State,
  tx: Tx,
  users: [FileId],
  secret: FileId,
  stand_in: FileId,
) -> List<FileVersion> {
  proved require division.is_ascending(users)
  proved require every id in users { not is_secret(state, id) }
  claim every id: FileId {
    state.secret_versions.row(id) == (old state).secret_versions.row(id)
  }

  claim every id: FileId {
    if users.has(id) {
      (old state).files.row(id) is some(earlier)
        and state.files.row(id) is some(later)
        and is_relinked(earlier, later, secret, stand_in)
    } else {
      identical(state.files.row(id), (old state).files.row(id))
    }
  }

  var made = List<FileVersion>()
  for id in users {
    version = versions.save_next(edit state, tx, id, file => {
      file.tags.requires = substituted(file.tags.requires, secret, stand_in)
    })

    made.push(FileVersion { id, version })
  }

  made
}

// Puts the stand-in in the secret's place, and keeps only its first mention.
fn substituted(requires: [FileId], secret: FileId, stand_in: FileId) -> List<FileId> {
  claim is_substitution(requires, result, secret, stand_in)

  var attachments = List<FileId>()
  for id in requires {
    if id == secret or id == stand_in {
      attachments.push_unique(stand_in)
    } else {
      attachments.push(id)
    }
  }

  attachments
}

expect substituted(["a", "secret", "b"], "secret", "copy") == ["a", "copy", "b"]
expect substituted(["secret", "a", "copy"], "secret", "copy") == ["copy", "a"]
expect substituted(["copy", "a", "secret"], "secret", "copy") == ["copy", "a"]
expect substituted(["a", "secret", "a", "secret"], "secret", "copy") == ["a", "copy", "a"]

// Proves that refusals give no hidden file away. Nothing calls this code, but main imports it so
// that it's proved.
import error
import ./access { Worker }
import ./consents
import ./handover
import ./state { Document, FileVersion, State }
import ./tags { FileId, Name }

type Outcome = picked(Document) | refused(error.Error)

fn outcome(pick: fn() -> Document fails error.Error) -> Outcome {
  :picked(pick() catch refusal { return :refused(refusal) })
}

// Whichever file staff ask to read or edit, they get the same file or the same refusal as they
// would if another company's confidential file didn't exist.
pub fn hidden_file_looks_missing(
  edit state: State,
  company: Name,
  asked: FileId,
  hidden: FileId,
) -> ProofOnly<Bool> fails nothing {
  claim result

  file = state.files.get(hidden) else return proof_only(true)
  if not file.tags.confidential or file.tags.owners.has(company) { return proof_only(true) }

  before = staff_outcomes(state, :staff_of(company), asked)
  state.files.remove(hidden)
  after = staff_outcomes(state, :staff_of(company), asked)
  proof_only(identical(before, after))
}

fn staff_outcomes(state: State, staff: Worker, id: FileId) -> (Outcome, Outcome) {
  (outcome(() => staff.file_to_read(state, id)), outcome(() => staff.file_to_edit(state, id)))
}

// Nor does naming a confidential file as a stand-in show that it exists.
pub fn confidential_stand_in_looks_missing(
  edit state: State,
  stand_in: FileVersion,
) -> ProofOnly<Bool> fails nothing {
  claim result

  if state.files.get(stand_in.id)?.tags.confidential != true { return proof_only(true) }

  before = stand_in_refusal(state, stand_in)
  state.files.remove(stand_in.id)
  after = stand_in_refusal(state, stand_in)
  proof_only(identical(before, after))
}

fn stand_in_refusal(state: State, stand_in: FileVersion) -> error.Error? {
  consents.check_stand_in(state, stand_in) catch refusal { return refusal }
  none
}

// Asking for a file that the manifest doesn't offer doesn't tell the buyer whether it exists.
pub fn unoffered_file_looks_missing(edit state: State, number: Int, id: FileId) -> ProofOnly<Bool>
    fails nothing {
  claim result

  if state.entries.get((number, id)) is some(:offered(_)) { return proof_only(true) }

  before = outcome(() => handover.file_to_deliver(state, number, id))
  state.files.remove(id)
  after = outcome(() => handover.file_to_deliver(state, number, id))
  proof_only(identical(before, after))
}

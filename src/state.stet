// The stored data, and the list of rules that every change has to pass. src/rules/ has what each
// rule tests.
import json { Json }
import server/attachments
import server/saved_state { Tx }
import server/store
import ./classes { Class, Sale }
import ./rules/consenting
import ./rules/editing
import ./rules/naming
import ./rules/offering
import ./rules/removing
import ./rules/taking_back
import ./tags { FileId, FileName, Name, Tags, spelling_key }

// The latest version of a file. `changed_by` is an account's id.
pub data Document {
  name: FileName,
  tags: Tags,
  content: attachments.File,
  version: Int,
  changed_by: Text,
  changed_at: Moment,
}

pub data FileIndexes { required: store.Index<FileId> }

pub FileIndexes is store.Indexes<FileId, Document> {
  fn add_keys(edit self, _id: FileId, file: Document) {
    claim every key: FileId {
      @required.has(key) == ((old @required).has(key) or file.tags.requires.has(key))
    }

    for required in file.tags.requires { @required.add(required) }
  }
}

// A manifest lists what has changed for the buyer since the ones before it. `has_more` means that
// another has to follow, because the changes didn't fit in one, or because this one takes back a
// file that the buyer still needs.
pub data Manifest { issued_by: Text, issued_at: Moment, has_more: Bool }

// The buyer is to delete every version of a withdrawn file, and those after a reverted one's kept
// version.
pub type Entry = offered(Offer) | withdrawn | reverted(kept_version: Int)

// What a manifest says of a file. It leaves out owners, deals and reasons, which are about the
// group's own business. It isn't Json, so that no route can send it whole, with its hash.
pub data Offer {
  name: FileName,
  version: Int,
  class: Class,
  size: Int,
  sha256: Text,
  requires: List<FileId>,
  confidential: Bool,
}

// The buyer's word that it has the file that one entry offers.
pub data Receipt is Json { confirmed_by: Text, confirmed_at: Moment }

// What's left of a removed file. `manifest` has the entry that the buyer confirmed.
pub data Removal { manifest: Int, removed_by: Text, removed_at: Moment }

pub data FileVersion is Json { id: FileId, version: Int }

// A company's word that one version of its secret may be settled, with this stand-in or with none.
pub data Consent { version: Int, stand_in: FileVersion?, given_by: Text, given_at: Moment }

// Who gave a consent that a settlement rested on.
pub data Signature is Json { company: Name, given_by: Text, given_at: Moment }

// `files` are the versions that it made.
pub data Settlement {
  secret: FileVersion,
  stand_in: FileVersion?,
  consents: List<Signature>,
  settled_by: Text,
  settled_at: Moment,
  files: List<FileVersion>,
}

// These bound the time that it takes to classify the whole store.
pub const max_files = 100_000
const max_attachments = 500_000

// Names, with the time that each was registered.
pub type Register = store.Table<Name, Moment, store.InMemory, NameIndexes>

pub data NameIndexes { spelling: store.Index<Text> }

pub NameIndexes is store.Indexes<Name, Moment> {
  // This isn't a unique key, since an older store may have two spellings of a name.
  fn add_keys(edit self, name: Name, _registered_at: Moment) { @spelling.add(spelling_key(name)) }
}

pub type State {
  pub companies: Register = store.Table(max_rows: 10_000),
  pub deals: Register = store.Table(max_rows: 100_000),
  // The company that each member of staff works for, by their account's id.
  pub employers: store.Table<Text, Name> = store.Table(),
  pub files: store.Table<FileId, Document, store.InMemory, FileIndexes> =
    store.Table(max_rows: max_files),
  // How many entries all the files' `requires` have together.
  pub attachment_count: Int = 0,
  pub sale: Sale? = none,
  // By number, from 1.
  pub manifests: store.Table<Int, Manifest> = store.Table(),
  pub entries: store.Table<(Int, FileId), Entry> = store.Table(),
  // For each file that's on offer, the manifest with its latest entry.
  pub offered_in: store.Table<FileId, Int> = store.Table(),
  // Under the keys of their entries.
  pub receipts: store.Table<(Int, FileId), Receipt> = store.Table(),
  pub removals: store.Table<FileId, Removal> = store.Table(),
  // For each file that a removed document required at any depth, the latest version that left with
  // one. The buyer keeps that for good.
  pub kept_versions: store.Table<FileId, Int> = store.Table(),
  // What an older store has in place of `kept_versions`: for each such file, one such document.
  // src/upgrade.stet empties it.
  pub owed_with: store.Table<FileId, FileId> = store.Table(),
  // By the secret and the company. This has lapsed ones too, so read it with `consents.standing`.
  pub consents: store.Table<(FileId, Name), Consent> = store.Table(),
  // By number, from 1.
  pub settlements: store.Table<Int, Settlement> = store.Table(),
  // For each file that has ever been settled, the number of its latest settlement.
  pub settled_in: store.Table<FileId, Int> = store.Table(),
  // For each file that has been edited while it was a secret, the last version that this replaced.
  pub secret_versions: store.Table<FileId, Int> = store.Table(),
}

pub State is store.Tables

pub const database = saved_state.Database<State>.new()

pub State is saved_state.Stored {
  keeps_members = true
  keeps_files = true

  fn add_to_change(before: State, edit after: State, edit _tx: Tx) {
    after.attachment_count += Int(
      after.files.total_change(before.files, file => file.tags.requires.size)
    )
  }

  // Every `guard_rule` and `keeps_rule` is checked as a change is saved, and the first that's
  // broken is reported. A `proved require` is proved of every route, but only if it's in this
  // function.
  fn rules(before: State, after: State, edit tx: Tx) {
    // A new table won't compile until it's listed here, as a reminder to give it rules.
    State {
      companies: _,
      deals: _,
      employers: _,
      files: _,
      attachment_count: _,
      sale: _,
      manifests: _,
      entries: _,
      offered_in: _,
      receipts: _,
      removals: _,
      kept_versions: _,
      owed_with: _,
      consents: _,
      settlements: _,
      settled_in: _,
      secret_versions: _,
    } = after

    // Names and the sale.
    names_stay = tx.keeps_rule("a registered name stays", naming.names_stay(before, after))
    proved require names_stay

    tx.guard_rule(
      "the first manifest fixes the departing company",
      naming.company_is_fixed(before, after),
      message: "The departing company can't change once a manifest has been issued.",
    )

    // Uploads and edits.
    tx.guard_rule(
      "a file requires only files that are in the store",
      editing.attachments_exist(before, after),
    )

    tx.guard_rule(
      "the files have at most 500,000 attachments in all",
      after.attachment_count <= max_attachments,
      message: "The store has too many required attachments.",
    )

    versions_rise =
      tx.keeps_rule("every edit makes a new version", editing.versions_rise(before, after))
    proved require versions_rise

    only_owners_edit = tx.keeps_rule(
      "staff change only their own company's files",
      editing.only_owners_edit(before, after, tx),
    )
    proved require only_owners_edit

    owners_keep_their_say = tx.keeps_rule(
      "staff keep their company as an owner, and a joint file's terms as they are",
      editing.owners_keep_their_say(before, after, tx),
    )
    proved require owners_keep_their_say

    // Manifests, receipts and the other records.
    records_stay =
      tx.keeps_rule("the handover's records never change", offering.records_stay(before, after))
    proved require records_stay

    no_secret_offered = tx.keeps_rule(
      "no manifest offers a remaining company's confidential file",
      offering.no_secret_offered(before, after),
    )
    proved require no_secret_offered

    offers_are_true =
      tx.keeps_rule("an offer describes its file", offering.offers_are_true(before, after))
    proved require offers_are_true

    latest_entry_stands = tx.keeps_rule(
      "only a file's latest entry stands",
      offering.latest_entry_stands(before, after),
    )
    proved require latest_entry_stands

    buyer_confirms = tx.keeps_rule(
      "only the buyer gives a receipt, and only for an offer",
      offering.buyer_confirms(before, after, tx),
    )
    proved require buyer_confirms

    // Removals.
    removed_with_receipt = tx.keeps_rule(
      "a file is removed only once the buyer has confirmed its latest version",
      removing.removed_with_receipt(before, after),
    )
    proved require removed_with_receipt

    group_keeps_its_own = tx.keeps_rule(
      "a file that the group has a claim on isn't removed",
      removing.group_keeps_its_own(before, after),
    )
    proved require group_keeps_its_own

    nothing_needs_it = tx.keeps_rule(
      "a file isn't removed while another requires it",
      removing.nothing_needs_it(before, after),
    )
    proved require nothing_needs_it

    attachments_confirmed = tx.keeps_rule(
      "a document isn't removed until the buyer has its attachments",
      removing.attachments_confirmed(before, after),
    )
    proved require attachments_confirmed

    // What's taken back from the buyer, and what it keeps.
    secrets_on_record = tx.keeps_rule(
      "a file's last version as a secret is on record",
      taking_back.secrets_on_record(before, after),
    )
    proved require secrets_on_record

    buyer_keeps_attachments = tx.keeps_rule(
      "what a removed document left with isn't taken back",
      taking_back.buyer_keeps_attachments(before, after),
    )
    proved require buyer_keeps_attachments

    tx.guard_rule("a kept version never falls", taking_back.no_kept_version_falls(before, after))

    none_newly_owed = tx.keeps_rule(
      "only an older store has owed files",
      taking_back.none_newly_owed(before, after),
    )
    proved require none_newly_owed

    // Consents and settlements.
    staff_consent = tx.keeps_rule(
      "only a company's staff give its consent, or take it back",
      consenting.staff_consent(before, after, tx),
    )
    proved require staff_consent

    owners_agree = tx.keeps_rule(
      "a settlement has every owner's standing consent",
      consenting.owners_agree(before, after),
    )
    proved require owners_agree

    settled_on_record = tx.keeps_rule(
      "a file is settled only with a record, and for good",
      consenting.settled_on_record(before, after),
    )
    proved require settled_on_record

    // These look at the whole store, which is too slow to do at each change, so they're only
    // proved.
    if not tx.skips_proof {
      proved require offering.offers_only_what_may_go(before, after)
      proved require taking_back.hides_no_exposed_offer(before, after)
      proved require if before.has_every_attachment() { after.has_every_attachment() }
      proved require removing.removes_whole_bundles(before, after)
      proved require removing.keeps_only_bundles(before, after)
    }
  }
}

// Whether an older store removed a document that required the file, and has a receipt for this
// version.
pub spec fn State.was_owed(self, id: FileId, version: Int) -> Bool {
  @owed_with.row(id) is not none and any number: Int {
    @receipts.row((number, id)) is not none
      and @entries.row((number, id)) is some(:offered(offer))
      and offer.version == version
  }
}

// Whether the buyer keeps the version that the store has, if it has one.
pub spec fn State.keeps_latest(self, id: FileId) -> Bool {
  if @files.row(id) is some(file) { @kept_versions.row(id) == file.version }
}

pub spec fn State.is_confirmed(self, id: FileId) -> Bool {
  @files.row(id) is some(file)
    and @offered_in.row(id) is some(number)
    and @receipts.row((number, id)) is not none
    and @entries.row((number, id)) is some(:offered(offer))
    and offer.version == file.version
    and offer.sha256 == file.content.sha256
}

pub spec fn State.has_every_attachment(self) -> Bool {
  every id: FileId {
    if @files.row(id) is some(file) {
      every part in file.tags.requires { @files.row(part) is not none }
    }
  }
}

pub proof fn new_store_has_every_attachment() { claim State {}.has_every_attachment() }

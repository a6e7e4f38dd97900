// The stored data, and the rules that every change has to pass.
import json { Json }
import server/attachments
import server/saved_state { Tx }
import server/store
import ./access { Role }
import ./bundles
import ./classes { Class, Sale }
import ./tags { FileId, FileName, Name, Tags, spelling_key }

// The latest version of a file. `changed_by` is an account's id.
pub data Document {
  name: FileName,
  tags: Tags,
  content: attachments.File,
  version: Int,
  changed_by: Text,
  changed_at: Moment,
}

pub data FileIndexes { required: store.Index<FileId> }

pub FileIndexes is store.Indexes<FileId, Document> {
  fn add_keys(edit self, _id: FileId, file: Document) {
    claim every key: FileId {
      @required.has(key) == ((old @required).has(key) or file.tags.requires.has(key))
    }

    for required in file.tags.requires { @required.add(required) }
  }
}

// A manifest lists what has changed for the buyer since the ones before it. `has_more` means that
// there were too many changes for one.
pub data Manifest { issued_by: Text, issued_at: Moment, has_more: Bool }

// The buyer is to delete every version of a withdrawn file, and those after a reverted one's kept
// version.
pub type Entry = offered(Offer) | withdrawn | reverted(kept_version: Int)

// What a manifest says of a file. It leaves out owners, deals and reasons, which are about the
// group's own business. It isn't Json, so that no route can send it whole, with its hash.
pub data Offer {
  name: FileName,
  version: Int,
  class: Class,
  size: Int,
  sha256: Text,
  requires: List<FileId>,
  confidential: Bool,
}

fn Offer.describes(self, file: Document) -> Bool {
  @name == file.name
    and @version == file.version
    and @size == file.content.blob.size
    and @sha256 == file.content.sha256
    and @requires == file.tags.requires
    and @confidential == file.tags.confidential
}

// The buyer's word that it has the file that one entry offers.
pub data Receipt is Json { confirmed_by: Text, confirmed_at: Moment }

// What's left of a removed file. `manifest` has the entry that the buyer confirmed.
pub data Removal { manifest: Int, removed_by: Text, removed_at: Moment }

pub data FileVersion is Json { id: FileId, version: Int }

// A company's word that one version of its secret may be settled, with this stand-in or with none.
pub data Consent { version: Int, stand_in: FileVersion?, given_by: Text, given_at: Moment }

// Who gave a consent that a settlement rested on.
pub data Signature is Json { company: Name, given_by: Text, given_at: Moment }

// `files` are the versions that it made.
pub data Settlement {
  secret: FileVersion,
  stand_in: FileVersion?,
  consents: List<Signature>,
  settled_by: Text,
  settled_at: Moment,
  files: List<FileVersion>,
}

// These bound the time that it takes to classify the whole store.
pub const max_files = 100_000
const max_attachments = 500_000

// Names, with the time that each was registered.
pub type Register = store.Table<Name, Moment, store.InMemory, NameIndexes>

pub data NameIndexes { spelling: store.Index<Text> }

pub NameIndexes is store.Indexes<Name, Moment> {
  // This isn't a unique key, since an older store may have two spellings of a name.
  fn add_keys(edit self, name: Name, _registered_at: Moment) { @spelling.add(spelling_key(name)) }
}

pub type State {
  pub companies: Register = store.Table(max_rows: 10_000),
  pub deals: Register = store.Table(max_rows: 100_000),
  // The company that each member of staff works for, by their account's id.
  pub employers: store.Table<Text, Name> = store.Table(),
  pub files: store.Table<FileId, Document, store.InMemory, FileIndexes> =
    store.Table(max_rows: max_files),
  // How many entries all the files' `requires` have together.
  pub attachment_count: Int = 0,
  pub sale: Sale? = none,
  // By number, from 1.
  pub manifests: store.Table<Int, Manifest> = store.Table(),
  pub entries: store.Table<(Int, FileId), Entry> = store.Table(),
  // For each file that's on offer, the manifest with its latest entry.
  pub offered_in: store.Table<FileId, Int> = store.Table(),
  // Under the keys of their entries.
  pub receipts: store.Table<(Int, FileId), Receipt> = store.Table(),
  pub removals: store.Table<FileId, Removal> = store.Table(),
  // For each file that a removed document required at any depth, the latest version that left with
  // one. The buyer keeps that for good.
  pub kept_versions: store.Table<FileId, Int> = store.Table(),
  // What an older store has in place of `kept_versions`: for each such file, one such document.
  // src/upgrade.stet empties it.
  pub owed_with: store.Table<FileId, FileId> = store.Table(),
  // By the secret and the company. This has lapsed ones too, so read it with `consents.standing`.
  pub consents: store.Table<(FileId, Name), Consent> = store.Table(),
  // By number, from 1.
  pub settlements: store.Table<Int, Settlement> = store.Table(),
  // For each file that has ever been settled, the number of its latest settlement.
  pub settled_in: store.Table<FileId, Int> = store.Table(),
  // For each file that has been edited while it was a secret, the last version that this replaced.
  pub secret_versions: store.Table<FileId, Int> = store.Table(),
}

pub State is store.Tables

pub const database = saved_state.Database<State>.new()

// Whether the file's standing offer is of this very version, and the buyer has confirmed it.
fn State.has_receipt_for(self, id: FileId, file: Document) -> Bool {
  @offered_in.get(id) is some(number)
    and @receipts.has((number, id))
    and @entries.get((number, id)) is some(:offered(offer))
    and offer.version == file.version
    and offer.sha256 == file.content.sha256
}

fn State.is_secret(self, file: Document) -> Bool {
  file.tags.confidential
    and @sale is some(terms)
    and file.tags.owners.any(owner => owner != terms.company)
}

// Whether every owner consents to these very versions, and they're still the latest.
pub fn State.has_consent_for(self, secret: FileVersion, stand_in: FileVersion?) -> Bool {
  file = @files.get(secret.id) else return false
  if stand_in is some(named) and @files.get(named.id)?.version != named.version { return false }
  file.version == secret.version and file.tags.owners.all(owner => {
    @consents.get((secret.id, owner)) is some(consent)
      and consent.version == secret.version
      and consent.stand_in == stand_in
  })
}

fn have_same_terms(a: Tags, b: Tags) -> Bool {
  a.confidential == b.confidential
    and a.owners.all(owner => b.owners.has(owner))
    and b.owners.all(owner => a.owners.has(owner))
}

pub State is saved_state.Stored {
  keeps_members = true
  keeps_files = true

  fn add_to_change(before: State, edit after: State, edit _tx: Tx) {
    after.attachment_count += Int(
      after.files.total_change(before.files, file => file.tags.requires.size)
    )
  }

  fn rules(before: State, after: State, edit tx: Tx) {
    // A new table won't compile until it's listed here.
    State {
      companies,
      deals,
      employers: _,
      files,
      attachment_count,
      sale,
      manifests,
      entries,
      offered_in,
      receipts,
      removals,
      kept_versions,
      owed_with,
      consents,
      settlements,
      settled_in,
      secret_versions,
    } = after

    names_stay = companies.all_old_rows(before.companies, _ => false)
      and deals.all_old_rows(before.deals, _ => false)
    kept_names_stay = tx.keeps_rule("a registered name stays", names_stay)
    proved require kept_names_stay

    attachments_exist = files.all_changes(before.files, (_, _, new_file) => match new_file {
      some(file) => file.tags.requires.all(id => files.has(id))
      none => true
    })

    tx.guard_rule("a file requires only files that are in the store", attachments_exist)

    tx.guard_rule(
      "the files have at most 500,000 attachments in all",
      attachment_count <= max_attachments,
      message: "The store has too many required attachments.",
    )

    // A receipt is for one version, so this is what makes it stop counting after an edit.
    versions_rise = files.all_changes(
      before.files,
      (_, old_file, new_file) => match (old_file, new_file) {
        (some(earlier), some(later)) => later.version > earlier.version
        else => true
      },
    )
    kept_versions_rise = tx.keeps_rule("every edit makes a new version", versions_rise)
    proved require kept_versions_rise

    only_owners_edit = tx.role == Role.admin.rank or files.all_old_rows(before.files, file => {
      before.employers.get(tx.user_id) is some(company) and file.tags.owners.has(company)
    })

    kept_only_owners_edit =
      tx.keeps_rule("staff change only their own company's files", only_owners_edit)
    proved require kept_only_owners_edit

    company_is_fixed = before.manifests.size() == 0 or sale?.company == before.sale?.company
    tx.guard_rule(
      "the first manifest fixes the departing company",
      company_is_fixed,
      message: "The departing company can't change once a manifest has been issued.",
    )

    // This reads the tags for itself, so it doesn't depend on the classifier.
    no_secret_offered = entries.all_changes(before.entries, ((_, id), _, new_entry) => {
      if new_entry is not some(:offered(_)) { return true }
      files.get(id) is some(file)
        and sale is some(terms)
        and (not file.tags.confidential or file.tags.owners.all(owner => owner == terms.company))
    })

    kept_no_secret_offered =
      tx.keeps_rule("no manifest offers a remaining company's confidential file", no_secret_offered)
    proved require kept_no_secret_offered

    // This is how a manifest knows of a secret that has come and gone since the one before.
    secrets_on_record = files.all_changes(
      before.files,
      (id, old_file, new_file) => match (old_file, new_file) {
        (some(file), some(_)) =>
          not before.is_secret(file) or secret_versions.get(id) == file.version
        else => true
      },
    )
      and secret_versions.all_changes(before.secret_versions, (id, _, new_version) => {
        before.files.get(id) is some(file)
          and before.is_secret(file)
          and new_version == file.version
      })

    kept_secrets_on_record =
      tx.keeps_rule("a file's last version as a secret is on record", secrets_on_record)
    proved require kept_secrets_on_record

    buyer_confirms = receipts.all_changes(before.receipts, (key, _, _) => {
      tx.role == Role.buyer.rank and tx.user_id != "" and entries.get(key) is some(:offered(_))
    })

    kept_buyer_confirms =
      tx.keeps_rule("only the buyer gives a receipt, and only for an offer", buyer_confirms)
    proved require kept_buyer_confirms

    removed_with_receipt = files.all_changes(
      before.files,
      (id, old_file, new_file) => match (old_file, new_file) {
        (some(file), none) => before.has_receipt_for(id, file) and removals.has(id)
        else => true
      },
    )
    kept_removed_with_receipt = tx.keeps_rule(
      "a file is removed only once the buyer has confirmed its latest version",
      removed_with_receipt,
    )
    proved require kept_removed_with_receipt

    group_keeps_its_own = files.all_changes(
      before.files,
      (_, old_file, new_file) => match (old_file, new_file) {
        (some(file), none) => sale is some(terms)
          and file.tags.owners.all(owner => owner == terms.company)
          and file.tags.deals.all(deal => terms.deals.has(deal))
        else => true
      },
    )
    kept_group_keeps_its_own =
      tx.keeps_rule("a file that the group has a claim on isn't removed", group_keeps_its_own)
    proved require kept_group_keeps_its_own

    nothing_needs_it = files.all_changes(before.files, (id, _, _) => {
      files.has(id) or files.count_by(it => it.required, id) == 0
    })

    kept_nothing_needs_it =
      tx.keeps_rule("a file isn't removed while another requires it", nothing_needs_it)
    proved require kept_nothing_needs_it

    // An attachment that goes in the same change is covered by `removed_with_receipt`.
    attachments_confirmed = files.all_changes(
      before.files,
      (_, old_file, new_file) => match (old_file, new_file) {
        (some(file), none) => file.tags.requires.all(id => match files.get(id) {
          some(attachment) =>
            before.has_receipt_for(id, attachment) and kept_versions.get(id) == attachment.version
          none => true
        })
        else => true
      },
    )
    kept_attachments_confirmed = tx.keeps_rule(
      "a document isn't removed until the buyer has its attachments",
      attachments_confirmed,
    )
    proved require kept_attachments_confirmed

    buyer_keeps_attachments = kept_versions.all_changes(
      before.kept_versions,
      (id, _, _) => kept_versions.has(id) or not files.has(id),
    )
      and entries.all_changes(before.entries, ((_, id), _, new_entry) => match new_entry {
        some(:withdrawn) => not kept_versions.has(id)
        some(:reverted(version)) => kept_versions.get(id) == version
        some(:offered(_)) | none => true
      })

    kept_buyer_keeps_attachments =
      tx.keeps_rule("what a removed document left with isn't taken back", buyer_keeps_attachments)
    proved require kept_buyer_keeps_attachments

    none_falls = kept_versions.all_changes(
      before.kept_versions,
      (_, old_version, new_version) => match (old_version, new_version) {
        (some(earlier), some(later)) => later >= earlier
        else => true
      },
    )
    tx.guard_rule("a kept version never falls", none_falls)

    // An owed file may be given a kept version with no removal.
    none_newly_owed = owed_with.all_changes(before.owed_with, (_, _, document) => document is none)
    kept_none_newly_owed = tx.keeps_rule("only an older store has owed files", none_newly_owed)
    proved require kept_none_newly_owed

    records_stay = manifests.all_old_rows(before.manifests, _ => false)
      and receipts.all_old_rows(before.receipts, _ => false)
      and removals.all_old_rows(before.removals, _ => false)
      and settlements.all_old_rows(before.settlements, _ => false)
      and entries.all_old_rows(before.entries, _ => false)
      and entries.all_changes(
        before.entries,
        ((number, _), _, _) => not before.manifests.has(number),
      )
    kept_records_stay = tx.keeps_rule("the handover's records never change", records_stay)
    proved require kept_records_stay

    // Receipts count through `offered_in`, so this is what makes a withdrawal or a reversion cancel
    // one.
    latest_entry_stands = entries.all_changes(before.entries, ((number, id), _, new_entry) => {
      if new_entry is some(:offered(_)) {
        offered_in.get(id) == number
      } else {
        not offered_in.has(id)
      }
    })
      and offered_in.all_changes(before.offered_in, (id, _, new_number) => match new_number {
        some(number) => not before.manifests.has(number)
        none => not files.has(id)
          or entries.get((manifests.size(), id)) is some(:withdrawn | :reverted(_))
      })

    kept_latest_entry_stands =
      tx.keeps_rule("only a file's latest entry stands", latest_entry_stands)
    proved require kept_latest_entry_stands

    offers_are_true = entries.all_changes(before.entries, ((_, id), _, new_entry) => {
      some(:offered(offer)) = new_entry else return true
      files.get(id) is some(file) and offer.describes(file)
    })

    kept_offers_are_true = tx.keeps_rule("an offer describes its file", offers_are_true)
    proved require kept_offers_are_true

    owners_keep_their_say = tx.role == Role.admin.rank
      or files.all_changes(before.files, (_, old_file, new_file) => {
        company = before.employers.get(tx.user_id) else return false
        later = new_file else return false
        earlier = old_file else later
        later.tags.owners.has(company)
          and (earlier.tags.owners.all(owner => owner == company)
            or have_same_terms(earlier.tags, later.tags))
      })

    kept_owners_keep_their_say = tx.keeps_rule(
      "staff keep their company as an owner, and a joint file's terms as they are",
      owners_keep_their_say,
    )
    proved require kept_owners_keep_their_say

    staff_consent = consents.all_changes(before.consents, ((_, company), _, new_consent) => {
      if new_consent is some(consent) and consent.given_by != tx.user_id { return false }
      tx.role == Role.staff.rank and before.employers.get(tx.user_id) == company
    })

    kept_staff_consent =
      tx.keeps_rule("only a company's staff give its consent, or take it back", staff_consent)
    proved require kept_staff_consent

    owners_agree = settlements.all_changes(before.settlements, (_, _, new_settlement) => {
      settlement = new_settlement else return true
      before.has_consent_for(settlement.secret, settlement.stand_in)
    })

    kept_owners_agree =
      tx.keeps_rule("a settlement has every owner's standing consent", owners_agree)
    proved require kept_owners_agree

    settled_on_record = settled_in.all_changes(before.settled_in, (id, _, new_number) => {
      new_number is some(number) and settlements.read(number, it => it.secret.id) == id
    })

    kept_settled_on_record =
      tx.keeps_rule("a file is settled only with a record, and for good", settled_on_record)
    proved require kept_settled_on_record

    // These look at the whole store, which is too slow to do at each change, so they're only
    // proved.
    if not tx.skips_proof {
      proved require offers_only_what_may_go(before, after)
      proved require hides_no_exposed_offer(before, after)
      proved require if before.has_every_attachment() { after.has_every_attachment() }
      proved require removes_whole_bundles(before, after)
      proved require keeps_only_bundles(before, after)
    }
  }
}

spec fn offers_only_what_may_go(before: State, after: State) -> Bool {
  every key: (Int, FileId) {
    if before.entries.row(key) is none and after.entries.row(key) is some(:offered(_)) {
      bundles.needs_no_secret(after.files, after.sale, key.1)
        and bundles.goes_with_sale(after.files, after.sale, key.1)
    }
  }
}

// Only a file's latest entry is looked at, so a new offer would leave the buyer the earlier one.
spec fn hides_no_exposed_offer(before: State, after: State) -> Bool {
  every key: (Int, FileId) {
    if before.entries.row(key) is none and after.entries.row(key) is some(:offered(_)) {
      not before.is_exposed(key.1)
    }
  }
}

// Whether the file is on offer at a version that the buyer can't keep, and was a secret at one
// between that and its latest.
pub spec fn State.is_exposed(self, id: FileId) -> Bool {
  @files.row(id) is some(file)
    and @secret_versions.row(id) is some(secret_version)
    and @offered_in.row(id) is some(number)
    and @entries.row((number, id)) is some(:offered(offer))
    and offer.version < secret_version < file.version
    and if @kept_versions.row(id) is some(kept) { offer.version > kept }
}

// The buyer has confirmed all that a removed document required, and will keep it.
pub spec fn removes_whole_bundles(before: State, after: State) -> Bool {
  every id: FileId, part: FileId {
    if after.files.row(id) is none and bundles.needs(before.files, id, part) {
      before.is_confirmed(part) and after.keeps_latest(part)
    }
  }
}

// A kept version can't be taken back, so keeping too much would give the group's files away.
pub spec fn keeps_only_bundles(before: State, after: State) -> Bool {
  every id: FileId {
    if after.kept_versions.row(id) is some(version) and before.kept_versions.row(id) != version {
      before.was_owed(id, version)
        or before.files.row(id)?.version == version and any document: FileId {
          after.files.row(document) is none and bundles.needs(before.files, document, id)
        }
    }
  }
}

// Whether an older store removed a document that required the file, and has a receipt for this
// version.
pub spec fn State.was_owed(self, id: FileId, version: Int) -> Bool {
  @owed_with.row(id) is not none and any number: Int {
    @receipts.row((number, id)) is not none
      and @entries.row((number, id)) is some(:offered(offer))
      and offer.version == version
  }
}

// Whether the buyer keeps the version that the store has, if it has one.
pub spec fn State.keeps_latest(self, id: FileId) -> Bool {
  if @files.row(id) is some(file) { @kept_versions.row(id) == file.version }
}

pub spec fn State.is_confirmed(self, id: FileId) -> Bool {
  @files.row(id) is some(file)
    and @offered_in.row(id) is some(number)
    and @receipts.row((number, id)) is not none
    and @entries.row((number, id)) is some(:offered(offer))
    and offer.version == file.version
    and offer.sha256 == file.content.sha256
}

spec fn State.has_every_attachment(self) -> Bool {
  every id: FileId {
    if @files.row(id) is some(file) {
      every part in file.tags.requires { @files.row(part) is not none }
    }
  }
}

pub proof fn new_store_has_every_attachment() { claim State {}.has_every_attachment() }

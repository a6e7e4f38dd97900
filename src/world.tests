// A model for histories.tests: a store, and a buyer who keeps what it downloads and deletes what
// it's told to. Each step looks for the harm that must never happen.
import error
import server/attachments
import server/saved_state { Tx }
import ./access { Role }
import ./clearance { Cleared, Scope }
import ./consents
import ./disputes
import ./division
import ./handover
import ./samples { Company, Deal, Sample, new_document, sale_of, sample_tags, state_with, tagged }
import ./settling
import ./state { Document, FileVersion, State }
import ./tags { FileId, Name, Tags }
import ./versions

pub type Step =
  | upload(Sample)
  | rewrite(u8)
  | retag(u8, Sample)
  | hide_briefly(u8, Company)
  | set_deals(List<Deal>)
  | issue
  | fetch(u8)
  | fetch_all
  | remove
  | remove_deals(Deal, Deal?)
  | consent(secret: u8, stand_in: u8?, refuser: Company?)
  | take_back(u8)
  | settle(u8)

// A file's id and one of its versions.
type Version = (FileId, Int)

data Proposal { secret: FileVersion, stand_in: FileVersion? }

pub type World {
  state: State,
  // What the buyer has been offered, and hasn't been told to delete.
  offered: Set<Version> = Set(),
  // Those of them whose file has been a secret since they were offered.
  exposed: Set<Version> = Set(),
  // The manifest with each entry that the buyer has yet to try, or has been told to try again.
  to_fetch: Map<FileId, Int> = Map(),
  // The hash of each of the buyer's copies.
  delivered: Map<Version, Text> = Map(),
  // The removed documents, and all that they required as they left.
  handed_over: Set<Version> = Set(),
  // All that owners have been asked to consent to, and the consents that still stand.
  proposals: List<Proposal> = [],
  standing: Map<(FileId, Name), Proposal> = Map(),
}

pub fn World.new(files: Map<FileId, Tags>) -> World { World { state: state_with(files) } }

fn latest_of(known: [Version], id: FileId) -> Int? {
  known.filter(version => version.0 == id).map(version => version.1).max()
}

fn World.kept_version(self, id: FileId) -> Int? { latest_of(@handed_over.keys(), id) }

fn World.has_copy(self, id: FileId, file: Document) -> Bool {
  @delivered.get((id, file.version)) == file.content.sha256
}

// Whether a version that the buyer can't keep for good has been offered, and not taken back.
fn World.has_later_offer(self, id: FileId) -> Bool {
  kept = @kept_version(id) else 0
  @offered.any(version => version.0 == id and version.1 > kept)
}

// The same, of a version that was offered before the file was last a secret.
fn World.is_exposed(self, id: FileId) -> Bool {
  kept = @kept_version(id) else 0
  @exposed.any(version => version.0 == id and version.1 > kept)
}

fn World.delete_after(edit self, id: FileId, last_kept: Int) {
  expect @has_later_offer(id) and (@is_exposed(id) or not buyer_needs(@state, id))
  @exposed.retain(version => version.0 != id or version.1 <= last_kept)
  @offered.retain(version => version.0 != id or version.1 <= last_kept)
  @delivered.retain((version, _) => version.0 != id or version.1 <= last_kept)
}

// Makes a change that has to pass the store's rules.
fn World.change(edit self, role: Role, make_edit: fn(edit State, Tx) fails error.Error) {
  before = copy @state
  var after = copy before, tx = saved_state.fake_tx(role.name, Moment.epoch(), role.rank)
  make_edit(edit after, tx)
  saved_state.run_rules(before, after, edit tx)
  expect tx.broken_rule is none
  @standing.retain((_, proposal) => {
    ids = [some(proposal.secret), proposal.stand_in].filter_map(named => named?.id)
    ids.all(id => after.files.get(id) == before.files.get(id))
  })

  for version in @offered {
    if after.files.get(version.0) is some(file) and is_secret(file.tags) { @exposed.add(version) }
  }

  @state = after
}

fn World.change_for(edit self, company: Name, make_edit: fn(edit State, Tx) fails error.Error) {
  @state.employers.put("staff", company)
  @change(:staff, make_edit)
}

fn World.upload(edit self, sample: Sample) {
  id = "{@state.files.size() + @state.removals.size()}"
  file = new_document(id, sample_tags(sample, @state.files.all().keys()))
  @change(:admin, (state, _) => state.files.insert(id, file))
}

fn World.revise(edit self, choice: u8, make_edit: fn(edit Document, [FileId])) {
  ids = @state.files.all().keys()
  if ids.is_empty() { return }
  id = ids[Int(choice) % ids.size]
  @change(:admin, (state, tx) => {
    _ = versions.save_next(edit state, tx, id, file => make_edit(edit file, ids))
  })
}

// Returns false if there was nothing new.
pub fn World.issue(edit self) -> Bool {
  @change(
    :admin,
    (state, tx) => _ = handover.issue_manifest(edit state, tx, 3),
  ) catch error.Error { status: 409, .. } {
    expect @state.manifests.all().values().last()?.has_more != true
    @expect_nothing_due()
    return false
  }

  number = @state.manifests.size()
  for ((_, id), entry) in @state.entries.all().under(number).to_list() {
    _ = @to_fetch.swap_remove(id)
    match entry {
      :offered(offer) => {
        expect buyer_needs(@state, id) and not @is_exposed(id)
        @offered.add((id, offer.version))
        @to_fetch[id] = number
      }
      :withdrawn => @delete_after(id, 0)
      :reverted(version) => {
        expect @kept_version(id) == version
        @delete_after(id, version)
      }
    }
  }

  expect @handed_over.all(version => @delivered.has(version))
  if @state.manifests.get(number)?.has_more == false { @expect_nothing_due() }
  true
}

fn World.expect_nothing_due(self) {
  for (id, file) in @state.files.all().to_list() {
    expect not @is_exposed(id)
    if buyer_needs(@state, id) {
      expect @offered.has((id, file.version))
    } else {
      expect not @has_later_offer(id)
    }
  }
}

fn World.fetch(edit self, number: Int, id: FileId) {
  file = handover.file_to_deliver(@state, number, id) catch refused {
    expect "{refused.status} {refused.code}" == @refusal_for(number, id)
    if refused.code != "held" { @stop_trying(number, id) }
    return
  }

  @stop_trying(number, id)
  expect buyer_needs(@state, id) and not needs_secret(@state, id)
  @delivered[(id, file.version)] = file.content.sha256
  @change(:buyer, (state, tx) => handover.confirm(edit state, tx, number, id, file.content.sha256))
}

fn World.stop_trying(edit self, number: Int, id: FileId) {
  if @to_fetch.get(id) == number { _ = @to_fetch.swap_remove(id) }
}

fn World.refusal_for(self, number: Int, id: FileId) -> Text {
  some(:offered(offer)) = @state.entries.get((number, id)) else return "404 "
  file = @state.files.get(id) else return "410 removed"
  if @kept_version(id) == offer.version { return "410 handed_over" }
  has_later_entry = @state.entries.all().keys().any(key => key.0 > number and key.1 == id)
  if has_later_entry or file.version != offer.version { "409 superseded" } else { "409 held" }
}

pub fn World.fetch_all(edit self) {
  for (number, id) in @state.entries.all().keys() { @fetch(number, id) }
}

// The file itself, and all that it requires at any depth.
fn bundle_of(state: State, id: FileId) -> List<FileId> {
  var bundle: List<FileId> = [id]
  for _ in 0..state.files.size() {
    for part in copy bundle {
      for required in division.stored(state, part).tags.requires { bundle.push_unique(required) }
    }
  }

  bundle
}

fn needs_secret(state: State, id: FileId) -> Bool {
  bundle_of(state, id).any(part => is_secret(division.stored(state, part).tags))
}

fn is_secret(tags: Tags) -> Bool {
  tags.confidential and tags.owners.any(owner => owner != "hikari")
}

// Whether a stored file that departs, and isn't disputed, is this one or requires it.
fn buyer_needs(state: State, id: FileId) -> Bool {
  sale = state.sale else panic("every world has a sale")
  state.files.all().to_list().any(((user, file)) => {
    (file.tags.owners.has(sale.company) or file.tags.deals.any(deal => sale.deals.has(deal)))
      and bundle_of(state, user).has(id)
      and not needs_secret(state, user)
  })
}

fn World.remove(edit self, scope: Scope = :all_files) -> Cleared {
  before = copy @state
  var cleared = Cleared { removed: 0, has_more: false }
  @change(:admin, (state, tx) => cleared = clearance.remove_ready(edit state, tx, 2, scope))
  for (id, file) in before.files.all().to_list() {
    if @state.files.has(id) {
      expect file.tags.requires.all(required => @state.files.has(required))
      continue
    }

    expect file.tags.owners.all(owner => owner == "hikari")
    for part in bundle_of(before, id) {
      attachment = division.stored(before, part)
      expect @has_copy(part, attachment)
      @handed_over.add((part, attachment.version))
    }
  }

  for id in @state.files.all().keys() { expect @state.kept_versions.get(id) == @kept_version(id) }
  expect cleared.removed == before.files.size() - @state.files.size()
  cleared
}

// The files of these deals that are ready, and that no other file requires. It's worked out from
// the pending list, by dropping files until none of the rest is required from outside.
fn removable_by(state: State, deals: [Name]) -> List<FileId> {
  survey = clearance.Survey(state)
  var ids = state.files.all().keys().filter(id => {
    own = division.stored(state, id).tags.deals
    survey.progress(state, id) == :ready and own.size > 0 and own.all(deal => deals.has(deal))
  })

  for _ in 0..state.files.size() {
    ids = ids.filter(id => division.files_requiring(state, id).all(user => ids.has(user)))
  }

  ids
}

// Returns whether there's more.
pub fn World.remove_deals(edit self, deals: [Name]) -> Bool {
  (stored, removable) = (@state.files.all().keys(), removable_by(@state, deals))
  cleared = @remove(:deals(Set.of(deals)))
  expect stored.all(id => @state.files.has(id) or removable.has(id))
  expect cleared.removed >= min(removable.size, 2)

  left = removable_by(@state, deals)
  expect left == removable.filter(id => @state.files.has(id))
  expect cleared.has_more == (left.size > 0)
  cleared.has_more
}

fn chosen<T: Copy + Owned>(items: [T], choice: u8) -> T? {
  items.get(Int(choice) % max(items.size, 1))
}

fn World.latest_where(self, test: fn(Tags) -> Bool) -> List<FileVersion> {
  files = @state.files.all().to_list().filter(((_, file)) => test(file.tags))
  files.map(((id, file)) => FileVersion { id, version: file.version })
}

// Every owner but the refuser consents.
fn World.propose(edit self, proposal: Proposal, refuser: Company?) {
  @proposals.push(proposal)
  for owner in division.stored(@state, proposal.secret.id).tags.owners {
    if refuser is some(company) and company.name == owner { continue }
    @change_for(
      owner,
      (state, tx) => _ = consents.give(edit state, tx, proposal.secret, proposal.stand_in),
    )
    @standing[(proposal.secret.id, owner)] = proposal
  }
}

fn disputed_files(state: State) -> List<FileId> {
  reasons = division.all_reasons(state)
  reasons.keys().filter(id => reasons[id].class() is :disputed)
}

// Returns false if it was refused.
fn World.settle(edit self, proposal: Proposal) -> Bool {
  Proposal { secret, stand_in } = proposal
  before = copy @state
  is_allowed = disputes.find(before).get(secret.id) is some(users)
    and (users.is_empty() or stand_in is not none)
    and division.stored(before, secret.id).tags.owners
      .all(owner => @standing.get((secret.id, owner)) == proposal)
  @change(
    :admin,
    (state, tx) => _ = settling.settle(edit state, tx, secret, stand_in),
  ) catch error.Error { status: 409, .. } {
    expect not is_allowed
    return false
  }

  expect is_allowed and not disputes.find(@state).has(secret.id)
  expect Set.of(disputed_files(before)).has_all(Set.of(disputed_files(@state)))
  true
}

pub fn sakuras_file(confidential: Bool) -> Sample {
  Sample {
    owners: :listed(:sakura, none, none),
    deals: :no_deal,
    requires: (none, none),
    confidential,
  }
}

fn World.settle_all(edit self) {
  @upload(sakuras_file(confidential: false))
  stand_in = @latest_where(may_stand_in)[0]
  for id in disputes.find(@state).keys() {
    proposal = Proposal {
      secret: FileVersion { id, version: division.stored(@state, id).version },
      stand_in,
    }

    @propose(proposal, none)
    expect @settle(proposal)
  }

  expect disputed_files(@state) == []
}

fn may_stand_in(tags: Tags) -> Bool { not tags.confidential and tags.requires.is_empty() }

pub fn World.play(edit self, step: Step) {
  match step {
    :upload(sample) => @upload(sample)
    :rewrite(choice) =>
      @revise(choice, (file, _) => file.content = attachments.fake_file("{file.content.sha256}!"))
    :retag(choice, sample) => @revise(choice, (file, ids) => file.tags = sample_tags(sample, ids))
    :hide_briefly(choice, owner) => {
      tags = chosen(@state.files.all().values(), choice)?.tags else return
      @revise(choice, (file, _) => file.tags = tagged([owner.name], confidential: true))
      @revise(choice, (file, _) => file.tags = tags)
    }
    :set_deals(deals) => @change(:admin, (state, _) => state.sale = sale_of(:hikari, deals))
    :issue => _ = @issue()
    :fetch(choice) => {
      keys = @state.entries.all().reversed().keys()
      (number, id) = keys.get(Int(choice) % 6) else return
      @fetch(number, id)
    }
    :fetch_all => @fetch_all()
    :remove => _ = @remove()
    :remove_deals(first, second) =>
      _ = @remove_deals(sale_of(:hikari, [first, second else first]).deals.keys())
    :consent(secret_choice, stand_in_choice, refuser) => {
      secret = chosen(@latest_where(is_secret), secret_choice) else return
      stand_in = if stand_in_choice is some(choice) {
        chosen(@latest_where(may_stand_in), choice)
      } else {
        none
      }

      @propose(Proposal { secret, stand_in }, refuser)
    }
    :take_back(choice) => {
      (id, company) = chosen(@standing.keys(), choice) else return
      @change_for(company, (state, tx) => consents.take_back(edit state, tx, id))
      _ = @standing.swap_remove((id, company))
    }
    :settle(choice) => _ = @settle(chosen(@proposals, choice) else return)
  }
}

pub fn play_to_the_end(files: Map<FileId, Tags>, steps: [Step]) {
  var world = World(files)
  for step in steps { world.play(step) }
  world.finish()
  world.settle_all()
  world.finish()
}

// Completes the handover, and checks what the buyer is left with.
pub fn World.finish(edit self) {
  while @issue() {}
  for id, number in copy @to_fetch { @fetch(number, id) }
  expect @to_fetch.is_empty()
  for (id, file) in @state.files.all().to_list() {
    expect @has_copy(id, file) or not buyer_needs(@state, id)
  }

  @fetch_all()
  while @remove().removed > 0 {}
  expect not @issue()
  for id, reason in division.all_reasons(@state) {
    file = division.stored(@state, id)
    expect reason.class() is not :moving
    if reason.class() is :shared {
      expect @has_copy(id, file)
      expect file.tags.requires.all(part => @has_copy(part, division.stored(@state, part)))
    } else {
      expect latest_of(@delivered.keys(), id) == @kept_version(id)
    }
  }
}

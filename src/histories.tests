// Plays generated handovers against a buyer who keeps what it downloads and deletes what's
// withdrawn, and looks for the harm that must never happen.
import error
import server/attachments
import server/saved_state { Tx }
import ./access { Role }
import ./clearance
import ./division
import ./handover
import ./samples {
  Deal, Sample, new_document, sale_of, sample_files, sample_tags, state_with, tagged,
}
import ./state { Document, State }
import ./tags { FileId, Tags }

type Step =
  | upload(Sample)
  | rewrite(u8)
  | retag(u8, Sample)
  | set_deals(List<Deal>)
  | issue
  | fetch(u8)
  | fetch_all
  | remove

// `delivered` has the hash of each of the buyer's copies, and `removed` has the bundle that each
// removed document left with.
type World {
  state: State,
  delivered: Map<FileId, Text> = Map(),
  removed: Map<FileId, List<FileId>> = Map(),
}

// Makes a change that has to pass the store's rules.
fn World.change(edit self, role: Role, make_edit: fn(edit State, Tx) fails error.Error) {
  before = copy @state
  var after = copy before, tx = saved_state.fake_tx(role.name, Moment.epoch(), role.rank)
  make_edit(edit after, tx)
  saved_state.run_rules(before, after, edit tx)
  expect tx.broken_rule is none
  @state = after
}

fn World.upload(edit self, sample: Sample) {
  id = "{@state.files.size() + @removed.size}"
  file = new_document(id, sample_tags(sample, @state.files.all().keys()))
  @change(:admin, (state, _) => state.files.insert(id, file))
}

fn World.revise(edit self, choice: u8, make_edit: fn(edit Document, [FileId])) {
  ids = @state.files.all().keys()
  if ids.is_empty() { return }
  @change(:admin, (state, _) => {
    expect state.files.update(ids[Int(choice) % ids.size], file => {
      file.version += 1
      make_edit(edit file, ids)
    })
  })
}

// Returns false if there was nothing new.
fn World.issue(edit self) -> Bool {
  @change(
    :admin,
    (state, tx) => _ = handover.issue_manifest(edit state, tx, 3),
  ) catch error.Error { status: 409, .. } {
    return false
  }

  for ((_, id), entry) in @state.entries.all().under(@state.manifests.size()).to_list() {
    if entry is :withdrawn { _ = @delivered.swap_remove(id) }
  }

  for _, bundle in @removed { expect bundle.all(part => @delivered.has(part)) }
  true
}

fn World.fetch(edit self, number: Int, id: FileId) {
  file = handover.file_to_deliver(@state, number, id) catch error.Error {
    status: 404 | 409 | 410,
    ..,
  } {
    return
  }

  expect not needs_secret(@state, id)
  @delivered[id] = file.content.sha256
  @change(:buyer, (state, tx) => handover.confirm(edit state, tx, number, id, file.content.sha256))
}

fn World.fetch_all(edit self) {
  for (number, id) in @state.entries.all().keys() { @fetch(number, id) }
}

// The file itself, and all that it requires at any depth.
fn bundle_of(state: State, id: FileId) -> List<FileId> {
  var bundle: List<FileId> = [id]
  for _ in 0..state.files.size() {
    for part in copy bundle {
      for required in division.stored(state, part).tags.requires { bundle.push_unique(required) }
    }
  }

  bundle
}

fn needs_secret(state: State, id: FileId) -> Bool {
  bundle_of(state, id)
    .map(part => division.stored(state, part).tags)
    .any(tags => tags.confidential and tags.owners.any(owner => owner != "hikari"))
}

// Returns false if nothing was removed.
fn World.remove(edit self) -> Bool {
  before = copy @state
  @change(:admin, (state, tx) => _ = clearance.remove_ready(edit state, tx, 2))
  for (id, file) in before.files.all().to_list() {
    if @state.files.has(id) {
      expect file.tags.requires.all(required => @state.files.has(required))
      continue
    }

    expect file.tags.owners.all(owner => owner == "hikari")
    @removed[id] = bundle_of(before, id)
    for part in @removed[id] {
      expect @delivered.get(part) == division.stored(before, part).content.sha256
    }
  }

  @state.files.size() < before.files.size()
}

fn World.play(edit self, step: Step) {
  match step {
    :upload(sample) => @upload(sample)
    :rewrite(choice) =>
      @revise(choice, (file, _) => file.content = attachments.fake_file("{file.content.sha256}!"))
    :retag(choice, sample) => @revise(choice, (file, ids) => file.tags = sample_tags(sample, ids))
    :set_deals(deals) => @change(:admin, (state, _) => state.sale = sale_of(:hikari, deals))
    :issue => _ = @issue()
    :fetch(choice) => {
      keys = @state.entries.all().reversed().keys()
      (number, id) = keys.get(Int(choice) % 6) else return
      @fetch(number, id)
    }
    :fetch_all => @fetch_all()
    :remove => _ = @remove()
  }
}

fn play_to_the_end(files: Map<FileId, Tags>, steps: [Step]) {
  var world = World { state: state_with(files) }
  for step in steps { world.play(step) }

  while world.issue() {}
  world.fetch_all()
  while world.remove() {}
  expect not world.issue()
  for id, reason in division.all_reasons(world.state) {
    file = division.stored(world.state, id)
    expect reason.class() is not :moving
    if reason.class() is :shared {
      expect world.delivered.get(id) == file.content.sha256
      expect file.tags.requires.all(required => world.delivered.has(required))
    } else {
      expect world.delivered.has(id) == world.removed.any((_, bundle) => bundle.has(id))
    }
  }
}

test "no history loses or leaks a file, and every handover can be finished" (
  samples: List<Sample>,
  steps: List<Step>,
) {
  play_to_the_end(sample_files(samples.first_items(6)), steps)
}

// A drawn history seldom removes a document whose attachments stay, so these start from there.
test "whatever follows a removal, the buyer keeps what the document required" (steps: List<Step>) {
  chain = Map.of_pairs<FileId, Tags>([
    ("0", tagged(["hikari"], requires: ["1"])),
    ("1", tagged(["sakura"], requires: ["2"])),
    ("2", tagged(["fuji"])),
  ])

  opening: List<Step> = [:issue, :fetch_all, :remove]
  play_to_the_end(chain, opening + steps)
}

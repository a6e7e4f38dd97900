import ./samples { Company, Deal, Sample, hikari_sale, sale_of, sample_files, sample_ids, tagged }

fn reasons_of(files: [Tags], settled: List<FileId> = []) -> List<Reason> {
  var by_id = Map<FileId, Tags>()
  for at, tags in files { by_id["{at}"] = tags }
  classify(by_id, hikari_sale(), Set.of(settled)).values()
}

expect reasons_of([]) == []

test "a file with no attachments goes by its owners and deals" {
  expect reasons_of([tagged(["hikari"])]) == [:only_departing]
  expect reasons_of([tagged(["hikari"], ["lng"], confidential: true)]) == [:only_departing]
  expect reasons_of([tagged(["sakura"], ["steel"], confidential: true)]) == [:only_remaining]
  expect reasons_of([tagged(["hikari", "sakura"])]) == [:jointly_owned("sakura")]
  expect reasons_of([tagged(["sakura"], ["lng"])]) == [:in_departing_deal("lng")]
  expect reasons_of([tagged(["hikari"], ["lng", "steel"])]) == [:in_staying_deal("steel")]
  expect reasons_of([tagged(["sakura"], ["lng"], confidential: true)])
    == [:confidential_to("sakura")]
  expect reasons_of([tagged(["hikari", "sakura"], confidential: true)])
    == [:confidential_to("sakura")]
}

test "a reason names the owner or the deal that it's about, wherever that's listed" {
  expect reasons_of([tagged(["hikari", "hikari"], ["solar", "lng"])]) == [:only_departing]
  expect reasons_of([tagged(["fuji", "sakura"], ["rice", "steel"])]) == [:only_remaining]
  expect reasons_of([tagged(["hikari", "fuji", "sakura"])]) == [:jointly_owned("fuji")]
  expect reasons_of([tagged(["fuji"], ["rice", "steel", "solar"])]) == [:in_departing_deal("solar")]
  expect reasons_of([tagged(["hikari"], ["lng", "solar", "rice"])]) == [:in_staying_deal("rice")]
}

test "an attachment that the other side needs is shared" {
  expect reasons_of([tagged(["hikari"], requires: ["1"]), tagged(["sakura"])])
    == [:only_departing, :needed_by_departing("0")]
  expect reasons_of([tagged(["sakura"], requires: ["1"]), tagged(["hikari"])])
    == [:only_remaining, :needed_by_remaining("0")]
}

test "a confidential file holds a document from any depth, and nothing else leaves for it" {
  files = [
    tagged(["hikari"], requires: ["1", "3"]),
    tagged(["sakura"], requires: ["2"]),
    tagged(["sakura"], confidential: true),
    tagged(["hikari"]),
  ]

  expect reasons_of(files)
    == [:requires_confidential("2"), :only_remaining, :only_remaining, :needed_by_remaining("0")]
}

test "documents that require each other move together" {
  expect reasons_of([tagged(["hikari"], requires: ["1"]), tagged(["hikari"], requires: ["0", "1"])])
    == [:only_departing, :only_departing]
}

test "a settled file is withheld only while it's a secret that would depart" {
  cases: List<(Tags, Reason)> = [
    (tagged(["sakura"], ["lng"], confidential: true), :withheld),
    (tagged(["hikari", "sakura"], confidential: true), :withheld),
    (tagged(["sakura"], confidential: true), :only_remaining),
    (tagged(["sakura"], ["lng"]), :in_departing_deal("lng")),
    (tagged(["hikari"], confidential: true), :only_departing),
  ]
  for (tags, reason) in cases { expect reasons_of([tags], ["0"]) == [reason] }
}

test "a withheld file still holds a document that requires it, and keeps its own attachments" {
  files = [
    tagged(["hikari"], requires: ["1"]),
    tagged(["sakura"], ["lng"], ["2"], confidential: true),
    tagged(["hikari"]),
  ]
  expect reasons_of(files, ["1"])
    == [:requires_confidential("1"), :withheld, :needed_by_remaining("1")]
}

expect Reason.withheld.explanation()
  == "It would depart, but it's confidential, and was withheld by a settlement."

fn explanations_of(files: [Tags]) -> List<Text> {
  reasons_of(files).map(reason => reason.explanation())
}

test "an explanation says which owner or deal decides the class" {
  files = [
    tagged(["hikari"], ["solar"]),
    tagged(["fuji"], ["rice"]),
    tagged(["hikari", "fuji"]),
    tagged(["sakura"], ["steel", "solar"]),
    tagged(["hikari"], ["lng", "rice"]),
    tagged(["hikari", "fuji"], confidential: true),
  ]

  expect explanations_of(files) == [
    "Only the departing company owns it, and nothing that remains needs it.",
    "Only remaining companies own it, and nothing that goes to the buyer needs it.",
    "The departing company owns it with fuji, which remains.",
    "A remaining company owns it, but it's in the departing deal solar.",
    "The departing company owns it, but it's in the deal rice, which stays.",
    "It would depart, but it's confidential to fuji, which remains.",
  ]
}

test "an explanation doesn't call a remaining company's attachment departing" {
  files = [
    tagged(["hikari"], requires: ["1"]),
    tagged(["sakura"], requires: ["2"]),
    tagged(["sakura"]),
  ]
  expect explanations_of(files)[2]
    == "A remaining company owns it, but it's required by 1, which the buyer gets."
}

test "an explanation doesn't call the departing company's disputed document remaining" {
  files = [
    tagged(["hikari"], requires: ["1", "2"]),
    tagged(["hikari"]),
    tagged(["sakura"], confidential: true),
  ]
  expect explanations_of(files)[..2] == [
    "It would depart, but it requires 2, a remaining company's confidential file.",
    "The departing company owns it, but it's required by 0, which the group keeps.",
  ]
}

// A slow model, from the words of SPEC.md and NOTES.md.
data Model { files: Map<FileId, Tags>, sale: Sale, settled: Set<FileId> }

// The file itself, and all that it requires at any depth.
fn Model.bundle(self, id: FileId) -> List<FileId> {
  var found: List<FileId> = [id]
  for _ in 0..@files.size {
    for known in copy found {
      for required in @files[known].requires { found.push_unique(required) }
    }
  }

  found
}

// The file itself, and all that require it at any depth.
fn Model.users(self, id: FileId) -> List<FileId> {
  @files.keys().filter(other => @bundle(other).has(id))
}

fn Model.remaining_owners(self, id: FileId) -> List<Name> {
  @files[id].owners.filter(owner => owner != @sale.company)
}

fn Model.departs(self, id: FileId) -> Bool {
  if @settled.has(id) and @is_secret(id) { false } else { @departs_by_tags(id) }
}

fn Model.departs_by_tags(self, id: FileId) -> Bool {
  @files[id].owners.has(@sale.company) or @files[id].deals.any(deal => @sale.deals.has(deal))
}

fn Model.remains(self, id: FileId) -> Bool {
  not @remaining_owners(id).is_empty() or @files[id].deals.any(deal => not @sale.deals.has(deal))
}

fn Model.is_secret(self, id: FileId) -> Bool {
  @files[id].confidential and not @remaining_owners(id).is_empty()
}

fn Model.is_disputed(self, id: FileId) -> Bool {
  @departs(id) and @bundle(id).any(part => @is_secret(part))
}

fn Model.class(self, id: FileId) -> Class {
  if @is_disputed(id) { return :disputed }
  users = @users(id)
  if not users.any(user => @departs(user) and not @is_disputed(user)) { return :staying }
  if users.any(user => @remains(user) or @is_disputed(user)) { :shared } else { :moving }
}

// Whether all that the reason's explanation says is true.
fn Model.bears_out(self, id: FileId, reason: Reason) -> Bool {
  tags = @files[id]
  is_owned = tags.owners.has(@sale.company)
  match reason {
    :only_departing =>
      is_owned and not @remains(id) and @users(id).all(user => @class(user) is :moving)
    :only_remaining =>
      not @departs_by_tags(id) and @users(id).all(user => @class(user) is :staying | :disputed)
    :withheld => @departs_by_tags(id) and not @departs(id)
    :jointly_owned(owner) => is_owned and @remaining_owners(id).has(owner)
    :in_departing_deal(deal) => @sale.deals.has(deal) and tags.deals.has(deal) and not is_owned
    :in_staying_deal(deal) =>
      not @sale.deals.has(deal) and tags.deals.has(deal) and @remaining_owners(id).is_empty()
    :needed_by_departing(some(other)) => not is_owned
      and other != id
      and @files[other].requires.has(id)
      and @class(other) is :moving | :shared
    :needed_by_remaining(some(other)) =>
      is_owned and other != id and @files[other].requires.has(id) and @class(other) is not :moving
    :confidential_to(owner) => @remaining_owners(id).has(owner) and @is_secret(id)
    :requires_confidential(some(other)) =>
      other != id and @is_secret(other) and @bundle(id).has(other)
    :needed_by_departing(none) | :needed_by_remaining(none) | :requires_confidential(none) => false
  }
}

fn expect_models_answers(samples: [Sample], sale: Sale, settled: [u8]) {
  files = sample_files(samples.first_items(12))
  model = Model { files, sale, settled: sample_ids(files, settled) }
  reasons = classify(files, sale, model.settled)
  expect reasons.keys() == model.files.keys()
  for id, reason in reasons {
    expect reason.class() == model.class(id)
    expect model.bears_out(id, reason)
  }
}

test "every file has the model's class, and a true reason" (
  samples: List<Sample>,
  company: Company,
  deals: List<Deal>,
  settled: List<u8>,
) {
  for sale in [hikari_sale(), sale_of(company, deals)] {
    expect_models_answers(samples, sale, [])
    expect_models_answers(samples, sale, settled)
  }
}

// These tests break each rule on purpose. The routes never do, so nothing else would notice if a
// rule were weakened.
import ./access { Role }
import ./clearance
import ./division
import ./handover
import ./samples { at_version, new_document, state_with, tagged }

fn tx_of(role: Role) -> Tx { saved_state.fake_tx(role.name, Moment.epoch(), role.rank) }

// Every file but "secret" is offered in manifest 1, and all of those but "unconfirmed" are
// confirmed. "old" has been removed. The member of staff works for Sakura.
fn midway() -> State {
  var state = state_with(Map.of_pairs<FileId, Tags>([
    ("annex", tagged(["hikari"])),
    ("cover", tagged(["hikari"], requires: ["unconfirmed"])),
    ("joint", tagged(["hikari", "sakura"], requires: ["annex"])),
    ("old", tagged(["hikari"])),
    ("own", tagged(["hikari"], ["lng"])),
    ("secret", tagged(["hikari", "sakura"], confidential: true)),
    ("steel", tagged(["hikari"], ["steel"])),
    ("unconfirmed", tagged(["hikari"])),
  ]))

  state.companies.insert("sakura", Moment.epoch())
  state.deals.insert("lng", Moment.epoch())
  state.employers.insert("staff", "sakura")
  _ = handover.issue_manifest(edit state, tx_of(:admin), 100)
  confirm(edit state, "old")
  expect clearance.remove_ready(edit state, tx_of(:admin), 100).removed == 1
  for id in ["annex", "cover", "joint", "own", "steel"] { confirm(edit state, id) }
  state
}

fn confirm(edit state: State, id: FileId) {
  handover.confirm(edit state, tx_of(:buyer), 1, id, division.stored(state, id).content.sha256)
}

fn drop(edit state: State, id: FileId) {
  state.removals.insert(id, state.removals.get("old") else panic("it was removed"))
  state.files.remove(id)
}

fn withdraw(edit state: State, id: FileId, entry: Entry = :withdrawn) {
  state.manifests.insert(2, state.manifests.get(1) else panic("it was issued"))
  state.entries.insert((2, id), entry)
  state.offered_in.remove(id)
}

fn offer(edit state: State, id: FileId, distort: fn(edit Offer)) {
  var offered = handover.offer_of(division.stored(state, id), :shared)
  distort(edit offered)
  state.entries.insert((2, id), :offered(offered))
  state.offered_in.put(id, 2)
}

fn revise(edit state: State, id: FileId, tags: Tags) {
  expect state.files.update(id, file => file = Document { ..file, tags, version: file.version + 1 })
}

// Returns the name or the message of the first rule that the edit breaks, or else "".
fn broken_rule(role: Role, before: State, make_edit: fn(edit State)) -> Text {
  var after = copy before, tx = tx_of(role)
  make_edit(edit after)
  saved_state.run_rules(before, after, edit tx)
  if tx.broken_rule is some(broken) { "{broken.text()}" } else { "" }
}

fn breaks(words: Str, role: Role, make_edit: fn(edit State)) -> Bool {
  broken_rule(role, midway(), make_edit).contains(words)
}

fn is_allowed(role: Role, make_edit: fn(edit State)) -> Bool {
  broken_rule(role, midway(), make_edit) == ""
}

test "removal needs a receipt for the latest version" {
  expect is_allowed(:admin, state => drop(edit state, "own"))
  expect breaks("confirmed", :admin, state => drop(edit state, "unconfirmed"))
  expect breaks("confirmed", :admin, state => drop(edit state, "secret"))
  expect breaks("confirmed", :admin, state => state.files.remove("own"))

  var edited = midway()
  revise(edit edited, "own", tagged(["hikari"]))
  expect broken_rule(:admin, edited, state => drop(edit state, "own")).contains("confirmed")
}

test "removal needs a receipt for each attachment too" {
  expect breaks("has its attachments", :admin, state => drop(edit state, "cover"))
}

test "a removed document's attachments stay with the buyer" {
  var confirmed = midway()
  confirm(edit confirmed, "unconfirmed")
  expect broken_rule(:admin, confirmed, state => drop(edit state, "cover"))
    .contains("has its attachments")

  confirmed.kept_versions.insert("unconfirmed", 1)
  expect broken_rule(:admin, confirmed, state => drop(edit state, "cover")) == ""
  expect broken_rule(:admin, confirmed, state => withdraw(edit state, "own")) == ""
  expect broken_rule(:admin, confirmed, state => withdraw(edit state, "unconfirmed"))
    .contains("isn't taken back")
  expect broken_rule(:admin, confirmed, state => state.kept_versions.remove("unconfirmed"))
    .contains("isn't taken back")
  expect broken_rule(:admin, confirmed, state => state.kept_versions.put("unconfirmed", 0))
    .contains("never falls")
}

test "a reversion is to the kept version, and ends the offer" {
  expect breaks("isn't taken back", :admin, state => withdraw(edit state, "own", :reverted(1)))

  var kept = midway()
  kept.kept_versions.insert("own", 2)
  expect broken_rule(:admin, kept, state => withdraw(edit state, "own", :reverted(2))) == ""
  expect broken_rule(:admin, kept, state => withdraw(edit state, "own", :reverted(each(1, 3))))
    .contains("isn't taken back")
  expect broken_rule(:admin, kept, state => state.entries.insert((2, "own"), :reverted(2)))
    .contains("latest entry")
}

test "nothing marks a file as owed" {
  expect breaks("older store", :admin, state => state.owed_with.insert("joint", "old"))
}

test "what the group has a claim on, or needs, stays" {
  expect breaks("claim", :admin, state => drop(edit state, "joint"))
  expect breaks("claim", :admin, state => drop(edit state, "steel"))
  expect breaks("another requires it", :admin, state => drop(edit state, "annex"))
  expect breaks(
    "in the store",
    :admin,
    state => revise(edit state, "own", tagged(["hikari"], requires: ["old"])),
  )
}

test "an edit makes a version, and is by an owner" {
  expect is_allowed(:staff, state => revise(edit state, "joint", tagged(["sakura", "hikari"])))
  expect breaks("own company", :staff, state => revise(edit state, "own", tagged(["sakura"])))
  expect breaks("own company", :buyer, state => revise(edit state, "own", tagged(["hikari"])))
  expect breaks(
    "new version",
    :admin,
    state => _ = state.files.update("own", file => file.name = "b"),
  )
}

test "staff can't give a file away, or change a joint file's terms" {
  tags = each(
    tagged(["sakura"]),
    tagged(["hikari"]),
    tagged(["hikari", "sakura", "fuji"]),
    tagged(["hikari", "sakura"], confidential: true),
  )
  expect breaks("as an owner", :staff, state => revise(edit state, "joint", tags))
  expect breaks("as an owner", :staff, state => {
    state.files.insert("new", new_document("new", tagged(["hikari"])))
  })
}

test "a remaining company's confidential file can't be offered" {
  expect is_allowed(:admin, state => offer(edit state, "own", _ => {}))
  expect breaks("confidential", :admin, state => offer(edit state, "secret", _ => {}))
}

test "a secret's version goes on record when it's edited, and nothing else does" {
  open = tagged(["hikari", "sakura"])
  expect breaks("on record", :admin, state => revise(edit state, "secret", open))
  expect breaks("on record", :admin, state => state.secret_versions.put("joint", 1))
  expect breaks("on record", :admin, state => state.secret_versions.put("secret", each(0, 2)))
  expect is_allowed(:admin, state => {
    revise(edit state, "secret", open)
    state.secret_versions.put("secret", 1)
  })

  var reopened = midway()
  revise(edit reopened, "secret", open)
  reopened.secret_versions.put("secret", 1)
  expect broken_rule(:admin, reopened, state => state.secret_versions.remove("secret"))
    .contains("on record")
}

test "an offer says what the file is" {
  expect breaks("describes", :admin, state => offer(edit state, "cover", it => match each(0..6) {
    0 => it.name = "other.txt"
    1 => it.version += 1
    2 => it.size += 1
    3 => it.sha256 = "other"
    4 => it.requires = []
    else => it.confidential = true
  }))
}

test "an entry replaces the file's earlier ones" {
  expect breaks("latest entry", :admin, state => state.offered_in.remove("own"))
  expect breaks("latest entry", :admin, state => state.entries.insert((2, "own"), :withdrawn))
  expect breaks("latest entry", :admin, state => {
    offer(edit state, "own", _ => {})
    state.offered_in.put("own", 1)
  })

  var withdrawn = midway()
  withdraw(edit withdrawn, "own")
  expect broken_rule(:admin, withdrawn, state => state.offered_in.put("own", 1))
    .contains("latest entry")
}

test "only the buyer gives a receipt" {
  receipt = Receipt { confirmed_by: "buyer", confirmed_at: Moment.epoch() }
  expect is_allowed(:buyer, state => confirm(edit state, "unconfirmed"))
  expect breaks("only the buyer", each(:admin, :staff), state => confirm(edit state, "unconfirmed"))
  expect breaks("only the buyer", :buyer, state => state.receipts.insert((1, "secret"), receipt))
}

test "records and names never change" {
  expect breaks("never change", :admin, state => state.manifests.remove(1))
  expect breaks("never change", :admin, state => state.entries.put((1, "own"), :withdrawn))
  expect breaks("never change", :admin, state => state.entries.put((1, "secret"), :withdrawn))
  expect breaks("never change", :buyer, state => state.receipts.remove((1, "own")))
  expect breaks("never change", :admin, state => state.removals.remove("old"))
  expect breaks("name stays", :admin, state => state.companies.remove("sakura"))
  expect breaks("name stays", :admin, state => state.deals.remove("lng"))
  expect breaks("can't change", :admin, state => state.sale = none)
}

test "the store has at most 500,000 attachments" {
  expect is_allowed(:admin, state => state.attachment_count = 500_000)
  expect breaks("too many", :admin, state => state.attachment_count = 500_001)
}

fn consent_by(given_by: Str, stand_in: FileVersion? = none) -> Consent {
  Consent { version: 1, stand_in, given_by, given_at: Moment.epoch() }
}

test "only a company's staff give its consent or take it back, in their own name" {
  expect is_allowed(:staff, state => state.consents.put(("secret", "sakura"), consent_by("staff")))

  forgeries: List<(Role, Name, Text)> = [
    (:admin, "sakura", "admin"),
    (:buyer, "sakura", "buyer"),
    (:staff, "hikari", "staff"),
    (:staff, "sakura", "a colleague"),
  ]
  for (role, company, giver) in forgeries {
    expect breaks(
      "its consent",
      role,
      state => state.consents.put(("secret", company), consent_by(giver)),
    )
  }

  var given = midway()
  given.consents.put(("secret", "hikari"), consent_by("aiko"))
  expect broken_rule(
    each(:admin, :staff),
    given,
    state => state.consents.remove(("secret", "hikari")),
  ).contains("its consent")
}

// Both owners of "secret" have consented to it, with "own" as its stand-in.
fn agreed() -> State {
  var state = midway()
  for company in ["hikari", "sakura"] {
    state.consents.put(("secret", company), consent_by("staff", at_version("own")))
  }

  state
}

fn record_settlement(edit state: State) {
  state.settlements.insert(1, Settlement {
    secret: at_version("secret"),
    stand_in: at_version("own"),
    consents: [],
    settled_by: "admin",
    settled_at: Moment.epoch(),
    files: [],
  })

  state.settled_in.insert("secret", 1)
}

test "a settlement needs every owner's consent to the latest versions" {
  var before = agreed()
  expect broken_rule(:admin, before, state => record_settlement(edit state)) == ""

  match each(0..5) {
    0 => before.consents.remove(("secret", "hikari"))
    1 => before.consents.put(("secret", "hikari"), consent_by("staff"))
    2 => expect before.consents.update(("secret", "hikari"), consent => consent.version = 0)
    3 => expect before.files.update("secret", file => file.version += 1)
    else => expect before.files.update("own", file => file.version += 1)
  }

  expect broken_rule(:admin, before, state => record_settlement(edit state)).contains("every owner")
}

test "a file is settled only with a record, and neither is undone" {
  var settled = agreed()
  record_settlement(edit settled)
  expect broken_rule(:admin, settled, state => state.settled_in.put("joint", each(1, 2)))
    .contains("a record")
  expect broken_rule(:admin, settled, state => state.settled_in.remove("secret"))
    .contains("for good")
  expect broken_rule(:admin, settled, state => state.settlements.remove(1)).contains("never change")
}

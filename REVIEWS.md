# Reviews

## 2027-01-08, of 2ca389c

One small bug. Hikari departs, and Sakura and Fuji remain.

### The bug: a deal can be registered twice, in two widths

- **Input.** `POST /deals` with `ｶﾞｽ` (U+FF76 U+FF9E U+FF7D), and then with `カ゛ス` (U+30AB U+309B U+30B9). The
  second is the first widened a character at a time, or `ガス` with its mark typed as a character of its own.
- **Right answer.** 409 `taken`. NOTES.md refuses a name that differs from another only in width, or in how a
  mark was typed. `ガス` does get 409.
- **What it did.** 201, and the same for `ﾊﾟﾝ` and then `ハ゜ン`. With `ｶﾞｽ` in the sale, Sakura's file in `カ゛ス`
  was `staying`, so the buyer would never get it, and Hikari's was `shared`, so it would never be removed.

### For the owner to decide

Each of these was seen. None breaks a stated rule, but each could hurt a user. The worst is first.

1. **Leaving `/by-deal` off the path removes every deal's files, for good.** `charter` is in `lng`, `order` is in
   `steel`, and both are confirmed. `POST /removals` with `{"deals":["lng"]}` ignored its body, replied 200 and
   removed both. The ticket says that this route answers as it did. Should it refuse a body?
2. **A file that the buyer was told to delete can be confirmed without a new download.** `deed` was confirmed,
   withdrawn, and then offered again with the same content. The buyer copied the hash that the first manifest
   still shows into a new receipt, and `deed` was removed. If it had obeyed the withdrawal, no copy is left.
   Rule 8 allows this. Should a withdrawn file need a new download?
3. **One index can stop all removal by deal, without a word.** `charter` is in `lng`, and Hikari's `index`, in
   no deal, requires it. Both are `ready`. Naming all of the sale's deals got `{"removed":0,"has_more":false}`,
   just as a finished deal does. This is the open question in NOTES.md, and README.md's advice to name the deals
   of both can't work here. Should the reply count what it left?
4. **A stand-in goes to the buyer without its owner being asked.** Sakura named Fuji's open `customers` as the
   stand-in for its secret. After the settlement the buyer downloaded it. Nobody at Fuji had a say.
5. **A file that turns secret still shows in an earlier manifest.** Sakura's `Layoffs at Sakura` was offered,
   made confidential and withdrawn before the buyer had looked. Its download got 409, but the buyer could read
   its name and size, and test guesses at its content: a wrong hash got 409, and the right one 200.
6. **The largest settlement fails in the 8 GiB that README.md first advises,** as it goes on to say.
   `slow/full_settlement.py` with `STET_MEMORY=8G` got 507, "ask for less at a time", but a settlement can't be
   split. With short tags, settling 99,000 files took 4 s.

Also seen, and left to the server library or already accepted:
- After 99,001 of one person's files were removed at once, their uploads got 503 for about 40 s.
- A download that had begun went on for 17 s after its account was disabled.
- With 30,000 of Sakura's files under Hikari's indexes, one that's in no deal took 0.11 s to download.

### What was tried on the built server, and held

- 120 random histories of 350 steps, against a separate model: uploads, edits by every role, changes of the
  sale, consents, settlements, manifests, downloads, receipts, both removals, and kills. Classes, disputes,
  entries, kept versions and what the buyer was left with all agreed.
- 300 races of two removals by deal with an edit, a retagging or a new dependent. Two administrators
  disabling each other at once. Downloads of 100 MiB during an edit, a removal and a change to confidential.
- Strangers, reused idempotency keys, uploads that were cut off, repeated and misspelled parameters, bad cursors,
  odd names, an empty file, and the same content in three files.
- Stored content that was cut short, altered or missing (503). A log that was cut short, and a second server
  on the same folder (neither starts).
- Stores of about 99,000 files: three settlements of all of them, a restart, a whole handover by deal, one
  cycle, the largest tags, and lists for staff who may read almost none.

Not tried: opening an older store, a full disk, or a power failure.

## 2027-01-08, a second review, of 64bd3fe

One bug. This looked where the review above didn't, and the code is the same.

### The bug: the buyer is sent to a later manifest for a file that no later manifest has

- **Input.** Hikari and Sakura own `cover`, which requires Hikari's `contract`, which requires Sakura's open `policy`.
  1. Manifest 1 offers all three. Before the buyer downloads them, Sakura makes `policy` confidential.
  2. The buyer's three downloads each get 409 `superseded`: "This entry is out of date. See a later manifest."
  3. The dispute is settled with Sakura's `redacted`, and the administrator issues manifest 2.
- **Right answer.** The buyer can get `cover`, which is `shared`, by doing as it's told. So either a later manifest
  offers it, or the refusal says to try that entry again. README.md has the buyer apply each manifest once, says
  that an entry that's out of date can't be downloaded, and says that a buyer who follows the manifests is left
  with what it should keep. NOTES.md says that a file that's held after its manifest can't be downloaded from that one.
- **What it did.** Manifest 2 offered `contract` and `redacted`, withdrew `policy`, said that there was no more, and
  didn't mention `cover`. Another manifest got 409 `nothing_new`, and `GET /removals/pending` was empty. So the
  handover looked finished, and the buyer didn't have `cover`. Its entry in manifest 1 had gone back to 200, but
  nothing tells the buyer that. The only sign is the entry's missing receipt, which the withdrawn `policy` lacks too.
- **Two more ways to see it.** If Hikari alone owns `cover`, it stays `awaiting_receipt`,
  and holds back `contract`. And with no dispute at all: Sakura's `survey` is in `lng` and is offered, and the buyer
  asks for it while `lng` is briefly out of the sale. It gets the same 409, and once `lng` is back, a new manifest gets
  `nothing_new`. In no case was a file removed that the buyer lacked.

### For the owner to decide

Each of these was seen. None breaks a stated rule, but each could hurt a user. The worst is first.

1. **A secret that's redacted in place is never taken back.** The buyer downloaded Sakura's `prices`, which was open
   by mistake. Sakura made it confidential, replaced the content, and opened it again, all between two manifests.
   Manifest 2 offered version 4 and withdrew nothing, so the buyer keeps version 1. Once the contract that required
   it was removed, making it confidential again got `nothing_new`. Should a spell as a secret withdraw the earlier versions?
2. **An older store's copied receipts still count.** On the build of 61fa906, the buyer copied two hashes from a
   manifest and downloaded nothing. This build opened that store, and `POST /removals` destroyed both files. Should
   receipts from before the hashes were hidden have to be given again?
3. **Restoring a copy of the data folder reuses manifest and version numbers.** After manifest 2, the store was put
   back to a copy from before it. The next manifest was also number 2. It withdrew a file that had turned confidential,
   and offered a version 2 with other content than the buyer's version 2. A buyer who applies each manifest once
   skips it, and the store no longer knows of a file that the first manifest 2 sent. README.md doesn't warn of this.
4. **Hikari's staff can send the buyer any open file of the group's.** Hikari's `note` required three of Sakura's
   files in the staying deal `rice`. They were offered, and once `note` was removed the buyer kept them for good.
   Sakura isn't asked, and the administrator can't see a manifest before the buyer can.
5. **The last manifest can say `has_more` for good.** With 1,001 files due, manifest 1 said so. The last file's deal
   then left the sale, and the next manifest got `nothing_new`. A buyer who waits for the end is never told.

Also seen: in a full store with the largest tags and the advised 8 GiB, two classifications at once worked. Of four
at once, one or two got 507 or 503. The server stayed up, and with ordinary tags 16 at once worked.

### What was tried on the built server, and held

- Older stores. 100 random histories began on one of four earlier builds and went on in this one, against a model of
  the buyer. Files, manifests, removals, kept versions and what the buyer was left with all agreed. So did a store of
  300 manifests. An earlier build refused an upgraded store, and left it unharmed.
- A disk that refuses writes, by a limit on file size, during an upload, an edit, a manifest, a receipt, a removal and
  a settlement: 507, nothing changed, and a retry after a restart worked. Syncs that fail, and a kill during one, lost no content.
- Accounts: changing a password, logging out, guessing, Japanese names, and restarting with `ADMIN_NAME` set to a
  disabled administrator or to the buyer. An upload under way is refused if its account is disabled, its password
  changes, or its file or attachment is removed.
- Uploads that are partial, compressed or multipart (all refused), odd values and names in the query, and null, missing or
  repeated JSON fields. Resumed and conditional downloads, and `HEAD`, none of which showed a hash.
- A file of exactly 1 GiB, and one byte more. Twelve downloads of it at once and an upload, each lasting over two minutes.
  Thirty uploads racing for the store's last places.

Not tried: a real power failure, or the toolchain's backup scripts.

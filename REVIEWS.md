# Reviews

## 2027-01-08, of 2ca389c

One small bug. Hikari departs, and Sakura and Fuji remain.

### The bug: a deal can be registered twice, in two widths

- **Input.** `POST /deals` with `ｶﾞｽ` (U+FF76 U+FF9E U+FF7D), and then with `カ゛ス` (U+30AB U+309B U+30B9). The
  second is the first widened a character at a time, or `ガス` with its mark typed as a character of its own.
- **Right answer.** 409 `taken`. NOTES.md refuses a name that differs from another only in width, or in how a
  mark was typed. `ガス` does get 409.
- **What it did.** 201, and the same for `ﾊﾟﾝ` and then `ハ゜ン`. With `ｶﾞｽ` in the sale, Sakura's file in `カ゛ス`
  was `staying`, so the buyer would never get it, and Hikari's was `shared`, so it would never be removed.

### For the owner to decide

Each of these was seen. None breaks a stated rule, but each could hurt a user. The worst is first.

1. **Leaving `/by-deal` off the path removes every deal's files, for good.** `charter` is in `lng`, `order` is in
   `steel`, and both are confirmed. `POST /removals` with `{"deals":["lng"]}` ignored its body, replied 200 and
   removed both. The ticket says that this route answers as it did. Should it refuse a body?
2. **A file that the buyer was told to delete can be confirmed without a new download.** `deed` was confirmed,
   withdrawn, and then offered again with the same content. The buyer copied the hash that the first manifest
   still shows into a new receipt, and `deed` was removed. If it had obeyed the withdrawal, no copy is left.
   Rule 8 allows this. Should a withdrawn file need a new download?
3. **One index can stop all removal by deal, without a word.** `charter` is in `lng`, and Hikari's `index`, in
   no deal, requires it. Both are `ready`. Naming all of the sale's deals got `{"removed":0,"has_more":false}`,
   just as a finished deal does. This is the open question in NOTES.md, and README.md's advice to name the deals
   of both can't work here. Should the reply count what it left?
4. **A stand-in goes to the buyer without its owner being asked.** Sakura named Fuji's open `customers` as the
   stand-in for its secret. After the settlement the buyer downloaded it. Nobody at Fuji had a say.
5. **A file that turns secret still shows in an earlier manifest.** Sakura's `Layoffs at Sakura` was offered,
   made confidential and withdrawn before the buyer had looked. Its download got 409, but the buyer could read
   its name and size, and test guesses at its content: a wrong hash got 409, and the right one 200.
6. **The largest settlement fails in the 8 GiB that README.md first advises,** as it goes on to say.
   `slow/full_settlement.py` with `STET_MEMORY=8G` got 507, "ask for less at a time", but a settlement can't be
   split. With short tags, settling 99,000 files took 4 s.

Also seen, and left to the server library or already accepted:
- After 99,001 of one person's files were removed at once, their uploads got 503 for about 40 s.
- A download that had begun went on for 17 s after its account was disabled.
- With 30,000 of Sakura's files under Hikari's indexes, one that's in no deal took 0.11 s to download.

### What was tried on the built server, and held

- 120 random histories of 350 steps, against a separate model: uploads, edits by every role, changes of the
  sale, consents, settlements, manifests, downloads, receipts, both removals, and kills. Classes, disputes,
  entries, kept versions and what the buyer was left with all agreed.
- 300 races of two removals by deal with an edit, a retagging or a new dependent. Two administrators
  disabling each other at once. Downloads of 100 MiB during an edit, a removal and a change to confidential.
- Strangers, reused idempotency keys, uploads that were cut off, repeated and misspelled parameters, bad cursors,
  odd names, an empty file, and the same content in three files.
- Stored content that was cut short, altered or missing (503). A log that was cut short, and a second server
  on the same folder (neither starts).
- Stores of about 99,000 files: three settlements of all of them, a restart, a whole handover by deal, one
  cycle, the largest tags, and lists for staff who may read almost none.

Not tried: opening an older store, a full disk, or a power failure.

# Notes

## Open questions about the spec

None.

## Rules that must always hold

1. Every file is in exactly one class, with a reason that's true.
2. The buyer never gets a secret, and a departing document that requires one is disputed. Manifests offer only
   departing files and what they require, so a removed document never causes an offer.
3. A document goes to the buyer with all that it requires, and no version that left with a removed one is
   taken back.
4. Nothing is removed until the buyer has confirmed the latest version of it and of all that it requires, since
   any withdrawal or reversion.
5. Nothing is removed that the group has a claim on, or that a document still in the store needs.
6. A removal takes no more than was asked. One by deal never takes a file that's in no deal, or in a deal that
   wasn't named, and `POST /removals` removes nothing if it has a query, or any body but `{}`.
7. Manifests, receipts, and records of removal or settlement never change.
8. Only the buyer gives a receipt, and it's never told a hash that it hasn't itself sent in one.
9. Once a manifest says that there's no more, the buyer has been told to delete every offered version of a staying
   or disputed file, and every version that was offered before its file was last a secret, apart from those up
   to a kept version.
10. A buyer who applies each manifest once, and retries only `held` downloads, ends with the latest version of
    every moving or shared file.
11. `has_more` never leaves anyone waiting. While the latest manifest says it, another can be issued, even if it's
    empty, and repeating a removal while it says it comes to an end.
12. Staff can't change another company's file, or read its confidential ones. No reply tells them such a file's
    id, unless a file that they may read requires it.
13. Nothing is settled unless staff of every owner consented to those very versions of the secret and its
    stand-in, and that consent still stands. A settlement never makes another file disputed.
14. An administrator's list of disputes is empty exactly when no file is disputed.

## Other rules

### Accounts and names
- Staff, and only they, have a company. An administrator can disable any account but their own. That's for
  good, and the account keeps its name and its receipts.
- A company or a deal has to be registered before it's used, and tags and the sale have to spell it exactly.
  Its name has at most 100 characters, and can't be changed or deleted. A file's name has at most 255.
- A name isn't registered (409) if it differs from another only in width, case, how a mark was typed, or
  characters that can't be seen. A voicing mark (゛ or ゜) that's typed as a character of its own, in either
  width, belongs to the letter before it. Any such pairs that a store already has stay separate names.
- There can be 10,000 companies and 100,000 deals, and each person may have 1 TiB of uploads stored. The limits
  on files and attachments count those that the uploader can't read, and a repeat counts toward any list's limit.

### Files and classes
- An upload has to say whether it's confidential, and an unknown name in its query is refused. New content keeps
  the file's tags, so its query takes only `version`.
- A change of name or tags is a new version too, so it needs a new receipt. An edit that names an older version
  gets 409.
- Only the handover deletes a file, and a removed file can't be required. Attachments may form a cycle.
- A confidential file is a secret even if the departing company is one of its owners.
- A disputed file counts as remaining, so its attachments aren't removed, and none is sent for its sake.
- A deal that the sale doesn't list stays. The sale's deals can change at any time, though that brings back
  nothing that was removed.
- A reason has null for the id of a file that staff may not be told of. They do learn that there is such a file.

### Disputes
- Nobody can overrule a dispute. It ends when it's settled, or when the tags or the sale change.
- A dispute's `needed_by` counts the wanted files that directly require it, even ones that the reader can't see.
  The highest count is listed first, with ties by id.
- A consent is the company's, and any of its staff can replace it or take it back. Taking back one that isn't
  there gets 204. It lapses once either file is edited or removed, and outlasts a settlement, a change of the
  sale and the disabling of the account that gave it.
- A consent or a settlement that leaves out `stand_in` gets 400.
- After the 403 or 404 that an edit would get, a consent may be refused with 409 `no_sale`, 409 `not_secret`,
  400 `bad_stand_in` or 409 `wrong_version`, in that order.
- A settlement may be refused with 409 `no_sale`, `no_dispute`, `not_agreed` or `stand_in_needed`, in that order.
- A settlement's versions are `changed_by` the administrator. Where it would list the stand-in twice, only the
  first stays.
- A settled secret whose tags would make it depart is staying, with the reason `withheld`. A departing document
  that requires it later is disputed until it's settled again.
- A settlement's record is `{number, secret, stand_in, consents, settled_by, settled_at, files}`, with each
  `{company, given_by, given_at}` and each new `{id, version}`. The list of records leaves out `files`.
- A very large settlement's reply isn't kept for its `idempotency-key`, so a retry gets 409 `already_done`.

### Manifests
- The buyer isn't told a file's owners, deals or reason. A hidden hash is null, and a receipt's may be in
  either case.
- A manifest with nothing new in it gets 409, unless the latest says `has_more`. When one can't hold everything,
  withdrawals and reversions go first, and an attachment may come in a later one than its document.
- A manifest says `has_more` if it takes back a file that the buyer still needs. The documents that require that
  file stay on offer.
- A receipt for an outdated entry is recorded, but lets nothing be removed. So a file that went from shared to
  moving has to be confirmed again.
- An offer of a kept version stands, with its receipt, while the file is staying or disputed. If the buyer needs
  that version again, in the same class, it isn't offered or confirmed a second time.
- A download that has begun is cut off if its file turns confidential to its reader, and the buyer's is even if
  the file is opened again at once. Any other edit, a hold or a removal lets it finish.
- An older store gets its kept versions when this program first opens it. Each file that a removed document
  required keeps the highest version with a receipt by then.

### Removals
- A moving file isn't removed before the moving files that require it, and a cycle is removed whole.
- `POST /removals` takes `{}` with any spacing and content type. Any other body, and even an empty query (`?`),
  gets 400 `unexpected_input`.
- A removal by deal gets 400 unless it lists 1 to 1,000 texts that could be names. It's then refused with 409
  `no_sale`, or with 409 `not_in_sale` if the sale doesn't list one of them.
- Nothing is remembered between removals, so a file in two deals goes only when both are named at once. Each
  repeat needs a new `idempotency-key`, or none.
- A file that a removal by deal leaves, because one outside those deals requires it, is still listed as `ready`.
  `has_more` doesn't count it.
- A document that's removed by deal leaves behind its moving attachments that aren't in those deals. They get
  kept versions, and are still moving.

# Notes

## Open questions about the spec

None.

## Rules that must always hold

1. Every file is in exactly one class, with a reason that's true.
2. The buyer never gets a confidential file that a remaining company owns, and a departing document
   that requires one is held as disputed. Manifests offer only departing files and what they require, so
   a removed document never causes an offer.
3. A document goes to the buyer with everything that it requires. It isn't removed until the buyer has
   confirmed the latest version of all of that, and no version that left with it is taken back.
4. Nothing is removed until the buyer has confirmed its latest version, since any withdrawal or reversion.
5. Nothing is removed that the group has a claim on, or that a document still in the store needs.
6. A manifest, a receipt or a record of removal never changes, and only the buyer gives a receipt.
7. Staff can't change another company's file, or read its confidential ones. No reply tells them
   such a file's id, unless a file that they may read requires it.
8. The buyer is never told a hash that it hasn't itself sent in a receipt.
9. Once a manifest says that there's no more, the buyer has been told to delete every offered version of
   each staying or disputed file, apart from those up to its kept version.
10. Nothing is settled unless staff of every owner consented to those very versions of the secret and its
    stand-in, and that consent still stands. The record of a settlement never changes.
11. A settlement never gives the buyer a secret, or a document without all that it requires, and never
    makes another file disputed.
12. An administrator's list of disputes is empty exactly when no file is disputed.
13. A removal by deal never takes a file that's in no deal, or in a deal that wasn't named.
14. Repeating a removal while it says `has_more` always comes to an end.
15. `POST /removals` removes nothing if it has a query, or any body but `{}`.
16. While the latest manifest says `has_more`, another can be issued, even if it's empty.
17. A buyer who applies each manifest once, and retries only `held` downloads, ends with the latest version
    of every moving or shared file.
18. Once a manifest says that there's no more, the buyer has been told to delete every version that was offered
    before its file was last a secret, apart from those up to its kept version.

## Other rules

- One store carries out one sale.
- A file whose owners and deals point different ways is shared. Only one that the group has no claim on moves.
- A confidential file belongs to a remaining company even if the departing one owns it too. It's disputed,
  as is a remaining company's confidential file in a departing deal, until it's settled.
- "Requires" reaches through other attachments, at any depth, and cycles are allowed.
- Nobody can overrule a dispute. It ends when it's settled with every owner's consent, or when the tags
  change, as when the owner lifts the confidentiality.
- A consent is the company's. Any of its staff can replace it or take it back, and it outlasts a change of
  the sale and the disabling of the account that gave it. Taking back a consent that isn't there gets 204.
- A consent or a settlement has to have `stand_in`, even if it's null. One that leaves it out gets 400.
- Giving consent before there's a sale gets `no_sale` after the 403 and 404, and before `not_secret`.
- A stand-in may be any company's open file, and its owners aren't asked, as with any attachment.
- A settlement can't be undone. The versions that it makes are `changed_by` the administrator.
- `needed_by` tells a secret's owners how many files require it, even ones that they can't read.
- The store has only a file's latest content, so it can't send a kept version again once that's replaced.
- Companies have no quotas. One person can use up everyone's files, attachments or deals.
- A company or a deal has to be registered before it's used. Tags and the sale have to spell it
  exactly. Names have at most 100 characters, and can't be changed or deleted. A file's name has at most
  255, and needn't be unique.
- A name isn't registered (409) if it differs from another only in width, case, how a mark was typed, or
  characters that can't be seen. A voicing mark (゛ or ゜) that's typed as a character of its own, in either
  width, belongs to the letter before it. Any such pairs that a store already has stay separate names.
- Staff may read any file that isn't confidential. Another company's confidential file gets 404, but
  they may require it if they know its id, which tells them that it exists.
- A reason that's shown to staff has null for the id of a file that they can't read, unless it's
  one of that file's own attachments. They do learn that there is such a file.
- Staff's own company has to be an owner of what they upload or edit. Only an administrator changes a
  joint file's owners or confidentiality.
- An upload has to say whether it's confidential, and an unknown name in its query is refused. New
  content keeps the file's tags, so its query takes only `version`.
- A change of name or tags is a new version too, so it needs a new receipt. An edit that names an
  older version gets 409.
- There's no way to delete a file but the handover, and a removed file can't be required.
- A deal that the sale doesn't list stays. The sale's deals can change at any time, though that brings
  back nothing that was removed. Its company can't change after the first manifest.
- A disputed file counts as remaining, so its attachments aren't removed, and none is sent for its sake.
- An offer of a kept version stands, with its receipt, while the file is staying or disputed. If the buyer
  needs that version again, in the same class, it isn't offered or confirmed a second time.
- An older store gets its kept versions when this program first opens it: for each file that a removed
  document required, the highest version with a receipt by then. No store removed documents under the
  first version, which recorded only direct attachments.
- An entry that can't be downloaded stays in its manifest, even if the file has become confidential.
- A download that has begun is cut off within about a second if the file becomes confidential to its
  reader. Any other edit, a hold or a removal lets it finish. The buyer's is cut off even if the file is open
  again by then, but staff's may not be.
- An older store makes up for no secret that was already open again when this program first opened it.
- An administrator can't give a receipt or a consent, but sees every hash and creates everyone's accounts,
  and so is trusted not to use one.
- A receipt for an outdated entry is recorded, but lets nothing be removed. So a file that was
  withdrawn or reverted, or that went from shared to moving, has to be confirmed again.
- A manifest with nothing new in it is refused (409), unless the latest says `has_more`. When one can't hold
  everything, withdrawals and reversions go first, and an attachment may come in a later one than its document.
- A moving file isn't removed before the moving files that require it, and a cycle is removed whole.
- `POST /removals` takes `{}` with any spacing and any content type, and refuses even an empty query (`?`).
- A removal by deal leaves a ready file while one outside the named deals requires it. `has_more` doesn't count
  it, and it's still listed as `ready`.
- A document that's removed by deal leaves behind its moving attachments that aren't in those deals. They
  get kept versions, and are still moving.
- Repeats count toward the 1,000 names of a removal by deal, as they do toward a sale's. A text that couldn't
  be a name, such as an empty one, gets 400 and not `not_in_sale`.
- The buyer isn't told a file's owners, deals or reason, and staff can't read manifests.
- Disabling an account is for good. An administrator can disable any account but their own.
- The store's limits on files and attachments count those that the uploader can't read.
- There can be 10,000 companies and 100,000 deals, and each person may have 1 TiB of uploads stored.

# Notes

## Open questions about the spec

- **What if an attachment turns confidential after its document has been removed?** The document can't
  be taken back, so the buyer keeps the copy of the attachment that it has. The attachment is disputed
  and can't be downloaded any more, but no manifest withdraws it, even if the buyer has fetched a later
  version since the removal. Its 409 points to a later manifest, though none will mention it. A file
  that only such a later version requires can still be withdrawn. The alternative is a new kind of
  entry, which withdraws just the later versions.
- **When does the buyer stop getting a remaining company's attachment?** Never. Once its document has
  been removed, each later version is offered, with whatever that newly requires, unless its owner makes
  it confidential. The alternative is to stop at the version that left with the document.
- **What if a file's owners and its deals point different ways?** It's shared. A remaining company's
  file in a departing deal is copied to the buyer, and a departing company's file in a deal that
  stays is kept. Only a file that the group has no claim on moves.
- **Does a confidential file "belong to a remaining company" if the departing one owns it too?** We
  say yes, since a leak can't be undone. That file is disputed, as is a remaining company's
  confidential file in a departing deal.
- **Does "requires" reach through other attachments?** Yes, at any depth, and cycles are allowed.
- **Who settles a dispute?** Nobody can overrule one. It ends when the tags change, as when the
  owner lifts the confidentiality or a redacted copy is attached instead.
- **Are earlier versions kept?** No. New content replaces the old, and only the latest is handed over.
- **Is the buyer trusted to apply each manifest once, in order?** Yes. An old withdrawal stays in its
  manifest after the file has been offered again and removed, so replaying it would delete the last copy.
- **Are staff trusted not to fill the store?** Yes. One person can use up everyone's files, attachments or
  deals, and nobody can delete a file or a deal. The alternative is a quota for each company, or deletion.
- **Has any store removed documents under the first version?** We assume not. That one didn't wait for
  attachments, and recorded only the direct ones as owed, so a deeper one can still be withdrawn there.
- **Can there be a second sale?** No. One store carries out one sale.

## Rules that must always hold

1. Every file is in exactly one class, with a reason that's true.
2. The buyer never gets a confidential file that a remaining company owns, and a departing document
   that requires one is held as disputed. Manifests offer only departing files and what they require.
3. A document goes to the buyer with everything that it requires. It isn't removed until the buyer has
   confirmed the latest version of all of that, and none of that is withdrawn afterward.
4. Nothing is removed until the buyer has confirmed its latest version, since any withdrawal.
5. Nothing is removed that the group has a claim on, or that a document still in the store needs.
6. A manifest, a receipt or a record of removal never changes, and only the buyer gives a receipt.
7. Staff can't change another company's file, or read its confidential ones. No reply tells them
   such a file's id, unless a file that they may read requires it.
8. The buyer is never told a hash that it hasn't itself sent in a receipt.

## Other rules

- A company or a deal has to be registered before it's used. Tags and the sale have to spell it
  exactly. Names have at most 100 characters, and can't be changed or deleted. A file's name has at most
  255, and needn't be unique.
- A name isn't registered (409) if it differs from another only in width, case, how a mark was typed, or
  characters that can't be seen. Any such pairs that a store already has stay separate names.
- Staff may read any file that isn't confidential. Another company's confidential file gets 404, but
  they may require it if they know its id, which tells them that it exists.
- A reason that's shown to staff has null for the id of a file that they can't read or that has been
  removed, unless it's one of that file's own attachments. They do learn that there is such a file.
- Staff's own company has to be an owner of what they upload or edit. Only an administrator changes a
  joint file's owners or confidentiality.
- An upload has to say whether it's confidential, and an unknown name in its query is refused. New
  content keeps the file's tags, so its query takes only `version`.
- A change of name or tags is a new version too, so it needs a new receipt. An edit that names an
  older version gets 409.
- There's no way to delete a file but the handover, and a removed file can't be required.
- A deal that the sale doesn't list stays. The sale's deals can change at any time, though that brings
  back nothing that was removed. Its company can't change after the first manifest.
- A disputed file counts as remaining, so its attachments aren't removed, and none is sent for its sake.
- All that a document required when it was removed, at any depth, counts as departing from then on, so
  the buyer is offered its later versions.
- A file that's edited or held after its manifest can't be downloaded from that one (409). Its entry
  stays in the manifest, even if it has become confidential.
- A download that has begun is cut off within about a second if the file becomes confidential to its
  reader. Any other edit, a hold or a removal lets it finish.
- An administrator can't give a receipt, but sees every hash and creates the buyer's accounts, and so is
  trusted not to use one.
- A receipt for an outdated entry is recorded, but lets nothing be removed. So a file that was
  withdrawn, or that went from shared to moving, has to be confirmed again.
- A manifest with nothing new in it is refused (409). When one can't hold everything, withdrawals go
  first, and an attachment may come in a later one than its document.
- A moving file isn't removed before the moving files that require it, and a cycle is removed whole.
- The buyer isn't told a file's owners, deals or reason, and staff can't read manifests.
- Disabling an account is for good. An administrator can disable any account but their own.
- The store's limits on files and attachments count those that the uploader can't read.
- There can be 10,000 companies and 100,000 deals, and each person may have 1 TiB of uploads stored.

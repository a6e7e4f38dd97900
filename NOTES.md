# Notes

## Open questions about the spec

- **What if a file's owners and its deals point different ways?** It's shared. A remaining company's
  file in a departing deal is copied to the buyer, and a departing company's file in a deal that
  stays is kept. Only a file that the group has no claim on moves.
- **Does a confidential file "belong to a remaining company" if the departing one owns it too?** We
  say yes, since a leak can't be undone. That file is disputed, as is a remaining company's
  confidential file in a departing deal.
- **Does "requires" reach through other attachments?** Yes, at any depth, and cycles are allowed.
- **Who settles a dispute?** Nobody can overrule one. It ends when the tags change, as when the
  owner lifts the confidentiality or a redacted copy is attached instead.
- **Can there be a second sale?** No. One store carries out one sale.

## Rules that must always hold

1. Every file is in exactly one class, with a reason that's true.
2. The buyer never gets a confidential file that a remaining company owns, and a departing document
   that requires one is held as disputed.
3. A document goes to the buyer with everything that it requires.
4. Nothing is removed until the buyer has confirmed its latest version.
5. Nothing is removed that the group has a claim on, or that a document still in the store needs.
6. A manifest, a receipt or a record of removal never changes, and only the buyer gives a receipt.
7. Staff can't change another company's file, or read its confidential ones.

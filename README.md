# handover

An HTTP file store that works out which documents move, stay or are copied when a subsidiary leaves
its group, and then carries out a verified handover.

1. Staff upload files, tagged with owners, deals and required attachments.
2. An administrator names the departing company and its deals, and every file gets a class. Disputes
   are settled with their owners' consent.
3. The administrator issues manifests as work goes on. The buyer downloads the files, and confirms
   each by its SHA-256.
4. The administrator removes the moving files that are confirmed, with all that they require, and that
   nothing needs, either all at once or deal by deal.

A *secret* is a confidential file that a remaining company owns. A file is *departing* if the departing
company owns it or it's in a departing deal, unless it's a secret that has been settled. Only the files that
are still in the store count toward a class.

| Class | Which files | The buyer gets it | The group keeps it |
|-|-|-|-|
| `disputed` | Departing, but it is or requires a secret | no | yes |
| `shared` | The buyer needs it, but it also has a remaining owner or a deal that stays, or a file that remains requires it | yes | yes |
| `moving` | Any other departing file | yes | no |
| `staying` | All the rest | no | yes |

## Running it

    stet build
    ADMIN_NAME=admin ADMIN_PASSWORD='a long password' tmp/main

It listens on `HOST` and `PORT` (127.0.0.1:8080), and keeps everything in the folder `DATA` (data).
Set `HOSTS` to the names that it's called by. Back up an older store before this build opens it, since an
earlier build won't start on a store that has kept versions, consents, settlements or edited secrets.

In another shell, this hands over one file:

```sh
as() { token=$1 path=$2; shift 2; curl -sS "127.0.0.1:8080$path" -H "Authorization: Bearer $token" "$@"; echo; }
field() { sed "s/.*\"$1\":\"\([^\"]*\)\".*/\1/"; }
log_in() { curl -sS 127.0.0.1:8080/login --json "{\"name\":\"$1\",\"password\":\"a long password\"}" | field token; }

admin=$(log_in admin)
as $admin /companies --json '{"name":"hikari"}'
as $admin /deals --json '{"name":"lng"}'
as $admin /people --json '{"name":"aiko","password":"a long password","role":"staff","company":"hikari"}'
as $admin /people --json '{"name":"ben","password":"a long password","role":"buyer"}'
staff=$(log_in aiko) buyer=$(log_in ben)

id=$(as $staff '/files?name=terms.txt&owners=hikari&deals=lng&confidential=false' --data-binary 'Terms' | field id)
as $admin /sale -X PUT --json '{"company":"hikari","deals":["lng"]}'
as $admin /classification
as $admin /manifests -X POST

as $buyer /manifests/1
as $buyer /manifests/1/files/$id -o /tmp/terms.txt
hash=$(sha256sum /tmp/terms.txt | cut -d' ' -f1)
as $buyer /manifests/1/receipts --json "{\"files\":[{\"id\":\"$id\",\"sha256\":\"$hash\"}]}"
as $admin /removals -X POST
```

Going on from there, this settles a dispute. Hikari's contract requires Sakura's confidential policy, so
Sakura consents to a redacted copy in its place:

```sh
as $admin /companies --json '{"name":"sakura"}'
as $admin /people --json '{"name":"sora","password":"a long password","role":"staff","company":"sakura"}'
sakura=$(log_in sora)
policy=$(as $sakura '/files?name=policy.txt&owners=sakura&confidential=true' --data-binary 'Policy' | field id)
contract=$(as $staff "/files?name=contract.txt&owners=hikari&confidential=false&requires=$policy" --data-binary 'Contract' | field id)
as $admin /disputes

redacted=$(as $sakura '/files?name=redacted.txt&owners=sakura&confidential=false' --data-binary 'P...' | field id)
stand_in="{\"id\":\"$redacted\",\"version\":1}"
as $sakura /files/$policy/consent -X PUT --json "{\"version\":1,\"stand_in\":$stand_in}"
as $admin /settlements --json "{\"secret\":{\"id\":\"$policy\",\"version\":1},\"stand_in\":$stand_in}"
as $staff /files/$contract/classification
```

## Routes

An administrator may use the routes for staff too, apart from those for consent.

| Route | Who | What it does |
|-|-|-|
| `POST /login`, `/logout`, `/password` | all | `{name, password}` gives a token, and `{old_password, password}` changes the password |
| `POST`, `GET /people`; `DELETE /people/:id` | admin | Adds `{name, password, role, company}`, lists or disables accounts. The role is `admin`, `staff` or `buyer`, and only staff have a company |
| `POST /companies` | admin | Registers `{name}` |
| `POST`, `GET /deals`; `GET /companies` | staff | Registers `{name}`, or lists the names |
| `POST /files` | staff | Stores the body. The query has `name`, `confidential`, and `owners`, `deals` and `requires` once for each value |
| `GET /files`, `/files/:id`, `/files/:id/content` | staff | Lists, describes or downloads |
| `PUT /files/:id/content?version=N` | staff | Replaces the content of version N |
| `PUT /files/:id` | staff | Sets `{version, name, tags: {owners, deals, requires, confidential}}` |
| `GET /files/:id/classification` | staff | Gives one file's class, reason and `kept_version` |
| `PUT`, `GET /sale` | admin | Sets `{company, deals}`, or shows them with a count of each class |
| `GET /classification?class=` | admin | Lists the same, for all files or for one class |
| `GET /disputes` | staff | Lists `{id, name, version, owners, needed_by, consents}`. Staff see their own company's |
| `PUT`, `DELETE /files/:id/consent` | staff only | Gives the company's consent to `{version, stand_in}`, in place of any earlier one, or takes it back |
| `POST /settlements` | admin | Settles `{secret: {id, version}, stand_in}` |
| `GET /settlements`, `/settlements/:number` | admin | Lists the records without `files`, or shows one |
| `POST /manifests` | admin | Issues the next manifest |
| `GET /manifests`, `/manifests/:number` | buyer, admin | Lists the manifests, or shows one with its receipts |
| `GET /manifests/:number/files/:id` | buyer, admin | Downloads an offered file |
| `POST /manifests/:number/receipts` | buyer | Confirms `{files: [{id, sha256}]}`, all or none |
| `GET /removals/pending` | admin | Says what each moving file is waiting for |
| `POST /removals` | admin | Removes all the files that are ready. A query, or any body but `{}`, gets 400 `unexpected_input` |
| `POST /removals/by-deal` | admin | Removes the ready files that belong to `{deals}` |
| `GET /removals` | buyer, admin | Lists what has been removed |
| `GET /healthz` | anyone | Says whether the server is up |

When a document is removed, the buyer keeps for good the version that each file it required then had. The
latest of those is that file's *kept version*.

A manifest has only what's changed since the earlier ones:
- `files` are new, or have a new version or class.
- `withdrawn` has the ids of files that the buyer should delete, in every version. A file with a kept
  version is never withdrawn.
- `reverted` has `{id, version}`, where the buyer should delete every version after that kept one.

A file that has been a secret since it was offered, however briefly, is withdrawn or reverted even if it's open
again, unless that offer is of its kept version. If the buyer still needs it, that manifest says `has_more`, and a
later one offers the latest version. The documents that require it stay on offer, but aren't removed until that's
confirmed.

Manifests and removals go about 1,000 files at a time, so repeat either while its reply says `has_more`.
If what was left has stopped being due, the next manifest is empty, and says that there's no more.

The buyer sees `sha256: null` in an offer until that entry has a receipt, so it has to work the hash out
from the bytes. An administrator always sees it.

The buyer has to apply each manifest once, in order, since a later one may undo a withdrawal. It should
save files by id and version, because it may have to go back to a kept version, which the store no longer
has. A name needn't be unique, and may have `/` or `..` in it.

If an offer can't be downloaded, it gets the first of these that fits:

| Refusal | When | What the buyer should do |
|-|-|-|
| 410 `removed` | The file has left the store | Keep the copy that it confirmed |
| 410 `handed_over` | The entry is for the kept version | Keep the copy that it confirmed |
| 409 `superseded` | The file has been edited, or has a later entry | Give up on this entry. A later manifest offers the file if the buyer needs it |
| 409 `held` | The file is disputed or staying for now | Try this entry again, until it works or a later manifest mentions the file |

A pending file's `progress` is `awaiting_manifest`, `awaiting_receipt`, `{awaiting_attachment: id}`,
`{needed_by: id}` or `ready`.

A list is `{items, next}`, and takes `?limit=` (up to 1,000) and `?from=NEXT`. An error is
`{error, message}`. Send an `idempotency-key` header to make a write safe to retry.

## Removing the files of closed deals

```sh
as $admin /removals/by-deal --json '{"deals":["lng"]}'
```

This removes the ready files that belong to the named deals, and replies with `{removed, has_more}`. A file
*belongs* to them if it's in at least one deal, and every deal that it's in is named. Nothing is remembered
between requests, so a file in two deals goes when both are named at once. One in no deal waits for
`POST /removals`.

A file stays while one that doesn't belong requires it, at any depth, even though it's listed as `ready`.
`has_more` doesn't count it, so name its deal again once that other file has gone, or name the deals of both.

`deals` has 1 to 1,000 names, or the request gets 400. It's then refused with 409 `no_sale`, or with 409
`not_in_sale` if the sale doesn't list one of them. Give each repeat a new `idempotency-key`, or none.

## Settling disputes

A file is *wanted* if it isn't a secret, and is departing or directly required by a wanted file. A *dispute*
is a secret that's departing, or that a wanted file directly requires. `needed_by` counts those wanted files,
and the highest count is listed first, with ties by id.

A `stand_in` is the `{id, version}` of an open file that requires nothing, or null for none. A consent lapses
once either file is edited or removed, and outlasts a settlement. After the 403 or 404 that an edit would get,
it may be refused with 409 `no_sale`, 409 `not_secret`, 400 `bad_stand_in` or 409 `wrong_version`, in that order.

A settlement gets 409 `no_sale` or `no_dispute`, then `not_agreed` unless every owner has a standing consent
to exactly that, and then `stand_in_needed` for null where `needed_by` isn't 0. Otherwise, in one change:
- Each wanted file that directly requires the secret gets a new version, with the stand-in in its place. If
  that lists the stand-in twice, only the first stays.
- From then on, the file isn't departing whenever it's a secret. Where its tags would have made it so, it's
  staying, with the reason `withheld`. A departing document that requires it later is held, until it's settled again.
- It's recorded as `{number, secret, stand_in, consents, settled_by, settled_at, files}`. `consents` has
  each `{company, given_by, given_at}`, and `files` has each new `{id, version}`.

A very large settlement's reply isn't kept for its `idempotency-key`, so a retry gets 409 `already_done`.

## Limits

The store holds 100,000 files of up to 1 GiB, with 500,000 required attachments in all. A file has up
to 20 owners, 20 deals and 100 attachments, and a sale has up to 1,000 deals. With that many files,
each with the largest name and tags, the server took 4.5 GiB of memory, so give it 8. A manifest took 3
to 5 s, while other writes waited, and removing all 100,000 as one cycle took 26 s.
`slow/full_store.py tmp/main` measures that, in about 20 minutes. With `--by-deal` it removes them by naming
1,000 deals, which took 15 s on a machine where `POST /removals` took 18.

In such a store a page of disputes took 1 s, against 3 s for `GET /sale`, and a consent took 1 ms. One
settlement of 99,998 files took 22 s, while other writes waited, and needs 16 GiB. With 8 or 12, that request
ran out of memory. `slow/full_settlement.py tmp/main` measures it, in about 10 minutes.

A departing file's download reads only that file and what it requires, at any depth. So each of 30,000 files
took 0.15 ms, with indexes above them or without, and the top index took 50 ms. Any other download, and
`GET /files/:id/classification`, also reads the files that require that one, and all that those require.
If a download reads the whole store, it takes 0.4 s with short tags and 4 s or more with the largest. So a
store that's one long chain, or a remaining company's files under one index, takes many hours to download.

## What's proved and what's tested

Here *requires* means at any depth, unless it says *directly*. The proofs take the library's word for how
rows and content are stored, and don't cover a call that panics.

*Confirmed* means that the buyer sent the file's hash. That doesn't show that it still has the file: if it
deletes a withdrawn one that's later offered again, it can copy the hash from the earlier manifest.

**Proved of every change that any route can save,** in `State.rules`:
- A file is removed only if the buyer has confirmed its latest version, and that of every file that it
  requires. For each of those that remain, that becomes its kept version.
- A version becomes kept in no other way, except that an older store's removed documents leave the buyer a
  version of their attachments that it had confirmed.
- A file with a kept version is never withdrawn, and is reverted only to that version.
- A file isn't removed if it has a remaining owner or a deal that stays, or if a file that's left in
  the store requires it. So no stored file ever lacks an attachment.
- No manifest offers a file that, when it's issued, is a secret or requires one.
- An edit of a secret records the version that it replaces. If the file's standing offer is from before that
  version, and after any kept one, it isn't offered again until that's taken back.
- A manifest offers only stored files that are departing and not disputed, and what they require.
- An offer has the file's true name, version, size, hash, attachments and confidentiality.
- Only the buyer gives a receipt, and only for an offer.
- Only a file's latest entry stands, so a receipt stops counting once the file is withdrawn or reverted.
- Manifests, receipts, and records of removal or settlement never change.
- Only a company's staff give its consent or take it back, and a consent names who gave it.
- A file is settled only with a record, and stays settled. Every owner had a consent to the record's very
  versions of the secret and its stand-in, and those were still the latest.
- Every edit makes a new version, and staff upload and edit only files that their company owns. They
  can't change a joint file's owners or confidentiality.

Most of these are also checked as each change is saved. A server that refused everything would keep them
all, so see what's only tested, below.

**Proved of the classifier,** for any files, any sale and any set of settled files:
- Every file gets exactly one class, and a true reason: the owner, deal or file that it names is what
  the reason says it is.
- A secret is never moving or shared, and all that a moving or shared file requires is moving or
  shared too. A file is disputed if, and only if, it's departing and is or requires a secret.
- A file never moves if it has a remaining owner or a deal that stays, or if a file that doesn't move
  requires it.
- A file goes to the buyer only if it's departing, or a departing file that goes requires it. It's
  shared only if it has a remaining owner or a deal that stays, or such a file or a disputed one requires it.

**Proved of the functions behind the routes.** It's only tested that the routes call these with the right
caller and input, and send nothing else.
- The buyer's download is the version that the manifest offers, and as it begins neither is nor
  requires a secret. Asking for a file that the manifest doesn't offer doesn't show whether it exists.
- Once a manifest says that there's no more, no staying or disputed file is left on offer, except at its
  kept version or an earlier one. The same goes for an offer from before a version that's recorded as a secret.
- While the latest manifest says `has_more`, the next one isn't refused as having nothing new.
- An administrator's first page of disputes is empty if, and only if, no file is disputed. Every item on any
  page is a dispute, and staff get only their own company's.
- A removal by deal takes no file that's in no deal, or in a deal that wasn't named.
- Only a dispute is settled. Each wanted file that directly requires it goes to its next version, with the
  same name, content and other tags, and the same attachments but for the stand-in in place of the secret.
  No other file changes, every secret is still one, and no file becomes disputed.
- A confidential file is refused as a stand-in exactly as if it didn't exist.
- A manifest shows an offer's hash if, and only if, that entry has a receipt or an administrator is reading.
- A confirmation is accepted if, and only if, it has the offer's hash, and adds no other receipt.
- Staff can read every file but another company's confidential ones. If they ask to read or edit one
  of those, they're refused exactly as if it didn't exist, and it's never an item in their list of files.
- A reason that's shown to staff names only a file that they may read, or one in the classified
  file's own `requires`. Its explanation is made from that reason alone.

**Only checked on every change,** which is refused if it breaks the rule:
- The first manifest fixes the departing company, and there are at most 500,000 attachments.
- A kept version never falls.
- A removal that says `has_more` has taken at least one file. It's proved to add none, so repeating it comes
  to an end.

**Only tested:**
- That the buyer is shown a manifest as it was saved, with every offer, withdrawal and reversion. The proofs
  above are about the saved entries, apart from the one on hashes.
- That manifests offer every moving or shared file, with the right class, that files which are ready do get
  removed, and so that a handover can always be finished, in generated histories.
- That a removal by deal goes on to take every file that it may, that `has_more` says exactly whether any is
  left, and which refusal it gets. With 5,000 files, it takes at most three times as long as `POST /removals`
  to work out which are ready.
- That `POST /removals` refuses a query, or any body but `{}`.
- That over a whole history, a buyer who follows the manifests and retries only `held` downloads is left with
  what it should keep, and with no later version of a staying or disputed file, or one from before a secret.
- That nothing is taken back twice or without cause, and that a manifest says `has_more` if it takes back a
  file that the buyer still needs.
- That a settlement which every owner agrees to goes through and ends its dispute, and so that every dispute
  can be settled, in generated histories.
- The order, counts and consents in the list of disputes, which refusal a consent or a settlement gets, the
  order and repeats of a rewritten file's attachments, and a record's other fields.
- That a settlement of 30,000 files is saved whole or not at all, if the server is killed.
- That an older store opens, and that the version that it keeps is the last one confirmed.
- That a departing file's download does no work on the files that require it.
- That the buyer can't download an open file that has been withdrawn or is now staying, which refusal a
  download gets, and that a classification shows the kept version.
- That no other reply, header or error tells the buyer a hash that it hasn't sent.
- That a list leaves out nothing that the caller may see.
- That a download is cut off when its file turns confidential, and that a name is registered in only one
  spelling.
- The wording of each explanation, what a pending file is said to wait for, and that a file has the
  same reason by itself as in the list of all.
- That whole replies, with their counts and cursors, tell other staff and the buyer nothing of a
  secret. Scenes are played with it and without it, and every route is compared, apart from an upload
  that requires it. NOTES.md lists what they're meant to learn. Timing isn't compared.
- The other roles, that an account keeps its company, and what happens in races, crashes, power
  failures and on a full disk.

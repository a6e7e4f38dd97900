# handover

This is an HTTP file store for a group that's selling a subsidiary, whose documents are mixed with those of
its sister companies. It works out which files go to the buyer, hands them over, and removes one only after
the buyer has confirmed it.

Staff tag each file with its owners, its deals and the attachments that it *requires*, a word that reaches
through other attachments at any depth. A *secret* is a confidential file that a remaining company owns. A
file is *departing* if the departing company owns it or it's in a departing deal, unless it's a secret that
has been settled. Every file in the store is in one of four classes.

| Class | Which files | The buyer gets it | The group keeps it |
|-|-|-|-|
| `disputed` | It's departing, but it is or requires a secret. | no | yes |
| `shared` | The buyer needs it, but it has a remaining owner or a deal that stays, or a file that remains requires it. | yes | yes |
| `moving` | It's any other departing file. | yes | no |
| `staying` | It's none of those. | no | yes |

## Running a handover

Build the server and start it:

    stet build
    ADMIN_NAME=admin ADMIN_PASSWORD='a long password' tmp/main

It listens on `HOST` and `PORT` (127.0.0.1:8080), and keeps everything in the folder `DATA` (data). Set
`HOSTS` to any other names that it's called by. Run the five steps below in order, in another shell, on a
new store. They sell the company Hikari with the deal `lng`, while Sakura remains.

### 1. Add people and files

```sh
as() { token=$1 route=$2; shift 2; curl -sS "127.0.0.1:8080$route" -H "Authorization: Bearer $token" "$@"; echo; }
field() { sed "s/.*\"$1\":\"\([^\"]*\)\".*/\1/"; }
log_in() { curl -sS 127.0.0.1:8080/login --json "{\"name\":\"$1\",\"password\":\"a long password\"}" | field token; }

admin=$(log_in admin)
as $admin /companies --json '{"name":"hikari"}'
as $admin /companies --json '{"name":"sakura"}'
as $admin /deals --json '{"name":"lng"}'
as $admin /people --json '{"name":"aiko","password":"a long password","role":"staff","company":"hikari"}'
as $admin /people --json '{"name":"sora","password":"a long password","role":"staff","company":"sakura"}'
as $admin /people --json '{"name":"ben","password":"a long password","role":"buyer"}'
hikari=$(log_in aiko) sakura=$(log_in sora) buyer=$(log_in ben)

policy=$(as $sakura '/files?name=policy&owners=sakura&confidential=true' --data-binary Policy | field id)
contract=$(as $hikari "/files?name=contract&owners=hikari&deals=lng&confidential=false&requires=$policy" --data-binary Terms | field id)
handbook=$(as $hikari '/files?name=handbook&owners=hikari&confidential=false' --data-binary Rules | field id)
```

### 2. Name the sale

The handbook is now moving, and the contract is disputed because it requires Sakura's secret.

```sh
as $admin /sale -X PUT --json '{"company":"hikari","deals":["lng"]}'
as $admin /classification
```

### 3. Settle the disputes

A file is *wanted* if it isn't a secret, and is departing or directly required by a wanted file. A *dispute*
is a secret that's departing, or that a wanted file directly requires. Each of its owners consents to a
*stand-in*, which is an open file that requires nothing, and an administrator then settles it. Each wanted
file that directly required the secret gets a new version, with the stand-in in its place. If there's no
such file, the stand-in may be null.

```sh
as $admin /disputes
redacted=$(as $sakura '/files?name=redacted&owners=sakura&confidential=false' --data-binary P... | field id)
stand_in="{\"id\":\"$redacted\",\"version\":1}"
as $sakura /files/$policy/consent -X PUT --json "{\"version\":1,\"stand_in\":$stand_in}"
as $admin /settlements --json "{\"secret\":{\"id\":\"$policy\",\"version\":1},\"stand_in\":$stand_in}"
```

### 4. Deliver the manifests

An administrator issues manifests as work goes on, and issues another whenever one says `has_more`. The
buyer downloads each file and *confirms* it by its SHA-256, which the manifest hides from it until then.

```sh
as $admin /manifests -X POST
as $buyer /manifests/1
for id in $contract $handbook $redacted; do
  as $buyer /manifests/1/files/$id -o /tmp/$id
  hash=$(sha256sum /tmp/$id | cut -d' ' -f1)
  as $buyer /manifests/1/receipts --json "{\"files\":[{\"id\":\"$id\",\"sha256\":\"$hash\"}]}"
done
```

When a document is removed, the buyer keeps for good the version that each file it required then had. The
latest of those is that file's *kept version*. So the buyer should save files by id and version, and never by
name, which may be a repeat or have `/` or `..` in it.

A manifest has only what has changed, so the buyer has to apply each one once, in order:
- `files` are new, or have a new version or class.
- `withdrawn` has the ids of files that the buyer should delete, in every version.
- `reverted` has each `{id, version}` whose later versions the buyer should delete, back to that kept one.

A file is taken back in one of those two ways if it becomes staying or disputed, or has been a secret since
it was offered, however briefly, unless that offer is of its kept version. If the buyer still needs the file,
a later manifest offers its latest version.

A download that's refused gets the first of these that fits:

| Refusal | When | What the buyer should do |
|-|-|-|
| 410 `removed` | The file has left the store. | Keep the copy that it confirmed. |
| 410 `handed_over` | The entry is for the kept version. | Keep the copy that it confirmed. |
| 409 `superseded` | The file has been edited, or has a later entry. | Give up on this entry. A later manifest offers the file if it's needed. |
| 409 `held` | The file is disputed or staying for now. | Try again until it works, or a later manifest mentions the file. |

### 5. Remove what has moved

A moving file is `ready` once the buyer has confirmed the latest version of it and of all that it requires,
and every file that requires it is ready too. Until then it's `awaiting_manifest`, `awaiting_receipt`,
`{awaiting_attachment: id}` or `{needed_by: id}`.

`POST /removals` takes all the ready files. A removal by deal takes those that are in at least one deal, and
in none that isn't named, unless some other file requires them. Repeat either while it says `has_more`. Here
the first removes the contract, and the second removes the handbook.

```sh
as $admin /removals/pending
as $admin /removals/by-deal --json '{"deals":["lng"]}'
as $admin /removals -X POST
```

## Routes

An administrator may use the routes for staff too, apart from those for consent. A list is `{items, next}`,
and takes `?limit=` (100 by default, and up to 1,000) and `?from=NEXT`. An error is `{error, message}`. An
`idempotency-key` header makes a write safe to retry. NOTES.md has the finer rules.

| Route | Who | What it does |
|-|-|-|
| `POST /login`, `/logout`, `/password` | all | Starts or ends a session, or takes `{old_password, password}` |
| `POST`, `GET /people`; `DELETE /people/:id` | admin | Adds, lists or disables accounts, whose role is `admin`, `staff` or `buyer` |
| `POST /companies` | admin | Registers a name |
| `POST`, `GET /deals`; `GET /companies` | staff | Registers or lists names |
| `POST /files` | staff | Stores the body. The query has `owners`, `deals` and `requires` once for each value |
| `GET /files`, `/files/:id`, `/files/:id/content` | staff | Lists, describes or downloads |
| `PUT /files/:id/content?version=N` | staff | Replaces the content of version N |
| `PUT /files/:id` | staff | Sets `{version, name, tags: {owners, deals, requires, confidential}}` |
| `GET /files/:id/classification` | staff | Gives a file's class, reason and `kept_version` |
| `GET /classification?class=` | admin | Lists the same, for all files or one class |
| `PUT`, `GET /sale` | admin | Sets the sale, or shows it with a count of each class |
| `GET /disputes` | staff | Lists their company's disputes, as `{id, name, version, owners, needed_by, consents}` |
| `PUT`, `DELETE /files/:id/consent` | staff | Gives their company's consent, or takes it back |
| `POST`, `GET /settlements`; `GET /settlements/:number` | admin | Settles a dispute, or lists or shows the records |
| `POST /manifests` | admin | Issues the next manifest, of up to 1,000 entries |
| `GET /manifests`, `/manifests/:number`, `/manifests/:number/files/:id` | buyer, admin | Lists, shows or downloads |
| `POST /manifests/:number/receipts` | buyer | Confirms 1 to 1,000 files, all or none |
| `GET /removals/pending` | admin | Says what each moving file is waiting for |
| `POST /removals`, `/removals/by-deal` | admin | Removes about 1,000 ready files, and gives `{removed, has_more}` |
| `GET /removals` | buyer, admin | Lists what has been removed |
| `GET /healthz` | anyone | Says whether the server is up |

## Known limits

**Secrecy and trust**
- An earlier manifest still shows the name and size of a file that has turned secret, and a receipt can test
  a guess at its content.
- Departing staff can send the buyer any open file by requiring it. Its owner isn't asked, nor is a stand-in's.
- Staff who know the id of another company's confidential file can require it, which tells them that it exists.
- A download is cut off within about a second if its reader may no longer see the file. For staff, that can
  miss a file that's open again within the second. A download may also go on after its account is disabled.
- A receipt shows only that the buyer sent the hash. If it deletes a withdrawn file that's offered again, it
  can copy the hash from the earlier manifest.
- An administrator sees every hash and creates every account, and so is trusted not to act as someone else.

**Stored data**
- One store carries out one sale. It has only each file's latest content, so it can't send a kept version
  again once that's replaced.
- Restoring a copy of the data folder reuses manifest and version numbers, so the buyer may skip a new manifest.
- An older store's receipts still count, even those given while manifests showed the hashes. Nothing is taken
  back for a secret that it had already opened again.
- Back up an older store first, since an earlier build won't start on one that has kept versions, consents,
  settlements or edited secrets.

**Size and speed**
- The store holds 100,000 files of up to 1 GiB, with 500,000 attachments in all. A file has up to 20 owners,
  20 deals and 100 attachments, and a sale has up to 1,000 deals. Companies have no quotas, so one person can
  use up everyone's share.
- Give the server 16 GiB of memory for a full store with the largest names and tags. That's what the largest
  settlement needs.
- Other writes wait for a manifest, a removal or a settlement. In such a store a manifest took up to 5 s, and
  removing or settling every file at once took about 30 s. The scripts in slow/ measure these.
- A download reads all that its file requires. Unless the file is departing, it does the same for each file
  that requires it. That takes 0.4 to 4 s or more if it's the whole store, so a full store that's one long
  chain, or a remaining company's files under one index, takes many hours to download.

## What's proved and what's tested

`stet prove` checks the proofs, and `stet test --scripts` runs the tests. The proofs take the library's word
for how rows and content are stored, and don't cover a call that panics. A server that refused everything
would keep most of them, so it's the tests that show that a handover can be finished.

**These are proved of every change that any route can save.** Most are also checked as it's saved.
- A file is removed only if the buyer has confirmed its latest version, and that of all that it requires. It
  isn't removed if it has a remaining owner or a deal that stays, or a file that's left requires it.
- The attachments that remain get those versions as their kept versions. Nothing else is kept, apart from
  confirmed attachments of an older store's removed documents. A file with a kept version is never withdrawn,
  and is reverted only to that version.
- A manifest offers only departing files that aren't disputed, and what they require, so never a file that
  then is or requires a secret. An offer describes its file truly.
- An edit of a secret is recorded. An offer from before it, and after any kept version, is taken back before
  the file is offered again.
- Only the buyer gives a receipt, only for an offer, and it counts only while that's the file's latest entry.
- Manifests, receipts, and records of removal or settlement never change.
- Only a company's staff give its consent or take it back, in their own name. A file is settled for good,
  with a record, and only if every owner consents to the latest versions of the secret and its stand-in.
- Every edit makes a new version. Staff upload and edit only their own company's files, and can't change a
  joint file's owners or confidentiality.

**These are proved of the classifier,** for any files and any sale.
- Every file gets exactly one class and a true reason. It's disputed exactly when the first table says so.
- A secret never goes to the buyer. Any other file goes only if it's departing, or a departing file that goes
  requires it, and it goes with all that it requires.
- A file never moves if it has a remaining owner or a deal that stays, or a file that doesn't move requires
  it. It's shared only if it has such an owner or deal, or such a file or a disputed one requires it.

**These are proved of the functions behind the routes.** It's only tested that the routes call them with the
right caller and input, and send nothing else.
- The buyer's download is the version on offer, and as it begins it neither is nor requires a secret. Asking
  for a file that isn't on offer doesn't show whether it exists.
- A manifest shows a hash exactly when that entry has a receipt or an administrator is reading. A
  confirmation is accepted exactly when it has the offer's hash, and adds no other receipt.
- Once a manifest says that there's no more, no staying or disputed file is on offer, and nor is a version
  from before a recorded secret, apart from those up to a kept version. While the latest says `has_more`, the
  next isn't refused as having nothing new.
- A removal by deal takes no file that's in no deal, or in one that wasn't named.
- The list of disputes has only disputes, and staff get only their company's. An administrator's is empty
  exactly when no file is disputed.
- Only a dispute is settled. That changes just the wanted files that directly require it, and only by giving
  them the stand-in in a new version. Every secret stays one, and no file becomes disputed.
- Staff can read every file but another company's confidential ones. Those aren't in their list of files, and
  reading or editing one is refused as if it didn't exist, as is naming any confidential file as a stand-in.
  A reason names to staff only a file that they may read, or one of the classified file's own attachments.

**These are only checked on every change.** The first manifest fixes the departing company, the limit on
attachments holds, and a kept version never falls. A removal that says `has_more` has taken a file, so
repeating it comes to an end.

**Everything else is only tested,** including these:
- In generated histories, every dispute can be settled and every handover can be finished. A buyer who
  follows the manifests is left with just what it should keep, and nothing is taken back without cause.
- The buyer is shown each manifest as it was saved, and no other reply tells it a hash that it hasn't sent.
- Removals take every file that they may, and `POST /removals` refuses a query or any body but `{}`.
- A download is refused once its file is withdrawn or staying, and is cut off when it turns confidential.
- Whole replies tell other staff and the buyer nothing of a secret, apart from the limits above and what
  NOTES.md allows. Timing isn't compared.
- Each role is refused the others' routes, and the refusals, lists and explanations are as described.
- An older store opens, and keeps the last version that was confirmed.
- Simulated races, crashes, power failures and full disks leave each change whole or not made at all.

# handover

An HTTP file store that works out which documents move, stay or are copied when a subsidiary leaves
its group, and then carries out a verified handover.

1. Staff upload files, tagged with owners, deals and required attachments.
2. An administrator names the departing company and its deals, and every file gets a class.
3. The administrator issues manifests as work goes on. The buyer downloads the files, and confirms
   each by its SHA-256.
4. The administrator removes the moving files that are confirmed, with all that they require, and that
   nothing needs.

A file is *departing* if the departing company owns it or it's in a departing deal.

| Class | Which files | The buyer gets it | The group keeps it |
|-|-|-|-|
| `disputed` | Departing, but it is or requires a confidential file that a remaining company owns | no | yes |
| `shared` | The buyer needs it, but it also has a remaining owner or a deal that stays, or a file that remains requires it | yes | yes |
| `moving` | Any other departing file | yes | no |
| `staying` | All the rest | no | yes |

## Running it

    stet build
    ADMIN_NAME=admin ADMIN_PASSWORD='a long password' tmp/main

It listens on `HOST` and `PORT` (127.0.0.1:8080), and keeps everything in the folder `DATA` (data).
Set `HOSTS` to the names that it's called by. In another shell, this hands over one file:

```sh
as() { token=$1 path=$2; shift 2; curl -sS "127.0.0.1:8080$path" -H "Authorization: Bearer $token" "$@"; echo; }
field() { sed "s/.*\"$1\":\"\([^\"]*\)\".*/\1/"; }
log_in() { curl -sS 127.0.0.1:8080/login --json "{\"name\":\"$1\",\"password\":\"a long password\"}" | field token; }

admin=$(log_in admin)
as $admin /companies --json '{"name":"hikari"}'
as $admin /deals --json '{"name":"lng"}'
as $admin /people --json '{"name":"aiko","password":"a long password","role":"staff","company":"hikari"}'
as $admin /people --json '{"name":"ben","password":"a long password","role":"buyer"}'
staff=$(log_in aiko) buyer=$(log_in ben)

id=$(as $staff '/files?name=terms.txt&owners=hikari&deals=lng&confidential=false' --data-binary 'Terms' | field id)
as $admin /sale -X PUT --json '{"company":"hikari","deals":["lng"]}'
as $admin /classification
as $admin /manifests -X POST

as $buyer /manifests/1
as $buyer /manifests/1/files/$id -o /tmp/terms.txt
hash=$(sha256sum /tmp/terms.txt | cut -d' ' -f1)
as $buyer /manifests/1/receipts --json "{\"files\":[{\"id\":\"$id\",\"sha256\":\"$hash\"}]}"
as $admin /removals -X POST
```

## Routes

An administrator may use the routes for staff too.

| Route | Who | What it does |
|-|-|-|
| `POST /login`, `/logout`, `/password` | all | `{name, password}` gives a token, and `{old_password, password}` changes the password |
| `POST`, `GET /people`; `DELETE /people/:id` | admin | Adds `{name, password, role, company}`, lists or disables accounts. The role is `admin`, `staff` or `buyer`, and only staff have a company |
| `POST /companies` | admin | Registers `{name}` |
| `POST`, `GET /deals`; `GET /companies` | staff | Registers `{name}`, or lists the names |
| `POST /files` | staff | Stores the body. The query has `name`, `confidential`, and `owners`, `deals` and `requires` once for each value |
| `GET /files`, `/files/:id`, `/files/:id/content` | staff | Lists, describes or downloads |
| `PUT /files/:id/content?version=N` | staff | Replaces the content of version N |
| `PUT /files/:id` | staff | Sets `{version, name, tags: {owners, deals, requires, confidential}}` |
| `GET /files/:id/classification` | staff | Gives one file's class and reason |
| `PUT`, `GET /sale` | admin | Sets `{company, deals}`, or shows them with a count of each class |
| `GET /classification?class=` | admin | Lists classes and reasons, for all files or for one class |
| `POST /manifests` | admin | Issues the next manifest |
| `GET /manifests`, `/manifests/:number` | buyer, admin | Lists the manifests, or shows one with its receipts |
| `GET /manifests/:number/files/:id` | buyer, admin | Downloads an offered file |
| `POST /manifests/:number/receipts` | buyer | Confirms `{files: [{id, sha256}]}`, all or none |
| `GET /removals/pending` | admin | Says what each moving file is waiting for |
| `POST /removals` | admin | Removes the files that are ready |
| `GET /removals` | buyer, admin | Lists what has been removed |
| `GET /healthz` | anyone | Says whether the server is up |

A manifest has only what's changed since the earlier ones: `files` that are new or have a new version
or class, and `withdrawn` ones, which the buyer should delete. Manifests and removals go about 1,000
files at a time, so repeat either while its reply says `has_more`.

A list is `{items, next}`, and takes `?limit=` (up to 1,000) and `?from=NEXT`. An error is
`{error, message}`. Send an `idempotency-key` header to make a write safe to retry.

## Limits

The store holds 100,000 files of up to 1 GiB, with 500,000 required attachments in all. A file has up
to 20 owners, 20 deals and 100 attachments, and a sale has up to 1,000 deals. With that many files,
each with the longest name and deals, the server took 2 GiB of memory, and a manifest took 2 s, while
other writes waited. Removing all 100,000 as one cycle took 18 s. `slow/full_store.py tmp/main`
measures that.

## What's proved and what's tested

**Proved of the classifier,** for any files and any sale:
- Every file gets exactly one class.
- A confidential file that a remaining company owns is never moving or shared.
- All that a moving or shared file requires is moving or shared too, and a departing file that's
  neither is disputed. So one that requires such a confidential file, at any depth, is disputed.
- A file never moves if it has a remaining owner or a deal that stays, or if a file that doesn't move
  requires it.

**Proved of the functions that pick a file to download:** the buyer's is never a confidential file
that a remaining company owns, and is the version that the manifest offers. A confidential file is
picked for staff only if their company owns it. That the routes call these functions, for the right
caller, is tested.

**Checked on every change,** by rules that don't rely on the classifier, and which refuse the change:
- A file is removed only if the buyer has confirmed its latest version, the group has no claim on
  it, and no file in the store requires it.
- No manifest offers a remaining company's confidential file.
- Manifests, receipts and records of removal never change, and only the buyer gives a receipt.
- Every edit makes a new version, and staff edit only files that their company owns.

**Only tested:**
- That no file is disputed, shared or sent without cause, and that each stated reason is true. These
  are compared with a slow model.
- Reading the stored files into the classifier, which includes refusing to deliver a document whose
  attachment has just become confidential.
- That manifests are complete and a handover can always be finished, in generated histories.
- The roles, and what happens in races, crashes, power failures and on a full disk.

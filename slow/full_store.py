#!/usr/bin/env python3
"""Hands over a store that's at its limits, and prints how long each route takes.

Usage: slow/full_store.py PROGRAM [FILES [LINKS]] [--by-deal]

Every file has the most owners and deals, and every name is as long as it can be, in characters of
four bytes. The files form one cycle of attachments, which has to be removed in a single change.
That's done by POST /removals, or with --by-deal by naming all 1,000 deals.
"""
import hashlib, random, sys
from concurrent.futures import ThreadPoolExecutor
from urllib.parse import urlencode

from built_server import Server, call, log_in

by_deal = sys.argv[-1] == "--by-deal"
if by_deal:
    sys.argv.pop()
program = sys.argv[1]
file_count = int(sys.argv[2]) if len(sys.argv) > 2 else 100_000
link_count = int(sys.argv[3]) if len(sys.argv) > 3 else 500_000


def hand_over():
    admin = log_in("admin")
    call(admin, "POST", "/people", {"name": "buyer", "password": "a long password", "role": "buyer"})
    buyer = log_in("buyer")
    company, deals = "𠮷" * 100, [chr(0x20000 + n) * 100 for n in range(1_000)]
    call(admin, "POST", "/companies", {"name": company})
    for deal in deals:
        call(admin, "POST", "/deals", {"name": deal})

    def upload(requires, content=b"text", expect=(201,)):
        query = {"name": "𠮷" * 255, "owners": [company] * 20, "deals": random.sample(deals, 20),
                 "requires": requires, "confidential": "false"}
        return call(admin, "POST", "/files?" + urlencode(query, True), content, expect)

    # Each wave's files require the last of the wave before, which in turn requires the rest of its
    # own. So every file leads to the first, and the last leads to every file.
    ids = [upload([], bytes(1 << 30))["id"]]
    links = 1  # The one that closes the cycle.
    with ThreadPoolExecutor(32) as pool:
        while len(ids) < file_count:
            size = min(99, file_count - len(ids) - 1)
            each = max(1, min(100, (link_count - links) // (file_count - len(ids)) - 1))
            wanted = [[ids[-1]] + random.choices(ids, k=each - 1) for _ in range(size)]
            wave = [file["id"] for file in pool.map(upload, wanted)]
            ids += wave + [upload(wave + [ids[-1]])["id"]]
            links += size * each + size + 1

    first = call(admin, "GET", f"/files/{ids[0]}", label="GET /files/:id")
    tags = {**first["tags"], "requires": [ids[-1]]}
    call(admin, "PUT", f"/files/{ids[0]}", {"version": 1, "name": "first", "tags": tags}, label="PUT /files/:id")
    print(f"stored {len(ids)} files with {links} attachments", flush=True)
    if file_count == 100_000:
        upload([], expect=(507,))

    if link_count == 500_000:
        tags["requires"] *= link_count - links + 2
        call(admin, "PUT", f"/files/{ids[0]}", {"version": 2, "name": "first", "tags": tags}, (409,), "PUT /files/:id")

    # Classifying takes the most memory when each file has ties to both sides.
    call(admin, "POST", "/companies", {"name": "other"})
    call(admin, "PUT", "/sale", {"company": "other", "deals": deals[::2]})
    assert sum(call(admin, "GET", "/sale")["files"].values()) == file_count

    call(admin, "PUT", "/sale", {"company": company, "deals": deals})
    assert call(admin, "GET", "/sale")["files"]["moving"] == file_count
    for path in ["/files", "/classification", "/removals/pending"]:
        assert len(call(admin, "GET", path + "?limit=1000")["items"]) > 0

    has_more = True
    while has_more:
        issued = call(admin, "POST", "/manifests")
        path, has_more = f"/manifests/{issued['number']}", issued["has_more"]
        # Downloading the whole cycle would take hours, so this borrows the administrator's hashes.
        files = call(admin, "GET", path, label="GET /manifests/:number")["files"]
        content = call(buyer, "GET", f"{path}/files/{files[0]['id']}", label="download")
        assert hashlib.sha256(content).hexdigest() == files[0]["sha256"]
        receipts = {"files": [{"id": file["id"], "sha256": file["sha256"]} for file in files]}
        call(buyer, "POST", path + "/receipts", receipts, label="receipts")

    # One file outside the named deals holds back the whole cycle.
    others = {"deals": [deal for deal in deals if deal != tags["deals"][0]]}
    held = call(admin, "POST", "/removals/by-deal", others, label="a removal by deal that takes nothing")
    assert held == {"removed": 0, "has_more": False}

    removal = ("/removals/by-deal", {"deals": deals}) if by_deal else ("/removals",)
    assert call(admin, "POST", *removal) == {"removed": file_count, "has_more": False}
    assert call(admin, "GET", "/files")["items"] == []


with Server(program):
    hand_over()

#!/usr/bin/env python3
"""Makes the largest settlement that the limits allow, and prints how long each route takes.

Usage: slow/full_settlement.py PROGRAM [FILES]

Every file but the secret and its stand-in requires the secret, and has the largest name and tags.
"""
import random, sys
from concurrent.futures import ThreadPoolExecutor
from urllib.parse import urlencode

from built_server import Server, call, log_in

user_count = (int(sys.argv[2]) if len(sys.argv) > 2 else 100_000) - 2


def settle(server):
    admin = log_in("admin")
    company, deals = "𠮷" * 100, [chr(0x20000 + n) * 100 for n in range(20)]
    for name in [company, "sakura"]:
        call(admin, "POST", "/companies", {"name": name})
    for deal in deals:
        call(admin, "POST", "/deals", {"name": deal})
    call(admin, "POST", "/people", {"name": "sora", "password": "a long password", "role": "staff", "company": "sakura"})
    call(admin, "PUT", "/sale", {"company": company, "deals": deals})

    def upload(**tags):
        query = {"name": "𠮷" * 255, "owners": [company] * 20, "deals": deals, "confidential": "false", **tags}
        return call(admin, "POST", "/files?" + urlencode(query, True), b"text")["id"]

    secret, stand_in = upload(owners="sakura", confidential="true"), {"id": upload(), "version": 1}
    users = [upload(requires=secret)]
    with ThreadPoolExecutor(32) as pool:
        while len(users) < user_count:
            wave = [random.choices(users, k=4) + [secret] for _ in range(min(1_000, user_count - len(users)))]
            users += pool.map(lambda requires: upload(requires=requires), wave)

    call(log_in("sora"), "PUT", f"/files/{secret}/consent", {"version": 1, "stand_in": stand_in}, label="consent")
    assert call(admin, "GET", "/sale")["files"]["disputed"] == user_count + 1
    assert [item["needed_by"] for item in call(admin, "GET", "/disputes")["items"]] == [user_count]

    record = call(admin, "POST", "/settlements", {"secret": {"id": secret, "version": 1}, "stand_in": stand_in})
    assert record["files"] == [{"id": id, "version": 2} for id in sorted(users)]

    server.kill()
    server.start()
    assert call(admin, "GET", "/settlements/1") == record
    assert len(call(admin, "GET", "/settlements")["items"]) == 1
    assert call(admin, "GET", "/sale")["files"]["moving"] == user_count + 1


with Server(sys.argv[1]) as running:
    settle(running)

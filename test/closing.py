#!/usr/bin/env python3
"""A unit's 250,000 recovered incidents are closed by several requests, oldest first."""
import sys

sys.dont_write_bytecode = True
from desk import PASSWORD, Relay, add_recovered, add_tree, ok, server, set_up, upload

with server(Relay()):
    admin, key = set_up()

    def hire(name):
        ok("POST", "/accounts", admin, {"name": name, "password": PASSWORD, "role": "staff"})
        return ok("POST", "/login", body={"name": name, "password": PASSWORD})["token"]

    def closers(*incidents):
        return [ok("GET", f"/incidents/{incident}", admin)["closed_by"] for incident in incidents]

    def marked_by():
        return ok("GET", "/trees/1/units", admin)["items"][0]["unplugged_by"]

    add_tree(admin, "0/1", 1, 1, storm_seconds=3600)
    ids = add_recovered(key, "0/1", 250_000)
    [newest] = ok("POST", "/reports", key, upload("0/1", [("a", 500_000, 500)]))["opened"]

    assert ok("POST", "/trees/1/unplug", hire("ann"), {"unit": "a"}) == {"closed": 100_000, "left": 150_000}
    assert marked_by() == "ann" and closers(ids[0], ids[99_999], ids[100_000]) == ["ann", "ann", None]

    assert ok("POST", "/storms/1/close", admin) == {"closed": 100_000, "open": 1, "left": 50_000}
    assert closers(ids[100_000], ids[199_999], ids[200_000]) == ["root", "root", None]

    assert ok("POST", "/trees/1/unplug", hire("bob"), {"unit": "a"}) == {"closed": 50_000, "left": 0}
    assert marked_by() == "ann" and closers(ids[200_000], ids[-1]) == ["bob", "bob"]
    assert ok("GET", f"/incidents/{newest}", admin)["status"] == "open"

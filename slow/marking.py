#!/usr/bin/env python3
"""A unit with 1,500,000 recovered incidents is marked, while another goes on reporting.

Run it by hand, as backlog.py says. With the argument "storm", it closes their storm instead.
"""
import pathlib, sys, time
from concurrent.futures import ThreadPoolExecutor

sys.dont_write_bytecode = True
sys.path.insert(0, str(pathlib.Path(__file__).parents[1] / "test"))
from desk import Relay, add_recovered, add_tree, ok, server, set_up, upload

with server(Relay()), ThreadPoolExecutor(1) as pool:
    admin, key = set_up()
    add_tree(admin, "0/1", 1, 1, storm_seconds=60)
    add_recovered(key, "0/1", 1_500_000)
    path, body = ("/storms/1/close", None) if sys.argv[1:] == ["storm"] else ("/trees/1/unplug", {"unit": "a"})

    for left in range(1_400_000, -1, -100_000):
        began = time.monotonic()
        closing = pool.submit(ok, "POST", path, admin, body)
        time.sleep(0.2)
        ok("POST", "/reports", key, upload("0/1", [("b", 1_500_000 - left, 0)]))
        reply, took = closing.result(), time.monotonic() - began
        print(f"{reply}: {took:.2f} s")
        assert (reply["closed"], reply["left"]) == (100_000, left) and took < 10

#!/usr/bin/env python3
"""The largest uploads for several trees at once, on a server with one core."""
import os, sys
from concurrent.futures import ThreadPoolExecutor

sys.dont_write_bytecode = True
from desk import Relay, add_tree, flapping_frames, ok, server, set_up, upload

os.environ["STET_CORES"] = "1"
with server(Relay()):
    admin, key = set_up()
    ports = [f"0/{i}" for i in range(4)]
    for port in ports:
        add_tree(admin, port, 1, 1)

    # 1,000 units that each trip and recover five times.
    reports = [report for u in range(1000) for report in flapping_frames(f"unit-{u}", 10)]
    with ThreadPoolExecutor(len(ports)) as pool:
        receipts = list(pool.map(lambda port: ok("POST", "/reports", key, upload(port, reports)), ports))
    assert [len(receipt["opened"]) for receipt in receipts] == [5000] * len(ports)

#!/usr/bin/env python3
"""Sixteen trees are given 400,000 mails as fast as they can be, and another tree's doesn't wait.

Run it by hand, as backlog.py says.
"""
import pathlib, sys, time
from concurrent.futures import ThreadPoolExecutor

sys.dont_write_bytecode = True
sys.path.insert(0, str(pathlib.Path(__file__).parents[1] / "test"))
from desk import Relay, add_recovered, add_tree, ok, server, set_up, upload, wait_until

relay = Relay()


def expect_a_prompt_mail(unit):
    began = time.monotonic()
    ok("POST", "/reports", key, upload("quiet", [(unit, 1, 500), (unit, 2, 500)]))
    wait_until(lambda: any(f"Rogue ONU {unit} " in mail for mail in relay.mails), 60)
    print(f"{unit}: {time.monotonic() - began:.2f} s")
    assert time.monotonic() - began < 5


with server(relay):
    admin, key = set_up()
    add_tree(admin, "quiet", 2, 3)
    ports = [f"0/{i}" for i in range(16)]
    for port in ports:
        add_tree(admin, port, 1, 1)
    with ThreadPoolExecutor(len(ports)) as pool:
        list(pool.map(lambda port: add_recovered(key, port, 25_000), ports))
    expect_a_prompt_mail("after-the-burst")

with server(relay):
    expect_a_prompt_mail("after-a-restart")

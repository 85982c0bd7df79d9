#!/usr/bin/env python3
"""One tree has 2,000 mails to go through a slow relay, and another tree's mail doesn't wait for them.

This takes over a minute, so run it by hand, on a new database:

    stet build && PROGRAM=tmp/main PORT=8080 DATA=$(mktemp -d) kit/bin/with-database slow/backlog.py
"""
import pathlib, re, sys, time

sys.dont_write_bytecode = True
sys.path.insert(0, str(pathlib.Path(__file__).parents[1] / "test"))
from desk import Relay, add_tree, flapping_frames, ok, server, set_up, upload, wait_until


class SlowRelay(Relay):
    def answer(self, mail):
        time.sleep(0.25)
        return "250 ok"


relay = SlowRelay()
with server(relay):
    admin, key = set_up()
    add_tree(admin, "flapping", 1, 1)
    add_tree(admin, "quiet", 2, 3)
    ok("POST", "/reports", key, upload("flapping", flapping_frames("a", 4000)))
    began = time.monotonic()
    ok("POST", "/reports", key, upload("quiet", [("b", 1, 500), ("b", 2, 500)]))
    wait_until(lambda: any("Rogue ONU b " in mail for mail in relay.mails), 5)
    print(f"the other tree's mail: {time.monotonic() - began:.2f} s")

    wait_until(lambda: len(relay.mails) >= 2001, began + 140 - time.monotonic())
    print(f"all of them: {time.monotonic() - began:.2f} s")
    time.sleep(2)
    told_of = re.findall(r"Incident: (\d+)", "".join(relay.mails))
    assert sorted(map(int, told_of)) == list(range(1, 2002))

#!/usr/bin/env python3
"""/healthz follows a busy server's link to the database, whether a cut hangs up or is silent."""
import contextlib, itertools, sys, threading, time

sys.dont_write_bytecode = True
from desk import PORT, Link, Relay, add_tree, call, health, ok, server, set_up, upload, wait_until

link = Link()
with server(Relay(), PORT, link):
    admin, key = set_up()
    add_tree(admin, "0/1", 2, 3)
    numbers = itertools.count()

    def send():
        with contextlib.suppress(OSError):
            call("POST", "/reports", key, upload("0/1", [("b", next(numbers), 0)]))

    def expect_within(seconds, status):
        began = time.monotonic()
        wait_until(lambda: health()[0] == status, seconds)
        print(f"{status}: {time.monotonic() - began:.2f} s")
        assert time.monotonic() - began < seconds

    for link.is_silent, uploads in itertools.product([False, True], [0, 40]):
        time.sleep(0.3)  # Each core reuses its last answer for 250 ms.
        assert health() == (200, "ok")
        link.is_cut = True
        for _ in range(uploads):
            threading.Thread(target=send, daemon=True).start()
        expect_within(5, 503)
        time.sleep(3)
        expect_within(5, 503)

        link.is_cut = False
        expect_within(10, 200)
        assert ok("POST", "/reports", key, upload("0/1", [("a", next(numbers), 0)]))["added"] == 1

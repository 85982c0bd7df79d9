#!/usr/bin/env python3
"""Servers lose the database for 30 s just before the relay answers them, while another keeps it."""
import contextlib, os, re, sys, threading, time

sys.dont_write_bytecode = True
from desk import PORT, Link, Relay, add_tree, call, ok, server, set_up, upload, wait_until


class HeldRelay(Relay):
    """Holds back its first answer about each unit in `first_replies`, until that's released."""

    def __init__(self, first_replies):
        super().__init__()
        self.first_replies, self.held = first_replies, {}

    def answer(self, mail):
        unit = re.search(r"Unit: +(\S+)", mail)[1]
        if unit in self.held:
            return "250 ok"
        self.held[unit] = threading.Event()
        self.held[unit].wait()
        return self.first_replies[unit]


os.environ["SQL_POOL"] = "4"
LATER = "451 4.3.0 try later"
relay = HeldRelay({"put-off": LATER, "taken": "250 ok", "in-silence": LATER, "killed": LATER})
links = [Link(), Link(is_silent=True), Link()]
with contextlib.ExitStack() as servers:
    incidents = {}

    def cut_off_while_sending(link, port, units):
        """Each server is the only one that has the database, so it's the one that sends."""
        for unit in units:
            add_tree(admin, unit, 2, 3, at=port)
            reports = upload(unit, [(unit, 1, 500), (unit, 2, 500)])
            [incidents[unit]] = ok("POST", "/reports", key, reports, port=port)["opened"]
        wait_until(lambda: all(unit in relay.held for unit in units))
        link.is_cut = True
        time.sleep(0.2)
        for unit in units:
            relay.held[unit].set()

    servers.enter_context(server(relay, PORT, links[0]))
    admin, key = set_up()
    cut_off_while_sending(links[0], PORT, ["put-off", "taken"])
    servers.enter_context(server(relay, PORT + 1, links[1]))
    cut_off_while_sending(links[1], PORT + 1, ["in-silence"])
    with server(relay, PORT + 2, links[2]):
        cut_off_while_sending(links[2], PORT + 2, ["killed"])
        time.sleep(1)

    servers.enter_context(server(relay, PORT + 2))
    time.sleep(30)
    for link in links:
        link.is_cut = False

    def state(unit):
        shown = ok("GET", f"/incidents/{incidents[unit]}", admin, port=PORT + 2)
        return shown["mail"], shown["mail_tries"], sum(f" {unit}\r\n" in mail for mail in relay.mails)

    wait_until(lambda: all(state(unit)[0] == "sent" for unit in ["put-off", "taken", "in-silence"]), 60)
    assert {unit: state(unit) for unit in incidents} == {
        "put-off": ("sent", 2, 1),
        "taken": ("sent", 1, 1),
        "in-silence": ("sent", 2, 1),
        "killed": ("unconfirmed", 1, 0),
    }
    assert call("POST", f"/incidents/{incidents['killed']}/mail/retry", admin)[0] == 409

#!/usr/bin/env python3
"""Two copies of the server share a database, and mail through a relay that refuses some mail."""
import sys
from concurrent.futures import ThreadPoolExecutor

sys.dont_write_bytecode = True
from desk import PORT, Relay, add_tree, call, flapping_frames, ok, server, set_up, upload, wait_until

relay = Relay()
with server(relay), server(relay, PORT + 1):
    admin, key = set_up()

    def settled(incident):
        """Waits for the mail's last try, and returns its status and how many tries it took."""
        show = lambda: ok("GET", f"/incidents/{incident}", admin)
        wait_until(lambda: show()["mail"] not in ("pending", "unconfirmed"))
        return show()["mail"], show()["mail_tries"]

    def trip(port, mailing_list):
        add_tree(admin, port, 1, 1, mailing_list)
        [incident] = ok("POST", "/reports", key, upload(port, [("a", 1, 500)]))["opened"]
        return incident

    # Both copies get every unit's bad frames at once, and each unit is mailed about once.
    add_tree(admin, "race", 3, 5)

    def send(i):
        reports = [(f"unit-{unit}-", i // 2, 500) for unit in range(30)]
        return ok("POST", "/reports", key, upload("race", reports), port=PORT + i % 2)["opened"]

    with ThreadPoolExecutor(8) as pool:
        opened = sum(pool.map(send, range(16)), [])
    assert [settled(incident) for incident in opened] == [("sent", 1)] * 30
    assert all(sum(f"unit-{unit}-" in mail for mail in relay.mails) == 1 for unit in range(30))
    relay.mails.clear()

    # A mail that reached some of the list is never sent again.
    partly = trip("partly", ["noc@example.com", "nobody@example.com"])
    assert settled(partly) == ("partly_sent", 1), settled(partly)
    assert call("POST", f"/incidents/{partly}/mail/retry", admin)[0] == 409
    assert len(relay.mails) == 1

    # One that reached nobody has failed, whether it was refused before its last line or after it.
    assert settled(trip("unknown", ["nobody@example.com"])) == ("failed", 1)
    relay.final_replies.append("552 5.3.4 too large")
    refused = trip("refused", ["noc@example.com"])
    assert settled(refused) == ("failed", 1)
    assert len(relay.mails) == 1
    ok("POST", f"/incidents/{refused}/mail/retry", admin)
    assert settled(refused) == ("sent", 2) and len(relay.mails) == 2

    # A relay that puts off a completed mail hasn't taken it, so it's tried again.
    relay.final_replies.append("451 4.3.0 try later")
    assert settled(trip("later", ["noc@example.com"])) == ("sent", 2) and len(relay.mails) == 3

    # A retry is of just one mail, even if that's past its upload's first ten.
    relay.mails.clear()
    tree = add_tree(admin, "twelve", 1, 1, ["nobody@example.com"])
    reports = flapping_frames("a", 24)
    *others, twelfth = ok("POST", "/reports", key, upload("twelve", reports))["opened"]
    assert [settled(incident) for incident in others + [twelfth]] == [("failed", 1)] * 12
    ok("PATCH", f"/trees/{tree}", admin, {"mailing_list": ["noc@example.com"]})
    ok("POST", f"/incidents/{twelfth}/mail/retry", admin)
    assert settled(twelfth) == ("sent", 2)
    assert [settled(incident) for incident in others] == [("failed", 1)] * 11
    assert call("POST", f"/incidents/{twelfth}/mail/retry", admin)[0] == 409
    assert len(relay.mails) == 1 and f"Incident: {twelfth}," in relay.mails[0]

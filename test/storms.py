#!/usr/bin/env python3
"""The largest storms, and a storm that two copies of the server add to and mail at once."""
import email, email.policy, re, sys, time
from concurrent.futures import ThreadPoolExecutor

sys.dont_write_bytecode = True
from desk import LARGEST, PORT, Relay, add_tree, flapping_frames, ok, server, set_up, timed, upload, wait_until

relay = Relay()
with server(relay), server(relay, PORT + 1):
    admin, key = set_up()

    def take_mails():
        """Waits for every mail to be sent, and returns each new one's subject and lines."""
        listed = lambda status: ok("GET", f"/incidents?mail={status}", admin)["items"]
        wait_until(lambda: not listed("pending") and not listed("unconfirmed"))
        mails = [email.message_from_string(text, policy=email.policy.default) for text in relay.mails]
        relay.mails.clear()
        return [(mail["subject"], mail.get_content().splitlines()) for mail in mails]

    # The most incidents that one upload can open.
    add_tree(admin, "0/1", 1, 1, storm_seconds=60)
    reports = [report for u in range(1000) for report in flapping_frames(f"u{u:03}", 10, first=1)]
    opened = timed("5,000 incidents", "POST", "/reports", key, upload("0/1", reports))["opened"]
    [storm] = timed("the list of storms", "GET", "/storms", admin)["items"]
    assert len(opened) == storm["recovered"] == 5000
    assert storm["suspects"] == [
        {"unit": f"u{u:03}", "offset_ns": 500, "incident_id": opened[5 * u]} for u in range(5)
    ]

    [(subject, lines)] = take_mails()
    assert subject == "Rogue ONU u000 on olt-1 port 0/1 (storm 1, 5000 new)"
    assert lines[-202:] == [
        "New in this mail:",
        *(f"  u{u:03}: 5 incidents, worst offset 500 ns" for u in range(200)),
        "800 more units are left out.",
    ]
    assert timed("closing", "POST", "/storms/1/close", admin) == {"closed": 5000, "open": 0, "left": 0}

    # The most older incidents that one upload can make evidence, with the longest names and offsets.
    wide = add_tree(admin, "\N{ELECTRIC PLUG}" * 25, 1, 1, storm_seconds=3600)
    port, units = ok("GET", f"/trees/{wide}", admin)["port"], [f"\u00e9{i:098}" for i in range(1024)]
    ok("POST", "/reports", key, upload(port, [(unit, 1, 1 - LARGEST) for unit in units[1:]]))
    assert len(take_mails()) == 1
    ok("PATCH", f"/trees/{wide}", admin, {"storm_seconds": 3599})
    reports = [(unit, 2, -LARGEST if unit == units[-1] else 500) for unit in units]
    timed("1,023 older incidents", "POST", "/reports", key, upload(port, reports))
    [(subject, lines)] = take_mails()
    assert subject == f"Rogue ONU {units[-1]} on olt-1 port {port} (storm 3, 1 new)", subject

    # Both copies open incidents while either tries their mails, and each is in just one mail.
    add_tree(admin, "race", 1, 1, storm_seconds=1)

    def send(i):
        time.sleep(0.1)
        ok("POST", "/reports", key, upload("race", [(f"unit-{i}", 1, 500)]), port=PORT + i % 2)

    with ThreadPoolExecutor(8) as pool:
        list(pool.map(send, range(300)))
    text = "\n".join(line for _, lines in take_mails() for line in lines)
    told_of = re.findall(r"unit-(\d+): 1 incident,", text) + re.findall(r"Unit: +unit-(\d+)", text)
    assert sorted(map(int, told_of)) == list(range(300))

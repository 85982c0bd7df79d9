#!/usr/bin/env python3
"""The largest requests that the limits allow."""
import sys

sys.dont_write_bytecode = True
from desk import LARGEST, Relay, add_tree, call, flapping_frames, ok, server, set_up, timed, upload, wait_until

relay = Relay()
with server(relay) as process:
    admin, key = set_up()

    # One unit's 10,000 frames, backward, against the longest window and the longest list.
    add_tree(admin, "deep", 1000, 1000, [f"{i:064}@example.com" for i in range(100)])
    reports = [("a", LARGEST - i, -LARGEST) for i in range(10_000)]
    receipt = timed("one unit", "POST", "/reports", key, upload("deep", reports))
    assert receipt == {"added": 10_000, "ignored": 0, "opened": [1]}
    assert call("POST", "/reports", key, upload("deep", reports + [("a", 0, 0)]))[0] == 400
    wait_until(lambda: ok("GET", "/incidents/1", admin)["mail"] == "sent")
    ok("POST", "/incidents/1/notes", admin, {"text": "\N{ELECTRIC PLUG}" * 10_000})

    # 1,024 units that each have a full history, and all trip in one upload.
    wide = add_tree(admin, "wide", 9, 1000)
    units = [f"{i:0100}" for i in range(1024)]
    base = LARGEST - 2000
    for first in range(0, 1024, 10):
        some = units[first : first + 10]
        ok("POST", "/reports", key, upload("wide", [(u, base + i, 0) for u in some for i in range(1000)]))
    reports = [(units[i % 1024], base + 1000 + i // 1024, LARGEST) for i in range(10_000)]
    assert len(timed("1,024 full units", "POST", "/reports", key, upload("wide", reports))["opened"]) == 1024
    assert call("POST", "/reports", key, upload("wide", [(u, 0, 0) for u in units + ["more"]]))[0] == 400
    assert len(ok("GET", f"/trees/{wide}/units/{units[0]}", admin)["frames"]) == 1000

    # They all go on sending bad frames, and then a new boot has their histories forgotten.
    reports = [(units[i % 1024], base + i // 1024 + 1500, LARGEST) for i in range(10_000)]
    assert timed("1,024 open incidents", "POST", "/reports", key, upload("wide", reports))["added"] == 10_000
    reports = [(units[i % 1024], i // 1024, LARGEST) for i in range(10_000)]
    body = upload("wide", reports) | {"boot": LARGEST}
    assert timed("a new boot", "POST", "/reports", key, body)["added"] == 10_000
    assert ok("GET", "/incidents/2", admin)["worst_frames"][0] == {"sequence": 0, "offset_ns": LARGEST}
    ok("DELETE", f"/trees/{wide}/frames", admin)

    # The longest run, with wide gaps that are filled long after its frames are forgotten.
    add_tree(admin, "gaps", 1, 1000)
    reports = [("a", i * 1000, 0 if i else 500) for i in range(2001)]
    [incident] = ok("POST", "/reports", key, upload("gaps", reports))["opened"]
    gaps = [number for number in range(1000, 200_000) if number % 1000]
    for first in range(0, 100_000, 10_000):
        ok("POST", "/reports", key, upload("gaps", [("a", n, 0) for n in gaps[first : first + 10_000]]))
    reports = [("a", n, 500) for n in gaps[95_000:105_000]]
    receipt = timed("late frames", "POST", "/reports", key, upload("gaps", reports))
    assert receipt == {"added": 5000, "ignored": 5000, "opened": []}
    assert ok("GET", f"/incidents/{incident}", admin)["recovered_from"] == 1_001_000

    # The most incidents that one upload can open.
    flapping = add_tree(admin, "flapping", 1, 1)
    reports = flapping_frames("a", 10_000)
    assert len(timed("5,000 incidents", "POST", "/reports", key, upload("flapping", reports))["opened"]) == 5000
    assert len(ok("GET", "/incidents", admin)["items"]) == 100

    # Marking that unit closes them all.
    reply = timed("marking", "POST", f"/trees/{flapping}/unplug", admin, {"unit": "a"})
    assert reply == {"closed": 5000, "left": 0}

    # The most marks that one upload can end.
    def count_open(unplugged):
        path = f"/incidents?tree_id={wide}&status=open&unplugged={unplugged}"
        return len(ok("GET", path, admin)["items"])

    for unit in units:
        assert ok("POST", f"/trees/{wide}/unplug", admin, {"unit": unit}) == {"closed": 0, "left": 0}
    assert (count_open("true"), count_open("false")) == (100, 0)
    reports = [(units[i % 1024], i // 1024, LARGEST) for i in range(10_000)]
    assert timed("1,024 marked units", "POST", "/reports", key, upload("wide", reports))["added"] == 10_000
    assert (count_open("true"), count_open("false")) == (0, 100)

#!/usr/bin/env python3
"""Sixteen ports upload 10,000 flapping frames each at once, and the rest of the desk goes on."""
import itertools, re, sys, time
from concurrent.futures import ThreadPoolExecutor

sys.dont_write_bytecode = True
from desk import Relay, add_tree, flapping_frames, health, ok, server, set_up, upload, wait_until

relay = Relay()
with server(relay):
    admin, key = set_up()
    add_tree(admin, "quiet", 2, 3)
    [older] = ok("POST", "/reports", key, upload("quiet", [("b", 1, 500), ("b", 2, 500)]))["opened"]
    numbers = itertools.count()

    def upload_one_frame():
        assert ok("POST", "/reports", key, upload("quiet", [("a", next(numbers), 0)]))["added"] == 1

    def read_an_incident():
        assert ok("GET", f"/incidents/{older}", admin)["unit"] == "b"

    def check_health():
        assert health() == (200, "ok")

    def slowest(request, saving):
        """Repeats a request until the uploads have been answered, and returns its longest time."""
        times = [0]
        while not all(future.done() for future in saving):
            began = time.monotonic()
            request()
            times.append(time.monotonic() - began)
            time.sleep(0.05)
        return max(times)

    def flap(name, storm_seconds):
        """Returns the trees' ids."""
        ports = [f"{name}/{i}" for i in range(16)]
        trees = [add_tree(admin, port, 1, 1, storm_seconds=storm_seconds) for port in ports]
        bodies = [upload(port, flapping_frames("a", 10_000)) for port in ports]
        began = time.monotonic()
        with ThreadPoolExecutor(19) as pool:
            saving = [pool.submit(ok, "POST", "/reports", key, body) for body in bodies]
            others = [upload_one_frame, read_an_incident, check_health]
            waits = list(pool.map(lambda request: round(slowest(request, saving), 2), others))
        print(f"{name}: {time.monotonic() - began:.2f} s, while the others took at most {waits} s")

        for tree, future in zip(trees, saving):
            added, opened = future.result()["added"], future.result()["opened"]
            assert added == 10_000 and len(opened) == 5000 and opened == sorted(set(opened))
            assert ok("GET", f"/incidents?tree_id={tree}&status=open", admin)["items"] == []
            for incident, number in (opened[0], 0), (opened[-1], 9998):
                shown = ok("GET", f"/incidents/{incident}", admin)
                spans = [shown[f"{what}_{end}"] for what in ("tripped", "recovered") for end in ("from", "through")]
                assert (shown["status"], spans) == ("recovered", [number, number, number + 1, number + 1])

        assert max(waits) < 5
        assert ok("POST", "/reports", key, bodies[0]) == {"added": 0, "ignored": 10_000, "opened": []}
        return trees

    for tree in flap("storms", 60):
        [storm] = ok("GET", f"/storms?tree_id={tree}", admin)["items"]
        assert (storm["open"], storm["recovered"]) == (0, 5000)
    wait_until(lambda: len(relay.mails) >= 17)
    subjects = re.findall(r"port storms/(\d+) \(storm \d+, 5000 new\)", "".join(relay.mails))
    assert sorted(map(int, subjects)) == list(range(16)) and len(relay.mails) == 17

    flap("plain", 0)

// Uploads against the other requests that change a tree, and admins against each other. The
// database is slowed, and the other request is sent a little later each round, so that it meets
// each of the first one's statements.
import tasks
import server/scenarios { Reply, set_peer, wait }
import ./desk { Desk, held_by, recover_around_a_gap, upload_picture, with_desk }

with scenarios

const latency = 10ms
const rounds = 24

// Plays each round, which returns whether its upload came first. Both orders have to occur.
fn sweep(play: fn(Desk, Int) -> Bool) {
  with_desk(at => {
    set_peer("sql", :slow(latency))
    upload_was_first = List.filled_by(rounds, round => play(at, round))
    expect not upload_was_first[0] and upload_was_first[rounds - 1]
  })
}

// Returns the upload's reply, and what the other returns.
fn race<T: Owned>(
  round: Int,
  upload: concurrent fn() -> Reply,
  other: concurrent fn() -> T,
) -> (Reply, T) {
  tasks.all(
    () => {
      wait(latency * rounds / 2)
      upload()
    },
    () => {
      wait(latency * round)
      other()
    },
  )
}

fn incidents_of(at: Desk, unit: Str) -> Reply { at.staff.get("/incidents?unit={unit}") }

test "an upload is judged wholly by one rule, and never by one whose change has been answered" {
  sweep((at, round) => {
    expect at.operator.patch("/trees/1", `{"rule":{"tolerance_ns":100,"m":3}}`).status() == 200
    unit = "u{round}"
    (upload, seen_after_change) = race(
      round,
      () => upload_picture(at.collector, unit, 1, "xx...xx...xx"),
      () => {
        expect at.operator.patch("/trees/1", `{"rule":{"tolerance_ns":1000,"m":2}}`).status() == 200
        incidents_of(at, unit).int_at("items.size")
      },
    )

    was_first = upload.int_at("opened.size") > 0
    expect (upload.int_at("opened.size"), seen_after_change, held_by(at, unit))
      == if was_first { (3, 3, [10, 11, 12]) } else { (0, 0, [11, 12]) }

    if was_first {
      expect incidents_of(at, unit).json_at("items.0.rule") == `{"tolerance_ns":100,"n":2,"m":3}`
    }

    was_first
  })
}

test "an upload that races a change of storm_seconds leaves no storm going on from before it" {
  sweep((at, round) => {
    desk.set_storm_seconds(at, 60)
    (upload, _) = race(
      round,
      () => upload_picture(at.collector, "u{round}", 1, "xx"),
      () => at.operator.patch("/trees/1", `{"storm_seconds":0}`),
    )

    desk.set_storm_seconds(at, 60)
    [raced, later] = [upload, upload_picture(at.collector, "v{round}", 1, "xx")].map(reply => {
      at.staff.get("/incidents/{reply.int_at("opened.0")}").json_at("storm_id")
    }) else panic("there are two")

    expect later != raced and later != "null"
    raced != "null"
  })
}

test "an upload brings back no frame that's being forgotten, and its incident isn't lost" {
  sweep((at, round) => {
    unit = "u{round}"
    id = recover_around_a_gap(at, unit)
    (upload, forgetting) = race(
      round,
      () => upload_picture(at.collector, unit, 4, "x"),
      () => at.operator.delete("/trees/1/frames"),
    )

    expect upload.int_at("added") == 1 and forgetting.status() == 204
    was_first = at.staff.get("/incidents/{id}").text_at("status") == "open"
    expect held_by(at, unit) == if was_first { [] } else { [4] }

    // An incident that's open is still the unit's own, so it gets no second one.
    expect upload_picture(at.collector, unit, 5, "xx").int_at("opened.size")
      == if was_first { 0 } else { 1 }
    was_first
  })
}

test "frames of two boots that are uploaded at once are never judged together" {
  sweep((at, round) => {
    boot = 2 * round + 1
    (earlier, later) = race(
      round,
      () => desk.upload_unit_a(at.collector, desk.bad([1]), boot),
      () => desk.upload_unit_a(at.collector, desk.bad([2]), boot + 1),
    )

    expect earlier.status() is 200 | 409
    expect later.int_at("added") == 1 and held_by(at, "a") == [2]
    expect incidents_of(at, "a").int_at("items.size") == 0
    expect at.staff.get("/trees/1").int_at("boot") == boot + 1
    earlier.status() == 200
  })
}

test "an upload that undoes a recovery either stops a close or finds the incident closed" {
  sweep((at, round) => {
    unit = "u{round}"
    id = recover_around_a_gap(at, unit)
    (upload, closing) = race(
      round,
      () => upload_picture(at.collector, unit, 4, "x"),
      () => at.staff.post("/incidents/{id}/close", ""),
    )

    outcome = (upload.status(), closing.status(), at.staff.get("/incidents/{id}").text_at("status"))
    expect outcome == (200, 409, "open") or outcome == (200, 204, "closed")
    closing.status() == 409
  })
}

test "so does one that races the closing of a storm" {
  sweep((at, round) => {
    // Each round has a storm of its own.
    desk.set_storm_seconds(at, 60 + round)
    unit = "u{round}"
    id = recover_around_a_gap(at, unit)
    (upload, closing) = race(
      round,
      () => upload_picture(at.collector, unit, 4, "x"),
      () => at.staff.post("/storms/{round + 1}/close", ""),
    )

    status = at.staff.get("/incidents/{id}").text_at("status")
    outcome = (upload.status(), closing.int_at("closed"), closing.int_at("open"), status)
    expect outcome == (200, 0, 1, "open") or outcome == (200, 1, 0, "closed")
    status == "open"
  })
}

test "a unit whose upload races its marking is only left marked if the upload came first" {
  (was_marked, has_key) = (each(false, true), each(false, true))
  sweep((at, round) => {
    unit = "u{round}"
    _ = upload_picture(at.collector, unit, 1, "xx..")
    if was_marked { _ = desk.unplug(at.operator, unit) }

    // A key adds statements between the start of the transaction and the tree's lock.
    staff = if has_key { at.staff.with_header("idempotency-key", unit) } else { copy at.staff }
    (upload, marking) =
      race(round, () => upload_picture(at.collector, unit, 5, "."), () => desk.unplug(staff, unit))

    // The frame is the one that recovers the incident, so `closed` tells which came first.
    expect upload.int_at("added") == 1
    was_first = marking.int_at("closed") == 1
    (listed, incident) = (desk.listed_unit(at, unit), incidents_of(at, unit))
    expect (incident.text_at("items.0.status"), incident.json_at("items.0.unplugged"))
      == if was_first { ("closed", "true") } else { ("recovered", "false") }
    expect (listed.unplugged_by else "nobody") == if was_first { "sam" } else { "nobody" }
    if listed.unplugged_at is some(marked_at) { expect marked_at >= listed.reported_at }
    was_first
  })
}

test "an upload that undoes a recovery either keeps a marking from closing it, or ends the mark" {
  sweep((at, round) => {
    unit = "u{round}"
    id = recover_around_a_gap(at, unit)
    (upload, marking) = race(
      round,
      () => upload_picture(at.collector, unit, 4, "x"),
      () => desk.unplug(at.staff, unit),
    )

    shown = at.staff.get("/incidents/{id}")
    outcome = (marking.int_at("closed"), shown.text_at("status"), shown.json_at("unplugged"))
    expect upload.int_at("added") == 1
    expect outcome == (0, "open", "true") or outcome == (1, "closed", "false")
    marking.int_at("closed") == 0
  })
}

test "no upload is saved after its key's revocation has been answered" {
  sweep((at, round) => {
    unit = "u{round}"
    key = desk.add_key(at.operator, "olga", 1)
    (upload, seen_after_revoking) = race(
      round,
      () => upload_picture(desk.with_key(key), unit, 1, "xx...xx...xx"),
      () => {
        expect at.operator.delete("/terminals/1/keys/{key.text_at("id")}").status() == 204
        incidents_of(at, unit).int_at("items.size")
      },
    )

    outcome = (upload.status(), seen_after_revoking, incidents_of(at, unit).int_at("items.size"))
    expect outcome == (200, 3, 3) or outcome == (401, 0, 0)
    upload.status() == 200
  })
}

test "when the only two admins remove each other, just one of them is left" {
  with_desk(_ => {
    set_peer("sql", :slow(latency))
    var name = "root", wins = 0
    for round in 0..rounds {
      (admin, rival_name) = (desk.logged_in(name), "admin{round}")
      expect desk.add_account(admin, rival_name, "admin").status() == 201
      rival = desk.logged_in(rival_name)
      (own_path, rival_path) = (desk.path_of(admin, name), desk.path_of(admin, rival_name))
      (by_admin, by_rival) =
        race(round, () => admin.delete(rival_path), () => rival.delete(own_path))

      has_won = by_admin.status() == 204
      expect (by_admin.status(), by_rival.status()) == if has_won { (204, 401) } else { (401, 204) }
      expect (admin.get("/accounts").status(), rival.get("/accounts").status())
        == if has_won { (200, 401) } else { (401, 200) }
      if has_won { wins += 1 } else { name = rival_name }
    }

    expect 0 < wins < rounds
  })
}

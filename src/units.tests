import server/scenarios { wait }
import ./desk { Desk, bad, good, held_by, upload_picture, upload_unit_a, with_desk }

with scenarios

test "once an operator has a tree's frames forgotten, its numbering can start again" {
  with_desk(at => {
    _ = upload_picture(at.collector, "healthy", 100, "....")
    expect upload_picture(at.collector, "rogue", 100, "xx").json_at("opened") == "[1]"
    expect upload_picture(at.collector, "mended", 1, "xx...").json_at("opened") == "[2]"
    expect upload_picture(at.collector, "healthy", 1, "xx").int_at("ignored") == 2

    expect at.staff.delete("/trees/1/frames").status() == 403
    expect at.operator.delete("/trees/2/frames").status() == 404
    expect at.operator.delete("/trees/1/frames").status() == 204

    expect upload_picture(at.collector, "healthy", 1, "xx").json_at("opened") == "[3]"
    expect upload_picture(at.collector, "mended", 3, "xx").json_at("opened") == "[4]"
    expect upload_picture(at.collector, "rogue", 1, "xx..").json_at("opened") == "[]"
    expect at.staff.post("/incidents/1/close", "").status() == 409
    _ = upload_picture(at.collector, "rogue", 5, ".")
    expect at.staff.post("/incidents/1/close", "").status() == 204
  })
}

fn reported_at(at: Desk) -> Text {
  at.staff.get("/trees/1/units").text_at("items.0.reported_at")
}

fn boot_of(at: Desk, tree: Int) -> Int { at.staff.get("/trees/{tree}").int_at("boot") }

test "a unit whose frames are all ignored doesn't look as if it's being watched" {
  with_desk(at => {
    _ = upload_picture(at.collector, "a", 1000, "..........")
    before = reported_at(at)
    wait(1s)
    expect upload_unit_a(at.collector, bad([1, 2, 3, 4, 5])).int_at("ignored") == 5
    expect reported_at(at) == before
    expect upload_unit_a(at.collector, good([1009, 1010])).int_at("added") == 1
    expect reported_at(at) != before
  })
}

test "a higher boot starts its own tree's numbering again, and a lower one is refused" {
  with_desk(at => {
    _ = desk.add_tree(at.operator, 1, "0/2")
    other: Str = `{"port":"0/2","reports":[{"unit":"a","sequence":7,"offset_ns":0}]}`
    _ = at.collector.post("/reports", other)
    _ = upload_picture(at.collector, "a", 1000, "..........")

    restarted = bad([1, 2, 3, 4, 5])
    expect upload_unit_a(at.collector, restarted, boot: 1).body
      == `{"added":5,"ignored":0,"opened":[1]}`
    opened = at.staff.get("/incidents/1")
    expect opened.int_at("tripped_from") == 1 and opened.int_at("tripped_through") == 2
    expect boot_of(at, 1) == 1
    expect upload_unit_a(at.collector, restarted, boot: 1).body
      == `{"added":0,"ignored":5,"opened":[]}`

    stale = upload_unit_a(at.collector, good([1010]), boot: 0)
    expect stale.status() == 409 and stale.contains(`"old_boot"`) and held_by(at, "a") == [3, 4, 5]

    // Good frames of two boots don't make a run.
    _ = upload_unit_a(at.collector, good([6, 7]), boot: 1)
    _ = upload_unit_a(at.collector, good([8]), boot: 2)
    expect at.staff.get("/incidents/1").text_at("status") == "open" and held_by(at, "a") == [8]
    _ = upload_unit_a(at.collector, good([9, 10]))
    recovered = at.staff.get("/incidents/1")
    expect recovered.text_at("status") == "recovered"
    expect recovered.int_at("recovered_from") == 8 and recovered.int_at("recovered_through") == 10

    expect boot_of(at, 2) == 0 and at.staff.get("/trees/2/units/a").int_at("frames.size") == 1
  })
}

test "a refused upload's boot changes nothing, and forgetting cures a wrongly high one" {
  with_desk(at => {
    expect upload_unit_a(at.collector, good([1]), boot: 9000).status() == 200
    for boot in ["-1", "1.5", "9007199254740992"] {
      body = "\{\"port\":\"0/1\",\"boot\":{boot},\"reports\":[]}"
      expect at.collector.post("/reports", body).status() == 400
    }

    reports = List.filled_by(1025, i => "\{\"unit\":\"{i}\",\"sequence\":1,\"offset_ns\":0}")
    too_wide = "\{\"port\":\"0/1\",\"boot\":9001,\"reports\":[{reports.join(",")}]}"
    expect at.collector.post("/reports", too_wide).status() == 400
    expect upload_unit_a(at.collector, good([2]), boot: 3).status() == 409
    expect at.operator.patch("/trees/1", `{"boot":3}`).status() == 400
    expect boot_of(at, 1) == 9000 and held_by(at, "a") == [1]

    expect at.operator.delete("/trees/1/frames").status() == 204 and boot_of(at, 1) == 0
    expect upload_unit_a(at.collector, good([2]), boot: 3).status() == 200 and boot_of(at, 1) == 3
    expect upload_unit_a(at.collector, [], boot: (1 << 53) - 1).status() == 200
      and held_by(at, "a") == []
  })
}

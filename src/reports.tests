import random
import tasks
import server/scenarios { anonymous, checkpoint, set_peer }
import ./desk { with_desk }

with scenarios

test "a unit's last M frames are kept in order, and a repeat counts once" {
  with_desk(at => {
    expect desk.upload_picture(at.collector, "a/1", 5, "..").body
      == `{"added":2,"ignored":0,"opened":[]}`
    expect desk.upload_picture(at.collector, "a/1", 3, ".x.").body
      == `{"added":2,"ignored":1,"opened":[]}`
    expect at.staff.get("/trees/1/units").text_at("items.0.name") == "a/1"
    expect at.staff.get("/trees/1/units/a%2F1").json_at("frames")
      == `[{"sequence":4,"offset_ns":504},{"sequence":5,"offset_ns":0},{"sequence":6,"offset_ns":0}]`
    expect at.staff.get("/trees/1/units/b").status() == 404
    expect at.staff.get("/trees/2/units").status() == 404
  })
}

test "an upload's incidents open unit by unit, as it first names them, and then by number" {
  with_desk(at => {
    expect at.operator.patch("/trees/1", `{"rule":{"n":1,"m":1}}`).status() == 200
    receipt =
      desk.upload_reports(at.collector, [("z", 3, 500), ("a", 1, 500), ("z", 2, 0), ("z", 1, 500)])
    expect receipt.body == `{"added":4,"ignored":0,"opened":[1,2,3]}`
    expect desk.each_incidents(at, "unit") == [`"z"`, `"z"`, `"a"`]
    expect desk.each_incidents(at, "tripped_through") == ["1", "3", "1"]
  })
}

test "a unit's name has at most 100 bytes" {
  with_desk(at => {
    longest = "é".repeat(50)
    expect desk.upload_picture(at.collector, longest, 1, ".").status() == 200
    expect desk.upload_picture(at.collector, "{longest}x", 1, ".").status() == 400
  })
}

test "only a live key of the tree's own terminal can report on it" {
  with_desk(at => {
    other_terminal = desk.add_terminal(at.operator, "olt-2")
    other = desk.with_key(desk.add_key(at.operator, "olga", other_terminal))
    expect desk.upload_picture(other, "a", 1, "xx").status() == 404
    expect desk.upload_picture(anonymous(), "a", 1, "xx").status() == 401
    expect desk.upload_picture(at.operator, "a", 1, "xx").status() == 401

    // A port with the same name on another terminal is another tree.
    _ = desk.add_tree(at.operator, other_terminal, "0/1")
    expect desk.upload_picture(other, "a", 1, "xx").status() == 200

    key = at.operator.get("/terminals/1/keys").text_at("items.0.id")
    expect at.operator.delete("/terminals/1/keys/{key}").status() == 204
    expect desk.upload_picture(at.collector, "a", 1, "xx").status() == 401
    expect at.staff.get("/trees/1/units").int_at("items.size") == 0
  })
}

test "an upload with a bad report saves nothing" {
  with_desk(at => {
    good: Str = `{"unit":"a","sequence":1,"offset_ns":0}`
    refused: List<Str> = [
      `{"unit":"a","sequence":-1,"offset_ns":0}`,
      `{"unit":"a","sequence":2,"offset_ns":-9223372036854775808}`,
      `{"unit":"a","sequence":2}`,
      `{"unit":"","sequence":2,"offset_ns":0}`,
      `{"unit":"a\nb","sequence":2,"offset_ns":0}`,
    ]

    for report in refused {
      body = "\{\"port\":\"0/1\",\"reports\":[{good},{report}]}"
      expect at.collector.post("/reports", body).status() == 400
    }

    expect at.staff.get("/trees/1/units").int_at("items.size") == 0
  })
}

test "uploads that come at once lose no frame" {
  with_desk(at => {
    simulate(only: [], () => {
      _ = tasks.map_index(3, i => desk.upload_picture(at.collector, "a", i, "."))
    })

    expect at.staff.get("/trees/1/units/a").int_at("frames.size") == 3
  })
}

// A statement takes none of a test's time, so the database is put far away, and the time counts
// them.
test "an upload's round trips to the database don't grow with its unit's incidents" (seed: u32) {
  with_desk(at => {
    var rng = random.new(seed)
    m = 1 + rng.below(3)
    rule = json.object().put("n", 1 + rng.below(m)).put("m", m)
    body = json.object().object("rule", rule).put("storm_seconds", 60 * rng.below(2))
    expect at.operator.patch("/trees/1", body.finish()).status() == 200

    // These open some connections, since doing that later would take round trips too.
    _ = tasks.map_index(6, i => desk.upload_picture(at.collector, "other", i, "."))

    // The unit begins clear, rogue or recovered.
    _ = desk.upload_picture(at.collector, "a", 0, ["", "xxx", "xxx..."][rng.below(3)])
    picture = List.filled_by(200, _ => ["xxx", "...", "x.", "."][rng.below(4)]).join("")
    set_peer("sql", :slow(100ms))
    since = checkpoint()
    expect desk.upload_picture(at.collector, "a", 6, picture).int_at("opened.size") >= 15
    expect checkpoint().at - since.at < 25 * 100
  })
}

import tasks
import server/scenarios
import ./desk { Desk, report, with_desk }

with scenarios

// Each incident's status, oldest first.
fn statuses(at: Desk) -> List<Text> {
  listed = at.staff.get("/incidents")
  List.filled_by(listed.int_at("items.size"), i => listed.text_at("items.{i}.status")).reversed()
}

test "N bad frames of the last M open one incident, which says what was seen" {
  with_desk(at => {
    expect report(at.collector, "a", 1, "x..x").json_at("opened") == "[]"
    expect report(at.collector, "b", 5, "x").json_at("opened") == "[]"
    expect report(at.collector, "a", 5, ".x").json_at("opened") == "[1]"
    expect report(at.collector, "a", 7, "xx..xx").json_at("opened") == "[]"
    expect statuses(at) == ["open"]

    shown = at.staff.get("/incidents/1")
    expect ["terminal", "port", "unit"].map(name => shown.text_at(name)) == ["olt-1", "0/1", "a"]
    expect shown.int_at("tripped_from") == 4 and shown.int_at("tripped_through") == 6
    expect shown.json_at("worst_frames")
      == `[{"sequence":6,"offset_ns":506},{"sequence":4,"offset_ns":504}]`
  })
}

test "a relapse after M good frames is a new incident, even within one upload" {
  with_desk(at => {
    expect report(at.collector, "a", 1, "xx...xx...").json_at("opened") == "[1,2]"
    expect report(at.collector, "a", 11, "xx").json_at("opened") == "[3]"
    expect statuses(at) == ["recovered", "recovered", "open"]

    counts = ["status=recovered", "status=open&unit=a", "unit=b", "tree_id=1", "tree_id=2"].map(
      query => at.staff.get("/incidents?{query}").int_at("items.size")
    )
    expect counts == [2, 1, 0, 3, 0]
  })
}

test "a late bad frame takes a recovery back" {
  with_desk(at => {
    _ = report(at.collector, "a", 1, "xx.")
    _ = report(at.collector, "a", 5, "..")
    expect statuses(at) == ["recovered"]
    _ = report(at.collector, "a", 4, "x")
    expect statuses(at) == ["open"]
  })
}

test "a new rule applies from the unit's next report, and an incident keeps the one it broke" {
  with_desk(at => {
    _ = at.operator.patch("/trees/1", `{"rule":{"tolerance_ns":1000}}`)
    _ = report(at.collector, "a", 1, "xx")
    _ = at.operator.patch("/trees/1", `{"rule":{"tolerance_ns":400}}`)
    expect statuses(at) == []
    expect report(at.collector, "a", 3, ".").json_at("opened") == "[1]"
    _ = at.operator.patch("/trees/1", `{"rule":{"n":1}}`)
    expect at.staff.get("/incidents/1").json_at("rule") == `{"tolerance_ns":400,"n":2,"m":3}`
  })
}

test "bad frames that are uploaded at once open one incident between them" {
  with_desk(at => {
    simulate(only: [], () => {
      _ = tasks.map_index(3, i => report(at.collector, "a", i, "x"))
    })

    expect statuses(at) == ["open"]
  })
}

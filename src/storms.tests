import server/scenarios { move_clock }
import ./desk {
  Desk, ids_listed, set_storm_seconds, upload_picture, upload_trips, with_desk, with_storms,
}

with scenarios

// Each incident's storm, oldest first.
fn storm_ids(at: Desk) -> Text { desk.each_incidents(at, "storm_id").join(" ") }

fn counts_of(at: Desk, id: Int) -> List<Int> {
  shown = at.staff.get("/storms/{id}")
  ["open", "recovered", "closed"].map(status => shown.int_at(status))
}

test "one upload's incidents share a storm, which counts them" {
  with_storms(at => {
    _ = upload_picture(at.collector, "a", 0, ".")
    expect at.staff.get("/storms/1").status() == 404

    _ = upload_trips(at.collector, [("a", 130), ("b", -5000), ("c", 130)])
    expect storm_ids(at) == "1 1 1" and counts_of(at, 1) == [3, 0, 0]
    shown = at.staff.get("/storms/1")
    expect ["id", "tree_id", "terminal", "port"].map(name => shown.json_at(name))
      == ["1", "1", `"olt-1"`, `"0/1"`]
    expect shown.text_at("began_at") == at.staff.get("/incidents/1").text_at("opened_at")

    _ = upload_picture(at.collector, "a", 3, "...xx...xx...")
    expect at.staff.post("/incidents/1/close", "").status() == 204
    expect counts_of(at, 1) == [2, 2, 1]
  })
}

test "a tree with no storm_seconds has no storms" {
  with_desk(at => {
    _ = upload_trips(at.collector, [("a", 130), ("b", -5000), ("c", 130)])
    expect storm_ids(at) == "null null null" and ids_listed(at, "/storms") == []
  })
}

test "a storm goes on for less than storm_seconds after its newest incident" {
  start = Moment.epoch()
  latest = Latest { id: 1, newest_opened_at: start, was_ended: false }
  expect [-1s, 0s, 60s - 1us, 60s].map(passed => latest.goes_on(60, start + passed))
    == [true, true, true, false]

  with_storms(at => {
    for i, pause in [0s, 59s, 59s, 61s, 1s] {
      move_clock(pause)
      _ = upload_picture(at.collector, "u{i}", 1, "xx")
    }

    expect storm_ids(at) == "1 1 1 2 2"
    expect ids_listed(at, "/incidents?storm_id=2") == [5, 4]
  })
}

test "each tree has its own storms, which are listed newest first" {
  with_storms(at => {
    _ = desk.add_tree(at.operator, 1, "0/2")
    set_storm_seconds(at, 60, tree_id: 2)
    _ = upload_trips(at.collector, [("a", 130)])
    _ = upload_trips(at.collector, [("a", 130)], "0/2")
    _ = upload_trips(at.collector, [("b", 130)])
    set_storm_seconds(at, 30)
    _ = upload_trips(at.collector, [("b", 130)], "0/2")
    _ = upload_trips(at.collector, [("c", 130)])
    expect storm_ids(at) == "1 2 1 2 3"

    expect ids_listed(at, "/storms") == [3, 2, 1] and ids_listed(at, "/storms?tree_id=1") == [3, 1]
    expect ids_listed(at, "/storms?limit=2") == [3, 2]
    next = at.staff.get("/storms?limit=2").text_at("next")
    expect ids_listed(at, "/storms?limit=2&after={next}") == [1]
  })
}

test "another storm_seconds ends a storm, even if it's changed back" {
  with_storms(at => {
    _ = upload_trips(at.collector, [("a", 130)])
    set_storm_seconds(at, each(0, 30, 3600))
    set_storm_seconds(at, 60)
    _ = upload_trips(at.collector, [("b", 130)])
    expect storm_ids(at) == "1 2"
  })
}

test "no other change to a tree ends its storm, and nor does closing or forgetting" {
  with_storms(at => {
    _ = upload_picture(at.collector, "a", 1, "xx...")
    set_storm_seconds(at, 60)
    body: Str = `{"rule":{"m":4},"mailing_list":["b@example.com"]}`
    expect at.operator.patch("/trees/1", body).status() == 200
    expect at.staff.post("/incidents/1/close", "").status() == 204
    expect at.operator.delete("/trees/1/frames").status() == 204
    _ = desk.upload_unit_a(at.collector, desk.bad([1, 2]), boot: 7)
    expect storm_ids(at) == "1 1"
  })
}

test "taking a recovery back doesn't prolong a storm" {
  with_storms(at => {
    _ = desk.upload_unit_a(at.collector, desk.bad([1, 2]) + desk.good([3, 5, 6]))
    move_clock(40s)
    _ = upload_picture(at.collector, "a", 4, "x")
    expect counts_of(at, 1) == [1, 0, 0]
    move_clock(40s)
    _ = upload_trips(at.collector, [("b", 130)])
    expect storm_ids(at) == "1 2"
  })
}

test "closing a storm closes its recovered incidents as if by hand, and no others" {
  with_storms(at => {
    _ = upload_picture(at.collector, "older", 1, "xx")
    move_clock(5m)
    _ = desk.upload_reports(at.collector, [("older", 3, 900), ("b", 1, 130), ("b", 2, 130)])
    _ = upload_picture(at.collector, "older", 4, "...")
    _ = desk.upload_unit_a(at.collector, desk.bad([1, 2, 6, 7]) + desk.good([3, 4, 5, 8, 10, 11]))
    expect at.operator.post("/incidents/3/close", "").status() == 204

    closing = at.staff.post("/storms/2/close", "")
    expect closing.status() == 200 and closing.body == `{"closed":1,"open":1,"left":0}`
    expect at.staff.post("/storms/2/close", "").body == `{"closed":0,"open":1,"left":0}`
    expect desk.each_incidents(at, "closed_by") == ["null", "null", `"olga"`, `"sam"`]
    expect counts_of(at, 1) == [0, 1, 0] and counts_of(at, 2) == [1, 0, 2]
    expect at.staff.post("/storms/3/close", "").status() == 404

    // The recovery can no longer be taken back, and the storm goes on.
    _ = upload_picture(at.collector, "a", 9, "x")
    _ = upload_picture(at.collector, "a", 12, "xx")
    expect counts_of(at, 2) == [2, 0, 2]
  })
}

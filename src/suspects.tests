import server/scenarios { move_clock }
import ./database
import ./desk { Desk, upload_picture, upload_reports, upload_trips, with_storms }

with scenarios

fn suspects_of(at: Desk, id: Int) -> List<(Text, Int, Int)> {
  listed = json.decode<List<Suspect>>(at.staff.get("/storms/{id}").json_at("suspects"))
  listed.map(suspect => (copy suspect.unit, suspect.offset_ns, suspect.incident_id))
}

test "suspects are ranked by the size of their worst offset, as it now stands" {
  with_storms(at => {
    _ = upload_trips(at.collector, [("a", 130), ("b", -5000), ("c", 130)])
    expect suspects_of(at, 1) == [("b", -5000, 2), ("a", 130, 1), ("c", 130, 3)]

    _ = upload_picture(at.collector, "a", 3, "...")
    _ = upload_reports(at.collector, [("a", 6, 200), ("a", 7, 200)])
    _ = upload_trips(at.collector, [("d", 150)])
    expect suspects_of(at, 1) == [("b", -5000, 2), ("a", 200, 4), ("d", 150, 5), ("c", 130, 3)]

    _ = upload_reports(at.collector, [("c", 3, 5001)])
    expect suspects_of(at, 1)[0] == ("c", 5001, 3)
    expect at.staff.get("/storms").json_at("items.0") == at.staff.get("/storms/1").body
  })
}

test "there are five, and units that tie go in byte order, however the database sorts text" {
  by_language: Sql = `alter table incident alter column unit type text collate "en-x-icu"`
  desk.with_server_on(database.Migrations.steps, [by_language], () => {
    at = desk.set_up()
    desk.set_storm_seconds(at, 60)
    _ = upload_trips(at.collector, [
      ("é", 130),
      ("z", 130),
      ("a2", -130),
      ("a10", 130),
      ("a-3", 130),
      ("Z", -130),
    ])
    expect suspects_of(at, 1).map(suspect => copy suspect.0) == ["Z", "a-3", "a10", "a2", "z"]
  })
}

test "if a unit's incidents tie, the oldest is given, even once it's closed" {
  with_storms(at => {
    _ = upload_trips(at.collector, [("a", -200)])
    _ = desk.upload_unit_a(at.collector, desk.good([3, 4, 5]) + [(6, 200), (7, 200)])
    expect at.staff.post("/incidents/1/close", "").status() == 204
    expect suspects_of(at, 1) == [("a", -200, 1)]
  })
}

test "an older incident is evidence if it gains a bad frame as a storm begins" {
  with_storms(at => {
    _ = upload_trips(at.collector, [("x", 150)])
    move_clock(5m)
    _ = upload_reports(at.collector, [
      ("y", 1, 120),
      ("y", 2, 120),
      ("z", 1, 120),
      ("z", 2, 120),
      ("x", 3, 8000),
    ])

    expect suspects_of(at, 2) == [("x", 8000, 1), ("y", 120, 2), ("z", 120, 3)]
    expect desk.each_incidents(at, "storm_id") == ["1", "2", "2"]
    expect at.staff.get("/storms/2").int_at("open") == 2
  })
}

test "so is one from before the tree had storms, even by a slight frame that undoes its recovery" {
  desk.with_desk(at => {
    _ = desk.upload_unit_a(at.collector, [(1, 9000), (2, 9000)] + desk.good([3, 5, 6]))
    desk.set_storm_seconds(at, 60)
    _ = upload_trips(at.collector, [("y", 120)])
    _ = upload_reports(at.collector, [("a", 4, 101), ("z", 1, 120), ("z", 2, 120)])
    _ = upload_reports(at.collector, [("a", 7, 101), ("w", 1, 120), ("w", 2, 120)])
    expect suspects_of(at, 1) == [("a", 9000, 1), ("w", 120, 4), ("y", 120, 2), ("z", 120, 3)]
  })
}

test "no other older incident is evidence" {
  with_storms(at => {
    _ = upload_trips(at.collector, [
      ("good", 900),
      ("repeat", 900),
      ("apart", 900),
      ("recovered", 900),
    ])
    move_clock(5m)
    _ = upload_reports(at.collector, [
      ("y", 1, 120),
      ("y", 2, 120),
      ("good", 3, 0),
      ("repeat", 2, 900),
      ("recovered", 3, 0),
      ("recovered", 4, 0),
      ("recovered", 5, 0),
      ("recovered", 6, 900),
    ])

    // This upload adds nothing to the storm.
    _ = upload_reports(at.collector, [("apart", 3, 900)])
    expect suspects_of(at, 2) == [("y", 120, 5)]
  })
}

import tasks
import server/scenarios { becomes_true, checkpoint, wait }
import ./desk {
  Desk, bad, good, recover_around_a_gap, statuses, upload_picture, upload_unit_a, with_desk,
  worst_of,
}

with scenarios

test "N bad frames of the last M open one incident, which says what was seen" {
  with_desk(at => {
    expect upload_picture(at.collector, "a", 1, "x..x").json_at("opened") == "[]"
    expect upload_picture(at.collector, "b", 5, "x").json_at("opened") == "[]"
    expect upload_picture(at.collector, "a", 5, ".x").json_at("opened") == "[1]"
    expect upload_picture(at.collector, "a", 7, "xx..xx").json_at("opened") == "[]"
    expect statuses(at) == ["open"]

    shown = at.staff.get("/incidents/1")
    expect ["terminal", "port", "unit"].map(name => shown.text_at(name)) == ["olt-1", "0/1", "a"]
    expect shown.int_at("tripped_from") == 4 and shown.int_at("tripped_through") == 6
    expect worst_of(at, 1) == [(12, 512), (11, 511), (8, 508), (7, 507), (6, 506)]
  })
}

test "a relapse after M good frames is a new incident, even within one upload" {
  with_desk(at => {
    expect upload_picture(at.collector, "a", 1, "xx...xx...").json_at("opened") == "[1,2]"
    expect upload_picture(at.collector, "a", 11, "xx").json_at("opened") == "[3]"
    expect statuses(at) == ["recovered", "recovered", "open"]

    counts = ["status=recovered", "status=open&unit=a", "unit=b", "tree_id=1", "tree_id=2"].map(
      query => at.staff.get("/incidents?{query}").int_at("items.size")
    )
    expect counts == [2, 1, 0, 3, 0]
  })
}

test "a late bad frame takes a recovery back" {
  with_desk(at => {
    _ = recover_around_a_gap(at, "a")
    expect statuses(at) == ["recovered"]
    _ = upload_picture(at.collector, "a", 4, "x")
    expect statuses(at) == ["open"]
  })
}

// The run that the first incident has recovered on.
fn run_of(at: Desk) -> (Int, Int) {
  shown = at.staff.get("/incidents/1")
  expect shown.text_at("status") == "recovered"
  (shown.int_at("recovered_from"), shown.int_at("recovered_through"))
}

const one_added: Str = `{"added":1,"ignored":0,"opened":[]}`
const one_ignored: Str = `{"added":0,"ignored":1,"opened":[]}`

test "a bad frame takes a recovery back even after the frames around it are forgotten" {
  with_desk(at => {
    since = checkpoint()
    _ = upload_unit_a(at.collector, bad([1, 2, 7]) + good([3, 5, 6, 8]))
    expect run_of(at) == (3, 6)

    expect upload_unit_a(at.collector, [(4, 700)]).body == one_added
    expect statuses(at) == ["open"] and try_close(at, 1) == 409
    expect worst_of(at, 1) == [(4, 700), (1, 500), (2, 500)]
    expect upload_unit_a(at.collector, [(4, 700)]).body == one_ignored

    _ = upload_unit_a(at.collector, good([9, 10]))
    expect run_of(at) == (8, 10) and try_close(at, 1) == 204
    wait(1m)
    expect since.outgoing_calls("MAIL").size == 1
  })
}

test "a unit whose recovery is taken back recovers at once if its last M frames are good" {
  with_desk(at => {
    _ = upload_unit_a(at.collector, bad([1, 2, 7]) + good([3, 5, 6, 8, 9, 10]))
    expect upload_unit_a(at.collector, [(5, 900)]).body == one_ignored
    expect run_of(at) == (3, 6)
    expect upload_unit_a(at.collector, bad([4])).body == one_added
    expect run_of(at) == (8, 10)
  })
}

test "one upload can take a recovery back, recover again and open two more incidents" {
  with_desk(at => {
    since = checkpoint()
    _ = upload_unit_a(at.collector, bad([1, 2]) + good([3, 5, 6]))
    expect becomes_true(5s, () => since.outgoing_calls("MAIL").size == 1)

    frames = [(4, 700)] + good([7]) + bad([8, 9]) + good([10, 11, 12]) + bad([13, 14])
    expect upload_unit_a(at.collector, frames).body == `{"added":9,"ignored":0,"opened":[2,3]}`
    expect statuses(at) == ["recovered", "recovered", "open"]
    expect worst_of(at, 1) == [(4, 700), (1, 500), (2, 500)]
    expect desk.each_incidents(at, "tripped_from") == ["1", "7", "12"]
    expect desk.each_incidents(at, "tripped_through") == ["2", "9", "14"]
    expect desk.each_incidents(at, "recovered_from") == ["5", "10", "null"]
    expect desk.each_incidents(at, "recovered_through") == ["7", "12", "null"]
    wait(1m)
    expect since.outgoing_calls("MAIL").size == 3
  })
}

test "a number that was ever reported in a run is a repeat, even if its frame was ignored" {
  with_desk(at => {
    _ = upload_unit_a(at.collector, bad([1, 2]) + good([10, 20, 30]))
    expect upload_unit_a(at.collector, good([25])).body == one_added
    _ = upload_unit_a(at.collector, good([31, 32, 33]))
    expect upload_unit_a(at.collector, good([15])).body == one_ignored

    // The first two are outside the run, and the first 16 is good.
    late = bad([9, 31]) + good([16]) + bad([10, 15, 16, 20, 25, 30])
    expect upload_unit_a(at.collector, late).int_at("added") == 0 and run_of(at) == (10, 30)
    expect upload_unit_a(at.collector, bad([17, 18, 18])).int_at("added") == 2
      and run_of(at) == (31, 33)
  })
}

test "the numbers of an earlier numbering's run aren't repeats in a later one's" {
  with_desk(at => {
    for _ in 0..2 {
      expect at.operator.delete("/trees/1/frames").status() == 204
      _ = upload_unit_a(at.collector, bad([1, 2, 7]) + good([3, 5, 6, 8]))
      expect upload_unit_a(at.collector, bad([4])).body == one_added and statuses(at) == ["open"]
    }
  })
}

test "a recovery that was saved without its numbers is only taken back by a frame that's held" {
  with_desk(at => {
    _ = upload_unit_a(at.collector, bad([1, 2]) + good([10, 20, 30, 31]))
    desk.change_rows("update {desk.incident_rows()} set run_numbers = null")
    expect upload_unit_a(at.collector, bad([10])).body == one_ignored and run_of(at) == (10, 30)
    expect upload_unit_a(at.collector, bad([25])).body == one_added and statuses(at) == ["open"]
  })
}

test "a new rule applies from the unit's next report, and an incident keeps the one it broke" {
  with_desk(at => {
    _ = at.operator.patch("/trees/1", `{"rule":{"tolerance_ns":1000}}`)
    _ = upload_picture(at.collector, "a", 1, "xx")
    _ = at.operator.patch("/trees/1", `{"rule":{"tolerance_ns":400}}`)
    expect statuses(at) == []
    expect upload_picture(at.collector, "a", 3, ".").json_at("opened") == "[1]"
    _ = at.operator.patch("/trees/1", `{"rule":{"n":1}}`)
    expect at.staff.get("/incidents/1").json_at("rule") == `{"tolerance_ns":400,"n":2,"m":3}`
  })
}

// Leaves the unit recovered on frames 3 to 5, and then sets a tolerance that frame 5 is outside of.
fn recover_and_then_tighten(at: Desk) {
  _ = upload_picture(at.collector, "a", 1, "xx..")
  _ = at.collector.post(
    "/reports",
    `{"port":"0/1","reports":[{"unit":"a","sequence":5,"offset_ns":60}]}`,
  )
  expect statuses(at) == ["recovered"]
  expect at.operator.patch("/trees/1", `{"rule":{"tolerance_ns":50}}`).status() == 200
}

test "a tighter tolerance doesn't take a recovery back" {
  with_desk(at => {
    recover_and_then_tighten(at)
    _ = upload_picture(at.collector, "a", 6, ".")
    expect statuses(at) == ["recovered"]
  })
}

test "a relapse after the tolerance is tightened is a new incident, with its own mail" {
  with_desk(at => {
    since = checkpoint()
    recover_and_then_tighten(at)
    expect upload_picture(at.collector, "a", 6, "xxx").json_at("opened") == "[2]"
    expect statuses(at) == ["recovered", "open"]
    expect becomes_true(5s, () => since.outgoing_calls("MAIL").size == 2)
  })
}

test "bad frames that are uploaded at once open one incident between them" {
  with_desk(at => {
    simulate(only: [], () => {
      _ = tasks.map_index(3, i => upload_picture(at.collector, "a", i, "x"))
    })

    expect statuses(at) == ["open"]
  })
}

fn try_close(at: Desk, id: Int) -> Int { at.staff.post("/incidents/{id}/close", "").status() }

test "an incident closes only after M in-window frames in a row" {
  with_desk(at => {
    expect try_close(at, 1) == 404
    _ = upload_picture(at.collector, "a", 1, "xx..x..")
    _ = upload_picture(at.collector, "a", 7, ".")  // a repeat
    _ = upload_picture(at.collector, "b", 8, "...")
    expect try_close(at, 1) == 409

    _ = upload_picture(at.collector, "a", 8, ".")
    expect at.collector.post("/incidents/1/close", "").status() == 401
    expect try_close(at, 1) == 204
    expect at.operator.post("/incidents/1/close", "").status() == 204
    expect statuses(at) == ["closed"] and at.staff.get("/incidents/1").text_at("closed_by") == "sam"
  })
}

test "a trip after closing opens a new incident, and leaves the closed one as it was" {
  with_desk(at => {
    _ = recover_around_a_gap(at, "a")
    expect try_close(at, 1) == 204
    wait(5s)  // for its mail to go
    closed = at.staff.get("/incidents/1").body

    // a retry of the first trip
    expect upload_picture(at.collector, "a", 1, "xx").json_at("opened") == "[]"
    expect upload_picture(at.collector, "a", 4, "x").json_at("opened") == "[]"
    expect upload_picture(at.collector, "a", 7, "xx").json_at("opened") == "[2]"
    expect statuses(at) == ["closed", "open"] and at.staff.get("/incidents/1").body == closed
  })
}

test "when a close races a late bad frame, whichever is first decides" {
  with_desk(at => {
    _ = recover_around_a_gap(at, "a")
    (closing, uploading) = simulate(only: [], () => {
      tasks.all(() => try_close(at, 1), () => upload_picture(at.collector, "a", 4, "x").status())
    })

    expect uploading == 200 and (closing == 204 or closing == 409)
    expect statuses(at) == [if closing == 204 { "closed" } else { "open" }]
  })
}

test "the database refuses to reopen an incident, close one early, or have two open" {
  with_desk(at => {
    _ = upload_picture(at.collector, "a", 1, "xx...xx...xx")
    expect try_close(at, 1) == 204
    incidents = desk.incident_rows()
    expect desk.change_rows("""
      update {incidents} set status = 'recovered', closed_at = null, closed_by = null
      where id = 1
      """) fails e
      and "{e}".contains("closed_is_final")

    expect desk.change_rows("""
      update {incidents} set status = 'closed', closed_at = now(), closed_by = 'x',
        recovered_at = now(), recovered_from = 1, recovered_through = 3
      where id = 3
      """) fails e
      and "{e}".contains("closes_after_recovery")

    expect desk.change_rows("""
      update {incidents} set status = 'open', recovered_at = null,
        recovered_from = null, recovered_through = null, run_numbers = null
      where id = 2
      """) fails error.Error { status: 409, .. }

    expect statuses(at) == ["closed", "recovered", "open"]
  })
}

// Marking a unit as unplugged.
import tasks
import server/scenarios { checkpoint, kill, start, wait }
import ./desk {
  Desk, each_incidents, good, ids_listed, listed_unit, statuses, unplug, upload_picture,
  upload_reports, upload_unit_a, with_desk,
}

with scenarios

fn marked_by(at: Desk, unit: Str, tree_id: Int = 1) -> Text? {
  listed = listed_unit(at, unit, tree_id)
  expect (listed.unplugged_at is none) == (listed.unplugged_by is none)
  copy listed.unplugged_by
}

// These leave a with two recovered incidents, and b with an open one.
fn twelve_frames() -> List<(Str, Int, Int)> {
  offsets = [130, 130, 0, 0, 0, 200, 200, 0, 0, 0]
  List.filled_by(10, i => ("a"[..], i + 1, offsets[i])) + [("b", 1, 130), ("b", 2, 130)]
}

// Gives two trees those frames, and has ann mark a on the first.
fn with_a_marked(scene: fn(Desk)) {
  with_desk(at => {
    expect desk.add_tree(at.operator, 1, "0/2").status() == 201
    expect upload_reports(at.collector, twelve_frames()).json_at("opened") == "[1,2,3]"
    expect upload_reports(at.collector, twelve_frames(), "0/2").json_at("opened") == "[4,5,6]"
    marking = unplug(desk.hire("ann", "staff"), "a")
    expect marking.status() == 200 and marking.body == `{"closed":2,"left":0}`
    scene(at)
  })
}

test "marking a unit closes its recovered incidents, and changes nothing for any other unit" {
  with_a_marked(at => {
    expect statuses(at) == ["closed", "closed", "open", "recovered", "recovered", "open"]
    expect each_incidents(at, "closed_by") == [`"ann"`, `"ann"`, "null", "null", "null", "null"]
    expect marked_by(at, "a") == "ann" and marked_by(at, "a", tree_id: 2) is none
    units = at.staff.get("/trees/1/units")
    expect ["name", "unplugged_at", "unplugged_by"].map(field => units.json_at("items.1.{field}"))
      == [`"b"`, "null", "null"]
  })
}

test "incidents show whether their unit is marked, and can be filtered by that" {
  with_a_marked(at => {
    expect each_incidents(at, "unplugged").join(" ") == "true true false false false false"
    expect at.staff.get("/incidents/1").json_at("unplugged") == "true"
    expect ids_listed(at, "/incidents?tree_id=1") == [3, 2, 1]
    expect ids_listed(at, "/incidents?tree_id=1&unplugged=true") == [2, 1]
    expect ids_listed(at, "/incidents?tree_id=1&unplugged=false") == [3]
    expect ids_listed(at, "/incidents?unplugged=true") == [2, 1]
    expect ids_listed(at, "/incidents?unplugged=false&unit=a") == [5, 4]
    expect at.staff.get("/incidents?unplugged=maybe").status() == 400

    // This is README.md's list of the incidents that still need work.
    expect ids_listed(at, "/incidents?status=open&unplugged=false") == [6, 3]
    _ = unplug(at.staff, "b")
    expect ids_listed(at, "/incidents?status=open&unplugged=false") == [6]
    expect ids_listed(at, "/incidents?status=open&unplugged=true") == [3]

    next = at.staff.get("/incidents?unplugged=true&limit=2").text_at("next")
    expect ids_listed(at, "/incidents?unplugged=true&limit=2&after={next}") == [1]
  })
}

test "a mark outlasts another, ignored frames, its author's account and a restart" {
  with_a_marked(at => {
    first = listed_unit(at, "a")
    wait(1s)
    expect unplug(desk.hire("bob", "staff"), "a").body == `{"closed":0,"left":0}`
    expect upload_reports(at.collector, twelve_frames()).body
      == `{"added":0,"ignored":12,"opened":[]}`
    root = desk.logged_in("root")
    expect root.delete(desk.path_of(root, "ann")).status() == 204
    kill()
    start([])
    expect listed_unit(at, "a") == first and marked_by(at, "a") == "ann"
  })
}

test "a marking that's sent again with its idempotency key marks and closes nothing" {
  with_desk(at => {
    retrying = at.staff.with_header("idempotency-key", "first")
    _ = upload_unit_a(at.collector, desk.bad([1, 2]) + good([3, 4, 5]))
    expect unplug(retrying, "a").body == `{"closed":1,"left":0}`

    _ = upload_unit_a(at.collector, desk.bad([6, 7]) + good([8, 9, 10]))
    expect unplug(retrying, "a").body == `{"closed":1,"left":0}`
    expect statuses(at) == ["closed", "recovered"] and marked_by(at, "a") is none

    afresh = at.staff.with_header("idempotency-key", "second")
    expect unplug(afresh, "a").body == `{"closed":1,"left":0}`
    expect statuses(at) == ["closed", "closed"] and marked_by(at, "a") == "sam"
  })
}

test "a unit that comes back loses its mark, and its next trip is a new incident" {
  with_a_marked(at => {
    wait(5s)  // for the earlier mails to go
    since = checkpoint()
    _ = upload_unit_a(at.collector, good([11]))
    expect marked_by(at, "a") is none
      and ids_listed(at, "/incidents?tree_id=1&unplugged=false") == [3, 2, 1]
    expect each_incidents(at, "unplugged").all(shown => shown == "false")
    expect upload_unit_a(at.collector, [(12, 300), (13, 300)]).json_at("opened") == "[7]"
    expect statuses(at) == ["closed", "closed", "open", "recovered", "recovered", "open", "open"]
    wait(1m)
    expect since.outgoing_calls("MAIL").size == 1
  })
}

test "a late frame ends a mark, and forgetting the tree's frames doesn't" {
  with_desk(at => {
    _ = upload_reports(at.collector, [("c", 1, 0), ("c", 3, 0)])
    expect unplug(at.staff, "c").body == `{"closed":0,"left":0}` and marked_by(at, "c") == "sam"
    _ = upload_picture(at.collector, "c", 2, ".")
    expect marked_by(at, "c") is none

    _ = unplug(at.operator, "c")
    expect at.operator.delete("/trees/1/frames").status() == 204
    body: Str = `{"port":"0/1","boot":1,"reports":[{"unit":"d","sequence":1,"offset_ns":0}]}`
    expect at.collector.post("/reports", body).int_at("added") == 1 and marked_by(at, "c") == "olga"
    expect at.collector.post("/reports", body.replace(`"d"`, `"c"`)).int_at("added") == 1
    expect marked_by(at, "c") is none
  })
}

test "a marked unit's open incident stays open until it has sent M in-window frames" {
  with_desk(at => {
    since = checkpoint()
    _ = upload_picture(at.collector, "a", 1, "xx...xx")
    expect unplug(at.staff, "a").body == `{"closed":1,"left":0}` and marked_by(at, "a") == "sam"
    expect statuses(at) == ["closed", "open"]
      and at.staff.post("/incidents/2/close", "").status() == 409

    // It's plugged in again, and is still rogue.
    expect upload_picture(at.collector, "a", 8, "xx").json_at("opened") == "[]"
    expect marked_by(at, "a") is none
    _ = upload_picture(at.collector, "a", 10, "...")
    expect unplug(at.staff, "a").body == `{"closed":1,"left":0}`
      and statuses(at) == ["closed", "closed"]
    wait(1m)
    expect since.outgoing_calls("MAIL").size == 2
  })
}

test "ignored frames leave a mark even if a new rule has them open or recover an incident" {
  with_desk(at => {
    _ = upload_unit_a(at.collector, [(1, 60), (2, 60), (3, 60)])
    _ = unplug(at.staff, "a")
    _ = at.operator.patch("/trees/1", `{"rule":{"tolerance_ns":50}}`)
    expect upload_unit_a(at.collector, [(3, 60)]).body == `{"added":0,"ignored":1,"opened":[1]}`
    expect each_incidents(at, "unplugged") == ["true"]
    _ = at.operator.patch("/trees/1", `{"rule":{"tolerance_ns":100}}`)
    expect upload_unit_a(at.collector, [(3, 60)]).int_at("added") == 0
      and statuses(at) == ["recovered"]
    expect unplug(at.operator, "a").body == `{"closed":1,"left":0}` and marked_by(at, "a") == "sam"
    expect each_incidents(at, "closed_by") == [`"olga"`]
  })
}

test "a marked unit is still a suspect, and its waiting mail still goes" {
  desk.with_storms(at => {
    since = checkpoint()
    _ = desk.upload_trips(at.collector, [("b", 130)])
    wait(10s)
    _ = upload_unit_a(at.collector, [(1, 5000), (2, 5000)] + good([3, 4, 5]))
    expect unplug(at.staff, "a").body == `{"closed":1,"left":0}`
    storm = at.staff.get("/storms/1")
    expect ["open", "recovered", "closed"].map(status => storm.int_at(status)) == [1, 0, 1]
    expect storm.text_at("suspects.0.unit") == "a"

    wait(3m)
    [first, second] = since.outgoing_calls("MAIL") else panic("there should be two mails")
    expect second.header("subject") == "Rogue ONU a on olt-1 port 0/1 (storm 1, 1 new)"
    expect 60s - 100ms <= Duration.from_ms(second.at - first.at) <= 61s
  })
}

test "only a person can mark a unit, and only one that has reported on that tree" {
  with_desk(at => {
    _ = desk.add_tree(at.operator, 1, "0/2")
    _ = upload_reports(at.collector, [("a", 1, 0), ("0/1/..", 1, 0)])
    expect unplug(at.collector, "a").status() == 401
    expect unplug(at.staff, "a", tree_id: 3).status() == 404
    expect unplug(at.staff, "a", tree_id: 2).status() == 404 and desk.units_of(at, 2) == []
    expect unplug(at.staff, "A").status() == 404
    for body in ["\{}", `{"unit":null}`, `{"unit":""}`] {
      expect at.staff.post("/trees/1/unplug", body).status() == 400
    }

    expect unplug(at.staff, "0/1/..").body == `{"closed":0,"left":0}`
    expect marked_by(at, "0/1/..") == "sam" and marked_by(at, "a") is none
  })
}

test "when two people mark a unit at once, the one who closes its incidents is the one it shows" {
  with_desk(at => {
    _ = upload_reports(at.collector, twelve_frames())
    (by_sam, by_olga) = simulate(only: [], () => {
      tasks.all(() => unplug(at.staff, "a"), () => unplug(at.operator, "a"))
    })

    first = if by_sam.int_at("closed") == 2 { "sam" } else { "olga" }
    expect [by_sam.int_at("closed"), by_olga.int_at("closed")].sorted() == [0, 2]
    expect marked_by(at, "a") == first
    expect each_incidents(at, "closed_by") == ["\"{first}\"", "\"{first}\"", "null"]
  })
}

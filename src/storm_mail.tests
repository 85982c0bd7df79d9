// The mails that a storm's incidents share.
import json
import tasks
import server/scenarios {
  Checkpoint, Reply, becomes_true, checkpoint, kill, last_as_reply, move_clock, set_peer, start,
  wait,
}
import server/test_db
import ./desk {
  Desk, is_all_mail_done, mail_number, upload_picture, upload_reports, upload_trips, with_storms,
}

with scenarios

fn trip_three(at: Desk) {
  _ = upload_trips(at.collector, [("a", 130), ("b", -5000), ("c", 130)])
}

// Each incident's `mail` and `mail_tries`, oldest first.
fn mail_states(at: Desk) -> Text {
  (states, tries) = (desk.each_incidents(at, "mail"), desk.each_incidents(at, "mail_tries"))
  List.filled_by(states.size, i => "{states[i].replace(`"`, "")} {tries[i]}").join(", ")
}

// Whether the last mail came this long after the first, give or take a poll.
fn came_after(gap: Duration, since: Checkpoint) -> Bool {
  mails = since.outgoing_calls("MAIL")
  gap - 100ms <= Duration.from_ms(mails[mails.size - 1].at - mails[0].at) <= gap + 1s
}

test "a storm's first mail goes at once, and later incidents wait for the next" {
  with_storms(at => {
    since = checkpoint()
    trip_three(at)
    expect mail_number(1, since).header("subject")
      == "Rogue ONU b on olt-1 port 0/1 (storm 1, 3 new)"
    expect mail_states(at) == "sent 1, sent 1, sent 1"

    wait(10s)
    _ = desk.upload_unit_a(at.collector, desk.good([3, 4, 5]) + [(6, 200), (7, 200)])
    wait(10s)
    _ = upload_trips(at.collector, [("d", 150)])
    expect mail_states(at) == "sent 1, sent 1, sent 1, pending 0, pending 0"
    expect at.staff.get("/incidents?mail=pending&storm_id=1").int_at("items.size") == 2

    second = mail_number(2, since, 1m)
    expect came_after(60s, since)
    expect second.header("subject") == "Rogue ONU b on olt-1 port 0/1 (storm 1, 2 new)"
    expect second.body.lines()[2..] == [
      "Terminal: olt-1",
      "Port:     0/1",
      "Storm:    1",
      "",
      "Suspects, as a guess from their worst offsets:",
      "  b: -5000 ns (incident 2)",
      "  a: 200 ns (incident 4)",
      "  d: 150 ns (incident 5)",
      "  c: 130 ns (incident 3)",
      "",
      "New in this mail:",
      "  a: 1 incident, worst offset 200 ns",
      "  d: 1 incident, worst offset 150 ns",
    ]

    expect at.staff.post("/storms/1/close", "").body == `{"closed":1,"open":4,"left":0}`
    expect at.staff.get("/incidents/1").text_at("closed_by") == "sam"
    expect at.staff.post("/storms/1/close", "").body == `{"closed":0,"open":4,"left":0}`

    opened_at = json.decode<Moment>(at.staff.get("/incidents/5").json_at("opened_at"))
    wait(opened_at + 61s - Moment.from_ms(checkpoint().at))
    _ = upload_trips(at.collector, [("e", 300)])
    expect at.staff.get("/storms/2").json_at("suspects")
      == `[{"unit":"e","offset_ns":300,"incident_id":6}]`
    third = mail_number(3, since)
    expect third.header("subject") == "Rogue ONU e on olt-1 port 0/1 (incident 6)"
    expect third.body.lines().last_items(3)
      == ["Worst offsets:", "  300 ns in frame 1", "  300 ns in frame 2"]
  })
}

test "without storms, the same upload makes a mail for each incident" {
  desk.with_desk(at => {
    since = checkpoint()
    trip_three(at)
    _ = mail_number(3, since)
    expect desk.subjects(since).sorted() == [
      "Rogue ONU a on olt-1 port 0/1 (incident 1)",
      "Rogue ONU b on olt-1 port 0/1 (incident 2)",
      "Rogue ONU c on olt-1 port 0/1 (incident 3)",
    ]
  })
}

test "a mail names a culprit that tripped before the storm, but has no line for it" {
  with_storms(at => {
    since = checkpoint()
    _ = upload_trips(at.collector, [("x", 150)])
    expect mail_number(1, since).header("subject") == "Rogue ONU x on olt-1 port 0/1 (incident 1)"
    move_clock(5m)
    _ = upload_reports(at.collector, [
      ("y", 1, 120),
      ("y", 2, 120),
      ("z", 1, 120),
      ("z", 2, 120),
      ("x", 3, 8000),
    ])
    mail = mail_number(2, since)
    expect mail.header("subject") == "Rogue ONU x on olt-1 port 0/1 (storm 2, 2 new)"
    expect mail.body.lines().last_items(3) == [
      "New in this mail:",
      "  y: 1 incident, worst offset 120 ns",
      "  z: 1 incident, worst offset 120 ns",
    ]

    expect mail_states(at) == "sent 1, sent 1, sent 1"
  })
}

test "a lone unit's mail is a storm's if it has several incidents, and only counts its own" {
  with_storms(at => {
    since = checkpoint()
    _ = upload_trips(at.collector, [("a", 9000)])
    _ = mail_number(1, since)
    _ = upload_picture(at.collector, "a", 3, "...xx...xx")
    _ = upload_reports(at.collector, [("a", 13, -700)])
    mail = mail_number(2, since, 61s)
    expect mail.header("subject") == "Rogue ONU a on olt-1 port 0/1 (storm 1, 2 new)"
    expect mail.body.lines().last_items(4) == [
      "  a: 9000 ns (incident 1)",
      "",
      "New in this mail:",
      "  a: 2 incidents, worst offset -700 ns",
    ]
  })
}

test "a mail's incidents are fixed at its first try, and its later tries don't put off the next" {
  with_storms(at => {
    set_peer("smtp", :down)
    trip_three(at)
    wait(15s)
    _ = upload_trips(at.collector, [("d", 9000)])
    expect mail_states(at) == "pending 2, pending 2, pending 2, pending 0"

    since = checkpoint()
    set_peer("smtp", :ok)
    expect mail_number(1, since, 30s).header("subject")
      == "Rogue ONU d on olt-1 port 0/1 (storm 1, 3 new)"
    expect mail_number(2, since, 22s).header("subject")
      == "Rogue ONU d on olt-1 port 0/1 (storm 1, 1 new)"
    expect mail_states(at) == "sent 3, sent 3, sent 3, sent 1"
  })
}

test "a failed mail is retried once, by any of its incidents" {
  with_storms(at => {
    set_peer("smtp", :status(550))
    trip_three(at)
    expect becomes_true(2s, () => mail_states(at) == "failed 1, failed 1, failed 1")
    _ = upload_trips(at.collector, [("d", 150)])
    expect at.staff.get("/incidents?mail=failed").int_at("items.size") == 3
    expect at.staff.post("/incidents/4/mail/retry", "").status() == 409
    expect at.staff.post("/incidents/5/mail/retry", "").status() == 404

    since = checkpoint()
    set_peer("smtp", :ok)
    expect at.staff.post("/incidents/3/mail/retry", "").status() == 204
    expect mail_number(1, since).header("subject").ends_with("(storm 1, 3 new)")
    expect mail_states(at) == "sent 2, sent 2, sent 2, pending 0"
    expect at.staff.post("/incidents/1/mail/retry", "").status() == 409

    set_peer("smtp", :drop)
    expect mail_number(2, since, 1m).header("subject").ends_with("(storm 1, 1 new)")
    set_peer("smtp", :ok)
    wait(3m)
    expect mail_states(at) == "sent 2, sent 2, sent 2, unconfirmed 1"
    expect since.outgoing_calls("MAIL").size == 2
  })
}

test "a waiting mail outlasts its storm and a restart" {
  with_storms(at => {
    since = checkpoint()
    trip_three(at)
    _ = mail_number(1, since)
    _ = upload_trips(at.collector, [("d", 150)])
    desk.set_storm_seconds(at, 0)
    kill()
    start([])

    _ = upload_trips(at.collector, [("e", 300)])
    expect at.staff.get("/incidents/5").json_at("storm_id") == "null"
    expect mail_number(2, since).header("subject") == "Rogue ONU e on olt-1 port 0/1 (incident 5)"
    expect mail_number(3, since, 1m).header("subject")
      == "Rogue ONU b on olt-1 port 0/1 (storm 1, 1 new)"
    expect came_after(60s, since)
    wait(2m)
    expect since.outgoing_calls("MAIL").size == 3
  })
}

test "a mail has lines for 200 units, and says how many are left" {
  with_storms(at => {
    since = checkpoint()
    count = each(200, 201)
    names = List.filled_by(count, i => "u{i.zero_pad(3)}")
    _ = upload_trips(
      at.collector,
      names.map(name => (name[..], if name == "u199" { 900 } else { 500 })),
    )
    lines = mail_number(1, since).body
      .lines()
      .filter(line => line.contains("worst offset ") or line.contains("left"))
    expect lines[0] == "  u199: 1 incident, worst offset 900 ns"
    expect lines[199..]
      == ["  u198: 1 incident, worst offset 500 ns", "1 more unit is left out."][..count - 199]
  })
}

// ## Races and faults

// How many mails have told of an incident of this unit, which has had only one.
fn mails_about(unit: Str, since: Checkpoint) -> Int {
  since.outgoing_calls("MAIL").count(mail => {
    mail.body.contains("  {unit}: 1 incident,") or mail.body.lines().has("Unit:     {unit}")
  })
}

// The database is slowed, and the second upload is sent a little later each round, so that it meets
// each statement of the first one and of its mail's first try.
test "an incident that opens as its storm's mail is tried is in just one mail, which is due in time" {
  with_storms(at => {
    set_peer("sql", :slow(10ms))
    has_shared = List.filled_by(45, round => {
      // Each round has a storm of its own.
      desk.set_storm_seconds(at, 2 + round % 2)
      since = checkpoint()
      (first, second) = tasks.all(
        () => upload_picture(at.collector, "a{round}", 1, "xx"),
        () => {
          wait(20ms * round)
          upload_picture(at.collector, "b{round}", 1, "xx")
        },
      )

      for reply in [first, second] {
        expect at.staff.get("/incidents/{reply.int_at("opened.0")}").int_at("storm_id") == round + 1
      }

      expect test_db.rows("""
        select incident.id from incident join alert on alert.id = alert_id join tree on tree.id = incident.tree_id
        where tries = 0 and due_at > opened_at + storm_seconds * interval '1 second'
        """)
        == []

      expect becomes_true(5s, is_all_mail_done)
      expect mails_about("a{round}", since) == 1 and mails_about("b{round}", since) == 1
      since.outgoing_calls("MAIL").size == 1
    })

    expect has_shared.has(true) and has_shared.has(false)
  })
}

test "staff who retry one mail by several incidents at once send it once" {
  with_storms(at => {
    set_peer("smtp", :status(550))
    trip_three(at)
    expect becomes_true(2s, () => mail_states(at) == "failed 1, failed 1, failed 1")
    since = checkpoint()
    set_peer("smtp", :ok)
    set_peer("sql", :slow(10ms))
    replies = tasks.map_index(3, i => at.staff.post("/incidents/{i + 1}/mail/retry", "").status())
    expect replies.sorted() == [204, 409, 409]
    wait(5s)
    expect mail_states(at) == "sent 2, sent 2, sent 2" and since.outgoing_calls("MAIL").size == 1
  })
}

test "whatever fails in a storm, no incident is mailed twice, and its status is true" {
  set_time_limit(15m)
  with_storms(at => {
    desk.set_storm_seconds(at, 2)
    since = checkpoint()
    set_peer("smtp", :slow(500ms), optional: true)
    _ = upload_trips(at.collector, [("a", 130), ("b", 130)])
    simulate(() => {
      wait(1s)  // The first mail is tried in this time.
      _ = upload_trips(at.collector, [("c", 130), ("d", 130)])
      wait(3s)
    })

    // The upload may have been cut off, so the collector sends it again.
    expect becomes_true(
      1m,
      () => upload_trips(at.collector, [("c", 130), ("d", 130)]).end is :status(200),
    )
    expect becomes_true(30m, is_all_mail_done)
    statuses = desk.each_incidents(at, "mail")
    expect statuses.size == 4
    for i, unit in ["a", "b", "c", "d"] {
      mails = mails_about(unit, since)
      expect (statuses[i] == `"sent"` and mails == 1)
        or (statuses[i] == `"unconfirmed"` and mails <= 1)
    }
  })
}

import server/scenarios {
  Checkpoint, becomes_true, checkpoint, kill, last_as_reply, move_clock, send_sigterm, set_peer,
  start, wait,
}
import ./desk {
  Desk, good, is_all_mail_done, subjects, upload_picture, upload_unit_a, with_desk, worst_of,
}

with scenarios

fn mail_status(at: Desk, id: Int) -> Text { at.staff.get("/incidents/{id}").text_at("mail") }

test "an incident mails everyone on the list once, with the unit, its port and the worst offsets" {
  with_desk(at => {
    _ = at.operator.patch("/trees/1", `{"mailing_list":["a@example.com","b@example.com"]}`)
    since = checkpoint()
    _ = upload_picture(at.collector, "ALCL0001", 1, "x.x")
    expect becomes_true(5s, () => mail_status(at, 1) == "sent")

    sent = last_as_reply(since.outgoing_calls("MAIL a@example.com"))
    expect sent.header("subject") == "Rogue ONU ALCL0001 on olt-1 port 0/1 (incident 1)"
    expect sent.body.lines().last_items(6) == [
      "Of its frames from 1 to 3, 2 were off by more than 100 ns.",
      "The tree's rule is 2 of the last 3.",
      "",
      "Worst offsets:",
      "  503 ns in frame 3",
      "  501 ns in frame 1",
    ]

    _ = upload_picture(at.collector, "ALCL0001", 4, "xxx...")
    expect at.staff.post("/incidents/1/close", "").status() == 204
    wait(1m)
    for name in ["a", "b"] {
      expect since.outgoing_calls("MAIL {name}@example.com").size == 1
    }

    _ = upload_picture(at.collector, "ALCL0001", 10, "xx")
    expect becomes_true(5s, () => mail_status(at, 2) == "sent")
    expect since.outgoing_calls("MAIL a@example.com").size == 2
  })
}

test "a mail comes from the desk, and begins by saying what has happened" {
  with_desk(at => {
    since = checkpoint()
    _ = desk.upload_trips(at.collector, [("a", 500)])
    expect becomes_true(5s, () => mail_status(at, 1) == "sent")
    expect last_as_reply(since.outgoing_calls("MAIL")).body.lines().first_items(6) == [
      "A unit is transmitting outside its window.",
      "",
      "Unit:     a",
      "Terminal: olt-1",
      "Port:     0/1",
      "Incident: 1, opened at {at.staff.get("/incidents/1").text_at("opened_at")}",
    ]

    desk.set_storm_seconds(at, 60)
    _ = desk.upload_trips(at.collector, [("b", 500), ("c", 500)])
    expect becomes_true(5s, () => mail_status(at, 2) == "sent")
    expect last_as_reply(since.outgoing_calls("MAIL")).body.lines()[0]
      == "This tree has a storm of incidents, which one rogue unit may have caused."
    expect since.outgoing_calls("MAIL").map(mail => mail.header("from"))
      == List.filled(2, "Rogue ONU Alert Desk <desk@example.com>")
  })
}

test "an incident's worst offsets go on past its trip, as far as its recovery" {
  with_desk(at => {
    _ = at.operator.patch("/trees/1", `{"rule":{"m":5}}`)
    since = checkpoint()
    _ = upload_unit_a(at.collector, [(1, 101), (2, 102), (3, 9000), (4, -12000)])
    shown = at.staff.get("/incidents/1")
    expect ["tripped_from", "tripped_through", "bad_frames"].map(name => shown.int_at(name))
      == [1, 2, 2]
    expect worst_of(at, 1) == [(4, -12000), (3, 9000), (2, 102), (1, 101)]
    expect becomes_true(5s, () => mail_status(at, 1) == "sent")
    expect last_as_reply(since.outgoing_calls("MAIL")).body.lines().last_items(4) == [
      "  -12000 ns in frame 4",
      "  9000 ns in frame 3",
      "  102 ns in frame 2",
      "  101 ns in frame 1",
    ]

    _ = upload_unit_a(at.collector, [(5, -9000), (6, 300)])
    worst = [(4, -12000), (3, 9000), (5, -9000), (6, 300), (2, 102)]
    expect worst_of(at, 1) == worst

    _ = upload_unit_a(at.collector, good([7, 8, 9, 10, 11]) + [(12, 50000)])
    expect at.staff.get("/incidents/1").text_at("status") == "recovered"
    expect worst_of(at, 1) == worst
    wait(1m)
    expect since.outgoing_calls("MAIL").size == 1
  })
}

test "a mail that has had to wait gives the worst offsets as they are when it's tried" {
  with_desk(at => {
    since = checkpoint()
    set_peer("smtp", :down)
    _ = upload_picture(at.collector, "a", 1, "xx")
    wait(5s)
    _ = upload_unit_a(at.collector, [(3, 9000)])
    set_peer("smtp", :ok)
    expect becomes_true(1m, () => mail_status(at, 1) == "sent")
    expect last_as_reply(since.outgoing_calls("MAIL")).body.contains("9000 ns in frame 3")
  })
}

test "a mail waits out a relay that's down and a restart" {
  with_desk(at => {
    since = checkpoint()
    set_peer("smtp", :down)
    _ = upload_picture(at.collector, "a", 1, "xx")
    wait(15s)
    expect mail_status(at, 1) == "pending"

    kill()
    set_peer("smtp", :ok)
    start([])
    expect becomes_true(1m, () => mail_status(at, 1) == "sent")
    expect since.outgoing_calls("MAIL").size == 1
  })
}

test "a mail that the relay took isn't sent again if the server dies before the answer" {
  with_desk(at => {
    since = checkpoint()
    set_peer("smtp", :stall)
    _ = upload_picture(at.collector, "a", 1, "xx")
    expect becomes_true(5s, () => since.outgoing_calls("MAIL").size == 1)

    kill()
    set_peer("smtp", :ok)
    start([])
    wait(2m)
    expect mail_status(at, 1) == "unconfirmed" and since.outgoing_calls("MAIL").size == 1
    expect at.staff.post("/incidents/1/mail/retry", "").status() == 409
    expect at.staff.get("/incidents?mail=unconfirmed").int_at("items.size") == 1
    expect at.staff.get("/incidents?mail=sent").int_at("items.size") == 0
  })
}

test "nor is it sent again if the relay hangs up or never answers" {
  with_desk(at => {
    since = checkpoint()
    set_peer("smtp", each(:drop, :stall))
    _ = upload_picture(at.collector, "a", 1, "xx")
    expect becomes_true(5s, () => since.outgoing_calls("MAIL").size == 1)

    set_peer("smtp", :ok)
    wait(20m)
    expect since.was_logged("try 1 to mail incident 1 didn't succeed")
    expect mail_status(at, 1) == "unconfirmed" and since.outgoing_calls("MAIL").size == 1
  })
}

test "an answer that was heard counts, however long the database is then away" {
  with_desk(at => {
    since = checkpoint()
    set_peer("smtp", :slow(2s))
    _ = upload_picture(at.collector, "a", 1, "xx")
    expect becomes_true(5s, () => mail_status(at, 1) == "unconfirmed")

    set_peer("sql", each(:down, :stall))
    wait(each(5s, 30s, 20m))
    set_peer("sql", :ok)
    wait(1m)
    expect mail_status(at, 1) == "sent" and since.outgoing_calls("MAIL").size == 1
  })
}

test "an answer that's waiting for the database doesn't keep the server from stopping" {
  with_desk(at => {
    set_peer("smtp", :slow(2s))
    _ = upload_picture(at.collector, "a", 1, "xx")
    expect becomes_true(5s, () => mail_status(at, 1) == "unconfirmed")
    set_peer("sql", :down)
    wait(5s)

    since = checkpoint()
    send_sigterm()
    expect becomes_true(5s, () => since.exit_codes() == [0])
  })
}

test "a mail fails after eight tries, and staff can then send it to the list as it now is" {
  with_desk(at => {
    since = checkpoint()
    set_peer("smtp", :down)
    _ = upload_picture(at.collector, "a", 1, "xx")
    expect at.staff.post("/incidents/1/mail/retry", "").status() == 409
    for _ in 0..10 {
      wait(3s)
      move_clock(2h)
    }

    expect mail_status(at, 1) == "failed" and at.staff.get("/incidents/1").int_at("mail_tries") == 8

    set_peer("smtp", :ok)
    _ = at.operator.patch("/trees/1", `{"mailing_list":["new@example.com"]}`)
    expect at.staff.post("/incidents/1/mail/retry", "").status() == 204
    expect becomes_true(5s, () => mail_status(at, 1) == "sent")
    expect at.staff.post("/incidents/1/mail/retry", "").status() == 409
    expect since.outgoing_calls("MAIL").size == 1
    expect since.outgoing_calls("MAIL new@example.com").size == 1
  })
}

// The ways in which a tree's only mail can fall due.
type Cause = trip | storm | deferral | staff_retry

test "a tree's only mail doesn't wait for other trees' backlogs, which still go in full" {
  set_time_limit(15m)
  with_desk(at => {
    (cause, busy_trees, per_upload) = (each(Cause.all), each(1, 3), each(5, 300))
    if cause is :storm { desk.set_storm_seconds(at, 60) }
    if cause is :deferral | :staff_retry {
      set_peer("smtp", if cause is :deferral { :down } else { :status(550) })
      _ = upload_picture(at.collector, "lone", 1, "xx")
      wait(2s)
    }

    // These take the relay over 30 s.
    since = checkpoint()
    set_peer("smtp", :slow(1s))
    names = List.filled_by(300 / busy_trees, i => "u{i}")
    for i in 0..busy_trees {
      _ = desk.add_tree(at.operator, 1, "1/{i}")
      for some_names in names.chunks(per_upload) {
        _ = desk.upload_trips(at.collector, some_names.map(name => (name[..], 500)), "1/{i}")
      }
    }

    match cause {
      :trip | :storm => _ = upload_picture(at.collector, "lone", 1, "xx")
      :deferral => wait(9s)
      :staff_retry => expect at.staff.post("/incidents/1/mail/retry", "").status() == 204
    }

    expect becomes_true(3s, () => subjects(since).any(subject => subject.contains(" lone ")))
    wait(75s)
    expect subjects(since).size == 301 and Set.of(subjects(since)).size == 301
  })
}

fn expect_one_incident_and_a_true_status(at: Desk, since: Checkpoint) {
  expect becomes_true(30m, is_all_mail_done)

  listed = at.staff.get("/incidents")
  expect listed.int_at("items.size") == 1
  mails = since.outgoing_calls("MAIL").size
  status = listed.text_at("items.0.mail")
  expect (status == "sent" and mails == 1) or (status == "unconfirmed" and mails <= 1)
}

test "whatever fails, a trip makes one incident and at most one mail, and its status is true" {
  set_time_limit(15m)
  with_desk(at => {
    since = checkpoint()
    simulate(() => {
      _ = upload_picture(at.collector, "a", 1, "xx")
      wait(2s)  // The mail goes in this time.
    })

    // The upload may have been cut off, so the collector sends it again.
    expect becomes_true(1m, () => upload_picture(at.collector, "a", 1, "xx").status() == 200)
    expect_one_incident_and_a_true_status(at, since)
  })
}

// Only a crash between the relay's taking a mail and the saving of its answer could send it twice.
// With a prompt relay that's too brief for the test above to hit, so here the relay is slow.
test "a crash at any point of a slow delivery sends no second mail" {
  set_time_limit(15m)
  with_desk(at => {
    since = checkpoint()
    set_peer("smtp", :slow(2s), optional: true)
    _ = upload_picture(at.collector, "a", 1, "xx")
    simulate(only: [:crash], () => wait(3s))
    expect_one_incident_and_a_true_status(at, since)
  })
}

test "mail goes through a relay that takes a login" {
  with_desk(at => {
    (host, _) = scenarios.mail_relay_address("smtp").cut_last(':')
    kill()
    start(["SMTP_LOGIN=desk:secret@{host}"])
    _ = upload_picture(at.collector, "a", 1, "xx")
    expect becomes_true(5s, () => mail_status(at, 1) == "sent")
  })
}

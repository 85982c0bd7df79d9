import tasks
import server/scenarios { anonymous, becomes_true, checkpoint, kill, set_peer, start, wait }
import ./desk { upload_picture, with_desk }

with scenarios

test "/healthz says ok just when an upload would be taken, however the database goes away" {
  with_desk(at => {
    (outage, waiting) = (each(1s, 1m), each(0, 20))
    expect anonymous().get("/healthz").body == "ok"

    set_peer("sql", each(:down, :stall, :drop))
    _ = tasks.all(
      () => tasks.map_index(waiting, i => upload_picture(at.collector, "b", i, ".")),
      () => {
        for pause in [500ms, outage] {
          wait(pause)
          since = checkpoint()
          expect anonymous().get("/healthz").status() == 503 and checkpoint().at - since.at < 4500
        }

        set_peer("sql", :ok)
        since = checkpoint()
        expect becomes_true(10s, () => anonymous().get("/healthz").body == "ok")
        expect checkpoint().at - since.at < 10_000
        expect upload_picture(at.collector, "a", 1, ".").int_at("added") == 1
      },
    )
  })
}

// A reset once ended the server while it was adding the first admin. The database is slowed, and
// the reset comes a little later each round, until it has met each statement of the start.
test "the server starts even if its connections are reset as it does" {
  set_time_limit(120s)
  with_desk(at => {
    set_peer("sql", :slow(10ms))
    var delay = 5ms
    loop {
      kill()
      since = checkpoint()
      (_, was_up) = tasks.all(
        () => start([]),
        () => {
          wait(delay)
          is_up = since.was_logged("listening on")
          set_peer("sql", :down, optional: true)
          wait(5ms)
          set_peer("sql", :slow(10ms))
          is_up
        },
      )

      expect becomes_true(1m, () => upload_picture(at.collector, "a", 1, "xx").end is :status(200))
      if was_up { break }
      delay += 10ms
    }
  })
}

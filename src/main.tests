import tasks
import server/scenarios { anonymous, checkpoint, set_peer, wait }
import ./desk { upload_picture, with_desk }

with scenarios

test "/healthz says ok just when an upload would be taken, however the database goes away" {
  with_desk(at => {
    (outage, waiting) = (each(1s, 1m), each(0, 20))
    expect anonymous().get("/healthz").body == "ok"

    set_peer("sql", each(:down, :stall, :drop))
    _ = tasks.all(
      () => tasks.map_index(waiting, i => upload_picture(at.collector, "b", i, ".")),
      () => {
        for pause in [500ms, outage] {
          wait(pause)
          since = checkpoint()
          expect anonymous().get("/healthz").status() == 503 and checkpoint().at - since.at < 4500
        }

        set_peer("sql", :ok)
        since = checkpoint()
        expect scenarios.becomes_true(10s, () => anonymous().get("/healthz").body == "ok")
        expect checkpoint().at - since.at < 10_000
        expect upload_picture(at.collector, "a", 1, ".").int_at("added") == 1
      },
    )
  })
}

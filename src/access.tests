import server/scenarios { anonymous }
import ./desk { with_desk }

with scenarios

test "neither a stranger nor a collector can read anything" {
  with_desk(at => {
    _ = desk.report(at.collector, "a", 1, "xx")
    paths: List<Str> = [
      "/terminals", "/trees", "/trees/1", "/trees/1/units", "/trees/1/units/a", "/incidents",
      "/incidents/1", "/incidents/1/notes",
    ]

    for path in paths {
      expect [anonymous(), at.collector, at.staff].map(client => client.get(path).status())
        == [401, 401, 200]
    }

    expect at.staff.get("/terminals/1/keys").status() == 403
    expect at.collector.post("/incidents/1/mail/retry", "").status() == 401
  })
}

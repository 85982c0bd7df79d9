import server/scenarios
import ./desk { hire, with_server }

with scenarios

test "only an operator adds a tree, and a port has one" {
  with_server(() => {
    (olga, sam) = (hire("olga", "operator"), hire("sam", "staff"))
    terminal = desk.add_terminal(olga, "olt-1")
    expect desk.add_tree(sam, terminal, "0/1").status() == 403
    expect desk.add_tree(olga, terminal + 1, "0/1").status() == 404
    expect desk.add_tree(olga, terminal, "0/1").status() == 201
    expect desk.add_tree(olga, terminal, "0/1").status() == 409
    expect sam.get("/trees").int_at("items.size") == 1
    expect sam.get("/trees/1").json_at("rule") == `{"tolerance_ns":100,"n":2,"m":3}`
  })
}

test "a patch changes only what it names, and has to leave a rule that makes sense" {
  with_server(() => {
    (olga, sam) = (hire("olga", "operator"), hire("sam", "staff"))
    _ = desk.add_tree(olga, desk.add_terminal(olga, "olt-1"), "0/1")
    expect sam.patch("/trees/1", `{"rule":{"m":5}}`).status() == 403
    expect olga.patch("/trees/2", `{"rule":{"m":5}}`).status() == 404

    refused: List<Str> = [
      `{"rule":{"n":4}}`,
      `{"rule":{"n":0}}`,
      `{"rule":{"m":1001}}`,
      `{"rule":{"tolerance_ns":-1}}`,
      `{"mailing_list":[]}`,
      `{"mailing_list":["noc@example.com\r\nBcc: x@example.com"]}`,
      `{"port":"0/2"}`,
    ]

    for body in refused { expect olga.patch("/trees/1", body).status() == 400 }

    changed = olga.patch("/trees/1", `{"rule":{"m":5}}`)
    expect changed.json_at("rule") == `{"tolerance_ns":100,"n":2,"m":5}`
    expect changed.json_at("mailing_list") == `["noc@example.com"]`
  })
}

test "a mailing list has at most 100 addresses" {
  desk.with_desk(at => {
    addresses = List.filled_by(101, i => "noc{i}@example.com")
    for (size, status) in [(100, 200), (101, 400)] {
      body = json.object().put("mailing_list", copy addresses[..size]).finish()
      expect at.operator.patch("/trees/1", body).status() == status
      expect at.staff.get("/trees/1").json_at("mailing_list") == json.encode(copy addresses[..100])
    }
  })
}

test "storm_seconds is 0 unless an operator gives a whole number up to 3,600" {
  with_server(() => {
    (olga, sam) = (hire("olga", "operator"), hire("sam", "staff"))
    expect desk.add_tree(olga, desk.add_terminal(olga, "olt-1"), "0/1").int_at("storm_seconds") == 0

    rest: Str = `"terminal_id":1,"port":"0/2","rule":{"tolerance_ns":0,"n":1,"m":1},"mailing_list":["a@example.com"]`
    for seconds in ["-1", "3601", "1.5", "null"] {
      expect olga.post("/trees", "\{{rest},\"storm_seconds\":{seconds}}").status() == 400
      expect olga.patch("/trees/1", "\{\"storm_seconds\":{seconds}}").status() == 400
    }

    expect olga.post("/trees", "\{{rest},\"storm_seconds\":3600}").int_at("storm_seconds") == 3600
    expect olga.patch("/trees/1", `{"storm_seconds":60}`).int_at("storm_seconds") == 60
    expect sam.patch("/trees/1", `{"storm_seconds":30}`).status() == 403
    expect olga.patch("/trees/1", `{"mailing_list":["b@example.com"]}`).status() == 200
    expect sam.get("/trees/1").int_at("storm_seconds") == 60
  })
}

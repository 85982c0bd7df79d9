import server/scenarios
import ./desk { hire, with_server }

with scenarios

test "only an operator adds a terminal, and its name is its own" {
  with_server(() => {
    (olga, sam) = (hire("olga", "operator"), hire("sam", "staff"))
    expect sam.post("/terminals", `{"name":"olt-1"}`).status() == 403
    expect olga.post("/terminals", `{"name":"olt-1"}`).status() == 201
    expect olga.post("/terminals", `{"name":"olt-1"}`).status() == 409
    expect olga.post("/terminals", `{"name":"olt\n2"}`).status() == 400
    expect sam.get("/terminals").json_at("items") == `[{"id":1,"name":"olt-1"}]`
  })
}

test "a key takes an operator's password, is shown once, and can be revoked" {
  with_server(() => {
    (olga, sam) = (hire("olga", "operator"), hire("sam", "staff"))
    for name in ["olt-1", "olt-2"] { _ = desk.add_terminal(olga, name) }
    expect desk.add_key(sam, "sam", 1).status() == 403
    expect desk.add_key(olga, "someone else", 1).status() == 403
    expect desk.add_key(olga, "olga", 3).status() == 404

    added = desk.add_key(olga, "olga", 1)
    id = added.text_at("id")
    listed = olga.get("/terminals/1/keys")
    expect listed.text_at("items.0.id") == id and not listed.contains(added.text_at("key"))
    expect desk.with_key(added).get("/terminals").status() == 401  // It isn't a person.

    expect sam.delete("/terminals/1/keys/{id}").status() == 403
    expect olga.delete("/terminals/2/keys/{id}").status() == 404
    expect olga.delete("/terminals/1/keys/{id}").status() == 204
    expect olga.get("/terminals/1/keys").int_at("items.size") == 0
  })
}

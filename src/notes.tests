import server/scenarios
import ./desk { upload_picture, with_desk }

with scenarios

test "staff annotate open and closed incidents, and a retry adds no second note" {
  with_desk(at => {
    _ = upload_picture(at.collector, "a", 1, "xx...xx")
    expect at.staff.post("/incidents/1/close", "").status() == 204
    expect at.operator.post("/incidents/2/notes", `{"text":"Van sent"}`).status() == 201

    retrying = at.staff.with_header("idempotency-key", "k")
    for _ in 0..2 {
      expect retrying.post("/incidents/1/notes", `{"text":"Bad laser"}`).status() == 201
    }

    listed = at.staff.get("/incidents/1/notes")
    expect listed.int_at("items.size") == 1
    expect listed.text_at("items.0.author") == "sam"
      and listed.text_at("items.0.text") == "Bad laser"
  })
}

test "a note needs a person, an incident and some text" {
  with_desk(at => {
    _ = upload_picture(at.collector, "a", 1, "xx")
    expect at.collector.post("/incidents/1/notes", `{"text":"Hi"}`).status() == 401
    expect at.staff.post("/incidents/2/notes", `{"text":"Hi"}`).status() == 404
    expect at.staff.post("/incidents/1/notes", `{"text":" "}`).status() == 400
    expect at.staff.post("/incidents/1/notes", `{"text":"a\u0000"}`).status() == 400
  })
}

test "a note has at most 10,000 characters" {
  with_desk(at => {
    _ = upload_picture(at.collector, "a", 1, "xx")
    for (size, status) in [(10_000, 201), (10_001, 400)] {
      body = json.object().put("text", "é".repeat(size)).finish()
      expect at.staff.post("/incidents/1/notes", body).status() == status
    }
  })
}

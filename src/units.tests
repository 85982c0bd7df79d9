import server/scenarios
import ./desk { report, with_desk }

with scenarios

test "once an operator has a tree's frames forgotten, its numbering can start again" {
  with_desk(at => {
    _ = report(at.collector, "healthy", 100, "....")
    expect report(at.collector, "rogue", 100, "xx").json_at("opened") == "[1]"
    expect report(at.collector, "mended", 1, "xx...").json_at("opened") == "[2]"
    expect report(at.collector, "healthy", 1, "xx").int_at("ignored") == 2

    expect at.staff.delete("/trees/1/frames").status() == 403
    expect at.operator.delete("/trees/2/frames").status() == 404
    expect at.operator.delete("/trees/1/frames").status() == 204

    expect report(at.collector, "healthy", 1, "xx").json_at("opened") == "[3]"
    expect report(at.collector, "mended", 3, "xx").json_at("opened") == "[4]"
    expect report(at.collector, "rogue", 1, "xx..").json_at("opened") == "[]"
    expect at.staff.post("/incidents/1/close", "").status() == 409
    _ = report(at.collector, "rogue", 5, ".")
    expect at.staff.post("/incidents/1/close", "").status() == 204
  })
}

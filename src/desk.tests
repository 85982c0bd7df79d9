// Helpers for the scenes, which run the real server beside an empty database, on a simulated
// network and clock.
import json { Json }
import sql
import server/db { Schema }
import server/scenarios {
  Checkpoint, Reply, TestClient, anonymous, as_user, becomes_true, last_as_reply,
  mail_relay_address, wait,
}
import server/test_db
import ./access
import ./database
import ./main

// ## Setting up

pub fn with_server(scene: fn()) { with_server_on(database.Migrations.steps, [], scene) }

// The database starts with just these migrations and rows, and the server runs the other
// migrations.
pub fn with_server_on(steps: [db.Step], inserts: [Sql], scene: fn()) {
  settings = [
    "ADMIN_NAME=root",
    "ADMIN_PASSWORD={password_of("root")}",
    "SMTP={mail_relay_address("smtp")}",
    "MAIL_FROM=desk@example.com",
  ]
  test_db.run(main.main, steps, settings: settings.map(it => it[..]), inserts: inserts, scene)
}

pub fn password_of(name: Str) -> Text { "the password of {name}" }

pub fn try_password(name: Str, password: Str) -> Reply {
  anonymous().post("/login", json.object().put("name", name).put("password", password).finish())
}

pub fn logged_in(name: Str) -> TestClient {
  as_user(name).with_login(try_password(name, password_of(name)))
}

pub fn add_account(by: TestClient, name: Str, role: Str) -> Reply {
  body = json.object().put("name", name).put("password", password_of(name)).put("role", role)
  by.post("/accounts", body.finish())
}

data Account is Json { id: Text, name: Text }

// The path of the account that has this name.
pub fn path_of(admin: TestClient, name: Str) -> Text {
  listed = json.decode<List<Account>>(admin.get("/accounts").json_at("items"))
  account = listed.first_where(it => it.name == name) else panic("there's no such account")
  "/accounts/{account.id}"
}

pub fn hire(name: Str, role: Str) -> TestClient {
  expect add_account(logged_in("root"), name, role).status() == 201
  logged_in(name)
}

pub fn add_terminal(operator: TestClient, name: Str) -> Int {
  operator.post("/terminals", json.object().put("name", name).finish()).int_at("id")
}

// Asks for a key with the password of the person who has this name.
pub fn add_key(by: TestClient, name: Str, terminal: Int) -> Reply {
  body = json.object().put("label", "collector").put("password", password_of(name))
  by.post("/terminals/{terminal}/keys", body.finish())
}

pub fn with_key(added: Reply) -> TestClient {
  as_user("collector").with_header("authorization", "Bearer {added.text_at("key")}")
}

// The tree's rule is 2 of 3 frames, with a tolerance of 100 ns.
pub fn add_tree(by: TestClient, terminal: Int, port: Str) -> Reply {
  rule = json.object().put("tolerance_ns", 100).put("n", 2).put("m", 3)
  list: List<Text> = ["noc@example.com"]
  body = json.object().put("terminal_id", terminal).put("port", port).object("rule", rule)
  by.post("/trees", body.put("mailing_list", list).finish())
}

pub data Desk { operator: TestClient, staff: TestClient, collector: TestClient }

// Adds the terminal olt-1, a key for it, and a tree on its port 0/1.
pub fn set_up() -> Desk {
  operator = hire("olga", "operator")
  terminal = add_terminal(operator, "olt-1")
  expect add_tree(operator, terminal, "0/1").status() == 201
  collector = with_key(add_key(operator, "olga", terminal))
  Desk { operator, staff: hire("sam", "staff"), collector }
}

pub fn with_desk(scene: fn(Desk)) { with_server(() => scene(set_up())) }

pub fn set_storm_seconds(at: Desk, seconds: Int, tree_id: Int = 1) {
  body = json.object().put("storm_seconds", seconds).finish()
  expect at.operator.patch("/trees/{tree_id}", body).status() == 200
}

// Like `with_desk`, and the tree's `storm_seconds` is 60.
pub fn with_storms(scene: fn(Desk)) {
  with_desk(at => {
    set_storm_seconds(at, 60)
    scene(at)
  })
}

// ## Uploading
// Each of these sends one upload, and they differ in how its frames are written.

data Report is Json { unit: Text, sequence: Int, offset_ns: Int }
data Upload is Json { port: Text, boot: Int?, reports: List<Report> }

// Each report is a unit, a frame's number and its offset.
pub fn upload_reports(
  by: TestClient,
  given: [(Str, Int, Int)],
  port: Str = "0/1",
  boot: Int? = none,
) -> Reply {
  reports = given.map(((unit, sequence, offset_ns)) => Report { unit, sequence, offset_ns })
  by.post("/reports", json.encode(Upload { port, boot, reports }))
}

// Each frame is a number and an offset, as `good` and `bad` make them.
pub fn upload_unit_a(by: TestClient, frames: [(Int, Int)], boot: Int? = none) -> Reply {
  upload_reports(
    by,
    frames.map(((sequence, offset_ns)) => ("a"[..], sequence, offset_ns)),
    boot: boot,
  )
}

pub fn good(numbers: [Int]) -> List<(Int, Int)> { numbers.map(number => (number, 0)) }
pub fn bad(numbers: [Int]) -> List<(Int, Int)> { numbers.map(number => (number, 500)) }

// Each unit is given frames 1 and 2, at its offset.
pub fn upload_trips(by: TestClient, units: [(Str, Int)], port: Str = "0/1") -> Reply {
  var reports = List<(Str, Int, Int)>()
  for (unit, offset_ns) in units { reports += [(unit, 1, offset_ns), (unit, 2, offset_ns)] }
  upload_reports(by, reports, port)
}

// Each character is a frame, numbered from `first`. A "." is on time, and an "x" is late by 500 ns
// plus its number.
pub fn upload_picture(by: TestClient, unit: Str, first: Int, picture: Str) -> Reply {
  upload_reports(by, List.filled_by(picture.size, i => {
    sequence = first + i
    (unit, sequence, if picture[i] == 'x' { 500 + sequence } else { 0 })
  }))
}

// Leaves the unit recovered on frames 3, 5 and 6, so that a bad frame 4 would undo that. Returns
// its incident's id.
pub fn recover_around_a_gap(at: Desk, unit: Str) -> Int {
  id = upload_picture(at.collector, unit, 1, "xx.").int_at("opened.0")
  _ = upload_picture(at.collector, unit, 5, "..")
  id
}

// ## What staff do and see

pub fn unplug(by: TestClient, unit: Str, tree_id: Int = 1) -> Reply {
  by.post("/trees/{tree_id}/unplug", json.object().put("unit", unit).finish())
}

pub data ListedUnit { name: Text, reported_at: Moment, unplugged_at: Moment?, unplugged_by: Text? }
pub ListedUnit is Json

pub fn units_of(at: Desk, tree_id: Int) -> List<ListedUnit> {
  json.decode<List<ListedUnit>>(at.staff.get("/trees/{tree_id}/units").json_at("items"))
}

pub fn listed_unit(at: Desk, name: Str, tree_id: Int = 1) -> ListedUnit {
  copy units_of(at, tree_id).first_where(unit => unit.name == name) else panic("it isn't listed")
}

// A field of every incident as JSON, oldest first.
pub fn each_incidents(at: Desk, field: Str) -> List<Text> {
  listed = at.staff.get("/incidents")
  List.filled_by(listed.int_at("items.size"), i => listed.json_at("items.{i}.{field}")).reversed()
}

// Each incident's status, oldest first.
pub fn statuses(at: Desk) -> List<Text> {
  listed = at.staff.get("/incidents")
  List.filled_by(listed.int_at("items.size"), i => listed.text_at("items.{i}.status")).reversed()
}

// The ids in the list at this path, in its order.
pub fn ids_listed(at: Desk, path: Str) -> List<Int> {
  listed = at.staff.get(path)
  List.filled_by(listed.int_at("items.size"), i => listed.int_at("items.{i}.id"))
}

// The numbers of the frames that tree 1 holds for the unit.
pub fn held_by(at: Desk, unit: Str) -> List<Int> {
  shown = at.staff.get("/trees/1/units/{unit}")
  List.filled_by(shown.int_at("frames.size"), i => shown.int_at("frames.{i}.sequence"))
}

// An incident's worst frames, each as its number and its offset.
pub fn worst_of(at: Desk, id: Int) -> List<(Int, Int)> {
  shown = at.staff.get("/incidents/{id}")
  List.filled_by(shown.int_at("worst_frames.size"), i => {
    (shown.int_at("worst_frames.{i}.sequence"), shown.int_at("worst_frames.{i}.offset_ns"))
  })
}

// ## Mail

pub fn subjects(since: Checkpoint) -> List<Text> {
  since.outgoing_calls("MAIL").map(mail => mail.header("subject"))
}

// Waits until there have been just this many mails, and returns the last.
pub fn mail_number(number: Int, since: Checkpoint, limit: Duration = 2s) -> Reply {
  expect becomes_true(limit, () => since.outgoing_calls("MAIL").size >= number)
  wait(100ms)  // The relay's answer is saved in this time.
  expect since.outgoing_calls("MAIL").size == number
  last_as_reply(since.outgoing_calls("MAIL"))
}

pub fn is_all_mail_done() -> Bool {
  test_db.rows("select id from alert where due_at is not null") == []
}

// ## Going straight to the database
// Neither of these can take a closure, since a `with` doesn't apply to one that's passed in.

// Fails if the database refuses the statement, or it changes no row.
pub fn change_rows(statement: sql.Statement) {
  with db.Pool = db.new_pool(), db.Db = test_db.of_scene() {
    db.transaction(tx => tx.must_change(statement))
  }
}

// Tree 1's incidents, for `change_rows`. The lock has ended by the time that this returns.
pub fn incident_rows() -> sql.Writable<access.Incidents, sql.Everyone> {
  with db.Pool = db.new_pool(), db.Db = test_db.of_scene() {
    access.incidents_of(db.transaction(tx => access.lock_tree(edit tx, 1)))
  }
}

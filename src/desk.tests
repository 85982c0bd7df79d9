// Helpers for the scenes, which run the real server beside an empty database, on a simulated
// network and clock.
import json
import server/db { Schema }
import server/scenarios { Reply, TestClient, anonymous, as_user }
import server/test_db
import ./database
import ./main

pub fn with_server(scene: fn()) {
  settings = ["ADMIN_NAME=root", "ADMIN_PASSWORD={password_of("root")}"]
  test_db.run(main.main, database.Migrations.steps, settings: settings.map(it => it[..]), scene)
}

pub fn password_of(name: Str) -> Text { "the password of {name}" }

pub fn try_password(name: Str, password: Str) -> Reply {
  anonymous().post("/login", json.object().put("name", name).put("password", password).finish())
}

pub fn logged_in(name: Str) -> TestClient {
  as_user(name).with_login(try_password(name, password_of(name)))
}

pub fn add_account(by: TestClient, name: Str, role: Str) -> Reply {
  body = json.object().put("name", name).put("password", password_of(name)).put("role", role)
  by.post("/accounts", body.finish())
}

pub fn hire(name: Str, role: Str) -> TestClient {
  expect add_account(logged_in("root"), name, role).status() == 201
  logged_in(name)
}

import server/scenarios { kill, start }
import ./desk { hire, logged_in, password_of, path_of, try_password, with_server }

with scenarios

test "the first admin logs in with the password from the settings" {
  with_server(() => {
    expect try_password("root", password_of("root")).status() == 200
    expect try_password("root", "a wrong guess").status() == 401
  })
}

test "only an admin adds, lists and removes accounts" {
  with_server(() => {
    (root, olga) = (logged_in("root"), hire("olga", "operator"))
    listed = root.get("/accounts")
    expect listed.int_at("items.size") == 2 and listed.text_at("items.1.role") == "operator"
    path = "/accounts/{listed.text_at("items.1.id")}"

    expect desk.add_account(olga, "sam", "staff").status() == 403
    expect olga.get("/accounts").status() == 403 and olga.delete(path).status() == 403
    expect desk.add_account(root, "olga", "staff").status() == 409

    expect root.delete(path).status() == 204
    expect olga.post("/logout", "").status() == 401
    expect root.delete("/accounts/{listed.text_at("items.0.id")}").status() == 403
  })
}

test "an admin can remove another, who stays out, but can't remove themselves" {
  with_server(() => {
    (root, ann, olga) = (logged_in("root"), hire("ann", "admin"), hire("olga", "operator"))
    terminal = desk.add_terminal(root, "olt-1")
    _ = desk.add_tree(root, terminal, "0/1")
    collector = desk.with_key(desk.add_key(root, "root", terminal))

    herself = ann.delete(path_of(ann, "ann"))
    expect herself.status() == 403 and herself.text_at("code") == "outranked"
    expect olga.delete(path_of(ann, "ann")).status() == 403
    expect ann.delete("/accounts/nobody").status() == 404
    expect ann.delete(path_of(ann, "root")).status() == 204
    expect root.get("/trees").status() == 401
    expect desk.upload_picture(collector, "a", 1, ".").status() == 200

    kill()
    start([])
    expect try_password("root", password_of("root")).status() == 401
    expect ann.get("/accounts").int_at("items.size") == 2
  })
}

test "whatever their role, a person who is removed loses every session and their password" {
  role = each(Role.all)
  with_server(() => {
    (root, sessions) = (logged_in("root"), [hire("ann", role.name), logged_in("ann")])
    expect root.delete(path_of(root, "ann")).status() == 204
    for ann in sessions { expect ann.get("/trees").status() == 401 }
    expect try_password("ann", password_of("ann")).status() == 401
  })
}

test "logging out or changing a password ends the session" {
  with_server(() => {
    sam = hire("sam", "staff")
    expect sam.post("/logout", "").status() == 204
    expect sam.post("/logout", "").status() == 401

    again = logged_in("sam")
    change = `{"password":"the password of sam","new_password":"one that only sam knows"}`
    expect again.post("/password", change).status() == 200
    expect again.post("/logout", "").status() == 401
    expect try_password("sam", password_of("sam")).status() == 401
    expect try_password("sam", "one that only sam knows").status() == 200
  })
}

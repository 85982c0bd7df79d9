import server/scenarios { anonymous, checkpoint, count_writes_containing, served_routes }
import ./desk { with_desk }

with scenarios

test "neither a stranger nor a collector can read anything" {
  desk.with_storms(at => {
    _ = desk.upload_picture(at.collector, "a", 1, "xx")
    paths: List<Str> = [
      "/terminals", "/trees", "/trees/1", "/trees/1/units", "/trees/1/units/a", "/incidents",
      "/incidents/1", "/incidents/1/notes", "/storms", "/storms/1",
    ]

    for path in paths {
      expect [anonymous(), at.collector, at.staff].map(client => client.get(path).status())
        == [401, 401, 200]
    }

    expect at.staff.get("/terminals/1/keys").status() == 403
    expect at.collector.post("/incidents/1/mail/retry", "").status() == 401
  })
}

type Caller = stranger | collector | staff | operator | admin

// From README.md. A route that isn't listed here is taken to be for admins alone.
fn callers_of(route: Str) -> List<Caller> {
  staff_and_above: List<Caller> = [:staff, :operator, :admin]
  match route {
    "POST /login" | "GET /healthz" => copy Caller.all
    "POST /reports" => [:collector]
    "POST /logout" | "POST /password" | "GET /terminals" | "GET /trees" | "GET /trees/:id"
      | "GET /trees/:id/units" | "GET /trees/:id/units/:name*" | "GET /incidents"
      | "GET /incidents/:id" | "POST /incidents/:id/close" | "GET /incidents/:id/notes"
      | "POST /incidents/:id/notes" | "POST /incidents/:id/mail/retry" | "GET /storms"
      | "GET /storms/:id" | "POST /storms/:id/close" | "POST /trees/:id/unplug" => staff_and_above
    "POST /terminals" | "GET /terminals/:id/keys" | "POST /terminals/:id/keys"
      | "DELETE /terminals/:id/keys/:key_id" | "POST /trees" | "PATCH /trees/:id"
      | "DELETE /trees/:id/frames" => [:operator, :admin]
    else => [:admin]
  }
}

test "every route that's served lets in just the callers that it should" {
  with_desk(at => {
    clients = [
      anonymous(),
      copy at.collector,
      copy at.staff,
      copy at.operator,
      desk.logged_in("root"),
    ]

    // Logging out goes last, since it ends the sessions.
    routes = served_routes().sorted_by(((_, path)) => path == "/logout")
    expect routes.size >= 25
    for (method, pattern) in routes {
      path =
        pattern.split('/').map(piece => if piece.starts_with(":") { "1" } else { piece }).join("/")
      let_in = Caller.all.filter(caller => {
        clients[Int(caller)].call(method, path, "").status() is not 401 | 403
      })

      route = "{method} {pattern}"
      expect (route, let_in) == (route, callers_of(route))
    }
  })
}

test "no password, session token or key is logged, mailed or saved, even when it's refused" {
  desk.with_server(() => {
    since = checkpoint()
    olga = desk.hire("olga", "operator")
    token = desk.try_password("olga", desk.password_of("olga")).text_at("token")
    expect desk.try_password("olga", desk.password_of("guess")).status() == 401
    taken = desk.add_account(desk.logged_in("root"), "olga", "staff")
    expect taken.status() == 409 and not taken.contains(desk.password_of("olga"))

    terminal = desk.add_terminal(olga, "olt-in-the-clear")
    _ = desk.add_tree(olga, terminal, "0/1")
    expect desk.add_key(olga, "guess", terminal).status() == 403

    // A reply is saved if its request has an idempotency key.
    added = desk.add_key(olga.with_header("idempotency-key", "once"), "olga", terminal)
    expect desk.upload_picture(desk.with_key(added), "a", 1, "xx").status() == 200
    expect desk.with_key(added).get("/trees").status() == 401
    expect scenarios.becomes_true(5s, () => since.outgoing_calls("MAIL").size == 1)

    expect count_writes_containing("olt-in-the-clear") > 0
    expect since.places_reached("olt-in-the-clear").has(:mail("noc@example.com"))
    for secret in [
      desk.password_of("olga"),
      desk.password_of("guess"),
      token,
      added.text_at("key"),
    ] {
      expect count_writes_containing(secret) == 0 and since.places_reached(secret) == []
    }
  })
}

// Line terminals, and the keys that their collectors upload with.
import error
import json { Json }
import sql { Row }
import server/account { Password }
import server/api_keys_sql
import server/auth
import server/db { Page, Tx }
import server/http { Created, Request, Response, SignedIn }
import server/idempotency_sql
import server/members
import server/owned
import server/row_ids { Id }
import server/verbs { Verbs }
import ./access { Operator, Person, Terminals, accounts }
import ./names { Name }

pub fn add_routes(edit router: http.Router<Text>) {
  router.read("GET /terminals", list_terminals)
  router.change("POST /terminals", add_terminal)
  router.read("GET /terminals/:id/keys", list_keys)
  router.with(members.slow, group => group.write("POST /terminals/:id/keys", add_key))
  router.write("DELETE /terminals/:id/keys/:key_id", revoke_key)
}

data Terminal is Json, Row { id: Id<Terminals>, name: Text }

fn list_terminals(_: Person, paging: owned.Wanted<100>) -> Page<Terminal> {
  db.page<Terminal>(access.terminals(), "id", paging.page())
}

data NewTerminal is Json { name: Name }

fn add_terminal(operator: Operator, edit tx: Tx, new: NewTerminal) -> Created<Terminal> {
  added = tx.execute_one<Terminal>("""
    insert into {access.terminals_for(operator)} (name) values ({new.name})
    on conflict (name) do nothing returning *
    """)
  Created(added else fail error.conflict("A terminal has that name.", code: "name_taken"))
}

// ## Keys
// To the library, a terminal is a device, which goes by its id.

data Keys is Json { items: List<api_keys_sql.Key> }

fn list_keys(_: Operator, id: Int) -> Keys {
  terminal = error.found(db.one<Int>("select id from {access.terminals()} where id = {id}"))
  Keys { items: api_keys_sql.list_device_keys("{terminal}") }
}

data NewKey is Json { label: Text, password: Password }

// A key outlasts the session that made it, so the operator has to give their password again.
fn add_key(operator: Operator, request: Request, id: Int, new: NewKey) -> Response {
  members.confirm_caller(request, operator.caller, new.password, accounts)
  idempotency_sql.write(request, operator.caller, tx => {
    terminal = error.found(tx.find<Terminal>(access.terminals(), id))
    token = auth.new_prefixed_token("key_")
    options = api_keys_sql.Options { sessions: accounts.sessions() }
    rights = api_keys_sql.device_key_rights("{terminal.id}")
    key = api_keys_sql.add(edit tx, operator.caller, new.label, token, options, rights)
    http.json(201, json.encode(key)).with_token("key", token)
  })
}

// A mistyped id gets 404, so that nobody thinks that a key is dead while it still works.
fn revoke_key(_: Operator, id: Int, key_id: Str) {
  if not api_keys_sql.list_device_keys("{id}").any(key => key.id == key_id) {
    fail error.not_found()
  }

  db.transaction(tx => api_keys_sql.revoke_device_keys(edit tx, "{id}", key_id))
}

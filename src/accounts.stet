// People's accounts and sessions. The first admin comes from the settings, and adds the others.
import backoff
import error
import json { Json }
import server/account { Password }
import server/db { Tx }
import server/http { Anyone, NoLimit, Request, Response, SignedIn }
import server/members
import server/members_sql
import server/verbs { Verbs }
import ./access { Admin, Role, accounts }

pub fn add_routes(edit router: http.Router<Text>) {
  router.with(members.slow, group => {
    group.write("POST /login", log_in)
    group.write("POST /password", change_password)
    group.change_after("POST /accounts", hash_password, add_account)
  })

  router.write("POST /logout", log_out)
  router.read("GET /accounts", list_accounts)
  router.change("DELETE /accounts/:id", remove_account)
}

// Adding them twice does nothing, so this waits out a database that drops its connections at
// startup.
pub fn add_first_admin() {
  backoff.retry(
    () => members.add_admin_from_env("ADMIN_NAME", "ADMIN_PASSWORD", accounts, Int(Role.admin)),
    e => 502 <= e.status <= 504,
    max_attempts: 10,
  )
}

// The library slows down whoever guesses passwords.
fn log_in(_: Anyone<NoLimit>, request: Request) -> Response {
  members.log_in_by_name(request, accounts)
}

fn log_out(caller: SignedIn<Text>, request: Request) -> Response {
  members.log_out(request, caller, accounts)
}

data PasswordChange is Json { password: Password, new_password: Password }

// This ends all of the caller's sessions, and the reply has the token of a new one.
fn change_password(caller: SignedIn<Text>, request: Request, change: PasswordChange) -> Response {
  members.new_password(
    request,
    caller,
    change.password,
    change.new_password,
    accounts,
    (_, member) => member.to_response(),
  )
}

data NewAccount is Json { name: Text, password: Text, role: Role }
data Account is Json { id: Text, name: Text, role: Role }

data HashedAccount { name: Text, password: members.PasswordHash, role: Role }

// Hashing is slow, so it's done before the transaction.
fn hash_password(_: Admin, take _key: http.CallKey, new: NewAccount) -> HashedAccount {
  password = members.hash_password(new.password, accounts)
  HashedAccount { name: new.name, password, role: new.role }
}

fn add_account(admin: Admin, edit tx: Tx, new: HashedAccount) -> Response {
  member = members.add_account(edit tx, new.name, new.password, accounts)
  members.set_role(edit tx, member.id, Int(new.role), members.as_staff(admin), accounts)
  http.json(201, json.encode(Account { id: member.id, name: member.name, role: new.role }))
}

data Accounts is Json { items: List<Account> }

fn list_accounts(_: Admin) -> Accounts {
  Accounts {
    items: members_sql.list().items.map(member => {
      Account { id: member.id, name: member.name, role: Role.all[member.role] }
    }),
  }
}

// The library's own permission for staff doesn't cover their peers, so the rule is checked here. If
// two admins remove each other at once, one's change fails with 401, since their session has ended.
fn remove_account(admin: Admin, edit tx: Tx, id: Str) {
  if id == admin.id {
    fail error.forbidden("You can't remove yourself.", code: "outranked")
  }

  members.remove_account(edit tx, id, members.allowed_by_app(), accounts)
}

// Who is calling, and which rows they may reach. A statement takes each table from one of these
// functions.
import error
import json { Json }
import sql
import server/api_keys_sql
import server/auth
import server/db
import server/http
import server/members
import server/members_sql
import server/owned
import server/row_ids
import server/tables
import server/verbs
import ./rule { Rule }
import ./storms { StormSeconds }

// ## Callers

// In order of rank, since the library knows a role by its number. Each includes those before it.
pub type Role = staff | operator | admin
pub Role is Json

// Anyone with an account. A collector's key isn't let in where a route doesn't list its kind.
pub type Person = http.SignedIn<Text>
pub type Operator = verbs.HasRole<Text, 1>
pub type Admin = http.Staff<Text>

expect Int(Role.operator) == 1 and Int(Role.admin) == 2

pub type Collector { terminal_id: Int }

// Fails unless the caller has a terminal's key. Revoking that then waits for the transaction.
pub fn admit_collector(edit tx: db.Tx, caller: http.SignedIn<Text>) -> Collector {
  device = api_keys_sql.lock_device(edit tx, caller)
  Collector { terminal_id: device.to_int() else panic("keys are only made for terminals' ids") }
}

pub const accounts = members_sql.Accounts { options: members.Options { lifetime: 168h } }

// A bearer token is a person's session or a collector's key.
pub fn sign_in(request: http.SignInRequest) -> auth.SignIn<Text> {
  by_session = members_sql.identify_caller(request, accounts)
  if by_session is not :unknown { return by_session }
  api_keys_sql.by_api_key(request.bearer(), members_sql.account_of)
}

// ## Tables
// Everyone with an account works on the same network, so they may read all of it.

pub type Terminals {}
Terminals is tables.Shared { name = "terminal" }

pub Terminals is row_ids.Table {
  Key = Int
  fn column() -> row_ids.Column { Terminals.whole().ids_in("id") }
}

pub fn terminals() -> sql.Rows<Terminals> { Terminals.rows().read_only() }
pub fn terminals_for(_: Operator) -> sql.Writable<Terminals, sql.Everyone> { Terminals.rows() }

pub type Trees {}

Trees is tables.Shared {
  name = "tree"
  fixed = ["terminal_id", "port"]
}

pub Trees is row_ids.Table {
  Key = Int
  fn column() -> row_ids.Column { Trees.whole().ids_in("id") }
}

pub fn trees() -> sql.Rows<Trees> { Trees.rows().read_only() }
pub fn trees_for(_: Operator) -> sql.Writable<Trees, sql.Everyone> { Trees.rows() }

// A tree whose row this transaction has locked, and its settings and boot as of that lock. A tree's
// units, incidents and storms can only be changed with one, so those changes take turns.
pub type LockedTree {
  pub readonly id: Int,
  pub readonly rule: Rule,
  pub readonly storm_seconds: StormSeconds,
  pub readonly boot: Int,
}

data TreeRow is sql.Row { id: Int, rule: Rule, storm_seconds: StormSeconds, boot: Int }

fn TreeRow.locked(self) -> LockedTree {
  LockedTree { id: @id, rule: @rule, storm_seconds: @storm_seconds, boot: @boot }
}

// Fails with 404 if there's no such tree.
pub fn lock_tree(edit tx: db.Tx, id: Int) -> LockedTree {
  error.found(tx.find_for_update<TreeRow>(Trees.rows(), id)).locked()
}

// A collector only reaches the trees of its own terminal.
pub fn lock_own_tree(edit tx: db.Tx, collector: Collector, port: Str) -> LockedTree {
  tree = tx.one<TreeRow>("""
    select * from {Trees.rows()} where terminal_id = {collector.terminal_id} and port = {port}
    for update
    """)
    else fail error.not_found("This terminal has no tree on that port.")

  tree.locked()
}

// The one part of a tree that a collector can change.
pub fn set_boot(edit tx: db.Tx, tree: LockedTree, boot: Int) {
  tx.must_change("update {Trees.rows()} set boot = {boot} where id = {tree.id}")
}

pub type Units {}

Units is tables.Shared {
  name = "unit"
  fixed = ["tree_id", "name"]
}

pub fn units() -> sql.Rows<Units> { Units.rows().read_only() }

pub fn units_of(tree: LockedTree) -> sql.Writable<Units, sql.Everyone> {
  Units.rows().where("tree_id = {tree.id}")
}

pub type Incidents {}

Incidents is tables.Shared {
  name = "incident"
  fixed = ["tree_id", "unit"]
}

pub fn incidents() -> sql.Rows<Incidents> { Incidents.rows().read_only() }

pub fn incidents_of(tree: LockedTree) -> sql.Writable<Incidents, sql.Everyone> {
  Incidents.rows().where("tree_id = {tree.id}")
}

pub type FilledGaps {}
FilledGaps is tables.Shared { name = "filled_gap" }

pub fn filled_gaps(_: LockedTree) -> sql.Writable<FilledGaps, sql.Everyone> { FilledGaps.rows() }

pub type Storms {}

Storms is tables.Shared {
  name = "storm"
  fixed = ["tree_id"]
}

pub fn storms() -> sql.Rows<Storms> { Storms.rows().read_only() }

pub fn storms_of(tree: LockedTree) -> sql.Writable<Storms, sql.Everyone> {
  Storms.rows().where("tree_id = {tree.id}")
}

pub type OlderEvidence {}
OlderEvidence is tables.Shared { name = "older_evidence" }

pub fn older_evidence() -> sql.Rows<OlderEvidence> { OlderEvidence.rows().read_only() }

pub fn older_evidence_for(_: LockedTree) -> sql.Writable<OlderEvidence, sql.Everyone> {
  OlderEvidence.rows()
}

pub type Alerts {}

Alerts is tables.Shared {
  name = "alert"
  fixed = ["tree_id"]
}

pub fn alerts() -> sql.Writable<Alerts, sql.Everyone> { Alerts.rows() }

// The job library has owners take turns, so to it, a mail's owner is its tree.
pub type ByTree {}
pub ByTree is auth.TenantKind { name = "tree" }

pub type TreesAlerts {}

TreesAlerts is tables.OfSecondOwner {
  Table = Alerts
  Owner = ByTree
  owner_column = "tree_id"
}

pub fn due_alerts(is_bulk: Bool) -> owned.Due<TreesAlerts, ByTree> {
  TreesAlerts.whole(Alerts.whole()).due_when("due_at is not null and is_bulk = {is_bulk}")
}

pub type Notes {}
Notes is tables.Shared { name = "note" }

pub Notes is row_ids.Table {
  Key = Int
  fn column() -> row_ids.Column { Notes.whole().ids_in("id") }
}

pub fn notes() -> sql.Writable<Notes, sql.Everyone> { Notes.rows() }

// Records keep a person's name and not their id, since they outlast the account.
pub fn name_of(edit tx: db.Tx, person: Person) -> Text {
  tx.find<members_sql.MemberName>(members_sql.member_names(), person.id)?.name
    else fail error.new(401, "This account has been removed.")
}

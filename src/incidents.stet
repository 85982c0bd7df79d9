// Incidents. Uploads open them and save their recoveries, and staff close them.
import error
import json { Json }
import sql { Row }
import server/db { Page, Tx }
import server/http
import server/owned
import server/row
import server/verbs { Verbs }
import ./access { LockedTree, Person }
import ./delivery
import ./history { Frame, Sequence }
import ./rule { Rule }
import ./watch { Recovery, Span, Spell, Standing }

pub fn add_routes(edit router: http.Router<Text>) {
  router.read("GET /incidents", list_incidents)
  router.query("GET /incidents/:id", show_incident)
  router.change("POST /incidents/:id/close", close)
}

type Status = open | recovered | closed
Status is Json
Status is Row

// The id of an incident's mail. A mail has the id of its first incident, so the column is only set
// in a storm, where incidents share one. The index `incident_by_alert` is on this very expression.
pub const alert_id_sql: Sql = "coalesce(incident.alert_id, incident.id)"

// ## What uploads do

data Progress is Row {
  id: Int,
  status: Status,
  recovered_from: Sequence?,
  recovered_through: Sequence?,
}

// Where a unit stands, given its latest incident.
pub fn standing(edit tx: Tx, latest: Int?) -> Standing {
  id = latest else return :clear
  progress = row.required(tx.find<Progress>(access.incidents(), id))
  match progress.status {
    :open => :rogue
    :closed => :clear
    :recovered => :recovered(Span {
      first: row.required(progress.recovered_from),
      last: row.required(progress.recovered_through),
    })
  }
}

data NewIncident is Json {
  status: Status,
  tripped_from: Sequence,
  tripped_through: Sequence,
  bad_frames: Int,
  worst_frames: List<Frame>,
  recovered_from: Sequence?,
  recovered_through: Sequence?,
  run_numbers: List<Sequence>?,
}

fn NewIncident.new(spell: Spell) -> NewIncident {
  NewIncident {
    status: if spell.recovery is none { :open } else { :recovered },
    tripped_from: spell.trip.span.first,
    tripped_through: spell.trip.span.last,
    bad_frames: spell.trip.bad_frames,
    worst_frames: spell.trip.worst,
    recovered_from: spell.recovery?.run.first,
    recovered_through: spell.recovery?.run.last,
    run_numbers: spell.recovery?.numbers,
  }
}

// Adds an incident for each spell, and returns their ids in order. A unit can have thousands in one
// upload, so they take one statement, and each is written once, as it stands at the upload's end.
pub fn open(edit tx: Tx, tree: LockedTree, unit: Str, spells: [Spell]) -> List<Int> {
  claim if succeeds { result.size == spells.size }

  if spells.is_empty() { return [] }
  (rule, added) = (tree.rule, json.encode(spells.map(spell => NewIncident(spell))))
  ids = tx.execute_all<Int>("""
    insert into {access.incidents_of(tree)} (tree_id, unit, status, opened_at, tolerance_ns, n, m,
      tripped_from, tripped_through, bad_frames, worst_frames,
      recovered_at, recovered_from, recovered_through, run_numbers)
    select {tree.id}::bigint, {unit}::text, added.status, now(),
      {rule.tolerance_ns}::bigint, {rule.n}::bigint, {rule.m}::bigint,
      added.tripped_from, added.tripped_through, added.bad_frames, added.worst_frames,
      case when added.status = 'recovered' then now() end,
      added.recovered_from, added.recovered_through, added.run_numbers
    from jsonb_to_recordset({added}::text::jsonb) as added (
      status text, tripped_from bigint, tripped_through bigint, bad_frames bigint,
      worst_frames jsonb, recovered_from bigint, recovered_through bigint, run_numbers bigint[])
    order by added.tripped_through
    returning id
    """)

  if ids.size != spells.size { panic("an insert returns each row that it adds") }
  ids
}

// For the incidents that this transaction has opened.
pub fn put_in_storm(edit tx: Tx, tree: LockedTree, ids: [Int], storm_id: Int, alert_id: Int) {
  tx.execute("""
    update {access.incidents_of(tree)} set storm_id = {storm_id}, alert_id = {alert_id}
    where id = any({ids})
    """)
}

// Keeps the five worst of these bad frames and those that the incident has.
pub fn add_bad_frames(edit tx: Tx, tree: LockedTree, id: Int, frames: [Frame]) {
  saved = row.required(
    tx.one<json.AsText<List<Frame>>>(
      "select worst_frames from {access.incidents()} where id = {id}"
    )
  )

  worst = watch.worst_of(saved.value + frames)
  if worst == saved.value { return }
  tx.must_change(
    "update {access.incidents_of(tree)} set worst_frames = {json.AsText(worst)} where id = {id}"
  )
}

pub fn save_recovery(edit tx: Tx, tree: LockedTree, id: Int, recovery: Recovery) {
  tx.must_change("""
    update {access.incidents_of(tree)} set status = 'recovered', recovered_at = now(),
      recovered_from = {recovery.run.first}, recovered_through = {recovery.run.last},
      run_numbers = {recovery.numbers}::bigint[]
    where id = {id}
    """)
}

// Saves the numbers of the frames that lie in a recovered incident's run, and returns those that
// hadn't been reported before. A recovery that was saved without its `run_numbers` has no known
// gaps.
pub fn fill_gaps(
  edit tx: Tx,
  tree: LockedTree,
  id: Int,
  run: Span,
  frames: [Frame],
) -> Set<Sequence> {
  numbers = frames.filter(frame => run.covers(frame)).map(frame => frame.sequence)
  if numbers.is_empty() { return Set() }

  Set.of(tx.execute_all<Sequence>("""
    insert into {access.filled_gaps(tree)} (incident_id, sequence)
    select incident.id, number from {access.incidents()}, unnest({numbers}::bigint[]) as number
    where incident.id = {id} and incident.run_numbers is not null
      and number not in (select unnest(run_numbers) from {access.incidents()} where id = {id})
    on conflict do nothing returning sequence
    """))
}

pub fn undo_recovery(edit tx: Tx, tree: LockedTree, id: Int) {
  tx.must_change("""
    update {access.incidents_of(tree)} set status = 'open', recovered_at = null,
      recovered_from = null, recovered_through = null, run_numbers = null
    where id = {id}
    """)

  tx.execute("delete from {access.filled_gaps(tree)} where incident_id = {id}")
}

// ## Closing

// Closing a closed incident changes nothing, so it's safe to retry.
fn close(person: Person, edit tx: Tx, id: Int) {
  // With the tree locked, no upload can undo the recovery before this commits.
  tree_id = error.found(tx.one<Int>("select tree_id from {access.incidents()} where id = {id}"))
  tree = access.lock_tree(edit tx, tree_id)

  match row.required(tx.find<Progress>(access.incidents(), id)).status {
    :open =>
      fail error.conflict("The unit hasn't sent M in-window frames in a row.", code: "still_rogue")
    :closed => {}
    :recovered => _ = close_recovered(edit tx, person, access.incidents_of(tree).where("id = {id}"))
  }
}

// The tree's uploads wait while its incidents are closed, so one request closes only so many.
const max_closed = 100_000

// Closes the oldest of the incidents that have recovered, and returns how many that was.
pub fn close_recovered(
  edit tx: Tx,
  person: Person,
  incidents: sql.Writable<access.Incidents, sql.Everyone>,
) -> Int {
  name = access.name_of(edit tx, person)
  recovered = incidents.where("status = 'recovered'")
  tx.execute_and_count("""
    update {recovered} set status = 'closed', closed_at = now(), closed_by = {name}
    where id <= (
      select max(oldest.id)
      from (select incident.id from {recovered} order by incident.id limit {max_closed}) as oldest)
    """)
}

// ## Reading

// `rule` is as it was at the trip, and `unplugged` is whether the unit is marked now.
pub data Incident {
  id: Int,
  terminal: Text,
  port: Text,
  tree_id: Int,
  storm_id: Int?,
  unit: Text,
  unplugged: Bool,
  status: Status,
  opened_at: Moment,
  rule: Rule,
  tripped_from: Sequence,
  tripped_through: Sequence,
  bad_frames: Int,
  worst_frames: json.AsText<List<Frame>>,
  recovered_at: Moment?,
  recovered_from: Sequence?,
  recovered_through: Sequence?,
  closed_at: Moment?,
  closed_by: Text?,
  mail: delivery.Status,
  mail_tries: Int,
}

Incident is Json { writes_null = true }
Incident is Row

// A join for `unplugged` would upset the planner's estimates, and slow some of the filters.
fn described() -> sql.Rows<Incident> {
  """
    select incident.*, terminal.name as terminal, tree.port,
      alert.status as mail, alert.tries as mail_tries,
      exists (
        select from {access.units()}
        where unit.tree_id = incident.tree_id and unit.name = incident.unit
          and unit.unplugged_at is not null) as unplugged
    from {access.incidents()}
    join {access.alerts()} on alert.id = {alert_id_sql}
    join {access.trees()} on tree.id = incident.tree_id
    join {access.terminals()} on terminal.id = tree.terminal_id
    """
}

pub fn find(edit tx: Tx, id: Int) -> Incident? { tx.find<Incident>(described(), id) }

data Filter is http.Query {
  status: Status? = none,
  tree_id: Int? = none,
  storm_id: Int? = none,
  unit: Text? = none,
  mail: delivery.Status? = none,
  unplugged: Bool? = none,
}

fn list_incidents(_: Person, filter: Filter, paging: owned.Wanted<100>) -> Page<Incident> {
  var rows = described()
  if filter.status is some(status) { rows = rows.where("status = {status}") }
  if filter.tree_id is some(tree_id) { rows = rows.where("tree_id = {tree_id}") }
  if filter.storm_id is some(storm_id) { rows = rows.where("storm_id = {storm_id}") }
  if filter.unit is some(unit) { rows = rows.where("unit = {unit}") }
  if filter.mail is some(mail) { rows = rows.where("mail = {mail}") }
  if filter.unplugged is some(unplugged) { rows = rows.where("unplugged = {unplugged}") }
  db.page<Incident>(rows, "id desc", paging.page())
}

fn show_incident(_: Person, edit tx: Tx, id: Int) -> Incident { error.found(find(edit tx, id)) }

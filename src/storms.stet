// Storms. A rogue unit jams its neighbors, so a tree's incidents that open close together are
// gathered into one.
import error
import format
import json { Json }
import sql { Row }
import server/db { Page, Tx }
import server/http
import server/owned
import server/row
import server/verbs { Verbs }
import ./access { LockedTree, Person }
import ./alerts
import ./incidents
import ./suspects { Suspect }

pub fn add_routes(edit router: http.Router<Text>) {
  router.query("GET /storms", list_storms)
  router.query("GET /storms/:id", show_storm)
  router.change("POST /storms/:id/close", close)
}

// ## Gathering

// How close together a tree's incidents have to open to be one storm. With 0, it has no storms.
pub type StormSeconds = Int where 0 <= it <= 3_600

// A change of `storm_seconds` ends a storm, so one that goes on has always had the tree's.
data Latest is Row { id: Int, newest_opened_at: Moment, was_ended: Bool }

fn Latest.goes_on(self, storm_seconds: Int, now: Moment) -> Bool {
  not @was_ended and now - @newest_opened_at < Duration.from_seconds(storm_seconds)
}

fn find_latest(edit tx: Tx, tree: LockedTree) -> Latest? {
  tx.one<Latest>(
    "select * from {access.storms()} where tree_id = {tree.id} order by id desc limit 1"
  )
}

// Puts the incidents that an upload has opened in a storm, and in one of its mails.
// `older_evidence` has the older ones that it gave a bad frame while they were open.
pub fn gather(edit tx: Tx, tree: LockedTree, opened: [Int], older_evidence: [Int]) {
  // They all go in one mail of one storm.
  claim if succeeds {
    last join_or_begin(_, tree, _) returned storm_id
      and last alerts.share(_, tree, storm_id, _, _) returned alert_id
      and last incidents.put_in_storm(_, tree, opened, storm_id, alert_id) returned _
      and alerts.share.calls.size == 1
  }

  // This is when the transaction began, as each incident's `opened_at` is.
  opened_at = row.required(tx.one<Moment>("select now()"))
  id = join_or_begin(edit tx, tree, opened_at)
  suspects.add_evidence(edit tx, tree, id, older_evidence)
  alert_id = alerts.share(edit tx, tree, id, opened[0], opened_at)
  incidents.put_in_storm(edit tx, tree, opened, id, alert_id)
}

// Returns the id of the storm for incidents that opened at this time.
fn join_or_begin(edit tx: Tx, tree: LockedTree, opened_at: Moment) -> Int {
  storms = access.storms_of(tree)
  if find_latest(edit tx, tree) is some(latest) and latest.goes_on(tree.storm_seconds, opened_at) {
    tx.must_change("update {storms} set newest_opened_at = {opened_at} where id = {latest.id}")
    return latest.id
  }

  row.required(tx.execute_one<Int>("""
    insert into {storms} (tree_id, began_at, newest_opened_at)
    values ({tree.id}, {opened_at}, {opened_at}) returning id
    """))
}

pub fn end_latest(edit tx: Tx, tree: LockedTree) {
  latest = find_latest(edit tx, tree) else return
  tx.must_change("update {access.storms_of(tree)} set was_ended = true where id = {latest.id}")
}

// ## Closing

// `closed` counts just the incidents that this request closed, and `left` the storm's that are
// still recovered.
data Closing is Json { closed: Int, open: Int, left: Int }

fn close(person: Person, edit tx: Tx, id: Int) -> Closing {
  tree_id = error.found(tx.one<Int>("select tree_id from {access.storms()} where id = {id}"))
  tree = access.lock_tree(edit tx, tree_id)
  its_incidents = access.incidents_of(tree).where("storm_id = {id}")
  closed = incidents.close_recovered(edit tx, person, its_incidents)
  counts = count_incidents(edit tx, id)
  Closing { closed, open: counts.open, left: counts.recovered }
}

// ## Reading

data Heading is Json, Row { id: Int, tree_id: Int, terminal: Text, port: Text, began_at: Moment }

fn headings() -> sql.Rows<Heading> {
  """
    select storm.*, terminal.name as terminal, tree.port
    from {access.storms()}
    join {access.trees()} on tree.id = storm.tree_id
    join {access.terminals()} on terminal.id = tree.terminal_id
    """
}

data Counts is Json, Row { open: Int, recovered: Int, closed: Int }

fn count_incidents(edit tx: Tx, id: Int) -> Counts {
  row.required(tx.one<Counts>("""
    select count(*) filter (where status = 'open') as open,
      count(*) filter (where status = 'recovered') as recovered,
      count(*) filter (where status = 'closed') as closed
    from {access.incidents()} where storm_id = {id}
    """))
}

data Storm is Json {
  heading: format.Flat<Heading>,
  counts: format.Flat<Counts>,
  suspects: List<Suspect>,
}

fn describe(edit tx: Tx, heading: Heading) -> Storm {
  Storm {
    heading: format.Flat(heading),
    counts: format.Flat(count_incidents(edit tx, heading.id)),
    suspects: suspects.of_storm(edit tx, heading.id),
  }
}

data Filter is http.Query { tree_id: Int? = none }

fn list_storms(_: Person, edit tx: Tx, filter: Filter, paging: owned.Wanted<100>) -> Page<Storm> {
  var rows = headings()
  if filter.tree_id is some(tree_id) { rows = rows.where("tree_id = {tree_id}") }
  page = tx.page<Heading>(rows, "id desc", paging.page())
  Page { items: page.items.map(heading => describe(edit tx, heading)), next: page.next }
}

fn show_storm(_: Person, edit tx: Tx, id: Int) -> Storm {
  heading = error.found(tx.find<Heading>(headings(), id))
  describe(edit tx, heading)
}

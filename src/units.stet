// What the desk knows of each unit. A unit appears with its first report.
import error
import json { Json }
import sql { Row }
import server/db { Page, Tx }
import server/http
import server/owned
import server/row
import server/verbs { Verbs }
import ./access { LockedTree, Operator, Person }
import ./history { Frame, History }
import ./incidents
import ./names { Name }

pub fn add_routes(edit router: http.Router<Text>) {
  router.query("GET /trees/:id/units", list_units)
  router.read("GET /trees/:id/units/:name*", show_frames)
  router.change("POST /trees/:id/unplug", unplug)
  router.change("DELETE /trees/:id/frames", forget_frames)
}

// ## What uploads do

// What's kept of a unit from one upload to the next.
pub data SavedUnit { history: json.AsText<History>, latest_incident: Int? }
SavedUnit is Row

pub fn SavedUnit.incident(self) -> Int {
  @latest_incident else panic("a unit that isn't clear has an incident")
}

// A unit that has never reported has no frames and no incident.
pub fn load(edit tx: Tx, tree: LockedTree, name: Str) -> SavedUnit {
  tx.one<SavedUnit>("select * from {access.units()} where tree_id = {tree.id} and name = {name}")
    else SavedUnit { history: json.AsText(History()), latest_incident: none }
}

// A new frame shows that the unit is plugged in, so it ends any mark from `unplug`. Nothing else
// does.
pub fn save(edit tx: Tx, tree: LockedTree, name: Str, unit: SavedUnit, has_new_frame: Bool) {
  tx.execute("""
    insert into {access.units_of(tree)} (tree_id, name, history, latest_incident, reported_at)
    values ({tree.id}, {name}, {unit.history}, {unit.latest_incident}, now())
    on conflict (tree_id, name) do update set history = excluded.history,
      latest_incident = excluded.latest_incident,
      reported_at = case when {has_new_frame} then excluded.reported_at else unit.reported_at end,
      unplugged_at = case when {has_new_frame} then null else unit.unplugged_at end,
      unplugged_by = case when {has_new_frame} then null else unit.unplugged_by end
    """)
}

// ## Reading

data ListedUnit { name: Text, reported_at: Moment, unplugged_at: Moment?, unplugged_by: Text? }
ListedUnit is Json { writes_null = true }
ListedUnit is Row

fn list_units(_: Person, edit tx: Tx, id: Int, paging: owned.Wanted<100>) -> Page<ListedUnit> {
  tree = error.found(tx.one<Int>("select id from {access.trees()} where id = {id}"))
  tx.page<ListedUnit>(access.units().where("tree_id = {tree}"), "name", paging.page())
}

data Frames is Json { frames: List<Frame> }

fn show_frames(_: Person, id: Int, name: http.WithSlashes) -> Frames {
  saved = db.one<json.AsText<History>>(
    "select history from {access.units()} where tree_id = {id} and name = {name.text}"
  )

  Frames { frames: error.found(saved).value.frames }
}

// ## Marking as unplugged

data Unplugging is Json { unit: Name }

// `closed` counts just the incidents that this request closed, and `left` the unit's that are still
// recovered.
data Closing is Json { closed: Int, left: Int }

// Marks a unit as unplugged, until `save` is next given a new frame of it. Its open incident stays
// open, as it would if staff tried to close it by hand.
fn unplug(person: Person, edit tx: Tx, id: Int, sent: Unplugging) -> Closing {
  tree = access.lock_tree(edit tx, id)
  name = access.name_of(edit tx, person)

  // `now()` is when this transaction began, and a later upload may have got the lock first.
  marked = tx.execute_and_count("""
    update {access.units_of(tree)}
    set unplugged_at = coalesce(unplugged_at, greatest(now(), reported_at)),
      unplugged_by = coalesce(unplugged_by, {name})
    where name = {sent.unit}
    """)

  if marked == 0 {
    fail error.not_found("That unit has never reported on this tree.")
  }

  its_incidents = access.incidents_of(tree).where("unit = {sent.unit}")
  closed = incidents.close_recovered(edit tx, person, its_incidents)
  left = tx.one<Int>("select count(*) from {its_incidents} where status = 'recovered'")
  Closing { closed, left: row.required(left) }
}

// ## Forgetting

fn forget_frames(_: Operator, edit tx: Tx, id: Int) {
  tree = access.lock_tree(edit tx, id)
  restart_numbering(edit tx, tree, boot: 0)
}

// Forgets the frames of a port that has begun counting again, or its new ones would all be ignored
// as too old. An open incident stays open. Any other is left behind, since its frames' numbers will
// be used again.
pub fn restart_numbering(edit tx: Tx, tree: LockedTree, boot: Int) {
  access.set_boot(edit tx, tree, boot)
  tx.execute("""
    update {access.units_of(tree)} set history = {json.AsText(History())},
      latest_incident = (
        select incident.id from {access.incidents()}
        where incident.id = unit.latest_incident and incident.status = 'open')
    """)
}

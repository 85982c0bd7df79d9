// The mails that are to go, and those that have. Uploads add them here, and sending.stet sends
// them.
import sql { Row }
import server/db { Tx }
import ./access { LockedTree }
import ./delivery { Delivery }

// The row that's saved for one mail, whose id is called `alert_id` elsewhere. That's the id of its
// first incident, which outside a storm is its only one. It only lacks a `tree_id` if it had gone
// before those were saved.
pub data Alert is Row {
  id: Int,
  tree_id: Int?,
  delivery: Delivery,
  is_bulk: Bool = false,
  storm_id: Int? = none,
  first_tried_at: Moment? = none,
}

// An upload's mails after this many are bulk. `sending.run` says why.
const bulk_after = 10

// Gives each of an upload's new incidents a mail of its own, in the transaction that opens them.
pub fn add(edit tx: Tx, tree: LockedTree, incident_ids: [Int]) {
  claim if succeeds {
    last insert_all(_, saved) returned _
      and saved.map(alert => alert.id) == incident_ids
      and every alert in saved {
        alert.tree_id == some(tree.id) and alert.delivery.status is :pending
      }
  }

  delivery = Delivery(Clock.now())
  added = List.filled_by(incident_ids.size, i => {
    Alert { id: incident_ids[i], tree_id: tree.id, delivery, is_bulk: i >= bulk_after }
  })

  insert_all(edit tx, added)
}

// Returns the id of the mail for an upload's new incidents in a storm. It can't be tried until the
// transaction ends, so put them in it before then.
pub fn share(
  edit tx: Tx,
  tree: LockedTree,
  storm_id: Int,
  first_incident: Int,
  opened_at: Moment,
) -> Int {
  // The mail is the storm's latest if that's untried, and only otherwise a new one.
  claim if succeeds {
    last lock_latest(_, storm_id) returned found
      and if found is some(alert) and alert.delivery.tries == 0 {
        result == alert.id and last save(_, alert, _) returned _ and insert never called
      } else {
        insert.calls.size == 1 and last insert(_, added) returned _ and added.id == result
      }
  }

  // Either way it's untried, and is due within `storm_seconds` of the incidents' opening.
  claim before save(_, _, saved) {
    is_due_in_time(saved.delivery, opened_at, tree.storm_seconds)
  }

  claim before insert(_, added) {
    is_due_in_time(added.delivery, opened_at, tree.storm_seconds)
  }

  gap = Duration.from_seconds(tree.storm_seconds)
  latest = lock_latest(edit tx, storm_id)
  if latest is some(alert) {
    var after = copy alert
    if after.delivery.join(opened_at + gap) {
      save(edit tx, alert, after)
      return alert.id
    }
  }

  delivery = Delivery(due_time(latest?.first_tried_at, opened_at, gap))
  insert(edit tx, Alert { id: first_incident, tree_id: tree.id, delivery, storm_id })
  first_incident
}

spec fn is_due_in_time(delivery: Delivery, opened_at: Moment, storm_seconds: Int) -> Bool {
  delivery.tries == 0
    and delivery.due_at is some(due)
    and due <= opened_at + Duration.from_seconds(storm_seconds)
}

// When a storm's new mail is due. The one before it may have been tried after `opened_at`, while
// the upload was being saved, and that mustn't put this one off.
fn due_time(previous_tried_at: Moment?, opened_at: Moment, gap: Duration) -> Moment {
  tried_at = previous_tried_at else return opened_at
  min(tried_at, opened_at) + gap
}

// A mail is only started once the one before it has been tried, so no other can be untried.
fn lock_latest(edit tx: Tx, storm_id: Int) -> Alert? {
  tx.one<Alert>(
    "select * from {access.alerts()} where storm_id = {storm_id} order by id desc limit 1 for update"
  )
}

fn insert(edit tx: Tx, alert: Alert) { tx.insert(access.alerts(), alert) }
fn insert_all(edit tx: Tx, added: [Alert]) { _ = tx.insert_all(access.alerts(), added) }
pub fn lock(edit tx: Tx, id: Int) -> Alert? { tx.find_for_update<Alert>(access.alerts(), id) }
pub fn save(edit tx: Tx, before: Alert, after: Alert) { tx.save(access.alerts(), before, after) }

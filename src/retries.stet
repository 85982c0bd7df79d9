// Staff can have a mail that has failed tried again, by any of its incidents.
import error
import server/db { Tx }
import server/http
import server/row
import server/verbs { Verbs }
import ./access { Person }
import ./alerts
import ./incidents

pub fn add_routes(edit router: http.Router<Text>) {
  router.change("POST /incidents/:id/mail/retry", retry)
}

fn retry(_: Person, edit tx: Tx, id: Int) {
  alert_id = error.found(
    tx.one<Int>("select {incidents.alert_id_sql} from {access.incidents()} where id = {id}")
  )

  alert = row.required(alerts.lock(edit tx, alert_id))
  var after = copy alert
  if not after.delivery.retry(Clock.now()) {
    fail error.conflict("Only a mail that has failed can be tried again.", code: "not_failed")
  }

  alerts.save(edit tx, alert, after)
}

// Sends incidents' mails in the background. delivery.stet says why each goes at most once.
import error
import settings
import smtp
import sql { Row }
import tasks
import server/db { Tx }
import server/http
import server/jobs
import server/jobs_sql
import server/mail
import server/owned
import server/row
import server/verbs { Verbs }
import ./access { LockedTree, Person }
import ./delivery { Delivery, Outcome }
import ./wording { Facts }

pub type Mailer { relay: mail.Relay, sender: smtp.Address }

// SMTP is the relay's HOST:PORT. It has to offer TLS, unless it's on this machine and SMTP_PLAIN is
// true.
pub fn Mailer.from_settings() -> Mailer {
  sender = settings.parsed("MAIL_FROM", smtp.Address.parse, "an email address")
    else fail settings.invalid("MAIL_FROM", "it isn't set")

  var relay = if settings.bool("SMTP_PLAIN") == true {
    mail.relay_plain("SMTP")
  } else {
    mail.relay("SMTP")
  }

  if settings.has("SMTP_LOGIN") { relay = relay.with_login_from_env("SMTP_LOGIN") }
  Mailer { relay, sender }
}

// An alert is one mail. Its id is that of its first incident, which outside a storm is its only
// one. It only lacks a `tree_id` if it had gone before those were saved.
pub data Alert is Row {
  id: Int,
  tree_id: Int?,
  delivery: Delivery,
  is_bulk: Bool = false,
  storm_id: Int? = none,
  first_tried_at: Moment? = none,
}

// An upload's mails after this many are bulk. `run` says why.
const bulk_after = 10

// Gives each of an upload's new incidents a mail of its own, in the transaction that opens them.
pub fn add(edit tx: Tx, tree: LockedTree, incident_ids: [Int]) {
  claim if succeeds {
    last insert_all(_, saved) returned _
      and saved.map(alert => alert.id) == incident_ids
      and every alert in saved {
        alert.tree_id == some(tree.id) and alert.delivery.status is :pending
      }
  }

  delivery = Delivery(Clock.now())
  added = List.filled_by(incident_ids.size, i => {
    Alert { id: incident_ids[i], tree_id: tree.id, delivery, is_bulk: i >= bulk_after }
  })

  insert_all(edit tx, added)
}

// Returns the id of the mail for an upload's new incidents in a storm. It can't be tried until the
// transaction ends, so put them in it before then.
pub fn share(
  edit tx: Tx,
  tree: LockedTree,
  storm_id: Int,
  first_incident: Int,
  opened_at: Moment,
) -> Int {
  // The mail is the storm's latest if that's untried, and only otherwise a new one.
  claim if succeeds {
    last lock_latest(_, storm_id) returned found
      and if found is some(alert) and alert.delivery.tries == 0 {
        result == alert.id and last save(_, alert, _) returned _ and insert never called
      } else {
        insert.calls.size == 1 and last insert(_, added) returned _ and added.id == result
      }
  }

  // Either way it's untried, and is due within `storm_seconds` of the incidents' opening.
  claim before save(_, _, saved) {
    is_due_in_time(saved.delivery, opened_at, tree.storm_seconds)
  }

  claim before insert(_, added) {
    is_due_in_time(added.delivery, opened_at, tree.storm_seconds)
  }

  gap = Duration.from_seconds(tree.storm_seconds)
  latest = lock_latest(edit tx, storm_id)
  if latest is some(alert) {
    var after = copy alert
    if after.delivery.join(opened_at + gap) {
      save(edit tx, alert, after)
      return alert.id
    }
  }

  delivery = Delivery(due_time(latest?.first_tried_at, opened_at, gap))
  insert(edit tx, Alert { id: first_incident, tree_id: tree.id, delivery, storm_id })
  first_incident
}

spec fn is_due_in_time(delivery: Delivery, opened_at: Moment, storm_seconds: Int) -> Bool {
  delivery.tries == 0
    and delivery.due_at is some(due)
    and due <= opened_at + Duration.from_seconds(storm_seconds)
}

// When a storm's new mail is due. The one before it may have been tried after `opened_at`, while
// the upload was being saved, and that mustn't put this one off.
fn due_time(previous_tried_at: Moment?, opened_at: Moment, gap: Duration) -> Moment {
  tried_at = previous_tried_at else return opened_at
  min(tried_at, opened_at) + gap
}

// A mail is only started once the one before it has been tried, so no other can be untried.
fn lock_latest(edit tx: Tx, storm_id: Int) -> Alert? {
  tx.one<Alert>(
    "select * from {access.alerts()} where storm_id = {storm_id} order by id desc limit 1 for update"
  )
}

fn insert(edit tx: Tx, alert: Alert) { tx.insert(access.alerts(), alert) }
fn insert_all(edit tx: Tx, added: [Alert]) { _ = tx.insert_all(access.alerts(), added) }
fn lock(edit tx: Tx, id: Int) -> Alert? { tx.find_for_update<Alert>(access.alerts(), id) }
fn save(edit tx: Tx, before: Alert, after: Alert) { tx.save(access.alerts(), before, after) }

pub fn add_routes(edit router: http.Router<Text>) {
  router.change("POST /incidents/:id/mail/retry", retry)
}

fn retry(_: Person, edit tx: Tx, id: Int) {
  alert_id = error.found(
    tx.one<Int>("select coalesce(alert_id, id) from {access.incidents()} where id = {id}")
  )

  alert = row.required(lock(edit tx, alert_id))
  var after = copy alert
  if not after.delivery.retry(Clock.now()) {
    fail error.conflict("Only a mail that has failed can be tried again.", code: "not_failed")
  }

  save(edit tx, alert, after)
}

type Tree = owned.TenantOf<access.ByTree>

// Trees take turns, so one tree's backlog doesn't hold up another's mail. But the job library finds
// due mails in order, and more slowly than uploads can add them, so the bulk has a line of its own.
pub fn run(mailer: Mailer) {
  _ = tasks.all(
    () => run_line(mailer, "alerts", is_bulk: false),
    () => run_line(mailer, "bulk_alerts", is_bulk: true),
  )
}

fn run_line(mailer: Mailer, name: Literal, is_bulk: Bool) {
  // Outside the bulk, some room is kept from a tree whose mails the relay is slow to take.
  options = jobs.Options {
    max_concurrent: 8,
    max_concurrent_per_owner: if is_bulk { 8 } else { 6 },
    try_timeout: mail.try_timeout,
  }

  jobs_sql.run_due_as_owner(
    name,
    () => access.due_alerts(is_bulk),
    "due_at",
    once_per: "id",
    begin,
    (_: Tree, job: jobs.Job<Try>) => send(mailer, job.value),
    (_, _, _, _) => {},  // `send` has saved the answer.
    options,
  )
}

data Try { alert_id: Int, number: Size, facts: Facts }

// A try that was cut short needs nothing special, since the mark shows how far it got.
fn begin(_: Tree, edit tx: Tx, alert: Alert, _was_cut_short: Bool) -> Try? {
  var after = copy alert
  number = after.delivery.begin_try()
  if number == 1 { after.first_tried_at = Clock.now() }
  save(edit tx, alert, after)
  facts = wording.read_facts(edit tx, alert)
  Try { alert_id: alert.id, number: try number, facts }
}

fn send(mailer: Mailer, current: Try) {
  // The line that completes the mail is only written once this try has committed the mark.
  claim before smtp.Client.end_data(_, _) { mark(current.alert_id, current.number) returned true }

  // Whatever the relay said is committed before this returns, unless that fails as the server is
  // stopping. It can't be left to `run_due`, which drops the answer of a try that has lost its
  // lease.
  claim succeeds and (last end returned _ or last http.is_stopping returned true)
  claim before end(mail_id, number, outcome) {
    last mail.try_send_smtp_if returned heard
      and (mail_id, number, outcome) == (current.alert_id, current.number, outcome_of(heard))
  }

  id = current.alert_id
  message = wording.compose(mailer.sender, current.facts)
  verdict =
    mail.try_send_smtp_if(mailer.relay, "", message, confirm: () => mark(id, current.number))
  if verdict is :give_up(e, _) | :retry(e) | :busy(e) | :outcome_unknown(e) {
    Log.line("try {current.number} to mail incident {id} didn't succeed: {e}")
  }

  // A try is canceled once it can't renew its lease, which is just when its answer has to wait.
  learned = outcome_of(verdict)
  tasks.uncanceled(forever, () => {
    loop {
      return tasks.limit_waits(10s, () => end(id, current.number, learned)) catch e {
        Log.line(
          "the end of try {current.number} to mail incident {id} is waiting to be saved: {e}"
        )
        if http.is_stopping() { return }
        _ = tasks.sleep(1s)
        continue
      }
    }
  })
}

// Confirms that the mail is still unsent, and commits the mark before the mail is completed.
fn mark(id: Int, try_number: Size) -> Bool {
  claim if succeeds and result {
    last lock(_, id) returned some(alert)
      and alert.delivery.status is :pending
      and alert.delivery.tries == try_number
      and last save(_, alert, after) returned _
      and after.delivery.status is :unconfirmed
      and last db.transaction returned _
  }

  db.transaction(tx => {
    alert = row.required(lock(edit tx, id))
    var after = copy alert
    may_complete = after.delivery.mark(try_number)
    save(edit tx, alert, after)
    may_complete
  })
}

fn outcome_of(verdict: error.Verdict<Text>) -> Outcome {
  match verdict {
    :done(_) => :accepted
    :give_up(e, _) => if e.had_no_effect() { :refused } else { :partly_accepted }
    :retry(_) | :busy(_) => :deferred
    :outcome_unknown(_) => :unknown
  }
}

// Commits what a try learned. It's safe to repeat, and however late it is, it can't undo a newer
// try.
fn end(id: Int, try_number: Size, outcome: Outcome) {
  claim if succeeds {
    last lock(_, id) returned some(alert)
      and last Delivery.end_try(_, try_number, outcome, _) returned _
      and last save(_, alert, _) returned _
      and last db.transaction returned _
  }

  db.transaction(tx => {
    alert = row.required(lock(edit tx, id))
    var after = copy alert
    after.delivery.end_try(try_number, outcome, Clock.now())
    save(edit tx, alert, after)
  })
}

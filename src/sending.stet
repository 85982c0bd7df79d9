// Sends the mails that are due, in the background. delivery.stet says why each goes at most once.
import error
import settings
import smtp
import tasks
import server/db { Tx }
import server/http
import server/jobs
import server/jobs_sql
import server/mail
import server/owned
import server/row
import ./access
import ./alerts { Alert }
import ./delivery { Delivery, Outcome }
import ./wording { Facts }

pub type Mailer { relay: mail.Relay, sender: smtp.Address }

// SMTP is the relay's HOST:PORT. It has to offer TLS, unless it's on this machine and SMTP_PLAIN is
// true.
pub fn Mailer.from_settings() -> Mailer {
  sender = settings.parsed("MAIL_FROM", smtp.Address.parse, "an email address")
    else fail settings.invalid("MAIL_FROM", "it isn't set")

  var relay = if settings.bool("SMTP_PLAIN") == true {
    mail.relay_plain("SMTP")
  } else {
    mail.relay("SMTP")
  }

  if settings.has("SMTP_LOGIN") { relay = relay.with_login_from_env("SMTP_LOGIN") }
  Mailer { relay, sender }
}

// ## Finding what's due

// The job library passes this to each step, to say whose turn it is. No step needs it.
type Owner = owned.TenantOf<access.ByTree>

// Trees take turns, so one tree's backlog doesn't hold up another's mail. But the job library finds
// due mails in order, and more slowly than uploads can add them, so the bulk has a queue of its
// own.
pub fn run(mailer: Mailer) {
  _ = tasks.all(
    () => run_queue(mailer, "alerts", is_bulk: false),
    () => run_queue(mailer, "bulk_alerts", is_bulk: true),
  )
}

fn run_queue(mailer: Mailer, name: Literal, is_bulk: Bool) {
  // Outside the bulk, some room is kept from a tree whose mails the relay is slow to take.
  options = jobs.Options {
    max_concurrent: 8,
    max_concurrent_per_owner: if is_bulk { 8 } else { 6 },
    try_timeout: mail.try_timeout,
  }

  jobs_sql.run_due_as_owner(
    name,
    () => access.due_alerts(is_bulk),
    "due_at",
    once_per: "id",
    begin_try,
    (_: Owner, job: jobs.Job<Try>) => send(mailer, job.value),
    (_, _, _, _) => {},  // `send` has saved the answer.
    options,
  )
}

// ## One try

data Try { alert_id: Int, number: Size, facts: Facts }

// A try that was cut short needs nothing special, since the status shows how far it got.
fn begin_try(_: Owner, edit tx: Tx, alert: Alert, _was_cut_short: Bool) -> Try? {
  var after = copy alert
  number = after.delivery.begin_try()
  if number == 1 { after.first_tried_at = Clock.now() }
  alerts.save(edit tx, alert, after)
  facts = wording.read_facts(edit tx, alert)
  Try { alert_id: alert.id, number: try number, facts }
}

fn send(mailer: Mailer, current: Try) {
  // The line that completes the mail is only written once this try has saved it as unconfirmed.
  claim before smtp.Client.end_data(_, _) {
    save_unconfirmed(current.alert_id, current.number) returned true
  }

  // Whatever the relay said is committed before this returns, unless that fails as the server is
  // stopping. It can't be left to `run_due_as_owner`, which drops the answer of a try that has lost
  // its lease.
  claim succeeds and (last end_try returned _ or last http.is_stopping returned true)
  claim before end_try(alert_id, number, outcome) {
    last mail.try_send_smtp_if returned heard
      and (alert_id, number, outcome) == (current.alert_id, current.number, outcome_of(heard))
  }

  message = wording.compose(mailer.sender, current.facts)
  verdict = mail.try_send_smtp_if(mailer.relay, "", message, confirm: () => {
    save_unconfirmed(current.alert_id, current.number)
  })

  log_any_failure(current, verdict)

  // A try is canceled once it can't renew its lease, which is just when its answer has to wait.
  outcome = outcome_of(verdict)
  tasks.uncanceled(forever, () => end_try_when_possible(current.alert_id, current.number, outcome))
}

// Returns whether this try may complete the mail, which it may only if that's still unsent. If so,
// the mail's `unconfirmed` status has been committed.
fn save_unconfirmed(alert_id: Int, try_number: Size) -> Bool {
  claim if succeeds and result {
    last alerts.lock(_, alert_id) returned some(alert)
      and alert.delivery.status is :pending
      and alert.delivery.tries == try_number
      and last alerts.save(_, alert, after) returned _
      and after.delivery.status is :unconfirmed
      and last db.transaction returned _
  }

  db.transaction(tx => {
    alert = row.required(alerts.lock(edit tx, alert_id))
    var after = copy alert
    may_complete = after.delivery.set_unconfirmed(try_number)
    alerts.save(edit tx, alert, after)
    may_complete
  })
}

// The log names a mail by its first incident, which has the same id.
fn log_any_failure(current: Try, verdict: error.Verdict<Text>) {
  if verdict is :give_up(e, _) | :retry(e) | :busy(e) | :outcome_unknown(e) {
    Log.line("try {current.number} to mail incident {current.alert_id} didn't succeed: {e}")
  }
}

fn outcome_of(verdict: error.Verdict<Text>) -> Outcome {
  match verdict {
    :done(_) => :accepted
    :give_up(e, _) => if e.had_no_effect() { :refused } else { :partly_accepted }
    :retry(_) | :busy(_) => :deferred
    :outcome_unknown(_) => :unknown
  }
}

// Waits for the database as long as that takes, and only gives up if the server is stopping.
fn end_try_when_possible(alert_id: Int, try_number: Size, outcome: Outcome) {
  loop {
    return tasks.limit_waits(10s, () => end_try(alert_id, try_number, outcome)) catch e {
      Log.line(
        "the end of try {try_number} to mail incident {alert_id} is waiting to be saved: {e}"
      )
      if http.is_stopping() { return }
      _ = tasks.sleep(1s)
      continue
    }
  }
}

// Commits what a try learned. It's safe to repeat, and however late it is, it can't undo a newer
// try.
fn end_try(alert_id: Int, try_number: Size, outcome: Outcome) {
  claim if succeeds {
    last alerts.lock(_, alert_id) returned some(alert)
      and last Delivery.end_try(_, try_number, outcome, _) returned _
      and last alerts.save(_, alert, _) returned _
      and last db.transaction returned _
  }

  db.transaction(tx => {
    alert = row.required(alerts.lock(edit tx, alert_id))
    var after = copy alert
    after.delivery.end_try(try_number, outcome, Clock.now())
    alerts.save(edit tx, alert, after)
  })
}

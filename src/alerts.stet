// Sends each incident's mail in the background. delivery.stet says why it goes at most once.
import error
import settings
import smtp
import sql { Row }
import server/db { Tx }
import server/http
import server/jobs
import server/jobs_sql
import server/mail
import server/row
import server/verbs { Verbs }
import ./access { Person }
import ./delivery { Delivery, Outcome }
import ./incidents { Incident }

pub type Mailer { relay: mail.Relay, sender: smtp.Address }

// SMTP is the relay's HOST:PORT. It has to offer TLS, unless it's on this machine and SMTP_PLAIN is
// true.
pub fn Mailer.from_settings() -> Mailer {
  sender = settings.parsed("MAIL_FROM", smtp.Address.parse, "an email address")
    else fail settings.invalid("MAIL_FROM", "it isn't set")

  var relay = if settings.bool("SMTP_PLAIN") == true {
    mail.relay_plain("SMTP")
  } else {
    mail.relay("SMTP")
  }

  if settings.has("SMTP_LOGIN") { relay = relay.with_login_from_env("SMTP_LOGIN") }
  Mailer { relay, sender }
}

// An alert's id is its incident's, so an incident can't have two.
data Alert is Row { id: Int, delivery: Delivery }

// Call this in the transaction that opens the incident.
pub fn add(edit tx: Tx, incident_id: Int) {
  tx.insert(access.alerts(), Alert { id: incident_id, delivery: Delivery(Clock.now()) })
}

fn lock(edit tx: Tx, id: Int) -> Alert? { tx.find_for_update<Alert>(access.alerts(), id) }
fn save(edit tx: Tx, before: Alert, after: Alert) { tx.save(access.alerts(), before, after) }

pub fn add_routes(edit router: http.Router<Text>) {
  router.change("POST /incidents/:id/mail/retry", retry)
}

fn retry(_: Person, edit tx: Tx, id: Int) {
  alert = error.found(lock(edit tx, id))
  var after = copy alert
  if not after.delivery.retry(Clock.now()) {
    fail error.conflict("Only a mail that has failed can be tried again.", code: "not_failed")
  }

  save(edit tx, alert, after)
}

pub fn run(mailer: Mailer) {
  jobs_sql.run_due(
    "alerts",
    () => access.alerts().where("due_at is not null"),
    "due_at",
    once_per: "id",
    begin,
    job => send(mailer, job.value),
    end,
    jobs.Options { max_concurrent: 8, try_timeout: mail.try_timeout },
  )
}

data Try { number: Size, incident: Incident, mailing_list: List<Text> }
data Answer { try_number: Size, outcome: Outcome }

// A try that was cut short needs nothing special, since the mark shows how far it got.
fn begin(edit tx: Tx, alert: Alert, _was_cut_short: Bool) -> Try? {
  var after = copy alert
  number = after.delivery.begin_try()
  save(edit tx, alert, after)

  incident = row.required(incidents.find(edit tx, alert.id))
  mailing_list = row.required(
    tx.one<List<Text>>("select mailing_list from {access.trees()} where id = {incident.tree_id}")
  )

  Try { number: try number, incident, mailing_list }
}

fn send(mailer: Mailer, current: Try) -> Answer {
  // The line that completes the mail is only written once this try has committed the mark.
  claim before smtp.Client.end_data(_, _) {
    mark(current.incident.id, current.number) returned true
  }

  claim result.try_number == current.number

  id = current.incident.id
  message = compose(mailer.sender, current.mailing_list, current.incident)
  verdict =
    mail.try_send_smtp_if(mailer.relay, "", message, confirm: () => mark(id, current.number))
  if verdict is :give_up(e, _) | :retry(e) | :busy(e) | :outcome_unknown(e) {
    Log.line("try {current.number} to mail incident {id} didn't succeed: {e}")
  }

  Answer { try_number: current.number, outcome: outcome_of(verdict) }
}

// Confirms that the incident is still unmailed, and commits the mark before the mail is completed.
fn mark(id: Int, try_number: Size) -> Bool {
  claim if succeeds and result {
    last lock(_, id) returned some(alert)
      and alert.delivery.status is :pending
      and alert.delivery.tries == try_number
      and last save(_, alert, after) returned _
      and after.delivery.status is :unconfirmed
      and last db.transaction returned _
  }

  db.transaction(tx => {
    alert = row.required(lock(edit tx, id))
    var after = copy alert
    may_complete = after.delivery.mark(try_number)
    save(edit tx, alert, after)
    may_complete
  })
}

fn outcome_of(verdict: error.Verdict<Text>) -> Outcome {
  match verdict {
    :done(_) => :accepted
    :give_up(e, _) => if e.had_no_effect() { :refused } else { :partly_accepted }
    :retry(_) | :busy(_) => :deferred
    :outcome_unknown(_) => :unknown
  }
}

fn end(edit tx: Tx, found: Alert?, answer: Answer) {
  alert = row.required(found)
  var after = copy alert
  after.delivery.end_try(answer.try_number, answer.outcome, Clock.now())
  save(edit tx, alert, after)
}

fn compose(sender: smtp.Address, mailing_list: [Text], incident: Incident) -> smtp.Mail {
  to = mailing_list.map(listed => {
    address =
      smtp.Address.parse(listed) else panic("a tree's addresses are checked as they're saved")
    smtp.Mailbox { name: "", address }
  })

  worst =
    incident.worst_frames.value.map(frame => "  {frame.offset_ns} ns in frame {frame.sequence}")
  smtp.Mail {
    sender: smtp.Mailbox { name: "Rogue ONU Alert Desk", address: sender },
    to,
    subject: "Rogue ONU {incident.unit} on {incident.terminal} port {incident.port} (incident {incident.id})",
    text: """
      A unit is transmitting outside its window.

      Unit:     {incident.unit}
      Terminal: {incident.terminal}
      Port:     {incident.port}
      Incident: {incident.id}, opened at {incident.opened_at}

      Of its frames from {incident.tripped_from} to {incident.tripped_through}, {incident.bad_frames} were off by more than {incident.rule.tolerance_ns} ns.
      The tree's rule is {incident.rule.n} of the last {incident.rule.m}.

      Worst offsets:
      {worst.join("\n")}

      """,
  }
}

// What the database itself refuses of a mail or an account, whoever sends the statement.
import sql
import server/members
import server/members_sql
import server/scenarios { kill, set_peer }
import server/session
import server/test_db
import ./access
import ./desk { upload_picture, with_desk }

with scenarios

// Stops the server, with incident 1's mail on its first try and in this status.
fn with_mail(status: Str, scene: fn()) {
  with_desk(at => {
    set_peer("smtp", :down, optional: true)
    _ = upload_picture(at.collector, "a", 1, "xx")
    kill()
    expect refusal_of("update {access.alerts()} set status = {status}, tries = 1, tries_left = 7")
      is none
    scene()
  })
}

fn refusal_of(statement: sql.Statement) -> Text? {
  desk.change_rows(statement) catch e { return "{e}" }
  none
}

// A refusal names a rule, but not a constraint.
const a_constraint: Str = "a value is invalid"

fn breaks(rule: Str, statement: sql.Statement) -> Bool {
  refusal_of(statement) is some(refusal) and refusal.contains(rule)
}

test "a mail that has gone can't be given another status, or be deleted" {
  gone = each("sent", "partly_sent")
  with_mail(gone, () => {
    for status in ["pending", "unconfirmed", "sent", "partly_sent", "failed"] {
      expect breaks("sent_mail_is_final", "update {access.alerts()} set status = {status}")
        == (status != gone)
    }

    expect breaks("mail_is_kept", "delete from {access.alerts()} where id = 1")
    expect refusal_of("delete from {desk.incident_rows()} where id = 1") is not none
  })
}

test "a mail that may have gone gets no new try, and no fresh set of them" {
  with_mail("unconfirmed", () => {
    alerts = access.alerts()
    expect breaks("only_pending_mail_is_tried", "update {alerts} set status = 'pending', tries = 2")
    expect breaks(
      "only_failed_mail_is_retried",
      "update {alerts} set status = 'pending', tries_left = 8",
    )

    // Its own try may learn that nobody got it.
    expect refusal_of("update {alerts} set status = 'pending'") is none
  })
}

test "a pending mail can't be stranded, or use a try's number again" {
  with_mail("pending", () => {
    alerts = access.alerts()
    expect breaks(a_constraint, "update {alerts} set due_at = null")
    expect breaks(a_constraint, "update {alerts} set status = 'lost'")
    expect breaks("only_pending_mail_is_tried", "update {alerts} set tries = 0")
  })
}

test "the last admin can't be deleted" {
  with_desk(_ => {
    with db.Pool = db.new_pool(),
        db.Db = test_db.of_scene(),
        session.Sessions = session_sql.in_db() {
      root = members_sql.by_name("root") else panic("the settings name them")
      expect db.transaction(tx => {
        members.remove_account(edit tx, root.id, members.allowed_by_app(), access.accounts)
      }) fails e and "{e}".contains("an_admin_remains")
    }
  })
}

test "a storm's incident can't be moved to another mail, or be left with none" {
  desk.with_storms(at => {
    _ = desk.upload_trips(at.collector, [("a", 130), ("b", 130)])
    kill()
    incidents = desk.incident_rows()
    expect breaks("storm_and_mail_are_fixed", "update {incidents} set alert_id = 2")
    expect breaks(
      "storm_and_mail_are_fixed",
      "update {incidents} set alert_id = null, storm_id = null",
    )
    expect breaks(a_constraint, "update {incidents} set alert_id = null")
  })
}

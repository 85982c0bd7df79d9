// Today's server on a database that an older build wrote.
import sql
import server/db { Schema }
import server/scenarios { TestClient, checkpoint, wait }
import server/test_db
import ./access
import ./database
import ./desk { mail_number, subjects }

with scenarios

// Tree 2 has four incidents. The first one's mail is due a minute into the scene, the second's has
// failed and the third's has gone. The fourth's is left for a test to add.
const old_rows: Sql = `
  insert into terminal (name) values ('olt-1');
  insert into tree (terminal_id, port, tolerance_ns, n, m, mailing_list)
  select 1, port, 100, 1, 1, array['noc@example.com'] from unnest(array['0/1', '0/2']) as port;
  insert into incident (tree_id, unit, status, opened_at, tolerance_ns, n, m, tripped_from,
    tripped_through, bad_frames, worst_frames)
  select 2, unit, 'open', now(), 100, 1, 1, 1, 1, 1, '[{"sequence":1,"offset_ns":500}]'
  from unnest(array['a', 'b', 'c', 'd']) as unit;
  insert into alert values (1, 'pending', 0, 8, now() + interval '61 minutes'),
    (2, 'failed', 8, 0, null), (3, 'sent', 1, 7, null)
  `

// Starts the server on those rows, saved before the migration that has this SQL in it. The scene is
// given the admin.
fn with_database_before(change: Str, scene: fn(TestClient)) {
  steps = database.Migrations.steps
  count = steps.find_where(step => step.statement().with_placeholders().contains(change))
    else panic("no migration makes that change")

  desk.with_server_on(steps[..count], [old_rows], () => scene(desk.logged_in("root")))
}

test "a mail that was queued before there were storms goes as it did" {
  with_database_before("alter table tree add column storm_seconds", root => {
    since = checkpoint()
    expect root.get("/trees/2").int_at("storm_seconds") == 0
    expect root.patch("/trees/2", `{"storm_seconds":60}`).status() == 200
    expect root.get("/incidents?mail=pending").json_at("items.0.storm_id") == "null"
    expect mail_number(1, since, 2m).header("subject")
      == "Rogue ONU a on olt-1 port 0/2 (incident 1)"
    expect root.post("/incidents/2/mail/retry", "").status() == 204
    expect mail_number(2, since).header("subject") == "Rogue ONU b on olt-1 port 0/2 (incident 2)"
  })
}

test "mails from a build that didn't save their trees still go, even one that it adds later" {
  with_database_before("alter table alert add column tree_id", root => {
    since = checkpoint()
    desk.change_rows("""
      insert into {access.alerts()} (id, status, tries, tries_left, due_at)
      values (4, 'pending', 0, 8, now())
      """)

    expect [2, 3].map(id => root.post("/incidents/{id}/mail/retry", "").status()) == [204, 409]
    wait(2m)
    expect root.get("/incidents?mail=sent").int_at("items.size") == 4 and subjects(since).size == 3
    expect test_db.rows("select id from alert where tree_id = 2 order by id")
      == [["1"], ["2"], ["4"]]
  })
}

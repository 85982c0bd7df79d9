// The tables.
import server/api_keys_sql
import server/db
import server/db_rules
import server/idempotency_sql
import server/jobs_sql
import server/members_sql
import server/session_sql

pub type Migrations {}

// At startup the server runs any of these that it hasn't run before. To change a table, add a step
// at the end, and never edit one that has run.
pub Migrations is db.Schema {
  steps = [
    db.app_id("b04459ba1c7455ef"),
    idempotency_sql.create_table,
    members_sql.create_table,
    session_sql.create_table,
    api_keys_sql.create_table,
    db.step(
      "create_terminal",
      "create table terminal (id bigserial primary key, name text not null unique)",
    ),
    db.step(
      "create_tree",
      """
        create table tree (
          id bigserial primary key,
          terminal_id bigint not null references terminal,
          port text not null,
          tolerance_ns bigint not null check (tolerance_ns >= 0),
          n bigint not null,
          m bigint not null,
          mailing_list text[] not null,
          check (1 <= n and n <= m),
          unique (terminal_id, port))
        """,
    ),
    db.step(
      "create_unit",
      """
        create table unit (
          tree_id bigint not null references tree,
          name text not null,
          history text not null,
          reported_at timestamptz not null,
          primary key (tree_id, name))
        """,
    ),
    db.step(
      "create_incident",
      """
        create table incident (
          id bigserial primary key,
          tree_id bigint not null references tree,
          unit text not null,
          status text not null check (status in ('open', 'recovered', 'closed')),
          opened_at timestamptz not null,
          tolerance_ns bigint not null,
          n bigint not null,
          m bigint not null,
          tripped_from bigint not null,
          tripped_through bigint not null,
          bad_frames bigint not null check (bad_frames between n and m),
          worst_frames jsonb not null,
          recovered_at timestamptz,
          recovered_from bigint,
          recovered_through bigint,
          constraint open_until_recovered check (
            num_nulls(recovered_at, recovered_from, recovered_through)
              = case status when 'open' then 3 else 0 end));
        create unique index one_open_incident on incident (tree_id, unit) where status = 'open';
        create index incident_by_status on incident (status, id);
        create index incident_by_tree on incident (tree_id, id);
        create index incident_by_unit on incident (unit, id);
        alter table unit add column latest_incident bigint references incident
        """,
    ),
    db.step(
      "add_incident_closing",
      """
        alter table incident add column closed_at timestamptz, add column closed_by text,
          add constraint closed_by_someone check (
            num_nonnulls(closed_at, closed_by) = case status when 'closed' then 2 else 0 end)
        """,
    ),
    db_rules.on_update("closed_is_final", "incident", "old.status <> 'closed'"),
    db_rules.on_update(
      "closes_after_recovery",
      "incident",
      "new.status <> 'closed' or old.status = 'recovered'",
    ),
    db.step(
      "create_note",
      """
        create table note (
          id bigserial primary key,
          incident_id bigint not null references incident,
          author text not null,
          text text not null,
          written_at timestamptz not null);
        create index note_by_incident on note (incident_id, id)
        """,
    ),
    jobs_sql.create_calls_table,
    db.step(
      "create_alert",
      """
        create table alert (
          id bigint primary key references incident,
          status text not null,
          tries bigint not null,
          tries_left bigint not null,
          due_at timestamptz);
        create index alert_by_due_time on alert (due_at, id) where due_at is not null;
        create index alert_by_status on alert (status, id)
        """,
    ),
    db.step(
      "check_alert",
      """
        alter table alert
          add constraint known_mail_status check (
            status in ('pending', 'unconfirmed', 'sent', 'partly_sent', 'failed')),
          add constraint pending_mail_is_due check (status <> 'pending' or due_at is not null)
        """,
    ),
    db_rules.on_update(
      "sent_mail_is_final",
      "alert",
      "old.status not in ('sent', 'partly_sent') or new.status = old.status",
    ),
    // An unconfirmed mail can go back to pending, since its own try may learn that nobody got it.
    // These keep a new try or a staff retry from doing that.
    db_rules.on_update(
      "only_pending_mail_is_tried",
      "alert",
      "new.tries = old.tries or (new.tries = old.tries + 1 and old.status = 'pending')",
    ),
    db_rules.on_update(
      "only_failed_mail_is_retried",
      "alert",
      "new.tries_left <= old.tries_left or old.status = 'failed'",
    ),
    // Otherwise a mail could be deleted and added afresh. This keeps its incident too.
    db_rules.on_delete("mail_is_kept", "alert", "false"),
    // The numbers that have been reported in a recovery's run: its own M, and any that came later.
    // There's no limit on the later ones, so they have a row each.
    db.step(
      "remember_runs",
      """
        alter table incident add column run_numbers bigint[];
        create table filled_gap (
          incident_id bigint not null references incident,
          sequence bigint not null,
          primary key (incident_id, sequence))
        """,
    ),
    db.step("add_tree_boot", "alter table tree add column boot bigint not null default 0"),
    // An admin's role is 2.
    db_rules.on_delete(
      "an_admin_remains",
      "st_member",
      "old.role <> 2 or exists (select 1 from st_member where role = 2)",
    ),
    db.step(
      "add_tree_storm_seconds",
      """
        alter table tree add column storm_seconds bigint not null default 0
          check (storm_seconds between 0 and 3600)
        """,
    ),
    db.step(
      "create_storm",
      """
        create table storm (
          id bigserial primary key,
          tree_id bigint not null references tree,
          began_at timestamptz not null,
          newest_opened_at timestamptz not null,
          was_ended boolean not null default false);
        create index storm_by_tree on storm (tree_id, id)
        """,
    ),
    db.step(
      "add_incident_storm",
      "alter table incident add column storm_id bigint references storm",
    ),
    db.step(
      "index_incident_by_storm",
      """
        create index concurrently if not exists incident_by_storm on incident (storm_id, id)
        where storm_id is not null
        """,
    ),
    // The incidents that count toward a storm's suspects without being in it.
    db.step(
      "create_older_evidence",
      """
        create table older_evidence (
          storm_id bigint not null references storm,
          incident_id bigint not null references incident,
          primary key (storm_id, incident_id))
        """,
    ),
    db.step(
      "add_alert_storm",
      """
        alter table alert add column storm_id bigint references storm,
          add column first_tried_at timestamptz;
        create index alert_by_storm on alert (storm_id, id) where storm_id is not null;
        create unique index one_untried_mail on alert (storm_id)
          where storm_id is not null and tries = 0
        """,
    ),
    // An incident outside a storm has no `alert_id`, and its mail has its own id. This isn't a
    // foreign key, since checking one would keep the mail's row locked through a long upload.
    db.step(
      "add_incident_alert",
      """
        alter table incident add column alert_id bigint,
          add constraint storms_share_mail check ((alert_id is null) = (storm_id is null))
        """,
    ),
    db.step(
      "index_incident_by_alert",
      """
        create index concurrently if not exists incident_by_alert
        on incident ((coalesce(alert_id, id)))
        """,
    ),
    // Until it has statistics, the planner passes that index over.
    db.step("analyze_incident", "analyze incident"),
    db_rules.on_update(
      "storm_and_mail_are_fixed",
      "incident",
      "old.storm_id is null or (new.storm_id = old.storm_id and new.alert_id = old.alert_id)",
    ),
    db.step(
      "add_unit_unplugging",
      """
        alter table unit add column unplugged_at timestamptz, add column unplugged_by text,
          add constraint unplugged_by_someone check ((unplugged_at is null) = (unplugged_by is null))
        """,
    ),
    db.step(
      "index_unplugged_units",
      """
        create index concurrently if not exists unplugged_units on unit (tree_id, name)
        where unplugged_at is not null
        """,
    ),
    // Until it has statistics, the planner takes nearly every unit to be marked.
    db.step("analyze_unit", "analyze unit"),
    // An older build that's still serving leaves `tree_id` out, so the trigger fills it in.
    db.step(
      "add_alert_tree",
      """
        alter table alert add column tree_id bigint;
        create function fill_alert_tree() returns trigger language plpgsql as $$
          begin
            new.tree_id = (select tree_id from incident where id = new.id);
            return new;
          end $$;
        create trigger fill_alert_tree before insert on alert
          for each row when (new.tree_id is null) execute function fill_alert_tree()
        """,
    ),
    // A mail that has gone is never due again, so the older ones of those are left without a tree.
    db.step(
      "fill_alert_tree",
      """
        update alert set tree_id = (select tree_id from incident where incident.id = alert.id)
        where id = any(array(
          select id from alert
          where tree_id is null and status in ('pending', 'unconfirmed', 'failed') limit 10000))
        """,
    ).repeat_until_done(),
    db.step(
      "add_alert_bulk",
      "alter table alert add column is_bulk boolean not null default false",
    ),
    // The index serves both queues of mail. Its name can't change now that it has shipped.
    db.step(
      "index_alert_by_line",
      """
        create index concurrently if not exists alert_by_line on alert (is_bulk, due_at, id)
        where due_at is not null
        """,
    ),
    db.step("drop_alert_by_due_time", "drop index concurrently if exists alert_by_due_time"),
  ]
}

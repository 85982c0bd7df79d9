// The tables.
import server/api_keys_sql
import server/db
import server/idempotency_sql
import server/members_sql
import server/session_sql

pub type Migrations {}

// At startup the server runs any of these that it hasn't run before. To change a table, add a step
// at the end, and never edit one that has run.
pub Migrations is db.Schema {
  steps = [
    db.app_id("b04459ba1c7455ef"),
    idempotency_sql.create_table,
    members_sql.create_table,
    session_sql.create_table,
    api_keys_sql.create_table,
    db.step(
      "create_terminal",
      "create table terminal (id bigserial primary key, name text not null unique)",
    ),
    db.step(
      "create_tree",
      """
        create table tree (
          id bigserial primary key,
          terminal_id bigint not null references terminal,
          port text not null,
          tolerance_ns bigint not null check (tolerance_ns >= 0),
          n bigint not null,
          m bigint not null,
          mailing_list text[] not null,
          check (1 <= n and n <= m),
          unique (terminal_id, port))
        """,
    ),
    db.step(
      "create_unit",
      """
        create table unit (
          tree_id bigint not null references tree,
          name text not null,
          history text not null,
          reported_at timestamptz not null,
          primary key (tree_id, name))
        """,
    ),
  ]
}

// The database's tables, and the rules that it enforces itself.
import server/db
import server/db_rules
import server/idempotency_sql

pub type Migrations {}

// At startup the server runs any of these that it hasn't run before. To change a table, add a step
// at the end, and never edit one that has run.
pub Migrations is db.Schema {
  steps = [
    db.app_id("651a8b0b7b120c62"),
    idempotency_sql.create_table,
    db.step(
      "create_account",
      """
        create table account (
          id bigserial primary key,
          name text not null,
          role text not null check (role in ('installer', 'engineer', 'reviewer', 'admin')),
          token_hash bytea unique);
        insert into account (name, role) values ('admin', 'admin')
        """,
    ),

    // A plan is one document, since its rules span its floors and cars. It's checked against those
    // whenever it's read.
    db.step(
      "create_building",
      "create table building (id bigserial primary key, name text not null, draft jsonb not null)",
    ),

    // Only one revision waits for review at a time. So nothing can be approved between the one that
    // a reviewer reads and the one that its differences are taken from.
    db.step(
      "create_revision",
      """
        create table revision (
          building_id bigint not null references building,
          number bigint not null,
          plan jsonb not null,
          note text not null,
          status text not null check (status in ('pending', 'approved', 'rejected', 'superseded')),
          engineer_id bigint not null references account,
          submitted_at timestamptz not null default now(),
          reviewer_id bigint references account,
          reviewed_at timestamptz,
          comment text,
          primary key (building_id, number),
          constraint verdict_has_reviewer
            check ((status in ('approved', 'rejected')) = (reviewer_id is not null)),
          constraint reviewed_by_another check (reviewer_id <> engineer_id));
        create unique index one_pending_revision on revision (building_id) where status = 'pending'
        """,
    ),
    db_rules.on_update(
      "revision_is_final",
      "revision",
      """
        old.status = 'pending' and new.plan = old.plan
          and new.building_id = old.building_id and new.number = old.number
        """,
    ),
    db_rules.on_delete("revision_is_kept", "revision", "false"),
  ]
}

// The database's tables, and the rules that it enforces itself.
import server/db
import server/idempotency_sql

pub type Migrations {}

// At startup the server runs any of these that it hasn't run before. To change a table, add a step
// at the end, and never edit one that has run.
pub Migrations is db.Schema {
  steps = [
    db.app_id("651a8b0b7b120c62"),
    idempotency_sql.create_table,
    db.step(
      "create_account",
      """
        create table account (
          id bigserial primary key,
          name text not null,
          role text not null check (role in ('installer', 'engineer', 'reviewer', 'admin')),
          token_hash bytea unique);
        insert into account (name, role) values ('admin', 'admin')
        """,
    ),

    // A plan is one document, since its rules span its floors and cars. It's checked against those
    // whenever it's read.
    db.step(
      "create_building",
      "create table building (id bigserial primary key, name text not null, draft jsonb not null)",
    ),
  ]
}

// The database's tables, and the rules that it enforces itself.
import server/db
import server/db_rules
import server/idempotency_sql

pub type Migrations {}

// At startup the server runs any of these that it hasn't run before. To change a table, add a step
// at the end, and never edit one that has run.
pub Migrations is db.Schema {
  steps = [
    db.app_id("651a8b0b7b120c62"),
    idempotency_sql.create_table,
    db.step(
      "create_account",
      """
        create table account (
          id bigserial primary key,
          name text not null,
          role text not null check (role in ('installer', 'engineer', 'reviewer', 'admin')),
          token_hash bytea unique);
        insert into account (name, role) values ('admin', 'admin')
        """,
    ),

    // A plan is one document, since its rules span its floors and cars. It's checked against those
    // whenever it's read.
    db.step(
      "create_building",
      "create table building (id bigserial primary key, name text not null, draft jsonb not null)",
    ),

    // Only one revision waits for review at a time. So nothing can be approved between the one that
    // a reviewer reads and the one that its differences are taken from.
    db.step(
      "create_revision",
      """
        create table revision (
          building_id bigint not null references building,
          number bigint not null,
          plan jsonb not null,
          note text not null,
          status text not null check (status in ('pending', 'approved', 'rejected', 'superseded')),
          engineer_id bigint not null references account,
          submitted_at timestamptz not null default now(),
          reviewer_id bigint references account,
          reviewed_at timestamptz,
          comment text,
          primary key (building_id, number),
          constraint verdict_has_reviewer
            check ((status in ('approved', 'rejected')) = (reviewer_id is not null)),
          constraint reviewed_by_another check (reviewer_id <> engineer_id));
        create unique index one_pending_revision on revision (building_id) where status = 'pending'
        """,
    ),
    db_rules.on_update(
      "revision_is_final",
      "revision",
      """
        old.status = 'pending' and new.plan = old.plan
          and new.building_id = old.building_id and new.number = old.number
        """,
    ),
    db_rules.on_delete("revision_is_kept", "revision", "false"),

    // The log is the only record of what a controller holds, which is its last row's `held_after`.
    // A null there, or in `held_before`, is an empty controller.
    db.step(
      "create_installation",
      """
        create table installation (
          building_id bigint not null,
          number bigint not null,
          revision bigint not null,
          note text not null,
          installer_id bigint not null references account,
          installed_at timestamptz not null default clock_timestamp(),
          primary key (building_id, number),
          foreign key (building_id, revision) references revision);
        create table installed_car (
          building_id bigint not null,
          number bigint not null,
          position bigint not null,
          car bigint not null,
          held_before bigint,
          held_after bigint,
          primary key (building_id, car, number),
          unique (building_id, number, position),
          foreign key (building_id, number) references installation)
        """,
    ),
    db_rules.on_insert(
      "installation_is_approved",
      "installation",
      """
        exists (
          select 1 from revision
          where building_id = new.building_id and number = new.revision and status = 'approved')
        """,
    ),
    db_rules.on_insert(
      "installed_car_gets_its_revision",
      "installed_car",
      """
        new.held_after is null or new.held_after = (
          select revision from installation
          where building_id = new.building_id and number = new.number)
        """,
    ),
    db_rules.on_insert(
      "installed_car_follows_the_last",
      "installed_car",
      """
        new.held_before is not distinct from (
          select held_after from installed_car
          where building_id = new.building_id and car = new.car and number < new.number
          order by number desc limit 1)
        """,
    ),
    db_rules.on_update("installation_is_final", "installation", "false"),
    db_rules.on_delete("installation_is_kept", "installation", "false"),
    db_rules.on_update("installed_car_is_final", "installed_car", "false"),
    db_rules.on_delete("installed_car_is_kept", "installed_car", "false"),

    // A building's work, as it was counted when `revision` was the latest approved.
    db.step(
      "create_tally",
      """
        create table tally (
          building_id bigint primary key,
          revision bigint not null,
          cars_due bigint not null,
          cars_urgent bigint not null,
          foreign key (building_id, revision) references revision)
        """,
    ),

    // The number of the last report that was counted, or 0. It's null if an older release counted.
    db.step("add_tally_last_report", "alter table tally add column last_report bigint"),
  ]
}

// The tables, and the rules that the database keeps whichever route writes to them.
import server/db
import server/idempotency_sql

pub type Migrations {}

// At startup the server runs any of these that it hasn't run before. To change a table, add a step
// at the end, and never edit one that has run.
pub Migrations is db.Schema {
  steps = [
    // Another app has another id, so neither starts on the other's database. Only change it if you
    // copy this project to begin a new app.
    db.app_id("6dbbc4c37193148f"),
    idempotency_sql.create_table,
    db.step(
      "create_account",
      """
        create table account (
          id bigserial primary key,
          name text not null,
          role text not null,
          token_hash bytea unique);
        insert into account (name, role) values ('admin', 'supervisor')
        """,
    ),
    db.step(
      "create_building",
      "create table building (id bigserial primary key, name text not null unique)",
    ),
    db.step(
      "create_machine",
      """
        create table machine (
          id bigserial primary key,
          building_id bigint not null references building,
          name text not null,
          gas text not null,
          full_charge_g bigint not null check (full_charge_g > 0),
          starts_empty boolean not null,
          unique (building_id, name))
        """,
    ),
    db.step(
      "create_cylinder",
      """
        create table cylinder (
          id bigserial primary key,
          serial text not null unique,
          gas text not null,
          tare_g bigint not null check (tare_g >= 0),
          fill_limit_g bigint not null check (fill_limit_g > 0),
          opening_g bigint not null check (opening_g >= tare_g),
          opened_at timestamptz not null)
        """,
    ),
  ]
}

// The tables. The tests check every statement in the program against them.
import server/db
import server/idempotency_sql

pub type Migrations {}

// At startup the server runs any of these that it hasn't run before. To change a table, add a step
// at the end, and never edit one that has run.
pub Migrations is db.Schema {
  steps = [
    // Another app has another id, so neither starts on the other's database. Only change it if you
    // copy this project to begin a new app.
    db.app_id("f385ef5b10a310ba"),
    idempotency_sql.create_table,
    db.step(
      "create_account",
      """
        create table account (
          id bigserial primary key,
          name text not null unique,
          role text not null check (role in ('grower', 'manager')),
          token_hash bytea unique);
        insert into account (name, role) values ('admin', 'manager')
        """,
    ),
    db.step(
      "create_zone",
      "create table zone (id bigserial primary key, name text not null unique)",
    ),
    db.step(
      "create_crop",
      """
        create table crop (
          id bigserial primary key,
          name text not null unique,
          cm2_per_pot bigint[] not null
            check (cardinality(cm2_per_pot) > 0 and 0 < all (cm2_per_pot)))
        """,
    ),
    db.step(
      "create_bench",
      """
        create table bench (
          id bigserial primary key,
          zone_id bigint not null references zone,
          name text not null,
          area_cm2 bigint not null check (area_cm2 > 0));
        create unique index bench_name on bench (zone_id, name)
        """,
    ),
  ]
}

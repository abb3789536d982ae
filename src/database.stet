// The tables. The tests check every statement in the program against them.
import server/db
import server/db_rules
import server/idempotency_sql

pub type Migrations {}

// At startup the server runs any of these that it hasn't run before. To change a table, add a step
// at the end, and never edit one that has run.
pub Migrations is db.Schema {
  steps = [
    // Another app has another id, so neither starts on the other's database. Only change it if you
    // copy this project to begin a new app.
    db.app_id("f385ef5b10a310ba"),
    idempotency_sql.create_table,
    db.step(
      "create_account",
      """
        create table account (
          id bigserial primary key,
          name text not null unique,
          role text not null check (role in ('grower', 'manager')),
          token_hash bytea unique);
        insert into account (name, role) values ('admin', 'manager')
        """,
    ),
    db.step(
      "create_zone",
      "create table zone (id bigserial primary key, name text not null unique)",
    ),
    db.step(
      "create_crop",
      """
        create table crop (
          id bigserial primary key,
          name text not null unique,
          cm2_per_pot bigint[] not null
            check (cardinality(cm2_per_pot) > 0 and 0 < all (cm2_per_pot)))
        """,
    ),
    db.step(
      "create_bench",
      """
        create table bench (
          id bigserial primary key,
          zone_id bigint not null references zone,
          name text not null,
          area_cm2 bigint not null check (area_cm2 > 0));
        create unique index bench_name on bench (zone_id, name)
        """,
    ),
    // A zone_week is there for each week that a zone has had a reservation in, so that a rule can
    // be stated once for the week's total.
    db.step(
      "create_batch",
      """
        create domain iso_week as text collate "C" check (value ~ '^[0-9]\{4}-W[0-5][0-9]$');
        create table batch (
          id bigserial primary key,
          grower_id bigint not null references account,
          zone_id bigint not null references zone,
          crop_id bigint not null references crop,
          pots bigint not null check (pots > 0),
          start_week iso_week not null,
          last_week iso_week not null check (last_week >= start_week),
          unique (zone_id, id));
        create index batch_by_grower on batch (grower_id, id);
        create table zone_week (
          zone_id bigint not null references zone,
          week iso_week not null,
          primary key (zone_id, week));
        create table reservation (
          batch_id bigint not null,
          zone_id bigint not null,
          week iso_week not null,
          area_cm2 bigint not null check (area_cm2 > 0),
          primary key (batch_id, week),
          foreign key (zone_id, batch_id) references batch (zone_id, id),
          foreign key (zone_id, week) references zone_week);
        create index reservation_by_week on reservation (zone_id, week, area_cm2, batch_id)
        """,
    ),
    // The ledger refuses an overflow first, and names its week. This is for code that forgets to.
    db_rules.always(
      "week_fits_zone",
      "zone_week",
      """
        (select coalesce(sum(area_cm2), 0) from reservation
          where reservation.zone_id = zone_week.zone_id and reservation.week = zone_week.week)
        <= (select coalesce(sum(area_cm2), 0) from bench where bench.zone_id = zone_week.zone_id)
        """,
    ),
    db.step(
      "add_batch_is_cancelled",
      "alter table batch add column is_cancelled boolean not null default false",
    ),
    // A removed bench keeps its row, since it held batches in the weeks before `removed_week`.
    db.step(
      "add_bench_removed_week",
      """
        alter table bench add column removed_week iso_week;
        drop index bench_name;
        create unique index bench_name on bench (zone_id, name) where removed_week is null;
        create index bench_by_zone on bench (zone_id, id)
        """,
    ),
    db_rules.drop("week_fits_zone"),
    db_rules.always(
      "week_fits_its_benches",
      "zone_week",
      """
        (select coalesce(sum(area_cm2), 0) from reservation
          where reservation.zone_id = zone_week.zone_id and reservation.week = zone_week.week)
        <= (select coalesce(sum(area_cm2), 0) from bench
          where bench.zone_id = zone_week.zone_id
            and (bench.removed_week is null or bench.removed_week > zone_week.week))
        """,
    ),
    // A batch has every week from its start to its last, and no other. A cancelled one has given up
    // its last week at least, and what it keeps runs from its start. Older builds keep this too.
    db_rules.always(
      "batch_has_its_weeks",
      "batch",
      """
        (select case
            when count(*) = 0 then batch.is_cancelled
            else min(week) = batch.start_week
              and (max(week) = batch.last_week) <> batch.is_cancelled
              and max(week) <= batch.last_week
              and to_date(max(week), 'IYYY-"W"IW') - to_date(min(week), 'IYYY-"W"IW')
                = 7 * (count(*) - 1)
          end
          from reservation where reservation.batch_id = batch.id)
        """,
    ).ignorable(),
    // An older build lets any manager issue any token, so it mustn't start again.
    db.step(
      "admin_has_no_token",
      """
        update account set token_hash = null where id = 1;
        alter table account add constraint admin_has_no_token check (id <> 1 or token_hash is null)
        """,
    ).block_rollback(),
    // A token from before this step has no issuer. An older build wouldn't record one, or end a
    // token with its issuer's.
    db.step(
      "add_account_token_issued_by",
      """
        alter table account add column token_issued_by bigint references account
          check (token_issued_by is null or token_hash is not null);
        create index account_by_issuer on account (token_issued_by)
        """,
    ).block_rollback(),
    // No token outlasts the revocation of the manager who issued it. Account 1 is ADMIN_TOKEN.
    db_rules.always(
      "token_ends_with_its_issuer",
      "account",
      """
        token_issued_by is null or token_issued_by = 1 or exists (select 1 from account issuer
          where issuer.id = account.token_issued_by and issuer.token_hash is not null)
        """,
    ),
    // A batch's weeks may now be in other zones than its own. An older build's delay would put them
    // all back in that one, so it mustn't start again.
    db.step(
      "let_batches_move",
      """
        alter table reservation drop constraint reservation_zone_id_batch_id_fkey,
          add foreign key (batch_id) references batch;
        create index reservation_by_zone on reservation (zone_id, batch_id)
        """,
    ).block_rollback(),
    db_rules.always(
      "batch_starts_in_its_zone",
      "batch",
      """
        not exists (select 1 from reservation
          where reservation.batch_id = batch.id and reservation.week = batch.start_week
            and reservation.zone_id <> batch.zone_id)
        """,
    ),
    // An older build would count a closed bench's area as free, so it mustn't start again.
    db.step(
      "add_bench_closure",
      """
        alter table bench add column closed_from iso_week, add column closed_to iso_week,
          add constraint closure_has_its_weeks
            check ((closed_from is null) = (closed_to is null) and closed_from <= closed_to);
        create index bench_by_closure on bench (zone_id, closed_to) where closed_to is not null
        """,
    ).block_rollback(),
    db_rules.always(
      "week_fits_its_open_benches",
      "zone_week",
      """
        (select coalesce(sum(area_cm2), 0) from reservation
          where reservation.zone_id = zone_week.zone_id and reservation.week = zone_week.week)
        <= (select coalesce(sum(area_cm2), 0) from bench
          where bench.zone_id = zone_week.zone_id
            and (bench.removed_week is null or bench.removed_week > zone_week.week)
            and (bench.closed_from is null
              or bench.closed_from > zone_week.week or bench.closed_to < zone_week.week))
        """,
    ),
    db_rules.drop("week_fits_its_benches"),
  ]
}

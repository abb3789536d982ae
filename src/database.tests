import sql
import server/scenarios
import server/test_db
import ./helpers {
  admin, all_rows, book, new_crop, new_person, new_zone, post_delay, weeks_of, with_older_database,
  with_server,
}

with scenarios

// Sends a statement straight to the database, as a careless route or another program might.
fn commits(statement: Sql) -> Bool {
  with db.Pool = db.new_pool(), db.Db = test_db.of_scene() {
    _ = db.execute(db.unchecked(statement)) catch _ { return false }
    true
  }
}

// Adds a week to the end of a batch in zone 1, so that only its area could break a rule.
fn can_extend(batch_id: Int, week: Str, area_cm2: Int) -> Bool {
  commits("""
    with longer as (update batch set last_week = {week} where id = {batch_id})
    insert into reservation values ({batch_id}, 1, {week}, {area_cm2})
    """)
}

test "the database itself refuses to overfill a week" {
  with_server(() => {
    (ann, zone, crop) = (new_person("ann"), new_zone("North", [60, 40]), new_crop("Fern", [5]))
    for start in ["2027-W10", "2027-W11"] {
      expect book(ann, zone, crop, 12, start).status() == 201
    }

    before = all_rows()
    expect not commits("update reservation set area_cm2 = 101 where batch_id = 1")
    expect not can_extend(1, "2027-W11", 41)
    expect not can_extend(2, "2027-W12", 101)
    expect not commits("delete from bench where area_cm2 = 60")
    expect not commits("update bench set removed_week = '2027-W11' where area_cm2 = 60")
    expect all_rows() == before

    expect can_extend(1, "2027-W11", 40)
  })
}

// Closes the bench that has an area of 60.
fn can_close(from: Text?, to: Text?) -> Bool {
  commits("update bench set closed_from = {from}, closed_to = {to} where area_cm2 = 60")
}

test "the database itself keeps batches off a closed bench, in just the weeks of its closure" {
  with_server(() => {
    (ann, zone, crop) =
      (new_person("ann"), new_zone("North", [60, 40]), new_crop("Fern", [5, 4, 4, 5]))
    expect book(ann, zone, crop, 10, "2027-W10").status() == 201
    expect not can_close("2027-W09", "2027-W10")
    expect not can_close("2027-W13", "2027-W14")
    expect not can_close("2027-W12", "2027-W11")
    expect not can_close("2027-W20", none) and not can_close(none, "2027-W09")

    expect can_close("2027-W11", "2027-W12")
    for week in ["2027-W11", "2027-W12"] {
      expect not commits("update reservation set area_cm2 = 41 where week = {week}")
    }

    expect commits("update reservation set area_cm2 = 100 where area_cm2 = 50")
  })
}

test "the database itself refuses a batch whose weeks aren't its life" {
  with_server(() => {
    (ann, zone, crop) = (new_person("ann"), new_zone("North", [100]), new_crop("Fern", [1, 2, 5]))
    for start in ["2027-W10", "2027-W11"] { expect book(ann, zone, crop, 1, start).status() == 201 }

    before = all_rows()
    for week in ["2027-W10", "2027-W11", "2027-W12"] {
      expect not commits("delete from reservation where batch_id = 1 and week = {week}")
    }

    expect not commits("delete from reservation where batch_id = 1")
    expect not commits("insert into reservation values (1, 1, '2027-W13', 1)")
    expect not commits("insert into reservation values (2, 1, '2027-W10', 1)")
    expect not commits("update reservation set batch_id = 1 where week = '2027-W13'")
    for week in ["2027-W09", "2027-W11"] {
      expect not commits("update batch set start_week = {week} where id = 1")
    }

    for week in ["2027-W11", "2027-W13"] {
      expect not commits("update batch set last_week = {week} where id = 1")
    }

    expect not commits("""
      insert into batch (grower_id, zone_id, crop_id, pots, start_week, last_week)
      values (2, 1, 1, 1, '2027-W10', '2027-W12')
      """)
    expect all_rows() == before

    expect can_extend(1, "2027-W13", 1)
  })
}

// Marks batch 1 as cancelled, and frees just these weeks.
fn can_cancel(freed: [Text]) -> Bool {
  commits("""
    with cancelled as (update batch set is_cancelled = true where id = 1)
    delete from reservation where batch_id = 1 and week::text = any({freed})
    """)
}

test "the database itself refuses a cancellation that doesn't free the end of a batch" {
  with_server(() => {
    (ann, zone, crop) =
      (new_person("ann"), new_zone("North", [100]), new_crop("Fern", [1, 2, 5, 5]))
    expect book(ann, zone, crop, 1, "2027-W10").status() == 201
    expect not can_cancel([])
    expect not can_cancel(["2027-W12"])
    expect not can_cancel(["2027-W10", "2027-W13"])
    expect not can_cancel(["2027-W11", "2027-W13"])

    expect can_cancel(["2027-W12", "2027-W13"])
    expect not commits("update batch set is_cancelled = false")
    expect not commits("update batch set last_week = '2027-W10'")
  })
}

test "the database itself keeps a batch's start week in its own zone, and each week in just one" {
  with_server(() => {
    (ann, crop) = (new_person("ann"), new_crop("Fern", [1, 2]))
    for name in ["North", "South"] {
      expect book(ann, new_zone(name, [100]), crop, 1, "2027-W10").status() == 201
    }

    expect not commits("update batch set zone_id = 2 where id = 1")
    expect not commits("update reservation set zone_id = 2 where week = '2027-W10'")
    expect not commits("insert into reservation values (1, 2, '2027-W11', 1)")
    expect not commits("insert into reservation values (99, 2, '2027-W11', 1)")
    expect commits("update reservation set zone_id = 2 where week = '2027-W11'")
  })
}

test "the database counts a batch's weeks through a year that has 53" {
  with_server(() => {
    (ann, zone, crop) = (new_person("ann"), new_zone("North", [100]), new_crop("Fern", [1, 2, 5]))
    expect weeks_of(book(ann, zone, crop, 1, "2032-W52")) == "2032-W52=1 2032-W53=2 2033-W01=5"
    expect not commits("delete from reservation where week = '2032-W53'")
  })
}

test "the database itself refuses a token for admin" {
  with_server(() => {
    _ = new_person("meg", "manager")
    expect not commits("update account set token_hash = 'x' where id = 1")
    expect commits("update account set token_hash = 'x' where id = 2")
  })
}

test "the database itself refuses a token that outlasts its issuer's" {
  with_server(() => {
    (meg, _) = (new_person("meg", "manager"), new_person("ann"))
    expect meg.post("/accounts/3/token", "").status() == 201
    expect not commits("update account set token_hash = null, token_issued_by = null where id = 2")
    expect not commits("update account set token_hash = null where id = 3")

    expect commits("update account set token_hash = null, token_issued_by = null")
    expect not commits("update account set token_hash = 'x', token_issued_by = 2 where id = 3")
    expect commits("update account set token_hash = 'x', token_issued_by = 1 where id = 3")
  })
}

// Batches 1 to 3 are as an older build leaves them: whole, cancelled midway, and cancelled before
// the start.
const rows_before_batch_weeks_rule: Sql = """
  insert into zone (name) values ('North');
  insert into bench (zone_id, name, area_cm2) values (1, 'B0', 100);
  insert into crop (name, cm2_per_pot) values ('Fern', array[1, 2]);
  insert into batch (grower_id, zone_id, crop_id, pots, start_week, last_week, is_cancelled)
    select 1, 1, 1, 1, '2027-W08', '2027-W09', n > 1 from generate_series(1, 3) n;
  insert into zone_week values (1, '2027-W08'), (1, '2027-W09');
  insert into reservation values (1, 1, '2027-W08', 1), (1, 1, '2027-W09', 2), (2, 1, '2027-W08', 1)
  """

test "the rule about a batch's weeks is added to a database that has batches" {
  with_older_database(:before_batch_weeks_rule, rows_before_batch_weeks_rule, () => {
    expect not commits("delete from reservation where week = '2027-W09'")
    expect weeks_of(post_delay(admin(), 1, 1)) == "2027-W08=1 2027-W09=2 2027-W10=2"
  })
}

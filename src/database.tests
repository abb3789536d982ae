import sql
import server/scenarios
import server/test_db
import ./helpers { all_rows, book, new_crop, new_person, new_zone, with_server }

with scenarios

// Sends a statement straight to the database, as a careless route or another program might.
fn commits(statement: Sql) -> Bool {
  with db.Pool = db.new_pool(), db.Db = test_db.of_scene() {
    _ = db.execute(db.unchecked(statement)) catch _ { return false }
    true
  }
}

test "the database itself refuses to overfill a week" {
  with_server(() => {
    (ann, zone, crop) = (new_person("ann"), new_zone("North", [60, 40]), new_crop("Fern", [5]))
    for start in ["2027-W10", "2027-W11"] {
      expect book(ann, zone, crop, 12, start).status() == 201
    }

    before = all_rows()
    expect not commits("update reservation set area_cm2 = 101 where batch_id = 1")
    expect not commits("insert into reservation values (1, 1, '2027-W11', 41)")
    expect not commits("insert into reservation values (1, 1, '2027-W12', 101)")
    expect not commits("delete from bench where area_cm2 = 60")
    expect not commits("update bench set removed_week = '2027-W11' where area_cm2 = 60")
    expect all_rows() == before

    expect commits("insert into reservation values (1, 1, '2027-W11', 40)")
  })
}

// Crops, and their spacing schedules.
import error
import json { Json }
import sql { Row }
import server/db { Page, Tx }
import server/http { Created, SignedIn }
import server/row_ids { Id }
import server/verbs { Verbs }
import ./access { Bearer, Crops, Manager, Name, Paging }
import ./space { Schedule }

pub fn add_routes(edit router: http.Router<Bearer>) {
  router.read("GET /crops", list_crops)
  router.read("GET /crops/:id", show_crop)
  router.change("POST /crops", add_crop)
  router.change("PUT /crops/:id/schedule", replace_schedule)
}

pub data Crop is Json, Row { id: Id<Crops>, name: Text, cm2_per_pot: Schedule }

// Returns a crop whose schedule can't be replaced until the transaction ends.
pub fn lock(edit tx: Tx, id: Int) -> Crop {
  claim if succeeds {
    Tx.find_for_update<Crop, Crops, sql.Everyone, Int>(_, _, id) returned some(result)
  }

  tx.find_for_update<Crop>(access.crops_to_lock(), id)
    else fail error.not_found("no crop has that id")
}

fn list_crops(_: SignedIn<Bearer>, paging: Paging) -> Page<Crop> {
  db.page<Crop>(access.crops(), "id", paging.page())
}

fn show_crop(_: SignedIn<Bearer>, id: Int) -> Crop {
  error.found(db.find<Crop>(access.crops(), id))
}

data NewCrop is Json { name: Name, cm2_per_pot: Schedule }

fn add_crop(manager: Manager, edit tx: Tx, new: NewCrop) -> Created<Crop> {
  added = tx.execute_one<Crop>("""
    insert into {access.managed_crops(manager)} (name, cm2_per_pot)
    values ({new.name}, {new.cm2_per_pot}::int8[])
    on conflict (name) do nothing returning *
    """)
  Created(added else fail error.conflict("a crop has that name", code: "name_taken"))
}

data NewSchedule is Json { cm2_per_pot: Schedule }

// Batches keep the areas that they were accepted with, so this can't overfill a zone.
fn replace_schedule(manager: Manager, edit tx: Tx, id: Int, new: NewSchedule) -> Crop {
  error.found(tx.execute_one<Crop>("""
    update {access.managed_crops(manager)} set cm2_per_pot = {new.cm2_per_pot}::int8[] where id = {id}
    returning *
    """))
}

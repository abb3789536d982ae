// Climate zones, which are separately heated areas.
import error
import json { Json }
import sql { Row }
import server/db { Tx }
import server/http { Created }
import server/row_ids { Id }
import server/verbs { Verbs }
import ./access { Manager, Name, Zones }

pub fn add_routes(edit router: http.Router<Text>) { router.change("POST /zones", add_zone) }

data Zone is Json, Row { id: Id<Zones>, name: Text }
data NewZone is Json { name: Name }

fn add_zone(manager: Manager, edit tx: Tx, new: NewZone) -> Created<Zone> {
  added = tx.execute_one<Zone>("""
    insert into {access.managed_zones(manager)} (name) values ({new.name})
    on conflict (name) do nothing returning *
    """)
  Created(added else fail error.conflict("a zone has that name", code: "name_taken"))
}

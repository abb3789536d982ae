// Climate zones, which are separately heated areas.
import error
import json { Json }
import sql { Row }
import server/db { Page, Tx }
import server/http { Created, SignedIn }
import server/row_ids { Id }
import server/verbs { Verbs }
import ./access { Bearer, Manager, Name, Paging, Zones }
import ./calendar { Week }
import ./closures { Closure }
import ./space { Capacity }

pub fn add_routes(edit router: http.Router<Bearer>) {
  router.read("GET /zones", list_zones)
  router.change("POST /zones", add_zone)
}

pub data Zone is Json, Row { id: Id<Zones>, name: Text, capacity_cm2: Int }

// Every zone, with the total area of its benches, closed or not.
pub fn with_capacity() -> sql.Rows<Zone> {
  """
    select zone.id, zone.name, coalesce((
      select sum(bench.area_cm2)::bigint from {access.benches()}
      where bench.zone_id = zone.id), 0) as capacity_cm2
    from {access.zones()}
    """
}

pub fn find(edit tx: Tx, id: Int) -> Zone { error.found(tx.find<Zone>(with_capacity(), id)) }

pub data ClosureRow is Row { id: Int, zone_id: Int, area_cm2: Int, closure: Closure }

// Returns the benches in these zones that are closed in that week or any later one.
pub fn closures(edit tx: Tx, ids: [Int], first: Week) -> List<ClosureRow> {
  tx.all<ClosureRow>("""
    select id, zone_id, area_cm2, closed_from, closed_to from {access.benches()}
    where zone_id = any({ids}) and closed_from is not null and closed_to >= {first}
    """)
}

// Returns its capacity, where `first` is week 0. The closures may include other zones'.
pub fn Zone.capacity(self, closed: [ClosureRow], first: Week) -> Capacity {
  // Each week lacks just the benches of this zone that are closed in it.
  claim every week: Week {
    space.open_area(result, week.weeks_after(first))
      == @capacity_cm2 - closed.sum(row => {
        if row.zone_id == @id.value and row.closure.from <= week <= row.closure.to {
          row.area_cm2
        } else {
          0
        }
      })
  }

  own = closed.filter(row => row.zone_id == @id.value)
  Capacity {
    total: @capacity_cm2,
    closed: own.map(row => row.closure.of_bench(row.id, row.area_cm2, first)),
  }
}

// Returns these locked zones' capacities, by id. Adding a bench takes no lock, so their totals come
// from one statement, which sees them all as they were at one moment.
pub fn capacities(edit tx: Tx, ids: [Int], this_week: Week) -> Map<Int, Capacity> {
  // Each is made from its own zone's row, and the closures that aren't over.
  claim if succeeds {
    any Tx.all<Zone> returned rows {
      any closures(_, read_ids, first) returned benches {
        read_ids == ids and first == this_week and every id, capacity in result {
          any zone in rows {
            zone.id.value == id and capacity == zone.capacity(benches, this_week)
          }
        }
      }
    }
  }

  found = tx.all<Zone>("select * from {with_capacity()} zone where id = any({ids})")
  closed = closures(edit tx, ids, this_week)
  Map.of(found, zone => (zone.id.value, zone.capacity(closed, this_week)))
}

fn list_zones(_: SignedIn<Bearer>, paging: Paging) -> Page<Zone> {
  db.page<Zone>(with_capacity(), "id", paging.page())
}

data NewZone is Json { name: Name }

fn add_zone(manager: Manager, edit tx: Tx, new: NewZone) -> Created<Zone> {
  added = tx.execute_one<Zone>("""
    insert into {access.managed_zones(manager)} (name) values ({new.name})
    on conflict (name) do nothing returning id, name, 0::bigint as capacity_cm2
    """)
  Created(added else fail error.conflict("a zone has that name", code: "name_taken"))
}

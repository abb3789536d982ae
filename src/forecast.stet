// Which weeks are tightest in each zone, and whose batches fill them.
import error
import json { Json }
import sql { Row }
import server/db { Page, PageRequest, Tx }
import server/http { SignedIn }
import server/owned
import server/verbs { Verbs }
import ./access { Bearer, Paging }
import ./calendar { Week }
import ./ledger
import ./space { Capacity }
import ./zones { Zone }

pub fn add_routes(edit router: http.Router<Bearer>) {
  router.query("GET /forecast", show_forecast)
  router.query("GET /zones/:zone_id/weeks/:week/batches", list_holders)
}

// A batch's share of one week.
data Holder is Json, Row {
  batch_id: Int,
  grower_id: Int,
  grower: Text,
  crop: Text,
  pots: Int,
  area_cm2: Int,
}

// Returns the batches that are in a zone in that week, with the largest first.
fn holders(edit tx: Tx, zone_id: Int, week: Week, wanted: PageRequest) -> Page<Holder> {
  rows: sql.Rows<Holder> = """
    select reservation.batch_id, batch.grower_id, account.name as grower, crop.name as crop,
      batch.pots, reservation.area_cm2
    from {access.reservations()}
    join {access.batches()} on batch.id = reservation.batch_id
    join {access.accounts()} on account.id = batch.grower_id
    join {access.crops()} on crop.id = batch.crop_id
    where reservation.zone_id = {zone_id} and reservation.week = {week}
    """
  tx.page<Holder>(rows, "area_cm2 desc, batch_id desc", wanted)
}

fn list_holders(
  _: SignedIn<Bearer>,
  edit tx: Tx,
  zone_id: Int,
  week: Week,
  paging: Paging,
) -> Page<Holder> {
  _ = zones.find(edit tx, zone_id)
  holders(edit tx, zone_id, week, paging.page())
}

type WeeksShown = Int where 1 <= it <= 52

data Question is http.Query {
  zone_id: Int? = none,
  from: Week? = none,
  to: Week? = none,
  top: WeeksShown = 5,
}

// If a week has more batches than this, its page's `next` goes on in `list_holders`.
const holders_shown = 20

data TightWeek is Json {
  week: Week,
  capacity_cm2: Int,
  reserved_cm2: Int,
  free_cm2: Int,
  batches: Page<Holder>,
}

// Whether a week shows the area that's open, reserved and free in it.
spec fn has_its_areas(shown: TightWeek, capacity: Capacity, reserved: [Int], first: Week) -> Bool {
  ahead = shown.week.weeks_after(first)
  shown.reserved_cm2 == (reserved.get(ahead) else 0)
    and shown.capacity_cm2 == space.open_area(capacity, ahead)
    and shown.reserved_cm2 + shown.free_cm2 == shown.capacity_cm2
}

// Returns the zone's week that's `ahead` of `first`, which is week 0 of its capacity and its
// totals.
fn tight_week(
  edit tx: Tx,
  zone_id: Int,
  capacity: Capacity,
  reserved: [Int],
  first: Week,
  ahead: Int,
) -> TightWeek {
  claim if succeeds {
    result.week.weeks_after(first) == ahead and has_its_areas(result, capacity, reserved, first)
  }

  reserved_cm2 = reserved.get(ahead) else 0  // The totals end with the last batch.
  (week, capacity_cm2) = (first.plus(ahead), capacity.open_in(ahead))
  TightWeek {
    week,
    capacity_cm2,
    reserved_cm2,
    free_cm2: capacity_cm2 - reserved_cm2,
    batches: holders(edit tx, zone_id, week, PageRequest { limit: holders_shown }),
  }
}

data ZoneForecast is Json { zone: Zone, tightest_weeks: List<TightWeek> }

fn forecast_of(edit tx: Tx, zone: Zone, first: Week, question: Question) -> ZoneForecast {
  // The weeks shown are the tightest of this zone's totals in the range that was asked about.
  claim if succeeds {
    any ledger.totals(_, whose, from, to) returned reserved {
      whose == :zone(zone.id.value)
        and from == first
        and to == question.to
        and result.zone == zone
        and any zones.closures(_, ids, since) returned closed {
          ids == [zone.id.value]
            and since == first
            and result.tightest_weeks.map(shown => shown.week.weeks_after(first)) == space.tightest(
              zone.capacity(closed, first),
              reserved,
              question.to?.weeks_after(first),
              question.top,
            )
            and every shown in result.tightest_weeks {
              has_its_areas(shown, zone.capacity(closed, first), reserved, first)
            }
        }
    }
  }

  zone_id = zone.id.value
  reserved = ledger.totals(edit tx, :zone(zone_id), first, question.to)
  capacity = zone.capacity(zones.closures(edit tx, [zone_id], first), first)
  last = question.to?.weeks_after(first)

  weeks = space.tightest(capacity, reserved, last, question.top)
  tightest_weeks =
    weeks.map(ahead => tight_week(edit tx, zone_id, capacity, reserved, first, ahead))

  // `tight_week` says this of each week, but the prover needs a step to say it of the whole list.
  prove tightest_weeks.map(shown => shown.week.weeks_after(first)) == weeks
  ZoneForecast { zone, tightest_weeks }
}

fn show_forecast(
  _: SignedIn<Bearer>,
  edit tx: Tx,
  question: Question,
  paging: owned.Wanted<20>,
) -> Page<ZoneForecast> {
  this_week = calendar.this_week()
  first = question.from else this_week
  error.check(first >= this_week, "the week in `from` has passed", code: "week_passed")
  error.check((question.to else first) >= first, "`to` is before the forecast's first week")

  page = match question.zone_id {
    some(id) => Page { items: [zones.find(edit tx, id)], next: none }
    none => tx.page<Zone>(zones.with_capacity(), "id", paging.page())
  }

  Page {
    items: page.items.map(zone => forecast_of(edit tx, zone, first, question)),
    next: page.next,
  }
}

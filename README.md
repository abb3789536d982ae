# Bench space forecast service

An HTTP service on Postgres, where greenhouse growers reserve bench space for crops that spread as they grow. A batch is accepted only if every week of its life fits its zone. NOTES.md has the rules, and the questions that SPEC.md left open.

## Running it
Build it with `stet build`, which writes tmp/main, or with `stet release` to ship it. Set DATABASE_URL to a database on Postgres 14 or later, where it creates its own tables. Any number of copies can share that. It listens on 127.0.0.1:8080, unless you set HOST or PORT, and HOSTS lists any names that it's called by.

    export ADMIN_TOKEN=$(openssl rand -hex 16)
    tmp/main &

ADMIN_TOKEN signs in the first manager. This sets up a zone of 10 m², a crop and a grower, who books it twice:

    as() { curl -s -w '\n' -H "Authorization: Bearer $1" "127.0.0.1:8080$2" "${@:3}"; }
    as $ADMIN_TOKEN /zones --json '{"name": "North"}'
    as $ADMIN_TOKEN /zones/1/benches --json '{"name": "N1", "area_cm2": 100000}'
    as $ADMIN_TOKEN /crops --json '{"name": "Geranium", "cm2_per_pot": [100, 100, 225, 400]}'
    as $ADMIN_TOKEN /accounts --json '{"name": "ann", "role": "grower"}'
    ANN=$(as $ADMIN_TOKEN /accounts/2/token -X POST | cut -d '"' -f 4)

    BATCH='{"zone_id": 1, "crop_id": 1, "pots": 200, "start_week": "'$(date -u +%G-W%V)'"}'
    as $ANN /batches --json "$BATCH"
    as $ANN /batches --json "$BATCH"
    as $ADMIN_TOKEN /batches/1/delay --json '{"weeks": 2}'
    as $ANN '/forecast?top=1'

The second batch would fit for three weeks, but not in its fourth, so it gets a 409 like this:

    {"error":"the zone would overflow in week 2027-W04","code":"zone_full","week":"2027-W04","capacity_cm2":100000,"needed_cm2":160000}

## Routes
Areas are whole square centimeters, and weeks are ISO weeks, such as `2027-W09`. "Anyone" means any grower or manager.

| Route | Who | What it takes, or does |
|-|-|-|
| `POST /batches` | Anyone | Reserves space: `zone_id`, `crop_id`, `pots`, `start_week` |
| `POST /batches/:id/delay` | Manager | Pushes its remaining weeks later: `weeks` |
| `POST /batches/:id/cancel` | Its grower, or a manager | Frees its space from this week on |
| `GET /batches`, `/batches/:id` | Anyone | The list takes `zone_id` and `grower_id`. One batch has its area in each week |
| `GET /forecast` | Anyone | Each zone's `top` tightest weeks (5 by default), with the 20 largest batches in each. `zone_id`, `from` and `to` narrow it |
| `GET /zones/:id/weeks/:week/batches` | Anyone | All of a week's batches, largest first |
| `POST /zones` | Manager | `name` |
| `POST /zones/:id/benches` | Manager | `name`, `area_cm2` |
| `DELETE /zones/:id/benches/:id` | Manager | Removes it, if every batch still fits |
| `POST /crops` | Manager | `name`, and `cm2_per_pot`, which has an area for each week of its age |
| `PUT /crops/:id/schedule` | Manager | `cm2_per_pot` |
| `POST /accounts` | Manager | `name`, and a `role` of `grower` or `manager` |
| `POST`, `DELETE /accounts/:id/token` | Manager | Issues a token in place of the last, or revokes it |
| `GET /zones`, `/zones/:id/benches`, `/crops`, `/crops/:id`, `/accounts` | Anyone | A zone has its `capacity_cm2` |
| `GET /healthz` | No token needed | Says that the server is up |

A list has `items`, and a `next` if there are more, which you pass as `?after=`. Send a write with an `Idempotency-Key` header, and it's safe to send again: it won't book or delay twice.

## What's proved, and what's tested
**Proved,** of the calculations in src/space.stet and src/ledger.stet, for any areas that they're given:
- A new batch needs its pots times its crop's area in each week of its age, and nothing before it starts.
- A delay moves every remaining week by just that much, and keeps this week's area until then.
- The check accepts a batch exactly when each of its weeks fits beside the others, and otherwise finds the first that doesn't.
- The ledger only writes a batch's weeks after those same weeks have passed the check.
- The tightest weeks come in order, and none is left out that's tighter than one that's shown.

**Checked on every commit,** by the database: no week of a zone has more reserved than its benches held, or hold.

**Only tested:** the SQL that feeds those calculations and saves their answers, the calendar, the replies, roles and tokens, that a refusal changes nothing, and that simultaneous changes take turns. The tests include a plain model of a zone, simulated races and crashes, and two real servers on one database.

Changes to one zone take turns, and each adds up that zone's coming weeks. With 5,000 batches of 26 weeks in one zone, a change took about 0.1 s.

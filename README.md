# Bench space forecast service

Potted plants start packed together and are moved apart as they grow, so they need more of a greenhouse's bench space as the weeks pass. This HTTP service lets growers book that space without overfilling any future week, and forecasts which weeks are tightest. It keeps its data in Postgres.

- A **zone** is a separately heated area. Its **benches** add up to the space that it has.
- A crop's **schedule** lists the area that one pot needs in each week of the plants' age.
- A **batch** is one grower's pots of one crop, which start in the same week. It's accepted only if every week of its life fits the zone that it's then in.
- **Managers** enter the zones, benches, crops and accounts, and **growers** book batches. Each person signs in with a token.

Areas are whole square centimeters, and weeks are ISO weeks, such as `2027-W09`. NOTES.md has the rules that must always hold, and the finer points.

## Booking space and reading the forecast
Run these examples in order, from this folder. They need bash, curl 7.82 or later, and GNU date. The first builds the server and, if DATABASE_URL isn't set, starts it on a development database, which is empty the first time. ADMIN_TOKEN signs in the first manager, who is called admin.

    stet build
    export ADMIN_TOKEN=$(openssl rand -hex 16)
    kit/bin/with-database tmp/main &
    until curl -s 127.0.0.1:8080/healthz; do sleep 1; done

    as() { curl -s -w '\n' -H "Authorization: Bearer $1" "127.0.0.1:8080$2" "${@:3}"; }
    week() { date -u -d "+$1 weeks" +%G-W%V; }

The manager adds a zone of 10 m², a crop that lives for four weeks, and a grower:

    as $ADMIN_TOKEN /zones --json '{"name": "North"}'
    as $ADMIN_TOKEN /zones/1/benches --json '{"name": "N1", "area_cm2": 100000}'
    as $ADMIN_TOKEN /crops --json '{"name": "Geranium", "cm2_per_pot": [100, 100, 225, 400]}'
    as $ADMIN_TOKEN /accounts --json '{"name": "ann", "role": "grower"}'
    ANN=$(as $ADMIN_TOKEN /accounts/2/token -X POST | cut -d '"' -f 4)

The grower books 200 pots from this week, and asks for the tightest week:

    BATCH='{"zone_id": 1, "crop_id": 1, "pots": 200, "start_week": "'$(week 0)'"}'
    as $ANN /batches --json "$BATCH"
    as $ANN '/forecast?top=1'

The forecast shows the batch's fourth week, in which it takes 80,000 cm² and leaves 20,000 free. So a second batch like it would fit for three weeks, but not in its fourth:

    as $ANN /batches --json "$BATCH"

That gets a 409 which names the week, and changes nothing:

    {"error":"the zone would overflow in week 2027-W04","code":"zone_full","zone_id":1,"week":"2027-W04","capacity_cm2":100000,"needed_cm2":160000}

## Changing plans
A batch may move between zones, so the second one fits if it goes to another zone in its third week. A manager may delay a batch, or close a bench for some weeks, as long as everything still fits:

    as $ADMIN_TOKEN /zones --json '{"name": "South"}'
    as $ADMIN_TOKEN /zones/2/benches --json '{"name": "S1", "area_cm2": 100000}'
    as $ANN /batches --json '{"zone_id": 1, "crop_id": 1, "pots": 200, "start_week": "'$(week 0)'",
      "moves": [{"week": "'$(week 2)'", "zone_id": 2}]}'
    as $ADMIN_TOKEN /batches/1/delay --json '{"weeks": 2}'
    as $ADMIN_TOKEN /zones/2/benches/2/closure -X PUT --json '{"from": "'$(week 4)'", "to": "'$(week 5)'"}'

**A bench has only one closure at a time,** and a new one replaces the last without warning. But while it's closed this week, a closure that begins later gets a 409 `closure_under_way`. To shorten or extend the one that's under way, send it again from this week.

**A batch keeps the areas that it was booked with.** To give it a corrected schedule, cancel it and book it again, with any moves. If it has started, book it from this week with the plants' age as `age_weeks`, which is 0 in the schedule's first week and doesn't count weeks that a delay added. Look at the forecast first, because a cancellation can't be undone and others can take the space that it frees.

## Routes
"Anyone" means any grower or manager.

| Route | Who | What it takes, or does |
|-|-|-|
| `POST /batches` | Anyone | Books `zone_id`, `crop_id`, `pots` and `start_week`, with an optional `age_weeks`, and any `moves`, each a later `week` and a `zone_id` |
| `GET /forecast` | Anyone | Shows each zone's `top` weeks (5 by default) with the least area free, of those with a batch or a closed bench. Each has its open `capacity_cm2`, its `free_cm2` and its 20 largest batches. `zone_id`, `from` and `to` narrow it |
| `GET /zones/:id/weeks/:week/batches` | Anyone | Lists all of a week's batches, largest first |
| `GET /batches`, `/batches/:id` | Anyone | The list takes `grower_id`, and `zone_id` for those that start there or have any week there. One batch shows its zone and area in each week |
| `POST /batches/:id/move` | Its grower, or a manager | Takes `moves`, which replace where it was going to be from the first one's week on |
| `POST /batches/:id/delay` | Manager | Pushes its remaining weeks later by `weeks`, each with its zone |
| `POST /batches/:id/cancel` | Its grower, or a manager | Frees its space from this week on |
| `POST /zones` | Manager | Takes `name` |
| `POST /zones/:id/benches` | Manager | Takes `name` and `area_cm2` |
| `DELETE /zones/:id/benches/:id` | Manager | Removes it, if every batch still fits |
| `PUT /zones/:id/benches/:id/closure` | Manager | Closes it in the weeks `from` to `to`, both included, if every batch still fits |
| `DELETE /zones/:id/benches/:id/closure` | Manager | Drops its closure, if it has one |
| `POST /crops` | Manager | Takes `name`, and the schedule as `cm2_per_pot` |
| `PUT /crops/:id/schedule` | Manager | Takes `cm2_per_pot` |
| `GET /zones`, `/zones/:id/benches`, `/crops`, `/crops/:id` | Anyone | A zone's `capacity_cm2` counts all of its benches, closed or not. A bench shows its `closure` until that's over |
| `POST /accounts` | Manager | Takes `name`, and a `role` of `grower` or `manager` |
| `POST /accounts/:id/token` | Manager | Issues a token in place of the last. Only ADMIN_TOKEN issues a manager's, and nobody issues admin's |
| `DELETE /accounts/:id/token` | Manager | Revokes anyone's token |
| `GET /accounts` | Anyone | A manager also sees `has_token`, and the issuer's account id as `token_issued_by` |
| `GET /healthz` | No token needed | Says that the server is up |

A list has `items`, and a `next` if there are more, which you pass as `?after=`. A cancellation, a bench's removal and the dropping of a closure take nothing, and answer 400 to any query parameter, or any body but `{}`.

A write that has an `Idempotency-Key` header is safe to send again for a day, after which the key counts as new. **Issuing a token is the exception:** a repeat issues another, and ends the first.

## Running it for real
Build it with `stet release`, and set DATABASE_URL to a database on Postgres 14 or later, where it creates its own tables. Any number of copies can share that. It listens on 127.0.0.1:8080 unless you set HOST or PORT, and HOSTS lists any names that it's called by. It doesn't start if ADMIN_TOKEN is under 16 bytes, begins or ends with a space, or has a control character, such as a newline.

### When someone leaves
Revoke their token. Whoever issues a token has seen it, so revoking a manager also ends every token that they issued. `GET /accounts` then shows who needs a new one.

If they knew ADMIN_TOKEN, change it, and replace the tokens that it issued, which show `token_issued_by` 1. Do the managers first, and revoke each one's token before you issue the new one. Someone with a copy may have issued growers' tokens in that manager's name, and a replacement alone leaves those working.

### Restoring a backup
**A restored backup brings back the tokens that were revoked or replaced since it was made.** Repeat those revocations and replacements straight away.

### Upgrading
Stop every older copy of the server first, since one that's left running may count a closed bench as free, undo a batch's moves, or leave a token working that should have ended. A version from before closures can't start again afterward.

A token from before issuers were recorded shows `has_token` with no `token_issued_by`, and doesn't end with its issuer's. Replace those once, with the managers first, as you would if someone who knew ADMIN_TOKEN had left.

### Speed
Changes take turns if they share a zone or an issued token, and so do bookings of one crop. A change took about 0.1 s in a zone with 5,000 batches of 26 weeks. A list of 521 moves, a closure among 10,000 others, a forecast of 180,000 closed benches, and revoking a manager who had issued 10,000 tokens each took under a second.

## What's proved, and what's tested
`stet prove` checks the proofs, and `stet test --scripts` runs the tests.

**Proved:**
- A booking asks for its pots times the schedule's area for their age, in each week that it has left. A delay pushes each remaining week later with its zone, a move changes no area, and a cancellation leaves nothing from this week on. Nothing else changes what's reserved.
- A batch's weeks are saved only if each fits the area that's open in its zone, beside the other batches. Otherwise the refusal names the first week that would overflow. No batch is refused for lack of space if it fits.
- A bench is removed or closed only if what's reserved still fits. A closure takes just that bench's area in just its weeks, and a new one never opens a bench that's closed this week.
- Each of those changes locks its zones before it reads their space, and is checked and saved in the same transaction.
- A zone's forecast is in order of free area, and leaves out no week in its range that's tighter than one that it shows.
- Every route but the health check needs a token, and none writes until its transaction has run the token check again. Only a manager writes, apart from booking, moving and cancelling. The token route issues a manager's token only to ADMIN_TOKEN, and none for admin.

**Where the proofs stop:**
- They don't see what a SQL statement finds or changes. So they take on trust that a lock makes others wait, that the right rows are read and added up, and that a write puts the right values in the right rows.
- They say what has to be true before a change is saved, and not that every good request is accepted. Nor do they rule out a panic or a failure of the database, which rolls the change back.
- They count weeks by number, and say nothing of dates. They end before a reply becomes JSON.
- That a batch needs area only in zones that were locked is checked on every call. So is that a forecast is given no negative total, and no closed bench without area.

**The database checks on every commit** that no week is overfull, that a batch has one zone and some area in each week of its life until it's cancelled, and that no token outlasts its recorded issuer's revocation.

**Only tested:**
- What each SQL statement does, including that a change leaves past weeks alone, that a refused one leaves nothing behind, and that simultaneous ones take turns.
- That a valid change is accepted, and which error a bad one gets.
- The calendar, the limits, the lists and replies, and a forecast's choice of zones, first week and batches.
- Whose token a request has, who may move or cancel a batch, which tokens a revocation ends, that those save nothing more, and which values of ADMIN_TOKEN the server starts with.

The tests include plain models of the greenhouse and of its tokens, random requests, simulated races and crashes, and two real servers on one database. Each simulated race runs in only some of its possible orders.

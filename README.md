# Bench space forecast service

An HTTP service on Postgres, where greenhouse growers reserve bench space for crops that spread as they grow. A batch may move between zones, and is accepted only if every week of its life fits the zone that it's then in. NOTES.md has the rules.

## Running it
Build it with `stet build`, which writes tmp/main, or with `stet release` to ship it. Set DATABASE_URL to a database on Postgres 14 or later, where it creates its own tables. Any number of copies can share that. It listens on 127.0.0.1:8080, unless you set HOST or PORT, and HOSTS lists any names that it's called by.

    export ADMIN_TOKEN=$(openssl rand -hex 16)
    tmp/main &

ADMIN_TOKEN signs in the first manager. The server doesn't start if it's under 16 bytes, begins or ends with a space, or has a control character, such as a newline.

This sets up a zone of 10 m², a crop and a grower, who books it twice:

    as() { curl -s -w '\n' -H "Authorization: Bearer $1" "127.0.0.1:8080$2" "${@:3}"; }
    as $ADMIN_TOKEN /zones --json '{"name": "North"}'
    as $ADMIN_TOKEN /zones/1/benches --json '{"name": "N1", "area_cm2": 100000}'
    as $ADMIN_TOKEN /crops --json '{"name": "Geranium", "cm2_per_pot": [100, 100, 225, 400]}'
    as $ADMIN_TOKEN /accounts --json '{"name": "ann", "role": "grower"}'
    ANN=$(as $ADMIN_TOKEN /accounts/2/token -X POST | cut -d '"' -f 4)

    BATCH='{"zone_id": 1, "crop_id": 1, "pots": 200, "start_week": "'$(date -u +%G-W%V)'"}'
    as $ANN /batches --json "$BATCH"
    as $ANN /batches --json "$BATCH"
    as $ADMIN_TOKEN /batches/1/delay --json '{"weeks": 2}'
    as $ANN '/forecast?top=1'

The second batch would fit for three weeks, but not in its fourth, so it gets a 409 like this:

    {"error":"the zone would overflow in week 2027-W04","code":"zone_full","zone_id":1,"week":"2027-W04","capacity_cm2":100000,"needed_cm2":160000}

It fits if it moves to another zone in its third week. The last line then puts that move off by a week:

    week() { date -u -d "+$1 weeks" +%G-W%V; }
    as $ADMIN_TOKEN /zones --json '{"name": "South"}'
    as $ADMIN_TOKEN /zones/2/benches --json '{"name": "S1", "area_cm2": 100000}'
    as $ANN /batches --json '{"zone_id": 1, "crop_id": 1, "pots": 200, "start_week": "'$(week 0)'",
      "moves": [{"week": "'$(week 2)'", "zone_id": 2}]}'
    as $ANN /batches/3/move --json '{"moves": [
      {"week": "'$(week 2)'", "zone_id": 1}, {"week": "'$(week 3)'", "zone_id": 2}]}'

A manager can close a bench for some weeks, as long as what's reserved still fits. The first of these gets a 409 `zone_full`, since a batch needs S1 then, and the second is accepted:

    as $ADMIN_TOKEN /zones/2/benches/2/closure -X PUT --json '{"from": "'$(week 3)'", "to": "'$(week 4)'"}'
    as $ADMIN_TOKEN /zones/2/benches/2/closure -X PUT --json '{"from": "'$(week 4)'", "to": "'$(week 5)'"}'

**A bench has only one closure at a time.** While it's closed this week, a closure that begins later gets a 409 `closure_under_way`, so enter the next one once that's over. Any other replaces the one that it had, without warning. So a closure that hasn't begun is lost when you enter another, and one that's under way can be shortened or extended by sending it from this week.

A batch keeps the areas that it was booked with. To give it a corrected schedule, cancel it and book it again. If it has started, book it from this week, and give the plants' age as `age_weeks`, or they're taken to be new. An age is 0 in the schedule's first week, and doesn't count weeks that a delay added. This corrects the 400, and books batch 1 again in South, as plants that are two weeks old. They get 225 and then 450 cm² a pot:

    as $ADMIN_TOKEN /crops/1/schedule -X PUT --json '{"cm2_per_pot": [100, 100, 225, 450]}'
    as $ANN /batches/1/cancel -X POST
    as $ANN /batches --json '{"zone_id": 2, "crop_id": 1, "pots": 200, "start_week": "'$(week 0)'", "age_weeks": 2}'

**Others can take the space between the cancellation and the booking,** and a cancellation can't be undone. The booking is refused if it doesn't fit, so look at the forecast first. Send any moves again too.

**When you upgrade from a version without closures, stop every older copy first.** It would count a closed bench's area as free. If it's from before moves too, its delay would put all of a moved batch's remaining weeks back in the zone that it started in. Those copies can't start again afterward.

## Routes
Areas are whole square centimeters, and weeks are ISO weeks, such as `2027-W09`. "Anyone" means any grower or manager.

| Route | Who | What it takes, or does |
|-|-|-|
| `POST /batches` | Anyone | Reserves space: `zone_id`, `crop_id`, `pots`, `start_week`, the plants' `age_weeks` in that week (0 by default), and any `moves`, each a `week` after its start and a `zone_id` |
| `POST /batches/:id/move` | Its grower, or a manager | `moves`, which replace where it was going to be from the first one's week on |
| `POST /batches/:id/delay` | Manager | Pushes its remaining weeks later, each with its zone: `weeks` |
| `POST /batches/:id/cancel` | Its grower, or a manager | Frees its space from this week on |
| `GET /batches`, `/batches/:id` | Anyone | The list takes `grower_id`, and `zone_id` for those that start there or have any week there. One batch has its zone and area in each week |
| `GET /forecast` | Anyone | Each zone's `top` tightest weeks (5 by default), of those with a batch or a closed bench. Each has the `capacity_cm2` that's open then, the `free_cm2` that's left of it, and its 20 largest batches. `zone_id`, `from` and `to` narrow it |
| `GET /zones/:id/weeks/:week/batches` | Anyone | All of a week's batches, largest first |
| `POST /zones` | Manager | `name` |
| `POST /zones/:id/benches` | Manager | `name`, `area_cm2` |
| `DELETE /zones/:id/benches/:id` | Manager | Removes it, if every batch still fits |
| `PUT /zones/:id/benches/:id/closure` | Manager | Closes it in the weeks `from` to `to`, both included, if every batch still fits. This replaces any closure that it had, but one that's under way is only replaced from this week |
| `DELETE /zones/:id/benches/:id/closure` | Manager | Drops its closure, if it has one |
| `POST /crops` | Manager | `name`, and `cm2_per_pot`, which has an area for each week of its age |
| `PUT /crops/:id/schedule` | Manager | `cm2_per_pot`. Batches that are already reserved keep their areas, until they're cancelled and booked again |
| `POST /accounts` | Manager | `name`, and a `role` of `grower` or `manager` |
| `POST /accounts/:id/token` | Manager | Issues a token in place of the last. Only ADMIN_TOKEN issues a manager's, and nobody issues admin's |
| `DELETE /accounts/:id/token` | Manager | Revokes anyone's token, and with a manager's, every token that they issued |
| `GET /accounts` | Anyone | A manager also sees `has_token`, and while there's one, `token_issued_by`, the issuer's account id |
| `GET /zones`, `/zones/:id/benches`, `/crops`, `/crops/:id` | Anyone | A zone's `capacity_cm2` counts all of its benches, closed or not. A bench has its `closure` until that's over |
| `GET /healthz` | No token needed | Says that the server is up |

A cancellation, a bench's removal and the dropping of a closure are each made whole, and at once. So those three routes answer 400, and change nothing, if they're sent any query parameter, or any body but `{}`.

A list has `items`, and a `next` if there are more, which you pass as `?after=`. Send a write with an `Idempotency-Key` header, and for a day it's safe to send again: it won't book, move or delay twice. After that, the key counts as new.

## When someone leaves
Revoke their token. Whoever issues a token has seen it, so revoking a manager also ends every token that they issued. `GET /accounts` then shows who needs a new one. There are two limits:
- **Replace older tokens once.** A token from before issuers were recorded shows `has_token` with no `token_issued_by`, and ends only when its own account's token is revoked or replaced. When you upgrade, stop every older copy of the server first. Those can't start again afterward.
- **When someone who knew ADMIN_TOKEN leaves, change it, and replace the tokens that it issued,** which show `token_issued_by` 1.

In both cases, do the managers first, and revoke each one's token before you issue the new one. Someone with a copy of it may have issued growers' tokens in that manager's name, and a replacement alone leaves those working.

## What's proved, and what's tested
**Proved,** of the arithmetic, for any areas that it's given:
- A batch that's booked at any age needs its pots times its crop's area for its age, in each week that it has left, and nothing before it starts.
- A delay pushes every remaining week later by just that much, with its zone. The batch keeps this week's zone and area while it waits.
- Moves put each week in the zone of the latest move by then. They change no area, and no week before the first of them.
- A list of moves has valid weeks exactly when they ascend, none has passed, and all are within the weeks allowed for that batch.
- A week's open area is that of its zone's benches, less those that are closed in that week. A closure takes away just its bench's area in just its weeks, and replaces that bench's last closure. Removing a closed bench takes its area only once.
- A closure has valid weeks exactly when `from` hasn't passed, and `to` is neither before it nor more than 520 weeks after this one.
- A batch is found to fit exactly when, in each of its weeks, that week's zone has enough open area for it and the other batches. Otherwise the first week that would overflow is found, with its zone.
- The tightest weeks come in order of free area. No week in the range is left out that's tighter than one that's shown, with or without a batch. Just the weeks that have something reserved or a closed bench are shown, and one of those is left out only if the list is full.

**Proved,** of the steps between a request and its SQL:
- A booking uses the pots, crop, start week, age, zone and moves that were asked for, and locks the crop as it reads the schedule. A move or a delay makes just the change that was asked for, and a cancellation leaves the batch nothing from this week on. Nothing else changes what's reserved, so closing or reopening a bench doesn't.
- Each of those four, and a bench's removal, closure or reopening, locks its zones in order of id. Only then does it read their area, what's reserved in them, and the clock. A move, a delay or a cancellation locks its batch before it reads which zones that's in.
- A batch's weeks are checked and saved in the transaction that locked its zones. If they don't fit, none is saved, and the refusal names the first week that would overflow, with its zone.
- The weeks that are sent to be saved are those that were checked, each once, with its zone and area. None is a past week.
- A bench is removed only if what's reserved in its zone fits without it, in this week and every later one. It's closed only if that fits in the weeks that were asked for.
- If a bench is closed this week, a new closure is saved only if it includes this week.
- A zone's forecast shows the tightest weeks as above, each with the area that's open, reserved and free.
- Every route but the health check needs a token. Every route that writes needs a manager, apart from booking, moving and cancelling.
- No route writes until its transaction has run the token check again. That check lets ADMIN_TOKEN straight through.
- `POST /accounts/:id/token` issues no token for admin, and issues a manager's only to a caller who has ADMIN_TOKEN.

**Where the proofs stop.**
- They don't see what a SQL statement finds or changes. So they take on trust that a lock makes others wait, that the right benches, closures and reservations are read and added up, and that a write puts the right values in the right rows, such as a closure's two weeks.
- They say what has to be true before a change is saved, and not that every good request is accepted. Nor do they rule out a panic or a failure of the database, which rolls the change back.
- They count weeks by number, and say nothing of dates. They end before a reply becomes JSON.
- That a batch needs area only in zones that were locked is checked on every call. So is that a forecast is given no negative total, and no closed bench without area.

**Checked on every commit,** by the database, whichever program makes it:
- No week of a zone has more reserved than the area of the benches that hadn't been removed by then, and aren't closed in it.
- A closure has both of its weeks, and doesn't end before it begins.
- A batch has some area in every week from its `start_week` to its `last_week`, and in no other. A cancelled one keeps only an unbroken run from its start, if anything, and never its last week.
- A batch is in just one zone in each of its weeks, and in its start week that's its `zone_id`.
- admin has no stored token, and no token's recorded issuer is a manager whose own has been revoked.

**Only tested:**
- What each statement does, including that a change leaves past weeks alone, that a refused one leaves nothing behind, and that simultaneous ones take turns.
- That a valid change which fits is accepted.
- Which code a bad age or list of moves gets, and that a booking can't have a move in its start week or outside its life.
- Which code a bad closure gets, when a bench shows one, and that closing or reopening leaves a batch's own row alone.
- That a cancellation, a removal or a reopening refuses whatever it's sent.
- The calendar, the limits, the lists and replies, and a forecast's choice of zones, first week and batches.
- Which values of ADMIN_TOKEN the server starts with.
- Whose token a request has, its role and whether it's ADMIN_TOKEN, that a revoked one saves nothing more, who may move or cancel a batch, and that no reply to a grower depends on someone else's token.
- That the token which is checked again is the caller's own, and that only the token route issues one.
- That a token's issuer is recorded and listed, and that a revocation ends just that person's token and those that they issued, even one that's being issued or used.

The tests include a plain model of two zones and three people, another of who holds which token, random sequences of requests, simulated races and crashes, and two real servers on one database. Each simulated race runs in only some of its possible orders.

Changes that are made with one issued token take turns, and so do reservations of one crop. Changes to one zone take turns too, and each adds up that zone's coming weeks. A change to a batch takes a turn in every zone that the batch has a week in. With 5,000 batches of 26 weeks in one zone, a change took about 0.1 s. A list of 521 moves, each to another empty zone, took about 0.3 s. With 10,000 closed benches in a zone that's booked for 520 weeks, closing another took about 0.9 s. A forecast of 18 zones, each with 10,000 benches that are closed for 520 weeks, took about 0.3 s. Revoking a manager who had issued 10,000 tokens took about 0.6 s.

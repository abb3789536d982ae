# Notes

## Open questions for the owner
None.

## What must always hold
1. No zone is ever promised more bench area in a week than it has, and a change that fits is never refused for lack of space, even when people act at once.
2. A refused change leaves everything as it was, and names the first week that would overflow, with its zone.
3. A batch is accepted on its crop's schedule as it is at that moment. Whatever its age, it reserves its pots times that schedule's area for its age, in each week that it has left.
4. In every week of its life a batch is in exactly one zone, with all the area that it needs. A delay leaves no gap under its plants and loses none of its weeks, and a move changes no area. Neither rewrites the past.
5. A closure takes away just that bench's area, in just its weeks, and closing or reopening a bench changes no batch. A bench that's closed this week opens early only if a manager drops that closure, or sends one from this week.
6. The forecast never leaves out a week in its range that's tighter than one that it shows, with or without a batch.
7. Only a manager delays a batch or changes zones, benches, crops and accounts. No grower moves or cancels another's batch, and nobody gets a manager's token except from ADMIN_TOKEN.
8. A revocation ends just that person's token and those that they're recorded as having issued. Once a revocation or a replacement has been answered, no token that it ended signs in or saves anything, even if it was being issued or used at that moment.

## Other rules
### Batches
- A grower has no quota. A manager may book too, and the batch is then theirs.
- Weeks turn on Monday at 00:00 UTC, wherever the greenhouse is. A batch or a closure may begin this week or later, and has to end within 520 weeks of this one, even after a delay.
- A batch has started from the Monday of its first week, and from then on holds this week's zone and area through a delay. One that hasn't started holds nothing until its new start, whatever its age. A delay can't be taken back, and a batch whose plants never came is cancelled and booked again.
- A booking's `age_weeks` is 0 by default, and has to leave a week of the schedule, or it gets `bad_age`. It isn't kept or shown.
- A move takes the whole batch. A batch's `zone_id` is the zone of its start week.
- A batch that has finished or been cancelled can't be moved, delayed or cancelled. It stays in the lists, with the weeks that it had used. A cancelled one keeps the `zone_id`, `start_week` and `last_week` that were planned.

### Benches and the forecast
- A zone's bench area is one pool, so a batch may span several benches.
- A bench counts as soon as it's added, and stops counting in the week that it's removed, when any closure goes with it. To resize one, add the new one and then remove the old.
- No record is kept of a closure that's replaced or dropped.
- Of two weeks with the same area free, the sooner is the tighter. The forecast leaves out past weeks, and a long closure can fill it. It shows up to 52 weeks a zone, and 20 zones a page.

### Accounts and tokens
- Everyone who's signed in sees every batch, and every account's name and role. No reply tells a grower whether someone else has a token.
- A token is shown once, to the manager who issues it, and only its hash is stored.
- Replacing a manager's token ends only that one. Revoking them ends what they issued with any of their tokens, but not a token that someone else has since issued in its place.
- A revocation waits for any change that's being made with a token that it ends, and leaves everyone's batches in place.
- admin is account 1, and shows `has_token` false. Any token that it had from an older version has ended, and revoking it answers 204 and ends nothing. Asking for admin's token gets 403, and so does asking for any manager's without ADMIN_TOKEN, even your own.
- ADMIN_TOKEN is sent exactly as it's set, with nothing trimmed or decoded. The server also doesn't start if it's over 16,384 bytes, or isn't UTF-8.

### Limits
- A schedule has up to 260 weeks, and may shrink as well as grow. A pot takes up to 100 m², a batch has up to 10,000,000 pots, and a bench has up to 100,000 m².
- Accounts, zones and crops each need a name of their own, as do the benches in a zone. Names have up to 100 characters, and are compared exactly. None of these is renamed, and only a bench is removed.

### A request that's wrong in several ways
- A booking's zones, crop, start week, age and reach are checked in that order, before its moves' weeks.
- A move gets the first of these: 403, 404 for a zone, 409 for a cancelled or finished batch, `week_passed` for any move in the list, `bad_move`, and `zone_full`.
- A closure gets the first of these: 403, 404, `week_passed`, `bad_closure`, `too_far_ahead`, `closure_under_way`, and `zone_full`.
- A route that takes nothing refuses what it's sent once the caller's token and role have been checked, and before anything else. A `?` with no parameter after it counts as nothing, but a body of just spaces doesn't.

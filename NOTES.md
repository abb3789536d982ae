# Notes

## Open questions for the owner
None.

## What must always hold
1. No zone is ever promised more bench area in a week than it has, even when people act at once.
2. A reservation, a move or a delay that fits is never refused for lack of space, even when people act at once.
3. A refused change leaves everything as it was, and names the first week that would overflow, with its zone.
4. In every week of its life a batch is in exactly one zone, with all the area that it needs. A delay leaves no gap under its plants, loses none of its weeks, and doesn't rewrite the past. No move changes an area, or a week that has passed.
5. Only a manager delays a batch or changes zones, benches, crops and accounts. No grower moves or cancels another's batch.
6. The forecast never leaves out a week in its range that's tighter than one that it shows, with or without a batch.
7. Once a token's revocation or replacement has been answered, nothing more is saved with that token, even by a request that had already begun. That includes a token that ends with its issuer's.
8. A batch is accepted on its crop's schedule as it is at that moment, and never on one that has been replaced.
9. Nobody gets a manager's token except from ADMIN_TOKEN.
10. Once a manager's revocation has been answered, no token that they issued signs in or saves anything, even if it was being issued or used at that moment. That leaves out tokens from before issuers were recorded.
11. A revocation ends no token but that person's own and those that they issued.
12. A closure takes away just that bench's area, in just its weeks.
13. Closing or reopening a bench changes no batch.
14. A batch booked at any age reserves its pots times the schedule's area for its age, in each week that it has left.
15. A bench that's closed this week opens early only if a manager drops that closure, or sends one from this week.

## Other rules
- A grower has no quota.
- A manager may reserve too, and the batch is then theirs.
- A zone's bench area is one pool. A batch isn't placed on particular benches, and may span several.
- Weeks turn on Monday at 00:00 UTC, wherever the greenhouse is.
- A batch has started from the Monday of its first week, and from then on holds this week's zone and area through a delay. One that hasn't started holds nothing until its new start. One whose plants never came is cancelled and booked again.
- A booking's `age_weeks` has to leave a week of the schedule, or it gets `bad_age`. The age isn't kept or shown, and the batch is like any other. So if it's delayed before its start week, it holds nothing until its new start.
- A new schedule leaves reserved batches alone. They keep the areas that they were accepted with, even through a delay or a move.
- A batch may start this week or later, and has to end within 520 weeks of this one, even after a delay.
- A batch that has finished or been cancelled can't be moved, delayed or cancelled. It stays in the lists, with the weeks that it had used. A cancelled one keeps the `zone_id`, `start_week` and `last_week` that were planned.
- A move puts the whole batch in one zone, from its week until the next move. A list of moves replaces all that was planned from its first week on, and a delay pushes each remaining week later with its zone.
- A batch's `zone_id` is the zone of its start week. It's listed for that zone, and for any that has one of its `weeks`.
- A move that's wrong in several ways gets the first of these: 403, 404 for a zone, 409 for a cancelled or finished batch, `week_passed` for any move in the list, `bad_move`, and `zone_full`. A booking's zones, crop, start week, age and reach are checked in that order, before its moves' weeks.
- The tightest week is the one with the least of its open area free, and a tie goes to the sooner. The forecast leaves out past weeks, and weeks with neither a batch nor a closed bench. So a long closure can fill the list. It shows up to 52 weeks a zone, and 20 zones a page.
- A bench counts as soon as it's added, and stops counting in the week that it's removed. To resize one, add the new one and then remove the old.
- A closure is refused with `zone_full` if what's reserved wouldn't fit in one of its weeks, as a removal is (rules 1 and 3). The bench then keeps any closure that it had.
- A closure may begin this week or later, and has to end within 520 weeks of this one. To extend one that's under way, send it again from this week. No record is kept of one that's replaced or dropped.
- A closure that's wrong in several ways gets the first of these: 403, 404, `week_passed`, `bad_closure`, `too_far_ahead`, `closure_under_way`, and `zone_full`.
- A cancellation, a removal or a reopening that's sent something gets its 400 once the caller's token and role have been checked, and before any other refusal. A `?` with no parameter after it counts as nothing, but a body of just spaces doesn't.
- A closed bench may be removed, and its closure goes with it.
- A crop's area per pot may shrink as well as grow.
- A schedule has up to 260 weeks, a pot takes up to 100 m², a batch has up to 10,000,000 pots, and a bench has up to 100,000 m².
- Accounts, zones and crops each need a name of their own, as do the benches in a zone. Names have up to 100 characters, and are compared exactly. None of these is renamed, and only a bench is removed.
- Everyone who's signed in sees every batch and every account's name and role.
- A grower who has had a new token from someone else keeps it when the manager who issued their earlier one is revoked.
- Replacing a manager's token ends only that one. Revoking them later ends what they issued with any of their tokens.
- A token from before issuers were recorded ends only when its own account's token is revoked or replaced.
- A revocation waits for any change that's being made with a token that it ends, and leaves everyone's batches in place. ADMIN_TOKEN is only revoked by changing the setting.
- ADMIN_TOKEN is sent exactly as it's set, and nothing in it is trimmed or decoded. The server also doesn't start if it's over 16,384 bytes, isn't UTF-8, or has a control character from outside ASCII, since the library can't sign those in.
- Without ADMIN_TOKEN, a manager who asks for a manager's token gets 403, even for their own account, and the token that it has goes on working.
- Nobody issues a token for admin (403), and any that it had from an older version has ended. Revoking admin's answers 204, and ends nothing.
- In a manager's list of accounts, ADMIN_TOKEN issues as account 1, which itself shows `has_token` false. A token from before issuers were recorded shows no `token_issued_by`.
- A token is shown once, to the manager who issues it, and only its hash is stored. No reply tells a grower whether someone else has one.

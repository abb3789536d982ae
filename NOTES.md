# Notes

## Open questions for the owner
- **Should there be a limit on what one grower reserves?** There's none, so one grower can fill a zone for ten years, until a manager cancels those batches one by one. The alternative is a quota for each grower.
- **What does a delayed batch hold while it waits?** SPEC.md only says that its remaining weeks move later. Plants that are already on a bench don't vanish, so a batch that has started keeps this week's area for the length of the delay. One that hasn't started holds nothing until its new start. A batch counts as started from the Monday of its first week. So if its plants are late in that week, a delay holds space that stands empty, and may be refused for lack of it. The alternative is for the manager to say whether it has been planted.
- **Should a new spacing schedule reach batches that are already reserved?** It doesn't. They keep the areas that they were accepted with, even through a delay. So if a schedule was too small by mistake, the forecast goes on showing too much free area, with no warning, until those batches are cancelled and booked again. The alternative is to plan them again, and refuse a schedule that would overflow.
- **May a manager reserve too?** SPEC.md names only growers, but doesn't forbid it. A manager may, and the batch is then theirs.
- **Is a zone's bench area one pool?** It is. A batch isn't placed on particular benches, and may span several.
- **When does a week turn?** On Monday at 00:00 UTC, wherever the greenhouse is.

## What must always hold
1. No zone is ever promised more bench area in a week than it has, even when people act at once.
2. A reservation or a delay that fits is never refused for lack of space.
3. A refused change leaves everything as it was, and names the first week that would overflow.
4. A batch has the space that it needs in every week of its life. A delay leaves no gap under its plants, loses none of its weeks, and doesn't rewrite the past.
5. Only a manager delays a batch or changes zones, benches, crops and accounts. No grower cancels another's batch.
6. The forecast never leaves out a week that's tighter than one that it shows.
7. Once a token's revocation or replacement has been answered, nothing more is saved with that token, even by a request that had already begun. That includes a token that ends with its issuer's.
8. A batch is accepted on its crop's schedule as it is at that moment, and never on one that has been replaced.
9. Nobody gets a manager's token except from ADMIN_TOKEN.
10. Once a manager's revocation has been answered, no token that they issued signs in or saves anything, even if it was being issued or used at that moment. That leaves out tokens from before issuers were recorded.
11. A revocation ends no token but that person's own and those that they issued.

## Other rules
- A batch may start this week or later, and has to end within 520 weeks of this one, even after a delay.
- A batch that has finished or been cancelled can't be delayed or cancelled. It stays in the lists, with the weeks that it had used. A cancelled one keeps the `start_week` and `last_week` that were planned.
- The tightest week is the one with the least free area, and a tie goes to the sooner. The forecast leaves out past weeks, and weeks with nothing reserved. It shows up to 52 weeks a zone, and 20 zones a page.
- A bench counts as soon as it's added, and stops counting in the week that it's removed. To resize one, add the new one and then remove the old.
- A crop's area per pot may shrink as well as grow.
- A schedule has up to 260 weeks, a pot takes up to 100 m², a batch has up to 10,000,000 pots, and a bench has up to 100,000 m². Nothing limits how many batches a grower has.
- Accounts, zones and crops each need a name of their own, as do the benches in a zone. Names have up to 100 characters, and are compared exactly. None of these is renamed, and only a bench is removed.
- Everyone who's signed in sees every batch and every account's name and role.
- A grower who has had a new token from someone else keeps it when the manager who issued their last one is revoked.
- Replacing a manager's token ends only that one. Revoking them later ends what they issued with any of their tokens.
- A token from before issuers were recorded ends only when its own account's token is revoked or replaced.
- A revocation waits for any change that's being made with a token that it ends, and leaves everyone's batches in place. ADMIN_TOKEN is only revoked by changing the setting, and the server doesn't start if it's under 16 bytes.
- Without ADMIN_TOKEN, a manager who asks for a manager's token gets 403, even for their own account, and the token that it has goes on working.
- Nobody issues a token for admin (403), and any that it had from an older version has ended. Revoking admin's answers 204, and ends nothing.
- In a manager's list of accounts, ADMIN_TOKEN issues as account 1, which itself shows `has_token` false. A token from before issuers were recorded shows no `token_issued_by`.
- A token is shown once, to the manager who issues it, and only its hash is stored. No reply tells a grower whether someone else has one.

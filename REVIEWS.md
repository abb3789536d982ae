# Reviews

## 2027-01-06, at 1ff04d2 (a second look at the same code)
**No bug found.** I looked where the review below didn't. Its questions for the owner are still open.

### For the owner to decide
No rule forbids any of these, but each could hurt a user. I saw each in the running program. Week 0 is this week.

1. **A batch that started before this week can't be "cancelled and booked again",** which is README.md's way to give it a corrected schedule. 200 pots started two weeks ago in a zone of 100,000 cm², on the schedule 100, 100, 225, 400. A manager corrects the 400 to 450, and cancels the batch. Booking it again from its real start gets 400 `week_passed`, and the cancellation can't be undone. Booking it from week 0 gets 201, but as new plants: week 1 reserves 20,000 where they need 90,000, and another grower's 80,000 is then accepted for that week. The only way round is to enter another crop with just the remaining weeks. Should a batch be bookable at its present age, or should README.md warn of this?
2. **A cancellation or a bench's removal ignores what's sent with it.** `POST /batches/:id/cancel` with `{"pots": 50}` gets 200, and cancels all 200 pots. With a `from` of week 2, in the body or the query, it frees weeks 0 and 1 too. `DELETE` of a bench with a `from` of week 10 gets 204, and removes it now. Neither route offers those fields, but a booking answers 400 to one that it doesn't know. Should these too, given item 1?
3. **Restoring a backup brings revoked tokens back.** I dumped the database, revoked a manager (whose token then got 401), and restored the dump. That token then added a zone. Should "When someone leaves" in README.md say to repeat revocations after a restore?
4. **A mistyped delay can't be taken back.** After a delay of 20 that was meant to be 2, one of -18 gets 400. For a batch that started before this week, cancelling leads to item 1. Should a manager be able to shorten a delay?
5. **One stuck zone can hold up all the others.** With zone 1's row locked from outside for 20 s, one grower sent 14 bookings for it. On that server, a booking in zone 2, zone 2's forecast and the revocation of another person's token each waited 18.6 s, until the lock ended. `/healthz` answered 200 at once. Nothing was lost. Should one caller's open requests be limited?
6. **An ADMIN_TOKEN that ends in a newline signs nobody in.** The server starts and is healthy, and the token without its newline gets 401. Should it refuse to start, as it does for a short one?

### What I tried
All but the first were over HTTP, on the built program and Postgres. I put past weeks and bulk rows in by SQL.
- **The turn of a week,** in a scratch test with a simulated clock. A booking, a move, two delays, a cancellation, a closure and a removal were each sent on Sunday, and got their zone's lock on Monday. Each went by the new week, and the delays and the cancellation kept the old one.
- **Forecasts during changes:** 14,800 of them on two servers, while batches were booked, delayed and cancelled, and benches were added, closed and removed. In each, every week's batches added up to its total, and no free area was negative.
- **Losing the database's connections,** 32 times during that load. The 332 requests that got 503 were sent again with their keys, and no booking or delay was lost or made twice.
- **A frozen server** with 20 bookings under way. The other's booking in that zone waited up to 12 s, and was accepted.
- **Keys:** 30 rounds of one booking sent 12 times at once to two servers, which all got the same reply. Also empty and very long keys, and repeats after a revocation, a new token and a bench's removal.
- **Years of use:** 62,400 batches over six years in 20 zones. Each kind of change to a batch or a bench took under 0.1 s, and the largest forecast took under 2 s, even with 20,000 closed benches.
- **The upgrade from the first version** (738ddd7), with three copies starting at once. Its 200 batches were unchanged, and those that weren't cancelled could be moved and delayed.
- **A dump and a restore.** The forecast and the lists of batches and accounts were the same, and the database still refused an overfull week.
- **Input:** odd numbers, repeated and unknown fields, a NUL and half a surrogate in names, huge years, other spellings of admin's id in a path, and eight forms of ADMIN_TOKEN.
- **Pages** of batches by zone and by grower, and of the forecast, at four sizes. README.md's examples also gave what it says.

## 2027-01-06, at 5eb92e9 (after bench closures)
**No bug found.**

### For the owner to decide
The ticket, README.md or NOTES.md allows each of these, but it could hurt a user. I saw each in the running program. Week 0 is this week.

1. **Planning a bench's next closure reopens it now.** A zone's only bench is closed in weeks 0 to 3, and a booking from week 0 gets 409. A manager then closes it in weeks 30 to 31, and gets 200 with no word of the closure that this ended. The same booking now gets 201, on a bench that's under repair, and putting the first closure back gets 409. The ticket asks for one closure a bench. Should one that's under way be replaced without warning?
2. **The forecast doesn't show a closed week that has nothing reserved** (the open question in NOTES.md). A zone has a batch in weeks 1 to 4, and all of its benches are closed in weeks 6 and 7. Even with `top=52`, its tightest week is given as week 4, with 60,000 cm² free. A forecast of just weeks 6 and 7 is empty, as it is for weeks that are wholly free, yet one pot in week 6 gets 409. Should those weeks be shown? If not, rule 6 in NOTES.md should say that it's only about weeks with a batch.
3. **Correcting a crop's schedule doesn't reach its reserved batches.** 900 pots at 100 cm² are booked in a zone of 100,000. A manager corrects the crop to 400 cm², so those pots really need 360,000. Nothing says so, and 25 more pots are accepted for that week. Should the manager be told which batches are on the old schedule?
4. **Some tokens outlast the person who saw them.** After ADMIN_TOKEN is changed, a manager's token that it issued still writes. Replacing a manager's token leaves the growers' tokens that they issued. A token with no recorded issuer survives its issuer's revocation. README.md gives steps for all three, which have to be followed by hand.
5. **A request that's repeated after a day books twice.** With its `Idempotency-Key` aged by 25 hours in the database, the same booking made a second batch.
6. **An older copy that's left running through the upgrade shows closed area as free.** It forecast 1,100 cm² free where there were 100. Its booking of that area got 500 and saved nothing, so the zone wasn't overfilled.

### What I tried
All of it was over HTTP, on the built program and Postgres.
- **A separate model:** about 8,400 random bookings, moves, delays, cancellations, closures, reopenings and removals, in three zones, among new benches and schedules. Every status, overflow, forecast and list that I compared agreed. I made weeks pass by shifting the stored ones back, so I didn't try a request during the real turn of a week.
- **Callers at once, repeats and restarts:** 18,800 requests from 24 callers on two servers, one of which was killed eight times. Lost requests were sent again with their keys. There was no 5xx, deadlock or overfull week, and no booking or delay was lost or made twice.
- **Revocations:** 25 rounds of revoking two managers while they issued tokens and their growers booked. None of those tokens worked afterward.
- **Edges:** strangers and growers on both closure routes, another zone's bench, week 53, 520 and 521 weeks ahead, the years 1969 and 9999, odd names, bad page cursors, and one key on other routes, bodies and accounts.
- **A stuck zone:** with its row locked from outside, a closure got 503 after 30 s, saved nothing, and worked when it was sent again.
- **Size:** 2,050 batches and 500 benches in one zone, with 499 of them closed. The longest booking, delay, list of moves, closure and forecast each took under 0.3 s. The pages of each forecast week's batches added up to its total.
- **The upgrade** of a database from the build before closures.

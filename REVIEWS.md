# Reviews

## 2027-01-06, at 5eb92e9 (after bench closures)
**No bug found.**

### For the owner to decide
The ticket, README.md or NOTES.md allows each of these, but it could hurt a user. I saw each in the running program. Week 0 is this week.

1. **Planning a bench's next closure reopens it now.** A zone's only bench is closed in weeks 0 to 3, and a booking from week 0 gets 409. A manager then closes it in weeks 30 to 31, and gets 200 with no word of the closure that this ended. The same booking now gets 201, on a bench that's under repair, and putting the first closure back gets 409. The ticket asks for one closure a bench. Should one that's under way be replaced without warning?
2. **The forecast doesn't show a closed week that has nothing reserved** (the open question in NOTES.md). A zone has a batch in weeks 1 to 4, and all of its benches are closed in weeks 6 and 7. Even with `top=52`, its tightest week is given as week 4, with 60,000 cm² free. A forecast of just weeks 6 and 7 is empty, as it is for weeks that are wholly free, yet one pot in week 6 gets 409. Should those weeks be shown? If not, rule 6 in NOTES.md should say that it's only about weeks with a batch.
3. **Correcting a crop's schedule doesn't reach its reserved batches.** 900 pots at 100 cm² are booked in a zone of 100,000. A manager corrects the crop to 400 cm², so those pots really need 360,000. Nothing says so, and 25 more pots are accepted for that week. Should the manager be told which batches are on the old schedule?
4. **Some tokens outlast the person who saw them.** After ADMIN_TOKEN is changed, a manager's token that it issued still writes. Replacing a manager's token leaves the growers' tokens that they issued. A token with no recorded issuer survives its issuer's revocation. README.md gives steps for all three, which have to be followed by hand.
5. **A request that's repeated after a day books twice.** With its `Idempotency-Key` aged by 25 hours in the database, the same booking made a second batch.
6. **An older copy that's left running through the upgrade shows closed area as free.** It forecast 1,100 cm² free where there were 100. Its booking of that area got 500 and saved nothing, so the zone wasn't overfilled.

### What I tried
All of it was over HTTP, on the built program and Postgres.
- **A separate model:** about 8,400 random bookings, moves, delays, cancellations, closures, reopenings and removals, in three zones, among new benches and schedules. Every status, overflow, forecast and list that I compared agreed. I made weeks pass by shifting the stored ones back, so I didn't try a request during the real turn of a week.
- **Callers at once, repeats and restarts:** 18,800 requests from 24 callers on two servers, one of which was killed eight times. Lost requests were sent again with their keys. There was no 5xx, deadlock or overfull week, and no booking or delay was lost or made twice.
- **Revocations:** 25 rounds of revoking two managers while they issued tokens and their growers booked. None of those tokens worked afterward.
- **Edges:** strangers and growers on both closure routes, another zone's bench, week 53, 520 and 521 weeks ahead, the years 1969 and 9999, odd names, bad page cursors, and one key on other routes, bodies and accounts.
- **A stuck zone:** with its row locked from outside, a closure got 503 after 30 s, saved nothing, and worked when it was sent again.
- **Size:** 2,050 batches and 500 benches in one zone, with 499 of them closed. The longest booking, delay, list of moves, closure and forecast each took under 0.3 s. The pages of each forecast week's batches added up to its total.
- **The upgrade** of a database from the build before closures.

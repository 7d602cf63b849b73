# Reviews

## 2027-01-09, at 9f70015
One bug was found. Unless a case says otherwise, it begins with an empty database, trucks hold
3,000 kg, everything is at the plant, loads are at 160 °C on a 10 °C day, and no entry names a load.

### Bug: holes that take exactly their need raise the estimate, so a stop is skipped
**Input.** Enter four holes of 70 × 70 × 5 cm, which are reported as 59 kg and need 89 kg each. Plan
one truck, or assign the four by hand and ask for its load's size. Either gives 356 kg, so load that.
Record patches of 89 kg for holes 1, 2 and 3, and ask for the schedule after each.

**The right answer** is that hole 4 is still visited, with the last 89 kg. Nobody else has recorded
anything, and each hole took just what the service said, so 150% was enough for every one. README.md
says that a patch which takes what it needs leaves enough for each later visit.

**What it did.** After the second patch, `GET /estimates` gave 151% for medium holes, holes 3 and 4
needed 90 kg, and hole 4 was skipped. Its mix was shown as spare, and offered for a free hole of
50 × 50 × 4 cm. After the third, the truck had 89 kg hot, and no visits.

It's worse with small holes, and it builds on itself. Plan two of 20 × 20 × 3 cm and then eight of
60 × 50 × 5 cm, load the 442 kg, and keep recording the first visit's `need_kg`. The factor went 150,
167, 170, 173%, a 54 kg hole came to need 63, and the last two stops were skipped. Holes that are
reported as 132 or 146 kg didn't do it.

### For the owner to decide
Each of these was seen, and could hurt a user. NOTES.md or README.md allows all but the first.
1. **Should a plan's load outlast a change in the estimates?** Rule 12 in NOTES.md has no exception, but
   a schedule goes by the newest estimates, and a load has no margin. A plan gave truck A four urgent
   holes of 100 × 100 × 4 cm, and 576 kg. Before A left, B finished two such holes with 145 kg each,
   1 kg over. A took its 576 kg, and its schedule skipped the fourth urgent hole.
2. **A true weight can be refused because of the service's own guess at which load was used** (open
   question 1). The crew made no mistake in either case:
   - A truck that holds 6,000 kg had 288 kg entered as 2,880, and then a load of 300. Its crew laid 500,
     which all counted against the first. Correcting that to 288 got `not_enough_mix`, though 588 kg
     was loaded in all. At the lowest weight allowed, 500, the truck showed 300 kg hot and was offered
     a 144 kg hole. It really had 88.
   - Yesterday's 88 kg was entered as 880, and 88 was laid. Today the crew discarded its whole fresh
     load of 200, which counted against the 792 that was never there. The correction to 88 got
     `not_enough_mix`, and the empty truck was offered a 144 kg hole.
3. **Raising an old load can leave hot mix on record that's gone.** Yesterday's 300 kg, all discarded,
   was corrected to 500. The crew then discarded its fresh 200 kg, which counted against the added cold
   mix. The empty truck showed 200 kg hot, and was offered a 144 kg hole.
4. **A true weight is refused while the truck is full of a later load** (open question 2). Yesterday's
   200 kg couldn't go to 210.
5. **An impossible weight can be accepted** (open question 3). With 2,000 kg of it laid, a load on a
   3,000 kg truck was corrected to 5,000, so the truck showed 3,000 kg hot. A load of 500, of which 400
   was handed over and back, was corrected to 50.
6. **Other slips by the clerk can't be mended.** A load that's entered twice, or for the wrong truck,
   can only go down to 1 kg. One with `air_c` 60 for 10 lasts 291 minutes on record, and not 170.
7. **A crew that lays its fresh load first, without naming it, gives the old mix more time.** With
   150 kg that had 10 minutes left, it was offered a hole that takes 17.
8. **A stop that would end too late has its mix offered elsewhere,** as when a crew asks partway through
   that patch. With 15 minutes left, a 144 kg stop was skipped, and a 36 kg hole was offered.

### Also tried, with nothing found
- README.md's two examples, and an upgrade from the build before corrections, with the old copy running.
- Odd weights, ids, text, coordinates, times, cursors and tokens, and corrections by each role. Keys
  that were repeated, reused for another load, or sent again after a refusal or the upgrade.
- About 16,000 loads, corrections, patches, handovers, discards, acceptances and plans, from ten callers
  on four trucks and two servers. One server was killed eight times, the database's connections were
  cut four times, and each write was retried under its key. The totals matched what the callers were
  told, every load's weights followed on, and no hole was given out twice.
- Changing a weight, an expiry, a capacity or a correction in plain SQL. The database refused each.
- Plans for 50 trucks took at most 1.6 s among 10,000 holes, even when most fitted no truck. Among
  100,000, with 30 crews at work, they took under 3 s, and nobody got a 5xx. With 100,000 old loads
  and patches, balances, corrections, offers and plans each took under 0.1 s.

### What's called proved
- The claims hold the estimates fixed, but a finished patch can change them. README.md didn't say that
  this can undo what's proved of a plan's load and of a patch, as in the bug and in question 1.
- With `POST /plans` changed to ignore `leaves_at`, `mix_c` and `reserve_minutes`, `stet prove` still
  passed. By my reading, `fleet.plan`'s claims also follow a hole only by its id, so they'd allow its
  need, place or urgency to be changed on the way.
- The claims on taking mix off a truck don't cover a correction, which also does that.

## 2027-01-09, a second review, at abdcb2f
One more bug was found. The code is as it was for the review above, so its bug and its cases still
stand. These cases begin in the same way.

### Bug: a write that's under way is still saved after its token has ended
**Input.** Add 50 trucks, and 10,000 holes of 50 × 50 × 4 cm within about 5 km of the plant. A
dispatcher sends `POST /plans` for all 50. After 50 ms, the admin ends that token by
`POST /accounts/:id/token`. As soon as that's answered, the admin reads `GET /trucks/1/stops`, and
reads it again once the plan has been answered.

**The right answer** is that the plan is saved before the admin is told that the token has ended, or
else gets a 401 and saves nothing. Rule 9 in NOTES.md says that an ended token "changes nothing, even
by a request that had already begun".

**What it did,** in ten tries out of ten. The admin got a 201 at 0.06 s. The old token then got a 401
for a read, and truck 1 had no stops. At about 0.75 s, the old token's plan got a 201, and 551 holes
became stops.

Short writes do it too. A crew discarded 1 kg, and its token was ended up to 2 ms later. In 250 of 400
tries, the truck lost that kilogram after the admin had had the 201 and had read the truck. The gap
lasts only as long as the write does, but a discard can't be undone. In 400 tries, a second admin
never took its own account back this way.

### For the owner to decide
Each of these was seen, and could hurt a user. An owner could have meant them, so they aren't bugs.
1. **Two tiny reports can multiply every small hole's need.** Two holes of 10 × 10 × 3 cm took 10 kg
   each, which made the factor 1,000%. A hole of 70 × 70 × 4 cm was then planned at 480 kg, and a larger
   one of 75 × 70 × 4 at 77. Two holes entered as 1 × 1 × 4, in meters by mistake, took 144 kg each and
   made it 14,400%. An urgent hole of 50 × 50 × 4 then fitted no truck, and a plan gave 1,296 kg for one
   of 30 × 30 × 4. A patched hole can't be withdrawn, so only more patches bring the factor down.
2. **A mistyped `hole_id` closes another crew's hole for good.** A's patch named B's urgent stop, 22 km
   away, and got a 201. That stop left B's schedule, and no plan listed it as unserved. The hole that A
   had really filled stayed open, its patch got `not_enough_mix`, and a load was sized for it again.
3. **A handover can't be recorded once its mix has expired.** A handed B 144 kg while it was hot, and
   recorded that just after it expired. Even with the load named, it got `not_enough_mix`, and so did
   B's patch. Once A had a fresh load, the same handover with no load named got a 201. B was then shown
   144 kg with 170 minutes left, and was offered a hole for it. NOTES.md says that a handover takes
   hot mix, but here that gives old mix more time, against rule 3.
4. **A plan for tomorrow takes effect today.** A had 150 kg left, and was offered the 144 kg hole beside
   it. After a plan for 16 hours later, it had no offers, and its schedule skipped that hole for one
   17 km away. A plan for six days later took an urgent hole out of another truck's offers, and out of
   that day's plan, which didn't list it as unserved.
5. **Hotter mix, or a smaller patch, can cost an urgent hole its visit.** A skipped stop keeps its place,
   and goes first if it comes to fit. A had one 47 km away, and a plan at 160 °C added four urgent holes
   after it. With the plan's 576 kg loaded at 161 °C, the schedule went to the far hole and skipped all
   four. Likewise, a crew with 280 kg and two 144 kg stops accepted an urgent 89 kg hole. Its first patch
   took only 130 kg, so the second stop came back, and the urgent hole was skipped.
6. **An `Idempotency-Key` lasts only a day,** which README.md doesn't say. With its key aged by a day in
   the database, a retried load of 300 kg was recorded again, as fresh mix.
7. **Some finished holes can't be recorded as finished.** A load that was missed for 25 hours can't be
   entered with its true time, so its patch got `not_enough_mix`. A crew that recorded its last 144 kg
   as unfinished, and then found the hole full, couldn't finish it with 0 kg or 1. It was planned for
   48 kg more.
8. **Unknown names in a query are ignored,** though they're refused in a body.
   `POST /plans?is_preview=true` saved the plan. A load's size with a misspelled `leaves_at` got a 200.
9. **`GET /healthz` says `ok` while the database is down,** and other requests get a 503.

### Also tried, with nothing found
- Three copies starting at once on an empty database, and an outage of the database. A dump and a
  restore, after which the replies were the same and the database still refused a wrong total.
- Odd time zones, date styles and float settings in the database, and another time zone for the server.
- Offers and plans at the pole, the equator and the date line, and holes just inside and outside 5 km.
- Paging through open holes while they were withdrawn. Null, quoted, repeated and unknown JSON fields.
- A plan for 50 trucks that each had 300 cold scraps aboard, among 20,000 holes, took 0.9 s. Among
  100,000, offers took 0.1 s, and six previews at once took under 2 s while a crew kept recording.
  A truck with 5,000 stops was answered in under 0.1 s, and a plan's 98 KB reply was repeated by its key.

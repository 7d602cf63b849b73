# Reviews

## 2027-01-09, at 9f70015
One bug was found. Unless a case says otherwise, it begins with an empty database, trucks hold
3,000 kg, everything is at the plant, loads are at 160 °C on a 10 °C day, and no entry names a load.

### Bug: holes that take exactly their need raise the estimate, so a stop is skipped
**Input.** Enter four holes of 70 × 70 × 5 cm, which are reported as 59 kg and need 89 kg each. Plan
one truck, or assign the four by hand and ask for its load's size. Either gives 356 kg, so load that.
Record patches of 89 kg for holes 1, 2 and 3, and ask for the schedule after each.

**The right answer** is that hole 4 is still visited, with the last 89 kg. Nobody else has recorded
anything, and each hole took just what the service said, so 150% was enough for every one. README.md
says that a patch which takes what it needs leaves enough for each later visit.

**What it did.** After the second patch, `GET /estimates` gave 151% for medium holes, holes 3 and 4
needed 90 kg, and hole 4 was skipped. Its mix was shown as spare, and offered for a free hole of
50 × 50 × 4 cm. After the third, the truck had 89 kg hot, and no visits.

It's worse with small holes, and it builds on itself. Plan two of 20 × 20 × 3 cm and then eight of
60 × 50 × 5 cm, load the 442 kg, and keep recording the first visit's `need_kg`. The factor went 150,
167, 170, 173%, a 54 kg hole came to need 63, and the last two stops were skipped. Holes that are
reported as 132 or 146 kg didn't do it.

### For the owner to decide
Each of these was seen, and could hurt a user. NOTES.md or README.md allows all but the first.
1. **Should a plan's load outlast a change in the estimates?** Rule 12 in NOTES.md has no exception, but
   a schedule goes by the newest estimates, and a load has no margin. A plan gave truck A four urgent
   holes of 100 × 100 × 4 cm, and 576 kg. Before A left, B finished two such holes with 145 kg each,
   1 kg over. A took its 576 kg, and its schedule skipped the fourth urgent hole.
2. **A true weight can be refused because of the service's own guess at which load was used** (open
   question 1). The crew made no mistake in either case:
   - A truck that holds 6,000 kg had 288 kg entered as 2,880, and then a load of 300. Its crew laid 500,
     which all counted against the first. Correcting that to 288 got `not_enough_mix`, though 588 kg
     was loaded in all. At the lowest weight allowed, 500, the truck showed 300 kg hot and was offered
     a 144 kg hole. It really had 88.
   - Yesterday's 88 kg was entered as 880, and 88 was laid. Today the crew discarded its whole fresh
     load of 200, which counted against the 792 that was never there. The correction to 88 got
     `not_enough_mix`, and the empty truck was offered a 144 kg hole.
3. **Raising an old load can leave hot mix on record that's gone.** Yesterday's 300 kg, all discarded,
   was corrected to 500. The crew then discarded its fresh 200 kg, which counted against the added cold
   mix. The empty truck showed 200 kg hot, and was offered a 144 kg hole.
4. **A true weight is refused while the truck is full of a later load** (open question 2). Yesterday's
   200 kg couldn't go to 210.
5. **An impossible weight can be accepted** (open question 3). With 2,000 kg of it laid, a load on a
   3,000 kg truck was corrected to 5,000, so the truck showed 3,000 kg hot. A load of 500, of which 400
   was handed over and back, was corrected to 50.
6. **Other slips by the clerk can't be mended.** A load that's entered twice, or for the wrong truck,
   can only go down to 1 kg. One with `air_c` 60 for 10 lasts 291 minutes on record, and not 170.
7. **A crew that lays its fresh load first, without naming it, gives the old mix more time.** With
   150 kg that had 10 minutes left, it was offered a hole that takes 17.
8. **A stop that would end too late has its mix offered elsewhere,** as when a crew asks partway through
   that patch. With 15 minutes left, a 144 kg stop was skipped, and a 36 kg hole was offered.

### Also tried, with nothing found
- README.md's two examples, and an upgrade from the build before corrections, with the old copy running.
- Odd weights, ids, text, coordinates, times, cursors and tokens, and corrections by each role. Keys
  that were repeated, reused for another load, or sent again after a refusal or the upgrade.
- About 16,000 loads, corrections, patches, handovers, discards, acceptances and plans, from ten callers
  on four trucks and two servers. One server was killed eight times, the database's connections were
  cut four times, and each write was retried under its key. The totals matched what the callers were
  told, every load's weights followed on, and no hole was given out twice.
- Changing a weight, an expiry, a capacity or a correction in plain SQL. The database refused each.
- Plans for 50 trucks took at most 1.6 s among 10,000 holes, even when most fitted no truck. Among
  100,000, with 30 crews at work, they took under 3 s, and nobody got a 5xx. With 100,000 old loads
  and patches, balances, corrections, offers and plans each took under 0.1 s.

### What's called proved
- The claims hold the estimates fixed, but a finished patch can change them. README.md didn't say that
  this can undo what's proved of a plan's load and of a patch, as in the bug and in question 1.
- With `POST /plans` changed to ignore `leaves_at`, `mix_c` and `reserve_minutes`, `stet prove` still
  passed. By my reading, `fleet.plan`'s claims also follow a hole only by its id, so they'd allow its
  need, place or urgency to be changed on the way.
- The claims on taking mix off a truck don't cover a correction, which also does that.

# Notes

## Open questions
There are none.

## Rules that must always hold
### Mix
1. Kilograms loaded equal those laid, handed over, discarded and still aboard. No truck gives up mix
   that it doesn't have.
2. Old mix never gets more time, whether a fresh load is added or it's handed to another truck. Once
   it's cold, a patch or a handover takes it only if the crew names its load.
3. A truck never carries more than its capacity, counting cold mix, and no load's weight is changed to
   more than that.
4. A correction changes only that load's weight, and every weight that the load has had stays on
   record, in order. It never changes an expiry, another load, or anything that a crew has recorded.

### Holes
5. A patched hole is never reopened or finished twice. Nothing about it changes but its total, which
   is always what came off trucks for it. A withdrawn one is never reopened.
6. Laying mix in a hole without finishing it never raises what it needs.
7. A hole that takes no more in all than its estimate never raises a factor. That goes by its estimate
   when the patch is recorded.

### Stops and offers
8. Two crews are never sent to the same hole.
9. A crew is offered a hole only if it has enough mix for it, on top of what its scheduled stops need,
   and can get there and finish before that mix expires.

### Plans
10. A plan only adds free holes, and is saved whole or not at all. It never removes or reorders a
    stop, whatever happens at the same moment.
11. An urgent hole never loses its place to an ordinary one that the same plan adds. One that's left
    free fitted no truck before the first ordinary hole was added.
12. If a truck takes the load that a plan gives and leaves as planned, its schedule skips none of the
    stops that the plan added. There are two exceptions. The estimates may rise. Or the truck may have
    a skipped stop, which keeps its place, and goes first if it comes to fit.

### Access
13. Only the clerk records loads and corrects their weights, only dispatchers enter holes, mark them
    urgent and make plans, and only a truck's own crew says what became of its mix.
14. An account has one token at a time. Once the admin is told that it has ended, nothing more is saved
    by it. Each of its writes is saved before that, or gets a 401 and saves nothing.

## Other rules
### Mix
- Mix cools toward the air's temperature with a time constant of 7 hours, on any truck and however
  little is left. It's cold from the very moment that it expires, so work has to end before that.
- The oldest mix is that which expires first. In a tie, it's the load that was recorded first.
- An entry that names a load takes only that one. Otherwise it takes the oldest mix first: a discard
  takes cold or hot, and a patch takes only what's hot when it's recorded.
- A patch that names no load gets `cold_mix` if it would need cold mix, and a handover does while any
  is aboard. Either gets `not_enough_mix` instead if all that's aboard is too little.
- Cold mix takes up room until it's discarded. A handover that doesn't fit gets `no_room`, before any
  refusal for lack of mix.
- The crew that's handed mix isn't asked. A handover or a discard may take mix that the truck's own
  stops needed, and those are then skipped.

### Corrections
- A correction's difference is added to, or taken from, that load's mix on the truck that was loaded,
  even if that's cold or was all used. It moves no stop, though one may then be skipped, or no longer be.
- Its refusals go by what's aboard when it's sent. So a load that was handed over and back may be
  corrected to less than was handed over, and a true weight may be refused while the truck is full of
  a later load.
- A correction to more than the truck's capacity gets `no_room` before any other 409, however much has
  been used. Such a weight that's already on record stays until it's corrected.
- The weight that a load already has is accepted, even if it's more than the truck holds, and isn't
  listed as a correction.

### Holes
- A patch is recorded even if the hole was withdrawn. An unfinished one is recorded on a patched hole
  too, and on another truck's stop, which that truck keeps. Only an `Idempotency-Key` keeps an
  unfinished one from being recorded twice.
- A finishing patch for another truck's stop gets `taken` before any refusal for lack of mix. Once it's
  confirmed, the hole leaves that truck's list. `is_confirmed` has no effect on any other patch, and no
  other mistyped `hole_id` is caught.
- A hole keeps its urgency once it's patched or withdrawn. Changing it moves no stop.
- A hole that was withdrawn by mistake has to be entered again.

### Estimates
- A report's volume is weighed at 2,400 kg/m³. A hole is small under 50 reported kg, medium under 200,
  and otherwise large. Its estimate is rounded up to a kilogram.
- A factor is learned from the last 50 patched holes of its size, by when they were finished. Until
  there are five, 150% stands in for each missing one.
- A patched hole counts once, by its total, even if some was recorded after it was finished.
- A hole that was ever withdrawn is left out, and takes none of the 50 places. One that was patched
  before the service kept track of that (the migration `remember_withdrawals`) counts.
- An open hole needs its estimate less all that's been laid in it, but never less than a third of the
  estimate, rounded up. So one that's patched in parts may take more than its estimate in all.

### Stops, offers and load sizes
- A truck covers 18 km/h as the crow flies, and a patch takes 10 minutes plus a minute for each 20 kg
  that it needs. Schedules and offers are for a crew that's between patches.
- Stops keep the order in which they were added. They stay until they're patched, withdrawn, removed or
  given up, even overnight.
- No mix is kept for a skipped stop, so that mix is offered elsewhere.
- An offer isn't reserved, and the offers in one reply are alternatives. A tie in distance goes to the
  hole that was entered first.
- A load's size adds no margin to its holes' needs. It counts on the room of cold mix, which is to be
  discarded first, and not on that of mix that's still hot.

### Plans
- A plan adds holes at any distance, and records no load. A hole *fits* a truck if, as its last stop, a
  load's size wouldn't skip it.
- A hole that isn't urgent also has to be finished `reserve_minutes` before the fresh load expires,
  even if the truck has mix that lasts longer, or needs no load.
- A plan has three rounds. Ties go to the hole that was entered first and to the truck that's listed
  first, and distances are compared in whole meters, rounded up.
  1. Each urgent hole, oldest first, goes to the truck that would finish it soonest, of those that it
     fits.
  2. The other holes go the same way, until this round has added as many as there are trucks.
  3. Until no free hole fits any truck, the truck whose last visit ends first, of those that some hole
     fits, takes the fitting hole that's nearest to that visit.
- The unserved urgent holes are those that are still free, or are a skipped stop of one of its trucks.
- A preview gives the plan's reply, but reserves nothing, so the plan may differ if anything has
  changed. The two are different requests, so they can't share an `Idempotency-Key`.

### Access
- Ending a token waits for its writes that are under way, and for no others. Those that come meanwhile
  wait too, and then get a 401.
- Changing `ADMIN_TOKEN` ends only that token, in each copy of the server as it's restarted. The
  accounts that were added with it keep theirs.
- An `Idempotency-Key` belongs to its account, so a retry with a new token gets the first reply.
- The service doesn't start without the plant's place and an `ADMIN_TOKEN` of at least 16 bytes.

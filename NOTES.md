# Notes

## Open questions
There are none.

## Rules that must always hold
### Mix
1. Kilograms loaded equal those laid, handed over, discarded and still aboard. No truck gives up mix
   that it doesn't have.
2. Old mix never gets more time, whether a fresh load is added or it's handed to another truck. Once
   it's cold, a patch or a handover takes it only if the crew names its load.
3. A truck never carries more than its capacity, counting cold mix, and no load's weight is changed to
   more than that.
4. A correction changes only that load's weight, and every weight that the load has had stays on
   record, in order. It never changes an expiry, another load, or anything that a crew has recorded.

### Holes
5. A patched hole is never reopened or finished twice. Nothing about it changes but its total, which
   is always what came off trucks for it. A withdrawn one is never reopened.
6. Laying mix in a hole without finishing it never raises what it needs.
7. A hole that takes no more in all than its estimate never raises a factor. That goes by its estimate
   when the patch is recorded.

### Stops and offers
8. Two crews are never sent to the same hole.
9. A crew is offered a hole only if it has enough mix for it, on top of what its scheduled stops need,
   and can get there and finish before that mix expires.

### Plans
10. A plan only adds free holes, and is saved whole or not at all. It never removes or reorders a
    stop, whatever happens at the same moment.
11. An urgent hole never loses its place to an ordinary one that the same plan adds. One that's left
    free fitted no truck before the first ordinary hole was added.
12. If a truck takes the load that a plan gives and leaves as planned, its schedule skips none of the
    stops that the plan added. There are two exceptions. The estimates may rise. Or the truck may have
    a skipped stop, which keeps its place, and goes first if it comes to fit.

### Access
13. Only the clerk records loads and corrects their weights, only dispatchers enter holes, mark them
    urgent and make plans, and only a truck's own crew says what became of its mix.
14. An account has one token at a time. Once the admin is told that it has ended, nothing more is saved
    by it. Each of its writes is saved before that, or gets a 401 and saves nothing.

## Other rules
- Mix is cold from the very moment that it expires, so work has to end before that.
- A load cools at the same rate on any truck, however little of it is left.
- The figures in README.md for cooling, driving and work stand, though they weren't measured here.
- Loads stay apart on a truck, and each keeps its own expiry. A crew that doesn't lay the oldest hot
  mix first names the load.
- Leftovers are discards and handovers. What's aboard is derived from the records, and never entered.
- Entries are final, but for a load's weight. A load can't be undone, and a patch, a handover or a
  discard can't be corrected or undone.
- A correction's difference is added to, or taken from, that load's mix on the truck that was loaded,
  even if that's cold or was all used. It's never taken from another load, or from mix that's been
  handed to another truck. It moves no stop, though one may then be skipped, or no longer be.
- A correction that would take off more of the load than that truck still has gets `not_enough_mix`,
  and one that would overfill it gets `no_room`. Both go by what's aboard when it's sent. So a load
  that was handed over and back may be corrected to less than was handed over, and a true weight may
  be refused while the truck is full of a later load.
- Before either of those, a correction to more than the truck's capacity gets `no_room`, however much
  has been used. Such a weight that's already on record stays until it's corrected.
- The weight that a load already has is accepted, even if it's more than the truck holds, and isn't
  listed as a correction.
- A patch that names no load counts against the mix that's hot when it's recorded. If that's too
  little, it gets `cold_mix` if the cold mix would make it up, and otherwise `not_enough_mix`.
- A patch is recorded even if the hole was withdrawn. An unfinished one is recorded on a patched hole
  too, and on another truck's stop, which that truck keeps.
- A finishing patch for another truck's stop gets `taken`, before any refusal for lack of mix, unless
  it has `is_confirmed: true`. That field has no effect on any other patch.
- The service learns from a patched hole's total, as one hole, even if some was recorded after it was
  finished. Its place among the last 50 goes by when it was finished.
- A hole that's patched in parts may take more than its estimate in all, since it always needs at
  least a third.
- A hole that was ever withdrawn is left out of the estimates, and takes none of the 50 places. One
  that was patched before the service kept track of that (the migration `remember_withdrawals`) counts.
- The oldest mix is that which expires first. In a tie, it's the load that was recorded first.
- A discard or a handover that names no load takes the oldest mix first. The crew that's handed mix
  isn't asked. Either may take mix that the truck's own stops needed, and those are then skipped.
- While a truck has any cold mix aboard, a handover that names no load gets `cold_mix`, or
  `not_enough_mix` if all that's aboard is too little. `no_room` comes before both.
- Cold mix takes up room until it's discarded. A load or a handover that doesn't fit is refused.
- A hole is small under 50 reported kg, medium under 200, and otherwise large. Until a size has five
  patches, 150% stands in for each missing one.
- An offer isn't reserved, and the offers in one reply are alternatives. Among the urgent holes, and
  among the others, a tie in distance goes to the hole that was entered first.
- A hole keeps its urgency once it's patched or withdrawn. Changing it moves no stop.
- A plan's reserve binds only the ordinary holes that it adds. It's counted back from the fresh load's
  expiry, even if the truck has mix that lasts longer, or needs no load.
- A plan compares distances in whole meters, rounded up, as its visits show them.
- A preview reserves nothing, so the plan may differ if holes, stops, mix or estimates have changed.
  It's another request than the plan, so the two can't share an `Idempotency-Key`.
- Stops are visited in the order that they were added. They stay until they're patched, withdrawn,
  removed or given up, even overnight. A hole has to leave one truck's list before it joins another's.
- No mix is kept for a skipped stop. It stays on the truck's list, and the mix is offered elsewhere.
- Crews don't say when they begin a patch, so schedules and offers are for a crew that's between
  patches.
- A hole that's too large for one load is entered as several. Entered as one, it's skipped, and no
  load is sized for it.
- A load's size is the sum of its holes' needs, with no further margin. It doesn't count on
  discarding mix that's still hot.
- A hole that was withdrawn by mistake has to be entered again.
- Ending a token waits for its writes that are under way, and for no others. Those that come meanwhile
  wait too, and then get a 401.
- Changing `ADMIN_TOKEN` ends only that token, in each copy of the server as it's restarted. The
  accounts that were added with it keep theirs.

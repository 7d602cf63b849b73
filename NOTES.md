# Notes

## Open questions
SPEC.md is a brief, so these were decided here. The owner should confirm them.

- **Can a crew keep two loads apart on one truck?** The service assumes so. Each load keeps its own
  expiry, and the hot load that expires first is used first, unless the crew names another. If loads
  really mingle in the bed, all of the mix should take the oldest load's expiry.
- **What is a "leftover"?** It's taken to be mix that a crew discards or hands to another truck.
  What's aboard is always derived from the records, and is never entered.
- **How fast does mix cool, and how fast do crews drive and work?** The spec gives no numbers. The
  ones used are plausible, but weren't measured on this city's trucks.
- **How is a wrong entry corrected?** It isn't: loads and what became of them are final. A load that
  was entered too large can only be written off as a discard.

## Rules that must always hold
1. We're only offered a hole if we have enough mix for it, after the stops that we already have.
2. We're only offered a hole if we can get there and finish before that mix expires.
3. Old mix never gets more time, whether a fresh load is added or it's handed to another truck.
4. Kilograms loaded equal those laid, handed over, discarded and still aboard. No truck gives up mix
   that it doesn't have.
5. Two crews are never sent to the same hole.
6. Only the clerk records loads, only dispatchers enter holes, and only a truck's own crew says what
   became of its mix.

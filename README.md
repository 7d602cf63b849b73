# Asphalt While It's Hot

Hot asphalt becomes useless within hours, and a city's patching crews throw away whatever they haven't
laid. This HTTP service helps them to waste less. Dispatchers enter potholes with rough sizes, the
plant's clerk records each load, and crews record what they lay. From that, the service learns how
much mix a reported hole really takes. It plans the morning's stops, sizes each truck's load, and
offers a crew nearby holes that it can finish with its leftover mix before that cools.

NOTES.md has the exact rules, and the top of src/main.stet is a map of the code.

## Try it
Run this in the project's folder, with Postgres 14 or later, curl and openssl installed. `stet run`
starts a database of its own, which the example expects to be empty. To run it again, stop the server
and remove the database's folder, which server.log names.

    export ADMIN_TOKEN=$(openssl rand -hex 16) PLANT_LAT=45.07 PLANT_LON=7.68
    stet run 2> server.log &
    until curl -s 127.0.0.1:8080/healthz; do sleep 1; done

    call() { curl -s "127.0.0.1:8080$2" -H "Authorization: Bearer $1" ${3:+--json "$3"}; echo; }
    token() { call $ADMIN_TOKEN /accounts/$1/token '{}' | cut -d'"' -f4; }

The admin adds a truck and three accounts, and hands out their tokens.

    call $ADMIN_TOKEN /trucks '{"name": "T1", "capacity_kg": 3000}'
    call $ADMIN_TOKEN /accounts '{"name": "Cleo", "role": "clerk"}'
    call $ADMIN_TOKEN /accounts '{"name": "Dan", "role": "dispatcher"}'
    call $ADMIN_TOKEN /accounts '{"name": "T1 crew", "role": "crew", "truck_id": 1}'
    CLERK=$(token 2) DISPATCHER=$(token 3) CREW=$(token 4)

The dispatcher enters a hole and plans the morning, for mix at 160 °C on a 10 °C day. The plan makes
that hole the truck's stop and asks for 360 kg, which the clerk loads.

    call $DISPATCHER /holes '{"address": "1 Mill Road", "place": {"lat": 45.08, "lon": 7.68},
      "size": {"length_cm": 200, "width_cm": 100, "depth_cm": 5}}'
    call $DISPATCHER /plans '{"truck_ids": [1], "mix_c": 160, "air_c": 10}'
    call $CLERK /trucks/1/loads '{"kg": 360, "mix_c": 160, "air_c": 10}'

A second hole is reported nearby. The first takes only 290 kg, so the crew is offered the second, which
should need 54 of the 70 kg that are left.

    call $DISPATCHER /holes '{"address": "9 Mill Road", "place": {"lat": 45.081, "lon": 7.68},
      "size": {"length_cm": 60, "width_cm": 50, "depth_cm": 5}}'
    call $CREW /trucks/1/patches '{"hole_id": 1, "kg": 290}'
    call $CREW '/trucks/1/offers?lat=45.08&lon=7.68'

The crew accepts it, lays 60 kg and discards the rest. The balance shows 360 kg loaded, 350 laid and
10 discarded.

    call $CREW /trucks/1/offers/2/accept '{"lat": 45.08, "lon": 7.68}'
    call $CREW /trucks/1/patches '{"hole_id": 2, "kg": 60}'
    call $CREW /trucks/1/discards '{"kg": 10}'
    call $CREW /balance

To run it on your own database, set `DATABASE_URL` as well, and it creates its tables there. It listens
on 127.0.0.1:8080 unless you set `HOST` or `PORT`, and `HOSTS` lists the names that it answers to.

## How it works
Each load cools on its own clock, and expires at 110 °C. The load above lasts 170 minutes. A hole's
estimate is its reported weight times a *factor*, which starts at 150% and is learned separately for
small, medium and large holes.

A truck's *schedule* takes its stops in order, and *skips* any that its hot mix won't last for. An
*offer* is a free hole within 5 km of where the schedule ends, for which there's still mix and time.

A *plan* adds free holes after each truck's stops: urgent ones first, then a few of the oldest, and then
the nearest. It may not be the shortest route. Its stops take effect at once, even if it's for
tomorrow, so preview it first. **Remove a truck's skipped stops before you plan it.** A skipped stop
keeps its place, and if it comes to fit, it goes first and may cost the planned stops their visits.

## Routes
Weights are whole kilograms, times are RFC 3339, and `?` marks a field that may be left out. Send an
`Idempotency-Key` header with a write, so that a retry within a day isn't recorded twice.

| Who | Route | What it takes or gives |
|-|-|-|
| Admin | `POST /trucks` | `name`, `capacity_kg` |
| | `POST /accounts`, `GET /accounts` | `name`, `role` (`clerk`, `dispatcher`, `crew` or `admin`), and a crew's `truck_id` |
| | `POST /accounts/:id/token` | Gives a new token, and ends the last one. For account 1, change `ADMIN_TOKEN` instead |
| Clerk | `POST /trucks/:truck/loads` | `kg`, `mix_c`, `air_c`, `loaded_at?` (in the last 24 hours) |
| | `POST /loads/:id/weight` | `kg`, to correct a mistyped weight, however old the load is |
| Dispatcher | `POST /holes` | `address`, `place`, `size` (up to 20 m a side and 1 m deep), `is_urgent?` |
| | `POST /holes/:id/urgency` | `is_urgent`, for an open hole |
| | `POST /holes/:id/withdraw` | Withdraws a duplicate or a mistake |
| | `POST /trucks/:truck/stops` | `hole_id`, which becomes the truck's last stop |
| | `DELETE /trucks/:truck/stops/:hole` | Frees the hole |
| | `POST /plans` | `truck_ids` (1 to 50), `mix_c`, `air_c`, `leaves_at?`, `reserve_minutes?` (0 to 120, or else 20), `is_preview?`. Gives each truck's `added_hole_ids` and load, and `unserved_urgent_hole_ids` |
| The truck's crew | `POST /trucks/:truck/patches` | `hole_id`, `kg`, `load_id?`, `is_finished?`, `is_confirmed?` |
| | `POST /trucks/:truck/handovers` | `to_truck_id`, `kg`, `load_id?` |
| | `POST /trucks/:truck/discards` | `kg`, `load_id?` |
| | `POST /trucks/:truck/offers/:hole/accept` | The truck's `lat` and `lon`. The hole becomes its last stop |
| | `POST /trucks/:truck/stops/:hole/give-up` | Frees the hole |
| Anyone signed in | `GET /trucks/:truck` | Its usable and cold mix, and each load's id and expiry |
| | `GET /trucks/:truck/load-size?mix_c=&air_c=` | The load for its stops, now or at `leaves_at?` (in the next 7 days) |
| | `GET /trucks/:truck/schedule?lat=&lon=` | When it would finish each stop, and which it skips |
| | `GET /trucks/:truck/offers?lat=&lon=` | Up to 20 holes with their addresses, urgent ones first and then the nearest |
| | `GET /trucks/:truck/stops`, `GET /holes/:id` | Holes, with their addresses |
| | `GET /balance`, `GET /trucks/:truck/balance` | Loaded + received = laid + handed over + discarded + aboard |
| | `GET /loads/:id` | Where each kilogram of a load went, and its `corrections` |
| | `GET /estimates` | The factor for each size of hole |
| | `GET /trucks`, `GET /loads`, `GET /holes` | Pages, by `limit?` and `after?`. Holes can be filtered by `status?` |
| Anyone | `GET /healthz` | Whether the server is running |

## When you're refused
A refusal records nothing. Its `error` says why, and a 409 also has a `code`.

| Who | What happened | What to do |
|-|-|-|
| Crew | A patch gets `cold_mix` | If the clerk hasn't entered your load yet, send the patch again afterward. If the mix is cold by now, name its load in `load_id`. Send each load's part by itself, with `is_finished: false` on all but the last. |
| | A handover gets `cold_mix` | Name the load that you handed over, even if it has gone cold since, and don't discard it. Send each load's part by itself. |
| | A handover gets `no_room` | The other truck is too full, counting its cold mix. Send it again once its crew has recorded what it laid or discarded. |
| | An entry gets `not_enough_mix` | Check the weight and `load_id` against `GET /trucks/:truck`. Your load or a handover may not be entered yet. |
| | A patch gets `already_patched` | If you tapped twice, it's already recorded. If another crew finished the hole, send your share with `is_finished: false`. |
| | A patch gets `taken` | That hole is another truck's stop, so check `hole_id`. If you really did finish it, send the patch again with `is_confirmed: true`. |
| | Accepting an offer gets `taken`, `not_open` or `not_offered` | The hole has gone, or your mix no longer lasts for it. Ask for offers again. |
| | A stop is skipped | Get more mix, or give the stop up. |
| Clerk | A load or a correction gets `no_room` | Check the slip against the truck's capacity. Correct any load that was entered too large, or try again once the crew has recorded what it laid or discarded. |
| | A correction gets `not_enough_mix` | The crew has already used more than that, so check the slip. The lowest that you can send is the load's `kg` less what its truck still has of it. |
| Dispatcher | A new stop gets `taken` | Remove it from the other truck first. |
| | A plan leaves an urgent hole unserved | If it's a skipped stop, remove it from that truck. Otherwise add a truck or remove some stops, and preview again. |
| | A hole fits no truck | It may need more than a truck holds, or than can be laid before a load cools (about 3,200 kg). Enter it as several. |

A few habits keep the records true:
- Check a load, a patch, a handover or a discard before you send it. Only a load's weight can be
  corrected, so have the clerk do that and tell the crew. Never discard mix that wasn't there.
- Wait until a new load, or mix that you were handed, shows on your truck before you record its use.
- Keep loads apart, and name the load if you don't lay the oldest hot mix first.
- Record a patch before you ask for a schedule or offers, and discard nearly cold mix before you ask
  for a load's size.

## Limits
- While a size has few patches, two tiny or mistyped reports can multiply its factor.
- A load that's entered twice can only be corrected down to 1 kg, and a hole can't be finished with 0 kg.
- Unknown names in a query are ignored, so `POST /plans?is_preview=true` saves the plan. Put
  `is_preview` in the body.
- `GET /healthz` doesn't look at the database.
- Planning 50 trucks took 0.2 s among 10,000 open holes, and 2 s among 100,000. Among 300,000 it ran
  out of time, and saved nothing.

## What's proved, and what's only tested
`stet prove` checks the proofs, and `stet test --scripts` runs the tests.

**These are proved,** for whatever mix, holes, estimates and distances the calculations are given:
- A hole can be offered exactly if it's within 5 km, and there's enough hot mix to finish it after
  every scheduled visit. The routes list and accept only such holes, and list urgent ones first.
- A schedule takes the stops in order and allows time for each drive and patch. It skips a stop exactly
  if the mix wouldn't last.
- A load is sized for the stops that a full truck would make, and is the least that's enough for them.
- A plan adds only the free holes that it's given, and none twice. Its load lasts for them if the truck
  leaves as planned. It leaves an urgent hole only if no truck fitted it when it was tried, which was
  before that truck was given an ordinary one. A preview saves no stops.
- A fresh load adds only its own weight to the usable mix, and a handover that names no load never
  counts as more hot mix than really changed trucks.
- A patch, a handover or a discard takes just its weight, and takes the oldest mix that it may. Cold
  mix is laid or handed over only if its load is named.
- A factor is the least whole percentage that would have been enough for three in four of the holes
  that it learns from. A hole within its estimate never raises it, and laying mix in a hole never
  raises what that hole needs.

The proofs about needs, schedules and loads hold the estimates fixed. A truck with exactly its planned
load may have to skip a stop if they change, or if its crew names a load that a later stop needed. No
proof sees what SQL does, and they don't rule out a panic, which would fail that request.

**The database checks** before each commit that the kilograms add up, that no truck is overfilled, that
a hole is the stop of at most one truck, that a closed hole stays closed, and that every weight and
every use of a load stays on record.

**These are only tested:**
- Cooling and distances are worked out correctly, and each factor goes with the right holes.
- The routes give the calculations the right rows and what you sent, and save and show their results.
- A plan chooses holes and trucks by its three rounds, and is saved whole or not at all.
- A correction leaves other loads alone, a hole is finished only once, and each refusal has its code.
- Each role can do only its own job, and an ended token saves nothing.

The tests compare the server with a model that follows each kilogram. They also race callers against
each other, lose replies and crash the server. Whether the figures for cooling, driving and work suit
real roads hasn't been tested at all.

# Asphalt While It's Hot

An HTTP service on Postgres that follows cooling asphalt from the plant into potholes. It learns how
much reported holes really take, plans the fleet's morning, sizes each truck's load, and offers crews
nearby holes for the mix that they'd otherwise throw away. NOTES.md has its rules.

## Running it
Build it with `stet build`. It needs a database on Postgres 14 or later, and creates its own tables.

    export ADMIN_TOKEN=$(openssl rand -hex 16) PLANT_LAT=45.07 PLANT_LON=7.68
    export DATABASE_URL=postgres://asphalt@localhost/asphalt
    tmp/main &

It listens on 127.0.0.1:8080, unless you set `HOST` or `PORT`. `HOSTS` lists the names that it answers
to. Here is a short day, which needs curl:

    call() { curl -s "127.0.0.1:8080$2" -H "Authorization: Bearer $1" ${3:+--json "$3"}; echo; }
    token() { call $ADMIN_TOKEN /accounts/$1/token '{}' | cut -d'"' -f4; }

    call $ADMIN_TOKEN /trucks '{"name": "T1", "capacity_kg": 3000}'
    call $ADMIN_TOKEN /accounts '{"name": "Cleo", "role": "clerk"}'
    call $ADMIN_TOKEN /accounts '{"name": "Dan", "role": "dispatcher"}'
    call $ADMIN_TOKEN /accounts '{"name": "T1 crew", "role": "crew", "truck_id": 1}'
    CLERK=$(token 2) DISPATCHER=$(token 3) CREW=$(token 4)

    call $DISPATCHER /holes '{"address": "1 Mill Road", "place": {"lat": 45.08, "lon": 7.68},
      "size": {"length_cm": 200, "width_cm": 100, "depth_cm": 5}}'
    call $DISPATCHER /holes '{"address": "9 Mill Road", "place": {"lat": 45.081, "lon": 7.68},
      "size": {"length_cm": 60, "width_cm": 50, "depth_cm": 5}}'
    call $DISPATCHER /trucks/1/stops '{"hole_id": 1}'

    call $CLERK '/trucks/1/load-size?mix_c=160&air_c=10'   # 360 kg
    call $CLERK /trucks/1/loads '{"kg": 360, "mix_c": 160, "air_c": 10}'

    call $CREW /trucks/1/patches '{"hole_id": 1, "kg": 290}'
    call $CREW '/trucks/1/offers?lat=45.08&lon=7.68'       # hole 2, for 54 of the 70 kg left
    call $CREW /trucks/1/offers/2/accept '{"lat": 45.08, "lon": 7.68}'
    call $CREW /trucks/1/patches '{"hole_id": 2, "kg": 60}'
    call $CREW /trucks/1/discards '{"kg": 10}'
    call $CREW /balance

## A planned morning
This goes on from that day, with a second truck and four more holes, of which the last is urgent:

    call $ADMIN_TOKEN /trucks '{"name": "T2", "capacity_kg": 3000}'
    for lat in 45.10 45.04 45.09 45.05; do                 # holes 3 to 6
      call $DISPATCHER /holes '{"address": "High Street", "place": {"lat": '$lat', "lon": 7.68},
        "size": {"length_cm": 100, "width_cm": 100, "depth_cm": 4}}'
    done
    call $DISPATCHER /holes/6/urgency '{"is_urgent": true}'

    call $DISPATCHER /plans '{"truck_ids": [1, 2], "mix_c": 160, "air_c": 10, "is_preview": true}'
    call $DISPATCHER /plans '{"truck_ids": [1, 2], "mix_c": 160, "air_c": 10}'
    call $CLERK /trucks/1/loads '{"kg": 288, "mix_c": 160, "air_c": 10}'   # for holes 6 and 4
    call $CLERK /trucks/2/loads '{"kg": 288, "mix_c": 160, "air_c": 10}'   # for holes 3 and 5

A preview gives the same reply as the plan, and saves nothing. Each of the reply's `trucks` has its
`truck_id`, its `added_hole_ids` and the fields of its load's size. `unserved_urgent_hole_ids` lists
the urgent holes that are still free, or are a skipped stop of one of those trucks. A plan records no
load, and its stops are ordinary stops. **They take effect at once, whatever its `leaves_at`,** so a
plan for tomorrow changes today's schedules and offers. Its loads are only promised to last while the
estimates don't rise.

Each truck keeps its stops, and the plan adds free holes after them, at any distance. A hole *fits* a
truck if, as its last stop, a load's size wouldn't skip it. One that isn't urgent also has to be
finished `reserve_minutes` before the fresh load expires, which keeps time for laying the remainder.
**A plan follows these three rounds, and may not be the shortest route:**
1. Each urgent hole, oldest first, goes to the truck that would finish it soonest, of those that it
   fits.
2. The other holes go the same way, until this round has added as many as there are trucks. So distant
   holes get their turn.
3. Until no free hole fits any truck, the truck whose last visit ends first, of those that some hole
   fits, takes the fitting hole that's nearest to that visit.

Ties go to the hole that was entered first, and to the truck that's listed first. Planning 50 trucks
took 0.2 s among 10,000 open holes, and 2 s among 100,000. Among 300,000 it ran out of time, which
gives a 500 or a 503 and saves nothing.

## Routes
Weights are whole kilograms, times are RFC 3339, and `?` marks a field that may be left out.

| Who | Route | What it takes or gives |
|-|-|-|
| Admin | `POST /trucks` | `name`, `capacity_kg` |
| | `POST /accounts`, `GET /accounts` | `name`, `role` (`clerk`, `dispatcher`, `crew` or `admin`), and a crew's `truck_id` |
| | `POST /accounts/:id/token` | Gives a new token, and ends the last one once its writes that are under way are done. Account 1's is `ADMIN_TOKEN`, so change that instead |
| Clerk | `POST /trucks/:truck/loads` | `kg`, `mix_c`, `air_c`, `loaded_at?` (in the last 24 hours) |
| | `POST /loads/:id/weight` | `kg`, which is what the load really weighed at the plant. Gives the corrected load |
| Dispatcher | `POST /holes` | `address`, `place`, `size` (up to 20 m a side and 1 m deep), `is_urgent?` |
| | `POST /holes/:id/urgency` | `is_urgent`, for an open hole |
| | `POST /holes/:id/withdraw` | For a duplicate or a mistake |
| | `POST /trucks/:truck/stops` | `hole_id`, which becomes the truck's last stop |
| | `DELETE /trucks/:truck/stops/:hole` | Frees the hole |
| | `POST /plans` | `truck_ids` (1 to 50), `mix_c`, `air_c`, `leaves_at?`, `reserve_minutes?` (0 to 120, or else 20), `is_preview?` |
| The truck's crew | `POST /trucks/:truck/patches` | `hole_id`, `kg`, `load_id?`, `is_finished?`, `is_confirmed?` |
| | `POST /trucks/:truck/handovers` | `to_truck_id`, `kg`, `load_id?` |
| | `POST /trucks/:truck/discards` | `kg`, `load_id?` |
| | `POST /trucks/:truck/offers/:hole/accept` | The truck's `lat` and `lon`. The hole becomes its last stop, if it can still be offered |
| | `POST /trucks/:truck/stops/:hole/give-up` | Frees the hole |
| Anyone signed in | `GET /trucks/:truck` | Its usable and cold mix, and when each load expires |
| | `GET /trucks/:truck/load-size?mix_c=&air_c=` | The load for its stops, now or at `leaves_at?` (in the next 7 days) |
| | `GET /trucks/:truck/schedule?lat=&lon=` | When it would finish each stop, and which it has to skip |
| | `GET /trucks/:truck/offers?lat=&lon=` | Up to 20 extra holes within 5 km of where its schedule ends: urgent ones first, then nearest first. Each has its hole's `is_urgent`, `address` and `place` |
| | `GET /trucks/:truck/stops`, `GET /holes/:id` | Holes, with their addresses |
| | `GET /balance`, `GET /trucks/:truck/balance` | Loaded + received = laid + handed over + discarded + aboard |
| | `GET /loads/:id` | Where each kilogram of a load went, and its `corrections`, oldest first, each with `from_kg`, `to_kg` and `recorded_at` |
| | `GET /estimates` | What has been learned for each size of hole |
| | `GET /trucks`, `GET /loads`, `GET /holes` | Pages, by `limit?` and `after?`. Holes can be filtered by `status?` |

Send an `Idempotency-Key` header with a write, so that a retry isn't recorded twice. A key lasts a day,
and a retry after that is recorded again. A refusal has an `error`, and a 409 has a `code` such as
`not_enough_mix`, `no_room`, `taken` or `not_offered`.
`GET /healthz` needs no token.

## What to do when
- **A patch gets `cold_mix`.** Without `load_id`, a patch counts against hot mix alone. If the clerk
  hasn't entered your load yet, send the patch again once that's done. If you laid cold mix, name its
  load. A patch names only one, so send each part by itself, with `is_finished: false` on all but
  the last.
- **A patch gets `already_patched`.** If it was a double tap, it's already recorded. If another crew
  finished the hole first, send your share with `is_finished: false`, which adds to the hole's total.
  Only an `Idempotency-Key` keeps an unfinished patch from being recorded twice.
- **A patch gets `taken`.** That hole is another truck's stop, and nothing was recorded. Check the
  `hole_id` against the address in `GET /holes/:id`. If you really did finish it, send the patch again
  with `is_confirmed: true`, which takes it off their list for good. A slip onto a free hole can't be
  caught. Nor can one onto a withdrawn hole or another of your own stops, or in an unfinished patch.
- **A handover gets `cold_mix`.** While you have any cold mix aboard, send a handover with the
  `load_id` of the load that it came from, which `GET /trucks/:truck` lists. Do that even if the mix
  has gone cold since you handed it over, and don't discard it. If it came from two loads, send each
  part by itself.
- **You were handed mix.** Only the crew that gave it records that. Wait until `GET /trucks/:truck`
  shows it before you send your patch. It keeps its expiry, so if that has passed by then, send the
  patch with its `load_id`, even if the mix was hot when you laid it.
- **You have several loads aboard.** Keep them apart. If you don't lay the oldest hot mix first, name
  the load, and wait for the clerk if it isn't entered yet. Otherwise your old mix is shown with the
  fresh load's expiry.
- **You have mix left over.** Record a discard or a handover. A discard takes the oldest mix, cold or
  hot, unless you name a load.
- **You're about to send an entry.** Check it. Patches, handovers and discards are final, and so are a
  load's truck, temperatures and times.
- **A load's weight was mistyped.** The clerk sends the real weight, as in
  `call $CLERK /loads/1/weight '{"kg": 380}'`, however old the load is. The difference goes on or off
  the truck that was loaded, and the old weight stays on record. Tell the crew, since a stop may now
  be skipped. Don't have them discard mix that was never there: that can't be undone, and it blocks
  the correction.
- **A correction gets `not_enough_mix`.** The crew has already laid, handed over or discarded more of
  that load than the new weight. Check the slip again. The lowest that you can send is the load's `kg`
  less what its own truck still has of it, and `GET /loads/:id` shows both.
- **A correction gets `no_room`.** If the weight is more than the truck's `capacity_kg`, it can't be
  right, so check the slip. Otherwise, with the difference, the truck would now have more aboard than
  it holds, counting cold mix. Correct any of its loads that were entered too large first, or send it
  again once the crew has recorded what it laid or discarded.
- **You're partway through a patch.** Record it before you ask for a schedule or offers. Until then
  they allow its whole time again, so they may skip it and offer you the mix that you're laying.
- **A stop is skipped.** No mix is kept for it, so get more mix or give it up.
- **A plan leaves an urgent hole unserved.** If it's a skipped stop, remove it from that truck, since a
  plan never moves a stop. If it's free, it fitted none of the trucks after their own stops and the
  older urgent holes. Plan with another truck, or remove some stops, and preview again.
- **A hole is too large for one load.** Enter it as several. It's skipped if it needs more than a
  truck holds, or than can be laid before a load cools (about 3,200 kg).
- **A truck is full of mix that's nearly cold.** Discard that before you ask for a load's size, which
  only counts on the room of mix that has expired.

## How it estimates
- **Life.** Mix cools toward the air's temperature with a time constant of 7 hours, and expires at
  110 °C. A load at 160 °C on a 10 °C day lasts 170 minutes (src/mix.stet).
- **Need.** A report's volume is weighed at 2,400 kg/m³. Its estimate is that times a factor, rounded
  up to a kilogram. The factor starts at 150%, and is the least whole percentage whose estimates would
  have been enough for three in four of the last 50 patched holes of its size. Holes that were ever
  withdrawn are left out. An open hole needs its estimate less all that's been laid in it, but never
  less than a third of the estimate, rounded up. That sets both its mix and its working time
  (src/needs.stet).
- **Time.** A truck covers 18 km/h as the crow flies (src/travel.stet), and a patch takes 10 minutes
  plus a minute for each 20 kg (src/scheduling.stet).

## What's proved, checked and tested
**Proved,** of the calculations, for whatever mix, holes, estimates and distances they're given:
- A factor is the least whole percentage that would have been enough for three in four of the holes
  that it's learned from, with 150% standing in until there are five. A hole that takes no more in all
  than its estimate never raises it, even by pushing out the oldest or by a late share.
- A hole needs its estimate less what's been laid in it, or a third of the estimate, rounded up, if
  that's more. Laying more never raises that.
- A schedule takes the stops in order. The first drive begins where the truck is, each later one
  begins at the last stop that was visited, and time is allowed for each drive and patch. A stop is
  skipped exactly if the mix wouldn't last for it and for the visits before it.
- A hole can be offered exactly if it's within 5 km of where the schedule ends, and there's enough hot
  mix to finish it after every scheduled visit. No mix is kept for a skipped stop. The list has the
  first 20 of those holes, urgent ones first and then by distance, or all of them if there are fewer.
- If a schedule's first patch takes what it needs, names no load and is recorded when it was due to
  end, there's hot mix for it. What's left covers the later visits, as that schedule showed them.
- A load is sized for just the stops that the truck would make if it were filled up. It's the least
  that's enough for those, a truck that takes it makes the same stops, and it fits once the cold mix
  is gone.
- A plan's load is enough for a truck that leaves as planned to visit each added stop, and to finish
  those that aren't urgent before the reserve begins. The added stops don't change which of its
  earlier ones are skipped.
- A plan adds only the free holes that it's given, and none twice. It leaves one free only if that
  fits no truck in the end. If it leaves an urgent one, then each truck was tried for it, and didn't
  fit, before that truck was given an ordinary one.
- Usable mix is just what hasn't expired, and a fresh load adds only its own weight to it. Once the
  older mix has expired, no visit or offer has more than that load to draw on, and nor has a handover
  unless it names an older one.
- A patch, a handover or a discard takes just its weight off the truck, and changes no expiry. If it
  names a load, no other is taken. Cold mix is laid or handed over only if its load is named. Of the
  mix that it may take, it takes what expires first, and it's refused for lack of mix only if that's
  too little.
- A handover that names no load is refused while any cold mix is aboard. If it's accepted, then
  whichever mix really changed trucks, it never counts as more hot mix than that, then or later.

**Proved of the routes:** a hole is listed as an offer, or accepted, only if it passes the rule for
offers. That goes by the position in the request, the clock's time, and the mix and stops that were
read for that truck. A plan saves no stops for a truck but those that were worked out for it, and a
preview saves none.

**Where the proofs stop:**
- **Those on schedules and loads assume that the estimates stay the same.** But any crew's hole that
  takes more than its estimate can raise them. A truck with exactly the load that a plan or a load's
  size gave may then have to skip a stop. So may one that had a skipped stop, if they fall and that
  comes to fit. A crew that names a load may also use up what a later stop needed.
- They take a load's life and the distance between two places as given. It's only tested that a hole's
  estimate is its report times the factor for its own size.
- They don't see what a SQL statement reads or writes, or all that a calculation is handed. So it's
  only tested that the routes look at all of the free holes and no others, that each hole is judged by
  its own place, urgency and remaining need, and that a plan or a load's size goes by the temperatures,
  time and reserve that you sent.
- Nothing about correcting a weight is proved.
- They don't rule out a panic, which would fail that request.

**Checked by the database before each commit:** every load, and each truck's share of it, adds up and
is never negative. What a hole took is what came off trucks for it. Nothing about a load changes but
its weight, and every weight that it has had stays on record, in order. A record of what became of it
never changes. No truck carries more than its capacity, and no weight is changed to more than that. A
hole is the stop of at most one truck, and only while it's open. Nothing about a patched hole changes
but its total. A withdrawn one is never reopened, its urgency never changes, and its withdrawal stays
on record if it's patched. Account 1 has no token but `ADMIN_TOKEN`.

**Only tested:** reading the right rows for those calculations and saving their results, which hole
and truck a plan's rounds choose, that an urgent hole which was passed over doesn't come to fit later,
which urgent holes are unserved, that a plan is saved whole and moves no stop, the replies that show a
truck, a schedule, an offer's address and place, a plan, a load's size or a balance, cooling,
distances, which holes a factor is learned from, whether a refusal is `cold_mix` or `not_enough_mix`,
that a second finishing patch is refused, or an unconfirmed one for another truck's stop, that a
correction leaves other loads alone and is refused only where it has to be, who may do what, and that
nothing is saved by a token once the admin is told that it has ended. The tests compare the server
with a model that follows each kilogram, on every kind of entry that a clerk or a crew makes, and on
each schedule, offer, plan and load size. They also race crews, plans, corrections and the end of a
token against each other, lose replies and crash the server. Whether the estimates suit real roads
hasn't been tested at all.

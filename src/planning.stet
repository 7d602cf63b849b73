// Looking ahead for a truck. This gives the stored facts to the rules in scheduling.stet and
// sizing.stet.
import error
import format { Flat }
import json { Json }
import settings
import server/db { Tx }
import server/http { Created, SignedIn }
import server/verbs { Verbs }
import ./access { Crew, Identity }
import ./estimates
import ./facts
import ./holes { Hole }
import ./mix { AirCelsius, MixCelsius }
import ./needs { Estimator }
import ./scheduling { Offer, Schedule, Visit }
import ./sizing { Departure, LoadSize }
import ./stops
import ./travel { Place }
import ./trucks

pub fn add_routes(edit router: http.Router<Identity>) {
  router.query("GET /trucks/:truck/schedule", show_schedule)
  router.query("GET /trucks/:truck/offers", list_offers)
  router.change("POST /trucks/:truck/offers/:hole/accept", accept_offer)
  router.query("GET /trucks/:truck/load-size", show_load_size)
}

// The truck's stops, if it sets out from `here` now.
fn schedule_from(edit tx: Tx, truck: Int, here: Place, estimator: Estimator) -> Schedule {
  claim if succeeds {
    last trucks.lots_aboard(_, carrier) returned lots
      and carrier == truck
      and last facts.jobs_of(_, owner, _) returned jobs
      and owner == truck
      and last Clock.now() returned now
      and result.lots == lots
      and result.follows(scheduling.itinerary(lots, here, now, jobs))
  }

  jobs = facts.jobs_of(edit tx, truck, estimator)
  Schedule(trucks.lots_aboard(edit tx, truck), here, Clock.now(), jobs)
}

spec fn is_schedule_from(schedule: Schedule, truck: Int, here: Place) -> Bool {
  last schedule_from(_, asked, from, _) returned made
    and asked == truck
    and identical(from, here)
    and identical(made, schedule)
}

data ScheduleView is Json { visits: List<Visit>, skipped_hole_ids: List<Int>, spare_kg: Int }

fn show_schedule(_: SignedIn<Identity>, edit tx: Tx, truck: Int, here: Position) -> ScheduleView {
  _ = trucks.find(edit tx, truck)
  estimator = estimates.current(edit tx)
  schedule = schedule_from(edit tx, truck, here.place(), estimator)
  ScheduleView {
    visits: schedule.visits,
    skipped_hole_ids: schedule.skipped,
    spare_kg: schedule.spare_kg,
  }
}

// Where the truck is. The caller says, since a position that was stored could be stale.
data Position is http.Query { lat: travel.Latitude, lon: travel.Longitude }

fn Position.place(self) -> Place { Place { lat: @lat, lon: @lon } }

data OfferView is Json { visit: Flat<Visit>, is_urgent: Bool, address: Text, place: Place }
data Offers is Json { spare_kg: Int, offers: List<OfferView> }

// Addresses are read only for the few holes that are listed.
fn with_addresses(edit tx: Tx, offers: [Offer]) -> List<OfferView> {
  ids = offers.map(offer => offer.visit.hole_id)
  listed = tx.all<Hole>("select * from {access.holes()} where id = any({ids})")
  offers.map(offer => {
    hole = listed.first_where(each => each.id.value == offer.visit.hole_id)
      else panic("it was just read, in the same snapshot")
    OfferView {
      visit: Flat(offer.visit),
      is_urgent: offer.is_urgent,
      address: hole.address,
      place: hole.place,
    }
  })
}

fn list_offers(_: SignedIn<Identity>, edit tx: Tx, truck: Int, here: Position) -> Offers {
  claim if succeeds {
    last Schedule.offers(schedule, _) returned offers
      and result.offers.map(shown => Offer { visit: shown.visit.value, is_urgent: shown.is_urgent })
        == offers
      and is_schedule_from(schedule, truck, Place { lat: here.lat, lon: here.lon })
  }

  _ = trucks.find(edit tx, truck)
  estimator = estimates.current(edit tx)
  schedule = schedule_from(edit tx, truck, here.place(), estimator)
  jobs = facts.free_jobs_near(edit tx, schedule.place, scheduling.nearby_m, estimator)
  Offers { spare_kg: schedule.spare_kg, offers: with_addresses(edit tx, schedule.offers(jobs)) }
}

// An offer isn't stored or reserved. The mix has cooled since it was shown, so it's judged again.
fn accept_offer(crew: Crew, edit tx: Tx, hole: Int, here: Place) -> Created<Visit> {
  claim if succeeds { Schedule.offer returned some(_) }

  // The stop that's added is a hole that was just offered, by this truck's schedule from here.
  claim before stops.append(_, _, truck, added) {
    truck == crew.truck
      and last Schedule.offer(schedule, job) returned some(_)
      and is_schedule_from(schedule, truck, here)
      and job.hole_id == added.id.value
      and identical(job.place, added.place)
  }

  wanted = holes.find(edit tx, hole)
  stops.require_free(wanted)
  estimator = estimates.current(edit tx)
  visit = schedule_from(edit tx, crew.truck, here, estimator)
      .offer(facts.job_for(wanted, estimator))
    else fail error.conflict(
      "That hole is too far, or the mix won't last for it.",
      code: "not_offered",
    )
  _ = stops.append(edit tx, crew.holes(), crew.truck, wanted)
  Created(visit)
}

pub data Plant { place: Place }

// `leaves_at` is for planning ahead. The truck is taken to leave as it's loaded.
data Loading is http.Query { mix_c: MixCelsius, air_c: AirCelsius, leaves_at: Moment? = none }

pub fn departure_at(wanted: Moment?, mix_c: MixCelsius, air_c: AirCelsius) -> Departure {
  now = Clock.now()
  leaves_at = wanted else now
  if not (now <= leaves_at <= now + 7 * 24h) {
    fail error.with_field(error.bad_request("It has to be in the next 7 days."), "leaves_at")
  }

  Departure {
    plant: settings.Given<Plant>.get().place,
    leaves_at,
    fresh_expires_at: leaves_at + mix.life(mix_c, air_c),
  }
}

pub data LoadSizeView is Json {
  load_kg: Int,
  discard_first_kg: Int,
  expires_at: Moment,
  visits: List<Visit>,
  skipped_hole_ids: List<Int>,
}

pub fn LoadSizeView.of(sized: LoadSize, departure: Departure) -> LoadSizeView {
  LoadSizeView {
    load_kg: sized.load_kg,
    discard_first_kg: sized.discard_first_kg,
    expires_at: departure.fresh_expires_at,
    visits: sized.visits,
    skipped_hole_ids: sized.skipped,
  }
}

fn show_load_size(
  _: SignedIn<Identity>,
  edit tx: Tx,
  truck: Int,
  loading: Loading,
) -> LoadSizeView {
  departure = departure_at(loading.leaves_at, loading.mix_c, loading.air_c)
  found = trucks.find(edit tx, truck)
  estimator = estimates.current(edit tx)
  before = facts.before_loading(edit tx, found, estimator)
  sized = sizing.size_load(before.aboard, before.capacity_kg, departure, before.stops)
  LoadSizeView.of(sized, departure)
}

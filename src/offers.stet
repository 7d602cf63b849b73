// The extra holes that a crew may take after its schedule. scheduling.stet says which those are.
import error
import format { Flat }
import json { Json }
import server/db { Tx }
import server/http { Created, SignedIn }
import server/verbs { Verbs }
import ./access { Crew, Identity }
import ./estimates
import ./facts
import ./holes { Hole }
import ./schedules { Position, is_schedule_from, schedule_from }
import ./scheduling { Offer, Schedule, Visit }
import ./stops
import ./travel { Place }
import ./trucks

pub fn add_routes(edit router: http.Router<Identity>) {
  router.query("GET /trucks/:truck/offers", list_offers)
  router.change("POST /trucks/:truck/offers/:hole/accept", accept_offer)
}

data OfferView is Json { visit: Flat<Visit>, is_urgent: Bool, address: Text, place: Place }
data Offers is Json { spare_kg: Int, offers: List<OfferView> }

// Addresses are read only for the few holes that are listed.
fn with_addresses(edit tx: Tx, offers: [Offer]) -> List<OfferView> {
  ids = offers.map(offer => offer.visit.hole_id)
  listed = tx.all<Hole>("select * from {access.holes()} where id = any({ids})")
  offers.map(offer => {
    hole = listed.first_where(each => each.id.value == offer.visit.hole_id)
      else panic("it was just read, in the same snapshot")
    OfferView {
      visit: Flat(offer.visit),
      is_urgent: offer.is_urgent,
      address: hole.address,
      place: hole.place,
    }
  })
}

fn list_offers(_: SignedIn<Identity>, edit tx: Tx, truck: Int, here: Position) -> Offers {
  claim if succeeds {
    last Schedule.offers(schedule, _) returned offers
      and result.offers.map(shown => Offer { visit: shown.visit.value, is_urgent: shown.is_urgent })
        == offers
      and is_schedule_from(schedule, truck, Place { lat: here.lat, lon: here.lon })
  }

  _ = trucks.find(edit tx, truck)
  estimator = estimates.current(edit tx)
  schedule = schedule_from(edit tx, truck, here.place(), estimator)
  jobs = facts.free_jobs_near(edit tx, schedule.place, scheduling.nearby_m, estimator)
  Offers { spare_kg: schedule.spare_kg, offers: with_addresses(edit tx, schedule.offers(jobs)) }
}

// An offer isn't stored or reserved. The mix has cooled since it was shown, so it's judged again.
fn accept_offer(crew: Crew, edit tx: Tx, hole: Int, here: Place) -> Created<Visit> {
  claim if succeeds { Schedule.offer returned some(_) }

  // The stop that's added is a hole that was just offered, by this truck's schedule from here.
  claim before stops.append(_, _, truck, added) {
    truck == crew.truck
      and last Schedule.offer(schedule, job) returned some(_)
      and is_schedule_from(schedule, truck, here)
      and job.hole_id == added.id.value
      and identical(job.place, added.place)
  }

  wanted = holes.find(edit tx, hole)
  stops.require_free(wanted)
  estimator = estimates.current(edit tx)
  schedule = schedule_from(edit tx, crew.truck, here, estimator)
  visit = schedule.offer(facts.job_for(wanted, estimator)) else fail error.conflict(
    "That hole is too far, or the mix won't last for it.",
    code: "not_offered",
  )
  _ = stops.append(edit tx, crew.holes(), crew.truck, wanted)
  Created(visit)
}

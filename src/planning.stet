// Looking ahead for a truck. The rules are in schedule.stet, and this gives them the stored facts.
import error
import json { Json }
import sql { Row }
import server/db { Tx }
import server/http { Created, SignedIn }
import server/verbs { Verbs }
import ./access { Crew }
import ./estimates
import ./holes { Hole }
import ./needs { Estimator, ReportedKg }
import ./schedule { Job, Schedule, Visit }
import ./stops
import ./travel { Place }
import ./trucks

pub fn add_routes(edit router: http.Router<Text>) {
  router.query("GET /trucks/:truck/schedule", show_schedule)
  router.query("GET /trucks/:truck/offers", list_offers)
  router.change("POST /trucks/:truck/offers/:hole/accept", accept_offer)
}

fn job_for(hole: Hole, estimator: Estimator) -> Job {
  Job { hole_id: hole.id.value, place: hole.place, need_kg: estimator.need_kg(hole.reported_kg) }
}

// The truck's stops, if it sets out from `here` now.
fn schedule_from(edit tx: Tx, truck: Int, here: Place, estimator: Estimator) -> Schedule {
  jobs = stops.of_truck(edit tx, truck).map(hole => job_for(hole, estimator))
  Schedule(trucks.lots_aboard(edit tx, truck), here, Clock.now(), jobs)
}

data ScheduleView is Json { visits: List<Visit>, skipped_hole_ids: List<Int>, spare_kg: Int }

fn show_schedule(_: SignedIn<Text>, edit tx: Tx, truck: Int, here: Position) -> ScheduleView {
  _ = trucks.find(edit tx, truck)
  estimator = estimates.current(edit tx)
  planned = schedule_from(edit tx, truck, here.place(), estimator)
  ScheduleView {
    visits: planned.visits,
    skipped_hole_ids: planned.skipped,
    spare_kg: planned.spare_kg,
  }
}

// Where the truck is. The caller says, since a position that was stored could be stale.
data Position is http.Query { lat: travel.Latitude, lon: travel.Longitude }

fn Position.place(self) -> Place { Place { lat: @lat, lon: @lon } }

data FreeHole is Row { id: Int, place: Place, reported_kg: ReportedKg }

// The open holes that no truck has. The band of latitude only saves reading those that are far off.
fn free_jobs_around(edit tx: Tx, place: Place, estimator: Estimator) -> List<Job> {
  span = travel.degrees_spanning(schedule.nearby_m)
  free = tx.all<FreeHole>("""
    select id, lat, lon, reported_kg from {access.holes()}
    where status = 'open' and truck_id is null and lat between {place.lat - span} and {place.lat + span}
    """)
  free.map(hole => Job {
    hole_id: hole.id,
    place: hole.place,
    need_kg: estimator.need_kg(hole.reported_kg),
  })
}

data Offers is Json { spare_kg: Int, offers: List<Visit> }

fn list_offers(_: SignedIn<Text>, edit tx: Tx, truck: Int, here: Position) -> Offers {
  _ = trucks.find(edit tx, truck)
  estimator = estimates.current(edit tx)
  planned = schedule_from(edit tx, truck, here.place(), estimator)
  jobs = free_jobs_around(edit tx, planned.place, estimator)
  Offers { spare_kg: planned.spare_kg, offers: planned.offers(jobs) }
}

// An offer isn't stored or reserved. The mix has cooled since it was shown, so it's judged again.
fn accept_offer(crew: Crew, edit tx: Tx, hole: Int, here: Place) -> Created<Visit> {
  claim if succeeds { Schedule.offer returned some(_) }

  wanted = holes.find(edit tx, hole)
  stops.require_free(wanted)
  estimator = estimates.current(edit tx)
  visit = schedule_from(edit tx, crew.truck, here, estimator).offer(job_for(wanted, estimator))
    else fail error.conflict(
      "That hole is too far, or the mix won't last for it.",
      code: "not_offered",
    )
  _ = stops.append(edit tx, crew.holes(), crew.truck, wanted)
  Created(visit)
}

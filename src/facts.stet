// Reads the stored facts that schedules, offers, load sizes and plans are worked out from.
import sql { Row }
import server/db { Tx }
import ./access
import ./holes { Hole }
import ./needs { Estimator, ReportedKg }
import ./scheduling { Job }
import ./sizing
import ./stops
import ./travel { Meters, Place }
import ./trucks

// The columns that a job is made from. A plan reads these for every free hole, so they're few.
data HoleFacts is Row {
  id: Int,
  place: Place,
  reported_kg: ReportedKg,
  laid_kg: Int,
  is_urgent: Bool,
}

fn HoleFacts.job(self, estimator: Estimator) -> Job {
  Job {
    hole_id: @id,
    place: @place,
    need_kg: estimator.need_kg(@reported_kg, @laid_kg),
    is_urgent: @is_urgent,
  }
}

pub fn job_for(hole: Hole, estimator: Estimator) -> Job {
  Hole { id, place, reported_kg, laid_kg, is_urgent, .. } = hole
  HoleFacts { id: id.value, place, reported_kg, laid_kg, is_urgent }.job(estimator)
}

// The truck's stops, in order.
pub fn jobs_of(edit tx: Tx, truck: Int, estimator: Estimator) -> List<Job> {
  stops.of_truck(edit tx, truck).map(hole => job_for(hole, estimator))
}

// A truck as it is before it's loaded.
pub fn before_loading(edit tx: Tx, truck: trucks.Truck, estimator: Estimator) -> sizing.Truck {
  sizing.Truck {
    capacity_kg: truck.capacity_kg,
    aboard: trucks.lots_aboard(edit tx, truck.id.value),
    stops: jobs_of(edit tx, truck.id.value, estimator),
  }
}

// ## Free holes, which are open and are no truck's stop

// Every free hole within this distance, and some that aren't. It goes by latitude alone, which has
// an index, so the caller still has to measure each.
pub fn free_jobs_near(
  edit tx: Tx,
  place: Place,
  within: Meters,
  estimator: Estimator,
) -> List<Job> {
  span = travel.degrees_spanning(within)
  free_jobs_between(edit tx, place.lat - span, place.lat + span, estimator)
}

// A plan may add a hole at any distance, so its band of latitude runs from pole to pole.
pub fn all_free_jobs(edit tx: Tx, estimator: Estimator) -> List<Job> {
  free_jobs_between(edit tx, south: -90.0, north: 90.0, estimator)
}

fn free_jobs_between(edit tx: Tx, south: F64, north: F64, estimator: Estimator) -> List<Job> {
  free = tx.all<HoleFacts>("""
    select id, lat, lon, reported_kg, laid_kg, is_urgent from {access.holes()}
    where status = 'open' and truck_id is null and lat between {south} and {north}
    """)
  free.map(hole => hole.job(estimator))
}

// Looking ahead for a truck. The rules are in schedule.stet, and this gives them the stored facts.
import json { Json }
import server/db { Tx }
import server/http { SignedIn }
import server/verbs { Verbs }
import ./estimates
import ./holes { Hole }
import ./needs { Estimator }
import ./schedule { Job, Schedule, Visit }
import ./stops
import ./travel { Place }
import ./trucks

pub fn add_routes(edit router: http.Router<Text>) {
  router.query("GET /trucks/:truck/schedule", show_schedule)
}

fn job_for(hole: Hole, estimator: Estimator) -> Job {
  Job { hole_id: hole.id.value, place: hole.place, need_kg: estimator.need_kg(hole.reported_kg) }
}

// The truck's stops, if it sets out from `here` now.
fn schedule_from(edit tx: Tx, truck: Int, here: Place, estimator: Estimator) -> Schedule {
  jobs = stops.of_truck(edit tx, truck).map(hole => job_for(hole, estimator))
  Schedule(trucks.lots_aboard(edit tx, truck), here, Clock.now(), jobs)
}

data ScheduleView is Json { visits: List<Visit>, skipped_hole_ids: List<Int>, spare_kg: Int }

fn show_schedule(_: SignedIn<Text>, edit tx: Tx, truck: Int, here: Position) -> ScheduleView {
  _ = trucks.find(edit tx, truck)
  estimator = estimates.current(edit tx)
  planned = schedule_from(edit tx, truck, here.place(), estimator)
  ScheduleView {
    visits: planned.visits,
    skipped_hole_ids: planned.skipped,
    spare_kg: planned.spare_kg,
  }
}

// Where the truck is. The caller says, since a position that was stored could be stale.
data Position is http.Query { lat: travel.Latitude, lon: travel.Longitude }

fn Position.place(self) -> Place { Place { lat: @lat, lon: @lon } }

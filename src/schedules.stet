// A truck's schedule from where it is now. scheduling.stet works that out.
import json { Json }
import server/db { Tx }
import server/http { SignedIn }
import server/verbs { Verbs }
import ./access { Identity }
import ./estimates
import ./facts
import ./needs { Estimator }
import ./scheduling { Schedule, Visit }
import ./travel { Place }
import ./trucks

pub fn add_routes(edit router: http.Router<Identity>) {
  router.query("GET /trucks/:truck/schedule", show_schedule)
}

// The truck's stops, if it sets out from `here` now.
pub fn schedule_from(edit tx: Tx, truck: Int, here: Place, estimator: Estimator) -> Schedule {
  claim if succeeds {
    last trucks.lots_aboard(_, carrier) returned lots
      and carrier == truck
      and last facts.jobs_of(_, owner, _) returned jobs
      and owner == truck
      and last Clock.now() returned now
      and result.lots == lots
      and result.follows(scheduling.itinerary(lots, here, now, jobs))
  }

  jobs = facts.jobs_of(edit tx, truck, estimator)
  Schedule(trucks.lots_aboard(edit tx, truck), here, Clock.now(), jobs)
}

pub spec fn is_schedule_from(schedule: Schedule, truck: Int, here: Place) -> Bool {
  last schedule_from(_, asked, from, _) returned made
    and asked == truck
    and identical(from, here)
    and identical(made, schedule)
}

data ScheduleView is Json { visits: List<Visit>, skipped_hole_ids: List<Int>, spare_kg: Int }

fn show_schedule(_: SignedIn<Identity>, edit tx: Tx, truck: Int, here: Position) -> ScheduleView {
  _ = trucks.find(edit tx, truck)
  estimator = estimates.current(edit tx)
  schedule = schedule_from(edit tx, truck, here.place(), estimator)
  ScheduleView {
    visits: schedule.visits,
    skipped_hole_ids: schedule.skipped,
    spare_kg: schedule.spare_kg,
  }
}

// Where the truck is. The caller says, since a position that was stored could be stale.
pub data Position is http.Query { lat: travel.Latitude, lon: travel.Longitude }

pub fn Position.place(self) -> Place { Place { lat: @lat, lon: @lon } }

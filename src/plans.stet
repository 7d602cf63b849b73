// A dispatcher's plan for several trucks at once. planning.stet works it out, and this saves the
// stops that it adds.
import format { Flat }
import json { Json }
import server/db { Tx }
import server/http { Created }
import server/verbs { Verbs }
import ./access { Dispatcher, Identity }
import ./estimates
import ./facts
import ./planning
import ./load_sizes { LoadSizeView }
import ./mix { AirCelsius, MixCelsius }
import ./plant
import ./stops
import ./trucks

pub fn add_routes(edit router: http.Router<Identity>) {
  // A plan is worked out inside its transaction, where it can't pause for other requests.
  router.with(http.Options { cpu: 5s }, group => group.change("POST /plans", make_plan))
}

type TruckIds = List<Int>
  where 1 <= it.size <= 50 and Set.of(it).size == it.size, "must be 1 to 50 different trucks"

type ReserveMinutes = Int where 0 <= it <= 120

data NewPlan is Json {
  truck_ids: TruckIds,
  mix_c: MixCelsius,
  air_c: AirCelsius,
  leaves_at: Moment?,
  reserve_minutes: ReserveMinutes = 20,
  is_preview: Bool = false,
}

data RouteView is Json { truck_id: Int, added_hole_ids: List<Int>, size: Flat<LoadSizeView> }
data PlanView is Json { trucks: List<RouteView>, unserved_urgent_hole_ids: List<Int> }

fn make_plan(dispatcher: Dispatcher, edit tx: Tx, new: NewPlan) -> Created<PlanView> {
  claim if new.is_preview { stops.append_all never called }

  // A truck is given just the holes that the rounds added to its route.
  claim before stops.append_all(_, _, truck, ids) {
    last planning.plan(_, _, _, _) returned made and any at, route in made.routes {
      truck == new.truck_ids[at] and ids == route.added.map(job => job.hole_id)
    }
  }

  departure = plant.departure_at(new.leaves_at, new.mix_c, new.air_c)
  estimator = estimates.current(edit tx)
  before = new.truck_ids.map(truck => {
    found = trucks.find(edit tx, truck)
    facts.before_loading(edit tx, found, estimator)
  })

  free = facts.all_free_jobs(edit tx, estimator)
  plan = planning.plan(before, free, departure, 1m * new.reserve_minutes)

  var shown = List<RouteView>()
  for at, route in plan.routes {
    (truck_id, added_hole_ids) = (new.truck_ids[at], route.added.map(job => job.hole_id))
    if not new.is_preview {
      stops.append_all(dispatcher, edit tx, truck_id, added_hole_ids)
    }

    size = Flat(LoadSizeView.of(route.load_size(), departure))
    shown.push(RouteView { truck_id, added_hole_ids, size })
  }

  Created(PlanView { trucks: shown, unserved_urgent_hole_ids: plan.unserved_urgent() })
}

// How much a truck should load for its stops. sizing.stet works that out.
import json { Json }
import server/db { Tx }
import server/http { SignedIn }
import server/verbs { Verbs }
import ./access { Identity }
import ./estimates
import ./facts
import ./mix { AirCelsius, MixCelsius }
import ./plant
import ./scheduling { Visit }
import ./sizing { Departure, LoadSize }
import ./trucks

pub fn add_routes(edit router: http.Router<Identity>) {
  router.query("GET /trucks/:truck/load-size", show_load_size)
}

// `leaves_at` is for planning ahead. The truck is taken to leave as it's loaded.
data Loading is http.Query { mix_c: MixCelsius, air_c: AirCelsius, leaves_at: Moment? = none }

// A plan shows this for each of its trucks too.
pub data LoadSizeView is Json {
  load_kg: Int,
  discard_first_kg: Int,
  expires_at: Moment,
  visits: List<Visit>,
  skipped_hole_ids: List<Int>,
}

pub fn LoadSizeView.of(sized: LoadSize, departure: Departure) -> LoadSizeView {
  LoadSizeView {
    load_kg: sized.load_kg,
    discard_first_kg: sized.discard_first_kg,
    expires_at: departure.fresh_expires_at,
    visits: sized.visits,
    skipped_hole_ids: sized.skipped,
  }
}

fn show_load_size(
  _: SignedIn<Identity>,
  edit tx: Tx,
  truck: Int,
  loading: Loading,
) -> LoadSizeView {
  departure = plant.departure_at(loading.leaves_at, loading.mix_c, loading.air_c)
  found = trucks.find(edit tx, truck)
  estimator = estimates.current(edit tx)
  before = facts.before_loading(edit tx, found, estimator)
  sized = sizing.size_load(before.aboard, before.capacity_kg, departure, before.stops)
  LoadSizeView.of(sized, departure)
}

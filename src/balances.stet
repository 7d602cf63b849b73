// Where the kilograms went, for the city, a truck or a load.
import json { Json }
import sql { Row }
import server/db { Tx }
import server/http { SignedIn }
import server/row
import server/verbs { Verbs }
import ./access { Identity, Loads, Lots, Movements }
import ./loads { Load }
import ./mix { Fate, Kg }
import ./trucks

pub fn add_routes(edit router: http.Router<Identity>) {
  router.query("GET /balance", city_balance)
  router.query("GET /trucks/:truck/balance", truck_balance)
  router.query("GET /loads/:id", follow_load)
}

// The first two add up to the other four. Each is summed from its own rows, and none is worked out
// as what's left over.
data Balance is Json {
  loaded_kg: Int,
  received_kg: Int,
  laid_kg: Int,
  handed_over_kg: Int,
  discarded_kg: Int,
  aboard_kg: Int,
}

fn add_up(
  edit tx: Tx,
  loaded: sql.Rows<Loads>,
  incoming: sql.Rows<Movements>,
  outgoing: sql.Rows<Movements>,
  aboard: sql.Rows<Lots>,
) -> Balance {
  Balance {
    loaded_kg: row.required(tx.one<Int>("select coalesce(sum(kg), 0)::bigint from {loaded}")),
    received_kg: moved_kg(edit tx, incoming, :handed_over),
    laid_kg: moved_kg(edit tx, outgoing, :laid),
    handed_over_kg: moved_kg(edit tx, outgoing, :handed_over),
    discarded_kg: moved_kg(edit tx, outgoing, :discarded),
    aboard_kg: row.required(
      tx.one<Int>("select coalesce(sum(kg), 0)::bigint from {aboard} where kg > 0")
    ),
  }
}

fn moved_kg(edit tx: Tx, movements: sql.Rows<Movements>, fate: Fate) -> Int {
  row.required(
    tx.one<Int>("select coalesce(sum(kg), 0)::bigint from {movements} where fate = {fate}")
  )
}

fn city_balance(_: SignedIn<Identity>, edit tx: Tx) -> Balance {
  add_up(edit tx, access.loads(), access.movements(), access.movements(), access.lots())
}

fn truck_balance(_: SignedIn<Identity>, edit tx: Tx, truck: Int) -> Balance {
  _ = trucks.find(edit tx, truck)
  add_up(
    edit tx,
    loaded: access.loads().where("truck_id = {truck}"),
    incoming: access.movements().where("to_truck_id = {truck}"),
    outgoing: access.movements().where("truck_id = {truck}"),
    aboard: access.lots().where("truck_id = {truck}"),
  )
}

data Movement is Json, Row {
  truck_id: Int,
  fate: Fate,
  kg: Kg,
  recorded_at: Moment,
  hole_id: Int?,
  to_truck_id: Int?,
}

data Aboard is Json, Row { truck_id: Int, kg: Kg }
data Correction is Json, Row { from_kg: Kg, to_kg: Kg, recorded_at: Moment }

data LoadHistory is Json {
  load: Load,
  movements: List<Movement>,
  aboard: List<Aboard>,
  corrections: List<Correction>,
}

fn follow_load(_: SignedIn<Identity>, edit tx: Tx, id: Int) -> LoadHistory {
  LoadHistory {
    load: loads.find(edit tx, id),
    movements: tx.all<Movement>(
      "select * from {access.movements()} where load_id = {id} order by id"
    ),
    aboard: tx.all<Aboard>(
      "select * from {access.lots()} where load_id = {id} and kg > 0 order by truck_id"
    ),
    corrections: tx.all<Correction>(
      "select * from {access.corrections()} where load_id = {id} order by id"
    ),
  }
}

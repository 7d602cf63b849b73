// Each truck's stops: the open holes that its crew is to patch, in order.
import error
import json { Json }
import sql
import server/db { Tx }
import server/http { Created, SignedIn }
import server/row
import server/verbs { Verbs }
import ./access { Crew, Dispatcher, Holes, Identity }
import ./holes { Hole }
import ./trucks

pub fn add_routes(edit router: http.Router<Identity>) {
  router.query("GET /trucks/:truck/stops", list_stops)
  router.change("POST /trucks/:truck/stops", assign_stop)
  router.change("DELETE /trucks/:truck/stops/:hole", unassign_stop)
  router.change("POST /trucks/:truck/stops/:hole/give-up", give_up_stop)
}

pub fn of_truck(edit tx: Tx, truck: Int) -> List<Hole> {
  tx.all<Hole>("select * from {access.holes()} where truck_id = {truck} order by stop_number")
}

pub fn require_free(hole: Hole) {
  holes.require_open(hole)
  if hole.truck_id is not none {
    fail error.conflict("A truck already has that hole.", code: "taken")
  }
}

// Makes a hole the truck's last stop.
pub fn append(
  edit tx: Tx,
  rows: sql.Writable<Holes, sql.Everyone>,
  truck: Int,
  hole: Hole,
) -> Hole {
  require_free(hole)
  stop_number = last_stop_number(edit tx, truck) + 1
  row.required(tx.execute_one<Hole>("""
    update {rows} set truck_id = {truck}, stop_number = {stop_number} where id = {hole.id}
    returning *
    """))
}

// Makes these holes the truck's last stops, in order. The caller has read that they're free, in
// this transaction. It's one statement, since a plan adds up to 2,000 stops while others wait for
// them.
pub fn append_all(dispatcher: Dispatcher, edit tx: Tx, truck: Int, ids: [Int]) {
  last = last_stop_number(edit tx, truck)
  appended = tx.execute_and_count("""
    update {dispatcher.holes()}
    set truck_id = {truck}, stop_number = {last}::bigint + array_position({ids}::bigint[], id)
    where id = any({ids}) and status = 'open' and truck_id is null
    """)
  if appended != ids.size { panic("a hole that isn't free was made a stop") }
}

fn last_stop_number(edit tx: Tx, truck: Int) -> Int {
  row.required(
    tx.one<Int>(
      "select coalesce(max(stop_number), 0) from {access.holes()} where truck_id = {truck}"
    )
  )
}

fn remove(edit tx: Tx, rows: sql.Writable<Holes, sql.Everyone>, truck: Int, hole: Int) {
  tx.must_change(
    "update {rows} set truck_id = null, stop_number = null where id = {hole} and truck_id = {truck}"
  )
}

data Stops is Json { stops: List<Hole> }

fn list_stops(_: SignedIn<Identity>, edit tx: Tx, truck: Int) -> Stops {
  _ = trucks.find(edit tx, truck)
  Stops { stops: of_truck(edit tx, truck) }
}

data NewStop is Json { hole_id: Int }

// A dispatcher plans before the truck is loaded, so this doesn't ask whether it has the mix.
fn assign_stop(dispatcher: Dispatcher, edit tx: Tx, truck: Int, new: NewStop) -> Created<Hole> {
  _ = trucks.find(edit tx, truck)
  hole = holes.find(edit tx, new.hole_id)
  Created(append(edit tx, dispatcher.holes(), truck, hole))
}

fn unassign_stop(dispatcher: Dispatcher, edit tx: Tx, truck: Int, hole: Int) {
  remove(edit tx, dispatcher.holes(), truck, hole)
}

fn give_up_stop(crew: Crew, edit tx: Tx, hole: Int) {
  remove(edit tx, crew.holes(), crew.truck, hole)
}

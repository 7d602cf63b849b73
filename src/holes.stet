// The holes that dispatchers enter.
import error
import json { Json }
import sql { Row }
import server/db { Page, Tx }
import server/http { Created, SignedIn }
import server/owned
import server/row
import server/row_ids { Id }
import server/verbs { Verbs }
import ./access { Dispatcher, Holes, Identity }
import ./needs { ReportedKg, RoughSize }
import ./travel { Place }

pub fn add_routes(edit router: http.Router<Identity>) {
  router.change("POST /holes", report_hole)
  router.read("GET /holes", list_holes)
  router.query("GET /holes/:id", show_hole)
  router.change("POST /holes/:id/withdraw", withdraw_hole)
  router.change("POST /holes/:id/urgency", change_urgency)
}

pub type Status = open | patched | withdrawn
pub Status is Json
pub Status is Row

pub data Hole is Json, Row {
  id: Id<Holes>,
  address: Text,
  place: Place,
  size: RoughSize,
  reported_kg: ReportedKg,
  reported_at: Moment,
  status: Status,
  is_urgent: Bool,
  truck_id: Int?,  // The truck that has it as a stop.
  laid_kg: Int,
  patched_at: Moment?,
}

pub fn find(edit tx: Tx, id: Int) -> Hole { error.found(tx.find<Hole>(access.holes(), id)) }

pub fn require_open(hole: Hole) {
  if hole.status != :open {
    fail error.conflict("That hole isn't open.", code: "not_open")
  }
}

type Address = Text where 1 <= it.char_count() <= 200
data NewHole is Json { address: Address, place: Place, size: RoughSize, is_urgent: Bool = false }

fn report_hole(dispatcher: Dispatcher, edit tx: Tx, new: NewHole) -> Created<Hole> {
  NewHole { address, place, size, is_urgent } = new
  Created(row.required(tx.execute_one<Hole>("""
    insert into {dispatcher.holes()}
      (address, lat, lon, length_cm, width_cm, depth_cm, reported_kg, reported_at, is_urgent)
    values ({address}, {place.lat}, {place.lon}, {size.length_cm}, {size.width_cm}, {size.depth_cm},
      {size.reported_kg()}, {Clock.now()}, {is_urgent})
    returning *
    """)))
}

data Filter is http.Query { status: Status? = none }

fn list_holes(_: SignedIn<Identity>, filter: Filter, paging: owned.Wanted<100>) -> Page<Hole> {
  var rows = access.holes()
  if filter.status is some(status) { rows = rows.where("status = {status}") }
  db.page<Hole>(rows, "id", paging.page())
}

fn show_hole(_: SignedIn<Identity>, edit tx: Tx, id: Int) -> Hole { find(edit tx, id) }

// For a report that's a duplicate or a mistake.
fn withdraw_hole(dispatcher: Dispatcher, edit tx: Tx, id: Int) -> Hole {
  if find(edit tx, id).status == :patched {
    fail error.conflict("That hole is already patched.", code: "already_patched")
  }

  row.required(tx.execute_one<Hole>("""
    update {dispatcher.holes()} set status = 'withdrawn', truck_id = null, stop_number = null
    where id = {id} returning *
    """))
}

data Urgency is Json { is_urgent: Bool }

fn change_urgency(dispatcher: Dispatcher, edit tx: Tx, id: Int, new: Urgency) -> Hole {
  require_open(find(edit tx, id))
  row.required(
    tx.execute_one<Hole>(
      "update {dispatcher.holes()} set is_urgent = {new.is_urgent} where id = {id} returning *"
    )
  )
}

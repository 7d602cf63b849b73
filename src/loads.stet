// The loads that the plant's clerk records, and corrections to their weights.
import error
import json { Json }
import sql { Row }
import server/db { Page, Tx }
import server/http { Created, SignedIn }
import server/owned
import server/row
import server/verbs { Verbs }
import ./access { Clerk, Identity }
import ./mix { AirCelsius, Kg, MixCelsius }
import ./trucks

pub fn add_routes(edit router: http.Router<Identity>) {
  router.change("POST /trucks/:truck/loads", record_load)
  router.read("GET /loads", list_loads)
  router.change("POST /loads/:id/weight", correct_weight)
}

pub data Load is Json, Row {
  id: Int,
  truck_id: Int,
  kg: Kg,
  mix_c: MixCelsius,
  air_c: AirCelsius,
  loaded_at: Moment,
  expires_at: Moment,
}

pub fn find(edit tx: Tx, id: Int) -> Load { error.found(tx.find<Load>(access.loads(), id)) }

// `loaded_at` is for a load that's entered late, which has been cooling in the meantime.
data NewLoad is Json { kg: Kg, mix_c: MixCelsius, air_c: AirCelsius, loaded_at: Moment? }

fn record_load(clerk: Clerk, edit tx: Tx, truck: Int, new: NewLoad) -> Created<Load> {
  now = Clock.now()
  loaded_at = new.loaded_at else now
  if not (now - 24h <= loaded_at <= now) {
    fail error.with_field(error.bad_request("It has to be in the last 24 hours."), "loaded_at")
  }

  trucks.require_room(edit tx, truck, new.kg)
  load = row.required(tx.execute_one<Load>("""
    insert into {clerk.loads()} (truck_id, kg, mix_c, air_c, loaded_at, expires_at)
    values ({truck}, {new.kg}, {new.mix_c}, {new.air_c}, {loaded_at},
      {loaded_at + mix.life(new.mix_c, new.air_c)})
    returning *
    """))
  tx.execute(
    "insert into {clerk.lots()} (truck_id, load_id, kg) values ({truck}, {load.id}, {load.kg})"
  )
  Created(load)
}

fn list_loads(_: SignedIn<Identity>, paging: owned.Wanted<100>) -> Page<Load> {
  db.page<Load>(access.loads(), "id desc", paging.page())
}

data Weight is Json { kg: Kg }

// The difference goes to this load's lot on the truck that was loaded. That's there even if it's
// empty.
fn correct_weight(clerk: Clerk, edit tx: Tx, id: Int, new: Weight) -> Load {
  load = find(edit tx, id)
  if new.kg == load.kg { return load }

  if new.kg > trucks.find(edit tx, load.truck_id).capacity_kg {
    fail error.conflict("That's more than the truck holds.", code: "no_room")
  }

  if new.kg > load.kg {
    trucks.require_room(edit tx, load.truck_id, new.kg - load.kg)
  } else {
    require_still_aboard(edit tx, load, load.kg - new.kg)
  }

  tx.execute("""
    insert into {clerk.corrections()} (load_id, from_kg, to_kg, recorded_at)
    values ({id}, {load.kg}, {new.kg}, {Clock.now()})
    """)
  tx.must_change("""
    update {clerk.lots()} set kg = kg + {new.kg - load.kg}
    where load_id = {id} and truck_id = {load.truck_id}
    """)
  row.required(
    tx.execute_one<Load>("update {clerk.loads()} set kg = {new.kg} where id = {id} returning *")
  )
}

// What a crew has laid, handed over or discarded is final, so a correction can't take that back.
fn require_still_aboard(edit tx: Tx, load: Load, kg: Kg) {
  lots = trucks.lots_aboard(edit tx, load.truck_id).filter(lot => lot.load_id == load.id)
  if kg > mix.total_kg(lots) {
    fail error.conflict(
      "That's less than the crew has laid, handed over or discarded from that load.",
      code: "not_enough_mix",
    )
  }
}

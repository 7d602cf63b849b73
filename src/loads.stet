// The loads that the plant's clerk records.
import error
import json { Json }
import sql { Row }
import server/db { Page, Tx }
import server/http { Created, SignedIn }
import server/owned
import server/row
import server/verbs { Verbs }
import ./access { Clerk, Identity }
import ./mix { AirCelsius, Kg, MixCelsius }
import ./trucks

pub fn add_routes(edit router: http.Router<Identity>) {
  router.change("POST /trucks/:truck/loads", record_load)
  router.read("GET /loads", list_loads)
}

pub data Load is Json, Row {
  id: Int,
  truck_id: Int,
  kg: Kg,
  mix_c: MixCelsius,
  air_c: AirCelsius,
  loaded_at: Moment,
  expires_at: Moment,
}

// `loaded_at` is for a load that's entered late, which has been cooling in the meantime.
data NewLoad is Json { kg: Kg, mix_c: MixCelsius, air_c: AirCelsius, loaded_at: Moment? }

fn record_load(clerk: Clerk, edit tx: Tx, truck: Int, new: NewLoad) -> Created<Load> {
  now = Clock.now()
  loaded_at = new.loaded_at else now
  if not (now - 24h <= loaded_at <= now) {
    fail error.with_field(error.bad_request("It has to be in the last 24 hours."), "loaded_at")
  }

  trucks.require_room(edit tx, truck, new.kg)
  load = row.required(tx.execute_one<Load>("""
    insert into {clerk.loads()} (truck_id, kg, mix_c, air_c, loaded_at, expires_at)
    values ({truck}, {new.kg}, {new.mix_c}, {new.air_c}, {loaded_at},
      {loaded_at + mix.life(new.mix_c, new.air_c)})
    returning *
    """))
  tx.execute(
    "insert into {clerk.lots()} (truck_id, load_id, kg) values ({truck}, {load.id}, {load.kg})"
  )
  Created(load)
}

fn list_loads(_: SignedIn<Identity>, paging: owned.Wanted<100>) -> Page<Load> {
  db.page<Load>(access.loads(), "id desc", paging.page())
}

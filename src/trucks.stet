// The city's trucks, and the mix that's aboard them.
import error
import json { Json }
import sql { Row }
import server/db { Page, Tx }
import server/http { Created, SignedIn }
import server/owned
import server/row_ids { Id }
import server/verbs { Verbs }
import ./access { Admin, Identity, Trucks }
import ./mix { Kg, Lot }

pub fn add_routes(edit router: http.Router<Identity>) {
  router.change("POST /trucks", add_truck)
  router.read("GET /trucks", list_trucks)
  router.query("GET /trucks/:truck", show_truck)
}

type Name = Text where 1 <= it.char_count() <= 100

data NewTruck is Json { name: Name, capacity_kg: Kg }
pub data Truck is Json, Row { id: Id<Trucks>, name: Text, capacity_kg: Kg }

fn add_truck(admin: Admin, edit tx: Tx, new: NewTruck) -> Created<Truck> {
  added = tx.execute_one<Truck>("""
    insert into {admin.trucks()} (name, capacity_kg)
    values ({new.name}, {new.capacity_kg})
    on conflict (name) do nothing returning *
    """)
  Created(added else fail error.conflict("Another truck has that name.", code: "name_taken"))
}

fn list_trucks(_: SignedIn<Identity>, paging: owned.Wanted<100>) -> Page<Truck> {
  db.page<Truck>(access.trucks(), "id", paging.page())
}

pub fn find(edit tx: Tx, truck: Int) -> Truck {
  error.found(tx.find<Truck>(access.trucks(), truck))
}

// Soonest to expire first.
pub fn lots_aboard(edit tx: Tx, truck: Int) -> List<Lot> {
  tx.all<Lot>("""
    select lot.load_id, lot.kg, load.expires_at
    from {access.lots()} join {access.loads()} on load.id = lot.load_id
    where lot.truck_id = {truck} and lot.kg > 0
    order by load.expires_at, load.id
    """)
}

// Cold mix takes up room too.
pub fn require_room(edit tx: Tx, truck: Int, kg: Kg) {
  if mix.total_kg(lots_aboard(edit tx, truck)) + kg > find(edit tx, truck).capacity_kg {
    fail error.conflict("That's more than the truck has room for.", code: "no_room")
  }
}

data TruckView is Json { truck: Truck, usable_kg: Int, cold_kg: Int, lots: List<Lot> }

fn show_truck(_: SignedIn<Identity>, edit tx: Tx, truck: Int) -> TruckView {
  lots = lots_aboard(edit tx, truck)
  usable_kg = mix.usable_kg(lots, Clock.now())
  TruckView {
    truck: find(edit tx, truck),
    usable_kg,
    cold_kg: mix.total_kg(lots) - usable_kg,
    lots,
  }
}

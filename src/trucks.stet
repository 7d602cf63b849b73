// The city's trucks.
import error
import json { Json }
import sql { Row }
import server/db { Tx }
import server/http { Created, Staff }
import server/row_ids { Id }
import server/verbs { Verbs }
import ./access { Trucks }

pub fn add_routes(edit router: http.Router<Text>) { router.change("POST /trucks", add_truck) }

// No truck on a road carries 100 tonnes.
type Capacity = Int where 1 <= it <= 100_000
type Name = Text where 1 <= it.char_count() <= 100

data NewTruck is Json { name: Name, capacity_kg: Capacity }
pub data Truck is Json, Row { id: Id<Trucks>, name: Text, capacity_kg: Capacity }

fn add_truck(admin: Staff<Text>, edit tx: Tx, new: NewTruck) -> Created<Truck> {
  added = tx.execute_one<Truck>("""
    insert into {access.trucks_for_admin(admin)} (name, capacity_kg)
    values ({new.name}, {new.capacity_kg})
    on conflict (name) do nothing returning *
    """)
  Created(added else fail error.conflict("Another truck has that name.", code: "name_taken"))
}

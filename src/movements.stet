// What becomes of a truck's mix. Every kilogram that leaves a truck goes through `move`.
import error
import json { Json }
import server/db { Tx }
import server/http { Created }
import server/verbs { Verbs }
import ./access { Crew }
import ./mix { Kg, Lot }
import ./trucks

pub fn add_routes(edit router: http.Router<Text>) {
  router.change("POST /trucks/:truck/discards", discard)
}

// Returns how much came from each load. A crew that knows which load it used may name it.
fn move(crew: Crew, edit tx: Tx, kg: Kg, load_id: Int?, now: Moment) -> List<Lot> {
  lots =
    trucks.lots_aboard(edit tx, crew.truck).filter(lot => load_id is none or load_id == lot.load_id)
  parts = mix.draw(lots, kg)
    else fail error.conflict("The truck doesn't have that much.", code: "not_enough_mix")

  for part in parts {
    tx.must_change("update {crew.lots()} set kg = kg - {part.kg} where load_id = {part.load_id}")
    tx.execute("""
      insert into {crew.movements()} (load_id, truck_id, fate, kg, recorded_at)
      values ({part.load_id}, {crew.truck}, 'discarded', {part.kg}, {now})
      """)
  }

  parts
}

data Moved is Json { parts: List<Lot> }
data NewDiscard is Json { kg: Kg, load_id: Int? }

fn discard(crew: Crew, edit tx: Tx, new: NewDiscard) -> Created<Moved> {
  Created(Moved { parts: move(crew, edit tx, new.kg, new.load_id, Clock.now()) })
}

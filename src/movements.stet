// What becomes of a truck's mix. Every kilogram that leaves a truck goes through `move`.
import error
import json { Json }
import server/db { Tx }
import server/http { Created }
import server/verbs { Verbs }
import ./access { Crew, Identity }
import ./mix { Fate, Kg, Lot }
import ./trucks

pub fn add_routes(edit router: http.Router<Identity>) {
  router.change("POST /trucks/:truck/discards", discard)
  router.change("POST /trucks/:truck/handovers", hand_over)
}

pub type Destination = hole(Int) | truck(Int) | dump

fn Destination.fate(self) -> Fate {
  match self {
    :hole(_) => :laid
    :truck(_) => :handed_over
    :dump => :discarded
  }
}

// Returns how much came from each load. A crew that knows which load it used may name it.
pub fn move(
  crew: Crew,
  edit tx: Tx,
  kg: Kg,
  load_id: Int?,
  to: Destination,
  now: Moment,
) -> List<Lot> {
  // Cold mix goes into a hole, or to another truck, only if the crew names its load.
  claim if succeeds and to is not :dump {
    every part in result { part.expires_at > now or load_id == part.load_id }
  }

  lots = trucks.lots_aboard(edit tx, crew.truck)
  parts = match take mix.draw(lots, kg, to.fate(), load_id, now) {
    :taken(drawn) => drawn
    :refused(reason) => fail conflict_for(reason)
  }

  hole: Int? = if to is :hole(id) { id } else { none }
  to_truck: Int? = if to is :truck(id) { id } else { none }
  for part in parts {
    tx.must_change("update {crew.lots()} set kg = kg - {part.kg} where load_id = {part.load_id}")
    if to_truck is some(receiver) {
      tx.execute("""
        insert into {crew.lots_of(receiver)} (truck_id, load_id, kg)
        values ({receiver}, {part.load_id}, {part.kg})
        on conflict (load_id, truck_id) do update set kg = lot.kg + excluded.kg
        """)
    }

    tx.execute("""
      insert into {crew.movements()} (load_id, truck_id, fate, kg, recorded_at, hole_id, to_truck_id)
      values ({part.load_id}, {crew.truck}, {to.fate()}, {part.kg}, {now}, {hole}, {to_truck})
      """)
  }

  parts
}

fn conflict_for(reason: mix.Refusal) -> error.Error {
  match reason {
    :too_little =>
      error.conflict("The truck doesn't have enough mix for that.", code: "not_enough_mix")
    :too_little_hot => error.conflict(
      "The truck doesn't have enough hot mix on record. If you laid cold mix, name its load in load_id. Otherwise send the patch again once the clerk has entered your load.",
      code: "cold_mix",
    )
    :load_in_doubt => error.conflict(
      "The truck has cold mix aboard. Name the load that you handed over in load_id, even if it has gone cold since.",
      code: "cold_mix",
    )
  }
}

data Moved is Json { parts: List<Lot> }
data NewDiscard is Json { kg: Kg, load_id: Int? }

fn discard(crew: Crew, edit tx: Tx, new: NewDiscard) -> Created<Moved> {
  Created(Moved { parts: move(crew, edit tx, new.kg, new.load_id, :dump, Clock.now()) })
}

data NewHandover is Json { to_truck_id: Int, kg: Kg, load_id: Int? }

fn hand_over(crew: Crew, edit tx: Tx, new: NewHandover) -> Created<Moved> {
  if new.to_truck_id == crew.truck {
    fail error.with_field(error.bad_request("It has to be another truck."), "to_truck_id")
  }

  trucks.require_room(edit tx, new.to_truck_id, new.kg)
  Created(Moved {
    parts: move(crew, edit tx, new.kg, new.load_id, :truck(new.to_truck_id), Clock.now()),
  })
}

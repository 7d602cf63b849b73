// The patches that crews record.
import error
import json { Json }
import server/db { Tx }
import server/http { Created }
import server/verbs { Verbs }
import ./access { Crew, Identity }
import ./holes
import ./mix { Kg, Lot }
import ./movements

pub fn add_routes(edit router: http.Router<Identity>) {
  router.change("POST /trucks/:truck/patches", record_patch)
}

// A crew that didn't finish the hole sends `is_finished: false`, which only adds to its total.
data NewPatch is Json {
  hole_id: Int,
  kg: Kg,
  load_id: Int?,
  is_finished: Bool = true,
  is_confirmed: Bool = false,
}

data Patch is Json { parts: List<Lot>, cold_kg: Int }

// The mix is already in the road, so this is recorded even if the hole was withdrawn or another
// truck's, or if another crew has finished it. Refusing it would leave the truck with mix that it
// doesn't have. But a hole is finished only once, which catches a double tap. And another truck's
// stop is finished only if the crew confirms that, which catches a mistyped id.
fn record_patch(crew: Crew, edit tx: Tx, new: NewPatch) -> Created<Patch> {
  hole = holes.find(edit tx, new.hole_id)
  if new.is_finished and hole.status == :patched {
    fail error.conflict(
      "That hole is already patched. If you laid mix there that isn't recorded yet, send it with is_finished: false.",
      code: "already_patched",
    )
  }

  is_taken = hole.truck_id is some(truck) and truck != crew.truck
  if new.is_finished and is_taken and not new.is_confirmed {
    fail error.conflict(
      "That hole is another truck's stop, so check hole_id. If you really did finish it, send the patch again with is_confirmed: true.",
      code: "taken",
    )
  }

  now = Clock.now()
  parts = movements.move(crew, edit tx, new.kg, new.load_id, :hole(new.hole_id), now)
  tx.must_change("update {crew.holes()} set laid_kg = laid_kg + {new.kg} where id = {new.hole_id}")
  if new.is_finished {
    tx.must_change("""
      update {crew.holes()}
      set status = 'patched', patched_at = {now}, truck_id = null, stop_number = null,
        patched_after_withdrawal = {hole.status == :withdrawn}
      where id = {new.hole_id}
      """)
  }

  Created(Patch { cold_kg: new.kg - mix.usable_kg(parts, now), parts })
}

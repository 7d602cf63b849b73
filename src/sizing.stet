// How much fresh mix a truck should take from the plant.
import ./mix { Kg, Lot, hot_kg }
import ./scheduling { Job, Schedule, Visit, itinerary, needed_from }
import ./travel { Place }

// A truck as it is before it's loaded.
pub data Truck { aboard: List<Lot>, capacity_kg: Kg, stops: List<Job> }

pub data Departure { plant: Place, leaves_at: Moment, fresh_expires_at: Moment }

pub data LoadSize {
  load_kg: Int,
  discard_first_kg: Int,  // The cold mix, whose room the load may need.
  visits: List<Visit>,
  skipped: List<Int>,
}

// Finds the stops that a full truck could patch before its mix cools, and the least load that's
// enough for those.
pub fn size_load(aboard: [Lot], capacity_kg: Kg, departure: Departure, jobs: [Job]) -> LoadSize {
  // The stops are just those that the truck would make if it were filled up.
  spec room_kg = capacity_kg - hot_kg(aboard, departure.leaves_at)
  claim result.has_stops_of(with_load(aboard, room_kg, departure), departure, jobs)

  // A truck that takes only this load makes the same ones, at the same times.
  claim result.has_stops_of(with_load(aboard, result.load_kg, departure), departure, jobs)

  claim is_enough(result.load_kg, aboard, departure.fresh_expires_at, result.visits)
  claim result.load_kg == 0
    or not is_enough(result.load_kg - 1, aboard, departure.fresh_expires_at, result.visits)
  claim result.load_kg == 0 or 0 < result.load_kg <= room_kg
  claim result.discard_first_kg
    == aboard.sum(lot => if lot.expires_at <= departure.leaves_at { Int(lot.kg) } else { 0 })

  full = filled_up(aboard, capacity_kg, departure)
  schedule = Schedule(full, departure.plant, departure.leaves_at, jobs)
  load_kg = shortfall(aboard, schedule.visits)
  proof scheduling.spare_mix_changes_nothing(
    full,
    with_load(aboard, load_kg, departure),
    departure.plant,
    departure.leaves_at,
    jobs,
  )

  LoadSize {
    load_kg,
    discard_first_kg: mix.total_kg(aboard) - mix.usable_kg(aboard, departure.leaves_at),
    visits: schedule.visits,
    skipped: schedule.skipped,
  }
}

// What a truck would have if fresh mix took all the room that its hot mix leaves.
pub fn filled_up(aboard: [Lot], capacity_kg: Kg, departure: Departure) -> List<Lot> {
  claim result == with_load(aboard, capacity_kg - hot_kg(aboard, departure.leaves_at), departure)

  var full = copy aboard
  if Kg.of(capacity_kg - mix.usable_kg(aboard, departure.leaves_at)) is some(room) {
    full.push(Lot { load_id: not_loaded_yet, kg: room, expires_at: departure.fresh_expires_at })
  }

  full
}

const not_loaded_yet = 0

pub spec fn with_load(aboard: [Lot], kg: Int, departure: Departure) -> [Lot] {
  if not (1 <= kg <= mix.max_kg) { return aboard }
  aboard + [Lot { load_id: not_loaded_yet, kg, expires_at: departure.fresh_expires_at }]
}

// Whether it visits and skips the stops that a truck would, if it left the plant with these lots.
spec fn LoadSize.has_stops_of(self, lots: [Lot], departure: Departure, jobs: [Job]) -> Bool {
  wanted = itinerary(lots, departure.plant, departure.leaves_at, jobs)
  @visits == wanted.visits and @skipped == wanted.skipped
}

spec fn is_enough(load_kg: Int, aboard: [Lot], expires_at: Moment, visits: [Visit]) -> Bool {
  every i in 0..visits.size {
    needed_from(visits, i)
      <= hot_kg(aboard, visits[i].finishes_at)
        + if expires_at > visits[i].finishes_at { load_kg } else { 0 }
  }
}

// The most by which the hot mix falls short of what's still to be laid, at any visit.
fn shortfall(aboard: [Lot], visits: [Visit]) -> Int {
  claim result >= 0
  claim every i in 0..visits.size { short_at(aboard, visits, i) <= result }
  claim result == 0 or any i in 0..visits.size { short_at(aboard, visits, i) == result }

  var most = 0, needed = 0
  for at, visit in reverse visits {
    invariant most >= 0 and needed == needed_from(visits, at)

    needed += visit.need_kg
    most = max(most, needed - mix.usable_kg(aboard, visit.finishes_at))
  }

  most
}

spec fn short_at(aboard: [Lot], visits: [Visit], i: Int) -> Int {
  needed_from(visits, i) - hot_kg(aboard, visits[i].finishes_at)
}

import ./samples { lot, minute }

const plant = Place { lat: 45.0, lon: 7.0 }

// Each stop is 100 kg at the plant's gate, so they end at minutes 15, 30, 45 and 60. Fresh mix
// lasts for the first three.
fn size(aboard: [Lot], capacity_kg: Kg, stops: Size) -> (Int, List<Int>) {
  departure = Departure { plant, leaves_at: minute(0), fresh_expires_at: minute(50) }
  jobs =
    List.filled_by(stops, i => Job { hole_id: i + 1, place: plant, need_kg: 100, is_urgent: false })
  sized = size_load(aboard, capacity_kg, departure, jobs)
  (sized.load_kg, sized.skipped)
}

test "a load is for the stops that fit the truck and can be reached in time" {
  expect size([], capacity_kg: 1000, stops: 0) == (0, [])
  expect size([], capacity_kg: 1000, stops: 3) == (300, [])
  expect size([], capacity_kg: 1000, stops: 4) == (300, [4])
  expect size([], capacity_kg: 299, stops: 3) == (200, [3])
}

test "mix that's aboard makes the load smaller, but only while it's hot" {
  expect size([lot(250, expires: 50)], capacity_kg: 1000, stops: 3) == (50, [])
  expect size([lot(250, expires: 20)], capacity_kg: 1000, stops: 3) == (200, [])
  expect size([lot(1000, expires: 0)], capacity_kg: 1000, stops: 3) == (300, [])
  expect size([lot(1000, expires: 20)], capacity_kg: 1000, stops: 3) == (0, [2, 3])
}

test "mix that's aboard and outlasts the fresh load is kept for the last stop" {
  expect size([lot(150, expires: 90)], capacity_kg: 1000, stops: 4) == (250, [])
}

type Tens = Int where 1 <= it <= 12
type Few<T> = List<T> where it.size <= 6

test "a truck that takes the load can make just the visits that it was sized for" (
  held: Few<(Tens, Tens)>,
  needs: Few<Tens>,
  capacity: Tens,
  fresh_life: Tens,
) {
  var lots = held.map(((kg, life)) => lot(kg * 10, expires: (life - 1) * 10))
  jobs = needs.map(kg => Job { hole_id: kg, place: plant, need_kg: kg * 20, is_urgent: false })
  departure = Departure { plant, leaves_at: minute(0), fresh_expires_at: minute(fresh_life * 10) }
  sized = size_load(lots, capacity * 100, departure, jobs)

  if Kg.of(sized.load_kg) is some(kg) { lots.push(lot(kg, expires: fresh_life * 10)) }
  expect Schedule(lots, plant, minute(0), jobs).visits == sized.visits
}

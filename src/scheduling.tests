import ./samples { lot, minute }

const depot = Place { lat: 45.0, lon: 7.0 }

// It's at the depot, so 100 kg takes 15 minutes.
fn job(hole_id: Int, need_kg: NeedKg) -> Job {
  Job { hole_id, place: depot, need_kg, is_urgent: false }
}

fn from_depot(lots: [Lot], jobs: [Job]) -> Schedule { Schedule(lots, depot, minute(0), jobs) }

test "a visit takes its drive and its work" {
  north = Job { ..job(1, 100), place: Place { lat: 45.01, lon: 7.0 } }
  schedule = from_depot([lot(500, expires: 170)], [north, job(2, 200)])
  drive = 222_400ms  // 1,112 m at 18 km/h
  expect schedule.visits.map(visit => visit.finishes_at)
    == [minute(15) + drive, minute(35) + drive * 2]
  expect schedule.spare_kg == 200
}

test "a stop is skipped if it's a kilogram short, or would end as the mix expires" {
  expect from_depot([lot(100, expires: 16)], [job(1, 100)]).skipped == []
  expect from_depot([lot(99, expires: 16)], [job(1, 100)]).skipped == [1]
  expect from_depot([lot(100, expires: 15)], [job(1, 100)]).skipped == [1]
  expect from_depot([], [job(1, 1)]).skipped == [1]
}

test "a skipped stop takes no time and no mix from the next" {
  schedule = from_depot([lot(100, expires: 16)], [job(1, 101), job(2, 100)])
  expect schedule.skipped == [1] and schedule.visits[0].finishes_at == minute(15)
}

test "old mix serves the early stops, and isn't counted on for the later ones" {
  schedule = from_depot(
    [lot(100, expires: 170), lot(300, expires: 20)],
    [job(1, 100), job(2, 100), job(3, 20)],
  )
  expect schedule.skipped == [3] and schedule.spare_kg == 0
}

test "the 20 nearest holes are offered, and a tie goes to the one that was reported first" {
  jobs = List.filled_by(30, i => job(30 - i, 10))
  offers = from_depot([lot(500, expires: 170)], []).offers(jobs)
  expect offers.map(offer => offer.visit.hole_id) == List.filled_by(20, i => i + 1)
}

test "urgent holes are offered first, and the nearest of them first" {
  jobs = [(1, 45.0, false), (2, 45.02, true), (3, 45.01, true), (4, 45.01, true)].map(
    ((id, lat, is_urgent)) => Job { ..job(id, 10), place: Place { lat, lon: 7.0 }, is_urgent }
  )
  offers = from_depot([lot(500, expires: 170)], []).offers(jobs)
  expect offers.map(offer => offer.visit.hole_id) == [3, 4, 2, 1]
}

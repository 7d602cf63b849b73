import ./needs { NeedKg }
import ./travel { Place }

fn minute(n: Int) -> Moment { Moment.epoch() + 1m * n }

// Fresh mix lasts for an hour.
fn morning() -> Departure {
  Departure { plant: north(0), leaves_at: minute(0), fresh_expires_at: minute(60) }
}

// Each hundredth of a degree is a drive of 3.7 minutes.
fn north(hundredths: Int) -> Place { Place { lat: F64(4500 + hundredths) / 100.0, lon: 7.0 } }

// 100 kg takes 15 minutes.
fn job(hole_id: Int, at: Int = 0, need_kg: NeedKg = 100, is_urgent: Bool = false) -> Job {
  Job { hole_id, place: north(at), need_kg, is_urgent }
}

fn empty(capacity_kg: Kg = 3000) -> Truck { Truck { aboard: [], capacity_kg, stops: [] } }

fn added(trucks: [Truck], free: [Job], reserve: Duration = 0m) -> List<List<Int>> {
  plan(trucks, free, morning(), reserve).routes.map(route => route.added.map(each => each.hole_id))
}

test "with no holes or no trucks, nothing is added" {
  expect added([empty()], []) == [[]]
  expect plan([], [job(1, is_urgent: true)], morning(), 0m).unserved_urgent() == [1]
}

test "a tie goes to the oldest hole and the first truck, in whatever order the holes are given" {
  free = [job(5), job(2), job(4), job(1), job(3)]
  expect added([empty(), empty()], free) == [[1, 3, 5], [2, 4]]
}

test "an urgent hole goes to the truck that would finish it soonest, though another is free first" {
  free = [
    job(1, at: 4, is_urgent: true),
    job(2, at: -2, is_urgent: true),
    job(3, at: 4, is_urgent: true),
  ]
  expect added([empty(), empty()], free) == [[1, 3], [2]]
}

test "a hole that fits no truck doesn't use up a turn of the second round" {
  free = [job(1, need_kg: 3001), job(2, at: 3), job(3)]
  expect added([empty()], free) == [[2, 3]]
}

test "the second round adds a hole for each truck, even if one truck gets them all" {
  free = [job(1, at: 1), job(2, at: -1), job(3, at: 1), job(4, at: -1)]
  expect added([empty(capacity_kg: 1), empty()], free) == [[], [1, 2, 4]]
}

test "a truck that no hole fits doesn't end the third round for the others" {
  free = List.filled_by(6, i => job(i + 1))
  expect added([empty(capacity_kg: 100), empty()], free) == [[1], [2, 3, 4]]
}

test "an urgent hole may use the reserve, but has to be finished before the mix expires" {
  expect added([empty()], [job(1)], reserve: 45m) == [[1]]
  expect added([empty()], [job(1)], reserve: 46m) == [[]]
  expect added([empty()], [job(1, need_kg: 999, is_urgent: true)], reserve: 120m) == [[1]]
  expect added([empty()], [job(1, need_kg: 1000, is_urgent: each(false, true))]) == [[]]
}

test "the reserve goes by the fresh load, even if the mix aboard outlasts it" {
  truck = Truck { ..empty(), aboard: [Lot { load_id: 1, kg: 2000, expires_at: minute(300) }] }
  expect added([truck], [job(1, need_kg: 1000)]) == [[1]]
  expect added([truck], [job(1, need_kg: 1001)]) == [[]]
  expect added([truck], [job(1, need_kg: 2000, is_urgent: true)]) == [[1]]
}

test "a truck sets out from its last visit, and not from a stop that it skips" {
  truck = Truck { ..empty(), stops: [job(8, at: 1), job(9, at: -3, need_kg: 3001)] }
  expect added([truck], [job(1, at: 1), job(2, at: -1), job(3, at: 2)]) == [[1, 3]]
}

test "the unserved urgent holes are the free and the skipped ones together, oldest first" {
  huge = Job { ..job(0, is_urgent: true), need_kg: 3001 }
  stops = [
    Job { ..huge, hole_id: 4 },
    job(5, is_urgent: true),
    job(6, need_kg: 3001),
    Job { ..huge, hole_id: 1 },
  ]
  free = [Job { ..huge, hole_id: 3 }, job(2, is_urgent: true), job(7, need_kg: 3001)]
  expect plan([Truck { ..empty(), stops }], free, morning(), 0m).unserved_urgent() == [1, 3, 4]
}

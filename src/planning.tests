import ./mix { Kg }
import ./needs { NeedKg }
import ./samples { lot, minute }
import ./travel { Place }

// Fresh mix lasts for an hour.
fn morning() -> Departure {
  Departure { plant: north(0), leaves_at: minute(0), fresh_expires_at: minute(60) }
}

// Each hundredth of a degree is a drive of 3.7 minutes.
fn north(hundredths: Int) -> Place { Place { lat: F64(4500 + hundredths) / 100.0, lon: 7.0 } }

// 100 kg takes 15 minutes.
fn job(hole_id: Int, at: Int = 0, need_kg: NeedKg = 100, is_urgent: Bool = false) -> Job {
  Job { hole_id, place: north(at), need_kg, is_urgent }
}

fn empty(capacity_kg: Kg = 3000) -> Truck { Truck { aboard: [], capacity_kg, stops: [] } }

fn added(trucks: [Truck], free: [Job], reserve: Duration = 0m) -> List<List<Int>> {
  plan(trucks, free, morning(), reserve).routes.map(route => route.added.map(each => each.hole_id))
}

test "with no holes or no trucks, nothing is added" {
  expect added([empty()], []) == [[]]
  expect plan([], [job(1, is_urgent: true)], morning(), 0m).unserved_urgent() == [1]
}

test "a tie goes to the oldest hole and the first truck, in whatever order the holes are given" {
  free = [job(5), job(2), job(4), job(1), job(3)]
  expect added([empty(), empty()], free) == [[1, 3, 5], [2, 4]]
}

test "an urgent hole goes to the truck that would finish it soonest, though another is free first" {
  free = [
    job(1, at: 4, is_urgent: true),
    job(2, at: -2, is_urgent: true),
    job(3, at: 4, is_urgent: true),
  ]
  expect added([empty(), empty()], free) == [[1, 3], [2]]
}

test "a hole that fits no truck doesn't use up a turn of the second round" {
  free = [job(1, need_kg: 3001), job(2, at: 3), job(3)]
  expect added([empty()], free) == [[2, 3]]
}

test "the second round adds a hole for each truck, even if one truck gets them all" {
  free = [job(1, at: 1), job(2, at: -1), job(3, at: 1), job(4, at: -1)]
  expect added([empty(capacity_kg: 1), empty()], free) == [[], [1, 2, 4]]
}

test "a truck that no hole fits doesn't end the third round for the others" {
  free = List.filled_by(6, i => job(i + 1))
  expect added([empty(capacity_kg: 100), empty()], free) == [[1], [2, 3, 4]]
}

test "an urgent hole may use the reserve, but has to be finished before the mix expires" {
  expect added([empty()], [job(1)], reserve: 45m) == [[1]]
  expect added([empty()], [job(1)], reserve: 46m) == [[]]
  expect added([empty()], [job(1, need_kg: 999, is_urgent: true)], reserve: 120m) == [[1]]
  expect added([empty()], [job(1, need_kg: 1000, is_urgent: each(false, true))]) == [[]]
}

test "the reserve goes by the fresh load, even if the mix aboard outlasts it" {
  truck = Truck { ..empty(), aboard: [lot(2000, expires: 300)] }
  expect added([truck], [job(1, need_kg: 1000)]) == [[1]]
  expect added([truck], [job(1, need_kg: 1001)]) == [[]]
  expect added([truck], [job(1, need_kg: 2000, is_urgent: true)]) == [[1]]
}

test "a truck sets out from its last visit, and not from a stop that it skips" {
  truck = Truck { ..empty(), stops: [job(8, at: 1), job(9, at: -3, need_kg: 3001)] }
  expect added([truck], [job(1, at: 1), job(2, at: -1), job(3, at: 2)]) == [[1, 3]]
}

test "the unserved urgent holes are the free and the skipped ones together, oldest first" {
  huge = Job { ..job(0, is_urgent: true), need_kg: 3001 }
  stops = [
    Job { ..huge, hole_id: 4 },
    job(5, is_urgent: true),
    job(6, need_kg: 3001),
    Job { ..huge, hole_id: 1 },
  ]
  free = [Job { ..huge, hole_id: 3 }, job(2, is_urgent: true), job(7, need_kg: 3001)]
  expect plan([Truck { ..empty(), stops }], free, morning(), 0m).unserved_urgent() == [1, 3, 4]
}

// ## Against a slow planner

type Step = Int where -3 <= it <= 3
type Tens = Int where 1 <= it <= 24
type UpTo3<T> = List<T> where it.size <= 3

data Site { north: Step, east: Step, kg: Tens, is_urgent: Bool }
data Van { lots: UpTo3<(Tens, Tens)>, room: Tens, stops: UpTo3<Site> }
type Sites = List<Site> where it.size <= 16

// They're on a grid, so that there are ties.
fn Site.job(self, hole_id: Int) -> Job {
  place = Place { lat: north(@north).lat, lon: 7.0 + F64(@east) / 100.0 }
  Job { hole_id, place, need_kg: @kg * 10, is_urgent: @is_urgent }
}

fn Van.truck(self) -> Truck {
  aboard = @lots.map(((kg, life)) => lot(kg * 10, expires: (life - 3) * 10))
  stops = List.filled_by(@stops.size, i => @stops[i].job(100 + i))
  Truck { aboard, capacity_kg: mix.total_kg(aboard) + @room * 40, stops }
}

// It follows the three rounds as they're written in NOTES.md, and asks for a whole load's size
// each time that it tries a hole. It must share no code with `plan`, or one slip would change both.
data Slow { trucks: List<Truck>, free: List<Job>, departure: Departure, reserve: Duration }

fn Slow.sized(self, t: Int, more: [Job]) -> LoadSize {
  sizing.size_load(@trucks[t].aboard, @trucks[t].capacity_kg, @departure, @trucks[t].stops + more)
}

fn Slow.fit(self, t: Int, hole: Job) -> Visit? {
  sized = @sized(t, [hole])
  if sized.skipped.has(hole.hole_id) { return none }
  visit = try sized.visits.last()
  if hole.is_urgent or @departure.fresh_expires_at - visit.finishes_at >= @reserve {
    visit
  } else {
    none
  }
}

fn Slow.all_trucks(self) -> List<Int> { List.filled_by(@trucks.size, t => t) }

fn Slow.give(edit self, t: Int, hole: Job) {
  @trucks[t].stops.push(hole)
  @free.retain(each => each.hole_id != hole.hole_id)
}

fn Slow.give_to_soonest(edit self, hole: Job) -> Bool {
  bids = @all_trucks().filter_map(t => @fit(t, hole).map(visit => (visit.finishes_at, t)))
  @give((bids.min() else return false).1, hole)
  true
}

fn Slow.play_rounds(edit self) {
  for hole in @free.filter(each => each.is_urgent) { _ = @give_to_soonest(hole) }

  // Rule 11 in NOTES.md: a hole that was passed over doesn't come to fit as later ones are added.
  for hole in @free.filter(each => each.is_urgent) {
    expect @all_trucks().all(t => @fit(t, hole) is none)
  }

  var turns = @trucks.size
  for hole in @free.filter(each => not each.is_urgent) {
    if turns > 0 and @give_to_soonest(hole) { turns -= 1 }
  }

  loop {
    choices = @all_trucks().flat_map(t => {
      ends_at = @sized(t, []).visits.last()?.finishes_at else @departure.leaves_at
      @free.filter_map(
        hole => @fit(t, hole).map(visit => (ends_at, t, Int(visit.distance_m), hole.hole_id))
      )
    })

    (_, next, _, id) = choices.min() else return
    nearest = @free.filter(each => each.hole_id == id)[0]
    expect not nearest.is_urgent
    @give(next, nearest)
  }
}

test "a plan is what a slow planner makes, and its loads last for what it adds" (
  vans: UpTo3<Van>,
  sites: Sites,
  life: Tens,
  reserve: Tens?,
) {
  trucks = vans.map(van => van.truck())
  free = List.filled_by(sites.size, i => sites[i].job(i + 1))
  departure = Departure { ..morning(), fresh_expires_at: minute(life * 10) }
  var slow = Slow { trucks, free, departure, reserve: 5m * (reserve else 0) }
  slow.play_rounds()

  made = plan(trucks, free.reversed(), departure, slow.reserve)
  expect made.left == slow.free and made.routes.size == trucks.size
  for t, route in made.routes {
    expect trucks[t].stops + route.added == slow.trucks[t].stops

    var lots = copy trucks[t].aboard
    if Kg.of(route.load_size().load_kg) is some(kg) {
      lots.push(Lot { load_id: 2, kg, expires_at: departure.fresh_expires_at })
    }

    driven = Schedule(lots, departure.plant, departure.leaves_at, slow.trucks[t].stops)
    expect route.added.all(each => not driven.skipped.has(each.hole_id))
  }
}

// Which of the free holes a plan adds to each truck's stops.
import ./mix { Kg, Lot }
import ./schedule { Job, Schedule, Visit }
import ./sizing { Departure, LoadSize }
import ./travel { Meters, Point }

// A truck as it is before the plan.
pub data Truck { aboard: List<Lot>, capacity_kg: Kg, stops: List<Job> }

// ## One truck

pub type Route {
  pub readonly truck: Truck,
  departure: Departure,
  reserve: Duration,  // Time that's kept for laying the remainder.
  pub readonly added: List<Job> = [],
  filled_up: Schedule,  // What a load's size goes by.
}

fn Route.new(truck: Truck, departure: Departure, reserve: Duration) -> Route {
  full = sizing.filled_up(truck.aboard, truck.capacity_kg, departure)
  filled_up = Schedule(full, departure.plant, departure.leaves_at, truck.stops)
  Route { truck, departure, reserve, filled_up }
}

// The visit that the truck would make to this hole as its last stop, if the hole fits.
fn Route.fit(self, job: Job) -> Visit? {
  visit = try @filled_up.next_visit(job)
  keeps_reserve = visit.finishes_at + @reserve <= @departure.fresh_expires_at
  if job.is_urgent or keeps_reserve { visit } else { none }
}

fn Route.add(edit self, job: Job) {
  @filled_up.add(job)
  @added.push(job)
}

// The position of the hole that's nearest to its last visit, of those that fit. A tie goes to the
// first. `points` has each job's place, and saves measuring the distance to most of them.
fn Route.nearest(self, jobs: [Job], points: [Point]) -> Int? {
  here = @filled_up.place.point()
  var nearest: Int? = none, least_m: Meters = 0
  for at, job in jobs {
    if nearest is not none and here.is_surely_apart(points[at], least_m) { continue }
    visit = @fit(job) else continue
    if nearest is none or visit.distance_m < least_m {
      nearest = at
      least_m = visit.distance_m
    }
  }

  nearest
}

pub fn Route.load_size(self) -> LoadSize {
  sizing.size_load(@truck.aboard, @truck.capacity_kg, @departure, @truck.stops + @added)
}

// ## The three rounds

// A route for each truck, in the order given, and the holes that are still free, oldest first.
pub data Plan { routes: List<Route>, left: List<Job> }

pub fn plan(trucks: [Truck], free: [Job], departure: Departure, reserve: Duration) -> Plan {
  var routes = trucks.map(truck => Route(truck, departure, reserve))
  oldest_first = free.sorted_by(job => job.hole_id)
  after_urgent = give_in_turn(edit routes, oldest_first, is_urgent: true, most: free.size)
  after_oldest = give_in_turn(edit routes, after_urgent, is_urgent: false, most: trucks.size)
  left = give_nearest(edit routes, after_oldest)
  Plan { routes, left }
}

// Rounds 1 and 2. Gives out up to `most` of the holes of that urgency, and returns all the others.
fn give_in_turn(edit routes: List<Route>, jobs: [Job], is_urgent: Bool, most: Int) -> List<Job> {
  var left = List<Job>(), given = 0
  for job in jobs {
    if job.is_urgent == is_urgent and given < most and soonest(routes, job) is some(at) {
      routes[at].add(job)
      given += 1
    } else {
      left.push(job)
    }
  }

  left
}

// The position of the truck that would finish a hole soonest, of those that it fits. A tie goes to
// the first.
fn soonest(routes: [Route], job: Job) -> Int? {
  var soonest: Int? = none, least = Moment.epoch()
  for at, route in routes {
    visit = route.fit(job) else continue
    if soonest is none or visit.finishes_at < least {
      soonest = at
      least = visit.finishes_at
    }
  }

  soonest
}

// Round 3. Returns the holes that fit no truck.
fn give_nearest(edit routes: List<Route>, jobs: [Job]) -> List<Job> {
  var left = copy jobs, points = jobs.map(job => job.place.point())

  // A truck that no hole fits is done, since holes are only taken away.
  var working = List.filled_by(routes.size, at => at)
  while working.min_by(at => routes[at].filled_up.free_at) is some(next) {
    if routes[next].nearest(left, points) is some(found) {
      routes[next].add(left.remove(found))
      _ = points.remove(found)
    } else {
      working.retain(at => at != next)
    }
  }

  left
}

// The urgent holes that are still free, or are a stop that one of the trucks skips. Oldest first.
pub fn Plan.unserved_urgent(self) -> List<Int> {
  skipped = @routes.flat_map(route => {
    ids = Set.of(route.filled_up.skipped)
    route.truck.stops.filter(job => ids.has(job.hole_id))
  })

  (@left + skipped).filter(job => job.is_urgent).map(job => job.hole_id).sorted()
}

// Which of the free holes a plan adds to each truck's stops.
import ./mix { Lot, hot_kg }
import ./scheduling { Itinerary, Job, Schedule, Visit, itinerary }
import ./sizing { Departure, LoadSize, Truck, with_load }
import ./travel { Meters, Point }

// ## One truck

pub type Route {
  pub readonly truck: Truck,
  departure: Departure,
  reserve: Duration,  // Time that's kept for laying the remainder.
  pub readonly added: List<Job> = [],
  filled_up: Schedule,  // What a load's size goes by.
}

// This holds of every route. It can't be the type's own claim, since that would have to prove that
// measuring a distance never panics.
spec fn Route.is_sound(self) -> Bool {
  @filled_up.lots == @full_lots()
    and @filled_up.follows(@itinerary_with(@added))
    and @serves_added(@filled_up.visits, @filled_up.skipped)
}

spec fn Route.full_lots(self) -> [Lot] {
  room_kg = @truck.capacity_kg - hot_kg(@truck.aboard, @departure.leaves_at)
  with_load(@truck.aboard, room_kg, @departure)
}

// Where the truck would go if it were filled up, with these after its own stops.
spec fn Route.itinerary_with(self, more: [Job]) -> Itinerary {
  itinerary(@full_lots(), @departure.plant, @departure.leaves_at, @truck.stops + more)
}

// Whether a hole fits after those stops: it isn't skipped, and it keeps the reserve.
spec fn Route.fits_after(self, more: [Job], job: Job) -> Bool {
  after = @itinerary_with(more + [job])
  after.skipped == @itinerary_with(more).skipped and @is_in_time(job, after.free_at)
}

spec fn Route.fits(self, job: Job) -> Bool { @fits_after(@added, job) }

spec fn Route.is_in_time(self, job: Job, finishes_at: Moment) -> Bool {
  job.is_urgent or finishes_at + @reserve <= @departure.fresh_expires_at
}

// The truck's own stops are visited and skipped as they were before, and then each added one is
// visited in time.
spec fn Route.serves_added(self, visits: [Visit], skipped: [Int]) -> Bool {
  own = @itinerary_with([])
  skipped == own.skipped
    and visits.size == own.visits.size + @added.size
    and visits[..own.visits.size] == own.visits
    and every i, job in @added {
      visit = visits[own.visits.size + i]
      visit.hole_id == job.hole_id and @is_in_time(job, visit.finishes_at)
    }
}

spec fn Route.is_for(self, truck: Truck, departure: Departure, reserve: Duration) -> Bool {
  identical(@truck, truck) and identical(@departure, departure) and @reserve == reserve
}

fn Route.new(truck: Truck, departure: Departure, reserve: Duration) -> Route {
  claim result.is_for(truck, departure, reserve) and result.added.is_empty()
  claim result.is_sound()

  full = sizing.filled_up(truck.aboard, truck.capacity_kg, departure)
  filled_up = Schedule(full, departure.plant, departure.leaves_at, truck.stops)
  Route { truck, departure, reserve, filled_up }
}

// The visit that the truck would make to this hole as its last stop, if the hole fits.
fn Route.fit(self, job: Job) -> Visit? {
  proved require @is_sound()
  claim (result is not none) == @fits(job)
  claim if result is some(visit) { visit.finishes_at == @itinerary_with(@added + [job]).free_at }

  visit = try @filled_up.next_visit(job)
  keeps_reserve = visit.finishes_at + @reserve <= @departure.fresh_expires_at
  if job.is_urgent or keeps_reserve { visit } else { none }
}

fn Route.add(edit self, job: Job) {
  proved require @is_sound() and @fits(job)
  claim @is_sound()
  claim @is_for(old @truck, old @departure, old @reserve) and identical(@added, old @added + [job])

  @filled_up.add(job)
  @added.push(job)
}

// The position of the hole that's nearest to its last visit, of those that fit. A tie goes to the
// first. `points` has each job's place, and saves measuring the distance to most of them.
fn Route.nearest(self, jobs: [Job], points: [Point]) -> Int? {
  proved require @is_sound()
  claim if result is some(at) { 0 <= at < jobs.size and @fits(jobs[at]) }
  claim if result is none {
    every job in jobs { not @fits(job) }
  }

  here = @filled_up.place.point()
  var nearest: Int? = none, least_m: Meters = 0
  for at, job in jobs {
    if nearest is not none and here.is_surely_apart(points[at], least_m) { continue }
    visit = @fit(job) else continue
    if nearest is none or visit.distance_m < least_m {
      nearest = at
      least_m = visit.distance_m
    }
  }

  nearest
}

pub fn Route.load_size(self) -> LoadSize {
  proved require @is_sound()

  // A truck that takes this load, and leaves as planned, skips none of the added stops.
  spec loaded = with_load(@truck.aboard, result.load_kg, @departure)
  spec driven = itinerary(loaded, @departure.plant, @departure.leaves_at, @truck.stops + @added)
  claim @serves_added(driven.visits, driven.skipped)
  claim result.visits == driven.visits and result.skipped == driven.skipped

  sizing.size_load(@truck.aboard, @truck.capacity_kg, @departure, @truck.stops + @added)
}

// ## The three rounds

// A route for each truck, in the order given, and the holes that are still free, oldest first.
pub data Plan { routes: List<Route>, left: List<Job> }

pub fn plan(trucks: [Truck], free: [Job], departure: Departure, reserve: Duration) -> Plan {
  claim result.routes.size == trucks.size and are_sound(result.routes)
  claim every t, route in result.routes { route.is_for(trucks[t], departure, reserve) }

  // Each free hole is added to one truck or is left, and no other hole is added.
  claim every id: Int {
    times_added(result.routes, id) + times_in(result.left, id) == times_in(free, id)
  }

  // A hole is left only if it fits no truck, and an urgent one only if no ordinary one took its
  // place.
  claim every job in result.left {
    every route in result.routes { not route.fits(job) }
  }

  claim every job in result.left {
    if job.is_urgent { had_its_chance(result.routes, job) }
  }

  var routes = trucks.map(truck => Route(truck, departure, reserve))
  oldest_first = free.sorted_by(job => job.hole_id)
  after_urgent = give_in_turn(edit routes, oldest_first, is_urgent: true, most: free.size)
  spec first_round = routes
  after_oldest = give_in_turn(edit routes, after_urgent, is_urgent: false, most: trucks.size)
  left = give_nearest(edit routes, after_oldest)
  prove every job in left {
    if job.is_urgent { had_its_chance(first_round, job) }
  }

  prove every t in 0..routes.size { routes[t].goes_on_from(first_round[t]) }
  prove every job in left {
    if job.is_urgent { had_its_chance(routes, job) }
  } by {
    chance_is_kept(first_round, routes, job)
  }

  Plan { routes, left }
}

spec fn are_sound(routes: [Route]) -> Bool {
  every route in routes { route.is_sound() }
}

spec fn times_in(jobs: [Job], id: Int) -> Int { jobs.count(job => job.hole_id == id) }

spec fn times_added(routes: [Route], id: Int) -> Int {
  routes.sum(route => times_in(route.added, id))
}

// Whether each truck was tried, and didn't fit, before it had been given any ordinary hole.
spec fn had_its_chance(routes: [Route], job: Job) -> Bool {
  every route in routes { route.turned_down(job) }
}

spec fn Route.turned_down(self, job: Job) -> Bool {
  any count in 0..=@added.size {
    are_urgent(@added[..count]) and not @fits_after(@added[..count], job)
  }
}

spec fn are_urgent(jobs: [Job]) -> Bool {
  every job in jobs { job.is_urgent }
}

// What every round does: it moves some of the holes to the ends of the routes.
spec fn is_round(before: [Route], jobs: [Job], after: [Route], left: [Job]) -> Bool {
  are_sound(after)
    and after.size == before.size
    and (every t in 0..after.size { after[t].goes_on_from(before[t]) })
    and (every job in left {
      any given in jobs { identical(given, job) }
    })
    and every id: Int {
      times_added(after, id) + times_in(left, id) == times_added(before, id) + times_in(jobs, id)
    }
}

spec fn Route.goes_on_from(self, earlier: Route) -> Bool {
  @is_for(earlier.truck, earlier.departure, earlier.reserve)
    and earlier.added.size <= @added.size
    and identical(@added[..earlier.added.size], earlier.added)
}

// Rounds 1 and 2. Gives out up to `most` of the holes of that urgency, and returns all the others.
fn give_in_turn(edit routes: List<Route>, jobs: [Job], is_urgent: Bool, most: Int) -> List<Job> {
  proved require are_sound(routes)
  claim is_round(old routes, jobs, routes, result)

  spec is_first = is_urgent
    and most >= jobs.size
    and every route in old routes { route.added.is_empty() }
  claim if is_first {
    every job in result {
      if job.is_urgent { had_its_chance(routes, job) }
    }
  }

  var left = List<Job>(), given = 0
  for done, job in jobs {
    invariant given <= done and is_round(old routes, jobs[..done], routes, left)
    invariant if is_first {
      every route in routes { are_urgent(route.added) }
    }

    invariant if is_first {
      every passed in left {
        if passed.is_urgent { had_its_chance(routes, passed) }
      }
    }

    if job.is_urgent == is_urgent and given < most and soonest(routes, job) is some(at) {
      spec before = routes
      routes[at].add(job)
      prove every passed in left {
        if had_its_chance(before, passed) { had_its_chance(routes, passed) }
      } by {
        chance_is_kept(before, routes, passed)
      }

      given += 1
    } else {
      prove if is_first and job.is_urgent { had_its_chance(routes, job) } by {
        prove every route in routes { identical(route.added[..route.added.size], route.added) }
      }

      left.push(job)
    }
  }

  left
}

// The position of the truck that would finish a hole soonest, of those that it fits. A tie goes to
// the first.
fn soonest(routes: [Route], job: Job) -> Int? {
  proved require are_sound(routes)
  claim if result is some(at) { 0 <= at < routes.size and routes[at].fits(job) }
  claim if result is none {
    every route in routes { not route.fits(job) }
  }

  var soonest: Int? = none, least = Moment.epoch()
  for at, route in routes {
    visit = route.fit(job) else continue
    if soonest is none or visit.finishes_at < least {
      soonest = at
      least = visit.finishes_at
    }
  }

  soonest
}

// Round 3. Returns the holes that fit no truck.
fn give_nearest(edit routes: List<Route>, jobs: [Job]) -> List<Job> {
  proved require are_sound(routes)
  claim is_round(old routes, jobs, routes, result)
  claim every job in result {
    every route in routes { not route.fits(job) }
  }

  var left = copy jobs, points = jobs.map(job => job.place.point())

  // A truck that no hole fits is done, since holes are only taken away.
  var working = List.filled_by(routes.size, at => at)
  while working.min_by(at => routes[at].filled_up.free_at) is some(next) {
    invariant is_round(old routes, jobs, routes, left)
    invariant every t in 0..routes.size {
      working.has(t) or every job in left { not routes[t].fits(job) }
    }

    if routes[next].nearest(left, points) is some(found) {
      routes[next].add(left.remove(found))
      _ = points.remove(found)
    } else {
      working.retain(at => at != next)
    }
  }

  left
}

// The urgent holes that are still free, or are a stop that one of the trucks skips. Oldest first.
pub fn Plan.unserved_urgent(self) -> List<Int> {
  skipped = @routes.flat_map(route => {
    ids = Set.of(route.filled_up.skipped)
    route.truck.stops.filter(job => ids.has(job.hole_id))
  })

  (@left + skipped).filter(job => job.is_urgent).map(job => job.hole_id).sorted()
}

// ## Lemmas

proof fn chance_is_kept(before: [Route], after: [Route], job: Job) {
  require after.size == before.size, every t in 0..after.size { after[t].goes_on_from(before[t]) }
  claim if had_its_chance(before, job) { had_its_chance(after, job) }

  prove every t in 0..after.size {
    if before[t].turned_down(job) { after[t].turned_down(job) }
  } by {
    refusal_is_kept(before[t], after[t], job)
  }
}

proof fn refusal_is_kept(before: Route, after: Route, job: Job) {
  require after.goes_on_from(before)
  claim if before.turned_down(job) { after.turned_down(job) }
}

// When a truck would finish each of its stops, and which of them its mix will last for.
import json { Json }
import ./mix { Lot, hot_kg }
import ./needs { NeedKg }
import ./travel { Meters, Place }

pub data Job { hole_id: Int, place: Place, need_kg: NeedKg, is_urgent: Bool }

// `distance_m` is from the visit before, in a straight line.
pub data Visit is Json { hole_id: Int, need_kg: NeedKg, distance_m: Meters, finishes_at: Moment }

// Setting out cones and cutting the edges, and then 20 kg a minute.
fn work_time(kg: NeedKg) -> Duration { 10m + 3s * kg }

// Whether the mix lasts. What's laid at a visit has to be hot when that visit ends, and so does all
// that's kept for the later ones.
pub spec fn lasts(lots: [Lot], visits: [Visit]) -> Bool {
  every i in 0..visits.size {
    needed_from(visits, i) <= hot_kg(lots, visits[i].finishes_at)
  }
}

pub spec fn needed_from(visits: [Visit], i: Int) -> Int {
  visits[i..].sum(visit => Int(visit.need_kg))
}

// When the first `count` visits are over.
spec fn end_of(start: Moment, visits: [Visit], count: Int) -> Moment {
  if 0 < count <= visits.size { visits[count - 1].finishes_at } else { start }
}

// The visit of a truck that sets out for a job from this place, at this time.
spec fn visit_from(place: Place, leaves_at: Moment, job: Job) -> Visit {
  distance_m = travel.distance(place, job.place)
  finishes_at = leaves_at + 200ms * distance_m + (10m + 3s * job.need_kg)
  Visit { hole_id: job.hole_id, need_kg: job.need_kg, distance_m, finishes_at }
}

pub spec data Itinerary { visits: List<Visit>, skipped: List<Int>, place: Place, free_at: Moment }

// What a schedule should be. The truck takes the jobs in order, and sets out for each from the last
// one that it went to, or else from where it is. It goes exactly if the mix would last.
pub spec fn itinerary(lots: [Lot], from: Place, start: Moment, jobs: [Job]) -> Itinerary {
  job = jobs.last() else return Itinerary { visits: [], skipped: [], place: from, free_at: start }
  so_far = itinerary(lots, from, start, jobs[..jobs.size - 1])
  visit = visit_from(so_far.place, so_far.free_at, job)
  visits = so_far.visits + [visit]
  if lasts(lots, visits) {
    Itinerary { ..so_far, visits, place: job.place, free_at: visit.finishes_at }
  } else {
    Itinerary { ..so_far, skipped: so_far.skipped + [job.hole_id] }
  }
}

// A truck with less mix has the same itinerary, as long as that mix lasts for it.
pub proof fn spare_mix_changes_nothing(
  more: [Lot],
  less: [Lot],
  from: Place,
  start: Moment,
  jobs: [Job],
) {
  require every at: Moment { hot_kg(less, at) <= hot_kg(more, at) }
  require lasts(less, itinerary(more, from, start, jobs).visits)
  claim identical(itinerary(less, from, start, jobs), itinerary(more, from, start, jobs))

  if not jobs.is_empty() {
    spare_mix_changes_nothing(more, less, from, start, jobs[..jobs.size - 1])
  }
}

pub type Schedule {
  pub readonly lots: List<Lot>,
  start: Moment,
  pub readonly visits: List<Visit> = [],
  // The holes that the mix won't last for. The truck doesn't drive to them.
  pub readonly skipped: List<Int> = [],
  // Where and when the last visit ends, and the most hot mix that can be left by then.
  pub readonly place: Place,
  pub readonly free_at: Moment,
  pub readonly spare_kg: Int,
}
  // Each visit begins when the one before it ends, and has time for its drive and its work.
  claim @free_at == end_of(@start, @visits, @visits.size)
  claim every i, visit in @visits {
    visit.finishes_at
      == end_of(@start, @visits, i) + 200ms * visit.distance_m + (10m + 3s * visit.need_kg)
  }
  // The mix lasts, with `spare_kg` over.
  claim 0 <= @spare_kg <= hot_kg(@lots, @free_at)
  claim every i in 0..@visits.size {
    needed_from(@visits, i) + @spare_kg <= hot_kg(@lots, @visits[i].finishes_at)
  }
  // None of the spare mix is overlooked.
  claim @spare_kg == hot_kg(@lots, @free_at) or any i in 0..@visits.size {
    needed_from(@visits, i) + @spare_kg == hot_kg(@lots, @visits[i].finishes_at)
  }

pub spec fn Schedule.follows(self, wanted: Itinerary) -> Bool {
  @visits == wanted.visits
    and @skipped == wanted.skipped
    and identical(@place, wanted.place)
    and @free_at == wanted.free_at
}

pub fn Schedule.new(lots: [Lot], from: Place, start: Moment, jobs: [Job]) -> Schedule {
  claim result.lots == lots and result.start == start and lasts(lots, result.visits)
  claim result.follows(itinerary(lots, from, start, jobs))

  // No stop is forgotten, and none is made up.
  claim result.visits.size + result.skipped.size == jobs.size
  claim every job in jobs {
    result.skipped.has(job.hole_id)
      or result.visits.any(visit => visit.hole_id == job.hole_id and visit.need_kg == job.need_kg)
  }

  var schedule = Schedule {
    lots: copy lots,
    start,
    place: from,
    free_at: start,
    spare_kg: mix.usable_kg(lots, start),
  }

  for at, job in jobs {
    invariant schedule.follows(itinerary(lots, from, start, jobs[..at]))

    schedule.add(job)
  }

  schedule
}

// The visit that the truck would make if it went to this job next.
fn Schedule.visit_to(self, job: Job) -> Visit {
  distance_m = travel.distance(@place, job.place)
  finishes_at = @free_at + travel.drive_time(distance_m) + work_time(job.need_kg)
  Visit { hole_id: job.hole_id, need_kg: job.need_kg, distance_m, finishes_at }
}

// What would be spare after that visit, or none if the mix wouldn't last.
fn Schedule.spare_after(self, visit: Visit) -> Int? {
  spare_kg = min(@spare_kg, mix.usable_kg(@lots, visit.finishes_at)) - visit.need_kg
  if spare_kg < 0 { none } else { spare_kg }
}

// The visit that `add` would make for this job, or none if it would be skipped.
pub fn Schedule.next_visit(self, job: Job) -> Visit? {
  spec extra = visit_from(@place, @free_at, job)
  claim (result is not none) == lasts(@lots, @visits + [extra])
  claim if result is some(visit) { visit == extra }

  visit = @visit_to(job)
  if @spare_after(visit) is none { none } else { visit }
}

pub fn Schedule.add(edit self, job: Job) {
  claim @lots == old @lots and @start == old @start

  // A stop is skipped only if the mix wouldn't last for it.
  spec with_job = old @visits + [visit_from(old @place, old @free_at, job)]
  claim (@visits == with_job) == lasts(@lots, with_job)
  claim @visits.size + @skipped.size == (old @visits).size + (old @skipped).size + 1

  visit = @visit_to(job)
  spare_kg = @spare_after(visit) else return @skipped.push(job.hole_id)
  @visits.push(visit)
  @place = job.place
  @free_at = visit.finishes_at
  @spare_kg = spare_kg
}

// ## Offers

pub const nearby_m = 5000

// An extra hole comes after the truck's other visits, so it never delays one or takes its mix.
pub fn Schedule.offer(self, job: Job) -> Visit? {
  // A nearby hole is offered exactly if the mix lasts for it as well as for the other visits.
  spec extra = visit_from(@place, @free_at, job)
  claim (result is not none) == (extra.distance_m <= 5000 and lasts(@lots, @visits + [extra]))
  claim if result is some(offer) { offer == extra and is_safe(self, offer, job) }

  visit = try @next_visit(job)
  if visit.distance_m <= nearby_m { visit } else { none }
}

// What would hurt a crew that takes an offer: to run out, to find the mix cold, or to have been
// given too little time.
spec fn is_safe(schedule: Schedule, offer: Visit, job: Job) -> Bool {
  offer.hole_id == job.hole_id
    and needed_from(schedule.visits, 0) + job.need_kg <= schedule.lots.sum(lot => Int(lot.kg))
    and job.need_kg <= hot_kg(schedule.lots, offer.finishes_at)
    and offer.finishes_at
      >= schedule.free_at
        + 200ms * travel.distance(schedule.place, job.place)
        + (10m + 3s * job.need_kg)
}

const most_offers = 20

pub data Offer { visit: Visit, is_urgent: Bool }

// Urgent holes first, and then nearest first. They're alternatives, so taking one may rule out the
// others.
pub fn Schedule.offers(self, jobs: [Job]) -> List<Offer> {
  claim every offer in result {
    any job in jobs { @listing(job) == offer }
  }

  // No hole is listed twice, unless it's given twice.
  claim every offer in result {
    result.count_of(offer) <= jobs.count(job => @listing(job) == offer)
  }

  // A hole that could be offered is left out only for 20 that come before it.
  claim result.size <= 20
  claim every job in jobs {
    if @listing(job) is some(offer) and not result.has(offer) {
      result.size == 20 and every listed in result { is_in_order(listed, offer) }
    }
  }

  claim every i in 1..result.size { is_in_order(result[i - 1], result[i]) }

  var offers = jobs.filter_map(job => @listing(job))
  prove every offer: Offer {
    offers.count_of(offer) == jobs.count(job => @listing(job) == offer)
  }

  offers.sort_by(offer => (not offer.is_urgent, offer.visit.distance_m, offer.visit.hole_id))
  offers.truncate(most_offers)
  offers
}

fn Schedule.listing(self, job: Job) -> Offer? {
  claim match result {
    some(offer) => @offer(job) == offer.visit and offer.is_urgent == job.is_urgent
    none => @offer(job) is none
  }

  Offer { visit: try @offer(job), is_urgent: job.is_urgent }
}

spec fn is_in_order(first: Offer, second: Offer) -> Bool {
  if first.is_urgent != second.is_urgent { return first.is_urgent }
  (a, b) = (first.visit, second.visit)
  a.distance_m < b.distance_m or (a.distance_m == b.distance_m and a.hole_id <= b.hole_id)
}

// ## Keeping to a schedule

// What it means that the mix lasts: if the first patch is recorded as it ends and takes its
// need, none of it is cold, and what's left lasts for the other visits.
pub proof fn patch_leaves_enough(schedule: Schedule, kg: mix.Kg, i: Int) {
  require 0 <= i < schedule.visits.size, kg == schedule.visits[0].need_kg

  spec now = schedule.visits[0].finishes_at
  spec later = schedule.visits[i].finishes_at
  claim mix.draw(schedule.lots, kg, :laid, none, now) is :taken(parts)
    and hot_kg(parts, now) == kg
    and (i == 0
      or needed_from(schedule.visits, i) <= hot_kg(schedule.lots, later) - hot_kg(parts, later))

  mix.patch_spares_the_freshest(schedule.lots, kg, now, later)
}

// ## Fresh loads

// Once the older mix has expired, a truck's visits and offers count on the fresh load alone.
pub proof fn fresh_load_buys_old_mix_no_time(
  older: [Lot],
  fresh: Lot,
  schedule: Schedule,
  job: Job,
) {
  require is_permutation(schedule.lots, older + [fresh])

  claim every i, visit in schedule.visits {
    if mix.are_cold(older, visit.finishes_at) {
      needed_from(schedule.visits, i) <= fresh.kg and visit.finishes_at < fresh.expires_at
    }
  }

  claim if schedule.offer(job) is some(offer) and mix.are_cold(older, offer.finishes_at) {
    job.need_kg <= fresh.kg and offer.finishes_at < fresh.expires_at
  }

  prove every at: Moment {
    if mix.are_cold(older, at) { hot_kg(schedule.lots, at) == hot_kg([fresh], at) }
  }
}

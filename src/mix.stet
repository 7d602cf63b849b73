// Hot mix: how long it lasts, and how much of it a truck can use.
import json { Json }
import sql { Row }

// ## Cooling

// Below this, mix can't be compacted.
const least_workable_c = 110

// The time in which a covered load loses 63% of its lead over the air's temperature.
const cooling_minutes = 420.0

pub type MixCelsius = Int where least_workable_c < it <= 200
pub type AirCelsius = Int where -50 <= it <= 60

// Newton's law of cooling, rounded down to a minute.
pub fn life(mix_c: MixCelsius, air_c: AirCelsius) -> Duration {
  lead = F64(mix_c - air_c) / F64(least_workable_c - air_c)
  1m * ((cooling_minutes * lead.ln()).floor().to_int() else panic("the lead is from 1 to 3"))
}

// ## What's on a truck

// No truck on a road carries more.
pub const max_kg = 100_000

pub type Kg = Int where 1 <= it <= max_kg

// The part of one load that's on one truck. Lots are never merged, so each keeps its load's expiry.
pub data Lot is Json, Row { load_id: Int, kg: Kg, expires_at: Moment }

pub fn Lot.is_hot(self, at: Moment) -> Bool { at < @expires_at }

pub fn total_kg(lots: [Lot]) -> Int { lots.sum(lot => Int(lot.kg)) }

pub fn usable_kg(lots: [Lot], at: Moment) -> Int {
  claim result == hot_kg(lots, at)

  lots.sum(lot => if lot.is_hot(at) { Int(lot.kg) } else { 0 })
}

// What the claims mean by the mix that hasn't expired.
pub spec fn hot_kg(lots: [Lot], at: Moment) -> Int {
  lots.sum(lot => if lot.expires_at > at { Int(lot.kg) } else { 0 })
}

pub spec fn are_cold(lots: [Lot], at: Moment) -> Bool {
  every lot in lots { lot.expires_at <= at }
}

// A fresh load adds just its own weight to the usable mix, and only until it expires.
pub proof fn fresh_load_revives_nothing(older: [Lot], fresh: Lot, lots: [Lot], at: Moment) {
  require is_permutation(lots, older + [fresh])

  claim usable_kg(lots, at)
    == usable_kg(older, at) + if at < fresh.expires_at { Int(fresh.kg) } else { 0 }
  claim if are_cold(older, at) { usable_kg(lots, at) <= fresh.kg }

  // Nor can cold mix be handed over along with it, unless that's the load that's named.
  claim every kg: Kg {
    every named: Int? {
      if are_cold(older, at)
          and (every lot in older { named != lot.load_id })
          and draw(lots, kg, :handed_over, named, at) is :taken(parts) {
        kg <= fresh.kg and every part in parts { part.load_id == fresh.load_id }
      }
    }
  }
}

// ## Taking mix off

pub type Fate = laid | handed_over | discarded
pub Fate is Json
pub Fate is Row

// Why a crew can't take that mix off its truck.
pub type Refusal =
  | too_little      // The truck has too little in all, or too little of the load that's named.
  | too_little_hot  // A patch names no load, and would need some cold mix.
  | load_in_doubt   // A handover names no load, and some of the truck's mix is cold.

// A crew that names a load may take that one, hot or cold. Otherwise it depends on where it goes.
fn refusal(lots: [Lot], kg: Kg, fate: Fate, named: Int?, now: Moment) -> Refusal? {
  if named is some(load_id) {
    return if kg > total_kg(lots.filter(lot => lot.load_id == load_id)) {
      :too_little
    } else {
      none
    }
  }

  if kg > total_kg(lots) { return :too_little }
  match fate {
    // A patch that would fall on cold mix may have been made with a load that isn't entered yet.
    :laid => if kg > usable_kg(lots, now) { :too_little_hot } else { none }
    // A handover may be recorded late, so it could have been of mix that has gone cold since.
    :handed_over => if lots.any(lot => not lot.is_hot(now)) { :load_in_doubt } else { none }
    :discarded => none
  }
}

pub type Draw = taken(parts: List<Lot>) | refused(Refusal)

// Says how much to take from which lots, or why none can be taken. The oldest goes first. A crew
// that knows which load it used may name it, and then no other is taken.
pub fn draw(lots: [Lot], kg: Kg, fate: Fate, named: Int?, now: Moment) -> Draw {
  spec is_in_doubt = fate == :handed_over
    and named is none
    and any lot in lots { lot.expires_at <= now }
  claim (result is :refused(_))
    == (is_in_doubt
      or kg > lots.sum(lot => if may_take(lot, fate, named, now) { Int(lot.kg) } else { 0 }))

  // It's `too_little` exactly if cold mix wouldn't make it up. Each other reason is for one fate.
  claim (result is :refused(:too_little))
    == (kg > lots.sum(lot => if named is none or named == lot.load_id { Int(lot.kg) } else { 0 }))
  claim if result is :refused(:too_little_hot) { fate == :laid and named is none }
  claim if result is :refused(:load_in_doubt) { is_in_doubt }

  claim if result is :taken(parts) { parts.sum(part => Int(part.kg)) == kg }
  claim if result is :taken(parts) {
    every part in parts {
      may_take(part, fate, named, now) and any lot in lots { is_part_of(part, lot) }
    }
  }

  // Of the mix that expires by any given time, it takes all that it can before it takes any other.
  claim if result is :taken(parts) {
    every by_time: Moment {
      due_kg(parts, fate, named, now, by_time) == min(kg, due_kg(lots, fate, named, now, by_time))
    }
  }

  if refusal(lots, kg, fate, named, now) is some(reason) { return :refused(reason) }

  takes_cold = named is not none or fate == :discarded
  in_order = lots
    .filter(lot => (named is none or named == lot.load_id) and (takes_cold or lot.is_hot(now)))
    .sorted_by(lot => lot.expires_at)
  parts = draw_in_order(in_order, kg)
  prove every by_time: Moment {
    due_kg(parts, fate, named, now, by_time) == min(kg, due_kg(lots, fate, named, now, by_time))
  } by {
    due_mix_goes_first(in_order, parts, fate, named, now, by_time)
  }

  :taken(parts)
}

// Cold mix is laid or handed over only if its load is named.
spec fn may_take(lot: Lot, fate: Fate, named: Int?, now: Moment) -> Bool {
  if named is some(load_id) {
    lot.load_id == load_id
  } else {
    lot.expires_at > now or fate == :discarded
  }
}

// Whether it's among the mix that goes first, up to that time.
spec fn is_due(lot: Lot, fate: Fate, named: Int?, now: Moment, by_time: Moment) -> Bool {
  lot.expires_at <= by_time and may_take(lot, fate, named, now)
}

spec fn due_kg(lots: [Lot], fate: Fate, named: Int?, now: Moment, by_time: Moment) -> Int {
  lots.sum(lot => if is_due(lot, fate, named, now, by_time) { Int(lot.kg) } else { 0 })
}

spec fn is_front_of(parts: [Lot], lots: [Lot]) -> Bool {
  parts.size <= lots.size and every i in 0..parts.size {
    is_part_of(parts[i], lots[i]) and (i == parts.size - 1 or parts[i].kg == lots[i].kg)
  }
}

spec fn is_part_of(part: Lot, lot: Lot) -> Bool {
  part.load_id == lot.load_id and part.expires_at == lot.expires_at and part.kg <= lot.kg
}

fn draw_in_order(lots: [Lot], kg: Kg) -> List<Lot> {
  proved require kg <= lots.sum(lot => Int(lot.kg))
  claim result.sum(part => Int(part.kg)) == kg
  claim is_front_of(result, lots)
  claim never panics

  var parts = List<Lot>(), wanted = kg
  for lot in lots {
    if lot.kg >= wanted { return parts + [Lot { ..lot, kg: wanted }] }
    parts.push(lot)
    wanted -= lot.kg
  }

  panic("the lots have enough")
}

// A patch that names no load is all hot. And the mix that it leaves for any later time is all that
// it could have left.
pub proof fn patch_spares_the_freshest(lots: [Lot], kg: Kg, now: Moment, later: Moment) {
  require now <= later

  claim if draw(lots, kg, :laid, none, now) is :taken(parts) {
    hot_kg(parts, now) == kg
      and hot_kg(lots, later) - hot_kg(parts, later)
        == min(hot_kg(lots, later), hot_kg(lots, now) - kg)
  }

  if draw(lots, kg, :laid, none, now) is :taken(parts) {
    due_mix_cools(lots, :laid, now, later)
    due_mix_cools(parts, :laid, now, later)
  }
}

// A handover that names no load may have been of any mix aboard, and may be recorded late.
// Whichever it was, the other truck is never shown more hot mix than it really got.
pub proof fn handover_gives_no_more_time(lots: [Lot], kg: Kg, now: Moment, later: Moment) {
  require now <= later

  spec cold_kg = lots.sum(lot => Int(lot.kg)) - hot_kg(lots, later)
  claim if draw(lots, kg, :handed_over, none, now) is :taken(parts) {
    hot_kg(parts, later) == max(kg - cold_kg, 0)
  }

  if draw(lots, kg, :handed_over, none, now) is :taken(parts) {
    due_mix_cools(lots, :handed_over, now, later)
    due_mix_cools(parts, :handed_over, now, later)
  }
}

// ## Lemmas

// It requires that the lots which are due come before those which aren't.
proof fn due_mix_goes_first(
  lots: [Lot],
  parts: [Lot],
  fate: Fate,
  named: Int?,
  now: Moment,
  by_time: Moment,
) {
  require is_front_of(parts, lots)
  require every j in 0..lots.size {
    every i in 0..j {
      is_due(lots[i], fate, named, now, by_time) or not is_due(lots[j], fate, named, now, by_time)
    }
  }

  claim due_kg(parts, fate, named, now, by_time)
    == min(parts.sum(part => Int(part.kg)), due_kg(lots, fate, named, now, by_time))

  if not parts.is_empty() {
    due_mix_goes_first(lots[1..], parts[1..], fate, named, now, by_time)
  }
}

proof fn due_mix_cools(lots: [Lot], fate: Fate, now: Moment, later: Moment) {
  require now <= later and fate != :discarded
  claim due_kg(lots, fate, none, now, later) == hot_kg(lots, now) - hot_kg(lots, later)
}

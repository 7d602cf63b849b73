// Hot mix: how long it lasts, and how much of it a truck can use.
import json { Json }
import sql { Row }

// ## Cooling

// Below this, mix can't be compacted.
const least_workable_c = 110

// The time in which a covered load loses 63% of its lead over the air's temperature.
const cooling_minutes = 420.0

pub type MixCelsius = Int where least_workable_c < it <= 200
pub type AirCelsius = Int where -50 <= it <= 60

// Newton's law of cooling, rounded down to a minute.
pub fn life(mix_c: MixCelsius, air_c: AirCelsius) -> Duration {
  lead = F64(mix_c - air_c) / F64(least_workable_c - air_c)
  1m * ((cooling_minutes * lead.ln()).floor().to_int() else panic("the lead is from 1 to 3"))
}

// ## What's on a truck

// No truck on a road carries more.
pub const max_kg = 100_000

pub type Kg = Int where 1 <= it <= max_kg

// The part of one load that's on one truck. Lots are never merged, so each keeps its load's expiry.
pub data Lot is Json, Row { load_id: Int, kg: Kg, expires_at: Moment }

pub fn Lot.is_hot(self, at: Moment) -> Bool { at < @expires_at }

pub fn total_kg(lots: [Lot]) -> Int { lots.sum(lot => Int(lot.kg)) }

pub fn usable_kg(lots: [Lot], at: Moment) -> Int {
  claim result == hot_kg(lots, at)

  lots.sum(lot => if lot.is_hot(at) { Int(lot.kg) } else { 0 })
}

// What the claims mean by the mix that hasn't expired.
pub spec fn hot_kg(lots: [Lot], at: Moment) -> Int {
  lots.sum(lot => if lot.expires_at > at { Int(lot.kg) } else { 0 })
}

// Whenever you look, a fresh load has added no more usable mix than its own weight.
pub proof fn fresh_load_revives_nothing(older: [Lot], fresh: Lot, at: Moment) {
  claim hot_kg(older + [fresh], at) <= hot_kg(older, at) + fresh.kg
  claim if older.all(lot => lot.expires_at <= at) { hot_kg(older + [fresh], at) <= fresh.kg }
}

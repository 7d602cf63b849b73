// How much mix a hole needs.
import json { Json }
import sql { Row }

// Anything larger is a paving job, or a slip of the finger.
pub type SideCm = Int where 1 <= it <= 2000
pub type DepthCm = Int where 1 <= it <= 100

pub data RoughSize is Json, Row { length_cm: SideCm, width_cm: SideCm, depth_cm: DepthCm }

pub type ReportedKg = Int where 1 <= it <= 960_000

const compacted_kg_per_m3 = 2400

// What the hole would take if the report were exact.
pub fn RoughSize.reported_kg(self) -> ReportedKg {
  (@length_cm * @width_cm * @depth_cm * compacted_kg_per_m3).ceil_div(1_000_000)
}

expect RoughSize { length_cm: 100, width_cm: 50, depth_cm: 5 }.reported_kg() == 60
expect RoughSize { length_cm: 1, width_cm: 1, depth_cm: 1 }.reported_kg() == 1
expect RoughSize { length_cm: 2000, width_cm: 2000, depth_cm: 100 }.reported_kg() == 960_000

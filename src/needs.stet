// How much mix a hole needs.
import json { Json }
import sql { Row }

// Anything larger is a paving job, or a slip of the finger.
pub type SideCm = Int where 1 <= it <= 2000
pub type DepthCm = Int where 1 <= it <= 100

pub data RoughSize is Json, Row { length_cm: SideCm, width_cm: SideCm, depth_cm: DepthCm }

pub type ReportedKg = Int where 1 <= it <= 960_000

const compacted_kg_per_m3 = 2400

// What the hole would take if the report were exact.
pub fn RoughSize.reported_kg(self) -> ReportedKg {
  (@length_cm * @width_cm * @depth_cm * compacted_kg_per_m3).ceil_div(1_000_000)
}

// ## Learning from patches

// Crews cut a hole back to sound edges, which adds more to a small one. So each size is learned
// apart.
pub table SizeClass | least_kg: Int | most_kg: Int {
  small             | 1             | 49
  medium            | 50            | 199
  large             | 200           | 960_000
}

pub type LaidKg = Int where it >= 1
pub type Percent = Int where it >= 1

// A hole that has been patched.
pub data Sample is Row { reported_kg: ReportedKg, laid_kg: LaidKg }

// An estimate is rounded up, so it's enough as soon as it's over the kilogram before the last.
fn Sample.least_percent(self) -> Percent {
  claim every percent: Int { is_enough(percent, self) == (percent >= result) }

  (@laid_kg - 1) * 100 / @reported_kg + 1
}

// How much a hole is expected to take, as a percentage of what its report suggests.
pub data Factor is Json { percent: Percent, patches: Int }

// What the whole hole is expected to take.
fn Factor.estimate_kg(self, reported_kg: ReportedKg) -> NeedKg {
  (reported_kg * @percent).ceil_div(100)
}

const first_guess: Percent = 150

// With fewer samples than this, the first guess stands in for the missing ones.
const least_samples = 5

pub fn learn(samples: [Sample]) -> Factor {
  // It's the least percentage whose estimates would have been enough for three in four.
  claim covers_most(result.percent, samples)
  claim every percent: Int {
    if covers_most(percent, samples) { result.percent <= percent }
  }

  var percents = samples.map(sample => sample.least_percent())
  prove every percent: Int {
    percents.count(each => each <= percent) == samples.count(sample => is_enough(percent, sample))
  }

  percents.grow_to(least_samples, first_guess)
  prove every percent: Int {
    percents.count(each => each <= percent) == covered(percent, samples)
  }

  Factor { percent: upper_quartile(percents), patches: samples.size }
}

spec fn is_enough(percent: Int, sample: Sample) -> Bool {
  (sample.reported_kg * percent).ceil_div(100) >= sample.laid_kg
}

// How many holes it's enough for, with 150% standing in until there are five.
spec fn covered(percent: Int, samples: [Sample]) -> Int {
  stand_ins = if percent >= 150 { max(5 - samples.size, 0) } else { 0 }
  samples.count(sample => is_enough(percent, sample)) + stand_ins
}

spec fn covers_most(percent: Int, samples: [Sample]) -> Bool {
  4 * covered(percent, samples) >= 3 * max(samples.size, 5)
}

// A hole that takes no more in all than its estimate never raises the factor. It may be one more
// sample, or replace one: the oldest, or its own from before a late share.
pub proof fn good_estimate_is_not_raised(
  before: [Sample],
  after: [Sample],
  hole: Sample,
  gone: [Sample],
) {
  require hole.laid_kg <= learn(before).estimate_kg(hole.reported_kg)
  require gone.size <= 1 and is_permutation(after + gone, before + [hole])

  claim learn(after).percent <= learn(before).percent

  percent = learn(before).percent
  prove covers_most(percent, after)
}

// Unlike a mean, this covers most holes, and one mistyped weight can't move it far.
fn upper_quartile(percents: [Percent]) -> Percent {
  require not percents.is_empty()

  // It's the least that would have been enough for three in four.
  claim 4 * percents.count(percent => percent <= result) >= 3 * percents.size
  claim 4 * percents.count(percent => percent < result) < 3 * percents.size

  percents.sorted()[(percents.size * 3).ceil_div(4) - 1]
}

pub data Estimator is Json { small: Factor, medium: Factor, large: Factor }

pub type NeedKg = Int where it >= 1

// What an open hole still needs. One that has had its estimate and isn't finished was larger than
// that, so it always needs a third.
pub fn Estimator.need_kg(self, reported_kg: ReportedKg, laid_kg: Int) -> NeedKg {
  // It's the least that makes up the estimate, and is also a third of it.
  spec estimate = @estimate_kg(reported_kg)
  claim laid_kg + result >= estimate and 3 * result >= estimate
  claim laid_kg + result == estimate or 3 * (result - 1) < estimate

  estimate_kg = @estimate_kg(reported_kg)
  max(estimate_kg - laid_kg, estimate_kg.ceil_div(3))
}

pub proof fn laying_never_raises_a_need(
  estimator: Estimator,
  reported_kg: ReportedKg,
  before_kg: Int,
  after_kg: Int,
) {
  require 0 <= before_kg <= after_kg
  claim estimator.need_kg(reported_kg, after_kg) <= estimator.need_kg(reported_kg, before_kg)
}

fn Estimator.estimate_kg(self, reported_kg: ReportedKg) -> NeedKg {
  factor = if reported_kg <= SizeClass.small.most_kg {
    @small
  } else if reported_kg <= SizeClass.medium.most_kg {
    @medium
  } else {
    @large
  }

  factor.estimate_kg(reported_kg)
}

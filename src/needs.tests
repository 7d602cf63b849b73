expect RoughSize { length_cm: 100, width_cm: 50, depth_cm: 5 }.reported_kg() == 60
expect RoughSize { length_cm: 1, width_cm: 1, depth_cm: 1 }.reported_kg() == 1
expect RoughSize { length_cm: 2000, width_cm: 2000, depth_cm: 100 }.reported_kg() == 960_000

// What's learned from holes that were each reported as 100 kg.
fn percent_after(laid: [LaidKg]) -> Int {
  learn(laid.map(laid_kg => Sample { reported_kg: 100, laid_kg })).percent
}

test "it takes two patches to raise the first guess, and four to lower it" {
  expect percent_after([]) == 150
  expect percent_after([300]) == 150
  expect percent_after([300, 250]) == 250
  expect percent_after([80, 80, 80]) == 150
  expect percent_after([80, 80, 80, 80]) == 80
}

test "one wild entry doesn't move the estimate" {
  expect percent_after([120, 12_000, 120, 120, 120]) == 120
  expect percent_after([120, 1, 120, 120, 120]) == 120
}

expect percent_after([180, 110, 170, 120, 160, 130, 150, 140]) == 160

test "each hole goes by the factor for its size, rounded up" {
  estimator = Estimator {
    small: Factor { percent: 300, patches: 9 },
    medium: Factor { percent: 200, patches: 9 },
    large: Factor { percent: 101, patches: 9 },
  }

  expect [1, 49, 50, 199, 200, 201].map(kg => estimator.need_kg(kg, laid_kg: 0))
    == [3, 147, 100, 398, 202, 204]
}

test "a hole needs its estimate less what's been laid, down to a third of that estimate" {
  factor = Factor { percent: 100, patches: 9 }
  estimator = Estimator { small: factor, medium: factor, large: factor }
  expect [0, 65, 66, 67, 100, 100_000].map(laid_kg => estimator.need_kg(100, laid_kg))
    == [100, 35, 34, 34, 34, 34]
  expect estimator.need_kg(1, laid_kg: 1) == 1
}

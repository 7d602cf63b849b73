import ./samples { lot, minute }

// 420 × ln(150 / 100) is 170.3.
expect life(mix_c: 160, air_c: 10) == 170m
expect life(mix_c: 111, air_c: -50) == 2m
expect life(mix_c: 200, air_c: 60) == 432m

test "cooler mix or colder air never makes a load last longer" {
  for mix_c in 112..=200 {
    for air_c in -49..=60 {
      expect life(mix_c - 1, air_c) <= life(mix_c, air_c)
      expect life(mix_c, air_c - 1) <= life(mix_c, air_c)
    }
  }
}

test "a lot is cold from the moment that it expires" {
  lots = [lot(100, expires: 60, load_id: 1), lot(500, expires: 120, load_id: 2)]
  expect usable_kg(lots, minute(60) - 1us) == 600
  expect usable_kg(lots, minute(60)) == 500
  expect usable_kg(lots, minute(120)) == 0
}

test "mix is drawn oldest first, in whatever order the lots are given" {
  lots = [lot(500, expires: 120, load_id: 2), lot(100, expires: 60, load_id: 1)]
  expect draw(lots, 100, :discarded, none, minute(0)) == :taken([lot(100, expires: 60, load_id: 1)])
  expect draw(lots, 130, :discarded, none, minute(90))
    == :taken([lot(100, expires: 60, load_id: 1), lot(30, expires: 120, load_id: 2)])
  expect draw(lots, 601, :discarded, none, minute(0)) == :refused(:too_little)
  expect draw([], 1, :discarded, none, minute(0)) == :refused(:too_little)
}

test "a patch takes cold mix only from a load that it names" {
  lots = [
    lot(100, expires: 60, load_id: 2),
    lot(10, expires: 120, load_id: 3),
    lot(100, expires: 30, load_id: 1),
  ]
  expect draw(lots, 10, :laid, none, minute(90)) == :taken([lot(10, expires: 120, load_id: 3)])
  expect draw(lots, 11, :laid, none, minute(90)) == :refused(:too_little_hot)
  expect draw(lots, 10, :laid, none, minute(120)) == :refused(:too_little_hot)
  expect draw(lots, 100, :laid, 2, minute(90)) == :taken([lot(100, expires: 60, load_id: 2)])
  expect draw(lots, 101, :laid, 2, minute(90)) == :refused(:too_little)
}

test "a handover has to name its load while any mix is cold, unless there's too little anyway" {
  lots = [lot(100, expires: 60, load_id: 1), lot(10, expires: 120, load_id: 2)]
  expect draw(lots, 10, :handed_over, none, minute(59))
    == :taken([lot(10, expires: 60, load_id: 1)])
  expect draw(lots, each(10, 110), :handed_over, none, minute(60)) == :refused(:load_in_doubt)
  expect draw(lots, 111, :handed_over, none, minute(60)) == :refused(:too_little)
  expect draw(lots, 11, :handed_over, 2, minute(60)) == :refused(:too_little)
}

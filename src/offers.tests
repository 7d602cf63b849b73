import keys
import tasks
import server/scenarios { wait }
import ./scenes { assign, cm, hundredths_north, ints_in, km, moment, reported_kg, with_city }

with scenarios
with Keys, keys.KeyChecks = scenes.secrets()

// Until it has learned better, the service expects a hole to take 150% of its report.
test "a crew is offered the free holes nearby that it has the mix for, nearest first" {
  with_city(city => {
    (far, near) =
      (city.add_hole(reported_kg(60), km(north: -5)), city.add_hole(reported_kg(60), km(north: 1)))
    (_too_far, _too_large) =
      (city.add_hole(reported_kg(60), km(north: 6)), city.add_hole(reported_kg(63)))
    _ = assign(city.dispatcher, scenes.add_truck("T2"), city.add_hole(reported_kg(60)))
    _ = city.dispatcher.post("/holes/{city.add_hole(reported_kg(60))}/withdraw", "")
    expect city.crew.offered() == []

    city.load(90)
    expect city.crew.offered() == [near, far]
    expect [3, 4, 5, 6].map(hole => city.crew.accept(hole).text_at("code"))
      == ["not_offered", "not_offered", "taken", "not_open"]
  })
}

test "an urgent hole that can be offered is listed before 20 that are nearer" {
  with_city(city => {
    (dispatcher, crew) = (city.dispatcher, city.crew)
    city.load(200)
    nearer = List.filled_by(21, _ => city.add_hole())
    urgent = scenes.post_hole(
      dispatcher,
      at: hundredths_north(2),
      is_urgent: true,
      address: "High Street",
    ).int_at("id")
    _too_far = city.add_hole(at: hundredths_north(5), is_urgent: true)
    _too_large = city.add_hole(cm(500, 100, 5), is_urgent: true)
    expect crew.offered() == [urgent] + nearer[..19]

    listed = crew.get_at("offers", km_north: 0)
    expect [0, 1].map(
      i => ["is_urgent", "address", "place"]
        .map(field => listed.json_at("offers.{i}.{field}"))
        .join(" ")
    ) == [`true "High Street" {"lat":45.02,"lon":7}`, `false "Mill Road" {"lat":45,"lon":7}`]

    _ = scenes.set_urgency(dispatcher, urgent, is_urgent: false)
    expect crew.offered() == nearer[..20]
  })
}

test "offers are for what's left after the truck's stops, and near the last of them" {
  with_city(city => {
    _ = assign(city.dispatcher, city.crew.truck, city.add_hole(reported_kg(120), km(north: 8)))
    (_near_start, _too_large) =
      (city.add_hole(reported_kg(60)), city.add_hole(reported_kg(90), km(north: 9)))
    (first, second) =
      (city.add_hole(reported_kg(60), km(north: 9)), city.add_hole(reported_kg(60), km(north: 10)))
    city.load(300)
    expect city.crew.offered() == [first, second]

    expect city.crew.accept(second).status() == 201
    expect scenes.stop_ids(city.crew.truck) == [1, second] and city.crew.offered() == []
  })
}

test "an offer lapses once the work can't be finished in time, even if a little fresh mix is added" {
  with_city(city => {
    hole = city.add_hole(reported_kg(60), km(north: 3))  // 10 minutes' drive and 14.5 minutes' work
    city.load(500)
    wait(145m)
    expect city.crew.offered() == [hole]

    wait(1m)
    city.load(89)
    expect city.crew.offered() == [] and city.crew.accept(hole).text_at("code") == "not_offered"
    city.load(1)
    expect city.crew.accept(hole).status() == 201
  })
}

test "offers go by what holes have really taken" {
  with_city(city => {
    city.load(460)
    for _ in 0..2 { _ = city.crew.patch(city.add_hole(reported_kg(60)), kg: 180) }
    _ = city.add_hole(reported_kg(60))
    expect city.crew.offered() == []
    city.load(80)
    expect city.crew.get_at("offers", km_north: 0).int_at("offers.0.need_kg") == 180
  })
}

test "a half-filled hole is offered for what it still needs, and takes that much less time" {
  with_city(city => {
    (crew, short, other) = (city.crew, scenes.new_crew("T2"), scenes.new_crew("T3"))
    hole = city.add_hole(reported_kg(192))
    _ = scenes.load(city.clerk, other.truck, kg: 280)
    expect other.patch(hole, kg: 280, is_finished: false).status() == 201

    _ = scenes.load(city.clerk, short.truck, kg: 95)
    expect short.offered() == [] and short.accept(hole).text_at("code") == "not_offered"

    city.load(96)
    expect crew.offered() == [hole]
    asked_at = Clock.now()
    offered = crew.get_at("offers", km_north: 0)
    finishes_at = moment(offered.text_at("offers.0.finishes_at"))
    expect offered.int_at("offers.0.need_kg") == 96
    expect asked_at <= finishes_at - 14m - 48s <= Clock.now()

    expect crew.accept(hole).int_at("need_kg") == 96
    expect ints_in(crew.get_at("schedule", km_north: 0), "visits", "need_kg") == [96]
  })
}

test "the third of its estimate that a hole always needs is rounded up" {
  with_city(city => {
    city.load(100)
    _ = city.crew.patch(city.add_hole(reported_kg(3)), kg: 4, is_finished: false)
    expect ints_in(city.crew.get_at("offers", km_north: 0), "offers", "need_kg") == [2]
  })
}

test "when two crews accept a hole at once, one gets it" {
  with_city(city => {
    (crews, hole) = ([copy city.crew, scenes.new_crew("T2")], city.add_hole(reported_kg(60)))
    for crew in crews { _ = scenes.load(city.clerk, crew.truck, kg: 500) }
    expect tasks.map_index(2, i => crews[i].accept(hole).status()).sorted() == [201, 409]
  })
}

test "a crew that accepts two holes at once can't promise the same mix twice" {
  with_city(city => {
    both = [city.add_hole(reported_kg(60)), city.add_hole(reported_kg(60))]
    city.load(179)
    expect tasks.map_index(2, i => city.crew.accept(both[i]).status()).sorted() == [201, 409]
  })
}

test "a hole to the east or the west is offered only to a truck that's within 5 km of it" {
  with_city(city => {
    (west, east) =
      (city.add_hole(reported_kg(60), km(east: -3)), city.add_hole(reported_kg(60), km(east: 8)))
    city.load(500)
    expect city.crew.offered(km_east: 2) == [west] and city.crew.offered(km_east: 3) == [east]
    expect city.crew.accept(east, km_east: 2).text_at("code") == "not_offered"
    expect city.crew.accept(east, km_east: 3).int_at("distance_m") == 5000
  })
}

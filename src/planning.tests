import keys
import tasks
import server/scenarios { kill, start, wait }
import ./scenes {
  assign, cm, hundredths_north, ints_in, km, load_size, moment, reported_kg, with_city,
}

with scenarios
with Keys, keys.KeyChecks = scenes.secrets()

test "a schedule shows which stops the mix will last for" {
  with_city(city => {
    crew = city.crew
    for north in [1, 9] {
      _ = assign(city.dispatcher, crew.truck, city.add_hole(reported_kg(60), km(north)))
    }

    city.load(500)
    expect ints_in(crew.get_at("schedule", km_north: 0), "visits", "need_kg") == [90, 90]

    // The two take 59 minutes from here, and the mix now has 50.
    wait(2h)
    later = crew.get_at("schedule", km_north: 0)
    expect later.json_at("skipped_hole_ids") == "[2]" and later.int_at("spare_kg") == 410
  })
}

test "a schedule needs a truck and its position" {
  with_city(city => {
    expect city.dispatcher.get("/trucks/9/schedule?lat=45&lon=7").status() == 404
    for query in ["lat=45", "lat=91&lon=7", "lat=NaN&lon=7"] {
      expect city.dispatcher.get("/trucks/1/schedule?{query}").status() == 400
    }
  })
}

// Until it has learned better, the service expects a hole to take 150% of its report.
test "a crew is offered the free holes nearby that it has the mix for, nearest first" {
  with_city(city => {
    (far, near) =
      (city.add_hole(reported_kg(60), km(north: -5)), city.add_hole(reported_kg(60), km(north: 1)))
    (_too_far, _too_large) =
      (city.add_hole(reported_kg(60), km(north: 6)), city.add_hole(reported_kg(63)))
    _ = assign(city.dispatcher, scenes.add_truck("T2"), city.add_hole(reported_kg(60)))
    _ = city.dispatcher.post("/holes/{city.add_hole(reported_kg(60))}/withdraw", "")
    expect city.crew.offered() == []

    city.load(90)
    expect city.crew.offered() == [near, far]
    expect [3, 4, 5, 6].map(hole => city.crew.accept(hole).text_at("code"))
      == ["not_offered", "not_offered", "taken", "not_open"]
  })
}

test "an urgent hole that can be offered is listed before 20 that are nearer" {
  with_city(city => {
    (dispatcher, crew) = (city.dispatcher, city.crew)
    city.load(200)
    nearer = List.filled_by(21, _ => city.add_hole())
    urgent = scenes.post_hole(
      dispatcher,
      at: hundredths_north(2),
      is_urgent: true,
      address: "High Street",
    ).int_at("id")
    _too_far = city.add_hole(at: hundredths_north(5), is_urgent: true)
    _too_large = city.add_hole(cm(500, 100, 5), is_urgent: true)
    expect crew.offered() == [urgent] + nearer[..19]

    listed = crew.get_at("offers", km_north: 0)
    expect [0, 1].map(
      i => ["is_urgent", "address", "place"]
        .map(field => listed.json_at("offers.{i}.{field}"))
        .join(" ")
    ) == [`true "High Street" {"lat":45.02,"lon":7}`, `false "Mill Road" {"lat":45,"lon":7}`]

    _ = scenes.set_urgency(dispatcher, urgent, is_urgent: false)
    expect crew.offered() == nearer[..20]
  })
}

test "offers are for what's left after the truck's stops, and near the last of them" {
  with_city(city => {
    _ = assign(city.dispatcher, city.crew.truck, city.add_hole(reported_kg(120), km(north: 8)))
    (_near_start, _too_large) =
      (city.add_hole(reported_kg(60)), city.add_hole(reported_kg(90), km(north: 9)))
    (first, second) =
      (city.add_hole(reported_kg(60), km(north: 9)), city.add_hole(reported_kg(60), km(north: 10)))
    city.load(300)
    expect city.crew.offered() == [first, second]

    expect city.crew.accept(second).status() == 201
    expect scenes.stop_ids(city.crew.truck) == [1, second] and city.crew.offered() == []
  })
}

test "an offer lapses once the work can't be finished in time, even if a little fresh mix is added" {
  with_city(city => {
    hole = city.add_hole(reported_kg(60), km(north: 3))  // 10 minutes' drive and 14.5 minutes' work
    city.load(500)
    wait(145m)
    expect city.crew.offered() == [hole]

    wait(1m)
    city.load(89)
    expect city.crew.offered() == [] and city.crew.accept(hole).text_at("code") == "not_offered"
    city.load(1)
    expect city.crew.accept(hole).status() == 201
  })
}

test "offers go by what holes have really taken" {
  with_city(city => {
    city.load(460)
    for _ in 0..2 { _ = city.crew.patch(city.add_hole(reported_kg(60)), kg: 180) }
    _ = city.add_hole(reported_kg(60))
    expect city.crew.offered() == []
    city.load(80)
    expect city.crew.get_at("offers", km_north: 0).int_at("offers.0.need_kg") == 180
  })
}

test "a half-filled hole is offered for what it still needs, and takes that much less time" {
  with_city(city => {
    (crew, short, other) = (city.crew, scenes.new_crew("T2"), scenes.new_crew("T3"))
    hole = city.add_hole(reported_kg(192))
    _ = scenes.load(city.clerk, other.truck, kg: 280)
    expect other.patch(hole, kg: 280, is_finished: false).status() == 201

    _ = scenes.load(city.clerk, short.truck, kg: 95)
    expect short.offered() == [] and short.accept(hole).text_at("code") == "not_offered"

    city.load(96)
    expect crew.offered() == [hole]
    asked_at = Clock.now()
    offered = crew.get_at("offers", km_north: 0)
    finishes_at = moment(offered.text_at("offers.0.finishes_at"))
    expect offered.int_at("offers.0.need_kg") == 96
    expect asked_at <= finishes_at - 14m - 48s <= Clock.now()

    expect crew.accept(hole).int_at("need_kg") == 96
    expect ints_in(crew.get_at("schedule", km_north: 0), "visits", "need_kg") == [96]
  })
}

test "the third of its estimate that a hole always needs is rounded up" {
  with_city(city => {
    city.load(100)
    _ = city.crew.patch(city.add_hole(reported_kg(3)), kg: 4, is_finished: false)
    expect ints_in(city.crew.get_at("offers", km_north: 0), "offers", "need_kg") == [2]
  })
}

test "when two crews accept a hole at once, one gets it" {
  with_city(city => {
    (crews, hole) = ([copy city.crew, scenes.new_crew("T2")], city.add_hole(reported_kg(60)))
    for crew in crews { _ = scenes.load(city.clerk, crew.truck, kg: 500) }
    expect tasks.map_index(2, i => crews[i].accept(hole).status()).sorted() == [201, 409]
  })
}

test "a crew that accepts two holes at once can't promise the same mix twice" {
  with_city(city => {
    both = [city.add_hole(reported_kg(60)), city.add_hole(reported_kg(60))]
    city.load(179)
    expect tasks.map_index(2, i => city.crew.accept(both[i]).status()).sorted() == [201, 409]
  })
}

test "the morning's load covers the stops that can be reached from the plant" {
  with_city(city => {
    truck = city.crew.truck
    for north in [2, 60, 4] {
      _ = assign(city.dispatcher, truck, city.add_hole(reported_kg(120), km(north)))
    }

    sized = load_size(city.clerk, truck)
    expect sized.int_at("load_kg") == 360 and sized.json_at("skipped_hole_ids") == "[2]"

    city.load(360)
    loaded = city.crew.get_at("schedule", km_north: 0)
    expect ints_in(loaded, "visits", "hole_id") == [1, 3] and loaded.int_at("spare_kg") == 0
  })
}

test "a load is sized for what a half-filled hole still needs" {
  with_city(city => {
    (other, hole) = (scenes.new_crew("T2"), city.add_hole(reported_kg(600)))
    _ = assign(city.dispatcher, city.crew.truck, hole)
    _ = scenes.load(city.clerk, other.truck, kg: 1000)
    expect load_size(city.clerk, city.crew.truck).int_at("load_kg") == 900

    expect [500, 300, 200].map(kg => {
      expect other.patch(hole, kg, is_finished: false).status() == 201
      load_size(city.clerk, city.crew.truck).int_at("load_kg")
    }) == [400, 300, 300]
  })
}

test "a load is sized for no more than the truck holds" {
  with_city(city => {
    (fits, short) =
      (scenes.add_truck("T2", capacity_kg: 180), scenes.add_truck("T3", capacity_kg: 179))
    for truck in [fits, fits, short, short] {
      _ = assign(city.dispatcher, truck, city.add_hole(reported_kg(60)))
    }

    expect [fits, short].map(truck => {
      sized = load_size(city.clerk, truck)
      (sized.int_at("load_kg"), sized.int_at("skipped_hole_ids.size"))
    }) == [(180, 0), (90, 1)]
  })
}

test "a load is sized from wherever the settings put the plant" {
  with_city(city => {
    _ = assign(city.dispatcher, city.crew.truck, city.add_hole(reported_kg(60)))
    kill()
    start(["PLANT_LAT={km(north: 3).lat}", "PLANT_LON={km(east: 4).lon}"])
    sized = load_size(city.clerk, city.crew.truck)
    expect sized.int_at("visits.0.distance_m") == 5000
  })
}

test "tomorrow's load doesn't count on today's mix" {
  with_city(city => {
    _ = assign(city.dispatcher, city.crew.truck, city.add_hole(reported_kg(120)))
    city.load(100)
    expect load_size(city.clerk, city.crew.truck).int_at("load_kg") == 80

    tomorrow = load_size(city.clerk, city.crew.truck, leaves_at: moment("2027-03-02T06:00:00Z"))
    expect tomorrow.int_at("load_kg") == 180 and tomorrow.int_at("discard_first_kg") == 100
    expect tomorrow.text_at("expires_at") == "2027-03-02T08:50:00.000Z"
    expect tomorrow.text_at("visits.0.finishes_at") == "2027-03-02T06:19:00.000Z"
    for time in ["2027-03-01T06:00:00Z", "9999-12-31T23:59:59Z"] {
      expect load_size(city.clerk, city.crew.truck, leaves_at: moment(time)).text_at("field")
        == "leaves_at"
    }
  })
}

// The plant, the truck and each hole differ in both latitude and longitude.
test "each drive is measured from the plant, the truck or the stop before it" {
  with_city(city => {
    crew = city.crew
    for (north, east) in [(3, 4), (-2, 16)] {
      _ = assign(city.dispatcher, crew.truck, city.add_hole(reported_kg(60), km(north, east)))
    }

    extra = city.add_hole(reported_kg(60), km(north: 1, east: 14))
    sized = load_size(city.clerk, crew.truck)
    expect ints_in(sized, "visits", "distance_m") == [5000, 12_999]

    city.load(500)
    schedule = crew.get_at("schedule", km_north: -5, km_east: -2)
    expect ints_in(schedule, "visits", "distance_m") == [10_001, 12_999]
    offered = crew.get_at("offers", km_north: -5, km_east: -2)
    expect ints_in(offered, "offers", "distance_m") == [3606]
    expect crew.accept(extra, km_north: -5, km_east: -2).int_at("distance_m") == 3606
  })
}

test "a hole to the east or the west is offered only to a truck that's within 5 km of it" {
  with_city(city => {
    (west, east) =
      (city.add_hole(reported_kg(60), km(east: -3)), city.add_hole(reported_kg(60), km(east: 8)))
    city.load(500)
    expect city.crew.offered(km_east: 2) == [west] and city.crew.offered(km_east: 3) == [east]
    expect city.crew.accept(east, km_east: 2).text_at("code") == "not_offered"
    expect city.crew.accept(east, km_east: 3).int_at("distance_m") == 5000
  })
}

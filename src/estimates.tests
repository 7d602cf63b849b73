import keys
import server/scenarios { kill, start }
import ./scenes { City, admin, cm, ints_in, reported_kg, with_city }

with scenarios
with Keys, keys.KeyChecks = scenes.secrets()

fn percents() -> List<Int> {
  shown = admin().get("/estimates")
  ["small", "medium", "large"].map(class => shown.int_at("{class}.percent"))
}

test "finished patches teach the service about holes of their size" {
  with_city(city => {
    city.load(3000)
    holes = [city.add_hole(reported_kg(30)), city.add_hole(reported_kg(30))]
    for hole in holes { _ = city.crew.patch(hole, kg: 60, is_finished: false) }
    expect percents() == [150, 150, 150]

    for hole in holes { _ = city.crew.patch(hole, kg: 30) }
    expect percents() == [297, 150, 150]
  })
}

// For a report of 3 kg, 167% is the least that gives 6 kg, and 367% the least that gives 12.
test "only the last 50 patches count" {
  with_city(city => {
    city.load(3000)
    for _ in 0..20 { _ = city.crew.patch(city.add_hole(reported_kg(3)), kg: 12) }
    for _ in 0..37 { _ = city.crew.patch(city.add_hole(reported_kg(3)), kg: 6) }
    expect percents()[0] == 367

    // That leaves 12 of the larger ones among the last 50, which is under a quarter.
    _ = city.crew.patch(city.add_hole(reported_kg(3)), kg: 6)
    expect percents()[0] == 167 and admin().get("/estimates").int_at("small.patches") == 50

    // A late share doesn't bring the first hole back among them.
    expect city.crew.patch(1, kg: 6, is_finished: false).status() == 201
    expect percents()[0] == 167
  })
}

test "a patch counts from when it's made, however old the report is" {
  with_city(city => {
    city.load(3000)
    reported_first = List.filled_by(13, _ => city.add_hole(reported_kg(3)))
    for _ in 0..38 { _ = city.crew.patch(city.add_hole(reported_kg(3)), kg: 6) }

    // All 13 are among the last 50, which is over a quarter.
    for hole in reported_first { _ = city.crew.patch(hole, kg: 12) }
    expect percents()[0] == 367
  })
}

test "a hole that's withdrawn half filled teaches nothing" {
  with_city(city => {
    city.load(3000)
    hole = city.add_hole(reported_kg(30))
    expect city.crew.patch(hole, kg: 10, is_finished: false).status() == 201
    expect city.dispatcher.post("/holes/{hole}/withdraw", "").status() == 200
    expect admin().get("/estimates").int_at("small.patches") == 0
  })
}

fn small_factor() -> Text { admin().get("/estimates").json_at("small") }

test "a hole that was withdrawn and then patched teaches nothing" {
  with_city(city => {
    city.load(3000)
    for _ in 0..2 {
      hole = city.add_hole(reported_kg(3))
      expect city.dispatcher.post("/holes/{hole}/withdraw", "").status() == 200
      expect city.crew.patch(hole, kg: 300).status() == 201
      shown = city.dispatcher.get("/holes/{hole}")
      expect shown.text_at("status") == "patched" and shown.int_at("laid_kg") == 300
    }

    expect admin().get("/balance").int_at("laid_kg") == 600
    expect small_factor() == `{"percent":150,"patches":0}`

    expect city.crew.patch(1, kg: 10, is_finished: false).status() == 201
    expect small_factor() == `{"percent":150,"patches":0}`
    kill()
    start([])
    expect small_factor() == `{"percent":150,"patches":0}`
  })
}

test "a hole that was withdrawn takes none of the 50 places" {
  with_city(city => {
    city.load(3000)
    for _ in 0..13 { _ = city.crew.patch(city.add_hole(reported_kg(3)), kg: 12) }
    for _ in 0..37 { _ = city.crew.patch(city.add_hole(reported_kg(3)), kg: 6) }

    hole = city.add_hole(reported_kg(3))
    _ = city.dispatcher.post("/holes/{hole}/withdraw", "")
    expect city.crew.patch(hole, kg: 6).status() == 201
    expect small_factor() == `{"percent":367,"patches":50}`
  })
}

// Plans the city's truck, gives it the plan's load, and returns that weight.
fn load_as_planned(city: City) -> Int {
  made = scenes.plan(city.dispatcher, [city.crew.truck])
  kg = made.int_at("trucks.0.load_kg")
  city.load(kg)
  kg
}

// Finishes the first visit with just what it needs, and returns that. No stop may be skipped.
fn finish_first_visit(city: City) -> Int {
  schedule = city.crew.get_at("schedule", 0)
  expect schedule.json_at("skipped_hole_ids") == "[]"
  kg = schedule.int_at("visits.0.need_kg")
  expect city.crew.patch(schedule.int_at("visits.0.hole_id"), kg).status() == 201
  kg
}

test "holes that take just their need leave the factor as it was, and the load lasts" {
  with_city(city => {
    for _ in 0..4 { _ = city.add_hole(cm(70, 70, 5)) }

    expect load_as_planned(city) == 356
    for _ in 0..4 {
      expect finish_first_visit(city) == 89 and percents()[1] == 150
    }

    expect scenes.usable_and_cold(city.crew.truck) == (0, 0)
  })
}

test "holes that take a kilogram more than their need raise the factor" {
  with_city(city => {
    city.load(3000)
    for _ in 0..2 {
      expect city.crew.patch(city.add_hole(), kg: 145).status() == 201
    }

    expect percents()[1] == 151

    _ = scenes.assign(city.dispatcher, city.crew.truck, city.add_hole())
    expect finish_first_visit(city) == 145
  })
}

test "rounding up a tiny hole's need doesn't raise that of larger ones" {
  with_city(city => {
    for _ in 0..2 { _ = city.add_hole(cm(20, 20, 3)) }

    for _ in 0..8 { _ = city.add_hole(cm(60, 50, 5)) }

    expect load_as_planned(city) == 442

    for patched in 1..=10 {
      expect finish_first_visit(city) == if patched <= 2 { 5 } else { 54 }
      expect percents()[0] == if patched <= 3 { 150 } else { 148 }
    }
  })
}

test "offers, a plan and a schedule all go by the factor for each hole's own size" {
  with_city(city => {
    (crew, other) = (city.crew, scenes.new_crew("B"))
    sizes = [204, 208, 829, 833].map(length => cm(length, 100, 1))  // 49, 50, 199 and 200 kg
    _ = scenes.load(city.clerk, other.truck, kg: 2000)
    for i, kg in [98, 150, 597, 200] {
      expect other.patch(city.add_hole(sizes[i]), kg).status() == 201
    }

    expect percents() == [150, 299, 150]
    expect ["small", "medium", "large"].map(
      size => admin().get("/estimates").int_at("{size}.patches")
    ) == [1, 2, 1]

    for size in sizes { _ = city.add_hole(size) }
    city.load(3000)
    needs = [74, 150, 596, 300]
    expect ints_in(crew.get_at("offers", 0), "offers", "need_kg") == needs
    expect ints_in(scenes.plan(city.dispatcher, [crew.truck]), "trucks.0.visits", "need_kg")
      == needs
    expect ints_in(crew.get_at("schedule", 0), "visits", "need_kg") == needs
  })
}

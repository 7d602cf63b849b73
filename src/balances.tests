import keys
import server/scenarios
import ./scenes { admin, balance, ints_in, new_crew, reported_kg, with_city }

with scenarios
with Keys, keys.KeyChecks = scenes.secrets()

test "a load can be followed from the plant, and every kilogram is accounted for" {
  with_city(city => {
    (ann, bo) = (city.crew, new_crew("T2"))
    expect balance("/balance") == [0, 0, 0, 0, 0, 0]
    city.load(1000)
    _ = ann.patch(city.add_hole(reported_kg(60)), kg: 90)
    _ = ann.hand_over(bo.truck, kg: 400)
    _ = bo.patch(city.add_hole(reported_kg(150)), kg: 250)
    _ = bo.discard(150)

    expect balance("/trucks/{ann.truck}/balance") == [1000, 0, 90, 400, 0, 510]
    expect balance("/trucks/{bo.truck}/balance") == [0, 400, 250, 0, 150, 0]
    expect balance("/balance") == [1000, 400, 340, 400, 150, 510]

    history = admin().get("/loads/1")
    expect history.int_at("movements.size") == 4 and history.int_at("movements.2.hole_id") == 2
    expect history.json_at("aboard") == `[{"truck_id":1,"kg":510}]`
    expect admin().get("/loads/2").status() == 404
      and admin().get("/trucks/3/balance").status() == 404
  })
}

test "a load's history has only its own share of a patch that took from two" {
  with_city(city => {
    city.load(100)
    city.load(200)
    _ = city.crew.patch(city.add_hole(reported_kg(90)), kg: 130)

    (first, second) = (admin().get("/loads/1"), admin().get("/loads/2"))
    expect ints_in(first, "movements", "kg") == [100] and ints_in(first, "aboard", "kg") == []
    expect ints_in(second, "movements", "kg") == [30] and ints_in(second, "aboard", "kg") == [170]
  })
}

import keys
import tasks
import server/scenarios
import ./scenes { assign, new_crew, reported_kg, stop_ids, with_city }

with scenarios
with Keys, keys.KeyChecks = scenes.secrets()

test "a truck's stops are in the order that they were assigned" {
  with_city(city => {
    truck = city.crew.truck
    for _ in 0..3 { _ = city.add_hole(reported_kg(60)) }
    for hole in [2, 3, 1] { expect assign(city.dispatcher, truck, hole).status() == 201 }
    expect stop_ids(truck) == [2, 3, 1]

    expect city.dispatcher.delete("/trucks/{truck}/stops/2").status() == 204
    _ = assign(city.dispatcher, truck, 2)
    expect stop_ids(truck) == [3, 1, 2]
    expect assign(city.dispatcher, truck, 99).status() == 404
    expect assign(city.dispatcher, 99, 1).status() == 404
  })
}

test "a hole that's patched or withdrawn is nobody's stop" {
  with_city(city => {
    other = new_crew("T2")
    for _ in 0..2 {
      _ = assign(city.dispatcher, other.truck, city.add_hole(reported_kg(60)))
    }

    city.load(500)

    expect city.crew.patch(1, kg: 90, is_confirmed: true).status() == 201
    expect city.dispatcher.post("/holes/2/withdraw", "").status() == 200
    expect stop_ids(other.truck) == []
    expect assign(city.dispatcher, other.truck, each(1, 2)).text_at("code") == "not_open"
  })
}

test "a crew can give up its own stop, and no other's" {
  with_city(city => {
    (other, hole) = (new_crew("T2"), city.add_hole(reported_kg(60)))
    _ = assign(city.dispatcher, city.crew.truck, hole)
    expect other.post("stops/{hole}/give-up", "").status() == 404
    expect city.crew.post("stops/{hole}/give-up", "").status() == 204
    expect assign(city.dispatcher, other.truck, hole).status() == 201
  })
}

test "a hole that's assigned to two trucks at once goes to one" {
  with_city(city => {
    (both, hole) = ([city.crew.truck, new_crew("T2").truck], city.add_hole(reported_kg(60)))
    expect tasks.map_index(2, i => assign(city.dispatcher, both[i], hole).status()).sorted()
      == [201, 409]
    expect stop_ids(both[0]) + stop_ids(both[1]) == [hole]
  })
}

import keys
import server/scenarios { wait }
import ./scenes { add_truck, load, new_user, usable_and_cold, with_server }

with scenarios
with Keys, keys.KeyChecks = scenes.secrets()

test "a load is usable until it cools, and a fresh one doesn't extend it" {
  with_server(() => {
    (clerk, truck) = (new_user("cleo", "clerk"), add_truck("T1"))
    expect load(clerk, truck, kg: 400).is_time_near("expires_at", 170m)

    wait(169m)
    expect load(clerk, truck, kg: 1000).status() == 201
    expect usable_and_cold(truck) == (1400, 0)
    wait(1m)
    expect usable_and_cold(truck) == (1000, 400)
    wait(169m)
    expect usable_and_cold(truck) == (0, 1400)
    expect clerk.get("/loads").int_at("items.0.kg") == 1000
  })
}

fn loaded_at(time: Str) -> Text {
  `{"kg":500,"mix_c":160,"air_c":10,"loaded_at":"` + time + `"}`
}

test "a load that's entered late has cooled since it was loaded" {
  with_server(() => {
    (clerk, path) = (new_user("cleo", "clerk"), "/trucks/{add_truck("T1")}/loads")
    late = clerk.post(path, loaded_at("2027-03-01T07:00:00Z"))
    expect late.text_at("expires_at") == "2027-03-01T09:50:00.000Z"

    for time in ["2027-03-01T09:10:00Z", "2027-02-28T08:00:00Z", "9999-01-01T00:00:00Z"] {
      expect clerk.post(path, loaded_at(time)).text_at("field") == "loaded_at"
    }
  })
}

test "only the clerk loads a truck, and only as far as it has room" {
  with_server(() => {
    (clerk, truck) = (new_user("cleo", "clerk"), add_truck("T1", capacity_kg: 1000))
    expect load(new_user("dan", "dispatcher"), truck, kg: 600).status() == 403
    expect load(clerk, 99, kg: 600).status() == 404
    expect load(clerk, truck, kg: 0).status() == 400
    expect load(clerk, truck, kg: 600).status() == 201
    expect load(clerk, truck, kg: 401).text_at("code") == "no_room"
    expect load(clerk, truck, kg: 400).status() == 201
  })
}

test "a retry doesn't load twice, even if a reply is lost" {
  with_server(() => {
    (clerk, truck) =
      (new_user("cleo", "clerk").with_header("idempotency-key", "k"), add_truck("T1"))
    _ = simulate(only: [:lost_reply], () => load(clerk, truck, kg: 500))
    expect load(clerk, truck, kg: 500).status() == 201
    expect usable_and_cold(truck) == (500, 0)
  })
}

import keys
import server/scenarios
import ./scenes { new_user, admin, post_truck, with_server }

with scenarios
with Keys, keys.KeyChecks = scenes.secrets()

test "the admin adds trucks, each with its own name" {
  with_server(() => {
    expect post_truck(admin(), "T1", 3000).body == `{"id":1,"name":"T1","capacity_kg":3000}`
    expect post_truck(admin(), "T1", 2000).text_at("code") == "name_taken"
    expect post_truck(admin(), "T2", 0).status() == 400
    expect post_truck(new_user("dan", "dispatcher"), "T2", 3000).status() == 403
    expect admin().get("/trucks").int_at("items.size") == 1
  })
}

test "a truck that doesn't exist gets a 404, unless the time that it leaves is wrong too" {
  scenes.with_city(city => {
    client = city.dispatcher
    expect client.get("/trucks/99/offers?lat=45&lon=7").status() == 404
    expect scenes.load_size(client, 99).status() == 404
    expect client.get("/trucks/99/stops").status() == 404

    yesterday = Clock.now() - 24h
    for refused in [scenes.load_size(client, 99, yesterday), scenes.plan(client, [99], yesterday)] {
      expect refused.status() == 400 and refused.text_at("field") == "leaves_at"
    }
  })
}

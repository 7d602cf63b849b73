import keys
import server/scenarios { anonymous }
import ./scenes { new_user, admin, with_server }

with scenarios
with Keys, keys.KeyChecks = scenes.secrets()

test "only the admin hands out tokens, and a new token ends the last one" {
  with_server(() => {
    clerk = new_user("cleo", "clerk")
    expect anonymous().post("/accounts/2/token", "").status() == 401
    expect clerk.post("/accounts/2/token", "").status() == 403
    expect admin().post("/accounts/2/token", "").status() == 201
    expect clerk.post("/accounts/2/token", "").status() == 401
  })
}

test "a crew's account needs a truck, and no other has one" {
  with_server(() => {
    _ = scenes.add_truck("T1")
    expect admin().post("/accounts", `{"name":"a","role":"crew"}`).status() == 400
    expect admin().post("/accounts", `{"name":"a","role":"clerk","truck_id":1}`).status() == 400
    expect admin().post("/accounts", `{"name":"a","role":"crew","truck_id":2}`).status() == 404
    expect admin().post("/accounts", `{"name":"a","role":"crew","truck_id":1}`).status() == 201
  })
}

test "the admin can find an account, as to end a lost token" {
  with_server(() => {
    _ = scenes.new_crew("T1")
    expect admin().get("/accounts").json_at("items.1")
      == `{"id":2,"name":"T1","role":"crew","truck_id":1}`
  })
}

// Its token is the setting ADMIN_TOKEN, which no request can end.
test "the first admin isn't given a new token" {
  with_server(() => {
    reply = admin().post("/accounts/1/token", "")
    expect reply.status() == 409 and reply.text_at("code") == "token_is_setting"
  })
}

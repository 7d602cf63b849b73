// No route should be able to break these rules, so the tests send the statements themselves.
import keys
import sql
import server/scenarios
import server/test_db
import ./scenes { add_truck, load, new_user, with_server }

with scenarios
with Keys, keys.KeyChecks = scenes.secrets()

fn is_refused(statement: sql.Statement, by: Str) -> Bool {
  with db.Pool = db.new_pool(), db.Db = test_db.of_scene() {
    _ = db.execute(statement) catch e { return e.operator_message().contains(by) }
  }

  false
}

test "the database refuses to give a load more time" {
  with_server(() => {
    _ = load(new_user("cleo", "clerk"), add_truck("T1"), kg: 500)
    expect is_refused(
      "update load set expires_at = expires_at + interval '1h'",
      by: "load_is_final",
    )
  })
}

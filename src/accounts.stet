// The admin adds accounts, and hands out their tokens.
import error
import json { Json }
import sql { Row }
import server/auth
import server/db { Page, Tx }
import server/http { Created }
import server/owned
import server/row
import server/verbs { Verbs }
import ./access { Admin, AdminReader, Identity, Role }
import ./trucks

pub fn add_routes(edit router: http.Router<Identity>) {
  router.change("POST /accounts", add_account)
  router.query("GET /accounts", list_accounts)

  // A token is never stored, so a retry can't be sent the same one. It gets a new one.
  router.change("POST /accounts/:id/token", replace_token, key: :ignored)
}

type Name = Text where 1 <= it.char_count() <= 100

// A crew's account belongs to one truck.
data NewAccount is Json { name: Name, role: Role, truck_id: Int? }
data Added is Json, Row { id: Int }

fn add_account(admin: Admin, edit tx: Tx, new: NewAccount) -> Created<Added> {
  if (new.role == :crew) != (new.truck_id is not none) {
    fail error.with_field(
      error.bad_request("A crew has a truck, and nobody else does."),
      "truck_id",
    )
  }

  if new.truck_id is some(truck) { _ = trucks.find(edit tx, truck) }
  Created(row.required(tx.execute_one<Added>("""
    insert into {admin.accounts()} (name, role, truck_id)
    values ({new.name}, {new.role}, {new.truck_id})
    returning *
    """)))
}

data Account is Json, Row { id: Int, name: Text, role: Role, truck_id: Int? }

fn list_accounts(admin: AdminReader, edit tx: Tx, paging: owned.Wanted<100>) -> Page<Account> {
  tx.page<Account>(admin.accounts(), "id", paging.page())
}

// The account's last token stops working, once its writes that are under way have ended.
// `must_change` fails with 404 if no row matches.
fn replace_token(admin: Admin, edit tx: Tx, id: Int) -> http.Response {
  if id == access.first_admin {
    fail error.conflict(
      "To end that account's token, change ADMIN_TOKEN.",
      code: "token_is_setting",
    )
  }

  admin.wait_for_writes(edit tx, id)
  token = auth.new_token()
  tx.must_change("update {admin.accounts()} set token_hash = {token.hash} where id = {id}")
  http.json_with_token(201, "token", token)
}

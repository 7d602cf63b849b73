// Who is calling, and which rows they may reach. A statement takes each table from one of these
// functions. Everyone who's signed in works for the same city, and may read all but the accounts.

import error
import json { Json }
import keys
import sql { Row }
import server/auth
import server/db { Tx }
import server/http { SignedIn, Staff }
import server/row_ids
import server/tables
import server/verbs { NoDatabase }

// ## Callers

// In order of rank, since the library knows a role by its number.
pub type Role = crew | clerk | dispatcher | admin
pub Role is Json
pub Role is Row

// The first migration adds this account. Its only token is the setting ADMIN_TOKEN.
pub const first_admin = 1

data TokenOwner is Row { id: Int, role: Role }

// The first admin's token is a setting. Every other is stored, as its hash.
pub fn sign_in(request: http.SignInRequest, admin_token: keys.Key) -> auth.SignIn<Text> {
  proof = auth.verify_key("ADMIN_TOKEN", request.bearer(), admin_token) catch e {
    return auth.key_unavailable(e)
  }

  if proof is not none {
    return auth.by_proof_lookup(proof, _ => :found("{first_admin}", Int(Role.admin)))
  }

  auth.by_hash(request.bearer(), hash => {
    owner = Accounts.whole().find_by_token<TokenOwner>("token_hash", hash) else return :unknown
    :found("{owner.id}", Int(owner.role))
  })
}

// The roles are different jobs, so a higher rank doesn't include a lower one.
fn require_role(caller: SignedIn<Text>, role: Role) {
  if caller.role != Int(role) { fail error.forbidden("That's another role's job.") }
}

pub check Dispatcher {}

pub Dispatcher is verbs.Caller<Text> {
  checks = ["dispatcher"]
  fn admit(take by: SignedIn<Text>, _given: (), edit _tx: NoDatabase) -> Dispatcher {
    require_role(by, :dispatcher)
    Dispatcher {}
  }
}

pub check Clerk {}

pub Clerk is verbs.Caller<Text> {
  checks = ["clerk"]
  fn admit(take by: SignedIn<Text>, _given: (), edit _tx: NoDatabase) -> Clerk {
    require_role(by, :clerk)
    Clerk {}
  }
}

// The crew of the truck that's in the path.
pub check Crew { pub readonly truck: Int }

data OfTruck { truck: Int }

pub Crew is verbs.Caller<Text> {
  checks = ["crew of the truck"]
  fn admit(take by: SignedIn<Text>, given: OfTruck, edit tx: Tx) -> Crew {
    require_role(by, :crew)
    id = by.id.to_int() else panic("sign_in gives each caller their account's id")
    if tx.one<Int>("select id from {Accounts.rows()} where id = {id} and truck_id = {given.truck}")
        is none {
      fail error.forbidden("That's another crew's truck.")
    }

    Crew { truck: given.truck }
  }
}

// ## Tables

pub type Accounts {}
Accounts is tables.Shared { name = "account" }

pub fn accounts_for_admin(_: Staff<Text>) -> sql.Writable<Accounts, sql.Everyone> {
  Accounts.rows()
}

pub type Trucks {}
Trucks is tables.Shared { name = "truck" }

pub Trucks is row_ids.Table {
  Key = Int
  fn column() -> row_ids.Column { Trucks.whole().ids_in("id") }
}

pub fn trucks() -> sql.Rows<Trucks> { Trucks.rows().read_only() }
pub fn trucks_for_admin(_: Staff<Text>) -> sql.Writable<Trucks, sql.Everyone> { Trucks.rows() }

pub type Holes {}
Holes is tables.Shared { name = "hole" }

pub Holes is row_ids.Table {
  Key = Int
  fn column() -> row_ids.Column { Holes.whole().ids_in("id") }
}

pub fn holes() -> sql.Rows<Holes> { Holes.rows().read_only() }
pub fn Dispatcher.holes(self) -> sql.Writable<Holes, sql.Everyone> { Holes.rows() }
pub fn Crew.holes(self) -> sql.Writable<Holes, sql.Everyone> { Holes.rows() }

pub type Loads {}
Loads is tables.Shared { name = "load" }

pub fn loads() -> sql.Rows<Loads> { Loads.rows().read_only() }
pub fn Clerk.loads(self) -> sql.Writable<Loads, sql.Everyone> { Loads.rows() }

pub type Lots {}

Lots is tables.Shared {
  name = "lot"
  fixed = ["truck_id", "load_id"]
}

pub fn lots() -> sql.Rows<Lots> { Lots.rows().read_only() }
pub fn Clerk.lots(self) -> sql.Writable<Lots, sql.Everyone> { Lots.rows() }

pub fn Crew.lots(self) -> sql.Writable<Lots, sql.Everyone> {
  Lots.rows().where("truck_id = {@truck}")
}

// For a handover, which adds to another truck's lots.
pub fn Crew.lots_of(self, receiver: Int) -> sql.Writable<Lots, sql.Everyone> {
  Lots.rows().where("truck_id = {receiver}")
}

pub type Movements {}
Movements is tables.Shared { name = "movement" }

pub fn movements() -> sql.Rows<Movements> { Movements.rows().read_only() }

pub fn Crew.movements(self) -> sql.Writable<Movements, sql.Everyone> {
  Movements.rows().restrict_to("truck_id = {@truck}")
}

// Who is calling, and which rows they may reach. A statement takes each table from one of these
// functions. Everyone who's signed in works for the same city, and may read all but the accounts.

import error
import json { Json }
import keys
import sql { Row }
import server/auth
import server/db { Tx }
import server/http { SignedIn, Staff }
import server/row_ids
import server/tables
import server/verbs

// ## Signing in

// In order of rank, since the library knows a role by its number.
pub type Role = crew | clerk | dispatcher | admin
pub Role is Json
pub Role is Row

// The first migration adds this account. Its only token is the setting ADMIN_TOKEN.
pub const first_admin = 1

// Who signed in, and by which stored token. The first admin has none.
pub type Identity { account: Int, token_hash: [u8; 32]? }

// The library keeps idempotency keys under this, so it stays the same when the token changes.
fn Identity.name(self) -> Text { "{@account}" }

data TokenOwner is Row { id: Int, role: Role }

// The first admin's token is a setting. Every other is stored, as its hash.
pub fn sign_in(request: http.SignInRequest, admin_token: keys.Key) -> auth.SignIn<Identity> {
  proof = auth.verify_key("ADMIN_TOKEN", request.bearer(), admin_token) catch e {
    return auth.key_unavailable(e)
  }

  if proof is not none {
    identity = Identity { account: first_admin, token_hash: none }
    return auth.by_proof_lookup_with_id(
      proof,
      _ => :found(identity, Int(Role.admin)),
      who => who.name(),
    )
  }

  auth.by_hash_with_id(request.bearer(), hash => find_owner(hash), who => who.name())
}

fn find_owner(hash: [u8; 32]) -> auth.LookupResult<Identity> {
  owner = Accounts.whole().find_by_token<TokenOwner>("token_hash", hash) else return :unknown
  :found(Identity { account: owner.id, token_hash: hash }, Int(owner.role))
}

// ## How a token ends
//
// Once the admin is told that a token has ended, nothing more may be saved by it (rule 14 in
// NOTES.md). `sign_in` can't see to that, since it runs before a request's transaction. It takes
// two locks.
//
// The first is an advisory lock for each account. A write shares it until it commits, and ending
// the token takes it alone. So the end waits for the writes that are under way, and later writes
// queue behind the end. A lock on the account's row has no such queue, so writes that overlap could
// keep their token alive for as long as they went on.
//
// The second is for a write that had to queue. It reads from a snapshot that was taken before its
// wait, in which the old token is still good. So it locks the account's row as it reads it.
// Postgres refuses to lock a row that has changed since the snapshot, and the transaction is then
// run again. That time it sees that the token has ended, and gets a 401.

// For a write. It fails if the caller's token has ended, and keeps it from ending until the commit.
fn hold_token(edit tx: Tx, caller: Identity) -> Duties {
  _ = tx.one<Text>("select pg_advisory_xact_lock_shared({account_lock(caller.account)})")
  tx.one<Duties>("select role, truck_id from {Accounts.rows()} where {has_token(caller)} for share")
    else fail token_ended()
}

// For a route that only reads, which can't take locks, and has nothing to save.
fn check_token(edit tx: Tx, caller: Identity) -> Duties {
  tx.one<Duties>("select role, truck_id from {Accounts.rows()} where {has_token(caller)}")
    else fail token_ended()
}

// Waits for the account's writes that are under way. Any more wait until this transaction ends.
pub fn Admin.wait_for_writes(self, edit tx: Tx, account: Int) {
  _ = tx.one<Text>("select pg_advisory_xact_lock({account_lock(account)})")
}

// It also matches the first admin, who has no stored token.
fn has_token(caller: Identity) -> sql.Fragment<Accounts> {
  "id = {caller.account} and token_hash is not distinct from {caller.token_hash}"
}

fn token_ended() -> error.Error { error.new(401, "That token has ended.") }

// This only labels the piece of SQL below, so that `stet test` tries it just where a key belongs.
type LockKey {}

// An advisory lock is known by a number, and all of a database's schemas share those. Hashing the
// schema's name with the id keeps this lock apart from another program's, and from the same account
// in another schema. Every running copy has to work out the same number, so don't change it.
fn account_lock(account: Int) -> sql.Fragment<LockKey> {
  "hashtextextended(current_schema() || '.account', {account})"
}

// ## Callers
//
// A handler's first parameter is one of these, or else `SignedIn` if anyone may read it.

data Duties is Row { role: Role, truck_id: Int? }

// The roles are different jobs, so a higher rank doesn't include a lower one.
fn Duties.require_role(self, role: Role) {
  if @role != role { fail error.forbidden("That's another role's job.") }
}

// An admin on a route that only reads.
pub check AdminReader {}

pub AdminReader is verbs.Caller<Identity> {
  checks = ["admin"]
  may_write = false
  fn admit(take by: Staff<Identity>, _given: (), edit tx: Tx) -> AdminReader {
    check_token(edit tx, by.id).require_role(:admin)
    AdminReader {}
  }
}

pub check Admin {}

pub Admin is verbs.Caller<Identity> {
  checks = ["admin"]
  fn admit(take by: Staff<Identity>, _given: (), edit tx: Tx) -> Admin {
    hold_token(edit tx, by.id).require_role(:admin)
    Admin {}
  }
}

pub check Dispatcher {}

pub Dispatcher is verbs.Caller<Identity> {
  checks = ["dispatcher"]
  fn admit(take by: SignedIn<Identity>, _given: (), edit tx: Tx) -> Dispatcher {
    hold_token(edit tx, by.id).require_role(:dispatcher)
    Dispatcher {}
  }
}

pub check Clerk {}

pub Clerk is verbs.Caller<Identity> {
  checks = ["clerk"]
  fn admit(take by: SignedIn<Identity>, _given: (), edit tx: Tx) -> Clerk {
    hold_token(edit tx, by.id).require_role(:clerk)
    Clerk {}
  }
}

// The crew of the truck that's in the path.
pub check Crew { pub readonly truck: Int }

data OfTruck { truck: Int }

pub Crew is verbs.Caller<Identity> {
  checks = ["crew of the truck"]
  fn admit(take by: SignedIn<Identity>, given: OfTruck, edit tx: Tx) -> Crew {
    duties = hold_token(edit tx, by.id)
    duties.require_role(:crew)
    if duties.truck_id != given.truck { fail error.forbidden("That's another crew's truck.") }

    Crew { truck: given.truck }
  }
}

// ## Tables

pub type Accounts {}
Accounts is tables.Shared { name = "account" }

pub fn AdminReader.accounts(self) -> sql.Rows<Accounts> { Accounts.rows().read_only() }
pub fn Admin.accounts(self) -> sql.Writable<Accounts, sql.Everyone> { Accounts.rows() }

pub type Trucks {}
Trucks is tables.Shared { name = "truck" }

pub Trucks is row_ids.Table {
  Key = Int
  fn column() -> row_ids.Column { Trucks.whole().ids_in("id") }
}

pub fn trucks() -> sql.Rows<Trucks> { Trucks.rows().read_only() }
pub fn Admin.trucks(self) -> sql.Writable<Trucks, sql.Everyone> { Trucks.rows() }

pub type Holes {}
Holes is tables.Shared { name = "hole" }

pub Holes is row_ids.Table {
  Key = Int
  fn column() -> row_ids.Column { Holes.whole().ids_in("id") }
}

pub fn holes() -> sql.Rows<Holes> { Holes.rows().read_only() }
pub fn Dispatcher.holes(self) -> sql.Writable<Holes, sql.Everyone> { Holes.rows() }
pub fn Crew.holes(self) -> sql.Writable<Holes, sql.Everyone> { Holes.rows() }

pub type Loads {}
Loads is tables.Shared { name = "load" }

pub fn loads() -> sql.Rows<Loads> { Loads.rows().read_only() }
pub fn Clerk.loads(self) -> sql.Writable<Loads, sql.Everyone> { Loads.rows() }

pub type Corrections {}
Corrections is tables.Shared { name = "correction" }

pub fn corrections() -> sql.Rows<Corrections> { Corrections.rows().read_only() }
pub fn Clerk.corrections(self) -> sql.Writable<Corrections, sql.Everyone> { Corrections.rows() }

pub type Lots {}

Lots is tables.Shared {
  name = "lot"
  fixed = ["truck_id", "load_id"]
}

pub fn lots() -> sql.Rows<Lots> { Lots.rows().read_only() }
pub fn Clerk.lots(self) -> sql.Writable<Lots, sql.Everyone> { Lots.rows() }

pub fn Crew.lots(self) -> sql.Writable<Lots, sql.Everyone> {
  Lots.rows().where("truck_id = {@truck}")
}

// For a handover, which adds to another truck's lots.
pub fn Crew.lots_of(self, receiver: Int) -> sql.Writable<Lots, sql.Everyone> {
  Lots.rows().where("truck_id = {receiver}")
}

pub type Movements {}
Movements is tables.Shared { name = "movement" }

pub fn movements() -> sql.Rows<Movements> { Movements.rows().read_only() }

pub fn Crew.movements(self) -> sql.Writable<Movements, sql.Everyone> {
  Movements.rows().restrict_to("truck_id = {@truck}")
}

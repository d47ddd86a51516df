// Who is calling, and which rows they may reach. A statement takes each table from one of these
// functions, so a handler can't forget the rule.

import error
import json { Json }
import keys
import sql { Row }
import server/auth
import server/db { Tx }
import server/http { SignedIn }
import server/row_ids { Id }
import server/tables
import server/verbs

// ## Callers

// In order of rank, since the library knows a role by its number.
pub type Role = guardian | teacher | secretary
pub Role is Json
pub Role is Row

// The first migration adds this account, which is a secretary's.
pub const admin_id = AccountId(1)

data TokenOwner is Row { id: Int, role: Role }

// The admin's token is a setting. Every other is stored, as its hash.
pub fn sign_in(request: http.SignInRequest, admin_token: keys.Key) -> auth.SignIn<Text> {
  proof = auth.verify_key("ADMIN_TOKEN", request.bearer(), admin_token) catch e {
    return auth.key_unavailable(e)
  }

  if proof is not none {
    return auth.by_proof_lookup(proof, _ => :found("{admin_id.value}", Int(Role.secretary)))
  }

  auth.by_hash(request.bearer(), hash => {
    owner = Accounts.whole().find_by_token<TokenOwner>("token_hash", hash) else return :unknown
    :found("{owner.id}", Int(owner.role))
  })
}

// Anyone who has signed in. An account of any role can be a child's guardian, since staff have
// children too.
pub check User { pub id: AccountId, role: Role }

fn user_of(caller: SignedIn<Text>) -> User {
  id = caller.id.to_int() else panic("sign_in names each caller by their account's number")
  User { id: AccountId(id), role: Role.all[caller.role] }
}

pub User is verbs.Caller<Text> {
  checks = []
  fn admit(take by: SignedIn<Text>, _given: (), edit _tx: verbs.NoDatabase) -> User { user_of(by) }
}

fn User.is_staff(self) -> Bool { @role is :teacher | :secretary }

// A teacher or a secretary.
pub check Staff { pub user: User }

pub Staff is verbs.Caller<Text> {
  checks = ["staff"]
  role = Int(Role.teacher)

  fn admit(take by: SignedIn<Text>, _given: (), edit _tx: verbs.NoDatabase) -> Staff {
    Staff { user: user_of(by) }
  }
}

pub check Secretary { pub user: User }

pub Secretary is verbs.Caller<Text> {
  checks = ["staff", "secretary"]
  role = Int(Role.secretary)

  fn admit(take by: SignedIn<Text>, _given: (), edit _tx: verbs.NoDatabase) -> Secretary {
    Secretary { user: user_of(by) }
  }
}

// ## Accounts

pub type Accounts {}
pub type AccountId = Id<Accounts>

Accounts is tables.Shared {
  name = "account"
  fixed = ["role"]
}

pub Accounts is row_ids.Table {
  Key = Int
  fn column() -> row_ids.Column { Accounts.whole().ids_in("id") }
}

pub fn Secretary.accounts(self) -> sql.Writable<Accounts, sql.Everyone> { Accounts.rows() }

// ## Children

pub type Children {}
pub type ChildId = Id<Children>
Children is tables.Shared { name = "child" }

pub Children is row_ids.Table {
  Key = Int
  fn column() -> row_ids.Column { Children.whole().ids_in("id") }
}

pub type Guardianships {}
Guardianships is tables.Shared { name = "guardianship" }

fn User.own_guardianships(self) -> sql.Rows<Guardianships> {
  Guardianships.rows().where("guardian_id = {@id}").read_only()
}

pub fn User.children(self) -> sql.Rows<Children> {
  rows = Children.rows().read_only()
  if @is_staff() { return rows }
  rows.where("id in (select child_id from {@own_guardianships()})")
}

pub fn User.guardianships(self) -> sql.Rows<Guardianships> {
  Guardianships.rows().where("child_id in (select id from {@children()})").read_only()
}

pub fn Secretary.children(self) -> sql.Writable<Children, sql.Everyone> { Children.rows() }

pub fn Secretary.guardianships(self) -> sql.Writable<Guardianships, sql.Everyone> {
  Guardianships.rows()
}

// ## Trips

pub type Trips {}
pub type TripId = Id<Trips>
Trips is tables.Shared { name = "trip" }

pub Trips is row_ids.Table {
  Key = Int
  fn column() -> row_ids.Column { Trips.whole().ids_in("id") }
}

// A seat puts a child on a trip's roster.
pub type Seats {}
Seats is tables.Shared { name = "seat" }

pub fn User.seats(self) -> sql.Rows<Seats> {
  Seats.rows().where("child_id in (select id from {@children()})").read_only()
}

// A guardian still sees a trip that their child has been taken off, if a slip was signed for it.
pub fn User.trips(self) -> sql.Rows<Trips> {
  rows = Trips.rows().read_only()
  if @is_staff() { return rows }
  rows.where("id in (select trip_id from {@seats()} union select trip_id from {@slips()})")
}

pub fn Secretary.trips(self) -> sql.Writable<Trips, sql.Everyone> { Trips.rows() }
pub fn Secretary.seats(self) -> sql.Writable<Seats, sql.Everyone> { Seats.rows() }

// Which trips each was made from. These are only numbers, so anyone may read them.
pub type Sources {}
Sources is tables.Shared { name = "trip_source" }

pub fn sources() -> sql.Rows<Sources> { Sources.rows().read_only() }
pub fn Secretary.sources(self) -> sql.Writable<Sources, sql.Everyone> { Sources.rows() }

// A trip's corrections hold for trips that are made from it, even for those who don't see it.
pub type Corrections {}
Corrections is tables.Shared { name = "correction" }

pub fn corrections() -> sql.Rows<Corrections> { Corrections.rows().read_only() }

pub fn Secretary.corrections(self) -> sql.Writable<Corrections, sql.Everyone> { Corrections.rows() }

// ## Slips

pub type Slips {}
Slips is tables.Shared { name = "slip" }

pub fn User.slips(self) -> sql.Rows<Slips> {
  Slips.rows().where("child_id in (select id from {@children()})").read_only()
}

// The right to sign, withdraw and refuse for one child, in the name of one of their guardians.
pub check Signer { pub child_id: ChildId, pub guardian_id: AccountId, pub recorded_by: AccountId }

fn User.finds_link(self, edit tx: Tx, child_id: ChildId, guardian_id: AccountId) -> Bool {
  link = tx.one<Int>("""
    select 1 from {@guardianships()} where child_id = {child_id} and guardian_id = {guardian_id}
    """)

  link is not none
}

// A guardian speaks for themselves. A secretary records what a guardian has sent on paper.
pub fn User.as_signer(self, edit tx: Tx, child_id: ChildId, guardian_id: AccountId) -> Signer {
  claim if succeeds {
    result.child_id == child_id and result.guardian_id == guardian_id and result.recorded_by == @id
  }

  claim if succeeds {
    (guardian_id == @id or @role == :secretary)
      and User.finds_link(_, _, child_id, guardian_id) returned true
  }

  if guardian_id != @id and @role != :secretary {
    fail error.forbidden("Only a secretary may act for someone else.", code: "not_secretary")
  }

  if not @finds_link(edit tx, child_id, guardian_id) {
    fail error.forbidden("That isn't this child's guardian.", code: "not_guardian")
  }

  Signer { child_id, guardian_id, recorded_by: @id }
}

pub fn Signer.slips(self) -> sql.Writable<Slips, sql.Everyone> {
  Slips.rows().restrict_to("child_id = {@child_id} and guardian_id = {@guardian_id}")
}

// These are for any child.
pub fn Signer.all_slips(self) -> sql.Rows<Slips> {
  Slips.rows().where("guardian_id = {@guardian_id}").read_only()
}

// ## Withdrawals

pub type Withdrawals {}
Withdrawals is tables.Shared { name = "withdrawal" }

pub fn User.withdrawals(self) -> sql.Rows<Withdrawals> {
  Withdrawals.rows().where("child_id in (select id from {@children()})").read_only()
}

pub fn Signer.withdrawals(self) -> sql.Writable<Withdrawals, sql.Everyone> {
  Withdrawals.rows().restrict_to("child_id = {@child_id} and guardian_id = {@guardian_id}")
}

pub fn Signer.all_withdrawals(self) -> sql.Rows<Withdrawals> {
  Withdrawals.rows().where("guardian_id = {@guardian_id}").read_only()
}

// ## Refusals

pub type Refusals {}
Refusals is tables.Shared { name = "refusal" }

pub fn User.refusals(self) -> sql.Rows<Refusals> {
  Refusals.rows().where("child_id in (select id from {@children()})").read_only()
}

pub fn Signer.refusals(self) -> sql.Writable<Refusals, sql.Everyone> {
  Refusals.rows().restrict_to("child_id = {@child_id} and guardian_id = {@guardian_id}")
}

pub fn Signer.all_refusals(self) -> sql.Rows<Refusals> {
  Refusals.rows().where("guardian_id = {@guardian_id}").read_only()
}

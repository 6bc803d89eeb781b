// Who is calling, and which rows they may reach. A statement can only take a table from one of
// these functions, and each asks for the caller who may use it.

import error
import json { Json }
import keys
import sql { Row }
import server/auth
import server/db { Tx }
import server/http { SignedIn, Staff }
import server/row_ids
import server/tables
import server/verbs

// ## Callers

// In order of rank, since the library knows a role by its number.
pub type Role = builder | instructor | admin
pub Role is Json
pub Role is Row

// The token that a request signed in with. ADMIN_TOKEN has no hash, since it isn't stored.
pub type Token { account_id: Int, hash: [u8; 32]? }

// The migration that creates the accounts adds this one, which is an admin. Only ADMIN_TOKEN signs
// in as it, and the database refuses to store a token for it.
pub const admin_id = 1

data TokenOwner is Row { id: Int, role: Role }

pub fn sign_in(request: http.SignInRequest, admin_token: keys.Key) -> auth.SignIn<Token> {
  proof = auth.verify_key("ADMIN_TOKEN", request.bearer(), admin_token) catch e {
    return auth.key_unavailable(e)
  }

  if proof is not none {
    return auth.by_proof_lookup_with_id(
      proof,
      _ => :found(Token { account_id: admin_id, hash: none }, Int(Role.admin)),
      token => "{token.account_id}",
    )
  }

  auth.by_hash_with_id(
    request.bearer(),
    hash => {
      owner = Accounts.whole().find_by_token<TokenOwner>("token_hash", hash) else return :unknown
      :found(Token { account_id: owner.id, hash }, Int(owner.role))
    },
    token => "{token.account_id}",
  )
}

// A request signs in before its body arrives, and its token may have been revoked or replaced
// since. So each caller below looks again, which for a write is in the write's own transaction.
fn confirm_token(edit tx: Tx, by: SignedIn<Token>) {
  hash = by.id.hash else return
  account = Accounts.readable(by.owner())
  if tx.one<Int>("select id from {account} where token_hash = {hash}") is none {
    fail error.new(401, "The token has been revoked or replaced.", code: "token_ended")
  }
}

// Anyone with an account may do what a builder may.
pub check Builder {}

pub Builder is verbs.Caller<Token> {
  checks = ["token"]

  fn admit(take by: SignedIn<Token>, _given: (), edit tx: Tx) -> Builder {
    confirm_token(edit tx, by)
    Builder {}
  }
}

// An admin may do all that an instructor may.
pub check Instructor { pub readonly account_id: Int }

pub Instructor is verbs.Caller<Token> {
  checks = ["token", "instructor"]
  role = Int(Role.instructor)

  fn admit(take by: SignedIn<Token>, _given: (), edit tx: Tx) -> Instructor {
    // The library has refused a lower role already, but the proof in main.stet can't see that.
    if by.role < Int(Role.instructor) { fail error.forbidden() }
    confirm_token(edit tx, by)
    Instructor { account_id: by.id.account_id }
  }
}

pub check Admin { staff: Staff<Token> }

pub Admin is verbs.Caller<Token> {
  checks = ["token"]

  fn admit(take by: Staff<Token>, _given: (), edit tx: Tx) -> Admin {
    confirm_token(edit tx, http.caller_of_staff(by))
    Admin { staff: by }
  }
}

// ## Tables

pub type Accounts {}

Accounts is tables.OfMember {
  name = "account"
  member_column = "id"
}

pub fn accounts(admin: Admin) -> sql.Writable<Accounts, sql.Everyone> {
  Accounts.whole().for_staff(admin.staff)
}

pub type Maneuvers {}
Maneuvers is tables.Shared { name = "maneuver" }

pub Maneuvers is row_ids.Table {
  Key = Int
  fn column() -> row_ids.Column { Maneuvers.whole().ids_in("id") }
}

pub fn maneuvers() -> sql.Rows<Maneuvers> { Maneuvers.rows().read_only() }
pub fn editable_maneuvers(_: Admin) -> sql.Writable<Maneuvers, sql.Everyone> { Maneuvers.rows() }

pub type SimulatorVersions {}
SimulatorVersions is tables.Shared { name = "simulator_version" }

pub SimulatorVersions is row_ids.Table {
  Key = Int
  fn column() -> row_ids.Column { SimulatorVersions.whole().ids_in("id") }
}

pub fn simulator_versions() -> sql.Rows<SimulatorVersions> { SimulatorVersions.rows().read_only() }

pub fn editable_simulator_versions(_: Admin) -> sql.Writable<SimulatorVersions, sql.Everyone> {
  SimulatorVersions.rows()
}

pub type Students {}
Students is tables.Shared { name = "student" }

pub Students is row_ids.Table {
  Key = Int
  fn column() -> row_ids.Column { Students.whole().ids_in("id") }
}

// Instructors stand in for each other, so each of them reaches every student.
pub fn students(_: Instructor) -> sql.Writable<Students, sql.Everyone> { Students.rows() }

pub type Attempts {}

// An attempt can be voided, but never rewritten.
Attempts is tables.Shared {
  name = "attempt"
  fixed = [
    "student_id", "maneuver_id", "device", "simulator_version_id", "started_at", "minutes", "grade",
    "logged_by",
  ]
}

pub fn attempts(_: Instructor) -> sql.Writable<Attempts, sql.Everyone> { Attempts.rows() }

pub data NamelessAttempt is Row {
  student_id: Int,
  prior_hours: Int,
  maneuver_id: Int,
  simulator_version_id: Int?,
  started_at: Moment,
  minutes: Int,
  grade: Int,
}

// The attempts that count. A builder's report is made from these, so they must never have a name.
pub fn nameless_attempts() -> sql.Rows<NamelessAttempt> {
  """
    select student_id, prior_hours, maneuver_id, simulator_version_id, started_at, minutes, grade
    from {Attempts.rows()} join {Students.rows()} on student.id = attempt.student_id
    where voided_by is null
    """
}

// Who is calling, and which rows they may reach. A statement takes each table from one of these
// functions, so a handler can't write a table without holding the role that may.

import error
import json { Json }
import keys
import sql { Row }
import server/auth
import server/http { SignedIn, Staff }
import server/tables
import server/verbs { NoDatabase }

// ## Callers

// The library knows a role by its number, and counts the last as `Staff`. The others are separate
// jobs and not ranks, so each has a caller type of its own.
pub type Role = grower | track_staff | traffic_officer | admin
pub Role is Json
pub Role is Row

// The first migration adds this account.
pub const first_admin_id = 1

data TokenOwner is Row { id: Int, role: Role }

// The first admin's token is a setting. Every other is stored, as its hash.
pub fn sign_in(request: http.SignInRequest, admin_token: keys.Key) -> auth.SignIn<Text> {
  proof = auth.verify_key("ADMIN_TOKEN", request.bearer(), admin_token) catch e {
    return auth.key_unavailable(e)
  }

  if proof is not none {
    return auth.by_proof_lookup(proof, _ => :found("{first_admin_id}", Int(Role.admin)))
  }

  auth.by_hash(request.bearer(), hash => {
    owner = Accounts.whole().find_by_token<TokenOwner>("token_hash", hash) else return :unknown
    :found("{owner.id}", Int(owner.role))
  })
}

fn has_role(caller: SignedIn<Text>, role: Role) -> Bool { caller.role == Int(role) }

pub check TrackStaff {}

pub TrackStaff is verbs.Caller<Text> {
  checks = ["track_staff"]
  fn admit(take by: SignedIn<Text>, _given: (), edit _tx: NoDatabase) -> TrackStaff {
    if not has_role(by, :track_staff) { fail error.forbidden("only track staff may do that") }
    TrackStaff {}
  }
}

fn account_id(caller: SignedIn<Text>) -> Int {
  caller.id.to_int() else panic("sign_in gives each caller the id of their account")
}

pub check Grower { pub id: Int }

pub Grower is verbs.Caller<Text> {
  checks = ["grower"]
  fn admit(take by: SignedIn<Text>, _given: (), edit _tx: NoDatabase) -> Grower {
    if not has_role(by, :grower) { fail error.forbidden("only a grower may do that") }
    Grower { id: account_id(by) }
  }
}

pub check Officer {}

pub Officer is verbs.Caller<Text> {
  checks = ["traffic_officer"]
  fn admit(take by: SignedIn<Text>, _given: (), edit _tx: NoDatabase) -> Officer {
    if not has_role(by, :traffic_officer) {
      fail error.forbidden("only a traffic officer may do that")
    }

    Officer {}
  }
}

pub check GrowerOrOfficer { id: Int, is_officer: Bool }

pub GrowerOrOfficer is verbs.Caller<Text> {
  checks = ["grower_or_traffic_officer"]
  fn admit(take by: SignedIn<Text>, _given: (), edit _tx: NoDatabase) -> GrowerOrOfficer {
    is_officer = has_role(by, :traffic_officer)
    if not is_officer and not has_role(by, :grower) {
      fail error.forbidden("only a grower or a traffic officer may do that")
    }

    GrowerOrOfficer { id: account_id(by), is_officer }
  }
}

// ## Accounts

pub type Accounts {}

Accounts is tables.OfMember {
  name = "account"
  member_column = "id"
}

pub fn accounts_for_admin(admin: Staff<Text>) -> sql.Writable<Accounts, sql.Everyone> {
  Accounts.whole().for_staff(admin)
}

// ## The railway
// Anyone who is signed in may read these, and only track staff may change them.

pub type Places {}
Places is tables.Shared { name = "place" }

pub fn places() -> sql.Rows<Places> { Places.rows().read_only() }

pub fn places_to_edit(_: TrackStaff) -> sql.Writable<Places, sql.Everyone> { Places.rows() }

pub type Classes {}
Classes is tables.Shared { name = "locomotive_class" }

pub fn classes() -> sql.Rows<Classes> { Classes.rows().read_only() }

pub fn classes_to_edit(_: TrackStaff) -> sql.Writable<Classes, sql.Everyone> { Classes.rows() }

pub type BinTypes {}
BinTypes is tables.Shared { name = "bin_type" }

pub fn bin_types() -> sql.Rows<BinTypes> { BinTypes.rows().read_only() }

pub fn bin_types_to_edit(_: TrackStaff) -> sql.Writable<BinTypes, sql.Everyone> { BinTypes.rows() }

pub type Locomotives {}
Locomotives is tables.Shared { name = "locomotive" }

pub fn locomotives() -> sql.Rows<Locomotives> { Locomotives.rows().read_only() }

pub fn locomotives_to_edit(_: TrackStaff) -> sql.Writable<Locomotives, sql.Everyone> {
  Locomotives.rows()
}

pub type Sections {}
Sections is tables.Shared { name = "section" }

pub fn sections() -> sql.Rows<Sections> { Sections.rows().read_only() }

pub fn sections_to_edit(_: TrackStaff) -> sql.Writable<Sections, sql.Everyone> { Sections.rows() }

pub type Ratings {}
Ratings is tables.Shared { name = "rating" }

pub fn ratings() -> sql.Rows<Ratings> { Ratings.rows().read_only() }

pub fn ratings_to_edit(_: TrackStaff) -> sql.Writable<Ratings, sql.Everyone> { Ratings.rows() }

// ## Reports
// A grower reaches only their own, and a traffic officer everyone's.

pub type Reports {}

Reports is tables.Shared {
  name = "report"
  fixed = ["grower_id"]
}

fn reports_of(grower_id: Int) -> sql.Writable<Reports, sql.Everyone> {
  Reports.rows().restrict_to("grower_id = {grower_id}")
}

pub fn own_reports(grower: Grower) -> sql.Writable<Reports, sql.Everyone> { reports_of(grower.id) }

pub fn reports_seen_by(caller: GrowerOrOfficer) -> sql.Writable<Reports, sql.Everyone> {
  if caller.is_officer { Reports.rows() } else { reports_of(caller.id) }
}

pub fn all_reports(_: Officer) -> sql.Writable<Reports, sql.Everyone> { Reports.rows() }

// ## Runs
// Traffic officers share all of these, and nobody else sees them. main.stet lists the functions
// that may edit them.

pub type Runs {}
Runs is tables.Shared { name = "run" }

pub fn runs(_: Officer) -> sql.Rows<Runs> { Runs.rows().read_only() }

pub fn runs_to_edit(_: Officer) -> sql.Writable<Runs, sql.Everyone> { Runs.rows() }

pub type Stops {}
Stops is tables.Shared { name = "stop" }

pub fn stops(_: Officer) -> sql.Rows<Stops> { Stops.rows().read_only() }

pub fn stops_to_edit(_: Officer) -> sql.Writable<Stops, sql.Everyone> { Stops.rows() }

pub type Pickups {}
Pickups is tables.Shared { name = "pickup" }

pub fn pickups(_: Officer) -> sql.Rows<Pickups> { Pickups.rows().read_only() }

pub fn pickups_to_edit(_: Officer) -> sql.Writable<Pickups, sql.Everyone> { Pickups.rows() }

pub type Collections {}
Collections is tables.Shared { name = "collection" }

pub fn collections(_: Officer) -> sql.Rows<Collections> { Collections.rows().read_only() }

pub fn collections_to_edit(_: Officer) -> sql.Writable<Collections, sql.Everyone> {
  Collections.rows()
}

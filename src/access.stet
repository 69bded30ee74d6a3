// Who is calling, and which rows they may reach. A statement takes each table from one of these
// functions, and the library adds the owner's condition, so a handler can't forget it.

import json { Json }
import keys
import sql { Row }
import server/auth
import server/http { SignedIn, Staff }
import server/tables
import server/verbs

// ## Callers
// A handler's first parameter is a SignedIn for someone's own words, a Staff to read the
// production's work, or a Producer to change it.

// In order of rank, since the library knows a role by its number. Editors and producers are staff.
pub type Role = speaker | editor | producer
pub Role is Json
pub Role is Row

pub check Producer { pub readonly staff: Staff<Text> }

pub Producer is verbs.Caller<Text> {
  checks = ["producer"]
  role = Int(Role.producer)

  fn admit(take by: Staff<Text>, _given: (), edit _tx: verbs.NoDatabase) -> Producer {
    Producer { staff: by }
  }
}

// The first migration adds this account, which is a producer.
const admin_id: Str = "1"

data TokenOwner is Row { id: Int, role: Role }

// The admin's token is a setting. Every other is stored, as its hash.
pub fn sign_in(request: http.SignInRequest, admin_token: keys.Key) -> auth.SignIn<Text> {
  proof = auth.verify_key("ADMIN_TOKEN", request.bearer(), admin_token) catch e {
    return auth.key_unavailable(e)
  }

  if proof is not none {
    return auth.by_proof_lookup(proof, _ => :found(copy admin_id, Int(Role.producer)))
  }

  auth.by_hash(request.bearer(), hash => {
    owner = Accounts.whole().find_by_token<TokenOwner>("token_hash", hash) else return :unknown
    :found("{owner.id}", Int(owner.role))
  })
}

// ## Accounts

pub type Accounts {}

Accounts is tables.OfMember {
  name = "account"
  member_column = "id"
}

pub fn accounts(staff: Staff<Text>) -> sql.Rows<Accounts> {
  Accounts.whole().for_staff(staff).read_only()
}

pub fn Producer.accounts(self) -> sql.Writable<Accounts, sql.Everyone> {
  Accounts.whole().for_staff(@staff)
}

// ## Tapes and transcripts

pub type Tapes {}
Tapes is tables.Unowned { name = "tape" }

pub fn tapes(staff: Staff<Text>) -> sql.Rows<Tapes> { Tapes.whole().for_staff(staff).read_only() }

pub fn Producer.tapes(self) -> sql.Writable<Tapes, sql.Everyone> { Tapes.whole().for_staff(@staff) }

pub type Lines {}

Lines is tables.OfMember {
  name = "line"
  member_column = "speaker_id"
}

pub fn lines(staff: Staff<Text>) -> sql.Rows<Lines> { Lines.whole().for_staff(staff).read_only() }

pub fn Producer.lines(self) -> sql.Writable<Lines, sql.Everyone> { Lines.whole().for_staff(@staff) }

pub fn own_lines(speaker: SignedIn<Text>) -> sql.Rows<Lines> { Lines.readable(speaker.owner()) }

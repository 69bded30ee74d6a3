// Who is calling, and which rows they may reach. A statement takes each table from one of these
// functions, and the library adds the owner's condition, so a handler can't forget it.

import json { Json }
import keys
import sql { Row }
import server/auth
import server/http { Staff }
import server/tables
import server/verbs

// ## Callers
// A handler's first parameter is a SignedIn for someone's own words, a Staff to read the
// production's work, or a Producer to change it.

// In order of rank, since the library knows a role by its number. Editors and producers are staff.
pub type Role = speaker | editor | producer
pub Role is Json
pub Role is Row

pub check Producer { pub readonly staff: Staff<Text> }

pub Producer is verbs.Caller<Text> {
  checks = ["producer"]
  role = Int(Role.producer)

  fn admit(take by: Staff<Text>, _given: (), edit _tx: verbs.NoDatabase) -> Producer {
    Producer { staff: by }
  }
}

// The first migration adds this account, which is a producer.
const admin_id: Str = "1"

// The admin's token is a setting.
pub fn sign_in(request: http.SignInRequest, admin_token: keys.Key) -> auth.SignIn<Text> {
  proof = auth.verify_key("ADMIN_TOKEN", request.bearer(), admin_token) catch e {
    return auth.key_unavailable(e)
  }

  auth.by_proof_lookup(proof, _ => :found(copy admin_id, Int(Role.producer)))
}

// ## Accounts

pub type Accounts {}

Accounts is tables.OfMember {
  name = "account"
  member_column = "id"
}

pub fn Producer.accounts(self) -> sql.Writable<Accounts, sql.Everyone> {
  Accounts.whole().for_staff(@staff)
}

// The inputs and replies that several modules' routes share.
import json { Json }
import sql { Row }
import server/http
import server/owned
import ./spans

// Reads a list's `after` and `limit` from the query string.
pub type Paging = owned.Wanted<100>

// For the routes that cut clips, which are all for staff. A report on a draft whose tapes have
// 500,000 withdrawals computes for a little over the usual 250 ms.
pub const cutting_limits = http.Options { cpu: 2s }

// A person's name, or a title.
pub type Name = Text where 1 <= it.char_count() <= 200

pub type Words = Text where 1 <= it.char_count() <= 5000

pub type LengthMs = Int where 1 <= it <= spans.day_ms

// Writes reply with numbers alone, so no words are stored along with an idempotency key.
pub data Added { id: Int }
pub Added is Json
pub Added is Row

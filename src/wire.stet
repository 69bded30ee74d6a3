// The inputs and replies that several modules' routes share.
import json { Json }
import sql { Row }
import server/owned

// Reads a list's `after` and `limit` from the query string.
pub type Paging = owned.Wanted<100>

// A person's name, or a title.
pub type Name = Text where 1 <= it.char_count() <= 200

// Writes reply with numbers alone, so no words are stored along with an idempotency key.
pub data Added { id: Int }
pub Added is Json
pub Added is Row

// The inputs and replies that several modules' routes share.
import error
import json { Json }
import sql { Row }
import url
import server/http
import server/owned
import ./spans { Span }

// Reads a list's `after` and `limit` from the query string.
pub type Paging = owned.Wanted<100>

// For a list of drafts or airings that has to cut a whole draft for each entry.
pub type ShortPaging = owned.Wanted<20>

// A handler that takes this refuses any query parameter, where others ignore those that they don't
// know. It's for what can't be undone, since the caller may think that `?preview=true` is harmless.
pub type NoQuery {}

pub NoQuery is http.Input {
  source = :query

  fn read(request: http.Request, _name: Str) -> NoQuery {
    (_, query) = request.target().cut('?')
    error.check(
      url.parse_query(query else "").is_empty(),
      "This route takes no query parameters, so nothing was done.",
    )
    NoQuery {}
  }
}

// What a speaker asks to withdraw or retract. Nothing has yet checked whose words are in it.
pub data TapeSpan { tape_id: Int, span: Span }
pub TapeSpan is Json

// For the routes that cut clips, which are all for staff. A report on a draft whose tapes have
// 500,000 withdrawals computes for a little over the usual 250 ms.
pub const cutting_limits = http.Options { cpu: 2s }

// A person's name, or a title.
pub type Name = Text where 1 <= it.char_count() <= 200

pub type Words = Text where 1 <= it.char_count() <= 5000

pub type LengthMs = Int where 1 <= it <= spans.day_ms

// Writes reply with numbers alone, so no words are stored along with an idempotency key.
pub data Added { id: Int }
pub Added is Json
pub Added is Row

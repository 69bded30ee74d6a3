// Reads the replies that several files' scenes look at. These aren't the server's own types, so
// they also hold its JSON to the names in README.md.
import json { Json }
import server/db { Page }
import server/scenarios { Reply, TestClient }
import ./studio { Times, producer }

pub fn items_at<T: Json + Owned + Copy>(path: Str, client: TestClient = producer()) -> List<T> {
  json.decode<Page<T>>(client.get(path).body).items
}

pub fn range(times: Times) -> Text { "{times.start_ms}-{times.end_ms}" }

// ## Withdrawals

pub data SentWithdrawal {
  tape_id: Int,
  speaker_id: Int,
  span: Times,
  withdrawn_at: Moment,
  retraction_id: Int?,
}

pub SentWithdrawal is Json

// The reply is to a withdrawal or a retraction.
pub fn when_withdrawn(reply: Reply) -> Moment {
  json.parse(reply.body).at("withdrawn_at").decode<Moment>()
}

// Returns each withdrawal in a list, oldest first, as in "0-500" or "0-500 of 1" for a
// retraction's.
pub fn withdrawn(client: TestClient = producer(), path: Str = "/withdrawals") -> List<Text> {
  items_at<SentWithdrawal>(path, client).reversed().map(each => {
    if each.retraction_id is some(id) { "{range(each.span)} of {id}" } else { range(each.span) }
  })
}

// ## Reports
// A report's subject is a path such as "/withdrawals/1" or "/retractions/1".

pub data SentEpisode { id: Int, title: Text }

pub data ReportedDraft {
  episode: SentEpisode,
  draft_id: Int,
  clip_ids: List<Int>,
  before_ms: Int,
  after_ms: Int,
  orphaned_narration: List<Int>,
  narration_to_review: List<Int>,
}

ReportedDraft is Json

pub fn reported_drafts(subject: Str) -> List<ReportedDraft> {
  items_at<ReportedDraft>("{subject}/drafts")
}

pub data ReportedAiring {
  episode: SentEpisode,
  draft_id: Int,
  airing_id: Int,
  exported_at: Moment,
  aired_at: Moment,
  clip_ids: List<Int>,
}

ReportedAiring is Json

pub fn reported_airings(subject: Str) -> List<ReportedAiring> {
  items_at<ReportedAiring>("{subject}/airings")
}

pub fn airing_ids(report: [ReportedAiring]) -> List<Int> { report.map(each => each.airing_id) }

// ## Cut lists

pub data SentCut { item: Int, clip_id: Int, tape_id: Int, at_ms: Int, span: Times, pull: Times }
pub data SentCutList { draft_id: Int, exported_at: Moment, running_ms: Int, cuts: List<SentCut> }
SentCutList is Json

pub fn cut_list_of(draft: Int, query: Str = "", client: TestClient = producer()) -> SentCutList {
  sent = json.decode_strict<SentCutList>(client.get("/drafts/{draft}/cuts{query}").body)
  expect sent.draft_id == draft
  sent
}

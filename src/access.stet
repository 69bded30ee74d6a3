// Who is calling, and which rows they may reach. A statement takes each table from one of these
// functions, and the library adds the owner's condition, so a handler can't forget it.

import json { Json }
import keys
import sql { Row }
import server/auth
import server/db { Tx }
import server/http { SignedIn, Staff }
import server/row
import server/tables
import server/verbs
import ./ownership { Turn }
import ./spans { Span }

// ## Callers
// A handler's first parameter is a SignedIn for someone's own words, a Staff to read the
// production's work, or a Producer to change it.

// In order of rank, since the library knows a role by its number. Editors and producers are staff.
pub type Role = speaker | editor | producer
pub Role is Json
pub Role is Row

pub check Producer { pub readonly staff: Staff<Text> }

pub Producer is verbs.Caller<Text> {
  checks = ["producer"]
  role = Int(Role.producer)

  fn admit(take by: Staff<Text>, _given: (), edit _tx: verbs.NoDatabase) -> Producer {
    Producer { staff: by }
  }
}

// The first migration adds this account, which is a producer.
const admin_id: Str = "1"

data TokenOwner is Row { id: Int, role: Role }

// The admin's token is a setting. Every other is stored, as its hash.
pub fn sign_in(request: http.SignInRequest, admin_token: keys.Key) -> auth.SignIn<Text> {
  proof = auth.verify_key("ADMIN_TOKEN", request.bearer(), admin_token) catch e {
    return auth.key_unavailable(e)
  }

  if proof is not none {
    return auth.by_proof_lookup(proof, _ => :found(copy admin_id, Int(Role.producer)))
  }

  auth.by_hash(request.bearer(), hash => {
    owner = Accounts.whole().find_by_token<TokenOwner>("token_hash", hash) else return :unknown
    :found("{owner.id}", Int(owner.role))
  })
}

pub fn account_id(caller: SignedIn<Text>) -> Int {
  caller.id.to_int() else panic("sign_in only gives out the ids of accounts")
}

// ## Accounts

pub type Accounts {}

Accounts is tables.OfMember {
  name = "account"
  member_column = "id"
}

pub fn accounts(staff: Staff<Text>) -> sql.Rows<Accounts> {
  Accounts.whole().for_staff(staff).read_only()
}

pub fn Producer.accounts(self) -> sql.Writable<Accounts, sql.Everyone> {
  Accounts.whole().for_staff(@staff)
}

// ## Tapes and transcripts

pub type Tapes {}
Tapes is tables.Unowned { name = "tape" }

pub fn tapes(staff: Staff<Text>) -> sql.Rows<Tapes> { Tapes.whole().for_staff(staff).read_only() }

pub fn Producer.tapes(self) -> sql.Writable<Tapes, sql.Everyone> { Tapes.whole().for_staff(@staff) }

pub type Lines {}

Lines is tables.OfMember {
  name = "line"
  member_column = "speaker_id"
}

pub fn lines(staff: Staff<Text>) -> sql.Rows<Lines> { Lines.whole().for_staff(staff).read_only() }

pub fn Producer.lines(self) -> sql.Writable<Lines, sql.Everyone> { Lines.whole().for_staff(@staff) }

pub fn own_lines(speaker: SignedIn<Text>) -> sql.Rows<Lines> { Lines.readable(speaker.owner()) }

// A line has no timing for each word, so one that's partly withdrawn loses them all.
pub fn erase_own_words(speaker: SignedIn<Text>, tape_id: Int, passage: Span) -> sql.Statement {
  """
    update {Lines.writable(speaker.owner())} set words = null
    where tape_id = {tape_id} and start_ms < {passage.end_ms} and {passage.start_ms} < end_ms
      and words is not null
    """
}

// This reads everyone's lines, but only who speaks and when.
pub fn turns_during(edit tx: Tx, tape_id: Int, passage: Span) -> List<Turn> {
  turns: sql.Rows<Turn> = Lines.whole().any_owner_read(
    "tape_id = {tape_id} and start_ms < {passage.end_ms} and {passage.start_ms} < end_ms"
  )
  tx.all<Turn>("select * from {turns}")
}

// ## Withdrawals

pub type Withdrawals {}

Withdrawals is tables.OfMember {
  name = "withdrawal"
  member_column = "speaker_id"
}

pub fn withdrawals(staff: Staff<Text>) -> sql.Rows<Withdrawals> {
  Withdrawals.whole().for_staff(staff).read_only()
}

pub fn own_withdrawals(speaker: SignedIn<Text>) -> sql.Rows<Withdrawals> {
  Withdrawals.readable(speaker.owner())
}

pub fn writable_withdrawals(speaker: SignedIn<Text>) -> sql.Writable<Withdrawals> {
  Withdrawals.writable(speaker.owner())
}

// A producer's batch of lines adds to the retractions that it meets.
pub fn Producer.withdrawals(self) -> sql.Writable<Withdrawals, sql.Everyone> {
  Withdrawals.whole().for_staff(@staff)
}

data Numbered is Row { id: Int }

// Withdrawals count up from 1 in the order that they're committed, which a sequence wouldn't
// promise. So an id stands for a moment in history, and 0 for the time before any.
pub fn last_withdrawal_id(edit tx: Tx) -> Int {
  all: sql.Rows<Numbered> = Withdrawals.whole().any_owner_read("true")
  row.required(tx.one<Int>("select coalesce(max(id), 0) from {all}"))
}

// ## Retractions

pub type Retractions {}

Retractions is tables.OfMember {
  name = "retraction"
  member_column = "speaker_id"
}

pub fn retractions(staff: Staff<Text>) -> sql.Rows<Retractions> {
  Retractions.whole().for_staff(staff).read_only()
}

pub fn own_retractions(speaker: SignedIn<Text>) -> sql.Rows<Retractions> {
  Retractions.readable(speaker.owner())
}

pub fn writable_retractions(speaker: SignedIn<Text>) -> sql.Writable<Retractions> {
  Retractions.writable(speaker.owner())
}

// ## Clips

pub type Clips {}
Clips is tables.Unowned { name = "clip" }

pub fn clips(staff: Staff<Text>) -> sql.Rows<Clips> { Clips.whole().for_staff(staff).read_only() }

pub fn Producer.clips(self) -> sql.Writable<Clips, sql.Everyone> { Clips.whole().for_staff(@staff) }

// ## Episodes

pub type Episodes {}
Episodes is tables.Unowned { name = "episode" }

pub fn episodes(staff: Staff<Text>) -> sql.Rows<Episodes> {
  Episodes.whole().for_staff(staff).read_only()
}

pub fn Producer.episodes(self) -> sql.Writable<Episodes, sql.Everyone> {
  Episodes.whole().for_staff(@staff)
}

pub type Drafts {}
Drafts is tables.Unowned { name = "draft" }

pub fn drafts(staff: Staff<Text>) -> sql.Rows<Drafts> {
  Drafts.whole().for_staff(staff).read_only()
}

pub fn Producer.drafts(self) -> sql.Writable<Drafts, sql.Everyone> {
  Drafts.whole().for_staff(@staff)
}

pub type DraftItems {}
DraftItems is tables.Unowned { name = "draft_item" }

pub fn draft_items(staff: Staff<Text>) -> sql.Rows<DraftItems> {
  DraftItems.whole().for_staff(staff).read_only()
}

pub fn Producer.draft_items(self) -> sql.Writable<DraftItems, sql.Everyone> {
  DraftItems.whole().for_staff(@staff)
}

pub type Airings {}
Airings is tables.Unowned { name = "airing" }

pub fn airings(staff: Staff<Text>) -> sql.Rows<Airings> {
  Airings.whole().for_staff(staff).read_only()
}

pub fn Producer.airings(self) -> sql.Writable<Airings, sql.Everyone> {
  Airings.whole().for_staff(@staff)
}

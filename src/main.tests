// Compares the whole server with a plain model, in which a tape is a row of half seconds. The model
// is written from SPEC.md and NOTES.md. It edits clips in place, where the server cuts on each
// read.
import json { Json }
import server/scenarios { kill, move_clock, start }
import ./replies {
  ReportedAiring, ReportedDraft, SentCut, SentEpisode, SentWithdrawal, cut_list_of, items_at,
  reported_airings, reported_drafts,
}
import ./studio {
  Person, Times, add_episode, add_person, add_tape, arrange, log_clip, log_lines, narrate,
  nothing_logged, now, play, post_airing, said, producer, test_keys, with_server, words_at,
}

with scenarios
with Keys, keys.KeyChecks = test_keys()

const tick_ms = 500
const narration_ms = 700

// Each of these has its position, counted from 1, as its id.
type Tape = mill | dock
type Episode = pilot | finale
type Speaker = ann | bo

fn Tape.id(self) -> Int { Int(self) + 1 }
fn Episode.id(self) -> Int { Int(self) + 1 }

type Tick = Int where 0 <= it < 16
data Stretch { tape: Tape, from: Tick, to: Tick }
fn Stretch.first(self) -> Int { min(@from, @to) }
fn Stretch.last(self) -> Int { max(@from, @to) }
fn Stretch.start_ms(self) -> Int { @first() * tick_ms }
fn Stretch.end_ms(self) -> Int { (@last() + 1) * tick_ms }
fn Stretch.times(self) -> Times { Times { start_ms: @start_ms(), end_ms: @end_ms() } }
fn Stretch.ticks(self) -> List<Int> { List.filled_by(@last() + 1 - @first(), i => @first() + i) }

fn Stretch.has(self, tape: Tape, tick: Int) -> Bool {
  @tape == tape and @first() <= tick <= @last()
}

fn Stretch.meets(self, other: Stretch) -> Bool { @ticks().any(tick => other.has(@tape, tick)) }
fn Stretch.is_in(self, other: Stretch) -> Bool { @ticks().all(tick => other.has(@tape, tick)) }

fn on(tape: Tape, from: Tick, to: Tick) -> Stretch { Stretch { tape, from, to } }

// ## Clips and drafts

// `ticks` are those that it still plays.
data ModelClip { id: Int, logged: Stretch, ticks: List<Int> }

fn ModelClip.plays(self, passage: Stretch) -> Bool {
  @ticks.any(tick => passage.has(@logged.tape, tick))
}

fn ModelClip.standing(self) -> Text {
  if @ticks.is_empty() { return "orphaned" }
  if @ticks == @logged.ticks() { "intact" } else { "clip_shortened" }
}

// A draft is some clips, each introduced by narration.
data ModelDraft { id: Int, episode: Episode, clips: List<ModelClip> }

fn ModelDraft.running_ms(self) -> Int {
  @clips.sum(clip => narration_ms + clip.ticks.size * tick_ms)
}

fn ModelDraft.clips_playing(self, passages: [Stretch]) -> List<Int> {
  @clips.filter(clip => passages.any(passage => clip.plays(passage))).map(clip => clip.id)
}

// Returns the positions of the narration that introduces the chosen clips.
fn ModelDraft.narration_of(self, is_chosen: fn(ModelClip) -> Bool) -> List<Int> {
  var positions = List<Int>()
  for at, clip in @clips {
    if is_chosen(clip) { positions.push(2 * at) }
  }

  positions
}

fn ModelDraft.remove(edit self, passage: Stretch) {
  for edit clip in @clips {
    left = clip.ticks.filter(tick => not passage.has(clip.logged.tape, tick))
    clip.ticks = left.filter(tick => left.has(tick - 1) or left.has(tick + 1))
  }
}

// ## What the server should send
// These aren't the server's own types, so they also hold its JSON to the names in README.md.

data Named is Json { id: Int }
data Listed is Json { id: Int, running_ms: Int, orphaned_narration: List<Int> }

data Preview is Json { passages: List<Times>, line_ids: List<Int> }

fn Episode.sent(self) -> SentEpisode { SentEpisode { id: @id(), title: "The mill" } }

fn ModelDraft.listed(self) -> Listed {
  orphaned_narration = @narration_of(clip => clip.ticks.is_empty())
  Listed { id: @id, running_ms: @running_ms(), orphaned_narration }
}

fn ModelDraft.report_since(self, before: ModelDraft) -> ReportedDraft {
  cut = @clips.filter(clip => not before.clips.has(clip))
  ReportedDraft {
    episode: @episode.sent(),
    draft_id: @id,
    clip_ids: cut.map(clip => clip.id),
    before_ms: before.running_ms(),
    after_ms: @running_ms(),
    orphaned_narration: @narration_of(clip => cut.has(clip) and clip.ticks.is_empty()),
    narration_to_review: @narration_of(clip => cut.has(clip) and not clip.ticks.is_empty()),
  }
}

fn expect_draft(model: ModelDraft) {
  body = producer().get("/drafts/{model.id}").body
  expect json.decode<Listed>(body) == model.listed()

  shown = json.parse(body)
  var at_ms = 0
  for at, clip in model.clips {
    (intro, slot) = (shown.at("items").item(2 * at), shown.at("items").item(2 * at + 1))
    expect intro.at("at_ms").int() == at_ms and slot.at("at_ms").int() == at_ms + narration_ms
    expect intro.at("content").at("about_clip_id").int() == clip.id
    expect intro.at("content").at("standing").text() == clip.standing()
    expect slot.at("content").at("clip_id").int() == clip.id
    expect slot.at("content").at("tape_id").int() == clip.logged.tape.id()

    var played = List<Int>()
    for piece in slot.at("content").at("pieces").decode<List<Times>>() {
      for ms in piece.start_ms..piece.end_ms by tick_ms { played.push(ms / tick_ms) }
    }

    expect played == clip.ticks
    at_ms += narration_ms + clip.ticks.size * tick_ms
  }
}

// ## The production

// Its words are "-" once they're erased.
data ModelLine { id: Int, speaker: Speaker, stretch: Stretch, words: Text }

data ModelWithdrawal { speaker: Speaker, passage: Stretch, at: Moment, drafts: List<ReportedDraft> }

data ModelRetraction {
  speaker: Speaker,
  stretch: Stretch,
  passages: List<Stretch>,
  drafts: List<ReportedDraft>,
}

// Exported audio is a copy of a draft, which no later withdrawal reaches.
data Export { audio: ModelDraft, at: Moment }
data Broadcast { export: Export, at: Moment }

// Each method does the same to the server and to the model.
type Model {
  people: List<Person>,
  lines: List<ModelLine> = [],
  batches_sent: Int = 0,
  withdrawn: List<ModelWithdrawal> = [],
  retracted: List<ModelRetraction> = [],
  drafts: List<ModelDraft> = [],
  exports: List<Export> = [],
  aired: List<Broadcast> = [],
}

fn Model.speaks(self, speaker: Speaker, tape: Tape, tick: Int) -> Bool {
  @lines.any(line => line.speaker == speaker and line.stretch.has(tape, tick))
}

// These tapes are too short for a pause that's too long.
fn Model.may_withdraw(self, speaker: Speaker, passage: Stretch) -> Bool {
  for tick in passage.ticks() {
    is_heard = Speaker.all.any(anyone => @speaks(anyone, passage.tape, tick))
    if is_heard and not @speaks(speaker, passage.tape, tick) { return false }
  }

  @speaks(speaker, passage.tape, passage.first()) and @speaks(speaker, passage.tape, passage.last())
}

fn Model.has_retracted(self, speaker: Speaker, any_of: Stretch) -> Bool {
  @retracted.any(each => each.speaker == speaker and each.stretch.meets(any_of))
}

// The lines are all on one tape.
fn Model.log(edit self, batch: [(Speaker, Stretch)]) {
  tape = batch[0].1.tape
  @batches_sent += 1
  words = "batch {@batches_sent}"
  reply = log_lines(
    tape.id(),
    batch.map(((speaker, stretch)) => {
      said(@people[Int(speaker)], stretch.start_ms(), stretch.end_ms(), words)
    }),
  )

  for (speaker, stretch) in batch {
    if @has_retracted(speaker, stretch) { continue }
    if @withdrawn.any(each => each.speaker == speaker and each.passage.meets(stretch)) {
      expect reply.status() == 409
      return
    }
  }

  expect reply.status() == 201
  ids = items_at<Named>("/tapes/{tape.id()}/lines").map(line => line.id).sorted()
  for at, (speaker, stretch) in batch {
    is_retracted = @has_retracted(speaker, stretch)
    id = ids[ids.size - batch.size + at]
    @lines.push(ModelLine { id, speaker, stretch, words: if is_retracted { "-" } else { words } })
  }

  for each in copy @retracted {
    if batch.any(((speaker, stretch)) => each.speaker == speaker and each.stretch.meets(stretch)) {
      for passage in @new_passages(each.speaker, each.stretch) { @take(each.speaker, passage) }
    }
  }
}

// A generated number picks one of the things that there are, counting back from the latest.
type Pick = Int where 0 <= it < 8
fn position(pick: Pick, count: Int) -> Int { count - 1 - pick % count }

fn Model.delete_line(edit self, pick: Pick) {
  if @lines.is_empty() { return }
  line = @lines.remove(position(pick, @lines.size))
  expect producer().delete("/lines/{line.id}").status() == 204
}

// The producer finds that a line ran on to this tick, or began there, and logs it again.
fn Model.lengthen_line(edit self, pick: Pick, tick: Tick) {
  if @lines.is_empty() { return }
  ModelLine { speaker, stretch, .. } = @lines[position(pick, @lines.size)]
  @delete_line(pick)
  @log([(speaker, on(stretch.tape, min(stretch.first(), tick), max(stretch.last(), tick)))])
}

fn Model.arrange(edit self, episode: Episode, cuts: [Stretch]) {
  clips = cuts.map(logged => ModelClip {
    id: log_clip(logged.tape.id(), logged.start_ms(), logged.end_ms()),
    logged,
    ticks: logged.ticks(),
  })

  items = clips.flat_map(clip => [narrate(narration_ms, clip.id), play(clip.id)])
  var draft = ModelDraft { id: arrange(episode.id(), items), episode, clips }
  for each in @withdrawn { draft.remove(each.passage) }
  @drafts.push(draft)
}

// The audio is mixed from a cut list, and has its date. The server only hears of it once it's
// broadcast.
fn Model.export(edit self, pick: Pick) {
  audio = @drafts[position(pick, @drafts.size)]
  @exports.push(Export { audio, at: cut_list_of(audio.id).exported_at })
}

fn Model.air_export(edit self, pick: Pick) {
  export = @exports[position(pick, @exports.size)]
  at = now()
  expect post_airing(export.audio.id, export.at, at).status() == 201
  @aired.push(Broadcast { export, at })
}

fn Model.air(edit self, pick: Pick) {
  @export(pick)
  @air_export(0)
}

// Records a broadcast whose audio was exported just before one of the withdrawals.
fn Model.air_earlier(edit self, pick: Pick, missed: Pick) {
  if @withdrawn.is_empty() { return }
  missed_at = @withdrawn[position(missed, @withdrawn.size)].at
  var draft = copy @drafts[position(pick, @drafts.size)]
  for edit clip in draft.clips { clip.ticks = clip.logged.ticks() }
  for each in @withdrawn.filter(each => each.at < missed_at) { draft.remove(each.passage) }

  @exports.push(Export { audio: draft, at: missed_at - 100ms })
  @air_export(0)
}

// Generated passages are often refused, and a whole line never is.
fn Model.withdraw_line(edit self, pick: Pick) {
  if @lines.is_empty() { return }
  line = @lines[position(pick, @lines.size)]
  @withdraw(line.speaker, line.stretch)
}

fn Model.withdraw(edit self, speaker: Speaker, passage: Stretch) {
  reply = @people[Int(speaker)].withdraw(passage.tape.id(), passage.start_ms(), passage.end_ms())
  earlier = @withdrawn.find_where(each => each.speaker == speaker and passage.is_in(each.passage))
  if earlier is some(same) {
    expect reply.status() == 200 and reply.int_at("id") == same + 1
    return
  }

  if not @may_withdraw(speaker, passage) {
    expect reply.status() == 403
    return
  }

  expect reply.status() == 200 and reply.int_at("id") == @withdrawn.size + 1
  @take(speaker, passage)
}

// The server has already done this.
fn Model.take(edit self, speaker: Speaker, passage: Stretch, retraction_id: Int? = none) {
  for edit line in @lines {
    if line.speaker == speaker and line.stretch.meets(passage) { line.words = "-" }
  }

  before = copy @drafts
  for edit draft in @drafts { draft.remove(passage) }

  listed = items_at<SentWithdrawal>("/withdrawals").reversed()[@withdrawn.size]
  expect listed.speaker_id == @people[Int(speaker)].id and listed.tape_id == passage.tape.id()
  expect listed.span == passage.times() and listed.retraction_id == retraction_id

  drafts = @reports_since(before)
  @withdrawn.push(ModelWithdrawal { speaker, passage, at: listed.withdrawn_at, drafts })
  @expect_reports("/withdrawals/{@withdrawn.size}", [passage], drafts)
}

fn Model.reports_since(self, before: [ModelDraft]) -> List<ReportedDraft> {
  var reports = List<ReportedDraft>()
  for at, draft in @drafts {
    if draft != before[at] { reports.push(draft.report_since(before[at])) }
  }

  reports
}

// This tries every passage in the stretch.
fn Model.new_passages(self, speaker: Speaker, stretch: Stretch) -> List<Stretch> {
  own = stretch.ticks()
    .flat_map(
      first => stretch.ticks()
        .filter(last => first <= last)
        .map(last => on(stretch.tape, first, last))
    )
    .filter(passage => @may_withdraw(speaker, passage))
  own.filter(passage => {
    own.all(other => other == passage or not passage.is_in(other))
      and not @withdrawn.any(each => each.speaker == speaker and passage.is_in(each.passage))
  })
}

// Each retraction is previewed first.
fn Model.retract(edit self, speaker: Speaker, stretch: Stretch) {
  person = @people[Int(speaker)]
  previewed = person.preview(stretch.tape.id(), stretch.start_ms(), stretch.end_ms())
  reply = person.retract(stretch.tape.id(), stretch.start_ms(), stretch.end_ms())
  earlier = @retracted.find_where(each => each.speaker == speaker and stretch.is_in(each.stretch))
  if earlier is some(same) {
    expect reply.status() == 200 and reply.int_at("id") == same + 1
    expect json.decode<Preview>(previewed.body) == Preview { passages: [], line_ids: [] }
    return
  }

  lines = @lines.filter(line => line.speaker == speaker and line.stretch.meets(stretch))
  if lines.is_empty() {
    expect reply.status() == 403 and previewed.status() == 403
    expect reply.text_at("error") == nothing_logged and previewed.body == reply.body
    return
  }

  passages = @new_passages(speaker, stretch)
  losing_words = lines.filter(line => line.words != "-").sorted_by(line => line.stretch.first())
  expect json.decode<Preview>(previewed.body) == Preview {
    passages: passages.map(passage => passage.times()),
    line_ids: losing_words.map(line => line.id),
  }

  id = @retracted.size + 1
  expect reply.int_at("id") == id and reply.int_at("passage_count") == passages.size
  before = copy @drafts
  for passage in passages { @take(speaker, passage, id) }
  @retracted.push(ModelRetraction { speaker, stretch, passages, drafts: @reports_since(before) })
}

fn Model.expect_reports(self, path: Str, passages: [Stretch], drafts: [ReportedDraft]) {
  var heard = List<ReportedAiring>()
  for at, broadcast in @aired {
    audio = broadcast.export.audio
    clip_ids = audio.clips_playing(passages)
    if clip_ids.is_empty() { continue }
    heard.push(ReportedAiring {
      episode: audio.episode.sent(),
      draft_id: audio.id,
      airing_id: at + 1,
      exported_at: broadcast.export.at,
      aired_at: broadcast.at,
      clip_ids,
    })
  }

  expect reported_drafts(path).reversed() == drafts
  expect reported_airings(path).reversed() == heard
}

fn Model.words(self, is_chosen: fn(ModelLine) -> Bool) -> List<Text> {
  @lines.filter(is_chosen)
    .sorted_by(line => (line.stretch.tape.id(), line.stretch.first()))
    .map(line => copy line.words)
}

const handle_ticks = 3

// Returns how many ticks there are to use beyond this one, going back (-1) or on (1). A tape's end
// is too far off to matter here.
fn Model.handle(self, tape: Tape, tick: Int, direction: Int) -> Int {
  for taken in 0..handle_ticks {
    next = tick + direction * (taken + 1)
    if next < 0 or @withdrawn.any(each => each.passage.has(tape, next)) { return taken }
  }

  handle_ticks
}

fn Model.expect_cut_list(self, draft: ModelDraft) {
  var cuts = List<SentCut>(), at_ms = 0
  for at, clip in draft.clips {
    at_ms += narration_ms
    tape = clip.logged.tape
    firsts = clip.ticks.filter(tick => not clip.ticks.has(tick - 1))
    lasts = clip.ticks.filter(tick => not clip.ticks.has(tick + 1))
    for n, first in firsts {
      span = on(tape, first, lasts[n]).times()
      pull = Times {
        start_ms: span.start_ms - @handle(tape, first, -1) * tick_ms,
        end_ms: span.end_ms + @handle(tape, lasts[n], 1) * tick_ms,
      }

      item = 2 * at + 1
      cuts.push(SentCut { item, clip_id: clip.id, tape_id: tape.id(), at_ms, span, pull })
      at_ms += span.end_ms - span.start_ms
    }
  }

  sent = cut_list_of(draft.id, "?handle_ms={handle_ticks * tick_ms}")
  expect sent.running_ms == draft.running_ms() and sent.cuts == cuts
}

fn Model.expect_transcripts_and_drafts(self) {
  for tape in Tape.all {
    expect words_at(producer(), "/tapes/{tape.id()}/lines")
      == @words(line => line.stretch.tape == tape)
  }

  for draft in @drafts {
    expect_draft(draft)
    @expect_cut_list(draft)
  }
}

// This doesn't go by passages, so it would catch a rule for them that the model shares with the
// server.
fn Model.expect_nothing_retracted_is_left(self) {
  for line in @lines {
    for tick in line.stretch.ticks() {
      spoken = on(line.stretch.tape, tick, tick)
      if @has_retracted(line.speaker, spoken) {
        expect line.words == "-" and @drafts.all(draft => draft.clips_playing([spoken]).is_empty())
      }
    }
  }
}

// Nothing that has happened since a withdrawal or a retraction may have changed its report of
// drafts.
fn Model.expect_lists(self) {
  expect items_at<SentWithdrawal>("/withdrawals").size == @withdrawn.size
  for at, each in @withdrawn {
    @expect_reports("/withdrawals/{at + 1}", [each.passage], each.drafts)
  }

  for at, each in @retracted {
    @expect_reports("/retractions/{at + 1}", each.passages, each.drafts)
  }

  for speaker in Speaker.all {
    expect words_at(@people[Int(speaker)].client, "/my/lines")
      == @words(line => line.speaker == speaker)
  }

  for episode in Episode.all {
    expect items_at<Listed>("/episodes/{episode.id()}/drafts").reversed()
      == @drafts.filter(draft => draft.episode == episode).map(draft => draft.listed())
  }
}

// ## The comparison

type Cut = Stretch where it.from != it.to

type Action =
  | log(Speaker, Stretch)
  | log_two(Speaker, Stretch, Speaker, Stretch)
  | delete_line(Pick)
  | lengthen_line(Pick, Tick)
  | arrange(Episode, Cut, Cut)
  | export(Pick)
  | air_export(Pick)
  | air(Pick)
  | air_earlier(Pick, Pick)
  | withdraw(Speaker, Stretch)
  | withdraw_line(Pick)
  | retract(Speaker, Stretch)
  | crash

type Actions = List<Action> where it.size <= 20

// At the mill, Ann and Bo talk over each other at ticks 8 and 9. Ann pauses at tick 4, and tick 15
// is silent. At the dock, Bo speaks first.
const transcript: List<(Speaker, Stretch)> = [
  (:ann, on(:mill, 0, 3)),
  (:ann, on(:mill, 5, 9)),
  (:bo, on(:mill, 8, 14)),
  (:bo, on(:dock, 0, 6)),
  (:ann, on(:dock, 7, 15)),
]

fn compare(actions: [Action]) {
  with_server(() => {
    var model = Model { people: Speaker.all.map(speaker => add_person(speaker.name)) }
    for tape in Tape.all { expect add_tape() == tape.id() }
    for episode in Episode.all { expect add_episode() == episode.id() }
    for (speaker, stretch) in transcript { model.log([(speaker, stretch)]) }

    for action in actions {
      move_clock(2m)  // so that each withdrawal is surely over before the next step
      match action {
        :arrange(episode, one, other) => model.arrange(episode, [one, other])
        :export(pick) => model.export(pick)
        :air_export(pick) => model.air_export(pick)
        :air(pick) => model.air(pick)
        :air_earlier(pick, missed) => model.air_earlier(pick, missed)
        :log(speaker, stretch) => model.log([(speaker, stretch)])
        :log_two(speaker, stretch, next, more) => {
          model.log([(speaker, stretch), (next, Stretch { ..more, tape: stretch.tape })])
        }
        :delete_line(pick) => model.delete_line(pick)
        :lengthen_line(pick, tick) => model.lengthen_line(pick, tick)
        :withdraw_line(pick) => model.withdraw_line(pick)
        :withdraw(speaker, passage) => model.withdraw(speaker, passage)
        :retract(speaker, stretch) => model.retract(speaker, stretch)
        :crash => {
          kill()
          start([])
        }
      }

      model.expect_transcripts_and_drafts()
      model.expect_nothing_retracted_is_left()
    }

    model.expect_lists()
  })
}

// Generated actions seldom begin with drafts on air, so every run is given two.
const opening: List<Action> = [
  :arrange(:pilot, on(:mill, 0, 15), on(:mill, 6, 9)),
  :air(0),
  :arrange(:finale, on(:dock, 0, 9), on(:mill, 0, 9)),
  :air(0),
]

test "the server agrees with a plain model" (actions: Actions) {
  set_time_limit(5m)
  compare(opening + actions)
}

// The mill is left with lines at its end alone, so most that follow there are over a retraction.
const half_logged: List<Action> = [
  :delete_line(4),
  :delete_line(3),
  :delete_line(2),
  :log(:ann, on(:mill, 12, 13)),
  :log(:bo, on(:mill, 14, 15)),
  :retract(:ann, on(:mill, 4, 12)),
  :retract(:bo, on(:mill, 2, 15)),
  :retract(:ann, on(:mill, 1, 15)),
]

test "the server agrees with the model on a tape that was retracted half logged" (
  actions: Actions,
) {
  set_time_limit(5m)
  compare(opening + half_logged + actions)
}

test "the server agrees with the model on a withdrawn line that's corrected near a retraction" (
  line: Pick,
  from: Tick,
  to: Tick,
  reaches: Tick,
) {
  set_time_limit(5m)
  (speaker, logged) = transcript[position(line, transcript.size)]
  compare(
    opening + [
      :withdraw_line(line),
      :retract(speaker, on(logged.tape, from, to)),
      :lengthen_line(line, reaches),
    ]
  )
}

test "the model agrees on late lines, and on broadcasts from just before them" {
  compare(
    opening + half_logged + [
      :log_two(:ann, on(:mill, 3, 5), :bo, on(:mill, 7, 8)),
      :air_earlier(0, 0),
      :log(:ann, on(:mill, 0, 1)),
      :air(0),
      :log_two(:ann, on(:mill, 10, 10), :bo, on(:mill, 0, 0)),
      :log(:ann, on(:mill, 11, 11)),  // That pause has gone already.
      :retract(:ann, on(:mill, 0, 15)),
      :retract(:ann, on(:mill, 5, 6)),
    ]
  )
}

test "a passage that's already withdrawn isn't refused for ending in a pause" {
  compare([:withdraw(:ann, on(:mill, 0, 5)), :withdraw(:ann, on(:mill, 0, 4))])
}

test "the model agrees on narration that's shortened, and then orphaned, on each tape" {
  compare(
    opening + [
      :withdraw(:bo, on(:mill, 9, 12)),
      :arrange(:finale, on(:dock, 4, 7), on(:dock, 7, 12)),  // It has nothing from the mill.
      :withdraw(:bo, on(:dock, 1, 6)),
      :air(0),
      :withdraw(:ann, on(:mill, 7, 7)),
      :withdraw(:ann, on(:dock, 8, 8)),
    ]
  )
}

test "the model agrees on lines that are logged and deleted after a withdrawal" {
  compare(
    opening + [
      :withdraw(:ann, on(:mill, 2, 6)),
      :log(:ann, on(:mill, 6, 7)),  // This is refused, but not on another tape, or for Bo.
      :log(:ann, on(:dock, 6, 7)),
      :log(:bo, on(:mill, 4, 4)),
      :log(:ann, on(:mill, 7, 9)),
      :withdraw(:ann, on(:mill, 0, 5)),  // Bo now has the pause to himself.
      :withdraw(:bo, on(:mill, 4, 4)),
      :delete_line(6),  // Her erased line goes, and its passage stays withdrawn.
      :log(:ann, on(:mill, 5, 5)),
      :withdraw_line(0),
      :delete_line(5),  // Bo's long line goes, so it's no longer his to withdraw.
      :withdraw(:bo, on(:mill, 10, 14)),
    ]
  )
}

test "the model agrees on broadcasts that are recorded late, between withdrawals" {
  compare(
    opening + [
      :withdraw(:ann, on(:mill, 1, 3)),
      :withdraw(:bo, on(:dock, 0, 2)),
      :withdraw(:ann, on(:mill, 0, 0)),  // This fragment only went out before the first.
      :arrange(:pilot, on(:dock, 0, 5), on(:mill, 0, 5)),
      :air_earlier(0, 0),
      :air_earlier(0, 1),
      :air_earlier(1, 2),
      :withdraw(:bo, on(:dock, 2, 4)),
    ]
  )
}

test "the model agrees on exports that go out after later withdrawals, and are repeated" {
  compare(
    opening + [
      :withdraw(:ann, on(:mill, 1, 3)),
      :export(0),
      :withdraw(:ann, on(:mill, 0, 0)),  // The export had already lost this fragment.
      :withdraw(:bo, on(:dock, 0, 2)),
      :export(0),
      :air_export(1),
      :withdraw(:bo, on(:dock, 2, 4)),
      :air_export(0),
      :air_export(1),
    ]
  )
}

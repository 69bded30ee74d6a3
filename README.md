# Interview Tape Permissions

This is an HTTP service, on Postgres, for a radio producer who promises interviewees that they can
take back what they said. She logs tapes, timed lines and clips, and arranges the clips with her
narration into drafts of an episode. No audio is stored. When a speaker takes something back, the
service erases its words and cuts every clip and draft around it. Any fragment that's left with under
a second is dropped. The editor then sees the new running times, and which broadcasts had those words.

- A **passage** is a part of a tape that's one speaker's own. It begins and ends in their lines. It
  may have their pauses of up to 10 s, and anyone who talks over them, but nothing that someone else
  says alone. A speaker *withdraws* a passage.
- A **stretch** is any part of a tape, whoever speaks in it, such as a topic or a whole interview. A
  speaker *retracts* a stretch, which withdraws each of their passages in it.
- A **piece** is an unbroken part of a clip that still plays once the withdrawn passages are cut out.
- Narration may be about one of its draft's clips. It's **orphaned** when that clip has no piece left.

## Running it

You need Stet, Postgres 14 or later, curl, jq and openssl. Run `stet build`, which writes tmp/main,
and then paste this into sh or bash in the project's folder. It starts the server in the background
on a throwaway database, so leave DATABASE_URL unset.

```sh
export ADMIN_TOKEN=$(openssl rand -hex 16)  # This is the first producer's token.
DATA=$(mktemp -d) kit/bin/with-database tmp/main > server.log 2>&1 &
curl -s -o /dev/null --retry 60 --retry-delay 1 --retry-connrefused 127.0.0.1:8080/healthz
as() { token=$1 route=$2; shift 2; curl -sS -H "Authorization: Bearer $token" "127.0.0.1:8080$route" "$@"; echo; }

# The producer logs an interview with Ann, arranges a draft and records its broadcast.
as $ADMIN_TOKEN /accounts --json '{"name": "Ann", "role": "speaker"}'
ANN=$(as $ADMIN_TOKEN /accounts/2/token -X POST | jq -r .token)
as $ADMIN_TOKEN /tapes --json '{"title": "At the mill", "length_ms": 60000}'
as $ADMIN_TOKEN /tapes/1/lines --json '{"lines": [
  {"speaker_id": 2, "span": {"start_ms": 10000, "end_ms": 14000}, "words": "I never liked him."}]}'
as $ADMIN_TOKEN /tapes/1/clips --json '{"span": {"start_ms": 0, "end_ms": 30000}}'
as $ADMIN_TOKEN /tapes/1/clips --json '{"span": {"start_ms": 9500, "end_ms": 14000}}'
as $ADMIN_TOKEN /episodes --json '{"title": "The mill"}'
as $ADMIN_TOKEN /episodes/1/drafts --json '{"items": [
  {"type": "clip", "clip_id": 1},
  {"type": "narration", "script": "Of the owner, she said:", "length_ms": 2000, "about_clip_id": 2},
  {"type": "clip", "clip_id": 2}]}'
as $ADMIN_TOKEN /drafts/1/airings --json '{
  "exported_at": "2026-12-01T09:00:00Z", "aired_at": "2026-12-04T18:00:00Z"}'

# Ann takes back what she said.
as $ANN /my/withdrawals --json '{"tape_id": 1, "span": {"start_ms": 10000, "end_ms": 14000}}'
as $ANN /my/lines                       # Her words are null.
as $ADMIN_TOKEN /drafts/1               # Clip 1 is in two pieces, and clip 2 has none.
as $ADMIN_TOKEN /withdrawals/1/drafts   # It went from 36500 ms to 28000, and item 1 is orphaned.
as $ADMIN_TOKEN /withdrawals/1/airings  # The passage was broadcast.

kill $!  # This stops the server.
```

To keep your data, run tmp/main with DATABASE_URL set to a Postgres URL, and ADMIN_TOKEN to a secret
of at least 16 bytes. It makes its own tables, and listens on 127.0.0.1:8080 unless HOST or PORT says
otherwise.

## Routes

An account is a `speaker`, an `editor` or a `producer`. Anyone who's signed in has the `/my` routes,
editors can read the rest, and producers can also change it. An airing is the record of a
broadcast. A `span` is `{start_ms, end_ms}` on a tape, and doesn't include its end.

| Route | What it's for |
|-|-|
| `GET /my/lines` | The caller's own lines |
| `POST`, `GET /my/withdrawals` | Withdraw `{tape_id, span}`, or list what the caller has withdrawn |
| `POST`, `GET /my/retractions` | Retract all of the caller's words in `{tape_id, span}`, or list their retractions |
| `POST /my/retractions/preview` | What retracting that would newly take: `passages` and `line_ids`. It stores nothing |
| `POST`, `GET /accounts` | `{name, role}` |
| `POST /accounts/:id/token` | A new token, which ends the last one that this route gave |
| `POST`, `GET /tapes` | `{title, length_ms}` |
| `POST`, `GET /tapes/:id/lines` | `{lines: [{speaker_id, span, words}]}` |
| `DELETE /lines/:id` | Remove a line that was logged wrongly |
| `POST`, `GET /tapes/:id/clips` | `{span}` |
| `GET /clips/:id`, `GET /clips/:id/lines` | A clip's surviving pieces, and the lines that it was logged over |
| `POST`, `GET /episodes` | `{title}` |
| `POST`, `GET /episodes/:id/drafts` | Save an edit as a new draft, or list every edit's running time |
| `GET /drafts/:id` | The running order. Narration is `intact`, `clip_shortened` or `orphaned` |
| `GET /drafts/:id/cuts` | The cut list: each piece that the draft plays, and the tape to copy for it. It takes `?handle_ms=` |
| `POST /drafts/:id/airings`, `GET /airings` | `{exported_at, aired_at}`: when the audio was taken from the draft, and when it went out. Both are required |
| `GET /withdrawals` | Everyone's withdrawals, newest first |
| `GET /withdrawals/:id/drafts` | Each draft that it shortened: `before_ms`, `after_ms`, `orphaned_narration` and `narration_to_review` |
| `GET /withdrawals/:id/airings` | Each broadcast whose audio was exported with some of the passage in it, and its two times |
| `GET /retractions` | Everyone's retractions, newest first |
| `GET /retractions/:id/drafts`, `GET /retractions/:id/airings` | The same two reports, with all of a retraction's passages as one withdrawal |
| `GET /healthz` | Whether the server is up. It needs no token |

A list has `items`, and `next` if there are more, and takes `?limit=` and `?after=NEXT`. A failure has
an `error`, and often a `code`. A write may be retried safely under an `Idempotency-Key` header.

### Taking words back, as a speaker

**Withdrawing and retracting can't be undone.** So those two routes and the preview refuse any query
parameter, such as `?preview=true`, with 400. Other routes ignore a parameter that they don't know.

A withdrawal is refused unless all of its span is one passage of yours. A retraction's span may
include other people's lines, and run past the tape's end, so 0 to 86400000 takes a whole interview.
Each of your passages in it becomes a withdrawal with a `retraction_id`. The reply is
`{id, tape_id, speaker_id, span, withdrawn_at, passage_count}`.

### Logging lines, as a producer

**Give each batch of lines an idempotency key of its own.** A different batch under a key that you've
used gets 409 `already_done`, and isn't saved, even if it's for another tape.

To correct a line, delete it and log it again. **A withdrawn line that's logged again at another time
comes back.** A withdrawal stays where it is on the tape, so outside what its speaker has withdrawn or
retracted, the line has its words and plays. Nothing warns you of that.

A line that's logged in a stretch that its speaker has retracted is stored without its words, and
withdrawn with its batch, even if it overlaps what they've already withdrawn. That withdrawal has no
`retraction_id`, and is only in its own reports. It takes their pauses of up to 10 s for good, so
**log everyone who speaks there in the same batch.**

### Mixing and airing a draft, as a producer

A cut list is `{draft_id, exported_at, running_ms, cuts}`, unpaged. Each piece has a cut, in playing
order, which is `{item, clip_id, tape_id, at_ms, span, pull}`. `item` is its clip's position in the
draft, `at_ms` is when it begins in the episode, and `span` is the piece. `pull` is the tape to copy:
the piece, with a handle at each end to fade over. `handle_ms` is from 0 to 10000, and 2000 if it's
left out. A handle is only shorter where it meets its tape's start or end, or a withdrawn passage.
Pulls may overlap, and reach outside their clips. A cut list isn't stored, and reports don't count
handles, so **ask for a new one after any withdrawal from the draft's tapes.**

A cut list's `exported_at` is when it was read, by the same clock as `withdrawn_at`. **Give that time
as the `exported_at` of any airing that's mixed from the list,** or the earliest if you used several.
A later time, such as when you exported the mix, can hide the broadcast from the report of a passage
that was withdrawn in between. The service can't know which list you used.

### Reading reports, as an editor

Each withdrawal and each retraction has a report of drafts and a report of airings. Narration is
named by its position in the draft's `items`, from 0.

A broadcast is also reported for the withdrawals of the minute before its `exported_at`, which may
not have been saved yet. An airing that was recorded before `exported_at` was required has no such
time. It's reported for the withdrawals that it was then taken to have missed, by its `aired_at`.

### Shutting an account

To shut an account, give it a new token and pass that to nobody. **That doesn't end ADMIN_TOKEN,**
which signs in as account 1 until the operator changes it. Nor does changing ADMIN_TOKEN end a token
that was handed out for account 1.

## How sure it is

Clips and drafts are stored as they were logged, and are cut each time that they're read. So there's
no copy that a withdrawal could miss. `stet prove` checks the proofs, and `stet test --scripts` runs
the tests.

**The proofs have limits.** They cover calls that return, and take the rows that the database gives
as true. They don't see what a SQL statement reads or writes, whose token a request has, a request
that's refused for its query or its body, or how a reply becomes JSON. What someone "says" below
means their lines that are logged at the time, so speech that isn't logged yet counts as silence.

**Cutting is proved** to keep these rules, for any clips and withdrawals that it's given:
- No piece of a clip or a draft has a millisecond of a withdrawn passage, or lasts under a second.
- Any unbroken second of a clip that nobody withdrew is kept, and undivided.
- A draft's items keep their order, and so do a clip's pieces.
- A draft's length is exactly the sum of its pieces and narration, and each item starts as the last ends.
- Narration keeps its `about_clip_id`. It's `orphaned` if no usable piece of that clip is left,
  `intact` if none of it was withdrawn, and otherwise `clip_shortened`.

**The routes that show clips or a draft are proved** to keep these:
- They look up the withdrawals from every tape in the reply, and no piece overlaps one of those.
  Lists of drafts and reports read a draft with the same function, so they also look up all its tapes.
- The draft's length is the sum of what's in the reply.

**A cut list is proved** to keep these, given the draft's items as they were loaded:
- It has one cut for each piece that the draft plays, in order, and no other. `running_ms` and each
  `at_ms` are the draft's own, whatever `handle_ms` is.
- No pull has a millisecond of a withdrawn passage.
- Every pull has all of its piece, stays on its tape, and has at most `handle_ms` more at each end.
  That a piece is itself on its tape is checked when its clip is logged, and again on every call.
- Neither handle could be longer without breaking one of those rules.

**A draft's entry in a report is proved** to keep these, given which withdrawals came earlier:
- If the draft's length changed, an entry is worked out, with the lengths before and after.
- It names just the clips that lost something.
- It names as orphaned just the narration that was newly orphaned, and for review, just the narration
  whose clip was shortened. A draft is refused if its narration is about a clip that it lacks.

**A broadcast's entry in a report is proved** to keep these, given which withdrawals came before its
export:
- It names just the clips that played some of a passage.
- Counting a doubtful withdrawal as later than the export never leaves a clip out.

**Withdrawing is proved** to keep these:
- A passage is a speaker's own exactly when it begins and ends in their lines, has no millisecond
  that someone else says alone, and has no gap of over 10 s between their lines.
- Only a speaker's own passages are sent to be saved, whether by a withdrawal, a retraction or a line
  that's logged over a retraction. Nothing else adds a withdrawal.
- A speaker's own passage is always sent to be saved, unless they've withdrawn it already, they've
  made 1,000 withdrawals from that tape or the database fails. That limit never stops a whole line.

**Retracting is proved** to keep these:
- A stretch with a line of the speaker's is always sent to be saved, unless it's inside an earlier
  retraction of theirs, they've made 100 on that tape or the database fails.
- Every millisecond that they say in the stretch is in a passage that's sent with it, or in an
  earlier withdrawal of theirs.
- The passages that are worked out are the longest in the stretch that are their own, less any that's
  inside an earlier withdrawal. That just those are saved, with their pauses and in tape order, is
  only tested.
- When lines are logged over retractions, the passages that are worked out stay inside those
  retractions, and have all that their speakers say there and haven't yet withdrawn. Finding the
  retractions, taking the oldest first and then saving the passages are only tested.

**The database checks** at every commit that no withdrawal or retraction is ever changed or
deleted, and none of a speaker's lines has words if it overlaps a passage that they've withdrawn or
a stretch that they've retracted. No airing's `exported_at` is later than its `aired_at`. That is a
constraint of its table, and src/rules_in_force.stet has the other rules.

**The rest is only tested:**
- The SQL, the JSON, and the lengths in a list of drafts.
- That a route cuts the right clip or draft, with all of its items and in their order. The claims
  about routes, even for a cut list, would also hold if some items were never loaded.
- Which values of `handle_ms` are accepted, and its default.
- Which drafts and airings a report lists, and which withdrawals count as earlier for each. That
  includes the use of `exported_at`, and an export that's made while a withdrawal is being saved.
- That an airing with a cut list's `exported_at` is reported for whatever then takes from its pieces.
- Which times an airing is refused for, and that airings with no `exported_at` are reported as they
  were before it was required.
- That withdrawn words are in no table, nor in Postgres's statistics, and that words logged over a
  retraction never reach the database.
- That a retraction, or a batch and its withdrawals, is saved whole or not at all, even in a race.
- What a preview lists, which retraction a repeat returns, and when a retraction or a late line is
  refused.
- That a speaker's requests store nothing but their withdrawals and retractions.
- That a withdrawal or a retraction with a query parameter is refused, and changes nothing.
- Who may use each route, and read each line.
- That a speaker's replies and refusals are the same, byte for byte, whatever words someone else
  said. How long a reply takes isn't compared. The compiler does check that only two functions of
  src/access.stet use the opt-out for reading other people's rows.

The tests compare the server with a plain model of two tapes and two episodes, in which lines come
and go, speakers retract, and exported audio goes out long after. They also try each route as each
kind of caller, and inject crashes and races. test/full_size.py runs two real servers with a
day-long tape, and drafts of 500 clips from one tape or from 500. test/many_withdrawals.py reads
full drafts and their cut lists under as many as 500,000 withdrawals, which it adds with psql.
test/full_retractions.py retracts tapes of 20,000 lines. test/report_pages.py times each page of the
reports in an archive of 4,000 drafts, which it adds with psql. slow/large_archive.py builds such an
archive through the API, and is run by hand. test/readme_example.py runs the example above.

## Size

A tape lasts up to a day and has up to 20,000 lines, sent up to 1,000 at a time. A draft has up to 500
items, and lasts up to a day before it's cut. A batch of lines or a draft is up to 2 MB. A line or a
script has up to 5,000 characters, and a name or a title 200.

Reading a draft reads every withdrawal from its tapes, and a request that runs out of memory gets
507. With 500,000 of those withdrawals, a draft, its cut list and its reports can all be read. With
750,000, the draft can still be read, but a report of drafts that has it can get 507. With 1,000,000,
as when retractions made that many, the draft itself can get 507.

A request has 30 s. A draft with 500,000 withdrawals takes under a second, but a page of 20 such
drafts can take 14 s, so ask for a smaller page if one fails. A report also reads each earlier draft
or airing that had already lost the passage, however small the page.

The largest retraction, of about 20,000 passages, takes about 3 s, and other withdrawals wait for it.
Now and then one of those gets 503, and has to be sent again. A full batch of lines can take 4 s if
their speaker has 18,000 withdrawals from the tape.

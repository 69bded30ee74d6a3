# Reviews

## 2027-01-07, at f8dfc1c

**No bug found.**

### What was tried
All of it ran against two copies of the built server on one Postgres.
- 300 random histories of 50 steps, against a model written for this review, with times on and 1 ms
  either side of each limit. They had crosstalk, deleted and late lines, previews, retractions,
  12,000 cut lists, and every report, a page at a time. Their exports were all before any withdrawal.
- Each route that needs a token, with none, a wrong one, a speaker's and an editor's. A replaced
  token, and repeated or reused idempotency keys.
- Odd values of `handle_ms`, ids and cursors. Dates from the year 0 to 9999. Words with NULs, quotes,
  half a surrogate pair or 5,000 emoji. The test's words never reached the server's log.
- 40 speakers withdrawing at once, one retraction sent 16 times at once, and large retractions while
  others log or withdraw. Killing a server during a retraction, and dropping its connections to
  the database.
- Tapes of 20,000 lines: all at one time, all of 5,000 characters, and nearly all logged after a
  retraction. Retracting 20 full tapes, with fresh and stale statistics. None took over 2 s alone.

### For the owner to decide
Each of these was seen, and follows from a rule or a limit in NOTES.md or README.md, but could hurt
someone. The worst are first.

1. **A mix from an old cut list can go unreported.** The producer gets a cut list with the pull
   18000–32000. Ann then withdraws 22000–25000. Over a minute later the producer records an airing,
   with that moment as `exported_at`, as she would if she'd just exported the mix from her audio
   editor. Ann's withdrawal reports no airing. Should `exported_at` be when the cut list was read,
   and should the list give that time? Today it has none.
2. **A passage that was only in a handle is never reported.** A clip of 20000–30000 has that same
   pull, and has aired. Bo then withdraws 30500–31500. Both reports are empty, so nobody is told
   that the mix has his words, or that the cut list has changed. This is NOTES.md's second question.
3. **A retraction's reports leave out lines that are logged later.** Ann retracted a whole tape when
   one of her 10,000 lines was logged. Once the rest were, the draft had lost 40,000,000 ms, but her
   retraction's report still said 4,000. The rest is spread over 9,999 withdrawals that don't name
   it. Likewise, its report of airings stays empty when only a late line's passage was broadcast.
   The ticket asked for this. Should the editor have one report of all that a retraction has taken?
4. **Logging one speaker at a time can cost another their audio for good.** Ann has a line at 0–4000,
   and retracts the tape. The producer logs Ann at 12000–16000, and in the next batch Bo at
   5000–11000. Both get 201, but his speech was taken for her pause, and a clip of it has no pieces.
   Should a late line take the pauses around it?
5. **Correcting a line's time brings back what was withdrawn.** Ann's line is wrongly logged at
   10000–14000, and she withdraws it. The producer deletes it, and logs it at 20000–24000. That gets
   201, the words are stored, and a clip plays all of it. Should deleting an erased line warn her?
6. **Audio can still be played when its speaker would think that it's gone.** After Ann retracts a
   whole tape, a cut list still pulls its unlogged parts, with no warning. If she withdraws 1 ms of
   a 10 s line, its words are all erased, but the other 9,999 ms still play. Should a draft or a cut
   list mark such pieces?
7. **A report can fail before its draft does.** With 1,000,000 withdrawals from a draft's 500 tapes,
   nearly all added with psql, the draft and its cut list took 0.5 s, but a report of drafts got 507,
   even with `limit=1`. With 1,500,000, so did the draft. That's two or three speakers using all of
   their quota on every tape, so it would take abuse, but it can't be undone. Is that acceptable?

## 2027-01-07, second review, at c6e513e

**One bug found.**

### Bug: in a large archive, the last page of a retraction's report of drafts times out
**Input.** On an empty database (Postgres 15), through the API alone:
1. Add 300 episodes. For each, add 5 tapes with 30 clips of 10 s apiece, and then 10 drafts, each of
   100 of those clips, picked at random.
2. Add a tape of 72 minutes. Its 1,000 lines begin 4320 ms apart from 0, last 4000 ms, and are Ann's
   and Bo's in turn. Divide it into 500 clips of 8640 ms.
3. Add an episode with 500 drafts, each of which plays those 500 clips in a random order.
4. Ann retracts all of that tape. Wait 80 s, for Postgres to update its statistics.
5. Read `GET /retractions/1/drafts`, following `next` to the end.

**The right answer** is 25 pages of 20 drafts, since the editor is to be shown every new running
time (SPEC.md, and rule 7 in NOTES.md). Each takes little work: `GET /withdrawals/1/drafts` lists the
same 500 drafts at about 0.1 s a page or less, even the last. README.md's limits under "Size" don't
apply, since there are just 500 withdrawals, and no draft had already lost a passage.

**What it did.** The first 24 pages took about 0.1 s or less. The last got 504 after 30 s, on an idle
machine, in both databases that were built this way. Retries and a restart got 504 too, and so did
`plan_cache_mode = force_custom_plan`, which the server's log suggests. So did README.md's advice to
ask for a smaller page: with `limit=1`, the oldest affected draft still couldn't be read.

With 300 drafts in step 3, the last page took 22 to 25 s. It depends on the archive's shape, and
many others of a like size answered at once. With 40 drafts or fewer, no page took over 2 s. It
wasn't seen in a single withdrawal's report, or in a report of airings.

### What else was tried
- 200 histories in which 16 calls raced: withdrawals, retractions, late lines, deletions and new
  drafts. The stored words and the reports were then checked against a model written for this review.
- 2,394 airings in four time zones, each exported 60 s after one of those withdrawals, or 1 µs either
  side. None was left out of a report. Where racing withdrawals were saved out of time order, a few
  reports also named a broadcast or a clip that was just outside the minute, which is the safe side.
- Up to 20 full batches at once, on one tape and on many, over retractions, and past the limit of
  20,000 lines. One speaker retracting 40 tapes, 20 at a time.
- An archive of 1,500 tapes, 1,500,000 lines and 3,000 drafts, with one clip in every draft, and a host
  who retracts 400 tapes. A page of 100 day-long clips, each in 10,000 pieces.
- Upgrading a database from 802ac3f by way of 0e34540, with all three builds running. The old ones
  couldn't log words over a retraction. A dump had no withdrawn words, and gave the same replies once
  it was restored.
- Repeated and misspelled JSON fields, odd numbers, paths and methods, leap seconds, and one
  idempotency key on different tapes, from different producers and after a refusal.

### For the owner to decide
Each was seen. They're numbered on from the first review's, and the worst are first.

8. **A speaker can't retract an interview until a line of theirs is logged.** Ann retracts a tape
   that has no lines yet, and gets 403, "None of your words are in that stretch." Nothing is kept.
   Her line is then logged with its words, and a clip plays it. The ticket asked for that refusal,
   but she could take it to mean that there's nothing to take back. Should the request stand?
9. **A refused correction leaves retracted speech playing.** Ann's line is logged at 10000–14000, and
   she retracts the tape. The producer finds that it ran to 18000, deletes it and logs it again. That
   gets 409, "A line is in a passage that its speaker has withdrawn", yet 14000–18000 still plays. So
   do Ann's other lines in that batch, and the reply doesn't say which line was at fault. Should a
   line inside a retraction always be accepted, and withdrawn?
10. **A batch that was never saved can get `already_done`.** That's the code of the 409 when a
    producer reuses an idempotency key for different lines, even on another tape. It's the same reply
    as for a true repeat, where the route for clips says `key_reused`. An importer that takes it for
    success loses those lines, so their speaker can't withdraw them. Should README.md warn of that?
11. **A mistaken preview retracts for good.** Unknown query parameters are ignored, so
    `POST /my/retractions?preview=true` gets 200 and retracts. An unknown field in the body gets 400.
    Should the routes that can't be undone refuse unknown parameters too?

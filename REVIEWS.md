# Reviews

## 2027-01-07, at f8dfc1c

**No bug found.**

### What was tried
All of it ran against two copies of the built server on one Postgres.
- 300 random histories of 50 steps, against a model written for this review, with times on and 1 ms
  either side of each limit. They had crosstalk, deleted and late lines, previews, retractions,
  12,000 cut lists, and every report, a page at a time. Their exports were all before any withdrawal.
- Each route that needs a token, with none, a wrong one, a speaker's and an editor's. A replaced
  token, and repeated or reused idempotency keys.
- Odd values of `handle_ms`, ids and cursors. Dates from the year 0 to 9999. Words with NULs, quotes,
  half a surrogate pair or 5,000 emoji. The test's words never reached the server's log.
- 40 speakers withdrawing at once, one retraction sent 16 times at once, and large retractions while
  others log or withdraw. Killing a server during a retraction, and dropping its connections to
  the database.
- Tapes of 20,000 lines: all at one time, all of 5,000 characters, and nearly all logged after a
  retraction. Retracting 20 full tapes, with fresh and stale statistics. None took over 2 s alone.

### What the owner decided
Each of these followed from a rule or a limit, but could hurt someone. The first has been fixed. The
rest stay as they are: 2 to 6 are rules in NOTES.md, and 7 is a limit under "Size" in README.md.

1. A mix from an old cut list could go unreported.
2. A passage that was only in a handle is never reported.
3. A retraction's reports leave out lines that are logged later.
4. Logging one speaker at a time over a retraction can cost another their audio for good.
5. Correcting a line's time brings back what was withdrawn.
6. Audio can still be played when its speaker would think that it's gone.
7. With 1,000,000 withdrawals from a draft's tapes, a report fails before the draft does.

## 2027-01-07, second review, at c6e513e

**One bug found,** which has since been fixed.

### Bug: in a large archive, the last page of a retraction's report of drafts times out
**Input.** On an empty database (Postgres 15), through the API alone:
1. Add 300 episodes. For each, add 5 tapes with 30 clips of 10 s apiece, and then 10 drafts, each of
   100 of those clips, picked at random.
2. Add a tape of 72 minutes. Its 1,000 lines begin 4320 ms apart from 0, last 4000 ms, and are Ann's
   and Bo's in turn. Divide it into 500 clips of 8640 ms.
3. Add an episode with 500 drafts, each of which plays those 500 clips in a random order.
4. Ann retracts all of that tape. Wait 80 s, for Postgres to update its statistics.
5. Read `GET /retractions/1/drafts`, following `next` to the end.

**The right answer** is 25 pages of 20 drafts, since the editor is to be shown every new running
time (SPEC.md, and rule 7 in NOTES.md). Each takes little work: `GET /withdrawals/1/drafts` lists the
same 500 drafts at about 0.1 s a page or less, even the last. README.md's limits under "Size" don't
apply, since there are just 500 withdrawals, and no draft had already lost a passage.

**What it did.** The first 24 pages took about 0.1 s or less. The last got 504 after 30 s, on an idle
machine, in both databases that were built this way. Retries and a restart got 504 too, and so did
`plan_cache_mode = force_custom_plan`, which the server's log suggests. So did README.md's advice to
ask for a smaller page: with `limit=1`, the oldest affected draft still couldn't be read.

With 300 drafts in step 3, the last page took 22 to 25 s. It depends on the archive's shape, and
many others of a like size answered at once. With 40 drafts or fewer, no page took over 2 s. It
wasn't seen in a single withdrawal's report, or in a report of airings.

### What else was tried
- 200 histories in which 16 calls raced: withdrawals, retractions, late lines, deletions and new
  drafts. The stored words and the reports were then checked against a model written for this review.
- 2,394 airings in four time zones, each exported 60 s after one of those withdrawals, or 1 µs either
  side. None was left out of a report. Where racing withdrawals were saved out of time order, a few
  reports also named a broadcast or a clip that was just outside the minute, which is the safe side.
- Up to 20 full batches at once, on one tape and on many, over retractions, and past the limit of
  20,000 lines. One speaker retracting 40 tapes, 20 at a time.
- An archive of 1,500 tapes, 1,500,000 lines and 3,000 drafts, with one clip in every draft, and a host
  who retracts 400 tapes. A page of 100 day-long clips, each in 10,000 pieces.
- Upgrading a database from 802ac3f by way of 0e34540, with all three builds running. The old ones
  couldn't log words over a retraction. A dump had no withdrawn words, and gave the same replies once
  it was restored.
- Repeated and misspelled JSON fields, odd numbers, paths and methods, leap seconds, and one
  idempotency key on different tapes, from different producers and after a refusal.

### What the owner decided
They're numbered on from the first review's. 10 stays as a rule in NOTES.md, and the rest have been
fixed.

8. A speaker who retracted an unlogged interview was told that none of their words were in it.
9. A refused correction left retracted speech playing.
10. A different batch of lines under a used idempotency key gets `already_done`, and isn't saved.
11. A mistaken preview retracted for good.

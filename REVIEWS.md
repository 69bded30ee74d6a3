# Reviews

## 2027-01-07, at f8dfc1c

**No bug found.**

### What was tried
All of it ran against two copies of the built server on one Postgres.
- 300 random histories of 50 steps, against a model written for this review, with times on and 1 ms
  either side of each limit. They had crosstalk, deleted and late lines, previews, retractions,
  12,000 cut lists, and every report, a page at a time. Their exports were all before any withdrawal.
- Each route that needs a token, with none, a wrong one, a speaker's and an editor's. A replaced
  token, and repeated or reused idempotency keys.
- Odd values of `handle_ms`, ids and cursors. Dates from the year 0 to 9999. Words with NULs, quotes,
  half a surrogate pair or 5,000 emoji. The test's words never reached the server's log.
- 40 speakers withdrawing at once, one retraction sent 16 times at once, and large retractions while
  others log or withdraw. Killing a server during a retraction, and dropping its connections to
  the database.
- Tapes of 20,000 lines: all at one time, all of 5,000 characters, and nearly all logged after a
  retraction. Retracting 20 full tapes, with fresh and stale statistics. None took over 2 s alone.

### For the owner to decide
Each of these was seen, and follows from a rule or a limit in NOTES.md or README.md, but could hurt
someone. The worst are first.

1. **A mix from an old cut list can go unreported.** The producer gets a cut list with the pull
   18000–32000. Ann then withdraws 22000–25000. Over a minute later the producer records an airing,
   with that moment as `exported_at`, as she would if she'd just exported the mix from her audio
   editor. Ann's withdrawal reports no airing. Should `exported_at` be when the cut list was read,
   and should the list give that time? Today it has none.
2. **A passage that was only in a handle is never reported.** A clip of 20000–30000 has that same
   pull, and has aired. Bo then withdraws 30500–31500. Both reports are empty, so nobody is told
   that the mix has his words, or that the cut list has changed. This is NOTES.md's second question.
3. **A retraction's reports leave out lines that are logged later.** Ann retracted a whole tape when
   one of her 10,000 lines was logged. Once the rest were, the draft had lost 40,000,000 ms, but her
   retraction's report still said 4,000. The rest is spread over 9,999 withdrawals that don't name
   it. Likewise, its report of airings stays empty when only a late line's passage was broadcast.
   The ticket asked for this. Should the editor have one report of all that a retraction has taken?
4. **Logging one speaker at a time can cost another their audio for good.** Ann has a line at 0–4000,
   and retracts the tape. The producer logs Ann at 12000–16000, and in the next batch Bo at
   5000–11000. Both get 201, but his speech was taken for her pause, and a clip of it has no pieces.
   Should a late line take the pauses around it?
5. **Correcting a line's time brings back what was withdrawn.** Ann's line is wrongly logged at
   10000–14000, and she withdraws it. The producer deletes it, and logs it at 20000–24000. That gets
   201, the words are stored, and a clip plays all of it. Should deleting an erased line warn her?
6. **Audio can still be played when its speaker would think that it's gone.** After Ann retracts a
   whole tape, a cut list still pulls its unlogged parts, with no warning. If she withdraws 1 ms of
   a 10 s line, its words are all erased, but the other 9,999 ms still play. Should a draft or a cut
   list mark such pieces?
7. **A report can fail before its draft does.** With 1,000,000 withdrawals from a draft's 500 tapes,
   nearly all added with psql, the draft and its cut list took 0.5 s, but a report of drafts got 507,
   even with `limit=1`. With 1,500,000, so did the draft. That's two or three speakers using all of
   their quota on every tape, so it would take abuse, but it can't be undone. Is that acceptable?

# Notes

## Rules that must always hold
1. No draft contains even a millisecond of a withdrawn passage, and nor does any pull in its cut list.
2. Words that a speaker has withdrawn are erased, and stay erased.
3. A withdrawal costs a clip nothing but the passage and any fragment that's too short to use, and
   the pieces that survive keep their order.
4. An episode's length is exactly the sum of its pieces.
5. Speakers can read and withdraw only their own words, and can withdraw any line of theirs. Not even
   a retraction takes a millisecond that someone else is then logged as saying alone.
6. Once a speaker has retracted a stretch, none of their lines that overlap it has words, and no
   draft has a millisecond of them that's inside it, whenever they were logged. Such a line is never
   refused because of what they've withdrawn.
7. The editor is shown every new running time, orphaned narration and aired episode that a
   withdrawal affects. That includes any broadcast whose audio was exported with some of the passage
   in it, or that gives the `exported_at` of a cut list whose pieces had some, however much later it
   went out or was recorded.
8. A cut list has exactly the draft's pieces, in order, and handles change neither `at_ms` nor
   `running_ms`. Every pull has all of its piece, stays on its tape, and has at most `handle_ms` more
   at each end.
9. Nothing that a speaker is sent, not even a refusal, depends on the words that anyone else said.
10. A speaker's requests store nothing but their withdrawals and retractions, and one of those that's
    sent with a query parameter changes nothing.

## Other rules

### Accounts
- There is one production. All editors and producers see everything, and producers are trusted,
  since they assign lines and hand out every token. An account can't be demoted.
- A speaker may learn that others spoke or withdrew, from a refusal or a gap in ids.

### Withdrawing
- Either speaker may withdraw crosstalk. The audio goes for both, but only the withdrawer's words
  are erased.
- Speech with no line, or whose line was deleted, can't be withdrawn, except in a pause. Clips may
  still use it.
- Withdrawn words leave the live database at once. Old row versions, logs and backups are the
  operator's to expire. Titles and narration are the producer's own words, and aren't erased even if
  they quote the speaker. Nor is she stopped from logging withdrawn words under another speaker.
- A line that's partly withdrawn loses all of its words, but only the passage's audio is cut. The
  producer may log the rest as a new line.
- Sending a passage that's inside one of the speaker's earlier ones returns that one. Both replies
  are 200. A withdrawal's or a retraction's idempotency key is ignored.
- After 1,000 withdrawals from one tape, a speaker can only withdraw from it a whole line at a time.
  A retraction's withdrawals count toward that limit, which never stops them.
- A withdrawal, a retraction or a preview gets its 400 for a query parameter after signing in, and
  before a repeat is recognized or ownership is checked. A `?` alone isn't a parameter.

### Retracting
- A stretch ends within a day, like any span. Its passages are all withdrawn at one time. There may
  be none, and then its reports are empty.
- A stretch that's inside one of the speaker's earlier ones on that tape returns the oldest such.
  Otherwise, one with no line of theirs gets 403 `not_your_words`, even if there's no such tape. It
  isn't kept, and its message says to ask again once they've been logged. Otherwise, after 100 on
  that tape, it gets 409 `too_many_retractions`.
- A preview is refused as the retraction would be. It leaves out a line that has lost its words
  already.

### Logging lines
- A batch is saved whole or not at all. A line that overlaps its speaker's withdrawal gets 409 for
  its whole batch, unless that line also overlaps a stretch that they've retracted.
- Each retraction that a batch meets has its passages worked out again and withdrawn, oldest first.
  Its `passage_count` doesn't change. Deleting the line doesn't undo those withdrawals.

### Clips, drafts and cut lists
- A clip lasts at least a second, and has no label. One that's logged over a withdrawn passage is
  accepted, and cut.
- Tapes, clips, drafts and airings can't be changed or deleted. A draft that has aired is cut like
  any other.
- Orphaned narration stays in its draft and in its running time, for the producer to leave out of
  the next.
- A handle may use a fragment that's too short to be a piece. Like a clip, it may use the parts of a
  retracted stretch that weren't withdrawn.
- Neither a draft nor a cut list marks audio that still plays from a retracted stretch, or from a
  line that has lost its words.

### Airings and reports
- A report of drafts has those that existed at the withdrawal, with their lengths just before and
  after it.
- If an airing's `exported_at` or `aired_at` is missing or null, it gets a 400 that names a missing
  field. An `aired_at` in the future gets 400 `in_future`. Otherwise, an `exported_at` that's later
  than it gets 400 `exported_after_airing`. The two may be equal, and either may be earlier than the
  draft was saved. A refused airing isn't recorded.
- If an airing has an `exported_at`, that alone decides which withdrawals it missed: any whose
  `withdrawn_at` is exactly 60 s before it, or later. So even a clean export is reported for those of
  that minute.

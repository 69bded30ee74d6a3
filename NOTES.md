# Notes

## Rules that must always hold
1. No draft contains even a millisecond of a withdrawn passage, and nor does any pull in its cut list.
2. Words that I've withdrawn are erased, and stay erased.
3. The pieces that survive a withdrawal keep their order.
4. A withdrawal costs a clip nothing but the passage and any fragment that's too short to use.
5. An episode's length is exactly the sum of its pieces.
6. Speakers can read and withdraw only their own words, and can withdraw any line of theirs.
7. The editor is shown every new running time, orphaned narration and aired episode that a
   withdrawal affects.
8. Nothing that a speaker is sent, not even a refusal, depends on the words that anyone else said.
9. A speaker's requests store nothing but their withdrawals and retractions.
10. If a broadcast's audio was exported with some of a passage in it, that passage's withdrawal
    reports the broadcast, however much later it went out or was recorded.
11. The report of an airing that's already recorded doesn't change.
12. Once I've retracted a stretch, none of my lines that overlap it has words, and no draft has a
    millisecond of them that's inside it, whenever they were logged.
13. A retraction never takes a millisecond that someone else is then logged as saying alone.
14. A cut list has exactly the draft's pieces, in order, and handles change neither `at_ms` nor
    `running_ms`.
15. Every pull has all of its piece, stays on its tape, and has at most `handle_ms` more at each end.
16. A line of mine that overlaps a stretch that I've retracted is never refused because of what I've
    withdrawn.
17. If an airing gives a cut list's `exported_at`, it's reported for every withdrawal that takes
    some of that list's pieces.
18. A withdrawal or retraction that's sent with a query parameter changes nothing.

## Other rules
- There is one production. All editors and producers see everything, and producers are trusted,
  since they assign lines and hand out every token.
- An account is shut by giving it a new token and passing that to nobody. It can't be demoted.
- A speaker may learn that others spoke or withdrew, from a refusal or a gap in ids, but never
  their words.
- A piece under a second is too short to use.
- Either speaker may withdraw crosstalk. The audio goes for both, but only the withdrawer's words
  are erased.
- Speech with no line, or whose line was deleted, can't be withdrawn, except in a pause. Clips may
  still use it.
- Withdrawn words leave the live database at once. Old row versions, logs and backups are the
  operator's to expire. Titles and narration are the producer's own words, and aren't erased even if
  they quote the speaker. Nor is she stopped from logging withdrawn words under another speaker.
- A passage may cross its speaker's pauses of up to 10 s, which are withdrawn with it. If it has
  anything that someone else says alone, it's refused whole, and has to be sent in parts or
  retracted.
- A line that's partly withdrawn loses all of its words, but only the passage's audio is cut. The
  producer may log the rest as a new line. A line of that speaker's that overlaps the passage gets 409
  for its whole batch, unless that line also overlaps a stretch that they've retracted.
- A withdrawal stays where it is on the tape. An erased line can be deleted with no warning, and if
  it's logged again outside what its speaker has withdrawn or retracted, it has its words and plays.
- A withdrawal can't be undone. Sending a passage that's inside one of the speaker's earlier ones
  returns that one. Both replies are 200. Its idempotency key is ignored.
- After 1,000 withdrawals from one tape, a speaker can only withdraw from it a whole line at a time.
  A retraction's withdrawals count toward that limit, which never stops them.
- A retraction's stretch may run past its tape's end, but like any span it ends within a day. Its
  passages are the longest ones in it that are the speaker's own, less any that's inside a single
  earlier withdrawal of theirs. They're withdrawn in tape order, at one time, and all or none. There
  may be none, and then its reports are empty.
- A retraction can't be undone. A stretch that's inside one of the speaker's earlier ones on that
  tape returns the oldest such. Otherwise, one with no line of theirs gets 403 `not_your_words`, even
  if there's no such tape. It isn't kept, and its message says to ask again once they've been
  logged. Otherwise, after 100 on that tape, it gets 409 `too_many_retractions`. Idempotency keys
  are ignored.
- A withdrawal, a retraction or a preview gets its 400 for a query parameter after signing in, and
  before a repeat is recognized or ownership is checked. A `?` alone isn't a parameter.
- A preview is refused as the retraction would be, and stores nothing. It lists only what would
  newly go, so it leaves out a line that has lost its words already.
- A line that's logged over its speaker's retraction is stored without its words. With that batch,
  each retraction that it meets has its passages worked out again and withdrawn, oldest first. Those
  withdrawals have no `retraction_id`, and aren't in the retraction's count or reports. Deleting the
  line doesn't undo them. They take pauses too, and speech that's logged in one afterward stays cut.
- A retraction's reports treat its passages as one withdrawal. Each passage also has its own.
- A clip lasts at least a second, and has no label. One that's logged over a withdrawn passage is
  accepted, and cut.
- Tapes, clips, drafts and airings can't be changed or deleted. A new edit is a new draft.
- Narration may be about one of its draft's clips. Once orphaned, it stays in that draft and in its
  running time, for the producer to leave out of the next.
- A draft that has aired is cut like any other.
- A handle stops at the nearest withdrawn passage on its tape, whoever withdrew it, even if that's
  outside the clip. It may use a fragment that's too short to be a piece. Like a clip, it may use
  the parts of a retracted stretch that weren't withdrawn.
- Neither a draft nor a cut list marks audio that still plays from a retracted stretch, or from a
  line that has lost its words.
- Reports don't count handles, so a passage that was only in a handle reports no draft or airing.
- A report of drafts has those that existed at the withdrawal, with their lengths just before and
  after it. A report of airings also has those that went out or were recorded later, but were
  exported before it.
- An airing needs both `exported_at` and `aired_at`. If either is missing or null, it gets a 400
  that names a missing field. An `aired_at` in the future gets 400 `in_future`. Otherwise, an
  `exported_at` that's later than it gets 400 `exported_after_airing`. The two may be equal, and
  either may be earlier than the draft was saved. A refused airing isn't recorded.
- `exported_at` alone decides which withdrawals a broadcast went out without: one whose
  `withdrawn_at` is 60 s before it, or any later, was missed. Those of that minute may not have been
  saved yet, so even a clean export is reported for them.
- An airing that was recorded before `exported_at` was required shows none. It's reported for the
  withdrawals that it was taken to have missed then, by its `aired_at`.
- A batch of lines is saved whole or not at all. If its producer has used its idempotency key for
  another, it gets 409 `already_done` and isn't saved, even if its lines or its tape differ.
- A tape lasts up to a day and has up to 20,000 lines, sent 1,000 at a time. A draft has up to 500
  items, and lasts up to a day before it's cut. A batch of lines or a draft is up to 2 MB. A line or a
  script has up to 5,000 characters, and a name or a title 200.

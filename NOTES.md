# Notes

## Open questions
- **How short is too short to use?** Under a second. It's `shortest_piece_ms`, and the claims say
  1000 too. Changing it also changes what past reports say.
- **Whose is crosstalk?** Either speaker may withdraw it. The audio goes for both, but only the
  withdrawer's words are erased.
- **What about speech that was never logged?** Nobody can withdraw it until the producer logs a line
  for it, unless it's in a pause (below). Clips may still use it. The same goes for a line that the
  producer has deleted.
- **How far does erasing go?** The words leave the live database at once. Postgres's old row
  versions, its write-ahead log and its backups are the operator's to expire. Titles and narration
  are the producer's own words, and aren't erased even if they quote the speaker. Nor is she stopped
  from logging withdrawn words again under another speaker.
- **What went out in a broadcast?** The draft as it stood at `aired_at`, is the assumption. If the
  audio was exported earlier, give the time of the export, or a withdrawal in between isn't reported.
  Should `aired_at` be required? Today one that's left out means now, so an airing that's recorded
  after a withdrawal, with no time, isn't reported for it.
- **May a speaker learn that others spoke or withdrew?** Today they can. A refusal can show that
  someone spoke in their pause, and gaps in ids count other people's lines and withdrawals.
- **Is there one production?** Yes. All editors and producers see everything, and producers are
  trusted, since they assign lines and hand out every token.
- **Should an account be closed or demoted?** Today it can only be given a new token, which ends the
  last one. ADMIN_TOKEN only ends when the operator changes it, which doesn't end a token that was
  handed out for its account, number 1.

## Rules that must always hold
1. No draft contains even a millisecond of a withdrawn passage.
2. Words that I've withdrawn are erased, and stay erased.
3. The pieces that survive a withdrawal keep their order.
4. A withdrawal costs a clip nothing but the passage and any fragment that's too short to use.
5. An episode's length is exactly the sum of its pieces.
6. Speakers can read and withdraw only their own words, and can withdraw any line of theirs.
7. The editor is shown every new running time, orphaned narration and aired episode that a
   withdrawal affects.
8. Nothing that a speaker is sent, not even a refusal, depends on the words that anyone else said.
9. A speaker's requests store nothing but their withdrawals.

## Other rules
- A passage may cross its speaker's pauses of up to 10 s, which are withdrawn with it. If it has
  anything that someone else says alone, it's refused whole, and has to be sent in parts.
- A line that's partly withdrawn loses all of its words, but only the passage's audio is cut. The
  producer may log the rest as a new line. A line of that speaker's that overlaps the passage gets 409.
- A withdrawal can't be undone. Sending a passage that's inside one of the speaker's earlier ones
  returns that one. Both replies are 200. Its idempotency key is ignored.
- After 1,000 withdrawals from one tape, a speaker can only withdraw from it a whole line at a time.
- A clip lasts at least a second, and has no label. One that's logged over a withdrawn passage is
  accepted, and cut.
- Tapes, clips, drafts and airings can't be changed or deleted. A new edit is a new draft.
- Narration may be about one of its draft's clips. Once orphaned, it stays in that draft and in its
  running time, for the producer to leave out of the next.
- A draft that has aired is cut like any other.
- A report of drafts has those that existed at the withdrawal, with their lengths just before and
  after it. A report of airings also has those that were recorded later, but took place before it.
- An airing can't be in the future. If its `aired_at` is given, it's taken to have gone out without
  the withdrawals of the minute before, which may not have been saved yet. So it's reported for them.
- A batch of lines is saved whole or not at all. Repeating one under its idempotency key gets 409.
- A tape lasts up to a day and has up to 20,000 lines, sent 1,000 at a time. A draft has up to 500
  items, and lasts up to a day before it's cut. A batch of lines or a draft is up to 2 MB. A line or a
  script has up to 5,000 characters, and a name or a title 200.

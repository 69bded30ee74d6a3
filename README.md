# Interview Tape Permissions

An HTTP service on Postgres that carries an interviewee's withdrawal of a passage through
transcripts, clips and every draft of an episode. SPEC.md has the brief, and NOTES.md the rules.

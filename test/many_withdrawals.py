#!/usr/bin/env python3
"""Checks that speakers who keep within their quotas can't make a draft too costly to read."""
import os
import subprocess

from studio import call, run, span, timed


def add_withdrawals(speaker, tapes, count, every_ms):
    """Withdraws a millisecond this often from each tape. Sending them would take most of an hour."""
    subprocess.run(["psql", os.environ["DATABASE_URL"], "-q", "-v", "ON_ERROR_STOP=1", "-c", f"""
        alter table withdrawal disable trigger user;
        insert into withdrawal (id, tape_id, speaker_id, start_ms, end_ms)
        select (select count(*) from withdrawal) + row_number() over (order by md5(n || ' ' || tape)),
          tape, {speaker}, n * {every_ms}, n * {every_ms} + 1
        from unnest(array{tapes}) tape, generate_series(1, {count}) n;
        alter table withdrawal enable trigger user"""], check=True)


def scene():
    speaker = call("/accounts", {"name": "Ann", "role": "speaker"})["id"]
    episode = call("/episodes", {"title": "The mill"})["id"]

    # One speaker has used their quota on one tape, and withdrawn each of its 20,000 lines.
    tape = call("/tapes", {"title": "A whole day", "length_ms": 86_400_000})["id"]
    clip = call(f"/tapes/{tape}/clips", {"span": span(0, 86_000_000)})["id"]
    narration = {"type": "narration", "script": "She said", "length_ms": 1, "about_clip_id": clip}
    items = [{"type": "clip", "clip_id": clip}] + [narration] * 499
    draft = call(f"/episodes/{episode}/drafts", {"items": items})["id"]
    add_withdrawals(speaker, [tape], 21_000, every_ms=4000)
    shown = timed("show a narrated clip", lambda: call(f"/drafts/{draft}"))
    assert shown["running_ms"] == 86_000_000 - 21_000 + 499


run(scene)

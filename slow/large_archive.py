#!/usr/bin/env python3
"""Reads a report to its end in an archive of 3,500 drafts, most of which it has to pass over.
It uses the API alone, and takes three minutes. After `stet build`, run it on an empty database:

    DATA=$(mktemp -d) PORT=8090 PROGRAM=tmp/main kit/bin/with-database slow/large_archive.py
"""
import random
import sys
import time
from pathlib import Path

sys.path.append(str(Path(__file__).parent.parent / "test"))
from server import prompt_pages, run
from studio import add_draft, add_episode, add_speaker, add_tape, end_to_end, in_turn, log_clips, retract, spaced

CHANCE = random.Random(1)


def add_shuffled_drafts(count, clips, size):
    episode = add_episode()
    return [add_draft(episode, CHANCE.sample(clips, size)) for _ in range(count)]


def scene():
    for _ in range(300):
        tapes = [add_tape(length_ms=300_000) for _ in range(5)]
        clips = [clip for tape in tapes for clip in log_clips(tape, end_to_end(30, length_ms=10_000))]
        add_shuffled_drafts(10, clips, 100)

    ann, bo = add_speaker(), add_speaker()
    tape = add_tape(in_turn([ann, bo], spaced(1000, every_ms=4320, length_ms=4000)), length_ms=4_320_000)
    drafts = add_shuffled_drafts(500, log_clips(tape, end_to_end(500, length_ms=8640)), 500)
    assert retract(ann, tape)["id"] == 1

    for idle_s in [0, 80]:  # Postgres updates its statistics while it's idle.
        time.sleep(idle_s)
        for limit in [20, 1]:
            pages = [page["items"] for page in prompt_pages("/retractions/1/drafts", limit)]
            assert [len(page) for page in pages] == [limit] * (500 // limit)
            entries = [(each["draft_id"], each["before_ms"], each["after_ms"]) for page in pages for each in page]
            assert entries == [(draft, 4_320_000, 2_320_000) for draft in reversed(drafts)]


run(scene)

#!/usr/bin/env python3
"""Reads a report to its end in an archive of 3,500 drafts, most of which it has to pass over.
It uses the API alone, and takes three minutes. After `stet build`, run it on an empty database:

    DATA=$(mktemp -d) PORT=8090 PROGRAM=tmp/main kit/bin/with-database slow/large_archive.py
"""
import random
import sys
import time
from pathlib import Path

sys.path.append(str(Path(__file__).parent.parent / "test"))
from studio import DAY_MS, call, prompt_pages, run, span

CHANCE = random.Random(1)


def add(path, **body):
    return call(path, body)["id"]


def add_tape(clips, each_ms):
    tape = add("/tapes", title="An interview", length_ms=clips * each_ms)
    return tape, [add(f"/tapes/{tape}/clips", span=span(n * each_ms, each_ms)) for n in range(clips)]


def add_drafts(count, clips, size):
    episode = add("/episodes", title="An episode")
    items = [{"type": "clip", "clip_id": id} for id in clips]
    return [add(f"/episodes/{episode}/drafts", items=CHANCE.sample(items, size)) for _ in range(count)]


def scene():
    for _ in range(300):
        add_drafts(10, [clip for _ in range(5) for clip in add_tape(30, 10_000)[1]], 100)

    ann, bo = (add("/accounts", name=name, role="speaker") for name in ["Ann", "Bo"])
    tape, clips = add_tape(500, 8640)
    lines = [{"speaker_id": [ann, bo][n % 2], "span": span(n * 4320, 4000), "words": "Well"} for n in range(1000)]
    assert "status" not in call(f"/tapes/{tape}/lines", {"lines": lines})
    drafts = add_drafts(500, clips, 500)
    token = call(f"/accounts/{ann}/token", {})["token"]
    assert call("/my/retractions", {"tape_id": tape, "span": span(0, DAY_MS)}, token)["id"] == 1

    for idle_s in [0, 80]:  # Postgres updates its statistics while it's idle.
        time.sleep(idle_s)
        for limit in [20, 1]:
            pages = [page["items"] for page in prompt_pages("/retractions/1/drafts", limit)]
            assert [len(page) for page in pages] == [limit] * (500 // limit)
            entries = [(each["draft_id"], each["before_ms"], each["after_ms"]) for page in pages for each in page]
            assert entries == [(draft, 4_320_000, 2_320_000) for draft in reversed(drafts)]


run(scene)

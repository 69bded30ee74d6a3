#!/usr/bin/env python3
"""Runs two copies of the built server on one database. It logs the longest tape and drafts that
they allow, has speakers withdraw from them all at once, and checks what the editor then sees."""
from concurrent.futures import ThreadPoolExecutor

from studio import DAY_MS, air, call, run, span, timed

LINES, CLIPS, DRAFTS, SPEAKERS = 20_000, 500, 20, 16
LINE_MS, CLIP_MS = DAY_MS // LINES, DAY_MS // CLIPS
WITHDRAWALS = 1000


def scene():
    ids = [call("/accounts", {"name": f"S{n}", "role": "speaker"})["id"] for n in range(SPEAKERS)]
    tokens = [call(f"/accounts/{id}/token", {})["token"] for id in ids]
    tape = call("/tapes", {"title": "A whole day", "length_ms": DAY_MS})["id"]

    def line(n):
        return {"speaker_id": ids[n % SPEAKERS], "span": span(n * LINE_MS, LINE_MS),
                "words": "word " * (380 if n < 1000 else 10)}

    def log(first, count):
        return call(f"/tapes/{tape}/lines", {"lines": [line(n) for n in range(first, first + count)]})

    logged = timed("log the lines", lambda: [log(first, 1000) for first in range(0, LINES, 1000)])
    assert logged[-1] == {"lines_on_tape": LINES}, logged
    assert log(0, 1)["code"] == "too_many_lines"

    clips = [call(f"/tapes/{tape}/clips", {"span": span(n * CLIP_MS, CLIP_MS)})["id"]
             for n in range(CLIPS)]
    episode = call("/episodes", {"title": "All of it"})["id"]
    items = [{"type": "clip", "clip_id": clip} for clip in clips]
    for _ in range(DRAFTS):
        draft = call(f"/episodes/{episode}/drafts", {"items": items})["id"]
        air(draft)

    # Each takes 100 ms from the middle of a different line, and so leaves no short fragment.
    lines = [n * 19 % LINES for n in range(WITHDRAWALS)]

    def withdraw(n):
        passage = {"tape_id": tape, "span": span(n * LINE_MS + 2000, 100)}
        return call("/my/withdrawals", passage, tokens[n % SPEAKERS], copy=n % 2)

    with ThreadPoolExecutor(SPEAKERS) as pool:
        made = timed("withdraw at once", lambda: list(pool.map(withdraw, lines)))
    assert [each for each in made if "id" not in each] == []
    assert sorted(each["id"] for each in made) == list(range(1, WITHDRAWALS + 1))

    running_ms = DAY_MS - 100 * WITHDRAWALS
    shown = timed("show a draft", lambda: call(f"/drafts/{draft}", copy=1))
    pieces = [piece for item in shown["items"] for piece in item["content"]["pieces"]]
    assert shown["running_ms"] == running_ms == sum(p["end_ms"] - p["start_ms"] for p in pieces)
    gaps = [span(a["end_ms"], b["start_ms"] - a["end_ms"]) for a, b in zip(pieces, pieces[1:])]
    assert [gap for gap in gaps if gap["start_ms"] != gap["end_ms"]] == [
        span(n * LINE_MS + 2000, 100) for n in sorted(lines)]

    listed = timed("list the drafts", lambda: call(f"/episodes/{episode}/drafts"))["items"]
    assert [each["running_ms"] for each in listed] == [running_ms] * DRAFTS
    report = timed("report drafts", lambda: call(f"/withdrawals/{WITHDRAWALS}/drafts"))["items"]
    assert [(r["before_ms"], r["after_ms"]) for r in report] == [(running_ms + 100, running_ms)] * DRAFTS
    aired = timed("report airings", lambda: call(f"/withdrawals/{WITHDRAWALS}/airings"))["items"]
    assert len(aired) == DRAFTS
    assert len(timed("list the clips", lambda: call(f"/tapes/{tape}/clips"))["items"]) == 100

    # Each clip of a draft comes from a tape of its own, and loses a different amount.
    tapes = [call("/tapes", {"title": f"Tape {n}", "length_ms": 5000})["id"] for n in range(CLIPS)]
    clips = [call(f"/tapes/{each}/clips", {"span": span(0, 5000)})["id"] for each in tapes]
    items = [{"type": "clip", "clip_id": clip} for clip in clips]
    draft = call(f"/episodes/{episode}/drafts", {"items": items})["id"]
    for n, each in enumerate(tapes):
        call(f"/tapes/{each}/lines", {"lines": [line(0)]})
        last = call("/my/withdrawals", {"tape_id": each, "span": span(0, n + 1)}, tokens[0])["id"]

    shown = timed("show a draft of many tapes", lambda: call(f"/drafts/{draft}", copy=1))
    assert [item["content"]["pieces"] for item in shown["items"]] == [
        [span(n + 1, 4999 - n)] for n in range(CLIPS)]
    running_ms = sum(4999 - n for n in range(CLIPS))
    [report] = call(f"/withdrawals/{last}/drafts")["items"]
    assert (report["before_ms"], report["after_ms"]) == (running_ms + CLIPS, running_ms)

    # One speaker talks all day on another tape, and takes it all back in one request.
    tape = call("/tapes", {"title": "A monologue", "length_ms": DAY_MS})["id"]
    for first in range(0, LINES, 1000):
        batch = [{"speaker_id": ids[0], "span": span(n * LINE_MS, LINE_MS - 500), "words": "on"}
                 for n in range(first, first + 1000)]
        assert "status" not in call(f"/tapes/{tape}/lines", {"lines": batch})
    everything = {"tape_id": tape, "span": span(0, DAY_MS - 500)}
    timed("withdraw a whole tape", lambda: call("/my/withdrawals", everything, tokens[0]))
    assert {each["words"] for each in call(f"/tapes/{tape}/lines")["items"]} == {None}


run(scene, copies=2)

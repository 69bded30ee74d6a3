#!/usr/bin/env python3
"""Runs two copies of the built server on one database. It logs the longest tape and drafts that
they allow, has speakers withdraw from them all at once, and checks what the editor then sees."""
from concurrent.futures import ThreadPoolExecutor

from server import call, run, timed
from studio import (DAY_MS, add_aired_draft, add_draft, add_episode, add_speaker, add_tape, end_to_end, in_turn,
                    log_clip, log_clips, log_lines, said, spaced, span, withdraw)

LINES, CLIPS, DRAFTS, SPEAKERS = 20_000, 500, 20, 16
LINE_MS, CLIP_MS = DAY_MS // LINES, DAY_MS // CLIPS
WITHDRAWALS = 1000


def many_speakers():
    speakers = [add_speaker() for _ in range(SPEAKERS)]
    lines = in_turn(speakers, end_to_end(LINES, length_ms=LINE_MS))
    for line in lines[:1000]:  # This brings the first batch close to 2 MB.
        line["words"] = "word " * 380
    tape = timed("log the lines", lambda: add_tape(lines))
    assert call(f"/tapes/{tape}/lines", {"lines": lines[:1]})["code"] == "too_many_lines"

    clips = log_clips(tape, end_to_end(CLIPS, length_ms=CLIP_MS))
    episode = add_episode()
    for _ in range(DRAFTS):
        draft = add_aired_draft(episode, clips)

    # Each takes 100 ms from the middle of a different line, and so leaves no short fragment.
    chosen = [n * 19 % LINES for n in range(WITHDRAWALS)]

    def middle_of(n):
        return span(n * LINE_MS + 2000, n * LINE_MS + 2100)

    def withdraw_from(n):
        return withdraw(speakers[n % SPEAKERS], tape, middle_of(n), copy=n % 2)

    with ThreadPoolExecutor(SPEAKERS) as pool:
        made = timed("withdraw at once", lambda: list(pool.map(withdraw_from, chosen)))
    assert sorted(each["id"] for each in made) == list(range(1, WITHDRAWALS + 1))

    running_ms = DAY_MS - 100 * WITHDRAWALS
    shown = timed("show a draft", lambda: call(f"/drafts/{draft}", copy=1))
    pieces = [piece for item in shown["items"] for piece in item["content"]["pieces"]]
    assert shown["running_ms"] == running_ms == sum(p["end_ms"] - p["start_ms"] for p in pieces)
    gaps = [span(a["end_ms"], b["start_ms"]) for a, b in zip(pieces, pieces[1:])]
    assert [gap for gap in gaps if gap["start_ms"] != gap["end_ms"]] == [middle_of(n) for n in sorted(chosen)]

    listed = timed("list the drafts", lambda: call(f"/episodes/{episode}/drafts"))["items"]
    assert [each["running_ms"] for each in listed] == [running_ms] * DRAFTS
    report = timed("report drafts", lambda: call(f"/withdrawals/{WITHDRAWALS}/drafts"))["items"]
    assert [(r["before_ms"], r["after_ms"]) for r in report] == [(running_ms + 100, running_ms)] * DRAFTS
    aired = timed("report airings", lambda: call(f"/withdrawals/{WITHDRAWALS}/airings"))["items"]
    assert len(aired) == DRAFTS
    assert len(timed("list the clips", lambda: call(f"/tapes/{tape}/clips"))["items"]) == 100


def many_tapes():
    """Each clip of a draft comes from a tape of its own, and loses a different amount."""
    ann = add_speaker()
    tapes = [add_tape(length_ms=5000) for _ in range(CLIPS)]
    draft = add_draft(add_episode(), [log_clip(tape, span(0, 5000)) for tape in tapes])
    for n, tape in enumerate(tapes):
        log_lines(tape, [said(ann, span(0, LINE_MS))])
        last = withdraw(ann, tape, span(0, n + 1))["id"]

    shown = timed("show a draft of many tapes", lambda: call(f"/drafts/{draft}", copy=1))
    assert [item["content"]["pieces"] for item in shown["items"]] == [
        [span(n + 1, 5000)] for n in range(CLIPS)]
    running_ms = sum(4999 - n for n in range(CLIPS))
    [report] = call(f"/withdrawals/{last}/drafts")["items"]
    assert (report["before_ms"], report["after_ms"]) == (running_ms + CLIPS, running_ms)


def monologue():
    """One speaker talks all day, and takes it all back in one request."""
    ann = add_speaker()
    tape = add_tape(in_turn([ann], spaced(LINES, every_ms=LINE_MS, length_ms=LINE_MS - 500)))
    timed("withdraw a whole tape", lambda: withdraw(ann, tape, span(0, DAY_MS - 500)))
    assert {each["words"] for each in call(f"/tapes/{tape}/lines")["items"]} == {None}


def scene():
    many_speakers()
    many_tapes()
    monologue()


run(scene, copies=2)

#!/usr/bin/env python3
"""Retracts whole tapes of 20,000 lines, on two copies of the built server."""
from concurrent.futures import ThreadPoolExecutor

from studio import DAY_MS, call, run, span, timed

LINES = 20_000
LINE_MS = DAY_MS // LINES


def add_speaker():
    id = call("/accounts", {"name": "Someone", "role": "speaker"})["id"]
    return {"id": id, "token": call(f"/accounts/{id}/token", {})["token"]}


def line(speaker, n):
    return {"speaker_id": speaker["id"], "span": span(n * LINE_MS, 4000), "words": "word " * 10}


def add_tape(lines):
    tape = call("/tapes", {"title": "A whole day", "length_ms": DAY_MS})["id"]
    for first in range(0, len(lines), 1000):
        assert "status" not in call(f"/tapes/{tape}/lines", {"lines": lines[first:first + 1000]})
    return tape


def add_draft(tape, clips=1):
    """Adds a draft of the whole tape, in this many clips."""
    each_ms = DAY_MS // clips
    ids = [call(f"/tapes/{tape}/clips", {"span": span(n * each_ms, each_ms)})["id"] for n in range(clips)]
    episode = call("/episodes", {"title": "All of it"})["id"]
    return call(f"/episodes/{episode}/drafts", {"items": [{"type": "clip", "clip_id": id} for id in ids]})["id"]


def retract(speaker, tape, end_ms=DAY_MS):
    return call("/my/retractions", {"tape_id": tape, "span": span(0, end_ms)}, speaker["token"])


def taking_turns():
    ann, bo = add_speaker(), add_speaker()
    tape = add_tape([line([ann, bo][n % 2], n) for n in range(LINES)])
    draft = add_draft(tape)
    retraction = timed("retract every other line", lambda: retract(ann, tape))
    assert retraction["passage_count"] == 10_000
    assert call(f"/drafts/{draft}", copy=1)["running_ms"] == 46_400_000
    assert [each["words"] is None for each in call(f"/tapes/{tape}/lines")["items"]] == [True, False] * 50


def talked_over():
    """Bo talks all day, so each of Ann's lines is a passage. Others withdraw all the while."""
    ann, bo, others = add_speaker(), add_speaker(), [add_speaker() for _ in range(4)]
    all_day = {**line(bo, 0), "span": span(0, DAY_MS)}
    tape = add_tape([all_day] + [line(ann, n) for n in range(LINES - 1)])
    draft = add_draft(tape, clips=500)
    elsewhere = add_tape([line(each, n) for n, each in enumerate(others)])

    with ThreadPoolExecutor() as pool:
        retracting = pool.submit(timed, "retract 19,999 passages", lambda: retract(ann, tape))

        def keep_withdrawing(n):
            for ms in range(1000):
                passage = {"tape_id": elsewhere, "span": span(n * LINE_MS + ms, 1)}
                reply = call("/my/withdrawals", passage, others[n]["token"], copy=1)
                assert "status" not in reply, reply
                if retracting.done():
                    return

        withdrawing = pool.map(keep_withdrawing, range(len(others)))
        seen_ms = set()
        while not retracting.done():
            seen_ms.add(call(f"/drafts/{draft}", copy=1)["running_ms"])
        list(withdrawing)

    assert retracting.result()["passage_count"] == LINES - 1
    left_ms = LINE_MS + 320  # Only the gap after her last line is long enough to use.
    assert seen_ms <= {DAY_MS, left_ms} and call(f"/drafts/{draft}")["running_ms"] == left_ms, seen_ms


def scene():
    taking_turns()
    talked_over()


run(scene, copies=2)

"""Builds a production through the API, for all of the scripts. Any refusal fails the script."""
from typing import NamedTuple

from server import ADMIN, call

DAY_MS = 86_400_000
BATCH_LINES = 1000


class Speaker(NamedTuple):
    id: int
    token: str


def post(path, body, token=ADMIN, copy=0):
    reply = call(path, body, token, copy)
    assert "status" not in reply, (path, reply)
    return reply


def span(start_ms, end_ms):
    return {"start_ms": start_ms, "end_ms": end_ms}


def spaced(count, *, every_ms, length_ms):
    """Returns spans that begin at even intervals from the start of a tape."""
    return [span(n * every_ms, n * every_ms + length_ms) for n in range(count)]


def end_to_end(count, *, length_ms):
    return spaced(count, every_ms=length_ms, length_ms=length_ms)


def add_speaker():
    id = post("/accounts", {"name": "Someone", "role": "speaker"})["id"]
    return Speaker(id, post(f"/accounts/{id}/token", {})["token"])


def said(speaker, times, words="word " * 10):
    return {"speaker_id": speaker.id, "span": times, "words": words}


def in_turn(speakers, spans):
    """Returns a line for each span, which the speakers take in turn."""
    return [said(speakers[n % len(speakers)], times) for n, times in enumerate(spans)]


def add_tape(lines=(), length_ms=DAY_MS):
    """Also logs these lines on it, in full batches."""
    tape = post("/tapes", {"title": "An interview", "length_ms": length_ms})["id"]
    for first in range(0, len(lines), BATCH_LINES):
        batch = lines[first:first + BATCH_LINES]
        assert log_lines(tape, batch) == {"lines_on_tape": first + len(batch)}
    return tape


def log_lines(tape, batch):
    return post(f"/tapes/{tape}/lines", {"lines": batch})


def log_clip(tape, times):
    return post(f"/tapes/{tape}/clips", {"span": times})["id"]


def log_clips(tape, spans):
    return [log_clip(tape, times) for times in spans]


def add_episode():
    return post("/episodes", {"title": "An episode"})["id"]


def add_draft(episode, clips, narration=()):
    """It plays these clips, and then has any items of narration."""
    items = [{"type": "clip", "clip_id": clip} for clip in clips] + list(narration)
    return post(f"/episodes/{episode}/drafts", {"items": items})["id"]


def add_aired_draft(episode, clips, narration=()):
    """Its broadcast was exported before any withdrawal."""
    draft = add_draft(episode, clips, narration)
    post(f"/drafts/{draft}/airings", {"exported_at": "2020-05-01T09:00:00Z", "aired_at": "2020-05-04T18:00:00Z"})
    return draft


def withdraw(speaker, tape, passage, copy=0):
    return post("/my/withdrawals", {"tape_id": tape, "span": passage}, speaker.token, copy)


def retract(speaker, tape, stretch=span(0, DAY_MS)):
    return post("/my/retractions", {"tape_id": tape, "span": stretch}, speaker.token)

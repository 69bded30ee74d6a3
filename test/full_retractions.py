#!/usr/bin/env python3
"""Retracts whole tapes of 20,000 lines, on two copies of the built server."""
from concurrent.futures import ThreadPoolExecutor

from studio import DAY_MS, air, call, run, span, timed

LINES = 20_000
LINE_MS = DAY_MS // LINES


def add_speaker():
    id = call("/accounts", {"name": "Someone", "role": "speaker"})["id"]
    return {"id": id, "token": call(f"/accounts/{id}/token", {})["token"]}


def line(speaker, n):
    return {"speaker_id": speaker["id"], "span": span(n * LINE_MS, 4000), "words": "word " * 10}


def add_tape(lines):
    tape = call("/tapes", {"title": "A whole day", "length_ms": DAY_MS})["id"]
    for first in range(0, len(lines), 1000):
        assert "status" not in call(f"/tapes/{tape}/lines", {"lines": lines[first:first + 1000]})
    return tape


def add_draft(tape, clips=1, copies=1):
    """Adds and airs drafts of the whole tape, in this many clips. Returns the last."""
    each_ms = DAY_MS // clips
    ids = [call(f"/tapes/{tape}/clips", {"span": span(n * each_ms, each_ms)})["id"] for n in range(clips)]
    episode = call("/episodes", {"title": "All of it"})["id"]
    items = [{"type": "clip", "clip_id": id} for id in ids]
    for _ in range(copies):
        draft = call(f"/episodes/{episode}/drafts", {"items": items})["id"]
        air(draft)
    return draft


def retract(speaker, tape, end_ms=DAY_MS):
    return call("/my/retractions", {"tape_id": tape, "span": span(0, end_ms)}, speaker["token"])


def report(retraction, kind):
    return timed(f"report {kind}", lambda: call(f"/retractions/{retraction['id']}/{kind}"))["items"]


def taking_turns():
    ann, bo = add_speaker(), add_speaker()
    tape = add_tape([line([ann, bo][n % 2], n) for n in range(LINES)])
    draft = add_draft(tape)
    everything = {"tape_id": tape, "span": span(0, DAY_MS)}
    preview = timed("preview", lambda: call("/my/retractions/preview", everything, ann["token"]))
    assert preview["passages"] == [span(n * LINE_MS, 4000) for n in range(0, LINES, 2)]
    assert len(preview["line_ids"]) == 10_000

    retraction = timed("retract every other line", lambda: retract(ann, tape))
    assert retraction["passage_count"] == 10_000
    assert call(f"/drafts/{draft}", copy=1)["running_ms"] == 46_400_000
    assert [each["words"] is None for each in call(f"/tapes/{tape}/lines")["items"]] == [True, False] * 50
    [shortened], [aired] = report(retraction, "drafts"), report(retraction, "airings")
    assert (shortened["draft_id"], shortened["before_ms"], shortened["after_ms"]) == (draft, DAY_MS, 46_400_000)
    assert aired["draft_id"] == draft


def talked_over():
    """Bo talks all day, so each of Ann's lines is a passage. Others withdraw all the while."""
    ann, bo, others = add_speaker(), add_speaker(), [add_speaker() for _ in range(4)]
    all_day = {**line(bo, 0), "span": span(0, DAY_MS)}
    tape = add_tape([all_day] + [line(ann, n) for n in range(LINES - 1)])
    draft = add_draft(tape, clips=500, copies=20)
    elsewhere = add_tape([line(each, n) for n, each in enumerate(others)])

    with ThreadPoolExecutor() as pool:
        retracting = pool.submit(timed, "retract 19,999 passages", lambda: retract(ann, tape))

        def keep_withdrawing(n):
            for ms in range(1000):
                passage = {"tape_id": elsewhere, "span": span(n * LINE_MS + ms, 1)}
                reply = call("/my/withdrawals", passage, others[n]["token"], copy=1)
                assert "status" not in reply, reply
                if retracting.done():
                    return

        withdrawing = pool.map(keep_withdrawing, range(len(others)))
        seen_ms = set()
        while not retracting.done():
            seen_ms.add(call(f"/drafts/{draft}", copy=1)["running_ms"])
        list(withdrawing)

    assert retracting.result()["passage_count"] == LINES - 1
    left_ms = LINE_MS + 320  # Only the gap after her last line is long enough to use.
    assert seen_ms <= {DAY_MS, left_ms} and call(f"/drafts/{draft}")["running_ms"] == left_ms, seen_ms
    lengths = [(each["before_ms"], each["after_ms"]) for each in report(retracting.result(), "drafts")]
    assert lengths == [(DAY_MS, left_ms)] * 20
    assert [len(each["clip_ids"]) for each in report(retracting.result(), "airings")] == [500] * 20


def logged_late():
    """Two speakers each retract ever more of a tape, and the last batch meets all 200 retractions."""
    speakers = [add_speaker(), add_speaker()]
    lines = [line(speakers[n % 2], n) for n in range(LINES)]
    tape = add_tape(lines[1000:])
    draft = add_draft(tape)
    for speaker in speakers:
        made = timed("retract 100 times", lambda: [retract(speaker, tape, DAY_MS - 99 + n) for n in range(100)])
        assert [each["passage_count"] for each in made] == [9500] + [0] * 99

    timed("log over them", lambda: call(f"/tapes/{tape}/lines", {"lines": lines[:1000]}))
    assert {each["words"] for each in call(f"/tapes/{tape}/lines")["items"]} == {None}
    assert call(f"/drafts/{draft}")["running_ms"] == 0
    newest = call("/withdrawals")["items"][0]
    assert newest["span"] == lines[999]["span"] and "retraction_id" not in newest


def logged_again():
    """A full batch runs on past lines that a retraction has already withdrawn."""
    ann, bo = add_speaker(), add_speaker()
    tape = add_tape([{**line(bo, 0), "span": span(0, DAY_MS)}] + [line(ann, n) for n in range(LINES - 1001)])
    assert retract(ann, tape)["passage_count"] == LINES - 1001

    longer = [{**line(ann, n), "span": span(n * LINE_MS, 4100)} for n in range(1000)]
    assert timed("log them again", lambda: call(f"/tapes/{tape}/lines", {"lines": longer})) == {"lines_on_tape": LINES}
    assert [each["span"] for each in call("/withdrawals")["items"]] == [each["span"] for each in reversed(longer[900:])]


def scene():
    taking_turns()
    talked_over()
    logged_late()
    logged_again()


run(scene, copies=2)

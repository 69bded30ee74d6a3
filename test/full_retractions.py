#!/usr/bin/env python3
"""Retracts whole tapes of 20,000 lines, on two copies of the built server."""
from concurrent.futures import ThreadPoolExecutor

from server import call, run, timed
from studio import (DAY_MS, add_aired_draft, add_episode, add_speaker, add_tape, end_to_end, in_turn, log_clips,
                    log_lines, retract, said, spaced, span, withdraw)

LINES = 20_000
LINE_MS = DAY_MS // LINES
SPANS = spaced(LINES, every_ms=LINE_MS, length_ms=4000)


def air_whole_tape(tape, clip_count=1, draft_count=1):
    """Returns the last of the drafts."""
    clips = log_clips(tape, end_to_end(clip_count, length_ms=DAY_MS // clip_count))
    episode = add_episode()
    drafts = [add_aired_draft(episode, clips) for _ in range(draft_count)]
    return drafts[-1]


def report(retraction, kind):
    return timed(f"report {kind}", lambda: call(f"/retractions/{retraction['id']}/{kind}"))["items"]


def taking_turns():
    ann, bo = add_speaker(), add_speaker()
    tape = add_tape(in_turn([ann, bo], SPANS))
    draft = air_whole_tape(tape)
    everything = {"tape_id": tape, "span": span(0, DAY_MS)}
    preview = timed("preview", lambda: call("/my/retractions/preview", everything, ann.token))
    assert preview["passages"] == SPANS[::2]
    assert len(preview["line_ids"]) == 10_000

    retraction = timed("retract every other line", lambda: retract(ann, tape))
    assert retraction["passage_count"] == 10_000
    assert call(f"/drafts/{draft}", copy=1)["running_ms"] == 46_400_000
    assert [each["words"] is None for each in call(f"/tapes/{tape}/lines")["items"]] == [True, False] * 50
    [shortened], [aired] = report(retraction, "drafts"), report(retraction, "airings")
    assert (shortened["draft_id"], shortened["before_ms"], shortened["after_ms"]) == (draft, DAY_MS, 46_400_000)
    assert aired["draft_id"] == draft


def talked_over():
    """Bo talks all day, so each of Ann's lines is a passage. Others withdraw all the while."""
    ann, bo, others = add_speaker(), add_speaker(), [add_speaker() for _ in range(4)]
    tape = add_tape([said(bo, span(0, DAY_MS))] + in_turn([ann], SPANS[:-1]))
    draft = air_whole_tape(tape, clip_count=500, draft_count=20)
    elsewhere = add_tape(in_turn(others, SPANS[:len(others)]))

    with ThreadPoolExecutor() as pool:
        retracting = pool.submit(timed, "retract 19,999 passages", lambda: retract(ann, tape))

        def keep_withdrawing(n):
            for ms in range(n * LINE_MS, n * LINE_MS + 1000):
                withdraw(others[n], elsewhere, span(ms, ms + 1), copy=1)
                if retracting.done():
                    return

        withdrawing = pool.map(keep_withdrawing, range(len(others)))
        seen_ms = set()
        while not retracting.done():
            seen_ms.add(call(f"/drafts/{draft}", copy=1)["running_ms"])
        list(withdrawing)

    assert retracting.result()["passage_count"] == LINES - 1
    left_ms = LINE_MS + 320  # Only the gap after her last line is long enough to use.
    assert seen_ms <= {DAY_MS, left_ms} and call(f"/drafts/{draft}")["running_ms"] == left_ms, seen_ms
    lengths = [(each["before_ms"], each["after_ms"]) for each in report(retracting.result(), "drafts")]
    assert lengths == [(DAY_MS, left_ms)] * 20
    assert [len(each["clip_ids"]) for each in report(retracting.result(), "airings")] == [500] * 20


def logged_late():
    """Two speakers each retract ever more of a tape, and the last batch meets all 200 retractions."""
    speakers = [add_speaker(), add_speaker()]
    lines = in_turn(speakers, SPANS)
    tape = add_tape(lines[1000:])
    draft = air_whole_tape(tape)
    stretches = [span(0, DAY_MS - 99 + n) for n in range(100)]
    for speaker in speakers:
        made = timed("retract 100 times", lambda: [retract(speaker, tape, stretch) for stretch in stretches])
        assert [each["passage_count"] for each in made] == [9500] + [0] * 99

    timed("log over them", lambda: log_lines(tape, lines[:1000]))
    assert {each["words"] for each in call(f"/tapes/{tape}/lines")["items"]} == {None}
    assert call(f"/drafts/{draft}")["running_ms"] == 0
    newest = call("/withdrawals")["items"][0]
    assert newest["span"] == lines[999]["span"] and "retraction_id" not in newest


def logged_again():
    """A full batch runs on past lines that a retraction has already withdrawn."""
    ann, bo = add_speaker(), add_speaker()
    tape = add_tape([said(bo, span(0, DAY_MS))] + in_turn([ann], SPANS[:-1001]))
    assert retract(ann, tape)["passage_count"] == LINES - 1001

    longer = in_turn([ann], spaced(1000, every_ms=LINE_MS, length_ms=4100))
    assert timed("log them again", lambda: log_lines(tape, longer)) == {"lines_on_tape": LINES}
    assert [each["span"] for each in call("/withdrawals")["items"]] == [each["span"] for each in reversed(longer[900:])]


def scene():
    taking_turns()
    talked_over()
    logged_late()
    logged_again()


run(scene, copies=2)

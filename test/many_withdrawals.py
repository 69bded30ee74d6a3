#!/usr/bin/env python3
"""Checks that speakers who keep within their quotas can't make a draft too costly to read."""
from bisect import bisect_left
from functools import cache

from server import call, psql, run, timed
from studio import DAY_MS, add_aired_draft, add_episode, add_speaker, add_tape, log_clip, log_lines, said, span, withdraw

ITEMS = 500
HANDLE_MS = 10_000

# The number of tapes, the withdrawals from each, and how far apart those are. On one tape, a speaker
# has a quota of 1,000, and can then withdraw each of 20,000 lines. Many speakers could leave a
# piece for nearly every second, which makes the longest cut list.
SPREADS = {
    "over one tape": (1, 21_000, 4000),
    "packed into one tape": (1, 21_000, 4),
    "every second": (1, 86_313, 1001),
    "from 500 tapes": (500, 999, 2000),
}


def add_withdrawals(speaker, tapes, count, every_ms):
    """Withdraws a millisecond this often from each tape. Sending them would take most of an hour."""
    psql(f"""
        alter table withdrawal disable trigger user;
        insert into withdrawal (id, tape_id, speaker_id, start_ms, end_ms)
        select (select count(*) from withdrawal) + row_number() over (order by md5(n || ' ' || tape)),
          tape, {speaker.id}, n * {every_ms}, n * {every_ms} + 1
        from unnest(array{tapes}) tape, generate_series(1, {count}) n;
        alter table withdrawal enable trigger user""")


def arrangements(tapes):
    """Returns each way to fill a draft, as its clips and how many items narrate the first."""
    each_ms = DAY_MS // ITEMS

    def clip(n, start_ms):
        return tapes[n % len(tapes)], start_ms, start_ms + each_ms

    return {
        "in a row": ([clip(n, n // len(tapes) * each_ms) for n in range(ITEMS)], 0),
        "overlapping": ([clip(n, n) for n in range(ITEMS)], 0),
        "repeated": ([clip(0, 0)] * ITEMS, 0),
        "narrated": ([(tapes[0], 0, DAY_MS - ITEMS)], ITEMS - 1),
    }


def played_ms(start_ms, end_ms, holes):
    """Adds up the stretches of a second or more between these sorted, withdrawn milliseconds."""
    edges = [start_ms - 1] + holes[bisect_left(holes, start_ms):bisect_left(holes, end_ms)] + [end_ms]
    return sum(gap for gap in (b - a - 1 for a, b in zip(edges, edges[1:])) if gap >= 1000)


def pull(piece, holes):
    """Widens a piece by its handles, as far as the withdrawn milliseconds on either side."""
    at = bisect_left(holes, piece["start_ms"])
    first_ms = holes[at - 1] + 1 if at > 0 else 0
    last_ms = holes[at] if at < len(holes) else DAY_MS
    return {"start_ms": max(piece["start_ms"] - HANDLE_MS, first_ms),
            "end_ms": min(piece["end_ms"] + HANDLE_MS, last_ms)}


def cuts_of(shown, holes_on):
    cuts = []
    for item, slot in enumerate(shown["items"]):
        content, at_ms = slot["content"], slot["at_ms"]
        for piece in content.get("pieces", []):
            cuts.append({"item": item, "clip_id": content["clip_id"], "tape_id": content["tape_id"],
                         "at_ms": at_ms, "span": piece, "pull": pull(piece, holes_on(content["tape_id"]))})
            at_ms += piece["end_ms"] - piece["start_ms"]
    return cuts


@cache
def log_clip_once(tape, start_ms, end_ms):
    return log_clip(tape, span(start_ms, end_ms))


def air_arrangement(episode, clips, narrated):
    ids = [log_clip_once(*clip) for clip in clips]
    narration = {"type": "narration", "script": "She said", "length_ms": 1, "about_clip_id": ids[0]}
    return add_aired_draft(episode, ids, [narration] * narrated)


def check_spread(name, tape_count, count, every_ms):
    speaker, episode = add_speaker(), add_episode()
    tapes = [add_tape() for _ in range(tape_count)]
    drafts = {how: (air_arrangement(episode, *plan), *plan) for how, plan in arrangements(tapes).items()}

    # The last withdrawal is a real one, of a millisecond that every draft still plays.
    last_ms = 101_500
    passage = span(last_ms, last_ms + 1)
    log_lines(tapes[0], [said(speaker, passage)])
    add_withdrawals(speaker, tapes, count, every_ms)
    last = withdraw(speaker, tapes[0], passage)["id"]

    holes = [n * every_ms for n in range(1, count + 1)]
    with_last = sorted(holes + [last_ms])

    def holes_on(tape):
        return with_last if tape == tapes[0] else holes

    lengths = []
    for how, (draft, clips, narrated) in reversed(drafts.items()):
        before_ms = narrated + sum(played_ms(start, end, holes) for _, start, end in clips)
        after_ms = narrated + sum(played_ms(start, end, holes_on(tape)) for tape, start, end in clips)
        shown = timed(f"{name}: show {how}", lambda: call(f"/drafts/{draft}"))
        assert shown["running_ms"] == after_ms
        cut_list = timed(f"{name}: cut {how}", lambda: call(f"/drafts/{draft}/cuts?handle_ms={HANDLE_MS}"))
        assert cut_list.pop("exported_at")
        assert cut_list == {"draft_id": draft, "running_ms": after_ms, "cuts": cuts_of(shown, holes_on)}
        lengths.append((before_ms, after_ms))

    listed = timed(f"{name}: list drafts", lambda: call(f"/episodes/{episode}/drafts"))["items"]
    assert [each["running_ms"] for each in listed] == [after_ms for _, after_ms in lengths]
    report = timed(f"{name}: report drafts", lambda: call(f"/withdrawals/{last}/drafts"))["items"]
    assert [(each["before_ms"], each["after_ms"]) for each in report] == lengths
    aired = timed(f"{name}: report airings", lambda: call(f"/withdrawals/{last}/airings"))["items"]
    assert len(aired) == len(drafts)
    assert timed(f"{name}: list clips", lambda: call(f"/tapes/{tapes[0]}/clips"))["items"]


def scene():
    for name, spread in SPREADS.items():
        check_spread(name, *spread)


run(scene)

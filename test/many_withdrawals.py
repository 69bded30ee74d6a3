#!/usr/bin/env python3
"""Checks that speakers who keep within their quotas can't make a draft too costly to read."""
from bisect import bisect_left
from functools import cache

from studio import DAY_MS, air, call, psql, run, span, timed

ITEMS = 500
HANDLE_MS = 10_000

# The number of tapes, the withdrawals from each, and how far apart those are. On one tape, a speaker
# has a quota of 1,000, and can then withdraw each of 20,000 lines. Many speakers could leave a
# piece for nearly every second, which makes the longest cut list.
SPREADS = {
    "over one tape": (1, 21_000, 4000),
    "packed into one tape": (1, 21_000, 4),
    "every second": (1, 86_313, 1001),
    "from 500 tapes": (500, 999, 2000),
}


def add_withdrawals(speaker, tapes, count, every_ms):
    """Withdraws a millisecond this often from each tape. Sending them would take most of an hour."""
    psql(f"""
        alter table withdrawal disable trigger user;
        insert into withdrawal (id, tape_id, speaker_id, start_ms, end_ms)
        select (select count(*) from withdrawal) + row_number() over (order by md5(n || ' ' || tape)),
          tape, {speaker}, n * {every_ms}, n * {every_ms} + 1
        from unnest(array{tapes}) tape, generate_series(1, {count}) n;
        alter table withdrawal enable trigger user""")


def arrangements(tapes):
    """Returns each way to fill a draft, as its clips and how many items narrate the first."""
    each_ms = DAY_MS // ITEMS
    return {
        "in a row": ([(tapes[n % len(tapes)], n // len(tapes) * each_ms, each_ms) for n in range(ITEMS)], 0),
        "overlapping": ([(tapes[n % len(tapes)], n, each_ms) for n in range(ITEMS)], 0),
        "repeated": ([(tapes[0], 0, each_ms)] * ITEMS, 0),
        "narrated": ([(tapes[0], 0, DAY_MS - ITEMS)], ITEMS - 1),
    }


def played_ms(start_ms, length_ms, holes):
    """Adds up the stretches of a second or more between these sorted, withdrawn milliseconds."""
    end_ms = start_ms + length_ms
    edges = [start_ms - 1] + holes[bisect_left(holes, start_ms):bisect_left(holes, end_ms)] + [end_ms]
    return sum(gap for gap in (b - a - 1 for a, b in zip(edges, edges[1:])) if gap >= 1000)


def pull(piece, holes):
    """Widens a piece by its handles, as far as the withdrawn milliseconds on either side."""
    at = bisect_left(holes, piece["start_ms"])
    first_ms = holes[at - 1] + 1 if at > 0 else 0
    last_ms = holes[at] if at < len(holes) else DAY_MS
    return {"start_ms": max(piece["start_ms"] - HANDLE_MS, first_ms),
            "end_ms": min(piece["end_ms"] + HANDLE_MS, last_ms)}


def cuts_of(shown, holes_on):
    cuts = []
    for item, slot in enumerate(shown["items"]):
        content, at_ms = slot["content"], slot["at_ms"]
        for piece in content.get("pieces", []):
            cuts.append({"item": item, "clip_id": content["clip_id"], "tape_id": content["tape_id"],
                         "at_ms": at_ms, "span": piece, "pull": pull(piece, holes_on(content["tape_id"]))})
            at_ms += piece["end_ms"] - piece["start_ms"]
    return cuts


@cache
def log_clip(tape, start_ms, length_ms):
    return call(f"/tapes/{tape}/clips", {"span": span(start_ms, length_ms)})["id"]


def add_draft(episode, clips, narrated):
    ids = [log_clip(*clip) for clip in clips]
    narration = {"type": "narration", "script": "She said", "length_ms": 1, "about_clip_id": ids[0]}
    items = [{"type": "clip", "clip_id": id} for id in ids] + [narration] * narrated
    draft = call(f"/episodes/{episode}/drafts", {"items": items})["id"]
    air(draft)
    return draft


def check_spread(name, tape_count, count, every_ms):
    speaker = call("/accounts", {"name": "Ann", "role": "speaker"})["id"]
    token = call(f"/accounts/{speaker}/token", {})["token"]
    episode = call("/episodes", {"title": name})["id"]
    tapes = [call("/tapes", {"title": name, "length_ms": DAY_MS})["id"] for _ in range(tape_count)]
    drafts = {how: (add_draft(episode, *plan), *plan) for how, plan in arrangements(tapes).items()}

    # The last withdrawal is a real one, of a millisecond that every draft still plays.
    last_ms = 101_500
    line = {"speaker_id": speaker, "span": span(last_ms, 1), "words": "No"}
    assert "status" not in call(f"/tapes/{tapes[0]}/lines", {"lines": [line]})
    add_withdrawals(speaker, tapes, count, every_ms)
    last = call("/my/withdrawals", {"tape_id": tapes[0], "span": line["span"]}, token)["id"]

    holes = [n * every_ms for n in range(1, count + 1)]
    with_last = sorted(holes + [last_ms])

    def holes_on(tape):
        return with_last if tape == tapes[0] else holes

    lengths = []
    for how, (draft, clips, narrated) in reversed(drafts.items()):
        before_ms = narrated + sum(played_ms(start, length, holes) for _, start, length in clips)
        after_ms = narrated + sum(played_ms(start, length, holes_on(tape)) for tape, start, length in clips)
        shown = timed(f"{name}: show {how}", lambda: call(f"/drafts/{draft}"))
        assert shown["running_ms"] == after_ms
        cut_list = timed(f"{name}: cut {how}", lambda: call(f"/drafts/{draft}/cuts?handle_ms={HANDLE_MS}"))
        assert cut_list.pop("exported_at")
        assert cut_list == {"draft_id": draft, "running_ms": after_ms, "cuts": cuts_of(shown, holes_on)}
        lengths.append((before_ms, after_ms))

    listed = timed(f"{name}: list drafts", lambda: call(f"/episodes/{episode}/drafts"))["items"]
    assert [each["running_ms"] for each in listed] == [after_ms for _, after_ms in lengths]
    report = timed(f"{name}: report drafts", lambda: call(f"/withdrawals/{last}/drafts"))["items"]
    assert [(each["before_ms"], each["after_ms"]) for each in report] == lengths
    aired = timed(f"{name}: report airings", lambda: call(f"/withdrawals/{last}/airings"))["items"]
    assert len(aired) == len(drafts)
    assert timed(f"{name}: list clips", lambda: call(f"/tapes/{tapes[0]}/clips"))["items"]


def scene():
    for name, spread in SPREADS.items():
        check_spread(name, *spread)


run(scene)

#!/usr/bin/env python3
"""Checks that every page of every report is prompt, wherever its drafts are in a large archive."""
from server import call, prompt_pages, psql, run
from studio import add_speaker, add_tape, end_to_end, in_turn, log_clips, retract, spaced

DRAFTS, TAPES = 4000, 1500

# Each of these has a tape of its own. It gives how many clips that has, and the ids of the drafts
# that play them, which have 500 items each.
MUCH_USED = {
    "the oldest": (500, range(1, 201)),
    "scattered, and of one clip": (1, range(1000, 3000, 10)),
    "the newest": (500, range(DRAFTS - 199, DRAFTS + 1)),
}


def add_archive():
    """Every draft has aired, under its own id. Sending all this would take over a minute."""
    psql(f"""
        insert into tape (title, length_ms) select 'Old', 300000 from generate_series(1, {TAPES});
        insert into clip (tape_id, start_ms, end_ms)
        select tape.id, n * 10000, (n + 1) * 10000 from tape, generate_series(0, 29) n order by 1, 2;
        insert into episode (title) values ('All of it');
        insert into draft (episode_id) select 1 from generate_series(1, {DRAFTS});
        insert into airing (draft_id, exported_at, aired_at, last_withdrawal_id)
        select id, now(), now(), 0 from draft order by id;
        insert into draft_item (draft_id, position, clip_id)
        select id, n, 1 + (id * 11 + n) % {TAPES * 30} from draft, generate_series(0, 99) n
        where id <> all(array{[id for _, drafts in MUCH_USED.values() for id in drafts]})""")


def add_much_used_tape(speaker, clip_count, drafts):
    """Each clip lasts 20 s, and begins with a passage of 4 s."""
    tape = add_tape(in_turn([speaker], spaced(clip_count, every_ms=20_000, length_ms=4000)))
    clips = log_clips(tape, end_to_end(clip_count, length_ms=20_000))
    psql(f"""
        insert into draft_item (draft_id, position, clip_id)
        select id, n, (array{clips})[1 + (id + n) % {clip_count}]
        from unnest(array{list(drafts)}) id, generate_series(0, 499) n""")
    return tape


def entries_of(report):
    """Also reads the first entry and the last twenty singly, since those pass over the most."""
    pages = list(prompt_pages(report, 20))
    assert next(prompt_pages(report, 1))["items"] == pages[0]["items"][:1]
    singly = [page["items"] for page in prompt_pages(report, 1, pages[-2]["next"])]
    assert singly == [[each] for each in pages[-1]["items"]]
    return [each for page in pages for each in page["items"]]


def check_reports(path, drafts, lost_ms):
    shortened = [(each["draft_id"], each["before_ms"] - each["after_ms"]) for each in entries_of(f"{path}/drafts")]
    assert shortened == [(draft, lost_ms) for draft in reversed(drafts)]
    assert [each["airing_id"] for each in entries_of(f"{path}/airings")] == list(reversed(drafts))


def scene():
    speaker = add_speaker()
    add_archive()

    expected = []
    for clip_count, drafts in MUCH_USED.values():
        tape = add_much_used_tape(speaker, clip_count, drafts)
        retraction = retract(speaker, tape)["id"]
        last_passage = call("/withdrawals")["items"][0]["id"]
        expected.append((f"/retractions/{retraction}", drafts, 500 * 4000))
        expected.append((f"/withdrawals/{last_passage}", drafts, 500 * 4000 // clip_count))

    # Postgres chooses other plans once it has counted the rows.
    for _ in range(2):
        for each in expected:
            check_reports(*each)
        psql("vacuum analyze clip, draft, draft_item, airing")


run(scene)

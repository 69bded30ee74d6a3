#!/usr/bin/env python3
"""Runs README.md's example against the built server, and checks what its comments say."""
import json
import os
import re
import shutil
import subprocess
from pathlib import Path

from server import ADMIN, PORTS, run


def scene():
    readme = (Path(__file__).parent.parent / "README.md").read_text()
    [example] = re.findall(r"```sh\n(.*?)```", readme, re.DOTALL)
    printed = subprocess.run(
        ["sh", "-ec", example.replace(":8080", f":{PORTS[0]}")],
        env={**os.environ, "ADMIN_TOKEN": ADMIN}, stdout=subprocess.PIPE, text=True, check=True).stdout
    replies = [json.loads(line) for line in printed.splitlines() if line]
    assert [reply for reply in replies if "error" in reply] == [], replies

    [line], [first, _, second], [shortened], [aired] = (reply["items"] for reply in replies[-4:])
    assert line["words"] is None
    assert [len(clip["content"]["pieces"]) for clip in (first, second)] == [2, 0]
    assert (shortened["before_ms"], shortened["after_ms"]) == (36500, 28000)
    assert shortened["orphaned_narration"] == [1]
    assert aired["clip_ids"] == [1, 2]


if shutil.which("curl") and shutil.which("jq"):
    run(scene)
else:
    Path(os.environ["SKIP_FILE"]).write_text("The example needs curl and jq.")

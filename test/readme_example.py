#!/usr/bin/env python3
"""Runs README.md's example, which starts the built server itself, and checks what its comments say."""
import json
import os
import re
import shutil
import subprocess
from pathlib import Path

PROJECT = Path(__file__).resolve().parent.parent


def run_example():
    """Returns the replies. A script starts in an empty folder, which stands in for the project's."""
    Path("kit").symlink_to(PROJECT / "kit")
    Path("tmp").mkdir(exist_ok=True)
    Path("tmp/main").symlink_to(os.environ["PROGRAM"])

    [example] = re.findall(r"```sh\n(.*?)```", (PROJECT / "README.md").read_text(), re.DOTALL)
    always_stop_server = "trap 'kill $! 2>/dev/null || true; wait' EXIT\n"
    commands = always_stop_server + example.replace(":8080", f":{os.environ['PORT']}")
    printed = subprocess.run(["sh", "-ec", commands], stdout=subprocess.PIPE, text=True, check=True).stdout
    return [json.loads(line) for line in printed.splitlines() if line]


def check(replies):
    assert [reply for reply in replies if "error" in reply] == [], replies

    [line], [first, _, second], [shortened], [aired] = (reply["items"] for reply in replies[-4:])
    assert line["words"] is None
    assert [len(clip["content"]["pieces"]) for clip in (first, second)] == [2, 0]
    assert (shortened["before_ms"], shortened["after_ms"]) == (36500, 28000)
    assert shortened["orphaned_narration"] == [1]
    assert aired["clip_ids"] == [1, 2]


if all(shutil.which(tool) for tool in ["curl", "jq", "openssl"]):
    check(run_example())
else:
    Path(os.environ["SKIP_FILE"]).write_text("The example needs curl, jq and openssl.")

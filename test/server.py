"""Runs the built server beside an empty database for a script, and calls and times it."""
import json
import os
import subprocess
import time
import urllib.error
import urllib.request

ADMIN = "the-token-of-the-first-producer"
PORTS = [int(os.environ["PORT"]), int(os.environ["PORT"]) + 1]


def call(path, body=None, token=ADMIN, copy=0):
    request = urllib.request.Request(
        f"http://127.0.0.1:{PORTS[copy]}{path}",
        data=None if body is None else json.dumps(body).encode(),
        headers={"authorization": f"Bearer {token}", "content-type": "application/json"},
    )
    try:
        with urllib.request.urlopen(request, timeout=60) as reply:
            return json.loads(reply.read())
    except urllib.error.HTTPError as refusal:
        return {"status": refusal.code, **json.loads(refusal.read())}


def psql(statements):
    subprocess.run(["psql", os.environ["DATABASE_URL"], "-q", "-v", "ON_ERROR_STOP=1", "-c", statements], check=True)


def timed(name, work):
    began = time.monotonic()
    result = work()
    print(f"{name}: {time.monotonic() - began:.2f} s", flush=True)
    assert not (isinstance(result, dict) and "status" in result), result
    return result


def prompt_pages(path, limit, after=""):
    """Yields a list's pages from this cursor on. Each has to come within 2 s."""
    while after is not None:
        began = time.monotonic()
        page = call(f"{path}?limit={limit}&after={after}")
        took = time.monotonic() - began
        assert took <= 2, f"a page of {path}?limit={limit} took {took:.1f} s"
        assert "status" not in page, page
        yield page
        after = page.get("next")


def wait_until_up(copy):
    for _ in range(300):
        try:
            if "items" in call("/tapes", copy=copy):
                return
        except OSError:
            pass
        time.sleep(0.1)
    raise SystemExit("the server didn't start")


def run(scene, copies=1):
    servers = [
        subprocess.Popen([os.environ["PROGRAM"]], env={**os.environ, "PORT": str(port), "ADMIN_TOKEN": ADMIN})
        for port in PORTS[:copies]
    ]
    try:
        for copy in range(copies):
            wait_until_up(copy)
        scene()
    finally:
        for server in servers:
            server.terminate()
        for server in servers:
            server.wait()

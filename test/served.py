"""Runs the built server and calls it, for the scripts beside this file."""
import json
import os
import resource
import subprocess
import tarfile
import time
import urllib.error
import urllib.request
from contextlib import contextmanager
from math import inf
from pathlib import Path

opener = urllib.request.build_opener(urllib.request.ProxyHandler({}))


@contextmanager
def running(memory=None):
    """Starts the server on the folder data/, and kills it afterward without warning."""
    settings = {**os.environ, "STET_MEMORY": memory} if memory else os.environ
    with open("server.log", "w") as log:  # It starts empty, since `leave_room` limits it too.
        program = [os.environ["PROGRAM"]]
        server = subprocess.Popen(program, env=settings, stdout=subprocess.PIPE, stderr=log)
    with server:
        try:
            assert server.stdout.readline(), "the server didn't start"
            yield server
        finally:
            server.kill()


def leave_room(server, room):
    """Lets the server's journal grow by only this many bytes, as if the disk were nearly full."""
    journals = Path("data").glob("state.[01]")
    limit = max(len(journal.read_bytes().rstrip(b"\0")) for journal in journals) + room
    resource.prlimit(server.pid, resource.RLIMIT_FSIZE, (limit, limit))


def unpack_old_data(script):
    """Unpacks data/ from the archive that's named after a script, and returns its replies.json."""
    with tarfile.open(Path(script).with_suffix(".tar.gz")) as archive:
        archive.extractall()
    return json.loads(Path("replies.json").read_text())


def send(method, path, token=None, body=None, idempotency_key=None):
    headers = {"content-type": "application/json"}
    if token:
        headers["authorization"] = f"Bearer {token}"
    if idempotency_key:
        headers["idempotency-key"] = idempotency_key
    data = None if body is None else json.dumps(body).encode()
    request = urllib.request.Request(os.environ["URL"] + path, data, headers, method=method)
    try:
        reply = opener.open(request, timeout=60)
    except urllib.error.HTTPError as refusal:
        reply = refusal
    with reply:
        text = reply.read()
    return reply.status, json.loads(text) if text else None


def call(method, path, token=None, body=None, status=200):
    received, reply = send(method, path, token, body)
    assert received == status, (method, path, received, reply)
    return reply


def timed_call(method, path, token, max_seconds=inf):
    began = time.monotonic()
    tasting = call(method, path, token)
    seconds = time.monotonic() - began
    print(f"{method} {path} with {tasting['answers']} answers: {seconds * 1000:.0f} ms")
    assert seconds < max_seconds
    return tasting

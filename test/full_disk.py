#!/usr/bin/env python3
"""Limits how far the server's files may grow. The score mustn't decide whether a try at a verdict
counts. Each try is made on a server of its own, with a copy of the same data."""
import resource
import shutil
from bisect import bisect_left
from contextlib import contextmanager
from pathlib import Path

from served import call, send, sign_up, stall_with_score, start

SCORES = [7, 8, 10, 13, 14, 24]


@contextmanager
def running():
    server = start()
    try:
        yield server
    finally:
        server.kill()
        server.wait()
        Path("server.log").unlink()  # The limit applies to this file too.


def counts(path, route, key, room):
    shutil.rmtree("data")
    shutil.copytree("prepared", "data")
    with running() as server:
        before = call("GET", path, ann)
        journals = Path("data").glob("state.[01]")
        limit = max(len(journal.read_bytes().rstrip(b"\0")) for journal in journals) + room
        resource.prlimit(server.pid, resource.RLIMIT_FSIZE, (limit, limit))
        send("POST", f"{path}/{route}", ann, idempotency_key=key)
    with running():
        return call("GET", path, ann) != before


with running():
    ann = sign_up("ann")
    paths = [stall_with_score(ann, right) for right in SCORES]
shutil.copytree("data", "prepared")

for attempt in [("end-round", None, 150), ("close", "monday", 850)]:
    counted = {right: counts(path, *attempt) for right, path in zip(SCORES, paths)}
    assert len(set(counted.values())) == 1, (attempt, counted)

# The store writes each change's checksum in 1 to 10 digits, so equal changes can differ by 9 bytes.
for attempt in [("end-round", None), ("end-round", "monday"), ("close", None), ("close", "monday")]:
    least_rooms = [
        bisect_left(range(2048), True, key=lambda room: counts(path, *attempt, room))
        for path in paths
    ]
    assert 0 < min(least_rooms) and max(least_rooms) < 2048, "the limit made no difference"
    assert max(least_rooms) - min(least_rooms) <= 9, (attempt, least_rooms)
